// Decides how much of each bale goes to an order line. It reads and writes nothing.
import json { Json }
import sql { Row }
import time { Date }

pub type Material = pet | hdpe | pvc | ldpe | pp | ps
pub Material is Json
pub Material is Row

// Up to a million tonnes.
pub type Grams = Int where 0 <= it <= 1_000_000_000_000

// A bale's evidence. Its days are those of its earliest and its latest purchase slip.
pub data Bale is Row {
  material: Material,
  area_id: Int,
  first_day: Date,
  last_day: Date,
  purchased_grams: Grams,
  accepted_grams: Grams?,  // This is none until the recycler has given a receipt.
  certified_grams: Grams,
}

// An order line. Its collection period includes both of its days.
pub data Line is Row {
  material: Material,
  area_id: Int,
  first_day: Date,
  last_day: Date,
  grams: Grams,
  filled_grams: Grams,
}

spec fn meets(bale: Bale, line: Line) -> Bool {
  bale.material == line.material
    and bale.area_id == line.area_id
    and line.first_day <= bale.first_day
    and bale.last_day <= line.last_day
}

// Whether the slips and the receipt both support this much more of the bale.
spec fn supports(bale: Bale, more: Int) -> Bool {
  bale.accepted_grams is some(accepted)
    and bale.certified_grams + more <= accepted
    and bale.certified_grams + more <= bale.purchased_grams
}

fn Bale.grams_for(self, line: Line) -> Grams {
  if @material != line.material or @area_id != line.area_id { return 0 }
  if @first_day < line.first_day or @last_day > line.last_day { return 0 }

  accepted = @accepted_grams else return 0
  max(min(@purchased_grams, accepted) - @certified_grams, 0)
}

// Returns the grams that the line takes from each bale, using up the bales in the order given.
pub fn fill(line: Line, bales: [Bale]) -> List<Grams> {
  claim result.size == bales.size

  // A bale gives only what its evidence supports, and only to a line whose conditions it meets.
  claim every i in 0..bales.size {
    if result[i] > 0 { supports(bales[i], result[i]) and meets(bales[i], line) }
  }

  // A sponsor gets no more than they ordered.
  claim result.sum() == 0 or line.filled_grams + result.sum() <= line.grams

  // No bale is passed over: if one could give another gram, the line is full without the later
  // ones.
  claim every i in 0..bales.size {
    if meets(bales[i], line) and supports(bales[i], result[i] + 1) {
      line.filled_grams + result[..i + 1].sum() >= line.grams
    }
  }

  var taken = List<Grams>(), wanted = max(line.grams - line.filled_grams, 0)
  for bale in bales {
    grams = min(bale.grams_for(line), wanted)
    taken.push(grams)
    wanted -= grams
  }

  taken
}

// However a bale's slips are dated, a sponsor is never sold plastic from outside their period.
pub proof fn no_day_is_outside_the_period(line: Line, bales: [Bale], i: Size, day: Date) {
  require i < bales.size, bales[i].first_day <= day <= bales[i].last_day
  claim if fill(line, bales)[i] > 0 { line.first_day <= day <= line.last_day }
}

// Two sponsors who are served from one bale never hold more between them than either scale showed.
pub proof fn no_gram_is_sold_twice(bale: Bale, first: Line, second: Line) {
  require bale.certified_grams == 0

  spec to_first = fill(first, [bale])[0]
  spec to_second = fill(second, [Bale { ..bale, certified_grams: to_first }])[0]
  claim to_first + to_second <= min(bale.purchased_grams, bale.accepted_grams else 0)
}
