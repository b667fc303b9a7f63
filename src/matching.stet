// Decides how much of each bale goes to each order line. It reads and writes nothing.
import sql { Row }
import time { Date }
import ./fields { Grams, Material }

// A bale's evidence. Its days are those of its earliest and its latest purchase slip.
pub data Bale is Row {
  material: Material,
  area_id: Int,
  first_day: Date,
  last_day: Date,
  purchased_grams: Grams,
  accepted_grams: Grams?,  // This is none until the recycler has given a receipt.
  certified_grams: Grams,
  retired_grams: Grams,  // This may be more than a later receipt accepts.
}

// An order line. Its collection period includes both of its days.
pub data Line is Row {
  material: Material,
  area_id: Int,
  first_day: Date,
  last_day: Date,
  grams: Grams,
  filled_grams: Grams,
}

spec fn meets(bale: Bale, line: Line) -> Bool {
  bale.material == line.material
    and bale.area_id == line.area_id
    and line.first_day <= bale.first_day
    and bale.last_day <= line.last_day
}

// Whether the slips and the receipt both support this much more of the bale, besides what's
// certified and what's retired.
spec fn supports(bale: Bale, more: Int) -> Bool {
  bale.accepted_grams is some(accepted)
    and bale.certified_grams + bale.retired_grams + more <= accepted
    and bale.certified_grams + bale.retired_grams + more <= bale.purchased_grams
}

// What's left of the weight that the slips and the receipt both support. It's negative if more is
// retired than that.
pub fn Bale.free_grams(self) -> Int {
  min(@purchased_grams, @accepted_grams else 0) - @certified_grams - @retired_grams
}

pub fn Line.needed_grams(self) -> Int { @grams - @filled_grams }

fn Bale.grams_for(self, line: Line) -> Grams {
  if @material != line.material or @area_id != line.area_id { return 0 }
  if @first_day < line.first_day or @last_day > line.last_day { return 0 }

  max(@free_grams(), 0)
}

// Returns the grams that the line takes from each bale, using up the bales in the order given.
pub fn fill(line: Line, bales: [Bale]) -> List<Grams> {
  claim result.size == bales.size

  // A bale gives only what its evidence supports, and only to a line whose conditions it meets.
  claim every i in 0..bales.size {
    if result[i] > 0 { supports(bales[i], result[i]) and meets(bales[i], line) }
  }

  // A sponsor gets no more than they ordered.
  claim result.sum() == 0 or line.filled_grams + result.sum() <= line.grams

  // No bale is passed over: if one could give another gram, the line is full without the later
  // ones.
  claim every i in 0..bales.size {
    if meets(bales[i], line) and supports(bales[i], result[i] + 1) {
      line.filled_grams + result[..i + 1].sum() >= line.grams
    }
  }

  var taken = List<Grams>(), wanted = max(line.needed_grams(), 0)
  for bale in bales {
    grams = min(bale.grams_for(line), wanted)
    taken.push(grams)
    wanted -= grams
  }

  taken
}

// However a bale's slips are dated, a sponsor is never sold plastic from outside their period.
pub proof fn no_day_is_outside_the_period(line: Line, bales: [Bale], i: Size, day: Date) {
  require i < bales.size, bales[i].first_day <= day <= bales[i].last_day
  claim if fill(line, bales)[i] > 0 { line.first_day <= day <= line.last_day }
}

// Two sponsors who are served from one bale never hold more between them than either scale showed.
pub proof fn no_gram_is_sold_twice(bale: Bale, first: Line, second: Line) {
  require bale.certified_grams == 0

  spec to_first = fill(first, [bale])[0]
  spec to_second = fill(second, [Bale { ..bale, certified_grams: to_first }])[0]
  claim to_first + to_second <= min(bale.purchased_grams, bale.accepted_grams else 0)
}

// Retiring a certificate puts nothing back on the market: its bale gives a line just what it would
// have with the certificate still in force.
pub proof fn retiring_frees_nothing(line: Line, held: Bale, retired: Bale, grams: Grams) {
  require retired.certified_grams == held.certified_grams - grams
  require retired.retired_grams == held.retired_grams + grams
  require retired == Bale {
    ..held,
    certified_grams: retired.certified_grams,
    retired_grams: retired.retired_grams,
  }

  claim fill(line, [retired])[0] == fill(line, [held])[0]
}

// The weight for one certificate. Its line and its bale are positions in the lists that were given.
pub data Allotment { line: Size, bale: Size, grams: Grams }

spec fn taken_from(allotments: [Allotment], bale: Int) -> Int {
  allotments.sum(one => if one.bale == bale { one.grams } else { 0 })
}

spec fn given_to(allotments: [Allotment], line: Int) -> Int {
  allotments.sum(one => if one.line == line { one.grams } else { 0 })
}

// Whether the line wants nothing more of the bale, or the bale has nothing more to give it.
spec fn is_settled(lines: [Line], bales: [Bale], allotments: [Allotment], l: Int, b: Int) -> Bool {
  require 0 <= l < lines.size, 0 <= b < bales.size

  not meets(bales[b], lines[l])
    or not supports(bales[b], taken_from(allotments, b) + 1)
    or lines[l].filled_grams + given_to(allotments, l) >= lines[l].grams
}

// Whether these would be safe to certify, all together.
spec fn is_sound(lines: [Line], bales: [Bale], allotments: [Allotment]) -> Bool {
  // Each has some weight, from a bale that meets its line's conditions.
  (every one in allotments {
    one.line < lines.size
      and one.bale < bales.size
      and one.grams > 0
      and meets(bales[one.bale], lines[one.line])
  })
    and (every b in 0..bales.size {
      taken_from(allotments, b) == 0 or supports(bales[b], taken_from(allotments, b))
    })
    and (every l in 0..lines.size {
      given_to(allotments, l) == 0
        or lines[l].filled_grams + given_to(allotments, l) <= lines[l].grams
    })
}

// Whether nobody jumps the queue. A bale goes to a line only if each earlier line that it fits is
// full, and each earlier bale that fits the line is used up.
spec fn is_in_turn(lines: [Line], bales: [Bale], allotments: [Allotment]) -> Bool {
  every one in allotments {
    one.line < lines.size
      and one.bale < bales.size
      and (every l in 0..one.line {
        if meets(bales[one.bale], lines[l]) {
          lines[l].filled_grams + given_to(allotments, l) >= lines[l].grams
        }
      })
      and (every b in 0..one.bale {
        if meets(bales[b], lines[one.line]) {
          not supports(bales[b], taken_from(allotments, b) + 1)
        }
      })
  }
}

// Whether they're listed by line and then by bale, with no pair twice. Each certificate's bonus is
// rounded down, so collectors would lose by having a weight split among several.
spec fn is_listed_once(allotments: [Allotment]) -> Bool {
  every i in 1..allotments.size {
    (earlier, later) = (allotments[i - 1], allotments[i])
    earlier.line < later.line or (earlier.line == later.line and earlier.bale < later.bale)
  }
}

// Plans a run of up to `limit` certificates. Each line in turn takes from what the earlier ones
// left.
pub fn plan(lines: [Line], bales: [Bale], limit: Size) -> List<Allotment> {
  claim result.size <= limit
  claim is_sound(lines, bales, result)
  claim is_in_turn(lines, bales, result)
  claim is_listed_once(result)

  // Short of the limit, no line is left wanting while a bale that fits it has a gram to give.
  claim if result.size < limit {
    every l in 0..lines.size {
      every b in 0..bales.size { is_settled(lines, bales, result, l, b) }
    }
  }

  var allotments = List<Allotment>(), left = copy bales
  for l, line in lines {
    invariant allotments.size <= limit and is_sound(lines, bales, allotments)
    invariant is_in_turn(lines, bales, allotments) and is_left(bales, allotments, left)
    invariant is_listed_once(allotments) and ends_before(allotments, l, 0)
    invariant every later in l..lines.size { given_to(allotments, later) == 0 }
    invariant every k in 0..l {
      every j in 0..bales.size { is_settled(lines, bales, allotments, k, j) }
    }

    spec start = left
    taken = fill(line, left)
    for b, grams in taken {
      invariant allotments.size <= limit and is_sound(lines, bales, allotments)
      invariant is_in_turn(lines, bales, allotments) and is_left(bales, allotments, left)
      invariant every later in l + 1..lines.size { given_to(allotments, later) == 0 }
      invariant every k in 0..l {
        every j in 0..bales.size { is_settled(lines, bales, allotments, k, j) }
      }

      invariant is_listed_once(allotments) and ends_before(allotments, l, b)
      invariant given_to(allotments, l) == taken[..b].sum()
      invariant every j in 0..bales.size {
        left[j].certified_grams == start[j].certified_grams + if j < b { taken[j] } else { 0 }
      }

      if grams == 0 { continue }
      if allotments.size == limit { return allotments }

      // The line wasn't full before this bale, so it has used up the earlier ones that fit it.
      prove every j in 0..b { line.filled_grams + taken[..j + 1].sum() < line.grams }
      prove every j in 0..b {
        if meets(bales[j], line) { not supports(bales[j], taken_from(allotments, j) + 1) }
      }

      allotments.push(Allotment { line: l, bale: b, grams })
      left[b].certified_grams += grams
    }
  }

  allotments
}

// Whether `left` is the bales, with these allotments certified.
spec fn is_left(bales: [Bale], allotments: [Allotment], left: [Bale]) -> Bool {
  left.size == bales.size and every b in 0..bales.size {
    left[b].certified_grams == bales[b].certified_grams + taken_from(allotments, b)
      and left[b] == Bale { ..bales[b], certified_grams: left[b].certified_grams }
  }
}

// Whether the latest allotment comes before one for this line and bale would.
spec fn ends_before(allotments: [Allotment], l: Int, b: Int) -> Bool {
  latest = allotments.last() else return true
  latest.line < l or (latest.line == l and latest.bale < b)
}
