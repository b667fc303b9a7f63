// Runs random histories on the server and on a plain model, which certifies one gram at a time and
// looks at each slip by itself. The model calls none of the server's code.
import random
import server/scenarios
import ./scene { Network, Wanted, because, created, manager, run_matching, with_network }

with scenarios

data ModelSlip { day: Int, grams: Int }

data ModelBale {
  material: Text,
  area_id: Int,
  slips: List<ModelSlip>,
  receipt_id: Int? = none,
  accepted: Int = 0,
}

data ModelLine {
  material: Text,
  area_id: Int,
  from: Int,
  to: Int,
  grams: Int,
  is_canceled: Bool = false,
}

// These hold positions in the model's lists. The server's ids and numbers are one more.
data ModelCertificate { bale: Int, line: Int, grams: Int = 0, is_withdrawn: Bool = false }

data Model {
  bales: List<ModelBale> = [],
  lines: List<ModelLine> = [],
  certificates: List<ModelCertificate> = [],
}

fn Model.in_force(self, counts: fn(ModelCertificate) -> Bool) -> Int {
  @certificates
    .filter(each_one => not each_one.is_withdrawn and counts(each_one))
    .sum(one => one.grams)
}

fn Model.can_certify_a_gram(self, bale_at: Int, line_at: Int) -> Bool {
  (bale, line) = (@bales[bale_at], @lines[line_at])
  used = @in_force(certificate => certificate.bale == bale_at)
  not line.is_canceled
    and @in_force(certificate => certificate.line == line_at) < line.grams
    and bale.receipt_id is not none
    and used < bale.accepted
    and used < bale.slips.sum(slip => slip.grams)
    and bale.material == line.material
    and bale.area_id == line.area_id
    and bale.slips.all(slip => line.from <= slip.day <= line.to)
}

fn Model.run_matching(edit self) {
  oldest_first = List
    .filled_by(@bales.size, at => at)
    .sorted_by(at => @bales[at].slips.map(slip => slip.day).min() else panic("a bale has a slip"))

  for line in 0..@lines.size {
    for bale in oldest_first {
      if @can_certify_a_gram(bale, line) { @certificates.push(ModelCertificate { bale, line }) }
      while @can_certify_a_gram(bale, line) { @certificates[@certificates.size - 1].grams += 1 }
    }
  }
}

fn date_text(day: Int) -> Text { "2027-02-1{day}" }

// Most are PET, so that bales and lines often meet.
fn any_material(edit rng: random.Rng) -> Text {
  if rng.below(5) == 0 { "pp" } else { "pet" }
}

fn Model.add_bale(edit self, network: Network, edit rng: random.Rng) {
  var bale = ModelBale { material: any_material(edit rng), area_id: network.area_id, slips: [] }
  var slip_ids = List<Int>()
  for _ in 0..=rng.below(2) {
    slip = ModelSlip { day: rng.below(4), grams: 1 + rng.below(6) }
    slip_ids.push(network.buy(slip.grams, 1 + rng.below(2), bale.material, date_text(slip.day)))
    bale.slips.push(slip)
  }

  expect created(network.bundle(slip_ids)) == @bales.size + 1
  @bales.push(bale)
}

fn Model.add_order(edit self, network: Network, edit rng: random.Rng) {
  (material, area_id) = (any_material(edit rng), network.area_id)
  (from, to, grams) = (rng.below(2), 2 + rng.below(2), 1 + rng.below(12))
  wanted = Wanted { material, area_id, first_day: date_text(from), last_day: date_text(to), grams }
  expect created(network.order([wanted])) == @lines.size + 1
  @lines.push(ModelLine { material, area_id, from, to, grams })
}

fn Model.receive(edit self, network: Network, at: Int, grams: Int) {
  reply = network.receive(at + 1, grams)
  if @bales[at].receipt_id is not none {
    expect reply.status() == 409
    return
  }

  @bales[at].receipt_id = created(reply)
  @bales[at].accepted = grams
}

fn Model.void_receipt(edit self, at: Int) {
  id = @bales[at].receipt_id.take() else return
  expect manager().post("/receipts/{id}/void", because("wrong")).status() == 200
  for edit certificate in @certificates {
    if certificate.bale == at { certificate.is_withdrawn = true }
  }
}

fn Model.take_a_step(edit self, network: Network, edit rng: random.Rng) {
  match rng.below(16) {
    0..=2 => @add_bale(network, edit rng)
    3..=5 => @add_order(network, edit rng)
    6..=10 if not @bales.is_empty() => @receive(network, rng.below(@bales.size), rng.below(12))
    11 if not @bales.is_empty() => @void_receipt(rng.below(@bales.size))
    12 if not @lines.is_empty() => {
      at = rng.below(@lines.size)
      expect manager().post("/orders/{at + 1}/cancel", "").status() == 200
      @lines[at].is_canceled = true
    }
    13 if not @certificates.is_empty() => {
      at = rng.below(@certificates.size)
      expect manager().post("/certificates/{at + 1}/withdraw", because("wrong")).status() == 200
      @certificates[at].is_withdrawn = true
    }
    else => {
      _ = run_matching()
      @run_matching()
    }
  }
}

fn listed_ids(path: Str) -> List<Int> {
  page = manager().get(path)
  List.filled_by(page.int_at("items.size"), i => page.int_at("items.{i}.id"))
}

fn Model.compare(self) {
  page = manager().get("/certificates")
  expect page.int_at("items.size") == @certificates.size
  for at, certificate in @certificates {
    expect page.int_at("items.{at}.number") == at + 1
    expect certificate == ModelCertificate {
      bale: page.int_at("items.{at}.bale_id") - 1,
      line: page.int_at("items.{at}.line_id") - 1,
      grams: page.int_at("items.{at}.grams"),
      is_withdrawn: page.text_at("items.{at}.status") == "withdrawn",
    }
  }

  var waiting = List<Int>(), unfilled = List<Int>()
  for at, bale in @bales {
    if bale.receipt_id is none { waiting.push(at + 1) }
  }

  for at, line in @lines {
    is_short = @in_force(certificate => certificate.line == at) < line.grams
    if is_short and not line.is_canceled { unfilled.push(at + 1) }
  }

  expect listed_ids("/bales?status=waiting") == waiting
  expect listed_ids("/orders?status=unfilled") == unfilled

  // Each line pays a kobo and a half for a gram.
  earned = [1, 2].sum(id => manager().get("/collectors/{id}/balance").int_at("earned_kobo"))
  expect earned == @certificates.sum(one => if one.is_withdrawn { 0 } else { one.grams * 3 / 2 })
}

test "the server agrees with a model that certifies a gram at a time" {
  set_time_limit(120s)
  var rng = random.new(each(0..12))
  with_network(ikeja => {
    area_id = scene.add_area("Epe")
    epe = Network { ..copy ikeja, area_id, kiosk: scene.add_kiosk("Bola", area_id) }
    var model = Model {}
    for step in 1..=80 {
      model.take_a_step(if rng.below(4) == 0 { epe } else { ikeja }, edit rng)
      if step % 10 == 0 { model.compare() }
    }

    expect not model.certificates.is_empty()
  })
}
