// Runs random histories on the server and on a plain model, which certifies one gram at a time,
// looks at each slip by itself and hands out spare kobo one by one. The model calls none of the
// server's code.
import random
import server/scenarios
import ./scene {
  Network, Wanted, ada, bola, cancel_order, chidi, created, is_conflict, manager, run_matching,
  void_receipt,
}

with scenarios

const collector_ids: List<Int> = [ada, bola, chidi]

// Records refer to each other by their positions in the model's lists. The server's ids and numbers
// are one more, apart from an order's, since one that's refused may use up an id.
data ModelSlip {
  collector_id: Int,
  material: Text,
  area_id: Int,  // Each area has one kiosk.
  day: Int,
  grams: Int,
  bale: Int? = none,
  is_void: Bool = false,
}

data ModelBale {
  held: List<Int>,
  receipt_id: Int? = none,
  accepted: Int = 0,
  is_unbundled: Bool = false,
}

data ModelLine {
  order: Int,
  material: Text,
  area_id: Int,
  from: Int,
  to: Int,
  grams: Int,
  rate: Int,
}

data ModelOrder { id: Int, sponsor_id: Int, po_number: Int, is_canceled: Bool = false }
data Share { collector_id: Int, sold_grams: Int, kobo: Int }

data ModelCertificate {
  bale: Int,
  line: Int,
  receipt_id: Int?,
  grams: Int = 0,
  shares: List<Share> = [],
  is_withdrawn: Bool = false,
  is_retired: Bool = false,
  was_restored: Bool = false,
}

data ModelPayout { collector_id: Int, kobo: Int, sheet: Int? = none }
data ModelEntry { collector_id: Int, kobo: Int, paid_kobo: Int = 0, status: Text = "waiting" }
data ModelSheet { area_id: Int, entries: List<ModelEntry>, is_closed: Bool = false }

data Model {
  slips: List<ModelSlip> = [],
  bales: List<ModelBale> = [],
  orders: List<ModelOrder> = [],
  lines: List<ModelLine> = [],
  certificates: List<ModelCertificate> = [],
  payouts: List<ModelPayout> = [],
  sheets: List<ModelSheet> = [],
}

// ## What the rules say

fn positions<T>(items: [T], wanted: fn(T) -> Bool) -> List<Int> {
  List.filled_by(items.size, at => at).filter(at => wanted(items[at]))
}

fn Model.slips_in(self, bale: Int) -> List<ModelSlip> {
  @slips.filter(slip => slip.bale == some(bale))
}

fn Model.in_force(self, counts: fn(ModelCertificate) -> Bool) -> Int {
  @certificates
    .filter(each_one => not each_one.is_withdrawn and counts(each_one))
    .sum(one => one.grams)
}

fn Model.retired_from(self, bale: Int) -> Int {
  @certificates.filter(one => one.is_retired and one.bale == bale).sum(one => one.grams)
}

fn Model.is_for_order(
  self,
  certificate: ModelCertificate,
  sponsor_id: Int,
  po_number: Int,
) -> Bool {
  order = @orders[@lines[certificate.line].order]
  order.sponsor_id == sponsor_id and order.po_number == po_number
}

fn Model.is_short(self, line_at: Int) -> Bool {
  line = @lines[line_at]
  not @orders[line.order].is_canceled
    and @in_force(certificate => certificate.line == line_at) < line.grams
}

fn Model.can_certify_a_gram(self, bale_at: Int, line_at: Int) -> Bool {
  (bale, slips, line) = (@bales[bale_at], @slips_in(bale_at), @lines[line_at])
  used = @in_force(certificate => certificate.bale == bale_at) + @retired_from(bale_at)
  @is_short(line_at)
    and bale.receipt_id is not none
    and used < bale.accepted
    and used < slips.sum(slip => slip.grams)
    and slips.all(slip => slip.material == line.material and slip.area_id == line.area_id)
    and slips.all(slip => line.from <= slip.day <= line.to)
}

// Whether two orders under one reference are both certified, or a run may yet make them so.
fn Model.has_an_order_twice(self) -> Bool {
  var seen = Set<(Int, Int)>()
  for at, order in @orders {
    if order.is_canceled and @in_force(one => @lines[one.line].order == at) == 0 { continue }
    if seen.has((order.sponsor_id, order.po_number)) { return true }
    seen.add((order.sponsor_id, order.po_number))
  }

  false
}

// Looks over the whole network, and returns the code for the first rule that it finds broken.
fn Model.broken_rule(self) -> Text? {
  standing = @certificates.filter(one => not one.is_withdrawn)
  if standing.any(one => one.is_retired) { return "retired" }
  if standing.any(one => one.receipt_id != @bales[one.bale].receipt_id) { return "receipt_voided" }
  if @has_an_order_twice() { return "order_entered_again" }
  for at in standing.map(one => one.bale) {
    used = @in_force(one => one.bale == at) + @retired_from(at)
    if used > @bales[at].accepted or used > @slips_in(at).sum(slip => slip.grams) {
      return "bale_has_no_room"
    }
  }

  for at, line in @lines {
    if @in_force(one => one.line == at) > line.grams { return "line_has_no_room" }
  }

  none
}

// Everyone gets their share rounded down. Then each spare kobo goes to whoever is furthest short.
fn share_out(kobo: Int, slips: [ModelSlip]) -> List<Share> {
  whole = slips.sum(slip => slip.grams)
  var shares = List<Share>()
  for collector_id in collector_ids {
    sold_grams = slips.filter(slip => slip.collector_id == collector_id).sum(slip => slip.grams)
    if sold_grams > 0 {
      shares.push(Share { collector_id, sold_grams, kobo: kobo * sold_grams / whole })
    }
  }

  while shares.sum(share => share.kobo) < kobo {
    at = shares.find_min_by(one => (one.kobo * whole - kobo * one.sold_grams, one.collector_id))
    shares[at else panic("a bale has a slip")].kobo += 1
  }

  shares
}

fn Model.run_matching(edit self) {
  oldest_first = positions(@bales, bale => not bale.is_unbundled)
    .sorted_by(at => @slips_in(at).map(slip => slip.day).min() else panic("a bale has a slip"))

  for line in 0..@lines.size {
    for bale in oldest_first {
      if not @can_certify_a_gram(bale, line) { continue }

      at = @certificates.size
      @certificates.push(ModelCertificate { bale, line, receipt_id: @bales[bale].receipt_id })
      while @can_certify_a_gram(bale, line) { @certificates[at].grams += 1 }
      kobo = @certificates[at].grams * @lines[line].rate / 1000
      @certificates[at].shares = share_out(kobo, @slips_in(bale))
    }
  }
}

fn Model.owed(self, collector_id: Int) -> Int {
  shares = @certificates.filter(one => not one.is_withdrawn).flat_map(one => one.shares)
  shares.filter(share => share.collector_id == collector_id).sum(share => share.kobo)
    - @payouts.filter(payout => payout.collector_id == collector_id).sum(payout => payout.kobo)
}

fn Model.held(self, collector_id: Int) -> Int {
  @sheets
    .flat_map(sheet => sheet.entries)
    .filter(entry => entry.collector_id == collector_id and entry.status == "waiting")
    .sum(entry => entry.kobo)
}

fn Model.due(self, collector_id: Int, area_id: Int) -> Int {
  shares = @certificates
    .filter(one => not one.is_withdrawn and @slips_in(one.bale)[0].area_id == area_id)
    .flat_map(one => one.shares)
  entries = @sheets.filter(sheet => sheet.area_id == area_id).flat_map(sheet => sheet.entries)
  shares.filter(share => share.collector_id == collector_id).sum(share => share.kobo)
    - entries.filter(entry => entry.collector_id == collector_id).sum(entry => entry.paid_kobo)
}

// ## Steps, each taken on both the server and the model

fn date_text(day: Int) -> Text { "2027-02-1{day}" }

// Most are PET, so that bales and lines often meet.
fn any_material(edit rng: random.Rng) -> Text {
  if rng.below(5) == 0 { "pp" } else { "pet" }
}

fn Model.buy(edit self, network: Network, material: Str, edit rng: random.Rng) -> Int {
  (collector_id, day, grams) = (1 + rng.below(3), rng.below(4), 1 + rng.below(6))
  expect network.buy(grams, collector_id, material, date_text(day)) == @slips.size + 1
  @slips.push(ModelSlip { collector_id, material, area_id: network.area_id, day, grams })
  @slips.size - 1
}

// Bundles new slips, often with an earlier one that may not belong there.
fn Model.add_bale(edit self, network: Network, edit rng: random.Rng) {
  var chosen = List<Int>()
  if not @slips.is_empty() and rng.below(3) == 0 { chosen.push(rng.below(@slips.size)) }
  if rng.choice(positions(@slips, slip => slip.bale is none)) is some(at) and rng.below(2) == 0 {
    chosen.push_unique(at)
  }

  material = any_material(edit rng)
  for _ in 0..=rng.below(3) { chosen.push(@buy(network, material, edit rng)) }

  (reply, slips) = (network.bundle(chosen.map(at => at + 1)), chosen.map(at => @slips[at]))
  if slips.any(slip => slip.area_id != network.area_id) {
    expect reply.text_at("field") == "slip_ids"
  } else if slips.any(slip => slip.is_void or slip.bale is not none) {
    expect is_conflict(reply, "not_loose")
  } else if slips.any(slip => slip.material != material) {
    expect reply.text_at("field") == "slip_ids"
  } else {
    expect created(reply) == @bales.size + 1
    for at in chosen { @slips[at].bale = @bales.size }
    @bales.push(ModelBale { held: chosen.sorted() })
  }
}

fn Model.void_slip(edit self, at: Int) {
  reply = manager().post("/slips/{at + 1}/void", "")
  if @slips[at].bale is not none {
    expect is_conflict(reply, "slip_is_baled")
    return
  }

  expect reply.status() == 200
  @slips[at].is_void = true
}

fn Model.unbundle(edit self, at: Int) {
  reply = manager().post("/bales/{at + 1}/unbundle", "")
  if @retired_from(at) > 0 {
    expect is_conflict(reply, "has_retired_weight")
    return
  }

  if @bales[at].receipt_id is not none {
    expect is_conflict(reply, "has_receipt")
    return
  }

  expect reply.status() == 200
  @bales[at].is_unbundled = true
  for edit slip in @slips {
    if slip.bale == some(at) { slip.bale = none }
  }
}

fn Model.add_order(edit self, network: Network, po_number: Int, edit rng: random.Rng) {
  var wanted = List<Wanted>(), lines = List<ModelLine>()
  for _ in 0..=rng.below(3) {
    (material, area_id) = (any_material(edit rng), if rng.below(4) == 0 { 2 } else { 1 })
    (from, to, grams, rate) = (rng.below(2), 2 + rng.below(2), 1 + rng.below(12), rng.below(9000))
    (first_day, last_day) = (date_text(from), date_text(to))
    wanted.push(Wanted { material, area_id, first_day, last_day, grams, bonus_kobo_per_kg: rate })
    lines.push(ModelLine { order: @orders.size, material, area_id, from, to, grams, rate })
  }

  (sponsor_id, prefix) = (network.sponsor.id, ["PO", "po", "Po"][rng.below(3)])
  reply = network.order(wanted, "{prefix}-{po_number}")
  same_reference =
    @orders.filter(one => one.sponsor_id == sponsor_id and one.po_number == po_number)
  if same_reference.any(order => not order.is_canceled) {
    expect is_conflict(reply, "reference_taken")
  } else if @in_force(certificate => @is_for_order(certificate, sponsor_id, po_number)) > 0 {
    expect is_conflict(reply, "has_certificates")
  } else {
    @orders.push(ModelOrder { id: created(reply), sponsor_id, po_number })
    @lines.append(lines)
  }
}

fn Model.cancel(edit self, at: Int) {
  expect cancel_order(@orders[at].id).status() == 200
  @orders[at].is_canceled = true
}

fn Model.withdraw(edit self, at: Int, edit rng: random.Rng) {
  retire = rng.below(2) == 0
  reply = scene.withdraw(at + 1, retire)
  edit certificate = @certificates[at]
  if retire and certificate.is_withdrawn and not certificate.is_retired {
    expect is_conflict(reply, "already_withdrawn")
    return
  }

  expect reply.status() == 200
  certificate.is_withdrawn = true
  if retire { certificate.is_retired = true }
}

// The model puts the certificate back, and takes it out again if a rule is then broken. Returns
// what came of it.
fn Model.restore(edit self, at: Int) -> ignorable Text {
  (reply, was_withdrawn) = (scene.restore(at + 1), @certificates[at].is_withdrawn)
  @certificates[at].is_withdrawn = false
  if @broken_rule() is some(code) {
    expect was_withdrawn and is_conflict(reply, code)
    @certificates[at].is_withdrawn = true
    return code
  }

  expect reply.status() == 200
  if not was_withdrawn { return "unchanged" }
  @certificates[at].was_restored = true
  "restored"
}

// Enters an order again, perhaps for another sponsor. It's usually canceled first, and any of its
// certificates may be withdrawn.
fn Model.correct_order(edit self, network: Network, at: Int, edit rng: random.Rng) {
  if rng.below(4) > 0 { @cancel(at) }
  for certificate in positions(@certificates, one => @lines[one.line].order == at) {
    if rng.below(2) == 0 { @withdraw(certificate, edit rng) }
  }

  @add_order(network, @orders[at].po_number, edit rng)
}

fn Model.receive(edit self, network: Network, at: Int, grams: Int) {
  reply = network.receive(at + 1, grams)
  if @bales[at].receipt_id is not none or @bales[at].is_unbundled {
    expect is_conflict(reply, "not_waiting")
    return
  }

  @bales[at].receipt_id = created(reply)
  @bales[at].accepted = grams
}

fn Model.void_receipt(edit self, at: Int) {
  id = @bales[at].receipt_id.take() else return
  expect void_receipt(id).status() == 200
  for edit certificate in @certificates {
    if certificate.bale == at { certificate.is_withdrawn = true }
  }
}

// Pays part of what's owed, all of it or a kobo too much, or does the same with what isn't held.
fn Model.pay(edit self, edit rng: random.Rng) {
  collector_id = 1 + rng.below(3)
  owed = @owed(collector_id)
  free = owed - @held(collector_id)
  most = if free < owed and rng.below(2) == 0 { free } else { owed }
  kobo = max([most / 2, most, most + 1][rng.below(3)], 1)
  reply = scene.pay(scene.new_reference(), kobo, collector_id)
  if kobo > owed {
    expect is_conflict(reply, "not_owed")
    return
  }

  if kobo > free {
    expect is_conflict(reply, "held")
    return
  }

  expect reply.status() == 201
  @payouts.push(ModelPayout { collector_id, kobo })
}

fn Model.draw(edit self, network: Network, min_kobo: Int) {
  (reply, area_id) = (scene.draw(network.kiosk, min_kobo), network.area_id)
  var entries = List<ModelEntry>()
  for collector_id in collector_ids {
    kobo = min(@due(collector_id, area_id), @owed(collector_id) - @held(collector_id))
    if kobo >= min_kobo { entries.push(ModelEntry { collector_id, kobo }) }
  }

  if @sheets.any(sheet => sheet.area_id == area_id and not sheet.is_closed) {
    expect is_conflict(reply, "sheet_open")
  } else if entries.is_empty() {
    expect is_conflict(reply, "nothing_owed")
  } else {
    expect created(reply) == @sheets.size + 1
    @sheets.push(ModelSheet { area_id, entries })
  }
}

fn Model.pay_entry(edit self, network: Network, at: Int, collector_id: Int) {
  reply = network.pay_entry(at + 1, collector_id)
  found = @sheets[at].entries.find_where(entry => entry.collector_id == collector_id)
  if found is none or @sheets[at].area_id != network.area_id {
    expect reply.status() == 404
    return
  }

  most = min(@due(collector_id, network.area_id), @owed(collector_id))
  is_closed = @sheets[at].is_closed
  edit entry = @sheets[at].entries[found else panic("it was found")]
  if entry.status == "paid" {
    expect is_conflict(reply, "already_paid")
  } else if is_closed {
    expect is_conflict(reply, "sheet_closed")
  } else if most < 1 {
    expect is_conflict(reply, "not_owed")
  } else {
    kobo = min(entry.kobo, most)
    expect reply.status() == 200 and reply.int_at("paid_kobo") == kobo
    entry.paid_kobo = kobo
    entry.status = "paid"
    @payouts.push(ModelPayout { collector_id, kobo, sheet: at })
  }
}

fn Model.close(edit self, at: Int) {
  expect scene.close(at + 1).status() == 200
  @sheets[at].is_closed = true
  for edit entry in @sheets[at].entries {
    if entry.status == "waiting" { entry.status = "released" }
  }
}

// Draws, pays from or closes a sheet, which is usually the kiosk's latest.
fn Model.use_a_sheet(edit self, network: Network, edit rng: random.Rng) {
  latest = @sheets.find_last_where(sheet => sheet.area_id == network.area_id)
  if latest is some(own) and rng.below(4) < (if @sheets[own].is_closed { 1 } else { 3 }) {
    at = if rng.below(5) == 0 { rng.below(@sheets.size) } else { own }
    match rng.below(6) {
      0 => @close(at)
      1 => {
        @withdraw(rng.below(@certificates.size), edit rng)
        @pay_entry(network, at, 1 + rng.below(3))
      }
      else => @pay_entry(network, at, 1 + rng.below(3))
    }
  } else {
    @draw(network, [1, 1, 1 + rng.below(20)][rng.below(3)])
  }
}

fn Model.deliver_and_match(edit self, network: Network, edit rng: random.Rng) {
  @add_order(network, @orders.size, edit rng)
  @add_bale(network, edit rng)
  if not @bales.is_empty() { @receive(network, @bales.size - 1, 15) }
  _ = run_matching()
  @run_matching()
}

fn Model.take_a_step(edit self, network: Network, edit rng: random.Rng) {
  match rng.below(31) {
    0..=5 => @add_bale(network, edit rng)
    6..=8 => @add_order(network, @orders.size, edit rng)
    9..=14 if not @bales.is_empty() => @receive(network, rng.below(@bales.size), rng.below(16))
    15 if not @bales.is_empty() => {
      at = rng.below(@bales.size)
      @void_receipt(at)
      if rng.below(2) == 0 { @unbundle(at) }
    }
    16 if not @bales.is_empty() => @unbundle(rng.below(@bales.size))
    17 if not @slips.is_empty() => @void_slip(rng.below(@slips.size))
    18 if not @orders.is_empty() => @cancel(rng.below(@orders.size))
    19 if not @certificates.is_empty() => @withdraw(rng.below(@certificates.size), edit rng)
    20..=22 if not @certificates.is_empty() => @pay(edit rng)
    23..=24 if not @orders.is_empty() => @correct_order(network, rng.below(@orders.size), edit rng)
    25 if rng.choice(@certificates) is some(certificate) => {
      @void_receipt(certificate.bale)
      if rng.below(2) == 0 { @unbundle(certificate.bale) }
      @receive(network, certificate.bale, rng.below(16))
    }
    26..=27 if rng.choice(positions(@certificates, one => one.is_withdrawn)) is some(at) => {
      @restore(at)
    }
    else => {
      _ = run_matching()
      @run_matching()
    }
  }
}

// ## Comparing them

fn listed_positions(path: Str) -> List<Int> {
  page = manager().get(path)
  List.filled_by(page.int_at("items.size"), i => page.int_at("items.{i}.id") - 1)
}

fn listed_shares(number: Int) -> List<Share> {
  page = manager().get("/bonuses?certificate_number={number}")
  List.filled_by(page.int_at("items.size"), i => Share {
    collector_id: page.int_at("items.{i}.collector_id"),
    sold_grams: page.int_at("items.{i}.sold_grams"),
    kobo: page.int_at("items.{i}.kobo"),
  })
}

fn listed_entries(sheet_id: Int) -> List<ModelEntry> {
  page = manager().get("/sheets/{sheet_id}/entries")
  List.filled_by(page.int_at("items.size"), i => ModelEntry {
    collector_id: page.int_at("items.{i}.collector_id"),
    kobo: page.int_at("items.{i}.kobo"),
    paid_kobo: page.int_at("items.{i}.paid_kobo"),
    status: page.text_at("items.{i}.status"),
  })
}

fn Model.compare_sheets(self) {
  page = manager().get("/sheets")
  expect page.int_at("items.size") == @sheets.size
  for at, sheet in @sheets {
    payouts = @payouts.filter(payout => payout.sheet == some(at)).map(payout => payout.kobo)
    expect scene.listed_ids(manager(), "/payouts?sheet_id={at + 1}", "kobo") == payouts
    expect page.int_at("items.{at}.paid_kobo") == payouts.sum()
    expect page.int_at("items.{at}.total_kobo") == sheet.entries.sum(entry => entry.kobo)
    expect (page.text_at("items.{at}.status") == "closed") == sheet.is_closed
    expect listed_entries(at + 1) == sheet.entries
  }
}

fn Model.compare(self) {
  expect @broken_rule() is none
  page = manager().get("/certificates")
  expect page.int_at("items.size") == @certificates.size
  for at, certificate in @certificates {
    expect page.int_at("items.{at}.number") == at + 1
    expect page.int_at("items.{at}.order_id") == @orders[@lines[certificate.line].order].id
    expect page.int_at("items.{at}.bonus_kobo") == certificate.shares.sum(share => share.kobo)
    expect certificate == ModelCertificate {
      bale: page.int_at("items.{at}.bale_id") - 1,
      line: page.int_at("items.{at}.line_id") - 1,
      receipt_id: page.int_at("items.{at}.receipt_id"),
      grams: page.int_at("items.{at}.grams"),
      shares: listed_shares(at + 1),
      is_withdrawn: page.text_at("items.{at}.status") == "withdrawn",
      is_retired: page.json_at("items.{at}.retired") == "true",
      was_restored: page.json_at("items.{at}").contains("restored_at"),
    }
  }

  bales = manager().get("/bales")
  for at, bale in @bales {
    expect bales.int_at("items.{at}.certified_grams") == @in_force(one => one.bale == at)
    expect bales.int_at("items.{at}.retired_grams") == @retired_from(at)
    expect listed_positions("/slips?bale_id={at + 1}") == bale.held
  }

  expect listed_positions("/slips?status=loose")
    == positions(@slips, slip => slip.bale is none and not slip.is_void)
  expect listed_positions("/bales?status=waiting")
    == positions(@bales, bale => bale.receipt_id is none and not bale.is_unbundled)

  var unfilled = List<Int>()
  for at, line in @lines {
    if @is_short(at) { unfilled.push_unique(line.order) }
  }

  expect listed_positions("/orders?status=unfilled") == unfilled.map(at => @orders[at].id - 1)
  for id in collector_ids {
    balance = manager().get("/collectors/{id}/balance")
    expect (balance.int_at("owed_kobo"), balance.int_at("held_kobo")) == (@owed(id), @held(id))
  }

  expect scene.listed_ids(manager(), "/balances", "collector_id")
    == collector_ids.filter(id => @owed(id) != 0 or @held(id) != 0)
  @compare_sheets()
}

fn with_two_areas(steps: fn(Network, Network)) {
  scene.with_network(ikeja => {
    area_id = scene.add_area("Epe")
    (kiosk, sponsor) = (scene.add_kiosk("Kiosk B", area_id), scene.add_party("Fizz", "sponsor"))
    steps(ikeja, Network { ..copy ikeja, area_id, kiosk, sponsor })
  })
}

test "the server agrees with a model that certifies a gram at a time" {
  set_time_limit(120s)
  var rng = random.new(each(0..16))
  with_two_areas((ikeja, epe) => {
    var model = Model {}
    for step in 1..=140 {
      model.take_a_step(if rng.below(4) == 0 { epe } else { ikeja }, edit rng)
      if step % 10 == 0 { model.compare() }
    }

    expect not model.certificates.is_empty()
  })
}

test "the server agrees with the model while two kiosks pay the same collectors" {
  set_time_limit(120s)
  var rng = random.new(each(0..12))
  with_two_areas((ikeja, epe) => {
    var model = Model {}
    for step in 0..200 {
      network = if rng.below(2) == 0 { epe } else { ikeja }

      // The first steps give both kiosks bonuses, and later ones keep them coming.
      match if step < 12 { 0 } else { rng.below(16) } {
        0..=1 => model.deliver_and_match(network, edit rng)
        2 => model.pay(edit rng)
        3..=4 => model.take_a_step(network, edit rng)
        else => model.use_a_sheet(network, edit rng)
      }

      if step % 40 == 39 { model.compare() }
    }

    expect model.payouts.any(payout => payout.sheet is not none)
  })
}

test "the server agrees with the model on which certificates can be restored" {
  set_time_limit(120s)
  var outcomes = Set<Text>()
  for seed in 0..7 {
    var rng = random.new(seed)
    with_two_areas((network, _) => {
      var model = Model {}

      // A much longer history would have more certificates than the one page that's compared.
      for step in 0..80 {
        // The first steps issue certificates, and later ones keep them coming.
        match if model.certificates.size < 4 { 0 } else { rng.below(16) } {
          0 => model.deliver_and_match(network, edit rng)
          1..=3 => model.withdraw(rng.below(model.certificates.size), edit rng)
          4..=5 => model.correct_order(network, rng.below(model.orders.size), edit rng)
          6 => model.take_a_step(network, edit rng)
          7 if rng.choice(model.certificates) is some(certificate) => {
            model.void_receipt(certificate.bale)
            model.receive(network, certificate.bale, rng.below(16))
          }

          // The run may fill the line again from the new bale, if that's the older one.
          8..=11
              if rng.choice(positions(model.certificates, one => not one.is_withdrawn))
                is some(at) => {
            model.withdraw(at, edit rng)
            model.deliver_and_match(network, edit rng)
            outcomes.add(model.restore(at))
          }
          else => outcomes.add(model.restore(rng.below(model.certificates.size)))
        }

        if step % 40 == 39 { model.compare() }
      }
    })
  }

  expect outcomes.keys().sorted().join(" ")
    == "bale_has_no_room line_has_no_room order_entered_again receipt_voided restored retired unchanged"
}
