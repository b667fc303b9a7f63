// No route should send these statements. They show that the database would refuse one that did.
import sql
import tasks
import server/db { Db }
import server/scenarios { Reply, set_peer, wait }
import server/test_db
import ./main
import ./scene {
  Network, Wanted, ada, because, bola, cancel_order, chidi, created, manager, run_matching,
  void_receipt, with_network,
}

with scenarios

// Bale 1 was bought at 1000 g and accepted at 800 g, and bale 2 at 100 g and 150 g. Certificates 1
// (500 g) and 2 (100 g, withdrawn) are from bale 1, for lines 1 (full) and 2 (canceled).
// Line 3 is open for 2000 g of PET, and lines 4 to 7 each differ from it in one condition.
fn with_certificates(steps: fn(Network)) {
  with_network(network => {
    _ = network.deliver(1000, 800)
    _ = created(network.order([Wanted { grams: 500 }]))
    _ = created(network.order([Wanted { grams: 100 }]))
    expect run_matching().size == 2
    expect manager().post("/certificates/2/withdraw", because("unpaid")).status() == 200
    expect cancel_order(2).status() == 200

    _ = network.deliver(100, 150)
    open = Wanted { grams: 2000 }
    _ = created(network.order([
      open,
      Wanted { ..open, material: "pp" },
      Wanted { ..open, area_id: scene.add_area("Epe") },
      Wanted { ..open, first_day: "2027-02-16" },
      Wanted { ..open, last_day: "2027-02-14" },
    ]))

    steps(network)
  })
}

// Runs the statements in one transaction, and returns why it was refused, or "saved".
fn outcome(statements: [Sql]) -> Text {
  with db.Pool = db.new_pool(), Db = test_db.of_scene() {
    db.transaction(tx => {
      for statement in statements { tx.execute(db.unchecked(statement)) }
    }) catch e {
      return e.operator_message()
    }
  }

  "saved"
}

fn expect_refused(rule: Str, statements: [Sql]) { expect outcome(statements).contains(rule) }

// After slips are moved, this puts them on their new bales' records, as a careful forger would.
const record_slips: Sql = """
  insert into bale_slip select bale_id, id from slip where bale_id is not null on conflict do nothing
  """

// Each share of a bonus is a collector, the grams that they sold and their kobo.
type Share = (Int, Int, Int)

// Returns the statements that issue a certificate and keep the totals in step with it.
fn certify_with(number: Int, bale_id: Int, line_id: Int, grams: Int, shares: [Share]) -> List<Sql> {
  var statements: List<Sql> = [
    """
      insert into certificate (number, grams, sponsor_id, order_id, line_id, bale_id, receipt_id,
        material, area_id, first_day, last_day, purchased_grams, accepted_grams, bonus_kobo)
      select {number}, {grams}, 4, (select order_id from order_line where id = {line_id}), {line_id},
        id, id, material, area_id, first_day, last_day, purchased_grams, accepted_grams,
        {shares.sum(share => share.2)}
      from bale where id = {bale_id}
      """,
    "update bale set certified_grams = certified_grams + {grams} where id = {bale_id}",
    "update order_line set filled_grams = filled_grams + {grams} where id = {line_id}",
  ]

  for (collector_id, sold_grams, kobo) in shares {
    statements.push("insert into bonus values ({number}, {collector_id}, {sold_grams}, {kobo})")
  }

  statements
}

// Ada sold all of bales 1 and 2, and each line pays a kobo and a half for a gram.
fn certify(number: Int, bale_id: Int, line_id: Int, grams: Int) -> List<Sql> {
  sold_grams = if bale_id == 1 { 1000 } else { 100 }
  certify_with(number, bale_id, line_id, grams, [(ada, sold_grams, grams * 3 / 2)])
}

test "the database refuses weight that the evidence or the order doesn't support" {
  with_certificates(_ => {
    expect_refused("bale_supports_what_is_certified", certify(3, 1, 3, 301))
    expect_refused("bale_supports_what_is_certified", certify(3, 2, 3, 101))
    expect_refused("line_is_not_overfilled", certify(3, 1, 1, 1))
    expect_refused("bale_counts_its_certificates", ["update bale set certified_grams = 0"])
    expect_refused("line_counts_its_certificates", ["update order_line set filled_grams = 0"])
    for line_id in [2, 4, 5, 6, 7] {
      expect_refused("certificate_meets_its_line", certify(3, 1, line_id, 1))
    }

    expect outcome(certify(3, 1, 3, 300) + certify(4, 2, 3, 100)) == "saved"
  })
}

test "the database refuses a change to the evidence under a certificate" {
  with_certificates(_ => {
    expect_refused("slip_is_never_edited", ["update slip set grams = 2000"])
    expect_refused("bale_weighs_what_its_slips_do", ["update slip set bale_id = 2", record_slips])
    expect_refused("bale_weighs_what_its_slips_do", ["update bale set purchased_grams = 2000"])
    expect_refused("bale_describes_its_slips", ["update bale set material = 'pp'"])
    expect_refused("bale_agrees_with_its_receipt", ["update bale set accepted_grams = 900"])
    expect_refused("bale_agrees_with_its_receipt", ["update receipt set voided_at = now()"])
    expect_refused(
      "certificate_copies_its_evidence",
      certify(3, 2, 3, 1) + [
        "update receipt set accepted_grams = 140 where id = 2",
        "update bale set accepted_grams = 140 where id = 2",
      ],
    )
  })
}

test "the database refuses a gap in the numbers, and any change but a withdrawal or a restoring" {
  with_certificates(_ => {
    for number in [0, 4] {
      expect_refused("numbers_have_no_gaps", certify(number, 1, 3, 1))
    }

    expect_refused("certificate_is_never_deleted", [
      "delete from bonus where certificate_number = 2",
      "delete from certificate where number = 2",
    ])

    // The shares have to move with their number. Their own rule is older, so it's checked first.
    renumber: Sql = """
      with moved as (update bonus set certificate_number = 9 where certificate_number = 2)
      update certificate set number = 9 where number = 2
      """

    expect_refused("share_is_never_edited", [renumber])
    rule = "certificate_is_withdrawn_or_restored"
    expect_refused(rule, ["alter table bonus disable trigger user", renumber])
    expect_refused(rule, ["update certificate set material = 'pp' where number = 1"])
    expect_refused(rule, [
      "update certificate set status = 'in_force', withdrawn_at = null where number = 2",
      "update bale set certified_grams = 600 where id = 1",
      "update order_line set filled_grams = 100 where id = 2",
    ])
  })
}

// Retires certificate 1, which leaves bale 1 with 300 g to give.
fn retire_first() -> List<Sql> {
  [
    """
      update certificate set status = 'withdrawn', withdrawn_at = now(), withdrawal_reason = 'sold',
        retired = true where number = 1
      """,
    "update order_line set filled_grams = 0 where id = 1",
    "update bale set certified_grams = 0, retired_grams = 500 where id = 1",
  ]
}

test "the database refuses to retire a certificate except as it's withdrawn, and for good" {
  with_certificates(_ => {
    expect_refused("only_the_withdrawn_are_retired", [
      "update certificate set retired = true where number = 1",
    ])
    expect_refused("certificate_is_withdrawn_or_restored", [
      "update certificate set retired = true where number = 2",
      "update bale set retired_grams = 100 where id = 1",
    ])

    forget: Sql = "update bale set retired_grams = 0 where id = 1"
    expect_refused("bale_counts_its_retired_weight", retire_first() + [forget])
    expect outcome(retire_first()) == "saved"
    expect_refused("bale_counts_its_retired_weight", [forget])
    expect_refused("certificate_is_withdrawn_or_restored", [
      "update certificate set retired = false where number = 1",
      forget,
    ])
  })
}

test "the database refuses to certify retired weight, or to unbundle it" {
  with_certificates(_ => {
    expect outcome(retire_first()) == "saved"
    expect_refused("retired_weight_is_not_certified", certify(3, 1, 3, 301))
    expect outcome(certify(3, 1, 3, 300)) == "saved"

    expect void_receipt(1).status() == 200
    expect_refused("retired_weight_stays_bundled", [
      "update bale set status = 'unbundled' where id = 1",
      "update slip set status = 'loose', bale_id = null where bale_id = 1",
    ])
  })
}

// Returns the statements that restore a certificate and keep the totals in step with it.
fn restore(number: Int) -> List<Sql> {
  [
    """
      update certificate set status = 'in_force', restored_at = now(), withdrawn_at = null,
        withdrawal_reason = null, retired = false where number = {number}
      """,
    """
      update bale set certified_grams = certified_grams + grams,
        retired_grams = (select coalesce(sum(grams), 0) from certificate where bale_id = id and retired)
      from certificate where number = {number} and id = bale_id
      """,
    """
      update order_line set filled_grams = filled_grams + certificate.grams
      from certificate where number = {number} and id = line_id
      """,
  ]
}

test "the database restores a certificate only as it was issued, and keeps the time of that" {
  with_certificates(_ => {
    rule = "certificate_is_withdrawn_or_restored"
    expect_refused(rule, [
      """
        update certificate set status = 'in_force', restored_at = now(), withdrawn_at = null,
          withdrawal_reason = null, grams = 99 where number = 2
        """,
      "update bale set certified_grams = 599 where id = 1",
      "update order_line set filled_grams = 99 where id = 2",
    ])

    // Each leaves out one part of a restoring.
    for (is_stamped, keeps_time, keeps_reason) in [
      (false, false, false),
      (true, true, false),
      (true, false, true),
    ] {
      expect_refused(rule, [
        """
          update certificate set status = 'in_force',
            restored_at = case when {is_stamped} then now() end,
            withdrawn_at = case when {keeps_time} then withdrawn_at end,
            withdrawal_reason = case when {keeps_reason} then withdrawal_reason end
          where number = 2
          """,
        "update bale set certified_grams = 600 where id = 1",
        "update order_line set filled_grams = 100 where id = 2",
      ])
    }

    expect_refused("bale_counts_its_certificates", [restore(2)[0], restore(2)[2]])
    expect_refused("line_counts_its_certificates", restore(2)[..2])
    expect outcome(restore(2)) == "saved"
    expect_refused(rule, [
      """
        update certificate set status = 'withdrawn', withdrawn_at = now(), withdrawal_reason = 'x',
          restored_at = null where number = 2
        """,
      "update bale set certified_grams = 500 where id = 1",
      "update order_line set filled_grams = 0 where id = 2",
    ])
  })
}

test "the database refuses to restore a certificate that its bale or its line has no room for" {
  with_certificates(_ => {
    expect outcome(certify(3, 1, 3, 201)) == "saved"
    expect_refused("bale_supports_what_is_certified", restore(2))

    expect scene.withdraw(1, retire: false).status() == 200
    expect outcome(certify(4, 2, 1, 1)) == "saved"
    expect_refused("line_is_not_overfilled", restore(1))

    expect scene.withdraw(4, retire: false).status() == 200 and outcome(restore(1)) == "saved"
    expect scene.withdraw(3, retire: true).status() == 200
    expect_refused("retired_weight_is_not_certified", restore(2))
  })
}

test "the database refuses to restore a certificate that's retired, or whose receipt is voided" {
  with_certificates(_ => {
    expect outcome(retire_first()) == "saved"
    expect_refused("certificate_is_withdrawn_or_restored", restore(1))
    expect outcome(replace_receipt(1)) == "saved"
    expect_refused("certificate_falls_with_its_receipt", restore(2))
  })
}

test "the database refuses to restore a certificate whose order has been entered again" {
  with_certificates(network => {
    reference = manager().get("/orders/2").text_at("reference").lower_ascii()
    expect created(network.order([Wanted { grams: 100 }], reference)) == 4
    rule = "restoring_certifies_no_order_twice"
    expect_refused(rule, restore(2))

    expect outcome(certify(3, 2, 8, 100)) == "saved"
    expect cancel_order(4).status() == 200
    expect_refused(rule, restore(2))

    expect scene.withdraw(3, retire: false).status() == 200
    expect_refused(rule, restore(2) + restore(3))
    expect outcome(restore(2)) == "saved"
    expect_refused(rule, restore(3))
  })
}

test "the database refuses shares that don't add up to their certificate's bonus" {
  with_certificates(_ => {
    expect_refused("bonus_is_shared_in_full", ["update bonus set kobo = kobo + 1"])
    expect_refused("bonus_is_shared_in_full", ["delete from bonus"])
  })
}

// Certificate 1 earned 750 kobo. The 150 of certificate 2 were withdrawn.
test "the database refuses a payout that isn't owed" {
  with_certificates(_ => {
    expect outcome(["insert into payout (collector_id, reference, kobo) values (1, 'A', 750)"])
      == "saved"
    expect_refused("payout_is_owed", [
      "insert into payout (collector_id, reference, kobo) values (1, 'B', 1)",
    ])
  })
}

test "the database refuses to edit or delete a slip" {
  with_certificates(network => {
    loose = network.buy(100)
    rule = "slip_keeps_its_paperwork"
    expect_refused(rule, ["update slip set reference = 'X' where id = {loose}"])
    expect_refused(rule, ["update slip set paid_kobo = 1"])
    expect_refused(rule, ["update slip set recorded_at = '2027-02-15'"])
    expect_refused(rule, ["update slip set status = 'void', paid_kobo = 1 where id = {loose}"])
    expect_refused("slip_is_never_deleted", ["delete from slip where id = {loose}"])
    expect outcome(["update slip set status = 'void' where id = {loose}"]) == "saved"
    expect_refused("slip_is_never_edited", ["update slip set status = 'loose' where id = {loose}"])
  })
}

test "the database refuses to edit a bale's description, or to delete or revive a bale" {
  with_certificates(network => {
    (waiting, unbundled) = (network.bundle([network.buy(100)]), network.bundle([network.buy(100)]))
    expect (created(waiting), created(unbundled)) == (3, 4)
    expect manager().post("/bales/4/unbundle", "").status() == 200
    rival = scene.add_party("Works", "recycler")

    rule = "bale_keeps_its_description"
    expect_refused(rule, ["update bale set first_day = '2027-01-01' where id = 1"])
    expect_refused(rule, ["update bale set recycler_id = {rival.id} where id = 3"])
    expect_refused(rule, [
      "update bale set status = 'waiting' where id = 4",
      "update slip set status = 'baled', bale_id = 4 where id = 4",
    ])
    expect_refused("bale_is_never_deleted", [
      "delete from bale_slip where bale_id = 4",
      "delete from bale where id = 4",
    ])
  })
}

test "the database refuses to edit, revive or delete a receipt" {
  with_certificates(_ => {
    rule = "receipt_is_only_voided"
    expect_refused(rule, ["update receipt set reference = 'X' where id = 1"])
    expect_refused(rule, [
      "update receipt set accepted_grams = 900 where id = 1",
      "update bale set accepted_grams = 900 where id = 1",
    ])

    expect void_receipt(2).status() == 200
    expect_refused(rule, ["update receipt set void_reason = 'right' where id = 2"])
    expect_refused(rule, [
      "update receipt set voided_at = null where id = 2",
      "update bale set status = 'received', accepted_grams = 150 where id = 2",
    ])
    expect_refused("receipt_is_never_deleted", ["delete from receipt where id = 2"])
  })
}

test "the database refuses to edit or delete a payout" {
  with_certificates(_ => {
    expect outcome(["insert into payout (collector_id, reference, kobo) values (1, 'A', 750)"])
      == "saved"
    expect_refused("payout_is_never_edited", ["update payout set kobo = 1"])
    expect_refused("payout_is_never_edited", ["update payout set collector_id = 2"])
    expect_refused("payout_is_never_deleted", ["delete from payout"])
  })
}

test "the database refuses to change what a sponsor ordered" {
  with_certificates(_ => {
    rule = "line_keeps_its_terms"
    expect_refused(rule, ["update order_line set material = 'pp' where id = 1"])
    expect_refused(rule, ["update order_line set area_id = 2 where id = 1"])
    expect_refused(rule, ["update order_line set first_day = '2027-02-16' where id = 1"])
    expect_refused(rule, ["update order_line set last_day = '2027-02-14' where id = 1"])
    expect_refused(rule, ["update order_line set grams = 600 where id = 1"])
    expect_refused(rule, ["update order_line set order_id = 3 where id = 1"])
    expect_refused("line_is_never_deleted", ["delete from order_line where id = 3"])

    rival = scene.add_party("Fizz", "sponsor")
    only_canceled = "order_is_only_canceled"
    expect_refused(only_canceled, ["update sponsor_order set sponsor_id = {rival.id} where id = 1"])
    expect_refused(only_canceled, ["update sponsor_order set canceled_at = null where id = 2"])
  })
}

test "the database refuses an order under the reference of a canceled one that's still certified" {
  with_certificates(_ => {
    enter_again: Sql = """
      insert into sponsor_order (sponsor_id, reference)
      select sponsor_id, lower(reference) from sponsor_order where id = 1
      """

    cancel: Sql = "update sponsor_order set canceled_at = now() where id = 1"
    expect_refused("order_is_not_certified_twice", [cancel, enter_again])
    expect manager().post("/certificates/1/withdraw", because("wrong order")).status() == 200
    expect outcome([cancel, enter_again]) == "saved"
  })
}

test "the database refuses to swap a baled slip for one of the same weight" {
  with_certificates(network => {
    (loose, baled) = (network.buy(1000, collector_id: bola), network.buy(1000, collector_id: bola))
    other_bale = created(network.bundle([baled]))

    rule = "slip_stays_until_unbundled"
    expect_refused(rule, [
      "update slip set bale_id = {other_bale} where id = 1",
      "update slip set bale_id = 1 where id = {baled}",
      record_slips,
    ])
    expect_refused(rule, [
      "update slip set status = 'loose', bale_id = null where id = 1",
      "update slip set status = 'baled', bale_id = 1 where id = {loose}",
      record_slips,
    ])
  })
}

test "the database refuses to lose or pad the record of a bale's slips" {
  with_certificates(network => {
    expect void_receipt(1).status() == 200
    expect manager().post("/bales/1/unbundle", "").status() == 200
    expect_refused("bale_slip_is_never_deleted", ["delete from bale_slip where bale_id = 1"])
    expect_refused("bale_slip_is_never_edited", [
      "update bale_slip set slip_id = 2 where bale_id = 1",
    ])

    loose = network.buy(1000)
    for bale_id in [1, 2] {
      expect_refused("bale_slip_is_in_its_bale", [
        "insert into bale_slip values ({bale_id}, {loose})",
      ])
    }

    bundle: List<Sql> = [
      """
        insert into bale (id, kiosk_id, recycler_id, area_id, material, first_day, last_day, purchased_grams)
        select 3, kiosk_id, recycler_id, area_id, material, first_day, last_day, purchased_grams
        from bale where id = 1
        """,
      "update slip set status = 'baled', bale_id = 3 where id = 1",
    ]

    expect_refused("baled_slip_is_on_record", bundle)
    expect outcome(bundle + [record_slips]) == "saved"
  })
}

// Returns the statements that void a bale's receipt, and give it another of the same weight.
fn replace_receipt(bale_id: Int) -> List<Sql> {
  [
    "update receipt set voided_at = now(), void_reason = 'forged' where bale_id = {bale_id}",
    """
      insert into receipt (bale_id, recycler_id, reference, accepted_grams)
      select id, recycler_id, 'NEW', accepted_grams from bale where id = {bale_id}
      """,
  ]
}

test "the database refuses to leave a certificate in force on a voided receipt" {
  with_certificates(_ => {
    expect_refused("certificate_falls_with_its_receipt", replace_receipt(1))
    expect outcome(replace_receipt(2)) == "saved"
  })
}

test "the database refuses a bonus that isn't at the rate, or isn't shared by what each sold" {
  with_certificates(network => {
    slip_ids = [network.buy(100, ada), network.buy(150, bola), network.buy(50, bola)]
    _ = network.deliver_slips(slip_ids, 300)

    // 67 g earn 100.5 kobo, and a third of that bale was Ada's. Chidi sold none of it.
    cases: List<(Text, List<Share>)> = [
      ("bonus_is_at_its_lines_rate", [(ada, 100, 33), (bola, 200, 66)]),
      ("bonus_is_at_its_lines_rate", [(ada, 100, 34), (bola, 200, 67)]),
      ("shares_follow_the_slips", [(ada, 100, 32), (bola, 200, 68)]),
      ("shares_follow_the_slips", [(ada, 100, 35), (bola, 200, 65)]),
      ("shares_follow_the_slips", [(bola, 200, 100)]),
      ("shares_follow_the_slips", [(bola, 300, 100)]),
      ("shares_follow_the_slips", [(ada, 200, 67), (bola, 100, 33)]),
      ("shares_follow_the_slips", [(chidi, 100, 33), (bola, 200, 67)]),
      ("shares_follow_the_slips", [(ada, 100, 33), (bola, 200, 66), (chidi, 1, 1)]),
    ]

    for (rule, shares) in cases { expect_refused(rule, certify_with(3, 3, 3, 67, shares)) }
    expect outcome(certify_with(3, 3, 3, 67, [(ada, 100, 33), (bola, 200, 67)])) == "saved"
  })
}

test "the database refuses to change a bonus, even as it's withdrawn or afterward" {
  with_certificates(_ => {
    expect_refused("line_keeps_its_terms", ["update order_line set bonus_kobo_per_kg = 1"])
    expect_refused("withdrawal_keeps_the_bonus", [
      """
        update certificate set status = 'withdrawn', withdrawn_at = now(), withdrawal_reason = 'x',
          bonus_kobo = 0 where number = 1
        """,
      "update bonus set kobo = 0 where certificate_number = 1",
      "update bale set certified_grams = 0 where id = 1",
      "update order_line set filled_grams = 0 where id = 1",
    ])

    expect_refused("share_is_never_edited", [
      "update bonus set collector_id = 2 where certificate_number = 2",
    ])
    expect_refused("share_is_never_deleted", [
      "delete from bonus where certificate_number = 2",
      "insert into bonus values (2, 2, 1000, 150)",
    ])
    expect_refused("bonus_is_shared_in_full", ["insert into bonus values (2, 2, 1000, 1)"])
  })
}

test "the database refuses to add a share to an earlier certificate, even one of no kobo" {
  with_certificates(_ => {
    for number in [1, 2] {
      for sold_grams in [-1, 0, 1, 1000] {
        expect_refused("shares_cover_the_bale", [
          "insert into bonus values ({number}, 2, {sold_grams}, 0)",
        ])
      }
    }
  })
}

test "the database refuses to give an account another role, or to move a kiosk" {
  with_certificates(network => {
    kiosk = network.add_second_kiosk().kiosk
    rule = "account_keeps_its_role_and_area"
    expect_refused(rule, ["update account set role = 'manager' where id = {network.sponsor.id}"])
    expect_refused(rule, ["update account set area_id = 2 where id = {kiosk.id}"])
  })
}

// Returns the statements that draw a sheet for the kiosk, whose one entry is Ada's.
fn draw(id: Int, kiosk_id: Int, kobo: Int) -> List<Sql> {
  [
    "insert into sheet (id, kiosk_id, total_kobo) values ({id}, {kiosk_id}, {kobo})",
    "insert into sheet_entry values ({id}, 1, {kobo})",
  ]
}

test "the database refuses to change a sheet's entries, to reopen it, or to open a second" {
  with_certificates(network => {
    (ours, theirs) = (network.kiosk.id, network.add_second_kiosk().kiosk.id)
    expect outcome(draw(1, ours, 500)) == "saved"
    expect_refused("one_open_sheet_for_a_kiosk", draw(2, ours, 1))

    add_entry: Sql = "insert into sheet_entry values (1, 2, 1)"
    expect_refused("sheet_totals_its_entries", [add_entry])
    expect_refused("sheet_is_only_closed", [add_entry, "update sheet set total_kobo = 501"])
    expect_refused("sheet_is_only_closed", ["update sheet set kiosk_id = {theirs}"])
    expect_refused("entry_is_never_edited", ["update sheet_entry set collector_id = 2"])
    expect_refused("entry_is_never_deleted", ["delete from sheet_entry", "delete from sheet"])

    expect outcome(["update sheet set status = 'closed'"]) == "saved"
    expect_refused("sheet_is_only_closed", ["update sheet set status = 'open'"])
  })
}

fn pay_from(sheet_id: Int, kobo: Int, collector_id: Int = ada) -> List<Sql> {
  ["insert into payout (sheet_id, collector_id, kobo) values ({sheet_id}, {collector_id}, {kobo})"]
}

test "the database refuses to pay an entry twice, above its amount, or once it's released" {
  with_certificates(network => {
    expect outcome(draw(1, network.kiosk.id, 500)) == "saved"
    expect_refused("payout_fits_a_waiting_entry", pay_from(1, 501))
    expect_refused("payout_has_its_entry", pay_from(1, 1, collector_id: bola))
    expect_refused("entry_is_paid_once", pay_from(1, 1) + pay_from(1, 1))
    for (sheet_id, reference) in [(some(1), some("A")), (none, none)] {
      expect_refused("payout_is_direct_or_from_a_sheet", [
        "insert into payout (sheet_id, reference, collector_id, kobo) values ({sheet_id}, {reference}, 1, 1)",
      ])
    }

    expect scene.close(1).status() == 200
    expect_refused("payout_fits_a_waiting_entry", pay_from(1, 1))
    expect outcome(draw(2, network.kiosk.id, 500)) == "saved"
    expect outcome(pay_from(2, 500)) == "saved"

    expect scene.close(2).status() == 200 and outcome(draw(3, network.kiosk.id, 250)) == "saved"
    expect scene.withdraw(1, retire: false).status() == 200
    expect_refused("payout_is_owed", pay_from(3, 1))
  })
}

fn pay_directly(kobo: Int) -> List<Sql> {
  ["insert into payout (collector_id, reference, kobo) values (1, {scene.new_reference()}, {kobo})"]
}

// Ada is owed 750 kobo.
test "the database refuses to put held money on another sheet, or to pay it directly" {
  with_certificates(network => {
    (ours, theirs) = (network.kiosk.id, network.add_second_kiosk().kiosk.id)
    rule = "held_money_is_not_taken"
    expect_refused(rule, draw(1, ours, 751))
    expect outcome(draw(1, ours, 500)) == "saved"
    expect_refused(rule, draw(2, theirs, 251))
    expect_refused(rule, pay_directly(251))
    expect outcome(pay_directly(50)) == "saved"
    expect_refused(rule, draw(2, theirs, 201))
    expect outcome(draw(2, theirs, 200)) == "saved"

    // An entry holds nothing once it's paid, however short, or once it's released.
    expect outcome(pay_from(1, 100)) == "saved"
    expect_refused(rule, pay_directly(401))
    expect outcome(pay_directly(400)) == "saved"
    expect scene.close(2).status() == 200 and outcome(pay_directly(200)) == "saved"
  })
}

// Like `outcome`, but the rules are checked a round trip before the commit, so that two can
// overlap.
fn slow_outcome(statements: [Sql], is_serializable: Bool) -> Text {
  with db.Pool = db.new_pool(), Db = test_db.of_scene() {
    {
      if is_serializable {
        db.serializable(tx => write_and_check(edit tx, statements))
      } else {
        db.read_committed(tx => write_and_check(edit tx, statements))
      }
    } catch e {
      return e.operator_message()
    }
  }

  "saved"
}

fn write_and_check(edit tx: db.Tx, statements: [Sql]) {
  for statement in statements { tx.execute(db.unchecked(statement)) }
  _ = tx.execute_and_count(db.unchecked("set constraints all immediate"))
}

test "the database refuses to take the same money for a sheet and a payout that race" {
  is_serializable = [each(false, true), each(false, true)]
  with_certificates(network => {
    writes = [draw(1, network.kiosk.id, 750), pay_directly(750)]
    set_peer("sql", :slow(100ms))
    outcomes = tasks.map_index(2, i => slow_outcome(writes[i], is_serializable[i]))
    expect outcomes.count(one => one == "saved") == 1
    expect outcomes.any(one => one.contains("held_money_is_not_taken"))
  })
}

// Another program, which takes no turn, runs these statements before the request is sent. It waits
// 60 round trips to commit, by which time the request has made its checks.
fn during_another_write(statements: [Sql], request: fn() -> Reply) -> Reply {
  set_peer("sql", :slow(100ms))
  with db.Pool = db.new_pool(), Db = test_db.of_scene() {
    (_, reply) = tasks.all(
      () => db.read_committed(tx => {
        for statement in statements { _ = tx.execute_and_count(db.unchecked(statement)) }
        for _ in 0..60 { _ = tx.execute_and_count(db.unchecked("select 1")) }
      }),
      () => {
        wait(2s)
        request()
      },
    )

    reply
  }
}

test "a request that loses to another program's write gets its usual refusal" {
  with_certificates(network => {
    adding = during_another_write(["insert into area (name) values ('Ojo')"], () => {
      manager().post("/areas", scene.named("Ojo"))
    })

    drawing = during_another_write(draw(9, network.kiosk.id, 500), () => scene.draw(network.kiosk))
    paying = during_another_write(pay_from(9, 100), () => network.pay_entry(9, ada))
    expect [adding, drawing, paying].map(reply => reply.text_at("code"))
      == ["name_taken", "sheet_open", "already_paid"]
  })
}

// Returns whether the database lets the column change by itself, in the latest row that has a
// value.
fn can_edit(table_name: Str, column_name: Str, column_type: Str) -> Bool {
  change = match column_type {
    "bigint" | "date" => "- 1"
    "boolean" => "= false"
    "text" | "bytea" => "|| 'x'"
    "timestamp with time zone" => "- interval '1 hour'"
    else => panic("this test needs a way to change a {column_type}")
  }

  update = """
    update {table_name} set {column_name} = {column_name} {change}
    where ctid = (select max(ctid) from {table_name} where {column_name} is not null)
    """

  result = outcome([
    "select set_config('test.statement', {update}, true)",
    "do $$ begin execute current_setting('test.statement'); end $$",
  ])

  result == "saved"
}

// The rules have to name their columns, so this notices one that's added and left out of them.
test "only names, tokens and a slip's status can be changed by themselves" {
  with_certificates(network => {
    // Every column needs a value, or nothing is there to refuse.
    _ = network.buy(100, collector_id: bola)
    expect outcome(restore(2)) == "saved" and scene.withdraw(2, retire: false).status() == 200
    expect outcome(replace_receipt(2)) == "saved"
    expect outcome(["insert into payout (collector_id, reference, kobo) values (1, 'A', 2)"])
      == "saved"
    expect outcome(draw(1, network.kiosk.id, 500) + pay_from(1, 2)) == "saved"

    // The tables that this leaves out are the library's.
    columns = test_db.rows("""
      select table_name::text, column_name::text, data_type::text from information_schema.columns
      where table_schema = 'public' and left(table_name, 3) <> 'st_' and table_name <> 'acted_once'
      order by 1, 2
      """)

    var editable = List<Text>()
    for row in columns {
      [some(table_name), some(column_name), some(column_type)] = row else panic("none is null")
      if can_edit(table_name, column_name, column_type) {
        editable.push("{table_name}.{column_name}")
      }
    }

    expect editable
      == ["account.name", "account.token_hash", "area.name", "collector.name", "slip.status"]
  })
}

// ## schema.sql

const schema_sql: Sql = embed "schema.sql"

// Describes each column, constraint and index, apart from the library's.
fn catalog() -> List<Text> {
  rows = test_db.rows("""
    select relname || ': ' || part from (
      select attrelid, concat_ws(' ', attname, format_type(atttypid, atttypmod), attnotnull,
          pg_get_expr(adbin, adrelid))
      from pg_attribute left join pg_attrdef on (adrelid, adnum) = (attrelid, attnum)
      where attnum > 0 and not attisdropped
      union all
      select conrelid, conname || ' ' || pg_get_constraintdef(oid) from pg_constraint where contype <> 't'
      union all
      select indrelid, pg_get_indexdef(indexrelid) from pg_index) parts (table_id, part)
      join pg_class on pg_class.oid = table_id
    where relnamespace = 'public'::regnamespace and relkind = 'r'
      and left(relname, 3) <> 'st_' and relname <> 'acted_once'
    """)

  rows.map(row => row[0] else panic("none is null"))
}

test "schema.sql has the tables that the steps make" {
  var described = List<Text>(), made = List<Text>()
  test_db.run(main.main, [], autostart: false, inserts: [schema_sql], () => described = catalog())
  scene.with_server(() => made = catalog())
  expect made.filter(part => not described.has(part)) == [] and not made.is_empty()
  expect described.filter(part => not made.has(part)) == []
}

test "schema.sql names each rule that's in force, and no other" {
  text = schema_sql.with_placeholders()
  named = text.lines().filter_map(line => line.strip_prefix("-- rule "))
  scene.with_server(() => {
    // The library gives each of its rules several triggers, and numbers them.
    rules = test_db.rows("""
      select distinct regexp_replace(tgname, '^st_rule_|_[0-9]+$', '', 'g') from pg_trigger
      where tgdeferrable and not tgisinternal
      """)

    expect named.map(line => "{line.cut(':').0}").sorted()
      == rules.filter_map(row => row[0]).sorted()
  })
}
