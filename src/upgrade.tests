// Starts the server on databases that earlier builds wrote.
import json
import sql
import server/scenarios
import ./scene {
  ada, add_collector, add_network, cancel_order, is_conflict, manager, run_matching, void_receipt,
  with_earlier_database,
}

with scenarios

// The last of them is shares_cover_the_bale.
const earlier_steps = 47

// Slips 1 and 2 were in bale 1, which was unbundled. Slip 1 is now in bale 2, which has given
// certificate 1 to PO-1. That order was canceled, and what was left of it entered again as po-1.
const earlier_rows: Sql = """
  do $$ begin
    insert into area (name) values ('Ikeja');
    insert into account (name, role, area_id)
      values ('Kiosk A', 'kiosk', 1), ('Mill A', 'recycler', null), ('Brand A', 'sponsor', null);
    insert into collector (name) values ('Ada');
    insert into bale (kiosk_id, recycler_id, area_id, material, first_day, last_day,
        purchased_grams, status, accepted_grams, certified_grams)
      values (2, 3, 1, 'pet', '2027-02-15', '2027-02-15', 1100, 'unbundled', null, 0),
        (2, 3, 1, 'pet', '2027-02-15', '2027-02-15', 1000, 'received', 800, 500);
    insert into slip (kiosk_id, reference, collector_id, material, grams, paid_kobo, purchased_on,
        status, bale_id)
      values (2, 'A-1', 1, 'pet', 1000, 0, '2027-02-15', 'baled', 2),
        (2, 'A-2', 1, 'pet', 100, 0, '2027-02-15', 'loose', null);
    insert into receipt (bale_id, recycler_id, reference, accepted_grams) values (2, 3, 'W-1', 800);
    insert into sponsor_order (sponsor_id, reference) values (4, 'PO-1');
    insert into order_line (order_id, material, area_id, first_day, last_day, grams, filled_grams,
        bonus_kobo_per_kg)
      values (1, 'pet', 1, '2027-02-01', '2027-02-28', 600, 500, 0);
    insert into certificate (number, grams, sponsor_id, order_id, line_id, bale_id, receipt_id,
        material, area_id, first_day, last_day, purchased_grams, accepted_grams)
      values (1, 500, 4, 1, 1, 2, 1, 'pet', 1, '2027-02-15', '2027-02-15', 1000, 800);
    insert into bonus values (1, 1, 1000, 0);
    set constraints all immediate;

    update sponsor_order set canceled_at = now();
    insert into sponsor_order (sponsor_id, reference) values (4, 'po-1');
    insert into order_line (order_id, material, area_id, first_day, last_day, grams, bonus_kobo_per_kg)
      values (2, 'pet', 1, '2027-02-01', '2027-02-28', 100, 0);
  end $$
  """

test "earlier certificates and bales have nothing retired, and can be retired now" {
  with_earlier_database(earlier_steps, [earlier_rows], () => {
    expect manager().get("/certificates/1").json_at("retired") == "false"
    for id in 1..=2 {
      expect manager().get("/bales/{id}").int_at("retired_grams") == 0
    }

    expect scene.withdraw(1, retire: true).status() == 200
    expect manager().get("/bales/2").int_at("retired_grams") == 500
  })
}

test "an earlier bale keeps its slips on record, unless it was already unbundled" {
  with_earlier_database(earlier_steps, [earlier_rows], () => {
    expect void_receipt(1).status() == 200
    expect manager().post("/bales/2/unbundle", "").status() == 200
    held = manager().get("/slips?bale_id=2")
    expect held.int_at("items.size") == 1 and held.int_at("items.0.id") == 1
    expect manager().get("/slips?bale_id=1").int_at("items.size") == 0
  })
}

test "an order that was already entered again stays, and its reference is taken" {
  with_earlier_database(earlier_steps, [earlier_rows], () => {
    order = json.object()
      .put("sponsor_id", 4)
      .put("reference", "PO-1")
      .put("lines", [scene.Wanted { grams: 1 }])
      .finish()
    expect is_conflict(manager().post("/orders", order), "reference_taken")
    expect run_matching() == [(2, 2, 100)]
    expect cancel_order(2).status() == 200
    expect scene.withdraw(2, retire: false).status() == 200
    expect is_conflict(manager().post("/orders", order), "has_certificates")
  })
}

test "an order that was already entered again has its certificates restored, but not its namesake" {
  with_earlier_database(earlier_steps, [earlier_rows], () => {
    expect run_matching() == [(2, 2, 100)]
    expect scene.withdraw(2, retire: false).status() == 200 and scene.restore(2).status() == 200
    expect scene.withdraw(1, retire: false).status() == 200
    expect is_conflict(scene.restore(1), "order_entered_again")
  })
}

// The last of them is bale_slip_is_never_deleted.
const steps_before_sheets = 59

// Ada has earned 1000 kobo from kiosk 2's bale, and been paid 300.
const rows_before_sheets: Sql = """
  do $$ begin
    insert into area (name) values ('Ikeja');
    insert into account (name, role, area_id)
      values ('Kiosk A', 'kiosk', 1), ('Mill A', 'recycler', null), ('Brand A', 'sponsor', null);
    insert into collector (name) values ('Ada');
    insert into bale (kiosk_id, recycler_id, area_id, material, first_day, last_day,
        purchased_grams, status, accepted_grams, certified_grams)
      values (2, 3, 1, 'pet', '2027-02-15', '2027-02-15', 1000, 'received', 1000, 1000);
    insert into slip (kiosk_id, reference, collector_id, material, grams, paid_kobo, purchased_on,
        status, bale_id)
      values (2, 'A-1', 1, 'pet', 1000, 0, '2027-02-15', 'baled', 1);
    insert into bale_slip values (1, 1);
    insert into receipt (bale_id, recycler_id, reference, accepted_grams) values (1, 3, 'W-1', 1000);
    insert into sponsor_order (sponsor_id, reference) values (4, 'PO-1');
    insert into order_line (order_id, material, area_id, first_day, last_day, grams, filled_grams,
        bonus_kobo_per_kg)
      values (1, 'pet', 1, '2027-02-01', '2027-02-28', 1000, 1000, 1000);
    insert into certificate (number, grams, sponsor_id, order_id, line_id, bale_id, receipt_id,
        material, area_id, first_day, last_day, purchased_grams, accepted_grams, bonus_kobo)
      values (1, 1000, 4, 1, 1, 1, 1, 'pet', 1, '2027-02-15', '2027-02-15', 1000, 1000, 1000);
    insert into bonus values (1, 1, 1000, 1000);
    insert into payout (collector_id, reference, kobo) values (1, 'P-1', 300);
  end $$
  """

test "an earlier bonus is due at its kiosk, and an earlier payout is a direct one" {
  with_earlier_database(steps_before_sheets, [rows_before_sheets], () => {
    payouts = manager().get("/payouts")
    expect payouts.text_at("items.0.reference") == "P-1" and not payouts.contains("sheet_id")
    expect scene.balances() == ["Ada: earned 1000, paid 300, owed 700, held 0"]

    id = scene.created(manager().post("/sheets", `{"kiosk_id":2}`))
    expect scene.entries_of(id) == ["Ada 700 waiting"]
    kiosk = scene.with_token("Kiosk A", manager().post("/accounts/2/token", "").text_at("token"))
    expect kiosk.post("/sheets/{id}/pay", `{"collector_id":1}`).int_at("paid_kobo") == 700
    expect scene.balances().is_empty()
  })
}

// The last of them is held_money_is_not_taken.
const steps_before_restoring = 67

const withdrawal: Sql = """
  do $$ begin
    update certificate set status = 'withdrawn', withdrawn_at = now(), withdrawal_reason = 'doubt';
    update bale set certified_grams = 0;
    update order_line set filled_grams = 0;
  end $$
  """

test "a certificate that an earlier build withdrew can be restored" {
  with_earlier_database(steps_before_restoring, [rows_before_sheets, withdrawal], () => {
    withdrawn = manager().get("/certificates/1")
    expect withdrawn.text_at("status") == "withdrawn" and not withdrawn.contains("restored_at")
    expect scene.balances() == ["Ada: earned 0, paid 300, owed -300, held 0"]

    restored = scene.restore(1)
    expect restored.text_at("status") == "in_force" and restored.contains("restored_at")
    expect restored.text_at("issued_at") == withdrawn.text_at("issued_at")
    expect manager().get("/orders/1").text_at("status") == "filled"
    expect scene.balances() == ["Ada: earned 1000, paid 300, owed 700, held 0"]
  })
}

// The last of them drops certificate_is_only_withdrawn.
const steps_before_turns = 71

const issued_tokens: Sql = """
  do $$ begin
    update account set token_hash = sha256('issued-to-account-1');
    insert into account (name, role, token_hash)
      values ('Deputy', 'manager', sha256('issued-to-account-2'));
  end $$
  """

test "a token that an earlier build issued to the first manager no longer signs in" {
  with_earlier_database(steps_before_turns, [issued_tokens], () => {
    expect scene.with_token("first", "issued-to-account-1").get("/areas").status() == 401
    expect scene.with_token("Deputy", "issued-to-account-2").get("/accounts").status() == 200
    expect manager().get("/accounts").status() == 200
  })
}

const twin_areas: Sql = "insert into area (name) values ('Ibeju-Lekki'), ('Ibeju - Lekki')"

test "twin areas that an earlier build added stay apart, and there can't be a third" {
  with_earlier_database(steps_before_turns, [twin_areas], () => {
    listed = manager().get("/areas")
    expect [0, 1].map(i => listed.text_at("items.{i}.name")) == ["Ibeju-Lekki", "Ibeju - Lekki"]

    expect add_collector("Ada") == ada
    (first, second) = (add_network("A", 1), add_network("B", 2))
    expect [first.deliver(100, 100), second.deliver(100, 100)] == [1, 2]
    _ = scene.created(second.order([scene.Wanted { area_id: 2, grams: 200 }]))
    expect run_matching() == [(1, 2, 100)]

    expect is_conflict(manager().post("/areas", scene.named("Ibeju Lekki")), "name_taken")
  })
}
