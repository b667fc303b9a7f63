// Starts the server on databases that earlier builds wrote.
import json
import sql
import server/db { Schema }
import server/scenarios
import ./database
import ./scene {
  ada, add_collector, add_network, cancel_order, is_conflict, manager, run_matching, void_receipt,
  with_earlier_database,
}

with scenarios

// Returns the steps that come before the first whose statement has this text.
fn steps_before(text: Str) -> List<db.Step> {
  steps = database.Migrations.steps
  at = steps.find_where(step => step.statement().with_placeholders().contains(text))
  copy steps[..at else panic("a step has that text")]
}

// ## What earlier builds wrote

// Ada's slip of 1000 g is in bale 1, of which 800 g were accepted. Certificate 1 has filled PO-1
// with 500 g of that, and has earned her 1000 kobo.
const first_certificate: Sql = """
  do $$ begin
    insert into area (name) values ('Ikeja');
    insert into account (name, role, area_id)
      values ('Kiosk A', 'kiosk', 1), ('Mill A', 'recycler', null), ('Brand A', 'sponsor', null);
    insert into collector (name) values ('Ada');
    insert into bale (kiosk_id, recycler_id, area_id, material, first_day, last_day,
        purchased_grams, status, accepted_grams, certified_grams)
      values (2, 3, 1, 'pet', '2027-02-15', '2027-02-15', 1000, 'received', 800, 500);
    insert into slip (kiosk_id, reference, collector_id, material, grams, paid_kobo, purchased_on,
        status, bale_id)
      values (2, 'A-1', 1, 'pet', 1000, 0, '2027-02-15', 'baled', 1);
    if to_regclass('bale_slip') is not null then insert into bale_slip values (1, 1); end if;
    insert into receipt (bale_id, recycler_id, reference, accepted_grams) values (1, 3, 'W-1', 800);
    insert into sponsor_order (sponsor_id, reference) values (4, 'PO-1');
    insert into order_line (order_id, material, area_id, first_day, last_day, grams, filled_grams,
        bonus_kobo_per_kg)
      values (1, 'pet', 1, '2027-02-01', '2027-02-28', 500, 500, 2000);
    insert into certificate (number, grams, sponsor_id, order_id, line_id, bale_id, receipt_id,
        material, area_id, first_day, last_day, purchased_grams, accepted_grams, bonus_kobo)
      values (1, 500, 4, 1, 1, 1, 1, 'pet', 1, '2027-02-15', '2027-02-15', 1000, 800, 1000);
    insert into bonus values (1, 1, 1000, 1000);
  end $$
  """

// Bale 2 was unbundled, and nothing says that it held slip 2.
const unbundled_bale: Sql = """
  do $$ begin
    insert into bale (kiosk_id, recycler_id, area_id, material, first_day, last_day,
        purchased_grams, status)
      values (2, 3, 1, 'pet', '2027-02-15', '2027-02-15', 100, 'unbundled');
    insert into slip (kiosk_id, reference, collector_id, material, grams, paid_kobo, purchased_on)
      values (2, 'A-2', 1, 'pet', 100, 0, '2027-02-15');
  end $$
  """

// PO-1 wanted 100 g more, on a second line. It was canceled with its certificate in force, and what
// was left of it was entered again as po-1.
const order_entered_again: Sql = """
  do $$ begin
    update sponsor_order set canceled_at = now();
    insert into sponsor_order (sponsor_id, reference) values (4, 'po-1');
    insert into order_line (order_id, material, area_id, first_day, last_day, grams, bonus_kobo_per_kg)
      select id, 'pet', 1, '2027-02-01', '2027-02-28', 100, 0 from sponsor_order order by id;
  end $$
  """

const payout: Sql = "insert into payout (collector_id, reference, kobo) values (1, 'P-1', 300)"

const withdrawal: Sql = """
  do $$ begin
    update certificate set status = 'withdrawn', withdrawn_at = now(), withdrawal_reason = 'doubt';
    update bale set certified_grams = 0;
    update order_line set filled_grams = 0;
  end $$
  """

const issued_tokens: Sql = """
  do $$ begin
    update account set token_hash = sha256('issued-to-account-1');
    insert into account (name, role, token_hash)
      values ('Deputy', 'manager', sha256('issued-to-account-2'));
  end $$
  """

const twin_areas: Sql = "insert into area (name) values ('Ibeju-Lekki'), ('Ibeju - Lekki')"

// ## A build that couldn't retire weight, kept no record of slips, and didn't have rule 7

fn with_first_build(scene: fn()) {
  rows = [first_certificate, unbundled_bale, order_entered_again]
  with_earlier_database(steps_before("canceled_order_by_reference"), rows, scene)
}

test "earlier certificates and bales have nothing retired, and can be retired now" {
  with_first_build(() => {
    expect manager().get("/certificates/1").json_at("retired") == "false"
    for id in 1..=2 {
      expect manager().get("/bales/{id}").int_at("retired_grams") == 0
    }

    expect scene.withdraw(1, retire: true).status() == 200
    expect manager().get("/bales/1").int_at("retired_grams") == 500
  })
}

test "an earlier bale keeps its slips on record, unless it was already unbundled" {
  with_first_build(() => {
    expect void_receipt(1).status() == 200
    expect manager().post("/bales/1/unbundle", "").status() == 200
    held = manager().get("/slips?bale_id=1")
    expect held.int_at("items.size") == 1 and held.int_at("items.0.id") == 1
    expect manager().get("/slips?bale_id=2").int_at("items.size") == 0
  })
}

test "an order that was already entered again stays, and its reference is taken" {
  with_first_build(() => {
    order = json.object()
      .put("sponsor_id", 4)
      .put("reference", "PO-1")
      .put("lines", [scene.Wanted { grams: 1 }])
      .finish()
    expect is_conflict(manager().post("/orders", order), "reference_taken")
    expect run_matching() == [(2, 1, 100)]
    expect cancel_order(2).status() == 200
    expect scene.withdraw(2, retire: false).status() == 200
    expect is_conflict(manager().post("/orders", order), "has_certificates")
  })
}

test "if an order was already entered again, only the new one's certificates can be restored" {
  with_first_build(() => {
    expect run_matching() == [(2, 1, 100)]
    expect scene.withdraw(2, retire: false).status() == 200 and scene.restore(2).status() == 200
    expect scene.withdraw(1, retire: false).status() == 200
    expect is_conflict(scene.restore(1), "order_entered_again")
  })
}

// ## A build with no pay sheets

test "an earlier bonus is due at its kiosk, and an earlier payout is a direct one" {
  with_earlier_database(steps_before("create table sheet "), [first_certificate, payout], () => {
    payouts = manager().get("/payouts")
    expect payouts.text_at("items.0.reference") == "P-1" and not payouts.contains("sheet_id")
    expect scene.balances() == ["Ada: earned 1000, paid 300, owed 700, held 0"]

    id = scene.created(manager().post("/sheets", `{"kiosk_id":2}`))
    expect scene.entries_of(id) == ["Ada 700 waiting"]
    kiosk = scene.with_token("Kiosk A", manager().post("/accounts/2/token", "").text_at("token"))
    expect kiosk.post("/sheets/{id}/pay", `{"collector_id":1}`).int_at("paid_kobo") == 700
    expect scene.balances().is_empty()
  })
}

// ## A build that couldn't restore a certificate

test "a certificate that an earlier build withdrew can be restored" {
  rows = [first_certificate, payout, withdrawal]
  with_earlier_database(steps_before("add restored_at"), rows, () => {
    withdrawn = manager().get("/certificates/1")
    expect withdrawn.text_at("status") == "withdrawn" and not withdrawn.contains("restored_at")
    expect scene.balances() == ["Ada: earned 0, paid 300, owed -300, held 0"]

    restored = scene.restore(1)
    expect restored.text_at("status") == "in_force" and restored.contains("restored_at")
    expect restored.text_at("issued_at") == withdrawn.text_at("issued_at")
    expect manager().get("/orders/1").text_at("status") == "filled"
    expect scene.balances() == ["Ada: earned 1000, paid 300, owed 700, held 0"]
  })
}

// ## A build whose changes took no turns

fn steps_before_turns() -> List<db.Step> {
  steps_before("replace function held_money_is_not_taken")
}

test "a token that an earlier build issued to the first manager no longer signs in" {
  with_earlier_database(steps_before_turns(), [issued_tokens], () => {
    expect scene.with_token("first", "issued-to-account-1").get("/areas").status() == 401
    expect scene.with_token("Deputy", "issued-to-account-2").get("/accounts").status() == 200
    expect manager().get("/accounts").status() == 200
  })
}

test "twin areas that an earlier build added stay apart, and there can't be a third" {
  with_earlier_database(steps_before_turns(), [twin_areas], () => {
    listed = manager().get("/areas")
    expect [0, 1].map(i => listed.text_at("items.{i}.name")) == ["Ibeju-Lekki", "Ibeju - Lekki"]

    expect add_collector("Ada") == ada
    (first, second) = (add_network("A", 1), add_network("B", 2))
    expect [first.deliver(100, 100), second.deliver(100, 100)] == [1, 2]
    _ = scene.created(second.order([scene.Wanted { area_id: 2, grams: 200 }]))
    expect run_matching() == [(1, 2, 100)]

    expect is_conflict(manager().post("/areas", scene.named("Ibeju Lekki")), "name_taken")
  })
}
