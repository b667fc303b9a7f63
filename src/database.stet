// The tables, and the rules that the database keeps whichever route writes to them.
import server/db
import server/db_rules
import server/idempotency_sql

pub type Migrations {}

// At startup the server runs any of these that it hasn't run before. To change a table, add a step
// at the end, and never edit one that has run.
pub Migrations is db.Schema {
  steps = [
    // Another app has another id, so neither starts on the other's database.
    db.app_id("09fb552a5b831aac"),
    idempotency_sql.create_table,
    db.step(
      "create_area",
      """
        create table area (id bigserial primary key, name text not null);
        create unique index area_named_once on area (lower(name))
        """,
    ),
    db.step(
      "create_account",
      """
        create table account (
          id bigserial primary key,
          name text not null,
          role text not null,
          area_id bigint references area,
          token_hash bytea unique,
          constraint kiosks_have_areas check ((role = 'kiosk') = (area_id is not null)));
        insert into account (name, role) values ('admin', 'manager')
        """,
    ),
    db.step(
      "create_collector",
      "create table collector (id bigserial primary key, name text not null)",
    ),
    db.step(
      "create_slip",
      """
        create table slip (
          id bigserial primary key,
          kiosk_id bigint not null references account,
          reference text not null,
          collector_id bigint not null references collector,
          material text not null,
          grams bigint not null check (grams > 0),
          paid_kobo bigint not null check (paid_kobo >= 0),
          purchased_on date not null,
          status text not null default 'loose',
          recorded_at timestamptz not null default now());
        create unique index slip_recorded_once on slip (kiosk_id, upper(reference))
          where status <> 'void';
        create index slip_by_kiosk on slip (kiosk_id, status, id)
        """,
    ),
    db_rules.on_update(
      "slip_is_never_edited",
      "slip",
      """
        old.status <> 'void'
        and (new.kiosk_id, new.collector_id, new.material, new.grams, new.purchased_on)
          = (old.kiosk_id, old.collector_id, old.material, old.grams, old.purchased_on)
        """,
    ),
  ]
}
