// The tables, and the rules that the database keeps whichever route writes to them.
import server/db
import server/idempotency_sql

pub type Migrations {}

// At startup the server runs any of these that it hasn't run before. To change a table, add a step
// at the end, and never edit one that has run.
pub Migrations is db.Schema {
  steps = [
    // Another app has another id, so neither starts on the other's database.
    db.app_id("09fb552a5b831aac"),
    idempotency_sql.create_table,
    db.step(
      "create_area",
      """
        create table area (id bigserial primary key, name text not null);
        create unique index area_named_once on area (lower(name))
        """,
    ),
    db.step(
      "create_account",
      """
        create table account (
          id bigserial primary key,
          name text not null,
          role text not null,
          area_id bigint references area,
          token_hash bytea unique,
          constraint kiosks_have_areas check ((role = 'kiosk') = (area_id is not null)));
        insert into account (name, role) values ('admin', 'manager')
        """,
    ),
    db.step(
      "create_collector",
      "create table collector (id bigserial primary key, name text not null)",
    ),
  ]
}
