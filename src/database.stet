// The steps that made the tables, and the rules that the database keeps whichever route writes to
// them. They're in the order that they were written, and later ones change earlier ones, so read
// schema.sql to see how things stand today.
import server/db
import server/db_rules
import server/idempotency_sql

pub type Migrations {}

// At startup the server runs any of these that it hasn't run before. To change a table, add a step
// at the end, and bring schema.sql up to date. Never edit a step that has run.
pub Migrations is db.Schema {
  steps = [
    // Another app has another id, so neither starts on the other's database.
    db.app_id("09fb552a5b831aac"),
    idempotency_sql.create_table,
    db.step(
      "create_area",
      """
        create table area (id bigserial primary key, name text not null);
        create unique index area_named_once on area (lower(name))
        """,
    ),
    db.step(
      "create_account",
      """
        create table account (
          id bigserial primary key,
          name text not null,
          role text not null,
          area_id bigint references area,
          token_hash bytea unique,
          constraint kiosks_have_areas check ((role = 'kiosk') = (area_id is not null)));
        insert into account (name, role) values ('admin', 'manager')
        """,
    ),
    db.step(
      "create_collector",
      "create table collector (id bigserial primary key, name text not null)",
    ),
    db.step(
      "create_slip",
      """
        create table slip (
          id bigserial primary key,
          kiosk_id bigint not null references account,
          reference text not null,
          collector_id bigint not null references collector,
          material text not null,
          grams bigint not null check (grams > 0),
          paid_kobo bigint not null check (paid_kobo >= 0),
          purchased_on date not null,
          status text not null default 'loose',
          recorded_at timestamptz not null default now());
        create unique index slip_recorded_once on slip (kiosk_id, upper(reference))
          where status <> 'void';
        create index slip_by_kiosk on slip (kiosk_id, status, id)
        """,
    ),
    db_rules.on_update(
      "slip_is_never_edited",
      "slip",
      """
        old.status <> 'void'
        and (new.kiosk_id, new.collector_id, new.material, new.grams, new.purchased_on)
          = (old.kiosk_id, old.collector_id, old.material, old.grams, old.purchased_on)
        """,
    ),
    db.step(
      "create_bale",
      """
        alter table account add unique (id, area_id);
        create table bale (
          id bigserial primary key,
          kiosk_id bigint not null,
          recycler_id bigint not null references account,
          area_id bigint not null,
          material text not null,
          first_day date not null,
          last_day date not null,
          purchased_grams bigint not null check (purchased_grams > 0),
          status text not null default 'waiting',
          bundled_at timestamptz not null default now(),
          constraint bale_is_from_its_kiosks_area
            foreign key (kiosk_id, area_id) references account (id, area_id));
        create index bale_by_status on bale (status, id);
        create index bale_by_kiosk on bale (kiosk_id, id);
        create index bale_by_recycler on bale (recycler_id, id);
        alter table slip
          add bale_id bigint references bale,
          add constraint baled_slips_have_bales check ((status = 'baled') = (bale_id is not null));
        create index slip_by_bale on slip (bale_id, id) where bale_id is not null
        """,
    ),
    db_rules.always(
      "bale_weighs_what_its_slips_do",
      "bale",
      """
        (select coalesce(sum(grams), 0) from slip where bale_id = bale.id)
          = case when status = 'unbundled' then 0 else purchased_grams end
        """,
    ),
    db_rules.always(
      "bale_describes_its_slips",
      "bale",
      """
        not exists (select 1 from slip where bale_id = bale.id and (
          kiosk_id <> bale.kiosk_id or material <> bale.material
          or purchased_on < bale.first_day or purchased_on > bale.last_day))
        """,
    ),
    db.step(
      "create_receipt",
      """
        alter table bale
          add accepted_grams bigint,
          add unique (id, recycler_id),
          add constraint received_bales_are_weighed
            check ((status = 'received') = (accepted_grams is not null));
        create table receipt (
          id bigserial primary key,
          bale_id bigint not null,
          recycler_id bigint not null,
          reference text not null,
          accepted_grams bigint not null check (accepted_grams >= 0),
          reported_at timestamptz not null default now(),
          voided_at timestamptz,
          void_reason text,
          constraint receipt_is_from_the_bales_recycler
            foreign key (bale_id, recycler_id) references bale (id, recycler_id));
        create unique index one_receipt_for_a_bale on receipt (bale_id) where voided_at is null;
        create unique index receipt_recorded_once on receipt (recycler_id, upper(reference))
          where voided_at is null;
        create index receipt_by_bale on receipt (bale_id);
        create index receipt_by_recycler on receipt (recycler_id, id)
        """,
    ),
    db_rules.always(
      "bale_agrees_with_its_receipt",
      "bale",
      """
        accepted_grams is not distinct from
          (select max(accepted_grams) from receipt where bale_id = bale.id and voided_at is null)
        """,
    ),
    db.step(
      "create_order",
      """
        create table sponsor_order (
          id bigserial primary key,
          sponsor_id bigint not null references account,
          reference text not null,
          placed_at timestamptz not null default now(),
          canceled_at timestamptz);
        create unique index order_recorded_once on sponsor_order (sponsor_id, upper(reference))
          where canceled_at is null;
        create index order_by_sponsor on sponsor_order (sponsor_id, id);
        create table order_line (
          id bigserial primary key,
          order_id bigint not null references sponsor_order,
          material text not null,
          area_id bigint not null references area,
          first_day date not null,
          last_day date not null check (first_day <= last_day),
          grams bigint not null check (grams > 0),
          filled_grams bigint not null default 0,
          bonus_kobo_per_kg bigint not null check (bonus_kobo_per_kg >= 0),
          constraint line_is_not_overfilled check (filled_grams between 0 and grams));
        create index line_by_order on order_line (order_id)
        """,
    ),

    // The index bale_with_free_weight is gone, and bale_with_weight_to_give has taken its place.
    db.step(
      "create_certificate",
      """
        alter table bale
          add certified_grams bigint not null default 0,
          add constraint bale_supports_what_is_certified
            check (certified_grams between 0 and least(purchased_grams, coalesce(accepted_grams, 0)));
        create index bale_with_free_weight on bale (material, area_id, first_day, id)
          where certified_grams < purchased_grams and certified_grams < accepted_grams;
        create index unfilled_line on order_line (order_id, id) where filled_grams < grams;
        create table certificate (
          number bigint primary key,
          grams bigint not null check (grams > 0),
          sponsor_id bigint not null references account,
          order_id bigint not null references sponsor_order,
          line_id bigint not null references order_line,
          bale_id bigint not null references bale,
          receipt_id bigint not null references receipt,
          material text not null,
          area_id bigint not null,
          first_day date not null,
          last_day date not null,
          purchased_grams bigint not null,
          accepted_grams bigint not null,
          issued_at timestamptz not null default now());
        create index certificate_by_sponsor on certificate (sponsor_id, number);
        create index certificate_by_order on certificate (order_id, number);
        create index certificate_by_line on certificate (line_id);
        create index certificate_by_bale on certificate (bale_id)
        """,
    ),
    db.step(
      "withdraw_certificates",
      """
        alter table certificate
          add status text not null default 'in_force',
          add withdrawn_at timestamptz,
          add withdrawal_reason text,
          add constraint withdrawals_are_explained
            check ((status = 'withdrawn') = (withdrawn_at is not null and withdrawal_reason is not null))
        """,
    ),
    db_rules.always(
      "bale_counts_its_certificates",
      "bale",
      """
        certified_grams = (select coalesce(sum(grams), 0) from certificate
          where bale_id = bale.id and status = 'in_force')
        """,
    ),
    db_rules.always(
      "line_counts_its_certificates",
      "order_line",
      """
        filled_grams = (select coalesce(sum(grams), 0) from certificate
          where line_id = order_line.id and status = 'in_force')
        """,
    ),
    db_rules.on_insert(
      "certificate_copies_its_evidence",
      "certificate",
      """
        exists (select 1 from bale join receipt on receipt.bale_id = bale.id
          where bale.id = new.bale_id and receipt.id = new.receipt_id and receipt.voided_at is null
            and (bale.material, bale.area_id, bale.first_day, bale.last_day, bale.purchased_grams,
                receipt.accepted_grams)
              = (new.material, new.area_id, new.first_day, new.last_day, new.purchased_grams,
                new.accepted_grams))
        """,
    ),
    db_rules.on_insert(
      "certificate_meets_its_line",
      "certificate",
      """
        exists (select 1 from order_line join sponsor_order on sponsor_order.id = order_line.order_id
          where order_line.id = new.line_id and sponsor_order.id = new.order_id
            and sponsor_order.sponsor_id = new.sponsor_id and sponsor_order.canceled_at is null
            and order_line.material = new.material and order_line.area_id = new.area_id
            and order_line.first_day <= new.first_day and new.last_day <= order_line.last_day)
        """,
    ),
    db_rules.on_insert(
      "numbers_have_no_gaps",
      "certificate",
      "new.number = 1 or exists (select 1 from certificate where number = new.number - 1)",
    ),
    db_rules.on_delete("certificate_is_never_deleted", "certificate", "false"),

    // This rule is gone, and certificate_is_withdrawn_or_restored has taken its place.
    db_rules.on_update(
      "certificate_is_only_withdrawn",
      "certificate",
      """
        old.status = 'in_force' and new.status = 'withdrawn'
        and (new.number, new.grams, new.sponsor_id, new.order_id, new.line_id, new.bale_id,
            new.receipt_id, new.material, new.area_id, new.first_day, new.last_day,
            new.purchased_grams, new.accepted_grams, new.issued_at)
          = (old.number, old.grams, old.sponsor_id, old.order_id, old.line_id, old.bale_id,
            old.receipt_id, old.material, old.area_id, old.first_day, old.last_day,
            old.purchased_grams, old.accepted_grams, old.issued_at)
        """,
    ),

    db.step(
      "create_bonus",
      """
        alter table certificate add bonus_kobo bigint not null default 0;
        create table bonus (
          certificate_number bigint not null references certificate,
          collector_id bigint not null references collector,
          sold_grams bigint not null,
          kobo bigint not null check (kobo >= 0),
          primary key (certificate_number, collector_id));
        create index bonus_by_collector on bonus (collector_id, certificate_number)
        """,
    ),
    db_rules.always(
      "bonus_is_shared_in_full",
      "certificate",
      """
        bonus_kobo
          = (select coalesce(sum(kobo), 0) from bonus where certificate_number = certificate.number)
        """,
    ),
    db.step(
      "create_payout",
      """
        create table payout (
          id bigserial primary key,
          collector_id bigint not null references collector,
          reference text not null,
          kobo bigint not null check (kobo > 0),
          paid_at timestamptz not null default now());
        create unique index payout_recorded_once on payout (upper(reference));
        create index payout_by_collector on payout (collector_id, id)
        """,
    ),
    db_rules.on_insert(
      "payout_is_owed",
      "payout",
      """
        (select sum(kobo) from payout where collector_id = new.collector_id)
          <= (select coalesce(sum(bonus.kobo), 0)
            from bonus join certificate on certificate.number = bonus.certificate_number
            where bonus.collector_id = new.collector_id and certificate.status = 'in_force')
        """,
    ),

    // Evidence and payouts are kept as they were entered.
    db_rules.on_update(
      "slip_keeps_its_paperwork",
      "slip",
      """
        (new.id, new.reference, new.paid_kobo, new.recorded_at)
          = (old.id, old.reference, old.paid_kobo, old.recorded_at)
        """,
    ),
    db_rules.on_delete("slip_is_never_deleted", "slip", "false"),
    db_rules.on_update(
      "bale_keeps_its_description",
      "bale",
      """
        old.status <> 'unbundled'
        and (new.id, new.kiosk_id, new.recycler_id, new.area_id, new.material, new.first_day,
            new.last_day, new.purchased_grams, new.bundled_at)
          = (old.id, old.kiosk_id, old.recycler_id, old.area_id, old.material, old.first_day,
            old.last_day, old.purchased_grams, old.bundled_at)
        """,
    ),
    db_rules.on_delete("bale_is_never_deleted", "bale", "false"),
    db_rules.on_update(
      "receipt_is_only_voided",
      "receipt",
      """
        old.voided_at is null and new.voided_at is not null
        and (new.id, new.bale_id, new.recycler_id, new.reference, new.accepted_grams, new.reported_at)
          = (old.id, old.bale_id, old.recycler_id, old.reference, old.accepted_grams, old.reported_at)
        """,
    ),
    db_rules.on_delete("receipt_is_never_deleted", "receipt", "false"),
    db_rules.on_update("payout_is_never_edited", "payout", "false"),
    db_rules.on_delete("payout_is_never_deleted", "payout", "false"),

    // A certificate is compared with its line and its evidence when it's inserted. These rules keep
    // what it was compared with from changing afterward.
    db_rules.on_update(
      "line_keeps_its_terms",
      "order_line",
      """
        (new.id, new.order_id, new.material, new.area_id, new.first_day, new.last_day, new.grams,
            new.bonus_kobo_per_kg)
          = (old.id, old.order_id, old.material, old.area_id, old.first_day, old.last_day, old.grams,
            old.bonus_kobo_per_kg)
        """,
    ),
    db_rules.on_delete("line_is_never_deleted", "order_line", "false"),
    db_rules.on_update(
      "order_is_only_canceled",
      "sponsor_order",
      """
        old.canceled_at is null
        and (new.id, new.sponsor_id, new.reference, new.placed_at)
          = (old.id, old.sponsor_id, old.reference, old.placed_at)
        """,
    ),
    db_rules.on_update(
      "slip_stays_until_unbundled",
      "slip",
      """
        old.bale_id is null or new.bale_id is not distinct from old.bale_id
        or exists (select 1 from bale where id = old.bale_id and status = 'unbundled')
        """,
    ),
    db.step(
      "index_certificate_by_receipt",
      "create index concurrently if not exists certificate_by_receipt on certificate (receipt_id)",
    ),
    db_rules.always(
      "certificate_falls_with_its_receipt",
      "certificate",
      """
        status = 'withdrawn'
        or exists (select 1 from receipt where id = certificate.receipt_id and voided_at is null)
        """,
    ),

    // A bonus follows from its line's rate, and its shares from the bale's slips.
    db_rules.on_insert(
      "bonus_is_at_its_lines_rate",
      "certificate",
      """
        new.bonus_kobo = (select div(new.grams::numeric * bonus_kobo_per_kg, 1000) from order_line
          where id = new.line_id)
        """,
    ),
    db_rules.on_update(
      "withdrawal_keeps_the_bonus",
      "certificate",
      "new.bonus_kobo = old.bonus_kobo",
    ),
    db_rules.on_update("share_is_never_edited", "bonus", "false"),
    db_rules.on_delete("share_is_never_deleted", "bonus", "false"),

    // A new certificate has a share for each seller and nobody else, less than a kobo from the
    // exact one. As one of db_rules, this would have every purchase at every kiosk wait for one
    // lock. It needs no lock of its own, since the bale is locked by then, and its slips can't
    // leave it. The settings keep Postgres from holding on to a plan that it made for empty tables.
    db.step(
      "shares_follow_the_slips",
      """
        create function shares_follow_the_slips() returns trigger language plpgsql
          set enable_seqscan = off set jit = off as $$
        begin
          if exists (
            select 1
            from (select * from bonus where certificate_number = new.number) share
              full join (select collector_id, sum(grams) as grams from slip
                where bale_id = new.bale_id group by collector_id) seller using (collector_id)
            where share.sold_grams is distinct from seller.grams
              or abs(share.kobo::numeric * new.purchased_grams - seller.grams * new.bonus_kobo)
                >= new.purchased_grams)
          then
            raise check_violation using constraint = 'shares_follow_the_slips';
          end if;
          return null;
        end $$;
        create constraint trigger shares_follow_the_slips after insert on certificate
          deferrable initially deferred for each row execute function shares_follow_the_slips()
        """,
    ),
    db_rules.on_update(
      "account_keeps_its_role_and_area",
      "account",
      "(new.id, new.role) = (old.id, old.role) and new.area_id is not distinct from old.area_id",
    ),

    // A certificate's first shares account for its whole bale, so there's no room for a later one.
    db_rules.always(
      "shares_cover_the_bale",
      "certificate",
      """
        purchased_grams = (select case when min(sold_grams) > 0 then sum(sold_grams) end from bonus
          where certificate_number = certificate.number)
        """,
    ),

    // A canceled order gets no new certificates, so this checks each new order. A later rule checks
    // each certificate that's restored.
    db.step(
      "index_canceled_order_by_reference",
      """
        create index concurrently if not exists canceled_order_by_reference
          on sponsor_order (sponsor_id, upper(reference)) where canceled_at is not null
        """,
    ),
    db_rules.on_insert(
      "order_is_not_certified_twice",
      "sponsor_order",
      """
        not exists (select 1
          from sponsor_order earlier join certificate on certificate.order_id = earlier.id
          where earlier.sponsor_id = new.sponsor_id and upper(earlier.reference) = upper(new.reference)
            and earlier.canceled_at is not null and certificate.status = 'in_force')
        """,
    ),

    // A certificate is retired only as it's withdrawn, and can't be updated after that. An older
    // build would take retired weight to be free, so it must not start.
    db.step(
      "retire_certificates",
      """
        alter table certificate
          add retired boolean not null default false,
          add constraint only_the_withdrawn_are_retired check (status = 'withdrawn' or not retired)
        """,
    ).block_rollback(),

    // A later receipt may be for less than is retired. The slips stay in their bale, or they could
    // be bundled again, or voided and entered again.
    db.step(
      "retire_weight",
      """
        alter table bale
          add retired_grams bigint not null default 0,
          add constraint retired_weight_is_not_certified check (certified_grams = 0
            or certified_grams + retired_grams <= least(purchased_grams, coalesce(accepted_grams, 0))),
          add constraint retired_weight_stays_bundled check (retired_grams = 0 or status <> 'unbundled')
        """,
    ),
    db.step(
      "index_retired_certificate_by_bale",
      """
        create index concurrently if not exists retired_certificate_by_bale on certificate (bale_id)
          where retired
        """,
    ),
    db_rules.always(
      "bale_counts_its_retired_weight",
      "bale",
      """
        retired_grams
          = (select coalesce(sum(grams), 0) from certificate where bale_id = bale.id and retired)
        """,
    ),
    db.step(
      "index_bale_with_weight_to_give",
      """
        create index concurrently if not exists bale_with_weight_to_give
          on bale (material, area_id, first_day, id)
          where certified_grams + retired_grams < purchased_grams
            and certified_grams + retired_grams < accepted_grams
        """,
    ),
    db.step(
      "drop_bale_with_free_weight",
      "drop index concurrently if exists bale_with_free_weight",
    ),

    // The slips that each bale was made of, which stay on record if it's unbundled. Nothing says
    // which those were for a bale that was unbundled before this step. An older build can't bundle
    // once it has run.
    db.step(
      "create_bale_slip",
      """
        create table bale_slip (
          bale_id bigint not null references bale,
          slip_id bigint not null references slip,
          primary key (bale_id, slip_id));
        insert into bale_slip select bale_id, id from slip where bale_id is not null;
        alter table slip add constraint baled_slip_is_on_record
          foreign key (bale_id, id) references bale_slip deferrable initially deferred
        """,
    ).block_rollback(),
    db_rules.on_insert(
      "bale_slip_is_in_its_bale",
      "bale_slip",
      "exists (select 1 from slip where id = new.slip_id and bale_id = new.bale_id)",
    ),
    db_rules.on_update("bale_slip_is_never_edited", "bale_slip", "false"),
    db_rules.on_delete("bale_slip_is_never_deleted", "bale_slip", "false"),

    // An older build would pay out money that a sheet holds, so it must not start.
    db.step(
      "create_sheet",
      """
        create table sheet (
          id bigserial primary key,
          kiosk_id bigint not null references account,
          status text not null default 'open' check (status in ('open', 'closed')),
          total_kobo bigint not null check (total_kobo > 0));
        create unique index one_open_sheet_for_a_kiosk on sheet (kiosk_id) where status = 'open';
        create index sheet_by_kiosk on sheet (kiosk_id, id);
        create table sheet_entry (
          sheet_id bigint not null references sheet,
          collector_id bigint not null references collector,
          kobo bigint not null check (kobo > 0),
          primary key (sheet_id, collector_id));
        create index entry_by_collector on sheet_entry (collector_id, sheet_id)
        """,
    ).block_rollback(),

    // A sheet's first entries account for its whole total, so there's no room for a later one.
    db_rules.always(
      "sheet_totals_its_entries",
      "sheet",
      "total_kobo = (select sum(kobo) from sheet_entry where sheet_id = sheet.id)",
    ),
    db_rules.on_update(
      "sheet_is_only_closed",
      "sheet",
      """
        old.status = 'open'
        and (new.id, new.kiosk_id, new.total_kobo) = (old.id, old.kiosk_id, old.total_kobo)
        """,
    ),
    db_rules.on_update("entry_is_never_edited", "sheet_entry", "false"),
    db_rules.on_delete("entry_is_never_deleted", "sheet_entry", "false"),

    // An entry is paid if it has a payout. Otherwise it's waiting until its sheet is closed.
    db.step(
      "pay_from_sheets",
      """
        alter table payout
          alter reference drop not null,
          add sheet_id bigint,
          add constraint payout_is_direct_or_from_a_sheet check ((reference is null) <> (sheet_id is null)),
          add constraint payout_has_its_entry foreign key (sheet_id, collector_id) references sheet_entry;
        create unique index entry_is_paid_once on payout (sheet_id, collector_id)
          where sheet_id is not null
        """,
    ).block_rollback(),
    db_rules.on_insert(
      "payout_fits_a_waiting_entry",
      "payout",
      """
        new.sheet_id is null
        or exists (select 1 from sheet join sheet_entry on sheet_entry.sheet_id = sheet.id
          where sheet.id = new.sheet_id and sheet.status = 'open'
            and sheet_entry.collector_id = new.collector_id and new.kobo <= sheet_entry.kobo)
        """,
    ),

    // After a new sheet or a direct payout, its collectors are still owed all that's held for them.
    // As one of db_rules, this would slow a matching run by noting each share that it saves. The
    // triggers remain, but held_money_is_checked_in_turn has replaced this function.
    db.step(
      "held_money_is_not_taken",
      """
        create function held_money_is_not_taken() returns trigger language plpgsql
          set plan_cache_mode = force_custom_plan set jit = off as $$
        declare
          payee bigint;
        begin
          if tg_table_name = 'payout' then payee := new.collector_id; end if;
          if exists (
            select 1 from (
              select collector_id, kobo, null::bigint as held_by
              from bonus join certificate on number = certificate_number where status = 'in_force'
              union all
              select collector_id, -kobo, null from payout
              union all
              select collector_id, -kobo, sheet_id from sheet_entry join sheet on id = sheet_id
              where status = 'open' and (select payout.id from payout
                where sheet_id = sheet.id and collector_id = sheet_entry.collector_id) is null) money
            where payee is null or collector_id = payee
            group by collector_id
            having sum(kobo) < 0
              and bool_or(case when payee is null then held_by = new.id else held_by is not null end))
          then
            raise check_violation using constraint = 'held_money_is_not_taken';
          end if;
          return null;
        end $$;
        create constraint trigger held_money_is_not_taken after insert on sheet
          deferrable initially deferred for each row execute function held_money_is_not_taken();
        create constraint trigger held_money_is_not_taken after insert on payout
          deferrable initially deferred for each row when (new.sheet_id is null)
          execute function held_money_is_not_taken()
        """,
    ),

    // A certificate can be restored. The rules above that always hold already refuse one that its
    // receipt, its bale or its line no longer allows. These two are added before the old one goes,
    // so that there's no moment with neither.
    db.step("restore_certificates", "alter table certificate add restored_at timestamptz"),
    db_rules.on_update(
      "certificate_is_withdrawn_or_restored",
      "certificate",
      """
        (old.status = 'in_force' and new.status = 'withdrawn'
            and new.restored_at is not distinct from old.restored_at
          or old.status = 'withdrawn' and not old.retired and new.status = 'in_force'
            and new.restored_at is not null
            and new.withdrawn_at is null and new.withdrawal_reason is null)
        and (new.number, new.grams, new.sponsor_id, new.order_id, new.line_id, new.bale_id,
            new.receipt_id, new.material, new.area_id, new.first_day, new.last_day,
            new.purchased_grams, new.accepted_grams, new.issued_at)
          = (old.number, old.grams, old.sponsor_id, old.order_id, old.line_id, old.bale_id,
            old.receipt_id, old.material, old.area_id, old.first_day, old.last_day,
            old.purchased_grams, old.accepted_grams, old.issued_at)
        """,
    ),

    // `namesake` is the order as it was entered again, as in `orders.entered_again_as`.
    db_rules.on_update(
      "restoring_certifies_no_order_twice",
      "certificate",
      """
        new.status = 'withdrawn' or not exists (select 1
          from sponsor_order own join sponsor_order namesake
            on namesake.sponsor_id = own.sponsor_id and upper(namesake.reference) = upper(own.reference)
          where own.id = new.order_id and own.canceled_at is not null and namesake.id <> own.id
            and (namesake.canceled_at is null or exists (select 1 from certificate
              where certificate.order_id = namesake.id and certificate.status = 'in_force')))
        """,
    ),
    db_rules.drop("certificate_is_only_withdrawn"),

    // Of two writers that overlap at a collector, one waits for the other or starts again, whatever
    // their isolation levels. That takes an update, and not just a lock. The setting has the check
    // planned afresh, for however many collectors there are.
    //
    // As in ledger.stet, `exists (…) is false` looks for each share among the few withdrawn
    // certificates. With a join or `not exists`, Postgres may try each collector with every
    // certificate instead.
    //
    // An older build doesn't use turns.stet, so it must not start.
    db.step(
      "held_money_is_checked_in_turn",
      """
        create or replace function held_money_is_not_taken() returns trigger language plpgsql
          set plan_cache_mode = force_custom_plan set jit = off as $$
        declare
          new_sheet bigint;
          payees bigint[];
        begin
          if tg_table_name = 'payout' then
            payees := array[new.collector_id];
          else
            new_sheet := new.id;
            payees := array(select collector_id from sheet_entry where sheet_id = new_sheet);
          end if;
          update collector set name = name where id = any(payees);
          if exists (
            select 1 from (
              select collector_id, kobo, null::bigint as held_by from bonus
              where exists (select 1 from certificate
                where number = certificate_number and status <> 'in_force') is false
              union all
              select collector_id, -kobo, null from payout
              union all
              select collector_id, -kobo, sheet_id from sheet_entry join sheet on id = sheet_id
              where status = 'open' and (select payout.id from payout
                where sheet_id = sheet.id and collector_id = sheet_entry.collector_id) is null) money
            where collector_id = any(payees)
            group by collector_id
            having sum(kobo) < 0 and bool_or(held_by = coalesce(new_sheet, held_by)))
          then
            raise check_violation using constraint = 'held_money_is_not_taken';
          end if;
          return null;
        end $$
        """,
    ).block_rollback(),
    db.step(
      "index_withdrawn_certificate",
      """
        create index concurrently if not exists withdrawn_certificate on certificate (number)
          where status <> 'in_force'
        """,
    ),
  ]
}
