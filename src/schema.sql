-- The tables and their rules as they stand today, for reading. The server never runs this file. It
-- runs the steps in database.stet, and database.tests checks that those make the same tables,
-- constraints and indexes, and rules of the same names.
--
-- A line that begins "rule" names a check that's made before each commit. Its exact condition is
-- under that name in database.stet.

-- ## Parties

create table area (id bigserial primary key, name text not null);

create unique index area_named_once on area (lower(name));

create table account (
  id bigserial primary key,  -- Account 1 is the first manager's.
  name text not null,
  role text not null,  -- manager, kiosk, recycler or sponsor
  area_id bigint references area,
  token_hash bytea unique,
  unique (id, area_id),
  constraint kiosks_have_areas check ((role = 'kiosk') = (area_id is not null)));

-- rule account_keeps_its_role_and_area: Only its name and its token can change.

create table collector (id bigserial primary key, name text not null);

-- ## Evidence

create table bale (
  id bigserial primary key,
  kiosk_id bigint not null,
  recycler_id bigint not null references account,
  area_id bigint not null,
  material text not null,
  first_day date not null,
  last_day date not null,
  purchased_grams bigint not null check (purchased_grams > 0),
  accepted_grams bigint,
  certified_grams bigint not null default 0,
  retired_grams bigint not null default 0,
  status text not null default 'waiting',  -- waiting, received or unbundled
  bundled_at timestamptz not null default now(),
  unique (id, recycler_id),
  constraint bale_is_from_its_kiosks_area
    foreign key (kiosk_id, area_id) references account (id, area_id),
  constraint received_bales_are_weighed check ((status = 'received') = (accepted_grams is not null)),
  constraint bale_supports_what_is_certified
    check (certified_grams between 0 and least(purchased_grams, coalesce(accepted_grams, 0))),
  constraint retired_weight_is_not_certified check (certified_grams = 0
    or certified_grams + retired_grams <= least(purchased_grams, coalesce(accepted_grams, 0))),
  constraint retired_weight_stays_bundled check (retired_grams = 0 or status <> 'unbundled'));

create index bale_by_status on bale (status, id);
create index bale_by_kiosk on bale (kiosk_id, id);
create index bale_by_recycler on bale (recycler_id, id);
create index bale_with_weight_to_give on bale (material, area_id, first_day, id)
  where certified_grams + retired_grams < purchased_grams
    and certified_grams + retired_grams < accepted_grams;

-- rule bale_weighs_what_its_slips_do: They add up to purchased_grams, or it's unbundled and has none.
-- rule bale_describes_its_slips: Each is of its kiosk and its material, and within its days.
-- rule bale_agrees_with_its_receipt: accepted_grams is from its unvoided receipt, or else is null.
-- rule bale_counts_its_certificates: certified_grams is the total of those in force.
-- rule bale_counts_its_retired_weight: retired_grams is the total of its retired certificates.
-- rule bale_keeps_its_description: Only its status and those three can change, until it's unbundled.
-- rule bale_is_never_deleted

create table slip (
  id bigserial primary key,
  kiosk_id bigint not null references account,
  reference text not null,
  collector_id bigint not null references collector,
  material text not null,
  grams bigint not null check (grams > 0),
  paid_kobo bigint not null check (paid_kobo >= 0),
  purchased_on date not null,
  status text not null default 'loose',  -- loose, baled or void
  bale_id bigint references bale,  -- the bale that it's in now
  recorded_at timestamptz not null default now(),
  constraint baled_slips_have_bales check ((status = 'baled') = (bale_id is not null)));

create unique index slip_recorded_once on slip (kiosk_id, upper(reference)) where status <> 'void';
create index slip_by_kiosk on slip (kiosk_id, status, id);
create index slip_by_bale on slip (bale_id, id) where bale_id is not null;

-- rule slip_is_never_edited: The purchase never changes, and nothing does once it's void.
-- rule slip_keeps_its_paperwork: Nor do its id, reference, price and recorded_at.
-- rule slip_stays_until_unbundled: It leaves a bale only if that's unbundled.
-- rule slip_is_never_deleted

-- The slips that each bale was made of, which stay on record if it's unbundled.
create table bale_slip (
  bale_id bigint not null references bale,
  slip_id bigint not null references slip,
  primary key (bale_id, slip_id));

alter table slip add constraint baled_slip_is_on_record
  foreign key (bale_id, id) references bale_slip deferrable initially deferred;

-- rule bale_slip_is_in_its_bale: When a row is added, that slip is in that bale.
-- rule bale_slip_is_never_edited
-- rule bale_slip_is_never_deleted

create table receipt (
  id bigserial primary key,
  bale_id bigint not null,
  recycler_id bigint not null,
  reference text not null,
  accepted_grams bigint not null check (accepted_grams >= 0),
  reported_at timestamptz not null default now(),
  voided_at timestamptz,
  void_reason text,
  constraint receipt_is_from_the_bales_recycler
    foreign key (bale_id, recycler_id) references bale (id, recycler_id));

create unique index one_receipt_for_a_bale on receipt (bale_id) where voided_at is null;
create unique index receipt_recorded_once on receipt (recycler_id, upper(reference))
  where voided_at is null;
create index receipt_by_bale on receipt (bale_id);
create index receipt_by_recycler on receipt (recycler_id, id);

-- rule receipt_is_only_voided: That's its only change, and is final.
-- rule receipt_is_never_deleted

-- ## Orders

create table sponsor_order (
  id bigserial primary key,
  sponsor_id bigint not null references account,
  reference text not null,
  placed_at timestamptz not null default now(),
  canceled_at timestamptz);

create unique index order_recorded_once on sponsor_order (sponsor_id, upper(reference))
  where canceled_at is null;
create index canceled_order_by_reference on sponsor_order (sponsor_id, upper(reference))
  where canceled_at is not null;
create index order_by_sponsor on sponsor_order (sponsor_id, id);

-- rule order_is_only_canceled: That's its only change, and is final.
-- rule order_is_not_certified_twice: It isn't entered again while it has a certificate in force.

create table order_line (
  id bigserial primary key,
  order_id bigint not null references sponsor_order,
  material text not null,
  area_id bigint not null references area,
  first_day date not null,
  last_day date not null check (first_day <= last_day),
  grams bigint not null check (grams > 0),
  filled_grams bigint not null default 0,
  bonus_kobo_per_kg bigint not null check (bonus_kobo_per_kg >= 0),
  constraint line_is_not_overfilled check (filled_grams between 0 and grams));

create index line_by_order on order_line (order_id);
create index unfilled_line on order_line (order_id, id) where filled_grams < grams;

-- rule line_counts_its_certificates: filled_grams is the total of those in force.
-- rule line_keeps_its_terms: Only filled_grams can change.
-- rule line_is_never_deleted

-- ## Certificates and bonuses

create table certificate (
  number bigint primary key,
  grams bigint not null check (grams > 0),
  bonus_kobo bigint not null default 0,
  sponsor_id bigint not null references account,
  order_id bigint not null references sponsor_order,
  line_id bigint not null references order_line,
  bale_id bigint not null references bale,
  receipt_id bigint not null references receipt,

  -- These are its own copy of the bale's evidence.
  material text not null,
  area_id bigint not null,
  first_day date not null,
  last_day date not null,
  purchased_grams bigint not null,
  accepted_grams bigint not null,

  issued_at timestamptz not null default now(),
  status text not null default 'in_force',  -- in_force or withdrawn
  withdrawn_at timestamptz,
  withdrawal_reason text,
  retired boolean not null default false,
  restored_at timestamptz,
  constraint withdrawals_are_explained
    check ((status = 'withdrawn') = (withdrawn_at is not null and withdrawal_reason is not null)),
  constraint only_the_withdrawn_are_retired check (status = 'withdrawn' or not retired));

create index certificate_by_sponsor on certificate (sponsor_id, number);
create index certificate_by_order on certificate (order_id, number);
create index certificate_by_line on certificate (line_id);
create index certificate_by_bale on certificate (bale_id);
create index certificate_by_receipt on certificate (receipt_id);
create index retired_certificate_by_bale on certificate (bale_id) where retired;
create index withdrawn_certificate on certificate (number) where status <> 'in_force';

-- When it's issued:
-- rule numbers_have_no_gaps: It's number 1, or the one before it exists.
-- rule certificate_copies_its_evidence: It agrees with its bale and that bale's unvoided receipt.
-- rule certificate_meets_its_line: It meets its line's conditions, and its order isn't canceled.
-- rule bonus_is_at_its_lines_rate: bonus_kobo is its weight at that rate, rounded down.
-- rule shares_follow_the_slips: Just its bale's sellers have shares, each within a kobo of exact.
--
-- At all times:
-- rule certificate_falls_with_its_receipt: It isn't in force on a voided receipt.
-- rule bonus_is_shared_in_full: Its shares add up to bonus_kobo.
-- rule shares_cover_the_bale: Their sold_grams are positive, and add up to purchased_grams.
-- rule certificate_is_never_deleted
--
-- When it changes:
-- rule certificate_is_withdrawn_or_restored: Those are its only changes, and retiring is final.
-- rule withdrawal_keeps_the_bonus: bonus_kobo never changes.
-- rule restoring_certifies_no_order_twice: It isn't restored while its order is entered again.

-- Each row is one collector's share of a certificate's bonus.
create table bonus (
  certificate_number bigint not null references certificate,
  collector_id bigint not null references collector,
  sold_grams bigint not null,
  kobo bigint not null check (kobo >= 0),
  primary key (certificate_number, collector_id));

create index bonus_by_collector on bonus (collector_id, certificate_number);

-- rule share_is_never_edited
-- rule share_is_never_deleted

-- ## Paying

create table sheet (
  id bigserial primary key,
  kiosk_id bigint not null references account,
  status text not null default 'open' check (status in ('open', 'closed')),
  total_kobo bigint not null check (total_kobo > 0));

create unique index one_open_sheet_for_a_kiosk on sheet (kiosk_id) where status = 'open';
create index sheet_by_kiosk on sheet (kiosk_id, id);

-- rule sheet_totals_its_entries: They add up to total_kobo, so none can be added later.
-- rule sheet_is_only_closed: That's its only change, and is final.
-- rule held_money_is_not_taken: After a new sheet or a direct payout, each of its collectors is
--   still owed all that's held for them.

-- An entry is paid if it has a payout. Otherwise it's waiting until its sheet is closed.
create table sheet_entry (
  sheet_id bigint not null references sheet,
  collector_id bigint not null references collector,
  kobo bigint not null check (kobo > 0),
  primary key (sheet_id, collector_id));

create index entry_by_collector on sheet_entry (collector_id, sheet_id);

-- rule entry_is_never_edited
-- rule entry_is_never_deleted

create table payout (
  id bigserial primary key,
  collector_id bigint not null references collector,
  reference text,
  sheet_id bigint,
  kobo bigint not null check (kobo > 0),
  paid_at timestamptz not null default now(),
  constraint payout_is_direct_or_from_a_sheet check ((reference is null) <> (sheet_id is null)),
  constraint payout_has_its_entry foreign key (sheet_id, collector_id) references sheet_entry);

create unique index payout_recorded_once on payout (upper(reference));
create unique index entry_is_paid_once on payout (sheet_id, collector_id) where sheet_id is not null;
create index payout_by_collector on payout (collector_id, id);

-- rule payout_is_owed: With a new one, the collector's payouts don't exceed their bonuses in force.
-- rule payout_fits_a_waiting_entry: A kiosk's is from an open sheet, and no more than its entry.
-- rule payout_is_never_edited
-- rule payout_is_never_deleted
