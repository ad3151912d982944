// The tables as they are today, and the rules that the database itself keeps. All that's here is in
// force. migrations.stet has the order that these steps run in, and those that were replaced.
//
// Each constant is a step that has run, or a part of one, so never edit it. To change a table, add
// a step beside it. To change a rule, add the new one here, and move the old one to
// migrations.stet.
part migrations

import server/db
import server/db_rules
import server/idempotency_sql

// ## Accounts

const create_account = db.step(
  "create_account",
  """
    create table account (
      id bigserial primary key,
      name text not null,
      role text not null,
      token_hash bytea unique);
    insert into account (name, role) values ('admin', 'admin')
    """,
)

// ADMIN_TOKEN signs in as account 1. If that had a stored token too, neither would end the other.
const first_admin_has_no_stored_token = db_rules.on_update(
  "first_admin_has_no_stored_token",
  "account",
  "new.id <> 1 or new.token_hash is null",
  message: "That account's token is ADMIN_TOKEN. To replace it, change that setting.",
)

// ## Contracts and their commitments

const create_contract = db.step(
  "create_contract",
  """
    create table contract (
      id bigserial primary key,
      supplier text not null,
      reference text not null,
      first_quarter text not null,
      last_quarter text not null check (last_quarter >= first_quarter),
      makeup_quarters integer not null,
      shift_percent integer not null,
      entered_by bigint not null references account);
    create index contract_by_supplier on contract (supplier);
    create table commitment (
      contract_id bigint not null references contract on delete cascade,
      position integer not null,
      region text not null,
      minimum_gb numeric(14, 3) not null,
      price_per_gb numeric(11, 6) not null,
      overage_price_per_gb numeric(11, 6) not null,
      primary key (contract_id, region),
      unique (contract_id, position))
    """,
)

const contract_is_final = db_rules.on_update("contract_is_final", "contract", "false")

const commitment_is_final = db_rules.on_update("commitment_is_final", "commitment", "false")

const no_commitment_added_after_approval = db_rules.on_insert(
  "no_commitment_added_after_approval",
  "commitment",
  """
    not exists (
      select 1 from bill where bill.contract_id = new.contract_id and bill.status = 'approved')
    """,
)

const commitment_goes_with_its_contract = db_rules.on_delete(
  "commitment_goes_with_its_contract",
  "commitment",
  "not exists (select 1 from contract where contract.id = old.contract_id)",
)

// ## Amendments

// A term that an amendment leaves out is null.
const create_amendment = db.step(
  "create_amendment",
  """
    create table amendment (
      id bigserial primary key,
      contract_id bigint not null references contract on delete cascade,
      reference text not null,
      from_quarter text not null,
      commitments jsonb,
      makeup_quarters integer,
      shift_percent integer,
      last_quarter text check (last_quarter >= from_quarter),
      entered_by bigint not null references account);
    create index amendment_by_contract on amendment (contract_id, id)
    """,
)

const amendment_is_final = db_rules.on_update("amendment_is_final", "amendment", "false")

const no_amendment_added_after_approval = db_rules.on_insert(
  "no_amendment_added_after_approval",
  "amendment",
  """
    not exists (
      select 1 from bill where bill.contract_id = new.contract_id
        and bill.quarter >= new.from_quarter and bill.status = 'approved')
    """,
)

const no_amendment_deleted_after_approval = db_rules.on_delete(
  "no_amendment_deleted_after_approval",
  "amendment",
  """
    not exists (
      select 1 from bill where bill.contract_id = old.contract_id
        and bill.quarter >= old.from_quarter and bill.status = 'approved')
    """,
)

// ## Spans
// A span is a commitment with the quarters that it applies in, under all amendments. It would be a
// view, but a rule can't read one. So triggers keep it, and nothing else may write it.
//
// The step `create_commitment_span` is in migrations.stet, since it also had an older `spans_of`.
// It made these, which are in force:
// - The table `commitment_span`, with `contract_id`, `supplier`, `region`, `first_quarter`,
//   `last_quarter`, `minimum_gb`, `price_per_gb` and `overage_price_per_gb`. Its key is the
//   contract, the region and the first quarter, it has an index by supplier and region, and its
//   rows are deleted with their contract.
// - The function `renew_spans`, which makes a contract's rows what `spans_of` gives. It leaves
//   those that haven't changed, since each new one is checked for overlaps.
// - The trigger `apply_commitments`, which calls that when commitments are added.
// - The trigger `only_triggers_write_spans`, which refuses any other write.

// A list of commitments lasts until one from a later quarter, whenever that was entered. This has
// to agree with `Terms.commitments_in` and `Terms.end`.
const spans_follow_from_quarter = db.step(
  "spans_follow_from_quarter",
  """
    create or replace function spans_of(contract_id bigint) returns setof commitment_span
    language sql stable as $$
      with list as (
        select 0 as id, first_quarter, null::jsonb as commitments from contract where id = $1
        union all
        select id, from_quarter, commitments from amendment
        where contract_id = $1 and commitments is not null)
      select contract.id, contract.supplier, listed.region, list.first_quarter,
        least(replaced.last_quarter, coalesce(amended.last_quarter, contract.last_quarter)),
        listed.minimum_gb, listed.price_per_gb, listed.overage_price_per_gb
      from contract
      left join (
        select last_quarter from amendment where contract_id = $1 and last_quarter is not null
        order by id desc limit 1) amended on true,
      list,
      lateral (
        select to_char(
          make_date(left(min(first_quarter), 4)::int, right(min(first_quarter), 1)::int * 3 - 2, 1) - 1,
          'YYYY-"Q"Q') as last_quarter
        from list later
        where (later.first_quarter, later.id) > (list.first_quarter, list.id)) replaced,
      lateral (
        select * from commitment where contract_id = $1 and list.id = 0
        union all
        select * from jsonb_populate_recordset(null::commitment, list.commitments)) listed
      where contract.id = $1 and coalesce(replaced.last_quarter >= list.first_quarter, true)
    $$
    """,
)

// This also withdraws the confirmation of each quarter whose regions change. A quarter that leaves
// the contract loses its regions, and so its confirmation.
const amendment_renews_spans = db.step(
  "amendment_renews_spans",
  """
    create function apply_amendment() returns trigger language plpgsql as $$
    declare
      amended bigint := coalesce(new.contract_id, old.contract_id);
    begin
      with renewed as materialized (select * from spans_of(amended))
      delete from confirmation where contract_id = amended
        and array(
          select region from renewed
          where quarter between first_quarter and last_quarter order by region
        ) <> array(
          select region from commitment_span
          where contract_id = amended and quarter between first_quarter and last_quarter
          order by region);
      perform renew_spans(amended);
      return null;
    end $$;
    create trigger apply_amendment after insert or delete on amendment
      for each row execute function apply_amendment()
    """,
)

const one_contract_at_a_time = db_rules.on_insert(
  "one_contract_at_a_time",
  "commitment_span",
  """
    not exists (
      select 1 from commitment_span rival
      where rival.supplier = new.supplier and rival.region = new.region
        and rival.contract_id <> new.contract_id
        and rival.first_quarter <= new.last_quarter and new.first_quarter <= rival.last_quarter)
    """,
  message: "Another contract with that supplier covers one of these regions at the same time.",
)

// ## Usage

const create_usage = db.step(
  "create_usage",
  """
    create table usage (
      supplier text not null,
      region text not null,
      day date not null,
      quarter text not null,
      gigabytes numeric(12, 3) not null check (gigabytes between 0 and 100000000),
      entered_by bigint not null references account,
      primary key (supplier, region, day))
    """,
)

const add_usage_in_its_quarter = db.step(
  "add_usage_in_its_quarter",
  """
    alter table usage add constraint usage_in_its_quarter
    check (quarter = extract(year from day)::text || '-Q' || extract(quarter from day)::text)
    not valid
    """,
)

const usage_is_never_moved = db_rules.on_update(
  "usage_is_never_moved",
  "usage",
  "new.supplier = old.supplier and new.region = old.region and new.day = old.day",
)

// Whether no approved bill depends on the usage row `new`.
const is_open: Literal = """
  not exists (
    select 1 from commitment_span span join bill on bill.contract_id = span.contract_id
    where span.supplier = new.supplier and span.region = new.region
      and new.quarter between span.first_quarter and span.last_quarter
      and bill.quarter = new.quarter and bill.status = 'approved')
  """

const no_usage_added_once_closed = db_rules.on_insert(
  "no_usage_added_once_closed",
  "usage",
  is_open,
  message: "That quarter's bill has been approved.",
)

const no_usage_changed_once_closed = db_rules.on_update(
  "no_usage_changed_once_closed",
  "usage",
  is_open,
  message: "That quarter's bill has been approved.",
)

const no_usage_deleted_once_closed = db_rules.on_delete(
  "no_usage_deleted_once_closed",
  "usage",
  """
    not exists (
      select 1 from commitment_span span join bill on bill.contract_id = span.contract_id
      where span.supplier = old.supplier and span.region = old.region
        and old.quarter between span.first_quarter and span.last_quarter
        and bill.quarter = old.quarter and bill.status = 'approved')
    """,
  message: "That quarter's bill has been approved.",
)

// ## Confirmations

const create_confirmation = db.step(
  "create_confirmation",
  """
    create table confirmation (
      contract_id bigint not null references contract on delete cascade,
      quarter text not null,
      confirmed_by bigint not null references account,
      confirmed_at timestamptz not null default now(),
      primary key (contract_id, quarter))
    """,
)

// A change to a quarter's usage withdraws its confirmation. A trigger of the same name calls this
// after each insert, update or delete of `usage`, so it covers every writer. That trigger comes
// from `changed_usage_withdraws_confirmation`, in migrations.stet.
const withdraw_confirmation_by_span = db.step(
  "withdraw_confirmation_by_span",
  """
    create or replace function withdraw_confirmation() returns trigger language plpgsql as $$
    declare
      entry usage := coalesce(new, old);
    begin
      if new.gigabytes is distinct from old.gigabytes then
        delete from confirmation where quarter = entry.quarter and contract_id in (
          select contract_id from commitment_span
          where supplier = entry.supplier and region = entry.region
            and entry.quarter between first_quarter and last_quarter);
      end if;
      return null;
    end $$
    """,
)

// ## Bills and their charges

const create_bill = db.step(
  "create_bill",
  """
    create table bill (
      id bigserial primary key,
      contract_id bigint not null references contract on delete cascade,
      quarter text not null,
      reference text not null,
      status text not null default 'pending',
      entered_by bigint not null references account,
      decided_by bigint references account,
      decided_at timestamptz);
    create index bill_by_contract on bill (contract_id, id);
    create unique index billed_once on bill (contract_id, quarter) where status <> 'rejected';
    create table charge (
      bill_id bigint not null references bill on delete cascade,
      position integer not null,
      region text not null,
      kind text not null,
      gigabytes numeric(14, 3) not null,
      amount numeric(17, 2) not null,
      primary key (bill_id, position))
    """,
)

const add_bill_tolerance = db.step(
  "add_bill_tolerance",
  """
    alter table bill add column tolerance_gb numeric(5, 3) not null default 0
      constraint tolerance_in_range check (tolerance_gb between 0 and 10)
    """,
)

// The order of draws that a decided bill was checked by. Approvals from before this column have
// none, and keep `as_listed`.
const add_bill_draw_order =
  db.step("add_bill_draw_order", "alter table bill add column draw_order text")

// Whether the release that decided on the bill knew of amendments.
const add_bill_saw_amendments = db.step(
  "add_bill_saw_amendments",
  "alter table bill add column saw_amendments boolean not null default false",
)

// So a bill can only be approved by an update, which the rules for an approval check.
const bill_starts_pending_before_the_end = db_rules.on_insert(
  "bill_starts_pending_before_the_end",
  "bill",
  """
    new.status = 'pending' and new.quarter ~ '^[0-9][0-9][0-9][0-9]-Q[1-4]$' and exists (
      select 1 from contract where contract.id = new.contract_id
        and new.quarter between contract.first_quarter and coalesce((
          select last_quarter from amendment
          where amendment.contract_id = new.contract_id and last_quarter is not null
          order by id desc limit 1), contract.last_quarter))
    """,
)

const bill_is_never_moved = db_rules.on_update(
  "bill_is_never_moved",
  "bill",
  "new.contract_id = old.contract_id and new.quarter = old.quarter",
)

const tolerance_is_final =
  db_rules.on_update("tolerance_is_final", "bill", "new.tolerance_gb = old.tolerance_gb")

const decision_is_final = db_rules.on_update("decision_is_final", "bill", "old.status = 'pending'")

const approved_bill_is_kept = db_rules.on_delete(
  "approved_bill_is_kept",
  "bill",
  "old.status <> 'approved'",
  message: "That contract has an approved bill.",
)

const charge_is_final = db_rules.on_update("charge_is_final", "charge", "false")

const no_charge_added_after_decision = db_rules.on_insert(
  "no_charge_added_after_decision",
  "charge",
  "not exists (select 1 from bill where bill.id = new.bill_id and bill.status <> 'pending')",
)

const charge_goes_with_its_bill = db_rules.on_delete(
  "charge_goes_with_its_bill",
  "charge",
  "not exists (select 1 from bill where bill.id = old.bill_id)",
)

// ## What an approval needs

// The server reads the database's clock too, and refuses this first, with a code.
const approved_after_its_quarter = db_rules.on_update(
  "approved_after_its_quarter",
  "bill",
  `new.status <> 'approved' or new.quarter < to_char(now() at time zone 'UTC', 'YYYY-"Q"Q')`,
  message: "That quarter hasn't ended.",
)

const approved_in_order = db_rules.on_update(
  "approved_in_order",
  "bill",
  """
    new.status <> 'approved' or (
      select count(*) from bill earlier
      where earlier.contract_id = new.contract_id and earlier.quarter < new.quarter
        and earlier.status = 'approved'
    ) = (
      select (left(new.quarter, 4)::int - left(first_quarter, 4)::int) * 4
        + right(new.quarter, 1)::int - right(first_quarter, 1)::int
      from contract where contract.id = new.contract_id)
    """,
)

const approved_with_its_usage_confirmed = db_rules.on_update(
  "approved_with_its_usage_confirmed",
  "bill",
  """
    new.status <> 'approved' or exists (
      select 1 from confirmation
      where confirmation.contract_id = new.contract_id and confirmation.quarter = new.quarter)
    """,
)

const approved_at_its_quarters_prices = db_rules.on_update(
  "approved_at_its_quarters_prices",
  "bill",
  """
    new.status <> 'approved' or not exists (
      select 1 from charge where charge.bill_id = new.id and not exists (
        select 1 from commitment_span span
        where span.contract_id = new.contract_id and span.region = charge.region
          and new.quarter between span.first_quarter and span.last_quarter
          and charge.amount = round(charge.gigabytes * case charge.kind
            when 'shortfall' then price_per_gb when 'overage' then overage_price_per_gb end, 2)))
    """,
)

const approved_with_each_charge_once = db_rules.on_update(
  "approved_with_each_charge_once",
  "bill",
  """
    new.status <> 'approved' or not exists (
      select 1 from charge where charge.bill_id = new.id
      group by region, kind having count(*) > 1)
    """,
)

const approved_without_both_kinds = db_rules.on_update(
  "approved_without_both_kinds",
  "bill",
  """
    new.status <> 'approved' or not exists (
      select 1 from charge where charge.bill_id = new.id and gigabytes > 0
      group by region having count(distinct kind) > 1)
    """,
)

// Balances aren't stored, so overage only has a ceiling here. Only the server can refuse overage
// that a balance could cover.
const approved_within_its_tolerance = db_rules.on_update(
  "approved_within_its_tolerance",
  "bill",
  """
    new.status <> 'approved' or not exists (
      select 1 from commitment_span span,
        lateral (
          select make_date(left(new.quarter, 4)::int, right(new.quarter, 1)::int * 3 - 2, 1)
            as first_day) dates,
        lateral (
          select coalesce(sum(gigabytes), 0) - span.minimum_gb as above from usage
          where supplier = span.supplier and region = span.region
            and day >= dates.first_day and day < dates.first_day + interval '3 months') used,
        lateral (
          select coalesce(sum(gigabytes) filter (where kind = 'shortfall'), 0) as shortfall,
            coalesce(sum(gigabytes) filter (where kind = 'overage'), 0) as overage
          from charge where bill_id = new.id and region = span.region) billed
      where span.contract_id = new.contract_id
        and new.quarter between span.first_quarter and span.last_quarter
        and (abs(billed.shortfall - greatest(-used.above, 0)) > new.tolerance_gb
          or billed.overage > greatest(used.above, 0) + new.tolerance_gb))
    """,
)

// So an older release that's still serving can't approve by its own order of draws.
const approved_with_its_draw_order = db_rules.on_update(
  "approved_with_its_draw_order",
  "bill",
  "new.status <> 'approved' or new.draw_order = 'by_price'",
)

// So an older release that's still serving can't approve an amended quarter by the first terms.
const approved_with_its_amendments = db_rules.on_update(
  "approved_with_its_amendments",
  "bill",
  """
    new.status <> 'approved' or new.saw_amendments or not exists (
      select 1 from amendment
      where amendment.contract_id = new.contract_id and amendment.from_quarter <= new.quarter)
    """,
)
