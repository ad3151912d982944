// The tables, and the rules that the database itself keeps.
import server/db
import server/db_rules
import server/idempotency_sql

pub type Migrations {}

// Whether no approved bill depends on the usage row `new`. Two steps use this, so don't edit it.
const is_unbilled: Literal = """
  not exists (
    select 1 from contract
    join commitment on commitment.contract_id = contract.id
    join bill on bill.contract_id = contract.id
    where contract.supplier = new.supplier and commitment.region = new.region
      and bill.quarter = new.quarter and bill.status = 'approved')
  """

// The same, going by each quarter's own regions. Two steps use this too.
const is_open: Literal = """
  not exists (
    select 1 from commitment_span span join bill on bill.contract_id = span.contract_id
    where span.supplier = new.supplier and span.region = new.region
      and new.quarter between span.first_quarter and span.last_quarter
      and bill.quarter = new.quarter and bill.status = 'approved')
  """

// At startup the server runs any of these that it hasn't run before. To change a table, add a step
// at the end, and never edit one that has run.
pub Migrations is db.Schema {
  steps = [
    // Another app has another id, so neither starts on the other's database. Only change it if you
    // copy this project to begin a new app.
    db.app_id("b375aff325b35d6f"),
    idempotency_sql.create_table,
    db.step(
      "create_account",
      """
        create table account (
          id bigserial primary key,
          name text not null,
          role text not null,
          token_hash bytea unique);
        insert into account (name, role) values ('admin', 'admin')
        """,
    ),
    db.step(
      "create_usage",
      """
        create table usage (
          supplier text not null,
          region text not null,
          day date not null,
          quarter text not null,
          gigabytes numeric(12, 3) not null check (gigabytes between 0 and 100000000),
          entered_by bigint not null references account,
          primary key (supplier, region, day))
        """,
    ),
    db.step(
      "create_contract",
      """
        create table contract (
          id bigserial primary key,
          supplier text not null,
          reference text not null,
          first_quarter text not null,
          last_quarter text not null check (last_quarter >= first_quarter),
          makeup_quarters integer not null,
          shift_percent integer not null,
          entered_by bigint not null references account);
        create index contract_by_supplier on contract (supplier);
        create table commitment (
          contract_id bigint not null references contract on delete cascade,
          position integer not null,
          region text not null,
          minimum_gb numeric(14, 3) not null,
          price_per_gb numeric(11, 6) not null,
          overage_price_per_gb numeric(11, 6) not null,
          primary key (contract_id, region),
          unique (contract_id, position))
        """,
    ),
    db_rules.on_insert(
      "one_commitment_at_a_time",
      "commitment",
      """
        not exists (
          select 1 from contract mine
          join contract other on other.supplier = mine.supplier
          join commitment rival on rival.contract_id = other.id
          where mine.id = new.contract_id and other.id <> mine.id and rival.region = new.region
            and other.first_quarter <= mine.last_quarter
            and mine.first_quarter <= other.last_quarter)
        """,
      message: "Another contract with that supplier covers one of these regions at the same time.",
    ),
    db_rules.on_update("contract_is_final", "contract", "false"),
    db_rules.on_update("commitment_is_final", "commitment", "false"),
    db.step(
      "create_bill",
      """
        create table bill (
          id bigserial primary key,
          contract_id bigint not null references contract on delete cascade,
          quarter text not null,
          reference text not null,
          status text not null default 'pending',
          entered_by bigint not null references account,
          decided_by bigint references account,
          decided_at timestamptz);
        create index bill_by_contract on bill (contract_id, id);
        create unique index billed_once on bill (contract_id, quarter) where status <> 'rejected';
        create table charge (
          bill_id bigint not null references bill on delete cascade,
          position integer not null,
          region text not null,
          kind text not null,
          gigabytes numeric(14, 3) not null,
          amount numeric(17, 2) not null,
          primary key (bill_id, position))
        """,
    ),
    db_rules.on_update("charge_is_final", "charge", "false"),
    db_rules.on_update("decision_is_final", "bill", "old.status = 'pending'"),
    db_rules.on_delete(
      "approved_bill_is_kept",
      "bill",
      "old.status <> 'approved'",
      message: "That contract has an approved bill.",
    ),
    db_rules.on_insert(
      "no_usage_added_after_approval",
      "usage",
      is_unbilled,
      message: "That quarter's bill has been approved.",
    ),
    db_rules.on_update(
      "no_usage_changed_after_approval",
      "usage",
      is_unbilled,
      message: "That quarter's bill has been approved.",
    ),
    db_rules.on_delete(
      "no_usage_deleted_after_approval",
      "usage",
      """
        not exists (
          select 1 from contract
          join commitment on commitment.contract_id = contract.id
          join bill on bill.contract_id = contract.id
          where contract.supplier = old.supplier and commitment.region = old.region
            and bill.quarter = old.quarter and bill.status = 'approved')
        """,
      message: "That quarter's bill has been approved.",
    ),
    db_rules.on_update(
      "usage_is_never_moved",
      "usage",
      "new.supplier = old.supplier and new.region = old.region and new.day = old.day",
    ),
    db.step(
      "add_usage_in_its_quarter",
      """
        alter table usage add constraint usage_in_its_quarter
        check (quarter = extract(year from day)::text || '-Q' || extract(quarter from day)::text)
        not valid
        """,
    ),
    db.step(
      "validate_usage_in_its_quarter",
      "alter table usage validate constraint usage_in_its_quarter",
    ),
    db_rules.on_insert(
      "no_charge_added_after_decision",
      "charge",
      "not exists (select 1 from bill where bill.id = new.bill_id and bill.status <> 'pending')",
    ),
    db_rules.on_delete(
      "charge_goes_with_its_bill",
      "charge",
      "not exists (select 1 from bill where bill.id = old.bill_id)",
    ),
    db_rules.on_insert(
      "no_commitment_added_after_approval",
      "commitment",
      """
        not exists (
          select 1 from bill where bill.contract_id = new.contract_id and bill.status = 'approved')
        """,
    ),
    db_rules.on_delete(
      "commitment_goes_with_its_contract",
      "commitment",
      "not exists (select 1 from contract where contract.id = old.contract_id)",
    ),
    // A bill can then only be approved by an update, which the rules after these two check.
    db_rules.on_insert(
      "bill_starts_pending_in_its_contract",
      "bill",
      """
        new.status = 'pending' and new.quarter ~ '^[0-9][0-9][0-9][0-9]-Q[1-4]$' and exists (
          select 1 from contract where contract.id = new.contract_id
            and new.quarter between contract.first_quarter and contract.last_quarter)
        """,
    ),
    db_rules.on_update(
      "bill_is_never_moved",
      "bill",
      "new.contract_id = old.contract_id and new.quarter = old.quarter",
    ),
    // The server reads the database's clock too, and refuses this first, with a code.
    db_rules.on_update(
      "approved_after_its_quarter",
      "bill",
      `new.status <> 'approved' or new.quarter < to_char(now() at time zone 'UTC', 'YYYY-"Q"Q')`,
      message: "That quarter hasn't ended.",
    ),
    db_rules.on_update(
      "approved_in_order",
      "bill",
      """
        new.status <> 'approved' or (
          select count(*) from bill earlier
          where earlier.contract_id = new.contract_id and earlier.quarter < new.quarter
            and earlier.status = 'approved'
        ) = (
          select (left(new.quarter, 4)::int - left(first_quarter, 4)::int) * 4
            + right(new.quarter, 1)::int - right(first_quarter, 1)::int
          from contract where contract.id = new.contract_id)
        """,
    ),
    db_rules.on_update(
      "approved_at_the_contracts_prices",
      "bill",
      """
        new.status <> 'approved' or not exists (
          select 1 from charge where charge.bill_id = new.id and not exists (
            select 1 from commitment
            where commitment.contract_id = new.contract_id and commitment.region = charge.region
              and charge.amount = round(charge.gigabytes * case charge.kind
                when 'shortfall' then price_per_gb when 'overage' then overage_price_per_gb end, 2)))
        """,
    ),
    db_rules.on_update(
      "approved_with_each_charge_once",
      "bill",
      """
        new.status <> 'approved' or not exists (
          select 1 from charge where charge.bill_id = new.id
          group by region, kind having count(*) > 1)
        """,
    ),
    // Balances aren't stored, so overage only has a ceiling here.
    db_rules.on_update(
      "approved_for_its_usage",
      "bill",
      """
        new.status <> 'approved' or not exists (
          select 1 from commitment,
            lateral (
              select make_date(left(new.quarter, 4)::int, right(new.quarter, 1)::int * 3 - 2, 1)
                as first_day) dates,
            lateral (
              select coalesce(sum(gigabytes), 0) - commitment.minimum_gb as above from usage
              where supplier = (select supplier from contract where contract.id = new.contract_id)
                and region = commitment.region
                and day >= dates.first_day and day < dates.first_day + interval '3 months') used,
            lateral (
              select coalesce(sum(gigabytes) filter (where kind = 'shortfall'), 0) as shortfall,
                coalesce(sum(gigabytes) filter (where kind = 'overage'), 0) as overage
              from charge where bill_id = new.id and region = commitment.region) billed
          where commitment.contract_id = new.contract_id
            and (billed.shortfall <> greatest(-used.above, 0)
              or billed.overage > greatest(used.above, 0)))
        """,
    ),
    // ADMIN_TOKEN signs in as account 1. If that had a stored token too, neither would end the
    // other.
    db_rules.on_update(
      "first_admin_has_no_stored_token",
      "account",
      "new.id <> 1 or new.token_hash is null",
      message: "That account's token is ADMIN_TOKEN. To replace it, change that setting.",
    ),
    db.step("end_first_admins_stored_token", "update account set token_hash = null where id = 1"),
    // A decision records the order of draws that the bill was checked by. Earlier approvals have
    // none, and keep `as_listed`. An older build would show later ones with the wrong figures.
    db.step("add_bill_draw_order", "alter table bill add column draw_order text").block_rollback(),
    // So an older build that's still serving can't approve by its own order.
    db_rules.on_update(
      "approved_with_its_draw_order",
      "bill",
      "new.status <> 'approved' or new.draw_order = 'by_price'",
    ),
    db.step(
      "create_confirmation",
      """
        create table confirmation (
          contract_id bigint not null references contract on delete cascade,
          quarter text not null,
          confirmed_by bigint not null references account,
          confirmed_at timestamptz not null default now(),
          primary key (contract_id, quarter))
        """,
    ),
    // This is a trigger so that it covers every write, even an older build's during an upgrade.
    db.step(
      "changed_usage_withdraws_confirmation",
      """
        create function withdraw_confirmation() returns trigger language plpgsql as $$
        declare
          entry usage := coalesce(new, old);
        begin
          if new.gigabytes is distinct from old.gigabytes then
            delete from confirmation where quarter = entry.quarter and contract_id in (
              select contract.id from contract join commitment on commitment.contract_id = contract.id
              where contract.supplier = entry.supplier and commitment.region = entry.region);
          end if;
          return null;
        end $$;
        create trigger withdraw_confirmation after insert or update or delete on usage
          for each row execute function withdraw_confirmation()
        """,
    ),
    db_rules.on_update(
      "approved_with_its_usage_confirmed",
      "bill",
      """
        new.status <> 'approved' or exists (
          select 1 from confirmation
          where confirmation.contract_id = new.contract_id and confirmation.quarter = new.quarter)
        """,
    ),
    // A term that an amendment leaves out is null. An older build would ignore amendments.
    db.step(
      "create_amendment",
      """
        create table amendment (
          id bigserial primary key,
          contract_id bigint not null references contract on delete cascade,
          reference text not null,
          from_quarter text not null,
          commitments jsonb,
          makeup_quarters integer,
          shift_percent integer,
          last_quarter text check (last_quarter >= from_quarter),
          entered_by bigint not null references account);
        create index amendment_by_contract on amendment (contract_id, id)
        """,
    ).block_rollback(),
    db_rules.on_update("amendment_is_final", "amendment", "false"),
    db_rules.on_insert(
      "no_amendment_added_after_approval",
      "amendment",
      """
        not exists (
          select 1 from bill where bill.contract_id = new.contract_id
            and bill.quarter >= new.from_quarter and bill.status = 'approved')
        """,
    ),
    db_rules.on_delete(
      "no_amendment_deleted_after_approval",
      "amendment",
      """
        not exists (
          select 1 from bill where bill.contract_id = old.contract_id
            and bill.quarter >= old.from_quarter and bill.status = 'approved')
        """,
    ),
    // A span is a commitment with the quarters that it applies in, under all amendments. It would
    // be a view, but a rule can't read one. So triggers keep it, and nothing else may write it.
    // They leave the spans that haven't changed, since each new one is checked for overlaps.
    db.step(
      "create_commitment_span",
      """
        create table commitment_span (
          contract_id bigint not null references contract on delete cascade,
          supplier text not null,
          region text not null,
          first_quarter text not null,
          last_quarter text not null,
          minimum_gb numeric(14, 3) not null,
          price_per_gb numeric(11, 6) not null,
          overage_price_per_gb numeric(11, 6) not null,
          primary key (contract_id, region, first_quarter));
        create index commitment_span_by_region on commitment_span (supplier, region);

        create function spans_of(contract_id bigint) returns setof commitment_span
        language sql stable as $$
          with list as (
            select 0 as id, first_quarter, null::jsonb as commitments from contract where id = $1
            union all
            select id, from_quarter, commitments from amendment
            where contract_id = $1 and commitments is not null)
          select contract.id, contract.supplier, listed.region, list.first_quarter,
            least(replaced.last_quarter, coalesce(amended.last_quarter, contract.last_quarter)),
            listed.minimum_gb, listed.price_per_gb, listed.overage_price_per_gb
          from contract
          left join (
            select last_quarter from amendment where contract_id = $1 and last_quarter is not null
            order by id desc limit 1) amended on true,
          list,
          lateral (
            select to_char(
              make_date(left(min(first_quarter), 4)::int, right(min(first_quarter), 1)::int * 3 - 2, 1) - 1,
              'YYYY-"Q"Q') as last_quarter
            from list later where later.id > list.id) replaced,
          lateral (
            select * from commitment where contract_id = $1 and list.id = 0
            union all
            select * from jsonb_populate_recordset(null::commitment, list.commitments)) listed
          where contract.id = $1 and coalesce(replaced.last_quarter >= list.first_quarter, true)
        $$;

        create function renew_spans(contract_id bigint) returns void language sql as $$
          delete from commitment_span span
          where contract_id = $1 and row(span.*) not in (select * from spans_of($1));
          insert into commitment_span
          select * from spans_of($1) except select * from commitment_span where contract_id = $1
        $$;

        create function apply_commitments() returns trigger language plpgsql as $$
        begin
          perform renew_spans(contract_id) from added group by contract_id;
          return null;
        end $$;
        create trigger apply_commitments after insert on commitment referencing new table as added
          for each statement execute function apply_commitments();
        insert into commitment_span select span.* from contract, spans_of(contract.id) span;

        create function refuse_write() returns trigger language plpgsql as $$
        begin
          raise check_violation using constraint = 'only_triggers_write_spans';
        end $$;
        create trigger only_triggers_write_spans before insert or update or delete on commitment_span
          for each statement when (pg_trigger_depth() = 0) execute function refuse_write()
        """,
    ),
    // A quarter that leaves the contract loses its regions, and so its confirmation.
    db.step(
      "amendment_renews_spans",
      """
        create function apply_amendment() returns trigger language plpgsql as $$
        declare
          amended bigint := coalesce(new.contract_id, old.contract_id);
        begin
          with renewed as materialized (select * from spans_of(amended))
          delete from confirmation where contract_id = amended
            and array(
              select region from renewed
              where quarter between first_quarter and last_quarter order by region
            ) <> array(
              select region from commitment_span
              where contract_id = amended and quarter between first_quarter and last_quarter
              order by region);
          perform renew_spans(amended);
          return null;
        end $$;
        create trigger apply_amendment after insert or delete on amendment
          for each row execute function apply_amendment()
        """,
    ),
    // The rules that read a contract's commitments now read its spans. Each is added before the one
    // that it replaces is dropped, since the last release may be serving in between.
    db_rules.on_insert(
      "one_contract_at_a_time",
      "commitment_span",
      """
        not exists (
          select 1 from commitment_span rival
          where rival.supplier = new.supplier and rival.region = new.region
            and rival.contract_id <> new.contract_id
            and rival.first_quarter <= new.last_quarter and new.first_quarter <= rival.last_quarter)
        """,
      message: "Another contract with that supplier covers one of these regions at the same time.",
    ),
    db_rules.drop("one_commitment_at_a_time"),
    db_rules.on_insert(
      "no_usage_added_once_closed",
      "usage",
      is_open,
      message: "That quarter's bill has been approved.",
    ),
    db_rules.drop("no_usage_added_after_approval"),
    db_rules.on_update(
      "no_usage_changed_once_closed",
      "usage",
      is_open,
      message: "That quarter's bill has been approved.",
    ),
    db_rules.drop("no_usage_changed_after_approval"),
    db_rules.on_delete(
      "no_usage_deleted_once_closed",
      "usage",
      """
        not exists (
          select 1 from commitment_span span join bill on bill.contract_id = span.contract_id
          where span.supplier = old.supplier and span.region = old.region
            and old.quarter between span.first_quarter and span.last_quarter
            and bill.quarter = old.quarter and bill.status = 'approved')
        """,
      message: "That quarter's bill has been approved.",
    ),
    db_rules.drop("no_usage_deleted_after_approval"),
    db.step(
      "withdraw_confirmation_by_span",
      """
        create or replace function withdraw_confirmation() returns trigger language plpgsql as $$
        declare
          entry usage := coalesce(new, old);
        begin
          if new.gigabytes is distinct from old.gigabytes then
            delete from confirmation where quarter = entry.quarter and contract_id in (
              select contract_id from commitment_span
              where supplier = entry.supplier and region = entry.region
                and entry.quarter between first_quarter and last_quarter);
          end if;
          return null;
        end $$
        """,
    ),
    db_rules.on_insert(
      "bill_starts_pending_before_the_end",
      "bill",
      """
        new.status = 'pending' and new.quarter ~ '^[0-9][0-9][0-9][0-9]-Q[1-4]$' and exists (
          select 1 from contract where contract.id = new.contract_id
            and new.quarter between contract.first_quarter and coalesce((
              select last_quarter from amendment
              where amendment.contract_id = new.contract_id and last_quarter is not null
              order by id desc limit 1), contract.last_quarter))
        """,
    ),
    db_rules.drop("bill_starts_pending_in_its_contract"),
    db_rules.on_update(
      "approved_at_its_quarters_prices",
      "bill",
      """
        new.status <> 'approved' or not exists (
          select 1 from charge where charge.bill_id = new.id and not exists (
            select 1 from commitment_span span
            where span.contract_id = new.contract_id and span.region = charge.region
              and new.quarter between span.first_quarter and span.last_quarter
              and charge.amount = round(charge.gigabytes * case charge.kind
                when 'shortfall' then price_per_gb when 'overage' then overage_price_per_gb end, 2)))
        """,
    ),
    db_rules.drop("approved_at_the_contracts_prices"),
    db_rules.on_update(
      "approved_for_its_quarters_usage",
      "bill",
      """
        new.status <> 'approved' or not exists (
          select 1 from commitment_span span,
            lateral (
              select make_date(left(new.quarter, 4)::int, right(new.quarter, 1)::int * 3 - 2, 1)
                as first_day) dates,
            lateral (
              select coalesce(sum(gigabytes), 0) - span.minimum_gb as above from usage
              where supplier = span.supplier and region = span.region
                and day >= dates.first_day and day < dates.first_day + interval '3 months') used,
            lateral (
              select coalesce(sum(gigabytes) filter (where kind = 'shortfall'), 0) as shortfall,
                coalesce(sum(gigabytes) filter (where kind = 'overage'), 0) as overage
              from charge where bill_id = new.id and region = span.region) billed
          where span.contract_id = new.contract_id
            and new.quarter between span.first_quarter and span.last_quarter
            and (billed.shortfall <> greatest(-used.above, 0)
              or billed.overage > greatest(used.above, 0)))
        """,
    ),
    db_rules.drop("approved_for_its_usage"),
    // So an older build that's still serving can't approve an amended quarter by the first terms.
    db.step(
      "add_bill_saw_amendments",
      "alter table bill add column saw_amendments boolean not null default false",
    ),
    db_rules.on_update(
      "approved_with_its_amendments",
      "bill",
      """
        new.status <> 'approved' or new.saw_amendments or not exists (
          select 1 from amendment
          where amendment.contract_id = new.contract_id and amendment.from_quarter <= new.quarter)
        """,
    ),
    db.step(
      "add_bill_tolerance",
      """
        alter table bill add column tolerance_gb numeric(5, 3) not null default 0
          constraint tolerance_in_range check (tolerance_gb between 0 and 10)
        """,
    ),
    db_rules.on_update("tolerance_is_final", "bill", "new.tolerance_gb = old.tolerance_gb"),
    // Balances still aren't stored, so only the server can refuse overage that one could cover.
    db_rules.on_update(
      "approved_within_its_tolerance",
      "bill",
      """
        new.status <> 'approved' or not exists (
          select 1 from commitment_span span,
            lateral (
              select make_date(left(new.quarter, 4)::int, right(new.quarter, 1)::int * 3 - 2, 1)
                as first_day) dates,
            lateral (
              select coalesce(sum(gigabytes), 0) - span.minimum_gb as above from usage
              where supplier = span.supplier and region = span.region
                and day >= dates.first_day and day < dates.first_day + interval '3 months') used,
            lateral (
              select coalesce(sum(gigabytes) filter (where kind = 'shortfall'), 0) as shortfall,
                coalesce(sum(gigabytes) filter (where kind = 'overage'), 0) as overage
              from charge where bill_id = new.id and region = span.region) billed
          where span.contract_id = new.contract_id
            and new.quarter between span.first_quarter and span.last_quarter
            and (abs(billed.shortfall - greatest(-used.above, 0)) > new.tolerance_gb
              or billed.overage > greatest(used.above, 0) + new.tolerance_gb))
        """,
    ),
    db_rules.drop("approved_for_its_quarters_usage"),
    // A list of commitments now lasts until one from a later quarter, whenever that was entered.
    // The amendments so far were entered in the order of their quarters, so their spans stay as
    // they are. An older build would go by the order of entry, and show the wrong terms.
    db.step(
      "spans_follow_from_quarter",
      """
        create or replace function spans_of(contract_id bigint) returns setof commitment_span
        language sql stable as $$
          with list as (
            select 0 as id, first_quarter, null::jsonb as commitments from contract where id = $1
            union all
            select id, from_quarter, commitments from amendment
            where contract_id = $1 and commitments is not null)
          select contract.id, contract.supplier, listed.region, list.first_quarter,
            least(replaced.last_quarter, coalesce(amended.last_quarter, contract.last_quarter)),
            listed.minimum_gb, listed.price_per_gb, listed.overage_price_per_gb
          from contract
          left join (
            select last_quarter from amendment where contract_id = $1 and last_quarter is not null
            order by id desc limit 1) amended on true,
          list,
          lateral (
            select to_char(
              make_date(left(min(first_quarter), 4)::int, right(min(first_quarter), 1)::int * 3 - 2, 1) - 1,
              'YYYY-"Q"Q') as last_quarter
            from list later
            where (later.first_quarter, later.id) > (list.first_quarter, list.id)) replaced,
          lateral (
            select * from commitment where contract_id = $1 and list.id = 0
            union all
            select * from jsonb_populate_recordset(null::commitment, list.commitments)) listed
          where contract.id = $1 and coalesce(replaced.last_quarter >= list.first_quarter, true)
        $$
        """,
    ).block_rollback(),
    db_rules.on_update(
      "approved_without_both_kinds",
      "bill",
      """
        new.status <> 'approved' or not exists (
          select 1 from charge where charge.bill_id = new.id and gigabytes > 0
          group by region having count(distinct kind) > 1)
        """,
    ),
  ]
}
