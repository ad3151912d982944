// The database's history: the order of its steps, and those that later ones replaced. database.stet
// has all that's in force today.
part of database

pub type Migrations {}

// At startup the server runs any of these that it hasn't run before. Add new ones at the end, and
// never edit, move or remove one that has run. `stet test` compares each with its copy in saved/.
pub Migrations is db.Schema {
  steps = [
    // Another app has another id, so neither starts on the other's database. Only change it if you
    // copy this project to begin a new app.
    db.app_id("b375aff325b35d6f"),
    idempotency_sql.create_table,
    create_account,
    create_usage,
    create_contract,
    one_commitment_at_a_time,
    contract_is_final,
    commitment_is_final,
    create_bill,
    charge_is_final,
    decision_is_final,
    approved_bill_is_kept,
    no_usage_added_after_approval,
    no_usage_changed_after_approval,
    no_usage_deleted_after_approval,
    usage_is_never_moved,
    add_usage_in_its_quarter,
    db.step(
      "validate_usage_in_its_quarter",
      "alter table usage validate constraint usage_in_its_quarter",
    ),
    no_charge_added_after_decision,
    charge_goes_with_its_bill,
    no_commitment_added_after_approval,
    commitment_goes_with_its_contract,
    bill_starts_pending_in_its_contract,
    bill_is_never_moved,
    approved_after_its_quarter,
    approved_in_order,
    approved_at_the_contracts_prices,
    approved_with_each_charge_once,
    approved_for_its_usage,
    first_admin_has_no_stored_token,
    db.step("end_first_admins_stored_token", "update account set token_hash = null where id = 1"),
    // An older release would show later approvals with the wrong figures.
    add_bill_draw_order.block_rollback(),
    approved_with_its_draw_order,
    create_confirmation,
    changed_usage_withdraws_confirmation,
    approved_with_its_usage_confirmed,
    // An older release would ignore amendments.
    create_amendment.block_rollback(),
    amendment_is_final,
    no_amendment_added_after_approval,
    no_amendment_deleted_after_approval,
    create_commitment_span,
    amendment_renews_spans,
    // From here on, rules read a contract's spans, and not its commitments. Each was added before
    // the one that it replaces was dropped, since the release before could be serving in between.
    one_contract_at_a_time,
    db_rules.drop("one_commitment_at_a_time"),
    no_usage_added_once_closed,
    db_rules.drop("no_usage_added_after_approval"),
    no_usage_changed_once_closed,
    db_rules.drop("no_usage_changed_after_approval"),
    no_usage_deleted_once_closed,
    db_rules.drop("no_usage_deleted_after_approval"),
    withdraw_confirmation_by_span,
    bill_starts_pending_before_the_end,
    db_rules.drop("bill_starts_pending_in_its_contract"),
    approved_at_its_quarters_prices,
    db_rules.drop("approved_at_the_contracts_prices"),
    approved_for_its_quarters_usage,
    db_rules.drop("approved_for_its_usage"),
    add_bill_saw_amendments,
    approved_with_its_amendments,
    add_bill_tolerance,
    tolerance_is_final,
    approved_within_its_tolerance,
    db_rules.drop("approved_for_its_quarters_usage"),
    // Until this, amendments were entered in the order of their quarters, so their spans stayed as
    // they were. An older release would go by the order of entry, and show the wrong terms.
    spans_follow_from_quarter.block_rollback(),
    approved_without_both_kinds,
  ]
}

// ## Steps that were partly replaced
// A step can't be split once it has run, so database.stet describes what's left of these two.

// The trigger is in force. `withdraw_confirmation_by_span` replaced its function.
const changed_usage_withdraws_confirmation = db.step(
  "changed_usage_withdraws_confirmation",
  """
    create function withdraw_confirmation() returns trigger language plpgsql as $$
    declare
      entry usage := coalesce(new, old);
    begin
      if new.gigabytes is distinct from old.gigabytes then
        delete from confirmation where quarter = entry.quarter and contract_id in (
          select contract.id from contract join commitment on commitment.contract_id = contract.id
          where contract.supplier = entry.supplier and commitment.region = entry.region);
      end if;
      return null;
    end $$;
    create trigger withdraw_confirmation after insert or update or delete on usage
      for each row execute function withdraw_confirmation()
    """,
)

// All of this is in force but `spans_of`, which `spans_follow_from_quarter` replaced.
const create_commitment_span = db.step(
  "create_commitment_span",
  """
    create table commitment_span (
      contract_id bigint not null references contract on delete cascade,
      supplier text not null,
      region text not null,
      first_quarter text not null,
      last_quarter text not null,
      minimum_gb numeric(14, 3) not null,
      price_per_gb numeric(11, 6) not null,
      overage_price_per_gb numeric(11, 6) not null,
      primary key (contract_id, region, first_quarter));
    create index commitment_span_by_region on commitment_span (supplier, region);

    create function spans_of(contract_id bigint) returns setof commitment_span
    language sql stable as $$
      with list as (
        select 0 as id, first_quarter, null::jsonb as commitments from contract where id = $1
        union all
        select id, from_quarter, commitments from amendment
        where contract_id = $1 and commitments is not null)
      select contract.id, contract.supplier, listed.region, list.first_quarter,
        least(replaced.last_quarter, coalesce(amended.last_quarter, contract.last_quarter)),
        listed.minimum_gb, listed.price_per_gb, listed.overage_price_per_gb
      from contract
      left join (
        select last_quarter from amendment where contract_id = $1 and last_quarter is not null
        order by id desc limit 1) amended on true,
      list,
      lateral (
        select to_char(
          make_date(left(min(first_quarter), 4)::int, right(min(first_quarter), 1)::int * 3 - 2, 1) - 1,
          'YYYY-"Q"Q') as last_quarter
        from list later where later.id > list.id) replaced,
      lateral (
        select * from commitment where contract_id = $1 and list.id = 0
        union all
        select * from jsonb_populate_recordset(null::commitment, list.commitments)) listed
      where contract.id = $1 and coalesce(replaced.last_quarter >= list.first_quarter, true)
    $$;

    create function renew_spans(contract_id bigint) returns void language sql as $$
      delete from commitment_span span
      where contract_id = $1 and row(span.*) not in (select * from spans_of($1));
      insert into commitment_span
      select * from spans_of($1) except select * from commitment_span where contract_id = $1
    $$;

    create function apply_commitments() returns trigger language plpgsql as $$
    begin
      perform renew_spans(contract_id) from added group by contract_id;
      return null;
    end $$;
    create trigger apply_commitments after insert on commitment referencing new table as added
      for each statement execute function apply_commitments();
    insert into commitment_span select span.* from contract, spans_of(contract.id) span;

    create function refuse_write() returns trigger language plpgsql as $$
    begin
      raise check_violation using constraint = 'only_triggers_write_spans';
    end $$;
    create trigger only_triggers_write_spans before insert or update or delete on commitment_span
      for each statement when (pg_trigger_depth() = 0) execute function refuse_write()
    """,
)

// ## Rules that were dropped
// In the list of steps, each one's replacement comes just before its `drop`.

const one_commitment_at_a_time = db_rules.on_insert(
  "one_commitment_at_a_time",
  "commitment",
  """
    not exists (
      select 1 from contract mine
      join contract other on other.supplier = mine.supplier
      join commitment rival on rival.contract_id = other.id
      where mine.id = new.contract_id and other.id <> mine.id and rival.region = new.region
        and other.first_quarter <= mine.last_quarter
        and mine.first_quarter <= other.last_quarter)
    """,
  message: "Another contract with that supplier covers one of these regions at the same time.",
)

// What `is_open` was, before amendments.
const is_unbilled: Literal = """
  not exists (
    select 1 from contract
    join commitment on commitment.contract_id = contract.id
    join bill on bill.contract_id = contract.id
    where contract.supplier = new.supplier and commitment.region = new.region
      and bill.quarter = new.quarter and bill.status = 'approved')
  """

const no_usage_added_after_approval = db_rules.on_insert(
  "no_usage_added_after_approval",
  "usage",
  is_unbilled,
  message: "That quarter's bill has been approved.",
)

const no_usage_changed_after_approval = db_rules.on_update(
  "no_usage_changed_after_approval",
  "usage",
  is_unbilled,
  message: "That quarter's bill has been approved.",
)

const no_usage_deleted_after_approval = db_rules.on_delete(
  "no_usage_deleted_after_approval",
  "usage",
  """
    not exists (
      select 1 from contract
      join commitment on commitment.contract_id = contract.id
      join bill on bill.contract_id = contract.id
      where contract.supplier = old.supplier and commitment.region = old.region
        and bill.quarter = old.quarter and bill.status = 'approved')
    """,
  message: "That quarter's bill has been approved.",
)

const bill_starts_pending_in_its_contract = db_rules.on_insert(
  "bill_starts_pending_in_its_contract",
  "bill",
  """
    new.status = 'pending' and new.quarter ~ '^[0-9][0-9][0-9][0-9]-Q[1-4]$' and exists (
      select 1 from contract where contract.id = new.contract_id
        and new.quarter between contract.first_quarter and contract.last_quarter)
    """,
)

const approved_at_the_contracts_prices = db_rules.on_update(
  "approved_at_the_contracts_prices",
  "bill",
  """
    new.status <> 'approved' or not exists (
      select 1 from charge where charge.bill_id = new.id and not exists (
        select 1 from commitment
        where commitment.contract_id = new.contract_id and commitment.region = charge.region
          and charge.amount = round(charge.gigabytes * case charge.kind
            when 'shortfall' then price_per_gb when 'overage' then overage_price_per_gb end, 2)))
    """,
)

const approved_for_its_usage = db_rules.on_update(
  "approved_for_its_usage",
  "bill",
  """
    new.status <> 'approved' or not exists (
      select 1 from commitment,
        lateral (
          select make_date(left(new.quarter, 4)::int, right(new.quarter, 1)::int * 3 - 2, 1)
            as first_day) dates,
        lateral (
          select coalesce(sum(gigabytes), 0) - commitment.minimum_gb as above from usage
          where supplier = (select supplier from contract where contract.id = new.contract_id)
            and region = commitment.region
            and day >= dates.first_day and day < dates.first_day + interval '3 months') used,
        lateral (
          select coalesce(sum(gigabytes) filter (where kind = 'shortfall'), 0) as shortfall,
            coalesce(sum(gigabytes) filter (where kind = 'overage'), 0) as overage
          from charge where bill_id = new.id and region = commitment.region) billed
      where commitment.contract_id = new.contract_id
        and (billed.shortfall <> greatest(-used.above, 0)
          or billed.overage > greatest(used.above, 0)))
    """,
)

const approved_for_its_quarters_usage = db_rules.on_update(
  "approved_for_its_quarters_usage",
  "bill",
  """
    new.status <> 'approved' or not exists (
      select 1 from commitment_span span,
        lateral (
          select make_date(left(new.quarter, 4)::int, right(new.quarter, 1)::int * 3 - 2, 1)
            as first_day) dates,
        lateral (
          select coalesce(sum(gigabytes), 0) - span.minimum_gb as above from usage
          where supplier = span.supplier and region = span.region
            and day >= dates.first_day and day < dates.first_day + interval '3 months') used,
        lateral (
          select coalesce(sum(gigabytes) filter (where kind = 'shortfall'), 0) as shortfall,
            coalesce(sum(gigabytes) filter (where kind = 'overage'), 0) as overage
          from charge where bill_id = new.id and region = span.region) billed
      where span.contract_id = new.contract_id
        and new.quarter between span.first_quarter and span.last_quarter
        and (billed.shortfall <> greatest(-used.above, 0)
          or billed.overage > greatest(used.above, 0)))
    """,
)
