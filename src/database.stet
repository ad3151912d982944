// The tables, and the rules that the database itself keeps.
import server/db
import server/idempotency_sql

pub type Migrations {}

// At startup the server runs any of these that it hasn't run before. To change a table, add a step
// at the end, and never edit one that has run.
pub Migrations is db.Schema {
  steps = [
    // Another app has another id, so neither starts on the other's database. Only change it if you
    // copy this project to begin a new app.
    db.app_id("b375aff325b35d6f"),
    idempotency_sql.create_table,
    db.step(
      "create_account",
      """
        create table account (
          id bigserial primary key,
          name text not null,
          role text not null,
          token_hash bytea unique);
        insert into account (name, role) values ('admin', 'admin')
        """,
    ),
    db.step(
      "create_usage",
      """
        create table usage (
          supplier text not null,
          region text not null,
          day date not null,
          quarter text not null,
          gigabytes numeric(12, 3) not null check (gigabytes between 0 and 100000000),
          entered_by bigint not null references account,
          primary key (supplier, region, day))
        """,
    ),
  ]
}
