// The tables.
import server/db
import server/idempotency_sql

pub type Migrations {}

// At startup the server runs any of these that it hasn't run before. To change a table, add a step
// at the end, and never edit one that has run.
pub Migrations is db.Schema {
  steps = [
    db.app_id("d7fe0736d3e45f39"),
    idempotency_sql.create_table,
    db.step(
      "create_account",
      """
        create table account (
          id bigserial primary key,
          name text not null,
          role text not null check (role in ('scheduler', 'partner', 'compliance', 'admin')),
          token_hash bytea unique)
        """,
    ),
    db.step(
      "create_company_and_market",
      """
        create table company (
          id bigserial primary key,
          name text not null,
          name_key text not null unique);
        create table market (
          id bigserial primary key,
          name text not null,
          name_key text not null unique)
        """,
    ),
  ]
}
