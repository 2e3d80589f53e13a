// The tables.
import server/db
import server/idempotency_sql

pub type Migrations {}

// At startup the server runs any of these that it hasn't run before. To change a table, add a step
// at the end, and never edit one that has run.
pub Migrations is db.Schema {
  steps = [
    db.app_id("d7fe0736d3e45f39"),
    idempotency_sql.create_table,
    db.step(
      "create_account",
      """
        create table account (
          id bigserial primary key,
          name text not null,
          role text not null check (role in ('scheduler', 'partner', 'compliance', 'admin')),
          token_hash bytea unique)
        """,
    ),
    db.step(
      "create_company_and_market",
      """
        create table company (
          id bigserial primary key,
          name text not null,
          name_key text not null unique);
        create table market (
          id bigserial primary key,
          name text not null,
          name_key text not null unique)
        """,
    ),
    db.step(
      "create_ownership_and_presence",
      """
        create table ownership (
          company_id bigint not null references company,
          since date not null,
          owner_id bigint references company,
          primary key (company_id, since));
        create index ownership_by_owner on ownership (owner_id);
        create table presence (
          company_id bigint not null references company,
          since date not null,
          market_ids bigint[] not null,
          primary key (company_id, since))
        """,
    ),
    db.step(
      "create_person",
      """
        create table person (id bigserial primary key, name text not null)
        """,
    ),
    db.step(
      "create_engagement",
      """
        create table engagement (
          id bigserial primary key,
          client_id bigint not null references company,
          title text not null,
          first_day date not null,
          last_day date not null check (last_day >= first_day),
          waiting_days integer check (waiting_days between 0 and 36500),
          scheduler_id bigint references account,
          is_open boolean not null default true);
        create index engagement_by_scheduler on engagement (scheduler_id, id);
        create index engagement_by_client on engagement (client_id)
        """,
    ),
    db.step(
      "create_booking",
      """
        create table booking (
          id bigserial primary key,
          engagement_id bigint not null references engagement,
          person_id bigint not null references person,
          first_day date not null,
          last_day date not null check (last_day >= first_day),
          status text not null check (status in ('booked', 'worked', 'canceled')));
        create index booking_by_person on booking (person_id, id);
        create index booking_by_engagement on booking (engagement_id, id)
        """,
    ),
    db.step("index_open_engagements", "create index on engagement (last_day) where is_open"),
    // An older build would book work that a scope forbids, so it must not start.
    db.step(
      "add_engagement_scope",
      """
        alter table engagement
          add column market_ids bigint[] not null default array[]::bigint[],
          add column rival_ids bigint[] not null default array[]::bigint[]
        """,
    ).block_rollback(),
    db.step(
      "create_waiver",
      """
        create table waiver (
          id bigserial primary key,
          engagement_id bigint not null references engagement,
          person_id bigint not null references person,
          company_id bigint not null references company,
          first_day date not null,
          last_day date not null check (last_day >= first_day),
          agreed_by text not null,
          is_withdrawn boolean not null default false);
        create index waiver_by_engagement on waiver (engagement_id, id);
        create index waiver_by_person on waiver (person_id, last_day)
        """,
    ),
  ]
}
