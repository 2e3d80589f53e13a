// The tables.
import server/db
import server/idempotency_sql

pub type Migrations {}

// At startup the server runs any of these that it hasn't run before. To change a table, add a step
// at the end, and never edit one that has run.
pub Migrations is db.Schema {
  steps = [
    db.app_id("d7fe0736d3e45f39"),
    idempotency_sql.create_table,
    db.step(
      "create_account",
      """
        create table account (
          id bigserial primary key,
          name text not null,
          role text not null check (role in ('scheduler', 'partner', 'compliance', 'admin')),
          token_hash bytea unique)
        """,
    ),
    db.step(
      "create_company_and_market",
      """
        create table company (
          id bigserial primary key,
          name text not null,
          name_key text not null unique);
        create table market (
          id bigserial primary key,
          name text not null,
          name_key text not null unique)
        """,
    ),
    db.step(
      "create_ownership_and_presence",
      """
        create table ownership (
          company_id bigint not null references company,
          since date not null,
          owner_id bigint references company,
          primary key (company_id, since));
        create index ownership_by_owner on ownership (owner_id);
        create table presence (
          company_id bigint not null references company,
          since date not null,
          market_ids bigint[] not null,
          primary key (company_id, since))
        """,
    ),
    db.step(
      "create_person",
      """
        create table person (id bigserial primary key, name text not null)
        """,
    ),
    db.step(
      "create_engagement",
      """
        create table engagement (
          id bigserial primary key,
          client_id bigint not null references company,
          title text not null,
          first_day date not null,
          last_day date not null check (last_day >= first_day),
          waiting_days integer check (waiting_days between 0 and 36500),
          scheduler_id bigint references account,
          is_open boolean not null default true);
        create index engagement_by_scheduler on engagement (scheduler_id, id);
        create index engagement_by_client on engagement (client_id)
        """,
    ),
    db.step(
      "create_booking",
      """
        create table booking (
          id bigserial primary key,
          engagement_id bigint not null references engagement,
          person_id bigint not null references person,
          first_day date not null,
          last_day date not null check (last_day >= first_day),
          status text not null check (status in ('booked', 'worked', 'canceled')));
        create index booking_by_person on booking (person_id, id);
        create index booking_by_engagement on booking (engagement_id, id)
        """,
    ),
    db.step("index_open_engagements", "create index on engagement (last_day) where is_open"),
    // An older build would book work that a scope forbids, so it must not start.
    db.step(
      "add_engagement_scope",
      """
        alter table engagement
          add column market_ids bigint[] not null default array[]::bigint[],
          add column rival_ids bigint[] not null default array[]::bigint[]
        """,
    ).block_rollback(),
    db.step(
      "create_waiver",
      """
        create table waiver (
          id bigserial primary key,
          engagement_id bigint not null references engagement,
          person_id bigint not null references person,
          company_id bigint not null references company,
          first_day date not null,
          last_day date not null check (last_day >= first_day),
          agreed_by text not null,
          is_withdrawn boolean not null default false);
        create index waiver_by_engagement on waiver (engagement_id, id);
        create index waiver_by_person on waiver (person_id, last_day)
        """,
    ),
    // A name_key is in lower case, where İ is an i and then a dot above, U+0307. This makes both
    // that and ı a plain i. Any accents below the letter come before its dot, and are kept.
    db.step(
      "create_fold_i",
      """
        create function fold_i(name_key text) returns text language sql immutable parallel safe
        return case
          when strpos(name_key, 'ı') = 0 and strpos(name_key, U&'\\0307') = 0 then name_key
          else normalize(
            regexp_replace(
              replace(normalize(name_key, nfd), 'ı', 'i'), '(i[\\u0316-\\u0333]*)\\u0307+', '\\1', 'g'),
            nfc)
          end
        """,
    ),
    // A twin was saved before names were compared by fold_i, and now matches an older row.
    db.step(
      "fold_company_names",
      """
        alter table company add column is_twin boolean not null default false;
        update company set is_twin = true
          from (select id, min(id) over (partition by fold_i(name_key)) as first_id from company) named
          where named.id = company.id and named.id > named.first_id;
        create unique index company_by_name on company (fold_i(name_key)) where not is_twin
        """,
    ),
    db.step(
      "fold_market_names",
      """
        alter table market add column is_twin boolean not null default false;
        update market set is_twin = true
          from (select id, min(id) over (partition by fold_i(name_key)) as first_id from market) named
          where named.id = market.id and named.id > named.first_id;
        create unique index market_by_name on market (fold_i(name_key)) where not is_twin
        """,
    ),
  ]
}
