// The tables.
import server/db
import server/db_rules
import server/idempotency_sql

pub type Migrations {}

// At startup the server runs any of these that it hasn't run before. To change a table, add a step
// at the end, and never edit one that has run.
pub Migrations is db.Schema {
  steps = [
    // Another app has another id, so neither starts on the other's database.
    db.app_id("8e6ebff9cdc7c3a7"),
    idempotency_sql.create_table,
    db.step(
      "create_partner",
      "create table partner (id bigserial primary key, name text not null unique)",
    ),
    db.step(
      "create_account",
      """
        create table account (
          id bigserial primary key,
          name text not null,
          role text not null,
          partner_id bigint references partner,
          token_hash bytea unique,
          check ((role = 'partner') = (partner_id is not null)));
        insert into account (name, role) values ('admin', 'admin')
        """,
    ),
    db.step(
      "create_ownership",
      """
        create table ownership (
          id bigserial primary key,
          effective_on date not null,
          recorded_by bigint not null references account,
          recorded_at timestamptz not null default now());
        create table ownership_share (
          ownership_id bigint not null references ownership,
          partner_id bigint not null references partner,
          percent numeric(9, 6) not null check (percent between 0 and 100),
          primary key (ownership_id, partner_id))
        """,
    ),
    db_rules.always(
      "shares_add_up",
      "ownership",
      "100 = (select sum(percent) from ownership_share where ownership_id = ownership.id)",
    ),
    db.step(
      "create_movement",
      """
        create table movement (
          id bigserial primary key,
          day date not null,
          kind text not null check (kind in ('production', 'loss', 'loading')),
          barrels numeric(10, 2) not null check (barrels between 0 and 10000000),
          partner_id bigint references partner,
          bill_of_lading text,
          exception text,
          recorded_by bigint not null references account,
          recorded_at timestamptz not null default now(),
          check ((kind = 'loading') = (partner_id is not null)),
          check ((kind = 'loading') = (bill_of_lading is not null)));
        create index movement_by_day on movement (day, id);
        create unique index one_loading_a_bill on movement (bill_of_lading) where barrels > 0;
        create unique index one_production_a_day on movement (day) where kind = 'production'
        """,
    ),
    db.step(
      "create_terms",
      """
        create table terms (
          id bigserial primary key,
          effective_on date not null,
          limit_ahead numeric(12, 2) not null check (limit_ahead >= 0),
          cargo_size numeric(10, 2) not null check (cargo_size > 0),
          settlement_price numeric(7, 2) not null check (settlement_price >= 0),
          recorded_by bigint not null references account,
          recorded_at timestamptz not null default now())
        """,
    ),
    db.step(
      "create_correction",
      """
        create table correction (
          id bigserial primary key,
          movement_id bigint not null references movement,
          old_barrels numeric(10, 2) not null,
          barrels numeric(10, 2) not null,
          reason text not null,
          recorded_by bigint not null references account,
          recorded_at timestamptz not null default now())
        """,
    ),
    db.step(
      "add_withdrawals",
      """
        alter table ownership
          add withdrawn_by bigint references account, add withdrawn_at timestamptz;
        alter table terms
          add withdrawn_by bigint references account, add withdrawn_at timestamptz
        """,
    ),
    db.step(
      "create_tank_capacity",
      """
        create table tank_capacity (
          id bigserial primary key,
          capacity numeric(12, 2) not null check (capacity >= 0),
          recorded_by bigint not null references account,
          recorded_at timestamptz not null default now())
        """,
    ),
    // `withdrawn_on` is the terminal's day, from which the pass no longer counts. The partner's id
    // is compared as a range, since `=` in an exclusion constraint would need an extension.
    db.step(
      "create_pass",
      """
        create table pass (
          id bigserial primary key,
          partner_id bigint not null references partner,
          first_day date not null,
          last_day date not null,
          recorded_by bigint not null references account,
          recorded_at timestamptz not null default now(),
          withdrawn_by bigint references account,
          withdrawn_at timestamptz,
          withdrawn_on date,
          check (first_day <= last_day),
          check ((withdrawn_by is null) = (withdrawn_on is null)),
          constraint one_pass_a_day exclude using gist (
            int8range(partner_id, partner_id, '[]') with &&,
            daterange(first_day, last_day, '[]') with &&) where (withdrawn_by is null))
        """,
    ),
    // The ids of the partners that were passing on a loading's day, when it was recorded.
    db.step(
      "add_movement_passing",
      "alter table movement add passing bigint[] not null default array[]::bigint[]",
    ),
  ]
}
