// The tables, and the rules that the database keeps whichever route writes to them.
import server/db
import server/idempotency_sql

pub type Migrations {}

// At startup the server runs any of these that it hasn't run before. To change a table, add a step
// at the end, and never edit one that has run.
pub Migrations is db.Schema {
  steps = [
    // Another app has another id, so neither starts on the other's database.
    db.app_id("9935acd99b1dff63"),
    idempotency_sql.create_table,
    db.step(
      "create_account",
      """
        create table account (
          id bigserial primary key,
          name text not null,
          role text not null,
          token_hash bytea unique);
        insert into account (name, role) values ('admin', 'admin')
        """,
    ),
    db.step(
      "create_donor",
      """
        create table donor (id bigserial primary key, name text not null unique);
        alter table account
          add column donor_id bigint references donor,
          add constraint only_donors_have_one check ((role = 'donor') = (donor_id is not null))
        """,
    ),
    // `grant` is a keyword in SQL.
    db.step(
      "create_grant",
      """
        create table donor_grant (
          id bigserial primary key,
          donor_id bigint not null references donor,
          name text not null,
          starts_on date not null,
          ends_on date not null check (starts_on <= ends_on),
          locations text[] not null,
          overhead_percent numeric(5, 2) not null check (overhead_percent between 0 and 100),
          unique (donor_id, name));
        create table budget_line (
          id bigserial primary key,
          grant_id bigint not null references donor_grant,
          category text not null,
          budget numeric(13, 3) not null check (budget >= 0),
          unique (grant_id, category))
        """,
    ),
    db.step(
      "create_expense",
      """
        create table expense (
          id bigserial primary key,
          spent_on date not null,
          location text not null,
          category text not null,
          amount numeric(13, 3) not null check (amount > 0),
          description text not null,
          entered_by bigint not null references account,
          entered_at timestamptz not null default now())
        """,
    ),
  ]
}
