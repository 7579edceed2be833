// The tables, and the rules that the database keeps whichever route writes to them.
import server/db
import server/db_rules
import server/idempotency_sql

pub type Migrations {}

// At startup the server runs any of these that it hasn't run before. To change a table, add a step
// at the end, and never edit one that has run.
pub Migrations is db.Schema {
  steps = [
    db.app_id("cc8662c9576f9987"),
    idempotency_sql.create_table,
    db.step(
      "create_account",
      """
        create table account (
          id bigserial primary key,
          name text not null,
          role text not null check (role in ('researcher', 'technician', 'admin')),
          token_hash bytea unique);
        insert into account (name, role) values ('admin', 'admin')
        """,
    ),
    db.step(
      "create_read_type",
      """
        create table read_type (
          id bigserial primary key,
          name text not null unique,
          cents_per_million bigint not null check (cents_per_million >= 0))
        """,
    ),
    db.step(
      "create_orders",
      """
        create table orders (
          id bigserial primary key,
          researcher_id bigint not null references account,
          name text not null,
          read_type_id bigint not null references read_type,
          cents_per_million bigint not null check (cents_per_million >= 0),
          placed_at timestamptz not null default now());
        create index orders_by_researcher on orders (researcher_id, id);

        create table sample (
          id bigserial primary key,
          order_id bigint not null references orders,
          name text not null,
          tag text not null check (tag ~ '^[ACGT]+([+][ACGT]+)?$'),
          reads_ordered bigint not null check (reads_ordered > 0),
          intake text not null default 'pending' check (intake in ('pending', 'passed', 'failed')),
          is_stopped boolean not null default false);
        create index sample_by_order on sample (order_id, id)
        """,
    ),
    db_rules.on_insert(
      "order_quota",
      "orders",
      "(select count(*) from orders where researcher_id = new.researcher_id) <= 10000",
      message: "An account can place at most 10,000 orders.",
    ),
  ]
}
