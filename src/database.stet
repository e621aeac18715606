// The tables.
import server/db
import server/idempotency_sql

pub type Migrations {}

// At startup the server runs any of these that it hasn't run before. To change a table, add a step
// at the end, and never edit one that has run.
pub Migrations is db.Schema {
  steps = [
    // Another app has another id, so neither starts on the other's database.
    db.app_id("0a5b23b829242f37"),
    idempotency_sql.create_table,
    db.step(
      "create_account",
      """
        create table account (
          id bigserial primary key,
          name text not null,
          role text not null check (role in ('employee', 'admin')),
          token_hash bytea unique);
        insert into account (name, role) values ('admin', 'admin')
        """,
    ),
    db.step(
      "create_plan",
      """
        create table plan (
          id bigserial primary key,
          name text not null,
          kind text not null,
          employee_only bigint not null check (employee_only >= 0),
          employee_and_spouse bigint not null check (employee_and_spouse >= 0),
          employee_and_children bigint not null check (employee_and_children >= 0),
          family bigint not null check (family >= 0),
          unique (kind, name));
        create table price_change (
          plan_id bigint not null references plan,
          from_month text not null,
          employee_only bigint not null check (employee_only >= 0),
          employee_and_spouse bigint not null check (employee_and_spouse >= 0),
          employee_and_children bigint not null check (employee_and_children >= 0),
          family bigint not null check (family >= 0),
          primary key (plan_id, from_month))
        """,
    ),
  ]
}
