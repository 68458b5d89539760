// The tables.
import server/db
import server/idempotency_sql

pub type Migrations {}

// At startup the server runs any of these that it hasn't run before. To change a table, add a step
// at the end, and never edit one that has run.
pub Migrations is db.Schema {
  steps = [
    // Another app has another id, so neither starts on the other's database.
    db.app_id("b7f51cf889ba3c44"),
    idempotency_sql.create_table,
    db.step(
      "create_account",
      """
        create table account (
          id bigserial primary key,
          name text not null,
          role text not null,
          token_hash bytea unique);
        insert into account (name, role) values ('admin', 'dispatcher')
        """,
    ),
    db.step(
      "create_truck",
      """
        create table truck (
          id bigserial primary key,
          name text not null unique,
          capacity numeric(9, 3) not null check (capacity > 0),
          is_in_service boolean not null default true)
        """,
    ),
  ]
}
