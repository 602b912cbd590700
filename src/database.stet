// The tables. Every statement in the program is checked against them when it's tested.
import server/db
import server/idempotency_sql

pub type Migrations {}

// At startup the server runs any of these that it hasn't run before. To change a table, add a step
// at the end, and never edit one that has run.
pub Migrations is db.Schema {
  steps = [
    // Another app has another id, so neither starts on the other's database.
    db.app_id("daf64737e9efb672"),
    idempotency_sql.create_table,
    db.step("create_client", "create table client (id bigserial primary key, name text not null)"),
    db.step(
      "create_account",
      """
        create table account (
          id bigserial primary key,
          name text not null,
          role text not null,
          client_id bigint references client,
          token_hash bytea unique,
          check ((role = 'advertiser') = (client_id is not null)));
        insert into account (name, role) values ('admin', 'manager')
        """,
    ),
  ]
}
