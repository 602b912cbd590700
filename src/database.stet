// The tables. Every statement in the program is checked against them when it's tested.
import server/db
import server/idempotency_sql

pub type Migrations {}

// At startup the server runs any of these that it hasn't run before. To change a table, add a step
// at the end, and never edit one that has run.
pub Migrations is db.Schema {
  steps = [
    // Another app has another id, so neither starts on the other's database.
    db.app_id("daf64737e9efb672"),
    idempotency_sql.create_table,
    db.step("create_client", "create table client (id bigserial primary key, name text not null)"),
    db.step(
      "create_account",
      """
        create table account (
          id bigserial primary key,
          name text not null,
          role text not null,
          client_id bigint references client,
          token_hash bytea unique,
          check ((role = 'advertiser') = (client_id is not null)));
        insert into account (name, role) values ('admin', 'manager')
        """,
    ),
    db.step(
      "create_brochure_and_edition",
      """
        create table brochure (
          id bigserial primary key,
          client_id bigint not null references client,
          title text not null,
          reprint_lead_days bigint not null);
        create index on brochure (client_id, id);
        create table edition (
          id bigserial primary key,
          brochure_id bigint not null references brochure,
          name text not null,
          bundle_size bigint not null check (bundle_size > 0),
          withdrawn_on date,
          unique (brochure_id, name))
        """,
    ),
    db.step(
      "create_stock_day",
      """
        create table stock_day (
          edition_id bigint not null references edition,
          day date not null,
          received bigint not null,
          written_off bigint not null,
          delivered bigint not null,
          returned bigint not null,
          primary key (edition_id, day))
        """,
    ),
    db.step(
      "create_route_and_rack",
      """
        create table route (id bigserial primary key, name text not null);
        create table rack (
          id bigserial primary key,
          route_id bigint not null references route,
          location text not null);
        create index on rack (route_id, id)
        """,
    ),
    db.step(
      "create_booking",
      """
        create table booking (
          id bigserial primary key,
          brochure_id bigint not null references brochure,
          rack_id bigint not null references rack,
          pocket bigint not null,
          capacity bigint not null,
          daily_fee_cents bigint not null,
          starts_on date not null,
          ends_on date check (ends_on >= starts_on),
          constraint pocket_sold_once exclude using gist (
            int8range(rack_id, rack_id, '[]') with =,
            int8range(pocket, pocket, '[]') with =,
            daterange(starts_on, ends_on, '[]') with &&));
        create index on booking (brochure_id, id);
        create index on booking (rack_id, pocket)
        """,
    ),
    db.step(
      "create_visit_and_counts",
      """
        create table visit (
          id bigserial primary key,
          rack_id bigint not null references rack,
          day date not null,
          account_id bigint not null references account);
        create index on visit (rack_id, day, id);
        create table pocket_count (
          booking_id bigint not null references booking,
          day date not null,
          visit_id bigint not null references visit on delete cascade,
          found bigint not null,
          thrown_away bigint not null,
          returned bigint not null,
          added bigint not null,
          left_behind bigint not null,
          taken bigint not null,
          empty_days bigint not null,
          stocked_days bigint,
          primary key (booking_id, day));
        create index on pocket_count (visit_id);
        create table edition_count (
          booking_id bigint not null,
          day date not null,
          edition_id bigint not null references edition,
          found bigint not null,
          thrown_away bigint not null,
          returned bigint not null,
          added bigint not null,
          primary key (booking_id, day, edition_id),
          foreign key (booking_id, day) references pocket_count on delete cascade)
        """,
    ),
  ]
}
