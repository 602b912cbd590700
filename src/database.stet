// The tables. Every statement in the program is checked against them when it's tested.
import server/db
import server/db_rules
import server/idempotency_sql

pub type Migrations {}

// At startup the server runs any of these that it hasn't run before. To change a table, add a step
// at the end, and never edit one that has run.
pub Migrations is db.Schema {
  steps = [
    // Another app has another id, so neither starts on the other's database.
    db.app_id("daf64737e9efb672"),
    idempotency_sql.create_table,
    db.step("create_client", "create table client (id bigserial primary key, name text not null)"),
    db.step(
      "create_account",
      """
        create table account (
          id bigserial primary key,
          name text not null,
          role text not null,
          client_id bigint references client,
          token_hash bytea unique,
          check ((role = 'advertiser') = (client_id is not null)));
        insert into account (name, role) values ('admin', 'manager')
        """,
    ),
    db.step(
      "create_brochure_and_edition",
      """
        create table brochure (
          id bigserial primary key,
          client_id bigint not null references client,
          title text not null,
          reprint_lead_days bigint not null);
        create index on brochure (client_id, id);
        create table edition (
          id bigserial primary key,
          brochure_id bigint not null references brochure,
          name text not null,
          bundle_size bigint not null check (bundle_size > 0),
          withdrawn_on date,
          unique (brochure_id, name))
        """,
    ),
    db.step(
      "create_stock_day",
      """
        create table stock_day (
          edition_id bigint not null references edition,
          day date not null,
          received bigint not null,
          written_off bigint not null,
          delivered bigint not null,
          returned bigint not null,
          primary key (edition_id, day))
        """,
    ),
    db.step(
      "create_route_and_rack",
      """
        create table route (id bigserial primary key, name text not null);
        create table rack (
          id bigserial primary key,
          route_id bigint not null references route,
          location text not null);
        create index on rack (route_id, id)
        """,
    ),
    db.step(
      "create_booking",
      """
        create table booking (
          id bigserial primary key,
          brochure_id bigint not null references brochure,
          rack_id bigint not null references rack,
          pocket bigint not null,
          capacity bigint not null,
          daily_fee_cents bigint not null,
          starts_on date not null,
          ends_on date check (ends_on >= starts_on),
          constraint pocket_sold_once exclude using gist (
            int8range(rack_id, rack_id, '[]') with =,
            int8range(pocket, pocket, '[]') with =,
            daterange(starts_on, ends_on, '[]') with &&));
        create index on booking (brochure_id, id);
        create index on booking (rack_id, pocket)
        """,
    ),

    // Despite its name, a count's `empty_days` says how many days back its empty spell began, and
    // so takes in any closed days (`Saved` in estimates.stet).
    db.step(
      "create_visit_and_counts",
      """
        create table visit (
          id bigserial primary key,
          rack_id bigint not null references rack,
          day date not null,
          account_id bigint not null references account);
        create index on visit (rack_id, day, id);
        create table pocket_count (
          booking_id bigint not null references booking,
          day date not null,
          visit_id bigint not null references visit on delete cascade,
          found bigint not null,
          thrown_away bigint not null,
          returned bigint not null,
          added bigint not null,
          left_behind bigint not null,
          taken bigint not null,
          empty_days bigint not null,
          stocked_days bigint,
          primary key (booking_id, day));
        create index on pocket_count (visit_id);
        create table edition_count (
          booking_id bigint not null,
          day date not null,
          edition_id bigint not null references edition,
          found bigint not null,
          thrown_away bigint not null,
          returned bigint not null,
          added bigint not null,
          primary key (booking_id, day, edition_id),
          foreign key (booking_id, day) references pocket_count on delete cascade)
        """,
    ),

    // The rules below are checked before each commit, whichever route or program made the change.
    // The handlers refuse a bad request first, so a request that breaks one has met a bug.
    db.step(
      "check_edition_count",
      """
        alter table edition_count add constraint removes_only_what_was_found
          check (least(thrown_away, returned, added) >= 0 and thrown_away + returned <= found)
        """,
    ),
    db.step(
      "check_pocket_count",
      """
        alter table pocket_count
          add constraint leaves_what_was_not_removed
            check (left_behind = found - thrown_away - returned + added),
          add constraint empty_only_if_found_empty check (empty_days = 0 or found = 0)
        """,
    ),
    db_rules.always(
      "count_is_the_sum_of_its_lines",
      "pocket_count",
      """
        (select pocket_count.found = coalesce(sum(found), 0)
          and pocket_count.thrown_away = coalesce(sum(thrown_away), 0)
          and pocket_count.returned = coalesce(sum(returned), 0)
          and pocket_count.added = coalesce(sum(added), 0)
        from edition_count where booking_id = pocket_count.booking_id and day = pocket_count.day)
        """,
    ),

    // A count is checked against the one before it only as it's added, since `always` would read
    // all of a booking's counts at each visit. So counts can only come and go at the end.
    db_rules.on_insert(
      "count_starts_from_the_last",
      "pocket_count",
      """
        new.taken = greatest(coalesce((
          select left_behind from pocket_count where booking_id = new.booking_id and day < new.day
          order by day desc limit 1), 0) - new.found, 0)
        and not exists (
          select 1 from pocket_count where booking_id = new.booking_id and day > new.day)
        """,
    ),
    db_rules.on_delete(
      "only_the_last_count_is_undone",
      "pocket_count",
      """
        not exists (select 1 from pocket_count where booking_id = old.booking_id and day > old.day)
        """,
    ),
    db_rules.on_update("count_is_final", "pocket_count", "false"),

    db_rules.always(
      "stock_is_never_below_zero",
      "edition",
      """
        0 <= (
          select coalesce(min(days.in_stock), 0) from (
            select sum(received - written_off - delivered + returned) over (order by day) as in_stock
            from stock_day where edition_id = edition.id
          ) days)
        """,
    ),
    db.step(
      "index_edition_count_by_day",
      """
        create index concurrently if not exists edition_count_by_day
        on edition_count (edition_id, day)
        """,
    ),
    db_rules.always(
      "stock_moves_as_visits_say",
      "stock_day",
      """
        (select stock_day.delivered = coalesce(sum(added), 0)
          and stock_day.returned = coalesce(sum(returned), 0)
        from edition_count where edition_id = stock_day.edition_id and day = stock_day.day)
        """,
    ),

    // The rule above says nothing about a day that has no row.
    db_rules.always(
      "visits_move_the_stock",
      "edition_count",
      """
        (added = 0 and returned = 0) or exists (
          select 1 from stock_day
          where edition_id = edition_count.edition_id and day = edition_count.day)
        """,
    ),

    // The admin's token is a setting, so no route would revoke a stored one.
    db.step(
      "admin_has_no_stored_token",
      """
        update account set token_hash = null where id = 1;
        alter table account add constraint admin_has_no_stored_token
          check (id <> 1 or token_hash is null)
        """,
    ),
    db.step(
      "create_fee_change",
      """
        create table fee_change (
          booking_id bigint not null references booking on delete cascade,
          starts_on date not null,
          daily_fee_cents bigint not null,
          primary key (booking_id, starts_on))
        """,
    ),
    db_rules.on_update("booking_start_never_moves", "booking", "new.starts_on = old.starts_on"),

    // A line's `period` is the number of the statement whose days it's about, so one that's less
    // than `number` marks a correction. Lines outlive a deleted booking, so that has no foreign
    // key.
    db.step(
      "create_statement",
      """
        create table statement (
          client_id bigint not null references client,
          number bigint not null,
          issued_on date not null,
          starts_on date not null,
          ends_on date not null check (starts_on <= ends_on and ends_on < issued_on),
          line_count bigint not null,
          total_cents bigint not null,
          primary key (client_id, number));
        create table statement_line (
          client_id bigint not null,
          number bigint not null,
          period bigint not null check (period between 1 and number),
          booking_id bigint not null,
          title text not null,
          location text not null,
          pocket bigint not null,
          booked_days bigint not null,
          fee_cents bigint not null,
          credited_days bigint not null,
          credit_cents bigint not null,
          primary key (client_id, number, period, booking_id),
          foreign key (client_id, number) references statement)
        """,
    ),
    db_rules.on_update("statement_is_final", "statement", "false"),
    db_rules.on_delete("statement_is_kept", "statement", "false"),
    db_rules.on_update("statement_line_is_final", "statement_line", "false"),
    db_rules.on_delete("statement_line_is_kept", "statement_line", "false"),
    db_rules.on_insert(
      "statement_follows_the_last",
      "statement",
      """
        new.number = 1 or exists (
          select 1 from statement
          where client_id = new.client_id and number = new.number - 1
            and ends_on + 1 = new.starts_on)
        """,
    ),

    // The count stops a line from being added later, even one that leaves the total as it is.
    db_rules.always(
      "statement_is_the_sum_of_its_lines",
      "statement",
      """
        (select statement.line_count = count(*)
          and statement.total_cents = coalesce(sum(fee_cents - credit_cents), 0)
        from statement_line where client_id = statement.client_id and number = statement.number)
        """,
    ),
    db.step(
      "create_closure",
      """
        create table closure (
          id bigserial primary key,
          rack_id bigint not null references rack,
          starts_on date not null,
          ends_on date not null check (starts_on <= ends_on));
        create index on closure (rack_id, id)
        """,
    ),
    db.step(
      "index_statement_line_by_booking",
      """
        create index concurrently if not exists statement_line_by_booking
        on statement_line (booking_id)
        """,
    ),

    // The rules for a pocket that ran out have changed over time, so these estimates can't be
    // worked out again when a closure is deleted. None of them took any account of closures. A
    // visit's id is never used again, so the rows of one that's undone do no harm.
    db.step(
      "keep_early_estimates",
      """
        create table early_estimate (
          booking_id bigint not null,
          visit_id bigint not null,
          empty_days bigint not null,
          stocked_days bigint);
        insert into early_estimate
        select booking_id, visit_id, empty_days, stocked_days from pocket_count
        where found = 0 and taken > 0;
        alter table early_estimate add primary key (booking_id, visit_id)
        """,
    ),

    // A closure changes a count's estimate, and nothing else about it.
    db_rules.on_update(
      "only_the_estimate_changes",
      "pocket_count",
      """
        new.booking_id = old.booking_id and new.day = old.day and new.visit_id = old.visit_id
          and new.found = old.found and new.thrown_away = old.thrown_away
          and new.returned = old.returned and new.added = old.added
          and new.left_behind = old.left_behind and new.taken = old.taken
        """,
    ),
    db_rules.drop("count_is_final"),
  ]
}
