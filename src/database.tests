// These write to the tables as a faulty route or another program would.
import keys
import sql
import server/scenarios
import server/test_db
import ./scenes { book_two_racks, in_days, with_server }

with scenarios, Keys, KeyChecks = scenes.test_keys()

// Runs the statements in one transaction, and returns why it was refused, or else "saved".
fn outcome(statements: [Sql]) -> Text {
  with db.Pool = db.new_pool(), db.Db = test_db.of_scene() {
    db.transaction(tx => {
      for statement in statements { tx.execute(db.unchecked(statement)) }
    }) catch e {
      return "{e.detail()}"
    }
  }

  "saved"
}

fn breaks(rule: Str, statement: Sql) -> Bool { outcome([statement]).contains(rule) }

// The hotel's pocket is booking 1. It was left with 100 copies, and then with 40.
fn count_twice() {
  (_, hotel, _) = book_two_racks(copies: 1000)
  hotel.record(-100, [hotel.line(found: 0, added: 100)])
  hotel.record(-90, [hotel.line(found: 50, thrown_away: 4, returned: 6)])
}

// A count of that pocket, in which nothing is added or removed.
data Forged {
  day: Int = -80,
  found: Int = 30,
  taken: Int = 10,
  left_behind: Int = 30,
  empty_days: Int = 0,
}

fn Forged.outcome(self) -> Text {
  outcome([
    "insert into visit values (99, 1, {in_days(@day)}, 1)",
    """
      insert into pocket_count values
        (1, {in_days(@day)}, 99, {@found}, 0, 0, 0, {@left_behind}, {@taken}, {@empty_days}, null)
      """,
    "insert into edition_count values (1, {in_days(@day)}, 1, {@found}, 0, 0, 0)",
  ])
}

test "a count can't be saved unless it follows from the one before it" {
  with_server(() => {
    count_twice()
    for (forged, rule) in [
      (Forged { taken: 14 }, "count_starts_from_the_last"),  // with the 4 that were thrown away
      (Forged { taken: 16 }, "count_starts_from_the_last"),  // with the 6 that were returned
      (Forged { taken: 9 }, "count_starts_from_the_last"),
      (Forged { day: -96, taken: 70 }, "count_starts_from_the_last"),
      (Forged { left_behind: 31 }, "leaves_what_was_not_removed"),
      (Forged { empty_days: 1 }, "empty_only_if_found_empty"),
      (Forged { day: -90 }, "pocket_count_pkey"),
    ] {
      expect forged.outcome().contains(rule)
    }

    expect Forged {}.outcome() == "saved"
  })
}

test "a saved count can't part from its lines, or be changed under a later one" {
  with_server(() => {
    count_twice()
    expect breaks("count_is_the_sum_of_its_lines", "update edition_count set thrown_away = 0")
    expect breaks("count_is_the_sum_of_its_lines", "update edition_count set found = found + 1")
    expect breaks("removes_only_what_was_found", "update edition_count set thrown_away = 45")
    expect breaks("only_the_last_count_is_undone", "delete from visit where id = 1")
  })
}

test "only a saved count's estimate can be changed" {
  with_server(() => {
    count_twice()
    rule = "only_the_estimate_changes"
    expect breaks(rule, "update pocket_count set taken = taken + thrown_away")
    expect breaks(rule, "update pocket_count set visit_id = 1")

    // Each of these leaves the count equal to its lines.
    expect outcome([
      "update pocket_count set thrown_away = 0, left_behind = found - returned + added",
      "update edition_count set thrown_away = 0",
    ]).contains(rule)
    expect outcome([
      "update pocket_count set found = 1, left_behind = 101 where found = 0",
      "update edition_count set found = 1 where found = 0",
    ]).contains(rule)

    expect outcome(["update pocket_count set stocked_days = 5 where taken > 0"]) == "saved"
  })
}

test "no write leaves the stock below zero on any day" {
  with_server(() => {
    count_twice()
    scenes.receive(1, -69, 500)
    rule = "stock_is_never_below_zero"
    expect breaks(rule, "insert into stock_day values (1, {in_days(-101)}, 0, 1, 0, 0)")
    expect breaks(rule, "insert into stock_day values (1, {in_days(-96)}, 0, 901, 0, 0)")
    expect breaks(rule, "update stock_day set received = 99 where day = {in_days(-100)}")
    expect outcome(["insert into stock_day values (1, {in_days(-96)}, 0, 900, 0, 0)"]) == "saved"
    expect outcome(["insert into stock_day values (1, {in_days(-68)}, 0, 7, 0, 0)"]) == "saved"
    expect breaks(rule, "delete from stock_day where day = {in_days(-69)}")
  })
}

test "the stock's deliveries and returns are exactly those of the saved visits" {
  with_server(() => {
    count_twice()
    rule = "stock_moves_as_visits_say"
    expect breaks(rule, "update stock_day set delivered = 2 * delivered")
    expect breaks(rule, "update stock_day set returned = 0")
    expect breaks(rule, "insert into stock_day values (1, {in_days(-69)}, 0, 0, 0, 1)")
    expect breaks(rule, "delete from visit where id = 2")
    expect breaks("visits_move_the_stock", "delete from stock_day where day = {in_days(-90)}")
    expect outcome(["delete from visit where id = 2", "update stock_day set returned = 0"])
      == "saved"
  })
}

test "no write sells a pocket twice" {
  with_server(() => {
    count_twice()
    expect breaks("pocket_sold_once", "update booking set rack_id = 1")
  })
}

test "no write moves a booking's start" {
  with_server(() => {
    count_twice()
    for days in [-1, 1] {
      moved: Sql = "update booking set starts_on = starts_on + {days}::int"
      expect breaks("booking_start_never_moves", moved)
    }

    expect outcome(["update booking set ends_on = starts_on + 90"]) == "saved"
  })
}

// Statement 1 is for days -100 through -70, with a line for each of the two bookings.
fn bill_first_month() {
  count_twice()
  expect scenes.issue(1, through: -70, from: -100).int_at("lines.size") == 2
}

test "no write changes or removes an issued statement" {
  with_server(() => {
    bill_first_month()
    expect breaks("statement_is_final", "update statement set issued_on = issued_on + 1")
    expect breaks("statement_line_is_final", "update statement_line set location = 'Ritz'")
    expect breaks("statement_line_is_kept", "delete from statement_line where booking_id = 2")
    expect breaks(
      "statement_is_the_sum_of_its_lines",
      "insert into statement_line values (1, 1, 1, 3, 'Zoo map', 'Ritz', 1, 1, 0, 0, 0)",
    )

    expect scenes.issue(scenes.add_client("Museum"), through: -70, from: -100).status() == 201
    expect breaks("statement_is_kept", "delete from statement where client_id = 2")

    // This refusal doesn't name a rule.
    expect outcome(["truncate statement, statement_line"]) == "it failed"
    expect test_db.rows("select booking_id from statement_line").size == 2
  })
}

fn forge_statement(number: Int, from: Int, total: Int = 0) -> Text {
  outcome([
    """
      insert into statement
      values (1, {number}, {in_days(0)}, {in_days(from)}, {in_days(-1)}, 0, {total})
      """,
  ])
}

test "a statement can't be saved unless it follows the last and adds up" {
  with_server(() => {
    bill_first_month()
    for (number, from) in [(2, -70), (2, -68), (3, -69), (0, -400)] {
      expect forge_statement(number, from).contains("statement_follows_the_last")
    }

    expect forge_statement(1, -69).contains("statement_pkey")
    expect forge_statement(2, -69, total: 1).contains("statement_is_the_sum_of_its_lines")
    expect forge_statement(2, -69) == "saved"
  })
}
