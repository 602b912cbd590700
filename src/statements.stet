// Issues clients' statements and shows them. One that's been issued is only ever read back.
import error
import format { Flat }
import json { Json }
import sql { Row }
import time { Date }
import server/db { Page, Tx }
import server/http { Created }
import server/row
import server/row_ids
import server/verbs { Verbs }
import ./access { ClientReader, Manager }
import ./api { Paging }
import ./calendar { GivenDate, Period }
import ./drafts { Label, Line, Plan, Statement, Summary }
import ./rules/billing { Figures, Refusal }

// A statement can correct every line of every earlier one, which for the whole network is some
// 150,000 lines for each year.
const limits = http.Options { cpu: 60s, time_limit: 10m, memory: 2 << 30 }

pub fn add_routes(edit router: http.Router<Text>) {
  router.query("GET /clients/:client_id/statements", list_statements)
  router.with(limits, group => {
    group.query("GET /clients/:client_id/statements/:number", show_statement)
    group.query("GET /clients/:client_id/draft-statement", show_draft)
    group.change_after("POST /clients/:client_id/statements", prepare, issue)
    group.change_after("POST /statements", prepare_month, close_month)
  })
}

// ## Reading

data LineView { corrects: Int?, booking_id: Int, label: Flat<Label>, figures: Flat<Figures> }

data StatementView is Json {
  summary: Flat<Summary>,
  lines: List<LineView>,
  corrections: List<LineView>,
}

// A statement is never deleted, so a repeated request may always be shown its text.
StatementView is row_ids.Searchable { skip summary, lines, corrections }

fn view(statement: Statement) -> StatementView {
  var shown = StatementView { summary: Flat(statement.summary), lines: [], corrections: [] }
  for Line { entry, label } in statement.lines {
    is_correction = entry.period < statement.summary.number
    edit list = if is_correction { shown.corrections } else { shown.lines }
    list.push(LineView {
      corrects: if is_correction { entry.period } else { none },
      booking_id: entry.booking_id,
      label: Flat(label),
      figures: Flat(entry.figures),
    })
  }

  shown
}

fn list_statements(reader: ClientReader, edit tx: Tx, paging: Paging) -> Page<Summary> {
  tx.page<Summary>(reader.statements(), "number", paging.page())
}

fn show_statement(reader: ClientReader, edit tx: Tx, number: Int) -> StatementView {
  summary =
    error.found(tx.one<Summary>("select * from {reader.statements()} where number = {number}"))
  lines = tx.all<Line>(
    "select * from {reader.statement_lines()} where number = {number} order by period, booking_id"
  )

  view(Statement { summary, lines })
}

// ## Issuing
// Working statements out can take many seconds, so that's prepared in a snapshot. Postgres would
// keep every visit's locks for as long as a serializable transaction was open, and can run out of
// room for them.
//
// A record that has changed since the snapshot is like any late one, and is corrected next time.
// But a statement that's been issued since may have billed the same days. So a single statement and
// month end both count the statements that they depend on, in the snapshot and again as they save.
// None is ever deleted, so if the count is the same then none has been issued.

data Wanted is Json { through: GivenDate, from: GivenDate? = none }
data DraftQuery is http.Query { through: GivenDate, from: GivenDate? = none }

fn show_draft(manager: Manager, edit tx: Tx, client_id: Int, query: DraftQuery) -> StatementView {
  view(draft(edit tx, manager, client_id, Wanted { through: query.through, from: query.from }))
}

// A single statement depends only on its own client's.
fn count_for_client(edit tx: Tx, manager: Manager, client_id: Int) -> Int {
  statements = access.managed_statements(manager)
  row.required(tx.one<Int>("select count(*) from {statements} where client_id = {client_id}"))
}

data Prepared { wanted: Wanted, issued_before: Int, statement: Statement }

fn prepare(manager: Manager, take _key: http.CallKey, client_id: Int, wanted: Wanted) -> Prepared {
  db.snapshot(tx => {
    statement = draft(edit tx, manager, client_id, wanted)
    Prepared { wanted, issued_before: count_for_client(edit tx, manager, client_id), statement }
  })
}

fn issue(manager: Manager, edit tx: Tx, prepared: Prepared) -> Created<StatementView> {
  client_id = prepared.statement.summary.client_id
  statement = if count_for_client(edit tx, manager, client_id) == prepared.issued_before {
    prepared.statement
  } else {
    draft(edit tx, manager, client_id, prepared.wanted)
  }

  save(edit tx, manager, [statement])
  Created(view(statement))
}

fn draft(edit tx: Tx, manager: Manager, client_id: Int, wanted: Wanted) -> Statement {
  today = calendar.today()
  api.must_exist(edit tx, access.managed_clients(manager), client_id)
  billed = summaries_of(edit tx, manager, [client_id]).get(client_id) else []
  drafts.work_out(edit tx, manager, [plan_for(client_id, billed, wanted, today)], today).remove(0)
}

// Each client's statements, oldest first.
fn summaries_of(edit tx: Tx, manager: Manager, client_ids: [Int]) -> Map<Int, List<Summary>> {
  summaries = tx.all<Summary>("""
    select * from {access.managed_statements(manager)} where client_id = any({client_ids})
    order by client_id, number
    """)
  summaries.group_by(summary => summary.client_id)
}

fn plan_for(client_id: Int, billed: [Summary], wanted: Wanted, today: Date) -> Plan {
  days = billing.next_days(
    billed.last().map(last => last.through.day_number()),
    wanted.from.map(from => from.day_number()),
    wanted.through.day_number(),
    today.day_number(),
  ) catch refusal {
    fail refuse(refusal)
  }

  Plan {
    client_id,
    billed: billed.map(each => Period { from: each.from, to: each.through }),
    next: Period { from: Date.from_day_number(days.first), to: Date.from_day_number(days.last) },
  }
}

fn refuse(refusal: Refusal) -> error.Error {
  match refusal {
    :not_over => error.bad_request("a statement can only cover days before today")
    :backwards => error.bad_request("the period ends before it begins")
    :needs_from => error.bad_request("a client's first statement needs `from`")
    :out_of_sequence => error.conflict(
      "a statement has to start the day after the client's last one ends",
      code: "out_of_sequence",
    )
  }
}

data SavedSummary is Row { summary: Summary, line_count: Int }
data SavedLine is Row { client_id: Int, number: Int, line: Line }

// If two requests race for a number, one of them is run again, and then sees the other's statement.
fn save(edit tx: Tx, manager: Manager, statements: [Statement]) {
  summaries =
    statements.map(each => SavedSummary { summary: each.summary, line_count: each.lines.size })
  lines = statements.flat_map(each => each.lines.map(line => {
    SavedLine { client_id: each.summary.client_id, number: each.summary.number, line }
  }))

  _ = tx.insert_all(access.managed_statements(manager), summaries)
  _ = tx.insert_all(access.managed_statement_lines(manager), lines)
}

// ## Month end

// Enough that many small clients take few queries, without holding all of their records at once.
const clients_at_once = 50

data MonthEnd is Json { through: GivenDate }

data Issued { client_id: Int, number: Int, total_cents: Int }
data MonthEndReply is Json { issued: List<Issued>, needs_first: List<Int> }

// Month end depends on every client's statements, since any of them can change who's billed or who
// needs a first.
fn count_for_month(edit tx: Tx, manager: Manager) -> Int {
  row.required(tx.one<Int>("select count(*) from {access.managed_statements(manager)}"))
}

// What month end would do, as of a moment when `issued_before` statements had been issued.
data Month {
  through: GivenDate,
  issued_before: Int,
  statements: List<Statement>,
  needs_first: List<Int>,
}

fn prepare_month(manager: Manager, take _key: http.CallKey, wanted: MonthEnd) -> Month {
  db.snapshot(tx => draft_month(edit tx, manager, wanted.through))
}

fn close_month(manager: Manager, edit tx: Tx, prepared: Month) -> MonthEndReply {
  if count_for_month(edit tx, manager) == prepared.issued_before {
    save_month(edit tx, manager, prepared)
  } else {
    month = repair_month(edit tx, manager, prepared)
    save_month(edit tx, manager, month)
  }
}

fn save_month(edit tx: Tx, manager: Manager, month: Month) -> MonthEndReply {
  save(edit tx, manager, month.statements)
  issued = month.statements.map(each => {
    Summary { client_id, number, total_cents, .. } = each.summary
    Issued { client_id, number, total_cents }
  })

  MonthEndReply { issued, needs_first: month.needs_first }
}

fn draft_month(edit tx: Tx, manager: Manager, through: GivenDate) -> Month {
  if through >= calendar.today() { fail refuse(:not_over) }
  client_ids = next_numbers(edit tx, manager, through).keys()
  statements = draft_each(edit tx, manager, client_ids, through)
  month_of(edit tx, manager, through, statements)
}

// This runs in the serializable transaction, so it does as little again as it can. It keeps each
// prepared statement that's still its client's next.
fn repair_month(edit tx: Tx, manager: Manager, prepared: Month) -> Month {
  numbers = next_numbers(edit tx, manager, prepared.through)
  kept =
    prepared.statements.filter(each => numbers.get(each.summary.client_id) == each.summary.number)
  kept_ids = Set.of(kept.map(each => each.summary.client_id))
  other_ids = numbers.keys().filter(id => not kept_ids.has(id))
  others = draft_each(edit tx, manager, other_ids, prepared.through)
  month_of(edit tx, manager, prepared.through, kept + others)
}

data NextNumber is Row { client_id: Int, number: Int }

// The number of the next statement, for each client whose last one ended before that day.
fn next_numbers(edit tx: Tx, manager: Manager, day: Date) -> Map<Int, Int> {
  behind = tx.all<NextNumber>("""
    select client_id, count(*) + 1 as number from {access.managed_statements(manager)}
    group by client_id having max(ends_on) < {day} order by client_id
    """)
  Map.of(behind, each => (each.client_id, each.number))
}

// The next statement of each of these clients, who have all had a first.
fn draft_each(
  edit tx: Tx,
  manager: Manager,
  client_ids: [Int],
  through: GivenDate,
) -> List<Statement> {
  today = calendar.today()
  var statements = List<Statement>()
  for batch in client_ids.chunks(clients_at_once) {
    billed = summaries_of(edit tx, manager, batch)
    plans = batch.map(id => plan_for(id, billed[id], Wanted { through }, today))
    statements.append(drafts.work_out(edit tx, manager, plans, today))
  }

  statements
}

// Month end skips a client whose statement would have nothing on it.
fn month_of(
  edit tx: Tx,
  manager: Manager,
  through: GivenDate,
  take statements: List<Statement>,
) -> Month {
  statements.retain(each => not each.lines.is_empty())
  statements.sort_by(each => each.summary.client_id)
  Month {
    through,
    issued_before: count_for_month(edit tx, manager),
    statements,
    needs_first: never_billed(edit tx, manager, through),
  }
}

// The clients who have no statement, and a booking that starts by that day.
fn never_billed(edit tx: Tx, manager: Manager, day: Date) -> List<Int> {
  reach = access.reach_of_manager(manager)
  tx.all<Int>("""
    select client_id from {reach.brochures()}
    where id in (select booking.brochure_id from {reach.bookings()} where booking.starts_on <= {day})
    except select client_id from {access.managed_statements(manager)}
    order by client_id
    """)
}
