// Days are counted from today, and figures are booked days, fee, credited days and credit.
import keys
import tasks
import server/scenarios { Reply }
import ./scenes { Ferry, Spot, add_advertiser, add_employee, admin, in_days, with_server }

with scenarios, Keys, KeyChecks = scenes.test_keys()

// The booking is from day -100 with no end, for 100 copies at 30 cents a day.
fn book_hotel(has_copies: Bool = true) -> (Ferry, Spot) {
  ferry = scenes.set_up_ferry("Grand Hotel", has_copies)
  (ferry, ferry.book())
}

// Its pocket was filled on its first day.
fn fill_hotel() -> (Ferry, Spot) {
  (ferry, spot) = book_hotel()
  _ = ferry.fill(spot, -100)
  (ferry, spot)
}

// Issues a statement, which has to be the same as its draft and as what's then read back.
fn Ferry.bill(self, through: Int, from: Int? = none) -> Reply {
  drafted = scenes.draft(@client, through, from)
  issued = scenes.issue(@client, through, from)
  expect drafted.status() == 200 and issued.status() == 201
  expect issued.body == drafted.body and issued.body == @statement(issued.int_at("number")).body
  issued
}

fn Ferry.statement(self, number: Int) -> Reply {
  admin().get("/clients/{@client}/statements/{number}")
}

fn Ferry.listed_totals(self) -> List<Int> {
  list = admin().get("/clients/{@client}/statements")
  List.filled_by(list.int_at("items.size"), at => list.int_at("items.{at}.total_cents"))
}

fn figures_at(reply: Reply, path: Str) -> Text {
  names = ["booked_days", "fee_cents", "credited_days", "credit_cents"]
  "({names.map(name => reply.json_at("{path}.{name}")).join(", ")})"
}

fn lines_of(reply: Reply) -> List<Text> {
  List.filled_by(reply.int_at("lines.size"), at => figures_at(reply, "lines.{at}"))
}

test "a statement has a line for each booking with a day in its period, by id" {
  with_server(() => {
    ferry = scenes.set_up_ferry("Grand Hotel")
    _ = ferry.book(from: -71, pocket: 9)
    _ = ferry.book(from: -100, to: -81, pocket: 8)
    _ = ferry.book(from: -70, pocket: 7)
    free = ferry.book(from: -100, to: -80, pocket: 6)
    _ = ferry.fill(free, -100)
    expect scenes.set_fee(free.booking, from: -90, cents: 0).status() == 204
    _ = scenes.set_up_ferry().book()

    label = `"title":"Timetable","location":"Grand Hotel"`
    expect ferry.bill(through: -71, from: -80).body
      == [
        `{"client_id":1,"number":1,"issued_on":"2027-03-01","from":"2026-12-11",`,
        `"through":"2026-12-20","total_cents":0,"lines":[{"booking_id":1,`,
        label,
        `,"pocket":9,"booked_days":1,"fee_cents":30,"credited_days":1,"credit_cents":30},`,
        `{"booking_id":4,`,
        label,
        `,"pocket":6,"booked_days":1,"fee_cents":0,"credited_days":0,"credit_cents":0}]}`,
      ].join("")
  })
}

test "statements are listed oldest first, in pages and without their lines" {
  with_server(() => {
    (ferry, _) = fill_hotel()
    expect scenes.draft(ferry.client, through: -71, from: -100).status() == 200
    expect ferry.listed_totals().is_empty()
    _ = ferry.bill(through: -71, from: -100)
    for through in [-70, -68] { _ = ferry.bill(through) }
    expect ferry.listed_totals() == [900, 30, 60]

    first = admin().get("/clients/1/statements?limit=2")
    expect first.int_at("items.size") == 2
    expect admin().get("/clients/1/statements?after={first.text_at("next")}").json_at("items")
      == `[{"client_id":1,"number":3,"issued_on":"2027-03-01","from":"2026-12-22","through":"2026-12-23","total_cents":60}]`
  })
}

test "statements follow each other with no gap or overlap, and a draft is refused as one is" {
  with_server(() => {
    (ferry, _) = book_hotel()
    for (from, through) in [(none, -71), (some(-70), -71), (some(-100), 0)] {
      refused = scenes.issue(ferry.client, through, from)
      expect refused.status() == 400
      expect scenes.draft(ferry.client, through, from).body == refused.body
    }

    replies = simulate(only: [], () => {
      tasks.map_index(2, _ => scenes.issue(ferry.client, through: -71, from: -100))
    }).sorted_by(reply => reply.status())

    expect replies.map(reply => reply.status()) == [201, 409]
    expect replies[1].text_at("code") == "out_of_sequence"
    for (from, through) in [(none, -71), (some(-69), -41), (some(-71), -41)] {
      for reply in [
        scenes.issue(ferry.client, through, from),
        scenes.draft(ferry.client, through, from),
      ] {
        expect reply.status() == 409 and reply.text_at("code") == "out_of_sequence"
      }
    }

    expect scenes.issue(ferry.client, through: -71, from: -70).status() == 400
    expect ferry.bill(through: -1, from: -70).int_at("number") == 2
    expect ferry.statement(3).status() == 404
    expect scenes.issue(ferry.client + 1, through: -71, from: -100).status() == 404
    expect scenes.draft(ferry.client + 1, through: -71).status() == 404
  })
}

test "an advertiser reads their own statements, and only a manager issues or drafts one" {
  with_server(() => {
    (ferry, _) = fill_hotel()
    (other, _) = book_hotel()
    issued = ferry.bill(through: -71, from: -100)
    expect other.bill(through: -71, from: -100).int_at("number") == 1

    (own, rival) = (add_advertiser("fay", ferry.client), add_advertiser("rex", other.client))
    employees = [add_employee("wes", "route_worker"), add_employee("wanda", "warehouse")]
    expect own.get("/clients/1/statements").int_at("items.size") == 1
    expect own.get("/clients/1/statements/1").body == issued.body
    for path in ["/clients/1/statements", "/clients/1/statements/1"] {
      expect rival.get(path).status() == 404
      for employee in employees { expect employee.get(path).status() == 403 }
    }

    for caller in [own, rival, employees[0], employees[1]] {
      expect caller.get("/clients/1/draft-statement?through=2027-02-01").status() == 403
      expect caller.post("/clients/1/statements", `{"through":"2027-02-01"}`).status() == 403
    }
  })
}

test "a statement that's sent again under its key is issued once, whatever failed" {
  with_server(() => {
    (ferry, _) = fill_hotel()
    manager = admin().with_header("idempotency-key", "first")
    body = `{"from":"2027-01-01","through":"2027-01-31"}`
    _ = simulate(() => manager.post("/clients/1/statements", body))
    again = manager.post("/clients/1/statements", body)
    expect again.status() == 201 and again.body == ferry.statement(1).body
    expect lines_of(again) == ["(31, 930, 0, 0)"] and ferry.listed_totals() == [930]
  })
}
