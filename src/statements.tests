// bills.tests says how a statement's figures are written.
import keys
import tasks
import server/scenarios { Reply }
import server/test_db
import ./bills { bill_two_clients, expect_stated, lines_of }
import ./scenes {
  Ferry, add_advertiser, add_employee, admin, book_hotel, fill_hotel, in_days, with_server,
}

with scenarios, Keys, KeyChecks = scenes.test_keys()

fn Ferry.rename_rack(self, location: Str) {
  body = json.object().put("route_id", @route).put("location", location).finish()
  expect admin().put("/racks/{@rack}", body).status() == 204
}

// The dates in the JSON of a statement that was issued today.
fn dates_of(from: Int, through: Int) -> Text {
  "\"issued_on\":\"{in_days(0)}\",\"from\":\"{in_days(from)}\",\"through\":\"{in_days(through)}\""
}

test "a statement has a line for each booking with a day in its period, by id" {
  with_server(() => {
    ferry = scenes.set_up_ferry()
    _ = ferry.book(from: -71, pocket: 9)
    _ = ferry.book(from: -100, to: -81, pocket: 8)
    _ = ferry.book(from: -70, pocket: 7)
    free = ferry.book(from: -100, to: -80, pocket: 6)
    _ = free.fill(-100)
    expect scenes.set_fee(free.booking, from: -90, cents: 0).status() == 204
    _ = scenes.set_up_ferry().book()

    label = `"title":"Timetable","location":"Grand Hotel"`
    expect ferry.bill(through: -71, from: -80).body
      == [
        `{"client_id":1,"number":1,`,
        dates_of(from: -80, through: -71),
        `,"total_cents":0,"lines":[{"booking_id":1,`,
        label,
        `,"pocket":9,"booked_days":1,"fee_cents":30,"credited_days":1,"credit_cents":30},`,
        `{"booking_id":4,`,
        label,
        `,"pocket":6,"booked_days":1,"fee_cents":0,"credited_days":0,"credit_cents":0}],`,
        `"corrections":[]}`,
      ].join("")
  })
}

test "statements are listed oldest first, in pages and without their lines" {
  with_server(() => {
    (ferry, _) = fill_hotel()
    expect scenes.draft(ferry.client, through: -71, from: -100).status() == 200
    expect ferry.listed_totals().is_empty()
    _ = ferry.bill(through: -71, from: -100)
    for through in [-70, -68] { _ = ferry.bill(through) }
    expect ferry.listed_totals() == [900, 30, 60]

    first = admin().get("/clients/1/statements?limit=2")
    expect first.int_at("items.size") == 2
    expect admin().get("/clients/1/statements?after={first.text_at("next")}").json_at("items")
      == [
        `[{"client_id":1,"number":3,`,
        dates_of(from: -69, through: -68),
        `,"total_cents":60}]`,
      ].join("")
  })
}

test "statements follow each other with no gap or overlap, and a draft is refused as one is" {
  with_server(() => {
    (ferry, _) = book_hotel()
    for (from, through) in [(none, -71), (some(-70), -71), (some(-100), 0)] {
      refused = scenes.issue(ferry.client, through, from)
      expect refused.status() == 400
      expect scenes.draft(ferry.client, through, from).body == refused.body
    }

    replies = simulate(only: [], () => {
      tasks.map_index(2, _ => scenes.issue(ferry.client, through: -71, from: -100))
    }).sorted_by(reply => reply.status())

    expect replies.map(reply => reply.status()) == [201, 409]
    expect replies[1].text_at("code") == "out_of_sequence"
    for (from, through) in [(none, -71), (some(-69), -41), (some(-71), -41)] {
      for reply in [
        scenes.issue(ferry.client, through, from),
        scenes.draft(ferry.client, through, from),
      ] {
        expect reply.status() == 409 and reply.text_at("code") == "out_of_sequence"
      }
    }

    expect scenes.issue(ferry.client, through: -71, from: -70).status() == 400
    expect ferry.bill(through: -1, from: -70).int_at("number") == 2
    expect ferry.statement(3).status() == 404
    expect scenes.issue(ferry.client + 1, through: -71, from: -100).status() == 404
    expect scenes.draft(ferry.client + 1, through: -71).status() == 404
  })
}

test "an advertiser reads their own statements, and only a manager issues or drafts one" {
  with_server(() => {
    (ferry, _) = fill_hotel()
    (other, _) = book_hotel()
    issued = ferry.bill(through: -71, from: -100)
    expect other.bill(through: -71, from: -100).int_at("number") == 1

    (own, rival) = (add_advertiser("fay", ferry.client), add_advertiser("rex", other.client))
    employees = [add_employee("wes", "route_worker"), add_employee("wanda", "warehouse")]
    expect own.get("/clients/1/statements").int_at("items.size") == 1
    expect own.get("/clients/1/statements/1").body == issued.body
    for path in ["/clients/1/statements", "/clients/1/statements/1"] {
      expect rival.get(path).status() == 404
      for employee in employees { expect employee.get(path).status() == 403 }
    }

    for caller in [own, rival, employees[0], employees[1]] {
      expect caller.get("/clients/1/draft-statement?through={in_days(-28)}").status() == 403
      expect caller.post("/clients/1/statements", scenes.statement_body(through: -28)).status()
        == 403
      expect caller.post("/statements", scenes.statement_body(through: -28)).status() == 403
    }
  })
}

test "a statement that's sent again under its key is issued once, whatever failed" {
  with_server(() => {
    (ferry, _) = fill_hotel()
    manager = admin().with_header("idempotency-key", "first")
    body = scenes.statement_body(through: -70, from: -100)
    _ = simulate(() => manager.post("/clients/1/statements", body))
    again = manager.post("/clients/1/statements", body)
    expect again.status() == 201 and again.body == ferry.statement(1).body
    expect lines_of(again) == ["(31, 930, 0, 0)"] and ferry.listed_totals() == [930]
  })
}

test "late and undone visits and a changed fee are corrected, and earlier statements stay" {
  with_server(() => {
    (ferry, spot) = fill_hotel()
    spot.record(-90, [spot.line(found: 50)])
    expect_stated(scenes.draft(1, through: -71, from: -100), ["(30, 900, 0, 0)"], [], total: 900)
    expect ferry.listed_totals().is_empty()
    first = ferry.bill(through: -71, from: -100)
    expect_stated(first, ["(30, 900, 0, 0)"], [], total: 900)
    expect first.int_at("number") == 1 and first.text_at("issued_on") == "{in_days(0)}"

    _ = spot.fill(-60)
    second = ferry.bill(through: -41)
    expect second.text_at("from") == "{in_days(-70)}"
    expect_stated(second, ["(30, 900, 10, 300)"], ["1 by (0, 0, 10, 300)"], total: 300)
    expect ferry.statement(1).body == first.body

    expect admin().delete("/visits/3").status() == 204
    expect scenes.set_fee(spot.booking, from: -75, cents: 40).status() == 204
    ferry.rename_rack("Palace Hotel")
    third = ferry.bill(through: -31)
    corrections: List<Text> = ["1 by (0, 50, -10, -300)", "2 by (0, 300, -10, -300)"]
    expect_stated(third, ["(10, 400, 0, 0)"], corrections, total: 1350)
    for path in ["lines.0", "corrections.0", "corrections.1"] {
      expect third.text_at("{path}.location") == "Palace Hotel"
    }

    for number, issued in [first, second] {
      expect issued.text_at("lines.0.location") == "Grand Hotel"
      expect ferry.statement(number + 1).body == issued.body
    }

    expect_stated(ferry.bill(through: -30), ["(1, 40, 0, 0)"], [], total: 40)
    expect ferry.listed_totals() == [900, 300, 1350, 40]
  })
}

test "a late withdrawal takes back credit, but none from before the first statement" {
  with_server(() => {
    (ferry, _) = book_hotel()
    expect_stated(ferry.bill(through: -61, from: -80), ["(20, 600, 20, 600)"], [], total: 0)
    scenes.withdraw(ferry.edition, -90)
    second = ferry.bill(through: -51)
    expect_stated(second, ["(10, 300, 0, 0)"], ["1 by (0, 0, -20, -600)"], total: 900)
  })
}

test "a mistaken withdrawal can be taken back, and the credits come back with it" {
  with_server(() => {
    (ferry, _) = book_hotel()
    scenes.withdraw(ferry.edition, -3700)
    expect ferry.bill(through: -71, from: -100).int_at("total_cents") == 900

    (path, keeper) = ("/editions/{ferry.edition}/withdrawal", add_employee("wanda", "warehouse"))
    expect keeper.delete("/editions/9/withdrawal").status() == 404
    for caller in [add_employee("wes", "route_worker"), add_advertiser("fay", ferry.client)] {
      expect caller.delete(path).status() == 403
    }

    expect keeper.delete(path).status() == 204 and keeper.delete(path).status() == 404
    expect ferry.totals() == [0, 100, 100, 3000]
    expect admin().get("/packing-lists").int_at("routes.0.items.0.bundles") == 4
    second = ferry.bill(through: -70)
    expect_stated(second, ["(1, 30, 1, 30)"], ["1 by (0, 0, 30, 900)"], total: -900)

    scenes.withdraw(ferry.edition, -10)
    expect ferry.totals() == [0, 100, 90, 2700]
  })
}

test "days that are no longer booked are refunded, and an empty statement can be issued" {
  with_server(() => {
    (ferry, spot) = fill_hotel()
    expect ferry.bill(through: -71, from: -100).int_at("total_cents") == 900
    expect scenes.move_end(spot.booking, -81).status() == 204
    expect_stated(ferry.bill(through: -41), [], ["1 by (-10, -300, 0, 0)"], total: -300)
    expect_stated(ferry.bill(through: -40), [], [], total: 0)
  })
}

test "a deleted booking is refunded, and one that's made late is billed" {
  with_server(() => {
    (ferry, spot) = book_hotel(copies: 0)
    expect_stated(ferry.bill(through: -71, from: -100), ["(30, 900, 0, 0)"], [], total: 900)
    expect admin().delete("/bookings/{spot.booking}").status() == 204
    ferry.rename_rack("Palace Hotel")
    new = ferry.book(from: -80, fee: 50).booking

    second = ferry.bill(through: -61)
    corrections: List<Text> = ["1 by (-30, -900, 0, 0)", "1 by (10, 500, 0, 0)"]
    expect_stated(second, ["(10, 500, 0, 0)"], corrections, total: 100)
    for (path, booking, location) in [
      ("lines.0", new, "Palace Hotel"),
      ("corrections.0", spot.booking, "Grand Hotel"),
      ("corrections.1", new, "Palace Hotel"),
    ] {
      expect second.int_at("{path}.booking_id") == booking
      expect second.text_at("{path}.location") == location
    }

    expect_stated(ferry.bill(through: -60), ["(1, 50, 0, 0)"], [], total: 50)
  })
}

test "a deleted booking keeps the location of its latest correction, for every period" {
  with_server(() => {
    (ferry, spot) = book_hotel(copies: 0)
    _ = ferry.bill(through: -91, from: -100)
    _ = ferry.bill(through: -81)
    expect scenes.move_end(spot.booking, -81).status() == 204
    for (from, cents) in [(-100, 20), (-90, 30)] { _ = scenes.set_fee(spot.booking, from, cents) }
    ferry.rename_rack("Palace Hotel")
    expect_stated(ferry.bill(through: -80), [], ["1 by (0, -100, 0, 0)"], total: -100)

    ferry.rename_rack("Ritz")
    expect_stated(ferry.bill(through: -79), [], [], total: 0)
    expect admin().delete("/bookings/{spot.booking}").status() == 204
    refund = ferry.bill(through: -78)
    expect_stated(refund, [], ["1 by (-10, -200, 0, 0)", "2 by (-10, -300, 0, 0)"], total: -500)
    for at in 0..2 {
      expect refund.text_at("corrections.{at}.location") == "Palace Hotel"
    }
  })
}

// ## Month end

test "month end issues each next statement that has something on it" {
  with_server(() => {
    ((a, _), (b, b_spot), _) = (fill_hotel(), fill_hotel(), fill_hotel())
    _ = scenes.add_client("D")
    expect scenes.move_end(b_spot.booking, -71).status() == 204
    for ferry in [a, b] { _ = ferry.bill(through: -71, from: -100) }

    drafted = scenes.draft(a.client, through: -41)
    closed = scenes.close_month(-41)
    expect closed.status() == 200
    expect closed.body
      == `{"issued":[{"client_id":1,"number":2,"total_cents":900}],"needs_first":[3]}`
    expect a.statement(2).body == drafted.body
    expect scenes.close_month(-41).body == `{"issued":[],"needs_first":[3]}`

    expect scenes.set_fee(b_spot.booking, from: -80, cents: 20).status() == 204
    expect scenes.close_month(-41).json_at("issued")
      == `[{"client_id":2,"number":2,"total_cents":-100}]`
    expect b.statement(2).text_at("from") == "{in_days(-70)}"
    expect scenes.close_month(0).status() == 400
  })
}

test "month end goes by what a statement has on it and not its total, and by bookings' starts" {
  with_server(() => {
    (credited, _) = book_hotel()
    expect credited.bill(through: -71, from: -100).int_at("total_cents") == 0
    for from in [-40, -41] { _ = scenes.set_up_ferry().book(from) }
    expect scenes.close_month(-41).body
      == `{"issued":[{"client_id":1,"number":2,"total_cents":0}],"needs_first":[3]}`
    expect scenes.close_month(-101).body == `{"issued":[],"needs_first":[]}`
  })
}

// Clients are worked out fifty at a time.
test "month end bills each of many clients once, in order" {
  set_time_limit(120s)
  with_server(() => {
    for _ in 0..51 {
      (ferry, _) = fill_hotel()
      expect scenes.issue(ferry.client, through: -71, from: -100).status() == 201
    }

    month = scenes.close_month(-41)
    expect month.int_at("issued.size") == 51
    for at in 0..51 {
      expect month.int_at("issued.{at}.client_id") == at + 1
      expect month.int_at("issued.{at}.total_cents") == 900
    }
  })
}

test "month end issues all of its statements or none, whatever fails" {
  with_server(() => {
    ferries = bill_two_clients()
    _ = simulate(() => scenes.close_month(-41))
    expect test_db.rows("select client_id from statement where number = 2").size is 0 | 2
    expect scenes.close_month(-41).status() == 200
    for ferry in ferries { expect ferry.listed_totals() == [900, 900] }
  })
}

test "when month ends, a single statement and a new fee race, each day is billed once" {
  with_server(() => {
    ferries = bill_two_clients()
    replies = simulate(only: [], () => tasks.map_index(4, i => match i {
      0 | 1 => scenes.close_month(-41)
      2 => scenes.issue(ferries[1].client, through: -41)
      else => scenes.set_fee(1, from: -100, cents: 40)
    }))

    expect [0, 1, 3].map(at => replies[at].status()) == [200, 200, 204]
    by_month_end = replies[..2].sum(reply => reply.int_at("issued.size"))
    expect (by_month_end, replies[2].status()) is (1, 201) | (2, 409)
    expect scenes.close_month(-40).int_at("issued.size") == 2
    expect ferries[0].listed_totals().sum() == 61 * 40
    expect ferries[1].listed_totals() == [900, 900, 30]
  })
}

test "a statement that's issued while another is being worked out isn't billed again" {
  with_server(() => {
    ferries = bill_two_clients()
    is_month_end = each(false, true)
    replies = simulate(only: [], () => tasks.map_index(2, i => {
      if i == 0 { return scenes.issue(ferries[0].client, through: -61) }
      if is_month_end {
        scenes.close_month(-41)
      } else {
        scenes.issue(ferries[0].client, through: -41)
      }
    }))

    expect replies[1].status() == if is_month_end { 200 } else { 201 }
    expect ferries[0].listed_totals()
      == if replies[0].status() == 201 { [900, 300, 600] } else { [900, 900] }
    if is_month_end {
      expect [0, 1].map(at => replies[1].int_at("issued.{at}.client_id")) == [1, 2]
      expect ferries[1].listed_totals() == [900, 900]
    }
  })
}

// Bookings are worked out a few hundred at a time.
test "a statement of many bookings has each once and in order, and so have its corrections" {
  with_server(() => {
    ferry = scenes.set_up_ferry(copies: 0)
    brochures = [ferry.brochure, scenes.add_brochure(ferry.client, "Fares")]
    for at in 0..260 {
      terms = scenes.Terms { brochure: brochures[at % 2], rack: ferry.rack, pocket: at + 1, to: 0 }
      scenes.save_booking(terms)
    }

    expect ferry.bill(through: -91, from: -100).int_at("total_cents") == 260 * 300
    expect admin().delete("/bookings/1").status() == 204
    _ = scenes.close_rack(ferry.rack, from: -100, through: -100)
    second = json.decode<Listed>(ferry.bill(through: -90).body)
    expect second.lines == List.filled_by(259, at => Fee { booking_id: at + 2, fee_cents: 30 })
    expect second.corrections == List.filled_by(260, at => Fee {
      booking_id: at + 1,
      fee_cents: if at == 0 { -300 } else { -30 },
    })
  })
}

data Fee { booking_id: Int, fee_cents: Int }
data Listed is Json { lines: List<Fee>, corrections: List<Fee> }
