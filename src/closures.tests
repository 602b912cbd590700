// Every test of what a closure does is here, apart from those on old rows in upgrades.tests.
import keys
import random
import sim
import tasks
import server/scenarios { Reply }
import ./bills { bill_two_clients, expect_stated, lines_of }
import ./scenes {
  Ferry, add_advertiser, add_employee, admin, book_hotel, close_rack, closure_body, fill_hotel,
  in_days, packed, with_server,
}

with scenarios, Keys, KeyChecks = scenes.test_keys()

// ## The routes

test "a closure needs both of its days, in order, and a rack" {
  with_server(() => {
    path = "/racks/{scenes.set_up_ferry().rack}/closures"
    expect admin().post(path, closure_body(from: -5, through: -6)).status() == 400
    for body in [
      json.object().put("from", in_days(-5)).finish(),
      json.object().put("through", in_days(-5)).finish(),
      json.object().put("from", "1999-12-31").put("through", in_days(-5)).finish(),
    ] {
      expect admin().post(path, body).status() == 400
    }

    expect admin().get(path).json_at("items") == "[]"
    expect admin().post("/racks/9/closures", closure_body(from: -5, through: -5)).status() == 404
    expect admin().get("/racks/9/closures").status() == 404
  })
}

// The items of a list that has just this closure.
fn listing_of(id: Int, from: Int, through: Int) -> Text {
  "[\{\"id\":{id},\"from\":\"{in_days(from)}\",\"through\":\"{in_days(through)}\"}]"
}

test "employees and the rack's advertisers list a closure, and only a manager adds or deletes one" {
  with_server(() => {
    (ferry, other) = (scenes.set_up_ferry(), scenes.set_up_ferry())
    _ = (ferry.book(), other.book())
    (path, body) = ("/racks/{ferry.rack}/closures", closure_body(from: -5, through: -5))
    id = scenes.add(admin(), path, body)
    for caller in [
      add_employee("wes", "route_worker"),
      add_employee("wanda", "warehouse"),
      add_advertiser("fay", ferry.client),
    ] {
      expect caller.get(path).json_at("items") == listing_of(id: 1, from: -5, through: -5)
      expect caller.post(path, body).status() == 403
      expect caller.delete("/closures/{id}").status() == 403
    }

    rival = add_advertiser("rex", other.client)
    expect rival.get(path).status() == 404
    _ = scenes.Ferry { ..other, rack: ferry.rack }.book(from: -100, to: -99, pocket: 2)
    expect rival.get(path).int_at("items.size") == 1

    expect admin().delete("/closures/{id}").status() == 204
    expect admin().delete("/closures/{id}").status() == 404
    expect admin().get(path).json_at("items") == "[]"
  })
}

test "a rack's closures may overlap, and are listed by id in pages" {
  with_server(() => {
    (ferry, other) = (scenes.set_up_ferry(), scenes.set_up_ferry())
    _ = close_rack(other.rack, from: 0, through: 0)
    for from in [5, -5, 5] { _ = close_rack(ferry.rack, from, through: 9) }

    path = "/racks/{ferry.rack}/closures"
    first = admin().get("{path}?limit=2")
    expect [0, 1].map(at => first.int_at("items.{at}.id")) == [2, 3]
    expect admin().get("{path}?after={first.text_at("next")}").json_at("items")
      == listing_of(id: 4, from: 5, through: 9)
  })
}

// ## Estimates

fn bundles_for(day: Int) -> Int {
  admin().get("/packing-lists?day={in_days(day)}").int_at("routes.0.items.0.bundles")
}

fn Ferry.expect_outlook(self, rate: Str, need: Int, bundles: Int, reprint_in: Int) {
  expect @pocket("copies_per_day") == rate and @pocket("copies_needed") == "{need}"
  expect bundles_for(0) == bundles
  expect @report().text_at("brochures.0.stock.reprint_on") == "{in_days(reprint_in)}"
}

test "a closure doesn't drag the rate down, until it's deleted" {
  with_server(() => {
    (ferry, spot) = fill_hotel()
    _ = spot.fill(-90, found: 50)
    closure = close_rack(ferry.rack, from: -90, through: -31)
    expect spot.find(-30, found: 100).status() == 201
    ferry.expect_outlook("5.00", need: 100, bundles: 4, reprint_in: 330)

    scenes.delete_closure(closure)
    ferry.expect_outlook("0.71", need: 22, bundles: 1, reprint_in: 2536)
  })
}

test "a pocket whose only gap was closed has no rate" {
  with_server(() => {
    (ferry, spot) = fill_hotel(copies: 200)
    _ = close_rack(ferry.rack, from: -100, through: -31)
    expect spot.find(-30, found: 100).status() == 201
    expect not admin().get("/racks/{ferry.rack}/pockets").contains("copies_per_day")
    expect bundles_for(0) == 4
    expect ferry.report().text_at("brochures.0.stock.forecast") == "unknown"
  })
}

test "a visit on a closed day counts what was taken, and the need waits for open days" {
  with_server(() => {
    (ferry, spot) = fill_hotel()
    _ = close_rack(ferry.rack, from: -90, through: 0)
    expect spot.find(-85, found: 70).int_at("pockets.0.taken") == 30
    expect ferry.pocket("copies_per_day") == "3.00" and ferry.pocket("copies_needed") == "30"
    expect ferry.totals() == [30, 0, 0, 0]
    expect [7, 8].map(day => bundles_for(day)) == [2, 3]
  })
}

test "a pocket with no rate is expected to be empty once an open day has passed" {
  with_server(() => {
    (ferry, spot) = fill_hotel()
    _ = close_rack(ferry.rack, from: -100, through: 4)
    expect spot.find(-30, found: 80).int_at("pockets.0.taken") == 20
    expect ferry.pocket("copies_needed") == "20"
    expect [5, 6].map(day => bundles_for(day)) == [1, 4]
  })
}

fn empty_days_of(visit_id: Int) -> Int {
  admin().get("/visits/{visit_id}").int_at("pockets.0.empty_days")
}

test "a closure doesn't inflate the credit" {
  with_server(() => {
    (ferry, spot) = fill_hotel()
    _ = spot.fill(-90, found: 50)
    closure = close_rack(ferry.rack, from: -90, through: -22)
    visit = spot.find(0, found: 0)
    expect ferry.totals() == [150, 1, 1, 30]
    expect visit.int_at("pockets.0.taken") == 100 and visit.int_at("pockets.0.empty_days") == 1
    expect empty_days_of(visit.int_at("id")) == 1

    scenes.delete_closure(closure)
    expect ferry.totals() == [150, 70, 70, 2100] and empty_days_of(visit.int_at("id")) == 70
  })
}

test "a gap with no open day is still the next gap's previous gap" {
  with_server(() => {
    (found, empty_days, rate) = each((100, 0, "14.19"), (0, 2, "15.68"))
    (ferry, spot) = fill_hotel()
    _ = (spot.fill(-93, found: 2), spot.fill(-86))
    _ = close_rack(ferry.rack, from: -86, through: -80)
    reopened = spot.visit(-79, [spot.line(found, added: 100 - found)])
    expect reopened.int_at("pockets.0.taken") == 100 - found
    expect reopened.int_at("pockets.0.empty_days") == 0
    expect spot.fill(-72) == empty_days and ferry.pocket("copies_per_day") == rate

    // This closure reaches no gap, so estimating them all again changes nothing.
    _ = close_rack(ferry.rack, from: 10, through: 10)
    expect empty_days_of(5) == empty_days and ferry.pocket("copies_per_day") == rate
  })
}

test "when a pocket changes hands in a closure, each client has their own open, booked days" {
  with_server(() => {
    ferry = scenes.set_up_ferry()
    rival = ferry.add_rival()
    (leaving, arriving) = (ferry.book(to: -51), rival.book(from: -50))
    _ = leaving.fill(-100)
    _ = close_rack(ferry.rack, from: -60, through: -41)
    counts = [leaving.count([leaving.line(0)]), arriving.count([arriving.line(0, added: 100)])]
    visit = scenes.visit_rack(ferry.rack, -30, counts)
    expect [0, 1].map(at => visit.int_at("pockets.{at}.empty_days")) == [25, 10]
    expect ferry.totals() == [100, 15, 15, 450] and rival.totals() == [0, 10, 10, 300]
  })
}

test "a visit that's undone after a closure leaves no trace in the next one's estimate" {
  with_server(() => {
    (ferry, spot) = fill_hotel()
    _ = spot.fill(-90, found: 50)
    expect spot.fill(-40) == 30
    closure = close_rack(ferry.rack, from: -80, through: -61)
    expect admin().delete("/visits/3").status() == 204
    expect spot.fill(-45) == 5

    scenes.delete_closure(closure)
    expect ferry.report().int_at("total.credit_cents") == 750
  })
}

test "the reprint date allows for closures since the last count, whatever the report's period" {
  with_server(() => {
    (ferry, spot) = fill_hotel()
    _ = spot.fill(-90, found: 50)
    _ = close_rack(ferry.rack, from: -90, through: -6)
    for report in [ferry.report(), ferry.report(scenes.period(to: -95))] {
      expect report.int_at("brochures.0.stock.in_stock") == 1850
      expect report.text_at("brochures.0.stock.runs_out_on") == "{in_days(366)}"
      expect report.text_at("brochures.0.stock.reprint_on") == "{in_days(345)}"
    }
  })
}

// What a client sees of their one pocket, and what they owe through yesterday.
fn Ferry.outcome(self) -> (List<Int>, List<Text>, Int) {
  shown = [
    @pocket("copies_per_day"),
    @pocket("copies_needed"),
    @report().json_at("brochures.0.stock"),
  ]
  (@totals(), copy shown, scenes.draft(@client, through: -1, from: -100).int_at("total_cents"))
}

data Shut { from: Int, through: Int }

fn draw_closure(edit rng: random.Rng) -> Shut {
  from = rng.below(100) - 95
  Shut { from, through: from + rng.below(20) }
}

fn open_days_since(day: Int, closures: [Shut]) -> Int {
  List.filled_by(-day, at => day + at).count(each => {
    not closures.any(closed => closed.from <= each <= closed.through)
  })
}

// Three pockets get the same counts. One rack's closures are recorded first. Another's are recorded
// among the visits or after them, beside one that's deleted. The third rack is never closed, and
// has its visits on a calendar from which the closed days have been cut out.
test "closed days are as if they never happened, whenever they're recorded" (seed: sim.Seed) {
  set_time_limit(120s)
  with_server(() => {
    var rng = random.new(seed)
    closures = List.filled_by(3, _ => draw_closure(edit rng))
    (early, late, twin) = (scenes.set_up_ferry(), scenes.set_up_ferry(), scenes.set_up_ferry())
    spots = [early.book(), late.book(), twin.book(from: -open_days_since(-100, closures))]
    for ferry in [early, late, twin] { scenes.receive(ferry.edition, -100, 10_000) }
    for closed in closures { _ = close_rack(early.rack, closed.from, closed.through) }
    slip = draw_closure(edit rng)
    mistake = close_rack(late.rack, slip.from, slip.through)

    var day = -100, last_twin_day = -101, unrecorded = copy closures
    while day <= 0 {
      // The twin can't be counted twice in a day.
      twin_day = -open_days_since(day, closures)
      if twin_day > last_twin_day {
        found = if day == -100 or rng.below(3) > 0 { 0 } else { rng.below(100) }
        expect spots[0].fill(day, found) == spots[2].fill(twin_day, found)
        _ = spots[1].fill(day, found)
        last_twin_day = twin_day
      }

      if rng.below(5) == 0 and unrecorded.pop() is some(closed) {
        _ = close_rack(late.rack, closed.from, closed.through)
      }

      day += 1 + rng.below(16)
    }

    for closed in unrecorded { _ = close_rack(late.rack, closed.from, closed.through) }
    scenes.delete_closure(mistake)
    expect early.outcome() == twin.outcome()
    expect late.outcome() == twin.outcome()
  })
}

test "a visit that races with closures ends up with the estimate for those that remain" {
  with_server(() => {
    (ferry, spot) = fill_hotel()
    _ = spot.fill(-90, found: 50)
    mistake = close_rack(ferry.rack, from: -95, through: -10)
    statuses = simulate(only: [], () => tasks.map_index(3, i => match i {
      0 => spot.find(0, found: 0).status()
      1 => admin().post("/racks/{ferry.rack}/closures", closure_body(-90, -22)).status()
      else => admin().delete("/closures/{mistake}").status()
    }))

    expect statuses == [201, 201, 204] and ferry.totals() == [150, 1, 1, 30]
  })
}

// ## Packing lists

test "a rack that's closed on the round's day adds no bundles and no shortage" {
  with_server(() => {
    hotel = scenes.set_up_ferry()
    station = hotel.at_station()
    for ferry in [hotel, station] { _ = ferry.book().fill(-100) }
    _ = close_rack(hotel.rack, from: 3, through: 7)
    for (day, list) in [
      (2, "8 Winter = 200"),
      (3, "4 Winter = 100"),
      (7, "4 Winter = 100"),
      (8, "8 Winter = 200"),
    ] {
      expect packed(day) == [list]
    }

    expect admin().post("/editions/{hotel.edition}/write-offs", `{"copies":1700}`).status() == 204
    expect packed(day: 7) == ["4 Winter = 100"]
    expect packed(day: 8) == ["4 Winter = 100, 100 short"]
  })
}

test "a route whose racks are all closed has an empty list, and leaves the stock to the others" {
  with_server(() => {
    (_, hotel, _) = scenes.measure_two_racks(copies: 270 + 60)
    closure = close_rack(hotel.rack, from: 0, through: 0)
    expect packed() == ["", "2 Winter = 50"]
    scenes.delete_closure(closure)
    expect packed() == ["1 Winter = 25", "1 Winter = 25, 15 short"]
  })
}

// ## Statements

test "a closed day isn't charged, for any booking in that rack and none in another" {
  with_server(() => {
    (ferry, _) = fill_hotel()
    _ = ferry.at_station().book().fill(-100)
    _ = close_rack(ferry.rack, from: -90, through: -81)
    other = ferry.add_rival()
    spot = other.book(pocket: 2)
    expect scenes.set_fee(spot.booking, from: -100, cents: 50).status() == 204
    _ = spot.fill(-100)

    lines: List<Text> = ["(20, 600, 0, 0)", "(30, 900, 0, 0)"]
    expect_stated(ferry.bill(through: -71, from: -100), lines, [], total: 1500)
    expect_stated(other.bill(through: -71, from: -100), ["(20, 1000, 0, 0)"], [], total: 1000)
  })
}

test "a day stays closed while any closure covers it" {
  with_server(() => {
    (ferry, spot) = fill_hotel()
    first = close_rack(ferry.rack, from: -90, through: -81)
    second = close_rack(ferry.rack, from: -85, through: -76)
    expect scenes.set_fee(spot.booking, from: -78, cents: 40).status() == 204
    expect lines_of(scenes.draft(ferry.client, through: -71, from: -100)) == ["(15, 500, 0, 0)"]

    scenes.delete_closure(first)
    expect lines_of(scenes.draft(ferry.client, through: -71, from: -100)) == ["(20, 650, 0, 0)"]
    listed = admin().get("/racks/{ferry.rack}/closures")
    expect listed.int_at("items.size") == 1 and listed.int_at("items.0.id") == second
  })
}

test "a closed day is neither charged, empty nor credited, however many closures cover it" {
  with_server(() => {
    (ferry, _) = book_hotel()
    for (from, through) in [(-86, -84), (-78, 400), (-109, -95), (-88, -85), (-88, -85)] {
      _ = close_rack(ferry.rack, from, through)
    }

    expect_stated(ferry.bill(through: -76, from: -95), ["(11, 330, 11, 330)"], [], total: 0)
    expect ferry.totals() == [0, 11, 11, 330]
  })
}

test "a closure that's added or deleted for billed days is corrected" {
  with_server(() => {
    (ferry, _) = fill_hotel()
    first = ferry.bill(through: -71, from: -100)
    expect first.int_at("total_cents") == 900
    closure = close_rack(ferry.rack, from: -75, through: -61)
    second = ferry.bill(through: -41)
    expect_stated(second, ["(20, 600, 0, 0)"], ["1 by (-5, -150, 0, 0)"], total: 450)

    scenes.delete_closure(closure)
    corrections: List<Text> = ["1 by (5, 150, 0, 0)", "2 by (10, 300, 0, 0)"]
    expect_stated(ferry.bill(through: -31), ["(10, 300, 0, 0)"], corrections, total: 750)
    expect ferry.statement(1).body == first.body and ferry.statement(2).body == second.body
  })
}

test "a booking whose days are all closed has no line, so month end skips its client" {
  with_server(() => {
    (ferry, _) = fill_hotel()
    _ = ferry.bill(through: -71, from: -100)
    _ = close_rack(ferry.rack, from: -70, through: -41)
    expect_stated(scenes.draft(ferry.client, through: -41), [], [], total: 0)
    expect scenes.close_month(-41).json_at("issued") == "[]"

    expect scenes.close_month(-40).json_at("issued")
      == `[{"client_id":1,"number":2,"total_cents":30}]`
    expect ferry.statement(2).text_at("from") == "{in_days(-70)}"
    expect_stated(ferry.statement(2), ["(1, 30, 0, 0)"], [], total: 30)
  })
}

test "a closure changes the estimate for a later gap, and the next statement corrects that" {
  with_server(() => {
    (ferry, spot) = fill_hotel()
    _ = spot.fill(-90, found: 50)
    spot.record(-40, [spot.line(found: 100, thrown_away: 50)])
    expect spot.fill(-10) == 7
    expect_stated(ferry.bill(through: -10, from: -100), ["(91, 2730, 7, 210)"], [], total: 2520)

    closure = close_rack(ferry.rack, from: -90, through: -41)
    expect admin().get("/visits/4").int_at("pockets.0.empty_days") == 20
    lines: List<Text> = ["(1, 30, 0, 0)"]
    expect_stated(ferry.bill(through: -9), lines, ["1 by (-50, -1500, 13, 390)"], total: -1860)

    scenes.delete_closure(closure)
    expect_stated(ferry.bill(through: -8), lines, ["1 by (50, 1500, -13, -390)"], total: 1920)
  })
}

test "an empty day earns no credit while it's closed, in a statement or a report" {
  with_server(() => {
    (ferry, _) = book_hotel()
    period = scenes.period(from: -100, to: -71)
    part = close_rack(ferry.rack, from: -90, through: -81)
    expect_stated(ferry.bill(through: -71, from: -100), ["(20, 600, 20, 600)"], [], total: 0)
    expect ferry.totals(period) == [0, 20, 20, 600]
    own = add_advertiser("fay", ferry.client).get("/clients/{ferry.client}/report{period}")
    expect own.body == ferry.report(period).body

    body = `{"from":"2000-01-01","through":"9999-12-31"}`
    always = scenes.add(admin(), "/racks/{ferry.rack}/closures", body)
    expect_stated(ferry.bill(through: -61), [], ["1 by (-20, -600, -20, -600)"], total: 0)
    expect ferry.totals() == [0, 0, 0, 0]

    for closure in [part, always] { scenes.delete_closure(closure) }
    corrections: List<Text> = ["1 by (30, 900, 30, 900)", "2 by (10, 300, 10, 300)"]
    expect_stated(ferry.bill(through: -60), ["(1, 30, 1, 30)"], corrections, total: 0)
    expect ferry.totals() == [0, 100, 100, 3000]
  })
}

test "month end corrects for a closure in one client's periods that's before another's first" {
  with_server(() => {
    (ferry, _) = fill_hotel()
    rival = ferry.add_rival()
    _ = rival.book(pocket: 2).fill(-100)
    _ = (ferry.bill(through: -71, from: -100), rival.bill(through: -51, from: -60))
    _ = close_rack(ferry.rack, from: -80, through: -76)
    month = scenes.close_month(-41)
    expect [0, 1].map(at => month.int_at("issued.{at}.total_cents")) == [750, 300]
  })
}

test "when month end races with closures that come and go, the next statement catches up" {
  with_server(() => {
    ferries = bill_two_clients()
    closure = close_rack(ferries[1].rack, from: -75, through: -61)
    replies = simulate(only: [], () => tasks.map_index(3, i => match i {
      0 => scenes.close_month(-41)
      1 => admin().post("/racks/{ferries[0].rack}/closures", closure_body(-75, -61))
      else => admin().delete("/closures/{closure}")
    }))

    expect replies.map(reply => reply.status()) == [200, 201, 204]
    expect scenes.close_month(-40).int_at("issued.size") == 2
    expect ferries.map(ferry => ferry.listed_totals().sum()) == [46 * 30, 61 * 30]
  })
}
