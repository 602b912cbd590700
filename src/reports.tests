import keys
import server/scenarios { kill, start }
import ./rules/pickup { Line }
import ./scenes { Zoo, add_advertiser, add_edition, admin, period, set_up_zoo, with_server }

with scenarios, Keys, KeyChecks = scenes.test_keys()

fn report(query: Str = "") -> Report {
  json.decode<Report>(admin().get("/clients/1/report{query}").body)
}

fn hotel(query: Str = "") -> Figures { report(query).brochures[0].locations[0].figures }

// The hotel's pocket loses five a day, and stands empty from day -80 through -66, which is 15
// days. The station's never runs out. They get 100 copies each.
fn zoo_with_a_gap(copies: Int) -> Zoo {
  zoo = set_up_zoo(copies)
  zoo.station.record(-100, [zoo.line(found: 0, added: 100)])
  zoo.hotel.record(-100, [zoo.line(found: 0, added: 100)])
  zoo.hotel.record(-90, [zoo.line(found: 50)])
  zoo.station.record(-65, [Line { ..zoo.line(found: 70), thrown_away: 8, returned: 12 }])
  zoo
}

fn refill(zoo: Zoo) { zoo.hotel.record(-65, [zoo.line(found: 0, added: 10)]) }

test "an advertiser sees the copies taken at each location, and their credit" {
  with_server(() => {
    zoo = zoo_with_a_gap(copies: 1000)
    expect hotel() == Figures { taken: 50 }
    refill(zoo)

    seen = add_advertiser("zoe", zoo.client).get("/clients/1/report")
    whole = json.decode<Report>(seen.body)
    expect whole.brochures[0].locations == [
      Location {
        rack_id: 1,
        location: "Grand Hotel",
        figures: Figures { taken: 100, empty_days: 15, credited_days: 15, credit_cents: 450 },
      },
      Location {
        rack_id: 2,
        location: "Station",
        figures: Figures { taken: 30, thrown_away: 8, returned: 12 },
      },
    ]
    expect whole.total.taken == 130 and whole.total.credit_cents == 450
  })
}

test "a gap that spans two periods is split between them" {
  with_server(() => {
    refill(zoo_with_a_gap(copies: 1000))
    (first, second) = (hotel(period(to: -70)), hotel(period(from: -69, to: -1)))
    expect first.credited_days == 11 and second.credited_days == 4
    expect total([first, second]) == hotel()
    expect hotel(period(to: -81)).empty_days == 0 and hotel(period(to: -80)).empty_days == 1
    expect hotel(period(from: -66)).empty_days == 1 and hotel(period(from: -65)).empty_days == 0
    expect hotel("?from=2000-01-01&to=9999-12-31") == hotel()
    expect report(period(to: -101)).brochures[0].locations.is_empty()
    expect admin().get("/clients/1/report{period(from: -68, to: -69)}").status() == 400
  })
}

test "there's no credit until a whole bundle of that brochure arrives" {
  with_server(() => {
    zoo = zoo_with_a_gap(copies: 200 + 12)
    refill(zoo)
    scenes.receive(add_edition(scenes.add_brochure(zoo.client, "Shop"), "A"), -100, 900)
    expect hotel() == Figures { taken: 100, empty_days: 15 }

    scenes.receive(zoo.edition, -69, 13)
    expect hotel() == Figures { taken: 100, empty_days: 15, credited_days: 4, credit_cents: 120 }
  })
}

test "stock of a withdrawn edition earns no credit" {
  with_server(() => {
    zoo = zoo_with_a_gap(copies: 1000)
    refill(zoo)
    scenes.withdraw(zoo.edition, -77)
    expect hotel().empty_days == 15 and hotel().credited_days == 3
  })
}

test "only the days that were paid for are credited" {
  with_server(() => {
    zoo = zoo_with_a_gap(copies: 1000)
    expect scenes.move_end(1, -76).status() == 204
    zoo.hotel.record(-65, [zoo.line(found: 0)])
    expect hotel() == Figures { taken: 100, empty_days: 5, credited_days: 5, credit_cents: 150 }
    expect hotel(period(from: -69)) == Figures { taken: 50 }
  })
}

test "a pocket that nobody fills earns credit up to yesterday, and a visit doesn't double it" {
  with_server(() => {
    zoo = set_up_zoo(copies: 1000)
    _ = scenes.add(admin(), "/bookings", scenes.booking_body(1, zoo.hotel.rack, 2, -2))
    _ = scenes.add(admin(), "/bookings", scenes.booking_body(1, zoo.hotel.rack, 3, scenes.last_day))
    expect hotel(period(to: scenes.last_day)).credited_days == 100 + 2
    zoo.hotel.record(-69, [])
    expect hotel().credited_days == 100 + 2
    zoo.hotel.record(0, [zoo.line(found: 0, added: 50)])
    expect hotel().credited_days == 100 + 2
  })
}

test "today earns no credit, even if the time zone has moved and a count is tomorrow's" {
  with_server(() => {
    set_up_zoo(copies: 1000).hotel.record(0, [])
    expect hotel().credited_days == 100
    kill()
    start(["TIME_ZONE=Pacific/Pago_Pago"])
    expect report().to == scenes.in_days(-1) and hotel().credited_days == 99
  })
}
