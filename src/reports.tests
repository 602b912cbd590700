import keys
import server/scenarios { kill, start }
import ./rules/pickup { Line }
import ./scenes { Zoo, add_advertiser, add_edition, admin, set_up_zoo, with_server }

with scenarios, Keys, KeyChecks = scenes.test_keys()

fn report(query: Str = "") -> Report {
  json.decode<Report>(admin().get("/clients/1/report{query}").body)
}

fn hotel(query: Str = "") -> Figures { report(query).brochures[0].locations[0].figures }

// The hotel's pocket loses five a day, and stands empty from January 21 to February 4, which is 15
// days. The station's never runs out. They get 100 copies each.
fn zoo_with_a_gap(copies: Int) -> Zoo {
  zoo = set_up_zoo(copies)
  zoo.station.record("2027-01-01", [zoo.line(found: 0, added: 100)])
  zoo.hotel.record("2027-01-01", [zoo.line(found: 0, added: 100)])
  zoo.hotel.record("2027-01-11", [zoo.line(found: 50)])
  zoo.station.record("2027-02-05", [Line { ..zoo.line(found: 70), thrown_away: 8, returned: 12 }])
  zoo
}

fn refill(zoo: Zoo) {
  zoo.hotel.record("2027-02-05", [zoo.line(found: 0, added: 10)])
}

test "an advertiser sees the copies taken at each location, and their credit" {
  with_server(() => {
    zoo = zoo_with_a_gap(copies: 1000)
    expect hotel() == Figures { taken: 50 }
    refill(zoo)

    seen = add_advertiser("zoe", zoo.client).get("/clients/1/report")
    whole = json.decode<Report>(seen.body)
    expect whole.brochures[0].locations == [
      Location {
        rack_id: 1,
        location: "Grand Hotel",
        figures: Figures { taken: 100, empty_days: 15, credited_days: 15, credit_cents: 450 },
      },
      Location {
        rack_id: 2,
        location: "Station",
        figures: Figures { taken: 30, thrown_away: 8, returned: 12 },
      },
    ]
    expect whole.total.taken == 130 and whole.total.credit_cents == 450
  })
}

test "a gap that spans two periods is split between them" {
  with_server(() => {
    refill(zoo_with_a_gap(copies: 1000))
    (january, february) = (hotel("?to=2027-01-31"), hotel("?from=2027-02-01&to=2027-02-28"))
    expect january.credited_days == 11 and february.credited_days == 4
    expect total([january, february]) == hotel()
    expect hotel("?to=2027-01-20").empty_days == 0 and hotel("?to=2027-01-21").empty_days == 1
    expect hotel("?from=2027-02-04").empty_days == 1 and hotel("?from=2027-02-05").empty_days == 0
    expect hotel("?from=2000-01-01&to=9999-12-31") == hotel()
    expect report("?to=2026-12-31").brochures[0].locations.is_empty()
    expect admin().get("/clients/1/report?from=2027-02-02&to=2027-02-01").status() == 400
  })
}

test "there's no credit until a whole bundle of that brochure arrives" {
  with_server(() => {
    zoo = zoo_with_a_gap(copies: 200 + 12)
    refill(zoo)
    scenes.receive(add_edition(scenes.add_brochure(zoo.client, "Shop"), "A"), "2027-01-01", 900)
    expect hotel() == Figures { taken: 100, empty_days: 15 }

    scenes.receive(zoo.edition, "2027-02-01", 13)
    expect hotel() == Figures { taken: 100, empty_days: 15, credited_days: 4, credit_cents: 120 }
  })
}

test "stock of a withdrawn edition earns no credit" {
  with_server(() => {
    zoo = zoo_with_a_gap(copies: 1000)
    refill(zoo)
    scenes.withdraw(zoo.edition, "2027-01-24")
    expect hotel().empty_days == 15 and hotel().credited_days == 3
  })
}

test "only the days that were paid for are credited" {
  with_server(() => {
    zoo = zoo_with_a_gap(copies: 1000)
    expect admin().put("/bookings/1/end", `{"ends_on":"2027-01-25"}`).status() == 204
    zoo.hotel.record("2027-02-05", [zoo.line(found: 0)])
    expect hotel() == Figures { taken: 100, empty_days: 5, credited_days: 5, credit_cents: 150 }
    expect hotel("?from=2027-02-01") == Figures { taken: 50 }
  })
}

test "a pocket that nobody fills earns credit up to yesterday, and a visit doesn't double it" {
  with_server(() => {
    zoo = set_up_zoo(copies: 1000)
    _ = scenes.add(admin(), "/bookings", scenes.booking_body(1, zoo.hotel.rack, 2, "2027-02-27"))
    _ = scenes.add(admin(), "/bookings", scenes.booking_body(1, zoo.hotel.rack, 3, "9999-12-31"))
    expect hotel("?to=9999-12-31").credited_days == 59 + 2
    zoo.hotel.record("2027-02-01", [])
    expect hotel().credited_days == 59 + 2
    zoo.hotel.record("2027-03-01", [zoo.line(found: 0, added: 50)])
    expect hotel().credited_days == 59 + 2
  })
}

test "today earns no credit, even if the time zone has moved and a count is tomorrow's" {
  with_server(() => {
    set_up_zoo(copies: 1000).hotel.record("2027-03-01", [])
    expect hotel().credited_days == 59
    kill()
    start(["TIME_ZONE=Pacific/Pago_Pago"])
    expect "{report().to}" == "2027-02-28" and hotel().credited_days == 58
  })
}
