import keys
import server/scenarios { kill, start }
import ./scenes {
  Ferry, Spot, add_advertiser, add_edition, admin, book_two_racks, period, with_server,
}

with scenarios, Keys, KeyChecks = scenes.test_keys()

fn report(query: Str = "") -> Report {
  json.decode<Report>(admin().get("/clients/1/report{query}").body)
}

fn at_hotel(query: Str = "") -> Figures { report(query).brochures[0].locations[0].figures }

// The hotel's pocket loses five a day, and stands empty from day -80 through -66, which is 15
// days. The station's never runs out. They get 100 copies each.
fn set_up_empty_spell(copies: Int) -> (Ferry, Spot) {
  (ferry, hotel, station) = book_two_racks(copies)
  _ = (station.fill(-100), hotel.fill(-100))
  hotel.record(-90, [hotel.line(found: 50)])
  station.record(-65, [station.line(found: 70, thrown_away: 8, returned: 12)])
  (ferry, hotel)
}

fn refill(hotel: Spot) { hotel.record(-65, [hotel.line(found: 0, added: 10)]) }

test "an advertiser sees the copies taken at each location, and their credit" {
  with_server(() => {
    (ferry, hotel) = set_up_empty_spell(copies: 1000)
    expect at_hotel() == Figures { taken: 50 }
    refill(hotel)

    seen = add_advertiser("zoe", ferry.client).get("/clients/1/report")
    whole = json.decode<Report>(seen.body)
    expect whole.brochures[0].locations == [
      Location {
        rack_id: 1,
        location: "Grand Hotel",
        figures: Figures { taken: 100, empty_days: 15, credited_days: 15, credit_cents: 450 },
      },
      Location {
        rack_id: 2,
        location: "Station",
        figures: Figures { taken: 30, thrown_away: 8, returned: 12 },
      },
    ]
    expect whole.total.taken == 130 and whole.total.credit_cents == 450
  })
}

test "an empty spell that spans two periods is split between them" {
  with_server(() => {
    (_, hotel) = set_up_empty_spell(copies: 1000)
    refill(hotel)
    (first, second) = (at_hotel(period(to: -70)), at_hotel(period(from: -69, to: -1)))
    expect first.credited_days == 11 and second.credited_days == 4
    expect total([first, second]) == at_hotel()
    expect at_hotel(period(to: -81)).empty_days == 0 and at_hotel(period(to: -80)).empty_days == 1
    expect at_hotel(period(from: -66)).empty_days == 1
      and at_hotel(period(from: -65)).empty_days == 0
    expect at_hotel("?from=2000-01-01&to=9999-12-31") == at_hotel()
    expect report(period(to: -101)).brochures[0].locations.is_empty()
    expect admin().get("/clients/1/report{period(from: -68, to: -69)}").status() == 400
  })
}

test "there's no credit until a whole bundle of that brochure arrives" {
  with_server(() => {
    (ferry, hotel) = set_up_empty_spell(copies: 200 + 12)
    refill(hotel)
    scenes.receive(add_edition(scenes.add_brochure(ferry.client, "Shop"), "A"), -100, 900)
    expect at_hotel() == Figures { taken: 100, empty_days: 15 }

    scenes.receive(ferry.edition, -69, 13)
    expect at_hotel() == Figures { taken: 100, empty_days: 15, credited_days: 4, credit_cents: 120 }
  })
}

test "stock of a withdrawn edition earns no credit" {
  with_server(() => {
    (ferry, hotel) = set_up_empty_spell(copies: 1000)
    refill(hotel)
    scenes.withdraw(ferry.edition, -77)
    expect at_hotel().empty_days == 15 and at_hotel().credited_days == 3
  })
}

test "only the days that were paid for are credited" {
  with_server(() => {
    (_, hotel) = set_up_empty_spell(copies: 1000)
    expect scenes.move_end(1, -76).status() == 204
    hotel.record(-65, [hotel.line(found: 0)])
    expect at_hotel() == Figures { taken: 100, empty_days: 5, credited_days: 5, credit_cents: 150 }
    expect at_hotel(period(from: -69)) == Figures { taken: 50 }
  })
}

test "a pocket that nobody fills earns credit up to yesterday, and a visit doesn't double it" {
  with_server(() => {
    (ferry, hotel, _) = book_two_racks(copies: 1000)
    _ = (ferry.book(from: -2, pocket: 2), ferry.book(from: scenes.last_day, pocket: 3))
    expect at_hotel(period(to: scenes.last_day)).credited_days == 100 + 2
    hotel.record(-69, [])
    expect at_hotel().credited_days == 100 + 2
    hotel.record(0, [hotel.line(found: 0, added: 50)])
    expect at_hotel().credited_days == 100 + 2
  })
}

test "today earns no credit, even if the time zone has moved and a count is tomorrow's" {
  with_server(() => {
    (_, hotel, _) = book_two_racks(copies: 1000)
    hotel.record(0, [])
    expect at_hotel().credited_days == 100
    kill()
    start(["TIME_ZONE=Pacific/Pago_Pago"])
    expect report().to == scenes.in_days(-1) and at_hotel().credited_days == 99
  })
}
