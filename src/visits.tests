import keys
import random
import sim
import tasks
import server/scenarios { Reply }
import ./scenes {
  Ferry, Spot, add_edition, add_employee, admin, book_two_racks, fill_hotel, in_stock, set_up_ferry,
  with_server,
}

with scenarios, Keys, KeyChecks = scenes.test_keys()

test "visits follow a pocket from full to empty, and move the stock" {
  with_server(() => {
    (ferry, hotel, _) = book_two_racks(copies: 1000)
    first = hotel.visit(-97, [hotel.line(found: 0, added: 100)])
    expect first.json_at("pockets")
      == `[{"booking_id":1,"taken":0,"empty_days":3,"left_behind":100}]`

    second = hotel.visit(-87, [hotel.line(found: 50, thrown_away: 10)])
    expect second.int_at("pockets.0.taken") == 50 and second.int_at("pockets.0.left_behind") == 40

    // At five a day, the 40 copies lasted eight days.
    third = hotel.visit(-73, [hotel.line(found: 0, added: 25)])
    expect third.int_at("pockets.0.taken") == 40 and third.int_at("pockets.0.empty_days") == 6

    // Those six empty days haven't lowered the rate.
    expect hotel.visit(-59, [hotel.line(found: 0)]).int_at("pockets.0.empty_days") == 9
    expect hotel.visit(-52, []).int_at("pockets.0.empty_days") == 7
    expect in_stock(ferry.edition) == 875
  })
}

// The public takes 20 a day, so 90 to 100 copies last five days of each week.
test "a pocket that's found empty week after week keeps its rate, and its credit" {
  with_server(() => {
    (_, hotel, _) = book_two_racks(copies: 2000)
    hotel.record(-100, [hotel.line(found: 0, added: 100)])
    hotel.record(-98, [hotel.line(found: 60, added: 40)])
    weeks = 8
    for at in 0..weeks {
      hotel.record(-91 + 7 * at, [hotel.line(found: 0, added: [90, 100, 95][at % 3])])
    }

    report = admin().get("/clients/1/report")
    expect report.int_at("brochures.0.locations.0.figures.credited_days") == 2 * weeks
    expect admin().get("/racks/1/pockets").json_at("pockets.0.copies_per_day") == "20.00"
  })
}

test "a pocket that runs out twice running is empty for a third of the gap, and its rate rises" {
  with_server(() => {
    (ferry, spot) = fill_hotel()
    _ = spot.fill(-93, found: 2)
    expect ferry.pocket("copies_per_day") == "14.00"
    for (day, empty_days, rate) in [(-86, 0, "14.14"), (-79, 2, "15.68"), (-72, 2, "16.58")] {
      expect spot.fill(day) == empty_days and ferry.pocket("copies_per_day") == rate
    }

    expect ferry.totals() == [398, 4, 4, 120]

    // A visit that finds copies ends the run.
    _ = spot.fill(-65, found: 16)
    expect spot.fill(-58) == 0 and ferry.pocket("copies_per_day") == "15.55"
  })
}

test "an estimate of more than a third stands, and leaves the rate alone" {
  with_server(() => {
    (ferry, spot) = fill_hotel()
    _ = spot.fill(-98, found: 50)
    for day in [-91, -84] {
      expect spot.fill(day) == 3 and ferry.pocket("copies_per_day") == "25.00"
    }
  })
}

test "a pocket didn't run out in a gap that it began empty, or whose visit was undone" {
  with_server(() => {
    (_, spot) = fill_hotel()
    _ = spot.fill(-93, found: 2)
    undone = spot.find(-86, found: 0)
    expect admin().delete("/visits/{undone.int_at("id")}").status() == 204

    // It runs out, and is left empty.
    ran_out = spot.find(-86, found: 0)
    expect ran_out.int_at("pockets.0.empty_days") == 0
    expect [-79, -72, -65].map(day => spot.fill(day)) == [7, 0, 2]
  })
}

// The first gap gives a rate at which the pocket lasts ten days or more.
test "whatever its rate, a pocket that keeps running out is credited a third of each later gap" (
  seed: sim.Seed,
) {
  set_time_limit(120s)
  with_server(() => {
    (ferry, spot) = fill_hotel()
    var rng = random.new(seed), day = -90
    _ = spot.fill(day, found: 1 + rng.below(40))
    for at in 0..7 {
      days = 1 + rng.below(12)
      _ = spot.fill(day + days)
      credited = ferry.totals(scenes.period(from: day))[2]
      expect credited < days and (at == 0 or credited >= days / 3)
      day += days
    }
  })
}

test "a withdrawn edition has to be counted out, and can't be added" {
  with_server(() => {
    (ferry, hotel, _) = book_two_racks(copies: 1000)
    hotel.record(-100, [hotel.line(found: 0, added: 100)])
    summer = add_edition(ferry.brochure, "Summer")
    scenes.receive(summer, -96, 500)
    scenes.withdraw(ferry.edition, -96)

    new = scenes.Line { edition_id: summer, found: 0, added: 75 }
    expect hotel.visit(-90, [new]).text_at("code") == "uncounted_edition"
    expect hotel.visit(-90, [hotel.line(80, added: 1)]).text_at("code") == "withdrawn"
    swapped = hotel.visit(-90, [hotel.line(found: 80, returned: 80), new])
    expect swapped.int_at("pockets.0.taken") == 20
    expect in_stock(ferry.edition) == 980 and in_stock(summer) == 425

    later = hotel.visit(-80, [scenes.Line { edition_id: summer, found: 75 }])
    expect later.int_at("pockets.0.taken") == 0
  })
}

test "when a pocket changes hands, the last client's copies have to be counted out" {
  with_server(() => {
    (ferry, hotel, _) = book_two_racks(copies: 1000)
    hotel.record(-100, [hotel.line(found: 0, added: 100)])
    expect scenes.move_end(1, -91).status() == 204
    rival = ferry.add_rival().book(from: -90)
    fill = rival.line(found: 0, added: 50)

    refused = rival.visit(-90, [fill])
    expect refused.status() == 409 and refused.text_at("code") == "uncounted_booking"
    both = [hotel.count([hotel.line(found: 80, thrown_away: 70)]), rival.count([fill])]
    expect scenes.visit_rack(ferry.rack, -90, both).status() == 201
    expect admin().get("/clients/1/report").int_at("total.taken") == 20

    // The pocket now holds both brochures, so neither can be counted alone.
    for (spot, line) in [
      (rival, scenes.Line { ..fill, found: 40 }),
      (hotel, hotel.line(found: 5)),
    ] {
      expect spot.visit(-89, [line]).text_at("code") == "uncounted_booking"
    }
  })
}

// The old booking ended on day -51 with 100 copies, and another client has the pocket from day -50.
data Handover { ferry: Ferry, leaving: Spot, arriving: Spot, fill: scenes.Line }

fn set_up_handover() -> Handover {
  ferry = set_up_ferry()
  leaving = ferry.book(to: -51)
  _ = leaving.fill(-100)
  arriving = ferry.add_rival().book(from: -50)
  Handover { ferry, leaving, arriving, fill: arriving.line(found: 0, added: 100) }
}

fn Handover.find_sixty(self, thrown_away: Int) -> scenes.Line {
  @leaving.line(found: 60, thrown_away: thrown_away)
}

test "a second visit that day can't add copies on top of another booking's" {
  with_server(() => {
    (pocket, day) = (set_up_handover(), -50)
    first = pocket.leaving.visit(day, [pocket.find_sixty(thrown_away: 0)]).int_at("id")
    refused = pocket.arriving.visit(day, [pocket.fill])
    expect refused.status() == 409 and refused.text_at("code") == "copies_left"
    expect refused.text_at("error").contains("visit {first} ")
    expect admin().get("/racks/1/visits").int_at("items.0.id") == first
    expect in_stock(pocket.fill.edition_id) == 2000

    expect admin().delete("/visits/{first}").status() == 204
    both = [
      pocket.leaving.count([pocket.find_sixty(thrown_away: 60)]),
      pocket.arriving.count([pocket.fill]),
    ]
    expect scenes.visit_rack(pocket.ferry.rack, day, both).status() == 201
    report = pocket.ferry.report()
    expect report.int_at("total.taken") == 40 and report.int_at("total.thrown_away") == 60
  })
}

test "`copies_left` comes after any other count's refusal, and before the stock's" {
  with_server(() => {
    Handover { ferry, leaving, arriving, fill } = set_up_handover()
    rival = Ferry { ..ferry, client: 2, brochure: 2, edition: arriving.edition }
    future = rival.book(from: -40, pocket: 2)
    expect leaving.find(-50, found: 60).status() == 201

    both = scenes.visit_rack(ferry.rack, -50, [arriving.count([fill]), future.count([])])
    expect both.status() == 409 and both.text_at("code") == "not_started"
    too_many = arriving.visit(-50, [arriving.line(found: 0, added: 2001)])
    expect too_many.status() == 409 and too_many.text_at("code") == "copies_left"
  })
}

test "a second visit that day is accepted if the old copies have gone, or it adds none" {
  with_server(() => {
    (pocket, day) = (set_up_handover(), -50)
    (thrown_away, added) = each((60, 100), (0, 0))
    pocket.leaving.record(day, [pocket.find_sixty(thrown_away)])
    pocket.arriving.record(day, [scenes.Line { ..pocket.fill, added }])
  })
}

test "two visits at once can't hand a pocket over with the old copies in it" {
  with_server(() => {
    (pocket, day) = (set_up_handover(), -50)
    replies = simulate(only: [], () => tasks.map_index(2, i => {
      if i == 0 {
        return pocket.leaving.visit(day, [pocket.find_sixty(thrown_away: 0)])
      }

      pocket.arriving.visit(day, [pocket.fill])
    }))

    expect replies.map(reply => reply.status()) == [201, 409]
  })
}

test "a visit that can't be right is refused, and saves nothing" {
  with_server(() => {
    (ferry, hotel, station) = book_two_racks(copies: 100)
    fill = hotel.line(found: 0, added: 50)
    hotel.record(-91, [fill])
    expect scenes.move_end(1, -70).status() == 204
    for (day, added, code) in [
      (-101, 1, "not_started"),
      (-92, 1, "already_counted"),
      (-91, 1, "already_counted"),
      (-81, 51, "not_enough_stock"),
      (-69, 1, "ended"),
      (1, 0, "future_day"),
    ] {
      expect hotel.visit(day, [hotel.line(found: 0, added: added)]).text_at("code") == code
    }

    other = add_edition(scenes.add_brochure(ferry.client, "Fares"), "Spring")
    expect hotel.visit(-81, [fill, scenes.Line { edition_id: other, found: 1 }]).status() == 404
    expect hotel.visit(-81, [fill, fill]).status() == 400
    expect scenes.Spot { ..hotel, rack: station.rack }.visit(-81, [fill]).status() == 404
    for pockets in [
      `[]`,
      `[{"booking_id":2,"editions":[]},{"booking_id":2,"editions":[]}]`,
      `[{"booking_id":2,"editions":[{"edition_id":1,"found":5,"thrown_away":3,"returned":3}]}]`,
      `[{"booking_id":2,"editions":[{"edition_id":1,"found":0,"added":-1}]}]`,
    ] {
      expect admin().post("/racks/2/visits", "\{\"pockets\":{pockets}}").status() == 400
    }

    expect in_stock(ferry.edition) == 50
    expect hotel.visit(-69, [hotel.line(found: 20)]).int_at("pockets.0.taken") == 30
  })
}

test "route workers record visits, and the warehouse doesn't" {
  with_server(() => {
    (_, hotel, _) = book_two_racks(copies: 100)
    expect hotel.visit(-91, [], add_employee("wanda", "warehouse")).status() == 403
    expect hotel.visit(-91, [], add_employee("wes", "route_worker")).status() == 201
  })
}

test "visits at the same time can't count a pocket twice, or both deliver the last copies" {
  with_server(() => {
    (ferry, hotel, station) = book_two_racks(copies: 100)
    twins = tasks.map_index(2, _ => hotel.visit(-96, [hotel.line(0, added: 20)]).status())
    expect twins.sorted() == [201, 409] and in_stock(ferry.edition) == 80

    spots = [hotel, station]
    rivals = tasks.map_index(2, i => {
      spots[i].visit(-91 + i, [hotel.line(found: 0, added: 60)]).status()
    })

    expect rivals.sorted() == [201, 409] and in_stock(ferry.edition) == 20
  })
}

test "a worker undoes their own latest visit, and the stock and the rate go back" {
  with_server(() => {
    (ferry, hotel, _) = book_two_racks(copies: 1000)
    (wes, will) = (add_employee("wes", "route_worker"), add_employee("will", "route_worker"))
    first = hotel.visit(-100, [hotel.line(found: 0, added: 100)], wes).int_at("id")
    slip = hotel.line(found: 5, added: 500, returned: 2)
    second = hotel.visit(-90, [slip], wes).int_at("id")
    expect will.get("/racks/{hotel.rack}/visits").int_at("items.0.id") == second
    shown = will.get("/visits/{second}")
    expect shown.int_at("visit.account_id") == 2 and shown.int_at("pockets.0.taken") == 95
    expect shown.json_at("pockets.0.editions") == json.encode([slip])

    expect wes.delete("/visits/{first}").text_at("code") == "visited_since"
    expect will.delete("/visits/{second}").status() == 404
    expect admin().delete("/bookings/{hotel.booking}").status() == 409
    expect wes.delete("/visits/{second}").status() == 204
    expect wes.delete("/visits/{second}").status() == 404
    expect in_stock(ferry.edition) == 900

    expect hotel.visit(-90, [hotel.line(found: 50)]).int_at("pockets.0.taken") == 50
    expect hotel.visit(-76, [hotel.line(found: 0)]).int_at("pockets.0.empty_days") == 4
  })
}

test "a visit can't be undone once the copies that it brought back have gone out again" {
  with_server(() => {
    (ferry, hotel, station) = book_two_racks(copies: 100)
    hotel.record(-100, [hotel.line(found: 0, added: 100)])
    pulled = hotel.visit(-99, [hotel.line(found: 90, returned: 90)])
    station.record(-98, [station.line(found: 0, added: 1)])
    expect admin().delete("/visits/{pulled.int_at("id")}").text_at("code") == "not_enough_stock"
    expect in_stock(ferry.edition) == 89
  })
}

test "a visit that's sent again is counted once, whatever failed the first time" {
  with_server(() => {
    (ferry, hotel, _) = book_two_racks(copies: 100)
    send = [hotel.line(found: 0, added: 60)]
    _ = simulate(() => hotel.visit(-96, send))
    again = hotel.visit(-96, send)
    expect again.status() == 201 or again.text_at("code") == "already_counted"
    expect admin().get("/racks/{hotel.rack}/visits").int_at("items.size") == 1
    expect in_stock(ferry.edition) == 40
  })
}

test "if a visit is undone as the next is recorded, that one starts from what's really saved" {
  with_server(() => {
    (ferry, hotel, _) = book_two_racks(copies: 100)
    hotel.record(-100, [hotel.line(found: 0, added: 100)])
    hotel.record(-90, [hotel.line(found: 50, returned: 20)])
    statuses = simulate(only: [], () => tasks.map_index(3, i => {
      if i < 2 { return admin().delete("/visits/2").status() }
      hotel.visit(-80, [hotel.line(found: 10)]).status()
    }))

    taken = admin().get("/clients/1/report").int_at("total.taken")
    expect (statuses.sorted(), taken, in_stock(ferry.edition))
      == if statuses.has(204) { ([201, 204, 404], 90, 0) } else { ([201, 409, 409], 70, 20) }
  })
}
