import keys
import server/scenarios
import ./scenes {
  add_advertiser, add_edition, admin, book_two_racks, in_days, measure_two_racks, packed,
  with_server,
}

with scenarios, Keys, KeyChecks = scenes.test_keys()

test "a packing list refills what will have been taken by its day, in whole bundles" {
  with_server(() => {
    (ferry, _, _) = measure_two_racks(copies: 1000)
    expect packed() == ["1 Winter = 25", "2 Winter = 50"]
    expect packed(day: 5) == ["2 Winter = 50", "3 Winter = 75"]
    expect packed(day: scenes.last_day) == ["4 Winter = 100", "4 Winter = 100"]
    expect admin().get("/packing-lists?day={in_days(-1)}").status() == 400
    expect admin().get("/packing-lists?route_id=9").status() == 404
    expect add_advertiser("zoe", ferry.client).get("/packing-lists").status() == 403

    expect scenes.move_end(1, 4).status() == 204
    expect packed(day: 5) == ["3 Winter = 75"]
  })
}

test "routes that are packed one at a time aren't promised the same bundles" {
  with_server(() => {
    (_, hotel, station) = measure_two_racks(copies: 270 + 60)
    expect packed(route: hotel.route) == ["1 Winter = 25"]
    expect packed(route: station.route) == ["1 Winter = 25, 15 short"]
  })
}

test "a withdrawn edition is never packed, and the pockets that hold it are refilled in full" {
  with_server(() => {
    (ferry, hotel, _) = measure_two_racks(copies: 1000)
    scenes.withdraw(ferry.edition, 0)
    expect packed() == ["100 short", "100 short"]
    scenes.receive(add_edition(ferry.brochure, "Summer", bundle_size: 40), 0, 1000)
    expect packed() == ["3 Summer = 120", "3 Summer = 120"]

    rack = admin().get("/racks/{hotel.rack}/pockets")
    expect rack.json_at("pockets.0.contents")
      == `[{"edition_id":1,"copies":100,"is_withdrawn":true}]`
  })
}

test "a rack lists a booking that has ended until its copies are counted out" {
  with_server(() => {
    (_, hotel, _) = measure_two_racks(copies: 1000)
    path = "/racks/{hotel.rack}/pockets"
    expect admin().get(path).json_at("pockets.0.copies_per_day") == "2.00"
    expect admin().get(path).int_at("pockets.0.copies_needed") == 16

    expect scenes.move_end(1, -1).status() == 204
    expect admin().get(path).json_at("pockets.0.has_ended") == "true"
    expect admin().get(path).int_at("pockets.0.copies_needed") == 0
    hotel.record(0, [hotel.line(found: 84, returned: 84)])
    expect admin().get(path).int_at("pockets.size") == 0
  })
}

test "a pocket's rate comes from its last six counts" {
  with_server(() => {
    (_, hotel, _) = book_two_racks(copies: 1000)
    path = "/racks/{hotel.rack}/pockets"
    hotel.record(-50, [hotel.line(found: 0, added: 100)])
    hotel.record(-49, [hotel.line(found: 39, added: 61)])
    for day in -48..=-44 { hotel.record(day, [hotel.line(found: 99, added: 1)]) }

    expect admin().get(path).json_at("pockets.0.copies_per_day") == "11.00"
    hotel.record(-43, [hotel.line(found: 99)])
    expect admin().get(path).json_at("pockets.0.copies_per_day") == "1.00"
  })
}
