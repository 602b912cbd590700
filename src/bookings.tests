import keys
import tasks
import server/scenarios { Reply }
import ./scenes {
  Ferry, add_advertiser, add_employee, admin, move_end, set_fee, set_up_ferry, with_server,
}

with scenarios, Keys, KeyChecks = scenes.test_keys()

// They're clients 1 and 2, at the same rack.
fn set_up_rivals() -> List<Ferry> {
  ferry = set_up_ferry()
  [ferry, ferry.add_rival()]
}

test "a pocket has one booking on any day" {
  with_server(() => {
    ferry = set_up_ferry()
    rival = ferry.add_rival()
    first = ferry.try_booking(from: -100, pocket: 7).int_at("id")
    expect rival.try_booking(from: 1000, pocket: 7).status() == 409
    expect rival.try_booking(from: -100, pocket: 8).status() == 201

    expect move_end(first, -101).status() == 400 and move_end(first, -70).status() == 204
    expect rival.try_booking(from: -70, pocket: 7).status() == 409
    second = rival.try_booking(from: -69, pocket: 7).int_at("id")
    expect move_end(first, -69).status() == 409
    expect admin().delete("/bookings/{second}").status() == 204
    expect move_end(first, scenes.last_day).status() == 204
  })
}

test "when two clients are booked into a pocket at once, only one gets it" {
  with_server(() => {
    ferries = set_up_rivals()
    statuses = tasks.map_index(2, i => ferries[i].try_booking(from: -100, pocket: 7).status())
    expect statuses.sorted() == [201, 409]
  })
}

test "only a manager and the client see what the client pays" {
  with_server(() => {
    for at, ferry in set_up_rivals() { _ = ferry.book(pocket: at + 1) }
    zoe = add_advertiser("zoe", 1)
    for reader in [admin(), copy zoe] {
      seen = reader.get("/clients/1/bookings")
      expect seen.int_at("items.size") == 1 and seen.int_at("items.0.daily_fee_cents") == 30
    }

    expect zoe.get("/clients/2/bookings").status() == 404
    expect admin().get("/clients/3/bookings").status() == 404
    expect add_employee("wes", "route_worker").get("/clients/1/bookings").status() == 403
    expect add_employee("wanda", "warehouse").get("/clients/1/bookings").status() == 403
  })
}

test "a fee holds from its day until the next change, and a second for that day replaces it" {
  with_server(() => {
    ferry = set_up_ferry()
    id = ferry.book(from: -10).booking
    expect admin().get("/clients/1/bookings").json_at("items.0.fee_changes") == "[]"
    for (from, cents) in [(-2, 0), (-4, 50), (-4, 40)] {
      expect set_fee(id, from, cents).status() == 204
    }

    expect ferry.totals() == [0, 10, 10, 260]
    expect ferry.totals(scenes.period(from: -5, to: -3)) == [0, 3, 3, 110]
    listed = admin().get("/clients/1/bookings")
    expect listed.int_at("items.0.daily_fee_cents") == 30
    expect listed.json_at("items.0.fee_changes")
      == "[{scenes.fee_body(from: -4, cents: 40)},{scenes.fee_body(from: -2, cents: 0)}]"
    expect admin().delete("/bookings/{id}").status() == 204
  })
}

test "a fee can't change before its booking starts, and a change after its end is kept" {
  with_server(() => {
    ferry = set_up_ferry()
    id = ferry.book(to: -50).booking
    expect set_fee(id, from: -101, cents: 40).status() == 400
    for cents in [-1, 100_000_001] { expect set_fee(id, from: -40, cents: cents).status() == 400 }
    expect set_fee(id + 1, from: -40, cents: 40).status() == 404
    expect set_fee(id, from: -40, cents: 1000).status() == 204
    expect ferry.totals() == [0, 51, 51, 51 * 30]

    expect set_fee(id, from: -100, cents: 1).status() == 204
    expect move_end(id, -39).status() == 204
    expect ferry.totals() == [0, 62, 62, 60 + 2 * 1000]
  })
}

test "when two fees are set for a day at once, one of them holds" {
  with_server(() => {
    ferry = set_up_ferry()
    id = ferry.book(from: -1).booking
    expect tasks.map_index(2, i => set_fee(id, from: -1, cents: 40 + i).status()) == [204, 204]
    listed = admin().get("/clients/1/bookings")
    cents = listed.int_at("items.0.fee_changes.0.daily_fee_cents")
    expect listed.int_at("items.0.fee_changes.size") == 1 and cents is 40 | 41
    expect ferry.totals() == [0, 1, 1, cents]
  })
}

test "a new capacity applies at once, within the limits of a booking's" {
  with_server(() => {
    ferry = set_up_ferry()
    (id, other) = (ferry.book().booking, ferry.book(pocket: 2).booking)
    for capacity in [1, 100_000] {
      expect scenes.set_capacity(id, capacity).status() == 204
      expect ferry.pocket("copies_needed") == "{capacity}"
    }

    for capacity in [0, 100_001] { expect scenes.set_capacity(id, capacity).status() == 400 }
    expect scenes.set_capacity(other + 1, 50).status() == 404
    listed = admin().get("/clients/1/bookings")
    expect listed.int_at("items.0.capacity") == 100_000 and listed.int_at("items.1.capacity") == 100
  })
}

test "only a manager changes a fee or a capacity" {
  with_server(() => {
    ferry = set_up_ferry()
    id = ferry.book().booking
    for caller in [
      add_employee("wes", "route_worker"),
      add_employee("wanda", "warehouse"),
      add_advertiser("fay", ferry.client),
    ] {
      fee = scenes.fee_body(from: -100, cents: 40)
      expect caller.post("/bookings/{id}/fees", fee).status() == 403
      expect caller.put("/bookings/{id}/capacity", `{"capacity":50}`).status() == 403
    }
  })
}
