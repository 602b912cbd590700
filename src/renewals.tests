// A booking that carries on under new terms is the same pocket, with the same copies in it.
import json { Json }
import keys
import random
import sim
import tasks
import server/scenarios { Reply }
import ./scenes { Ferry, Spot, admin, move_end, set_capacity, set_fee, set_up_ferry, with_server }

with scenarios, Keys, KeyChecks = scenes.test_keys()

fn bundles_packed() -> Int {
  admin().get("/packing-lists").int_at("routes.0.items.0.bundles")
}

test "a stocked pocket that's renewed earns no credit, and keeps its copies and its rate" {
  with_server(() => {
    ferry = set_up_ferry()
    spot = ferry.book(to: -11)
    _ = spot.fill(-100)
    _ = spot.fill(-12, found: 12)
    refused = ferry.try_booking(from: -10)
    expect ferry.totals() == [88, 0, 0, 0]
    expect refused.status() == 409 and refused.text_at("code") == "renewal"

    expect move_end(spot.booking, 354).status() == 204
    expect set_fee(spot.booking, from: -10, cents: 40).status() == 204
    expect ferry.totals() == [88, 0, 0, 0] and ferry.pocket("copies_per_day") == "1.00"
    expect ferry.pocket("copies_needed") == "12" and bundles_packed() == 1

    expect set_capacity(spot.booking, 150).status() == 204
    expect ferry.pocket("copies_needed") == "62" and bundles_packed() == 3
  })
}

fn is_renewal(reply: Reply) -> Bool { reply.status() == 409 and reply.text_at("code") == "renewal" }

test "two bookings of a brochure in a pocket need a day between them" {
  with_server(() => {
    ferry = set_up_ferry()
    first = ferry.book(to: -50).booking
    refused = ferry.try_booking(from: -110, to: -101)
    expect is_renewal(refused) and refused.contains("/bookings/:id/fees")
    expect ferry.try_booking(from: -48).status() == 201
    expect is_renewal(move_end(first, -49))

    // Another brochure, pocket or rack is no renewal.
    other = Ferry { ..ferry, brochure: scenes.add_brochure(ferry.client, "Fares") }
    expect other.try_booking(from: -49, to: -49).status() == 201
    elsewhere = ferry.at_station()
    for spot in [ferry.book(from: -49, pocket: 2), elsewhere.book(from: -49)] {
      expect move_end(spot.booking, -49).status() == 204
    }
  })
}

test "a saved pair with no day between stays as it is" {
  with_server(() => {
    ferry = set_up_ferry()
    first = ferry.book(to: -11).booking
    scenes.save_booking(scenes.Terms {
      brochure: ferry.brochure,
      rack: ferry.rack,
      from: -10,
      to: 5,
    })

    expect move_end(first, -11).status() == 204 and move_end(first + 1, 30).status() == 204
    expect ferry.totals() == [0, 100, 100, 3000]
    expect move_end(first, -12).status() == 204 and is_renewal(move_end(first, -11))
  })
}

test "two requests at once can't make a renewal between them" {
  with_server(() => {
    ferry = set_up_ferry()
    first = ferry.book(to: -50).booking
    moves_end = each(false, true)
    replies = simulate(only: [], () => tasks.map_index(2, i => {
      if i == 0 { return ferry.try_booking(from: -10) }
      if moves_end { move_end(first, -11) } else { ferry.try_booking(from: -20, to: -11) }
    }))

    expect replies.count(reply => is_renewal(reply)) == 1
    expect replies.count(reply => reply.status() is 201 | 204) == 1
  })
}

// Tries to carry on from `day` under a second booking, either at once or by closing a gap. If the
// server refuses, the manager carries on with the first.
fn renew(ferry: Ferry, spot: Spot, day: Int, leaves_gap: Bool) {
  expect move_end(spot.booking, if leaves_gap { day - 2 } else { day - 1 }).status() == 204
  second = ferry.try_booking(from: day)
  if second.status() == 201 {
    if move_end(spot.booking, day - 1).status() == 204 { return }
    expect admin().delete("/bookings/{second.int_at("id")}").status() == 204
  }

  expect move_end(spot.booking, 365).status() == 204
}

// All that's known of the pocket, apart from its price and its need.
fn display(ferry: Ferry) -> (List<Int>, List<PocketView>) {
  rack = json.decode<RackView>(admin().get("/racks/{ferry.rack}/pockets").body)
  (copy ferry.totals()[..3], rack.pockets)
}

data Held { copies: Int }
data PocketView { contents: List<Held>, copies_per_day: json.RawJson? }
data RackView is Json { pockets: List<PocketView> }

// Two clients' pockets get the same visits. Only one of them is ever renewed.
test "renewals, fees and capacities never change the copies taken, the empty days or a rate" (
  seed: sim.Seed,
) {
  set_time_limit(120s)
  with_server(() => {
    (renewed, twin) = (set_up_ferry(), set_up_ferry())
    (spot, twin_spot) = (renewed.book(), twin.book())
    var rng = random.new(seed), day = -100
    for _ in 0..6 {
      found = if rng.below(2) == 0 { 0 } else { rng.below(100) }
      expect spot.fill(day, found) == twin_spot.fill(day, found)
      day += 2 + rng.below(14)

      renew(renewed, spot, day, leaves_gap: rng.below(2) == 0)
      expect display(renewed) == display(twin)
      expect set_fee(spot.booking, from: rng.below(120) - 100, cents: rng.below(90)).status() == 204
      expect set_capacity(spot.booking, 1 + rng.below(200)).status() == 204
      expect display(renewed) == display(twin)
    }
  })
}
