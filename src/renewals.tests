// A booking that carries on under new terms is the same pocket, with the same copies in it.
import keys
import server/scenarios
import ./scenes { admin, move_end, set_capacity, set_fee, set_up_ferry, with_server }

with scenarios, Keys, KeyChecks = scenes.test_keys()

fn bundles_packed() -> Int {
  admin().get("/packing-lists").int_at("routes.0.items.0.bundles")
}

test "a stocked pocket that's renewed earns no credit, and keeps its copies and its rate" {
  with_server(() => {
    ferry = set_up_ferry()
    spot = ferry.book(to: -11)
    _ = ferry.fill(spot, -100)
    _ = ferry.fill(spot, -12, found: 12)
    refused = ferry.try_booking(from: -10)
    expect ferry.totals() == [88, 0, 0, 0]
    expect refused.status() == 409 and refused.text_at("code") == "renewal"

    expect move_end(spot.booking, 354).status() == 204
    expect set_fee(spot.booking, from: -10, cents: 40).status() == 204
    expect ferry.totals() == [88, 0, 0, 0] and ferry.pocket("copies_per_day") == "1.00"
    expect ferry.pocket("copies_needed") == "12" and bundles_packed() == 1

    expect set_capacity(spot.booking, 150).status() == 204
    expect ferry.pocket("copies_needed") == "62" and bundles_packed() == 3
  })
}
