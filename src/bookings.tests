import keys
import tasks
import server/scenarios { Reply }
import ./scenes {
  add_advertiser, add_brochure, add_client, add_employee, add_rack, add_route, admin, with_server,
}

with scenarios, Keys, KeyChecks = scenes.test_keys()

// The Zoo and the Museum are clients 1 and 2, with brochures 1 and 2. The rack is number 1.
fn set_up() {
  for name in ["Zoo", "Museum"] { _ = add_brochure(add_client(name), "{name} guide") }
  _ = add_rack(add_route("Coast"), "Grand Hotel")
}

fn try_booking(brochure_id: Int, pocket: Int, starts_on: Str) -> Reply {
  admin().post("/bookings", scenes.booking_body(brochure_id, 1, pocket, starts_on))
}

fn end_on(id: Int, day: Str) -> Int {
  admin().put("/bookings/{id}/end", json.object().put("ends_on", day).finish()).status()
}

test "a pocket has one booking on any day" {
  with_server(() => {
    set_up()
    first = try_booking(1, 7, "2027-01-01").int_at("id")
    expect try_booking(2, 7, "2030-01-01").status() == 409
    expect try_booking(2, 8, "2027-01-01").status() == 201

    expect end_on(first, "2026-12-31") == 400 and end_on(first, "2027-01-31") == 204
    expect try_booking(2, 7, "2027-01-31").status() == 409
    second = try_booking(2, 7, "2027-02-01").int_at("id")
    expect end_on(first, "2027-02-01") == 409
    expect admin().delete("/bookings/{second}").status() == 204
    expect end_on(first, "9999-12-31") == 204
  })
}

test "when two clients are booked into a pocket at once, only one gets it" {
  with_server(() => {
    set_up()
    statuses = tasks.map_index(2, i => try_booking(i + 1, 7, "2027-01-01").status())
    expect statuses.sorted() == [201, 409]
  })
}

test "only a manager and the client see what the client pays" {
  with_server(() => {
    set_up()
    for id in [1, 2] { _ = try_booking(id, id, "2027-01-01") }
    zoe = add_advertiser("zoe", 1)
    for reader in [admin(), copy zoe] {
      seen = reader.get("/clients/1/bookings")
      expect seen.int_at("items.size") == 1 and seen.int_at("items.0.daily_fee_cents") == 30
    }

    expect zoe.get("/clients/2/bookings").status() == 404
    expect admin().get("/clients/3/bookings").status() == 404
    expect add_employee("wes", "route_worker").get("/clients/1/bookings").status() == 403
    expect add_employee("wanda", "warehouse").get("/clients/1/bookings").status() == 403
  })
}
