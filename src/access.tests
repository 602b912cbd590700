import keys
import server/access_test { Customer }
import server/request_search
import server/scenarios
import ./rules/pickup { Line }
import ./scenes { add_advertiser, add_employee, admin, with_server }

with scenarios, Keys, KeyChecks = scenes.test_keys()

fn set_up_customer(name: Str) -> Customer {
  client = scenes.add_client(name)
  brochure = scenes.add_brochure(client, "{name}'s guide")
  edition = scenes.add_edition(brochure, "{name}'s first")

  // A page's cursor is made from a day. If two customers shared one, it would look like a leak.
  day = client.zero_pad(2)
  scenes.receive(edition, "2027-01-{day}", 500)
  spot = scenes.add_spot(brochure, "{name}'s hotel")
  spot.record("2027-02-{day}", [Line { edition_id: edition, found: 0, added: 50 }])

  advertiser = add_advertiser(name, client)
  for path in [
    "/clients/{client}/report",
    "/clients/{client}/bookings",
    "/editions/{edition}/stock",
  ] {
    expect advertiser.get(path).status() == 200
  }

  Customer {
    people: [advertiser],
    staff: [admin()],
    staff_only: [
      "/accounts/*",
      "/bookings/*",
      "/packing-lists",
      "/racks/*",
      "/routes/*",
      "/visits/*",
      "POST /clients",
      "POST /brochures/*",
      "POST /editions/*",
    ],
    refused: [(advertiser, "POST PUT PATCH DELETE /*")],
  }
}

// This finds each route by itself, including any that's added later.
test "each route keeps advertisers apart, and none lets them change anything" {
  set_time_limit(5m)
  access_test.run(scene => with_server(scene), set_up_customer)
}

test "no run of requests gets a 500" (seed: request_search.Seed) {
  set_time_limit(5m)
  request_search.run(scene => with_server(scene), seed, set_up_customer)
}

test "each kind of employee is refused the others' work" {
  with_server(() => {
    _ = scenes.set_up_zoo(copies: 100)
    (worker, keeper) = (add_employee("wes", "route_worker"), add_employee("wanda", "warehouse"))
    for (method, path) in [
      ("POST", "/accounts"),
      ("DELETE", "/accounts/1/token"),
      ("POST", "/clients"),
      ("GET", "/clients/1/report"),
      ("POST", "/brochures"),
      ("POST", "/routes"),
      ("POST", "/racks"),
      ("POST", "/bookings"),
      ("PUT", "/bookings/1/end"),
      ("DELETE", "/bookings/1"),
    ] {
      for employee in [worker, keeper] { expect employee.call(method, path, "").status() == 403 }
    }

    for path in ["/editions/1/receipts", "/editions/1/write-offs"] {
      expect worker.post(path, `{"copies":1}`).status() == 403
      expect keeper.post(path, `{"copies":1}`).status() == 204
    }

    expect keeper.delete("/visits/1").status() == 403
  })
}
