import keys
import server/access_test { Customer }
import server/request_search
import server/scenarios
import server/test_db
import ./scenes { add_advertiser, add_employee, admin, with_server }

with scenarios, Keys, KeyChecks = scenes.test_keys()

fn set_up_customer(name: Str) -> Customer {
  client = scenes.add_client(name)
  brochure = scenes.add_brochure(client, "{name}'s guide")
  edition = scenes.add_edition(brochure, "{name}'s first")

  // A page's cursor is made from a day. If two customers shared one, it would look like a leak.
  scenes.receive(edition, -60 + client, 500)
  route = scenes.add_route("To {name}'s hotel")
  rack = scenes.add_rack(route, "{name}'s hotel")
  spot = scenes.Ferry { client, brochure, edition, route, rack }.book()
  spot.record(-29 + client, [spot.line(found: 0, added: 50)])

  expect scenes.set_fee(spot.booking, from: -50 + client, cents: 40).status() == 204
  _ = scenes.close_rack(spot.rack, from: -45 + client, through: -35 + client)

  // Generated requests start from these. This visit is undone, so that it works if it's sent again.
  line = spot.line(found: 20, added: 1, thrown_away: 1, returned: 1)
  visit = spot.visit(-19 + client, [line]).int_at("id")
  expect admin().delete("/visits/{visit}").status() == 204

  advertiser = add_advertiser(name, client)
  expect scenes.issue(client, through: -40 + client, from: -59 + client).status() == 201
  expect scenes.draft(client, through: -30 + client, from: -39 + client).status() == 200
  for path in [
    "/clients/{client}/report",
    "/clients/{client}/bookings",
    "/clients/{client}/statements",
    "/clients/{client}/statements/1",
    "/editions/{edition}/stock",
    "/racks/{spot.rack}/closures",
  ] {
    expect advertiser.get(path).status() == 200
  }

  Customer {
    people: [advertiser],
    staff: [admin()],
    staff_only: [
      "/accounts/*",
      "/bookings/*",
      "/closures/*",
      "/packing-lists",
      "/racks",
      "/racks/:id",
      "/racks/:id/pockets",
      "/racks/:id/visits",
      "POST /racks/*",
      "/routes/*",
      "/statements",
      "/visits/*",
      "/clients/:client_id/draft-statement",
      "POST /clients/*",
      "POST /brochures/*",
      "POST /editions/*",
      "DELETE /editions/*",
    ],
    refused: [(advertiser, "POST PUT PATCH DELETE /*")],
  }
}

// What the saved visits did with copies, apart from the set-up's.
fn moves_since_set_up() -> List<Text> {
  test_db.rows("""
    select move from edition_count,
      lateral (values ('added', added), ('returned', returned), ('thrown_away', thrown_away))
        moves (move, copies)
    where copies > 0 and day > {scenes.in_days(-19)}
    """)
    .filter_map(row => row[0])
}

// This finds each route by itself, including any that's added later.
test "each route keeps advertisers apart, and none lets them change anything" {
  set_time_limit(5m)
  access_test.run(
    scene => with_server(scene),
    name => {
      for role in ["route_worker", "warehouse", "manager"] {
        _ = add_employee("{name}-{role}", role)
      }

      set_up_customer(name)
    },
  )
}

// Each seed starts some 80 servers however few requests it sends, so a few long ones cost less.
type FewSeeds = request_search.Seed where it < 32

// A request that broke one of the database's rules across rows would get a 500.
test "no run of requests gets a 500" (seed: FewSeeds) {
  set_time_limit(5m)
  var moves = Set<Text>()
  request_search.run(
    scene => with_server(() => {
      scene()
      moves.extend(moves_since_set_up())
    }),
    seed,
    set_up_customer,
    requests: 3000,
  )

  expect moves.keys().sorted() == ["added", "returned", "thrown_away"]
}

test "each kind of employee is refused the others' work" {
  with_server(() => {
    _ = scenes.book_two_racks(copies: 100)
    (worker, keeper) = (add_employee("wes", "route_worker"), add_employee("wanda", "warehouse"))
    for (method, path) in [
      ("POST", "/accounts"),
      ("DELETE", "/accounts/1/token"),
      ("POST", "/clients"),
      ("GET", "/clients/1/report"),
      ("POST", "/brochures"),
      ("POST", "/routes"),
      ("POST", "/racks"),
      ("POST", "/bookings"),
      ("PUT", "/bookings/1/end"),
      ("POST", "/bookings/1/fees"),
      ("PUT", "/bookings/1/capacity"),
      ("DELETE", "/bookings/1"),
    ] {
      for employee in [worker, keeper] { expect employee.call(method, path, "").status() == 403 }
    }

    for path in ["/editions/1/receipts", "/editions/1/write-offs"] {
      expect worker.post(path, `{"copies":1}`).status() == 403
      expect keeper.post(path, `{"copies":1}`).status() == 204
    }

    expect keeper.delete("/visits/1").status() == 403
  })
}
