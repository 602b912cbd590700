// The Ferry and the Museum share a rack. Each test plays two worlds that differ only in the
// Museum's affairs, and fails if anything that the Ferry's advertiser is sent differs.
import keys
import server/scenarios { Reply, anonymous }
import server/two_worlds
import ./scenes { Spot, Terms, add_advertiser, admin, with_server }

with scenarios, Keys, KeyChecks = scenes.test_keys()

data Affairs {
  copies: Int = 500,
  fee: Int = 30,
  found: Int = 40,
  thrown_away: Int = 0,
  is_withdrawn: Bool = false,
  ends_on: Int? = 300,
}

// Stocks the Museum's brochure, and books it into the next pocket of the hotel's rack.
fn book_beside(hotel: Spot, brochure: Int, affairs: Affairs) -> Spot {
  edition = scenes.add_edition(brochure, "Spring")
  scenes.receive(edition, -100, affairs.copies)
  terms = Terms { brochure, rack: hotel.rack, pocket: 2, fee: affairs.fee, to: affairs.ends_on }
  Spot { ..hotel, booking: scenes.try_booking(terms).int_at("id"), edition }
}

// The same visits count both clients' pockets. The Ferry's is measured, and then found empty.
fn share_rack(hotel: Spot, brochure: Int, affairs: Affairs) -> Reply {
  beside = book_beside(hotel, brochure, affairs)
  expect scenes.set_fee(beside.booking, from: -81, cents: affairs.fee + 1).status() == 204
  for (day, ours, theirs) in [
    (-98, hotel.line(0, added: 100), beside.line(0, added: 100)),
    (-88, hotel.line(50), beside.line(affairs.found, thrown_away: affairs.thrown_away)),
    (-60, hotel.line(0, added: 20), beside.line(0)),
  ] {
    counts = [beside.count([theirs]), hotel.count([ours])]
    expect scenes.visit_rack(hotel.rack, day, counts).status() == 201
  }

  if affairs.is_withdrawn { scenes.withdraw(beside.edition, -81) }
  for client in [2, 1] {
    expect scenes.issue(client, through: -1, from: -100).status() == 201
  }

  admin().get("/clients/2/report")
}

const reads: List<Text> = [
  "/clients/1/report{scenes.period(from: -91, to: -70)}",
  "/clients/2/report{scenes.period(from: -91, to: -70)}",
  "/clients/1/bookings?limit=1",
  "/clients/1/statements/1",
  "/clients/2/statements/1",
  "/editions/1/stock?limit=1",
  "/editions/2/stock?limit=1",
]

test "an advertiser's replies are the same whatever another client's stock, fees and counts are" {
  set_time_limit(120s)
  other = each(
    Affairs { copies: 100, fee: 9000, found: 0 },
    Affairs { found: 99, thrown_away: 7, is_withdrawn: true, ends_on: -70 },
  )

  two_worlds.run(
    scene => with_server(scene),
    worlds => {
      // The Ferry has under a bundle left while its pocket is empty, so others' stock would earn it
      // credit.
      (ferry, hotel, _) = scenes.book_two_racks(copies: 120)
      museum = scenes.add_client("Museum")
      brochure = scenes.add_brochure(museum, "Museum guide")
      _ = worlds.secretly_either(
        owner: add_advertiser("max", museum),
        outsiders: [add_advertiser("fay", ferry.client), anonymous()],
        () => share_rack(hotel, brochure, Affairs {}),
        () => share_rack(hotel, brochure, other),
      )

      worlds.also_get(reads)
    },
  )
}

test "an advertiser can't tell whether another client is in their rack at all" {
  set_time_limit(120s)
  two_worlds.run(
    scene => with_server(scene),
    worlds => {
      (ferry, hotel, _) = scenes.measure_two_racks(copies: 280)
      museum = scenes.add_client("Museum")
      _ = worlds.secretly(
        owner: add_advertiser("max", museum),
        outsiders: [add_advertiser("fay", ferry.client), anonymous()],
        () => {
          brochure = scenes.add_brochure(museum, "Museum guide")
          beside = book_beside(hotel, brochure, Affairs { ends_on: none })
          beside.visit(-4, [beside.line(found: 0, added: 100)])
        },
      )

      worlds.also_get(reads)
    },
  )
}
