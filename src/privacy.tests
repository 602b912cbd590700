// The Ferry and the Museum share a rack. Each test plays two worlds that differ only in the
// Museum's affairs, and fails if anything that the Ferry's advertiser is sent differs.
import json
import keys
import server/scenarios { Reply, anonymous }
import server/two_worlds
import ./rules/pickup { Copies, Line }
import ./scenes { Spot, add, add_advertiser, admin, in_days, with_server }

with scenarios, Keys, KeyChecks = scenes.test_keys()

data Affairs {
  copies: Int = 500,
  fee: Int = 30,
  found: Copies = 40,
  thrown_away: Copies = 0,
  is_withdrawn: Bool = false,
  ends_on: Int = 300,
}

fn count_of(booking: Int, line: Line) -> Text {
  json.object().put("booking_id", booking).put("editions", [line]).finish()
}

// The same visits count both clients' pockets. The Ferry's is measured, and then found empty.
fn share_rack(hotel: Spot, brochure: Int, affairs: Affairs) -> Reply {
  edition = scenes.add_edition(brochure, "Spring")
  scenes.receive(edition, -100, affairs.copies)
  terms = json.object()
    .put("brochure_id", brochure)
    .put("rack_id", hotel.rack)
    .put("pocket", 2)
    .put("capacity", 100)
    .put("daily_fee_cents", affairs.fee)
    .put("starts_on", in_days(-100))
    .put("ends_on", in_days(affairs.ends_on))
  booking = add(admin(), "/bookings", terms.finish())
  expect scenes.set_fee(booking, from: -81, cents: affairs.fee + 1).status() == 204

  (found, thrown_away) = (affairs.found, affairs.thrown_away)
  for (day, ours, theirs) in [
    (-98, hotel.line(0, added: 100), Line { edition_id: edition, found: 0, added: 100 }),
    (-88, hotel.line(50), Line { edition_id: edition, found, thrown_away }),
    (-60, hotel.line(0, added: 20), Line { edition_id: edition, found: 0 }),
  ] {
    pockets = "[{count_of(booking, theirs)},{count_of(hotel.booking, ours)}]"
    _ = add(
      admin(),
      "/racks/{hotel.rack}/visits",
      "\{\"day\":\"{in_days(day)}\",\"pockets\":{pockets}}",
    )
  }

  if affairs.is_withdrawn { scenes.withdraw(edition, -81) }
  for client in [2, 1] {
    expect scenes.issue(client, through: -1, from: -100).status() == 201
  }

  admin().get("/clients/2/report")
}

const reads: List<Text> = [
  "/clients/1/report{scenes.period(from: -91, to: -70)}",
  "/clients/2/report{scenes.period(from: -91, to: -70)}",
  "/clients/1/bookings?limit=1",
  "/clients/1/statements/1",
  "/clients/2/statements/1",
  "/editions/1/stock?limit=1",
  "/editions/2/stock?limit=1",
]

test "an advertiser's replies are the same whatever another client's stock, fees and counts are" {
  set_time_limit(120s)
  other = each(
    Affairs { copies: 100, fee: 9000, found: 0 },
    Affairs { found: 99, thrown_away: 7, is_withdrawn: true, ends_on: -70 },
  )

  two_worlds.run(
    scene => with_server(scene),
    worlds => {
      // The Ferry has under a bundle left while its pocket is empty, so others' stock would earn it
      // credit.
      (ferry, hotel, _) = scenes.book_two_racks(copies: 120)
      museum = scenes.add_client("Museum")
      brochure = scenes.add_brochure(museum, "Museum guide")
      _ = worlds.secretly_either(
        owner: add_advertiser("max", museum),
        outsiders: [add_advertiser("fay", ferry.client), anonymous()],
        () => share_rack(hotel, brochure, Affairs {}),
        () => share_rack(hotel, brochure, other),
      )

      worlds.also_get(reads)
    },
  )
}

test "an advertiser can't tell whether another client is in their rack at all" {
  set_time_limit(120s)
  two_worlds.run(
    scene => with_server(scene),
    worlds => {
      (ferry, hotel, _) = scenes.measure_two_racks(copies: 280)
      museum = scenes.add_client("Museum")
      _ = worlds.secretly(
        owner: add_advertiser("max", museum),
        outsiders: [add_advertiser("fay", ferry.client), anonymous()],
        () => {
          brochure = scenes.add_brochure(museum, "Museum guide")
          edition = scenes.add_edition(brochure, "Spring")
          scenes.receive(edition, -100, 500)
          terms = scenes.booking_body(brochure, hotel.rack, 2, -100)
          spot = Spot { ..hotel, booking: add(admin(), "/bookings", terms) }
          spot.visit(-4, [Line { edition_id: edition, found: 0, added: 100 }])
        },
      )

      worlds.also_get(reads)
    },
  )
}
