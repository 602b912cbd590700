import keys
import server/scenarios
import ./scenes { admin, in_days, measure_two_racks, set_up_ferry, with_server }

with scenarios, Keys, KeyChecks = scenes.test_keys()

// The report's `stock` as it's sent.
fn stock(in_stock: Int, forecast: Str, runs_out_on: Int? = none, reprint_on: Int? = none) -> Text {
  dates = [runs_out_on, reprint_on].map(day => json.encode(day.map(days => in_days(days))))
  "\{\"in_stock\":{in_stock},\"runs_out_on\":{dates[0]},\"reprint_on\":{dates[1]},\"forecast\":\"{forecast}\"}"
}

fn reported() -> Text {
  admin().get("/clients/1/report").json_at("brochures.0.stock")
}

// Of the 730 in stock, 725 are in bundles. The pockets need 56 today, and then seven a day.
test "the reprint date leaves the printer time before the stock runs out" {
  with_server(() => {
    (ferry, _, _) = measure_two_racks(copies: 1000)
    expect reported() == stock(725, "runs_out", runs_out_on: 96, reprint_on: 75)

    scenes.withdraw(ferry.edition, 0)
    expect reported() == stock(0, "runs_out", runs_out_on: 0, reprint_on: 0)
  })
}

test "the reprint date follows the bookings as they end and begin" {
  with_server(() => {
    (ferry, _, _) = measure_two_racks(copies: 1000)
    expect scenes.move_end(1, -1).status() == 204
    expect scenes.move_end(2, 30).status() == 204
    expect reported() == stock(725, "lasts")

    // The station uses 190. The new pocket takes 100, and then five a day as the station's did.
    _ = ferry.book(from: 92)
    expect reported() == stock(725, "runs_out", runs_out_on: 180, reprint_on: 159)
  })
}

test "a booked brochure with no rate isn't said to last" {
  with_server(() => {
    ferry = set_up_ferry()
    unbooked = reported()
    _ = ferry.book().fill(-100)
    expect reported() == stock(1900, "unknown")
    expect unbooked == stock(2000, "lasts")

    expect admin().post("/editions/{ferry.edition}/write-offs", `{"copies":1900}`).status() == 204
    expect reported() == stock(0, "runs_out", runs_out_on: 0, reprint_on: 0)
  })
}

test "a new season's reprint date comes from the ended bookings' rates" {
  with_server(() => {
    ferry = set_up_ferry()
    ended = ferry.book(to: -90)
    _ = ended.fill(-100)
    ended.record(-90, [ended.line(found: 50, thrown_away: 50)])
    new = ferry.book(from: 0, pocket: 2)
    expect reported() == stock(1900, "runs_out", runs_out_on: 361, reprint_on: 340)

    expect scenes.move_end(new.booking, 100).status() == 204
    expect reported() == stock(1900, "lasts")
  })
}
