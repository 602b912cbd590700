import keys
import server/scenarios
import ./rules/pickup { Line }
import ./scenes { Ferry, admin, busy_zoo, in_days, set_up_ferry, with_server }

with scenarios, Keys, KeyChecks = scenes.test_keys()

fn reported() -> Text {
  seen = json.decode<Outlook>(admin().get("/clients/1/report").json_at("brochures.0.stock"))
  runs_out_on = seen.runs_out_on else return "{seen.in_stock} {seen.forecast.name}"
  "{seen.in_stock} run out on {runs_out_on}, so reprint on {seen.reprint_on else runs_out_on}"
}

// Of the 730 in stock, 725 are in bundles. The pockets need 56 today, and then seven a day.
test "the reprint date leaves the printer time before the stock runs out" {
  with_server(() => {
    zoo = busy_zoo(copies: 1000)
    expect reported() == "725 run out on 2027-06-05, so reprint on 2027-05-15"

    scenes.withdraw(zoo.edition, "2027-03-01")
    expect reported() == "0 run out on 2027-03-01, so reprint on 2027-03-01"
  })
}

test "the reprint date follows the bookings as they end and begin" {
  with_server(() => {
    zoo = busy_zoo(copies: 1000)
    expect admin().put("/bookings/1/end", `{"ends_on":"2027-02-28"}`).status() == 204
    expect admin().put("/bookings/2/end", `{"ends_on":"2027-03-31"}`).status() == 204
    expect reported() == "725 lasts"

    // The station uses 190. The new pocket takes 100, and then five a day as the station's did.
    _ = scenes.add(admin(), "/bookings", scenes.booking_body(1, zoo.hotel.rack, 1, "2027-06-01"))
    expect reported() == "725 run out on 2027-08-28, so reprint on 2027-08-07"
  })
}

// The report's `stock`, with its dates counted from today.
fn stock(in_stock: Int, forecast: Str, runs_out_on: Int? = none, reprint_on: Int? = none) -> Text {
  dates = [runs_out_on, reprint_on].map(day => json.encode(day.map(days => in_days(days))))
  "\{\"in_stock\":{in_stock},\"runs_out_on\":{dates[0]},\"reprint_on\":{dates[1]},\"forecast\":\"{forecast}\"}"
}

fn Ferry.stock(self) -> Text { @report().json_at("brochures.0.stock") }

test "a booked brochure with no rate isn't said to last" {
  with_server(() => {
    ferry = set_up_ferry()
    unbooked = ferry.stock()
    _ = ferry.fill(ferry.book(), -100)
    expect ferry.stock() == stock(1900, "unknown")
    expect unbooked == stock(2000, "lasts")

    expect admin().post("/editions/{ferry.edition}/write-offs", `{"copies":1900}`).status() == 204
    expect ferry.stock() == stock(0, "runs_out", runs_out_on: 0, reprint_on: 0)
  })
}

test "a new season's reprint date comes from the ended bookings' rates" {
  with_server(() => {
    ferry = set_up_ferry()
    ended = ferry.book(to: -90)
    _ = ferry.fill(ended, -100)
    ended.record("{in_days(-90)}", [Line { edition_id: ferry.edition, found: 50, thrown_away: 50 }])
    new = ferry.book(from: 0, pocket: 2)
    expect ferry.stock() == stock(1900, "runs_out", runs_out_on: 361, reprint_on: 340)

    expect scenes.move_end(new.booking, 100).status() == 204
    expect ferry.stock() == stock(1900, "lasts")
  })
}
