import keys
import server/scenarios
import ./scenes { admin, busy_zoo, with_server }

with scenarios, Keys, KeyChecks = scenes.test_keys()

fn reported() -> Text {
  seen = json.decode<Outlook>(admin().get("/clients/1/report").json_at("brochures.0.stock"))
  runs_out_on = seen.runs_out_on else return "{seen.in_stock} will last"
  "{seen.in_stock} run out on {runs_out_on}, so reprint on {seen.reprint_on else runs_out_on}"
}

// Of the 730 in stock, 725 are in bundles. The pockets need 56 today, and then seven a day.
test "the reprint date leaves the printer time before the stock runs out" {
  with_server(() => {
    zoo = busy_zoo(copies: 1000)
    expect reported() == "725 run out on 2027-06-05, so reprint on 2027-05-15"

    scenes.withdraw(zoo.edition, "2027-03-01")
    expect reported() == "0 run out on 2027-03-01, so reprint on 2027-03-01"
  })
}

test "the reprint date follows the bookings as they end and begin" {
  with_server(() => {
    zoo = busy_zoo(copies: 1000)
    expect admin().put("/bookings/1/end", `{"ends_on":"2027-02-28"}`).status() == 204
    expect admin().put("/bookings/2/end", `{"ends_on":"2027-03-31"}`).status() == 204
    expect reported() == "725 will last"

    // The station uses 190. The new pocket takes 100, and then five a day as the station's did.
    _ = scenes.add(admin(), "/bookings", scenes.booking_body(1, zoo.hotel.rack, 1, "2027-06-01"))
    expect reported() == "725 run out on 2027-08-28, so reprint on 2027-08-07"
  })
}
