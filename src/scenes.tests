// Helpers for the tests that run the real server beside an empty database, on a simulated network
// and clock. Every day is counted from today, so -1 is yesterday.
import json { Json }
import keys { FakeKeys }
import time { Date }
import server/db { Schema }
import server/scenarios { Reply, TestClient, as_user }
import server/test_db
import ./database
import ./main

// A scene's clock starts on this day.
const today = Date { year: 2027, month: 3, day: 1 }

// The last day that a date can have.
pub const last_day = time.days_between(today, Date { year: 9999, month: 12, day: 31 })

pub fn in_days(days: Int) -> Date { today.plus_days(days) else panic("it's within the calendar") }

// ## The server and its callers

const admin_token: Str = "the admin's token for tests"

// The test database accepts any client, so its password is empty.
pub fn test_keys() -> FakeKeys {
  FakeKeys.with_keys([("DATABASE_URL", "".bytes), ("ADMIN_TOKEN", admin_token.bytes)])
}

pub fn with_server(settings: [Str] = [], scene: fn()) {
  test_db.run(main.main, database.Migrations.steps, settings: settings, scene)
}

pub fn with_token(name: Str, token: Str) -> TestClient {
  as_user(name).with_header("authorization", "Bearer {token}")
}

pub fn admin() -> TestClient { with_token("admin", admin_token) }

// Sends a request that has to add a row, and returns the row's id.
pub fn add(client: TestClient, path: Str, body: Str) -> Int {
  reply = client.post(path, body)
  expect reply.status() == 201
  reply.int_at("id")
}

fn sign_in_as(name: Str, account_id: Int) -> TestClient {
  with_token(name, admin().post("/accounts/{account_id}/token", "").text_at("token"))
}

pub fn add_employee(name: Str, role: Str) -> TestClient {
  body = json.object().put("name", name).put("role", role).finish()
  sign_in_as(name, add(admin(), "/accounts", body))
}

pub fn add_advertiser(name: Str, client_id: Int) -> TestClient {
  body = json.object().put("name", name).put("role", "advertiser").put("client_id", client_id)
  sign_in_as(name, add(admin(), "/accounts", body.finish()))
}

// ## Clients, stock and racks

pub fn add_client(name: Str) -> Int {
  add(admin(), "/clients", json.object().put("name", name).finish())
}

pub fn add_brochure(client_id: Int, title: Str) -> Int {
  add(admin(), "/brochures", json.object().put("client_id", client_id).put("title", title).finish())
}

pub fn add_edition(brochure_id: Int, name: Str, bundle_size: Int = 25) -> Int {
  body = json.object().put("name", name).put("bundle_size", bundle_size).finish()
  add(admin(), "/brochures/{brochure_id}/editions", body)
}

pub fn receive(edition_id: Int, day: Int, copies: Int) {
  body = json.object().put("day", in_days(day)).put("copies", copies).finish()
  expect admin().post("/editions/{edition_id}/receipts", body).status() == 204
}

pub fn withdraw(edition_id: Int, day: Int) {
  body = json.object().put("day", in_days(day)).finish()
  expect admin().post("/editions/{edition_id}/withdrawal", body).status() == 204
}

pub fn in_stock(edition_id: Int) -> Int {
  admin().get("/editions/{edition_id}/stock").int_at("items.0.in_stock")
}

pub fn add_route(name: Str) -> Int {
  add(admin(), "/routes", json.object().put("name", name).finish())
}

pub fn add_rack(route_id: Int, location: Str) -> Int {
  add(admin(), "/racks", json.object().put("route_id", route_id).put("location", location).finish())
}

// ## Bookings

pub data Terms {
  brochure: Int,
  rack: Int,
  pocket: Int = 1,
  capacity: Int = 100,
  fee: Int = 30,
  from: Int = -100,
  to: Int? = none,
}

pub fn try_booking(terms: Terms) -> Reply {
  body = json.object()
    .put("brochure_id", terms.brochure)
    .put("rack_id", terms.rack)
    .put("pocket", terms.pocket)
    .put("capacity", terms.capacity)
    .put("daily_fee_cents", terms.fee)
    .put("starts_on", in_days(terms.from))
    .put("ends_on", terms.to.map(day => in_days(day)))
  admin().post("/bookings", body.finish())
}

// Saves a booking without asking the server, which would refuse a renewal.
pub fn save_booking(terms: Terms) {
  with db.Pool = db.new_pool(), db.Db = test_db.of_scene() {
    _ = db.execute(db.unchecked("""
      insert into booking
        (brochure_id, rack_id, pocket, capacity, daily_fee_cents, starts_on, ends_on)
      values ({terms.brochure}, {terms.rack}, {terms.pocket}, {terms.capacity}, {terms.fee},
        {in_days(terms.from)}, {terms.to.map(day => in_days(day))})
      """))
  }
}

pub fn move_end(booking_id: Int, day: Int) -> Reply {
  admin().put("/bookings/{booking_id}/end", json.object().put("ends_on", in_days(day)).finish())
}

pub fn fee_body(from: Int, cents: Int) -> Text {
  json.object().put("from", in_days(from)).put("daily_fee_cents", cents).finish()
}

pub fn set_fee(booking_id: Int, from: Int, cents: Int) -> Reply {
  admin().post("/bookings/{booking_id}/fees", fee_body(from, cents))
}

pub fn set_capacity(booking_id: Int, capacity: Int) -> Reply {
  admin().put("/bookings/{booking_id}/capacity", json.object().put("capacity", capacity).finish())
}

// ## Visits

// What a worker sends. These aren't the service's own types, so that a change to those is noticed.
pub data Line is Json {
  edition_id: Int,
  found: Int,
  thrown_away: Int = 0,
  returned: Int = 0,
  added: Int = 0,
}

pub data Count is Json { booking_id: Int, editions: List<Line> }

pub fn visit_rack(rack_id: Int, day: Int, counts: [Count], worker: TestClient? = none) -> Reply {
  body = json.object().put("day", in_days(day)).put("pockets", counts).finish()
  (worker else admin()).post("/racks/{rack_id}/visits", body)
}

// ## Closures

pub fn closure_body(from: Int, through: Int) -> Text {
  json.object().put("from", in_days(from)).put("through", in_days(through)).finish()
}

// Returns the closure's id.
pub fn close_rack(rack_id: Int, from: Int, through: Int) -> Int {
  add(admin(), "/racks/{rack_id}/closures", closure_body(from, through))
}

pub fn delete_closure(id: Int) { expect admin().delete("/closures/{id}").status() == 204 }

// ## Packing lists

data Item { edition: Text, bundles: Int, copies: Int }
data Shortage { copies: Int }
data PackingList { items: List<Item> = [], shortages: List<Shortage> = [] }
data PackingLists is Json { routes: List<PackingList> }

// Each route's items and shortages, in a few words.
pub fn packed(day: Int? = none, route: Int? = none) -> List<Text> {
  query = query_of([day.map(days => "day={in_days(days)}"), route.map(id => "route_id={id}")])
  json.decode<PackingLists>(admin().get("/packing-lists{query}").body).routes.map(list => {
    items = list.items.map(item => "{item.bundles} {item.edition} = {item.copies}")
    (items + list.shortages.map(shortage => "{shortage.copies} short")).join(", ")
  })
}

fn query_of(fields: [Text?]) -> Text { "?{fields.filter_map(field => copy field).join("&")}" }

// ## Reports and statements

// The query for a report on these days.
pub fn period(from: Int? = none, to: Int? = none) -> Text {
  query_of([from.map(day => "from={in_days(day)}"), to.map(day => "to={in_days(day)}")])
}

pub fn statement_body(through: Int, from: Int? = none) -> Text {
  json.object().put("through", in_days(through)).put("from", from.map(day => in_days(day))).finish()
}

pub fn issue(client_id: Int, through: Int, from: Int? = none) -> Reply {
  admin().post("/clients/{client_id}/statements", statement_body(through, from))
}

pub fn draft(client_id: Int, through: Int, from: Int? = none) -> Reply {
  start = if from is some(day) { "&from={in_days(day)}" } else { "" }
  admin().get("/clients/{client_id}/draft-statement?through={in_days(through)}{start}")
}

pub fn close_month(through: Int) -> Reply {
  admin().post("/statements", json.object().put("through", in_days(through)).finish())
}

// ## The world that most tests start from

// A client with one brochure of one edition, and the rack that it's booked into.
pub data Ferry { client: Int, brochure: Int, edition: Int, route: Int, rack: Int }

// The rack is on a new route, and nothing is booked yet. The copies came on day -100, in bundles of
// 25.
pub fn set_up_ferry(copies: Int = 2000) -> Ferry {
  client = add_client("Ferry")
  brochure = add_brochure(client, "Timetable")
  edition = add_edition(brochure, "Winter")
  if copies > 0 { receive(edition, -100, copies) }
  route = add_route("Harbor")
  Ferry { client, brochure, edition, route, rack: add_rack(route, "Grand Hotel") }
}

// The same client at a new rack, which is on the same route unless another is given.
pub fn Ferry.at_station(self, route: Int? = none) -> Ferry {
  on = route else @route
  Ferry { ..self, route: on, rack: add_rack(on, "Station") }
}

// Another client, with a like brochure and edition of their own, at the same rack.
pub fn Ferry.add_rival(self) -> Ferry { Ferry { ..set_up_ferry(), route: @route, rack: @rack } }

pub fn Ferry.try_booking(
  self,
  from: Int,
  to: Int? = none,
  pocket: Int = 1,
  fee: Int = 30,
) -> Reply {
  try_booking(Terms { brochure: @brochure, rack: @rack, pocket, fee, from, to })
}

pub fn Ferry.book(self, from: Int = -100, to: Int? = none, pocket: Int = 1, fee: Int = 30) -> Spot {
  booking = @try_booking(from, to, pocket, fee).int_at("id")
  Spot { route: @route, rack: @rack, booking, edition: @edition }
}

// A booked pocket, and the edition that it's filled with.
pub data Spot { route: Int, rack: Int, booking: Int, edition: Int }

pub fn Spot.line(
  self,
  found: Int,
  added: Int = 0,
  thrown_away: Int = 0,
  returned: Int = 0,
) -> Line {
  Line { edition_id: @edition, found, thrown_away, returned, added }
}

pub fn Spot.count(self, lines: [Line]) -> Count { Count { booking_id: @booking, editions: lines } }

pub fn Spot.visit(self, day: Int, lines: [Line], worker: TestClient? = none) -> Reply {
  visit_rack(@rack, day, [@count(lines)], worker)
}

pub fn Spot.record(self, day: Int, lines: [Line]) { expect @visit(day, lines).status() == 201 }

// A visit that leaves the pocket as it finds it.
pub fn Spot.find(self, day: Int, found: Int) -> Reply { @visit(day, [@line(found)]) }

// Brings the pocket to 100 copies, and returns the empty days that the visit found.
pub fn Spot.fill(self, day: Int, found: Int = 0) -> Int {
  @visit(day, [@line(found, added: 100 - found)]).int_at("pockets.0.empty_days")
}

// A new client has one pocket, from day -100 with no end.
pub fn book_hotel(copies: Int = 2000) -> (Ferry, Spot) {
  ferry = set_up_ferry(copies)
  (ferry, ferry.book())
}

// That pocket was filled on its first day.
pub fn fill_hotel(copies: Int = 2000) -> (Ferry, Spot) {
  (ferry, hotel) = book_hotel(copies)
  _ = hotel.fill(-100)
  (ferry, hotel)
}

// A new client has a pocket at the hotel, and one at a station on another route.
pub fn book_two_racks(copies: Int) -> (Ferry, Spot, Spot) {
  (ferry, hotel) = book_hotel(copies)
  (ferry, hotel, ferry.at_station(add_route("Town")).book())
}

// The hotel's pocket loses two copies a day, and the station's five. Both were filled on day -8,
// and 270 copies have been delivered.
pub fn measure_two_racks(copies: Int) -> (Ferry, Spot, Spot) {
  (ferry, hotel, station) = book_two_racks(copies)
  _ = (hotel.fill(-18), hotel.fill(-8, found: 80))
  _ = (station.fill(-18), station.fill(-8, found: 50))
  (ferry, hotel, station)
}

pub fn Ferry.report(self, query: Str = "") -> Reply {
  admin().get("/clients/{@client}/report{query}")
}

// The copies taken, the empty days, the credited days and the credit in cents.
pub fn Ferry.totals(self, query: Str = "") -> List<Int> {
  report = @report(query)
  ["taken", "empty_days", "credited_days", "credit_cents"].map(name => {
    report.int_at("total.{name}")
  })
}

// A field of the rack's first pocket.
pub fn Ferry.pocket(self, field: Str) -> Text {
  admin().get("/racks/{@rack}/pockets").json_at("pockets.0.{field}")
}

// Issues a statement, which has to be the same as its draft and as what's then read back.
pub fn Ferry.bill(self, through: Int, from: Int? = none) -> Reply {
  drafted = draft(@client, through, from)
  issued = issue(@client, through, from)
  expect drafted.status() == 200 and issued.status() == 201
  expect issued.body == drafted.body and issued.body == @statement(issued.int_at("number")).body
  issued
}

pub fn Ferry.statement(self, number: Int) -> Reply {
  admin().get("/clients/{@client}/statements/{number}")
}

pub fn Ferry.listed_totals(self) -> List<Int> {
  list = admin().get("/clients/{@client}/statements")
  List.filled_by(list.int_at("items.size"), at => list.int_at("items.{at}.total_cents"))
}
