// These start from rows that an earlier release saved.
import keys
import sql
import server/scenarios
import server/test_db
import ./database
import ./main
import ./scenes { Ferry, admin, close_rack, delete_closure }

with scenarios, Keys, KeyChecks = scenes.test_keys()

const ferry = Ferry { client: 1, brochure: 1, edition: 1, route: 1, rack: 1 }

// The rows are saved before the scene's clock starts on this day.
const today: Sql = "'2027-03-01'::date"

const booking: Sql = """
  insert into client (name) values ('Ferry');
  insert into brochure (client_id, title, reprint_lead_days) values (1, 'Timetable', 21);
  insert into edition (brochure_id, name, bundle_size) values (1, 'Winter', 25);
  insert into route (name) values ('Harbor');
  insert into rack (route_id, location) values (1, 'Pier');
  insert into booking (brochure_id, rack_id, pocket, capacity, daily_fee_cents, starts_on)
  values (1, 1, 1, 100, 30, {today} - 100);
  create table seen (day int, found int, taken int, empty_days int, stocked_days int)
  """

// The pocket was filled at each visit that's in `seen`. The database's rules expect one at a time.
const visits: Sql = """
  alter table pocket_count disable trigger user;
  with visits as (
    insert into visit (rack_id, day, account_id)
    select 1, {today} + day, 1 from seen order by day returning id, day
  ), counts as (
    insert into pocket_count
    select 1, visits.day, id, found, 0, 0, 100 - found, 100, taken, empty_days, stocked_days
    from visits join seen on visits.day = {today} + seen.day returning *
  ), lines as (
    insert into edition_count select 1, day, 1, found, 0, 0, added from counts
  )
  insert into stock_day select 1, day, added + 25, 0, added, 0 from counts;
  set constraints all immediate;
  alter table pocket_count enable trigger user
  """

fn upgrade(rows: Sql, scene: fn()) {
  before = database.Migrations.steps[..30]  // The last of these creates the closures' table.
  test_db.run(main.main, before, inserts: [booking, rows, visits], scene)
}

fn empty_days(visit_ids: [Int]) -> List<Int> {
  visit_ids.map(id => admin().get("/visits/{id}").int_at("pockets.0.empty_days"))
}

// It loses five a day, and was taken to have run out on day -70.
const with_a_closure: Sql = """
  insert into seen values (-100, 0, 0, 0, null), (-90, 50, 50, 0, 10), (0, 0, 100, 70, null);
  insert into closure (rack_id, starts_on, ends_on) values (1, {today} - 90, {today} - 22)
  """

test "a closed rack keeps its estimates, without the closed days, until its closures change" {
  upgrade(with_a_closure, () => {
    expect ferry.totals() == [150, 21, 21, 630] and empty_days([3]) == [21]
    _ = close_rack(ferry.rack, from: 50, through: 60)
    expect ferry.totals() == [150, 1, 1, 30] and empty_days([3]) == [1]
    delete_closure(1)
    expect ferry.totals() == [150, 70, 70, 2100]
  })
}

// It loses five a day, and ran out three times running before that made a third of a gap empty.
const under_an_old_rule: Sql = """
  insert into seen values (-100, 0, 0, 0, null), (-90, 50, 50, 0, 10), (-69, 0, 100, 1, null),
    (-48, 0, 100, 1, null), (-27, 0, 100, 1, null)
  """

test "an estimate from older rules only changes while a closure reaches it" {
  upgrade(under_an_old_rule, () => {
    before = ferry.report().body
    _ = close_rack(ferry.rack, from: -20, through: 60)
    expect empty_days([3, 4, 5]) == [1, 1, 1]
    delete_closure(1)

    // This leaves the rate as it was, so it reaches no other gap.
    delete_after(close_rack(ferry.rack, from: -80, through: -80), empty: [0, 1, 1])
    delete_after(close_rack(ferry.rack, from: -30, through: -28), empty: [1, 1, 6])
    delete_after(close_rack(ferry.rack, from: -95, through: -91), empty: [11, 11, 11])
    expect ferry.report().body == before and ferry.pocket("copies_per_day") == "5.00"
  })
}

fn delete_after(closure: Int, empty: [Int]) {
  expect empty_days([3, 4, 5]) == empty
  delete_closure(closure)
}
