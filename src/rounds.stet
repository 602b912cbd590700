// What the next round needs. A packing list is worked out afresh each time and never saved, so it
// can't name an edition that has since been withdrawn.
import error
import json { Json }
import time { Date }
import server/db { Tx }
import server/http
import server/verbs { Verbs }
import ./access { Employee }
import ./api
import ./calendar { GivenDate }
import ./closed_days
import ./pockets { Held, PerDay, Pocket }
import ./rules/opening { ClosedRacks }
import ./rules/packing { Allotment }
import ./stock { Stocked }

pub fn add_routes(edit router: http.Router<Text>) {
  router.query("GET /racks/:id/pockets", show_rack)

  // This reads every pocket in the network.
  router.with(api.heavy_read, group => group.query("GET /packing-lists", show_packing_lists))
}

// ## What a worker should find at a rack

data PocketView is Json {
  booking_id: Int,
  pocket: Int,
  brochure_id: Int,
  capacity: Int,
  has_ended: Bool,
  counted_on: Date?,
  contents: List<Held>,
  copies_per_day: PerDay?,
  copies_needed: Int,
}

data RackView is Json { pockets: List<PocketView> }

// A booking that has ended is listed until its copies have been counted out.
fn show_rack(employee: Employee, edit tx: Tx, id: Int) -> RackView {
  today = calendar.today()
  api.must_exist(edit tx, employee.reach.racks(), id)
  started = employee.reach.bookings().where("rack_id = {id} and starts_on <= {today}")
  to_count = pockets.load(edit tx, employee.reach, started)
    .filter(pocket => pocket.booking.runs_on(today) or pocket.carryover.left_behind > 0)
  closed = closed_days.of_rack(edit tx, employee.reach, id, today)

  RackView {
    pockets: to_count.map(pocket => PocketView {
      booking_id: pocket.booking.id,
      pocket: pocket.booking.pocket,
      brochure_id: pocket.booking.brochure_id,
      capacity: pocket.booking.capacity,
      has_ended: not pocket.booking.runs_on(today),
      counted_on: pocket.counted_on,
      contents: pocket.contents,
      copies_per_day: pocket.copies_per_day(),
      copies_needed: pocket.copies_needed(today, closed),
    }),
  }
}

// ## Packing lists

data Round is http.Query { day: GivenDate? = none, route_id: Int? = none }

data Item is Json {
  brochure_id: Int,
  title: Text,
  edition_id: Int,
  edition: Text,
  bundles: Int,
  copies: Int,
}

data Shortage is Json { brochure_id: Int, copies: Int }

data PackingList is Json { route_id: Int, items: List<Item> = [], shortages: List<Shortage> = [] }

data PackingLists is Json { day: Date, routes: List<PackingList> }

// Every route is packed even if only one is asked for, so that no bundle is promised to two.
fn show_packing_lists(employee: Employee, edit tx: Tx, round: Round) -> PackingLists {
  today = calendar.today()
  day: Date = round.day else today
  error.check(day >= today, "that round is in the past")
  if round.route_id is some(id) { api.must_exist(edit tx, employee.routes(), id) }

  running =
    employee.reach.bookings().where("starts_on <= {day} and (ends_on is null or ends_on >= {day})")
  booked = pockets.load(edit tx, employee.reach, running)
  needs =
    needs_by_brochure(booked, closed_days.since_counted(edit tx, employee.reach, booked, day), day)
  editions = stock.by_brochure(edit tx, employee.reach)

  var lists = Map<Int, PackingList>()
  for brochure_id in needs.keys().sorted() {
    pack_brochure(edit lists, brochure_id, editions.get(brochure_id) else [], needs[brochure_id])
  }

  asked_for =
    lists.values().filter(list => round.route_id is none or round.route_id == list.route_id)
  PackingLists { day, routes: asked_for.sorted_by(list => list.route_id) }
}

// The copies that are needed, by brochure and then by route. A closed rack needs none.
fn needs_by_brochure(
  booked: [Pocket],
  closed_by_rack: ClosedRacks,
  day: Date,
) -> Map<Int, Map<Int, Size>> {
  var needs = Map<Int, Map<Int, Size>>()
  for pocket in booked {
    closed = closed_by_rack.of(pocket.booking.rack_id)
    need = if closed.is_open_on(day.day_number()) { pocket.copies_needed(day, closed) } else { 0 }
    edit by_route = needs.get_or_insert(pocket.booking.brochure_id, Map())
    by_route.get_or_insert(pocket.route_id, 0) += need
  }

  needs
}

fn pack_brochure(
  edit lists: Map<Int, PackingList>,
  brochure_id: Int,
  editions: [Stocked],
  needs: Map<Int, Size>,
) {
  plan = packing.pack(editions.map(edition => edition.supply), needs.values())
  for at, route_id in needs.keys() {
    edit list = lists.get_or_insert(route_id, PackingList { route_id })
    list.items.append(items_for(at, plan.allotments, editions))
    if plan.short_by[at] > 0 {
      list.shortages.push(Shortage { brochure_id, copies: plan.short_by[at] })
    }
  }
}

// What a route's list says of one brochure.
fn items_for(route: Size, allotments: [Allotment], editions: [Stocked]) -> List<Item> {
  claim result.sum(item => item.copies) == packing.sent_to(route, allotments)
  claim every item in result {
    any each in allotments {
      item.edition_id == each.supply.edition_id and each.bundles.get(route) == some(item.bundles)
    }
  }

  claim every item in result {
    any edition in editions {
      item.edition_id == edition.supply.edition_id
        and item.edition == edition.name
        and not edition.supply.is_withdrawn
        and item.copies == item.bundles * edition.supply.bundle_size
    }
  }

  var items = List<Item>()
  for allotment in allotments {
    if allotment.bundles[route] == 0 { continue }
    edition = editions.first_where(each => each.supply == allotment.supply)
      else panic("only the editions that were offered are packed")
    items.push(Item {
      brochure_id: edition.brochure_id,
      title: edition.title,
      edition_id: allotment.supply.edition_id,
      edition: edition.name,
      bundles: allotment.bundles[route],
      copies: allotment.copies(route),
    })
  }

  items
}
