// Plays the public and a careless worker at one rack, and so knows what was really taken. The
// worker throws away whatever they've forgotten to mention, unless the server makes them count it.
import keys
import random
import sim
import server/scenarios { Reply }
import ./scenes { Count, Line, admin, with_server }

with scenarios, Keys, KeyChecks = scenes.test_keys()

// Each client has one brochure, whose id is the same as theirs.
data Booking { id: Int, client: Int, pocket: Int, first: Int, last: Int }

// One pocket changes hands and comes back, and the other has a saved renewal.
const bookings: List<Booking> = [
  Booking { id: 1, client: 1, pocket: 1, first: -12, last: -9 },
  Booking { id: 2, client: 2, pocket: 1, first: -8, last: -5 },
  Booking { id: 3, client: 1, pocket: 1, first: -4, last: -1 },
  Booking { id: 4, client: 2, pocket: 2, first: -12, last: -7 },
  Booking { id: 5, client: 2, pocket: 2, first: -6, last: -1 },
]

// The copies of one edition that are in a pocket for one booking.
data Pile { booking: Booking, edition: Int, copies: Int = 0, taken: Int = 0 }

fn set_up() -> List<Pile> {
  rack = scenes.add_rack(scenes.add_route("Coast"), "Grand Hotel")
  var editions = Map<Int, List<Int>>()
  for name in ["Zoo", "Museum"] {
    brochure = scenes.add_brochure(scenes.add_client(name), "Guide")
    editions[brochure] = [scenes.add_edition(brochure, "A"), scenes.add_edition(brochure, "B")]
    for edition in editions[brochure] { scenes.receive(edition, -12, 1000) }
  }

  var piles = List<Pile>()
  for booking in bookings {
    Booking { client, pocket, first, last, .. } = booking
    scenes.save_booking(scenes.Terms { brochure: client, rack, pocket, from: first, to: last })
    for edition in editions[booking.client] { piles.push(Pile { booking, edition }) }
  }

  piles
}

// What the worker does with the pile at this place in the list.
data Handled { at: Int, booking_id: Int, line: Line }

fn Handled.left_behind(self) -> Int { @line.found - @line.thrown_away + @line.added }

fn send(day: Int, handled: [Handled]) -> Reply {
  pockets = handled
    .group_by(each => each.booking_id)
    .map((booking_id, own) => { Count { booking_id, editions: own.map(each => each.line) } })

  scenes.visit_rack(1, day, pockets)
}

// Counts the bookings that have ended, and comes back that day to clear the pocket and fill it. If
// the server objects, that's all recorded as one visit. Returns false if nothing was done.
fn visit_twice(edit piles: List<Pile>, day: Int, handled: [Handled]) -> Bool {
  ended = handled.filter(each => piles[each.at].booking.last < day)
  current = handled.filter(each => piles[each.at].booking.last >= day)
  if ended.is_empty() or current.all(each => each.line.added == 0) { return false }
  first = send(day, ended)
  if first.status() == 409 { return false }

  cleared = ended.map(each => {
    Handled { ..each, line: Line { ..each.line, thrown_away: each.line.found } }
  })

  if send(day, current).status() != 201 {
    expect admin().delete("/visits/{first.int_at("id")}").status() == 204
    expect send(day, cleared + current).status() == 201
  }

  for each in cleared + current { piles[each.at].copies = each.left_behind() }
  true
}

fn visit_pocket(edit piles: List<Pile>, pocket: Int, day: Int, edit rng: random.Rng) {
  var handled = List<Handled>()
  for at, pile in piles {
    if pile.booking.pocket != pocket or pile.booking.first > day { continue }
    thrown_away = [0, pile.copies, rng.below(pile.copies + 1)][rng.below(3)]
    added = if day <= pile.booking.last { 10 * rng.below(3) } else { 0 }
    line = Line { edition_id: pile.edition, found: pile.copies, thrown_away, added }
    handled.push(Handled { at, booking_id: pile.booking.id, line })
  }

  if rng.below(2) == 0 and visit_twice(edit piles, day, handled) { return }
  var mentioned = List<Handled>()
  for each in handled {
    if rng.below(3) > 0 { mentioned.push(each) }
  }

  if mentioned.is_empty() or send(day, mentioned).status() == 409 {
    expect send(day, handled).status() == 201
    mentioned = copy handled
  }

  for each in handled {
    piles[each.at].copies = if mentioned.has(each) { each.left_behind() } else { 0 }
  }
}

test "whatever a worker forgets to mention, only the public's copies count as taken" (
  seed: sim.Seed,
) {
  set_time_limit(120s)
  with_server(() => {
    var piles = set_up(), rng = random.new(seed)
    for day in -12..0 {
      visit_pocket(edit piles, 1 + rng.below(2), day, edit rng)
      for edit pile in piles {
        taken = min(rng.below(5), pile.copies)
        pile.copies -= taken
        pile.taken += taken
      }
    }

    var everything = List<Handled>()
    for at, pile in piles {
      line = Line { edition_id: pile.edition, found: pile.copies }
      everything.push(Handled { at, booking_id: pile.booking.id, line })
    }

    expect send(0, everything).status() == 201
    for client in [1, 2] {
      expect admin().get("/clients/{client}/report").int_at("total.taken")
        == piles.sum(pile => if pile.booking.client == client { pile.taken } else { 0 })
    }
  })
}
