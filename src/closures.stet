// The days on which a rack is closed, as when its hotel is shut. Closures may overlap.
import error
import json { Json }
import sql { Row }
import time { Date }
import server/db { Page, Tx }
import server/http { Created }
import server/verbs { Verbs }
import ./access { Manager, Reach, Viewer }
import ./api { Added, Paging }
import ./calendar { GivenDate, Period }
import ./estimates
import ./pockets { Pocket }
import ./rules/opening { Closed }

pub fn add_routes(edit router: http.Router<Text>) {
  router.query("GET /racks/:id/closures", list_closures)

  // These go through every count that the rack has had.
  router.with(http.Options { cpu: 5s, time_limit: 10m }, group => {
    group.change("POST /racks/:id/closures", add_closure)
    group.change("DELETE /closures/:id", take_back)
  })
}

// Both days are included.
data Closure { id: Int, from: Date, through: Date }
Closure is Json

Closure is Row {
  from as "starts_on"
  through as "ends_on"
}

fn list_closures(viewer: Viewer, edit tx: Tx, id: Int, paging: Paging) -> Page<Closure> {
  api.must_exist(edit tx, viewer.reach.racks(), id)
  tx.page<Closure>(viewer.reach.closures().where("rack_id = {id}"), "id", paging.page())
}

data NewClosure is Json { from: GivenDate, through: GivenDate }

fn add_closure(manager: Manager, edit tx: Tx, id: Int, new: NewClosure) -> Created<Added> {
  error.check(new.from <= new.through, "a closure can't end before it starts")
  api.must_exist(edit tx, access.managed_racks(manager), id)
  added = tx.execute_one<Added>("""
    insert into {access.managed_closures(manager)} (rack_id, starts_on, ends_on)
    values ({id}, {new.from}, {new.through}) returning id
    """)

  estimates.redo(edit tx, manager, id)
  api.created(added)
}

fn take_back(manager: Manager, edit tx: Tx, id: Int) {
  closures = access.managed_closures(manager)
  rack_id = tx.execute_one<Int>("delete from {closures} where id = {id} returning rack_id")
  estimates.redo(edit tx, manager, error.found(rack_id))
}

data Spell is Row { rack_id: Int, first_day: Date, last_day: Date }

// When each of these racks is closed, which is right for any day of the period. Closures that
// overlap are joined, so that going through a rack's spans meets each day once, in order.
pub fn load(edit tx: Tx, reach: Reach, rack_ids: [Int], period: Period) -> Map<Int, Closed> {
  spells = tx.all<Spell>("""
    select rack_id, lower(days) as first_day, upper(days) - 1 as last_day from (
      select rack_id, unnest(range_agg(daterange(starts_on, ends_on, '[]'))) as days
      from {reach.closures()}
      where rack_id = any({rack_ids}) and starts_on <= {period.to} and ends_on >= {period.from}
      group by rack_id
    ) joined
    order by first_day
    """)

  var closed = Map<Int, Closed>()
  for rack_id, own in spells.group_by(spell => spell.rack_id) {
    spans = own.map(spell => Period { from: spell.first_day, to: spell.last_day }.span())
    closed[rack_id] = Closed { spans }
  }

  closed
}

// This is right for any day up to `last`.
pub fn of_rack(edit tx: Tx, reach: Reach, rack_id: Int, last: Date) -> Closed {
  period = Period { from: calendar.earliest, to: last }
  load(edit tx, reach, [rack_id], period).get(rack_id) else opening.always_open
}

// When these pockets' racks are closed, which is right from each one's last count up to `last`.
pub fn since_counted(edit tx: Tx, reach: Reach, booked: [Pocket], last: Date) -> Map<Int, Closed> {
  from = booked.map(pocket => min(pocket.unseen_since(), last)).min() else return Map()
  load(edit tx, reach, booked.map(pocket => pocket.booking.rack_id), Period { from, to: last })
}
