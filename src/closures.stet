// A manager records the days on which a rack is closed, as when its hotel is shut. Closures may
// overlap.
import error
import json { Json }
import sql { Row }
import time { Date }
import server/db { Page, Tx }
import server/http { Created }
import server/verbs { Verbs }
import ./access { Manager, Viewer }
import ./api { Added, Paging }
import ./calendar { GivenDate }
import ./estimates

pub fn add_routes(edit router: http.Router<Text>) {
  router.query("GET /racks/:id/closures", list_closures)

  // These go through every count that the rack has had.
  router.with(http.Options { cpu: 5s, time_limit: 10m }, group => {
    group.change("POST /racks/:id/closures", add_closure)
    group.change("DELETE /closures/:id", take_back)
  })
}

// Both days are included.
data Closure { id: Int, from: Date, through: Date }
Closure is Json

Closure is Row {
  from as "starts_on"
  through as "ends_on"
}

fn list_closures(viewer: Viewer, edit tx: Tx, id: Int, paging: Paging) -> Page<Closure> {
  api.must_exist(edit tx, viewer.reach.racks(), id)
  tx.page<Closure>(viewer.reach.closures().where("rack_id = {id}"), "id", paging.page())
}

data NewClosure is Json { from: GivenDate, through: GivenDate }

fn add_closure(manager: Manager, edit tx: Tx, id: Int, new: NewClosure) -> Created<Added> {
  error.check(new.from <= new.through, "a closure can't end before it starts")
  api.must_exist(edit tx, access.managed_racks(manager), id)
  added = tx.execute_one<Added>("""
    insert into {access.managed_closures(manager)} (rack_id, starts_on, ends_on)
    values ({id}, {new.from}, {new.through}) returning id
    """)

  estimates.redo(edit tx, manager, id)
  api.created(added)
}

fn take_back(manager: Manager, edit tx: Tx, id: Int) {
  closures = access.managed_closures(manager)
  rack_id = tx.execute_one<Int>("delete from {closures} where id = {id} returning rack_id")
  estimates.redo(edit tx, manager, error.found(rack_id))
}
