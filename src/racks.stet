// The racks, and the routes that they're visited on.
import json { Json }
import sql { Row }
import server/db { Page, Tx }
import server/http { Created }
import server/verbs { Verbs }
import ./access { Employee, Manager }
import ./api { Added, Name, Paging }

pub fn add_routes(edit router: http.Router<Text>) {
  router.read("GET /routes", list_routes)
  router.change("POST /routes", add_route)
  router.read("GET /racks", list_racks)
  router.change("POST /racks", add_rack)
  router.change("PUT /racks/:id", replace_rack)
}

data Route is Json, Row { id: Int, name: Text }

fn list_routes(employee: Employee, paging: Paging) -> Page<Route> {
  db.page<Route>(employee.routes(), "id", paging.page())
}

data NewRoute is Json { name: Name }

fn add_route(manager: Manager, edit tx: Tx, new: NewRoute) -> Created<Added> {
  routes = access.managed_routes(manager)
  api.created(tx.execute_one<Added>("insert into {routes} (name) values ({new.name}) returning id"))
}

data Rack is Json, Row { id: Int, route_id: Int, location: Text }
data Filter is http.Query { route_id: Int? = none }

fn list_racks(employee: Employee, filter: Filter, paging: Paging) -> Page<Rack> {
  var racks = employee.reach.racks()
  if filter.route_id is some(id) { racks = racks.where("route_id = {id}") }
  db.page<Rack>(racks, "id", paging.page())
}

data NewRack is Json { route_id: Int, location: Name }

fn add_rack(manager: Manager, edit tx: Tx, new: NewRack) -> Created<Added> {
  api.must_exist(edit tx, access.managed_routes(manager), new.route_id)
  api.created(tx.execute_one<Added>("""
    insert into {access.managed_racks(manager)} (route_id, location)
    values ({new.route_id}, {new.location}) returning id
    """))
}

fn replace_rack(manager: Manager, edit tx: Tx, id: Int, new: NewRack) {
  api.must_exist(edit tx, access.managed_routes(manager), new.route_id)
  tx.must_change("""
    update {access.managed_racks(manager)}
    set route_id = {new.route_id}, location = {new.location} where id = {id}
    """)
}
