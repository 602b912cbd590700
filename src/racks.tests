import keys
import server/scenarios
import ./scenes { add_advertiser, add_client, add_employee, admin, with_server }

with scenarios, Keys, KeyChecks = scenes.test_keys()

test "a manager puts racks on routes, which only employees see" {
  with_server(() => {
    (coast, town) = (scenes.add_route("Coast"), scenes.add_route("Town"))
    (_, station) = (scenes.add_rack(coast, "Grand Hotel"), scenes.add_rack(coast, "Station"))
    wes = add_employee("wes", "route_worker")
    moved = json.object().put("route_id", town).put("location", "Central Station").finish()
    expect wes.put("/racks/{station}", moved).status() == 403
    expect admin().put("/racks/{station}", moved).status() == 204
    expect admin().post("/racks", `{"route_id":9,"location":"Pier"}`).status() == 404

    expect wes.get("/routes").int_at("items.size") == 2
    expect wes.get("/racks?route_id={town}").json_at("items")
      == `[{"id":2,"route_id":2,"location":"Central Station"}]`

    zoe = add_advertiser("zoe", add_client("Zoo"))
    expect zoe.get("/routes").status() == 403 and zoe.get("/racks").status() == 403
  })
}
