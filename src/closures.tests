// Days are counted from today.
import keys
import server/scenarios
import ./rules/pickup { Line }
import ./scenes { add_advertiser, add_employee, admin, close_rack, closure_body, with_server }

with scenarios, Keys, KeyChecks = scenes.test_keys()

test "a closure needs both of its days, in order, and a rack" {
  with_server(() => {
    path = "/racks/{scenes.set_up_ferry().rack}/closures"
    expect admin().post(path, closure_body(from: -5, through: -6)).status() == 400
    for body in [
      `{"from":"2027-02-24"}`,
      `{"through":"2027-02-24"}`,
      `{"from":"1999-12-31","through":"2027-02-24"}`,
    ] {
      expect admin().post(path, body).status() == 400
    }

    expect admin().get(path).json_at("items") == "[]"
    expect admin().post("/racks/9/closures", closure_body(from: -5, through: -5)).status() == 404
    expect admin().get("/racks/9/closures").status() == 404
  })
}

test "employees and the rack's advertisers list a closure, and only a manager adds or deletes one" {
  with_server(() => {
    (ferry, other) = (scenes.set_up_ferry(), scenes.set_up_ferry())
    _ = (ferry.book(), other.book())
    (path, body) = ("/racks/{ferry.rack}/closures", closure_body(from: -5, through: -5))
    id = scenes.add(admin(), path, body)
    for caller in [
      add_employee("wes", "route_worker"),
      add_employee("wanda", "warehouse"),
      add_advertiser("fay", ferry.client),
    ] {
      expect caller.get(path).json_at("items")
        == `[{"id":1,"from":"2027-02-24","through":"2027-02-24"}]`
      expect caller.post(path, body).status() == 403
      expect caller.delete("/closures/{id}").status() == 403
    }

    rival = add_advertiser("rex", other.client)
    expect rival.get(path).status() == 404
    _ = scenes.Ferry { ..other, rack: ferry.rack }.book(from: -100, to: -99, pocket: 2)
    expect rival.get(path).int_at("items.size") == 1

    expect admin().delete("/closures/{id}").status() == 204
    expect admin().delete("/closures/{id}").status() == 404
    expect admin().get(path).json_at("items") == "[]"
  })
}

test "a rack's closures may overlap, and are listed by id in pages" {
  with_server(() => {
    (ferry, other) = (scenes.set_up_ferry(), scenes.set_up_ferry())
    _ = close_rack(other.rack, from: 0, through: 0)
    for from in [5, -5, 5] { _ = close_rack(ferry.rack, from, through: 9) }

    path = "/racks/{ferry.rack}/closures"
    first = admin().get("{path}?limit=2")
    expect [0, 1].map(at => first.int_at("items.{at}.id")) == [2, 3]
    expect admin().get("{path}?after={first.text_at("next")}").json_at("items")
      == `[{"id":4,"from":"2027-03-06","through":"2027-03-10"}]`
  })
}

test "visits, copies taken, the rack view and the reprint date take no account of a closure" {
  with_server(() => {
    ferry = scenes.set_up_ferry("Grand Hotel")
    spot = ferry.book()
    _ = ferry.fill(spot, -100)
    closure = close_rack(ferry.rack, from: -90, through: 0)
    visit = spot.visit("{scenes.in_days(-85)}", [Line { edition_id: ferry.edition, found: 70 }])
    expect visit.status() == 201 and visit.int_at("pockets.0.taken") == 30
    expect ferry.pocket("copies_per_day") == "2.00" and ferry.pocket("copies_needed") == "100"

    report = ferry.report()
    expect report.int_at("total.taken") == 30
    expect report.text_at("brochures.0.stock.forecast") == "runs_out"
    scenes.delete_closure(closure)
    expect ferry.report().body == report.body
  })
}
