import keys
import server/scenarios
import ./scenes { add_advertiser, add_client, add_employee, admin, in_days, with_server }

with scenarios, Keys, KeyChecks = scenes.test_keys()

fn dated(day: Int) -> Text { json.object().put("day", in_days(day)).finish() }

test "the warehouse records an edition, and withdraws it once" {
  with_server(() => {
    (wanda, wes) = (add_employee("wanda", "warehouse"), add_employee("wes", "route_worker"))
    path = "/brochures/{scenes.add_brochure(add_client("Zoo"), "Zoo map")}/editions"
    body = `{"name":"Spring","bundle_size":25}`
    expect wes.post(path, body).status() == 403
    id = scenes.add(wanda, path, body)
    expect wanda.post(path, body).text_at("code") == "name_taken"
    expect wanda.post(path, `{"name":"Fall","bundle_size":0}`).status() == 400

    withdrawal = "/editions/{id}/withdrawal"
    expect wes.post(withdrawal, `{}`).status() == 403
    expect wanda.post(withdrawal, dated(1)).text_at("code") == "future_day"
    expect wanda.post(withdrawal, `{"day":"0227-03-01"}`).status() == 400
    expect wanda.post(withdrawal, `{}`).status() == 204
    expect wanda.post(withdrawal, dated(-28)).text_at("code") == "withdrawn"
    expect wes.get(path).text_at("items.0.withdrawn_on") == "{in_days(0)}"
  })
}

test "an advertiser sees only their own brochures and editions" {
  with_server(() => {
    (zoo, museum) = (add_client("Zoo"), add_client("Museum"))
    (map, guide) =
      (scenes.add_brochure(zoo, "Zoo map"), scenes.add_brochure(museum, "Museum guide"))
    _ = scenes.add_edition(map, "Spring")
    zoe = add_advertiser("zoe", zoo)
    expect zoe.get("/brochures").int_at("items.size") == 1
    expect zoe.get("/brochures/{map}/editions").text_at("items.0.name") == "Spring"
    expect zoe.get("/brochures/{guide}/editions").status() == 404
  })
}

// It's 09:00 today in UTC.
test "today is the date in the network's time zone" {
  with_server(settings: ["TIME_ZONE=Pacific/Honolulu"], () => {
    map = scenes.add_brochure(add_client("Zoo"), "Zoo map")
    expect admin().post("/editions/{scenes.add_edition(map, "Spring")}/withdrawal", `{}`).status()
      == 204
    expect admin().get("/brochures/{map}/editions").text_at("items.0.withdrawn_on")
      == "{in_days(-1)}"
  })
}
