import keys
import server/scenarios
import ./scenes { add_advertiser, add_client, add_employee, admin, with_server }

with scenarios, Keys, KeyChecks = scenes.test_keys()

test "only a manager hands out tokens, and a token ends when it's replaced or revoked" {
  with_server(() => {
    (wes, wanda) = (add_employee("wes", "route_worker"), add_employee("wanda", "warehouse"))
    for employee in [wes, wanda] {
      expect employee.get("/clients").status() == 200
      expect employee.get("/accounts").status() == 403
      expect employee.post("/accounts/2/token", "").status() == 403
    }

    expect admin().post("/accounts/2/token", "").status() == 201
    expect admin().delete("/accounts/3/token").status() == 204
    expect wes.get("/clients").status() == 401 and wanda.get("/clients").status() == 401
  })
}

test "the admin's token is a setting, so a request to revoke or replace it is refused" {
  with_server(() => {
    for reply in [admin().delete("/accounts/1/token"), admin().post("/accounts/1/token", "")] {
      expect reply.status() == 409 and reply.text_at("code") == "admin_token"
    }

    expect admin().get("/accounts").status() == 200
  })
}

test "a token stops working exactly when a manager is told that it's revoked or replaced" {
  with_server(() => {
    holders = [
      admin(),
      add_advertiser("zoe", add_client("Zoo")),
      add_employee("wes", "route_worker"),
      add_employee("wanda", "warehouse"),
      add_employee("meg", "manager"),
    ]

    (manager, method) = (add_employee("max", "manager"), each("DELETE", "POST"))
    expect manager.get("/accounts").int_at("items.size") == holders.size + 1
    for at, holder in holders {
      is_done = manager.call(method, "/accounts/{at + 1}/token", "").status() is 201 | 204
      expect holder.get("/clients").status() == if is_done { 401 } else { 200 }
    }
  })
}

test "an advertiser's account belongs to one client, and sees no other" {
  with_server(() => {
    (_, museum) = (add_client("Zoo"), add_client("Museum"))
    seen = add_advertiser("mo", museum).get("/clients")
    expect seen.json_at("items") == `[{"id":2,"name":"Museum"}]`
    expect admin().get("/accounts").int_at("items.1.client_id") == museum

    for (body, status) in [
      (`{"name":"x","role":"advertiser"}`, 400),
      (`{"name":"x","role":"warehouse","client_id":1}`, 400),
      (`{"name":"x","role":"advertiser","client_id":9}`, 404),
    ] {
      expect admin().post("/accounts", body).status() == status
    }
  })
}
