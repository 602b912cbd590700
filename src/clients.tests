import keys
import server/scenarios { anonymous }
import ./scenes { admin, with_server, with_token }

with scenarios, Keys, keys.KeyChecks = scenes.test_keys()

test "a manager adds a client, and a stranger can't" {
  with_server(() => {
    expect admin().post("/clients", `{"name":"Zoo"}`).int_at("id") == 1
    expect admin().post("/clients", `{"name":""}`).status() == 400
    expect anonymous().post("/clients", `{"name":"Zoo"}`).status() == 401
    expect with_token("eve", "a guess").post("/clients", `{"name":"Zoo"}`).status() == 401
  })
}
