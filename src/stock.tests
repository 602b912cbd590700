import keys
import tasks
import server/scenarios { Reply }
import ./scenes { add_brochure, add_client, add_edition, admin, in_stock, with_server }

with scenarios, Keys, KeyChecks = scenes.test_keys()

fn add_map() -> Int {
  add_edition(add_brochure(add_client("Zoo"), "Zoo map"), "Spring")
}

fn throw_away(edition_id: Int, day: Int, copies: Int) -> Reply {
  body = json.object().put("day", scenes.in_days(day)).put("copies", copies).finish()
  admin().post("/editions/{edition_id}/write-offs", body)
}

test "stock never falls below zero on any day, however late a write-off is recorded" {
  with_server(() => {
    id = add_map()
    scenes.receive(id, -50, 100)
    scenes.receive(id, -9, 500)
    expect throw_away(id, -28, 70).status() == 204
    expect throw_away(id, -51, 1).text_at("code") == "not_enough_stock"
    expect throw_away(id, -50, 31).text_at("code") == "not_enough_stock"
    expect throw_away(id, -50, 30).status() == 204
    expect throw_away(id, -9, -5).status() == 400
    expect throw_away(id + 1, -9, 5).status() == 404

    days = admin().get("/editions/{id}/stock")
    expect [0, 1, 2].map(at => days.int_at("items.{at}.in_stock")) == [500, 0, 70]
    expect days.int_at("items.2.received") == 100 and days.int_at("items.2.written_off") == 30
  })
}

test "two write-offs at once can't both take the last copies" {
  with_server(() => {
    id = add_map()
    scenes.receive(id, -50, 100)
    statuses = tasks.map_index(2, i => throw_away(id, -28 + i, 60).status())
    expect statuses.sorted() == [204, 409]
    expect in_stock(id) == 40
  })
}

test "a receipt that's sent again under its key is counted once, even if a reply is lost" {
  with_server(() => {
    (id, keeper) = (add_map(), admin().with_header("idempotency-key", "k"))
    path = "/editions/{id}/receipts"
    _ = simulate(only: [:lost_reply], () => keeper.post(path, `{"copies":100}`))
    expect keeper.post(path, `{"copies":100}`).status() == 204
    expect in_stock(id) == 100
  })
}
