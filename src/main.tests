// These tests run the real server beside an empty database, on a simulated network and clock.
import json
import keys { FakeKeys }
import server/db { Schema }
import server/scenarios { Reply, TestClient, anonymous, as_user }
import server/test_db

with scenarios

const manager_token: Str = "the manager's token for tests"

// The test database accepts any client, so its password is empty.
with Keys, KeyChecks =
  FakeKeys.with_keys([("DATABASE_URL", "".bytes), ("MANAGER_TOKEN", manager_token.bytes)])

fn with_server(scene: fn()) { test_db.run(main, database.Migrations.steps, scene) }

fn with_token(name: Str, token: Str) -> TestClient {
  as_user(name).with_header("authorization", "Bearer {token}")
}

fn manager() -> TestClient { with_token("manager", manager_token) }

// ## Places and devices

fn add_place(id: Str, name: Str = "A place") -> Reply {
  manager().post("/places", json.object().put("id", id).put("name", name).finish())
}

test "the manager adds and renames a place" {
  with_server(() => {
    expect add_place("bar", "Main bar").body == `{"id":"bar","name":"Main bar"}`
    expect add_place("bar", "Big bar").text_at("name") == "Big bar"
    expect add_place("Not a code").status() == 400
    expect anonymous().post("/places", `{"id":"tent","name":"Tent"}`).status() == 401
  })
}

fn add_device(id: Str, place: Str?) -> TestClient {
  body = json.object().put("id", id).put("place", place).finish()
  with_token(id, manager().post("/devices", body).text_at("token"))
}

test "a device needs a new id and a known place" {
  with_server(() => {
    _ = add_device("runner", none)
    expect manager().post("/devices", `{"id":"runner"}`).status() == 409
    expect manager().post("/devices", `{"id":"bar-1","place":"bar"}`).status() == 422
  })
}

test "a token ends when it's replaced or its device is retired" {
  with_server(() => {
    runner = add_device("runner", none)
    action = each("token", "retire")
    expect runner.post("/devices/runner/{action}", "").status() == 403
    expect manager().post("/devices/nobody/{action}", "").status() == 404
    _ = manager().post("/devices/runner/{action}", "")
    expect runner.post("/devices/runner/{action}", "").status() == 401
  })
}
