// Runs the real server beside its own database, on a simulated network and clock, and calls it.
import json
import keys { FakeKeys }
import sql
import time
import server/db { Schema }
import server/scenarios { Reply, TestClient, anonymous, as_user }
import server/test_db
import /src/database
import /src/main
import /src/records { Entry }

const manager_token: Str = "the manager's token for tests"

// The test database accepts any client, so its password is empty.
pub fn test_keys() -> FakeKeys {
  FakeKeys.with_keys([("DATABASE_URL", "".bytes), ("MANAGER_TOKEN", manager_token.bytes)])
}

// `inserts` add the rows that the database starts with.
pub fn with_server(inserts: [Sql] = [], scene: fn()) {
  test_db.run(main.main, database.Migrations.steps, inserts: inserts, scene)
}

pub fn with_token(name: Str, token: Str) -> TestClient {
  as_user(name).with_header("authorization", "Bearer {token}")
}

pub fn manager() -> TestClient { with_token("manager", manager_token) }

// ## Times

// Day 1 is 2026-06-26, and a scene begins at 9:00 on this one.
pub const today = 249

// Every time in these tests is written as on a clock, so 18_30 is half past six.
pub fn at(clock: Int, day: Int = 1) -> Text {
  midnight = (time.parse("2026-06-26T00:00:00Z") else panic("not a time")) + 24h * (day - 1)
  time.format(midnight + 1h * (clock / 100) + 1m * (clock % 100))
}

// ## Calls

pub fn add_place(id: Str, name: Str = "A place") -> Reply {
  manager().post("/places", json.object().put("id", id).put("name", name).finish())
}

pub fn add_device(id: Str, place: Str?) -> TestClient {
  body = json.object().put("id", id).put("place", place).finish()
  with_token(id, manager().post("/devices", body).text_at("token"))
}

// Adds a place, and a handheld with the same id.
pub fn open_place(id: Str) -> TestClient {
  _ = add_place(id)
  add_device(id, id)
}

pub fn new_token_for(device: Str) -> TestClient {
  with_token(device, manager().post("/devices/{device}/token", "").text_at("token"))
}

pub fn retire(device: Str) {
  expect manager().post("/devices/{device}/retire", "").status() == 204
}

pub fn upload(device: TestClient, entries: [(Int, Entry)], first: Int = 1, day: Int = 1) -> Reply {
  sent = List.filled_by(entries.size, index => {
    (clock, entry) = entries[index]
    head = json.object().put("number", first + index).put("at", at(clock, day)).finish()
    "{head.trim_suffix("}")},{json.encode(entry)[1..]}"
  })

  device.post("/records", `{"records":[` + sent.join(",") + "]}")
}

pub fn confirm(id: Str, quantity: Int) -> Reply {
  manager().post("/suggestions/{id}/confirm", json.object().put("quantity", quantity).finish())
}

pub fn dismiss(id: Str) -> Reply { manager().post("/suggestions/{id}/dismiss", "") }

pub fn withdraw_decision(id: Str) { expect manager().delete("/decisions/{id}").status() == 204 }

// `names` are as in "store/2 bar/3".
pub fn ruling_body(
  id: Str,
  names: Str,
  quantity: Int? = none,
  left: Text? = none,
  arrived: Text? = none,
) -> Text {
  named = names.words().map(name => {
    (device, number) = name.cut('/')
    `{"device":` + "{json.quote(device)},\"number\":{number else ""}}"
  })

  head = json.object()
    .put("id", id)
    .put("quantity", quantity)
    .put("left", left)
    .put("arrived", arrived)
    .finish()
  head.trim_suffix("}") + `,"reports":[` + named.join(",") + "]}"
}

pub fn rule(body: Str) -> Reply { manager().post("/rulings", body) }

// ## Lists

pub fn balances() -> Text {
  doc = json.parse(manager().get("/balances").body)
  doc.at("items")
    .items()
    .map(one => "{one.at("place").text()} {one.at("quantity").int()}")
    .join(", ")
}

// Each one's quantity, the device and number of each of its reports, and any ruling.
pub fn listed_transfers() -> Text {
  doc = json.parse(manager().get("/transfers").body)
  lines = doc.at("items").items().map(one => {
    names = one.at("reports")
      .items()
      .map(report => "{report.at("device").text()}/{report.at("number").int()}")
    dispute = if one.at("is_disputed").bool() { " disputed" } else { "" }
    ruled = one.at("ruling").opt_text().map(id => " as {id}") else ""
    "{one.at("quantity").int()}{dispute} by {names.join(" ")}{ruled}"
  })

  lines.join(", ")
}

// Each discrepancy, as in "loss: store counted_short 1 at {at(22_00)}".
pub fn findings() -> List<Text> {
  doc = json.parse(manager().get("/discrepancies").body)
  doc.at("items").items().map(one => {
    found = "{one.at("place").text()} {one.at("kind").text()} {one.at("quantity").int()}"
    "{one.at("status").text()}: {found} at {one.at("at").text()}"
  })
}

pub fn suggested() -> Text {
  doc = json.parse(manager().get("/suggestions").body)
  doc.at("items")
    .items()
    .map(one => "{one.at("quantity").int()} from {one.at("from").text()}")
    .join(", ")
}

pub fn suggestion_id(position: Int = 0) -> Text {
  manager().get("/suggestions").text_at("items.{position}.id")
}

// Each decision's id, outcome and quantity, and how much it still moves.
pub fn decided(query: Str = "") -> List<Text> {
  doc = json.parse(manager().get("/decisions{query}").body)
  doc.at("items").items().map(one => {
    quantity = one.at("quantity").opt_int().map(number => "{number}") else "none"
    "{one.at("id").text()} {one.at("outcome").text()} {quantity}, moves {one.at("moves").int()}"
  })
}

// ## Saved rows

pub fn saved_records() -> List<List<Text?>> {
  test_db.rows("select record::text from record order by 1")
}

pub fn saved_rows() -> List<List<Text?>> {
  test_db.rows("""
    select place::text from place union all select device::text from device
    union all select record::text from record union all select decision::text from decision
    union all select ruling::text from ruling
    order by 1
    """)
}

// The request has to work for the manager, so that only the caller can be why it's refused.
pub fn expect_manager_only(
  handhelds: [TestClient],
  method: Str,
  path: Str,
  body: Str,
  status: Int,
) {
  before = saved_rows()
  for handheld in handhelds { expect handheld.call(method, path, body).status() == 403 }
  for stranger in [anonymous(), with_token("forger", "a token that was never issued")] {
    expect stranger.call(method, path, body).status() == 401
  }

  expect saved_rows() == before
  expect manager().call(method, path, body).status() == status
  expect saved_rows() != before
}
