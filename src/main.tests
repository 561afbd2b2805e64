// These tests run the real server beside an empty database, on a simulated network and clock.
import json
import keys { FakeKeys }
import random
import sql
import tasks
import time
import server/db { Schema }
import server/scenarios { Reply, TestClient, anonymous, as_user, kill, start }
import server/test_db
import ./codes { Code }
import ./records { Entry, Load }
import ./samples { count, delivery, sale, trolley, void }

with scenarios

const manager_token: Str = "the manager's token for tests"

// The test database accepts any client, so its password is empty.
with Keys, KeyChecks =
  FakeKeys.with_keys([("DATABASE_URL", "".bytes), ("MANAGER_TOKEN", manager_token.bytes)])

fn with_server(scene: fn()) { test_db.run(main, database.Migrations.steps, scene) }

fn with_token(name: Str, token: Str) -> TestClient {
  as_user(name).with_header("authorization", "Bearer {token}")
}

fn manager() -> TestClient { with_token("manager", manager_token) }

// ## Places and devices

fn add_place(id: Str, name: Str = "A place") -> Reply {
  manager().post("/places", json.object().put("id", id).put("name", name).finish())
}

test "the manager adds and renames a place" {
  with_server(() => {
    expect add_place("bar", "Main bar").body == `{"id":"bar","name":"Main bar"}`
    expect add_place("bar", "Big bar").text_at("name") == "Big bar"
    expect add_place("Not a code").status() == 400
    expect anonymous().post("/places", `{"id":"tent","name":"Tent"}`).status() == 401
  })
}

fn add_device(id: Str, place: Str?) -> TestClient {
  body = json.object().put("id", id).put("place", place).finish()
  with_token(id, manager().post("/devices", body).text_at("token"))
}

test "a device needs a new id and a known place" {
  with_server(() => {
    _ = add_device("runner", none)
    expect manager().post("/devices", `{"id":"runner"}`).status() == 409
    expect manager().post("/devices", `{"id":"bar-1","place":"bar"}`).status() == 422
  })
}

test "a token ends when it's replaced or its device is retired" {
  with_server(() => {
    runner = add_device("runner", none)
    action = each("token", "retire")
    expect runner.post("/devices/runner/{action}", "").status() == 403
    expect manager().post("/devices/nobody/{action}", "").status() == 404
    _ = manager().post("/devices/runner/{action}", "")
    expect runner.post("/devices/runner/{action}", "").status() == 401
  })
}

// ## Uploads

// Adds a place, and a handheld with the same id.
fn open_place(id: Str) -> TestClient {
  _ = add_place(id)
  add_device(id, id)
}

// Day 1 is 2026-06-26, and a scene begins at 9:00 on this one.
const today = 249

// Every time in these tests is written as on a clock, so 18_30 is half past six.
fn at(clock: Int, day: Int = 1) -> Text {
  midnight = (time.parse("2026-06-26T00:00:00Z") else panic("not a time")) + 24h * (day - 1)
  time.format(midnight + 1h * (clock / 100) + 1m * (clock % 100))
}

fn upload(device: TestClient, entries: [(Int, Entry)], first: Int = 1, day: Int = 1) -> Reply {
  sent = List.filled_by(entries.size, index => {
    (clock, entry) = entries[index]
    head = json.object().put("number", first + index).put("at", at(clock, day)).finish()
    "{head.trim_suffix("}")},{json.encode(entry)[1..]}"
  })

  device.post("/records", `{"records":[` + sent.join(",") + "]}")
}

test "a handheld learns what was refused, and which records are missing" {
  with_server(() => {
    bar = open_place("bar")
    receipt = upload(bar, [(1, delivery(9)), (2, trolley("nowhere", "bar", 1)), (3, sale(1))])
    expect receipt.body
      == `{"saved":2,"refused":[{"number":2,"reason":"unknown_place"}],"conflicts":[]}`

    kill()
    start([])
    progress = bar.get("/progress")
    expect progress.json_at("gaps") == `[{"first":2,"last":2}]`
    expect progress.text_at("complete_to") == at(1)
    expect open_place("tent").get("/progress").int_at("last_number") == 0
  })
}

test "a repeat isn't a conflict, but a different record with the same number is" {
  with_server(() => {
    bar = open_place("bar")
    for _ in 0..2 {
      expect upload(bar, [(1, sale(1))]).json_at("conflicts") == "[]"
    }

    expect upload(bar, [(1, sale(2))]).json_at("conflicts") == "[1]"
    expect bar.get("/progress").json_at("conflicts") == "[1]"
  })
}

test "a reply doesn't list a conflict that was voided" {
  with_server(() => {
    bar = open_place("bar")
    clashing = (5, Entry.check_in)
    _ = upload(bar, [(0, count(0))])
    expect upload(bar, [clashing]).json_at("conflicts") == "[1]"

    if each(false, true) { _ = upload(bar, [(10, void(1))], first: 2) }
    expect upload(bar, [clashing, (10, void(1))]).json_at("conflicts") == "[]"
    expect upload(bar, [clashing]).json_at("conflicts") == "[]"
  })
}

// There are few numbers, so that they're often used twice.
test "a reply lists just those of its numbers that are still conflicts" (seed: u32) {
  with_server(() => {
    crew = [open_place("bar"), open_place("store")]
    var rng = random.new(seed)
    for _ in 0..20 {
      (device, first) = (crew[rng.below(2)], 1 + rng.below(4))
      var entries = List<(Int, Entry)>()
      for number in first..=first + rng.below(3) {
        voided = 1 + rng.below(10)
        entries.push((rng.below(2), if voided < number { void(voided) } else { :check_in }))
      }

      listed = upload(device, entries, first).json_at("conflicts")
      open = json.decode<List<Int>>(device.get("/progress").json_at("conflicts"))
      expect listed == json.encode(open.filter(number => first <= number < first + entries.size))
    }
  })
}

test "a malformed batch is refused whole" {
  with_server(() => {
    bar = open_place("bar")
    good = `{"number":1,"at":"2027-03-01T00:00:00Z","type":"sale","product":"gin","quantity":4}`
    for (from, to) in [(":1,", ":0,"), (":4", ":-4"), ("sale", "theft"), ("Z", ""), ("gin", "")] {
      body = `{"records":[` + "{good},{good.replace(from, to)}]}"
      expect bar.post("/records", body).status() == 400
    }

    expect bar.get("/progress").int_at("last_number") == 0
    expect upload(bar, []).int_at("saved") == 0
    expect upload(manager(), []).status() == 403
  })
}

test "a clock may be set back to any date" {
  with_server(() => {
    bar = open_place("bar")
    body = `{"records":[{"number":1,"at":"TIME","type":"check_in"}]}`
    for date in [
      "1970-01-01T00:00:00.123456789Z", "0000-01-01T00:00:00Z", "0000-01-01T00:00:00+23:00",
    ] {
      expect bar.post("/records", body.replace("TIME", date)).int_at("saved") == 1
      expect bar.get("/progress").int_at("last_number") == 1
    }
  })
}

test "a date that's too early to store doesn't hold up the rest of its batch" {
  with_server(() => {
    bar = open_place("bar")
    body = `{"records":[{"number":1,"at":"-004713-11-23T23:59:59.999999Z","type":"check_in"},`
      + `{"number":2,"at":"-004713-11-24T00:00:00Z","type":"check_in"}]}`
    expect bar.post("/records", body).body
      == `{"saved":1,"refused":[{"number":1,"reason":"too_old"}],"conflicts":[]}`
    expect bar.get("/progress").json_at("gaps") == `[{"first":1,"last":1}]`
  })
}

test "whatever fails, a saved record is kept, and overlapping retries save it once" {
  set_time_limit(5m)
  with_server(() => {
    (bar, entries) = (open_place("bar"), [(1, delivery(9)), (2, sale(1))])
    reply = simulate(() => upload(bar, entries))
    if reply.end is :status(200) { expect test_db.rows("select * from record").size == 2 }

    expect tasks.map_index(2, _ => upload(bar, entries).int_at("saved")) == [2, 2]
    expect test_db.rows("select * from record").size == 2
  })
}

// ## Quotas

// The bar's handheld starts with the records from 1 to `last`, which would be slow to upload.
fn with_busy_bar(last: Int, entry: Entry, scene: fn()) {
  inserts: List<Sql> = [
    "insert into place values ('bar', 'Bar')",
    "insert into device values ('bar', 'bar')",
    """
      insert into record
      select 'bar', number, '2026-06-26T00:00:00Z', {json.encode(entry)}::text::jsonb
      from generate_series(1, {last}::bigint) as number
      """,
  ]
  test_db.run(main, database.Migrations.steps, inserts: inserts, scene)
}

fn stored(device: Str) -> Int? {
  (try test_db.rows("select count(*) from record where device = {device}")[0][0]).to_int()
}

test "a batch holds up to 1,000 records" {
  with_server(() => {
    bar = open_place("bar")
    expect upload(bar, List.filled(1_001, (0, sale(1)))).status() == 400 and stored("bar") == 0
    expect upload(bar, List.filled(1_000, (0, sale(1)))).int_at("saved") == 1_000
    expect stored("bar") == 1_000
  })
}

test "a device can fill each quota, and a batch that would pass one is refused whole" {
  set_time_limit(5m)
  (quota, entry) = each((200_000, sale(1)), (20_000, trolley("store", "bar", 1)))
  with_busy_bar(quota - 1, entry, () => {
    bar = new_token_for("bar")
    store = open_place("store")
    refused = upload(bar, [(0, entry), (0, entry)], first: quota)
    expect refused.status() == 409 and refused.contains("over_quota")
    expect stored("bar") == quota - 1

    // Only one of these gets the last place. They only overlap if enough connections are open.
    _ = tasks.map_index(4, _ => upload(store, []).status())
    statuses = tasks.map_index(4, i => upload(bar, [(0, entry)], first: quota + i).status())
    expect statuses.sorted() == [200, 409, 409, 409] and stored("bar") == quota

    expect upload(bar, [(0, entry)]).int_at("saved") == 1  // A repeat needs no room.
    expect upload(store, [(0, entry)]).int_at("saved") == 1
    expect upload(bar, [(0, :check_in)], first: quota + 4).status()
      == if entry is :transfer(_) { 200 } else { 409 }
  })
}

// ## Stock

fn balances() -> Text {
  doc = json.parse(manager().get("/balances").body)
  doc.at("items")
    .items()
    .map(one => "{one.at("place").text()} {one.at("quantity").int()}")
    .join(", ")
}

test "both ends and a runner upload one trolley at once, and it moves once" {
  with_server(() => {
    crew = [open_place("store"), add_device("runner", none), open_place("bar")]
    _ = tasks.map_index(3, i => upload(crew[i], [(10 + i, trolley("store", "bar", 24))], first: 2))
    _ = upload(crew[0], [(0, delivery(100))])
    expect balances() == "bar 24, store 76"

    listed = manager().get("/transfers?place=bar&product=lager")
    expect listed.int_at("items.size") == 1 and listed.int_at("items.0.reports.size") == 3
    expect manager().get("/transfers?product=gin").int_at("items.size") == 0
  })
}

test "it doesn't matter which of two records with one number comes first" {
  with_server(() => {
    bar = open_place("bar")
    for quantity in each([5, 7], [7, 5]) { _ = upload(bar, [(0, delivery(quantity))]) }
    expect balances() == "bar 5"
  })
}

test "a balance is only as current as the handheld that's furthest behind" {
  with_server(() => {
    (bar, second, store) = (open_place("bar"), add_device("bar-2", "bar"), open_place("store"))
    _ = upload(store, [(30, delivery(100))], day: today)
    _ = upload(bar, [(0, delivery(50)), (8_00, sale(1))], day: today)
    expect manager().get("/balances").json_at("items.0.current_to") == "null"

    _ = upload(second, [(1_00, sale(1))], day: today)
    _ = upload(second, [(8_20, sale(1))], first: 3, day: today)
    behind = manager().get("/balances?place=bar")
    expect behind.int_at("items.size") == 1 and behind.int_at("items.0.quantity") == 47
    expect behind.text_at("items.0.current_to") == at(1_00, today)
    expect behind.text_at("items.0.settled_to") == at(30, today)
    expect behind.json_at("items.0.devices_with_gaps") == `["bar-2"]`
    expect manager().get("/devices").json_at("items.1.progress.gaps") == `[{"first":2,"last":2}]`

    _ = upload(second, [(1_30, sale(1))], first: 2, day: today)
    expect manager().get("/balances").int_at("items.0.minutes_behind") == 60

    for id in ["bar", "bar-2"] {
      _ = manager().post("/devices/{id}/retire", "")
      expect manager().get("/balances").text_at("items.0.current_to") == at(8_20, today)
    }
  })
}

test "a shortage waits for a gap to be filled, and what's still missing is then a loss" {
  with_server(() => {
    bar = open_place("bar")
    _ = upload(bar, [(0, count(50))])
    _ = upload(bar, [(1_00, count(20))], first: 3)
    expect manager().get("/discrepancies").json_at("items")
      == `[{"place":"bar","product":"lager","kind":"counted_short","quantity":30,`
        + `"at":"2026-06-26T01:00:00.000Z","status":"waiting","waiting_for":["bar"]}]`

    _ = upload(bar, [(30, sale(27))], first: 2)
    found = manager().get("/discrepancies")
    expect found.text_at("items.0.status") == "loss" and found.int_at("items.0.quantity") == 3
    expect manager().get("/discrepancies?place=tent").int_at("items.size") == 0
  })
}

test "only the manager sees the stock" {
  with_server(() => {
    bar = open_place("bar")
    for path in [
      "/balances", "/discrepancies", "/transfers", "/devices", "/suggestions", "/decisions",
      "/rulings", "/doubles",
    ] {
      expect bar.get(path).status() == 403 and anonymous().get(path).status() == 401
    }
  })
}

// ## Review

// Returns the bar's handheld.
fn oversell() -> TestClient {
  bar = open_place("bar")
  _ = upload(open_place("store"), [(0, delivery(100))])
  _ = upload(bar, [(1_00, sale(10))])
  bar
}

fn suggestion_id(position: Int = 0) -> Text {
  manager().get("/suggestions").text_at("items.{position}.id")
}

fn dismiss(id: Str) -> Reply { manager().post("/suggestions/{id}/dismiss", "") }

fn confirm(id: Str, quantity: Int) -> Reply {
  manager().post("/suggestions/{id}/confirm", json.object().put("quantity", quantity).finish())
}

test "a confirmed transfer moves once, even after its report turns up" {
  with_server(() => {
    bar = oversell()
    id = suggestion_id()
    _ = upload(bar, [(1_10, sale(5))], first: 2)
    expect bar.post("/suggestions/{id}/confirm", `{"quantity":24}`).status() == 403
    expect confirm(id, 24).status() == 204
    expect balances() == "bar 9, store 76"
    expect manager().get("/discrepancies").int_at("items.size") == 0
    expect manager().get("/decisions").int_at("items.0.moves") == 24

    _ = upload(add_device("runner", none), [(50, trolley("store", "bar", 24))])
    expect balances() == "bar 9, store 76"
    expect manager().get("/decisions").int_at("items.0.moves") == 0
  })
}

test "a decision remembers which reports were one trolley, even if their times move" {
  with_server(() => {
    (store, bar, load) = (open_place("store"), open_place("bar"), trolley("store", "bar", 24))
    _ = upload(store, [(0, delivery(100)), (1, load)])
    _ = upload(bar, [(2, load), (1_30, sale(48))], first: 3)
    expect confirm(suggestion_id(), 24).status() == 204

    // The bar's clock went back, so its known report is now at minute 32.
    _ = upload(store, [(2, load)], first: 3)
    _ = upload(bar, [(31, load), (32, :check_in)])
    expect balances() == "bar 0, store 52"
  })
}

test "a suggestion can't be confirmed once a report has overtaken it" {
  with_server(() => {
    _ = oversell()
    id = suggestion_id()
    _ = upload(add_device("runner", none), [(50, trolley("store", "bar", each(6, 24)))])
    expect confirm(id, 10).status() == 404
  })
}

test "what a confirmation leaves over is a new suggestion" {
  with_server(() => {
    _ = oversell()
    for _ in 0..2 { expect confirm(suggestion_id(), 5).status() == 204 }
    expect balances() == "bar 0, store 90"
  })
}

test "a decision can be withdrawn" {
  with_server(() => {
    bar = oversell()
    id = suggestion_id()
    expect bar.post("/suggestions/{id}/dismiss", "").status() == 403
    reply = if each(true, false) { confirm(id, 10) } else { dismiss(id) }

    expect reply.status() == 204 and manager().get("/suggestions").int_at("items.size") == 0

    expect bar.delete("/decisions/{id}").status() == 403
    expect manager().delete("/decisions/{id}").status() == 204
    expect suggestion_id() == id and balances() == "bar -10, store 100"
  })
}

test "of two different answers at once, only one is taken" {
  with_server(() => {
    _ = oversell()
    id = suggestion_id()
    statuses = tasks.map_index(2, i => confirm(id, 10 + i).status())
    expect statuses.has(204) and statuses.has(409)
    expect balances() == if statuses[0] == 204 { "bar 0, store 90" } else { "bar 1, store 89" }
  })
}

test "two suggestions for one shelf that are confirmed at once don't both fill it" {
  with_server(() => {
    bar = open_place("bar")
    for id in ["store", "tent"] { _ = upload(open_place(id), [(0, delivery(5))]) }
    _ = upload(bar, [(1_00, sale(10))])
    listed = manager().get("/suggestions")
    statuses = tasks.map_index(2, i => confirm(listed.text_at("items.{i}.id"), 10).status())
    expect statuses.count(status => status == 204) == 1
    expect balances().starts_with("bar 0,")
  })
}

test "whatever fails, a confirmation that's sent again moves its stock once" {
  set_time_limit(5m)
  with_server(() => {
    _ = oversell()
    id = suggestion_id()
    _ = simulate(() => confirm(id, 5))
    expect confirm(id, 5).status() == 204
    expect balances() == "bar -5, store 95"
  })
}

// ## Who may do what

fn saved_records() -> List<List<Text?>> {
  test_db.rows("select record::text from record order by 1")
}

fn saved_rows() -> List<List<Text?>> {
  test_db.rows("""
    select place::text from place union all select device::text from device
    union all select record::text from record union all select decision::text from decision
    union all select ruling::text from ruling
    order by 1
    """)
}

// The request has to work for the manager, so that only the caller can be why it's refused.
fn expect_manager_only(handhelds: [TestClient], method: Str, path: Str, body: Str, status: Int) {
  before = saved_rows()
  for handheld in handhelds { expect handheld.call(method, path, body).status() == 403 }
  for stranger in [anonymous(), with_token("forger", "a token that was never issued")] {
    expect stranger.call(method, path, body).status() == 401
  }

  expect saved_rows() == before
  expect manager().call(method, path, body).status() == status
  expect saved_rows() != before
}

test "only the manager changes places, devices and decisions, and that loses no record" {
  with_server(() => {
    handhelds = [oversell(), add_device("runner", none)]
    (id, uploaded) = (suggestion_id(), saved_records())
    expect_manager_only(handhelds, "POST", "/places", `{"id":"tent","name":"Tent"}`, 200)
    expect_manager_only(handhelds, "POST", "/places", `{"id":"bar","name":"My bar"}`, 200)
    expect_manager_only(handhelds, "POST", "/devices", `{"id":"bar-2","place":"bar"}`, 201)
    expect_manager_only(handhelds, "POST", "/devices", `{"id":"runner-2"}`, 201)
    expect_manager_only(handhelds, "POST", "/devices/store/token", "", 201)
    expect_manager_only(handhelds, "POST", "/suggestions/{id}/confirm", `{"quantity":24}`, 204)
    expect_manager_only(handhelds, "DELETE", "/decisions/{id}", "", 204)
    expect_manager_only(handhelds, "POST", "/suggestions/{id}/dismiss", "", 204)
    expect_manager_only(handhelds, "POST", "/devices/bar/retire", "", 204)
    expect uploaded.size == 2 and saved_records() == uploaded
  })
}

test "a handheld only reports as itself, and only while it's in service" {
  with_server(() => {
    (bar, store) = (open_place("bar"), open_place("store"))
    fields = `"number":1,"at":"2027-03-01T00:00:00Z","type":"check_in"}]}`
    for opening in [`{"records":[{"device":"store",`, `{"device":"store","records":[{`] {
      expect bar.post("/records", opening + fields).status() == 400
    }

    _ = manager().post("/devices/store/retire", "")
    for stranger in [store, anonymous(), with_token("forger", "a token that was never issued")] {
      expect upload(stranger, [(0, sale(1))]).status() == 401
      expect stranger.get("/progress").status() == 401
    }

    expect manager().get("/progress").status() == 403
    expect upload(bar, [(0, sale(1))]).int_at("saved") == 1
    expect test_db.rows("select device from record") == [["bar"]]
  })
}

// ## A day at the festival

data Logged { device: Text, day: Int, clock: Int, entry: Entry }

type Action =
  | log(Logged)
  | skip_number(Text)  // The handheld's next record never arrives, which leaves a gap.
  | confirm(Int)  // The only suggestion has to be for that quantity from the store.
  | choose(position: Int, quantity: Int)  // Confirms one of the suggestions.
  | dismiss(position: Int)
  | rule(Text)
  | withdraw(Text)  // A ruling.

fn logs(device: Str, clock: Int, take entry: Entry, day: Int = 1) -> Action {
  :log(Logged { device, day, clock, entry })
}

fn reports(device: Str, clock: Int, quantity: Int, trip: Code? = none) -> Action {
  logs(device, clock, trolley("store", "bar", quantity, trip))
}

const place_ids: List<Text> = ["store", "bar", "tent"]

data Handheld { client: TestClient, last_number: Int = 0 }

// A handheld is registered when it's first named. "bar" and "bar-2" are the bar's, and one that
// isn't named after a place is a runner's.
type Crew { handhelds: Map<Text, Handheld> = Map() }

// The store takes a delivery of 200, and the bar counts 0 at 12:00.
fn open_festival(delivered_at: Int = 10_00) -> Crew {
  for place in place_ids { _ = add_place(place) }
  var crew = Crew {}
  crew.play([logs("store", delivered_at, delivery(200)), logs("bar", 12_00, count(0))])
  crew
}

fn Crew.play(edit self, actions: [Action]) {
  for action in actions {
    match action {
      :log(one) => {
        number = @next_number(one.device)
        reply = upload(@handhelds[one.device].client, [(one.clock, one.entry)], number, one.day)
        expect reply.int_at("saved") == 1
      }
      :skip_number(device) => _ = @next_number(device)
      :confirm(quantity) => {
        expect suggested() == "{quantity} from store"
        expect confirm(suggestion_id(), quantity).status() == 204
      }
      :choose(position, quantity) =>
        expect confirm(suggestion_id(position), quantity).status() == 204
      :dismiss(position) => expect dismiss(suggestion_id(position)).status() == 204
      :rule(body) => expect rule(body).status() == 204
      :withdraw(id) => expect manager().delete("/rulings/{id}").status() == 204
    }
  }
}

fn Crew.next_number(edit self, device: Str) -> Int {
  if not @handhelds.has(device) {
    (name, _) = device.cut('-')
    @handhelds[device] = Handheld {
      client: add_device(device, if place_ids.has(name) { name } else { none }),
    }
  }

  @handhelds[device].last_number += 1
  @handhelds[device].last_number
}

// Every handheld checks in, so that none is waited for up to then.
fn Crew.check_in(edit self, clock: Int = 23_00, day: Int = 1) {
  @play(@handhelds.keys().map(device => logs(device, clock, :check_in, day)))
}

// Opens the festival, plays the actions, and has everyone check in when they're long past.
fn after_actions(actions: [Action], scene: fn()) {
  with_server(() => {
    var crew = open_festival()
    crew.play(actions)
    crew.check_in(12_00, day: 4)
    scene()
  })
}

// The one confirmation `moves` that much itself, and leaves nothing to look into.
fn expect_all_settled(moves: Int, left: Str) {
  expect manager().get("/decisions").int_at("items.0.moves") == moves
  expect balances() == left and findings() == [] and suggested() == ""
}

fn expect_confirmation(actions: [Action], moves: Int, left: Str) {
  after_actions(actions, () => expect_all_settled(moves, left))
}

// ## A confirmed trolley's own report

// The bar sells 10 at 18:00, and the manager confirms 24 between `before` and `after`.
fn expect_settled(before: [Action], after: [Action], left: Str, moves: Int = 0) {
  with_server(() => {
    var crew = open_festival()
    crew.play([logs("bar", 18_00, sale(10))] + before)
    expect manager().get("/suggestions").int_at("items.size") == 1
    crew.play([Action.choose(position: 0, quantity: 24)] + after)
    crew.check_in(22_00)
    expect_all_settled(moves, left)
  })
}

test "a report that's logged after the bar's count doesn't arrive again" {
  expect_settled(
    [logs("bar", 18_10, count(14))],
    [reports("store", 18_25, 24)],
    "bar 14, store 176",
  )
}

test "a report that's logged after the store's count doesn't leave again" {
  expect_settled(
    [logs("store", 18_10, count(176))],
    [reports("bar", 18_20, 24)],
    "bar 14, store 176",
  )
}

test "a report that's logged after the sale covers it, whatever its quantity" {
  (quantity, left, moves) =
    each((24, "bar 14, store 176", 0), (20, "bar 14, store 176", 4), (30, "bar 20, store 170", 0))
  expect_settled([], [reports("bar", 18_05, quantity)], left, moves)
}

test "a report that's logged after a run of sales covers them all" {
  expect_settled([logs("bar", 19_00, sale(5))], [reports("runner", 19_30, 24)], "bar 9, store 176")
}

test "a report that's logged before the bar's last count still arrives" {
  expect_settled([], [reports("store", 11_50, 24)], "bar 14, store 176")
}

test "a report inside the window is booked at its own time" {
  expect_settled(
    [],
    [reports("store", 14_00, 24), logs("store", 15_00, count(176))],
    "bar 14, store 176",
  )
}

test "a report that's over half an hour late is another trolley" {
  expect_settled([], [reports("bar", 18_31, 24)], "bar 38, store 152", moves: 24)
}

// ## Counts inside a confirmation's window

fn store_counts(day: Int, quantity: Int) -> Action { logs("store", 22_00, count(quantity), day) }
fn bar_counts(day: Int, quantity: Int) -> Action { logs("bar", 23_00, count(quantity), day) }

fn suggested() -> Text {
  doc = json.parse(manager().get("/suggestions").body)
  doc.at("items")
    .items()
    .map(one => "{one.at("quantity").int()} from {one.at("from").text()}")
    .join(", ")
}

// Each discrepancy, as in "loss: store counted_short 1 at {at(22_00)}".
fn findings() -> List<Text> {
  doc = json.parse(manager().get("/discrepancies").body)
  doc.at("items").items().map(one => {
    found = "{one.at("place").text()} {one.at("kind").text()} {one.at("quantity").int()}"
    "{one.at("status").text()}: {found} at {one.at("at").text()}"
  })
}

// `actions` come after 24 are confirmed from the store, between 12:00 and 23:00 on day 1.
fn expect_outcome(actions: [Action], left: Str, found: [Text], to_confirm: Str = "") {
  opening: List<Action> = [bar_counts(1, 24), :confirm(24)]
  after_actions(opening + actions, () => {
    expect balances() == left
    expect findings() == found
    expect suggested() == to_confirm
  })
}

test "the next night's small loss doesn't turn a confirmed trolley into a loss" {
  var actions: List<Action> = [store_counts(1, 176), store_counts(2, 175)]
  if each(false, true) { actions.insert(1, reports("store", 23_10, 24)) }

  expect_outcome(actions, "bar 24, store 175", [
    "loss: store counted_short 1 at {at(22_00, day: 2)}",
  ])
}

test "a confirmed trolley on each of two nights leaves the store once" {
  expect_outcome(
    [store_counts(1, 176), bar_counts(2, 48), :confirm(24), store_counts(2, 152)],
    "bar 48, store 152",
    [],
  )
}

test "the second night's trolley is suggested whole" {
  expect_outcome(
    [store_counts(1, 176), store_counts(2, 128), bar_counts(2, 72), :confirm(48)],
    "bar 72, store 128",
    [],
  )
}

test "three nights' trolleys leave only the real losses" {
  expect_outcome(
    [
      bar_counts(2, 36),
      :confirm(12),
      bar_counts(3, 84),
      :confirm(48),
      store_counts(1, 174),
      store_counts(2, 162),
      store_counts(3, 111),
    ],
    "bar 84, store 111",
    [
      "loss: store counted_short 2 at {at(22_00)}",
      "loss: store counted_short 3 at {at(22_00, day: 3)}",
    ],
  )
}

test "the largest trolley that fits a shortage takes it" {
  expect_outcome(
    [
      logs("tent", 12_00, count(0)),
      logs("tent", 23_30, count(48)),
      :confirm(48),
      store_counts(1, 152),
      store_counts(2, 127),
    ],
    "bar 24, store 127, tent 48",
    ["loss: store counted_short 1 at {at(22_00, day: 2)}"],
  )
}

test "a count at the destination that's over shows that the trolley had arrived" {
  expect_outcome(
    [logs("bar-2", 20_00, count(24)), logs("bar-2", 21_00, sale(6))],
    "bar 24, store 176",
    ["likely_transfer: bar counted_over 6 at {at(23_00)}"],
    to_confirm: "6 from store",
  )
}

test "a shortage that's smaller than the trolley is a loss" {
  expect_outcome([store_counts(1, 185), store_counts(2, 161)], "bar 24, store 161", [
    "loss: store counted_short 15 at {at(22_00)}",
  ])
}

test "a real loss of a trolley's size is listed a count late" {
  expect_outcome([store_counts(1, 170), store_counts(2, 146)], "bar 24, store 146", [
    "loss: store counted_short 6 at {at(22_00)}",
    "loss: store counted_short 24 at {at(22_00, day: 2)}",
  ])
}

// ## Corrections

// Each one's quantity, the device and number of each of its reports, and any ruling.
fn listed_transfers() -> Text {
  doc = json.parse(manager().get("/transfers").body)
  lines = doc.at("items").items().map(one => {
    names = one.at("reports")
      .items()
      .map(report => "{report.at("device").text()}/{report.at("number").int()}")
    dispute = if one.at("is_disputed").bool() { " disputed" } else { "" }
    ruled = one.at("ruling").opt_text().map(id => " as {id}") else ""
    "{one.at("quantity").int()}{dispute} by {names.join(" ")}{ruled}"
  })

  lines.join(", ")
}

fn expect_books(actions: [Action], moved: Str, left: Str, found: [Text] = []) {
  after_actions(actions, () => {
    expect balances() == left
    expect listed_transfers() == moved
    expect findings() == found
  })
}

test "a report that's corrected two hours later is still the same trolley" {
  expect_books(
    [
      reports("store", 18_00, 24),
      reports("bar", 18_10, 42),
      logs("bar", 18_30, sale(4)),
      logs("bar", 19_00, count(20)),
      logs("bar", 20_10, void(2)),
      reports("bar", 18_10, 24),
    ],
    "24 by store/2 bar/6",
    "bar 20, store 176",
  )
}

fn voided_count() -> List<Action> {
  [logs("store", 18_00, count(20)), logs("store", 19_00, sale(10)), logs("store", 20_00, void(2))]
}

test "a corrected count keeps the sales since" {
  expect_books(voided_count() + [logs("store", 18_00, count(190))], "", "bar 0, store 180", [
    "loss: store counted_short 10 at {at(18_00)}",
  ])
}

test "a corrected count can be corrected in turn" {
  twice = [
    logs("store", 18_00, count(190)),
    logs("store", 21_00, void(5)),
    logs("store", 18_00, count(200)),
  ]
  expect_books(voided_count() + twice, "", "bar 0, store 190")
}

test "a count with another date isn't a correction" {
  expect_books(voided_count() + [logs("store", 18_01, count(190))], "", "bar 0, store 190")
}

// The manager sees one trolley, and confirms another.
fn one_seen_and_one_confirmed(trip: Code? = none) -> List<Action> {
  [reports("store", 20_00, 24, trip), logs("bar", 20_20, sale(48)), :confirm(24)]
}

test "a trolley that the manager saw doesn't become the confirmed one when its other end reports" {
  after_actions(one_seen_and_one_confirmed() + [reports("bar", 20_25, 24)], () => {
    expect listed_transfers() == "24 by store/2 bar/3"
    expect manager().get("/decisions").int_at("items.0.moves") == 24
    expect balances() == "bar 0, store 152" and findings() == []
  })
}

test "a trolley that was over half an hour outside the window doesn't count as seen" {
  expect_books(
    [
      logs("bar", 20_20, sale(24)),
      reports("store", 21_00, 24),
      :confirm(24),
      reports("bar", 20_45, 24),
    ],
    "24 by bar/3 store/2",
    "bar 0, store 176",
  )
}

test "correcting a report that the manager saw doesn't make it the confirmed trolley's" {
  corrected = [logs("store", 22_00, void(2)), reports("store", 20_00, 24, "a")]
  expect_books(one_seen_and_one_confirmed() + corrected, "24 by store/4", "bar 0, store 152")
}

test "a correction can show that a report which the manager saw was the confirmed trolley's" {
  quantity = each(24, 12)
  corrected = [logs("bar", 22_00, void(2)), reports("bar", 20_10, quantity, "b")]
  expect_books(
    [reports("bar", 20_10, 24, "a")] + one_seen_and_one_confirmed("a") + corrected,
    "24 by store/2, {quantity} by bar/5",
    "bar 0, store 152",
  )
}

test "a correction that takes another trolley's report can leave some of that one over" {
  expect_confirmation(
    [
      reports("store", 20_00, 48),
      reports("store", 20_05, 12),
      reports("bar", 20_10, 24),
      logs("bar", 20_20, sale(60)),
      :confirm(24),
      logs("store", 22_00, void(3)),
      reports("store", 20_05, 24),
    ],
    0,
    "bar 12, store 128",
  )
}

test "a confirmed trolley's own report can be corrected" {
  corrected = [
    reports("store", 20_10, 42),
    logs("store", 23_00, void(3)),
    reports("store", 20_10, 24),
  ]
  expect_books(
    one_seen_and_one_confirmed() + corrected,
    "24 by store/2, 24 by store/5",
    "bar 0, store 152",
  )
}

// ## Two trolleys that both ends report

test "two trolleys move as two, though each end labels a different one" {
  expect_books(
    [
      reports("store", 20_00, 24),
      reports("store", 20_02, 24, "b"),
      reports("bar", 20_10, 24),
      reports("bar", 20_12, 24, "a"),
    ],
    "24 by store/2 bar/3, 24 by store/3 bar/2",
    "bar 48, store 152",
  )
}

test "a disputed trolley gets its report back, if the next one then has its own quantity" {
  (last, moved, left) = each(
    (24, "24 disputed by store/2 bar/2, 24 by store/3 bar/3", "bar 48, store 152"),
    (12, "48 by store/2, 24 by bar/2 store/3, 12 by bar/3", "bar 84, store 116"),
  )
  expect_books(
    [
      reports("store", 20_00, 48),
      reports("store", 20_35, 24),
      reports("bar", 20_10, 24),
      reports("bar", 20_45, last),
    ],
    moved,
    left,
  )
}

test "trolleys that the manager saw leave a confirmation whole when they're paired anew" {
  (second, late, moved, left) = each(
    (12, 24, "24 by store/2 bar/4, 24 disputed by store/3 bar/2", "bar 12, store 128"),
    (24, 30, "30 disputed by store/2 bar/4, 24 by store/3 bar/2", "bar 6, store 122"),
  )
  expect_books(
    [
      reports("store", 20_00, 24),
      reports("store", 20_02, second, "b"),
      reports("bar", 20_10, 24),
      logs("bar", 20_11, sale(48 + second)),
      :confirm(24),
      reports("bar", 20_12, late, "a"),
    ],
    moved,
    left,
  )
}

test "a confirmed trolley moves once if its reports are paired anew with a known one's" {
  late = [reports("store", 20_02, 24, "b"), reports("bar", 20_22, 24, "a")]
  expect_books(
    [reports("bar", 20_10, 24)] + one_seen_and_one_confirmed() + late,
    "24 by store/2 bar/4, 24 by store/3 bar/2",
    "bar 0, store 152",
  )
}

test "a late report that takes a disputed one's partner leaves a confirmation whole" {
  expect_books(
    [
      reports("store", 20_00, 24),
      reports("store", 20_35, 24),
      reports("bar", 20_10, 20),
      logs("bar", 21_00, sale(68)),
      :confirm(24),
      reports("bar-2", 20_01, 24),
    ],
    "24 by store/2 bar-2/1, 20 disputed by bar/2 store/3",
    "bar 0, store 132",
  )
}

test "a confirmed trolley's report keeps its place if the other new pair is outside the window" {
  expect_books(
    [
      logs("bar", 20_20, sale(24)),
      reports("bar", 20_45, 24),
      reports("store", 20_55, 24),
      :confirm(24),
      reports("store-2", 20_18, 48),
      reports("bar", 21_05, 24),
    ],
    "24 disputed by store-2/1 bar/3, 24 by store/2 bar/4",
    "bar 24, store 152",
  )
}

// ## A docket that two of a place's handhelds log

test "a docket moves once if two handhelds at the bar log it, and twice if one does" {
  (device, moved, left) = each(
    ("bar-2", "24 by store/2 bar/2 bar-2/1", "bar 24, store 176"),
    ("bar", "24 by store/2 bar/2, 24 by bar/3", "bar 48, store 152"),
  )
  expect_books(
    [
      reports("store", 20_00, 24, "d7"),
      reports("bar", 20_10, 24, "d7"),
      reports(device, 20_12, 24, "d7"),
    ],
    moved,
    left,
  )
}

test "a confirmed trolley moves once if its docket is logged twice" {
  confirmed: List<Action> = [logs("bar", 20_20, sale(24)), :confirm(24)]
  late = [reports("bar", 20_45, 24, "d7"), reports("bar-2", 21_10, 24, "d7")]
  expect_books(confirmed + late, "24 by bar/3 bar-2/1", "bar 0, store 176")
}

test "a docket that the manager saw isn't the confirmed trolley when it's logged again" {
  (time, moved) = each((20_05, "24 by bar-2/1 bar/2"), (20_15, "24 by bar/2 bar-2/1"))
  expect_books(
    [
      reports("bar", 20_10, 24, "d7"),
      logs("bar", 20_20, sale(48)),
      :confirm(24),
      reports("bar-2", time, 24, "d7"),
    ],
    moved,
    "bar 0, store 152",
  )
}

// ## A report with more or less than was confirmed

fn sold_and_confirmed() -> List<Action> { [logs("bar", 23_00, sale(24)), :confirm(24)] }

test "a count that's out by a report's excess too accounts for it" {
  late = [store_counts(1, 170), reports("store", 23_10, 30), store_counts(2, 169)]
  expect_books(sold_and_confirmed() + late, "30 by store/3", "bar 6, store 169", [
    "loss: store counted_short 1 at {at(22_00, day: 2)}",
  ])
}

test "a partly reported confirmation hides no part of a loss" {
  late = [store_counts(1, 185), reports("store", 23_10, 20)]
  expect_books(sold_and_confirmed() + late, "20 by store/3", "bar 0, store 161", [
    "loss: store counted_short 15 at {at(22_00)}",
  ])
}

// ## Rulings

// `names` are as in "store/2 bar/3".
fn ruling_body(
  id: Str,
  names: Str,
  quantity: Int? = none,
  left: Text? = none,
  arrived: Text? = none,
) -> Text {
  named = names.words().map(name => {
    (device, number) = name.cut('/')
    `{"device":` + "{json.quote(device)},\"number\":{number else ""}}"
  })

  head = json.object()
    .put("id", id)
    .put("quantity", quantity)
    .put("left", left)
    .put("arrived", arrived)
    .finish()
  head.trim_suffix("}") + `,"reports":[` + named.join(",") + "]}"
}

fn rule(body: Str) -> Reply { manager().post("/rulings", body) }

fn rules(id: Str, names: Str, quantity: Int? = none) -> Action {
  :rule(ruling_body(id, names, quantity))
}

// The store logs a trolley at 20:00, and the bar at `time`.
fn logged_apart(time: Int = 20_31) -> List<Action> {
  [reports("store", 20_00, 24), reports("bar", time, 24), logs("bar", 22_00, count(24))]
}

test "two reports that are ruled to be one trolley move once, until that's withdrawn" {
  logged = logged_apart(each(20_31, 21_00, 21_01))
  ruled = logged + [rules("r", "store/2 bar/2")]
  if each(true, false) {
    expect_books(ruled, "24 by store/2 bar/2 as r", "bar 24, store 176")
  } else {
    unruled = each(logged, ruled + [Action.withdraw("r")])
    expect_books(unruled, "24 by store/2, 24 by bar/2", "bar 24, store 152", [
      "loss: bar counted_short 24 at {at(22_00)}",
    ])
  }
}

fn disputed_trolley() -> List<Action> {
  [
    reports("store", 20_00, 48),
    logs("store", 22_00, count(152)),
    reports("bar", 20_10, 24),
    logs("bar", 22_30, count(24)),
  ]
}

test "a disputed trolley's loss is the sender's" {
  expect_books(disputed_trolley(), "24 disputed by store/2 bar/2", "bar 24, store 152", [
    "loss: store counted_short 24 at {at(22_00)}",
  ])
}

test "a ruling's quantity ends a dispute, and the loss that it moves still waits for a gap" {
  with_server(() => {
    var crew = open_festival()
    crew.play(disputed_trolley() + [rules("r", "store/2 bar/2", 48)])
    crew.check_in(12_00, day: 4)
    expect listed_transfers() == "48 by store/2 bar/2 as r"
    listed = manager().get("/transfers")
    expect [0, 1].map(i => listed.int_at("items.0.reports.{i}.quantity")) == [48, 24]
    expect balances() == "bar 24, store 152"
      and findings() == ["loss: bar counted_short 24 at {at(22_30)}"]

    crew.play([:skip_number("store"), logs("store", 13_00, :check_in, day: 4)])
    found = manager().get("/discrepancies")
    expect found.text_at("items.0.status") == "waiting"
    expect found.json_at("items.0.waiting_for") == `["store"]`
  })
}

fn new_token_for(device: Str) -> TestClient {
  with_token(device, manager().post("/devices/{device}/token", "").text_at("token"))
}

test "a ruling is listed once, however often it's sent, and outlasts a restart" {
  after_actions(logged_apart() + [rules("r", "store/2 bar/2")], () => {
    expect rule(ruling_body("r", each("store/2 bar/2", "bar/2 store/2"))).status() == 204
    kill()
    start([])
    expect manager().get("/rulings?place=bar&product=lager").json_at("items")
      == `[{"id":"r","from":"store","to":"bar","product":"lager",`
        + `"reports":[{"device":"store","number":2},{"device":"bar","number":2}],"is_lapsed":false}]`
    for filter in ["place=tent", "product=cider"] {
      expect manager().get("/rulings?{filter}").json_at("items") == "[]"
    }
  })
}

test "a ruling that's refused changes nothing" {
  cider: Entry = :transfer(Load { from: "store", to: "bar", product: "cider", quantity: 24 })
  others = [
    reports("store-2", 21_00, 24),
    logs("store-2", 21_01, cider),
    logs("store-2", 21_02, trolley("store", "tent", 24)),
    reports("store-2", 21_03, 24),
    logs("store-2", 21_04, void(4)),
  ]
  after_actions(logged_apart() + others + [rules("r", "store/2 bar/2")], () => {
    before = saved_rows()
    for body in [
      ruling_body("r", "store/2 bar/2", 24),
      ruling_body("r", "store/2 bar/2", left: at(0), arrived: at(0)),
      ruling_body("r", "store/2"),
      ruling_body("s", "store-2/1 bar/2"),
      ruling_body("s", "store/1"),
      ruling_body("s", "store-2/1 store-2/99"),
      ruling_body("s", "nobody/1"),
      ruling_body("s", "store-2/4"),
      ruling_body("s", "store-2/1 store-2/2"),
      ruling_body("s", "store-2/1 store-2/3"),
    ] {
      expect rule(body).status() == 409
    }

    for body in [
      ruling_body("s", ""),
      ruling_body("s", List.filled_by(21, i => "store-2/{i + 1}").join(" ")),
      ruling_body("s", "store-2/1", 0),
      ruling_body("s", "store-2/1 store-2/1"),
      ruling_body("s", "store-2/0"),
      ruling_body("s", "store-2/1", left: at(0)),
      ruling_body("s", "store-2/1", arrived: at(0)),
      ruling_body("s", "store-2/1", left: at(1), arrived: at(0)),
      ruling_body("s", "store-2/1", left: at(0), arrived: at(9_06, today)),
      ruling_body("s", "store-2/1", left: at(0), arrived: at(1))
        .replace(at(0), "-004713-11-23T00:00:00Z"),
      ruling_body("Not a code", "store-2/1"),
    ] {
      expect rule(body).status() == 400
    }

    expect manager().delete("/rulings/s").status() == 404
    expect saved_rows() == before
  })
}

test "only the manager makes or withdraws a ruling, and that loses no record" {
  after_actions(logged_apart(), () => {
    (handhelds, uploaded) = ([new_token_for("bar"), add_device("runner", none)], saved_records())
    expect_manager_only(handhelds, "POST", "/rulings", ruling_body("r", "bar/2"), 204)
    expect_manager_only(handhelds, "DELETE", "/rulings/r", "", 204)
    expect saved_records() == uploaded
  })
}

test "of rulings that are made at once, only one gets a report or an id" {
  (asked, statuses): (List<(Str, Str)>, List<Int>) = each(
    ([("a", "bar/2"), ("b", "bar/2"), ("c", "store/2 bar/2")], [204, 409, 409]),
    ([("a", "bar/2"), ("a", "store/2")], [204, 409]),
    ([("a", "bar/2"), ("a", "bar/2"), ("b", "store/2")], [204, 204, 204]),
  )
  after_actions(logged_apart(), () => {
    // They only overlap if enough connections are open.
    _ = tasks.map_index(4, _ => manager().delete("/rulings/none").status())
    replies = tasks.map(asked, ((id, names)) => rule(ruling_body(id, names)).status())
    expect replies.sorted() == statuses
    expect manager().get("/rulings").int_at("items.size") == if statuses.has(409) { 1 } else { 2 }
  })
}

test "whatever fails, a ruling that's sent again is made once" {
  set_time_limit(5m)
  after_actions(logged_apart(), () => {
    body = ruling_body("r", "store/2 bar/2")
    reply = simulate(() => rule(body))
    if reply.end is :status(204) { expect test_db.rows("select id from ruling") == [["r"]] }

    expect rule(body).status() == 204 and listed_transfers() == "24 by store/2 bar/2 as r"
  })
}

test "a ruled report still pairs with another, until that has a ruling of its own" {
  first: List<Action> = [
    reports("store", 20_00, 24),
    reports("bar", 20_20, 12),
    rules("a", "store/2"),
  ]
  (actions, moved, left) = each(
    (first, "12 disputed by store/2 bar/2 as a", "bar 12, store 188"),
    (first + [rules("b", "bar/2")], "24 by store/2 as a, 12 by bar/2 as b", "bar 36, store 164"),
  )
  expect_books(actions, moved, left)
}

fn logged_twice_at_the_bar() -> List<Action> {
  [reports("bar", 20_10, 24), reports("bar-2", 20_12, 24)]
}

fn ruled_and_then_sent() -> List<Action> {
  logged_twice_at_the_bar() + [rules("r", "bar/2 bar-2/1"), reports("store", 20_00, 24)]
}

test "the other end's report joins a ruled trolley" {
  expect_books(ruled_and_then_sent(), "24 by store/2 bar/2 bar-2/1 as r", "bar 24, store 176")
}

// ## A ruling's times

fn times(id: Str, names: Str, left: Int, arrived: Int) -> Action {
  :rule(ruling_body(id, names, left: at(left), arrived: at(arrived)))
}

fn sold_before_it_was_logged() -> List<Action> {
  [logs("bar", 20_00, sale(10)), reports("bar", 20_05, 24)]
}

test "a trolley that's logged after its first sale is suggested as missing" {
  after_actions(sold_before_it_was_logged(), () => {
    expect findings() == ["likely_transfer: bar oversold 10 at {at(20_00)}"]
    expect suggested() == "10 from store"
  })
}

test "a ruling's times cover that sale, and are shown" {
  left = each(19_45, 20_00)
  ruling = ruling_body("r", "bar/3", left: at(left), arrived: at(20_00))
  after_actions(sold_before_it_was_logged() + [Action.rule(ruling), :rule(ruling)], () => {
    expect findings() == [] and suggested() == "" and balances() == "bar 14, store 176"
    for listed in [manager().get("/transfers"), manager().get("/rulings")] {
      expect listed.text_at("items.0.left") == at(left)
      expect listed.text_at("items.0.arrived") == at(20_00)
    }

    expect manager().get("/transfers").text_at("items.0.reports.0.at") == at(20_05)
  })
}

fn timed_and_then_sent(time: Int) -> List<Action> {
  sold_before_it_was_logged() + [times("r", "bar/3", 19_45, 20_00), reports("store", time, 24)]
}

test "a report joins a ruled trolley within half an hour of the ruling's times or its reports'" {
  (time, moved, left) = each(
    (19_15, "24 by store/2 bar/3 as r", "bar 14, store 176"),
    (19_14, "24 by store/2, 24 by bar/3 as r", "bar 38, store 152"),
    (20_35, "24 by bar/3 store/2 as r", "bar 14, store 176"),
  )
  expect_books(timed_and_then_sent(time), moved, left)
}

test "a docket that's repeated near a ruling's times moves once" {
  expect_books(
    [
      reports("bar", 22_00, 24, "d7"),
      times("r", "bar/2", 20_00, 20_10),
      reports("bar-2", 20_40, 24, "d7"),
    ],
    "24 by bar-2/1 bar/2 as r",
    "bar 24, store 176",
  )
}

test "each end books a ruled trolley ahead of a count at the ruling's time" {
  counted = [
    logs("store", 19_59, count(200)),
    logs("store", 20_00, count(176)),
    logs("bar", 20_09, count(0)),
    logs("bar", 20_10, count(24)),
  ]
  expect_books(
    counted[..]
      + [reports("store-2", each(13_00, 23_00), 24), times("r", "store-2/1", 20_00, 20_10)],
    "24 by store-2/1 as r",
    "bar 24, store 176",
  )
}

test "a ruled trolley is only moving between the ruling's times" {
  (time, status) = each((19_59, "loss"), (20_05, "unexplained"), (20_11, "loss"))
  (device, name) = each(("store", "store/2"), ("bar-2", "bar-2/1"))
  counted = [
    logs("bar", 13_00, delivery(100)),
    logs("bar", time, count(if time > 20_10 { 94 } else { 70 })),
    reports(device, 21_00, 24),
  ]
  after_actions(counted[..] + [times("r", name, 20_00, 20_10)], () => {
    expect findings() == ["{status}: bar counted_short 30 at {at(time)}"]
  })
}

test "a ruling may be dated up to five minutes ahead" {
  after_actions(logged_apart(), () => {
    expect rule(ruling_body("r", "bar/2", left: at(0), arrived: at(9_05, today))).status() == 204
  })
}

// ## Corrections of ruled reports

fn ruled_and_corrected() -> List<Action> {
  ruled_and_then_sent() + [logs("bar", 21_00, void(2)), reports("bar", 20_10, 30)]
}

test "a correction takes its report's place in a ruling, and no other ruling can have it" {
  after_actions(ruled_and_corrected(), () => {
    expect rule(ruling_body("s", "bar/4")).status() == 409
    expect listed_transfers() == "30 disputed by store/2 bar/4 bar-2/1 as r"
    expect balances() == "bar 30, store 170"
    expect manager().get("/rulings").json_at("items.0.is_lapsed") == "false"
  })
}

test "a ruling lapses once none of its reports count, and can still be repeated" {
  voided = [logs("bar", 21_10, void(4)), logs("bar-2", 21_10, void(1))]
  after_actions(ruled_and_corrected() + voided + [rules("r", "bar/2 bar-2/1")], () => {
    expect listed_transfers() == "24 by store/2" and balances() == "bar 24, store 176"
    expect manager().get("/rulings?place=bar").json_at("items.0.is_lapsed") == "true"
  })
}

test "a correction to another place drops out of a ruling, and is free to rule on" {
  elsewhere = [
    reports("store", 20_00, 24),
    rules("r", "store/2", 48),
    logs("store", 21_00, void(2)),
    logs("store", 20_00, trolley("store", "tent", 24)),
    rules("s", "store/4"),
  ]
  back = [logs("store", 22_00, void(4)), reports("store", 20_00, 24)]
  (actions, moved, left) = each(
    (copy elsewhere[..], "24 by store/4 as s", "bar 0, store 176, tent 24"),
    (elsewhere[..] + back, "48 by store/6 as r", "bar 48, store 152"),
  )
  expect_books(actions, moved, left)
}

// ## Rulings and confirmations

test "a ruling's times decide whether a report takes a confirmation's place" {
  (time, ruled, moves, left): (Int, List<Action>, Int, Str) = each(
    (21_30, [], 24, "bar 24, store 152"),
    (21_30, [times("r", "store/2", 20_00, 20_10)], 0, "bar 0, store 176"),
    (21_30, [times("r", "store/2", 20_50, 23_00)], 0, "bar 0, store 176"),
    (21_30, [times("r", "store/2", 10_30, 11_30)], 0, "bar 0, store 176"),
    (20_00, [times("r", "store/2", 20_51, 21_00)], 24, "bar 24, store 152"),
  )
  logged: List<Action> = [logs("bar", 20_20, sale(24)), :confirm(24), reports("store", time, 24)]
  expect_confirmation(logged + ruled, moves, left)
}

// Both ends report 24, and the bar sells 48.
fn one_of_two_reported(time: Int = 20_10) -> List<Action> {
  [reports("store", 20_00, 24), reports("bar", time, 24), logs("bar", 20_20, sale(48))]
}

fn parted() -> List<Action> { [rules("a", "store/2"), rules("b", "bar/2")] }

test "if a trolley that the manager saw is parted, the one left over is the confirmed one" {
  seen = one_of_two_reported() + [Action.confirm(24)]
  expect_confirmation(seen + parted(), 0, "bar 0, store 152")
}

fn one_of_three_parted() -> List<Action> {
  others = [
    reports("store-2", 17_00, 24),
    reports("bar-2", 17_40, 24),
    logs("bar-2", 20_20, sale(48)),
  ]
  one_of_two_reported() + others + [Action.confirm(24)] + parted()
}

test "a confirmation stays whole if rulings part one seen trolley and join two others" {
  expect_confirmation(
    one_of_three_parted() + [rules("c", "store-2/1 bar-2/1")],
    24,
    "bar 0, store 104",
  )
}

test "a late report that joins those two leaves the parted one in the confirmation's place" {
  after_actions(one_of_three_parted() + [reports("runner", 17_20, 24)], () => {
    expect manager().get("/decisions").int_at("items.0.moves") == 0
    expect suggested() == "24 from store"
  })
}

test "a trolley that the manager saw isn't the confirmed one just because it's ruled on" {
  ruling =
    each(rules("r", "store/2"), rules("r", "store/2 bar/2"), times("r", "bar/2", 19_00, 19_10))
  expect_confirmation(one_of_two_reported() + [Action.confirm(24), ruling], 24, "bar 0, store 152")
}

// The manager sees trolleys of 24 and 6. A runner's void then parts the first one's two ends.
fn parted_by_a_void() -> List<Action> {
  [
    reports("store", 20_00, 24),
    reports("runner", 20_25, 24),
    reports("bar", 20_50, 24),
    reports("store", 20_55, 6, "t"),
    reports("bar", 20_56, 6, "t"),
    logs("bar", 21_10, sale(54)),
    :confirm(24),
    logs("runner", 21_20, void(1)),
  ]
}

test "a part that a void split off isn't left over because of a ruling" {
  ruled: List<Action> = each(
    [],
    [rules("r", "store/3 bar/3")],
    [rules("r", "store/3")],
    [rules("r", "store/2")],
    parted(),
    [times("r", "store/2", 20_00, 20_10)],
    [reports("runner", 23_00, 6), rules("r", "store/3 bar/3 runner/3")],
  )
  expect_confirmation(parted_by_a_void() + ruled, 24, "bar 24, store 122")
}

test "nor is it because of another trolley's late report or correction" {
  late = each(
    [reports("runner", 21_35, 6, "t"), logs("runner", 21_40, :check_in)],
    [logs("bar", 21_35, void(3)), reports("bar", 20_56, 6, "t")],
    [logs("store", 21_35, void(3)), reports("store", 20_55, 5, "t")],
  )
  expect_confirmation(parted_by_a_void() + late, 24, "bar 24, store 122")
}

test "nor is it because its own report is entered again" {
  again = [logs("bar", 21_35, void(2)), reports("bar", 20_50, 24)]
  expect_confirmation(parted_by_a_void() + again, 24, "bar 24, store 122")
}

test "a ruling that parts one trolley leaves no part of another over" {
  ruled = parted_by_a_void() + [rules("a", "store/3"), rules("b", "bar/3")]
  (more, moves, left): (List<Action>, Int, Str) = each(
    // The store's 6 pair with the bar's 24, unless those are ruled on too.
    ([], 24, "bar 24, store 122"),
    ([rules("c", "bar/2")], 18, "bar 24, store 122"),
    ([rules("c", "store/2 bar/2")], 18, "bar 0, store 146"),
  )
  expect_confirmation(ruled + more, moves, left)
}

test "a part that a void split off is left over once it's ruled to go with a late report" {
  ruled = [reports("bar-2", 21_05, 24, "u"), rules("r", "store/2 bar-2/1")]
  expect_confirmation(parted_by_a_void() + ruled, 0, "bar 0, store 146")
}

test "a ruling can part a seen trolley that an earlier one's times had joined" {
  seen: List<Action> = [
    reports("store", 19_00, 24),
    reports("bar", 20_10, 24),
    times("a", "store/2", 20_00, 20_10),
    logs("bar", 20_20, sale(48)),
    :confirm(24),
  ]
  again: List<Action> = each([], [:withdraw("a"), times("c", "store/2", 20_01, 20_10)])
  expect_confirmation(seen + again + [rules("b", "bar/2")], 0, "bar 0, store 152")
}

test "a part that a withdrawal split off isn't left over once it's ruled on as it's listed" {
  logged: List<Action> = [
    reports("store", 20_00, 24),
    reports("bar", 20_31, 24),
    rules("r", "store/2 bar/2"),
    logs("bar", 20_40, sale(48)),
    :confirm(24),
    :withdraw("r"),
  ]
  expect_confirmation(logged + parted()[..each(0..3)], 24, "bar 24, store 128")
}

test "a ruling on a trolley as it's listed leaves none over, and draws in no other's report" {
  seen: List<Action> = [
    reports("store", 20_00, 24),
    reports("bar", 20_10, 12),
    reports("store", 20_20, 24, "t"),
    reports("runner", 21_00, 12, "t"),
    logs("bar", 21_10, sale(48)),
    :confirm(24),
  ]
  quantity: Int? = each(none, 12)
  ruled = [rules("r", "store/3 runner/1", quantity), rules("s", "store/2")]
  after_actions(seen + ruled[..each(1, 2)], () => {
    expect manager().get("/transfers").int_at("items.1.reports.size") == 2
    expect manager().get("/decisions").int_at("items.0.moves") == 24
  })
}

test "ruling on one of two disputed trolleys as it's listed leaves both as they were" {
  seen: List<Action> = [
    logs("bar", 19_05, sale(24)),
    reports("runner", 19_20, 24),
    reports("bar", 19_40, 6),
    reports("runner-2", 20_00, 24),
    reports("store", 20_25, 6),
    :confirm(24),
  ]
  quantity: Int? = each(none, 24)
  after_actions(seen + [rules("r", "runner-2/1 store/2", quantity)], () => {
    expect manager().get("/decisions").int_at("items.0.moves") == 24
    expect balances() == "bar 30, store 146"
    expect listed_transfers().starts_with("6 disputed by runner/1 bar/3, 24")
  })
}

test "a confirmation stays whole if a seen trolley's other part is ruled to have gone later" {
  (late, other) = each(("store/2", "bar/2"), ("bar/2", "store/2"))
  ruled: List<Action> = [:confirm(24), rules("a", other), times("b", late, 23_00, 23_10)]
  expect_confirmation(one_of_two_reported() + ruled, 24, "bar 24, store 128")
}

test "trolleys that were parted before a confirmation were seen as two" {
  later: List<Action> = [logs("bar", 20_30, sale(24)), :confirm(24)]
  expect_confirmation(one_of_two_reported() + parted() + later, 24, "bar 0, store 128")
}

test "a confirmation outlasts a ruling that it was made under, as if that was never made" {
  logged = [reports("store", 20_00, 24), reports("bar", 20_31, 24), logs("bar", 20_40, sale(72))]
  (before, after): (List<Action>, List<Action>) =
    each(([], []), ([rules("r", "store/2 bar/2", 48)], [:withdraw("r")]))

  // A late report that joins one of the two mustn't make the other look left over.
  late = [reports("store-2", 20_50, 24)]
  expect_confirmation(
    logged[..] + before + [Action.confirm(24)] + after + late,
    24,
    "bar 0, store 128",
  )
}

test "a report that a withdrawn ruling had put far from a window was still seen" {
  logged: List<Action> = [
    reports("store", 20_00, 24),
    times("r", "store/2", 23_00, 23_10),
    logs("bar", 20_20, sale(24)),
    :confirm(24),
    :withdraw("r"),
  ]
  again: List<Action> = each([], [rules("s", "store/2")])
  expect_confirmation(logged + again, 24, "bar 24, store 152")
}

test "a ruling that's made again leaves whole a confirmation that was made under it" {
  later: List<Action> = [
    logs("bar", 20_30, sale(24)),
    :confirm(24),
    :withdraw("a"),
    rules("c", "store/2", 24),
  ]
  expect_confirmation(one_of_two_reported() + parted() + later, 24, "bar 0, store 128")
}

test "a ruling that's made while a confirmation is worked out has that tried again" {
  after_actions(sold_before_it_was_logged(), () => {
    // They only overlap if enough connections are open.
    _ = tasks.map_index(4, _ => manager().delete("/rulings/none").status())
    id = suggestion_id()
    ruling = ruling_body("r", "bar/3", left: at(19_45), arrived: at(20_00))
    statuses =
      tasks.map_index(2, i => (if i == 0 { rule(ruling) } else { confirm(id, 24) }).status())
    expect statuses == [204, 409] and balances() == "bar 14, store 176"
    expect confirm(id, 24).status() == 404
  })
}

// ## Doubles

test "two transfers that may be one trolley are a double, until they're ruled on" {
  ruled = logged_apart() + [rules("r", "store/2 bar/2")]
  (actions, doubles) = each(
    (logged_apart(), 1),
    (logged_apart(21_00), 1),
    (logged_apart(21_01), 0),
    (ruled, 0),
    (ruled + [Action.withdraw("r")], 1),
    (timed_and_then_sent(19_14), 1),
    (logged_twice_at_the_bar(), 1),
    (one_of_two_reported() + [Action.confirm(24)] + parted(), 0),
  )
  after_actions(actions, () => {
    (listed, reported) =
      (manager().get("/doubles?place=bar&product=lager"), manager().get("/transfers"))
    expect listed.int_at("items.size") == doubles
    if doubles == 1 {
      expect listed.json_at("items.0.transfers") == reported.json_at("items")
    }

    for filter in ["place=tent", "product=cider"] {
      expect manager().get("/doubles?{filter}").json_at("items") == "[]"
    }
  })
}

// ## Retired handhelds

fn check_in(device: TestClient, number: Int, clock: Int) {
  expect upload(device, [(clock, :check_in)], first: number).int_at("saved") == 1
}

// It checks in on the hour from 13:00, under each number in turn.
fn add_runner(numbers: [Int]) {
  runner = add_device("runner", none)
  for index, number in numbers { check_in(runner, number, 13_00 + 1_00 * index) }
}

fn retire(device: Str) {
  expect manager().post("/devices/{device}/retire", "").status() == 204
}

fn only_verdict() -> Text {
  listed = manager().get("/discrepancies")
  expect listed.int_at("items.size") == 1
  found = "{listed.text_at("items.0.kind")} {listed.int_at("items.0.quantity")}"
  "{found} {listed.text_at("items.0.status")} {listed.json_at("items.0.waiting_for")}"
}

test "a retired runner's gap or conflict is still shown, but isn't waited for" {
  (second, field, shown) = each((3, "gaps", `[{"first":2,"last":2}]`), (1, "conflicts", "[1]"))
  after_actions([logs("bar", 20_00, sale(10))], () => {
    add_runner([1, second])
    expect only_verdict() == `oversold 10 waiting ["runner"]`

    retire("runner")
    expect only_verdict() == "oversold 10 likely_transfer []"
    kill()
    start([])
    expect only_verdict() == "oversold 10 likely_transfer []"
    expect manager().get("/devices").json_at("items.1.progress.{field}") == shown

    expect confirm(suggestion_id(), 24).status() == 204
    expect balances() == "bar 14, store 176" and findings() == []
  })
}

test "overselling that has no source is unexplained once the runner is retired" {
  after_actions(
    [logs("bar", 20_00, :sale(records.Goods { product: "cider", quantity: 10 }))],
    () => {
      add_runner([1, 3])
      expect only_verdict() == `oversold 10 waiting ["runner"]`
      retire("runner")
      expect only_verdict() == "oversold 10 unexplained []"
    },
  )
}

test "retiring the runner doesn't end the wait for the store" {
  with_server(() => {
    var crew = open_festival()
    crew.play([logs("bar", 20_00, sale(10)), logs("bar", 23_00, :check_in)])
    add_runner([1, 3])
    expect only_verdict() == `oversold 10 waiting ["runner","store"]`
    retire("runner")
    expect only_verdict() == `oversold 10 waiting ["store"]`
    crew.play([logs("store", 23_00, :check_in)])
    expect only_verdict() == "oversold 10 likely_transfer []"
  })
}

test "a handheld that's put back in service is waited for again" {
  after_actions([logs("bar", 20_00, sale(10))], () => {
    add_runner([1, 3])
    retire("runner")
    runner = new_token_for("runner")
    expect only_verdict() == `oversold 10 waiting ["runner"]`

    check_in(runner, 2, 13_30)
    check_in(runner, 4, 23_00)
    expect only_verdict() == "oversold 10 likely_transfer []"
  })
}

test "a shortage is a loss once the runner is retired, unless it left a gap or a conflict" {
  (numbers, status): (List<Int>, Str) =
    each(([1], "loss"), ([1, 3], "unexplained"), ([1, 1], "unexplained"))
  after_actions([reports("bar", 19_00, 24), logs("bar", 22_00, count(20))], () => {
    add_runner(numbers)
    expect only_verdict() == `counted_short 4 waiting ["runner"]`
    retire("runner")
    expect only_verdict() == "counted_short 4 {status} []"
  })
}

test "a retired handheld's records still count, and its gap still holds back a balance's time" {
  with_server(() => {
    var crew = open_festival()
    crew.check_in()
    crew.play([logs("bar-2", 19_00, sale(4)), :skip_number("bar-2"), logs("bar-2", 20_00, sale(6))])
    expect only_verdict() == `oversold 10 waiting ["bar-2"]`

    retire("bar-2")
    expect only_verdict() == "oversold 10 likely_transfer []"
    balance = manager().get("/balances?place=bar")
    expect balance.int_at("items.0.quantity") == -10
    expect balance.text_at("items.0.current_to") == at(19_00)
    expect balance.json_at("items.0.devices_with_gaps") == `["bar-2"]`
  })
}

// ## A bar that oversells twice

fn oversold_twice() -> List<Action> {
  [logs("bar", 14_00, sale(24)), logs("bar", 15_00, delivery(5)), logs("bar", 20_00, sale(29))]
}

test "confirming the second overselling's source leaves the first to its own" {
  with_server(() => {
    var crew = open_festival(delivered_at: 19_00)
    crew.play(oversold_twice() + [logs("tent", 10_00, delivery(24))])
    crew.check_in()
    expect suggested() == "24 from tent, 24 from store"
    crew.play([:choose(position: 1, quantity: 24)])
    expect findings() == ["likely_transfer: bar oversold 24 at {at(14_00)}"]
    expect suggested() == "24 from tent"

    crew.play([:choose(position: 0, quantity: 24)])
    expect balances() == "bar 0, store 176, tent 0" and findings() == []
  })
}

test "it also leaves one that has no source, or whose source was dismissed" {
  (delivered_at, dismissed): (Int, List<Action>) =
    each((19_00, []), (10_00, [:dismiss(position: 0)]))
  with_server(() => {
    var crew = open_festival(delivered_at)
    crew.play(oversold_twice() + dismissed + [Action.choose(position: 0, quantity: each(24, 48))])
    crew.check_in()
    expect findings() == ["unexplained: bar oversold 24 at {at(14_00)}"] and suggested() == ""
  })
}

test "it does so even if both sources were counted short before the first" {
  counted = [
    logs("tent", 10_00, delivery(24)),
    logs("tent", 13_00, count(0)),
    logs("store", 13_00, count(176)),
  ]
  first = "likely_transfer: bar oversold 24 at {at(14_00)}"
  with_server(() => {
    var crew = open_festival()
    crew.play(oversold_twice() + counted)
    crew.check_in()
    expect suggested() == "24 from store, 24 from tent"
    crew.play([:choose(position: 1, quantity: 24)])
    expect findings()[1..] == [first] and suggested() == "24 from store"

    crew.play([logs("runner", 12_30, trolley("tent", "bar", 24))])
    crew.check_in()
    expect manager().get("/decisions").int_at("items.0.moves") == 0
    expect findings()[1..] == [first]
  })
}

test "one report can take the place of a confirmation for each overselling" {
  both = List.filled(2, Action.choose(position: 0, quantity: 24))
  after_actions(oversold_twice() + both + [reports("store", 13_00, 48)], () => {
    expect [0, 1].map(i => manager().get("/decisions").int_at("items.{i}.moves")) == [0, 0]
    expect balances() == "bar 0, store 152" and findings() == []
  })
}

// ## How long a dismissal holds

fn first_window(path: Str) -> List<Text> {
  listed = manager().get(path)
  ["after", "by", "until"].map(field => "{listed.text_at("items.0.window.{field}")}")
}

fn window_of(after: Int, by: Int) -> List<Text> { [after, by, by].map(time => at(time)) }

test "a source that's dismissed for a can at lunchtime is suggested for the evening" {
  with_server(() => {
    var crew = open_festival()
    crew.play([logs("bar", 13_00, sale(1)), :dismiss(position: 0)])
    expect first_window("/decisions") == window_of(12_00, 13_00)

    crew.play([logs("bar", 20_00, sale(48))])
    expect suggested() == "48 from store"

    crew.play([logs("store", 18_00, count(200)), logs("store", 22_00, count(152))])
    crew.check_in()
    expect suggested() == "48 from store"
    expect first_window("/suggestions") == window_of(18_00, 20_00)
    expect findings() == [
      "likely_transfer: bar oversold 49 at {at(13_00)}",
      "likely_transfer: store counted_short 48 at {at(22_00)}",
    ]
  })
}

// ## Stock that's passed on

test "the part of a confirmed trolley that went on to another bar is suggested" {
  logged = [
    logs("tent", 12_00, count(0)),
    logs("bar", 20_00, sale(24)),
    logs("tent", 22_00, count(24)),
    logs("store", 22_00, count(152)),
  ]
  after_actions(logged, () => {
    expect suggested() == "24 from store, 24 from store"
    expect confirm(suggestion_id(1), 48).status() == 204
    expect suggested() == "24 from tent"
    expect findings() == [
      "likely_transfer: bar oversold 24 at {at(20_00)}",
      "likely_transfer: tent counted_short 24 at {at(22_00)}",
    ]

    expect confirm(suggestion_id(), 24).status() == 204
    expect balances() == "bar 0, store 152, tent 24" and findings() == []
  })
}

test "a trolley isn't suggested as its own source" {
  load = trolley("tent", "bar", 24)
  after_actions([logs(each("bar", "runner"), 20_00, load), logs("tent", 20_05, load)], () => {
    expect suggested() == "24 from store"
  })
}

// ## A gap that may hold a receipt

// The store is 24 short, and the bar's handheld, which this returns, has sent only its number 2.
fn short_behind_a_gap() -> TestClient {
  (store, bar) = (open_place("store"), open_place("bar"))
  _ = upload(store, [(10_00, delivery(200)), (22_00, count(176)), (23_00, :check_in)])
  check_in(bar, 2, 23_00)
  bar
}

test "a shortage waits for the gap that holds its receipt, and its balance is as it was" {
  with_server(() => {
    bar = short_behind_a_gap()
    expect only_verdict() == `counted_short 24 waiting ["bar"]`
    balance = manager().get("/balances")
    expect balance.text_at("items.0.settled_to") == at(23_00)
    expect balance.json_at("items.0.devices_with_gaps") == "[]"

    _ = upload(bar, [(20_00, trolley("store", "bar", 24))])
    expect balances() == "bar 24, store 176" and findings() == []
  })
}

test "it's unexplained if that handheld is retired, and a loss if the gap held no receipt" {
  with_server(() => {
    _ = short_behind_a_gap()
    retire("bar")
    expect only_verdict() == "counted_short 24 unexplained []"
    check_in(new_token_for("bar"), 1, 13_00)
    expect only_verdict() == "counted_short 24 loss []"
  })
}
