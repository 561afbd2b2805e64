// The routes, with their refusals, races and failures. src/scenes/ has the tests of whole days.
import json
import random
import sql
import tasks
import server/scenarios { TestClient, anonymous, kill, start }
import server/test_db
import ./records { Entry }
import ./samples { count, delivery, sale, trolley, void }
import ./scenes/server {
  add_device, add_place, at, balances, confirm, dismiss, expect_manager_only, manager,
  new_token_for, open_place, saved_records, suggestion_id, test_keys, today, upload, with_server,
  with_token,
}

with scenarios
with Keys, KeyChecks = test_keys()

// ## Places and devices

test "the manager adds and renames a place" {
  with_server(() => {
    expect add_place("bar", "Main bar").body == `{"id":"bar","name":"Main bar"}`
    expect add_place("bar", "Big bar").text_at("name") == "Big bar"
    expect add_place("Not a code").status() == 400
    expect anonymous().post("/places", `{"id":"tent","name":"Tent"}`).status() == 401
  })
}

test "a device needs a new id and a known place" {
  with_server(() => {
    _ = add_device("runner", none)
    expect manager().post("/devices", `{"id":"runner"}`).status() == 409
    expect manager().post("/devices", `{"id":"bar-1","place":"bar"}`).status() == 422
  })
}

test "a token ends when it's replaced or its device is retired" {
  with_server(() => {
    runner = add_device("runner", none)
    action = each("token", "retire")
    expect runner.post("/devices/runner/{action}", "").status() == 403
    expect manager().post("/devices/nobody/{action}", "").status() == 404
    _ = manager().post("/devices/runner/{action}", "")
    expect runner.post("/devices/runner/{action}", "").status() == 401
  })
}

// ## Uploads

test "a handheld learns what was refused, and which records are missing" {
  with_server(() => {
    bar = open_place("bar")
    receipt = upload(bar, [(1, delivery(9)), (2, trolley("nowhere", "bar", 1)), (3, sale(1))])
    expect receipt.body
      == `{"saved":2,"refused":[{"number":2,"reason":"unknown_place"}],"conflicts":[]}`

    kill()
    start([])
    progress = bar.get("/progress")
    expect progress.json_at("gaps") == `[{"first":2,"last":2}]`
    expect progress.text_at("complete_to") == at(1)
    expect open_place("tent").get("/progress").int_at("last_number") == 0
  })
}

test "a repeat isn't a conflict, but a different record with the same number is" {
  with_server(() => {
    bar = open_place("bar")
    for _ in 0..2 {
      expect upload(bar, [(1, sale(1))]).json_at("conflicts") == "[]"
    }

    expect upload(bar, [(1, sale(2))]).json_at("conflicts") == "[1]"
    expect bar.get("/progress").json_at("conflicts") == "[1]"
  })
}

test "a reply doesn't list a conflict that was voided" {
  with_server(() => {
    bar = open_place("bar")
    clashing = (5, Entry.check_in)
    _ = upload(bar, [(0, count(0))])
    expect upload(bar, [clashing]).json_at("conflicts") == "[1]"

    if each(false, true) { _ = upload(bar, [(10, void(1))], first: 2) }
    expect upload(bar, [clashing, (10, void(1))]).json_at("conflicts") == "[]"
    expect upload(bar, [clashing]).json_at("conflicts") == "[]"
  })
}

// There are few numbers, so that they're often used twice.
test "a reply lists just those of its numbers that are still conflicts" (seed: u32) {
  with_server(() => {
    crew = [open_place("bar"), open_place("store")]
    var rng = random.new(seed)
    for _ in 0..20 {
      (device, first) = (crew[rng.below(2)], 1 + rng.below(4))
      var entries = List<(Int, Entry)>()
      for number in first..=first + rng.below(3) {
        voided = 1 + rng.below(10)
        entries.push((rng.below(2), if voided < number { void(voided) } else { :check_in }))
      }

      listed = upload(device, entries, first).json_at("conflicts")
      open = json.decode<List<Int>>(device.get("/progress").json_at("conflicts"))
      expect listed == json.encode(open.filter(number => first <= number < first + entries.size))
    }
  })
}

test "a malformed batch is refused whole" {
  with_server(() => {
    bar = open_place("bar")
    good = `{"number":1,"at":"2027-03-01T00:00:00Z","type":"sale","product":"gin","quantity":4}`
    for (from, to) in [(":1,", ":0,"), (":4", ":-4"), ("sale", "theft"), ("Z", ""), ("gin", "")] {
      body = `{"records":[` + "{good},{good.replace(from, to)}]}"
      expect bar.post("/records", body).status() == 400
    }

    expect bar.get("/progress").int_at("last_number") == 0
    expect upload(bar, []).int_at("saved") == 0
    expect upload(manager(), []).status() == 403
  })
}

test "a clock may be set back to any date" {
  with_server(() => {
    bar = open_place("bar")
    body = `{"records":[{"number":1,"at":"TIME","type":"check_in"}]}`
    for date in [
      "1970-01-01T00:00:00.123456789Z", "0000-01-01T00:00:00Z", "0000-01-01T00:00:00+23:00",
    ] {
      expect bar.post("/records", body.replace("TIME", date)).int_at("saved") == 1
      expect bar.get("/progress").int_at("last_number") == 1
    }
  })
}

test "a date that's too early to store doesn't hold up the rest of its batch" {
  with_server(() => {
    bar = open_place("bar")
    body = `{"records":[{"number":1,"at":"-004713-11-23T23:59:59.999999Z","type":"check_in"},`
      + `{"number":2,"at":"-004713-11-24T00:00:00Z","type":"check_in"}]}`
    expect bar.post("/records", body).body
      == `{"saved":1,"refused":[{"number":1,"reason":"too_old"}],"conflicts":[]}`
    expect bar.get("/progress").json_at("gaps") == `[{"first":1,"last":1}]`
  })
}

test "whatever fails, a saved record is kept, and overlapping retries save it once" {
  set_time_limit(5m)
  with_server(() => {
    (bar, entries) = (open_place("bar"), [(1, delivery(9)), (2, sale(1))])
    reply = simulate(() => upload(bar, entries))
    if reply.end is :status(200) { expect test_db.rows("select * from record").size == 2 }

    expect tasks.map_index(2, _ => upload(bar, entries).int_at("saved")) == [2, 2]
    expect test_db.rows("select * from record").size == 2
  })
}

// ## Quotas

// The bar's handheld starts with the records from 1 to `last`, which would be slow to upload.
fn with_busy_bar(last: Int, entry: Entry, scene: fn()) {
  inserts: List<Sql> = [
    "insert into place values ('bar', 'Bar')",
    "insert into device values ('bar', 'bar')",
    """
      insert into record
      select 'bar', number, '2026-06-26T00:00:00Z', {json.encode(entry)}::text::jsonb
      from generate_series(1, {last}::bigint) as number
      """,
  ]
  with_server(inserts, scene)
}

fn stored(device: Str) -> Int? {
  (try test_db.rows("select count(*) from record where device = {device}")[0][0]).to_int()
}

test "a batch holds up to 1,000 records" {
  with_server(() => {
    bar = open_place("bar")
    expect upload(bar, List.filled(1_001, (0, sale(1)))).status() == 400 and stored("bar") == 0
    expect upload(bar, List.filled(1_000, (0, sale(1)))).int_at("saved") == 1_000
    expect stored("bar") == 1_000
  })
}

test "a device can fill each quota, and a batch that would pass one is refused whole" {
  set_time_limit(5m)
  (quota, entry) = each((200_000, sale(1)), (20_000, trolley("store", "bar", 1)))
  with_busy_bar(quota - 1, entry, () => {
    bar = new_token_for("bar")
    store = open_place("store")
    refused = upload(bar, [(0, entry), (0, entry)], first: quota)
    expect refused.status() == 409 and refused.contains("over_quota")
    expect stored("bar") == quota - 1

    // Only one of these gets the last place. They only overlap if enough connections are open.
    _ = tasks.map_index(4, _ => upload(store, []).status())
    statuses = tasks.map_index(4, i => upload(bar, [(0, entry)], first: quota + i).status())
    expect statuses.sorted() == [200, 409, 409, 409] and stored("bar") == quota

    expect upload(bar, [(0, entry)]).int_at("saved") == 1  // A repeat needs no room.
    expect upload(store, [(0, entry)]).int_at("saved") == 1
    expect upload(bar, [(0, :check_in)], first: quota + 4).status()
      == if entry is :transfer(_) { 200 } else { 409 }
  })
}

// ## Stock

test "both ends and a runner upload one trolley at once, and it moves once" {
  with_server(() => {
    crew = [open_place("store"), add_device("runner", none), open_place("bar")]
    _ = tasks.map_index(3, i => upload(crew[i], [(10 + i, trolley("store", "bar", 24))], first: 2))
    _ = upload(crew[0], [(0, delivery(100))])
    expect balances() == "bar 24, store 76"

    listed = manager().get("/transfers?place=bar&product=lager")
    expect listed.int_at("items.size") == 1 and listed.int_at("items.0.reports.size") == 3
    expect manager().get("/transfers?product=gin").int_at("items.size") == 0
  })
}

test "it doesn't matter which of two records with one number comes first" {
  with_server(() => {
    bar = open_place("bar")
    for quantity in each([5, 7], [7, 5]) { _ = upload(bar, [(0, delivery(quantity))]) }
    expect balances() == "bar 5"
  })
}

test "a balance is only as current as the handheld that's furthest behind" {
  with_server(() => {
    (bar, second, store) = (open_place("bar"), add_device("bar-2", "bar"), open_place("store"))
    _ = upload(store, [(30, delivery(100))], day: today)
    _ = upload(bar, [(0, delivery(50)), (8_00, sale(1))], day: today)
    expect manager().get("/balances").json_at("items.0.current_to") == "null"

    _ = upload(second, [(1_00, sale(1))], day: today)
    _ = upload(second, [(8_20, sale(1))], first: 3, day: today)
    behind = manager().get("/balances?place=bar")
    expect behind.int_at("items.size") == 1 and behind.int_at("items.0.quantity") == 47
    expect behind.text_at("items.0.current_to") == at(1_00, today)
    expect behind.text_at("items.0.settled_to") == at(30, today)
    expect behind.json_at("items.0.devices_with_gaps") == `["bar-2"]`
    expect manager().get("/devices").json_at("items.1.progress.gaps") == `[{"first":2,"last":2}]`

    _ = upload(second, [(1_30, sale(1))], first: 2, day: today)
    expect manager().get("/balances").int_at("items.0.minutes_behind") == 60

    for id in ["bar", "bar-2"] {
      _ = manager().post("/devices/{id}/retire", "")
      expect manager().get("/balances").text_at("items.0.current_to") == at(8_20, today)
    }
  })
}

test "a shortage waits for a gap to be filled, and what's still missing is then a loss" {
  with_server(() => {
    bar = open_place("bar")
    _ = upload(bar, [(0, count(50))])
    _ = upload(bar, [(1_00, count(20))], first: 3)
    expect manager().get("/discrepancies").json_at("items")
      == `[{"place":"bar","product":"lager","kind":"counted_short","quantity":30,`
        + `"at":"2026-06-26T01:00:00.000Z","status":"waiting","waiting_for":["bar"]}]`

    _ = upload(bar, [(30, sale(27))], first: 2)
    found = manager().get("/discrepancies")
    expect found.text_at("items.0.status") == "loss" and found.int_at("items.0.quantity") == 3
    expect manager().get("/discrepancies?place=tent").int_at("items.size") == 0
  })
}

test "only the manager sees the stock" {
  with_server(() => {
    bar = open_place("bar")
    for path in [
      "/balances", "/discrepancies", "/transfers", "/devices", "/suggestions", "/decisions",
      "/rulings", "/doubles",
    ] {
      expect bar.get(path).status() == 403 and anonymous().get(path).status() == 401
    }
  })
}

// ## Review

// Returns the bar's handheld.
fn oversell() -> TestClient {
  bar = open_place("bar")
  _ = upload(open_place("store"), [(0, delivery(100))])
  _ = upload(bar, [(1_00, sale(10))])
  bar
}

test "a confirmed transfer moves once, even after its report turns up" {
  with_server(() => {
    bar = oversell()
    id = suggestion_id()
    _ = upload(bar, [(1_10, sale(5))], first: 2)
    expect bar.post("/suggestions/{id}/confirm", `{"quantity":24}`).status() == 403
    expect confirm(id, 24).status() == 204
    expect balances() == "bar 9, store 76"
    expect manager().get("/discrepancies").int_at("items.size") == 0
    expect manager().get("/decisions").int_at("items.0.moves") == 24

    _ = upload(add_device("runner", none), [(50, trolley("store", "bar", 24))])
    expect balances() == "bar 9, store 76"
    expect manager().get("/decisions").int_at("items.0.moves") == 0
  })
}

test "a decision remembers which reports were one trolley, even if their times move" {
  with_server(() => {
    (store, bar, load) = (open_place("store"), open_place("bar"), trolley("store", "bar", 24))
    _ = upload(store, [(0, delivery(100)), (1, load)])
    _ = upload(bar, [(2, load), (1_30, sale(48))], first: 3)
    expect confirm(suggestion_id(), 24).status() == 204

    // The bar's clock went back, so its known report is now at minute 32.
    _ = upload(store, [(2, load)], first: 3)
    _ = upload(bar, [(31, load), (32, :check_in)])
    expect balances() == "bar 0, store 52"
  })
}

test "a suggestion can't be confirmed once a report has overtaken it" {
  with_server(() => {
    _ = oversell()
    id = suggestion_id()
    _ = upload(add_device("runner", none), [(50, trolley("store", "bar", each(6, 24)))])
    expect confirm(id, 10).status() == 404
  })
}

test "what a confirmation leaves over is a new suggestion" {
  with_server(() => {
    _ = oversell()
    for _ in 0..2 { expect confirm(suggestion_id(), 5).status() == 204 }
    expect balances() == "bar 0, store 90"
  })
}

test "a decision can be withdrawn" {
  with_server(() => {
    bar = oversell()
    id = suggestion_id()
    expect bar.post("/suggestions/{id}/dismiss", "").status() == 403
    reply = if each(true, false) { confirm(id, 10) } else { dismiss(id) }

    expect reply.status() == 204 and manager().get("/suggestions").int_at("items.size") == 0

    expect bar.delete("/decisions/{id}").status() == 403
    expect manager().delete("/decisions/{id}").status() == 204
    expect suggestion_id() == id and balances() == "bar -10, store 100"
  })
}

test "of two different answers at once, only one is taken" {
  with_server(() => {
    _ = oversell()
    id = suggestion_id()
    statuses = tasks.map_index(2, i => confirm(id, 10 + i).status())
    expect statuses.has(204) and statuses.has(409)
    expect balances() == if statuses[0] == 204 { "bar 0, store 90" } else { "bar 1, store 89" }
  })
}

test "two suggestions for one shelf that are confirmed at once don't both fill it" {
  with_server(() => {
    bar = open_place("bar")
    for id in ["store", "tent"] { _ = upload(open_place(id), [(0, delivery(5))]) }
    _ = upload(bar, [(1_00, sale(10))])
    listed = manager().get("/suggestions")
    statuses = tasks.map_index(2, i => confirm(listed.text_at("items.{i}.id"), 10).status())
    expect statuses.count(status => status == 204) == 1
    expect balances().starts_with("bar 0,")
  })
}

test "whatever fails, a confirmation that's sent again moves its stock once" {
  set_time_limit(5m)
  with_server(() => {
    _ = oversell()
    id = suggestion_id()
    _ = simulate(() => confirm(id, 5))
    expect confirm(id, 5).status() == 204
    expect balances() == "bar -5, store 95"
  })
}

// ## Who may do what

test "only the manager changes places, devices and decisions, and that loses no record" {
  with_server(() => {
    handhelds = [oversell(), add_device("runner", none)]
    (id, uploaded) = (suggestion_id(), saved_records())
    expect_manager_only(handhelds, "POST", "/places", `{"id":"tent","name":"Tent"}`, 200)
    expect_manager_only(handhelds, "POST", "/places", `{"id":"bar","name":"My bar"}`, 200)
    expect_manager_only(handhelds, "POST", "/devices", `{"id":"bar-2","place":"bar"}`, 201)
    expect_manager_only(handhelds, "POST", "/devices", `{"id":"runner-2"}`, 201)
    expect_manager_only(handhelds, "POST", "/devices/store/token", "", 201)
    expect_manager_only(handhelds, "POST", "/suggestions/{id}/confirm", `{"quantity":24}`, 204)
    expect_manager_only(handhelds, "DELETE", "/decisions/{id}", "", 204)
    expect_manager_only(handhelds, "POST", "/suggestions/{id}/dismiss", "", 204)
    expect_manager_only(handhelds, "POST", "/devices/bar/retire", "", 204)
    expect uploaded.size == 2 and saved_records() == uploaded
  })
}

test "a handheld only reports as itself, and only while it's in service" {
  with_server(() => {
    (bar, store) = (open_place("bar"), open_place("store"))
    fields = `"number":1,"at":"2027-03-01T00:00:00Z","type":"check_in"}]}`
    for opening in [`{"records":[{"device":"store",`, `{"device":"store","records":[{`] {
      expect bar.post("/records", opening + fields).status() == 400
    }

    _ = manager().post("/devices/store/retire", "")
    for stranger in [store, anonymous(), with_token("forger", "a token that was never issued")] {
      expect upload(stranger, [(0, sale(1))]).status() == 401
      expect stranger.get("/progress").status() == 401
    }

    expect manager().get("/progress").status() == 403
    expect upload(bar, [(0, sale(1))]).int_at("saved") == 1
    expect test_db.rows("select device from record") == [["bar"]]
  })
}
