// Which handhelds a discrepancy waits for.
import keys { KeyChecks }
import server/scenarios { TestClient, kill, start }
import /src/records
import /src/samples { count, delivery, sale, trolley }
import ./crew { after_actions, logs, open_festival, reports }
import ./server {
  add_device, at, balances, confirm, findings, manager, new_token_for, open_place, retire,
  suggestion_id, test_keys, upload, with_server,
}

with scenarios
with Keys, KeyChecks = test_keys()

// ## Retired handhelds

fn check_in(device: TestClient, number: Int, clock: Int) {
  expect upload(device, [(clock, :check_in)], first: number).int_at("saved") == 1
}

// It checks in on the hour from 13:00, under each number in turn.
fn add_runner(numbers: [Int]) {
  runner = add_device("runner", none)
  for index, number in numbers { check_in(runner, number, 13_00 + 1_00 * index) }
}

fn only_verdict() -> Text {
  listed = manager().get("/discrepancies")
  expect listed.int_at("items.size") == 1
  found = "{listed.text_at("items.0.kind")} {listed.int_at("items.0.quantity")}"
  "{found} {listed.text_at("items.0.status")} {listed.json_at("items.0.waiting_for")}"
}

test "a retired runner's gap or conflict is still shown, but isn't waited for" {
  (second, field, shown) = each((3, "gaps", `[{"first":2,"last":2}]`), (1, "conflicts", "[1]"))
  after_actions([logs("bar", 20_00, sale(10))], () => {
    add_runner([1, second])
    expect only_verdict() == `oversold 10 waiting ["runner"]`

    retire("runner")
    expect only_verdict() == "oversold 10 likely_transfer []"
    kill()
    start([])
    expect only_verdict() == "oversold 10 likely_transfer []"
    expect manager().get("/devices").json_at("items.1.progress.{field}") == shown

    expect confirm(suggestion_id(), 24).status() == 204
    expect balances() == "bar 14, store 176" and findings() == []
  })
}

test "overselling that has no source is unexplained once the runner is retired" {
  after_actions(
    [logs("bar", 20_00, :sale(records.Goods { product: "cider", quantity: 10 }))],
    () => {
      add_runner([1, 3])
      expect only_verdict() == `oversold 10 waiting ["runner"]`
      retire("runner")
      expect only_verdict() == "oversold 10 unexplained []"
    },
  )
}

test "retiring the runner doesn't end the wait for the store" {
  with_server(() => {
    var crew = open_festival()
    crew.play([logs("bar", 20_00, sale(10)), logs("bar", 23_00, :check_in)])
    add_runner([1, 3])
    expect only_verdict() == `oversold 10 waiting ["runner","store"]`
    retire("runner")
    expect only_verdict() == `oversold 10 waiting ["store"]`
    crew.play([logs("store", 23_00, :check_in)])
    expect only_verdict() == "oversold 10 likely_transfer []"
  })
}

test "a handheld that's put back in service is waited for again" {
  after_actions([logs("bar", 20_00, sale(10))], () => {
    add_runner([1, 3])
    retire("runner")
    runner = new_token_for("runner")
    expect only_verdict() == `oversold 10 waiting ["runner"]`

    check_in(runner, 2, 13_30)
    check_in(runner, 4, 23_00)
    expect only_verdict() == "oversold 10 likely_transfer []"
  })
}

test "a shortage is a loss once the runner is retired, unless it left a gap or a conflict" {
  (numbers, status): (List<Int>, Str) =
    each(([1], "loss"), ([1, 3], "unexplained"), ([1, 1], "unexplained"))
  after_actions([reports("bar", 19_00, 24), logs("bar", 22_00, count(20))], () => {
    add_runner(numbers)
    expect only_verdict() == `counted_short 4 waiting ["runner"]`
    retire("runner")
    expect only_verdict() == "counted_short 4 {status} []"
  })
}

test "a retired handheld's records still count, and its gap still holds back a balance's time" {
  with_server(() => {
    var crew = open_festival()
    crew.check_in()
    crew.play([logs("bar-2", 19_00, sale(4)), :skip_number("bar-2"), logs("bar-2", 20_00, sale(6))])
    expect only_verdict() == `oversold 10 waiting ["bar-2"]`

    retire("bar-2")
    expect only_verdict() == "oversold 10 likely_transfer []"
    balance = manager().get("/balances?place=bar")
    expect balance.int_at("items.0.quantity") == -10
    expect balance.text_at("items.0.current_to") == at(19_00)
    expect balance.json_at("items.0.devices_with_gaps") == `["bar-2"]`
  })
}

test "a retired runner that never sent its first record leaves nothing settled, and no loss" {
  with_server(() => {
    var crew = open_festival()
    crew.play([logs("store", 22_00, count(190)), :skip_number("runner")])
    crew.check_in()
    retire("runner")
    expect manager().get("/devices").json_at("items.1")
      == `{"id":"runner","place":null,"is_retired":true,"progress":{"last_number":2,`
        + `"gaps":[{"first":1,"last":1}],"conflicts":[],"complete_to":null}}`

    balance = manager().get("/balances?place=store")
    expect balance.int_at("items.0.quantity") == 190
    expect balance.text_at("items.0.counted_at") == at(22_00)
    expect balance.text_at("items.0.current_to") == at(23_00)
    expect balance.json_at("items.0.settled_to") == "null"
    expect balance.json_at("items.0.devices_with_gaps") == `["runner"]`
    expect findings() == ["unexplained: store counted_short 10 at {at(22_00)}"]
  })
}

// ## A gap that may hold a receipt

// The store is 24 short, and the bar's handheld, which this returns, has sent only its number 2.
fn short_behind_a_gap() -> TestClient {
  (store, bar) = (open_place("store"), open_place("bar"))
  _ = upload(store, [(10_00, delivery(200)), (22_00, count(176)), (23_00, :check_in)])
  check_in(bar, 2, 23_00)
  bar
}

test "a shortage waits for the gap that holds its receipt, and its balance is as it was" {
  with_server(() => {
    bar = short_behind_a_gap()
    expect only_verdict() == `counted_short 24 waiting ["bar"]`
    balance = manager().get("/balances")
    expect balance.text_at("items.0.settled_to") == at(23_00)
    expect balance.json_at("items.0.devices_with_gaps") == "[]"

    _ = upload(bar, [(20_00, trolley("store", "bar", 24))])
    expect balances() == "bar 24, store 176" and findings() == []
  })
}

test "a shortage behind a retired handheld's gap is unexplained, and a loss once that's filled" {
  with_server(() => {
    _ = short_behind_a_gap()
    retire("bar")
    expect only_verdict() == "counted_short 24 unexplained []"
    check_in(new_token_for("bar"), 1, 13_00)
    expect only_verdict() == "counted_short 24 loss []"
  })
}
