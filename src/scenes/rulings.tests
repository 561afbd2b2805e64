// The manager says which reports are one trolley.
import keys { KeyChecks }
import tasks
import server/scenarios { kill, start }
import server/test_db
import /src/records { Entry, Load }
import /src/samples { count, delivery, sale, trolley, void }
import ./crew { Action, after_actions, expect_books, logs, open_festival, reports, rules, times }
import ./seen_trolleys { one_of_two_reported, parted }
import ./server {
  add_device, at, balances, confirm, expect_manager_only, findings, listed_transfers, manager,
  new_token_for, rule, ruling_body, saved_records, saved_rows, suggested, suggestion_id, test_keys,
  today, with_server,
}

with scenarios
with Keys, KeyChecks = test_keys()

// The store logs a trolley at 20:00, and the bar at `time`.
fn logged_apart(time: Int = 20_31) -> List<Action> {
  [reports("store", 20_00, 24), reports("bar", time, 24), logs("bar", 22_00, count(24))]
}

test "two reports that are ruled to be one trolley move once, until that's withdrawn" {
  logged = logged_apart(each(20_31, 21_00, 21_01))
  ruled = logged + [rules("r", "store/2 bar/2")]
  if each(true, false) {
    expect_books(ruled, "24 by store/2 bar/2 as r", "bar 24, store 176")
  } else {
    unruled = each(logged, ruled + [Action.withdraw("r")])
    expect_books(unruled, "24 by store/2, 24 by bar/2", "bar 24, store 152", [
      "loss: bar counted_short 24 at {at(22_00)}",
    ])
  }
}

fn disputed_trolley() -> List<Action> {
  [
    reports("store", 20_00, 48),
    logs("store", 22_00, count(152)),
    reports("bar", 20_10, 24),
    logs("bar", 22_30, count(24)),
  ]
}

test "a disputed trolley's loss is the sender's" {
  expect_books(disputed_trolley(), "24 disputed by store/2 bar/2", "bar 24, store 152", [
    "loss: store counted_short 24 at {at(22_00)}",
  ])
}

test "a ruling's quantity ends a dispute, and the loss that it moves still waits for a gap" {
  with_server(() => {
    var crew = open_festival()
    crew.play(disputed_trolley() + [rules("r", "store/2 bar/2", 48)])
    crew.check_in(12_00, day: 4)
    expect listed_transfers() == "48 by store/2 bar/2 as r"
    listed = manager().get("/transfers")
    expect [0, 1].map(i => listed.int_at("items.0.reports.{i}.quantity")) == [48, 24]
    expect balances() == "bar 24, store 152"
      and findings() == ["loss: bar counted_short 24 at {at(22_30)}"]

    crew.play([:skip_number("store"), logs("store", 13_00, :check_in, day: 4)])
    found = manager().get("/discrepancies")
    expect found.text_at("items.0.status") == "waiting"
    expect found.json_at("items.0.waiting_for") == `["store"]`
  })
}

test "a ruling is listed once, however often it's sent, and outlasts a restart" {
  after_actions(logged_apart() + [rules("r", "store/2 bar/2")], () => {
    expect rule(ruling_body("r", each("store/2 bar/2", "bar/2 store/2"))).status() == 204
    kill()
    start([])
    expect manager().get("/rulings?place=bar&product=lager").json_at("items")
      == `[{"id":"r","from":"store","to":"bar","product":"lager",`
        + `"reports":[{"device":"store","number":2},{"device":"bar","number":2}],"is_lapsed":false}]`
    for filter in ["place=tent", "product=cider"] {
      expect manager().get("/rulings?{filter}").json_at("items") == "[]"
    }
  })
}

test "a ruling that's refused changes nothing" {
  cider: Entry = :transfer(Load { from: "store", to: "bar", product: "cider", quantity: 24 })
  others = [
    reports("store-2", 21_00, 24),
    logs("store-2", 21_01, cider),
    logs("store-2", 21_02, trolley("store", "tent", 24)),
    reports("store-2", 21_03, 24),
    logs("store-2", 21_04, void(4)),
  ]
  after_actions(logged_apart() + others + [rules("r", "store/2 bar/2")], () => {
    before = saved_rows()
    for body in [
      ruling_body("r", "store/2 bar/2", 24),
      ruling_body("r", "store/2 bar/2", left: at(0), arrived: at(0)),
      ruling_body("r", "store/2"),
      ruling_body("s", "store-2/1 bar/2"),
      ruling_body("s", "store/1"),
      ruling_body("s", "store-2/1 store-2/99"),
      ruling_body("s", "nobody/1"),
      ruling_body("s", "store-2/4"),
      ruling_body("s", "store-2/1 store-2/2"),
      ruling_body("s", "store-2/1 store-2/3"),
    ] {
      expect rule(body).status() == 409
    }

    for body in [
      ruling_body("s", ""),
      ruling_body("s", List.filled_by(21, i => "store-2/{i + 1}").join(" ")),
      ruling_body("s", "store-2/1", 0),
      ruling_body("s", "store-2/1 store-2/1"),
      ruling_body("s", "store-2/0"),
      ruling_body("s", "store-2/1", left: at(0)),
      ruling_body("s", "store-2/1", arrived: at(0)),
      ruling_body("s", "store-2/1", left: at(1), arrived: at(0)),
      ruling_body("s", "store-2/1", left: at(0), arrived: at(9_06, today)),
      ruling_body("s", "store-2/1", left: at(0), arrived: at(1))
        .replace(at(0), "-004713-11-23T00:00:00Z"),
      ruling_body("Not a code", "store-2/1"),
    ] {
      expect rule(body).status() == 400
    }

    expect manager().delete("/rulings/s").status() == 404
    expect saved_rows() == before
  })
}

test "only the manager makes or withdraws a ruling, and that loses no record" {
  after_actions(logged_apart(), () => {
    (handhelds, uploaded) = ([new_token_for("bar"), add_device("runner", none)], saved_records())
    expect_manager_only(handhelds, "POST", "/rulings", ruling_body("r", "bar/2"), 204)
    expect_manager_only(handhelds, "DELETE", "/rulings/r", "", 204)
    expect saved_records() == uploaded
  })
}

test "of rulings that are made at once, only one gets a report or an id" {
  (asked, statuses): (List<(Str, Str)>, List<Int>) = each(
    ([("a", "bar/2"), ("b", "bar/2"), ("c", "store/2 bar/2")], [204, 409, 409]),
    ([("a", "bar/2"), ("a", "store/2")], [204, 409]),
    ([("a", "bar/2"), ("a", "bar/2"), ("b", "store/2")], [204, 204, 204]),
  )
  after_actions(logged_apart(), () => {
    // They only overlap if enough connections are open.
    _ = tasks.map_index(4, _ => manager().delete("/rulings/none").status())
    replies = tasks.map(asked, ((id, names)) => rule(ruling_body(id, names)).status())
    expect replies.sorted() == statuses
    expect manager().get("/rulings").int_at("items.size") == if statuses.has(409) { 1 } else { 2 }
  })
}

test "whatever fails, a ruling that's sent again is made once" {
  set_time_limit(5m)
  after_actions(logged_apart(), () => {
    body = ruling_body("r", "store/2 bar/2")
    reply = simulate(() => rule(body))
    if reply.end is :status(204) { expect test_db.rows("select id from ruling") == [["r"]] }

    expect rule(body).status() == 204 and listed_transfers() == "24 by store/2 bar/2 as r"
  })
}

test "a ruled report still pairs with another, until that has a ruling of its own" {
  first: List<Action> = [
    reports("store", 20_00, 24),
    reports("bar", 20_20, 12),
    rules("a", "store/2"),
  ]
  (actions, moved, left) = each(
    (first, "12 disputed by store/2 bar/2 as a", "bar 12, store 188"),
    (first + [rules("b", "bar/2")], "24 by store/2 as a, 12 by bar/2 as b", "bar 36, store 164"),
  )
  expect_books(actions, moved, left)
}

fn logged_twice_at_the_bar() -> List<Action> {
  [reports("bar", 20_10, 24), reports("bar-2", 20_12, 24)]
}

fn ruled_and_then_sent() -> List<Action> {
  logged_twice_at_the_bar() + [rules("r", "bar/2 bar-2/1"), reports("store", 20_00, 24)]
}

test "the other end's report joins a ruled trolley" {
  expect_books(ruled_and_then_sent(), "24 by store/2 bar/2 bar-2/1 as r", "bar 24, store 176")
}

// ## A ruling's times

pub fn sold_before_it_was_logged() -> List<Action> {
  [logs("bar", 20_00, sale(10)), reports("bar", 20_05, 24)]
}

test "a trolley that's logged after its first sale is suggested as missing" {
  after_actions(sold_before_it_was_logged(), () => {
    expect findings() == ["likely_transfer: bar oversold 10 at {at(20_00)}"]
    expect suggested() == "10 from store"
  })
}

test "a ruling's times cover a sale from before the trolley was logged, and are shown" {
  left = each(19_45, 20_00)
  ruling = ruling_body("r", "bar/3", left: at(left), arrived: at(20_00))
  after_actions(sold_before_it_was_logged() + [Action.rule(ruling), :rule(ruling)], () => {
    expect findings() == [] and suggested() == "" and balances() == "bar 14, store 176"
    for listed in [manager().get("/transfers"), manager().get("/rulings")] {
      expect listed.text_at("items.0.left") == at(left)
      expect listed.text_at("items.0.arrived") == at(20_00)
    }

    expect manager().get("/transfers").text_at("items.0.reports.0.at") == at(20_05)
  })
}

fn timed_and_then_sent(time: Int) -> List<Action> {
  sold_before_it_was_logged() + [times("r", "bar/3", 19_45, 20_00), reports("store", time, 24)]
}

test "a report joins a ruled trolley within half an hour of the ruling's times or its reports'" {
  (time, moved, left) = each(
    (19_15, "24 by store/2 bar/3 as r", "bar 14, store 176"),
    (19_14, "24 by store/2, 24 by bar/3 as r", "bar 38, store 152"),
    (20_35, "24 by bar/3 store/2 as r", "bar 14, store 176"),
  )
  expect_books(timed_and_then_sent(time), moved, left)
}

test "a docket that's repeated near a ruling's times moves once" {
  expect_books(
    [
      reports("bar", 22_00, 24, "d7"),
      times("r", "bar/2", 20_00, 20_10),
      reports("bar-2", 20_40, 24, "d7"),
    ],
    "24 by bar-2/1 bar/2 as r",
    "bar 24, store 176",
  )
}

test "each end books a ruled trolley ahead of a count at the ruling's time" {
  counted = [
    logs("store", 19_59, count(200)),
    logs("store", 20_00, count(176)),
    logs("bar", 20_09, count(0)),
    logs("bar", 20_10, count(24)),
  ]
  expect_books(
    counted[..]
      + [reports("store-2", each(13_00, 23_00), 24), times("r", "store-2/1", 20_00, 20_10)],
    "24 by store-2/1 as r",
    "bar 24, store 176",
  )
}

test "a ruled trolley is only moving between the ruling's times" {
  (time, status) = each((19_59, "loss"), (20_05, "unexplained"), (20_11, "loss"))
  (device, name) = each(("store", "store/2"), ("bar-2", "bar-2/1"))
  counted = [
    logs("bar", 13_00, delivery(100)),
    logs("bar", time, count(if time > 20_10 { 94 } else { 70 })),
    reports(device, 21_00, 24),
  ]
  after_actions(counted[..] + [times("r", name, 20_00, 20_10)], () => {
    expect findings() == ["{status}: bar counted_short 30 at {at(time)}"]
  })
}

test "a ruling may be dated up to five minutes ahead" {
  after_actions(logged_apart(), () => {
    expect rule(ruling_body("r", "bar/2", left: at(0), arrived: at(9_05, today))).status() == 204
  })
}

test "a ruling that's made while a confirmation is worked out has that tried again" {
  after_actions(sold_before_it_was_logged(), () => {
    // They only overlap if enough connections are open.
    _ = tasks.map_index(4, _ => manager().delete("/rulings/none").status())
    id = suggestion_id()
    ruling = ruling_body("r", "bar/3", left: at(19_45), arrived: at(20_00))
    statuses =
      tasks.map_index(2, i => (if i == 0 { rule(ruling) } else { confirm(id, 24) }).status())
    expect statuses == [204, 409] and balances() == "bar 14, store 176"
    expect confirm(id, 24).status() == 404
  })
}

// ## Corrections of ruled reports

fn ruled_and_corrected() -> List<Action> {
  ruled_and_then_sent() + [logs("bar", 21_00, void(2)), reports("bar", 20_10, 30)]
}

test "a correction takes its report's place in a ruling, and no other ruling can have it" {
  after_actions(ruled_and_corrected(), () => {
    expect rule(ruling_body("s", "bar/4")).status() == 409
    expect listed_transfers() == "30 disputed by store/2 bar/4 bar-2/1 as r"
    expect balances() == "bar 30, store 170"
    expect manager().get("/rulings").json_at("items.0.is_lapsed") == "false"
  })
}

test "a ruling lapses once none of its reports count, and can still be repeated" {
  voided = [logs("bar", 21_10, void(4)), logs("bar-2", 21_10, void(1))]
  after_actions(ruled_and_corrected() + voided + [rules("r", "bar/2 bar-2/1")], () => {
    expect listed_transfers() == "24 by store/2" and balances() == "bar 24, store 176"
    expect manager().get("/rulings?place=bar").json_at("items.0.is_lapsed") == "true"
  })
}

test "a correction to another place drops out of a ruling, and is free to rule on" {
  elsewhere = [
    reports("store", 20_00, 24),
    rules("r", "store/2", 48),
    logs("store", 21_00, void(2)),
    logs("store", 20_00, trolley("store", "tent", 24)),
    rules("s", "store/4"),
  ]
  back = [logs("store", 22_00, void(4)), reports("store", 20_00, 24)]
  (actions, moved, left) = each(
    (copy elsewhere[..], "24 by store/4 as s", "bar 0, store 176, tent 24"),
    (elsewhere[..] + back, "48 by store/6 as r", "bar 48, store 152"),
  )
  expect_books(actions, moved, left)
}

// ## Doubles

test "two transfers that may be one trolley are a double, until they're ruled on" {
  ruled = logged_apart() + [rules("r", "store/2 bar/2")]
  (actions, doubles) = each(
    (logged_apart(), 1),
    (logged_apart(21_00), 1),
    (logged_apart(21_01), 0),
    (ruled, 0),
    (ruled + [Action.withdraw("r")], 1),
    (timed_and_then_sent(19_14), 1),
    (logged_twice_at_the_bar(), 1),
    (one_of_two_reported() + [Action.confirm(24)] + parted(), 0),
  )
  after_actions(actions, () => {
    (listed, reported) =
      (manager().get("/doubles?place=bar&product=lager"), manager().get("/transfers"))
    expect listed.int_at("items.size") == doubles
    if doubles == 1 {
      expect listed.json_at("items.0.transfers") == reported.json_at("items")
    }

    for filter in ["place=tent", "product=cider"] {
      expect manager().get("/doubles?{filter}").json_at("items") == "[]"
    }
  })
}
