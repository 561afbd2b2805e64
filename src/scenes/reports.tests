// Which reports are one trolley, once they're corrected, mislabeled or repeated.
import keys { KeyChecks }
import server/scenarios
import /src/codes { Code }
import /src/samples { count, sale, void }
import ./crew { Action, after_actions, expect_books, expect_confirmation, logs, reports }
import ./server { at, balances, findings, listed_transfers, manager, test_keys }

with scenarios
with Keys, KeyChecks = test_keys()

// ## Corrections

test "a report that's corrected two hours later is still the same trolley" {
  expect_books(
    [
      reports("store", 18_00, 24),
      reports("bar", 18_10, 42),
      logs("bar", 18_30, sale(4)),
      logs("bar", 19_00, count(20)),
      logs("bar", 20_10, void(2)),
      reports("bar", 18_10, 24),
    ],
    "24 by store/2 bar/6",
    "bar 20, store 176",
  )
}

fn voided_count() -> List<Action> {
  [logs("store", 18_00, count(20)), logs("store", 19_00, sale(10)), logs("store", 20_00, void(2))]
}

test "a corrected count keeps the sales since" {
  expect_books(voided_count() + [logs("store", 18_00, count(190))], "", "bar 0, store 180", [
    "loss: store counted_short 10 at {at(18_00)}",
  ])
}

test "a corrected count can be corrected in turn" {
  twice = [
    logs("store", 18_00, count(190)),
    logs("store", 21_00, void(5)),
    logs("store", 18_00, count(200)),
  ]
  expect_books(voided_count() + twice, "", "bar 0, store 190")
}

test "a count with another date isn't a correction" {
  expect_books(voided_count() + [logs("store", 18_01, count(190))], "", "bar 0, store 190")
}

// The manager sees one trolley, and confirms another.
fn one_seen_and_one_confirmed(trip: Code? = none) -> List<Action> {
  [reports("store", 20_00, 24, trip), logs("bar", 20_20, sale(48)), :confirm(24)]
}

test "a trolley that the manager saw doesn't become the confirmed one when its other end reports" {
  after_actions(one_seen_and_one_confirmed() + [reports("bar", 20_25, 24)], () => {
    expect listed_transfers() == "24 by store/2 bar/3"
    expect manager().get("/decisions").int_at("items.0.moves") == 24
    expect balances() == "bar 0, store 152" and findings() == []
  })
}

test "a trolley that was over half an hour outside the window doesn't count as seen" {
  expect_books(
    [
      logs("bar", 20_20, sale(24)),
      reports("store", 21_00, 24),
      :confirm(24),
      reports("bar", 20_45, 24),
    ],
    "24 by bar/3 store/2",
    "bar 0, store 176",
  )
}

test "correcting a report that the manager saw doesn't make it the confirmed trolley's" {
  corrected = [logs("store", 22_00, void(2)), reports("store", 20_00, 24, "a")]
  expect_books(one_seen_and_one_confirmed() + corrected, "24 by store/4", "bar 0, store 152")
}

test "a correction can show that a report which the manager saw was the confirmed trolley's" {
  quantity = each(24, 12)
  corrected = [logs("bar", 22_00, void(2)), reports("bar", 20_10, quantity, "b")]
  expect_books(
    [reports("bar", 20_10, 24, "a")] + one_seen_and_one_confirmed("a") + corrected,
    "24 by store/2, {quantity} by bar/5",
    "bar 0, store 152",
  )
}

test "a correction that takes another trolley's report can leave some of that one over" {
  expect_confirmation(
    [
      reports("store", 20_00, 48),
      reports("store", 20_05, 12),
      reports("bar", 20_10, 24),
      logs("bar", 20_20, sale(60)),
      :confirm(24),
      logs("store", 22_00, void(3)),
      reports("store", 20_05, 24),
    ],
    0,
    "bar 12, store 128",
  )
}

test "a confirmed trolley's own report can be corrected" {
  corrected = [
    reports("store", 20_10, 42),
    logs("store", 23_00, void(3)),
    reports("store", 20_10, 24),
  ]
  expect_books(
    one_seen_and_one_confirmed() + corrected,
    "24 by store/2, 24 by store/5",
    "bar 0, store 152",
  )
}

// ## Two trolleys that both ends report

test "two trolleys move as two, though each end labels a different one" {
  expect_books(
    [
      reports("store", 20_00, 24),
      reports("store", 20_02, 24, "b"),
      reports("bar", 20_10, 24),
      reports("bar", 20_12, 24, "a"),
    ],
    "24 by store/2 bar/3, 24 by store/3 bar/2",
    "bar 48, store 152",
  )
}

test "a disputed trolley gets its report back, if the next one then has its own quantity" {
  (last, moved, left) = each(
    (24, "24 disputed by store/2 bar/2, 24 by store/3 bar/3", "bar 48, store 152"),
    (12, "48 by store/2, 24 by bar/2 store/3, 12 by bar/3", "bar 84, store 116"),
  )
  expect_books(
    [
      reports("store", 20_00, 48),
      reports("store", 20_35, 24),
      reports("bar", 20_10, 24),
      reports("bar", 20_45, last),
    ],
    moved,
    left,
  )
}

test "trolleys that the manager saw leave a confirmation whole when they're paired anew" {
  (second, late, moved, left) = each(
    (12, 24, "24 by store/2 bar/4, 24 disputed by store/3 bar/2", "bar 12, store 128"),
    (24, 30, "30 disputed by store/2 bar/4, 24 by store/3 bar/2", "bar 6, store 122"),
  )
  expect_books(
    [
      reports("store", 20_00, 24),
      reports("store", 20_02, second, "b"),
      reports("bar", 20_10, 24),
      logs("bar", 20_11, sale(48 + second)),
      :confirm(24),
      reports("bar", 20_12, late, "a"),
    ],
    moved,
    left,
  )
}

test "a confirmed trolley moves once if its reports are paired anew with a known one's" {
  late = [reports("store", 20_02, 24, "b"), reports("bar", 20_22, 24, "a")]
  expect_books(
    [reports("bar", 20_10, 24)] + one_seen_and_one_confirmed() + late,
    "24 by store/2 bar/4, 24 by store/3 bar/2",
    "bar 0, store 152",
  )
}

test "a late report that takes a disputed one's partner leaves a confirmation whole" {
  expect_books(
    [
      reports("store", 20_00, 24),
      reports("store", 20_35, 24),
      reports("bar", 20_10, 20),
      logs("bar", 21_00, sale(68)),
      :confirm(24),
      reports("bar-2", 20_01, 24),
    ],
    "24 by store/2 bar-2/1, 20 disputed by bar/2 store/3",
    "bar 0, store 132",
  )
}

test "a confirmed trolley's report keeps its place if the other new pair is outside the window" {
  expect_books(
    [
      logs("bar", 20_20, sale(24)),
      reports("bar", 20_45, 24),
      reports("store", 20_55, 24),
      :confirm(24),
      reports("store-2", 20_18, 48),
      reports("bar", 21_05, 24),
    ],
    "24 disputed by store-2/1 bar/3, 24 by store/2 bar/4",
    "bar 24, store 152",
  )
}

// ## A docket that two of a place's handhelds log

test "a docket moves once if two handhelds at the bar log it, and twice if one does" {
  (device, moved, left) = each(
    ("bar-2", "24 by store/2 bar/2 bar-2/1", "bar 24, store 176"),
    ("bar", "24 by store/2 bar/2, 24 by bar/3", "bar 48, store 152"),
  )
  expect_books(
    [
      reports("store", 20_00, 24, "d7"),
      reports("bar", 20_10, 24, "d7"),
      reports(device, 20_12, 24, "d7"),
    ],
    moved,
    left,
  )
}

test "a confirmed trolley moves once if its docket is logged twice" {
  confirmed: List<Action> = [logs("bar", 20_20, sale(24)), :confirm(24)]
  late = [reports("bar", 20_45, 24, "d7"), reports("bar-2", 21_10, 24, "d7")]
  expect_books(confirmed + late, "24 by bar/3 bar-2/1", "bar 0, store 176")
}

test "a docket that the manager saw isn't the confirmed trolley when it's logged again" {
  (time, moved) = each((20_05, "24 by bar-2/1 bar/2"), (20_15, "24 by bar/2 bar-2/1"))
  expect_books(
    [
      reports("bar", 20_10, 24, "d7"),
      logs("bar", 20_20, sale(48)),
      :confirm(24),
      reports("bar-2", time, 24, "d7"),
    ],
    moved,
    "bar 0, store 152",
  )
}
