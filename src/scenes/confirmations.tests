// A confirmed trolley moves once, whatever its reports and the counts then say.
import keys { KeyChecks }
import server/scenarios
import /src/samples { count, sale }
import ./crew {
  Action, after_actions, expect_all_settled, expect_books, logs, open_festival, reports,
}
import ./server { at, balances, findings, manager, suggested, test_keys, with_server }

with scenarios
with Keys, KeyChecks = test_keys()

// ## A confirmed trolley's own report

// The bar sells 10 at 18:00, and the manager confirms 24 between `before` and `after`.
fn expect_settled(before: [Action], after: [Action], left: Str, moves: Int = 0) {
  with_server(() => {
    var crew = open_festival()
    crew.play([logs("bar", 18_00, sale(10))] + before)
    expect manager().get("/suggestions").int_at("items.size") == 1
    crew.play([Action.choose(position: 0, quantity: 24)] + after)
    crew.check_in(22_00)
    expect_all_settled(moves, left)
  })
}

test "a report that's logged after the bar's count doesn't arrive again" {
  expect_settled(
    [logs("bar", 18_10, count(14))],
    [reports("store", 18_25, 24)],
    "bar 14, store 176",
  )
}

test "a report that's logged after the store's count doesn't leave again" {
  expect_settled(
    [logs("store", 18_10, count(176))],
    [reports("bar", 18_20, 24)],
    "bar 14, store 176",
  )
}

test "a report that's logged after the sale covers it, whatever its quantity" {
  (quantity, left, moves) =
    each((24, "bar 14, store 176", 0), (20, "bar 14, store 176", 4), (30, "bar 20, store 170", 0))
  expect_settled([], [reports("bar", 18_05, quantity)], left, moves)
}

test "a report that's logged after a run of sales covers them all" {
  expect_settled([logs("bar", 19_00, sale(5))], [reports("runner", 19_30, 24)], "bar 9, store 176")
}

test "a report that's logged before the bar's last count still arrives" {
  expect_settled([], [reports("store", 11_50, 24)], "bar 14, store 176")
}

test "a report inside the window is booked at its own time" {
  expect_settled(
    [],
    [reports("store", 14_00, 24), logs("store", 15_00, count(176))],
    "bar 14, store 176",
  )
}

test "a report that's over half an hour late is another trolley" {
  expect_settled([], [reports("bar", 18_31, 24)], "bar 38, store 152", moves: 24)
}

// ## Counts inside a confirmation's window

fn store_counts(day: Int, quantity: Int) -> Action { logs("store", 22_00, count(quantity), day) }
fn bar_counts(day: Int, quantity: Int) -> Action { logs("bar", 23_00, count(quantity), day) }

// `actions` come after 24 are confirmed from the store, between 12:00 and 23:00 on day 1.
fn expect_outcome(actions: [Action], left: Str, found: [Text], to_confirm: Str = "") {
  opening: List<Action> = [bar_counts(1, 24), :confirm(24)]
  after_actions(opening + actions, () => {
    expect balances() == left
    expect findings() == found
    expect suggested() == to_confirm
  })
}

test "a small loss on the next night doesn't turn a confirmed trolley into a loss" {
  var actions: List<Action> = [store_counts(1, 176), store_counts(2, 175)]
  if each(false, true) { actions.insert(1, reports("store", 23_10, 24)) }

  expect_outcome(actions, "bar 24, store 175", [
    "loss: store counted_short 1 at {at(22_00, day: 2)}",
  ])
}

test "a confirmed trolley on each of two nights leaves the store once" {
  expect_outcome(
    [store_counts(1, 176), bar_counts(2, 48), :confirm(24), store_counts(2, 152)],
    "bar 48, store 152",
    [],
  )
}

test "after one night's trolley is confirmed, the second night's is suggested whole" {
  expect_outcome(
    [store_counts(1, 176), store_counts(2, 128), bar_counts(2, 72), :confirm(48)],
    "bar 72, store 128",
    [],
  )
}

test "three nights' trolleys leave only the real losses" {
  expect_outcome(
    [
      bar_counts(2, 36),
      :confirm(12),
      bar_counts(3, 84),
      :confirm(48),
      store_counts(1, 174),
      store_counts(2, 162),
      store_counts(3, 111),
    ],
    "bar 84, store 111",
    [
      "loss: store counted_short 2 at {at(22_00)}",
      "loss: store counted_short 3 at {at(22_00, day: 3)}",
    ],
  )
}

test "the largest trolley that fits a shortage takes it" {
  expect_outcome(
    [
      logs("tent", 12_00, count(0)),
      logs("tent", 23_30, count(48)),
      :confirm(48),
      store_counts(1, 152),
      store_counts(2, 127),
    ],
    "bar 24, store 127, tent 48",
    ["loss: store counted_short 1 at {at(22_00, day: 2)}"],
  )
}

test "a count at the destination that's over shows that the trolley had arrived" {
  expect_outcome(
    [logs("bar-2", 20_00, count(24)), logs("bar-2", 21_00, sale(6))],
    "bar 24, store 176",
    ["likely_transfer: bar counted_over 6 at {at(23_00)}"],
    to_confirm: "6 from store",
  )
}

test "a shortage that's smaller than the trolley is a loss" {
  expect_outcome([store_counts(1, 185), store_counts(2, 161)], "bar 24, store 161", [
    "loss: store counted_short 15 at {at(22_00)}",
  ])
}

test "a real loss of a trolley's size is listed a count late" {
  expect_outcome([store_counts(1, 170), store_counts(2, 146)], "bar 24, store 146", [
    "loss: store counted_short 6 at {at(22_00)}",
    "loss: store counted_short 24 at {at(22_00, day: 2)}",
  ])
}

// ## A report with more or less than was confirmed

fn sold_and_confirmed() -> List<Action> { [logs("bar", 23_00, sale(24)), :confirm(24)] }

test "a count that's out by a report's excess too accounts for it" {
  late = [store_counts(1, 170), reports("store", 23_10, 30), store_counts(2, 169)]
  expect_books(sold_and_confirmed() + late, "30 by store/3", "bar 6, store 169", [
    "loss: store counted_short 1 at {at(22_00, day: 2)}",
  ])
}

test "a partly reported confirmation hides no part of a loss" {
  late = [store_counts(1, 185), reports("store", 23_10, 20)]
  expect_books(sold_and_confirmed() + late, "20 by store/3", "bar 0, store 161", [
    "loss: store counted_short 15 at {at(22_00)}",
  ])
}
