// What a ruling or a void does to a confirmation, by way of the trolleys that the manager had seen.
import keys { KeyChecks }
import server/scenarios
import /src/samples { sale, void }
import ./crew { Action, after_actions, expect_confirmation, logs, reports, rules, times }
import ./server { balances, listed_transfers, manager, suggested, test_keys }

with scenarios
with Keys, KeyChecks = test_keys()

test "a ruling's times decide whether a report takes a confirmation's place" {
  (time, ruled, moves, left): (Int, List<Action>, Int, Str) = each(
    (21_30, [], 24, "bar 24, store 152"),
    (21_30, [times("r", "store/2", 20_00, 20_10)], 0, "bar 0, store 176"),
    (21_30, [times("r", "store/2", 20_50, 23_00)], 0, "bar 0, store 176"),
    (21_30, [times("r", "store/2", 10_30, 11_30)], 0, "bar 0, store 176"),
    (20_00, [times("r", "store/2", 20_51, 21_00)], 24, "bar 24, store 152"),
  )
  logged: List<Action> = [logs("bar", 20_20, sale(24)), :confirm(24), reports("store", time, 24)]
  expect_confirmation(logged + ruled, moves, left)
}

// Both ends report 24, and the bar sells 48.
pub fn one_of_two_reported(time: Int = 20_10) -> List<Action> {
  [reports("store", 20_00, 24), reports("bar", time, 24), logs("bar", 20_20, sale(48))]
}

pub fn parted() -> List<Action> { [rules("a", "store/2"), rules("b", "bar/2")] }

test "if a trolley that the manager saw is parted, the one left over is the confirmed one" {
  seen = one_of_two_reported() + [Action.confirm(24)]
  expect_confirmation(seen + parted(), 0, "bar 0, store 152")
}

fn one_of_three_parted() -> List<Action> {
  others = [
    reports("store-2", 17_00, 24),
    reports("bar-2", 17_40, 24),
    logs("bar-2", 20_20, sale(48)),
  ]
  one_of_two_reported() + others + [Action.confirm(24)] + parted()
}

test "a confirmation stays whole if rulings part one seen trolley and join two others" {
  expect_confirmation(
    one_of_three_parted() + [rules("c", "store-2/1 bar-2/1")],
    24,
    "bar 0, store 104",
  )
}

test "a late report that joins two seen trolleys leaves a parted third in the confirmation's place" {
  after_actions(one_of_three_parted() + [reports("runner", 17_20, 24)], () => {
    expect manager().get("/decisions").int_at("items.0.moves") == 0
    expect suggested() == "24 from store"
  })
}

test "a trolley that the manager saw isn't the confirmed one just because it's ruled on" {
  ruling =
    each(rules("r", "store/2"), rules("r", "store/2 bar/2"), times("r", "bar/2", 19_00, 19_10))
  expect_confirmation(one_of_two_reported() + [Action.confirm(24), ruling], 24, "bar 0, store 152")
}

// The manager sees trolleys of 24 and 6. A runner's void then parts the first one's two ends.
fn parted_by_a_void() -> List<Action> {
  [
    reports("store", 20_00, 24),
    reports("runner", 20_25, 24),
    reports("bar", 20_50, 24),
    reports("store", 20_55, 6, "t"),
    reports("bar", 20_56, 6, "t"),
    logs("bar", 21_10, sale(54)),
    :confirm(24),
    logs("runner", 21_20, void(1)),
  ]
}

test "a part that a void split off isn't left over because of a ruling" {
  ruled: List<Action> = each(
    [],
    [rules("r", "store/3 bar/3")],
    [rules("r", "store/3")],
    [rules("r", "store/2")],
    parted(),
    [times("r", "store/2", 20_00, 20_10)],
    [reports("runner", 23_00, 6), rules("r", "store/3 bar/3 runner/3")],
  )
  expect_confirmation(parted_by_a_void() + ruled, 24, "bar 24, store 122")
}

test "a part that a void split off isn't left over by another trolley's late report or correction" {
  late = each(
    [reports("runner", 21_35, 6, "t"), logs("runner", 21_40, :check_in)],
    [logs("bar", 21_35, void(3)), reports("bar", 20_56, 6, "t")],
    [logs("store", 21_35, void(3)), reports("store", 20_55, 5, "t")],
  )
  expect_confirmation(parted_by_a_void() + late, 24, "bar 24, store 122")
}

test "a part that a void split off isn't left over because its own report is entered again" {
  again = [logs("bar", 21_35, void(2)), reports("bar", 20_50, 24)]
  expect_confirmation(parted_by_a_void() + again, 24, "bar 24, store 122")
}

test "a ruling that parts one trolley leaves no part of another over" {
  ruled = parted_by_a_void() + [rules("a", "store/3"), rules("b", "bar/3")]
  (more, moves, left): (List<Action>, Int, Str) = each(
    // The store's 6 pair with the bar's 24, unless those are ruled on too.
    ([], 24, "bar 24, store 122"),
    ([rules("c", "bar/2")], 18, "bar 24, store 122"),
    ([rules("c", "store/2 bar/2")], 18, "bar 0, store 146"),
  )
  expect_confirmation(ruled + more, moves, left)
}

test "a part that a void split off is left over once it's ruled to go with a late report" {
  ruled = [reports("bar-2", 21_05, 24, "u"), rules("r", "store/2 bar-2/1")]
  expect_confirmation(parted_by_a_void() + ruled, 0, "bar 0, store 146")
}

test "a ruling can part a seen trolley that an earlier one's times had joined" {
  seen: List<Action> = [
    reports("store", 19_00, 24),
    reports("bar", 20_10, 24),
    times("a", "store/2", 20_00, 20_10),
    logs("bar", 20_20, sale(48)),
    :confirm(24),
  ]
  again: List<Action> = each([], [:withdraw("a"), times("c", "store/2", 20_01, 20_10)])
  expect_confirmation(seen + again + [rules("b", "bar/2")], 0, "bar 0, store 152")
}

test "a part that a withdrawal split off isn't left over once it's ruled on as it's listed" {
  logged: List<Action> = [
    reports("store", 20_00, 24),
    reports("bar", 20_31, 24),
    rules("r", "store/2 bar/2"),
    logs("bar", 20_40, sale(48)),
    :confirm(24),
    :withdraw("r"),
  ]
  expect_confirmation(logged + parted()[..each(0..3)], 24, "bar 24, store 128")
}

test "a ruling on a trolley as it's listed leaves none over, and draws in no other's report" {
  seen: List<Action> = [
    reports("store", 20_00, 24),
    reports("bar", 20_10, 12),
    reports("store", 20_20, 24, "t"),
    reports("runner", 21_00, 12, "t"),
    logs("bar", 21_10, sale(48)),
    :confirm(24),
  ]
  quantity: Int? = each(none, 12)
  ruled = [rules("r", "store/3 runner/1", quantity), rules("s", "store/2")]
  after_actions(seen + ruled[..each(1, 2)], () => {
    expect manager().get("/transfers").int_at("items.1.reports.size") == 2
    expect manager().get("/decisions").int_at("items.0.moves") == 24
  })
}

test "ruling on one of two disputed trolleys as it's listed leaves both as they were" {
  seen: List<Action> = [
    logs("bar", 19_05, sale(24)),
    reports("runner", 19_20, 24),
    reports("bar", 19_40, 6),
    reports("runner-2", 20_00, 24),
    reports("store", 20_25, 6),
    :confirm(24),
  ]
  quantity: Int? = each(none, 24)
  after_actions(seen + [rules("r", "runner-2/1 store/2", quantity)], () => {
    expect manager().get("/decisions").int_at("items.0.moves") == 24
    expect balances() == "bar 30, store 146"
    expect listed_transfers().starts_with("6 disputed by runner/1 bar/3, 24")
  })
}

test "a confirmation stays whole if a seen trolley's other part is ruled to have gone later" {
  (late, other) = each(("store/2", "bar/2"), ("bar/2", "store/2"))
  ruled: List<Action> = [:confirm(24), rules("a", other), times("b", late, 23_00, 23_10)]
  expect_confirmation(one_of_two_reported() + ruled, 24, "bar 24, store 128")
}

test "trolleys that were parted before a confirmation were seen as two" {
  later: List<Action> = [logs("bar", 20_30, sale(24)), :confirm(24)]
  expect_confirmation(one_of_two_reported() + parted() + later, 24, "bar 0, store 128")
}

test "a confirmation outlasts a ruling that it was made under, as if that was never made" {
  logged = [reports("store", 20_00, 24), reports("bar", 20_31, 24), logs("bar", 20_40, sale(72))]
  (before, after): (List<Action>, List<Action>) =
    each(([], []), ([rules("r", "store/2 bar/2", 48)], [:withdraw("r")]))

  // A late report that joins one of the two mustn't make the other look left over.
  late = [reports("store-2", 20_50, 24)]
  expect_confirmation(
    logged[..] + before + [Action.confirm(24)] + after + late,
    24,
    "bar 0, store 128",
  )
}

test "a report that a withdrawn ruling had put far from a window was still seen" {
  logged: List<Action> = [
    reports("store", 20_00, 24),
    times("r", "store/2", 23_00, 23_10),
    logs("bar", 20_20, sale(24)),
    :confirm(24),
    :withdraw("r"),
  ]
  again: List<Action> = each([], [rules("s", "store/2")])
  expect_confirmation(logged + again, 24, "bar 24, store 152")
}

test "a ruling that's made again leaves whole a confirmation that was made under it" {
  later: List<Action> = [
    logs("bar", 20_30, sale(24)),
    :confirm(24),
    :withdraw("a"),
    rules("c", "store/2", 24),
  ]
  expect_confirmation(one_of_two_reported() + parted() + later, 24, "bar 0, store 128")
}
