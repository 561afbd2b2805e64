// What's suggested, before and after the manager decides.
import keys { KeyChecks }
import server/scenarios
import /src/samples { count, delivery, sale, trolley }
import ./crew { Action, after_actions, logs, open_festival, reports }
import ./server {
  at, balances, confirm, findings, manager, suggested, suggestion_id, test_keys, with_server,
}

with scenarios
with Keys, KeyChecks = test_keys()

// ## A bar that oversells twice

fn oversold_twice() -> List<Action> {
  [logs("bar", 14_00, sale(24)), logs("bar", 15_00, delivery(5)), logs("bar", 20_00, sale(29))]
}

test "confirming the second overselling's source leaves the first to its own" {
  with_server(() => {
    var crew = open_festival(delivered_at: 19_00)
    crew.play(oversold_twice() + [logs("tent", 10_00, delivery(24))])
    crew.check_in()
    expect suggested() == "24 from tent, 24 from store"
    crew.play([:choose(position: 1, quantity: 24)])
    expect findings() == ["likely_transfer: bar oversold 24 at {at(14_00)}"]
    expect suggested() == "24 from tent"

    crew.play([:choose(position: 0, quantity: 24)])
    expect balances() == "bar 0, store 176, tent 0" and findings() == []
  })
}

test "it also leaves one that has no source, or whose source was dismissed" {
  (delivered_at, dismissed): (Int, List<Action>) =
    each((19_00, []), (10_00, [:dismiss(position: 0)]))
  with_server(() => {
    var crew = open_festival(delivered_at)
    crew.play(oversold_twice() + dismissed + [Action.choose(position: 0, quantity: each(24, 48))])
    crew.check_in()
    expect findings() == ["unexplained: bar oversold 24 at {at(14_00)}"] and suggested() == ""
  })
}

test "it does so even if both sources were counted short before the first" {
  counted = [
    logs("tent", 10_00, delivery(24)),
    logs("tent", 13_00, count(0)),
    logs("store", 13_00, count(176)),
  ]
  first = "likely_transfer: bar oversold 24 at {at(14_00)}"
  with_server(() => {
    var crew = open_festival()
    crew.play(oversold_twice() + counted)
    crew.check_in()
    expect suggested() == "24 from store, 24 from tent"
    crew.play([:choose(position: 1, quantity: 24)])
    expect findings()[1..] == [first] and suggested() == "24 from store"

    crew.play([logs("runner", 12_30, trolley("tent", "bar", 24))])
    crew.check_in()
    expect manager().get("/decisions").int_at("items.0.moves") == 0
    expect findings()[1..] == [first]
  })
}

test "one report can take the place of a confirmation for each overselling" {
  both = List.filled(2, Action.choose(position: 0, quantity: 24))
  after_actions(oversold_twice() + both + [reports("store", 13_00, 48)], () => {
    expect [0, 1].map(i => manager().get("/decisions").int_at("items.{i}.moves")) == [0, 0]
    expect balances() == "bar 0, store 152" and findings() == []
  })
}

// ## How long a dismissal holds

fn first_window(path: Str) -> List<Text> {
  listed = manager().get(path)
  ["after", "by", "until"].map(field => "{listed.text_at("items.0.window.{field}")}")
}

fn window_of(after: Int, by: Int) -> List<Text> { [after, by, by].map(time => at(time)) }

test "a source that's dismissed for a can at lunchtime is suggested for the evening" {
  with_server(() => {
    var crew = open_festival()
    crew.play([logs("bar", 13_00, sale(1)), :dismiss(position: 0)])
    expect first_window("/decisions") == window_of(12_00, 13_00)

    crew.play([logs("bar", 20_00, sale(48))])
    expect suggested() == "48 from store"

    crew.play([logs("store", 18_00, count(200)), logs("store", 22_00, count(152))])
    crew.check_in()
    expect suggested() == "48 from store"
    expect first_window("/suggestions") == window_of(18_00, 20_00)
    expect findings() == [
      "likely_transfer: bar oversold 49 at {at(13_00)}",
      "likely_transfer: store counted_short 48 at {at(22_00)}",
    ]
  })
}

// ## Stock that's passed on

test "the part of a confirmed trolley that went on to another bar is suggested" {
  logged = [
    logs("tent", 12_00, count(0)),
    logs("bar", 20_00, sale(24)),
    logs("tent", 22_00, count(24)),
    logs("store", 22_00, count(152)),
  ]
  after_actions(logged, () => {
    expect suggested() == "24 from store, 24 from store"
    expect confirm(suggestion_id(1), 48).status() == 204
    expect suggested() == "24 from tent"
    expect findings() == [
      "likely_transfer: bar oversold 24 at {at(20_00)}",
      "likely_transfer: tent counted_short 24 at {at(22_00)}",
    ]

    expect confirm(suggestion_id(), 24).status() == 204
    expect balances() == "bar 0, store 152, tent 24" and findings() == []
  })
}

test "a trolley isn't suggested as its own source" {
  load = trolley("tent", "bar", 24)
  after_actions([logs(each("bar", "runner"), 20_00, load), logs("tent", 20_05, load)], () => {
    expect suggested() == "24 from store"
  })
}
