// What's suggested, before and after the manager decides.
import keys { KeyChecks }
import server/scenarios
import /src/samples { count, delivery, sale, trolley }
import ./crew { Action, after_actions, logs, open_festival, reports }
import ./server {
  at, balances, confirm, decided, dismiss, findings, listed_transfers, manager, suggested,
  suggestion_id, test_keys, with_server, withdraw_decision,
}

with scenarios
with Keys, KeyChecks = test_keys()

// ## What's listed

test "a suggestion shows its reason, window and discrepancy, and keeps its id as sales add to it" {
  with_server(() => {
    var crew = open_festival()
    crew.play([
      reports("store", 19_00, 6, "t"),
      reports("run", 19_05, 6),
      reports("bar", 19_10, 5, "t"),
      logs("bar", 20_00, sale(15)),
    ])
    crew.check_in()
    expect listed_transfers() == "5 disputed by store/2 bar/2 run/1"
    expect [0, 1, 2].map(i => manager().get("/transfers").text_at("items.0.reports.{i}.role"))
      == ["sender", "receiver", "runner"]
    expect manager().get("/suggestions").json_at("items")
      == `[{"id":"8ba1152aaf25231bb23a","from":"store","to":"bar","product":"lager","quantity":10,`
        + `"window":{"after":"2026-06-26T12:00:00.000Z","by":"2026-06-26T20:00:00.000Z",`
        + `"until":"2026-06-26T20:00:00.000Z"},"reason":"usual_supplier","explains":[{"place":"bar",`
        + `"product":"lager","kind":"oversold","quantity":10,"at":"2026-06-26T20:00:00.000Z"}]}]`

    crew.play([logs("bar-2", 21_00, sale(4))])
    crew.check_in()
    expect suggested() == "14 from store" and suggestion_id() == "8ba1152aaf25231bb23a"
    expect first_window("/suggestions") == [at(12_00), at(20_00), at(21_00)]
  })
}

test "a dismissal is listed once, and has to be withdrawn before its suggestion is confirmed" {
  after_actions([logs("bar", 20_00, sale(10))], () => {
    id = suggestion_id()
    for _ in 0..2 { expect dismiss(id).status() == 204 }
    refused = confirm(id, 24)
    expect refused.status() == 409 and refused.text_at("code") == "decided"
    for filter in ["", "?place=store"] {
      expect decided(filter) == ["{id} dismissed none, moves 0"]
    }

    for filter in ["?place=tent", "?product=cider"] { expect decided(filter) == [] }

    withdraw_decision(id)
    expect confirm(id, 24).status() == 204
    expect decided() == ["{id} confirmed 24, moves 24"] and balances() == "bar 14, store 176"
  })
}

// ## A bar that oversells twice

fn oversold_twice() -> List<Action> {
  [logs("bar", 14_00, sale(24)), logs("bar", 15_00, delivery(5)), logs("bar", 20_00, sale(29))]
}

test "confirming the second overselling's source leaves the first to its own" {
  with_server(() => {
    var crew = open_festival(delivered_at: 19_00)
    crew.play(oversold_twice() + [logs("tent", 10_00, delivery(24))])
    crew.check_in()
    expect suggested() == "24 from tent, 24 from store"
    crew.play([:choose(position: 1, quantity: 24)])
    expect findings() == ["likely_transfer: bar oversold 24 at {at(14_00)}"]
    expect suggested() == "24 from tent"

    crew.play([:choose(position: 0, quantity: 24)])
    expect balances() == "bar 0, store 176, tent 0" and findings() == []
  })
}

test "confirming the second overselling leaves a first that has no source, or a dismissed one" {
  (delivered_at, dismissed): (Int, List<Action>) =
    each((19_00, []), (10_00, [:dismiss(position: 0)]))
  with_server(() => {
    var crew = open_festival(delivered_at)
    crew.play(oversold_twice() + dismissed + [Action.choose(position: 0, quantity: each(24, 48))])
    crew.check_in()
    expect findings() == ["unexplained: bar oversold 24 at {at(14_00)}"] and suggested() == ""
  })
}

test "confirming the second overselling leaves the first, even if both sources were short before it" {
  counted = [
    logs("tent", 10_00, delivery(24)),
    logs("tent", 13_00, count(0)),
    logs("store", 13_00, count(176)),
  ]
  first = "likely_transfer: bar oversold 24 at {at(14_00)}"
  with_server(() => {
    var crew = open_festival()
    crew.play(oversold_twice() + counted)
    crew.check_in()
    expect suggested() == "24 from store, 24 from tent"
    crew.play([:choose(position: 1, quantity: 24)])
    expect findings()[1..] == [first] and suggested() == "24 from store"

    crew.play([logs("runner", 12_30, trolley("tent", "bar", 24))])
    crew.check_in()
    expect manager().get("/decisions").int_at("items.0.moves") == 0
    expect findings()[1..] == [first]
  })
}

test "one report can take the place of a confirmation for each overselling" {
  both = List.filled(2, Action.choose(position: 0, quantity: 24))
  after_actions(oversold_twice() + both + [reports("store", 13_00, 48)], () => {
    expect [0, 1].map(i => manager().get("/decisions").int_at("items.{i}.moves")) == [0, 0]
    expect balances() == "bar 0, store 152" and findings() == []
  })
}

test "if the later overselling is confirmed first, one report of both needs that one withdrawn" {
  with_server(() => {
    var crew = open_festival()
    crew.play(oversold_twice())
    expect suggested() == "24 from store, 24 from store"
    later = suggestion_id(1)
    crew.play([:choose(position: 1, quantity: 24)])
    earlier = suggestion_id()
    crew.play([:confirm(24), reports("store", 13_00, 48)])
    crew.check_in()
    expect decided().sorted()
      == ["{earlier} confirmed 24, moves 0", "{later} confirmed 24, moves 24"].sorted()
    expect balances() == "bar 24, store 128"

    withdraw_decision(later)
    expect balances() == "bar 0, store 152" and findings() == []
  })
}

// ## How long a dismissal holds

fn first_window(path: Str) -> List<Text> {
  listed = manager().get(path)
  ["after", "by", "until"].map(field => "{listed.text_at("items.0.window.{field}")}")
}

fn window_of(after: Int, by: Int) -> List<Text> { [after, by, by].map(time => at(time)) }

test "a source that's dismissed for a can at lunchtime is suggested for the evening" {
  with_server(() => {
    var crew = open_festival()
    crew.play([logs("bar", 13_00, sale(1)), :dismiss(position: 0)])
    expect first_window("/decisions") == window_of(12_00, 13_00)

    crew.play([logs("bar", 20_00, sale(48))])
    expect suggested() == "48 from store"

    crew.play([logs("store", 18_00, count(200)), logs("store", 22_00, count(152))])
    crew.check_in()
    expect suggested() == "48 from store"
    expect first_window("/suggestions") == window_of(18_00, 20_00)
    expect findings() == [
      "likely_transfer: bar oversold 49 at {at(13_00)}",
      "likely_transfer: store counted_short 48 at {at(22_00)}",
    ]
  })
}

test "a dismissal holds for an earlier count in its window that's uploaded afterwards" {
  with_server(() => {
    var crew = open_festival()
    crew.play([logs("bar", 22_00, count(24))])
    id = suggestion_id()
    crew.play([:dismiss(position: 0), logs("bar-2", 18_00, count(24))])
    crew.check_in()
    expect suggested() == "" and findings() == ["unexplained: bar counted_over 24 at {at(18_00)}"]

    withdraw_decision(id)
    expect suggested() == "24 from store"
      and first_window("/suggestions") == window_of(12_00, 18_00)
    expect findings() == ["likely_transfer: bar counted_over 24 at {at(18_00)}"]
  })
}

// ## Stock that's passed on

test "stock that's passed on before its receipt is logged is suggested" {
  load = trolley("store", "tent", 48)
  logged = [
    logs("tent", 12_00, count(0)),
    logs("store", 20_00, load),
    logs("tent", 20_25, load),
    logs("bar", 20_15, sale(24)),
    logs("tent", 22_00, count(24)),
    logs("store", 22_00, count(152)),
  ]
  after_actions(logged, () => {
    expect suggested() == "24 from tent"
    expect manager().get("/suggestions").text_at("items.0.to") == "bar"
    expect confirm(suggestion_id(), 24).status() == 204
    expect balances() == "bar 0, store 152, tent 24" and findings() == []
  })
}

test "the part of a confirmed trolley that went on to another bar is suggested" {
  logged = [
    logs("tent", 12_00, count(0)),
    logs("bar", 20_00, sale(24)),
    logs("tent", 22_00, count(24)),
    logs("store", 22_00, count(152)),
  ]
  after_actions(logged, () => {
    expect suggested() == "24 from store, 24 from store"
    expect confirm(suggestion_id(1), 48).status() == 204
    expect suggested() == "24 from tent"
    expect findings() == [
      "likely_transfer: bar oversold 24 at {at(20_00)}",
      "likely_transfer: tent counted_short 24 at {at(22_00)}",
    ]

    expect confirm(suggestion_id(), 24).status() == 204
    expect balances() == "bar 0, store 152, tent 24" and findings() == []
  })
}

test "a trolley isn't suggested as its own source" {
  load = trolley("tent", "bar", 24)
  after_actions([logs(each("bar", "runner"), 20_00, load), logs("tent", 20_05, load)], () => {
    expect suggested() == "24 from store"
  })
}
