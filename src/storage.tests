import ./samples { minute }

test "the trolleys that a decision saw read back, and an older row's are one list" {
  decision = Decision {
    id: "d",
    route: Route { from: "store", to: "bar", product: "lager" },
    window: Window { after: none, by: minute(0), until: minute(0) },
    confirmed: 24,
    seen: Frozen.of(Seen([[name("bar", 12), name("store-2", 3)], [name("bar", 1)]])),
  }

  var row = DecisionRow.of(decision)
  expect row.known_reports == ["bar/12", "store-2/3", "bar/1"] and row.known_sizes == [2, 1]
  expect row.decision() == decision

  row.known_sizes = none
  expect row.seen().trolleys == [[name("bar", 12), name("store-2", 3), name("bar", 1)]]
  expect not row.seen().is_by_trolley and DecisionRow.of(row.decision()) == row
}

fn name(device: Str, number: Int) -> Name { Name { device, number } }

test "a report's label reads back" (device: Text, number: Int) {
  expect Name.from_label(name(device, number).label()) == name(device, number)
}
