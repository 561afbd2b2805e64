import ./samples { minute }

fn report(role: Role, minutes: Int, quantity: Int = 24, trip: Code? = none) -> Report {
  Report {
    stamp: Stamp { at: minute(minutes), device: role.name, slot: 1, number: 1 },
    role,
    quantity,
    trip,
  }
}

fn paired(reports: [Report]) -> List<Transfer> {
  pair(Route { from: "store", to: "bar", product: "lager" }, reports)
}

fn moved(reports: [Report]) -> List<Int> { paired(reports).map(transfer => transfer.quantity()) }

test "reports are of one trolley if they're at most half an hour apart" {
  expect moved([report(:sender, 0), report(:receiver, each(-30, 0, 30))]) == [24]
  expect moved([report(:sender, 0), report(:receiver, each(-31, 31))]) == [24, 24]
  expect moved([report(:sender, 0), report(:runner, 20), report(:receiver, 40)]) == [24]
}

test "two reports from the same end are two trolleys" {
  role = each(Role.all)
  expect moved([report(role, 0), report(role, 1)]) == [24, 24]
}

test "a trip's label outweighs the time" {
  expect moved([report(:sender, 0, trip: "a"), report(:receiver, 600, trip: "a")]) == [24]
  expect moved([report(:sender, 0, trip: "a"), report(:receiver, 1, trip: "b")]) == [24, 24]
  expect moved([report(:sender, 0, trip: "a"), report(:receiver, 1)]) == [24]
}

test "if the ends disagree, the receiver's quantity moves" {
  transfers = paired([report(:sender, 0), report(:runner, 2), report(:receiver, 5, 22)])
  expect transfers.map(transfer => (Int(transfer.quantity()), transfer.is_disputed()))
    == [(22, true)]
  expect (transfers[0].left().at, transfers[0].arrived().at) == (minute(0), minute(5))
}

test "an equal quantity is paired ahead of an earlier report" {
  expect moved([report(:sender, 0, 48), report(:sender, 1), report(:receiver, 5)]) == [48, 24]
}

type Minutes = Int where 0 <= it <= 30
type Cases = Int where 1 <= it <= 3
data Trip { since_last: Minutes, walk: Minutes, cases: Cases, has_label: Bool, has_runner: Bool }

test "trolleys that both ends report each move once, however they overlap" (trips: List<Trip>) {
  var reports = List<Report>(), left = 0
  for index, trip in trips {
    left += trip.since_last
    label: Code? = if trip.has_label { Code.of("trip-{index}") } else { none }
    reports.push(report(:sender, left, trip.cases, label))
    reports.push(report(:receiver, left + trip.walk, trip.cases, label))
    if trip.has_runner {
      reports.push(report(:runner, left + trip.walk / 2, trip.cases, label))
    }
  }

  expect moved(reports).sorted() == trips.map(trip => Int(trip.cases)).sorted()
}
