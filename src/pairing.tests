import random
import ./rulings { Ruling }
import ./samples { minute }

fn report(role: Role, minutes: Int, quantity: Int = 24, trip: Code? = none) -> Report {
  Report {
    stamp: Stamp { at: minute(minutes), device: role.name, slot: 1, number: 1 },
    role,
    quantity,
    trip,
  }
}

fn paired(reports: [Report]) -> List<Transfer> {
  pair_route(Route { from: "store", to: "bar", product: "lager" }, reports)
}

fn moved(reports: [Report]) -> List<Int> { paired(reports).map(transfer => transfer.quantity()) }

test "reports are of one trolley if they're at most half an hour apart" {
  expect moved([report(:sender, 0), report(:receiver, each(-30, 0, 30))]) == [24]
  expect moved([report(:sender, 0), report(:receiver, each(-31, 31))]) == [24, 24]
  expect moved([report(:sender, 0), report(:runner, 20), report(:receiver, 40)]) == [24]
}

test "two reports from the same end are two trolleys" {
  role = each(Role.all)
  expect moved([report(role, 0), report(role, 1)]) == [24, 24]
}

fn from_handheld(device: Str, take one: Report) -> Report {
  one.stamp.device = device
  one
}

test "a place's handhelds log one trolley if the docket is the same, within half an hour of the first" {
  role = each(Role.sender, :receiver)
  first = report(role, 0, trip: "a")
  second = from_handheld("second", report(role, each(0, 30), trip: "a"))
  expect moved([first, second]) == [24]
  expect moved([first, second, from_handheld("third", report(role, 31, trip: "a"))]) == [24, 24]
}

test "reports from one end stay apart unless a place's handhelds give the same docket" {
  (first, second) = each(
    (report(:receiver, 0), report(:receiver, 1)),
    (report(:receiver, 0, trip: "a"), report(:receiver, 1)),
    (report(:receiver, 0, trip: "a"), report(:receiver, 1, trip: "b")),
    (report(:receiver, 0, trip: "a"), report(:receiver, 1, 12, "a")),
    (report(:runner, 0, trip: "a"), report(:runner, 1, trip: "a")),
  )
  expect moved([first, from_handheld("second", second)]).size == 2
}

test "a trip's label outweighs the time" {
  expect moved([report(:sender, 0, trip: "a"), report(:receiver, 600, trip: "a")]) == [24]
  expect moved([report(:sender, 0, trip: "a"), report(:receiver, 1, trip: "b")]) == [24, 24]
  expect moved([report(:sender, 0, trip: "a"), report(:receiver, 1)]) == [24]
}

test "if the ends disagree, the receiver's quantity moves" {
  transfers = paired([report(:sender, 0), report(:runner, 2), report(:receiver, 5, 22)])
  expect transfers.map(transfer => (Int(transfer.quantity()), transfer.is_disputed()))
    == [(22, true)]
  expect (transfers[0].left().at, transfers[0].arrived().at) == (minute(0), minute(5))
}

test "an equal quantity is paired ahead of an earlier report" {
  expect moved([report(:sender, 0, 48), report(:sender, 1), report(:receiver, 5)]) == [48, 24]
}

type Minutes = Int where 0 <= it <= 30
type Cases = Int where 1 <= it <= 3
data Trip { since_last: Minutes, walk: Minutes, cases: Cases, has_label: Bool, has_runner: Bool }

test "trolleys that both ends report each move once, however they overlap" (trips: List<Trip>) {
  var reports = List<Report>(), left = 0
  for index, trip in trips {
    left += trip.since_last
    label: Code? = if trip.has_label { Code.of("trip-{index}") } else { none }
    reports.push(report(:sender, left, trip.cases, label))
    reports.push(report(:receiver, left + trip.walk, trip.cases, label))
    if trip.has_runner {
      reports.push(report(:runner, left + trip.walk / 2, trip.cases, label))
    }
  }

  expect moved(reports).sorted() == trips.map(trip => Int(trip.cases)).sorted()
}

test "two trolleys move as two, whichever ends label them, and even if one is disputed" (
  first: Trip,
  second: Trip,
  miscounted: Cases,
) {
  for labels in 0..16 {
    for disputed in 0..2 {
      var reports = List<Report>()
      for index, trip in [first, second] {
        (left, label) = (index * 2 * trip.since_last, Code.of("trip-{index}"))
        sent = if index == disputed { miscounted } else { trip.cases }
        reports.push(report(:sender, left, sent, label))
        reports.push(report(:receiver, left + trip.walk, trip.cases, label))
      }

      for index in 0..4 {
        if (labels & (1 << index)) == 0 { reports[index].trip = none }
      }

      expect moved(reports).sorted() == [Int(first.cases), second.cases].sorted()
    }
  }
}

// ## The rules in their own words

fn is_near(a: Report, b: Report) -> Bool { (a.stamp.at - b.stamp.at).seconds().abs() <= 30 * 60 }
fn shares_trip(a: Report, b: Report) -> Bool { a.trip is not none and a.trip == b.trip }

fn is_compatible(a: Report, b: Report) -> Bool {
  a.role != b.role and (a.trip is none or b.trip is none or a.trip == b.trip)
}

fn joined(groups: [List<Report>], is_linked: fn(Report, Report) -> Bool) -> List<List<Report>> {
  var done = List<List<Report>>()
  for group in groups {
    partner = done.find_where(
      other => other.all(a => group.all(b => is_compatible(a, b)))
        and other.any(a => group.any(b => is_linked(a, b)))
    )
    if partner is some(index) { done[index].extend(group) } else { done.push(group) }
  }

  done
}

fn joined_by_time(groups: [List<Report>]) -> List<List<Report>> {
  joined(joined(groups, (a, b) => is_near(a, b) and a.quantity == b.quantity), is_near)
}

fn plain_dockets(reports: [Report]) -> List<List<Report>> {
  var found = List<List<Report>>()
  for one in reports.sorted_by(each_one => each_one.stamp) {
    same = found.find_where(
      group => one.role != :runner
        and one.role == group[0].role
        and shares_trip(one, group[0])
        and one.quantity == group[0].quantity
        and is_near(one, group[0])
        and group.all(other => other.stamp.device != one.stamp.device)
    )
    if same is some(index) { found[index].push(one) } else { found.push([one]) }
  }

  found
}

fn plainly_paired(reports: [Report]) -> List<List<Report>> {
  stands_for = Map.of(plain_dockets(reports), group => (group[0].stamp, group))
  alone: List<List<Report>> = stands_for.map((_, group) => [group[0]])
  groups = joined_by_time(joined(alone, shares_trip))
  var lone = groups.filter(group => group.size == 1), done = List<List<Report>>()
  for group in groups.filter(one => one.size > 1) {
    (a, b) = (group[0], group[1])
    var choices = List<(Int, Int)>()
    for i, x in lone.map(one => copy one[0]) {
      for j, y in lone.map(one => copy one[0]) {
        if group.size == 2
            and not shares_trip(a, b)
            and i != j
            and is_near(a, x)
            and is_compatible(a, x)
            and is_near(b, y)
            and is_compatible(b, y)
            and (a.quantity != b.quantity or a.quantity == x.quantity or b.quantity == y.quantity) {
          choices.push((i, j))
        }
      }
    }

    if choices.min_by(((i, j)) => (min(i, j), max(i, j))) is some((i, j)) {
      done.push(lone[i] + [a])
      done.push(lone[j] + [b])
      lone.remove(max(i, j))
      lone.remove(min(i, j))
    } else {
      done.push(group)
    }
  }

  joined_by_time(done + lone).map(group => group.flat_map(one => stands_for[one.stamp]))
}

// There are few values of each field, so that reports compete for each other.
fn drawn_report(number: Int, edit rng: random.Rng) -> Report {
  trips: List<Code?> = [none, none, "a", "b", "c"]
  var drawn =
    report(Role.all[rng.below(3)], 10 * rng.below(9), 1 + rng.below(2), trips[rng.below(5)])
  drawn.stamp.number = number
  drawn
}

fn stamps_in(groups: [List<Report>]) -> List<List<Stamp>> {
  groups.map(group => group.map(one => one.stamp).sorted()).sorted()
}

test "pairing follows the rules' own words" (seed: u32, has_repeats: Bool) {
  var rng = random.new(seed)
  for size in 4..16 {
    var reports = List.filled_by(size, number => drawn_report(number, edit rng))
    for _ in 0..if has_repeats { size } else { 0 } {
      var again = copy reports[rng.below(reports.size)]
      again.stamp = Stamp {
        at: again.stamp.at + 10m * rng.below(5),
        device: "{again.role.name}-{rng.below(2)}",
        slot: 1,
        number: reports.size,
      }

      reports.push(again)
    }

    reports.sort_by(one => one.stamp)
    expect stamps_in(paired(reports).map(one => one.all_reports()))
      == stamps_in(plainly_paired(reports))
  }
}

// ## Rulings

fn ruled_as(id: Code, named: [Report], quantity: Quantity? = none) -> Ruled {
  route = Route { from: "store", to: "bar", product: "lager" }
  Ruled { ruling: Ruling { id, route, reports: [], quantity }, named }
}

fn paired_with(ruled: [Ruled], reports: [Report]) -> List<Transfer> {
  pair_route(ruled[0].ruling.route, reports, ruled)
}

test "a report pairs with any that a ruling names, though it doesn't stand for its role" {
  ruled = ruled_as("r", [report(:sender, 0, trip: "a"), report(:sender, 100, trip: "b")])
  (other, size) = each(
    (report(:receiver, 130), 1),
    (report(:receiver, 131), 2),
    (report(:receiver, 50), 2),
    (report(:receiver, 999, trip: "b"), 1),
    (report(:receiver, 0, trip: "c"), 2),
    (report(:sender, 0), 2),
  )
  expect paired_with([ruled], [other]).size == size
}

test "a ruling's quantity is paired ahead of an earlier report" {
  ruled = ruled_as("r", [report(:sender, 0, 48)], quantity: 24)
  transfers = paired_with([ruled], [report(:receiver, 5, 12), report(:receiver, 10, 24)])
  expect transfers.map(one => Int(one.quantity())) == [24, 12]
}

test "a report that joins a ruled transfer can bring an earlier one with it" {
  ruled = ruled_as("r", [report(:sender, 0), report(:sender, 200)])
  expect paired_with([ruled], [report(:runner, 150, 1), report(:receiver, 175, 2)]).size == 1
}

test "a named report's docket moves once, unless the same handheld logs it again" {
  docket = report(:receiver, 100, trip: "a")
  ruled = ruled_as("r", [docket, from_handheld("second", report(:receiver, 500))])
  (device, minutes, size) = each(
    ("third", 70, 1),
    ("third", 130, 1),
    ("third", 131, 2),
    ("second", 100, 2),
    ("receiver", 101, 2),
  )
  repeat = from_handheld(device, report(:receiver, minutes, trip: "a"))
  transfers = paired_with([ruled], [repeat])
  expect transfers.size == size and transfers[0].arrived().at == minute(min(minutes, 100))
}

test "a ruling on one report alone changes no pairing" (seed: u32) {
  var rng = random.new(seed)
  for size in 4..16 {
    reports =
      List.filled_by(size, number => drawn_report(number, edit rng)).sorted_by(one => one.stamp)
    for named in reports {
      after = paired_with([ruled_as("r", [named])], reports.filter(one => one != named))
      expect stamps_in(after.map(one => one.all_reports())) == stamps_in(plainly_paired(reports))
    }
  }
}

// Whether a report that's left apart from this ruled transfer should have joined it.
fn belongs_with(transfer: Transfer, ruled: Ruled, other: Transfer) -> Bool {
  trips = transfer.all_reports().filter_map(one => one.trip)
  other.reports.all(
    one => transfer.reports.all(own => own.role != one.role)
      and (trips.is_empty() or trips.has(one.trip else trips[0]))
  ) and other.reports.any(one => (ruled.named + transfer.reports).any(own => is_near(own, one)))
}

test "rulings stay whole and apart, and no report that fits one is left out of it" (seed: u32) {
  var rng = random.new(seed)
  for size in 6..20 {
    var reports = List.filled_by(size, number => drawn_report(number, edit rng))
    for edit one in reports { one.stamp.at += 90m * rng.below(2) }
    every_stamp = reports.map(one => one.stamp).sorted()
    ids: List<Code> = ["q", "r", "s"]
    ruled = ids.map(id => ruled_as(id, reports.split_off(reports.size - 1 - rng.below(2))))

    transfers = paired_with(ruled, reports.sorted_by(one => one.stamp))
    expect transfers.flat_map(one => one.all_reports()).map(one => one.stamp).sorted()
      == every_stamp
    for one in ruled {
      [own] = transfers.filter(other => other.ruled() == one) else panic("not one transfer")
      expect one.named.all(named => own.all_reports().has(named))
      expect not transfers.any(other => other.state is :unruled and belongs_with(own, one, other))
    }
  }
}
