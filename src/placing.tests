// Confirmed stock has to be on the side of each count that the manager's rule gives.
import random
import ./codes { Code }
import ./decisions { Decision, Seen }
import ./festival { Festival }
import ./records { Device, Quantity }
import ./samples { count, log, minute, trolley }
import ./transfers { Route }
import ./windows { Window }

// The numbers are small, so that trolleys often fit a count, and compete for it.
type Cases = Int where 1 <= it <= 6
type Hours = Int where 0 <= it <= 4
type Difference = Int where -9 <= it <= 9

// A report is dated ten minutes outside the window.
type Report = unreported | early(Cases) | late(Cases)

// A confirmed trolley between the store and a place of its own. Its window is on the hour.
data Trip { is_leaving: Bool, quantity: Cases, opens: Hours, lasts: Hours, report: Report }

// A count at the store, on the half hour, and how far it is from the one before.
data Tally { hour: Hours, change: Int }

fn Trip.after(self) -> Int { 60 * @opens }
fn Trip.by(self) -> Int { @after() + 60 * (1 + @lasts) }

fn Trip.amount(self, quantity: Int) -> Int {
  if @is_leaving { -quantity } else { quantity }
}

fn Tally.at(self) -> Int { 60 * @hour + 30 }

fn Trip.has_inside(self, tally: Tally) -> Bool { @after() < tally.at() < @by() }

// When it was reported, and how much.
fn Trip.reported(self) -> (Int, Int)? {
  match @report {
    :unreported => none
    :early(quantity) => (@after() - 10, quantity)
    :late(quantity) => (@by() + 10, quantity)
  }
}

fn Trip.excess(self) -> Int {
  (_, quantity) = @reported() else return 0
  max(quantity - @quantity, 0)
}

// If no count accounts for it, a report may bring its arrival forward.
fn Trip.is_placed_by_its_report(self) -> Bool { @report is :early(_) and not @is_leaving }

// How much more than the books the service says that each count found.
fn listed(trips: [Trip], tallies: [Tally]) -> List<Int> {
  var devices: List<Device> = [Device { id: "store", place: "store" }]
  var held = 1_000_000, decided = List<Decision>()
  var uploaded = log("store", [(-60, count(held))])
  for index, tally in tallies {
    held += tally.change
    uploaded += log("store", [(tally.at(), count(held))], first: index + 2)
  }

  for index, trip in trips {
    other = Code.of("bar-{index}") else panic("not a code")
    (from, to): (Code, Code) = if trip.is_leaving { ("store", other) } else { (other, "store") }
    devices.push(Device { id: other, place: other })
    decided.push(Decision {
      id: "{index}",
      route: Route { from, to, product: "lager" },
      window: Window {
        after: minute(trip.after()),
        by: minute(trip.by()),
        until: minute(trip.by()),
      },
      confirmed: Quantity.of(trip.quantity),
      seen: Frozen.of(Seen([])),
    })

    if trip.reported() is some((at, quantity)) {
      uploaded += log(other, [(at, trolley(from, to, quantity))])
    }
  }

  found = Festival.of(devices, uploaded, decided).ledgers
    .filter(one => one.shelf.place == "store")
    .flat_map(one => one.discrepancies)
  tallies.map(
    tally => found
      .filter(one => one.at == minute(tally.at()))
      .sum(one => if one.kind == :counted_short { -one.quantity } else { one.quantity })
  )
}

// The same by the rule's own words, and the trips that no count accounted for in full.
fn by_the_rule(trips: [Trip], tallies: [Tally]) -> (List<Int>, List<Trip>) {
  var waiting = trips.sorted_by(trip => (-trip.quantity, trip.by()))
  var differences = List<Int>(), unaccounted = List<Trip>()
  for tally in tallies {
    gone = waiting.filter(trip => trip.by() < tally.at())
    waiting.retain(trip => trip.by() > tally.at())
    unaccounted.extend(gone)

    var difference: Int = tally.change - gone.sum(trip => trip.amount(trip.quantity))
    var accounted = List<Trip>()
    while waiting.find_where(
      trip => trip.after() < tally.at() and trip.amount(difference) >= trip.quantity
    ) is some(index) {
      trip = waiting.remove(index)
      difference -= trip.amount(trip.quantity)
      if trip.excess() > 0 { accounted.push(trip) }
    }

    for trip in accounted.sorted_by(one => -one.excess()) {
      if trip.amount(difference) >= trip.excess() {
        difference -= trip.amount(trip.excess())
      } else {
        unaccounted.push(trip)
      }
    }

    differences.push(difference)
  }

  (differences, unaccounted + waiting)
}

// The same if no count moved anything.
fn at_likely_times(trips: [Trip], tallies: [Tally]) -> List<Int> {
  var differences = tallies.map(tally => Int(tally.change))
  for trip in trips {
    var early = 0
    if trip.report is :early(quantity) {
      early = if trip.is_leaving { trip.excess() } else { quantity }
    }

    for (at, quantity) in [
      (trip.after(), early),
      (trip.by(), trip.quantity + trip.excess() - early),
    ] {
      next = tallies.find_where(tally => tally.at() > at) else continue
      differences[next] -= trip.amount(quantity)
    }
  }

  differences
}

fn total_of(differences: [Int]) -> Int { differences.sum(one => one.abs()) }

fn in_order(drawn: [(Hours, Difference)]) -> List<Tally> {
  var tallies = drawn.map(((hour, change)) => Tally { hour, change }).sorted_by(tally => tally.hour)
  tallies.dedup_by(tally => tally.hour)
  tallies
}

test "a count accounts for the trolleys that fit it, whatever is counted later" (
  drawn: List<Trip>,
  counted: List<(Hours, Difference)>,
) {
  tallies = in_order(counted)
  for size in 1..=min(drawn.size, 6) {
    trips = drawn[..size].map(trip => Trip { ..trip, report: :unreported })
    (expected, _) = by_the_rule(trips, tallies)
    for known in 0..=tallies.size { expect listed(trips, tallies[..known]) == expected[..known] }
  }
}

test "reports outside the window don't change what a count accounts for" (
  drawn: List<Trip>,
  counted: List<(Hours, Difference)>,
) {
  (whole, tallies) = (drawn.filter(trip => trip.excess() == 0), in_order(counted))
  for size in 1..=min(whole.size, 6) {
    trips = whole[..size]
    (expected, unaccounted) = by_the_rule(trips, tallies)

    if unaccounted.any(trip => trip.is_placed_by_its_report()) { continue }
    if total_of(expected) > total_of(at_likely_times(trips, tallies)) { continue }

    expect listed(trips, tallies) == expected
  }
}

// An early report still brings just its own part to the destination.
test "the counts show the same, however much of each trolley was reported" (
  drawn: List<Trip>,
  counted: List<(Hours, Difference)>,
) {
  tallies = in_order(counted)
  for size in 1..=min(drawn.size, 6) {
    whole = drawn[..size].map(trip => match trip.report {
      :late(quantity) => Trip { ..trip, report: :late(max(quantity, trip.quantity)) }
      :early(quantity) if trip.is_leaving => Trip {
        ..trip,
        report: :early(max(quantity, trip.quantity)),
      }
      else => trip
    })

    expect listed(drawn[..size], tallies) == listed(whole, tallies)
  }
}

// Each trip's whole load also moves, just before one of the counts inside its window.
fn with_loads(trips: [Trip], take tallies: List<Tally>, edit rng: random.Rng) -> List<Tally> {
  for trip in trips {
    inside =
      List.filled_by(tallies.size, index => index).filter(index => trip.has_inside(tallies[index]))
    tallies[inside[rng.below(inside.size)]].change += trip.amount(trip.quantity + trip.excess())
  }

  tallies
}

test "a count accounts for its trolleys' excesses if they fit, whatever is counted later" (
  drawn: List<Trip>,
  counted: List<(Hours, Difference)>,
  seed: u32,
) {
  var rng = random.new(seed)
  losses = in_order(counted)
  counted_in = drawn.filter(trip => losses.any(tally => trip.has_inside(tally)))
  for size in 1..=min(counted_in.size, 6) {
    trips = counted_in[..size]
    tallies = with_loads(trips, losses, edit rng)
    for known in 0..=tallies.size {
      (expected, unaccounted) = by_the_rule(trips, tallies[..known])
      if unaccounted.any(trip => trip.excess() > 0 or trip.is_placed_by_its_report()) { continue }
      if total_of(expected) > total_of(at_likely_times(trips, tallies[..known])) { continue }

      expect listed(trips, tallies[..known]) == expected
    }
  }
}

test "placing confirmed stock never adds to a shelf's discrepancies" (
  drawn: List<Trip>,
  counted: List<(Hours, Difference)>,
) {
  tallies = in_order(counted)
  for size in 1..=min(drawn.size, 6) {
    expect total_of(listed(drawn[..size], tallies))
      <= total_of(at_likely_times(drawn[..size], tallies))
  }
}

// ## Examples

// Its window is from hour 0 to hour 2, unless it `lasts` longer.
fn leaves(quantity: Cases, report: Report = :unreported, lasts: Hours = 1) -> Trip {
  Trip { is_leaving: true, quantity, opens: 0, lasts, report }
}

fn arrives(quantity: Cases, report: Report = :unreported, lasts: Hours = 1) -> Trip {
  Trip { ..leaves(quantity, report, lasts), is_leaving: false }
}

// One count is inside that window, and the others follow it an hour apart.
fn listed_after(trips: [Trip], changes: [Difference]) -> List<Int> {
  listed(trips, List.filled_by(changes.size, index => Tally {
    hour: 1 + index,
    change: changes[index],
  }))
}

test "of two equal trolleys, the one whose window ends first takes the shortage" {
  expect listed_after([leaves(4, lasts: 2), leaves(4)], [-4, -1, -4]) == [0, -1, 0]
}

test "a smaller trolley takes what a larger one can't, or leaves over" {
  expect listed_after([leaves(2), leaves(6)], [-3, -7]) == [-1, -1]
  expect listed_after([leaves(3), leaves(2), leaves(6)], [-8, -4]) == [0, -1]
}

test "a confirmation that's partly reported still goes by its whole quantity" {
  expect listed_after([leaves(6, :late(5))], [-3, -6]) == [-3, 0]
  expect listed_after([leaves(6, :late(4)), leaves(5)], [-6, -6]) == [0, -1]
}

test "a split confirmation's parts only move together" {
  expect listed_after([leaves(6, :late(5))], [-3]) == [-3]
  expect listed_after([leaves(6, :late(5))], [-5, -1]) == [-5, 5]
  expect listed_after([leaves(6, :late(5))], [-6, -1]) == [0, -1]
  expect listed_after([leaves(1), leaves(3, :late(1))], [-2]) == [-1]
}

test "a part that was reported early stays ahead of a count, unless it can rejoin the rest" {
  expect listed_after([arrives(6, :early(4))], [5]) == [1]
  expect listed_after([arrives(6, :early(4))], [0, 6]) == [0, 0]
  expect listed_after([arrives(6, :early(4), lasts: 2)], [0, 4, 2]) == [-4, 4, 0]
  expect listed_after([arrives(6, :early(4), lasts: 2)], [4, 2, 0]) == [0, 2, -2]
}

test "a report's excess doesn't hide a shortage from a confirmed trolley" {
  expect listed_after([leaves(4, :early(6))], [-4]) == [0]
  expect listed_after([leaves(4, :late(6)), leaves(4, lasts: 2)], [-6, -4]) == [0, 0]
}

test "an excess that no other count can take uses up its part of a shortage" {
  expect listed_after([leaves(4, :late(6)), leaves(4, lasts: 2)], [0, -9]) == [0, -3]
}

test "an excess goes with its trolley if the count is out by that too, at either end" {
  report = each(Report.early(6), :late(6))
  expect listed_after([leaves(4, report)], [-7, -1]) == [-1, -1]
  expect listed_after([arrives(4, report)], [7, 1]) == [1, 1]
}

test "an excess that doesn't go with its trolley only crosses a count if both counts agree" {
  expect listed_after([leaves(4, :late(6))], [-5, -1]) == [-1, 1]
  expect listed_after([leaves(4, :late(6))], [-2, -5]) == [-2, 1]
  expect listed_after([leaves(4, :late(6))], [-2, -4]) == [0, 0]
  expect listed_after([arrives(5, :late(6))], [1]) == [0]
}

test "every confirmed trolley takes its part of a shortage before any excess" {
  expect listed_after([leaves(4, :late(6)), leaves(3)], [-7, -3]) == [0, -1]
}

test "an excess that's overdue takes its part of a shortage before the next trolley's" {
  next = Trip { ..leaves(4, :late(6), lasts: 0), opens: 2 }
  expect listed_after([leaves(4, :late(6)), next], [-4, -6]) == [0, 0]
}

test "a trolley that was reported early gives way to a larger one" {
  expect listed_after([arrives(3, :early(3)), arrives(6)], [6, 3]) == [0, 0]
}

test "a trolley that was reported early keeps its place if giving way would add to the total" {
  expect listed_after([arrives(6, :early(6)), arrives(1)], [5, 1]) == [-1, 0]
}
