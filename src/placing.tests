// Confirmed stock has to be on the side of each count that the manager's rule gives.
import ./codes { Code }
import ./decisions { Decision }
import ./festival { Festival }
import ./records { Device, Quantity, Record }
import ./samples { count, log, minute, trolley }
import ./transfers { Route, Window }

// The numbers are small, so that trolleys often fit a count, and compete for it.
type Cases = Int where 1 <= it <= 6
type Hours = Int where 0 <= it <= 4
type Difference = Int where -9 <= it <= 9

// A report is dated ten minutes outside the window.
type Report = unreported | early(Cases) | late(Cases)

// A confirmed trolley between the store and a place of its own. Its window is on the hour.
data Trip { is_leaving: Bool, quantity: Cases, opens: Hours, lasts: Hours, report: Report }

// A count at the store, on the half hour, and how far it is from the one before.
data Tally { hour: Hours, change: Difference }

fn Trip.after(self) -> Int { 60 * @opens }
fn Trip.by(self) -> Int { @after() + 60 * (1 + @lasts) }

fn Trip.amount(self, quantity: Int) -> Int {
  if @is_leaving { -quantity } else { quantity }
}

fn Tally.at(self) -> Int { 60 * @hour + 30 }

// When it was reported, and how much.
fn Trip.reported(self) -> (Int, Int)? {
  match @report {
    :unreported => none
    :early(quantity) => (@after() - 10, quantity)
    :late(quantity) => (@by() + 10, quantity)
  }
}

fn Trip.excess(self) -> Int {
  (_, quantity) = @reported() else return 0
  max(quantity - @quantity, 0)
}

// If no count accounts for it, a report may bring its arrival forward, or split it in two.
fn Trip.is_placed_by_its_report(self) -> Bool {
  (at, quantity) = @reported() else return false
  quantity < @quantity or (at < @after() and not @is_leaving)
}

// How much more than the books the service says that each count found.
fn listed(trips: [Trip], tallies: [Tally]) -> List<Int> {
  var devices: List<Device> = [Device { id: "store", place: "store" }]
  var held = 1_000_000, decided = List<Decision>()
  var uploaded = log("store", [(-60, count(held))])
  for index, tally in tallies {
    held += tally.change
    uploaded += log("store", [(tally.at(), count(held))], first: index + 2)
  }

  for index, trip in trips {
    other = Code.of("bar-{index}") else panic("not a code")
    (from, to): (Code, Code) = if trip.is_leaving { ("store", other) } else { (other, "store") }
    devices.push(Device { id: other, place: other })
    decided.push(Decision {
      id: "{index}",
      route: Route { from, to, product: "lager" },
      window: Window {
        after: minute(trip.after()),
        by: minute(trip.by()),
        until: minute(trip.by()),
      },
      confirmed: Quantity.of(trip.quantity),
      known_reports: [],
    })

    if trip.reported() is some((at, quantity)) {
      uploaded += log(other, [(at, trolley(from, to, quantity))])
    }
  }

  found = Festival.of(devices, uploaded, decided).ledgers
    .filter(one => one.shelf.place == "store")
    .flat_map(one => one.discrepancies)
  tallies.map(
    tally => found
      .filter(one => one.at == minute(tally.at()))
      .sum(one => if one.kind == :counted_short { -one.quantity } else { one.quantity })
  )
}

// The same by the rule's own words, and the trips that no count accounted for.
fn by_the_rule(trips: [Trip], tallies: [Tally]) -> (List<Int>, List<Trip>) {
  var waiting = trips.sorted_by(trip => (-trip.quantity, trip.by()))
  var differences = List<Int>(), unaccounted = List<Trip>()
  for tally in tallies {
    gone = waiting.filter(trip => trip.by() < tally.at())
    waiting.retain(trip => trip.by() > tally.at())
    unaccounted.extend(gone)

    var difference: Int = tally.change - gone.sum(trip => trip.amount(trip.quantity))
    while waiting.find_where(
      trip => trip.after() < tally.at() and trip.amount(difference) >= trip.quantity
    ) is some(index) {
      trip = waiting.remove(index)
      difference -= trip.amount(trip.quantity)
    }

    differences.push(difference)
  }

  (differences, unaccounted + waiting)
}

// The same if no count moved anything.
fn at_likely_times(trips: [Trip], tallies: [Tally]) -> List<Int> {
  var differences = tallies.map(tally => Int(tally.change))
  for trip in trips {
    var early = 0
    if trip.report is :early(quantity) {
      early = if trip.is_leaving { trip.excess() } else { quantity }
    }

    for (at, quantity) in [
      (trip.after(), early),
      (trip.by(), trip.quantity + trip.excess() - early),
    ] {
      next = tallies.find_where(tally => tally.at() > at) else continue
      differences[next] -= trip.amount(quantity)
    }
  }

  differences
}

fn total(differences: [Int]) -> Int { differences.sum(one => one.abs()) }

fn in_order(drawn: [Tally]) -> List<Tally> {
  var tallies = drawn.sorted_by(tally => tally.hour)
  tallies.dedup_by(tally => tally.hour)
  tallies
}

test "a count accounts for the trolleys that fit it, whatever is counted later" (
  drawn: List<Trip>,
  counted: List<Tally>,
) {
  tallies = in_order(counted)
  for size in 1..=min(drawn.size, 6) {
    trips = drawn[..size].map(trip => Trip { ..trip, report: :unreported })
    (expected, _) = by_the_rule(trips, tallies)
    for known in 0..=tallies.size { expect listed(trips, tallies[..known]) == expected[..known] }
  }
}

test "reports outside the window don't change what a count accounts for" (
  drawn: List<Trip>,
  counted: List<Tally>,
) {
  (whole, tallies) = (drawn.filter(trip => trip.excess() == 0), in_order(counted))
  for size in 1..=min(whole.size, 6) {
    trips = whole[..size]
    (expected, unaccounted) = by_the_rule(trips, tallies)

    if unaccounted.any(trip => trip.is_placed_by_its_report()) { continue }
    if total(expected) > total(at_likely_times(trips, tallies)) { continue }

    expect listed(trips, tallies) == expected
  }
}

test "placing confirmed stock never adds to a shelf's discrepancies" (
  drawn: List<Trip>,
  counted: List<Tally>,
) {
  tallies = in_order(counted)
  for size in 1..=min(drawn.size, 6) {
    expect total(listed(drawn[..size], tallies)) <= total(at_likely_times(drawn[..size], tallies))
  }
}
