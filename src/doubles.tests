import random
import ./codes { Code }
import ./rulings { Ruling }
import ./samples { minute }
import ./transfers { Report, Ruled }

// There are few values of each field, so that transfers compete for each other.
fn drawn_transfer(number: Int, edit rng: random.Rng) -> Transfer {
  (places, trips): (List<Code>, List<Code?>) = (["bar", "bar", "tent"], [none, none, "a", "b"])
  route = Route { from: "store", to: places[rng.below(3)], product: "lager" }
  reports = List.filled_by(1 + rng.below(2) * rng.below(3), slot => Report {
    stamp: Stamp {
      at: minute(20 * rng.below(9) + rng.below(2)),
      device: "{rng.below(5)}",
      slot,
      number,
    },
    role: :runner,
    quantity: 1 + rng.below(4) / 3,
    trip: trips[rng.below(4)],
  })

  ruled = Ruled { ruling: Ruling { id: "r", route, reports: [] }, named: reports }
  Transfer {
    route,
    reports: reports[..1],
    repeats: reports[1..],
    state: if rng.below(3) == 0 { :enforced(Frozen.of(ruled)) } else { :unruled },
  }
}

fn may_be_one(a: Transfer, b: Transfer) -> Bool {
  (ours, theirs) = (a.all_reports(), b.all_reports())
  (our_trips, their_trips) = (ours.filter_map(one => one.trip), theirs.filter_map(one => one.trip))
  a.route == b.route
    and a.quantity() == b.quantity()
    and ours.all(x => theirs.all(y => x.stamp.device != y.stamp.device))
    and (our_trips.is_empty()
      or their_trips.is_empty()
      or our_trips.any(trip => their_trips.has(trip)))
    and ours.any(x => theirs.any(y => (x.stamp.at - y.stamp.at).seconds().abs() <= 3_600))
    and not (a.state is not :unruled and b.state is not :unruled)
}

test "doubles follow the rule's own words" (seed: u32) {
  var rng = random.new(seed)
  for size in 0..20 {
    reported = List.filled_by(size, number => drawn_transfer(number, edit rng))
    var left = reported.sorted_by(one => one.all_reports().map(report => report.stamp).sorted()[0])
    var expected = List<(Transfer, Transfer)>()
    while left.size > 0 {
      earliest = left.remove(0)
      if left.find_where(other => may_be_one(earliest, other)) is some(index) {
        expected.push((earliest, left.remove(index)))
      }
    }

    expect find(reported) == expected
  }
}
