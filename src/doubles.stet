// Finds transfers that may be one trolley, for the manager to rule on.
import ./records { Stamp }
import ./transfers { Route, Transfer }

const max_apart = 60m

// A transfer, its earliest report, the time of its latest, and who reported it.
data Candidate { transfer: read Transfer, first: Stamp, last: Moment, devices: Set<Text> }

fn Candidate.of(transfer: Transfer) -> Candidate {
  stamps = transfer.all_reports().map(report => report.stamp).sorted()
  Candidate {
    transfer,
    first: stamps[0],
    last: stamps[stamps.size - 1].at,
    devices: Set.of(stamps.map(stamp => stamp.device)),
  }
}

// They have the same route and quantity already.
fn Candidate.fits(self, other: Candidate) -> Bool {
  (a, b) = (@transfer, other.transfer)
  (a.state is :unruled or b.state is :unruled)
    and not @devices.has_any(other.devices)
    and not a.is_on_another_trip(b)
    and a.has_report(
      x => b.has_report(
        y => x.stamp.at - y.stamp.at <= max_apart and y.stamp.at - x.stamp.at <= max_apart
      )
    )
}

// The earlier of each two comes first, and they're in its order.
pub fn find(reported: [Transfer]) -> List<(Transfer, Transfer)> {
  candidates = reported.map(one => Candidate.of(one)).sorted_by(one => one.first)

  // The positions of those that are still free, by their first report's device. That way, one
  // handheld's reports aren't compared with each other.
  var free = Map<(Route, Int), Map<Text, Deque<Size>>>()
  for index, one in candidates {
    free.get_or_insert(one.load(), Map()).get_or_insert(one.first.device, Deque()).push_back(index)
  }

  var found = List<(Transfer, Transfer)>(), is_done = List.filled(candidates.size, false)
  for index, one in candidates {
    if replace(edit is_done[index], true) { continue }

    var partners = List<Size>()
    for device, edit positions in free[one.load()] {
      while positions.first() is some(first) and is_done[first] { _ = positions.pop_front() }
      if one.devices.has(device) { continue }

      for other in positions {
        if candidates[other].first.at > one.last + max_apart { break }
        if not is_done[other] and one.fits(candidates[other]) {
          partners.push(other)
          break
        }
      }
    }

    partner = partners.min() else continue
    is_done[partner] = true
    found.push((one.transfer, candidates[partner].transfer))
  }

  found
}

fn Candidate.load(self) -> (Route, Int) { (@transfer.route, @transfer.quantity()) }
