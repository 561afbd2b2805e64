// The second step joins transfers that some evidence links.
part of pairing

type Evidence = same_trip | same_quantity | same_time

fn are_in_reach(a: Moment, b: Moment) -> Bool {
  a - b <= pairing_window and b - a <= pairing_window
}

fn Evidence.links(self, a: Report, b: Report) -> Bool {
  is_close = are_in_reach(a.stamp.at, b.stamp.at)
  match self {
    :same_trip => a.shares_trip_with(b)
    :same_quantity => is_close and a.quantity == b.quantity
    :same_time => is_close
  }
}

fn is_close_to(ruled: Ruled, report: Report) -> Bool {
  at = report.stamp.at
  ruled.named.any(one => are_in_reach(one.stamp.at, at))
    or (ruled.ruling.times is some(times)
      and (are_in_reach(times.left, at) or are_in_reach(times.arrived, at)))
}

// It has the time, the quantity and the trip of each report that it names, and its own.
fn Evidence.links_to_ruling(self, ruled: Ruled, report: Report) -> Bool {
  match self {
    :same_trip => ruled.named.any(one => @links(one, report))
    :same_quantity => is_close_to(ruled, report)
      and (ruled.ruling.quantity == report.quantity
        or ruled.named.any(one => one.quantity == report.quantity))
    :same_time => is_close_to(ruled, report)
  }
}

fn are_different_trolleys(a: Report, b: Report) -> Bool {
  a.role == b.role or (a.trip is not none and b.trip is not none and a.trip != b.trip)
}

fn can_merge(a: Transfer, b: Transfer, evidence: Evidence) -> Bool {
  if a.state is not :unruled { return can_take(a, b, evidence) }
  if b.state is not :unruled { return can_take(b, a, evidence) }
  a.reports.all(x => b.reports.all(y => not are_different_trolleys(x, y)))
    and a.reports.any(x => b.reports.any(y => evidence.links(x, y)))
}

// Whether `other` can join this enforced ruling's transfer. Roles come first, since that rules out
// all of one handheld's reports cheaply.
fn can_take(transfer: Transfer, other: Transfer, evidence: Evidence) -> Bool {
  claim if result { other.state is :unruled and share_no_role(transfer, other) }

  transfer.state is :enforced(ruled)
    and other.state is :unruled
    and not other.reports.any(report => transfer.is_reported_by(report.role))
    and not transfer.is_on_another_trip(other)
    and other.reports.any(
      report => evidence.links_to_ruling(ruled, report)
        or transfer.reports.any(one => evidence.links(one, report))
    )
}

// Each joins the earliest that it can. Joining the nearest could strand two reports of a run of
// like trolleys, and so move one of them twice.
fn merge(transfers: [Transfer], evidence: Evidence) -> List<Transfer> {
  proved require every one in transfers { one.is_plausible() }
  proved require has_lone_reports_in_order(transfers)
  claim every one in result {
    one.is_plausible() and any given in transfers { given.route == one.route }
  }

  claim has_lone_reports_in_order(result)
  claim if evidence == :same_time { are_all_different(result) }
  claim every report: Report { times_used(result, report) == times_used(transfers, report) }
  claim every ruled: Ruled { times_ruled(result, ruled) == times_ruled(transfers, ruled) }
  claim every j in 0..result.size {
    every i in 0..j {
      if are_alone(result[i], result[j]) { not can_merge(result[i], result[j], evidence) }
    }
  }

  // For each role, the positions in `merged` that began with another. Only those are searched, so
  // that one handheld's reports aren't compared with each other.
  var merged = List<Transfer>(), open_to = List.filled(Role.all.size, List<Size>())
  for done, transfer in transfers {
    invariant every one in merged {
      one.is_plausible() and any given in transfers { given.route == one.route }
    }

    invariant every one in merged {
      every later in done..transfers.size {
        if are_alone(one, transfers[later]) {
          one.reports[0].stamp.at <= transfers[later].reports[0].stamp.at
        }
      }
    }

    invariant if evidence == :same_time { are_all_different(merged) }
    invariant every ruled: Ruled {
      times_ruled(merged, ruled) == times_ruled(transfers[..done], ruled)
    }

    invariant open_to.size == Role.all.size
      and every role: Role { lists_all_open_to(role, open_to[Int(role)], merged) }

    own = transfer.reports[0].role
    match open_to[Int(own)].first_where(earlier => can_merge(merged[earlier], transfer, evidence)) {
      some(index) => {
        spec before = merged
        merged[index].reports.extend(transfer.reports)
        merged[index].repeats.extend(transfer.repeats)
        if transfer.state is not :unruled { merged[index].state = transfer.state }
        prove every other in 0..merged.size {
          if evidence == :same_time and other != index {
            not could_be_joined(merged[index], merged[other])
              and not could_be_joined(merged[other], merged[index])
          }
        } by {
          if merged[index].state is :unruled and before[other].state is :unruled {
            a_later_report_joins_no_others(before[index], transfer, merged[index], before[other])
          }
        }
      }
      none => {
        for role in Role.all {
          if role != own { open_to[Int(role)].push(merged.size) }
        }

        merged.push(transfer)
      }
    }
  }

  merged
}

// A ruled transfer's times may be far apart, so a report that joins it can bring another in reach.
// Merging twice is enough. The first pass compared any two that it left as they were, so a merge in
// the second has one that grew. That gives it all three roles, and nothing more can join it.
fn merge_fully(transfers: [Transfer], evidence: Evidence) -> List<Transfer> {
  proved require every one in transfers { one.is_plausible() }
  proved require has_lone_reports_in_order(transfers)
  claim every one in result {
    one.is_plausible() and any given in transfers { given.route == one.route }
  }

  claim has_lone_reports_in_order(result)
  claim if evidence == :same_time { are_all_different(result) }
  claim every report: Report { times_used(result, report) == times_used(transfers, report) }
  claim every ruled: Ruled { times_ruled(result, ruled) == times_ruled(transfers, ruled) }

  merged = merge(transfers, evidence)
  is_open = merged.any(
    one => one.is_enforced()
      and one.reports.size == 2
      and merged.any(third => can_take(one, third, evidence))
  )
  if is_open { merge(merged, evidence) } else { merged }
}
