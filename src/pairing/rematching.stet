// The last step parts a pair whose reports each fit a lone one.
part of pairing

// One trolley's dispatch may have been paired with another's receipt, which leaves two reports
// alone. If those fit its two halves, they make two pairs instead. `transfers` are in order of
// time.
fn rematch(take transfers: List<Transfer>) -> List<Transfer> {
  proved require every one in transfers { one.is_plausible() }
  proved require has_lone_reports_in_order(transfers) and are_all_different(transfers)
  claim every one in result {
    one.is_plausible() and any given in transfers { given.route == one.route }
  }

  claim are_all_different(result)
  claim every report: Report { times_used(result, report) == times_used(transfers, report) }
  claim every ruled: Ruled { times_ruled(result, ruled) == times_ruled(transfers, ruled) }

  var lone = transfers.filter(one => one.reports.size == 1)
  var kept = List<Transfer>(), made = List<Transfer>()
  joint = transfers.filter(one => one.reports.size != 1)

  // A ruled transfer may be close to a report that's far from its first.
  reach = if transfers.any(one => one.is_enforced()) { forever } else { pairing_window }
  for done, transfer in joint {
    invariant every one in lone { one.reports.size == 1 and transfers.has(one) }
    invariant has_lone_reports_in_order(lone) and are_all_different(lone)
    invariant every one in kept { one.reports.size > 1 and transfers.has(one) }
    invariant every one in made {
      one.reports.size > 1
        and one.is_plausible()
        and any given in transfers { given.route == one.route }
    }

    invariant every report: Report {
      times_used(kept, report)
          + times_used(made, report)
          + times_used(lone, report)
          + times_used(joint[done..], report)
        == times_used(transfers, report)
    }

    invariant every ruled: Ruled {
      times_ruled(kept, ruled)
          + times_ruled(made, ruled)
          + times_ruled(lone, ruled)
          + times_ruled(joint[done..], ruled)
        == times_ruled(transfers, ruled)
    }

    if can_be_halved(transfer) {
      (a, b) = halves(transfer)
      if new_partners(a, b, lone, reach) is some((first, second)) {
        made.push(pair_of(a, lone[first]))
        made.push(pair_of(b, lone[second]))
        lone.remove(max(first, second))
        lone.remove(min(first, second))
        continue
      }
    }

    kept.push(transfer)
  }

  if made.is_empty() { return transfers }

  // A third report that clashed with the old pair may fit a new one.
  if made.any(one => lone.any(third => can_merge(one, third, :same_time))) {
    return merge(merge(kept + made + lone, :same_quantity), :same_time)
  }

  proof new_pairs_are_different(transfers, kept, made, lone)
  kept + made + lone
}

// The positions in `lone` of the reports that take a transfer's two halves, if it gives them up.
fn new_partners(a: Transfer, b: Transfer, lone: [Transfer], reach: Duration) -> (Size, Size)? {
  claim if result is some((first, second)) {
    first != second
      and first < lone.size
      and may_be_paired(a, lone[first])
      and second < lone.size
      and may_be_paired(b, lone[second])
  }

  if can_merge(a, b, :same_trip) { return none }

  first = try earliest_partner(a, lone, :same_time, reach)
  second = try earliest_partner(b, lone, :same_time, reach)
  var choices = List<(Size, Size)>()
  if not can_merge(a, b, :same_quantity) { choices.push((first, second)) }
  if earliest_partner(a, lone, :same_quantity, reach) is some(equal) {
    choices.push((equal, second))
  }

  if earliest_partner(b, lone, :same_quantity, reach) is some(equal) {
    choices.push((first, equal))
  }

  (i, j) = try choices.min_by(((x, y)) => (min(x, y), max(x, y)))
  if i == j { panic("a report that fits both would have joined them") }
  (i, j)
}

fn earliest_partner(
  half: Transfer,
  lone: [Transfer],
  evidence: Evidence,
  reach: Duration,
) -> Size? {
  claim if result is some(index) {
    index < lone.size and (evidence == :same_trip or may_be_paired(half, lone[index]))
  }

  at = half.reports[0].stamp.at
  first = lone.partition_point(one => one.reports[0].stamp.at < at - reach)
  past = lone.partition_point(one => one.reports[0].stamp.at <= at + reach)
  for index in first..past {
    if can_merge(half, lone[index], evidence) { return index }
  }

  none
}

// The reports that a ruling names stay together.
fn can_be_halved(transfer: Transfer) -> Bool {
  transfer.reports.size == 2
    and not transfer.reports.all(report => is_ruled_in(transfer, report.role))
}

fn is_ruled_in(transfer: Transfer, role: Role) -> Bool {
  claim result == transfer.has_named(role)

  transfer.ruled() is some(ruled) and ruled.named.any(one => one.role == role)
}

// Each report takes its repeats with it, and any ruling that names one of them.
fn halves(transfer: Transfer) -> (Transfer, Transfer) {
  proved require transfer.reports.size == 2 and transfer.is_plausible()
  proved require not (transfer.has_named(transfer.reports[0].role)
    and transfer.has_named(transfer.reports[1].role))
  claim result.0.route == transfer.route
    and result.0.reports == [transfer.reports[0]]
    and result.0.is_plausible()
  claim result.1.route == transfer.route
    and result.1.reports == [transfer.reports[1]]
    and result.1.is_plausible()
  claim every report: Report {
    result.0.times_listed(report) + result.1.times_listed(report) == transfer.times_listed(report)
  }

  claim (result.0.state == transfer.state and result.1.state is :unruled)
    or (result.0.state is :unruled and result.1.state == transfer.state)

  role = transfer.reports[0].role
  (
    Transfer {
      route: transfer.route,
      reports: [transfer.reports[0]],
      repeats: transfer.repeats.filter(one => one.role == role),
      state: if is_ruled_in(transfer, role) { transfer.state } else { :unruled },
    },
    Transfer {
      route: transfer.route,
      reports: [transfer.reports[1]],
      repeats: transfer.repeats.filter(one => one.role != role),
      state: if is_ruled_in(transfer, role) { :unruled } else { transfer.state },
    },
  )
}

fn pair_of(a: Transfer, b: Transfer) -> Transfer {
  proved require a.is_plausible() and b.is_plausible()
  proved require a.reports.size == 1 and b.reports.size == 1 and may_be_paired(a, b)
  claim result.route == a.route and result.reports.size == 2 and result.is_plausible()
  claim every report: Report {
    result.times_listed(report) == a.times_listed(report) + b.times_listed(report)
  }

  claim result.state == if a.state is :unruled { b.state } else { a.state }

  is_first = a.reports[0].stamp < b.reports[0].stamp
  Transfer {
    route: a.route,
    reports: if is_first { a.reports + b.reports } else { b.reports + a.reports },
    repeats: a.repeats + b.repeats,
    state: if a.state is :unruled { b.state } else { a.state },
  }
}
