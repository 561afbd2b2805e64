// Works out which of a route's reports are of the same trolley.
part pairing/gathering, pairing/merging, pairing/rematching, proofs/pairing

import ./codes { Code }
import ./records { Quantity, Stamp }
import ./transfers {
  Report, Role, Route, Ruled, Transfer, pairing_window, times_named, times_ruled, times_used,
}

// How many reports may be paired again, in all, to find which of a route's rulings regroup them.
// Without a limit, one handheld's reports could be paired once for each ruling.
const max_paired_again = 40_000

// Pairs one route's reports, and enforces only the rulings that have to be. `reports` are those
// that aren't `ruled`.
//
// A ruling that the pairing agrees with already is only marked on its transfer. The earliest that
// it doesn't agree with is enforced, and they're paired again. So a new ruling on a trolley as it's
// listed is never enforced, and regroups nothing.
pub fn pair_route(route: Route, reports: [Report], ruled: [Ruled] = []) -> List<Transfer> {
  // No report is dropped, or counted toward two transfers.
  claim every report: Report {
    times_used(result, report) == reports.count(one => one == report) + times_named(ruled, report)
  }

  // Each ruling has a transfer of its own.
  claim every given: Ruled {
    times_ruled(result, given) == ruled.count(one => one == given)
  }

  // Unless one is ruled, two transfers that could be one trolley never each move stock.
  claim are_all_different(result)

  // Reports of different trolleys aren't taken for one, and a ruled transfer has its named reports.
  claim every one in result { one.route == route and one.is_plausible() }

  by_turn = ruled.sorted_by(one => (one.ruling.turn, one.ruling.id[..]))
  var enforced = List<Ruled>(), others = List<Ruled>()
  for done, one in by_turn {
    invariant are_split(by_turn[..done], enforced, others)

    if may_be_as_listed(one) { others.push(one) } else { enforced.push(one) }
  }

  var budget = max_paired_again
  while others.size > 0 and budget >= 0 {
    invariant are_split(ruled, enforced, others)

    free = reports + named_by(others)
    var paired = pair_enforcing(route, free, enforced)
    at_odds = mark_rulings(edit paired, others) else return paired
    enforced.push(others.remove(at_odds))
    budget -= free.size
  }

  pair_enforcing(route, reports, enforced + others)
}

fn named_by(ruled: [Ruled]) -> List<Report> {
  claim every report: Report {
    result.count(one => one == report) == times_named(ruled, report)
  }

  ruled.flat_map(one => one.named)
}

// Whether it could be just a transfer that the manager saw listed.
fn may_be_as_listed(ruled: Ruled) -> Bool {
  ruled.ruling.times is none
    and pair_enforcing(ruled.ruling.route, ruled.named, []).any(one => agrees_with(ruled, one))
}

fn agrees_with(ruled: Ruled, transfer: Transfer) -> Bool {
  transfer.state is :unruled
    and (ruled.ruling.quantity is none or ruled.ruling.quantity == transfer.quantity())
    and ruled.named.all(one => transfer.reports.has(one) or transfer.repeats.has(one))
}

// Marks each ruling on the transfer that agrees with it, and stops at the first that has none.
// Returns that one's position.
fn mark_rulings(edit paired: List<Transfer>, ruled: [Ruled]) -> Size? {
  proved require every one in paired { one.is_plausible() }
  claim are_only_marked(paired, old paired)
  claim every report: Report { times_used(paired, report) == times_used(old paired, report) }
  claim result is not none or every given: Ruled {
    times_ruled(paired, given) == times_ruled(old paired, given) + ruled.count(one => one == given)
  }

  var holders = Map<Stamp, Size>()
  for index, transfer in paired {
    for report in transfer.all_reports() { holders[report.stamp] = index }
  }

  for position, one in ruled {
    invariant are_only_marked(paired, old paired)

    index = holders[one.named[0].stamp]
    if not agrees_with(one, paired[index]) { return position }
    paired[index].state = :as_listed(Frozen.of(copy one))
  }

  none
}

// Pairs the reports once, with every one of these rulings enforced. So no transfer is `as_listed`
// during its steps. The strongest evidence goes first, so that a weak match can't take a report
// from a strong one.
fn pair_enforcing(route: Route, reports: [Report], ruled: [Ruled]) -> List<Transfer> {
  claim every report: Report {
    times_used(result, report) == reports.count(one => one == report) + times_named(ruled, report)
  }

  claim every given: Ruled {
    times_ruled(result, given) == ruled.count(one => one == given)
  }

  claim are_all_different(result)
  claim every one in result { one.route == route and one.is_plausible() }

  by_trip = merge_fully(gather(route, reports, ruled), :same_trip)
  by_quantity = merge_fully(by_trip, :same_quantity)
  rematch(merge_fully(by_quantity, :same_time))
}

// ## Terms for the claims

spec fn are_unruled(a: Transfer, b: Transfer) -> Bool {
  a.state is :unruled and b.state is :unruled
}

spec fn could_be_joined(a: Transfer, b: Transfer) -> Bool {
  are_unruled(a, b)
    and (every x in a.reports {
      every y in b.reports { transfers.do_not_clash(x, y) }
    })
    and any x in a.reports {
      any y in b.reports { transfers.are_close(x, y) }
    }
}

spec fn are_all_different(transfers: [Transfer]) -> Bool {
  every j in 0..transfers.size {
    every i in 0..j { not could_be_joined(transfers[i], transfers[j]) }
  }
}

// Of all the festival's transfers, those on this route are a pairing of its reports.
pub spec fn are_paired(paired: [Transfer], route: Route, reports: [Report]) -> Bool {
  opaque
  on_route = paired.filter(one => one.route == route)
  are_all_different(on_route)
    and (every one in on_route { one.is_plausible() })
    and every report: Report {
      times_used(on_route, report) == reports.count(one => one == report)
    }
}

pub proof fn are_paired_in_any_order(
  a: [Transfer],
  b: [Transfer],
  route: Route,
  reports: [Report],
) {
  require is_permutation(a, b), are_paired(a, route, reports)
  claim are_paired(b, route, reports)

  permutation_filter(a, b, one => one.route == route)
  prove every x in a {
    every y in a { could_be_joined(x, y) == could_be_joined(y, x) }
  }
}

pub proof fn a_report_has_a_transfer(paired: [Transfer], route: Route, reports: [Report]) {
  require are_paired(paired, route, reports), reports.size > 0
  claim any transfer in paired { transfer.route == route }

  prove times_used(paired.filter(one => one.route == route), reports[0]) > 0
}
