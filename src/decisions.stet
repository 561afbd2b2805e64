// What the manager has said about suggested transfers.
import ./records { Quantity }
import ./transfers { Route, Transfer, Window, pairing_window }

pub data Decision {
  id: Text,  // The suggestion's.
  route: Route,
  window: Window,
  confirmed: Quantity?,  // It's none if the suggestion was dismissed.
  // These reports were in the books already, so the manager didn't mean their trolleys.
  known_reports: List<Text>,
} where route.from != route.to

// `moves` is how much of what was confirmed no late report has taken over.
pub data Standing { decision: Decision, moves: Size }

// The part of a reported trolley that took the place of a confirmation with this window.
// `confirmation` is its position among the standings.
pub data Share { confirmation: Size, window: Window, quantity: Int }

pub fn Decision.dismisses(self, route: Route, window: Window) -> Bool {
  @confirmed is none
    and @window.by <= window.until
    and window.by <= @window.until
    and @route == route
}

fn fits(transfer: Transfer, route: Route, window: Window) -> Bool {
  if transfer.route != route { return false }
  is_early = window.after is some(after) and transfer.last_reported().at < after - pairing_window
  not is_early and transfer.first_reported().at <= window.until + pairing_window
}

pub fn report_names(transfer: Transfer) -> List<Text> {
  transfer.reports.map(report => "{report.stamp.device}/{report.stamp.number}")
}

pub fn known_reports(reported: [Transfer], route: Route, window: Window) -> List<Text> {
  reported.filter(one => fits(one, route, window)).flat_map(one => report_names(one))
}

// A confirmed trolley's own report may still turn up, and then takes the confirmation's place.
// `reported` is in order of time, and the windows that end first take the earliest of them.
// Also returns the shares of each of `reported`.
pub fn standings(decided: [Decision], reported: [Transfer]) -> (List<Standing>, List<List<Share>>) {
  claim is_permutation(result.0.map(one => one.decision), decided)
  claim are_shared_out(result.0, reported, result.1)

  var shares = List.filled(reported.size, List<Share>())
  var unclaimed = reported.map(transfer => Int(transfer.quantity())), found = List<Standing>()
  by_end = decided.sorted_by(one => one.window.until)
  for confirmation, decision in by_end {
    invariant found.size == confirmation
      and identical(found.map(one => one.decision), by_end[..confirmation])
    invariant shares.size == reported.size and unclaimed.size == reported.size
    invariant every i in 0..reported.size {
      0 <= unclaimed[i] and unclaimed[i] == reported[i].load() - shared(shares[i])
    }

    invariant every i in 0..reported.size {
      every share in shares[i] {
        share.confirmation < confirmation and share.is_of(by_end[share.confirmation], reported[i])
      }
    }

    invariant every n in 0..found.size {
      found[n].moves >= 0
        and found[n].moves + taken_from(n, shares) == (found[n].decision.confirmed else 0)
    }

    invariant every n in confirmation..by_end.size { taken_from(n, shares) == 0 }
    invariant every one in found {
      every i in 0..reported.size {
        if one.moves > 0 and is_late_report(reported[i], one.decision) { unclaimed[i] == 0 }
      }
    }

    var moves: Int = decision.confirmed else 0
    known = Set.of(decision.known_reports)
    for index, transfer in reported {
      invariant shares.size == reported.size and unclaimed.size == reported.size
      invariant every i in 0..reported.size {
        0 <= unclaimed[i] and unclaimed[i] == reported[i].load() - shared(shares[i])
      }

      invariant every i in 0..reported.size {
        every share in shares[i] {
          share.confirmation <= confirmation
            and share.is_of(by_end[share.confirmation], reported[i])
        }
      }

      invariant every n in 0..found.size {
        found[n].moves + taken_from(n, shares) == (found[n].decision.confirmed else 0)
      }

      invariant moves >= 0
        and moves + taken_from(confirmation, shares) == (decision.confirmed else 0)
      invariant every n in confirmation + 1..by_end.size { taken_from(n, shares) == 0 }
      invariant every one in found {
        every i in 0..reported.size {
          if one.moves > 0 and is_late_report(reported[i], one.decision) { unclaimed[i] == 0 }
        }
      }

      invariant every i in 0..index {
        if moves > 0 and is_late_report(reported[i], decision) { unclaimed[i] == 0 }
      }

      if moves == 0 { break }
      if not may_replace(transfer, decision, known) { continue }

      taken_over = min(moves, unclaimed[index])
      moves -= taken_over
      unclaimed[index] -= taken_over
      if taken_over > 0 {
        shares[index].push(Share { confirmation, window: decision.window, quantity: taken_over })
      }
    }

    found.push(Standing { decision, moves })
  }

  (found, shares)
}

fn may_replace(transfer: Transfer, decision: Decision, known: Set<Text>) -> Bool {
  proved require every name: Text { known.has(name) == decision.known_reports.has(name) }
  claim result == is_late_report(transfer, decision)

  fits(transfer, decision.route, decision.window)
    and not report_names(transfer).any(name => known.has(name))
}

// ## Terms for the claims

// It has the decision's route, is within half an hour of its window, and the manager didn't know of
// it.
spec fn is_late_report(transfer: Transfer, decision: Decision) -> Bool {
  opaque
  transfer.route == decision.route
    and (any report in transfer.reports { report.stamp.at <= decision.window.until + 30m })
    and (if decision.window.after is some(after) {
      any report in transfer.reports { report.stamp.at >= after - 30m }
    })
    and every report in transfer.reports {
      not decision.known_reports.has("{report.stamp.device}/{report.stamp.number}")
    }
}

pub spec fn shared(shares: [Share]) -> Int { shares.sum(share => share.quantity) }

spec fn taken_from(confirmation: Int, shares: [List<Share>]) -> Int {
  shares.sum(own => own.sum(share => if share.confirmation == confirmation {
    share.quantity
  } else {
    0
  }))
}

spec fn Share.is_of(self, decision: Decision, transfer: Transfer) -> Bool {
  @quantity > 0 and @window == decision.window and is_late_report(transfer, decision)
}

// What was confirmed is split between what it still moves and its late reports' shares. No report
// has more shares than it holds, and nothing is left to move while a late report has room for it.
pub spec fn are_shared_out(found: [Standing], reported: [Transfer], shares: [List<Share>]) -> Bool {
  shares.size == reported.size
    and (every i in 0..reported.size {
      shared(shares[i]) <= reported[i].load() and every share in shares[i] {
        share.confirmation < found.size
          and share.is_of(found[share.confirmation].decision, reported[i])
      }
    })
    and every n, one in found {
      one.moves >= 0
        and one.moves + taken_from(n, shares) == (one.decision.confirmed else 0)
        and every i in 0..reported.size {
          if one.moves > 0 and is_late_report(reported[i], one.decision) {
            shared(shares[i]) == reported[i].load()
          }
        }
    }
}
