// Shares the reported trolleys out among the confirmations whose place they take.
import ./covers { Cover }
import ./decisions { Decision }
import ./leftovers
import ./records { Quantity }
import ./transfers { Transfer }
import ./windows { Window }

// `moves` is how much of what was confirmed no late report has taken over.
pub data Standing { decision: Decision, moves: Size }

// The part of a reported trolley that took the place of a confirmation with this window.
// `confirmation` is its position among the standings.
pub data Share { confirmation: Size, window: Window, cover: Cover?, quantity: Int }

// A confirmed trolley's own report may still turn up, and then takes the confirmation's place.
// `reported` is in order of time, and the windows that end first take the earliest of them.
// Also returns the shares of each of `reported`.
pub fn standings(decided: [Decision], reported: [Transfer]) -> (List<Standing>, List<List<Share>>) {
  claim is_permutation(result.0.map(one => one.decision), decided)
  claim are_shared_out(result.0, reported, result.1)

  var shares = List.filled(reported.size, List<Share>())
  var unclaimed = reported.map(transfer => Int(transfer.quantity())), found = List<Standing>()
  by_end = decided.sorted_by(one => one.window.until)
  for confirmation, decision in by_end {
    invariant found.size == confirmation
      and identical(found.map(one => one.decision), by_end[..confirmation])
    invariant shares.size == reported.size and unclaimed.size == reported.size
    invariant every i in 0..reported.size {
      0 <= unclaimed[i] and unclaimed[i] == reported[i].load() - shared(shares[i])
    }

    invariant every i in 0..reported.size {
      every share in shares[i] {
        share.confirmation < confirmation and share.is_of(by_end[share.confirmation], i, reported)
      }
    }

    invariant every n in 0..found.size {
      found[n].moves >= 0
        and found[n].moves + taken_from(n, shares) == (found[n].decision.confirmed else 0)
    }

    invariant every n in confirmation..by_end.size { taken_from(n, shares) == 0 }
    invariant every one in found {
      every i in 0..reported.size {
        if one.moves > 0 and decisions.is_late_report(reported[i], one.decision) {
          unclaimed[i] == 0
        }
      }
    }

    var moves: Int = decision.confirmed else 0
    left_over = leftovers.find(decision, reported)
    for index, transfer in reported {
      invariant shares.size == reported.size and unclaimed.size == reported.size
      invariant every i in 0..reported.size {
        0 <= unclaimed[i] and unclaimed[i] == reported[i].load() - shared(shares[i])
      }

      invariant every i in 0..reported.size {
        every share in shares[i] {
          share.confirmation <= confirmation
            and share.is_of(by_end[share.confirmation], i, reported)
        }
      }

      invariant every n in 0..found.size {
        found[n].moves + taken_from(n, shares) == (found[n].decision.confirmed else 0)
      }

      invariant moves >= 0
        and moves + taken_from(confirmation, shares) == (decision.confirmed else 0)
      invariant every n in confirmation + 1..by_end.size { taken_from(n, shares) == 0 }
      invariant every one in found {
        every i in 0..reported.size {
          if one.moves > 0 and decisions.is_late_report(reported[i], one.decision) {
            unclaimed[i] == 0
          }
        }
      }

      invariant every i in 0..index {
        if moves > 0 and decisions.is_late_report(reported[i], decision) { unclaimed[i] == 0 }
      }

      if moves == 0 { break }

      room = unseen(transfer, decision, left_over.get(index))
      taken_over = min(moves, min(unclaimed[index], room))
      moves -= taken_over
      unclaimed[index] -= taken_over
      if taken_over > 0 {
        shares[index].push(Share {
          confirmation,
          window: decision.window,
          cover: decision.cover,
          quantity: taken_over,
        })
      }
    }

    found.push(Standing { decision, moves })
  }

  (found, shares)
}

// How much of the transfer could be what was confirmed. If it has a seen report, that's
// only what's `left_over` of it.
fn unseen(transfer: Transfer, decision: Decision, left_over: Quantity?) -> Size {
  claim result
    == if decisions.is_late_report(transfer, decision) {
      transfer.load()
    } else if decisions.is_near(transfer, decision) {
      left_over else 0
    } else {
      0
    }

  if not decisions.fits(transfer, decision.route, decision.window) { return 0 }
  if transfer.has_report(report => decision.seen.name_for(report) is not none) {
    left_over else 0
  } else {
    transfer.quantity()
  }
}

// ## Terms for the claims

pub spec fn shared(shares: [Share]) -> Int { shares.sum(share => share.quantity) }

spec fn taken_from(confirmation: Int, shares: [List<Share>]) -> Int {
  shares.sum(own => own.sum(share => if share.confirmation == confirmation {
    share.quantity
  } else {
    0
  }))
}

spec fn Share.is_of(self, decision: Decision, index: Int, reported: [Transfer]) -> Bool {
  transfer = reported.get(index) else return false
  @quantity > 0
    and @window == decision.window
    and decisions.is_near(transfer, decision)
    and (decisions.is_late_report(transfer, decision)
      or leftovers.may_be_left_over(index, decision, reported))
    and not leftovers.is_seen_trolley(index, decision, reported)
}

// What was confirmed is split between what it still moves and its late reports' shares. No report
// has more shares than it holds, and nothing is left to move while a late report has room for it.
pub spec fn are_shared_out(found: [Standing], reported: [Transfer], shares: [List<Share>]) -> Bool {
  shares.size == reported.size
    and (every i in 0..reported.size {
      shared(shares[i]) <= reported[i].load() and every share in shares[i] {
        share.confirmation < found.size
          and share.is_of(found[share.confirmation].decision, i, reported)
      }
    })
    and every n, one in found {
      one.moves >= 0
        and one.moves + taken_from(n, shares) == (one.decision.confirmed else 0)
        and every i in 0..reported.size {
          if one.moves > 0 and decisions.is_late_report(reported[i], one.decision) {
            shared(shares[i]) == reported[i].load()
          }
        }
    }
}
