// What the manager has said about suggested transfers.
import ./records { Quantity }
import ./transfers { Route, Transfer, Window, pairing_window }

pub data Decision {
  id: Text,  // The suggestion's.
  route: Route,
  window: Window,
  confirmed: Quantity?,  // It's none if the suggestion was dismissed.
  // These reports were in the books already, so the manager didn't mean their trolleys.
  known_reports: List<Text>,
}

// `moves` is how much of what was confirmed no late report has taken over.
pub data Standing { decision: Decision, moves: Int }

// The part of a reported trolley that took the place of a confirmation with this window.
// `confirmation` is its position among the standings.
pub data Share { confirmation: Size, window: Window, quantity: Int }

pub fn Decision.dismisses(self, route: Route, window: Window) -> Bool {
  @confirmed is none
    and @window.by <= window.until
    and window.by <= @window.until
    and @route == route
}

fn fits(transfer: Transfer, route: Route, window: Window) -> Bool {
  if transfer.route != route { return false }
  is_early = window.after is some(after) and transfer.last_reported().at < after - pairing_window
  not is_early and transfer.first_reported().at <= window.until + pairing_window
}

fn report_names(transfer: Transfer) -> List<Text> {
  transfer.reports.map(report => "{report.stamp.device}/{report.stamp.number}")
}

pub fn known_reports(reported: [Transfer], route: Route, window: Window) -> List<Text> {
  reported.filter(one => fits(one, route, window)).flat_map(one => report_names(one))
}

// A confirmed trolley's own report may still turn up, and then takes the confirmation's place.
// `reported` is in order of time, and the windows that end first take the earliest of them.
// Also returns the shares of each of `reported`.
pub fn standings(decided: [Decision], reported: [Transfer]) -> (List<Standing>, List<List<Share>>) {
  var shares = List.filled(reported.size, List<Share>())
  var unclaimed = reported.map(transfer => Int(transfer.quantity())), found = List<Standing>()
  for confirmation, decision in decided.sorted_by(one => one.window.until) {
    var moves: Int = decision.confirmed else 0
    known = Set.of(decision.known_reports)
    for index, transfer in reported {
      if moves == 0 { break }
      if not fits(transfer, decision.route, decision.window) { continue }
      if report_names(transfer).any(name => known.has(name)) { continue }

      taken_over = min(moves, unclaimed[index])
      moves -= taken_over
      unclaimed[index] -= taken_over
      if taken_over > 0 {
        shares[index].push(Share { confirmation, window: decision.window, quantity: taken_over })
      }
    }

    found.push(Standing { decision, moves })
  }

  (found, shares)
}
