// What a confirmed trolley moves at each end, and roughly when, with or without its reports.
import ./decisions { Share, Standing }
import ./placing { RoughTime }
import ./records { Stamp }
import ./transfers { Route, Transfer, Window, pairing_window }

// Some or all of a confirmed trolley's load.
pub data Part {
  route: Route,
  quantity: Int,
  left: RoughTime,
  arrived: RoughTime,
  sellable_from: Stamp,
}

// What no report has taken over.
pub fn unreported(standing: Standing) -> Part? {
  if standing.moves == 0 { return none }

  window = standing.decision.window
  Part {
    route: standing.decision.route,
    quantity: standing.moves,
    left: as_confirmed(window),
    arrived: as_confirmed(window),
    sellable_from: ahead_of_records(opened_at(window)),
  }
}

// The load of a reported trolley that took the place of one or more confirmations.
pub fn reported(transfer: Transfer, shares: [Share]) -> List<Part> {
  require shares.size > 0

  (route, left, arrived) = (transfer.route, transfer.left(), transfer.arrived())
  var parts = shares.map(share => Part {
    route,
    quantity: share.quantity,
    left: departure(left, share.window),
    arrived: arrival(arrived, share.window),
    sellable_from: sellable_from(transfer.first_reported(), share.window),
  })

  excess = transfer.quantity() - shares.sum(share => share.quantity)
  if excess > 0 {
    window = shares[shares.size - 1].window
    parts.push(Part {
      route,
      quantity: excess,
      left: excess_time(left, window),
      // With no count in between, it comes in with the rest of its trolley.
      arrived: RoughTime {
        ..excess_time(arrived, window),
        preferred: arrival(arrived, window).preferred,
      },
      sellable_from: max(transfer.first_reported(), start(window)),
    })
  }

  parts
}

fn as_confirmed(window: Window) -> RoughTime {
  RoughTime { ..RoughTime.exactly(end(window)), earliest: start(window) }
}

// The window is when the destination needed the stock, so it never arrives outside that.
fn arrival(logged: Stamp, window: Window) -> RoughTime {
  if is_inside(logged, window) { return RoughTime.exactly(logged) }
  if logged.at >= window.by { return as_confirmed(window) }
  RoughTime { ..as_confirmed(window), likely: start(window) }
}

// The source may not have uploaded its counts when the window was drawn, so `logged` can be right.
// Later is preferred, in case the source was only restocked meanwhile.
fn departure(logged: Stamp, window: Window) -> RoughTime {
  if is_inside(logged, window) { return RoughTime.exactly(logged) }
  latest = max(end(window), logged)
  RoughTime { likely: end(window), earliest: min(start(window), logged), latest, preferred: latest }
}

// Nothing needed the excess by the window's end, so a late report's own time is the likely one.
fn excess_time(logged: Stamp, window: Window) -> RoughTime {
  RoughTime { ..departure(logged, window), likely: max(logged, start(window)) }
}

// Staff may sell first and log afterwards, even inside the window.
fn sellable_from(logged: Stamp, window: Window) -> Stamp {
  opened = opened_at(window)
  ahead_of_records(
    if is_inside(logged, window) { max(opened, logged.at - pairing_window) } else { opened }
  )
}

// ## Windows as stamps

const before_any_record = Moment.from_seconds(-100_000_000_000)

fn opened_at(window: Window) -> Moment { window.after else before_any_record }
fn start(window: Window) -> Stamp { ahead_of_records(opened_at(window) + 1us) }
fn end(window: Window) -> Stamp { ahead_of_records(window.by) }

fn is_inside(logged: Stamp, window: Window) -> Bool { opened_at(window) < logged.at < window.by }

// With no device, this sorts ahead of any sale or count at that time.
fn ahead_of_records(at: Moment) -> Stamp { Stamp { at, device: "", number: 0 } }
