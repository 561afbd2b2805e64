// What a confirmed trolley moves at each end, and roughly when, with or without its reports.
import ./covers
import ./ledger { Shelf }
import ./placing { Confirmation, Move, RoughTime }
import ./records { Stamp, ahead_of_records }
import ./sharing { Share, Standing }
import ./transfers { Route, Transfer, pairing_window }
import ./windows { Window, just_after }

// Some or all of a confirmed trolley's load.
pub data Part {
  route: Route,
  quantity: Int,
  left: RoughTime,
  arrived: RoughTime,
  sellable_from: Stamp,
} where quantity > 0 and route.from != route.to

// `shelf` is one of its ends.
pub fn Part.move_at(self, shelf: Shelf) -> Move {
  claim @moves_as(result, shelf)

  if shelf == @route.source() {
    Move { amount: -@quantity, time: @left }
  } else {
    Move { amount: @quantity, time: @arrived }
  }
}

// It can't be sold before `first_sale`. It stays on the same side of each count, but between two it
// arrives no sooner than that.
fn Part.held_until(take self, first_sale: Moment?) -> Part {
  if first_sale is some(at) {
    @sellable_from = max(@sellable_from, ahead_of_records(at))
    @arrived.preferred = max(@arrived.preferred, ahead_of_records(at))
  }

  self
}

// What no report has taken over. `confirmation` is the standing's position.
pub fn unreported(standing: Standing, confirmation: Size) -> Part? {
  claim if result is some(part) { part.is_timed_by(standing.decision.window, confirmation) }

  if standing.moves == 0 { return none }

  window = standing.decision.window
  Part {
    route: standing.decision.route,
    quantity: standing.moves,
    left: as_confirmed(window, confirmation),
    arrived: as_confirmed(window, confirmation),
    sellable_from: ahead_of_records(opened_at(window)),
  }.held_until(covers.first_sale(standing.decision.cover, window, arrived: none))
}

// The load of a reported trolley that took the place of one or more confirmations.
pub fn reported(transfer: Transfer, shares: [Share]) -> List<Part> {
  require shares.size > 0
  proved require every share in shares { share.quantity > 0 }
  proved require sharing.shared(shares) <= transfer.load()
  claim every part in result { part.route == transfer.route and part.quantity > 0 }
  claim result.sum(part => part.quantity) == transfer.load()
  claim every part in result {
    any share in shares { part.is_timed_by(share.window, share.confirmation) }
  }

  (route, left, arrived) = (transfer.route, transfer.left(), transfer.arrived())
  var parts = shares.map(
    share => Part {
      route,
      quantity: share.quantity,
      left: departure(left, share),
      arrived: arrival(arrived, share),
      sellable_from: sellable_from(transfer.first_reported(), share.window),
    }.held_until(covers.first_sale(share.cover, share.window, arrived.at))
  )

  excess = transfer.quantity() - shares.sum(share => share.quantity)
  if excess > 0 {
    share = shares[shares.size - 1]
    parts.push(Part {
      route,
      quantity: excess,
      left: excess_time(left, shares),
      // With no count in between, it comes in with the rest of its trolley.
      arrived: RoughTime {
        ..excess_time(arrived, shares),
        preferred: arrival(arrived, share).preferred,
      },
      sellable_from: max(transfer.first_reported(), start(share.window)),
    })
  }

  parts
}

fn as_confirmed(window: Window, confirmation: Size) -> RoughTime {
  RoughTime {
    ..RoughTime.exactly(end(window)),
    earliest: start(window),
    confirmation: numbered(window, confirmation),
  }
}

fn numbered(window: Window, number: Size) -> Confirmation {
  Confirmation { number, start: start(window), end: end(window) }
}

// The window is when the destination needed the stock, so it never arrives outside that.
fn arrival(logged: Stamp, share: Share) -> RoughTime {
  if share.window.has_report_at(logged.at) { return RoughTime.exactly(logged) }
  time = as_confirmed(share.window, share.confirmation)
  if logged.at >= share.window.by { return time }
  RoughTime { ..time, likely: start(share.window) }
}

// The source may not have uploaded its counts when the window was drawn, so `logged` can be right.
// Later is preferred, in case the source was only restocked meanwhile.
fn departure(logged: Stamp, share: Share) -> RoughTime {
  if share.window.has_report_at(logged.at) { return RoughTime.exactly(logged) }
  time = as_confirmed(share.window, share.confirmation)
  latest = max(time.latest, logged)
  RoughTime { ..time, earliest: min(time.earliest, logged), latest, preferred: latest }
}

// Nothing needed the excess by the window's end, so a late report's own time is the likely one.
fn excess_time(logged: Stamp, shares: [Share]) -> RoughTime {
  last = shares[shares.size - 1]
  if last.window.has_report_at(logged.at) { return RoughTime.exactly(logged) }
  RoughTime {
    ..departure(logged, last),
    likely: max(logged, start(last.window)),
    confirmation: none,
    excess_of: shares.map(share => numbered(share.window, share.confirmation)),
  }
}

// Staff may sell first and log afterwards, even inside the window.
fn sellable_from(logged: Stamp, window: Window) -> Stamp {
  opened = opened_at(window)
  ahead_of_records(
    if window.has_report_at(logged.at) { max(opened, logged.at - pairing_window) } else { opened }
  )
}

// ## Windows as stamps

// Postgres stores no time before 4714 BC.
const before_any_record = Moment.from_seconds(-300_000_000_000)

fn opened_at(window: Window) -> Moment { window.after else before_any_record }

// The first and the last time at which its stock can be booked.
fn start(window: Window) -> Stamp {
  ahead_of_records(min(just_after(opened_at(window)), window.by))
}

fn end(window: Window) -> Stamp { ahead_of_records(window.by) }

// ## Terms for the claims

spec fn is_timed_by(time: RoughTime, window: Window, number: Int) -> Bool {
  own = time.confirmation else return true
  own.number == number
    and own.start == start(window)
    and own.end == end(window)
    and (time.likely == own.start or time.likely == own.end)
}

spec fn Part.is_timed_by(self, window: Window, number: Int) -> Bool {
  is_timed_by(@left, window, number) and is_timed_by(@arrived, window, number)
}

pub spec fn Part.is_of_one(self, standings: [Standing]) -> Bool {
  any number, one in standings {
    @route == one.decision.route and @is_timed_by(one.decision.window, number)
  }
}

spec fn Part.moves_as(self, move: Move, shelf: Shelf) -> Bool {
  if shelf.place == @route.from and shelf.product == @route.product {
    move.amount == -@quantity and move.time == @left
  } else {
    move.amount == @quantity and move.time == @arrived
  }
}

pub spec fn are_moves_of(moves: [Move], parts: [Part], shelf: Shelf) -> Bool {
  moves.size == parts.size and every i, part in parts { part.moves_as(moves[i], shelf) }
}

pub proof fn moves_are_consistent(
  parts: [Part],
  moves: [Move],
  shelf: Shelf,
  standings: [Standing],
) {
  require are_moves_of(moves, parts, shelf), every part in parts { part.is_of_one(standings) }
  claim placing.are_consistent(moves)
}
