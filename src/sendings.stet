// A place may sell from a trolley before its source has booked it out. This follows that stock, so
// that it isn't suggested to cover its own sending.
import ./ledger { Shelf }
import ./transfers { Route }

// Some or all of a trolley's load, whether it was reported or confirmed.
pub data Sending { route: Route, quantity: Int, sellable_from: Moment, left: Moment }

// The lanes out of each shelf.
pub type Sendings { lanes: Map<Shelf, List<Lane>> }

// How much its destination has been free to sell, and how much of that hasn't left yet.
data Lane { to: Shelf, sellable: List<Total>, unsent: List<Total> }

// A running total just after `at`. It has been above 0 ever `since`.
data Total { at: Moment, quantity: Int, since: Moment }

pub fn Sendings.of(sent: [Sending]) -> Sendings {
  var lanes = Map<Shelf, List<Lane>>()
  for route, own in sent.group_by(one => one.route) {
    early = own.filter(one => one.sellable_from < one.left)
    lanes.get_or_insert(route.source(), []).push(Lane {
      to: route.destination(),
      sellable: running_totals(own.map(one => (one.sellable_from, one.quantity))),
      unsent: running_totals(
        early.map(one => (one.left, -one.quantity))
          + early.map(one => (one.sellable_from, one.quantity))
      ),
    })
  }

  Sendings { lanes }
}

fn running_totals(changes: [(Moment, Int)]) -> List<Total> {
  var totals = List<Total>()
  for (at, change) in changes.sorted() {
    if totals.last() is some(last) and last.quantity > 0 {
      totals.push(Total { at, quantity: last.quantity + change, since: last.since })
    } else {
      totals.push(Total { at, quantity: change, since: at })
    }
  }

  totals
}

fn total_before(at: Moment, totals: [Total]) -> Total {
  totals.get(totals.partition_point(one => one.at < at) - 1)
    else Total { at, quantity: 0, since: at }
}

// The most that other shelves could send to `sender` just before `at`, without giving it back stock
// that it hasn't booked out yet. Only the shelves that have some of that stock are listed. `holds`
// gives all that a shelf could sell then.
//
// Say that the tent has logged 24 from the store, which hasn't logged them yet. If the tent holds
// 34, it could send the store 10. If it holds 4, it has passed 20 on or sold them, so they're
// followed along each trolley that it has sent since, and taken off what those shelves could send.
pub fn Sendings.returnable_to(
  self,
  sender: Shelf,
  at: Moment,
  holds: fn(Shelf) -> Int,
) -> Map<Shelf, Int> {
  // `reached` has the shelves that are still to be visited, each with the sender's stock that it
  // got.
  var limits = Map<Shelf, Int>(), reached = List<(Shelf, Total)>()
  own = @lanes.get(sender) else return limits
  for lane in own {
    stock = total_before(at, lane.unsent)
    if stock.quantity > 0 { reached.push((lane.to, stock)) }
  }

  while reached.pop() is some((shelf, stock)) {
    is_new = not limits.has(shelf)
    edit limit = limits.get_or_insert(shelf, holds(shelf))
    limit -= stock.quantity
    if not is_new { continue }

    // What it has passed on without booking it out is still among what it holds.
    onward = @lanes.get(shelf) else continue
    limit -= onward.sum(lane => total_before(at, lane.unsent).quantity)

    // A place passes on its other stock first, so the sender's only went on if that fell short.
    for lane in onward {
      sent =
        total_before(at, lane.sellable).quantity - total_before(stock.since, lane.sellable).quantity
      quantity = min(min(-limit, stock.quantity), sent)
      if quantity > 0 and lane.to != sender { reached.push((lane.to, Total { ..stock, quantity })) }
    }
  }

  limits
}
