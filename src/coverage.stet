// Says which devices a shelf's stock depends on, and how far their records reach.
import ./festival { Festival, Tracked }
import ./ledger { Shelf }
import ./records { Device }
import ./transfers { Route }

// The places that handle each product, and the pairs of places that have traded.
pub type Links { shelves: Set<Shelf>, partners: Set<(Text, Text)> }

pub fn Links.of(assembled: Festival) -> Links {
  var links = Links { shelves: Set.of(assembled.ledgers.map(one => one.shelf)), partners: Set() }
  for transfer in assembled.transfers { links.add_trade(transfer.route) }
  for standing in assembled.standings {
    if standing.decision.confirmed is not none { links.add_trade(standing.decision.route) }
  }

  links
}

fn Links.add_trade(edit self, route: Route) {
  @partners.add((route.from, route.to))
  @partners.add((route.to, route.from))
}

// Whether the device could be holding a record about this shelf. A runner may go anywhere.
pub fn Links.involves(self, shelf: Shelf, device: Device) -> Bool {
  claim if device.place is none or device.place == shelf.place { result }

  place = device.place else return true
  place == shelf.place
    or @shelves.has(Shelf { place, product: shelf.product })
    or @partners.has((place, shelf.place))
}

// Nothing more is expected from a retired device, unless it left a gap or a conflict.
fn is_finished(tracked: Tracked) -> Bool {
  tracked.device.is_retired and tracked.progress.is_unbroken()
}

// The time up to which these devices have all uploaded everything, if there is one.
pub fn complete_to(devices: [Tracked]) -> Moment? {
  // It's never ahead of a device that's in service or has a gap.
  claim every one in devices {
    if result is some(shown) and (not one.device.is_retired or not one.progress.gaps.is_empty()) {
      one.progress.complete_to is some(reached) and shown <= reached
    }
  }

  awaited = devices.filter(tracked => not is_finished(tracked))
  if awaited.is_empty() {
    return devices.filter_map(tracked => tracked.progress.complete_to).max()
  }

  if awaited.any(tracked => tracked.progress.complete_to is none) { return none }
  awaited.filter_map(tracked => tracked.progress.complete_to).min()
}
