// Says which devices a shelf's stock depends on, and how far their records reach.
import ./codes { Code }
import ./festival { Festival, Logged, Tracked }
import ./ledger { Shelf }
import ./records { Device, Record }
import ./sharing { Standing }
import ./timeline
import ./transfers { Route, Transfer }

// The places that handle each product, and the pairs of places that have traded.
pub type Links { shelves: Set<Shelf>, partners: Set<(Text, Text)> }

pub fn Links.of(assembled: Festival) -> Links {
  claim result.follow(assembled)

  var links = Links { shelves: Set.of(assembled.ledgers.map(one => one.shelf)), partners: Set() }
  for done, transfer in assembled.transfers {
    invariant every a: Code {
      every b: Code {
        links.partners.has((a, b)) == have_traded(a, b, assembled.transfers[..done], [])
      }
    }

    links.add_trade(transfer.route)
  }

  for done, standing in assembled.standings {
    invariant every a: Code {
      every b: Code {
        links.partners.has((a, b))
          == have_traded(a, b, assembled.transfers, assembled.standings[..done])
      }
    }

    if standing.decision.confirmed is not none { links.add_trade(standing.decision.route) }
  }

  links
}

fn Links.add_trade(edit self, route: Route) {
  @partners.add((route.from, route.to))
  @partners.add((route.to, route.from))
}

// Whether the device could be holding a record about this shelf. A runner may go anywhere.
pub fn Links.involves(self, shelf: Shelf, device: Device) -> Bool {
  claim if device.place is none or device.place == shelf.place { result }

  place = device.place else return true
  place == shelf.place
    or @shelves.has(Shelf { place, product: shelf.product })
    or @partners.has((place, shelf.place))
}

// Nothing more is expected from a retired device, unless it left a gap or a conflict.
fn is_finished(tracked: Tracked) -> Bool {
  tracked.device.is_retired and tracked.progress.is_unbroken()
}

// The time up to which these devices have all uploaded everything, if there is one.
pub fn complete_to(devices: [Tracked]) -> Moment? {
  // It's never ahead of a device that's in service, or has a gap or a conflict.
  claim every one in devices {
    if result is some(shown)
        and (not one.device.is_retired
          or not one.progress.gaps.is_empty()
          or not one.progress.conflicts.is_empty()) {
      one.progress.complete_to is some(reached) and shown <= reached
    }
  }

  claim result is none or any one in devices { one.progress.complete_to == result }

  awaited = devices.filter(tracked => not is_finished(tracked))
  if awaited.is_empty() {
    return devices.filter_map(tracked => tracked.progress.complete_to).max()
  }

  if awaited.any(tracked => tracked.progress.complete_to is none) { return none }
  awaited.filter_map(tracked => tracked.progress.complete_to).min()
}

// ## Terms for the claims

// It's a runner's or the place's own, or its place handles the product or has traded with this one.
pub spec fn is_involved(device: Device, shelf: Shelf, assembled: Festival) -> Bool {
  opaque
  place = device.place else return true
  place == shelf.place
    or assembled.has_shelf(place, shelf.product)
    or have_traded(place, shelf.place, assembled.transfers, assembled.standings)
}

spec fn have_traded(a: Code, b: Code, reported: [Transfer], standings: [Standing]) -> Bool {
  (any transfer in reported { is_between(transfer.route, a, b) }) or any one in standings {
    one.decision.confirmed is not none and is_between(one.decision.route, a, b)
  }
}

spec fn is_between(route: Route, a: Code, b: Code) -> Bool {
  (route.from == a and route.to == b) or (route.from == b and route.to == a)
}

pub spec fn Links.follow(self, assembled: Festival) -> Bool {
  every shelf: Shelf {
    every device: Device {
      @involves(shelf, device) == is_involved(device, shelf, assembled)
    }
  }
}

// One of the devices has uploaded everything up to `at`. So has each of the others, unless it was
// retired with no gap or conflict.
pub spec fn are_complete_to(
  at: Moment,
  devices: [Device],
  uploaded: [Record],
  is_chosen: fn(Device) -> Bool,
) -> Bool {
  (any device in devices {
    is_chosen(device) and timeline.is_complete_to(at, festival.sent_by(device, uploaded))
  })
    and every device in devices {
      sent = festival.sent_by(device, uploaded)
      if is_chosen(device) {
        timeline.is_complete_to(at, sent) or (device.is_retired and timeline.is_whole(sent))
      }
    }
}

// The same, going by each device's progress.
pub spec fn have_reached(at: Moment, tracked: [Tracked], is_chosen: fn(Device) -> Bool) -> Bool {
  (any one in tracked { is_chosen(one.device) and one.progress.complete_to == at })
    and every one in tracked {
      if is_chosen(one.device)
          and (not one.device.is_retired
            or not one.progress.gaps.is_empty()
            or not one.progress.conflicts.is_empty()) {
        one.progress.complete_to is some(reached) and at <= reached
      }
    }
}

// The record shows that `place` handles the shelf's product, or has traded with the shelf's place.
spec fn connects(logged: Logged, place: Code, shelf: Shelf) -> Bool {
  match logged.entry() {
    :delivery(goods) | :sale(goods) => logged.place == place and goods.product == shelf.product
    :count(count) => logged.place == place and count.product == shelf.product
    :transfer(load) => (load.from == place
        and (load.to == shelf.place or load.product == shelf.product))
      or (load.to == place and (load.from == shelf.place or load.product == shelf.product))
    :check_in | :void(_) => false
  }
}

// Any one such record is enough to involve that place's devices. `Festival.of` claims what this
// requires.
pub proof fn one_record_involves_a_place(
  assembled: Festival,
  logged: [Logged],
  one: Logged,
  device: Device,
  shelf: Shelf,
) {
  require assembled.pairs_everything(logged), assembled.books_everything(logged), logged.has(one)
  claim if device.place is some(place) and connects(one, place, shelf) {
    is_involved(device, shelf, assembled)
  }

  festival.no_record_is_left_out(assembled, logged, one)
}
