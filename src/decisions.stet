// What the manager has said about suggested transfers, and which trolleys were listed at the time.
import json { Json }
import ./covers { Cover }
import ./pairing
import ./records { Quantity }
import ./rulings { Name }
import ./transfers { Report, Route, Ruled, Transfer, pairing_window }
import ./windows { Window }

pub data Decision {
  id: Text,  // The suggestion's.
  route: Route,
  window: Window,
  confirmed: Quantity?,  // It's none if the suggestion was dismissed.
  seen: Frozen<Seen>,
  sight: Frozen<Sight>? = none,  // Only a confirmation on a route with a ruled trolley has one.
  cover: Cover? = none,          // Dismissals and older confirmations have none.
} where route.from != route.to

// The trolleys that were listed near a decision's window. They were in the books already, so the
// manager didn't mean them. An older decision isn't `by_trolley`: it didn't save which reports were
// one trolley, so it has them all in one list.
pub type Seen {
  pub readonly trolleys: List<List<Name>>,
  pub readonly is_by_trolley: Bool,
  names: Set<Name>,
}
  claim every name: Name { @names.has(name) == @has(name) }

pub fn Seen.new(take trolleys: List<List<Name>>, is_by_trolley: Bool = true) -> Seen {
  names = Set.of(trolleys.flat_map(one => copy one))
  Seen { trolleys, is_by_trolley, names }
}

// The name under which the manager saw the report. It may have been corrected since.
pub fn Seen.name_for(self, report: Report) -> Name? {
  claim (result is not none) == was_seen(report, self)
  claim every name: Name { goes_by(report, name, self) == (result == name) }
  claim if result is some(name) { @has(name) }

  name = Name.of(report)
  if @names.has(name) { return name }
  device = name.device
  Name {
    device,
    number: try report.replaces.last_where(number => @names.has(Name { device, number })),
  }
}

// All of a route's reports as they were at a decision, to pair again if a ruling is withdrawn.
pub data Sight { free: List<Report>, ruled: List<Ruled> }
pub Sight is Json { is_saved = true }

// It dismissed the route's source, or confirmed another for the same shelf.
pub fn Decision.rules_out(self, route: Route) -> Bool {
  @route.destination() == route.destination() and (@route == route) == (@confirmed is none)
}

// `reported` is all that the manager could see.
pub fn Decision.new(
  id: Str,
  route: Route,
  window: Window,
  confirmed: Quantity?,
  reported: [Transfer],
  cover: Cover? = none,
) -> Decision {
  on_route = reported.filter(one => one.route == route)

  // A ruling's times may be replaced, so its reports' times count too.
  near = on_route.filter(one => fits(one, route, window) or is_reported_near(one, window))
  Decision {
    id,
    route,
    window,
    confirmed,
    seen: Frozen.of(Seen(near.map(one => one.names()))),
    sight: if confirmed is none or on_route.all(one => one.state is :unruled) {
      none
    } else {
      Frozen.of(Sight.of(on_route))
    },
    cover,
  }
}

pub fn Sight.of(on_route: [Transfer]) -> Sight {
  ruled = on_route.filter_map(one => one.ruled()).map(one => copy one)
  named = Set.of(ruled.flat_map(one => one.named).map(report => Name.of(report)))
  reports = on_route.flat_map(one => one.all_reports())
  Sight {
    free: reports.filter(one => not named.has(Name.of(one))).sorted_by(one => one.stamp),
    ruled,
  }
}

// The same reports, under just the rulings that are kept.
pub fn Sight.under(self, is_kept: fn(Ruled) -> Bool) -> Sight {
  var free = copy @free, kept = List<Ruled>()
  for one in @ruled {
    if is_kept(one) { kept.push(one) } else { free.extend(one.named) }
  }

  Sight { free: free.sorted_by(one => one.stamp), ruled: kept }
}

// The decision as it would have been made without the rulings that have been withdrawn since.
// `still_ruled` has the reports that today's rulings name.
pub fn Decision.without_withdrawn(self, still_ruled: Set<Name>) -> Decision {
  claim @sight is not none or result == self
  claim result.id == @id and result.route == @route and result.window == @window
  claim result.confirmed == @confirmed and result.cover == @cover

  sight = @sight else return copy self
  if sight.ruled.all(one => still_stands(one, still_ruled)) { return copy self }

  kept = sight.under(one => still_stands(one, still_ruled))
  listed = pairing.pair_route(@route, kept.free, kept.ruled)
  Decision(
    @id,
    @route,
    @window,
    @confirmed,
    listed.sorted_by(one => one.first_reported().at),
    @cover,
  )
}

// A ruling can only be changed by making it again, so it stands while any of its reports is ruled.
fn still_stands(ruled: Ruled, still_ruled: Set<Name>) -> Bool {
  names = ruled.ruling.reports + ruled.named.map(report => Name.of(report))
  names.any(name => still_ruled.has(name))
}

// ## How near a transfer is to a window

fn is_too_early(at: Moment, window: Window) -> Bool {
  window.after is some(after) and at < after - pairing_window
}

fn is_too_late(at: Moment, window: Window) -> Bool { at > window.until + pairing_window }

pub fn is_in_reach(at: Moment, window: Window) -> Bool {
  not is_too_early(at, window) and not is_too_late(at, window)
}

fn is_reported_near(transfer: Transfer, window: Window) -> Bool {
  transfer.has_report(one => not is_too_early(one.stamp.at, window))
    and transfer.has_report(one => not is_too_late(one.stamp.at, window))
}

// A ruling's times put it too far from the window.
pub fn is_ruled_away(transfer: Transfer, window: Window) -> Bool {
  transfer.ruled_times() is some(times)
    and (is_too_early(times.arrived, window) or is_too_late(times.left, window))
}

pub fn fits(transfer: Transfer, route: Route, window: Window) -> Bool {
  transfer.route == route
    and not is_ruled_away(transfer, window)
    and (transfer.ruled_times() is not none or is_reported_near(transfer, window))
}

// ## Terms for the claims

// It has the decision's route, and is within half an hour of its window, by a ruling's times or
// else by its reports'.
pub spec fn is_near(transfer: Transfer, decision: Decision) -> Bool {
  opaque
  if transfer.ruled()?.ruling.times is some(times) {
    return transfer.route == decision.route
      and times.left <= decision.window.until + 30m
      and if decision.window.after is some(after) { times.arrived >= after - 30m }
  }

  transfer.route == decision.route
    and (any report in transfer.reports + transfer.repeats {
      report.stamp.at <= decision.window.until + 30m
    })
    and if decision.window.after is some(after) {
      any report in transfer.reports + transfer.repeats { report.stamp.at >= after - 30m }
    }
}

pub spec fn Seen.has(self, name: Name) -> Bool {
  any trolley in @trolleys { trolley.has(name) }
}

pub spec fn is_named_by(report: Report, seen: Seen) -> Bool {
  seen.has(Name { device: report.stamp.device, number: report.stamp.number })
}

// The manager saw it, or a record that it corrects.
pub spec fn was_seen(report: Report, seen: Seen) -> Bool {
  is_named_by(report, seen)
    or any number in report.replaces { seen.has(Name { device: report.stamp.device, number }) }
}

pub spec fn is_late_report(transfer: Transfer, decision: Decision) -> Bool {
  opaque
  is_near(transfer, decision)
    and every report in transfer.reports + transfer.repeats { not was_seen(report, decision.seen) }
}

// The manager saw the report under this name, and under none of its later ones.
pub spec fn goes_by(report: Report, name: Name, seen: Seen) -> Bool {
  opaque

  claim if result { was_seen(report, seen) }

  device = report.stamp.device
  if is_named_by(report, seen) { return name == Name { device, number: report.stamp.number } }
  report.replaces.last_where(one => seen.has(Name { device, number: one })) is some(number)
    and name == Name { device, number }
}
