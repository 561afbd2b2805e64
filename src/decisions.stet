// What the manager has said about suggested transfers.
part proofs/decisions

import graph { UnionFind }
import json { Json }
import ./records { Quantity }
import ./rulings { Name }
import ./transfers { Report, Route, Ruled, Transfer, Window, pairing_window }

pub data Decision {
  id: Text,  // The suggestion's.
  route: Route,
  window: Window,
  confirmed: Quantity?,  // It's none if the suggestion was dismissed.
  seen: Frozen<Seen>,
  sight: Frozen<Sight>? = none,  // Only a confirmation on a route with a ruled trolley has one.
  cover: Cover? = none,          // Dismissals and older confirmations have none.
} where route.from != route.to

// Which of the destination's sales a confirmation is for. Its stock isn't sold before `from`, and
// the last that it explained was at `until`. Both can be past the window, since that ends at the
// source's count if it was short.
pub data Cover { from: Moment?, until: Moment }

// The trolleys that were listed near a decision's window. They were in the books already, so the
// manager didn't mean them. An older decision isn't `by_trolley`: it didn't save which reports were
// one trolley, so it has them all in one list.
pub type Seen {
  pub readonly trolleys: List<List<Name>>,
  pub readonly is_by_trolley: Bool,
  names: Set<Name>,
}
  claim every name: Name { @names.has(name) == @has(name) }

pub fn Seen.new(take trolleys: List<List<Name>>, is_by_trolley: Bool = true) -> Seen {
  names = Set.of(trolleys.flat_map(one => copy one))
  Seen { trolleys, is_by_trolley, names }
}

// The name under which the manager saw the report. It may have been corrected since.
pub fn Seen.name_for(self, report: Report) -> Name? {
  claim (result is not none) == was_seen(report, self)
  claim every name: Name { goes_by(report, name, self) == (result == name) }
  claim if result is some(name) { @has(name) }

  name = Name.of(report)
  if @names.has(name) { return name }
  device = name.device
  Name {
    device,
    number: try report.replaces.last_where(number => @names.has(Name { device, number })),
  }
}

// All of a route's reports as they were at a decision, to pair again if a ruling is withdrawn.
pub data Sight { free: List<Report>, ruled: List<Ruled> }
pub Sight is Json { is_saved = true }

// It dismissed the route's source, or confirmed another for the same shelf.
pub fn Decision.rules_out(self, route: Route) -> Bool {
  @route.destination() == route.destination() and (@route == route) == (@confirmed is none)
}

fn is_too_early(at: Moment, window: Window) -> Bool {
  window.after is some(after) and at < after - pairing_window
}

fn is_too_late(at: Moment, window: Window) -> Bool { at > window.until + pairing_window }

fn is_reported_near(transfer: Transfer, window: Window) -> Bool {
  transfer.has_report(one => not is_too_early(one.stamp.at, window))
    and transfer.has_report(one => not is_too_late(one.stamp.at, window))
}

// A ruling's times put it too far from the window.
fn is_ruled_away(transfer: Transfer, window: Window) -> Bool {
  transfer.ruled_times() is some(times)
    and (is_too_early(times.arrived, window) or is_too_late(times.left, window))
}

pub fn fits(transfer: Transfer, route: Route, window: Window) -> Bool {
  transfer.route == route
    and not is_ruled_away(transfer, window)
    and (transfer.ruled_times() is not none or is_reported_near(transfer, window))
}

// `reported` is all that the manager could see.
pub fn Decision.new(
  id: Str,
  route: Route,
  window: Window,
  confirmed: Quantity?,
  reported: [Transfer],
  cover: Cover? = none,
) -> Decision {
  on_route = reported.filter(one => one.route == route)

  // A ruling's times may be replaced, so its reports' times count too.
  near = on_route.filter(one => fits(one, route, window) or is_reported_near(one, window))
  Decision {
    id,
    route,
    window,
    confirmed,
    seen: Frozen.of(Seen(near.map(one => one.names()))),
    sight: if confirmed is none or on_route.all(one => one.ruled is none) {
      none
    } else {
      Frozen.of(Sight.of(on_route))
    },
    cover,
  }
}

fn Sight.of(on_route: [Transfer]) -> Sight {
  ruled = on_route.filter_map(one => one.ruled?.value)
  named = Set.of(ruled.flat_map(one => one.named).map(report => Name.of(report)))
  reports = on_route.flat_map(one => one.all_reports())
  Sight {
    free: reports.filter(one => not named.has(Name.of(one))).sorted_by(one => one.stamp),
    ruled,
  }
}

// The same reports, under just the rulings that are kept.
fn Sight.under(self, is_kept: fn(Ruled) -> Bool) -> Sight {
  var free = copy @free, kept = List<Ruled>()
  for one in @ruled {
    if is_kept(one) { kept.push(one) } else { free.extend(one.named) }
  }

  Sight { free: free.sorted_by(one => one.stamp), ruled: kept }
}

// The decision as it would have been made without the rulings that have been withdrawn since.
// `still_ruled` has the reports that today's rulings name.
pub fn Decision.without_withdrawn(self, still_ruled: Set<Name>) -> Decision {
  claim @sight is not none or result == self
  claim result.id == @id and result.route == @route and result.window == @window
  claim result.confirmed == @confirmed and result.cover == @cover

  sight = @sight else return copy self
  if sight.ruled.all(one => still_stands(one, still_ruled)) { return copy self }

  kept = sight.under(one => still_stands(one, still_ruled))
  listed = transfers.pair(@route, kept.free, kept.ruled)
  Decision(
    @id,
    @route,
    @window,
    @confirmed,
    listed.sorted_by(one => one.first_reported().at),
    @cover,
  )
}

// A ruling can only be changed by making it again, so it stands while any of its reports is ruled.
fn still_stands(ruled: Ruled, still_ruled: Set<Name>) -> Bool {
  names = ruled.ruling.reports + ruled.named.map(report => Name.of(report))
  names.any(name => still_ruled.has(name))
}

// A report that the manager saw, and the position of the transfer that has it now.
data Trace { report: Report, is_corrected: Bool, holder: Size }

// A late report can take a seen one's partner, and a correction or a ruling can part two. So the
// seen reports may now be in more transfers than the manager saw. Returns how much of those is
// extra, by their positions.
pub fn split_off(reported: [Transfer], decision: Decision) -> Map<Size, Quantity> {
  claim every index, _ in result { may_be_left_over(index, decision, reported) }
  claim every index, _ in result { not is_seen_trolley(index, decision, reported) }

  if decision.confirmed is none { return Map() }

  found = decision.trace(reported)
  late = decision.with_late_partners(found, reported)
  if late.is_empty() and not is_corrected_or_ruled(found, reported) { return Map() }

  prove has_changed(decision, reported) by { prove late.is_empty() or late.has(late.keys()[0]) }
  trolleys = decision.seen.trolleys
  seen = decision.trolleys_seen(found)
  var extra =
    left_over(seen, found.values(), reported, tangles(trolleys, found, reported), decision.window)
  prove every index, _ in extra { not is_seen_trolley(index, decision, reported) } by {
    a_seen_trolley_is_listed(index, decision, reported, found, seen)
  }

  if extra.is_empty() { return extra }

  // What would be apart anyway was split by a void, say, and isn't left over.
  as_seen = decision.paired_as_seen(reported)
  before = decision.trace(as_seen)
  for done, names in trolleys {
    invariant every earlier in trolleys[..done] {
      is_changed(earlier, decision, reported) or each_part_keeps_one(earlier, found, before, extra)
    }

    if names.any(name => late.has(name)) { continue }
    if is_parted_by_a_correction(decision.route, names, found) { continue }

    keep_one_each(edit extra, parts_of(names, found, before), reported, decision.window)
  }

  prove every index, _ in extra { is_parted(index, decision, reported, as_seen) } by {
    what_is_left_was_parted(index, trolleys, decision, reported, as_seen, found, before, extra)
  }

  extra
}

fn is_corrected_or_ruled(found: Map<Name, Trace>, reported: [Transfer]) -> Bool {
  found.any((_, one) => one.is_corrected or reported[one.holder].is_enforced())
}

fn holders_of(names: [Name], found: Map<Name, Trace>) -> List<Size> {
  Set.of(names.filter_map(name => found.get(name)?.holder)).keys()
}

// Transfers with reports of the same seen trolley are in one tangle. Returns each one's number.
fn tangles(trolleys: [List<Name>], found: Map<Name, Trace>, reported: [Transfer]) -> List<Size> {
  var sets = UnionFind()
  for names in trolleys {
    holders = holders_of(names, found)
    for holder in holders { _ = sets.union(holders[0], holder) }
  }

  sets.labels(reported.size)
}

fn Decision.has_unseen_report(self, transfer: Transfer) -> Bool {
  claim if result { has_late_report(transfer, self) }

  transfer.has_report(one => @seen.name_for(one) is none)
}

// The names of those `found` that are paired with a report which the manager hadn't seen.
fn Decision.with_late_partners(self, found: Map<Name, Trace>, reported: [Transfer]) -> Set<Name> {
  proved require are_found(found, self, reported)
  claim every name in result { @seen.has(name) and has_late_partner(name, self, reported) }

  var mixed = Set<Size>()
  for holder in Set.of(found.map((_, one) => one.holder)) {
    invariant every index in mixed {
      index < reported.size and has_late_report(reported[index], self)
    }

    if @has_unseen_report(reported[holder]) { mixed.add(holder) }
  }

  Set.of(found.keys().filter(name => mixed.has(found[name].holder)))
}

// The seen trolley has been corrected, and its reports no longer fit each other. If one of them has
// been voided, that's why, unless their trips clash.
fn is_parted_by_a_correction(route: Route, names: [Name], found: Map<Name, Trace>) -> Bool {
  claim if result {
    any name in names { found.get(name) is some(one) and one.is_corrected }
  }

  trolley = names.filter(name => found.has(name)).map(name => copy found[name])
  trolley.any(one => one.is_corrected)
    and (trolley.size == names.size or Set.of(trolley.filter_map(one => one.report.trip)).size > 1)
    and paired_again(route, trolley).size > 1
}

// What's left of a seen trolley, grouped by the transfers that had its reports `before`.
fn parts_of(names: [Name], found: Map<Name, Trace>, before: Map<Name, Trace>) -> List<List<Trace>> {
  claim are_parts_of(result, names, found, before)

  var parts = Map<Size, List<Trace>>()
  for done, name in names {
    invariant every earlier in names[..done] {
      if found.has(earlier) { before.get(earlier) is some(one) and parts.has(one.holder) }
    }

    invariant every whole, part in parts {
      every one in part { came_from(one.holder, whole, names, found, before) }
    }

    if found.get(name) is some(one) { parts.get_or_insert(before[name].holder, []).push(one) }
  }

  parts.values()
}

// Each part keeps one of its transfers from being `extra`.
fn keep_one_each(
  edit extra: Map<Size, Quantity>,
  parts: [List<Trace>],
  reported: [Transfer],
  window: Window,
) {
  claim every index, _ in extra { (old extra).has(index) }
  claim every part in parts {
    any one in part { not extra.has(one.holder) }
  }

  for part in parts {
    if part.all(one => extra.has(one.holder)) {
      _ = extra.swap_remove(wanted_by(part, reported, window))
    }
  }
}

// What's left of the seen trolleys, as they'd be paired but for the late reports, corrections and
// rulings since. Each tangle is taken by itself, so that it has no say in another.
fn Decision.paired_as_seen(self, reported: [Transfer]) -> List<Transfer> {
  // A ruling can only be changed by making it again, so one with the same reports isn't new.
  var earlier = Set<List<Name>>()
  if @sight is some(sight) {
    earlier.extend(sight.ruled.map(one => one.ruling.reports.sorted()))
  }

  found = @trace(reported)
  trolleys = @seen.trolleys
  tangle_of = tangles(trolleys, found, reported)
  var paired = List<Transfer>()
  for _, own in trolleys.group_by(
    names => holders_of(names, found).first().map(one => tangle_of[one])
  ) {
    names = own.flat_map(one => copy one)
    today = holders_of(names, found).map(index => copy reported[index])

    // What a corrected report said before isn't kept. With none voided, they'd be just as seen.
    if names.all(name => found.has(name)) and names.any(name => found[name].is_corrected) {
      for trolley in own {
        paired.push(Transfer { route: @route, reports: trolley.map(name => found[name].report) })
      }
    } else if today.any(one => one.is_enforced() or @has_unseen_report(one)) {
      seen = Sight.of(today).under(one => earlier.has(one.ruling.reports.sorted()))
      free = seen.free.filter(one => @seen.name_for(one) is not none)
      paired.append(transfers.pair(@route, free, seen.ruled))
    } else {
      paired.append(today)
    }
  }

  paired
}

// What's become of each seen report, by its name then, unless it was voided and not corrected.
fn Decision.trace(self, reported: [Transfer]) -> Map<Name, Trace> {
  claim are_found(result, self, reported)

  var found = Map<Name, Trace>()
  for index, transfer in reported {
    invariant every name, one in found {
      @seen.has(name)
        and one.holder < reported.size
        and holds(reported[one.holder], name, self)
        and if one.is_corrected { holds_correction(reported[one.holder], name, self) }
    }

    if transfer.route != @route { continue }

    reports = transfer.all_reports()
    for done, report in reports {
      invariant every i in 0..done {
        every name: Name {
          if goes_by(reports[i], name, @seen) { found.has(name) }
        }
      }

      if @seen.name_for(report) is some(name) {
        found[name] = Trace {
          report,
          is_corrected: name.number != report.stamp.number,
          holder: index,
        }
      }
    }
  }

  found
}

fn Decision.trolleys_seen(self, found: Map<Name, Trace>) -> List<List<Trace>> {
  claim lists_those_seen(result, self, found)

  // Pairing them again gives much the same, unless a late record has moved one's time.
  if not @seen.is_by_trolley { return paired_again(@route, found.values()) }

  @seen.trolleys.map(names => still_together(@route, names, found)).filter(one => one.size > 0)
}

// What's left of the trolley that had these reports. A correction may show that one was another's.
fn still_together(route: Route, names: [Name], found: Map<Name, Trace>) -> List<Trace> {
  claim is_made_of(result, names, found)
  claim if any name in names { found.has(name) } { result.size > 0 }

  trolley = names.filter(name => found.has(name)).map(name => copy found[name])
  unchanged = trolley.filter(one => not one.is_corrected)
  if unchanged.size == trolley.size or unchanged.is_empty() { return trolley }
  paired_again(route, trolley).first_where(part => part.has(unchanged[0]))
    else panic("each report is paired")
}

fn paired_again(route: Route, traces: [Trace]) -> List<List<Trace>> {
  claim every trolley in result {
    every one in trolley { traces.has(one) }
  }

  claim traces.is_empty() or result.size > 0

  by_stamp = Map.of(traces, one => (one.report.stamp, one))
  transfers.pair(route, traces.map(one => one.report).sorted_by(report => report.stamp))
    .map(transfer => transfer.all_reports().map(report => copy by_stamp[report.stamp]))
}

// Each trolley that was `seen` keeps a transfer. If two want the same one, either may keep another
// of its own instead. Otherwise the later keeps its quantity of the most similar one in their
// own tangle. If a ruling joined them, the manager saw a trolley too many, so it can be in any.
fn left_over(
  seen: [List<Trace>],
  traces: [Trace],
  reported: [Transfer],
  tangle_of: [Size],
  window: Window,
) -> Map<Size, Quantity> {
  claim every trolley in seen {
    any one in trolley { not result.has(one.holder) }
  }

  var left = Map.of(traces, one => (one.holder, reported[one.holder].quantity()))
  var keepers = Map<Size, List<Trace>>(), displaced = List<List<Trace>>()
  for trolley in seen {
    holder = wanted_by(trolley, reported, window)
    if left.swap_remove(holder) is none {
      displaced.push(trolley)
    } else {
      keepers[holder] = trolley
    }
  }

  for trolley in displaced {
    (holder, quantity) =
      (wanted_by(trolley, reported, window), most_trusted(trolley).report.quantity)
    if (another_of(trolley, left) else another_of(keepers[holder], left)) is some(own) {
      _ = left.swap_remove(own)
      continue
    }

    is_joined = reported[holder].is_enforced()
    open = left.keys().filter(index => is_joined or tangle_of[index] == tangle_of[holder])
    similar =
      open.min_by(index => (left[index] != quantity, (index - holder).abs(), index)) else continue
    match Quantity.of(left[similar] - quantity) {
      some(rest) => left[similar] = rest
      none => _ = left.swap_remove(similar)
    }
  }

  left
}

// The transfer with the trolley's most trusted report, unless that has another trolley's report
// from near the window, and leaves one that's too far from it to take the confirmation's place. One
// that's ruled to have gone at another time comes last, since the confirmation counted on this one.
fn wanted_by(trolley: [Trace], reported: [Transfer], window: Window) -> Size {
  claim any one in trolley { one.holder == result }

  timely = trolley.filter(one => not is_ruled_away(reported[one.holder], window))
  holder = most_trusted(if timely.is_empty() { trolley } else { timely[..] }).holder

  // Sets keep this from taking time in the square of a ruled report's corrections.
  holders = Set.of(trolley.map(one => one.holder)).keys()
  distant = holders.first_where(index => not fits(reported[index], reported[holder].route, window))
    else return holder
  own = Set.of(trolley.map(one => one.report.stamp))
  is_needed = reported[holder].has_report(
    report => (reported[holder].ruled_times() is not none
        or not (is_too_early(report.stamp.at, window) or is_too_late(report.stamp.at, window)))
      and not own.has(report.stamp)
  )
  if is_needed { distant } else { holder }
}

// A transfer that's `left`, and has a report that gave the trolley's quantity.
fn another_of(trolley: [Trace], left: Map<Size, Quantity>) -> Size? {
  quantity = most_trusted(trolley).report.quantity
  trolley.first_where(one => one.report.quantity == quantity and left.has(one.holder))?.holder
}

fn most_trusted(trolley: [Trace]) -> read Trace {
  trolley.min_by(one => Int(one.report.role)) else panic("a trolley has a report")
}

// ## Terms for the claims

// It has the decision's route, and is within half an hour of its window, by a ruling's times or
// else by its reports'.
pub spec fn is_near(transfer: Transfer, decision: Decision) -> Bool {
  opaque
  if transfer.ruled?.ruling.times is some(times) {
    return transfer.route == decision.route
      and times.left <= decision.window.until + 30m
      and if decision.window.after is some(after) { times.arrived >= after - 30m }
  }

  transfer.route == decision.route
    and (any report in transfer.reports + transfer.repeats {
      report.stamp.at <= decision.window.until + 30m
    })
    and if decision.window.after is some(after) {
      any report in transfer.reports + transfer.repeats { report.stamp.at >= after - 30m }
    }
}

pub spec fn Seen.has(self, name: Name) -> Bool {
  any trolley in @trolleys { trolley.has(name) }
}

spec fn is_named_by(report: Report, seen: Seen) -> Bool {
  seen.has(Name { device: report.stamp.device, number: report.stamp.number })
}

// The manager saw it, or a record that it corrects.
spec fn was_seen(report: Report, seen: Seen) -> Bool {
  is_named_by(report, seen)
    or any number in report.replaces { seen.has(Name { device: report.stamp.device, number }) }
}

pub spec fn is_late_report(transfer: Transfer, decision: Decision) -> Bool {
  opaque
  is_near(transfer, decision)
    and every report in transfer.reports + transfer.repeats { not was_seen(report, decision.seen) }
}

pub spec fn may_be_left_over(index: Int, decision: Decision, reported: [Transfer]) -> Bool {
  opaque
  has_changed(decision, reported)
    and decision.paired_as_seen(reported) returns _
    and if decision.paired_as_seen(reported) returns as_seen {
      is_parted(index, decision, reported, as_seen)
    }
}

spec fn has_changed(decision: Decision, reported: [Transfer]) -> Bool {
  (any names in decision.seen.trolleys { is_changed(names, decision, reported) })
    or any one in reported { one.route == decision.route and one.is_enforced() }
}

// Each seen trolley with a report in the transfer at `index` has been changed itself. Or else, with
// just what was seen, that report would be with another of its own that's now somewhere else.
spec fn is_parted(
  index: Int,
  decision: Decision,
  reported: [Transfer],
  as_seen: [Transfer],
) -> Bool {
  opaque
  every names in decision.seen.trolleys { may_give_up(index, names, decision, reported, as_seen) }
}

spec fn may_give_up(
  index: Int,
  names: [Name],
  decision: Decision,
  reported: [Transfer],
  as_seen: [Transfer],
) -> Bool {
  is_changed(names, decision, reported) or lacks_partners(index, names, decision, reported, as_seen)
}

spec fn lacks_partners(
  index: Int,
  names: [Name],
  decision: Decision,
  reported: [Transfer],
  as_seen: [Transfer],
) -> Bool {
  every name in names {
    if reported.get(index) is some(own) and holds(own, name, decision) {
      any partner in names {
        (any whole in as_seen {
          holds(whole, name, decision) and holds(whole, partner, decision)
        })
          and any other in 0..reported.size {
            other != index and holds(reported[other], partner, decision)
          }
      }
    }
  }
}

// One of these reports has been corrected, or is paired with one that the manager hadn't seen.
spec fn is_changed(names: [Name], decision: Decision, reported: [Transfer]) -> Bool {
  opaque
  any name in names {
    has_late_partner(name, decision, reported)
      or any transfer in reported { holds_correction(transfer, name, decision) }
  }
}

spec fn has_late_partner(name: Name, decision: Decision, reported: [Transfer]) -> Bool {
  any transfer in reported {
    holds(transfer, name, decision) and has_late_report(transfer, decision)
  }
}

spec fn has_late_report(transfer: Transfer, decision: Decision) -> Bool {
  opaque
  any report in transfer.reports + transfer.repeats { not was_seen(report, decision.seen) }
}

spec fn holds_correction(transfer: Transfer, name: Name, decision: Decision) -> Bool {
  any report in transfer.reports + transfer.repeats {
    goes_by(report, name, decision.seen) and not is_named_by(report, decision.seen)
  }
}

// The manager saw the report under this name, and under none of its later ones.
spec fn goes_by(report: Report, name: Name, seen: Seen) -> Bool {
  opaque

  claim if result { was_seen(report, seen) }

  device = report.stamp.device
  if is_named_by(report, seen) { return name == Name { device, number: report.stamp.number } }
  report.replaces.last_where(one => seen.has(Name { device, number: one })) is some(number)
    and name == Name { device, number }
}

spec fn holds(transfer: Transfer, name: Name, decision: Decision) -> Bool {
  transfer.route == decision.route
    and any report in transfer.reports + transfer.repeats { goes_by(report, name, decision.seen) }
}

// The transfer at `index` has some of these reports, and no other transfer has any.
spec fn holds_alone(index: Int, names: [Name], decision: Decision, reported: [Transfer]) -> Bool {
  0 <= index < reported.size
    and (any name in names { holds(reported[index], name, decision) })
    and every other in 0..reported.size {
      every name in names { other == index or not holds(reported[other], name, decision) }
    }
}

// It has all that's left of a trolley that the manager saw, whatever reports have joined it.
pub spec fn is_seen_trolley(index: Int, decision: Decision, reported: [Transfer]) -> Bool {
  opaque

  claim if result {
    0 <= index < reported.size and not is_late_report(reported[index], decision)
  }

  any names in decision.seen.trolleys { holds_alone(index, names, decision, reported) }
}
