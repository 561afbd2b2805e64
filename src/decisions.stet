// What the manager has said about suggested transfers.
part proofs/decisions

import json { Json }
import ./records { Quantity }
import ./rulings { Name }
import ./transfers { Report, Route, Ruled, Transfer, Window, pairing_window }

pub data Decision {
  id: Text,  // The suggestion's.
  route: Route,
  window: Window,
  confirmed: Quantity?,  // It's none if the suggestion was dismissed.
  // These reports were in the books already, so the manager didn't mean their trolleys.
  known_reports: List<Text>,
  // How many of them, in turn, were of each trolley. Older decisions were saved without this.
  known_sizes: List<Int>?,
  sight: Frozen<Sight>? = none,  // Only a confirmation on a route with a ruled trolley has one.
  cover: Cover? = none,          // Dismissals and older confirmations have none.
} where route.from != route.to

// Which of the destination's sales a confirmation is for. Its stock isn't sold before `from`, and
// the last that it explained was at `until`. Both can be past the window, since that ends at the
// source's count if it was short.
pub data Cover { from: Moment?, until: Moment }

// All of a route's reports as they were at a decision, to pair again if a ruling is withdrawn.
pub data Sight { free: List<Report>, ruled: List<Ruled> }
pub Sight is Json { is_saved = true }

// `moves` is how much of what was confirmed no late report has taken over.
pub data Standing { decision: Decision, moves: Size }

// The part of a reported trolley that took the place of a confirmation with this window.
// `confirmation` is its position among the standings.
pub data Share { confirmation: Size, window: Window, cover: Cover?, quantity: Int }

// It dismissed the route's source, or confirmed another for the same shelf.
pub fn Decision.rules_out(self, route: Route) -> Bool {
  @route.destination() == route.destination() and (@route == route) == (@confirmed is none)
}

fn is_too_early(at: Moment, window: Window) -> Bool {
  window.after is some(after) and at < after - pairing_window
}

fn is_too_late(at: Moment, window: Window) -> Bool { at > window.until + pairing_window }

fn is_reported_near(transfer: Transfer, window: Window) -> Bool {
  transfer.has_report(one => not is_too_early(one.stamp.at, window))
    and transfer.has_report(one => not is_too_late(one.stamp.at, window))
}

// A ruling's times put it too far from the window.
fn is_ruled_away(transfer: Transfer, window: Window) -> Bool {
  transfer.ruled_times() is some(times)
    and (is_too_early(times.arrived, window) or is_too_late(times.left, window))
}

fn fits(transfer: Transfer, route: Route, window: Window) -> Bool {
  transfer.route == route
    and not is_ruled_away(transfer, window)
    and (transfer.ruled_times() is not none or is_reported_near(transfer, window))
}

fn name_of(report: Report) -> Text { "{report.stamp.device}/{report.stamp.number}" }

// The name under which the manager knew of the report. It may have been corrected since.
fn Decision.name_for(self, report: Report, known: Set<Text>) -> Text? {
  proved require every name: Text { known.has(name) == @known_reports.has(name) }
  claim (result is not none) == was_known(report, self)
  claim every name: Text { goes_by(report, name, self) == (result == name) }
  claim if result is some(name) { known.has(name) }

  name = name_of(report)
  if known.has(name) { return name }
  number = try report.replaces.last_where(one => known.has("{report.stamp.device}/{one}"))
  "{report.stamp.device}/{number}"
}

pub fn report_names(transfer: Transfer) -> List<Text> {
  transfer.all_reports().map(report => name_of(report))
}

// `reported` is all that the manager could see.
pub fn Decision.new(
  id: Str,
  route: Route,
  window: Window,
  confirmed: Quantity?,
  reported: [Transfer],
  cover: Cover? = none,
) -> Decision {
  on_route = reported.filter(one => one.route == route)

  // A ruling's times may be replaced, so its reports' times count too.
  known = on_route.filter(one => fits(one, route, window) or is_reported_near(one, window))
  Decision {
    id,
    route,
    window,
    confirmed,
    known_reports: known.flat_map(one => report_names(one)),
    known_sizes: known.map(one => Int(one.all_reports().size)),
    sight: if confirmed is none {
      none
    } else {
      Sight.of(on_route).map(one => Frozen.of(copy one))
    },
    cover,
  }
}

fn Sight.of(on_route: [Transfer]) -> Sight? {
  ruled = on_route.filter_map(one => one.ruled?.value)
  if ruled.is_empty() { return none }

  named = Set.of(ruled.flat_map(one => one.named).map(report => Name.of(report)))
  reports = on_route.flat_map(one => one.all_reports())
  Sight {
    free: reports.filter(one => not named.has(Name.of(one))).sorted_by(one => one.stamp),
    ruled,
  }
}

// Its transfers under just the rulings that are kept. It's none if they all are.
fn Sight.paired_under(self, route: Route, is_kept: fn(Ruled) -> Bool) -> List<Transfer>? {
  var free = copy @free, kept = List<Ruled>()
  for one in @ruled {
    if is_kept(one) { kept.push(one) } else { free.extend(one.named) }
  }

  if kept.size == @ruled.size { return none }
  transfers.pair(route, free.sorted_by(one => one.stamp), kept)
}

// The decision as it would have been made without the rulings that have been withdrawn since.
// `still_ruled` has the reports that today's rulings name. A ruling can only be changed by making
// it again, so it stands while any of its reports is there.
pub fn Decision.without_withdrawn(self, still_ruled: Set<Name>) -> Decision {
  claim @sight is not none or result == self
  claim result.id == @id and result.route == @route and result.window == @window
  claim result.confirmed == @confirmed and result.cover == @cover

  sight = @sight else return copy self
  seen = sight.paired_under(@route, one => {
    names = one.ruling.reports + one.named.map(report => Name.of(report))
    names.any(name => still_ruled.has(name))
  }) else return copy self

  Decision(@id, @route, @window, @confirmed, seen.sorted_by(one => one.first_reported().at), @cover)
}

// A confirmed trolley's own report may still turn up, and then takes the confirmation's place.
// `reported` is in order of time, and the windows that end first take the earliest of them.
// Also returns the shares of each of `reported`.
pub fn standings(decided: [Decision], reported: [Transfer]) -> (List<Standing>, List<List<Share>>) {
  claim is_permutation(result.0.map(one => one.decision), decided)
  claim are_shared_out(result.0, reported, result.1)

  var shares = List.filled(reported.size, List<Share>())
  var unclaimed = reported.map(transfer => Int(transfer.quantity())), found = List<Standing>()
  by_end = decided.sorted_by(one => one.window.until)
  for confirmation, decision in by_end {
    invariant found.size == confirmation
      and identical(found.map(one => one.decision), by_end[..confirmation])
    invariant shares.size == reported.size and unclaimed.size == reported.size
    invariant every i in 0..reported.size {
      0 <= unclaimed[i] and unclaimed[i] == reported[i].load() - shared(shares[i])
    }

    invariant every i in 0..reported.size {
      every share in shares[i] {
        share.confirmation < confirmation and share.is_of(by_end[share.confirmation], i, reported)
      }
    }

    invariant every n in 0..found.size {
      found[n].moves >= 0
        and found[n].moves + taken_from(n, shares) == (found[n].decision.confirmed else 0)
    }

    invariant every n in confirmation..by_end.size { taken_from(n, shares) == 0 }
    invariant every one in found {
      every i in 0..reported.size {
        if one.moves > 0 and is_late_report(reported[i], one.decision) { unclaimed[i] == 0 }
      }
    }

    var moves: Int = decision.confirmed else 0
    known = Set.of(decision.known_reports)
    extra = split_off(reported, decision, known)
    for index, transfer in reported {
      invariant shares.size == reported.size and unclaimed.size == reported.size
      invariant every i in 0..reported.size {
        0 <= unclaimed[i] and unclaimed[i] == reported[i].load() - shared(shares[i])
      }

      invariant every i in 0..reported.size {
        every share in shares[i] {
          share.confirmation <= confirmation
            and share.is_of(by_end[share.confirmation], i, reported)
        }
      }

      invariant every n in 0..found.size {
        found[n].moves + taken_from(n, shares) == (found[n].decision.confirmed else 0)
      }

      invariant moves >= 0
        and moves + taken_from(confirmation, shares) == (decision.confirmed else 0)
      invariant every n in confirmation + 1..by_end.size { taken_from(n, shares) == 0 }
      invariant every one in found {
        every i in 0..reported.size {
          if one.moves > 0 and is_late_report(reported[i], one.decision) { unclaimed[i] == 0 }
        }
      }

      invariant every i in 0..index {
        if moves > 0 and is_late_report(reported[i], decision) { unclaimed[i] == 0 }
      }

      if moves == 0 { break }

      room = unseen(transfer, decision, known, extra.get(index))
      taken_over = min(moves, min(unclaimed[index], room))
      moves -= taken_over
      unclaimed[index] -= taken_over
      if taken_over > 0 {
        shares[index].push(Share {
          confirmation,
          window: decision.window,
          cover: decision.cover,
          quantity: taken_over,
        })
      }
    }

    found.push(Standing { decision, moves })
  }

  (found, shares)
}

// How much of the transfer could be what was confirmed. `extra` is what `split_off` found of it.
fn unseen(transfer: Transfer, decision: Decision, known: Set<Text>, extra: Quantity?) -> Size {
  proved require every name: Text { known.has(name) == decision.known_reports.has(name) }
  claim result
    == if is_late_report(transfer, decision) {
      transfer.load()
    } else if is_near(transfer, decision) {
      extra else 0
    } else {
      0
    }

  if not fits(transfer, decision.route, decision.window) { return 0 }
  prove is_near(transfer, decision)
  if transfer.has_report(report => decision.name_for(report, known) is not none) {
    extra else 0
  } else {
    transfer.quantity()
  }
}

// A report that the manager knew of, and the position of the transfer that has it now.
data Known { report: Report, holder: Size }

// A late report can take a known one's partner, and a correction or a ruling can part two. So the
// known reports may now be in more transfers than the manager saw. Returns how much of those is
// extra, by their positions.
fn split_off(reported: [Transfer], decision: Decision, known: Set<Text>) -> Map<Size, Quantity> {
  proved require every name: Text { known.has(name) == decision.known_reports.has(name) }
  claim every index, _ in result { may_be_left_over(index, decision, reported) }
  claim every index, _ in result { not is_seen_trolley(index, decision, reported) }

  if decision.confirmed is none { return Map() }

  found = decision.find_known(reported, known)
  mixed = mixed_holders(found, reported, known)
  prove mixed.is_empty() or has_mixed_reports(reported, decision) by {
    prove mixed.is_empty() or mixed.has(mixed.keys()[0])
  }

  is_ruled_on = reported.any(one => one.ruled is not none and one.route == decision.route)
  if mixed.is_empty() and not is_ruled_on { return Map() }

  seen = decision.trolleys_seen(found)
  var extra = left_over(seen, found.values(), reported, decision.window)
  prove every index, _ in extra { not is_seen_trolley(index, decision, reported) } by {
    a_seen_trolley_is_listed(index, decision, reported, found, seen)
  }

  if extra.is_empty() { return extra }

  unruled = decision.without_later_rulings(reported)
    else return if mixed.is_empty() { Map() } else { extra }
  before = decision.find_known(unruled, known)
  if mixed.size > 0 and mixed_holders(before, unruled, known).size > 0 { return extra }

  // Nothing would be left over but for the rulings, so only what they parted is.
  as_listed = ruled_as_listed(reported, unruled)
  trolleys = decision.names_by_trolley()
  for done, names in trolleys {
    invariant mixed.size > 0
      or every earlier in trolleys[..done] { each_part_keeps_one(earlier, found, before, extra) }

    if names.any(name => found.get(name) is some(one) and mixed.has(one.holder)) { continue }

    keep_one_each(edit extra, parts_of(names, found, before), as_listed, reported, decision.window)
  }

  prove every index, _ in extra {
    if mixed.size == 0 { is_parted(index, decision, reported, unruled) }
  } by {
    if mixed.size == 0 {
      what_is_left_was_parted(index, trolleys, decision, reported, unruled, found, before, extra)
    }
  }

  extra
}

// What's left of a seen trolley, grouped by the transfers that had its reports `before` the
// rulings.
fn parts_of(names: [Text], found: Map<Text, Known>, before: Map<Text, Known>) -> List<List<Known>> {
  claim are_parts_of(result, names, found, before)

  var parts = Map<Size, List<Known>>()
  for done, name in names {
    invariant every earlier in names[..done] {
      if found.has(earlier) { before.get(earlier) is some(one) and parts.has(one.holder) }
    }

    invariant every whole, part in parts {
      every one in part { came_from(one.holder, whole, names, found, before) }
    }

    if found.get(name) is some(one) { parts.get_or_insert(before[name].holder, []).push(one) }
  }

  parts.values()
}

// Each part keeps one of its transfers from being `extra`, or all of them if one is `as_listed`.
fn keep_one_each(
  edit extra: Map<Size, Quantity>,
  parts: [List<Known>],
  as_listed: Set<Size>,
  reported: [Transfer],
  window: Window,
) {
  claim every index, _ in extra { (old extra).has(index) }
  claim every part in parts {
    any one in part { not extra.has(one.holder) }
  }

  for part in parts {
    if part.any(one => as_listed.has(one.holder)) {
      spec given = extra
      for at, one in part {
        invariant every index, _ in extra { given.has(index) }
        invariant at == 0 or not extra.has(part[0].holder)

        _ = extra.swap_remove(one.holder)
      }
    } else if part.all(one => extra.has(one.holder)) {
      _ = extra.swap_remove(wanted_by(part, reported, window))
    }
  }
}

// The positions of the transfers whose rulings only repeat one of those that are `unruled`. Such a
// ruling can still draw in another trolley's report, but the manager didn't part that one.
fn ruled_as_listed(reported: [Transfer], unruled: [Transfer]) -> Set<Size> {
  quantities = Map.of(unruled, one => (sorted_names(one.all_reports()), one.quantity()))
  var positions = Set<Size>()
  for index, transfer in reported {
    ruled = transfer.ruled else continue
    listed = quantities.get(sorted_names(ruled.named)) else continue
    if ruled.ruling.times is none and (ruled.ruling.quantity else listed) == listed {
      positions.add(index)
    }
  }

  positions
}

fn sorted_names(reports: [Report]) -> List<Name> { reports.map(report => Name.of(report)).sorted() }

// Those of their transfers that have a late report or a correction.
fn mixed_holders(found: Map<Text, Known>, reported: [Transfer], known: Set<Text>) -> Set<Size> {
  claim every index in result {
    any _, one in found { one.holder == index }
  }

  claim every index in result {
    reported.get(index) is some(holder) and has_other_than(known, holder)
  }

  holders = Set.of(found.map((_, one) => one.holder)).keys()
  Set.of(holders.filter(index => reported[index].has_report(one => not known.has(name_of(one)))))
}

// The route's transfers as they'd be without the rulings made since the decision, if there are any.
// A ruling can only be changed by making it again, so one with the same reports isn't new.
fn Decision.without_later_rulings(self, reported: [Transfer]) -> List<Transfer>? {
  claim result is none or any one in reported { one.route == @route and one.ruled is not none }

  today = try Sight.of(reported.filter(one => one.route == @route))
  var earlier = Set<List<Name>>()
  if @sight is some(sight) {
    earlier.extend(sight.ruled.map(one => one.ruling.reports.sorted()))
  }

  today.paired_under(@route, one => earlier.has(one.ruling.reports.sorted()))
}

fn Decision.names_by_trolley(self) -> List<List<Text>> {
  claim are_names_seen(result, self)

  sizes = @known_sizes else return [@known_reports]
  var trolleys = List<List<Text>>(), first = 0
  for size in sizes {
    trolleys.push(@known_reports[first..first + size])
    first += size
  }

  trolleys
}

// What's become of each known report, by its name then, unless it was voided and not corrected.
fn Decision.find_known(self, reported: [Transfer], known: Set<Text>) -> Map<Text, Known> {
  proved require every name: Text { known.has(name) == @known_reports.has(name) }
  claim are_found(result, self, reported)

  var found = Map<Text, Known>()
  for index, transfer in reported {
    invariant every name, one in found {
      known.has(name) and one.holder < reported.size and holds(reported[one.holder], name, self)
    }

    if transfer.route != @route { continue }

    reports = transfer.all_reports()
    for done, report in reports {
      invariant every i in 0..done {
        every name: Text {
          if goes_by(reports[i], name, self) { found.has(name) }
        }
      }

      if @name_for(report, known) is some(name) { found[name] = Known { report, holder: index } }
    }
  }

  found
}

fn Decision.trolleys_seen(self, found: Map<Text, Known>) -> List<List<Known>> {
  claim lists_those_seen(result, self, found)

  // Pairing them again gives much the same, unless a late record has moved one's time.
  sizes = @known_sizes else return paired_again(@route, found.values())

  var seen = List<List<Known>>(), first = 0
  for done, size in sizes {
    invariant first == sizes[..done].sum()

    trolley = still_together(@route, @known_reports[first..first + size], found)
    if trolley.size > 0 { seen.push(trolley) }
    first += size
  }

  seen
}

// What's left of the trolley that had these reports. A correction may show that one was another's.
fn still_together(route: Route, names: [Text], found: Map<Text, Known>) -> List<Known> {
  claim is_made_of(result, names, found)
  claim if any name in names { found.has(name) } { result.size > 0 }

  trolley = names.filter(name => found.has(name)).map(name => copy found[name])
  listed = Set.of(names)
  unchanged = trolley.filter(one => listed.has(name_of(one.report)))
  if unchanged.size == trolley.size or unchanged.is_empty() { return trolley }
  paired_again(route, trolley).first_where(part => part.has(unchanged[0]))
    else panic("each report is paired")
}

fn paired_again(route: Route, known: [Known]) -> List<List<Known>> {
  claim every trolley in result {
    every one in trolley { known.has(one) }
  }

  claim known.is_empty() or result.size > 0

  by_stamp = Map.of(known, one => (one.report.stamp, one))
  transfers.pair(route, known.map(one => one.report).sorted_by(report => report.stamp))
    .map(transfer => transfer.all_reports().map(report => copy by_stamp[report.stamp]))
}

// Each trolley that was `seen` keeps a transfer. If two want the same one, either may keep another
// of its own instead. Otherwise the later keeps its quantity of the most similar one.
fn left_over(
  seen: [List<Known>],
  known: [Known],
  reported: [Transfer],
  window: Window,
) -> Map<Size, Quantity> {
  claim every trolley in seen {
    any one in trolley { not result.has(one.holder) }
  }

  var left = Map.of(known, one => (one.holder, reported[one.holder].quantity()))
  var keepers = Map<Size, List<Known>>(), displaced = List<List<Known>>()
  for trolley in seen {
    holder = wanted_by(trolley, reported, window)
    if left.swap_remove(holder) is none {
      displaced.push(trolley)
    } else {
      keepers[holder] = trolley
    }
  }

  for trolley in displaced {
    (holder, quantity) =
      (wanted_by(trolley, reported, window), most_trusted(trolley).report.quantity)
    if (another_of(trolley, left) else another_of(keepers[holder], left)) is some(own) {
      _ = left.swap_remove(own)
      continue
    }

    similar = left.keys().min_by(index => (left[index] != quantity, (index - holder).abs(), index))
      else break
    match Quantity.of(left[similar] - quantity) {
      some(rest) => left[similar] = rest
      none => _ = left.swap_remove(similar)
    }
  }

  left
}

// The transfer with the trolley's most trusted report, unless that has another trolley's report
// from near the window, and leaves one that's too far from it to take the confirmation's place. One
// that's ruled to have gone at another time comes last, since the confirmation counted on this one.
fn wanted_by(trolley: [Known], reported: [Transfer], window: Window) -> Size {
  claim any one in trolley { one.holder == result }

  timely = trolley.filter(one => not is_ruled_away(reported[one.holder], window))
  holder = most_trusted(if timely.is_empty() { trolley } else { timely[..] }).holder

  // Sets keep this from taking time in the square of a ruled report's corrections.
  holders = Set.of(trolley.map(one => one.holder)).keys()
  distant = holders.first_where(index => not fits(reported[index], reported[holder].route, window))
    else return holder
  own = Set.of(trolley.map(one => one.report.stamp))
  is_needed = reported[holder].has_report(
    report => (reported[holder].ruled_times() is not none
        or not (is_too_early(report.stamp.at, window) or is_too_late(report.stamp.at, window)))
      and not own.has(report.stamp)
  )
  if is_needed { distant } else { holder }
}

// A transfer that's `left`, and has a report that gave the trolley's quantity.
fn another_of(trolley: [Known], left: Map<Size, Quantity>) -> Size? {
  quantity = most_trusted(trolley).report.quantity
  trolley.first_where(one => one.report.quantity == quantity and left.has(one.holder))?.holder
}

fn most_trusted(trolley: [Known]) -> read Known {
  trolley.min_by(one => Int(one.report.role)) else panic("a trolley has a report")
}

// ## Terms for the claims

// It has the decision's route, and is within half an hour of its window, by a ruling's times or
// else by its reports'.
spec fn is_near(transfer: Transfer, decision: Decision) -> Bool {
  opaque
  if transfer.ruled?.ruling.times is some(times) {
    return transfer.route == decision.route
      and times.left <= decision.window.until + 30m
      and if decision.window.after is some(after) { times.arrived >= after - 30m }
  }

  transfer.route == decision.route
    and (any report in transfer.reports + transfer.repeats {
      report.stamp.at <= decision.window.until + 30m
    })
    and if decision.window.after is some(after) {
      any report in transfer.reports + transfer.repeats { report.stamp.at >= after - 30m }
    }
}

spec fn is_named_by(report: Report, decision: Decision) -> Bool {
  decision.known_reports.has("{report.stamp.device}/{report.stamp.number}")
}

// The manager knew of it, or of a record that it corrects.
spec fn was_known(report: Report, decision: Decision) -> Bool {
  is_named_by(report, decision) or any number in report.replaces {
    decision.known_reports.has("{report.stamp.device}/{number}")
  }
}

spec fn is_late_report(transfer: Transfer, decision: Decision) -> Bool {
  opaque
  is_near(transfer, decision)
    and every report in transfer.reports + transfer.repeats { not was_known(report, decision) }
}

spec fn may_be_left_over(index: Int, decision: Decision, reported: [Transfer]) -> Bool {
  opaque
  has_mixed_reports(reported, decision) or is_parted_by_a_ruling(index, decision, reported)
}

// Without the rulings made since, each seen report in the transfer at `index` would be with another
// of its own trolley's, which is now in a different transfer.
spec fn is_parted_by_a_ruling(index: Int, decision: Decision, reported: [Transfer]) -> Bool {
  decision.without_later_rulings(reported) returns _
    and if decision.without_later_rulings(reported) returns paired {
      paired is some(unruled) and is_parted(index, decision, reported, unruled)
    }
}

spec fn is_parted(
  index: Int,
  decision: Decision,
  reported: [Transfer],
  unruled: [Transfer],
) -> Bool {
  opaque
  names = decision.known_reports
  sizes = decision.known_sizes else return lacks_partners(index, names, decision, reported, unruled)
  every nth in 0..sizes.size {
    lacks_partners(index, names_in(nth, sizes, names), decision, reported, unruled)
  }
}

spec fn lacks_partners(
  index: Int,
  names: [Text],
  decision: Decision,
  reported: [Transfer],
  unruled: [Transfer],
) -> Bool {
  every name in names {
    if reported.get(index) is some(own) and holds(own, name, decision) {
      any partner in names {
        (any whole in unruled {
          holds(whole, name, decision) and holds(whole, partner, decision)
        })
          and any other in 0..reported.size {
            other != index and holds(reported[other], partner, decision)
          }
      }
    }
  }
}

// A report that the manager knew of has been corrected, or is paired with one that came later.
spec fn has_mixed_reports(reported: [Transfer], decision: Decision) -> Bool {
  opaque
  any transfer in reported {
    (any report in transfer.reports + transfer.repeats { was_known(report, decision) })
      and any report in transfer.reports + transfer.repeats { not is_named_by(report, decision) }
  }
}

// The decision has this name for the report, and none for a later correction of it.
spec fn goes_by(report: Report, name: Text, decision: Decision) -> Bool {
  opaque

  claim if result { was_known(report, decision) }

  if is_named_by(report, decision) { return name == "{report.stamp.device}/{report.stamp.number}" }
  report.replaces.last_where(one => decision.known_reports.has("{report.stamp.device}/{one}"))
      is some(number)
    and name == "{report.stamp.device}/{number}"
}

spec fn holds(transfer: Transfer, name: Text, decision: Decision) -> Bool {
  transfer.route == decision.route
    and any report in transfer.reports + transfer.repeats { goes_by(report, name, decision) }
}

// The transfer at `index` has some of these reports, and no other transfer has any.
spec fn holds_alone(index: Int, names: [Text], decision: Decision, reported: [Transfer]) -> Bool {
  0 <= index < reported.size
    and (any name in names { holds(reported[index], name, decision) })
    and every other in 0..reported.size {
      every name in names { other == index or not holds(reported[other], name, decision) }
    }
}

// The names of the reports of the `nth` trolley that the manager saw.
spec fn names_in(nth: Int, sizes: [Int], names: [Text]) -> [Text] {
  size = sizes.get(nth) else return []
  first = sizes[..nth].sum()
  if 0 <= first <= first + size <= names.size { names[first..first + size] } else { [] }
}

// It has all that's left of a trolley that the manager saw, whatever reports have joined it. An
// older decision doesn't say which trolley each of its reports was of.
spec fn is_seen_trolley(index: Int, decision: Decision, reported: [Transfer]) -> Bool {
  opaque

  claim if result {
    0 <= index < reported.size and not is_late_report(reported[index], decision)
  }

  sizes =
    decision.known_sizes else return holds_alone(index, decision.known_reports, decision, reported)
  any nth in 0..sizes.size {
    holds_alone(index, names_in(nth, sizes, decision.known_reports), decision, reported)
  }
}

pub spec fn shared(shares: [Share]) -> Int { shares.sum(share => share.quantity) }

spec fn taken_from(confirmation: Int, shares: [List<Share>]) -> Int {
  shares.sum(own => own.sum(share => if share.confirmation == confirmation {
    share.quantity
  } else {
    0
  }))
}

spec fn Share.is_of(self, decision: Decision, index: Int, reported: [Transfer]) -> Bool {
  transfer = reported.get(index) else return false
  @quantity > 0
    and @window == decision.window
    and is_near(transfer, decision)
    and (is_late_report(transfer, decision) or may_be_left_over(index, decision, reported))
    and not is_seen_trolley(index, decision, reported)
}

// What was confirmed is split between what it still moves and its late reports' shares. No report
// has more shares than it holds, and nothing is left to move while a late report has room for it.
pub spec fn are_shared_out(found: [Standing], reported: [Transfer], shares: [List<Share>]) -> Bool {
  shares.size == reported.size
    and (every i in 0..reported.size {
      shared(shares[i]) <= reported[i].load() and every share in shares[i] {
        share.confirmation < found.size
          and share.is_of(found[share.confirmation].decision, i, reported)
      }
    })
    and every n, one in found {
      one.moves >= 0
        and one.moves + taken_from(n, shares) == (one.decision.confirmed else 0)
        and every i in 0..reported.size {
          if one.moves > 0 and is_late_report(reported[i], one.decision) {
            shared(shares[i]) == reported[i].load()
          }
        }
    }
}
