// Works out what's left over of the trolleys that the manager saw before a confirmation.
//
// A late report can take a seen one's partner, and a correction or a ruling can part two. So the
// seen reports may now be in more transfers than there were trolleys, and a transfer too many can
// be the trolley that was confirmed.
part proofs/leftovers

import graph { UnionFind }
import ./decisions { Decision, Seen, Sight }
import ./pairing
import ./records { Quantity }
import ./rulings { Name }
import ./transfers { Report, Route, Transfer }

// How much of each transfer is left over, by its position in `reported`.
pub fn find(decision: Decision, reported: [Transfer]) -> Map<Size, Quantity> {
  claim every index, _ in result { may_be_left_over(index, decision, reported) }
  claim every index, _ in result { not is_seen_trolley(index, decision, reported) }

  if decision.confirmed is none { return Map() }
  traced = Traced.if_changed(decision, reported) else return Map()

  // Each transfer that has a seen report is spare, until something keeps it.
  var spare = Map<Size, Quantity>()
  for trolley in traced.trolleys {
    for one in trolley.traces { spare[one.holder] = reported[one.holder].quantity() }
  }

  traced.keep_for_trolleys(edit spare)
  if spare.is_empty() { return spare }

  as_seen = traced.paired_as_seen()
  traced.keep_for_pieces(edit spare, as_seen)
  spare
}

// ## What has become of the seen trolleys

// A report that was seen under `name`, as it is now. `holder` is the position of its transfer.
data Trace { name: Name, report: Report, is_corrected: Bool, holder: Size }

// The reports of one seen trolley that still count.
data Trolley {
  traces: List<Trace>,
  has_lost_one: Bool,      // Another was voided, and not corrected.
  has_late_partner: Bool,  // One of them is paired with a report that wasn't seen.
} where traces.size > 0

// Transfers that have reports of the same seen trolley are in one tangle. `tangle_of` has each
// transfer's. Trolleys in different tangles have no say in each other's transfers.
type Traced {
  decision: read Decision,
  reported: [Transfer],
  trolleys: List<Trolley>,
  tangle_of: List<Size>,
}

// It's none unless a late report, a correction or an enforced ruling has touched a seen report.
// Nothing else leaves a transfer over.
fn Traced.if_changed(decision: Decision, reported: [Transfer]) -> Traced? {
  claim if result is some(traced) {
    identical(traced.decision, decision) and identical(traced.reported, reported)
  }

  claim if result is some(traced) { traced.is_true() and has_changed(decision, reported) }

  found = find_traces(decision, reported)
  mixed = with_late_partners(found, decision, reported)
  if mixed.is_empty() and not is_corrected_or_ruled(found, reported) { return none }

  proof a_change_is_real(found, mixed, decision, reported)
  trolleys = trolleys_in(decision.seen, found, mixed)
  traced = Traced { decision, reported, trolleys, tangle_of: tangles(trolleys, reported.size) }
  proof the_trolleys_are_true(traced, found, mixed)
  traced
}

// Where each seen report is among `reported`, unless it no longer counts.
fn find_traces(decision: Decision, reported: [Transfer]) -> Map<Name, Trace> {
  claim are_found(result, decision, reported)

  var found = Map<Name, Trace>()
  for index, transfer in reported {
    invariant every name, one in found { one.name == name and one.is_true(decision, reported) }

    if transfer.route != decision.route { continue }

    reports = transfer.all_reports()
    for done, report in reports {
      invariant every i in 0..done {
        every name: Name {
          if decisions.goes_by(reports[i], name, decision.seen) { found.has(name) }
        }
      }

      if decision.seen.name_for(report) is some(name) {
        found[name] = Trace {
          name,
          report,
          is_corrected: name.number != report.stamp.number,
          holder: index,
        }
      }
    }
  }

  found
}

// The positions of the transfers in which a seen report is paired with one that wasn't seen.
fn with_late_partners(
  found: Map<Name, Trace>,
  decision: Decision,
  reported: [Transfer],
) -> Set<Size> {
  claim are_mixed(result, found, decision, reported)

  var mixed = Set<Size>()
  for holder in holders(found.values()) {
    invariant are_mixed(mixed, found, decision, reported)

    if reported[holder].has_report(one => decision.seen.name_for(one) is none) { mixed.add(holder) }
  }

  mixed
}

fn is_corrected_or_ruled(found: Map<Name, Trace>, reported: [Transfer]) -> Bool {
  found.any((_, one) => one.is_corrected or reported[one.holder].is_enforced())
}

// The seen trolleys that still have a report.
fn trolleys_in(seen: Seen, found: Map<Name, Trace>, mixed: Set<Size>) -> List<Trolley> {
  claim every names in seen.trolleys { has_trolley_of(result, names, found, mixed) }

  var trolleys = List<Trolley>()
  for done, names in seen.trolleys {
    invariant every earlier in seen.trolleys[..done] {
      has_trolley_of(trolleys, earlier, found, mixed)
    }

    traces = names.filter(name => found.has(name)).map(name => copy found[name])
    if traces.is_empty() { continue }

    trolleys.push(Trolley {
      has_lost_one: traces.size < names.size,
      has_late_partner: traces.any(one => mixed.has(one.holder)),
      traces,
    })
  }

  trolleys
}

fn tangles(trolleys: [Trolley], transfer_count: Size) -> List<Size> {
  var sets = UnionFind()
  for trolley in trolleys {
    for one in trolley.traces { _ = sets.union(trolley.traces[0].holder, one.holder) }
  }

  sets.labels(transfer_count)
}

// Each is listed once. A ruled transfer can hold thousands of one trolley's reports.
fn holders(traces: [Trace]) -> List<Size> {
  claim every index in result {
    any one in traces { one.holder == index }
  }

  Set.of(traces.map(one => one.holder)).keys()
}

// How these reports pair if there are no others, and no rulings.
fn paired_alone(route: Route, traces: [Trace]) -> List<List<Trace>> {
  claim every trolley in result {
    every one in trolley { traces.has(one) }
  }

  claim traces.is_empty() or result.size > 0

  by_stamp = Map.of(traces, one => (one.report.stamp, one))
  pairing.pair_route(route, traces.map(one => one.report).sorted_by(report => report.stamp))
    .map(transfer => transfer.all_reports().map(report => copy by_stamp[report.stamp]))
}

// ## Each seen trolley keeps a transfer

// If two want the same one, the later is made up for once all the others have theirs.
fn Traced.keep_for_trolleys(self, edit spare: Map<Size, Quantity>) {
  claim every trolley in @trolleys {
    any one in trolley.traces { not spare.has(one.holder) }
  }

  var keepers = Map<Size, List<Trace>>(), displaced = List<List<Trace>>()
  cores = @cores()
  for done, core in cores {
    invariant every earlier in cores[..done] {
      any one in earlier { not spare.has(one.holder) }
    }

    holder = @wanted_by(core)
    if spare.swap_remove(holder) is none { displaced.push(core) } else { keepers[holder] = core }
  }

  for core in displaced { @make_up_for(core, keepers, edit spare) }
}

// The reports that speak for each trolley.
fn Traced.cores(self) -> List<List<Trace>> {
  claim every trolley in @trolleys {
    any core in result {
      every one in core { trolley.traces.has(one) }
    }
  }

  if @decision.seen.is_by_trolley { return @trolleys.map(one => one.core(@decision.route)) }

  // Pairing them again gives much the same, unless a late record has moved one's time.
  @trolleys.flat_map(one => paired_alone(@decision.route, one.traces))
}

// A correction may show that a report was another trolley's, and then it has no say for this one.
fn Trolley.core(self, route: Route) -> List<Trace> {
  claim every one in result { @traces.has(one) }

  unchanged = @traces.filter(one => not one.is_corrected)
  if unchanged.size == @traces.size or unchanged.is_empty() { return @traces }
  paired_alone(route, @traces).first_where(part => part.has(unchanged[0]))
    else panic("each report is paired")
}

// Another trolley has kept the transfer that this one wanted. Either may keep another of its own
// instead. Otherwise this one keeps its quantity of the most similar transfer in their tangle. If a
// ruling joined them, the manager saw a trolley too many, so that can be in any tangle.
fn Traced.make_up_for(
  self,
  core: [Trace],
  keepers: Map<Size, List<Trace>>,
  edit spare: Map<Size, Quantity>,
) {
  claim every index, _ in spare { (old spare).has(index) }

  (holder, quantity) = (@wanted_by(core), most_trusted(core).report.quantity)
  if (another_of(core, spare) else another_of(keepers[holder], spare)) is some(own) {
    _ = spare.swap_remove(own)
    return
  }

  is_joined = @reported[holder].is_enforced()
  open = spare.keys().filter(index => is_joined or @tangle_of[index] == @tangle_of[holder])
  similar =
    open.min_by(index => (spare[index] != quantity, (index - holder).abs(), index)) else return
  match Quantity.of(spare[similar] - quantity) {
    some(rest) => spare[similar] = rest
    none => _ = spare.swap_remove(similar)
  }
}

// The transfer with the most trusted of these reports. One that's ruled to have gone at another
// time comes last, since the confirmation counted on this trolley being near the window.
fn Traced.wanted_by(self, traces: [Trace]) -> Size {
  claim any one in traces { one.holder == result }

  (route, window) = (@decision.route, @decision.window)
  timely = traces.filter(one => not decisions.is_ruled_away(@reported[one.holder], window))
  holder = most_trusted(if timely.is_empty() { traces } else { timely[..] }).holder

  // A transfer that's far from the window can't take the confirmation's place. So the trolley
  // keeps that one instead, if it frees another trolley's report that can.
  distant = holders(traces)
      .first_where(index => not decisions.fits(@reported[index], route, window))
    else return holder
  own = Set.of(traces.map(one => one.report.stamp))
  is_timed = @reported[holder].ruled_times() is not none
  frees_another = @reported[holder].has_report(
    report => (is_timed or decisions.is_in_reach(report.stamp.at, window))
      and not own.has(report.stamp)
  )
  if frees_another { distant } else { holder }
}

// A spare transfer with one of these reports that gave the trolley's quantity.
fn another_of(core: [Trace], spare: Map<Size, Quantity>) -> Size? {
  quantity = most_trusted(core).report.quantity
  core.first_where(one => one.report.quantity == quantity and spare.has(one.holder))?.holder
}

fn most_trusted(traces: [Trace]) -> read Trace {
  traces.min_by(one => Int(one.report.role)) else panic("a trolley has a report")
}

// ## Each piece that would be apart anyway keeps one too

// A void or a withdrawn ruling can split a trolley as well, but that shows no other trolley. So
// each piece that's apart even `as_seen` keeps a transfer, unless it has one already.
fn Traced.keep_for_pieces(self, edit spare: Map<Size, Quantity>, as_seen: [Transfer]) {
  proved require @is_true()
  claim every index, _ in spare { (old spare).has(index) }
  claim every index, _ in spare { is_parted(index, @decision, @reported, as_seen) }

  before = find_traces(@decision, as_seen)
  for done, trolley in @trolleys {
    invariant every earlier in @trolleys[..done] {
      earlier.is_changed() or earlier.keeps_one_for_each_piece(before, spare)
    }

    if not trolley.shows_another(@decision.route) {
      @keep_one_each(edit spare, trolley.pieces(before))
    }
  }

  prove every index, _ in spare { is_parted(index, @decision, @reported, as_seen) } by {
    what_is_left_was_parted(index, self, as_seen, before, spare)
  }
}

// Whether its own reports show that there was another trolley, whatever else has split it. A late
// partner does. So does a correction after which they no longer fit each other, but once one has
// been voided, only a clash of trips can be put down to the correction.
fn Trolley.shows_another(self, route: Route) -> Bool {
  claim if result { @is_changed() }

  if @has_late_partner { return true }
  @traces.any(one => one.is_corrected)
    and (not @has_lost_one or Set.of(@traces.filter_map(one => one.report.trip)).size > 1)
    and paired_alone(route, @traces).size > 1
}

// Its reports, grouped by the transfers that had them `before`.
fn Trolley.pieces(self, before: Map<Name, Trace>) -> List<List<Trace>> {
  claim @is_split_into(result, before)

  var pieces = Map<Size, List<Trace>>()
  for done, one in @traces {
    invariant every earlier in @traces[..done] {
      before.get(earlier.name) is some(was) and pieces.has(was.holder)
    }

    invariant every whole, piece in pieces {
      every other in piece {
        @traces.has(other) and before.get(other.name)?.holder == whole
      }
    }

    pieces.get_or_insert(before[one.name].holder, []).push(one)
  }

  pieces.values()
}

fn Traced.keep_one_each(self, edit spare: Map<Size, Quantity>, pieces: [List<Trace>]) {
  claim every index, _ in spare { (old spare).has(index) }
  claim every piece in pieces {
    any one in piece { not spare.has(one.holder) }
  }

  for piece in pieces {
    if piece.all(one => spare.has(one.holder)) { _ = spare.swap_remove(@wanted_by(piece)) }
  }
}

// The seen reports that still count, as they'd be paired but for the late reports, corrections and
// rulings since. Each tangle is paired by itself.
fn Traced.paired_as_seen(self) -> List<Transfer> {
  // A ruling can only be changed by making it again, so one with the same reports isn't new.
  var earlier = Set<List<Name>>()
  if @decision.sight is some(sight) {
    earlier.extend(sight.ruled.map(one => one.ruling.reports.sorted()))
  }

  var paired = List<Transfer>()
  for _, tangle in @trolleys.group_by(one => @tangle_of[one.traces[0].holder]) {
    paired.append(@tangle_as_seen(tangle, earlier))
  }

  paired
}

// `earlier` has the reports of each ruling that there was at the decision.
fn Traced.tangle_as_seen(self, tangle: [Trolley], earlier: Set<List<Name>>) -> List<Transfer> {
  (route, traces) = (@decision.route, tangle.flat_map(one => one.traces))

  // What a corrected report said before isn't kept. With none voided, they'd be just as seen.
  if traces.any(one => one.is_corrected) and not tangle.any(one => one.has_lost_one) {
    return tangle.map(trolley => Transfer { route, reports: trolley.traces.map(one => one.report) })
  }

  today = holders(traces).map(index => copy @reported[index])
  if not tangle.any(one => one.has_late_partner) and not today.any(one => one.is_enforced()) {
    return today
  }

  sight = Sight.of(today).under(one => earlier.has(one.ruling.reports.sorted()))
  pairing.pair_route(
    route,
    sight.free.filter(one => @decision.seen.name_for(one) is not none),
    sight.ruled,
  )
}

// ## Terms for the claims

pub spec fn may_be_left_over(index: Int, decision: Decision, reported: [Transfer]) -> Bool {
  opaque
  has_changed(decision, reported)
    and Traced.if_changed(decision, reported) returns _
    and if Traced.if_changed(decision, reported) returns changed {
      changed is some(traced)
        and traced.paired_as_seen() returns _
        and if traced.paired_as_seen() returns as_seen {
          is_parted(index, decision, reported, as_seen)
        }
    }
}

spec fn has_changed(decision: Decision, reported: [Transfer]) -> Bool {
  (any names in decision.seen.trolleys { is_changed(names, decision, reported) })
    or any one in reported { one.route == decision.route and one.is_enforced() }
}

// Each seen trolley with a report in the transfer at `index` has been changed itself. Or else, with
// just what was seen, that report would be with another of its own that's now somewhere else.
spec fn is_parted(
  index: Int,
  decision: Decision,
  reported: [Transfer],
  as_seen: [Transfer],
) -> Bool {
  opaque
  every names in decision.seen.trolleys { may_give_up(index, names, decision, reported, as_seen) }
}

spec fn may_give_up(
  index: Int,
  names: [Name],
  decision: Decision,
  reported: [Transfer],
  as_seen: [Transfer],
) -> Bool {
  is_changed(names, decision, reported) or lacks_partners(index, names, decision, reported, as_seen)
}

spec fn lacks_partners(
  index: Int,
  names: [Name],
  decision: Decision,
  reported: [Transfer],
  as_seen: [Transfer],
) -> Bool {
  every name in names {
    if reported.get(index) is some(own) and holds(own, name, decision) {
      any partner in names {
        (any whole in as_seen {
          holds(whole, name, decision) and holds(whole, partner, decision)
        })
          and any other in 0..reported.size {
            other != index and holds(reported[other], partner, decision)
          }
      }
    }
  }
}

// One of these reports has been corrected, or is paired with one that the manager hadn't seen.
spec fn is_changed(names: [Name], decision: Decision, reported: [Transfer]) -> Bool {
  opaque
  any name in names {
    has_late_partner(name, decision, reported)
      or any transfer in reported { holds_correction(transfer, name, decision) }
  }
}

spec fn has_late_partner(name: Name, decision: Decision, reported: [Transfer]) -> Bool {
  any transfer in reported {
    holds(transfer, name, decision) and has_late_report(transfer, decision)
  }
}

spec fn has_late_report(transfer: Transfer, decision: Decision) -> Bool {
  opaque
  any report in transfer.reports + transfer.repeats {
    not decisions.was_seen(report, decision.seen)
  }
}

spec fn holds_correction(transfer: Transfer, name: Name, decision: Decision) -> Bool {
  any report in transfer.reports + transfer.repeats {
    decisions.goes_by(report, name, decision.seen)
      and not decisions.is_named_by(report, decision.seen)
  }
}

spec fn holds(transfer: Transfer, name: Name, decision: Decision) -> Bool {
  transfer.route == decision.route and any report in transfer.reports + transfer.repeats {
    decisions.goes_by(report, name, decision.seen)
  }
}

// The transfer at `index` has some of these reports, and no other transfer has any.
spec fn holds_alone(index: Int, names: [Name], decision: Decision, reported: [Transfer]) -> Bool {
  0 <= index < reported.size
    and (any name in names { holds(reported[index], name, decision) })
    and every other in 0..reported.size {
      every name in names { other == index or not holds(reported[other], name, decision) }
    }
}

// It has all that's left of a trolley that the manager saw, whatever reports have joined it.
pub spec fn is_seen_trolley(index: Int, decision: Decision, reported: [Transfer]) -> Bool {
  opaque

  claim if result {
    0 <= index < reported.size and not decisions.is_late_report(reported[index], decision)
  }

  any names in decision.seen.trolleys { holds_alone(index, names, decision, reported) }
}
