// Pairs up the reports that a sender, a runner and a receiver make of the same trolley.
import json { Json }
import ./codes { Code }
import ./ledger { Shelf }
import ./records { Load, Quantity, Stamp, ahead_of_records }
import ./rulings { Name, Ruling, Times }

// How far apart two reports of one trolley may be, unless they share a trip's label. It allows for
// the walk, for logging late and for clocks that differ.
pub const pairing_window = 30m

// How many reports may be paired again, in all, to find which of a route's rulings regroup them.
// Without a limit, one handheld's reports could be paired once for each ruling.
const max_paired_again = 40_000

pub data Route is Ordered { from: Code, to: Code, product: Code }

pub fn Route.of(load: Load) -> Route {
  Route { from: load.from, to: load.to, product: load.product }
}

pub fn Route.between(source: Shelf, destination: Shelf) -> Route {
  Route { from: source.place, to: destination.place, product: destination.product }
}

pub fn Route.source(self) -> Shelf { Shelf { place: @from, product: @product } }
pub fn Route.destination(self) -> Shelf { Shelf { place: @to, product: @product } }

pub fn Route.touches(self, shelf: Shelf) -> Bool {
  @product == shelf.product and (@from == shelf.place or @to == shelf.place)
}

// In the order in which their quantities are trusted.
pub type Role = receiver | runner | sender
pub Role is Json

pub fn Role.of(load: Load, device_place: Code?) -> Role {
  place = device_place else return :runner
  if place == load.to { :receiver } else { :sender }
}

// If it's a correction, `replaces` has the numbers under which it was entered before.
pub data Report {
  stamp: Stamp,
  role: Role,
  quantity: Quantity,
  trip: Code?,
  replaces: List<Int> = [],
}

// A ruling, and the reports that it says are one trolley. Some may correct those that it was given.
pub data Ruled { ruling: Ruling, named: List<Report> } where named.size > 0

// What a ruling had to do with the pairing of a transfer.
pub type RulingState =
  | unruled
  | as_listed(Frozen<Ruled>)  // It was paired without the ruling, which agrees with it.
  | enforced(Frozen<Ruled>)   // It began as the ruling's reports, and others may have joined them.

// One trolley, and every report of it. If it has several in one role, by a docket or a ruling, the
// earliest stands for them in `reports`, and the rest are `repeats`.
pub data Transfer {
  route: Route,
  reports: List<Report>,
  repeats: List<Report> = [],
  state: RulingState = :unruled,
} where reports.size > 0

// Its ruling, whether that's enforced or not.
pub fn Transfer.ruled(self) -> read Ruled? {
  match @state {
    :unruled => none
    :as_listed(ruled) | :enforced(ruled) => ruled.value
  }
}

pub fn Transfer.is_enforced(self) -> Bool { @state is :enforced(_) }

pub fn Transfer.all_reports(self) -> List<Report> { @reports + @repeats }

pub fn Transfer.names(self) -> List<Name> { @all_reports().map(report => Name.of(report)) }

pub fn Transfer.has_report(self, is_wanted: fn(Report) -> Bool) -> Bool {
  @reports.any(is_wanted) or @repeats.any(is_wanted)
}

pub fn Transfer.quantity(self) -> Quantity {
  // However many report it, it moves what the manager said, or else what one of them did.
  claim match @ruled()?.ruling.quantity {
    some(ruled) => result == ruled
    none => any report in @reports { report.quantity == result }
  }

  claim result == @load()

  if @ruled()?.ruling.quantity is some(ruled) { return ruled }
  (@reports.min_by(report => Int(report.role)) else panic("a transfer has a report")).quantity
}

pub fn Transfer.is_disputed(self) -> Bool {
  @ruled()?.ruling.quantity is none and @has_report(report => report.quantity != @quantity())
}

fn Transfer.is_reported_by(self, role: Role) -> Bool { @reports.any(report => report.role == role) }

// Each has a trip, and they have none in common. Only a ruled transfer can have several.
pub fn Transfer.is_on_another_trip(self, other: Transfer) -> Bool {
  @has_report(one => one.trip is not none)
    and other.has_report(one => one.trip is not none)
    and not @has_report(a => other.has_report(b => Evidence.same_trip.links(a, b)))
}

// If a ruling gives these, they stand for all of its reports' times, except in pairing.
pub fn Transfer.ruled_times(self) -> Times? { @ruled()?.ruling.times }

pub fn Transfer.is_timed_by(self, role: Role) -> Bool {
  if @ruled_times() is none { @is_reported_by(role) } else { role != :runner }
}

pub fn Transfer.first_reported(self) -> Stamp {
  if @ruled_times() is some(times) { return ahead_of_records(times.left) }
  (@reports.min_by(report => report.stamp) else panic("a transfer has a report")).stamp
}

pub fn Transfer.last_reported(self) -> Stamp {
  if @ruled_times() is some(times) { return ahead_of_records(times.arrived) }
  (@reports.max_by(report => report.stamp) else panic("a transfer has a report")).stamp
}

// Each end goes by its own report if it made one, since that's in order with its sales and counts.
pub fn Transfer.left(self) -> Stamp {
  if @ruled_times() is not none { return @first_reported() }
  own = @reports.first_where(report => report.role == :sender) else return @first_reported()
  own.stamp
}

pub fn Transfer.arrived(self) -> Stamp {
  if @ruled_times() is not none { return @last_reported() }
  own = @reports.first_where(report => report.role == :receiver) else return @last_reported()
  own.stamp
}

// ## Dockets that are logged more than once

// On one route, the role says which place logged it.
data Docket { role: Role, trip: Code, quantity: Quantity }

fn Report.docket(self) -> Docket? {
  if @role == :runner { return none }
  Docket { role: @role, trip: try @trip, quantity: @quantity }
}

fn Transfer.is_repeated_by(self, report: Report) -> Bool {
  report.docket() is not none
    and report.docket() == @reports[0].docket()
    and Evidence.same_time.links(@reports[0], report)
    and not @has_report(one => one.stamp.device == report.stamp.device)
}

// A transfer for each report, except that a repeat joins the earliest that it can.
fn gather_repeats(route: Route, reports: [Report]) -> List<Transfer> {
  proved require reports.sorted((a, b) => a.stamp.at < b.stamp.at)
  claim every one in result {
    one.route == route and one.state is :unruled and one.is_plausible()
  }

  claim has_lone_reports_in_order(result)
  claim every report: Report {
    times_used(result, report) == reports.count(one => one == report)
  }

  // `positions` has each docket's transfers. A device tries each of them just once.
  var alone = List<Transfer>(), positions = Map<Docket, List<Size>>()
  var tried = Map<(Docket, Text), Size>()
  for done, report in reports {
    invariant every one in alone {
      one.route == route
        and one.state is :unruled
        and one.reports.size == 1
        and one.is_plausible()
        and every later in done..reports.size { one.reports[0].stamp.at <= reports[later].stamp.at }
    }

    invariant every other: Report {
      times_used(alone, other) == reports[..done].count(one => one == other)
    }

    if report.docket() is some(docket) {
      edit same = positions.get_or_insert(docket, [])
      edit next = tried.get_or_insert((docket, report.stamp.device), 0)
      if same[next..].find_where(index => alone[index].is_repeated_by(report)) is some(skipped) {
        alone[same[next + skipped]].repeats.push(report)
        next += skipped + 1
        continue
      }

      same.push(alone.size)
      next = same.size
    }

    alone.push(Transfer { route, reports: [report] })
  }

  alone
}

// ## Ruled trolleys

fn Ruled.first_named(self) -> Stamp {
  (@named.min_by(report => report.stamp) else panic("a ruling has a report")).stamp
}

// Whether it could be just a transfer that the manager saw listed.
fn Ruled.may_be_as_listed(self) -> Bool {
  @ruling.times is none and pair_around(@ruling.route, @named, []).any(one => @agrees_with(one))
}

fn Ruled.agrees_with(self, transfer: Transfer) -> Bool {
  transfer.state is :unruled
    and (@ruling.quantity is none or @ruling.quantity == transfer.quantity())
    and @named.all(one => transfer.reports.has(one) or transfer.repeats.has(one))
}

fn Ruled.is_close_to(self, report: Report) -> Bool {
  at = report.stamp.at
  @named.any(one => are_in_reach(one.stamp.at, at))
    or (@ruling.times is some(times)
      and (are_in_reach(times.left, at) or are_in_reach(times.arrived, at)))
}

// It has the time, the quantity and the trip of each report that it names, and its own.
fn Ruled.links(self, report: Report, evidence: Evidence) -> Bool {
  match evidence {
    :same_trip => @named.any(one => evidence.links(one, report))
    :same_quantity => @is_close_to(report)
      and (@ruling.quantity == report.quantity
        or @named.any(one => one.quantity == report.quantity))
    :same_time => @is_close_to(report)
  }
}

// `own` has its named reports, and the repeats so far.
fn Ruled.is_repeated_by(self, report: Report, own: [Report]) -> Bool {
  not own.any(one => one.stamp.device == report.stamp.device)
    and @named.any(one => one.docket() == report.docket())
    and @is_close_to(report)
}

// A transfer for each ruling, with any repeats of its dockets. Also returns the other `reports`.
fn gather_ruled(route: Route, ruled: [Ruled], reports: [Report]) -> (List<Transfer>, List<Report>) {
  proved require reports.sorted((a, b) => a.stamp.at < b.stamp.at)
  claim result.1.sorted((a, b) => a.stamp.at < b.stamp.at)
  claim result.0.size == ruled.size and every i, one in result.0 {
    one.route == route and one.is_ruled_as(ruled[i]) and one.is_plausible()
  }

  claim every given: Ruled {
    times_ruled(result.0, given) == ruled.count(one => one == given)
  }

  claim every report: Report {
    times_used(result.0, report) + result.1.count(one => one == report)
      == times_named(ruled, report) + reports.count(one => one == report)
  }

  var own = ruled.map(one => one.named), others = List<Report>()
  for done, report in reports {
    invariant own.size == ruled.size and every i, one in ruled { one.is_gathered_in(own[i]) }
    invariant others.sorted((a, b) => a.stamp.at < b.stamp.at)
      and every one in others { reports[..done].has(one) }
    invariant every other: Report {
      own.sum(group => group.count(one => one == other)) + others.count(one => one == other)
        == times_named(ruled, other) + reports[..done].count(one => one == other)
    }

    match first_repeated(report, ruled, own) {
      some(index) => own[index].push(report)
      none => others.push(report)
    }
  }

  (List.filled_by(ruled.size, index => ruled[index].transfer(route, own[index])), others)
}

fn first_repeated(report: Report, ruled: [Ruled], own: [List<Report>]) -> Size? {
  claim if result is some(index) {
    index < ruled.size and any one in ruled[index].named { one.role == report.role }
  }

  if report.docket() is none { return none }
  for index, one in ruled {
    if one.is_repeated_by(report, own[index]) { return index }
  }

  none
}

fn Ruled.transfer(self, route: Route, own: [Report]) -> Transfer {
  proved require @is_gathered_in(own)
  claim result.route == route and result.is_ruled_as(self) and result.is_plausible()
  claim every report: Report {
    result.times_listed(report) == own.count(one => one == report)
  }

  var reports = List<Report>(), repeats = List<Report>()
  sorted = own.sorted_by(one => one.stamp)
  for done, report in sorted {
    invariant have_different_roles(reports)
    invariant every repeat in repeats {
      own.has(repeat) and any one in reports { one.role == repeat.role }
    }

    invariant every other: Report {
      reports.count(one => one == other) + repeats.count(one => one == other)
        == sorted[..done].count(one => one == other)
    }

    if reports.any(one => one.role == report.role) {
      repeats.push(report)
    } else {
      reports.push(report)
    }
  }

  Transfer { route, reports, repeats, state: :enforced(Frozen.of(copy self)) }
}

// ## Pairing

type Evidence = same_trip | same_quantity | same_time

fn are_in_reach(a: Moment, b: Moment) -> Bool {
  a - b <= pairing_window and b - a <= pairing_window
}

fn Evidence.links(self, a: Report, b: Report) -> Bool {
  is_close = are_in_reach(a.stamp.at, b.stamp.at)
  match self {
    :same_trip => a.trip is not none and a.trip == b.trip
    :same_quantity => is_close and a.quantity == b.quantity
    :same_time => is_close
  }
}

fn are_different_trolleys(a: Report, b: Report) -> Bool {
  a.role == b.role or (a.trip is not none and b.trip is not none and a.trip != b.trip)
}

fn can_merge(a: Transfer, b: Transfer, evidence: Evidence) -> Bool {
  if a.state is not :unruled { return a.can_take(b, evidence) }
  if b.state is not :unruled { return b.can_take(a, evidence) }
  a.reports.all(x => b.reports.all(y => not are_different_trolleys(x, y)))
    and a.reports.any(x => b.reports.any(y => evidence.links(x, y)))
}

// Whether `other` can join this enforced ruling's transfer. Roles come first, since that rules out
// all of one handheld's reports cheaply.
fn Transfer.can_take(self, other: Transfer, evidence: Evidence) -> Bool {
  claim if result { other.state is :unruled and share_no_role(self, other) }

  @state is :enforced(ruled)
    and other.state is :unruled
    and not other.reports.any(report => @is_reported_by(report.role))
    and not @is_on_another_trip(other)
    and other.reports.any(
      report => ruled.links(report, evidence) or @reports.any(one => evidence.links(one, report))
    )
}

// Each joins the earliest that it can. Joining the nearest could strand two reports of a run of
// like trolleys, and so move one of them twice.
fn merge(transfers: [Transfer], evidence: Evidence) -> List<Transfer> {
  proved require every one in transfers { one.is_plausible() }
  proved require has_lone_reports_in_order(transfers)
  claim every one in result {
    one.is_plausible() and any given in transfers { given.route == one.route }
  }

  claim has_lone_reports_in_order(result)
  claim if evidence == :same_time { are_all_different(result) }
  claim every report: Report { times_used(result, report) == times_used(transfers, report) }
  claim every ruled: Ruled { times_ruled(result, ruled) == times_ruled(transfers, ruled) }
  claim every j in 0..result.size {
    every i in 0..j {
      if are_alone(result[i], result[j]) { not can_merge(result[i], result[j], evidence) }
    }
  }

  // For each role, the positions in `merged` that began with another. Only those are searched, so
  // that one handheld's reports aren't compared with each other.
  var merged = List<Transfer>(), open_to = List.filled(Role.all.size, List<Size>())
  for done, transfer in transfers {
    invariant every one in merged {
      one.is_plausible() and any given in transfers { given.route == one.route }
    }

    invariant every one in merged {
      every later in done..transfers.size {
        if are_alone(one, transfers[later]) {
          one.reports[0].stamp.at <= transfers[later].reports[0].stamp.at
        }
      }
    }

    invariant if evidence == :same_time { are_all_different(merged) }
    invariant every ruled: Ruled {
      times_ruled(merged, ruled) == times_ruled(transfers[..done], ruled)
    }

    invariant open_to.size == Role.all.size
      and every role: Role { lists_all_open_to(role, open_to[Int(role)], merged) }

    own = transfer.reports[0].role
    match open_to[Int(own)].first_where(earlier => can_merge(merged[earlier], transfer, evidence)) {
      some(index) => {
        spec before = merged
        merged[index].reports.extend(transfer.reports)
        merged[index].repeats.extend(transfer.repeats)
        if transfer.state is not :unruled { merged[index].state = transfer.state }
        prove every other in 0..merged.size {
          if evidence == :same_time and other != index {
            not could_be_joined(merged[index], merged[other])
              and not could_be_joined(merged[other], merged[index])
          }
        } by {
          if merged[index].state is :unruled and before[other].state is :unruled {
            a_later_report_joins_no_others(before[index], transfer, merged[index], before[other])
          }
        }
      }
      none => {
        for role in Role.all {
          if role != own { open_to[Int(role)].push(merged.size) }
        }

        merged.push(transfer)
      }
    }
  }

  merged
}

// A ruled transfer's times may be far apart, so a report that joins it can bring another in reach.
fn merge_fully(transfers: [Transfer], evidence: Evidence) -> List<Transfer> {
  proved require every one in transfers { one.is_plausible() }
  proved require has_lone_reports_in_order(transfers)
  claim every one in result {
    one.is_plausible() and any given in transfers { given.route == one.route }
  }

  claim has_lone_reports_in_order(result)
  claim if evidence == :same_time { are_all_different(result) }
  claim every report: Report { times_used(result, report) == times_used(transfers, report) }
  claim every ruled: Ruled { times_ruled(result, ruled) == times_ruled(transfers, ruled) }

  merged = merge(transfers, evidence)
  is_open = merged.any(
    one => one.is_enforced()
      and one.reports.size == 2
      and merged.any(third => one.can_take(third, evidence))
  )
  if is_open { merge(merged, evidence) } else { merged }
}

// One trolley's dispatch may have been paired with another's receipt, which leaves two reports
// alone. `transfers` are in order of time.
fn pair_anew(take transfers: List<Transfer>) -> List<Transfer> {
  proved require every one in transfers { one.is_plausible() }
  proved require has_lone_reports_in_order(transfers) and are_all_different(transfers)
  claim every one in result {
    one.is_plausible() and any given in transfers { given.route == one.route }
  }

  claim are_all_different(result)
  claim every report: Report { times_used(result, report) == times_used(transfers, report) }
  claim every ruled: Ruled { times_ruled(result, ruled) == times_ruled(transfers, ruled) }

  var lone = transfers.filter(one => one.reports.size == 1)
  var kept = List<Transfer>(), made = List<Transfer>()
  joint = transfers.filter(one => one.reports.size != 1)

  // A ruled transfer may be close to a report that's far from its first.
  reach = if transfers.any(one => one.is_enforced()) { forever } else { pairing_window }
  for done, transfer in joint {
    invariant every one in lone { one.reports.size == 1 and transfers.has(one) }
    invariant has_lone_reports_in_order(lone) and are_all_different(lone)
    invariant every one in kept { one.reports.size > 1 and transfers.has(one) }
    invariant every one in made {
      one.reports.size > 1
        and one.is_plausible()
        and any given in transfers { given.route == one.route }
    }

    invariant every report: Report {
      times_used(kept, report)
          + times_used(made, report)
          + times_used(lone, report)
          + times_used(joint[done..], report)
        == times_used(transfers, report)
    }

    invariant every ruled: Ruled {
      times_ruled(kept, ruled)
          + times_ruled(made, ruled)
          + times_ruled(lone, ruled)
          + times_ruled(joint[done..], ruled)
        == times_ruled(transfers, ruled)
    }

    if transfer.can_be_halved() {
      (a, b) = transfer.halves()
      if new_partners(a, b, lone, reach) is some((first, second)) {
        made.push(pair_of(a, lone[first]))
        made.push(pair_of(b, lone[second]))
        lone.remove(max(first, second))
        lone.remove(min(first, second))
        continue
      }
    }

    kept.push(transfer)
  }

  if made.is_empty() { return transfers }

  // A third report that clashed with the old pair may fit a new one.
  if made.any(one => lone.any(third => can_merge(one, third, :same_time))) {
    return merge(merge(kept + made + lone, :same_quantity), :same_time)
  }

  proof new_pairs_are_different(transfers, kept, made, lone)
  kept + made + lone
}

// The positions in `lone` of the reports that take a transfer's two halves, if it gives them up.
fn new_partners(a: Transfer, b: Transfer, lone: [Transfer], reach: Duration) -> (Size, Size)? {
  claim if result is some((first, second)) {
    first != second
      and first < lone.size
      and may_be_paired(a, lone[first])
      and second < lone.size
      and may_be_paired(b, lone[second])
  }

  if can_merge(a, b, :same_trip) { return none }

  first = try earliest_partner(a, lone, :same_time, reach)
  second = try earliest_partner(b, lone, :same_time, reach)
  var choices = List<(Size, Size)>()
  if not can_merge(a, b, :same_quantity) { choices.push((first, second)) }
  if earliest_partner(a, lone, :same_quantity, reach) is some(equal) {
    choices.push((equal, second))
  }

  if earliest_partner(b, lone, :same_quantity, reach) is some(equal) {
    choices.push((first, equal))
  }

  (i, j) = try choices.min_by(((x, y)) => (min(x, y), max(x, y)))
  if i == j { panic("a report that fits both would have joined them") }
  (i, j)
}

fn earliest_partner(
  half: Transfer,
  lone: [Transfer],
  evidence: Evidence,
  reach: Duration,
) -> Size? {
  claim if result is some(index) {
    index < lone.size and (evidence == :same_trip or may_be_paired(half, lone[index]))
  }

  at = half.reports[0].stamp.at
  first = lone.partition_point(one => one.reports[0].stamp.at < at - reach)
  past = lone.partition_point(one => one.reports[0].stamp.at <= at + reach)
  for index in first..past {
    if can_merge(half, lone[index], evidence) { return index }
  }

  none
}

// The reports that a ruling names stay together.
fn Transfer.can_be_halved(self) -> Bool {
  @reports.size == 2 and not @reports.all(report => @is_ruled_in(report.role))
}

fn Transfer.is_ruled_in(self, role: Role) -> Bool {
  claim result == @has_named(role)

  @ruled() is some(ruled) and ruled.named.any(one => one.role == role)
}

// Each report takes its repeats with it, and any ruling that names one of them.
fn Transfer.halves(self) -> (Transfer, Transfer) {
  proved require @reports.size == 2 and @is_plausible()
  proved require not (@has_named(@reports[0].role) and @has_named(@reports[1].role))
  claim result.0.route == @route and result.0.reports == [@reports[0]] and result.0.is_plausible()
  claim result.1.route == @route and result.1.reports == [@reports[1]] and result.1.is_plausible()
  claim every report: Report {
    result.0.times_listed(report) + result.1.times_listed(report) == @times_listed(report)
  }

  claim (result.0.state == @state and result.1.state is :unruled)
    or (result.0.state is :unruled and result.1.state == @state)

  role = @reports[0].role
  (
    Transfer {
      route: @route,
      reports: [@reports[0]],
      repeats: @repeats.filter(one => one.role == role),
      state: if @is_ruled_in(role) { @state } else { :unruled },
    },
    Transfer {
      route: @route,
      reports: [@reports[1]],
      repeats: @repeats.filter(one => one.role != role),
      state: if @is_ruled_in(role) { :unruled } else { @state },
    },
  )
}

fn pair_of(a: Transfer, b: Transfer) -> Transfer {
  proved require a.is_plausible() and b.is_plausible()
  proved require a.reports.size == 1 and b.reports.size == 1 and may_be_paired(a, b)
  claim result.route == a.route and result.reports.size == 2 and result.is_plausible()
  claim every report: Report {
    result.times_listed(report) == a.times_listed(report) + b.times_listed(report)
  }

  claim result.state == if a.state is :unruled { b.state } else { a.state }

  is_first = a.reports[0].stamp < b.reports[0].stamp
  Transfer {
    route: a.route,
    reports: if is_first { a.reports + b.reports } else { b.reports + a.reports },
    repeats: a.repeats + b.repeats,
    state: if a.state is :unruled { b.state } else { a.state },
  }
}

// A ruling that the pairing agrees with already is only marked on its transfer. The earliest that
// it doesn't agree with is enforced, and they're paired again. So a new ruling on a trolley as it's
// listed is never enforced, and regroups nothing. `reports` are those that aren't `ruled`.
pub fn pair(route: Route, reports: [Report], ruled: [Ruled] = []) -> List<Transfer> {
  // No report is dropped, or counted toward two transfers.
  claim every report: Report {
    times_used(result, report) == reports.count(one => one == report) + times_named(ruled, report)
  }

  // Each ruling has a transfer of its own.
  claim every given: Ruled {
    times_ruled(result, given) == ruled.count(one => one == given)
  }

  // Unless one is ruled, two ends' reports of what could be one trolley never each move stock.
  claim every j in 0..result.size {
    every i in 0..j {
      if are_alone(result[i], result[j]) {
        not could_be_one_trolley(result[i].reports[0], result[j].reports[0])
      }
    }
  }

  // Nor do any two transfers, however many reports each has.
  claim are_all_different(result)

  // Reports of different trolleys aren't taken for one, and a ruled transfer has its named reports.
  claim every one in result { one.route == route and one.is_plausible() }

  by_turn = ruled.sorted_by(one => (one.ruling.turn, one.ruling.id[..]))
  var enforced = List<Ruled>(), others = List<Ruled>()
  for done, one in by_turn {
    invariant are_split(by_turn[..done], enforced, others)

    if one.may_be_as_listed() { others.push(one) } else { enforced.push(one) }
  }

  var budget = max_paired_again
  while others.size > 0 and budget >= 0 {
    invariant are_split(ruled, enforced, others)

    free = reports + named_by(others)
    var paired = pair_around(route, free, enforced)
    at_odds = mark_rulings(edit paired, others) else return paired
    enforced.push(others.remove(at_odds))
    budget -= free.size
  }

  pair_around(route, reports, enforced + others)
}

fn named_by(ruled: [Ruled]) -> List<Report> {
  claim every report: Report {
    result.count(one => one == report) == times_named(ruled, report)
  }

  ruled.flat_map(one => one.named)
}

// Marks each ruling on the transfer that agrees with it, and stops at the first that has none.
// Returns that one's position.
fn mark_rulings(edit paired: List<Transfer>, ruled: [Ruled]) -> Size? {
  proved require every one in paired { one.is_plausible() }
  claim are_only_marked(paired, old paired)
  claim every report: Report { times_used(paired, report) == times_used(old paired, report) }
  claim result is not none or every given: Ruled {
    times_ruled(paired, given) == times_ruled(old paired, given) + ruled.count(one => one == given)
  }

  var holders = Map<Stamp, Size>()
  for index, transfer in paired {
    for report in transfer.all_reports() { holders[report.stamp] = index }
  }

  for position, one in ruled {
    invariant are_only_marked(paired, old paired)

    index = holders[one.named[0].stamp]
    if not one.agrees_with(paired[index]) { return position }
    paired[index].state = :as_listed(Frozen.of(copy one))
  }

  none
}

// Each of the rulings starts as a transfer, which other reports may join. The strongest evidence
// goes first, so that a weak match can't take a report from a strong one.
fn pair_around(route: Route, reports: [Report], ruled: [Ruled]) -> List<Transfer> {
  claim every report: Report {
    times_used(result, report) == reports.count(one => one == report) + times_named(ruled, report)
  }

  claim every given: Ruled {
    times_ruled(result, given) == ruled.count(one => one == given)
  }

  claim are_all_different(result)
  claim every one in result { one.route == route and one.is_plausible() }

  gathered = gather(route, reports, ruled)
  pair_anew(merge_fully(merge_fully(merge_fully(gathered, :same_trip), :same_quantity), :same_time))
}

// A transfer for each ruling and each docket, and for each other report, in order of time.
fn gather(route: Route, reports: [Report], ruled: [Ruled]) -> List<Transfer> {
  claim every one in result { one.route == route and one.is_plausible() }
  claim has_lone_reports_in_order(result)
  claim every report: Report {
    times_used(result, report) == reports.count(one => one == report) + times_named(ruled, report)
  }

  claim every given: Ruled {
    times_ruled(result, given) == ruled.count(one => one == given)
  }

  sorted = reports.sorted_by(report => report.stamp)
  if ruled.is_empty() { return gather_repeats(route, sorted) }

  by_time = ruled.sorted_by(one => one.first_named())
  (named, others) = gather_ruled(route, by_time, sorted)
  (named + gather_repeats(route, others)).sorted_by(one => one.first_reported())
}

// ## Terms for the claims

// What the manager ruled, or else what the receiver reported, or the runner, or the sender.
pub spec fn Transfer.load(self) -> Int {
  opaque
  if @ruled()?.ruling.quantity is some(ruled) { return ruled }
  if @reports.first_where(report => report.role == :receiver) is some(own) { return own.quantity }
  (@reports.first_where(report => report.role == :runner) else @reports[0]).quantity
}

spec fn Transfer.times_listed(self, report: Report) -> Int {
  @reports.count(one => one == report) + @repeats.count(one => one == report)
}

spec fn times_used(transfers: [Transfer], report: Report) -> Int {
  transfers.sum(transfer => transfer.times_listed(report))
}

pub spec fn times_named(ruled: [Ruled], report: Report) -> Int {
  ruled.sum(one => one.named.count(named => named == report))
}

pub spec fn Transfer.is_ruled_as(self, given: Ruled) -> Bool {
  @ruled() is some(own) and own == given
}

pub spec fn times_ruled(transfers: [Transfer], given: Ruled) -> Int {
  transfers.count(one => one.is_ruled_as(given))
}

spec fn are_split(ruled: [Ruled], a: [Ruled], b: [Ruled]) -> Bool {
  (every report: Report {
    times_named(ruled, report) == times_named(a, report) + times_named(b, report)
  })
    and every given: Ruled {
      ruled.count(one => one == given)
        == a.count(one => one == given) + b.count(one => one == given)
    }
}

spec fn are_only_marked(marked: [Transfer], paired: [Transfer]) -> Bool {
  marked.size == paired.size and every i, one in marked {
    one.route == paired[i].route
      and one.is_plausible()
      and (one.state is not :unruled or identical(one, paired[i]))
  }
}

spec fn Transfer.has_named(self, role: Role) -> Bool {
  @ruled() is some(ruled) and any one in ruled.named { one.role == role }
}

spec fn Ruled.is_gathered_in(self, own: [Report]) -> Bool {
  (every one in @named { own.has(one) }) and every report in own {
    any one in @named { one.role == report.role }
  }
}

spec fn have_different_roles(reports: [Report]) -> Bool {
  every j in 0..reports.size {
    every i in 0..j { reports[i].role != reports[j].role }
  }
}

spec fn share_no_role(a: Transfer, b: Transfer) -> Bool {
  every x in a.reports {
    every y in b.reports { x.role != y.role }
  }
}

spec fn are_unruled(a: Transfer, b: Transfer) -> Bool {
  a.state is :unruled and b.state is :unruled
}

spec fn are_alone(a: Transfer, b: Transfer) -> Bool {
  are_unruled(a, b) and a.reports.size == 1 and b.reports.size == 1
}

spec fn may_be_paired(a: Transfer, b: Transfer) -> Bool {
  could_be_joined(a, b) or ((a.state is :unruled) != (b.state is :unruled) and share_no_role(a, b))
}

spec fn could_be_one_trolley(a: Report, b: Report) -> Bool {
  a.role != b.role
    and (a.trip is none or b.trip is none or a.trip == b.trip)
    and a.stamp.at - b.stamp.at <= 30m
    and b.stamp.at - a.stamp.at <= 30m
}

spec fn do_not_clash(a: Report, b: Report) -> Bool {
  a.role != b.role and (a.trip is none or b.trip is none or a.trip == b.trip)
}

spec fn are_close(a: Report, b: Report) -> Bool {
  a.stamp.at - b.stamp.at <= 30m and b.stamp.at - a.stamp.at <= 30m
}

// Another handheld of the same place logged the same docket, up to half an hour later.
spec fn is_repeat_of(repeat: Report, first: Report) -> Bool {
  first.role != :runner
    and repeat.role == first.role
    and repeat.stamp.device != first.stamp.device
    and first.trip is not none
    and repeat.trip == first.trip
    and repeat.quantity == first.quantity
    and first.stamp.at <= repeat.stamp.at
    and are_close(first, repeat)
}

// Each repeats a docket, unless a ruling names a report in its role.
spec fn Transfer.has_true_repeats(self) -> Bool {
  (every repeat in @repeats {
    any first in @reports {
      is_repeat_of(repeat, first) or (first.role == repeat.role and @has_named(repeat.role))
    }
  })
    and every j in 0..@repeats.size {
      every i in 0..j {
        @repeats[i].role != @repeats[j].role
          or @repeats[i].stamp.device != @repeats[j].stamp.device
          or @has_named(@repeats[i].role)
      }
    }
}

// Apart from repeats, none of its reports clash, and each is close to another or shares its trip. A
// ruled one only has to have its named reports, and one report standing for each of its roles.
pub spec fn Transfer.is_plausible(self) -> Bool {
  if @ruled() is some(ruled) {
    return @has_true_repeats()
      and have_different_roles(@reports)
      and every one in ruled.named { @reports.has(one) or @repeats.has(one) }
  }

  @has_true_repeats()
    and (every j in 0..@reports.size {
      every i in 0..j { do_not_clash(@reports[i], @reports[j]) }
    })
    and (@reports.size == 1 or every a in @reports {
      any b in @reports {
        a.role != b.role and (are_close(a, b) or (a.trip is not none and a.trip == b.trip))
      }
    })
}

spec fn could_be_joined(a: Transfer, b: Transfer) -> Bool {
  are_unruled(a, b)
    and (every x in a.reports {
      every y in b.reports { do_not_clash(x, y) }
    })
    and any x in a.reports {
      any y in b.reports { are_close(x, y) }
    }
}

spec fn are_all_different(transfers: [Transfer]) -> Bool {
  every j in 0..transfers.size {
    every i in 0..j { not could_be_joined(transfers[i], transfers[j]) }
  }
}

spec fn lists_all_open_to(role: Role, positions: [Size], transfers: [Transfer]) -> Bool {
  every index, one in transfers { one.reports[0].role == role or positions.has(index) }
}

spec fn has_lone_reports_in_order(transfers: [Transfer]) -> Bool {
  every j in 0..transfers.size {
    every i in 0..j {
      if are_alone(transfers[i], transfers[j]) {
        transfers[i].reports[0].stamp.at <= transfers[j].reports[0].stamp.at
      }
    }
  }
}

// Of all the festival's transfers, those on this route are a pairing of its reports.
pub spec fn are_paired(paired: [Transfer], route: Route, reports: [Report]) -> Bool {
  opaque
  on_route = paired.filter(one => one.route == route)
  are_all_different(on_route)
    and (every one in on_route { one.is_plausible() })
    and every report: Report {
      times_used(on_route, report) == reports.count(one => one == report)
    }
}

pub proof fn are_paired_in_any_order(
  a: [Transfer],
  b: [Transfer],
  route: Route,
  reports: [Report],
) {
  require is_permutation(a, b), are_paired(a, route, reports)
  claim are_paired(b, route, reports)

  permutation_filter(a, b, one => one.route == route)
  prove every x in a {
    every y in a { could_be_joined(x, y) == could_be_joined(y, x) }
  }
}

pub proof fn a_report_has_a_transfer(paired: [Transfer], route: Route, reports: [Report]) {
  require are_paired(paired, route, reports), reports.size > 0
  claim any transfer in paired { transfer.route == route }

  prove times_used(paired.filter(one => one.route == route), reports[0]) > 0
}

// There are only three roles, so each of the three would have to be one report. Two that are close
// to a later one are close to each other.
proof fn a_later_report_joins_no_others(
  first: Transfer,
  later: Transfer,
  both: Transfer,
  other: Transfer,
) {
  require are_unruled(first, later), are_unruled(both, other)
  require first.is_plausible(), later.is_plausible(), other.is_plausible()
  require identical(both.reports, first.reports + later.reports)
  require could_be_joined(first, later),
    not could_be_joined(first, other) or not could_be_joined(other, first)
  require if are_alone(first, later) { first.reports[0].stamp.at <= later.reports[0].stamp.at }
  require if are_alone(other, later) { other.reports[0].stamp.at <= later.reports[0].stamp.at }
  claim not could_be_joined(both, other) and not could_be_joined(other, both)

  if could_be_joined(both, other) or could_be_joined(other, both) {
    prove every x in first.reports {
      every y in other.reports { do_not_clash(x, y) }
    }

    prove every x in later.reports {
      every y in other.reports { do_not_clash(x, y) }
    }

    (a, b, c) = (first.reports[0], later.reports[0], other.reports[0])
    prove do_not_clash(a, b) and do_not_clash(a, c) and do_not_clash(b, c)

    // A second report would have no role left but its first one's.
    prove (if first.reports.size > 1 { first.reports[1].role == a.role })
      and (if later.reports.size > 1 { later.reports[1].role == b.role })
      and if other.reports.size > 1 { other.reports[1].role == c.role }
    prove are_alone(first, later) and are_alone(other, later)
  }
}

proof fn new_pairs_are_different(
  given: [Transfer],
  kept: [Transfer],
  made: [Transfer],
  lone: [Transfer],
) {
  require are_all_different(given), are_all_different(lone)
  require every one in lone { one.reports.size == 1 and given.has(one) }
  require every one in kept { given.has(one) }
  require every one in kept + made { one.reports.size > 1 and one.is_plausible() }
  require every one in made {
    every third in lone { not could_be_joined(one, third) }
  }

  claim are_all_different(kept + made + lone)

  // Two pairs would need four roles.
  prove every a in kept + made {
    every b in kept + made { not could_be_joined(a, b) }
  } by {
    prove a.reports[0].role != a.reports[1].role and b.reports[0].role != b.reports[1].role
  }
}
