// A trolley, and the reports that a sender, a runner and a receiver make of it.
import json { Json }
import ./codes { Code }
import ./ledger { Shelf }
import ./records { Load, Quantity, Stamp, ahead_of_records }
import ./rulings { Name, Ruling, Times }

// How far apart two reports of one trolley may be, unless they share a trip's label. It allows for
// the walk, for logging late and for clocks that differ.
pub const pairing_window = 30m

pub data Route is Ordered { from: Code, to: Code, product: Code }

pub fn Route.of(load: Load) -> Route {
  Route { from: load.from, to: load.to, product: load.product }
}

pub fn Route.between(source: Shelf, destination: Shelf) -> Route {
  Route { from: source.place, to: destination.place, product: destination.product }
}

pub fn Route.source(self) -> Shelf { Shelf { place: @from, product: @product } }
pub fn Route.destination(self) -> Shelf { Shelf { place: @to, product: @product } }

pub fn Route.touches(self, shelf: Shelf) -> Bool {
  @product == shelf.product and (@from == shelf.place or @to == shelf.place)
}

// In the order in which their quantities are trusted.
pub type Role = receiver | runner | sender
pub Role is Json

pub fn Role.of(load: Load, device_place: Code?) -> Role {
  place = device_place else return :runner
  if place == load.to { :receiver } else { :sender }
}

// If it's a correction, `replaces` has the numbers under which it was entered before.
pub data Report {
  stamp: Stamp,
  role: Role,
  quantity: Quantity,
  trip: Code?,
  replaces: List<Int> = [],
}

pub fn Report.shares_trip_with(self, other: Report) -> Bool {
  @trip is not none and @trip == other.trip
}

// A ruling, and the reports that it says are one trolley. Some may correct those that it was given.
pub data Ruled { ruling: Ruling, named: List<Report> } where named.size > 0

// What a ruling had to do with the pairing of a transfer.
pub type RulingState =
  | unruled
  | as_listed(Frozen<Ruled>)  // It was paired without the ruling, which agrees with it.
  | enforced(Frozen<Ruled>)   // It began as the ruling's reports, and others may have joined them.

// One trolley, and every report of it. If it has several in one role, by a docket or a ruling, the
// earliest stands for them in `reports`, and the rest are `repeats`.
pub data Transfer {
  route: Route,
  reports: List<Report>,
  repeats: List<Report> = [],
  state: RulingState = :unruled,
} where reports.size > 0

// Its ruling, whether that's enforced or not.
pub fn Transfer.ruled(self) -> read Ruled? {
  match @state {
    :unruled => none
    :as_listed(ruled) | :enforced(ruled) => ruled.value
  }
}

pub fn Transfer.is_enforced(self) -> Bool { @state is :enforced(_) }

pub fn Transfer.all_reports(self) -> List<Report> { @reports + @repeats }

pub fn Transfer.names(self) -> List<Name> { @all_reports().map(report => Name.of(report)) }

pub fn Transfer.has_report(self, is_wanted: fn(Report) -> Bool) -> Bool {
  @reports.any(is_wanted) or @repeats.any(is_wanted)
}

pub fn Transfer.quantity(self) -> Quantity {
  // However many report it, it moves what the manager said, or else what one of them did.
  claim match @ruled()?.ruling.quantity {
    some(ruled) => result == ruled
    none => any report in @reports { report.quantity == result }
  }

  claim result == @load()

  if @ruled()?.ruling.quantity is some(ruled) { return ruled }
  (@reports.min_by(report => Int(report.role)) else panic("a transfer has a report")).quantity
}

pub fn Transfer.is_disputed(self) -> Bool {
  @ruled()?.ruling.quantity is none and @has_report(report => report.quantity != @quantity())
}

pub fn Transfer.is_reported_by(self, role: Role) -> Bool {
  @reports.any(report => report.role == role)
}

// Each has a trip, and they have none in common. Only a ruled transfer can have several.
pub fn Transfer.is_on_another_trip(self, other: Transfer) -> Bool {
  @has_report(one => one.trip is not none)
    and other.has_report(one => one.trip is not none)
    and not @has_report(a => other.has_report(b => a.shares_trip_with(b)))
}

// If a ruling gives these, they stand for all of its reports' times, except in pairing.
pub fn Transfer.ruled_times(self) -> Times? { @ruled()?.ruling.times }

pub fn Transfer.is_timed_by(self, role: Role) -> Bool {
  if @ruled_times() is none { @is_reported_by(role) } else { role != :runner }
}

pub fn Transfer.first_reported(self) -> Stamp {
  if @ruled_times() is some(times) { return ahead_of_records(times.left) }
  (@reports.min_by(report => report.stamp) else panic("a transfer has a report")).stamp
}

pub fn Transfer.last_reported(self) -> Stamp {
  if @ruled_times() is some(times) { return ahead_of_records(times.arrived) }
  (@reports.max_by(report => report.stamp) else panic("a transfer has a report")).stamp
}

// Each end goes by its own report if it made one, since that's in order with its sales and counts.
pub fn Transfer.left(self) -> Stamp {
  if @ruled_times() is not none { return @first_reported() }
  own = @reports.first_where(report => report.role == :sender) else return @first_reported()
  own.stamp
}

pub fn Transfer.arrived(self) -> Stamp {
  if @ruled_times() is not none { return @last_reported() }
  own = @reports.first_where(report => report.role == :receiver) else return @last_reported()
  own.stamp
}

// ## Terms for the claims

// What the manager ruled, or else what the receiver reported, or the runner, or the sender.
pub spec fn Transfer.load(self) -> Int {
  opaque
  if @ruled()?.ruling.quantity is some(ruled) { return ruled }
  if @reports.first_where(report => report.role == :receiver) is some(own) { return own.quantity }
  (@reports.first_where(report => report.role == :runner) else @reports[0]).quantity
}

pub spec fn Transfer.times_listed(self, report: Report) -> Int {
  @reports.count(one => one == report) + @repeats.count(one => one == report)
}

pub spec fn times_used(transfers: [Transfer], report: Report) -> Int {
  transfers.sum(transfer => transfer.times_listed(report))
}

pub spec fn times_named(ruled: [Ruled], report: Report) -> Int {
  ruled.sum(one => one.named.count(named => named == report))
}

pub spec fn Transfer.is_ruled_as(self, given: Ruled) -> Bool {
  @ruled() is some(own) and own == given
}

pub spec fn times_ruled(transfers: [Transfer], given: Ruled) -> Int {
  transfers.count(one => one.is_ruled_as(given))
}

pub spec fn Transfer.has_named(self, role: Role) -> Bool {
  @ruled() is some(ruled) and any one in ruled.named { one.role == role }
}

pub spec fn have_different_roles(reports: [Report]) -> Bool {
  every j in 0..reports.size {
    every i in 0..j { reports[i].role != reports[j].role }
  }
}

pub spec fn do_not_clash(a: Report, b: Report) -> Bool {
  a.role != b.role and (a.trip is none or b.trip is none or a.trip == b.trip)
}

pub spec fn are_close(a: Report, b: Report) -> Bool {
  a.stamp.at - b.stamp.at <= 30m and b.stamp.at - a.stamp.at <= 30m
}

// Another handheld of the same place logged the same docket, up to half an hour later.
spec fn is_repeat_of(repeat: Report, first: Report) -> Bool {
  first.role != :runner
    and repeat.role == first.role
    and repeat.stamp.device != first.stamp.device
    and first.trip is not none
    and repeat.trip == first.trip
    and repeat.quantity == first.quantity
    and first.stamp.at <= repeat.stamp.at
    and are_close(first, repeat)
}

// Each repeats a docket, unless a ruling names a report in its role.
spec fn Transfer.has_true_repeats(self) -> Bool {
  (every repeat in @repeats {
    any first in @reports {
      is_repeat_of(repeat, first) or (first.role == repeat.role and @has_named(repeat.role))
    }
  })
    and every j in 0..@repeats.size {
      every i in 0..j {
        @repeats[i].role != @repeats[j].role
          or @repeats[i].stamp.device != @repeats[j].stamp.device
          or @has_named(@repeats[i].role)
      }
    }
}

// Apart from repeats, none of its reports clash, and each is close to another or shares its trip. A
// ruled one only has to have its named reports, and one report standing for each of its roles.
pub spec fn Transfer.is_plausible(self) -> Bool {
  if @ruled() is some(ruled) {
    return @has_true_repeats()
      and have_different_roles(@reports)
      and every one in ruled.named { @reports.has(one) or @repeats.has(one) }
  }

  @has_true_repeats()
    and (every j in 0..@reports.size {
      every i in 0..j { do_not_clash(@reports[i], @reports[j]) }
    })
    and (@reports.size == 1 or every a in @reports {
      any b in @reports {
        a.role != b.role and (are_close(a, b) or (a.trip is not none and a.trip == b.trip))
      }
    })
}
