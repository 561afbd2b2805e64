// Assembles the whole festival's stock. Nothing here is stored. It's worked out afresh from the
// records, so one that arrives late has the same effect as if it had come on time.
import ./codes { Code }
import ./confirmed { Part }
import ./corrections { Slotted }
import ./decisions { Decision }
import ./ledger { Change, Ledger, Shelf, Step }
import ./pairing
import ./placing { Move }
import ./records { Device, Entry, Record, Stamp }
import ./rulings { Corrected, Ruling }
import ./sendings { Sending }
import ./sharing { Share, Standing }
import ./timeline { Progress, Timeline }
import ./transfers { Report, Role, Route, Transfer }

// This is copied for each balance and discrepancy, and a device may have very many gaps.
pub data Tracked { device: Device, progress: Frozen<Progress> }

pub data Festival {
  devices: List<Tracked>,
  transfers: List<Transfer>,
  standings: List<Standing>,
  sendings: List<Sending>,
  ledgers: List<Ledger>,  // In order of shelf.
}

pub fn Festival.of(
  devices: [Device],
  uploaded: [Record],
  decided: [Decision] = [],
  ruled: [Ruling] = [],
) -> Festival {
  claim shows_every_gap(result.devices, devices, uploaded)
  claim every one in result.devices { one.is_borne_out_by(uploaded) }
  claim result.pairs_everything(logged_by(devices, records.in_order(uploaded)))
  claim result.books_everything(logged_by(devices, records.in_order(uploaded)))
  claim result.follows(decided)
  claim result.follows_rulings(ruled, logged_by(devices, records.in_order(uploaded)))

  sorted = records.in_order(uploaded)
  prove every one: Tracked {
    if one.is_borne_out_by(sorted) { one.is_borne_out_by(uploaded) }
  } by {
    timeline.is_borne_out_in_any_order(
      one.progress,
      sent_by(one.device, sorted),
      sent_by(one.device, uploaded),
    )
  }

  assemble(devices, sorted, decided, ruled)
}

// The same records, decisions and rulings give the same balances, in any order of upload.
pub proof fn upload_order_is_ignored(
  devices: [Device],
  a: [Record],
  b: [Record],
  decided: [Decision],
  ruled: [Ruling],
) {
  require is_permutation(a, b)
  claim if Festival.of(devices, a, decided, ruled) returns assembled {
    identical(Festival.of(devices, b, decided, ruled), assembled)
  }

  records.sorting_forgets_upload_order(a, b)
}

fn assemble(devices: [Device], sorted: [Record], decided: [Decision], ruled: [Ruling]) -> Festival {
  proved require every device in devices { timeline.is_by_number(sent_by(device, sorted)) }
  claim shows_every_gap(result.devices, devices, sorted)
  claim every one in result.devices { one.is_borne_out_by(sorted) }
  claim result.pairs_everything(logged_by(devices, sorted))
  claim result.books_everything(logged_by(devices, sorted))
  claim result.follows(decided)
  claim result.follows_rulings(ruled, logged_by(devices, sorted))

  by_device = sorted.group_by(record => record.device)
  var tracked = List<Tracked>(), books = Books {}
  for done, device in devices {
    invariant shows_every_gap(tracked, devices[..done], sorted)
    invariant every one in tracked { one.is_borne_out_by(sorted) }
    invariant books.hold(logged_by(devices[..done], sorted))

    prove match by_device.get(device.id) {
      some(sent) => identical(sent[..], sent_by(device, sorted))
      none => sent_by(device, sorted).size == 0
    }

    own = timeline_of(device, by_device)
    prove if own.progress.gaps.is_empty() { has_no_gap(device, sorted) }
    books.add_records(own.records, device.place)
    tracked.push(Tracked { device, progress: Frozen.of(own.progress) })
  }

  paired = books.paired_reports(ruled, Corrected.of(ruled, sorted))
  (standings, shares) = sharing.standings(decided, paired)
  books.add_trolleys(paired, shares, standings)

  Festival {
    devices: tracked,
    transfers: paired,
    standings,
    sendings: books.sendings,
    ledgers: books.ledgers(),
  }
}

pub fn Festival.ledger(self, shelf: Shelf) -> read Ledger {
  index = @ledgers.partition_point(one => one.shelf < shelf)
  if @ledgers[index].shelf != shelf { panic("nothing is booked on that shelf") }
  @ledgers[index]
}

fn timeline_of(device: Device, by_device: Map<Code, List<Record>>) -> Timeline {
  Timeline.of(by_device.get(device.id) else return Timeline.of([]))
}

type Books {
  steps: Map<Shelf, List<Step>> = Map(),
  reports: Map<Route, List<Report>> = Map(),
  sendings: List<Sending> = [],
}

fn Books.add_records(edit self, counted: [Slotted], place: Code?) {
  claim @adds(counted.map(slotted => Logged { slotted, place }), old self)

  for done, slotted in counted {
    invariant @adds(counted[..done].map(one => Logged { slotted: one, place }), old self)

    @add_record(slotted, place)
  }
}

fn Books.add_record(edit self, slotted: Slotted, place: Code?) {
  claim every shelf: Shelf {
    @at(shelf) == (old self).at(shelf) + Logged { slotted, place }.steps_at(shelf)
  }

  claim every route: Route {
    @on(route) == (old self).on(route) + Logged { slotted, place }.reports_on(route)
  }

  stamp = slotted.stamp()
  match slotted.record.entry {
    :delivery(goods) => @add(own_shelf(place, goods.product), stamp, :moved(goods.quantity))
    :sale(goods) => @add(own_shelf(place, goods.product), stamp, :moved(-goods.quantity))
    :count(count) => @add(own_shelf(place, count.product), stamp, :counted(count.quantity))
    :transfer(load) => {
      report = Report {
        stamp,
        role: Role.of(load, place),
        quantity: load.quantity,
        trip: load.trip,
        replaces: slotted.replaces,
      }

      @reports.get_or_insert(Route.of(load), []).push(report)
    }
    :check_in | :void(_) => {}
  }
}

fn own_shelf(place: Code?, product: Code) -> Shelf {
  Shelf { place: place else panic("a runner's upload of this record is refused"), product }
}

fn Books.paired_reports(self, ruled: [Ruling], corrected: Corrected) -> List<Transfer> {
  claim every route: Route { pairing.are_paired(result, route, @on(route)) }
  claim every route: Route { is_ruled_on(route, ruled, @on(route), result) }

  rulings_on = ruled.group_by(ruling => ruling.route)
  var paired = List<Transfer>()
  for route, reports in @reports {
    invariant every one in paired { not _rest.has(one.route) }
    invariant every other: Route {
      _rest.has(other) or pairing.are_paired(paired, other, @on(other))
    }

    invariant every other: Route {
      _rest.has(other) or is_ruled_on(other, ruled, @on(other), paired)
    }

    own = rulings_on.get(route) else []
    prove identical(own[..], ruled.filter(one => one.route == route))
    (free, named) = rulings.apply(own, reports, corrected)
    on_route = pairing.pair_route(route, free, named)
    proof rulings.pairing_follows(own, reports, named, on_route)
    prove identical((paired + on_route).filter(one => one.route == route), on_route)
    prove every other: Route {
      other == route
        or identical(
          (paired + on_route).filter(one => one.route == other),
          paired.filter(one => one.route == other),
        )
    }

    paired.append(on_route)
  }

  spec by_route = paired
  by_time = paired.sorted_by(transfer => transfer.first_reported().at)
  prove every route: Route { pairing.are_paired(by_time, route, @on(route)) } by {
    pairing.are_paired_in_any_order(by_route, by_time, route, @on(route))
  }

  prove every route: Route { is_ruled_on(route, ruled, @on(route), by_time) } by {
    permutation_filter(by_route, by_time, one => one.route == route)
    rulings.are_followed_in_any_order(
      ruled.filter(one => one.route == route),
      @on(route),
      by_route.filter(one => one.route == route),
      by_time.filter(one => one.route == route),
    )
  }

  by_time
}

fn Books.add_trolleys(edit self, paired: [Transfer], shares: [List<Share>], standings: [Standing]) {
  proved require sharing.are_shared_out(standings, paired, shares)
  claim every shelf: Shelf { only_adds_moves(@at(shelf), (old self).at(shelf)) }
  claim every shelf: Shelf {
    every end: End {
      end.booked(@at(shelf))
        == end.booked((old self).at(shelf)) + end.carried(paired, standings, shelf)
    }
  }

  var parts = List<Part>()
  for index, transfer in paired {
    invariant every part in parts { part.is_of_one(standings) }
    invariant every shelf: Shelf {
      every end: End {
        end.booked(@at(shelf)) + end.in_parts(parts, shelf)
          == end.booked((old self).at(shelf)) + end.carried(paired[..index], [], shelf)
      }
    }

    if shares[index].is_empty() {
      @add_transfer(transfer)
    } else {
      own = confirmed.reported(transfer, shares[index])
      prove standings[shares[index][0].confirmation].decision.route == transfer.route
      prove every shelf: Shelf {
        every end: End {
          end.in_parts(own, shelf) == end.part_of(transfer.load(), transfer.route, shelf)
        }
      }

      parts.append(own)
    }
  }

  for index, standing in standings {
    invariant every shelf: Shelf {
      every end: End {
        end.booked(@at(shelf)) + end.in_parts(parts, shelf)
          == end.booked((old self).at(shelf)) + end.carried(paired, standings[..index], shelf)
      }
    }

    if confirmed.unreported(standing, index) is some(part) { parts.push(part) }
  }

  @add_parts(parts, proof_only(standings))
}

fn Books.add_parts(edit self, parts: [Part], standings: ProofOnly<List<Standing>>) {
  proved require every part in parts { part.is_of_one(standings) }
  claim every shelf: Shelf { only_adds_moves(@at(shelf), (old self).at(shelf)) }
  claim every shelf: Shelf {
    every end: End {
      end.booked(@at(shelf)) == end.booked((old self).at(shelf)) + end.in_parts(parts, shelf)
    }
  }

  grouped = by_shelf(parts)
  for shelf, own in grouped {
    invariant every other: Shelf {
      every end: End {
        end.booked(@at(other))
          == end.booked((old self).at(other))
            + if _rest.has(other) { 0 } else { end.in_parts(parts, other) }
      }
    }

    @add_confirmed(shelf, own, standings)
  }
}

// Each part is listed at both of its ends.
fn by_shelf(parts: [Part]) -> Map<Shelf, List<Part>> {
  claim every shelf, own in result {
    every part in own { parts.has(part) and part.route.touches(shelf) }
  }

  claim every shelf: Shelf {
    every end: End {
      end.in_parts(result.get(shelf) else [], shelf) == end.in_parts(parts, shelf)
    }
  }

  var grouped = Map<Shelf, List<Part>>()
  for done, part in parts {
    invariant every shelf, own in grouped {
      every one in own { parts.has(one) and one.route.touches(shelf) }
    }

    invariant every shelf: Shelf {
      every end: End {
        end.in_parts(grouped.get(shelf) else [], shelf) == end.in_parts(parts[..done], shelf)
      }
    }

    grouped.get_or_insert(part.route.source(), []).push(part)
    grouped.get_or_insert(part.route.destination(), []).push(part)
  }

  grouped
}

fn Books.add_transfer(edit self, transfer: Transfer) {
  claim every other: Shelf { only_adds_moves(@at(other), (old self).at(other)) }
  claim every other: Shelf {
    every end: End {
      end.booked(@at(other))
        == end.booked((old self).at(other)) + end.part_of(transfer.load(), transfer.route, other)
    }
  }

  (route, quantity) = (transfer.route, Int(transfer.quantity()))
  @add(route.source(), transfer.left(), :moved(-quantity))
  @add_arrival(route.destination(), quantity, transfer.first_reported(), transfer.arrived())
  @note_sending(route, quantity, transfer.first_reported(), transfer.left())
}

// This comes last, since it compares the counts with all that's been booked.
fn Books.add_confirmed(
  edit self,
  shelf: Shelf,
  parts: [Part],
  standings: ProofOnly<List<Standing>>,
) {
  proved require every part in parts { part.is_of_one(standings) }
  proved require every part in parts { part.route.touches(shelf) }
  claim every other: Shelf { only_adds_moves(@at(other), (old self).at(other)) }
  claim every other: Shelf {
    every end: End {
      end.booked(@at(other))
        == end.booked((old self).at(other))
          + if other == shelf { end.in_parts(parts, shelf) } else { 0 }
    }
  }

  claim any moves: List<Move> {
    any stamps: List<Stamp> {
      confirmed.are_moves_of(moves, parts, shelf)
        and placing.are_well_placed(stamps, moves, (old self).at(shelf))
        and on_the_shelf(@at(shelf))
          == on_the_shelf((old self).at(shelf)) + placing.steps_at(moves, stamps)
    }
  }

  moves = parts.map(part => part.move_at(shelf))
  proof confirmed.moves_are_consistent(parts, moves, shelf, standings)
  stamps = placing.place(moves, @steps.get_or_insert(shelf, []))
  for index, part in parts {
    invariant on_the_shelf(@at(shelf))
      == on_the_shelf((old self).at(shelf)) + placing.steps_at(moves, stamps[..index])
    invariant every other: Shelf {
      every end: End {
        end.booked(@at(other))
          == end.booked((old self).at(other))
            + if other == shelf { end.in_parts(parts[..index], shelf) } else { 0 }
      }
    }

    stamp = stamps[index]
    if shelf == part.route.source() {
      @add(shelf, stamp, :moved(-part.quantity))
      @note_sending(part.route, part.quantity, part.sellable_from, stamp)
    } else {
      @add_arrival(shelf, part.quantity, min(part.sellable_from, stamp), stamp)
    }
  }
}

// The stock could be sold from `earliest`, and is in the books from `latest`.
fn Books.add_arrival(edit self, shelf: Shelf, quantity: Int, earliest: Stamp, latest: Stamp) {
  proved require quantity > 0
  claim on_the_shelf(@at(shelf))
    == on_the_shelf((old self).at(shelf)) + [Step { stamp: latest, change: :moved(quantity) }]
  claim every other: Shelf { only_adds_moves(@at(other), (old self).at(other)) }
  claim every other: Shelf {
    every end: End {
      end.booked(@at(other))
        == end.booked((old self).at(other))
          + if other == shelf and end == :destination { quantity } else { 0 }
    }
  }

  @add(shelf, earliest, :on_the_way(quantity))
  @add(shelf, latest, :moved(quantity))
  @add(shelf, latest, :on_the_way(-quantity))
}

fn Books.note_sending(edit self, route: Route, quantity: Int, sellable_from: Stamp, left: Stamp) {
  @sendings.push(Sending { route, quantity, sellable_from: sellable_from.at, left: left.at })
}

fn Books.add(edit self, shelf: Shelf, take stamp: Stamp, change: Change) {
  claim @at(shelf) == (old self).at(shelf) + [Step { stamp, change }]
  claim every other: Shelf { other == shelf or @at(other) == (old self).at(other) }

  @steps.get_or_insert(shelf, []).push(Step { stamp, change })
}

fn Books.ledgers(self) -> List<Ledger> {
  claim every books in result { is_account_of(books, @at(books.shelf)) }
  claim every shelf: Shelf {
    @at(shelf).is_empty() or any books in result { books.shelf == shelf }
  }

  claim every j in 0..result.size {
    every i in 0..j { result[i].shelf != result[j].shelf }
  }

  @steps
    .map((shelf, steps) => Ledger.of(shelf, steps.sorted_by(step => step.stamp)))
    .sorted_by(one => one.shelf)
}

// ## Terms for the claims about devices

pub spec fn has_no_gap(device: Device, uploaded: [Record]) -> Bool {
  every record in uploaded {
    if record.device == device.id {
      every n in 1..record.number {
        any earlier in uploaded { earlier.device == device.id and earlier.number == n }
      }
    }
  }
}

pub spec fn shows_every_gap(tracked: [Tracked], devices: [Device], uploaded: [Record]) -> Bool {
  tracked.size == devices.size and every i in 0..devices.size {
    tracked[i].device == devices[i]
      and if tracked[i].progress.gaps.is_empty() { has_no_gap(devices[i], uploaded) }
  }
}

pub spec fn sent_by(device: Device, uploaded: [Record]) -> [Record] {
  uploaded.filter(record => record.device == device.id)
}

pub spec fn Tracked.is_borne_out_by(self, uploaded: [Record]) -> Bool {
  @progress.is_borne_out_by(sent_by(@device, uploaded))
}

// ## Terms for the claims about booking

// A record that counts, and its device's place.
pub spec data Logged { slotted: Slotted, place: Code? }

pub spec fn Logged.entry(self) -> Entry { @slotted.record.entry }

pub spec fn logged_by(devices: [Device], sorted: [Record]) -> [Logged] {
  devices.flat_map(
    device => timeline.those_that_count(sent_by(device, sorted))
      .map(slotted => Logged { slotted, place: device.place })
  )
}

spec fn Logged.steps_at(self, shelf: Shelf) -> [Step] {
  (product, change): (Code, Change) = match @entry() {
    :delivery(goods) => (goods.product, :moved(goods.quantity))
    :sale(goods) => (goods.product, :moved(-goods.quantity))
    :count(count) => (count.product, :counted(count.quantity))
    :transfer(_) | :check_in | :void(_) => return []
  }

  if @place == shelf.place and product == shelf.product {
    [Step { stamp: @stamp(), change }]
  } else {
    []
  }
}

spec fn Logged.reports_on(self, route: Route) -> [Report] {
  :transfer(load) = @entry() else return []
  if load.from != route.from or load.to != route.to or load.product != route.product { return [] }
  role: Role = if @place is none {
    :runner
  } else if @place == load.to {
    :receiver
  } else {
    :sender
  }

  [
    Report {
      stamp: @stamp(),
      role,
      quantity: load.quantity,
      trip: load.trip,
      replaces: @slotted.replaces,
    },
  ]
}

spec fn Logged.stamp(self) -> Stamp {
  record = @slotted.record
  Stamp { at: record.at, device: record.device, slot: @slotted.slot, number: record.number }
}

spec fn recorded_at(shelf: Shelf, logged: [Logged]) -> [Step] {
  logged.flat_map(one => one.steps_at(shelf))
}

spec fn reported_on(route: Route, logged: [Logged]) -> [Report] {
  logged.flat_map(one => one.reports_on(route))
}

spec fn Books.at(self, shelf: Shelf) -> [Step] { @steps.get(shelf) else [] }
spec fn Books.on(self, route: Route) -> [Report] { @reports.get(route) else [] }

spec fn Books.adds(self, logged: [Logged], earlier: Books) -> Bool {
  (every shelf: Shelf { @at(shelf) == earlier.at(shelf) + recorded_at(shelf, logged) })
    and every route: Route { @on(route) == earlier.on(route) + reported_on(route, logged) }
}

spec fn Books.hold(self, logged: [Logged]) -> Bool {
  (every shelf: Shelf { @at(shelf) == recorded_at(shelf, logged) })
    and every route: Route { @on(route) == reported_on(route, logged) }
}

spec fn on_the_shelf(steps: [Step]) -> [Step] {
  steps.filter(step => step.change is not :on_the_way(_))
}

spec fn only_adds_moves(steps: [Step], earlier: [Step]) -> Bool {
  earlier.is_prefix_of(steps)
    and every i in earlier.size..steps.size { steps[i].change is not :counted(_) }
}

spec fn is_account_of(books: Ledger, steps: [Step]) -> Bool {
  opaque
  any sorted: List<Step> {
    ledger.is_in_order(sorted, steps)
      and books.quantity == ledger.book_quantity(sorted)
      and books.lists_every_difference(sorted)
  }
}

spec type End = source | destination

// All that has left the shelf, or all that has come to it.
spec fn End.booked(self, steps: [Step]) -> Int {
  steps.sum(step => match step.change {
    :moved(amount) => max(if self == :source { -amount } else { amount }, 0)
    :on_the_way(_) | :counted(_) => 0
  })
}

// It's all of `quantity` if the shelf is at this end of the route, and otherwise none of it.
spec fn End.part_of(self, quantity: Int, route: Route, shelf: Shelf) -> Int {
  place = if self == :source { route.from } else { route.to }
  if place == shelf.place and route.product == shelf.product { quantity } else { 0 }
}

spec fn End.in_parts(self, parts: [Part], shelf: Shelf) -> Int {
  parts.sum(part => @part_of(part.quantity, part.route, shelf))
}

spec fn End.carried(self, paired: [Transfer], standings: [Standing], shelf: Shelf) -> Int {
  paired.sum(transfer => @part_of(transfer.load(), transfer.route, shelf))
    + standings.sum(standing => @part_of(standing.moves, standing.decision.route, shelf))
}

// Each transfer, and what no report has taken over of each confirmation, leaves its source once and
// reaches its destination once. Nothing else is added to what was `recorded`.
spec fn Festival.adds_its_trolleys(self, steps: [Step], recorded: [Step], shelf: Shelf) -> Bool {
  only_adds_moves(steps, recorded) and every end: End {
    end.booked(steps) == end.booked(recorded) + end.carried(@transfers, @standings, shelf)
  }
}

pub spec fn Festival.pairs_everything(self, logged: [Logged]) -> Bool {
  every route: Route {
    pairing.are_paired(@transfers, route, reported_on(route, logged))
  }
}

spec fn is_ruled_on(route: Route, ruled: [Ruling], reports: [Report], paired: [Transfer]) -> Bool {
  rulings.are_followed(
    ruled.filter(one => one.route == route),
    reports,
    paired.filter(one => one.route == route),
  )
}

pub spec fn Festival.follows_rulings(self, ruled: [Ruling], logged: [Logged]) -> Bool {
  every route: Route {
    is_ruled_on(route, ruled, reported_on(route, logged), @transfers)
  }
}

pub spec fn Festival.follows(self, decided: [Decision]) -> Bool {
  is_permutation(@standings.map(one => one.decision), decided)
    and any shares: List<List<Share>> { sharing.are_shared_out(@standings, @transfers, shares) }
}

// A shelf has one ledger, unless there's nothing to book. That has each of its deliveries, sales
// and counts once, and its trolleys.
pub spec fn Festival.books_everything(self, logged: [Logged]) -> Bool {
  (every shelf: Shelf {
    @adds_its_trolleys([], recorded_at(shelf, logged), shelf)
      or any books in @ledgers { books.shelf == shelf }
  })
    and (every j in 0..@ledgers.size {
      every i in 0..j { @ledgers[i].shelf != @ledgers[j].shelf }
    })
    and every books in @ledgers {
      any steps: List<Step> {
        is_account_of(books, steps)
          and @adds_its_trolleys(steps, recorded_at(books.shelf, logged), books.shelf)
      }
    }
}

pub spec fn Festival.has_shelf(self, place: Code, product: Code) -> Bool {
  any books in @ledgers { books.shelf == Shelf { place, product } }
}

// Each shelf that a record names has a ledger, and each trolley that one names has a transfer.
pub proof fn no_record_is_left_out(assembled: Festival, logged: [Logged], one: Logged) {
  require assembled.pairs_everything(logged), assembled.books_everything(logged), logged.has(one)
  claim match one.entry() {
    :delivery(goods) | :sale(goods) => if one.place is some(place) {
      assembled.has_shelf(place, goods.product)
    }
    :count(count) => if one.place is some(place) { assembled.has_shelf(place, count.product) }
    :transfer(load) => assembled.has_shelf(load.from, load.product)
      and assembled.has_shelf(load.to, load.product)
      and any transfer in assembled.transfers {
        transfer.route.from == load.from and transfer.route.to == load.to
      }
    :check_in | :void(_) => true
  }

  match one.entry() {
    :delivery(goods) | :sale(goods) => if one.place is some(place) {
      prove recorded_at(Shelf { place, product: goods.product }, logged).size > 0
    }
    :count(count) => if one.place is some(place) {
      prove recorded_at(Shelf { place, product: count.product }, logged).size > 0
    }
    :transfer(load) => {
      route = Route { from: load.from, to: load.to, product: load.product }
      pairing.a_report_has_a_transfer(assembled.transfers, route, reported_on(route, logged))
      prove End.source.carried(assembled.transfers, assembled.standings, Shelf {
        place: load.from,
        product: load.product,
      }) > 0

      prove End.destination.carried(assembled.transfers, assembled.standings, Shelf {
        place: load.to,
        product: load.product,
      }) > 0
    }
    :check_in | :void(_) => {}
  }
}
