// Assembles the whole festival's stock. Nothing here is stored. It's worked out afresh from the
// records, so one that arrives late has the same effect as if it had come on time.
import ./codes { Code }
import ./confirmed { Part }
import ./decisions { Decision, Share, Standing }
import ./ledger { Change, Ledger, Shelf, Step }
import ./placing
import ./records { Device, Record, Stamp }
import ./timeline { Progress, Timeline }
import ./transfers { Report, Role, Route, Transfer }

pub data Tracked { device: Device, progress: Progress }

pub data Festival {
  devices: List<Tracked>,
  transfers: List<Transfer>,
  standings: List<Standing>,
  ledgers: List<Ledger>,
}

pub fn Festival.of(devices: [Device], uploaded: [Record], decided: [Decision] = []) -> Festival {
  claim shows_every_gap(result.devices, devices, uploaded)
  claim every one in result.devices { one.is_borne_out_by(uploaded) }

  sorted = records.in_order(uploaded)
  prove every one: Tracked {
    if one.is_borne_out_by(sorted) { one.is_borne_out_by(uploaded) }
  } by {
    timeline.is_borne_out_in_any_order(
      one.progress,
      sent_by(one.device, sorted),
      sent_by(one.device, uploaded),
    )
  }

  assemble(devices, sorted, decided)
}

// The same records give the same balances, in whatever order they're uploaded.
pub proof fn upload_order_is_ignored(
  devices: [Device],
  a: [Record],
  b: [Record],
  decided: [Decision],
) {
  require is_permutation(a, b)
  claim if Festival.of(devices, a, decided) returns assembled {
    identical(Festival.of(devices, b, decided), assembled)
  }

  records.sorting_forgets_upload_order(a, b)
}

pub spec fn has_no_gap(device: Device, uploaded: [Record]) -> Bool {
  every record in uploaded {
    if record.device == device.id {
      every n in 1..record.number {
        any earlier in uploaded { earlier.device == device.id and earlier.number == n }
      }
    }
  }
}

pub spec fn shows_every_gap(tracked: [Tracked], devices: [Device], uploaded: [Record]) -> Bool {
  tracked.size == devices.size and every i in 0..devices.size {
    tracked[i].device == devices[i]
      and if tracked[i].progress.gaps.is_empty() { has_no_gap(devices[i], uploaded) }
  }
}

pub spec fn sent_by(device: Device, uploaded: [Record]) -> [Record] {
  uploaded.filter(record => record.device == device.id)
}

pub spec fn Tracked.is_borne_out_by(self, uploaded: [Record]) -> Bool {
  @progress.is_borne_out_by(sent_by(@device, uploaded))
}

fn assemble(devices: [Device], sorted: [Record], decided: [Decision]) -> Festival {
  proved require every device in devices { timeline.is_by_number(sent_by(device, sorted)) }
  claim shows_every_gap(result.devices, devices, sorted)
  claim every one in result.devices { one.is_borne_out_by(sorted) }

  by_device = sorted.group_by(record => record.device)
  var tracked = List<Tracked>(), books = Books {}
  for done, device in devices {
    invariant shows_every_gap(tracked, devices[..done], sorted)
    invariant every one in tracked { one.is_borne_out_by(sorted) }

    prove match by_device.get(device.id) {
      some(sent) => identical(sent[..], sent_by(device, sorted))
      none => sent_by(device, sorted).size == 0
    }

    own = timeline_of(device, by_device)
    prove if own.progress.gaps.is_empty() { has_no_gap(device, sorted) }
    for record in own.records { books.add_record(record, device.place) }
    tracked.push(Tracked { device, progress: own.progress })
  }

  paired = books.paired_reports()
  (standings, shares) = decisions.standings(decided, paired)
  books.add_trolleys(paired, shares, standings)

  Festival { devices: tracked, transfers: paired, standings, ledgers: books.ledgers() }
}

fn timeline_of(device: Device, by_device: Map<Code, List<Record>>) -> Timeline {
  Timeline.of(by_device.get(device.id) else return Timeline.of([]))
}

type Books { steps: Map<Shelf, List<Step>> = Map(), reports: Map<Route, List<Report>> = Map() }

fn Books.add_record(edit self, record: Record, place: Code?) {
  stamp = record.stamp()
  match record.entry {
    :delivery(goods) => @add(own_shelf(place, goods.product), stamp, :moved(goods.quantity))
    :sale(goods) => @add(own_shelf(place, goods.product), stamp, :moved(-goods.quantity))
    :count(count) => @add(own_shelf(place, count.product), stamp, :counted(count.quantity))
    :transfer(load) => {
      route = Route { from: load.from, to: load.to, product: load.product }
      report = Report {
        stamp,
        role: Role.of(load, place),
        quantity: load.quantity,
        trip: load.trip,
      }

      @reports.get_or_insert(route, []).push(report)
    }
    :check_in | :void(_) => {}
  }
}

fn own_shelf(place: Code?, product: Code) -> Shelf {
  Shelf { place: place else panic("a runner's upload of this record is refused"), product }
}

fn Books.paired_reports(self) -> List<Transfer> {
  var paired = List<Transfer>()
  for route, reports in @reports { paired.append(transfers.pair(route, reports)) }
  paired.sorted_by(transfer => transfer.first_reported().at)
}

fn Books.add_trolleys(edit self, paired: [Transfer], shares: [List<Share>], standings: [Standing]) {
  var parts = List<Part>()
  for index, transfer in paired {
    if shares[index].is_empty() {
      @add_transfer(transfer)
    } else {
      parts.append(confirmed.reported(transfer, shares[index]))
    }
  }

  for index, standing in standings {
    if confirmed.unreported(standing, index) is some(part) { parts.push(part) }
  }

  var by_shelf = Map<Shelf, List<Part>>()
  for part in parts {
    for shelf in [part.route.source(), part.route.destination()] {
      by_shelf.get_or_insert(shelf, []).push(part)
    }
  }

  for shelf, own in by_shelf { @add_confirmed(shelf, own) }
}

fn Books.add_transfer(edit self, transfer: Transfer) {
  (route, quantity) = (transfer.route, Int(transfer.quantity()))
  @add(route.source(), transfer.left(), :moved(-quantity))
  @add_arrival(route.destination(), quantity, transfer.first_reported(), transfer.arrived())
}

// This comes last, since it compares the counts with all that's been booked.
fn Books.add_confirmed(edit self, shelf: Shelf, parts: [Part]) {
  stamps = placing.place(parts.map(part => part.move_at(shelf)), @steps.get_or_insert(shelf, []))
  for index, part in parts {
    stamp = stamps[index]
    if shelf == part.route.source() {
      @add(shelf, stamp, :moved(-part.quantity))
    } else {
      @add_arrival(shelf, part.quantity, min(part.sellable_from, stamp), stamp)
    }
  }
}

// The stock could be sold from `earliest`, and is in the books from `latest`.
fn Books.add_arrival(edit self, shelf: Shelf, quantity: Int, earliest: Stamp, latest: Stamp) {
  @add(shelf, earliest, :on_the_way(quantity))
  @add(shelf, latest, :moved(quantity))
  @add(shelf, latest, :on_the_way(-quantity))
}

fn Books.add(edit self, shelf: Shelf, take stamp: Stamp, change: Change) {
  @steps.get_or_insert(shelf, []).push(Step { stamp, change })
}

fn Books.ledgers(self) -> List<Ledger> {
  @steps
    .map((shelf, steps) => Ledger.of(shelf, steps.sorted_by(step => step.stamp)))
    .sorted_by(one => one.shelf)
}
