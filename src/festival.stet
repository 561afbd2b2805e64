// Assembles the whole festival's stock. Nothing here is stored. It's worked out afresh from the
// records, so one that arrives late has the same effect as if it had come on time.
import ./codes { Code }
import ./ledger { Change, Ledger, Shelf, Step }
import ./records { Device, Record, Stamp }
import ./timeline { Progress, Timeline }
import ./transfers { Report, Role, Route, Transfer }

pub data Tracked { device: Device, progress: Progress }
pub data Festival { devices: List<Tracked>, transfers: List<Transfer>, ledgers: List<Ledger> }

pub fn Festival.of(devices: [Device], uploaded: [Record]) -> Festival {
  assemble(devices, records.in_order(uploaded))
}

fn assemble(devices: [Device], sorted: [Record]) -> Festival {
  by_device = sorted.group_by(record => record.device)
  var tracked = List<Tracked>(), books = Books {}
  for device in devices {
    own = if by_device.get(device.id) is some(uploaded) {
      Timeline.of(uploaded)
    } else {
      Timeline.of([])
    }

    for record in own.records { books.add_record(record, device.place) }
    tracked.push(Tracked { device, progress: own.progress })
  }

  paired = books.paired_reports()
  for transfer in paired { books.add_transfer(transfer) }
  Festival { devices: tracked, transfers: paired, ledgers: books.ledgers() }
}

type Books { steps: Map<Shelf, List<Step>> = Map(), reports: Map<Route, List<Report>> = Map() }

fn Books.add_record(edit self, record: Record, place: Code?) {
  stamp = record.stamp()
  match record.entry {
    :delivery(goods) => @add(own_shelf(place, goods.product), stamp, :moved(goods.quantity))
    :sale(goods) => @add(own_shelf(place, goods.product), stamp, :moved(-goods.quantity))
    :count(count) => @add(own_shelf(place, count.product), stamp, :counted(count.quantity))
    :transfer(load) => {
      route = Route { from: load.from, to: load.to, product: load.product }
      report = Report {
        stamp,
        role: Role.of(load, place),
        quantity: load.quantity,
        trip: load.trip,
      }

      @reports.get_or_insert(route, []).push(report)
    }
    :check_in | :void(_) => {}
  }
}

fn own_shelf(place: Code?, product: Code) -> Shelf {
  Shelf { place: place else panic("a runner's upload of this record is refused"), product }
}

fn Books.paired_reports(self) -> List<Transfer> {
  var paired = List<Transfer>()
  for route, reports in @reports { paired.append(transfers.pair(route, reports)) }
  paired.sorted_by(transfer => transfer.first_reported().at)
}

fn Books.add_transfer(edit self, transfer: Transfer) {
  (from, to) = (transfer.route.source(), transfer.route.destination())
  quantity: Int = transfer.quantity()
  @add(from, transfer.left(), :moved(-quantity))
  @add(to, transfer.first_reported(), :on_the_way(quantity))
  @add(to, transfer.arrived(), :moved(quantity))
  @add(to, transfer.arrived(), :on_the_way(-quantity))
}

fn Books.add(edit self, shelf: Shelf, take stamp: Stamp, change: Change) {
  @steps.get_or_insert(shelf, []).push(Step { stamp, change })
}

fn Books.ledgers(self) -> List<Ledger> {
  @steps
    .map((shelf, steps) => Ledger.of(shelf, steps.sorted_by(step => step.stamp)))
    .sorted_by(one => one.shelf)
}
