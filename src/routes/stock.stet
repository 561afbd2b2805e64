// What the manager sees of the stock.
import format
import json { Json }
import server/db
import server/http
import server/verbs { Verbs }
import /src/access { Manager }
import /src/codes { Code }
import /src/coverage { Links }
import /src/decisions { Decision }
import /src/doubles
import /src/festival { Festival }
import /src/ledger { Discrepancy, Kind, Ledger, Shelf }
import /src/records { Device, Record }
import /src/rulings { Ruling }
import /src/storage
import /src/suggestions
import /src/timeline { Progress }
import /src/transfers { Role, Route, Transfer }
import /src/verdicts { Status }

// These routes work through every record of the festival.
pub fn whole_festival() -> http.Options { http.Options { cpu: 20s, memory: 2 << 30 } }

pub fn add_routes(edit router: http.Router<Text>) {
  router.with(whole_festival(), group => {
    group.read("GET /balances", list_balances)
    group.read("GET /discrepancies", list_discrepancies)
    group.read("GET /transfers", list_transfers)
    group.read("GET /doubles", list_doubles)
    group.read("GET /devices", list_devices)
  })
}

pub fn assemble(manager: Manager, request: http.Request) -> Festival {
  stored = db.snapshot(tx => storage.load(manager, edit tx))
  request.compute(() => stored.assemble())
}

pub data Items<T> { items: List<T> }

pub Items<T: Json> is Json
pub data Filter is http.Query { place: Code? = none, product: Code? = none }

pub fn Filter.allows(self, shelf: Shelf) -> Bool {
  (@place is none or @place == shelf.place) and (@product is none or @product == shelf.product)
}

pub fn Filter.allows_route(self, route: Route) -> Bool {
  @allows(route.source()) or @allows(route.destination())
}

// ## Balances

data Balance {
  place: Code,
  product: Code,
  quantity: Int,
  counted_at: Moment?,
  current_to: Moment?,  // by the place's own devices
  minutes_behind: Int?,
  settled_to: Moment?,  // by all that are involved
  devices_with_gaps: List<Code>,
}

Balance is Json { writes_null = true }

fn list_balances(manager: Manager, request: http.Request, filter: Filter) -> Items<Balance> {
  assembled = assemble(manager, request)
  Items { items: balances(assembled, filter, Clock.now()) }
}

fn balances(assembled: Festival, filter: Filter, now: Moment) -> List<Balance> {
  claim result.map(one => (one.shelf(), one.quantity))
    == assembled.ledgers
      .filter(one => filter.allows(one.shelf))
      .map(one => (one.shelf, one.quantity))

  claim every balance in result { balance.follows_progress(assembled) }

  links = Links.of(assembled)
  wanted = assembled.ledgers.filter(one => filter.allows(one.shelf))
  wanted.map(one => Balance.of(one, assembled, links, now))
}

fn Balance.of(books: Ledger, assembled: Festival, links: Links, now: Moment) -> Balance {
  proved require links.follow(assembled)
  claim result.shelf() == books.shelf and result.quantity == books.quantity
  claim result.follows_progress(assembled)

  // Only part of a minute is rounded away.
  claim if result.minutes_behind is some(minutes) {
    result.current_to is some(at) and (now - at).seconds() < 60 * (minutes + 1)
  }

  involved = assembled.devices.filter(one => links.involves(books.shelf, one.device))
  current_to = coverage.complete_to(involved.filter(one => one.device.place == books.shelf.place))
  Balance {
    place: books.shelf.place,
    product: books.shelf.product,
    quantity: books.quantity,
    counted_at: books.counted_at,
    current_to,
    // A device's clock may be a little ahead.
    minutes_behind: current_to.map(at => max((now - at).seconds() / 60, 0)),
    settled_to: coverage.complete_to(involved),
    devices_with_gaps: involved
      .filter(one => not one.progress.is_unbroken())
      .map(one => one.device.id),
  }
}

spec fn Balance.shelf(self) -> Shelf { Shelf { place: @place, product: @product } }

spec fn Balance.follows_progress(self, assembled: Festival) -> Bool {
  (if @current_to is some(at) {
    coverage.have_reached(at, assembled.devices, device => device.place == @place)
  })
    and if @settled_to is some(at) {
      coverage.have_reached(
        at,
        assembled.devices,
        device => coverage.is_involved(device, @shelf(), assembled),
      )
    }
}

// A balance is never shown as more current than its handhelds' records are.
pub proof fn no_balance_ahead_of_its_records(
  devices: [Device],
  uploaded: [Record],
  decided: [Decision],
  ruled: [Ruling],
  filter: Filter,
  now: Moment,
) {
  claim if Festival.of(devices, uploaded, decided, ruled) returns assembled {
    every balance in balances(assembled, filter, now) {
      (if balance.current_to is some(at) {
        coverage.are_complete_to(at, devices, uploaded, device => device.place == balance.place)
      })
        and if balance.settled_to is some(at) {
          coverage.are_complete_to(
            at,
            devices,
            uploaded,
            device => coverage.is_involved(device, balance.shelf(), assembled),
          )
        }
    }
  }
}

// ## Discrepancies

pub data DiscrepancyView { place: Code, product: Code, kind: Kind, quantity: Int, at: Moment }
pub DiscrepancyView is Json

pub fn DiscrepancyView.of(found: Discrepancy) -> DiscrepancyView {
  DiscrepancyView {
    place: found.shelf.place,
    product: found.shelf.product,
    kind: found.kind,
    quantity: found.quantity,
    at: found.at,
  }
}

data VerdictView is Json {
  found: format.Flat<DiscrepancyView>,
  status: Status,
  waiting_for: List<Text>,
}

fn list_discrepancies(
  manager: Manager,
  request: http.Request,
  filter: Filter,
) -> Items<VerdictView> {
  assembled = assemble(manager, request)
  judged = request.compute(() => verdicts.judge(assembled, suggestions.suggest(assembled)))
  wanted = judged.filter(one => filter.allows(one.discrepancy.shelf))
  items = wanted.sorted_by(one => one.discrepancy.at).map(one => VerdictView {
    found: format.Flat(DiscrepancyView.of(one.discrepancy)),
    status: one.status,
    waiting_for: one.waiting_for,
  })

  Items { items }
}

// ## Transfers

data ReportView { device: Text, number: Int, at: Moment, role: Role, quantity: Int, trip: Code? }

data TransferView is Json {
  from: Code,
  to: Code,
  product: Code,
  quantity: Int,
  is_disputed: Bool,
  ruling: Code?,
  left: Moment?,
  arrived: Moment?,
  reports: List<ReportView>,
}

fn list_transfers(manager: Manager, request: http.Request, filter: Filter) -> Items<TransferView> {
  wanted = assemble(manager, request).transfers.filter(one => filter.allows_route(one.route))

  Items { items: wanted.map(one => TransferView.of(one)) }
}

data DoubleView is Json { transfers: List<TransferView> }

fn list_doubles(manager: Manager, request: http.Request, filter: Filter) -> Items<DoubleView> {
  wanted = assemble(manager, request).transfers.filter(one => filter.allows_route(one.route))
  found = request.compute(() => doubles.find(wanted))
  Items {
    items: found.map(((a, b)) => DoubleView {
      transfers: [TransferView.of(a), TransferView.of(b)],
    }),
  }
}

fn TransferView.of(transfer: Transfer) -> TransferView {
  TransferView {
    from: transfer.route.from,
    to: transfer.route.to,
    product: transfer.route.product,
    quantity: transfer.quantity(),
    is_disputed: transfer.is_disputed(),
    ruling: transfer.ruled()?.ruling.id,
    left: transfer.ruled_times()?.left,
    arrived: transfer.ruled_times()?.arrived,
    reports: transfer.all_reports().map(report => ReportView {
      device: report.stamp.device,
      number: report.stamp.number,
      at: report.stamp.at,
      role: report.role,
      quantity: report.quantity,
      trip: report.trip,
    }),
  }
}

// ## Devices

data DeviceView { id: Code, place: Code?, is_retired: Bool, progress: Progress }
DeviceView is Json { writes_null = true }

fn list_devices(manager: Manager, request: http.Request) -> Items<DeviceView> {
  items = assemble(manager, request).devices.map(one => DeviceView {
    id: one.device.id,
    place: one.device.place,
    is_retired: one.device.is_retired,
    progress: one.progress.value,
  })

  Items { items }
}
