// The manager rules on reported trolleys.
import error
import json { Json }
import server/db { Tx }
import server/http
import server/verbs { Verbs }
import /src/access { Manager }
import /src/admission
import /src/codes { Code }
import /src/records { Quantity, RecordNumber }
import /src/rulings { Corrected, Name, Ruling, Times }
import /src/storage { RulingRow }
import /src/transfers { Route }
import ./stock { Filter, Items }

const max_reports = 20

pub fn add_routes(edit router: http.Router<Text>) {
  router.with(stock.whole_festival(), group => {
    group.change("POST /rulings", add_ruling)
    group.read("GET /rulings", list_rulings)
  })

  router.change("DELETE /rulings/:id", withdraw)
}

data SentName { device: Code, number: RecordNumber }
type SentNames = List<SentName> where 1 <= it.size <= max_reports

data NewRuling is Json {
  id: Code,
  reports: SentNames,
  quantity: Quantity?,
  left: Moment?,
  arrived: Moment?,
}

fn NewRuling.times(self, now: Moment) -> Times? {
  if @left is none and @arrived is none { return none }

  (some(left), some(arrived)) =
    (@left, @arrived) else fail error.bad_request("Give both times or neither.")
  if left > arrived {
    fail error.bad_request("It can't have arrived before it left.")
  }

  if [left, arrived].any(at => admission.date_refusal(at, now) is not none) {
    fail error.bad_request("A time is in the future, or too old to store.")
  }

  Times { left, arrived }
}

fn add_ruling(manager: Manager, edit tx: Tx, new: NewRuling) {
  names = new.reports.map(one => Name { device: one.device, number: one.number })
  if Set.of(names).size < names.size { fail error.bad_request("A report is named twice.") }
  times = new.times(Clock.now())

  rows = access.lock_rulings(manager, edit tx)
  made = storage.load_rulings(manager, edit tx)
  if made.first_where(one => one.id == new.id) is some(earlier) {
    if earlier.reports.sorted() == names.sorted()
        and earlier.quantity == new.quantity
        and earlier.times == times {
      return
    }

    fail error.conflict("Another ruling has that id. Withdraw it first.", code: "id_taken")
  }

  route = route_of(names, made, manager, edit tx)
  turn = (made.map(one => one.turn).max() else 0) + 1
  ruling = Ruling { id: new.id, route, reports: names, quantity: new.quantity, times, turn }
  tx.insert(rows, RulingRow.of(ruling))
}

// Fails unless these are reports of one route, which no ruling has yet. It reads a device at a
// time, since a transaction may not idle for long.
fn route_of(names: [Name], made: [Ruling], manager: Manager, edit tx: Tx) -> Route {
  var routes = List<Route>()
  for device, own in names.group_by(name => name.device) {
    rows = access.all_records(manager).where("device = {device}")
    sorted = records.in_order(storage.load_records(edit tx, rows))
    (reported, corrected) = (rulings.routes_reported(sorted), Corrected.of(made, sorted))
    for name in own {
      route = reported.get(name)
        else fail error.conflict("Each has to be a report that counts.", code: "not_a_report")
      if rulings.is_taken(name, route, made, corrected) {
        fail error.conflict("Another ruling has one of those reports.", code: "ruled")
      }

      routes.push_unique(route)
    }
  }

  [route] =
    routes else fail error.conflict("Their places or products differ.", code: "different_routes")
  route
}

fn withdraw(manager: Manager, edit tx: Tx, id: Code) {
  rows = access.lock_rulings(manager, edit tx)
  tx.must_change("delete from {rows} where id = {id}")
}

data RulingView is Json {
  id: Code,
  from: Code,
  to: Code,
  product: Code,
  reports: List<Name>,
  quantity: Quantity?,
  left: Moment?,
  arrived: Moment?,
  is_lapsed: Bool,
}

fn list_rulings(manager: Manager, request: http.Request, filter: Filter) -> Items<RulingView> {
  stored = db.snapshot(tx => storage.load(manager, edit tx))
  assembled = request.compute(() => stored.assemble())
  in_force = Set.of(assembled.transfers.filter_map(one => one.ruled()?.ruling.id))
  wanted = stored.rulings.filter(one => filter.allows_route(one.route))
  items = wanted.map(one => RulingView {
    id: one.id,
    from: one.route.from,
    to: one.route.to,
    product: one.route.product,
    reports: one.reports,
    quantity: one.quantity,
    left: one.times?.left,
    arrived: one.times?.arrived,
    is_lapsed: not in_force.has(one.id),
  })

  Items { items }
}
