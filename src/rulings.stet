// What the manager has ruled about reported trolleys.
import ./codes { Code }
import ./records { Quantity, Record }
import ./timeline { Timeline }
import ./transfers { Report, Route, Ruled }

// Which record a report is.
pub data Name is Ordered { device: Text, number: Int }

pub fn Name.of(report: Report) -> Name {
  Name { device: report.stamp.device, number: report.stamp.number }
}

pub data Times { left: Moment, arrived: Moment } where left <= arrived

// These reports are of one trolley. They all had this route when the ruling was made.
pub data Ruling {
  id: Code,
  route: Route,
  reports: List<Name>,
  quantity: Quantity? = none,
  times: Times? = none,
}

// The route of each of one device's reports that count. `records.in_order` has sorted its records.
pub fn routes_reported(sorted: [Record]) -> Map<Name, Route> {
  var routes = Map<Name, Route>()
  for slotted in Timeline.of(sorted).records {
    record = slotted.record
    if record.entry is :transfer(load) {
      routes[Name { device: record.device, number: record.number }] = Route.of(load)
    }
  }

  routes
}

// Splits one route's reports into those that no ruling names, and each ruling's. `rulings` are that
// route's too, and one with no reports left is left out.
pub fn apply(rulings: [Ruling], reports: [Report]) -> (List<Report>, List<Ruled>) {
  holders = holders_of(rulings)
  var free = List<Report>(), named = List.filled(rulings.size, List<Report>())
  for report in reports {
    match holders.get(Name.of(report)) {
      some(index) => named[index].push(report)
      none => free.push(report)
    }
  }

  var ruled = List<Ruled>()
  for index, ruling in rulings {
    if named[index].size > 0 { ruled.push(Ruled { ruling, named: named[index] }) }
  }

  (free, ruled)
}

// The position of the ruling that names each record.
fn holders_of(rulings: [Ruling]) -> Map<Name, Size> {
  var holders = Map<Name, Size>()
  for index, ruling in rulings {
    for name in ruling.reports { holders[name] = index }
  }

  holders
}
