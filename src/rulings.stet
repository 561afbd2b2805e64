// What the manager has ruled about reported trolleys.
import ./codes { Code }
import ./corrections
import ./records { Quantity, Record }
import ./timeline { Timeline }
import ./transfers { Report, Route, Ruled }

// Which record a report is.
pub data Name is Ordered { device: Text, number: Int }

pub fn Name.of(report: Report) -> Name {
  Name { device: report.stamp.device, number: report.stamp.number }
}

pub data Times { left: Moment, arrived: Moment } where left <= arrived

// These reports are of one trolley. They all had this route when the ruling was made.
pub data Ruling {
  id: Code,
  route: Route,
  reports: List<Name>,
  quantity: Quantity? = none,
  times: Times? = none,
}

pub fn names_in(rulings: [Ruling]) -> Set<Name> { Set.of(rulings.flat_map(one => one.reports)) }

// The route of each of one device's reports that count. `records.in_order` has sorted its records.
pub fn routes_reported(sorted: [Record]) -> Map<Name, Route> {
  var routes = Map<Name, Route>()
  for slotted in Timeline.of(sorted).records {
    record = slotted.record
    if record.entry is :transfer(load) {
      routes[Name { device: record.device, number: record.number }] = Route.of(load)
    }
  }

  routes
}

// Splits one route's reports into those that no ruling names, and each ruling's. `rulings` are that
// route's too, and one with no reports left is left out.
pub fn apply(
  rulings: [Ruling],
  reports: [Report],
  corrected: Corrected,
) -> (List<Report>, List<Ruled>) {
  holders = holders_of(rulings, corrected)
  var free = List<Report>(), named = List.filled(rulings.size, List<Report>())
  for report in reports {
    match holders.get(Name.of(report)) {
      some(index) => named[index].push(report)
      none => free.push(report)
    }
  }

  var ruled = List<Ruled>()
  for index, ruling in rulings {
    if named[index].size > 0 { ruled.push(Ruled { ruling, named: named[index] }) }
  }

  (free, ruled)
}

// Whether one of the `rulings` names this report on that route, or a record that it corrects.
pub fn is_taken(name: Name, route: Route, rulings: [Ruling], corrected: Corrected) -> Bool {
  rulings.any(one => one.reports.has(name))
    or holders_of(rulings.filter(one => one.route == route), corrected).has(name)
}

// ## Corrections

// For each device that a ruling names, the numbers that correct each of its records.
pub type Corrected { by_device: Map<Text, Map<Int, List<Int>>> }

// `records.in_order` has sorted the records.
pub fn Corrected.of(rulings: [Ruling], sorted: [Record]) -> Corrected {
  named = Set.of(rulings.flat_map(one => one.reports.map(name => name.device)))
  var by_device = Map<Text, Map<Int, List<Int>>>()
  for own in sorted.chunks_by(record => record.device[..]) {
    if named.has(own[0].device) { by_device[own[0].device] = corrections.by_original(own) }
  }

  Corrected { by_device }
}

fn Corrected.successors(self, name: Name) -> List<Name> {
  own = @by_device.get(name.device) else return []
  numbers = own.get(name.number) else return []
  numbers.map(number => Name { device: name.device, number })
}

// Which of one route's `rulings` has each record, by its position. That's the one that names it, or
// else the one that has the record which it corrects.
fn holders_of(rulings: [Ruling], corrected: Corrected) -> Map<Name, Size> {
  var holders = Map<Name, Size>()
  for index, ruling in rulings {
    for name in ruling.reports { holders[name] = index }
  }

  var to_follow = holders.keys()
  while to_follow.pop() is some(original) {
    index = holders[original]
    for name in corrected.successors(original) {
      if holders.has(name) { continue }
      holders[name] = index
      to_follow.push(name)
    }
  }

  holders
}
