// What the manager has ruled about reported trolleys.
import ./codes { Code }
import ./corrections
import ./records { Quantity, Record }
import ./timeline { Timeline }
import ./transfers { Report, Route, Ruled, Transfer }

// Which record a report is.
pub data Name is Ordered { device: Text, number: Int }

pub fn Name.of(report: Report) -> Name {
  Name { device: report.stamp.device, number: report.stamp.number }
}

// As in "bar-1/7". Decisions are saved with these, and suggestions' ids are made from them.
pub fn Name.label(self) -> Text { "{@device}/{@number}" }

pub fn Name.from_label(label: Str) -> Name? {
  (device, number) = label.cut_last('/')
  Name { device, number: try (try number).to_int() }
}

pub data Times { left: Moment, arrived: Moment } where left <= arrived

// These reports are of one trolley. They all had this route when the ruling was made.
pub data Ruling {
  id: Code,
  route: Route,
  reports: List<Name>,
  quantity: Quantity? = none,
  times: Times? = none,
  turn: Int = 0,  // A later ruling has a higher one. Those that were saved without it go by id.
}

pub fn names_in(rulings: [Ruling]) -> Set<Name> { Set.of(rulings.flat_map(one => one.reports)) }

// The route of each of one device's reports that count. `records.in_order` has sorted its records.
pub fn routes_reported(sorted: [Record]) -> Map<Name, Route> {
  var routes = Map<Name, Route>()
  for slotted in Timeline.of(sorted).records {
    record = slotted.record
    if record.entry is :transfer(load) {
      routes[Name { device: record.device, number: record.number }] = Route.of(load)
    }
  }

  routes
}

// Splits one route's reports into those that no ruling names, and each ruling's. `rulings` are that
// route's too, and one with no reports left is left out.
pub fn apply(
  rulings: [Ruling],
  reports: [Report],
  corrected: Corrected,
) -> (List<Report>, List<Ruled>) {
  claim every report: Report {
    result.0.count(one => one == report) + transfers.times_named(result.1, report)
      == reports.count(one => one == report)
  }

  claim are_applied(rulings, reports, result.1)

  holders = holders_of(rulings, corrected)
  var free = List<Report>(), named = List.filled(rulings.size, List<Report>())
  for done, report in reports {
    invariant named.size == rulings.size and every other: Report {
      free.count(one => one == other) + named.sum(own => own.count(one => one == other))
        == reports[..done].count(one => one == other)
    }

    invariant every one in reports[..done] {
      if holders.get(Name.of(one)) is some(index) { named[index].has(one) }
    }

    match holders.get(Name.of(report)) {
      some(index) => named[index].push(report)
      none => free.push(report)
    }
  }

  var ruled = List<Ruled>()
  for index, ruling in rulings {
    invariant every report: Report {
      transfers.times_named(ruled, report)
        == named[..index].sum(own => own.count(one => one == report))
    }

    invariant every one in ruled { rulings[..index].has(one.ruling) }
    invariant if have_different_ids(rulings) { have_different_rulings(ruled) }
    invariant every i in 0..index {
      named[i].is_empty() or any one in ruled { one.ruling == rulings[i] and one.named == named[i] }
    }

    if named[index].size > 0 { ruled.push(Ruled { ruling, named: named[index] }) }
  }

  (free, ruled)
}

// Whether one of the `rulings` names this report on that route, or a record that it corrects.
pub fn is_taken(name: Name, route: Route, rulings: [Ruling], corrected: Corrected) -> Bool {
  rulings.any(one => one.reports.has(name))
    or holders_of(rulings.filter(one => one.route == route), corrected).has(name)
}

// ## Corrections

// For each device that a ruling names, the numbers that correct each of its records.
pub type Corrected { by_device: Map<Text, Map<Int, List<Int>>> }

// `records.in_order` has sorted the records.
pub fn Corrected.of(rulings: [Ruling], sorted: [Record]) -> Corrected {
  named = Set.of(rulings.flat_map(one => one.reports.map(name => name.device)))
  var by_device = Map<Text, Map<Int, List<Int>>>()
  for own in sorted.chunks_by(record => record.device[..]) {
    if named.has(own[0].device) { by_device[own[0].device] = corrections.by_original(own) }
  }

  Corrected { by_device }
}

fn Corrected.successors(self, name: Name) -> List<Name> {
  own = @by_device.get(name.device) else return []
  numbers = own.get(name.number) else return []
  numbers.map(number => Name { device: name.device, number })
}

// Which of one route's `rulings` has each record, by its position. That's the one that names it, or
// else the one that has the record which it corrects.
fn holders_of(rulings: [Ruling], corrected: Corrected) -> Map<Name, Size> {
  claim every _, index in result { index < rulings.size }
  claim every ruling in rulings {
    every name in ruling.reports {
      result.get(name) is some(index) and rulings[index].reports.has(name)
    }
  }

  var holders = Map<Name, Size>()
  for index, ruling in rulings {
    for name in ruling.reports { holders[name] = index }
  }

  var to_follow = holders.keys()
  while to_follow.pop() is some(original) {
    index = holders[original]
    for name in corrected.successors(original) {
      if holders.has(name) { continue }
      holders[name] = index
      to_follow.push(name)
    }
  }

  holders
}

// ## Terms for the claims

spec fn Ruling.names(self, report: Report) -> Bool {
  any name in @reports {
    name.device == report.stamp.device and name.number == report.stamp.number
  }
}

spec fn Ruling.alone_names(self, report: Report, rulings: [Ruling]) -> Bool {
  @names(report) and every other in rulings { other == self or not other.names(report) }
}

spec fn have_different_ids(rulings: [Ruling]) -> Bool {
  every j in 0..rulings.size {
    every i in 0..j { rulings[i].id != rulings[j].id }
  }
}

spec fn have_different_rulings(ruled: [Ruled]) -> Bool {
  every j in 0..ruled.size {
    every i in 0..j { ruled[i].ruling != ruled[j].ruling }
  }
}

pub spec fn are_applied(rulings: [Ruling], reports: [Report], ruled: [Ruled]) -> Bool {
  (every one in ruled { rulings.has(one.ruling) })
    and (if have_different_ids(rulings) { have_different_rulings(ruled) })
    and every ruling in rulings {
      every report in reports {
        if ruling.alone_names(report, rulings) {
          any one in ruled { one.ruling == ruling and one.named.has(report) }
        }
      }
    }
}

// Of one route's transfers, each that's ruled has one of the `rulings`, and no other has the same.
// A report that a ruling names is in that ruling's transfer.
pub spec fn are_followed(rulings: [Ruling], reports: [Report], paired: [Transfer]) -> Bool {
  opaque
  (every one in paired {
    if one.ruled() is some(ruled) { rulings.has(ruled.ruling) }
  })
    and (if have_different_ids(rulings) {
      every ruling: Ruling { paired.count(one => one.ruled()?.ruling == ruling) <= 1 }
    })
    and every ruling in rulings {
      every report in reports {
        if ruling.alone_names(report, rulings) {
          any one in paired {
            one.ruled()?.ruling == ruling and (one.reports.has(report) or one.repeats.has(report))
          }
        }
      }
    }
}

pub proof fn pairing_follows(
  rulings: [Ruling],
  reports: [Report],
  ruled: [Ruled],
  paired: [Transfer],
) {
  require are_applied(rulings, reports, ruled), every one in paired { one.is_plausible() }
  require every given: Ruled {
    transfers.times_ruled(paired, given) == ruled.count(one => one == given)
  }

  claim are_followed(rulings, reports, paired)

  prove every one in paired {
    if one.ruled() is some(own) { ruled.has(own) }
  }

  prove every given in ruled {
    any one in paired { one.is_ruled_as(given) }
  }
}

pub proof fn are_followed_in_any_order(
  rulings: [Ruling],
  reports: [Report],
  a: [Transfer],
  b: [Transfer],
) {
  require is_permutation(a, b), are_followed(rulings, reports, a)
  claim are_followed(rulings, reports, b)
}
