// The first step gives each report a transfer, apart from those that a docket or a ruling joins.
part of pairing

// A transfer for each ruling and each docket, and for each other report, in order of time.
fn gather(route: Route, reports: [Report], ruled: [Ruled]) -> List<Transfer> {
  claim every one in result { one.route == route and one.is_plausible() }
  claim has_lone_reports_in_order(result)
  claim every report: Report {
    times_used(result, report) == reports.count(one => one == report) + times_named(ruled, report)
  }

  claim every given: Ruled {
    times_ruled(result, given) == ruled.count(one => one == given)
  }

  sorted = reports.sorted_by(report => report.stamp)
  if ruled.is_empty() { return gather_repeats(route, sorted) }

  by_time = ruled.sorted_by(one => first_named(one))
  (named, others) = gather_ruled(route, by_time, sorted)
  (named + gather_repeats(route, others)).sorted_by(one => one.first_reported())
}

// ## Dockets that are logged more than once

// On one route, the role says which place logged it.
data Docket { role: Role, trip: Code, quantity: Quantity }

fn docket_of(report: Report) -> Docket? {
  if report.role == :runner { return none }
  Docket { role: report.role, trip: try report.trip, quantity: report.quantity }
}

fn is_repeated_by(transfer: Transfer, report: Report) -> Bool {
  docket_of(report) is not none
    and docket_of(report) == docket_of(transfer.reports[0])
    and Evidence.same_time.links(transfer.reports[0], report)
    and not transfer.has_report(one => one.stamp.device == report.stamp.device)
}

// A transfer for each report, except that a repeat joins the earliest that it can.
fn gather_repeats(route: Route, reports: [Report]) -> List<Transfer> {
  proved require reports.sorted((a, b) => a.stamp.at < b.stamp.at)
  claim every one in result {
    one.route == route and one.state is :unruled and one.is_plausible()
  }

  claim has_lone_reports_in_order(result)
  claim every report: Report {
    times_used(result, report) == reports.count(one => one == report)
  }

  // `positions` has each docket's transfers. A device tries each of them just once.
  var alone = List<Transfer>(), positions = Map<Docket, List<Size>>()
  var tried = Map<(Docket, Text), Size>()
  for done, report in reports {
    invariant every one in alone {
      one.route == route
        and one.state is :unruled
        and one.reports.size == 1
        and one.is_plausible()
        and every later in done..reports.size { one.reports[0].stamp.at <= reports[later].stamp.at }
    }

    invariant every other: Report {
      times_used(alone, other) == reports[..done].count(one => one == other)
    }

    if docket_of(report) is some(docket) {
      edit same = positions.get_or_insert(docket, [])
      edit next = tried.get_or_insert((docket, report.stamp.device), 0)
      if same[next..].find_where(index => is_repeated_by(alone[index], report)) is some(skipped) {
        alone[same[next + skipped]].repeats.push(report)
        next += skipped + 1
        continue
      }

      same.push(alone.size)
      next = same.size
    }

    alone.push(Transfer { route, reports: [report] })
  }

  alone
}

// ## The reports that a ruling names

fn first_named(ruled: Ruled) -> Stamp {
  (ruled.named.min_by(report => report.stamp) else panic("a ruling has a report")).stamp
}

// `own` has its named reports, and the repeats so far.
fn has_docket_of(ruled: Ruled, report: Report, own: [Report]) -> Bool {
  not own.any(one => one.stamp.device == report.stamp.device)
    and ruled.named.any(one => docket_of(one) == docket_of(report))
    and is_close_to(ruled, report)
}

// A transfer for each ruling, with any repeats of its dockets. Also returns the other `reports`.
fn gather_ruled(route: Route, ruled: [Ruled], reports: [Report]) -> (List<Transfer>, List<Report>) {
  proved require reports.sorted((a, b) => a.stamp.at < b.stamp.at)
  claim result.1.sorted((a, b) => a.stamp.at < b.stamp.at)
  claim result.0.size == ruled.size and every i, one in result.0 {
    one.route == route and one.is_ruled_as(ruled[i]) and one.is_plausible()
  }

  claim every given: Ruled {
    times_ruled(result.0, given) == ruled.count(one => one == given)
  }

  claim every report: Report {
    times_used(result.0, report) + result.1.count(one => one == report)
      == times_named(ruled, report) + reports.count(one => one == report)
  }

  var own = ruled.map(one => one.named), others = List<Report>()
  for done, report in reports {
    invariant own.size == ruled.size and every i, one in ruled { is_gathered_in(one, own[i]) }
    invariant others.sorted((a, b) => a.stamp.at < b.stamp.at)
      and every one in others { reports[..done].has(one) }
    invariant every other: Report {
      own.sum(group => group.count(one => one == other)) + others.count(one => one == other)
        == times_named(ruled, other) + reports[..done].count(one => one == other)
    }

    match first_repeated(report, ruled, own) {
      some(index) => own[index].push(report)
      none => others.push(report)
    }
  }

  (List.filled_by(ruled.size, index => enforced_transfer(ruled[index], route, own[index])), others)
}

fn first_repeated(report: Report, ruled: [Ruled], own: [List<Report>]) -> Size? {
  claim if result is some(index) {
    index < ruled.size and any one in ruled[index].named { one.role == report.role }
  }

  if docket_of(report) is none { return none }
  for index, one in ruled {
    if has_docket_of(one, report, own[index]) { return index }
  }

  none
}

fn enforced_transfer(ruled: Ruled, route: Route, own: [Report]) -> Transfer {
  proved require is_gathered_in(ruled, own)
  claim result.route == route and result.is_ruled_as(ruled) and result.is_plausible()
  claim every report: Report {
    result.times_listed(report) == own.count(one => one == report)
  }

  var reports = List<Report>(), repeats = List<Report>()
  sorted = own.sorted_by(one => one.stamp)
  for done, report in sorted {
    invariant transfers.have_different_roles(reports)
    invariant every repeat in repeats {
      own.has(repeat) and any one in reports { one.role == repeat.role }
    }

    invariant every other: Report {
      reports.count(one => one == other) + repeats.count(one => one == other)
        == sorted[..done].count(one => one == other)
    }

    if reports.any(one => one.role == report.role) {
      repeats.push(report)
    } else {
      reports.push(report)
    }
  }

  Transfer { route, reports, repeats, state: :enforced(Frozen.of(copy ruled)) }
}
