// Why no two transfers are left apart that could be one trolley.
part of pairing

spec fn are_split(ruled: [Ruled], a: [Ruled], b: [Ruled]) -> Bool {
  (every report: Report {
    times_named(ruled, report) == times_named(a, report) + times_named(b, report)
  })
    and every given: Ruled {
      ruled.count(one => one == given)
        == a.count(one => one == given) + b.count(one => one == given)
    }
}

spec fn are_only_marked(marked: [Transfer], paired: [Transfer]) -> Bool {
  marked.size == paired.size and every i, one in marked {
    one.route == paired[i].route
      and one.is_plausible()
      and (one.state is not :unruled or identical(one, paired[i]))
  }
}

spec fn is_gathered_in(ruled: Ruled, own: [Report]) -> Bool {
  (every one in ruled.named { own.has(one) }) and every report in own {
    any one in ruled.named { one.role == report.role }
  }
}

spec fn share_no_role(a: Transfer, b: Transfer) -> Bool {
  every x in a.reports {
    every y in b.reports { x.role != y.role }
  }
}

spec fn are_alone(a: Transfer, b: Transfer) -> Bool {
  are_unruled(a, b) and a.reports.size == 1 and b.reports.size == 1
}

spec fn may_be_paired(a: Transfer, b: Transfer) -> Bool {
  could_be_joined(a, b) or ((a.state is :unruled) != (b.state is :unruled) and share_no_role(a, b))
}

spec fn lists_all_open_to(role: Role, positions: [Size], transfers: [Transfer]) -> Bool {
  every index, one in transfers { one.reports[0].role == role or positions.has(index) }
}

spec fn has_lone_reports_in_order(transfers: [Transfer]) -> Bool {
  every j in 0..transfers.size {
    every i in 0..j {
      if are_alone(transfers[i], transfers[j]) {
        transfers[i].reports[0].stamp.at <= transfers[j].reports[0].stamp.at
      }
    }
  }
}

// There are only three roles, so each of the three would have to be one report. Two that are close
// to a later one are close to each other.
proof fn a_later_report_joins_no_others(
  first: Transfer,
  later: Transfer,
  both: Transfer,
  other: Transfer,
) {
  require are_unruled(first, later), are_unruled(both, other)
  require first.is_plausible(), later.is_plausible(), other.is_plausible()
  require identical(both.reports, first.reports + later.reports)
  require could_be_joined(first, later),
    not could_be_joined(first, other) or not could_be_joined(other, first)
  require if are_alone(first, later) { first.reports[0].stamp.at <= later.reports[0].stamp.at }
  require if are_alone(other, later) { other.reports[0].stamp.at <= later.reports[0].stamp.at }
  claim not could_be_joined(both, other) and not could_be_joined(other, both)

  if could_be_joined(both, other) or could_be_joined(other, both) {
    prove every x in first.reports {
      every y in other.reports { transfers.do_not_clash(x, y) }
    }

    prove every x in later.reports {
      every y in other.reports { transfers.do_not_clash(x, y) }
    }

    (a, b, c) = (first.reports[0], later.reports[0], other.reports[0])

    // A second report would have no role left but its first one's.
    prove (if first.reports.size > 1 { first.reports[1].role == a.role })
      and (if later.reports.size > 1 { later.reports[1].role == b.role })
      and if other.reports.size > 1 { other.reports[1].role == c.role }
    prove are_alone(first, later) and are_alone(other, later)
  }
}

proof fn new_pairs_are_different(
  given: [Transfer],
  kept: [Transfer],
  made: [Transfer],
  lone: [Transfer],
) {
  require are_all_different(given), are_all_different(lone)
  require every one in lone { one.reports.size == 1 and given.has(one) }
  require every one in kept { given.has(one) }
  require every one in kept + made { one.reports.size > 1 and one.is_plausible() }
  require every one in made {
    every third in lone { not could_be_joined(one, third) }
  }

  claim are_all_different(kept + made + lone)

  // Two pairs would need four roles.
  prove every a in kept + made {
    every b in kept + made { not could_be_joined(a, b) }
  } by {
    prove a.reports[0].role != a.reports[1].role and b.reports[0].role != b.reports[1].role
  }
}
