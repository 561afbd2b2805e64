// Why each trolley that the manager saw is among those that keep a transfer.
part of decisions

spec fn are_found(found: Map<Text, Known>, decision: Decision, reported: [Transfer]) -> Bool {
  (every name, one in found {
    decision.known_reports.has(name)
      and one.holder < reported.size
      and holds(reported[one.holder], name, decision)
  })
    and every i in 0..reported.size {
      every name: Text {
        if holds(reported[i], name, decision) { found.has(name) }
      }
    }
}

spec fn lists_those_seen(seen: [List<Known>], decision: Decision, found: Map<Text, Known>) -> Bool {
  sizes = decision.known_sizes else return has_trolley_of(seen, found.keys(), found)
  every nth in 0..sizes.size {
    has_trolley_of(seen, names_in(nth, sizes, decision.known_reports), found)
  }
}

// If any of these reports is `found`, one of the trolleys is made of them alone.
spec fn has_trolley_of(seen: [List<Known>], names: [Text], found: Map<Text, Known>) -> Bool {
  if any name in names { found.has(name) } {
    any trolley in seen { is_made_of(trolley, names, found) }
  }
}

spec fn is_made_of(trolley: [Known], names: [Text], found: Map<Text, Known>) -> Bool {
  every one in trolley {
    any name in names { found.get(name)?.holder == one.holder }
  }
}

proof fn a_seen_trolley_is_listed(
  index: Int,
  decision: Decision,
  reported: [Transfer],
  found: Map<Text, Known>,
  seen: [List<Known>],
) {
  require are_found(found, decision, reported), lists_those_seen(seen, decision, found)
  claim if is_seen_trolley(index, decision, reported) {
    any trolley in seen {
      every one in trolley { one.holder == index }
    }
  }
}
