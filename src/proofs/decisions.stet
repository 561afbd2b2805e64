// Why each trolley that the manager saw is among those that keep a transfer.
part of decisions

spec fn are_found(found: Map<Text, Known>, decision: Decision, reported: [Transfer]) -> Bool {
  (every name, one in found {
    decision.known_reports.has(name)
      and one.holder < reported.size
      and holds(reported[one.holder], name, decision)
      and if one.is_corrected { holds_correction(reported[one.holder], name, decision) }
  })
    and every i in 0..reported.size {
      every name: Text {
        if holds(reported[i], name, decision) { found.has(name) }
      }
    }
}

spec fn lists_those_seen(seen: [List<Known>], decision: Decision, found: Map<Text, Known>) -> Bool {
  sizes = decision.known_sizes else return has_trolley_of(seen, found.keys(), found)
  every nth in 0..sizes.size {
    has_trolley_of(seen, names_in(nth, sizes, decision.known_reports), found)
  }
}

// If any of these reports is `found`, one of the trolleys is made of them alone.
spec fn has_trolley_of(seen: [List<Known>], names: [Text], found: Map<Text, Known>) -> Bool {
  if any name in names { found.has(name) } {
    any trolley in seen { is_made_of(trolley, names, found) }
  }
}

spec fn is_made_of(trolley: [Known], names: [Text], found: Map<Text, Known>) -> Bool {
  every one in trolley {
    any name in names { found.get(name)?.holder == one.holder }
  }
}

proof fn a_seen_trolley_is_listed(
  index: Int,
  decision: Decision,
  reported: [Transfer],
  found: Map<Text, Known>,
  seen: [List<Known>],
) {
  require are_found(found, decision, reported), lists_those_seen(seen, decision, found)
  claim if is_seen_trolley(index, decision, reported) {
    any trolley in seen {
      every one in trolley { one.holder == index }
    }
  }
}

// ## Why an unchanged trolley only has left over what a late report or a ruling parted

spec fn are_names_seen(trolleys: [List<Text>], decision: Decision) -> Bool {
  names = decision.known_reports
  sizes = decision.known_sizes else return trolleys.size == 1 and identical(trolleys[0], names)
  trolleys.size == sizes.size
    and every nth in 0..sizes.size { identical(trolleys[nth][..], names_in(nth, sizes, names)) }
}

// The transfer at `holder` has one of these reports that was in `whole` before.
spec fn came_from(
  holder: Int,
  whole: Int,
  names: [Text],
  found: Map<Text, Known>,
  before: Map<Text, Known>,
) -> Bool {
  any name in names {
    found.get(name)?.holder == holder and before.get(name)?.holder == whole
  }
}

spec fn are_parts_of(
  parts: [List<Known>],
  names: [Text],
  found: Map<Text, Known>,
  before: Map<Text, Known>,
) -> Bool {
  every name in names {
    if found.has(name) {
      before.has(name) and any part in parts {
        every one in part {
          came_from(one.holder, before[name].holder, names, found, before)
        }
      }
    }
  }
}

spec fn each_part_keeps_one(
  names: [Text],
  found: Map<Text, Known>,
  before: Map<Text, Known>,
  extra: Map<Size, Quantity>,
) -> Bool {
  every name in names {
    if found.has(name) {
      before.has(name) and any kept: Size {
        came_from(kept, before[name].holder, names, found, before) and not extra.has(kept)
      }
    }
  }
}

proof fn what_is_left_was_parted(
  index: Size,
  trolleys: [List<Text>],
  decision: Decision,
  reported: [Transfer],
  as_seen: [Transfer],
  found: Map<Text, Known>,
  before: Map<Text, Known>,
  extra: Map<Size, Quantity>,
) {
  require are_found(found, decision, reported),
    are_found(before, decision, as_seen),
    extra.has(index)
  require every names in trolleys {
    is_changed(names, decision, reported) or each_part_keeps_one(names, found, before, extra)
  }

  require are_names_seen(trolleys, decision)
  claim is_parted(index, decision, reported, as_seen)

  prove every names in trolleys { may_give_up(index, names, decision, reported, as_seen) }
}
