// Why each trolley that the manager saw is among those that keep a transfer.
part of decisions

spec fn are_found(found: Map<Name, Trace>, decision: Decision, reported: [Transfer]) -> Bool {
  (every name, one in found {
    decision.seen.has(name)
      and one.holder < reported.size
      and holds(reported[one.holder], name, decision)
      and if one.is_corrected { holds_correction(reported[one.holder], name, decision) }
  })
    and every i in 0..reported.size {
      every name: Name {
        if holds(reported[i], name, decision) { found.has(name) }
      }
    }
}

spec fn lists_those_seen(seen: [List<Trace>], decision: Decision, found: Map<Name, Trace>) -> Bool {
  every names in decision.seen.trolleys { has_trolley_of(seen, names, found) }
}

// If any of these reports is `found`, one of the trolleys is made of them alone.
spec fn has_trolley_of(seen: [List<Trace>], names: [Name], found: Map<Name, Trace>) -> Bool {
  if any name in names { found.has(name) } {
    any trolley in seen { is_made_of(trolley, names, found) }
  }
}

spec fn is_made_of(trolley: [Trace], names: [Name], found: Map<Name, Trace>) -> Bool {
  every one in trolley {
    any name in names { found.get(name)?.holder == one.holder }
  }
}

proof fn a_seen_trolley_is_listed(
  index: Int,
  decision: Decision,
  reported: [Transfer],
  found: Map<Name, Trace>,
  seen: [List<Trace>],
) {
  require are_found(found, decision, reported), lists_those_seen(seen, decision, found)
  claim if is_seen_trolley(index, decision, reported) {
    any trolley in seen {
      every one in trolley { one.holder == index }
    }
  }
}

// ## Why an unchanged trolley only has left over what a late report or a ruling parted

// The transfer at `holder` has one of these reports that was in `whole` before.
spec fn came_from(
  holder: Int,
  whole: Int,
  names: [Name],
  found: Map<Name, Trace>,
  before: Map<Name, Trace>,
) -> Bool {
  any name in names {
    found.get(name)?.holder == holder and before.get(name)?.holder == whole
  }
}

spec fn are_parts_of(
  parts: [List<Trace>],
  names: [Name],
  found: Map<Name, Trace>,
  before: Map<Name, Trace>,
) -> Bool {
  every name in names {
    if found.has(name) {
      before.has(name) and any part in parts {
        every one in part {
          came_from(one.holder, before[name].holder, names, found, before)
        }
      }
    }
  }
}

spec fn each_part_keeps_one(
  names: [Name],
  found: Map<Name, Trace>,
  before: Map<Name, Trace>,
  extra: Map<Size, Quantity>,
) -> Bool {
  every name in names {
    if found.has(name) {
      before.has(name) and any kept: Size {
        came_from(kept, before[name].holder, names, found, before) and not extra.has(kept)
      }
    }
  }
}

proof fn what_is_left_was_parted(
  index: Size,
  trolleys: [List<Name>],
  decision: Decision,
  reported: [Transfer],
  as_seen: [Transfer],
  found: Map<Name, Trace>,
  before: Map<Name, Trace>,
  extra: Map<Size, Quantity>,
) {
  require are_found(found, decision, reported),
    are_found(before, decision, as_seen),
    extra.has(index)
  require every names in trolleys {
    is_changed(names, decision, reported) or each_part_keeps_one(names, found, before, extra)
  }

  require identical(trolleys, decision.seen.trolleys[..])
  claim is_parted(index, decision, reported, as_seen)

  prove every names in trolleys { may_give_up(index, names, decision, reported, as_seen) }
}
