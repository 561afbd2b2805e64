// Why each seen trolley keeps a transfer, and why what's left over was parted from one.
part of leftovers

spec fn Trace.is_true(self, decision: Decision, reported: [Transfer]) -> Bool {
  decision.seen.has(@name)
    and @holder < reported.size
    and holds(reported[@holder], @name, decision)
    and if @is_corrected { holds_correction(reported[@holder], @name, decision) }
}

spec fn are_found(found: Map<Name, Trace>, decision: Decision, reported: [Transfer]) -> Bool {
  (every name, one in found { one.name == name and one.is_true(decision, reported) })
    and every i in 0..reported.size {
      every name: Name {
        if holds(reported[i], name, decision) { found.has(name) }
      }
    }
}

spec fn still_counts(name: Name, decision: Decision, reported: [Transfer]) -> Bool {
  any transfer in reported { holds(transfer, name, decision) }
}

spec fn Trolley.is_changed(self) -> Bool {
  @has_late_partner or any one in @traces { one.is_corrected }
}

// It has just those of these reports that still count.
spec fn Trolley.is_made_of(self, names: [Name], decision: Decision, reported: [Transfer]) -> Bool {
  (every one in @traces { names.has(one.name) and one.is_true(decision, reported) })
    and (every name in names {
      if still_counts(name, decision, reported) {
        any one in @traces { one.name == name }
      }
    })
    and if @is_changed() { is_changed(names, decision, reported) }
}

spec fn Traced.is_true(self) -> Bool {
  every names in @decision.seen.trolleys {
    if any name in names { still_counts(name, @decision, @reported) } {
      any trolley in @trolleys { trolley.is_made_of(names, @decision, @reported) }
    }
  }
}

spec fn are_mixed(
  mixed: Set<Size>,
  found: Map<Name, Trace>,
  decision: Decision,
  reported: [Transfer],
) -> Bool {
  every index in mixed {
    index < reported.size
      and has_late_report(reported[index], decision)
      and any _, one in found { one.holder == index }
  }
}

spec fn Trolley.is_drawn_from(
  self,
  names: [Name],
  found: Map<Name, Trace>,
  mixed: Set<Size>,
) -> Bool {
  (every one in @traces {
    any name in names { found.get(name) == one }
  })
    and (every name in names {
      if found.get(name) is some(one) { @traces.has(one) }
    })
    and if @has_late_partner {
      any one in @traces { mixed.has(one.holder) }
    }
}

spec fn has_trolley_of(
  trolleys: [Trolley],
  names: [Name],
  found: Map<Name, Trace>,
  mixed: Set<Size>,
) -> Bool {
  if any name in names { found.has(name) } {
    any one in trolleys { one.is_drawn_from(names, found, mixed) }
  }
}

proof fn a_change_is_real(
  found: Map<Name, Trace>,
  mixed: Set<Size>,
  decision: Decision,
  reported: [Transfer],
) {
  require are_found(found, decision, reported), are_mixed(mixed, found, decision, reported)
  require not mixed.is_empty()
    or any _, one in found { one.is_corrected or reported[one.holder].is_enforced() }
  claim has_changed(decision, reported)
}

proof fn the_trolleys_are_true(traced: Traced, found: Map<Name, Trace>, mixed: Set<Size>) {
  require are_found(found, traced.decision, traced.reported),
    are_mixed(mixed, found, traced.decision, traced.reported)
  require every names in traced.decision.seen.trolleys {
    has_trolley_of(traced.trolleys, names, found, mixed)
  }

  claim traced.is_true()

  prove every names in traced.decision.seen.trolleys {
    every one in traced.trolleys {
      if one.is_drawn_from(names, found, mixed) {
        one.is_made_of(names, traced.decision, traced.reported)
      }
    }
  }
}

// Each of its reports has a piece, all of whose reports were in the same transfer `before`.
spec fn Trolley.is_split_into(self, pieces: [List<Trace>], before: Map<Name, Trace>) -> Bool {
  every one in @traces {
    any piece in pieces {
      every other in piece { @traces.has(other) and were_together(one, other, before) }
    }
  }
}

spec fn were_together(a: Trace, b: Trace, before: Map<Name, Trace>) -> Bool {
  before.has(a.name) and before.get(a.name)?.holder == before.get(b.name)?.holder
}

spec fn Trolley.keeps_one_for_each_piece(
  self,
  before: Map<Name, Trace>,
  spare: Map<Size, Quantity>,
) -> Bool {
  every one in @traces {
    any other in @traces {
      were_together(one, other, before) and not spare.has(other.holder)
    }
  }
}

proof fn what_is_left_was_parted(
  index: Size,
  traced: Traced,
  as_seen: [Transfer],
  before: Map<Name, Trace>,
  spare: Map<Size, Quantity>,
) {
  require traced.is_true(), are_found(before, traced.decision, as_seen), spare.has(index)
  require every one in traced.trolleys {
    one.is_changed() or one.keeps_one_for_each_piece(before, spare)
  }

  claim is_parted(index, traced.decision, traced.reported, as_seen)

  prove every names in traced.decision.seen.trolleys {
    may_give_up(index, names, traced.decision, traced.reported, as_seen)
  }
}
