// Why the surpluses that a plan keeps track of are the differences that the ledger will find.
part of placing

spec fn Counts.are_apart(self) -> Bool { @stamps.strictly_sorted((a, b) => a < b) }

// A first count has no difference once all that was ahead of it has moved.
spec fn is_as_planned(differences: [Int], surpluses: [Int]) -> Bool {
  claim if result { total(differences) <= total(surpluses) }

  differences.size == surpluses.size
    and every i, one in differences { one == surpluses[i] or one == 0 }
}

spec fn Plan.is_carried_out_by(self, placed: [Step], counts: Counts) -> Bool {
  counts.stamps == ledger.counts_in(placed).map(step => step.stamp)
    and is_as_planned(ledger.differences(placed), @surpluses)
}

proof fn the_ledger_follows_the_plan(
  plan: Plan,
  counts: Counts,
  moves: [Move],
  lots: [Lot],
  stamps: [Stamp],
  booked: [Step],
  likely: [Step],
  placed: [Step],
) {
  require ledger.counts_lead(booked), counts.are_in_order()
  require ledger.is_in_order(likely, booked + likely_steps(moves))
  require ledger.is_in_order(placed, booked + steps_at(moves, stamps))
  require counts.stamps == ledger.counts_in(likely).map(step => step.stamp)
  require counts.surpluses == ledger.differences(likely)
  require lots.size == moves.size, stamps.size == moves.size, plan.chosen.size == moves.size
  require every i, lot in lots {
    lot.amount == moves[i].amount and lot.likely == counts.position(moves[i].time.likely)
  }

  require every i, stamp in stamps { counts.position(stamp) == plan.chosen[i] }
  require plan.surpluses.size == counts.surpluses.size
  require every count, surplus in plan.surpluses {
    surplus == counts.surpluses[count] + freed(count, lots, plan.chosen)
  }

  require if counts.surpluses.first() == 0
      and every move in moves { counts.position(move.time.likely) > 0 } {
    every count in plan.chosen { count > 0 }
  }

  claim plan.is_carried_out_by(placed, counts)

  (counted, before, after) =
    (ledger.counts_in(likely), likely_steps(moves), steps_at(moves, stamps))
  sorts_its_counts(likely, booked, before)
  differences_go_by_stamps(likely, counted, booked, before)
  differences_go_by_stamps(placed, counted, booked, after)
  if counts.stamps.first() is some(first) and not has_moved_before(first, booked + before) {
    prove every i, move in moves {
      (booked + before)[booked.size + i].stamp >= first and counts.position(move.time.likely) > 0
    }

    prove every stamp in stamps { counts.position(stamp) > 0 }
    prove every stamp in stamps { stamp >= first }
  }

  prove every count, one in ledger.differences(placed) {
    one == plan.surpluses[count] or one == 0
  } by {
    placing_frees(count, counts, moves, lots, stamps, plan.chosen)
    placing_changes_a_difference(count, counts, counted, booked, before, after)
  }
}

proof fn a_count_keeps_its_trolleys(
  plan: Plan,
  counts: Counts,
  moves: [Move],
  lots: [Lot],
  bundles: [Bundle],
  stamps: [Stamp],
  placed: [Step],
) {
  require counts.are_in_order(),
    plan.is_carried_out_by(placed, counts),
    plan.is_settled(bundles),
    plan.keeps_to_its_counts(lots)
  require lots.size == moves.size, stamps.size == moves.size, plan.chosen.size == moves.size
  require every i, lot in lots {
    if moves[i].time.confirmation is some(own) { lot.stock == Stock.confirmed(own.number) }
  }

  require every i, stamp in stamps { counts.position(stamp) == plan.chosen[i] }
  require every move in moves {
    if move.time.confirmation is some(own) {
      any one in bundles { counts.is_trolley_of(one, own, all_of(own, moves)) }
    }
  }

  claim none_follows_its_count(placed, moves, stamps)

  prove every stamp: Stamp {
    every index, count in ledger.counts_in(placed) {
      (stamp < count.stamp) == (counts.position(stamp) <= index)
    }
  } by {
    position_splits_the_counts(counts.stamps, stamp)
  }
}

// ## A count's difference, without sorting the steps

spec fn amount_of(step: Step) -> Int {
  if step.change is :moved(amount) { amount } else { 0 }
}

spec fn moved_before(stamp: Stamp, steps: [Step]) -> Int {
  steps.sum(step => if step.stamp < stamp { amount_of(step) } else { 0 })
}

spec fn has_moved_before(stamp: Stamp, steps: [Step]) -> Bool {
  any step in steps { step.change is :moved(_) and step.stamp < stamp }
}

// What the count says that the shelf held before anything moved.
spec fn implied_opening(count: Step, steps: [Step]) -> Int {
  :counted(counted) = count.change else return 0
  counted - moved_before(count.stamp, steps)
}

spec fn difference_at(index: Int, counts: [Step], steps: [Step]) -> Int {
  count = counts.get(index) else return 0
  if counts.get(index - 1) is some(previous) {
    return implied_opening(count, steps) - implied_opening(previous, steps)
  }

  if has_moved_before(count.stamp, steps) { implied_opening(count, steps) } else { 0 }
}

spec fn are_counts_of(counts: [Step], steps: [Step]) -> Bool {
  counts.strictly_sorted((a, b) => a.stamp < b.stamp)
    and is_permutation(counts, ledger.counts_in(steps))
}

proof fn sorts_its_counts(sorted: [Step], booked: [Step], moved: [Step]) {
  require ledger.counts_lead(booked), ledger.is_in_order(sorted, booked + moved)
  require every step in moved { step.change is :moved(_) }
  claim ledger.counts_lead(sorted) and are_counts_of(ledger.counts_in(sorted), booked)

  prove every j in 0..sorted.size {
    every i in 0..j {
      if sorted[j].change is :counted(_) { sorted[i].stamp != sorted[j].stamp }
    }
  }

  prove identical(ledger.counts_in(booked + moved), ledger.counts_in(booked))
}

proof fn differences_of_sorted(steps: [Step]) {
  require steps.sorted((a, b) => a.stamp < b.stamp), ledger.counts_lead(steps)
  claim every i, one in ledger.differences(steps) {
    one == difference_at(i, ledger.counts_in(steps), steps)
  }

  claim ledger.book_quantity(steps)
    == steps.sum(step => amount_of(step))
      + if ledger.counts_in(steps).last() is some(count) {
        implied_opening(count, steps)
      } else {
        0
      }

  if steps.last() is some(last) {
    earlier = steps[..steps.size - 1]
    differences_of_sorted(earlier)
    counts = ledger.counts_in(earlier)
    prove identical(steps, earlier + [last])
    prove every count in counts { not last.stamp < count.stamp }
    prove every count in counts {
      implied_opening(count, steps) == implied_opening(count, earlier)
    }

    prove every i in 0..counts.size {
      difference_at(i, ledger.counts_in(steps), steps) == difference_at(i, counts, earlier)
    }

    if last.change is :counted(_) {
      prove identical(ledger.counts_in(steps), counts + [last])
      prove every step in earlier { step.stamp < last.stamp }
      prove moved_before(last.stamp, steps) == earlier.sum(step => amount_of(step))
      prove ledger.differences(steps)[counts.size]
        == difference_at(counts.size, counts + [last], steps)
    } else {
      prove identical(ledger.counts_in(steps), counts)
    }
  }
}

proof fn differences_go_by_stamps(sorted: [Step], counts: [Step], booked: [Step], moved: [Step]) {
  require ledger.counts_lead(booked), ledger.is_in_order(sorted, booked + moved)
  require are_counts_of(counts, booked), every step in moved { step.change is :moved(_) }
  claim identical(ledger.counts_in(sorted), counts)
  claim every i, one in ledger.differences(sorted) {
    one == difference_at(i, counts, booked + moved)
  }

  sorts_its_counts(sorted, booked, moved)
  differences_of_sorted(sorted)
  permutation_sorted(ledger.counts_in(sorted), counts, (a, b) => a.stamp < b.stamp)
  prove every i in 0..counts.size {
    difference_at(i, counts, sorted) == difference_at(i, counts, booked + moved)
  } by {
    difference_ignores_order(i, counts, sorted, booked + moved)
  }
}

proof fn difference_ignores_order(index: Int, counts: [Step], a: [Step], b: [Step]) {
  require is_permutation(a, b)
  claim difference_at(index, counts, a) == difference_at(index, counts, b)
}

// ## Stamps and positions

// What moved after the count before this one, and ahead of this one.
spec fn Counts.moved_just_before(self, count: Int, steps: [Step]) -> Int {
  stamp = @stamps.get(count) else return 0
  previous = @stamps.get(count - 1) else return moved_before(stamp, steps)
  moved_before(stamp, steps) - moved_before(previous, steps)
}

proof fn position_splits_the_counts(stamps: [Stamp], stamp: Stamp) {
  require stamps.sorted((a, b) => a < b)
  claim every i, one in stamps {
    (stamp < one) == (stamps.count(count => count <= stamp) <= i)
  }

  if stamps.size > 0 { position_splits_the_counts(stamps[..stamps.size - 1], stamp) }
}

proof fn placing_frees(
  count: Int,
  counts: Counts,
  moves: [Move],
  lots: [Lot],
  stamps: [Stamp],
  chosen: [Size],
) {
  require counts.are_in_order(), 0 <= count < counts.stamps.size
  require stamps.size == chosen.size, chosen.size <= moves.size, moves.size == lots.size
  require every i, lot in lots {
    lot.amount == moves[i].amount and lot.likely == counts.position(moves[i].time.likely)
  }

  require every i, stamp in stamps { counts.position(stamp) == chosen[i] }
  claim freed(count, lots, chosen)
    == counts.moved_just_before(count, likely_steps(moves[..stamps.size]))
      - counts.moved_just_before(count, steps_at(moves, stamps))

  if stamps.size > 0 {
    last = stamps.size - 1
    placing_frees(count, counts, moves, lots, stamps[..last], chosen[..last])
    position_splits_the_counts(counts.stamps, stamps[last])
    position_splits_the_counts(counts.stamps, moves[last].time.likely)
    prove identical(
      likely_steps(moves[..stamps.size]),
      likely_steps(moves[..last]) + likely_steps([moves[last]]),
    )
  }
}

// Booking `placed` instead of `likely` changes a difference by what no longer moves just before it.
proof fn placing_changes_a_difference(
  index: Int,
  counts: Counts,
  counted: [Step],
  booked: [Step],
  likely: [Step],
  placed: [Step],
) {
  require counts.stamps == counted.map(step => step.stamp), 0 <= index < counted.size
  require every step in counted { step.change is :counted(_) }
  require has_moved_before(counts.stamps[0], booked + likely)
    or not has_moved_before(counts.stamps[0], placed)
  claim difference_at(index, counted, booked + placed) == 0
    or difference_at(index, counted, booked + placed)
      == difference_at(index, counted, booked + likely)
        + counts.moved_just_before(index, likely)
        - counts.moved_just_before(index, placed)
}
