// Terms and lemmas for how a plan's surpluses follow its lots and bundles.
part of placing

spec fn Counts.are_in_order(self) -> Bool { @stamps.sorted((a, b) => a < b) }
spec fn Counts.position(self, stamp: Stamp) -> Int { @stamps.count(count => count <= stamp) }

spec fn Counts.freed_by_moves(self, count: Int, moves: [Move], accounted: Map<Stock, Size>) -> Int {
  moves.sum(
    move => if move.time.confirmation is some(own)
        and accounted.get(:confirmed(own.number)) is some(chosen) {
      shifted(count, move.amount, @position(move.time.likely), chosen)
    } else {
      0
    }
  )
}

// What it adds to a count's surplus to book `amount` just before the count `to`, instead of `from`.
spec fn shifted(count: Int, amount: Int, from: Int, to: Int) -> Int {
  (if count == from { amount } else { 0 }) - if count == to { amount } else { 0 }
}

// The same for all of the lots that have a chosen count.
spec fn freed(count: Int, lots: [Lot], chosen: [Size]) -> Int {
  last = chosen.last() else return 0
  lot = lots.get(chosen.size - 1) else return 0
  freed(count, lots, chosen[..chosen.size - 1]) + shifted(count, lot.amount, lot.likely, last)
}

spec fn Bundle.frees(self, count: Int, chosen: Int) -> Int {
  shifted(count, @early, @first, chosen) + shifted(count, @amount - @early, @due, chosen)
}

spec fn Bundle.freed(self, count: Int, accounted: Map<Stock, Size>) -> Int {
  chosen = accounted.get(@stock) else return 0
  @frees(count, chosen)
}

spec fn freed_by_bundles(count: Int, bundles: [Bundle], accounted: Map<Stock, Size>) -> Int {
  bundles.sum(bundle => bundle.freed(count, accounted))
}

spec fn Lot.freed(self, count: Int, accounted: Map<Stock, Size>) -> Int {
  stock = @stock else return 0
  chosen = accounted.get(stock) else return 0
  shifted(count, @amount, @likely, chosen)
}

spec fn freed_by_lots(count: Int, lots: [Lot], accounted: Map<Stock, Size>) -> Int {
  lots.sum(lot => lot.freed(count, accounted))
}

spec fn freed_by_confirmed(count: Int, lots: [Lot], accounted: Map<Stock, Size>) -> Int {
  lots.sum(lot => if lot.stock is some(:confirmed(_)) { lot.freed(count, accounted) } else { 0 })
}

// The count's surplus with the bundles put back at their likely times.
spec fn Plan.unplanned(self, count: Int, bundles: [Bundle]) -> Int {
  (@surpluses.get(count) else 0) - freed_by_bundles(count, bundles, @accounted)
}

spec fn are_distinct(bundles: [Bundle]) -> Bool {
  every j in 0..bundles.size {
    every i in 0..j { bundles[i].stock != bundles[j].stock }
  }
}

spec fn are_made_of(bundles: [Bundle], lots: [Lot]) -> Bool {
  are_distinct(bundles) and every accounted: Map<Stock, Size> {
    every count: Int {
      freed_by_bundles(count, bundles, accounted) == freed_by_lots(count, lots, accounted)
    }
  }
}

spec fn are_within(size: Int, lots: [Lot], bundles: [Bundle]) -> Bool {
  (every lot in lots { lot.likely <= size }) and every one in bundles { one.latest <= size }
}

// Stock that went ahead of an opening count would give it books to differ from.
spec fn has_opening_count(surpluses: [Int], lots: [Lot], bundles: [Bundle]) -> Bool {
  surpluses.size > 0
    and surpluses[0] == 0
    and (every lot in lots { lot.amount != 0 and lot.likely > 0 })
    and every one in bundles { one.follows_first_count() }
}

spec fn Bundle.follows_first_count(self) -> Bool {
  @amount != 0 and @due > 0 and (@first > 0 or @early == 0)
}

spec fn Plan.spares_first_count(self) -> Bool {
  @surpluses.size > 0 and @surpluses[0] == 0 and every _, count in @accounted { count > 0 }
}

spec fn Counts.is_trolley_of(self, bundle: Bundle, own: Confirmation, amount: Int) -> Bool {
  bundle.stock == :confirmed(own.number)
    and bundle.amount == amount
    and bundle.first == @position(own.start)
    and bundle.due == @position(own.end)
}

spec fn Bundle.is_excess_among(self, lots: [Lot]) -> Bool {
  @stock is :excess(_) and @early == 0 and any lot in lots {
    lot.stock == @stock and lot.amount == @amount and lot.likely == @due
  }
}

// It's confirmed stock, and no report has brought it forward.
spec fn Bundle.is_plain(self) -> Bool {
  @stock is :confirmed(_) and @early == 0 and @due <= @past <= @due + 1
}

spec fn are_plain(bundles: [Bundle]) -> Bool {
  every one in bundles { one.is_plain() }
}

// If the count is inside its window and out by all of it, that or an earlier one accounts for it.
spec fn Bundle.is_settled_at(self, count: Int, surplus: Int, accounted: Map<Stock, Size>) -> Bool {
  if @first <= count < @due and covers(surplus, @amount) {
    accounted.get(@stock) is some(chosen) and chosen <= count
  }
}

spec fn Plan.is_settled_before(self, end: Int, bundles: [Bundle]) -> Bool {
  every count, surplus in @surpluses {
    every one in bundles {
      count >= end or one.is_settled_at(count, surplus, @accounted)
    }
  }
}

spec fn Plan.is_settled(self, bundles: [Bundle]) -> Bool {
  @is_settled_before(@surpluses.size, bundles)
}

spec fn Plan.can_be_settled(self, bundles: [Bundle]) -> Bool {
  are_plain(bundles) and (@accounted.is_empty() or @is_settled(bundles))
}

spec fn Plan.keeps_to_its_counts(self, lots: [Lot]) -> Bool {
  every i, chosen in @chosen {
    if lots.get(i)?.stock is some(stock) and @accounted.get(stock) is some(count) {
      chosen == count
    }
  }
}

spec fn Counts.moves_as_one(
  self,
  count: Int,
  own: Confirmation,
  moves: [Move],
  accounted: Map<Stock, Size>,
) -> Bool {
  (first, due) = (@position(own.start), @position(own.end))
  early = moves.filter(move => @position(move.time.likely) < due).sum(move => move.amount)
  @freed_by_moves(count, moves, accounted) == match accounted.get(:confirmed(own.number)) {
    some(chosen) => shifted(count, early, first, chosen)
      + shifted(count, moves.sum(move => move.amount) - early, due, chosen)
    none => 0
  }
}

proof fn a_trolley_moves_as_one(
  counts: Counts,
  count: Int,
  own: Confirmation,
  moves: [Move],
  accounted: Map<Stock, Size>,
) {
  require counts.position(own.start) <= counts.position(own.end)
  require every move in moves {
    move.time.confirmation == own and (move.time.likely == own.start or move.time.likely == own.end)
  }

  claim counts.moves_as_one(count, own, moves, accounted)

  if moves.size > 0 {
    a_trolley_moves_as_one(counts, count, own, moves[..moves.size - 1], accounted)
  }
}

// ## Why each confirmation's moves make one trolley

spec fn Counts.free_as_much(self, groups: [Group], moves: [Move]) -> Bool {
  every accounted: Map<Stock, Size> {
    every count: Int {
      groups.sum(one => @freed_by_moves(count, one.value, accounted))
        == @freed_by_moves(count, moves, accounted)
    }
  }
}

// Each confirmation that has a move has one group, with all of its moves.
spec fn Counts.are_groups_of(self, groups: [Group], moves: [Move]) -> Bool {
  (every one in groups {
    one.value.size > 0
      and identical(one.value, moves.filter(move => move.time.confirmation == one.key))
  })
    and (every j in 0..groups.size {
      every i in 0..j { groups[i].key != groups[j].key }
    })
    and (every move in moves {
      if move.time.confirmation is some(own) {
        any one in groups { one.key == own }
      }
    })
    and @free_as_much(groups, moves)
}

proof fn groups_are_trolleys(counts: Counts, moves: [Move], groups: [Group], ranked: [Group]) {
  require are_consistent(moves), counts.are_groups_of(groups, moves), is_permutation(ranked, groups)
  claim every j in 0..ranked.size {
    every i in 0..j { ranked[i].key.number != ranked[j].key.number }
  }

  claim every one in ranked {
    one.value.size > 0
      and every move in one.value { moves.has(move) and move.time.confirmation == one.key }
  }

  claim every one in ranked { are_consistent(one.value) }
  claim every one in ranked { one.value.sum(move => move.amount) == all_of(one.key, moves) }
  claim every move in moves {
    if move.time.confirmation is some(own) {
      any one in ranked { one.key == own }
    }
  }

  claim counts.free_as_much(ranked, moves)
}

proof fn trolleys_follow_their_groups(
  counts: Counts,
  moves: [Move],
  groups: [Group],
  trolleys: [Bundle],
) {
  require counts.free_as_much(groups, moves), trolleys.size == groups.size
  require every i, one in groups {
    every accounted: Map<Stock, Size> {
      every count: Int {
        trolleys[i].freed(count, accounted) == counts.freed_by_moves(count, one.value, accounted)
      }
    }
  }

  require every i, one in groups {
    counts.is_trolley_of(trolleys[i], one.key, all_of(one.key, moves))
  }

  claim every accounted: Map<Stock, Size> {
    every count: Int {
      freed_by_bundles(count, trolleys, accounted) == counts.freed_by_moves(count, moves, accounted)
    }
  }

  claim every one in groups {
    any trolley in trolleys {
      counts.is_trolley_of(trolley, one.key, all_of(one.key, moves))
    }
  }
}
