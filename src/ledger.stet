// Follows one product at one place through time, and notes where the books can't be right.
import json { Json }
import ./codes { Code }
import ./records { CountedQuantity, Stamp }

pub data Shelf is Ordered { place: Code, product: Code }

// The first two are negative for stock that leaves the shelf, or is no longer on its way.
pub type Change = moved(Int) | on_the_way(Int) | counted(CountedQuantity)
pub data Step { stamp: Stamp, change: Change }

pub type Kind = oversold | counted_short | counted_over
pub Kind is Json

// It showed at `at`, and arose after the count at `since`, if there was one. Overselling went on
// till `until`.
pub data Discrepancy {
  shelf: Shelf,
  kind: Kind,
  quantity: Int,
  since: Moment?,
  at: Moment,
  until: Moment,
}

// One sale's part in the run of overselling that's at position `run` among the discrepancies.
pub data Oversale { run: Int, at: Moment, quantity: Int }

// What was there to sell just before a step, whether it was booked in or on its way.
data Level { at: Moment, quantity: Int, is_count: Bool }

pub type Ledger {
  pub readonly shelf: Shelf,
  pub readonly quantity: Int = 0,  // It's negative if more has left than is known to have come.
  pub readonly counted_at: Moment? = none,
  pub readonly discrepancies: List<Discrepancy> = [],
  pub readonly oversales: List<Oversale> = [],
  on_the_way: Int = 0,
  oversold: Int = 0,  // The least that has come in unlogged since the last count.
  is_overselling: Bool = false,
  has_moved: Bool = false,
  levels: List<Level> = [],
  lows: List<Level> = [],  // Each is lower than every later level up to the next count.
}

// `steps` are in the order of their stamps.
pub fn Ledger.of(shelf: Shelf, steps: [Step]) -> Ledger {
  claim result.shelf == shelf
  claim result.quantity == book_quantity(steps)
  claim result.lists_every_difference(steps)

  var ledger = Ledger { shelf }
  for done, step in steps {
    // The claims hold after every step, and not just the last.
    invariant ledger.has_followed(steps[..done])

    ledger.apply(step, proof_only(steps[..done]))
  }

  ledger
}

// What was there to sell just before `at`.
pub fn Ledger.held_at(self, at: Moment) -> Int {
  @levels.get(@levels.partition_point(level => level.at < at))?.quantity else @quantity
}

// The most that could have left just before `at`, without running out before the next count.
pub fn Ledger.spare_at(self, at: Moment) -> Int {
  low = @lows.get(@lows.partition_point(level => level.at < at)) else return @quantity
  is_counted_later = @counted_at is some(counted_at) and counted_at >= at
  if is_counted_later { low.quantity } else { min(low.quantity, @quantity) }
}

// When it was last restocked from below `quantity`, before `by`.
pub fn Ledger.stocked_at(self, quantity: Int, by: Moment) -> Moment? {
  @lows.last_where(level => level.at < by and level.quantity < quantity)?.at
}

pub fn Ledger.last_oversale_before(self, at: Moment) -> Oversale? {
  @oversales.get(@oversales.partition_point(one => one.at < at) - 1)
}

fn add_level(edit lows: List<Level>, level: Level) {
  while lows.last() is some(last) and not last.is_count and last.quantity >= level.quantity {
    _ = lows.pop()
  }

  lows.push(level)
}

fn Ledger.apply(edit self, step: Step, earlier: ProofOnly<List<Step>>) {
  proved require @has_followed(earlier)
  claim @has_followed(earlier + [step])

  prove every i in 0..=earlier.size { identical((earlier + [step])[..i], earlier[..i]) }
  is_count = step.change is :counted(_)
  level = Level { at: step.stamp.at, quantity: @quantity + @on_the_way, is_count }
  @levels.push(level)
  add_level(edit @lows, level)

  match step.change {
    :moved(amount) => {
      @quantity += amount
      @has_moved = true
      if amount > 0 { @is_overselling = false }
    }
    :on_the_way(amount) => @on_the_way += amount
    :counted(counted) => @take_count(counted, step.stamp.at)
  }

  @note_overselling(step.stamp.at)
}

// A trolley that's on its way could have been sold from before anyone logged its arrival.
fn Ledger.note_overselling(edit self, at: Moment) {
  proved require @is_tidy()
  claim @is_tidy() and @keeps_all_of(old self)
  claim @listed(:counted_short) == (old self).listed(:counted_short)
  claim @listed(:counted_over) == (old self).listed(:counted_over)

  excess = -(@quantity + @on_the_way + @oversold)
  if excess <= 0 { return }

  @oversold += excess
  if @is_overselling {
    edit run = @discrepancies[@discrepancies.size - 1]
    run.quantity += excess
    run.until = at
  } else {
    @note(:oversold, excess, at)
    @is_overselling = true
  }

  @oversales.push(Oversale { run: @discrepancies.size - 1, at, quantity: excess })
}

fn Ledger.take_count(edit self, counted: CountedQuantity, at: Moment) {
  proved require @is_tidy()
  claim @is_tidy() and @keeps_all_of(old self)
  claim @quantity == counted and @counted_at == at
  claim @listed(:counted_short)
    == (old self).listed(:counted_short) + max(old @quantity - counted, 0)
  claim @listed(:counted_over) <= (old self).listed(:counted_over) + max(counted - old @quantity, 0)
  claim if old @has_moved or old @counted_at is not none {
    @lists(counted - old @quantity, old @counted_at, at)
  }

  is_opening_stock = not @has_moved and @counted_at is none
  if counted < @quantity {
    @note(:counted_short, @quantity - counted, at)
  } else if counted > @quantity + @oversold and not is_opening_stock {
    @note(:counted_over, counted - @quantity - @oversold, at)
  }

  @quantity = counted
  @counted_at = at
  @oversold = 0
  @is_overselling = false
}

fn Ledger.note(edit self, kind: Kind, quantity: Int, at: Moment) {
  @discrepancies.push(Discrepancy {
    shelf: @shelf,
    kind,
    quantity,
    since: @counted_at,
    at,
    until: at,
  })
}

// ## Terms for the claims

// The last count, plus all that has moved since.
pub spec fn book_quantity(steps: [Step]) -> Int {
  last = steps.last() else return 0
  match last.change {
    :counted(counted) => counted
    :moved(amount) => book_quantity(steps[..steps.size - 1]) + amount
    :on_the_way(_) => book_quantity(steps[..steps.size - 1])
  }
}

spec fn last_counted(steps: [Step]) -> Moment? {
  last = steps.last() else return none
  if last.change is :counted(_) { last.stamp.at } else { last_counted(steps[..steps.size - 1]) }
}

// Until there are books, a count is the opening stock.
pub spec fn has_books(steps: [Step]) -> Bool {
  any step in steps { step.change is not :on_the_way(_) }
}

// How much the counts found beyond the books, or with a `sign` of -1, how much they didn't find.
spec fn found_by_counts(steps: [Step], sign: Int) -> Int {
  last = steps.last() else return 0
  earlier = steps[..steps.size - 1]
  :counted(counted) = last.change else return found_by_counts(earlier, sign)
  found_by_counts(earlier, sign) + max(sign * (counted - book_quantity(earlier)), 0)
}

// How much more than the books each count found.
pub spec fn differences(steps: [Step]) -> [Int] {
  claim result.size == counts_in(steps).size

  last = steps.last() else return []
  earlier = steps[..steps.size - 1]
  :counted(counted) = last.change else return differences(earlier)
  differences(earlier) + [if has_books(earlier) { counted - book_quantity(earlier) } else { 0 }]
}

pub spec fn counts_in(steps: [Step]) -> [Step] { steps.filter(step => step.change is :counted(_)) }

// `sorted` has the same steps in order of time, and any that tie in the order given.
pub spec fn is_in_order(sorted: [Step], steps: [Step]) -> Bool {
  sorted.sorted((a, b) => a.stamp < b.stamp)
    and keeps_ties(sorted, steps, (a, b) => a.stamp < b.stamp)
}

// No count comes after another step with the same stamp.
pub spec fn counts_lead(steps: [Step]) -> Bool {
  every j in 0..steps.size {
    every i in 0..j {
      if steps[j].change is :counted(_) { steps[i].stamp != steps[j].stamp }
    }
  }
}

spec fn Discrepancy.is_sound(self, shelf: Shelf) -> Bool {
  @shelf == shelf and @quantity > 0 and (@kind == :oversold or @until == @at)
}

spec fn Ledger.listed(self, kind: Kind) -> Int {
  @discrepancies.sum(one => if one.kind == kind { one.quantity } else { 0 })
}

// What's listed as oversold or counted over, after the count at `since`.
spec fn Ledger.turned_up(self, since: Moment?) -> Int {
  @discrepancies.sum(one => if one.kind != :counted_short and one.since == since {
    one.quantity
  } else {
    0
  })
}

// `surplus` is how much more than the books the count at `at` found.
spec fn Ledger.lists(self, surplus: Int, since: Moment?, at: Moment) -> Bool {
  if surplus >= 0 { return surplus <= @turned_up(since) }
  any one in @discrepancies {
    one.kind == :counted_short and one.quantity == -surplus and one.at == at
  }
}

// Whatever a count changes is listed, and no more is listed as counted short or over than was.
pub spec fn Ledger.lists_every_difference(self, steps: [Step]) -> Bool {
  (every i, step in steps {
    if step.change is :counted(counted) and has_books(steps[..i]) {
      @lists(counted - book_quantity(steps[..i]), last_counted(steps[..i]), step.stamp.at)
    }
  })
    and @listed(:counted_short) == found_by_counts(steps, -1)
    and @listed(:counted_over) <= found_by_counts(steps, 1)
    and every one in @discrepancies { one.is_sound(@shelf) }
}

spec fn Ledger.has_followed(self, steps: [Step]) -> Bool {
  @is_tidy()
    and @quantity == book_quantity(steps)
    and @counted_at == last_counted(steps)
    and (@has_moved or @counted_at is not none) == has_books(steps)
    and @lists_every_difference(steps)
}

spec fn Ledger.is_tidy(self) -> Bool {
  0 <= @oversold <= @turned_up(@counted_at)
    and (if @is_overselling {
      @discrepancies.last() is some(run) and run.kind == :oversold and run.since == @counted_at
    })
    and every one in @discrepancies { one.is_sound(@shelf) }
}

spec fn Ledger.keeps_all_of(self, earlier: Ledger) -> Bool {
  (every since: Moment? { @turned_up(since) >= earlier.turned_up(since) })
    and every one in earlier.discrepancies { one.kind == :oversold or @discrepancies.has(one) }
}
