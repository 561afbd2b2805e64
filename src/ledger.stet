// Follows one product at one place through time, and notes where the books can't be right.
import json { Json }
import ./codes { Code }
import ./records { CountedQuantity, Stamp }

pub data Shelf is Ordered { place: Code, product: Code }

// The first two are negative for stock that leaves the shelf, or is no longer on its way.
pub type Change = moved(Int) | on_the_way(Int) | counted(CountedQuantity)
pub data Step { stamp: Stamp, change: Change }

pub type Kind = oversold | counted_short | counted_over
pub Kind is Json

// It showed at `at`, and arose after the count at `since`, if there was one. Overselling went on
// till `until`.
pub data Discrepancy {
  shelf: Shelf,
  kind: Kind,
  quantity: Int,
  since: Moment?,
  at: Moment,
  until: Moment,
}

// What the books showed just before a step.
data Level { at: Moment, quantity: Int, is_count: Bool }

pub type Ledger {
  pub readonly shelf: Shelf,
  pub readonly quantity: Int = 0,  // It's negative if more has left than is known to have come.
  pub readonly counted_at: Moment? = none,
  pub readonly discrepancies: List<Discrepancy> = [],
  on_the_way: Int = 0,
  oversold: Int = 0,  // The least that has come in unlogged since the last count.
  is_overselling: Bool = false,
  has_moved: Bool = false,
  lows: List<Level> = [],  // Each is lower than every later level up to the next count.
}

// `steps` are in the order of their stamps.
pub fn Ledger.of(shelf: Shelf, steps: [Step]) -> Ledger {
  claim result.quantity == book_quantity(steps)

  var ledger = Ledger { shelf }
  for step in steps { ledger.apply(step) }

  ledger
}

// The last count, plus all that has moved since.
spec fn book_quantity(steps: [Step]) -> Int {
  last = steps.last() else return 0
  match last.change {
    :counted(counted) => counted
    :moved(amount) => book_quantity(steps[..steps.size - 1]) + amount
    :on_the_way(_) => book_quantity(steps[..steps.size - 1])
  }
}

// The most that could have left just before `at`, without running out before the next count.
pub fn Ledger.spare_at(self, at: Moment) -> Int {
  low = @lows.get(@lows.partition_point(level => level.at < at)) else return @quantity
  is_counted_later = @counted_at is some(counted_at) and counted_at >= at
  if is_counted_later { low.quantity } else { min(low.quantity, @quantity) }
}

fn add_level(edit lows: List<Level>, level: Level) {
  while lows.last() is some(last) and not last.is_count and last.quantity >= level.quantity {
    _ = lows.pop()
  }

  lows.push(level)
}

fn Ledger.apply(edit self, step: Step) {
  is_count = step.change is :counted(_)
  add_level(edit @lows, Level { at: step.stamp.at, quantity: @quantity, is_count })

  match step.change {
    :moved(amount) => {
      @quantity += amount
      @has_moved = true
      if amount > 0 { @is_overselling = false }
    }
    :on_the_way(amount) => @on_the_way += amount
    :counted(counted) => @take_count(counted, step.stamp.at)
  }

  @note_overselling(step.stamp.at)
}

// A trolley that's on its way could have been sold from before anyone logged its arrival.
fn Ledger.note_overselling(edit self, at: Moment) {
  excess = -(@quantity + @on_the_way + @oversold)
  if excess <= 0 { return }

  @oversold += excess
  if @is_overselling {
    edit run = @discrepancies[@discrepancies.size - 1]
    run.quantity += excess
    run.until = at
  } else {
    @note(:oversold, excess, at)
    @is_overselling = true
  }
}

fn Ledger.take_count(edit self, counted: CountedQuantity, at: Moment) {
  is_opening_stock = not @has_moved and @counted_at is none
  if counted < @quantity {
    @note(:counted_short, @quantity - counted, at)
  } else if counted > @quantity + @oversold and not is_opening_stock {
    @note(:counted_over, counted - @quantity - @oversold, at)
  }

  @quantity = counted
  @counted_at = at
  @oversold = 0
  @is_overselling = false
}

fn Ledger.note(edit self, kind: Kind, quantity: Int, at: Moment) {
  @discrepancies.push(Discrepancy {
    shelf: @shelf,
    kind,
    quantity,
    since: @counted_at,
    at,
    until: at,
  })
}
