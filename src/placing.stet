// Chooses when confirmed stock is booked. Its time is only roughly known, and on the wrong side of
// a count it would move twice, or not at all.
import ./ledger { Step }
import ./records { Stamp }

// A confirmation's window. `number` tells it from any other with the same one.
pub data Confirmation { number: Size, start: Stamp, end: Stamp }

pub data RoughTime {
  // It's on the same side of each count as this is, unless the counts show otherwise.
  likely: Stamp,
  // Only the counts between these can show that.
  earliest: Stamp,
  latest: Stamp,
  // Between two counts, it's booked as near to this as it can be.
  preferred: Stamp,
  // It's none for a report's excess, and if a report inside the window gives the time.
  confirmation: Confirmation? = none,
}

pub fn RoughTime.exactly(stamp: Stamp) -> RoughTime {
  RoughTime { likely: stamp, earliest: stamp, latest: stamp, preferred: stamp }
}

// `amount` is negative for stock that leaves the shelf.
pub data Move { amount: Int, time: RoughTime }

// When to book each of one shelf's `moves`, given all of its other steps. Each has to go after any
// record that has the same stamp.
pub fn place(moves: [Move], booked: [Step]) -> List<Stamp> {
  var steps =
    booked + moves.map(move => Step { stamp: move.time.likely, change: :moved(move.amount) })
  steps.sort_by(step => step.stamp)
  counts = Counts.of(steps)

  chosen = choose_counts(counts.surpluses, counts.lots(moves), counts.trolleys(moves)).chosen
  List.filled_by(
    moves.size,
    index => counts.just_before(chosen[index], moves[index].time.preferred),
  )
}

// ## Times as positions among the counts

// One shelf's counts in order, and how much more than the books each of them found.
type Counts { stamps: List<Stamp> = [], surpluses: List<Int> = [] }

// `steps` are in the order of their stamps, and have the confirmed stock at its likely time.
fn Counts.of(steps: [Step]) -> Counts {
  var counts = Counts {}, booked: Int? = none
  for step in steps {
    match step.change {
      :moved(amount) => booked = (booked else 0) + amount
      :on_the_way(_) => {}
      :counted(counted) => {
        counts.stamps.push(step.stamp)

        // An opening count has no books to differ from.
        counts.surpluses.push(if booked is some(expected) { counted - expected } else { 0 })
        booked = Int(counted)
      }
    }
  }

  counts
}

fn Counts.next_after(self, stamp: Stamp) -> Size {
  @stamps.partition_point(count => count <= stamp)
}

// As near to `preferred` as can be, between that count and the one before.
fn Counts.just_before(self, count: Size, preferred: Stamp) -> Stamp {
  var stamp = preferred
  if @stamps.get(count - 1) is some(previous) { stamp = max(stamp, previous) }
  next = @stamps.get(count) else return stamp
  min(stamp, Stamp { ..copy next, number: next.number - 1 })
}

// A move, with the count that comes next after each of its times.
data Lot { amount: Int, first: Size, likely: Size, last: Size, confirmation: Size? }

fn Counts.lots(self, moves: [Move]) -> List<Lot> {
  moves.map(move => Lot {
    amount: move.amount,
    first: @next_after(move.time.earliest),
    likely: @next_after(move.time.likely),
    last: @next_after(move.time.latest),
    confirmation: move.time.confirmation?.number,
  })
}

// All of one confirmation's stock, however reports have split it. The counts in `first..past` are
// inside its window. It's likely to be just before `due`, except that an early report puts `early`
// of it just before `first`.
data Trolley { confirmation: Size, amount: Int, early: Int, first: Size, due: Size, past: Size }
  where 0 <= early <= amount or amount <= early <= 0

// In the order in which they take a count's shortage.
fn Counts.trolleys(self, moves: [Move]) -> List<Trolley> {
  var stock = Map<Confirmation, List<Move>>()
  for move in moves {
    if move.time.confirmation is some(one) { stock.get_or_insert(one, []).push(move) }
  }

  stock.entry_list()
    .sorted_by(one => (-one.value.sum(move => move.amount.abs()), one.key.end, one.key.number))
    .map(one => @trolley(one.key, one.value))
}

fn Counts.trolley(self, confirmation: Confirmation, moves: [Move]) -> Trolley {
  due = @next_after(confirmation.end)
  Trolley {
    confirmation: confirmation.number,
    amount: moves.sum(move => move.amount),
    early: moves.filter(move => @next_after(move.time.likely) < due).sum(move => move.amount),
    first: @next_after(confirmation.start),
    due,
    past: if @stamps.get(due)?.at == confirmation.end.at { due + 1 } else { due },
  }
}

// ## Choosing a count

// `surpluses` follow the stock as it's moved. `accounted` has the count that accounts for a
// confirmation, and `chosen` has the one that each lot goes just before.
type Plan { surpluses: List<Int>, accounted: Map<Size, Size> = Map(), chosen: List<Size> = [] }

fn choose_counts(surpluses: [Int], lots: [Lot], trolleys: [Trolley]) -> Plan {
  claim total(result.surpluses) <= total(surpluses)

  // A report that's dated outside its window shouldn't change what a count accounts for.
  var plan = Plan { surpluses, accounted: accounted_without_reports(surpluses, lots, trolleys) }
  for trolley in trolleys {
    if plan.accounted.get(trolley.confirmation) is some(count) {
      trolley.book_before(count, edit plan.surpluses)
    }
  }

  plan.place_the_rest(lots, trolleys)
  if plan.surpluses.sum(one => one.abs()) <= surpluses.sum(one => one.abs()) { return plan }

  // Some stock that a report put ahead of a count had nowhere better to go, so it keeps its part.
  plan = Plan { surpluses }
  plan.place_the_rest(lots, trolleys)
  plan
}

// Each trolley starts at its window's end, and any excess that could be elsewhere is left out.
fn accounted_without_reports(
  surpluses: [Int],
  lots: [Lot],
  trolleys: [Trolley],
) -> Map<Size, Size> {
  var plan = Plan { surpluses }
  for trolley in trolleys {
    shift(edit plan.surpluses, trolley.early, trolley.first, trolley.due)
  }

  for lot in lots {
    if lot.confirmation is none and lot.could_be_elsewhere(surpluses) {
      shift(edit plan.surpluses, lot.amount, lot.likely, surpluses.size)
    }
  }

  plan.account_for(trolleys.map(trolley => Trolley { ..trolley, early: 0 }))
  plan.accounted
}

fn Lot.could_be_elsewhere(self, surpluses: [Int]) -> Bool {
  @likely < @last or surpluses[@first..@likely].any(surplus => is_out_by(surplus, @amount))
}

fn Plan.place_the_rest(edit self, lots: [Lot], trolleys: [Trolley]) {
  claim total(@surpluses) <= total(old @surpluses)

  @account_for(trolleys)
  for lot in lots {
    if lot.confirmation is some(number) and @accounted.get(number) is some(count) {
      @chosen.push(count)
    } else {
      @chosen.push(choose_count(edit @surpluses, lot.amount, lot.first, lot.likely, lot.last))
    }
  }
}

// A count inside a window that's out by the whole trolley shows that it had moved. The counts go in
// order, so that no later one has a say.
fn Plan.account_for(edit self, trolleys: [Trolley]) {
  claim total(@surpluses) <= total(old @surpluses)

  for count in 0..@surpluses.size {
    for trolley in trolleys {
      if trolley.first <= count < trolley.past
          and trolley.fits(count, @surpluses[count])
          and not @accounted.has(trolley.confirmation) {
        trolley.book_before(count, edit @surpluses)
        @accounted[trolley.confirmation] = count
      }
    }
  }
}

// Whether that count would be out by the whole trolley, if none of it were booked just before.
fn Trolley.fits(self, count: Size, surplus: Int) -> Bool {
  var without = surplus
  if count == @first { without += @early }
  if count == @due { without += @amount - @early }
  is_out_by(without, @amount)
}

fn Trolley.book_before(self, count: Size, edit surpluses: List<Int>) {
  shift(edit surpluses, @early, @first, count)
  shift(edit surpluses, @amount - @early, @due, count)
}

// Books `amount` just before the count `to`, instead of `from`.
fn shift(edit surpluses: List<Int>, amount: Int, from: Size, to: Size) {
  if from < surpluses.size { surpluses[from] += amount }
  if to < surpluses.size { surpluses[to] -= amount }
}

// The position of the count that the stock moved just before, which is past the end if it moved
// after them all. It only leaves `likely` if that brings both counts nearer the books by
// the whole amount.
fn choose_count(
  edit surpluses: List<Int>,
  amount: Int,
  first: Size,
  likely: Size,
  last: Size,
) -> Size {
  claim result == likely or first <= result <= last

  // It never makes a count differ from the books by more, or the other way.
  claim surpluses.size == (old surpluses).size
  claim every i in 0..surpluses.size {
    0 <= surpluses[i] <= (old surpluses)[i] or (old surpluses)[i] <= surpluses[i] <= 0
  }

  if not has_room(surpluses, likely, -amount) { return likely }

  for other in first..=last {
    if other == likely or not has_room(surpluses, other, amount) { continue }

    shift(edit surpluses, amount, likely, other)
    return other
  }

  likely
}

// Whether that count is out by at least `amount`. After the last count, anything may have moved.
fn has_room(surpluses: [Int], index: Int, amount: Int) -> Bool {
  surplus = surpluses.get(index) else return true
  is_out_by(surplus, amount)
}

fn is_out_by(surplus: Int, amount: Int) -> Bool {
  if amount > 0 { surplus >= amount } else { surplus <= amount }
}

// How far all of the counts are from the books.
spec fn total(surpluses: [Int]) -> Int { surpluses.sum(one => max(one, -one)) }
