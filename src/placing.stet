// Chooses when confirmed stock is booked. Its time is only roughly known, and on the wrong side of
// a count it would move twice, or not at all.
import ./ledger { Step }
import ./records { Stamp }

pub data RoughTime {
  // It's on the same side of each count as this is, unless the counts show otherwise.
  likely: Stamp,
  // Only the counts between these can show that.
  earliest: Stamp,
  latest: Stamp,
  // Between two counts, it's booked as near to this as it can be.
  preferred: Stamp,
}

pub fn RoughTime.exactly(stamp: Stamp) -> RoughTime {
  RoughTime { likely: stamp, earliest: stamp, latest: stamp, preferred: stamp }
}

// One shelf's counts in order, and how much more than the books each of them found.
pub type Counts { stamps: List<Stamp> = [], surpluses: List<Int> = [] }

// `steps` are in the order of their stamps, and have the confirmed stock at its likely time.
pub fn Counts.of(steps: [Step]) -> Counts {
  var counts = Counts {}, booked: Int? = none
  for step in steps {
    match step.change {
      :moved(amount) => booked = (booked else 0) + amount
      :on_the_way(_) => {}
      :counted(counted) => {
        counts.stamps.push(step.stamp)

        // An opening count has no books to differ from.
        counts.surpluses.push(if booked is some(expected) { counted - expected } else { 0 })
        booked = Int(counted)
      }
    }
  }

  counts
}

// When to book `amount`, which is negative for stock that leaves. The step has to go after any
// record that has the same stamp.
pub fn Counts.place(edit self, amount: Int, time: RoughTime) -> Stamp {
  (first, last) = (@next_after(time.earliest), @next_after(time.latest))
  likely = @next_after(time.likely)
  chosen = choose_count(edit @surpluses, amount, first, likely, last)

  var stamp = time.preferred
  if @stamps.get(chosen - 1) is some(previous) { stamp = max(stamp, previous) }
  next = @stamps.get(chosen) else return stamp
  min(stamp, Stamp { ..copy next, number: next.number - 1 })
}

fn Counts.next_after(self, stamp: Stamp) -> Size {
  @stamps.partition_point(count => count <= stamp)
}

// The position of the count that the stock moved just before, which is past the end if it moved
// after them all. It only leaves `likely` if that brings both counts nearer the books by
// the whole amount.
fn choose_count(
  edit surpluses: List<Int>,
  amount: Int,
  first: Size,
  likely: Size,
  last: Size,
) -> Size {
  claim result == likely or first <= result <= last

  // It never makes a count differ from the books by more, or the other way.
  claim surpluses.size == (old surpluses).size
  claim every i in 0..surpluses.size {
    0 <= surpluses[i] <= (old surpluses)[i] or (old surpluses)[i] <= surpluses[i] <= 0
  }

  if not has_room(surpluses, likely, -amount) { return likely }

  for other in first..=last {
    if other == likely or not has_room(surpluses, other, amount) { continue }

    if likely < surpluses.size { surpluses[likely] += amount }
    if other < surpluses.size { surpluses[other] -= amount }
    return other
  }

  likely
}

// Whether that count is out by at least `amount`. After the last count, anything may have moved.
fn has_room(surpluses: [Int], index: Int, amount: Int) -> Bool {
  surplus = surpluses.get(index) else return true
  if amount > 0 { surplus >= amount } else { surplus <= amount }
}
