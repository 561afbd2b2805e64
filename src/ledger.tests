import ./samples { minute }

// The changes are a minute apart, from minute 0.
fn ledger_of(changes: [Change]) -> Ledger {
  steps = List.filled_by(changes.size, index => {
    Step {
      stamp: Stamp { at: minute(index), device: "a", slot: index, number: index },
      change: changes[index],
    }
  })

  Ledger.of(Shelf { place: "bar", product: "lager" }, steps)
}

fn found(changes: [Change]) -> List<(Kind, Int, Moment)> {
  ledger_of(changes).discrepancies.map(one => (one.kind, one.quantity, one.at))
}

test "selling exactly what was held is no discrepancy" {
  expect found([:counted(5), :moved(5), :moved(-10), :counted(0)]).is_empty()
}

test "a run of overselling is one discrepancy, dated by its first sale" {
  expect found([:moved(5), :moved(-7), :moved(-3)]) == [(:oversold, 5, minute(1))]
}

test "a later delivery doesn't hide overselling, and may all be sold" {
  expect found([:moved(-10), :moved(100), :moved(-100), :moved(-1)])
    == [(:oversold, 10, minute(0)), (:oversold, 1, minute(3))]
}

test "a bar may sell from a trolley before it logs it" {
  expect found([:on_the_way(24), :moved(-24), :moved(24), :on_the_way(-24)]).is_empty()
}

test "a count is compared with the books, and then replaces them" {
  changes: List<Change> = [:counted(10), :counted(7), :counted(9)]
  expect found(changes) == [(:counted_short, 3, minute(1)), (:counted_over, 2, minute(2))]
  expect ledger_of(changes).discrepancies[1].since == minute(1)
  expect ledger_of(changes).quantity == 9
}

test "a count doesn't report again what was oversold" {
  expect found([:moved(-10), :counted(14)])
    == [(:oversold, 10, minute(0)), (:counted_over, 14, minute(1))]
}

test "what's oversold is the least opening stock that would have been enough" (moves: List<i8>) {
  var needed = 0
  for end in 0..=moves.size {
    needed = max(needed, -moves[..end].sum(amount => Int(amount)))
  }

  expect found(moves.map(amount => Change.moved(amount))).sum(one => one.1) == needed
}

test "what's spare is the lowest level up to the next count" {
  ledger = ledger_of([:counted(10), :moved(-6), :moved(20), :counted(30), :moved(-1)])
  expect [0, 1, 2, 3, 4, 5].map(at => ledger.spare_at(minute(at))) == [0, 4, 4, 24, 29, 29]
}
