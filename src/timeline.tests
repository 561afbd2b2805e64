import ./samples { count, delivery, log, minute, sale, trolley, void }

fn timeline(uploaded: [Record]) -> Timeline { Timeline.of(records.in_order(uploaded)) }

test "records go by number, even if the clock went back" {
  found = timeline(log("a", [(10, delivery(9)), (0, sale(1)), (20, count(8))]).reversed())
  expect found.records == log("a", [(10, delivery(9)), (10, sale(1)), (20, count(8))])
  expect found.progress.complete_to == minute(20)
}

test "a record that's sent twice counts once" {
  once = log("a", [(1, trolley("store", "bar", 24))])
  expect timeline(once + once) == timeline(once)
}

test "a void cancels a record and its time" {
  found = timeline(log("a", [(500, sale(99)), (2, void(1)), (3, sale(9))]))
  expect found.records == log("a", [(2, void(1)), (3, sale(9))], first: 2)
  expect found.progress.is_unbroken()
}

test "a number that's used twice is a conflict until it's voided" {
  first = log("a", [(1, sale(1)), (2, sale(2))])
  both = log("a", [(3, sale(7))], first: 2) + first
  expect timeline(both).records == first
  expect timeline(both).progress.conflicts == [2]
  expect timeline(both).progress.complete_to == minute(1)
  expect timeline(both + log("a", [(4, void(2))], first: 3)).progress.is_unbroken()
}

type SmallNumber = Int where 1 <= it <= 12

test "the gaps are just the missing numbers, and nothing is complete past one" (
  numbers: List<SmallNumber>,
) {
  progress = timeline(numbers.flat_map(n => log("a", [(n, sale(1))], first: n))).progress
  for n in 1..=13 {
    is_missing = numbers.all(sent => sent != n) and numbers.any(sent => sent > n)
    expect progress.gaps.any(gap => gap.first <= n <= gap.last) == is_missing
  }

  var unbroken = 0
  while numbers.any(sent => sent == unbroken + 1) { unbroken += 1 }
  expect progress.complete_to == if unbroken == 0 { none } else { some(minute(unbroken)) }
}
