import ./records { Entry }
import ./samples { count, delivery, log, minute, sale, trolley, void }

fn timeline(uploaded: [Record]) -> Timeline { Timeline.of(records.in_order(uploaded)) }
fn Timeline.counted(self) -> List<Record> { @records.map(one => one.record) }

test "records go by number, even if the clock went back" {
  found = timeline(log("a", [(10, delivery(9)), (0, sale(1)), (20, count(8))]).reversed())
  expect found.counted() == log("a", [(10, delivery(9)), (10, sale(1)), (20, count(8))])
  expect found.progress.complete_to == minute(20)
}

test "a record that's sent twice counts once" {
  once = log("a", [(1, trolley("store", "bar", 24))])
  expect timeline(once + once) == timeline(once)
}

test "a void cancels a record and its time" {
  found = timeline(log("a", [(500, sale(99)), (2, void(1)), (3, sale(9))]))
  expect found.counted() == log("a", [(2, void(1)), (3, sale(9))], first: 2)
  expect found.progress.is_unbroken()
}

test "a number that's used twice is a conflict until it's voided" {
  first = log("a", [(1, sale(1)), (2, sale(2))])
  both = log("a", [(3, sale(7))], first: 2) + first
  expect timeline(both).counted() == first
  expect timeline(both).progress.conflicts == [2]
  expect timeline(both).progress.complete_to == minute(1)
  expect timeline(both + log("a", [(4, void(2))], first: 3)).progress.is_unbroken()
}

type SmallNumber = Int where 1 <= it <= 12

test "the gaps are just the missing numbers, and nothing is complete past one" (
  numbers: List<SmallNumber>,
) {
  progress = timeline(numbers.flat_map(n => log("a", [(n, sale(1))], first: n))).progress
  for n in 1..=13 {
    is_missing = numbers.all(sent => sent != n) and numbers.any(sent => sent > n)
    expect progress.gaps.any(gap => gap.first <= n <= gap.last) == is_missing
  }

  var unbroken = 0
  while numbers.any(sent => sent == unbroken + 1) { unbroken += 1 }
  expect progress.complete_to == if unbroken == 0 { none } else { some(minute(unbroken)) }
}

// ## Corrections

// The number and the minute of each record that counts, once `more` follow a count and a sale.
fn order_after(more: [(Int, Entry)], clashing: [Record] = []) -> Text {
  timeline(log("a", [(10, count(1)), (20, sale(1))]) + log("a", more, first: 3) + clashing)
    .counted()
    .map(one => "{one.number}@{(one.at - minute(0)).seconds() / 60}")
    .join(" ")
}

test "a correction takes the voided record's place, and can be corrected in turn" {
  expect order_after([(30, void(1)), (10, count(9))]) == "4@10 2@20 3@30"
  expect order_after([(30, void(1)), (10, count(9)), (40, void(4)), (10, count(8))])
    == "6@10 2@20 3@30 5@40"
  expect order_after([(30, void(1)), (10, count(9)), (40, void(4))]) == "2@20 3@30 5@40"
}

test "numbers outrank the clock unless the type, the date and the number all fit" {
  expect order_after([(30, void(1)), each((10, sale(9)), (11, count(9)))]) == "2@20 3@30 4@30"
  expect order_after([(30, void(1)), (30, :check_in), (10, count(9))]) == "2@20 3@30 4@30 5@30"
  expect order_after([(30, void(1))], log("a", [(10, count(9))], first: 5)) == "2@20 3@30 5@30"
}

test "a correction goes by the date that was sent, even if the clock had gone back" {
  expect order_after([(5, sale(2)), (30, void(3)), (5, sale(3))]) == "1@10 2@20 5@20 4@30"
  expect order_after([(5, sale(2)), (30, void(3)), (20, sale(3))]) == "1@10 2@20 4@30 5@30"
}

test "both records that shared a number can be entered again" {
  clashing = log("a", [(12, sale(5))])
  expect order_after([(30, void(1)), (10, count(1)), (30, void(1)), (12, sale(5))], clashing)
    == "4@10 6@12 2@20 3@30 5@30"
}

test "a correction beyond a gap doesn't make its device more current" {
  uploaded = log("a", [(1, sale(1)), (10, count(1)), (5, sale(1))])
    + log("a", [(30, void(2)), (10, count(9))], first: 5)
  expect timeline(uploaded).progress.complete_to == minute(5)
}

test "a correction knows the numbers under which it was entered before" {
  entries = [
    (1, sale(1)),
    (2, sale(2)),
    (3, void(1)),
    (3, void(2)),
    (2, sale(3)),
    (3, void(5)),
    (2, sale(4)),
  ]
  expect timeline(log("a", entries)).records.map(one => one.replaces) == [[2, 5], [], [], []]
}
