import random
import ./samples { Sketch, count, crew, delivery, log, sale, sketched, trolley }

fn balances(uploaded: [Record]) -> Text {
  Festival.of(crew(), uploaded).ledgers.map(one => "{one.shelf.place} {one.quantity}").join(", ")
}

test "a trolley moves its quantity once, whoever reports it" {
  var uploaded = log("store", [(0, delivery(100))])
  reporters = each(1..8)
  load = trolley("store", "bar", 24)
  if (reporters & 1) != 0 { uploaded += log("store", [(10, load)], first: 2) }
  if (reporters & 2) != 0 { uploaded += log("runner", [(each(10, 15), load)]) }
  if (reporters & 4) != 0 { uploaded += log("bar", [(each(5, 10, 20), load)]) }
  uploaded += log("bar", [(25, sale(20))], first: 2)

  expect balances(uploaded) == "bar 4, store 76"
  expect Festival.of(crew(), uploaded).ledgers.all(one => one.discrepancies.is_empty())
}

test "counts at both ends are right while a trolley is between them" {
  load = trolley("store", "bar", 24)
  uploaded = log("store", [(0, count(100)), (10, load), (15, count(76))])
    + log("bar", [(0, count(5)), (15, count(5)), (20, load)])
  expect balances(uploaded) == "bar 29, store 76"
  expect Festival.of(crew(), uploaded).ledgers.all(one => one.discrepancies.is_empty())
}

test "neither the order of uploads nor repeating them changes anything" (
  sketches: List<Sketch>,
  clashing: List<Sketch>,
  seed: u32,
) {
  uploaded = sketched(sketches) + sketched(clashing)
  var shuffled = uploaded + uploaded[..uploaded.size / 2], rng = random.new(seed)
  rng.shuffle(edit shuffled)
  expect Festival.of(crew(), shuffled) == Festival.of(crew(), uploaded)
}

test "transfers never change the festival's total" (sketches: List<Sketch>) {
  uploaded = sketched(sketches).filter(record => record.entry is not :count(_))
  total = uploaded.sum(record => match record.entry {
    :delivery(goods) => Int(goods.quantity)
    :sale(goods) => -goods.quantity
    else => 0
  })

  expect Festival.of(crew(), uploaded).ledgers.sum(one => one.quantity) == total
}
