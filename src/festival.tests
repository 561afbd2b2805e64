import random
import ./records { Entry, Goods }
import ./samples { Sketch, count, crew, delivery, log, sale, sketched, trolley, void }

fn balances(uploaded: [Record]) -> Text {
  Festival.of(crew(), uploaded).ledgers.map(one => "{one.shelf.place} {one.quantity}").join(", ")
}

test "a trolley moves its quantity once, whoever reports it" {
  var uploaded = log("store", [(0, delivery(100))])
  reporters = each(1..8)
  load = trolley("store", "bar", 24)
  if (reporters & 1) != 0 { uploaded += log("store", [(10, load)], first: 2) }
  if (reporters & 2) != 0 { uploaded += log("runner", [(each(10, 15), load)]) }
  if (reporters & 4) != 0 { uploaded += log("bar", [(each(5, 10, 20), load)]) }
  uploaded += log("bar", [(25, sale(20))], first: 2)

  expect balances(uploaded) == "bar 4, store 76"
  expect Festival.of(crew(), uploaded).ledgers.all(one => one.discrepancies.is_empty())
}

test "counts at both ends are right while a trolley is between them" {
  load = trolley("store", "bar", 24)
  uploaded = log("store", [(0, count(100)), (10, load), (15, count(76))])
    + log("bar", [(0, count(5)), (15, count(5)), (20, load)])
  expect balances(uploaded) == "bar 29, store 76"
  expect Festival.of(crew(), uploaded).ledgers.all(one => one.discrepancies.is_empty())
}

test "neither the order of uploads nor repeating them changes anything" (
  sketches: List<Sketch>,
  clashing: List<Sketch>,
  seed: u32,
) {
  uploaded = sketched(sketches) + sketched(clashing)
  var shuffled = uploaded + uploaded[..uploaded.size / 2], rng = random.new(seed)
  rng.shuffle(edit shuffled)
  expect Festival.of(crew(), shuffled) == Festival.of(crew(), uploaded)
}

test "transfers never change the festival's total" (sketches: List<Sketch>) {
  uploaded = sketched(sketches).filter(record => record.entry is not :count(_))
  total = uploaded.sum(record => match record.entry {
    :delivery(goods) => Int(goods.quantity)
    :sale(goods) => -goods.quantity
    else => 0
  })

  expect Festival.of(crew(), uploaded).ledgers.sum(one => one.quantity) == total
}

// ## Corrections

fn mistyped(entry: Entry) -> Entry {
  match entry {
    :delivery(goods) => :delivery(Goods { product: "larger", quantity: goods.quantity })
    :sale(_) => sale(99)
    :count(_) => count(99)
    :transfer(load) => trolley(load.to, load.from, 99, "wrong")
    :check_in | :void(_) => entry
  }
}

// `to_correct` has what each mistake should have been, under the mistake's number.
type Typist { typed: List<Record> = [], to_correct: List<Record> = [] }

fn Typist.enter(edit self, meant: Record, is_wrong: Bool = false) {
  record = Record { ..copy meant, number: @typed.count(one => one.device == meant.device) + 1 }
  if is_wrong { @to_correct.push(record) }
  @typed.push(
    if is_wrong { Record { ..copy record, entry: mistyped(record.entry) } } else { record }
  )
}

fn Typist.correct(edit self, index: Size, now: Moment, is_wrong: Bool) {
  meant = @to_correct.remove(index)
  @enter(Record { ..copy meant, at: now, entry: void(meant.number) })
  @enter(meant, is_wrong)
}

// The same records, with about half of them mistyped, and corrected later in one or more tries.
fn with_corrections(meant: [Record], edit rng: random.Rng) -> List<Record> {
  var typist = Typist {}
  for index, record in meant {
    typist.enter(record, is_wrong: rng.below(2) == 0)
    while typist.to_correct.size > 0 and (index == meant.size - 1 or rng.below(4) == 0) {
      typist.correct(rng.below(typist.to_correct.size), record.at, is_wrong: rng.below(3) == 0)
    }
  }

  typist.typed
}

test "corrected records give the books that there'd have been with no mistake" (
  sketches: List<Sketch>,
  has_ties: Bool,
  seed: u32,
) {
  var rng = random.new(seed)
  meant = sketched(sketches.map(one => if has_ties {
    Sketch { ..one, pause: one.pause / 30 }
  } else {
    one
  }))

  typed = with_corrections(meant, edit rng)
  var uploaded = typed + typed[..typed.size / 2]
  rng.shuffle(edit uploaded)
  expect Festival.of(crew(), uploaded).ledgers == Festival.of(crew(), meant).ledgers
}
