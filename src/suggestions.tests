import ./records { Entry, Record }
import ./samples { Sketch, Small, sketched, count, crew, delivery, log, sale, trolley }
import ./codes

fn suggested(uploaded: [Record]) -> Text {
  suggest(Festival.of(crew(), uploaded))
    .map(one => "{one.quantity} {one.route.from} to {one.route.to} {one.reason.name}")
    .join(", ")
}

test "what one place oversold and had left is matched with what another is missing" {
  uploaded = log("store", [(0, delivery(500))])
    + log("tent", [(0, count(50)), (90, count(26))])
    + log("bar", [(40, sale(10)), (80, count(14))])
  expect suggested(uploaded) == "24 tent to bar counted_short"
}

test "with no count to go by, the usual supplier comes first" {
  uploaded = log("tent", [(0, delivery(30)), (5, trolley("tent", "bar", 24))])
    + log("store", [(0, delivery(500))])
    + log("bar", [(60, sale(34))])
  expect suggested(uploaded) == "6 tent to bar usual_supplier, 4 store to bar had_stock"
}

test "an exact match isn't split by an earlier need" {
  uploaded = log("store", [(0, count(50)), (90, count(26))])
    + log("tent", [(10, sale(5))])
    + log("bar", [(40, sale(24))])
  expect suggested(uploaded) == "24 store to bar counted_short"
}

test "a place isn't suspected if its records rule it out" {
  stores = [
    log("store", [(0, delivery(50)), (90, count(50))]),  // Nothing is missing.
    log("store", [(50, delivery(50)), (90, count(40))]),  // It had none yet.
    log("store", [(0, delivery(10)), (20, count(0))]),  // It was missing before the bar's count.
    log("store", [(0, delivery(10)), (50, sale(10)), (60, delivery(99))]),  // It sold all it had.
  ]
  for store in stores {
    expect suggested(store + log("bar", [(30, count(0)), (40, sale(10))])) == ""
  }
}

test "the same stock isn't suggested to two places" {
  uploaded =
    log("store", [(0, delivery(12))]) + log("bar", [(10, sale(10))]) + log("tent", [(20, sale(10))])
  expect suggested(uploaded) == "10 store to bar had_stock, 2 store to tent had_stock"
}

test "a run of overselling can take a trolley that left after it began" {
  store = log("store", [(0, count(200)), (1320, count(176)), (2760, count(128))])
  expect suggested(store + log("bar", [(600, sale(24)), (2000, sale(48))]))
    == "24 store to bar counted_short, 48 store to bar counted_short"
}

test "a stray sale doesn't hide the trolley that came after it" {
  // The store can't have supplied that sale, since it had nothing missing, or nothing to send.
  (opening, later) = each((200, count(200)), (0, delivery(200)))
  store = log("store", [(0, count(opening)), (700, later), (1320, count(152))])
  bar = log("bar", [(600, sale(1)), (800, each(sale(48), count(48)))])
  expect suggested(store + bar) == "48 store to bar counted_short"
  expect suggested(store + bar + log("tent", [(0, delivery(99))]))
    == "1 tent to bar had_stock, 48 store to bar counted_short"
}

test "a source's last 100 shortages are tried, and not the ones before" {
  counts = List.filled_by(102, minutes => (minutes, count(500 - minutes)))
  found = suggest(Festival.of(crew(), log("store", counts) + log("bar", [(101, sale(200))])))
  expect found.map(one => one.window.by) == List.filled_by(100, n => samples.minute(2 + n))
}

type Errand = restock | count_store | send | sell | find_stray

test "when a bar's stock has all shown up, each trolley from the store is suggested" (
  errands: List<(Errand, Small)>,
) {
  var store: List<(Int, Entry)> = [(0, count(0))], bar: List<(Int, Entry)> = [(0, count(0))]
  var in_store = 0, in_bar = 0, sent = 0
  for index, (errand, wanted) in errands {
    match errand {
      :restock => {
        in_store += wanted
        store.push((index + 1, delivery(wanted)))
      }
      :count_store => store.push((index + 1, count(in_store)))
      :send => if in_store >= wanted {
        in_store -= wanted
        in_bar += wanted
        sent += wanted
      }
      :sell => if in_bar >= wanted {
        in_bar -= wanted
        bar.push((index + 1, sale(wanted)))
      }
      :find_stray => in_bar += wanted
    }
  }

  store.push((errands.size + 1, count(in_store)))
  bar.push((errands.size + 1, count(in_bar)))
  found = suggest(Festival.of(crew(), log("store", store) + log("bar", bar)))
  expect found.all(one => one.reason == :counted_short) and found.sum(one => one.quantity) == sent
}

// ## Decisions

pub fn confirm_all(assembled: Festival) -> List<Decision> {
  suggest(assembled).map(one => one.decide("id", Quantity.of(one.quantity), assembled))
}

fn bar_balance(uploaded: [Record], decided: [Decision]) -> Int {
  Festival.of(crew(), uploaded, decided).ledgers[0].quantity
}

test "late reports take a confirmation's place, but an earlier trolley doesn't" {
  load = trolley("store", "bar", 24)
  known =
    log("store", [(0, delivery(500)), (5, load)]) + log("bar", [(60, sale(48)), (240, sale(24))])
  decided = confirm_all(Festival.of(crew(), known))
  late = log("runner", [(50, load), (230, load), (300, load)])
  expect [0, 1, 2, 3].map(n => bar_balance(known + late[..n], decided)) == [0, 0, 0, 24]

  // Nor does a second report of that earlier trolley.
  expect bar_balance(known + log("runner", [(6, load)]), decided) == 0
}

test "a late report takes a confirmation's place even if it's paired with a known report" {
  load = trolley("store", "bar", 24)
  known = log("store", [(0, delivery(100))])
    + log("store", [(110, load)], first: 3)
    + log("bar", [(120, load), (200, sale(48))])
  var decided = confirm_all(Festival.of(crew(), known))
  older = decisions.Seen([decided[0].seen.trolleys.flat_map(one => copy one)], is_by_trolley: false)
  if each(false, true) { decided[0].seen = Frozen.of(older) }
  after = Festival.of(crew(), known + log("store", [(100, load)], first: 2), decided)
  expect after.ledgers.map(one => one.quantity) == [0, 52] and after.standings[0].moves == 0
}

test "one late report can stand for two confirmations, up to its quantity" {
  early = log("store", [(0, delivery(500))]) + log("bar", [(60, sale(10))])
  known = early + log("bar", [(70, sale(14))], first: 2)
  var decided = confirm_all(Festival.of(crew(), early))
  decided += confirm_all(Festival.of(crew(), known, decided))

  (reported, balance) = each((12, 0), (24, 0), (30, 6))
  late = log("runner", [(50, trolley("store", "bar", reported))])
  expect bar_balance(known + late, decided) == balance
}

test "a confirmed trolley isn't suggested again when an earlier sale from it turns up" {
  start = each(0, -3_514_446_720)  // The second is the earliest time that Postgres stores.
  known = log("store", [(start, delivery(500))]) + log("bar", [(start + 60, sale(10))], first: 2)
  before = Festival.of(crew(), known)
  decided = [suggest(before)[0].decide("id", 24, before)]
  earlier = log("bar", [(start + 50, sale(14))])
  expect suggest(Festival.of(crew(), known + earlier, decided)).is_empty()
}

test "confirming a later trolley doesn't cover the stray sale before it" {
  uploaded = log("store", [(700, delivery(200))]) + log("bar", [(600, sale(1)), (800, sale(10))])
  before = Festival.of(crew(), uploaded)
  bar = Festival.of(crew(), uploaded, [suggest(before)[0].decide("id", 24, before)]).ledgers[0]
  expect bar.discrepancies.map(one => (one.quantity, one.until)) == [(1, samples.minute(600))]
}

test "a dismissal moves nothing, and brings up the next source" {
  uploaded = log("store", [(0, count(50)), (90, count(40))])
    + log("tent", [(0, delivery(50))])
    + log("bar", [(60, sale(10))])
  before = Festival.of(crew(), uploaded)
  after = Festival.of(crew(), uploaded, [suggest(before)[0].decide("id", none, before)])
  expect suggest(after).map(one => one.route.from) == ["tent"]
  expect after.ledgers == before.ledgers
}

test "a source that's dismissed for its shortage isn't suggested again for its stock" {
  uploaded = log("store", [(0, count(100)), (30, count(76))]) + log("bar", [(60, sale(24))])
  before = Festival.of(crew(), uploaded)
  decided = [suggest(before)[0].decide("id", none, before)]
  expect suggest(Festival.of(crew(), uploaded, decided)) == []

  // The bar's next discrepancy is another matter.
  later = log("bar", [(70, delivery(1)), (80, sale(6))], first: 2)
  expect suggest(Festival.of(crew(), uploaded + later, decided)).map(one => one.quantity) == [5]
}

test "a source is never suggested again for a discrepancy that it was dismissed for" (
  sketches: List<Sketch>,
) {
  uploaded = sketched(sketches)

  // The manager may not have seen the counts yet.
  for known in [uploaded, uploaded.filter(one => one.entry is not :count(_))] {
    before = Festival.of(crew(), known)
    for dismissed in suggest(before) {
      after = Festival.of(crew(), uploaded, [dismissed.decide("id", none, before)])
      expect suggest(after)
        .all(one => one.route != dismissed.route or not one.explains.has(dismissed.explains[0]))
    }
  }
}

fn total(assembled: Festival, kinds: [ledger.Kind]) -> Int {
  assembled.ledgers
    .flat_map(one => one.discrepancies)
    .filter(one => kinds.has(one.kind))
    .sum(one => one.quantity)
}

test "confirming suggestions never makes the books worse" (sketches: List<Sketch>) {
  uploaded = sketched(sketches)
  before = Festival.of(crew(), uploaded)
  decided = confirm_all(before)
  for chosen in decided.chunks(1).list() + [decided[..]] {
    after = Festival.of(crew(), uploaded, chosen)
    expect total(after, [:oversold]) <= total(before, [:oversold])
    expect total(after, ledger.Kind.all) <= total(before, ledger.Kind.all)
  }
}

// ## What a confirmation settles

// What was oversold at its destination before the first sale or count that it explains.
fn oversold_before(suggestion: Suggestion, assembled: Festival) -> List<ledger.Oversale> {
  first = max(suggestion.explains[0].at, suggestion.window.by)
  assembled.ledger(suggestion.route.destination()).oversales.filter(one => one.at < first)
}

fn turned_up(books: Ledger) -> Int {
  books.discrepancies.filter(one => one.kind != :counted_short).sum(one => one.quantity)
}

test "a confirmation settles what its suggestion explained, and nothing before that" (
  sketches: List<Sketch>,
  has_ties: Bool,
) {
  uploaded = sketched(sketches.map(one => Sketch {
    ..one,
    pause: one.pause / if has_ties { 30 } else { 1 },
  }))

  before = Festival.of(crew(), uploaded)
  for one in suggest(before) {
    (shelf, earlier) = (one.route.destination(), oversold_before(one, before))
    for more in [0, 99] {
      decided = [one.decide("id", Quantity.of(one.quantity + more), before)]
      after = Festival.of(crew(), uploaded, decided)
      expect after.ledger(shelf).oversales.first_items(earlier.size) == earlier
      expect before.ledger(shelf).discrepancies.all(
        found => found.kind != :oversold
          or found.at >= one.explains[0].at
          or after.ledger(shelf).discrepancies.has(found)
      )
      expect turned_up(after.ledger(shelf)) <= turned_up(before.ledger(shelf)) - one.quantity
    }
  }
}

test "a confirmation doesn't settle what another source was confirmed for, once that's withdrawn" (
  sketches: List<Sketch>,
) {
  uploaded = sketched(sketches)
  before = Festival.of(crew(), uploaded)
  for first in suggest(before).first_items(3) {
    (shelf, explained) = (first.route.destination(), first.explains[0])
    seen = Festival.of(crew(), uploaded, [first.decide("a", Quantity.of(first.quantity), before)])
    second = suggest(seen)
        .first_where(
          one => one.route.destination() == shelf
            and one.route != first.route
            and one.explains[0].at > explained.until
        )
        .map(one => one.decide("b", Quantity.of(one.quantity), seen))
      else continue
    after = Festival.of(crew(), uploaded, [second])
    expect after.ledger(shelf).discrepancies.has(explained)
  }
}

test "a confirmation doesn't settle a sale that's uploaded later, from before its source had stock" {
  known = log("store", [(1140, delivery(200))]) + log("bar", [(1200, sale(24))], first: 2)
  uploaded = known + log("bar", [(840, sale(24))])
  bar = Festival.of(crew(), uploaded, confirm_all(Festival.of(crew(), known))).ledgers[0]
  expect bar.discrepancies.map(one => (one.quantity, one.until)) == [(24, samples.minute(840))]
}

test "a confirmation for what a count found doesn't take over a withdrawn one's sales" {
  uploaded = log("store", [(0, delivery(9))])
    + log("tent", [(0, delivery(9))])
    + log("bar", [(0, sale(1)), (1, delivery(1)), (1, sale(2)), (2, count(1))])
  before = Festival.of(crew(), uploaded)
  first = Suggestion {
    ..suggest(before)[0],
    route: Route { from: "tent", to: "bar", product: "lager" },
  }

  seen = Festival.of(crew(), uploaded, [first.decide("a", 1, before)])
  expect Festival.of(crew(), uploaded, confirm_all(seen)).ledgers[0].oversales
    == before.ledgers[0].oversales
}

test "a suggestion also explains an overselling that ended at the moment when its own began" {
  bar = log("bar", [(10, sale(1)), (20, sale(1)), (20, delivery(5)), (20, sale(9))])
  found = suggest(Festival.of(crew(), log("store", [(0, delivery(99))]) + bar))
  expect found.map(one => one.explains.map(explained => explained.quantity)) == [[2], [2, 4]]
}

// ## How long a dismissal holds

// Each sale that was oversold and each count that was over, with its quantity.
fn signs_in(books: Ledger) -> List<(Moment, Int)> {
  over = books.discrepancies.filter(one => one.kind == :counted_over)
  books.oversales.map(one => (one.at, one.quantity)) + over.map(one => (one.at, one.quantity))
}

type Chore = sell | restock | count
type Minutes = Int where 0 <= it <= 12

test "a source with plenty is suggested for just what's outside its dismissals' windows" (
  chores: List<(Chore, Small)>,
  spans: [(Minutes, Minutes); 2],
) {
  var bar: List<(Int, Entry)> = [(0, count(0))]
  for index, (chore, quantity) in chores {
    bar.push(
      (
        index + 1,
        match chore {
          :sell => sale(quantity)
          :restock => delivery(quantity)
          :count => count(quantity)
        },
      )
    )
  }

  route = Route { from: "store", to: "bar", product: "lager" }
  windows =
    spans.map(((start, length)) => (samples.minute(start), samples.minute(start + 1 + length)))
  decided = windows.map(
    ((after, until)) => Decision("id", route, Window { after, by: until, until }, none, [])
  )
  assembled =
    Festival.of(crew(), log("store", [(0, delivery(1_000_000))]) + log("bar", bar), decided)

  var open = signs_in(assembled.ledger(route.destination()))
  open.retain(((at, _)) => not windows.any(((after, until)) => after < at <= until))
  found = suggest(assembled)
  expect found.sum(one => one.quantity) == open.sum(((_, quantity)) => quantity)
  for one in found {
    own = open.filter(((at, _)) => one.window.by <= at <= one.window.until)
    expect one.quantity == own.sum(((_, quantity)) => quantity)
  }
}

test "a trolley that would have left inside a dismissal's window isn't suggested" {
  known = log("store", [(0, count(100)), (30, count(76))]) + log("bar", [(60, sale(1))])
  before = Festival.of(crew(), known)
  uploaded = known + log("bar", [(70, delivery(1)), (80, sale(25))], first: 2)
  found = suggest(Festival.of(crew(), uploaded, [suggest(before)[0].decide("id", none, before)]))
  expect found.map(one => (one.quantity, one.reason)) == [(24, :had_stock)]
}

test "dismissing a source for the second overselling leaves it suggested for the first" {
  uploaded = log("store", [(0, delivery(99))])
    + log("bar", [(10, sale(3)), (20, delivery(1)), (30, sale(9))])
  before = Festival.of(crew(), uploaded)
  found = suggest(Festival.of(crew(), uploaded, [suggest(before)[1].decide("id", none, before)]))
  expect found == suggest(before)[..1]
}

// ## What a source has

// The store sends a trolley to the tent. `logged` has when the store, the runner and the tent do.
data Relay { quantity: Small, logged: [Minutes?; 3] }

// Each report has a handheld of its own, so that trolleys can overtake each other.
fn after_relays(relays: [Relay], others: [Record], decided: [Decision] = []) -> Festival {
  var devices = crew(), uploaded = copy others
  places: List<codes.Code?> = ["store", none, "tent"]
  for index, relay in relays {
    load = trolley("store", "tent", relay.quantity, codes.Code.of("trip-{index}"))
    for stage, place in places {
      id = codes.Code.of("trip-{index}-{stage}") else panic("not a code")
      devices.push(records.Device { id, place })
      if relay.logged[stage] is some(minutes) { uploaded += log(id, [(2 * minutes, load)]) }
    }
  }

  Festival.of(devices, uploaded, decided)
}

fn suggested_from(place: Str, assembled: Festival) -> List<Suggestion> {
  suggest(assembled).filter(one => one.route.from == place)
}

test "a place can pass on just what it could have sold itself" (
  relays: [Relay; 2],
  confirmed: (Minutes, Small)?,
  wanted: Small,
) {
  route = Route { from: "store", to: "tent", product: "lager" }
  var decided = List<Decision>()
  if confirmed is some((opened, quantity)) {
    by = samples.minute(30)
    window = Window { after: samples.minute(2 * opened), by, until: by }
    decided.push(Decision("id", route, window, quantity, []))
  }

  opening = log("store", [(-1, delivery(999)), (99, count(999))]) + log("tent", [(-1, count(0))])
  for minutes in 1..30 by 4 {
    sold = after_relays(relays, opening + log("tent", [(minutes, sale(wanted))], first: 2), decided)
    passed = after_relays(relays, opening + log("bar", [(minutes, sale(wanted))]), decided)
    expect suggested_from("tent", passed)
        .filter(one => one.route.to == "bar")
        .sum(one => one.quantity)
      == wanted - turned_up(sold.ledger(route.destination()))
  }
}

test "a place can only send back its own stock, and trolleys that had already left" (
  relays: List<Relay>,
  own: Minutes,
) {
  assembled = after_relays(relays, log("tent", [(-1, count(own))]))
  found = suggested_from("tent", assembled)
  for index, one in found {
    left = assembled.transfers.filter(transfer => transfer.left().at < one.window.by)
    expect found[..=index].sum(earlier => earlier.quantity)
      <= own + left.sum(transfer => Int(transfer.quantity()))
  }

  sent = assembled.transfers.sum(transfer => Int(transfer.quantity()))
  expect found.sum(one => one.quantity) >= min(own, sent)
}

test "a confirmed trolley that its source couldn't fill isn't suggested to go back" {
  uploaded = log("store", [(0, delivery(24))]) + log("tent", [(10, count(0)), (60, sale(24))])
  before = Festival.of(crew(), uploaded)
  late: List<Record> = each([], log("runner", [(each(5, 30, 70), trolley("store", "tent", 48))]))
  after = Festival.of(crew(), uploaded + late, [suggest(before)[0].decide("id", 48, before)])
  expect after.ledgers[0].quantity == -24 and suggest(after) == []
}

test "stock that was passed on isn't suggested to go back, unless there was other stock to send" {
  (first, onward) = (trolley("store", "tent", 24), trolley("tent", "bar", 24))
  (own, expected) = each((0, ""), (10, "10 bar to store had_stock"))
  uploaded = log("runner", [(10, first), (15, onward)])
    + log("store", [(30, first)])
    + log("tent", [(0, count(own)), (each(15, 35), onward)])
    + log("bar", [(each(20, 40), onward)])
  expect suggested(uploaded) == expected
}
