import json
import random
import ./decisions { Decision, Sight }
import ./festival { Festival }
import ./records { Entry }
import ./samples { Sketch, crew, log, sketched, trolley, void }
import ./sharing
import ./windows { Window }

fn to_the_bar() -> Route { Route { from: "store", to: "bar", product: "lager" } }

fn ruling_on(names: [(Str, Int)], quantity: Quantity? = none) -> Ruling {
  reports = names.map(((device, number)) => Name { device, number })
  Ruling { id: "r", route: to_the_bar(), reports, quantity }
}

test "the earliest of each role stands for it, and a ruling's quantity outranks them all" {
  uploaded = log("store", [(0, trolley("store", "bar", 48, "a"))])
    + log("bar", [(100, trolley("store", "bar", 24, "b")), (200, trolley("store", "bar", 12))])
  (quantity, moved): (Quantity?, Int) = each((none, 24), (30, 30))
  ruled = [ruling_on([("bar", 2), ("store", 1), ("bar", 1)], quantity)]
  [transfer] = Festival.of(crew(), uploaded, [], ruled).transfers else panic("not one trolley")
  expect transfer.quantity() == moved and transfer.is_disputed() == (quantity is none)
  expect transfer.arrived().at == samples.minute(100)
}

// ## Corrections

fn load(quantity: Int) -> Entry { trolley("store", "bar", quantity) }

// For each transfer, its ruling and its reports' numbers.
fn holders(uploaded: [Record], ruled: [Ruling]) -> Text {
  listed = Festival.of(crew(), uploaded, [], ruled).transfers
  listed
    .map(
      one => "{one.ruled()?.ruling.id else "none"} {one.all_reports().map(report => report.stamp.number)}"
    )
    .join(", ")
}

fn on_number(id: Code, number: Int) -> Ruling { Ruling { ..ruling_on([("bar", number)]), id } }

fn corrected_twice_over() -> List<Record> {
  log("bar", [(0, load(1)), (9, void(1)), (0, load(3)), (9, void(1)), (0, load(5))])
}

test "a ruled report that's corrected twice over still moves once" {
  expect holders(corrected_twice_over(), [on_number("r", 1)]) == "r [3, 5]"
}

test "a correction stays with the ruling that named it before its void arrived" {
  expect holders(corrected_twice_over(), [on_number("r", 1), on_number("s", 3)]) == "s [3], r [5]"
}

test "a correction follows the very record that it corrects" {
  later = log("bar", [(9, void(3)), (0, load(7)), (9, void(5)), (0, load(9))], first: 6)
  ruled = [on_number("r", 3), on_number("s", 5)]
  expect holders(corrected_twice_over() + later, ruled) == "r [7], s [9]"
  expect holders(corrected_twice_over() + later[..1], ruled[..1]) == "none [5]"
}

test "a report drops out if another record with its number counts" {
  clashing = log("bar", [(0, each(samples.sale(1), trolley("tent", "bar", 1)))])
  listed = holders(log("bar", [(9, load(1))]) + clashing, [on_number("r", 1)])
  expect listed == if clashing[0].entry is :sale(_) { "" } else { "none [1]" }
}

// ## Drawn rulings

fn id_of(number: Int) -> Code { Code.of("r-{number}") else panic("not a code") }

fn drawn_times(edit rng: random.Rng) -> Times {
  left = samples.minute(rng.below(300))
  Times { left, arrived: left + 10m * rng.below(5) }
}

// About half of the reports are named, up to three to a ruling.
fn drawn_rulings(listed: [Transfer], edit rng: random.Rng) -> List<Ruling> {
  var made = List<Ruling>()
  for route, on_route in listed.group_by(one => one.route) {
    var names = on_route.flat_map(one => one.all_reports()).map(one => Name.of(one))
    names.retain(_ => rng.below(2) == 0)
    rng.shuffle(edit names)
    while names.size > 0 {
      made.push(Ruling {
        id: id_of(made.size),
        route,
        reports: names.split_off(max(names.size - 1 - rng.below(3), 0)),
        quantity: Quantity.of(rng.below(2) * rng.below(20)),
        times: if rng.below(2) == 0 { drawn_times(edit rng) } else { none },
      })
    }
  }

  made
}

fn reports_in(listed: [Transfer]) -> List<Name> {
  listed.flat_map(one => one.all_reports()).map(one => Name.of(one)).sorted()
}

test "ruled reports move once, whatever is uploaded later and in whatever order" (
  earlier: List<Sketch>,
  later: List<Sketch>,
  seed: u32,
) {
  var uploaded = sketched(earlier + later), rng = random.new(seed)
  ruled = drawn_rulings(Festival.of(crew(), uploaded[..earlier.size]).transfers, edit rng)
  assembled = Festival.of(crew(), uploaded, [], ruled)
  expect reports_in(assembled.transfers) == reports_in(Festival.of(crew(), uploaded).transfers)

  for ruling in ruled {
    own = assembled.transfers.filter(one => one.ruled()?.ruling.id == ruling.id)
    expect own.size == 1 and ruling.reports.all(name => reports_in(own).has(name))
    expect own[0].quantity() == (ruling.quantity else own[0].quantity())
  }

  rng.shuffle(edit uploaded)
  expect Festival.of(crew(), uploaded, [], ruled) == assembled
}

test "entering reports again changes nothing that was ruled" (sketches: List<Sketch>, seed: u32) {
  var uploaded = sketched(sketches), rng = random.new(seed)
  ruled = drawn_rulings(Festival.of(crew(), uploaded).transfers, edit rng)
  before = Festival.of(crew(), uploaded, [], ruled)
  for _ in 0..2 {
    samples.correct_some_reports(edit uploaded, edit rng)
    expect Festival.of(crew(), uploaded, [], ruled).ledgers == before.ledgers
  }
}

// Trolleys from the store to the bar, which both ends and a runner may log, close enough to
// compete.
fn busy_route(size: Int, edit rng: random.Rng) -> List<Record> {
  var made = log("store", [(0, samples.delivery(1_000))]), minutes = 0
  (devices, trips): (List<Code>, List<Code?>) = (["store", "runner", "bar"], [none, none, "a", "b"])
  for _ in 0..size {
    minutes += 10 * rng.below(5)
    (device, entry) =
      (devices[rng.below(3)], trolley("store", "bar", 1 + rng.below(2), trips[rng.below(4)]))
    made += log(device, [(minutes, entry)], first: made.count(one => one.device == device) + 1)
  }

  made
}

test "a withdrawn ruling leaves no trace, even in a confirmation that was made under it" (
  seed: u32,
) {
  var rng = random.new(seed)
  for _ in 0..20 {
    uploaded = busy_route(12, edit rng)
    known = uploaded.filter(_ => rng.below(4) > 0)
    made = drawn_rulings(Festival.of(crew(), known).transfers, edit rng)
    kept = made.filter(_ => rng.below(2) == 0)

    by = samples.minute(rng.below(240))
    window = Window { after: by - 1m * (1 + rng.below(120)), by, until: by }
    [withdrawn, never_made] = [made, kept].map(ruled => {
      decision =
        Decision("d", to_the_bar(), window, 3, Festival.of(crew(), known, [], ruled).transfers)
      Festival.of(crew(), uploaded, [decision.without_withdrawn(names_in(kept))], kept)
    }) else panic("not two")

    expect withdrawn == never_made
  }
}

fn grouping(assembled: Festival) -> List<List<Name>> {
  assembled.transfers.map(one => reports_in([one])).sorted()
}

test "ruling on trolleys as they're listed changes no transfer, confirmation or ledger" (
  seed: u32,
) {
  var rng = random.new(seed)
  for _ in 0..10 {
    // Some reports come after the confirmation, and some that it saw stop counting.
    logged = busy_route(12, edit rng)
    known = logged.filter(_ => rng.below(12) > 0)
    uploaded = logged.filter(one => rng.below(if one.device == "runner" { 2 } else { 12 }) > 0)
    made =
      drawn_rulings(Festival.of(crew(), known).transfers, edit rng).filter(_ => rng.below(3) == 0)
    seen = Festival.of(crew(), known, [], made[..rng.below(made.size + 1)]).transfers
    decided = [Decision("d", to_the_bar(), all_day(), 50, seen)]

    before = Festival.of(crew(), uploaded, decided, made)
    var open = before.transfers.filter(one => one.state is :unruled), ruled = made
    rng.shuffle(edit open)
    for listed in open {
      ruled.push(Ruling {
        id: Code.of("as-listed-{ruled.size}") else panic("not a code"),
        route: listed.route,
        reports: reports_in([listed]),
        quantity: if rng.below(2) == 0 { listed.quantity() } else { none },
        turn: ruled.size + 1,
      })

      after = Festival.of(crew(), uploaded, decided, ruled)
      expect grouping(after) == grouping(before)
      expect after.standings == before.standings and after.ledgers == before.ledgers
    }
  }
}

fn all_day() -> Window {
  Window { after: none, by: samples.minute(999), until: samples.minute(999) }
}

// A correction has the slot of the report that it corrects.
fn slots_in(transfer: Transfer) -> List<(Text, Int)> {
  transfer.all_reports().map(one => (one.stamp.device, one.stamp.slot)).sorted()
}

// How much of the confirmation each transfer takes, if it has a report of one of these trolleys.
fn taken_by(trolleys: [Transfer], assembled: Festival) -> Map<List<(Text, Int)>, Int> {
  own = trolleys.flat_map(one => slots_in(one))
  (_, shares) = sharing.standings([assembled.standings[0].decision], assembled.transfers)
  var taken = Map<List<(Text, Int)>, Int>()
  for index, transfer in assembled.transfers {
    if slots_in(transfer).any(slot => own.has(slot)) {
      taken[slots_in(transfer)] = shares[index].sum(share => share.quantity)
    }
  }

  taken
}

// Another report of the same load, or a correction that may have `a_new_load`.
fn drawn_change(report: transfers.Report, a_new_load: Bool, edit rng: random.Rng) -> List<Record> {
  (device, at) = (Code.of(report.stamp.device) else panic("not a code"), report.stamp.at)
  var entry = trolley("store", "bar", report.quantity, report.trip)
  if rng.below(2) == 0 {
    return [
      Record { device: late_crew()[rng.below(3)].id, number: 1, at: at + 5m * rng.below(5), entry },
    ]
  }

  if a_new_load {
    entry =
      trolley("store", "bar", 1 + rng.below(2), if rng.below(4) == 0 { "c" } else { report.trip })
  }

  [
    Record { device, number: 98, at, entry: void(report.stamp.number) },
    Record { device, number: 99, at, entry },
  ]
}

// One of the two then keeps some of whatever is left over, wherever that is.
fn joins_two_of(seen: [Transfer], assembled: Festival) -> Bool {
  assembled.transfers.any(
    ruled => ruled.is_enforced()
      and seen.count(one => slots_in(one).any(slot => slots_in(ruled).has(slot))) > 1
  )
}

fn late_crew() -> List<records.Device> {
  places: List<Code?> = ["store", none, "bar"]
  List.filled_by(3, index => records.Device { id: id_of(index), place: places[index] })
}

test "a change to one seen trolley leaves what the others take, if they pair as they did" (
  seed: u32,
) {
  var rng = random.new(seed)
  devices = crew() + late_crew()
  for _ in 0..10 {
    logged = busy_route(12, edit rng)
    known = logged.filter(_ => rng.below(12) > 0)
    uploaded = logged.filter(one => rng.below(if one.device == "runner" { 2 } else { 12 }) > 0)
    made =
      drawn_rulings(Festival.of(crew(), known).transfers, edit rng).filter(_ => rng.below(4) == 0)
    seen = Festival.of(crew(), known, [], made[..rng.below(made.size + 1)]).transfers
    decided = [Decision("d", to_the_bar(), all_day(), 999, seen)]

    before = Festival.of(devices, uploaded, decided, made)
    for changed in seen {
      others = seen.filter(one => one != changed)
      was = taken_by(others, before)

      // One that shares its transfer keeps its own load of another, so a new load changes what's
      // left.
      is_sharing = was.any((slots, _) => slots.any(slot => slots_in(changed).has(slot)))
      report = changed.reports[rng.below(changed.reports.size)]
      change = drawn_change(report, a_new_load: not is_sharing, edit rng)
      after = Festival.of(devices, uploaded + change, decided, made)
      now = taken_by(others, after)
      if now.keys().sorted() != was.keys().sorted() { continue }
      if [before, after].any(one => joins_two_of(seen, one)) { continue }

      for slots, quantity in now {
        if not slots.any(slot => slots_in(changed).has(slot)) { expect quantity == was[slots] }
      }
    }
  }
}

test "what a decision saw reads back, whatever its dates" {
  at = each(Moment.from_seconds(-210_866_803_200), Moment.epoch() + 1us)
  uploaded = [Record { device: "bar", number: 1, at, entry: load(1) }]
  ruled = [Ruling { ..on_number("r", 1), times: Times { left: at, arrived: at } }]
  seen = Festival.of(crew(), uploaded, [], ruled).transfers
  decision = Decision("d", to_the_bar(), Window { after: none, by: at, until: at }, 1, seen)
  sight = decision.sight else panic("it saw a ruling")
  expect json.decode<Sight>(json.encode(sight.value)) == sight.value
}
