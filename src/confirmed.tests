// A confirmed trolley has to stay settled, whenever its reports are logged.
import random
import ./codes { Code }
import ./decisions { Decision }
import ./festival { Festival }
import ./ledger { Discrepancy }
import ./records { Device, Entry, Quantity, Record }
import ./samples {
  Pause, Site, Sketch, Small, correct_some_reports, count, crew, delivery, log, sale, sketched,
  trolley,
}
import ./suggestions { confirm_all }

// Each place has a second handheld, whose times aren't held back by the first one's.
fn full_crew() -> List<Device> {
  crew() + samples.Site.all.map(site => Device { id: "{site.id}-2", place: site.id })
}

fn discrepancies(assembled: Festival) -> List<Discrepancy> {
  assembled.ledgers.flat_map(one => one.discrepancies)
}

// How much there is of the same kind on that shelf, from then until the next count.
fn left_of(explained: Discrepancy, assembled: Festival) -> Int {
  discrepancies(assembled)
    .filter(one => one.shelf == explained.shelf and one.kind == explained.kind)
    .filter(one => one.since == explained.since and one.at >= explained.at)
    .sum(one => one.quantity)
}

// A report that's paired with one that the manager knew of takes no confirmation's place.
fn keeps_trolleys(before: Festival, after: Festival) -> Bool {
  before.transfers.all(transfer => after.transfers.has(transfer))
}

test "no report brings back what its confirmation explained" (
  sketches: List<Sketch>,
  quantity: Small,
  seed: u32,
) {
  set_time_limit(5m)
  uploaded = sketched(sketches)
  before = Festival.of(full_crew(), uploaded)
  var rng = random.new(seed)
  suggested = suggestions.suggest(before)
  suggestion = rng.choice(suggested) else return
  (route, window) = (suggestion.route, suggestion.window)
  decided = [
    suggestion.decide(
      "id",
      Quantity.of(suggestion.quantity + rng.below(2) * rng.below(20)),
      before,
    ),
  ]
  confirmed = Festival.of(full_crew(), uploaded, decided)

  for device in ["{route.from}-2", "{route.to}-2"] {
    for edge in [window.after else window.by, window.by, window.until] {
      for offset in [-30, -1, 0, 1, 30] {
        report = Record {
          device,
          number: 1,
          at: edge + 1m * offset,
          entry: trolley(route.from, route.to, quantity),
        }

        var shuffled = uploaded + [report]
        after = Festival.of(full_crew(), shuffled, decided)
        rng.shuffle(edit shuffled)
        expect Festival.of(full_crew(), shuffled, decided) == after

        if not keeps_trolleys(before, after) { continue }

        expect after.standings[0].moves == max(confirmed.standings[0].moves - quantity, 0)
        for explained in suggestion.explains {
          expect left_of(explained, after) <= left_of(explained, confirmed)
        }
      }
    }
  }
}

fn is_within(at: Moment, window: windows.Window) -> Bool {
  at < window.by and not (window.after is some(after) and at <= after)
}

// A report inside a window keeps its own time, which may not suit the other confirmations.
test "reports outside their windows bring back nothing that any confirmation explained" (
  sketches: List<Sketch>,
  seed: u32,
) {
  var uploaded = sketched(sketches), devices = crew(), rng = random.new(seed)
  before = Festival.of(devices, uploaded)
  suggested = suggestions.suggest(before)
  decided = confirm_all(before)
  confirmed = Festival.of(devices, uploaded, decided)

  for index, one in suggested {
    device = Code.of("runner-{index}") else panic("not a code")
    skew = 15m * rng.below(3)
    var dates: List<Moment> = [one.window.by + skew, one.window.until + skew]
    if one.window.after is some(counted) { dates.push(counted - skew) }
    at = dates[rng.below(dates.size)]
    if suggested.any(other => other.route == one.route and is_within(at, other.window)) { return }

    entry = trolley(one.route.from, one.route.to, one.quantity)
    devices.push(Device { id: device, place: none })
    uploaded.push(Record { device, number: 1, at, entry })

    after = Festival.of(devices, uploaded, decided)
    unreported = suggested[index + 1..].sum(later => later.quantity)
    if not keeps_trolleys(before, after) or after.standings.sum(left => left.moves) > unreported {
      return  // Some of it was taken for another trolley.
    }

    for explained in suggested.flat_map(each_one => each_one.explains) {
      expect left_of(explained, after) <= left_of(explained, confirmed)
    }
  }
}

test "entering reports again changes nothing, before a confirmation or after it" (
  earlier: List<Sketch>,
  later: List<Sketch>,
  seed: u32,
) {
  var uploaded = sketched(earlier + later), rng = random.new(seed)
  correct_some_reports(edit uploaded, edit rng)

  // The manager may see a correction without the record that it corrects.
  before = Festival.of(crew(), uploaded[..earlier.size] + uploaded[earlier.size + later.size..])
  decided = confirm_all(before)
  settled = Festival.of(crew(), uploaded, decided)
  for _ in 0..2 {
    correct_some_reports(edit uploaded, edit rng)
    after = Festival.of(crew(), uploaded, decided)
    expect after.standings == settled.standings and after.ledgers == settled.ledgers
  }
}

test "a second handheld that logs the same dockets changes nothing" (
  earlier: List<Sketch>,
  later: List<Sketch>,
  seed: u32,
) {
  var uploaded = sketched(earlier + later), repeats = List<Record>(), rng = random.new(seed)
  for index, edit record in uploaded {
    if edit record.entry is :transfer(one) { one.trip = Code.of("trip-{index}") }
    if record.entry is :transfer(_) and record.device != "runner" and rng.below(2) == 0 {
      repeats.push(Record { ..copy record, device: "{record.device}-2" })
    }
  }

  before = Festival.of(full_crew(), uploaded[..earlier.size])
  decided = confirm_all(before)
  (once, twice) = (
    Festival.of(full_crew(), uploaded, decided),
    Festival.of(full_crew(), uploaded + repeats, decided),
  )
  expect twice.standings == once.standings and twice.ledgers == once.ledgers
}

// ## Against what really happened

type Chore = count_store | count_bar | sell_at_store | sell_at_bar | deliver
data Event { pause: Pause, chore: Chore, quantity: Small }
type Skew = Int where -30 <= it <= 30

// The real stock, and true records of all but the trolley.
type Day { store: Int, bar: Int = 0, minutes: Int = 0, logged: List<Record> = [] }

fn Day.log(edit self, device: Code, entry: Entry) {
  @logged += log(device, [(@minutes, entry)], first: @logged.count(one => one.device == device) + 1)
}

fn Day.play(edit self, events: [Event]) {
  for event in events {
    @minutes += 1 + event.pause
    match event.chore {
      :count_store => @log("store", count(@store))
      :count_bar => @log("bar", count(@bar))
      :sell_at_store => {
        @store -= event.quantity
        @log("store", sale(event.quantity))
      }
      :sell_at_bar => if @bar > 0 {
        sold = min(event.quantity, @bar)
        @bar -= sold
        @log("bar", sale(sold))
      }
      :deliver => {
        @store += event.quantity
        @log("store", delivery(event.quantity))
      }
    }
  }

  @minutes += 1
}

test "a confirmed trolley moves once at each end, whatever is uploaded afterwards" (
  earlier: List<Event>,
  later: List<Event>,
  skew: Skew,
  seed: u32,
) {
  var day = Day { store: 1_000_000 }, rng = random.new(seed)
  day.log("store", delivery(day.store))
  day.log("bar", count(0))
  day.play(earlier)
  went = day.minutes
  day.store -= 24
  day.bar += 24
  day.play(later + [Event { pause: 0, chore: :sell_at_bar, quantity: 1 }])

  // Some of the counts are only uploaded after the confirmation.
  var known = List<Record>()
  for record in day.logged {
    if record.number == 1 or record.entry is not :count(_) or rng.below(2) == 0 {
      known.push(record)
    }
  }

  before = Festival.of(full_crew(), known)
  suggestion = suggestions.suggest(before)[0]

  // A report that's dated inside the window is taken at its word, so it's only there if it's true.
  is_trusted = is_within(samples.minute(went + skew), suggestion.window)
  var reporters = List<(Code, Int)>()
  for device in ["store-2", "runner", "bar-2"] {
    minutes = if is_trusted or rng.below(3) == 0 { went } else { went + skew }
    if rng.below(2) == 0 { reporters.push((device, minutes)) }
  }

  // Either the manager or the reports may have only part of it.
  for (confirmed, reported) in [(24, 24), (24, 20), (20, 24)] {
    if confirmed < 24 and reporters.is_empty() { continue }

    reports = reporters.flat_map(((device, minutes)) => log(device, [
      (minutes, trolley("store", "bar", reported)),
    ]))
    assembled = Festival.of(full_crew(), day.logged + reports, [
      suggestion.decide("id", Quantity.of(confirmed), before),
    ])
    expect assembled.ledgers.map(one => one.quantity) == [day.bar, day.store]
    expect discrepancies(assembled) == []
  }
}

type Walk = Int where 0 <= it <= 30

// `is_late` says which of the sender's, runner's and receiver's reports come after the
// confirmation.
data Trip { pause: Pause, walk: Walk, is_late: [Bool; 3] }

test "however late reports are paired, each of a run of trolleys moves once" (
  trips: List<Trip>,
  has_runner: Bool,
) {
  var known = log("store", [(0, delivery(1_000_000))]), late = List<Record>(), left = 1
  for index, trip in trips {
    left += trip.pause
    witnesses: List<Code> = ["store", "runner", "bar"]
    for stage, device in witnesses {
      if device == "runner" and not has_runner { continue }
      report = log(device, [(left + trip.walk * stage / 2, load())], first: index + 2)
      if trip.is_late[stage] { late += report } else { known += report }
    }
  }

  // One more trolley is never reported. The bar sells it all, and the manager confirms what's
  // missing.
  sent = 24 * (trips.size + 1)
  known += log("bar", [(left + 60, sale(sent))], first: trips.size + 2)
  before = Festival.of(crew(), known)
  suggestion = suggestions.suggest(before)[0]
  decided = [suggestion.decide("id", Quantity.of(suggestion.quantity), before)]

  after = Festival.of(crew(), known + late, decided)
  expect after.ledgers.map(one => one.quantity) == [0, 1_000_000 - sent]
  expect discrepancies(after) == []
}

// Each report has a handheld of its own, so that trolleys can overtake each other. A runner's
// report is either known or never sent.
fn expect_each_to_move_once(trips: [(Trip, Cases)]) {
  var known = log("store", [(0, delivery(1_000_000))]), late = List<Record>()
  var devices = crew(), left = 1, sent = 0
  for index, (trip, cases) in trips {
    left += trip.pause
    sent += cases * case_size
    places: List<Code?> = ["store", none, "bar"]
    for stage, place in places {
      device = Code.of("trip-{index}-{stage}") else panic("not a code")
      devices.push(Device { id: device, place })
      report = log(device, [(left + trip.walk * stage / 2, load(cases * case_size))])
      if not trip.is_late[stage] { known += report } else if place is not none { late += report }
    }
  }

  if sent == 0 { return }

  known += log("bar", [(left + 60, sale(sent))])
  before = Festival.of(devices, known)
  decided = confirm_all(before)
  after = Festival.of(devices, known + late, decided)
  expect after.ledgers.map(one => one.quantity) == [0, 1_000_000 - sent]
}

test "each of a run of trolleys of different sizes moves once, when both ends have reported" (
  trips: List<(Trip, Cases)>,
) {
  expect_each_to_move_once(trips)
}

test "the manager may have seen a large trolley's report paired with a small one's" {
  expect_each_to_move_once([
    (Trip { pause: 0, walk: 1, is_late: [false, true, true] }, 1),
    (Trip { pause: 20, walk: 22, is_late: [false, false, false] }, 1),
    (Trip { pause: 0, walk: 22, is_late: [true, false, true] }, 1),
    (Trip { pause: 0, walk: 0, is_late: [false, true, true] }, 2),
  ])
}

test "late reports that only complete the trolleys that were seen leave a confirmation whole" (
  seed: u32,
) {
  var rng = random.new(seed)
  trips: List<Code?> = [none, none, "a", "b"]
  for _ in 0..50 {
    var known = log("store", [(0, delivery(1_000))]) + log("bar-2", [(99, sale(500))])
    var late = List<Record>()
    for end in [Site.store, :bar] {
      for number in 2..4 {
        entry = trolley("store", "bar", 12 + 12 * rng.below(2), trips[rng.below(4)])
        report = log(end.id, [(10 * rng.below(6), entry)], first: number)
        if rng.below(3) == 0 { late += report } else { known += report }
      }
    }

    before = Festival.of(full_crew(), known)
    decided = [suggestions.suggest(before)[0].decide("id", 24, before)]
    after = Festival.of(full_crew(), known + late, decided)

    // What the manager saw as a dispute may have been two trolleys.
    if before.transfers.any(one => one.is_disputed()) { continue }

    seen = before.transfers.flat_map(one => one.reports)
    if after.transfers.size == before.transfers.size
        and after.transfers.all(one => one.reports.any(report => seen.has(report))) {
      expect after.standings[0].moves == 24
    }
  }
}

test "a late report near the window takes the confirmation's place, however it's paired" (
  seed: u32,
) {
  var rng = random.new(seed)
  for _ in 0..50 {
    // The window is from minute 200 to 400, and all four reports are near one of its edges.
    start = [140, 400][rng.below(2)]
    times = List.filled_by(4, _ => start + 10 * rng.below(7))
    known = log("store", [(0, delivery(1_000)), (times[0], load())])
      + log("bar", [(200, count(0)), (400, sale(99))])
      + log("bar-2", [(times[1], load())])
    late = log("store-2", [(times[2], load(24 + rng.below(2)))])
      + log("bar-3", [(times[3], load(24 + rng.below(2)))])

    devices = full_crew() + [Device { id: "bar-3", place: "bar" }]
    before = Festival.of(devices, known)
    after =
      Festival.of(devices, known + late, [suggestions.suggest(before)[0].decide("id", 24, before)])
    if before.transfers.size == 1 and times[2..].any(time => 170 <= time <= 430) {
      expect after.standings[0].moves == 0
    }
  }
}

// ## Several trolleys, and real losses

const case_size = 24

type Cases = Int where 1 <= it <= 3
type Loss = Int where 1 <= it <= 80
type Dated = never_sent | early | truly | late

type Happening =
  | count_store
  | sell(Site, Small)
  | lose(Site, Loss)
  | send(Site, Cases, Dated)
  | night

data Unlogged { to: Site, quantity: Int, went: Moment, report: Dated }

// The real stock, and true records of all but the trolleys and losses. The store supplies the two
// bars, which count each morning and night. `uncounted` is what's been lost since the last count.
type Weekend {
  held: [Int; 3] = [0, 1_000_000, 0],
  uncounted: [Int; 3] = [0; 3],
  losses: List<(Code, Moment, Int)> = [],
  today: List<Unlogged> = [],
  minutes: Int = 0,
  devices: List<Device>,
  logged: List<Record> = [],
  decided: List<Decision> = [],
}

fn Weekend.new() -> Weekend {
  var weekend = Weekend { devices: crew() }
  for site in Site.all { weekend.count(site) }
  weekend
}

fn Weekend.log(edit self, site: Site, entry: Entry) {
  number = @logged.count(one => one.device == site.id) + 1
  @logged += log(site.id, [(@minutes, entry)], first: number)
}

fn Weekend.count(edit self, site: Site) {
  @log(site, count(@held[Int(site)]))
  lost = replace(edit @uncounted[Int(site)], 0)
  if lost > 0 { @losses.push((site.id, samples.minute(@minutes), lost)) }
}

// A bar gets one trolley a day, and loses less than a case, or its records wouldn't show each one.
// The store loses up to `most_lost` between two counts.
fn Weekend.play_day(edit self, happenings: [Happening], most_lost: Int) {
  for happening in happenings {
    @minutes += 20
    match happening {
      :count_store => @count(:store)
      :sell(site, wanted) => if @held[Int(site)] >= wanted {
        @held[Int(site)] -= wanted
        @log(site, sale(wanted))
      }
      :lose(site, drawn) => {
        limit = if site == :store { most_lost } else { case_size - 1 }
        lost = min(min(drawn, @held[Int(site)]), limit - @uncounted[Int(site)])
        @held[Int(site)] -= lost
        @uncounted[Int(site)] += lost
      }
      :send(to, cases, report) => if to != :store and @today.all(one => one.to != to) {
        quantity = cases * case_size
        @held[Int(Site.store)] -= quantity
        @held[Int(to)] += quantity
        @today.push(Unlogged { to, quantity, went: samples.minute(@minutes), report })
      }
      :night => {}
    }
  }

  for pause in [20, 600] {
    @minutes += pause
    for bar in [Site.bar, :tent] { @count(bar) }
  }

  for unlogged in replace(edit @today, []) { @confirm(unlogged) }
}

// The manager goes by that bar and the store. The store's counts come later, if a loss would draw
// the suggestion to the wrong time.
fn Weekend.confirm(edit self, unlogged: Unlogged) {
  known = @logged.filter(one => one.device == "store" or one.device == unlogged.to.id)
  uncounted =
    known.filter(one => one.device != "store" or one.number == 1 or one.entry is not :count(_))
  decision = @decide(unlogged, known) else @decide(unlogged, uncounted) else panic("not suggested")
  @decided.push(decision)

  at = match unlogged.report {
    :never_sent => return
    :early => decision.window.after.map(after => after - 10m) else unlogged.went
    :truly => unlogged.went
    :late => decision.window.by + 30m
  }

  device = Code.of("late-{@decided.size}") else panic("not a code")
  places: List<Code?> = ["store", none, unlogged.to.id]
  @devices.push(Device { id: device, place: places[@logged.size % 3] })
  @logged.push(Record {
    device,
    number: 1,
    at,
    entry: trolley("store", unlogged.to.id, unlogged.quantity),
  })
}

fn Weekend.decide(self, unlogged: Unlogged, known: [Record]) -> Decision? {
  seen = Festival.of(@devices, known, @decided.filter(one => one.route.to == unlogged.to.id))
  suggested = suggestions.suggest(seen)
  suggestion = try suggested.first_where(
    one => one.route.from == "store"
      and one.route.to == unlogged.to.id
      and is_within(unlogged.went, one.window)
  )
  suggestion.decide("{@decided.size}", Quantity.of(unlogged.quantity), seen)
}

fn Weekend.assemble(self) -> Festival { Festival.of(@devices, @logged, @decided) }

test "among confirmed trolleys, smaller losses are listed just as they happened" (
  happenings: List<Happening>,
) {
  var weekend = Weekend()
  for day in happenings.split_where(one => one is :night) {
    weekend.play_day(day, most_lost: case_size - 1)

    assembled = weekend.assemble()
    expect assembled.ledgers.map(one => one.quantity)
      == Site.all.map(site => weekend.held[Int(site)] + weekend.uncounted[Int(site)])
    expect discrepancies(assembled).all(one => one.kind == :counted_short)
    expect discrepancies(assembled).map(one => (one.shelf.place, one.at, one.quantity))
      == weekend.losses.sorted()
  }
}

test "a loss of any size may be listed late, but never early, twice or not at all" (
  happenings: List<Happening>,
) {
  var weekend = Weekend()
  for day in happenings.split_where(one => one is :night) {
    weekend.play_day(day, most_lost: 1_000)
  }

  weekend.play_day([:count_store], most_lost: 0)

  found = discrepancies(weekend.assemble())
  expect found.all(one => one.kind != :oversold)
  for site in Site.all {
    var listed = 0
    losses = weekend.losses.filter(((place, _, _)) => place == site.id)
    for one in found.filter(each_one => each_one.shelf.place == site.id) {
      listed += if one.kind == :counted_short { one.quantity } else { -one.quantity }
      expect listed <= losses.sum(((_, at, lost)) => if at <= one.at { lost } else { 0 })
    }

    expect listed == losses.sum(((_, _, lost)) => lost)
  }
}

// ## Examples

// 24 are confirmed between minutes 720 and 1080. `late` comes afterwards.
fn books_after(late: [(Code, Int, Entry)]) -> Text {
  var uploaded =
    log("store", [(600, delivery(100))]) + log("bar", [(720, count(0)), (1080, sale(10))])
  before = Festival.of(full_crew(), uploaded)
  decided = [suggestions.suggest(before)[0].decide("id", 24, before)]
  for (device, minutes, entry) in late {
    uploaded += log(
      device,
      [(minutes, entry)],
      first: uploaded.count(one => one.device == device) + 1,
    )
  }

  assembled = Festival.of(full_crew(), uploaded, decided)
  found = discrepancies(assembled).map(one => "{one.shelf.place} {one.kind.name} {one.quantity}")
  (assembled.ledgers.map(one => "{one.shelf.place} {one.quantity}") + found).join(", ")
}

fn load(quantity: Int = 24) -> Entry { trolley("store", "bar", quantity) }

test "a report at the very edge of the window is outside it" {
  expect books_after([(each("bar-2", "runner", "store"), each(690, 720, 1080, 1110), load())])
    == "bar 14, store 76"
}

test "a report keeps the confirmation's place if another handheld logged its docket earlier" {
  docket = trolley("store", "bar", 24, "d7")
  expect books_after([("store", 700, docket), ("store-2", 680, docket)]) == "bar 14, store 76"
}

test "the source's count shows whether the trolley had left" {
  counted = count(each(76, 100))
  expect books_after([("store", 710, load()), ("store", each(715, 720, 900), counted)])
    == "bar 14, store 76"
  expect books_after([("store", each(900, 1080, 1090), counted), ("store", 1105, load())])
    == "bar 14, store 76"
  expect books_after([("store", 900, counted)]) == "bar 14, store 76"
}

test "a logged trolley's part of a count isn't taken for the confirmed one" {
  logged = trolley("store", "tent", 24)
  expect books_after([("store", 800, logged), ("store", 900, count(each(52, 76)))])
    == "bar 14, store 52, tent 24"
}

test "a real shortage beside the trolley is still listed" {
  expect books_after([("store", 900, count(each(61, 85))), ("runner", each(710, 1085), load())])
    == "bar 14, store 61, store counted_short 15"
}

test "what a report holds beyond the confirmation moves once too" {
  expect books_after([("store", 710, load(30))]) == "bar 20, store 70"
  expect books_after([("bar", 1090, count(each(14, 20))), ("store", 1105, load(30))])
    == "bar 20, store 70"
  expect books_after([("store", 1090, count(each(70, 76))), ("bar", 1105, load(30))])
    == "bar 20, store 70"
  expect books_after([("bar", 1082, sale(20)), ("bar", 1085, load(30))]) == "bar 0, store 70"
}

test "a report inside the window covers the half hour's sales before it, and no more" {
  expect books_after([("bar-2", 810, sale(5)), ("bar-2", 840, load())]) == "bar 9, store 76"
  expect books_after([("bar-2", 809, sale(5)), ("bar-2", 840, load())])
    == "bar 9, store 76, bar oversold 5"
}

test "a source that's restocked near the time isn't oversold" {
  (restocked, sent) = each((800, 710), (1090, 1105))
  expect books_after([
    ("store", 650, sale(90)),
    ("store", restocked, delivery(90)),
    ("runner", sent, load()),
  ]) == "bar 14, store 76"
}

test "a count doesn't move a report that's dated inside the window" {
  expect books_after([("store", 900, count(76)), ("store", 1000, load())])
    == "bar 14, store 52, store counted_short 24"
}

test "a count doesn't move the excess of a report inside the window, though it accounts for the rest" {
  expect books_after([
    ("runner", 710, load(10)),
    ("store", 900, count(84)),
    ("store", 1000, load(20)),
  ]) == "bar 20, store 64, store counted_short 6"
}

test "a part that's reported inside the window doesn't hold the rest back" {
  expect books_after([("store", 900, count(85)), ("store", 1000, load(20))])
    == "bar 14, store 65, store counted_short 11"
}

test "a part that nobody reported keeps the rest inside the window" {
  expect books_after([("store", 1090, count(96)), ("store", 1105, load(20))])
    == "bar 14, store 96, store counted_over 20"
}

test "a count just outside the window only moves the trolley if the next count agrees" {
  expect books_after([
    ("store", 710, load()),
    ("store", 720, count(76)),
    ("store", 1200, count(75)),
  ]) == "bar 14, store 75, store counted_short 24, store counted_over 23"
}

test "a count at the window's very end accounts for a trolley that was reported early" {
  expect books_after([("store", 710, load()), ("bar-2", 900, count(3)), ("bar-2", 1080, count(17))])
    == "bar 17, store 76, bar counted_over 3"
}
