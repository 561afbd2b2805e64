// Records can't be removed, so no handheld's may make a list too slow to answer.
import tasks
import /src/doubles
import /src/records { Count, Entry, Goods, Load, Record }
import /src/rulings { Name }
import /src/samples { Small, crew, delivery, log, minute, void }
import /src/verdicts

type Act = deliver | sell | count | send | receive | log_docket | void_last | void_first
type Habit = List<(Act, Small)> where 1 <= it.size <= 4

// What stays the same each time that the bar repeats its habit.
type Rut = product | product_and_time | time

fn repeated(habit: Habit, rut: Rut, size: Int) -> List<Record> {
  List.filled_by(size, index => {
    (act, quantity) = habit[index % habit.size]
    name = if rut == :time { "drink-{index / habit.size}" } else { "lager" }
    product = Code.of(name) else panic("not a code")
    entry: Entry = match act {
      :deliver => :delivery(Goods { product, quantity })
      :sell => :sale(Goods { product, quantity })
      :count => :count(Count { product, quantity })
      :send => :transfer(Load { from: "bar", to: "store", product, quantity })
      :receive => :transfer(Load { from: "store", to: "bar", product, quantity })
      :log_docket => :transfer(Load { from: "store", to: "bar", product, quantity, trip: "d7" })
      :void_last => if index == 0 { :check_in } else { void(index) }
      :void_first => if index == 0 { :check_in } else { void(1) }
    }

    at = minute(if rut == :product { 1 + index } else { 1 })
    Record { device: "bar", number: 1 + index, at, entry }
  })
}

// In a test, CPU time is a count of calls and loop passes, so it's the same on every machine.
test "whatever a handheld keeps repeating, the work stays in proportion" (
  habit: Habit,
  rut: Rut,
  is_stocked: Bool,
) {
  set_time_limit(5m)
  uploaded = log("store", [(0, delivery(if is_stocked { 1_000_000 } else { 1 }))])
    + repeated(habit, rut, 6_000)
  _ = tasks.isolated(limits: tasks.Limits { cpu: :total(100ms) }, () => {
    assembled = Festival.of(crew(), uploaded)
    verdicts.judge(assembled, suggestions_by_id(assembled).values()).size
  })
}

// The manager rules on the bar's first report, confirms a trolley, and rules on the store's report.
fn expect_little_work_when_ruled(habit: Habit, rut: Rut, size: Int, limit: Duration) {
  load = samples.trolley("store", "bar", 1)
  uploaded = log("store", [(0, delivery(1_000_000)), (1, load)])
    + log("bar", [(1, load)])
    + repeated(habit, rut, size)[1..]

  route = Route { from: "store", to: "bar", product: "lager" }
  times = rulings.Times { left: minute(999), arrived: minute(999) }
  first = Ruling { id: "a", route, reports: [Name { device: "bar", number: 1 }] }
  second = Ruling { id: "b", route, reports: [Name { device: "store", number: 2 }], times }
  window = Window { after: none, by: minute(2), until: minute(2) }
  _ = tasks.isolated(limits: tasks.Limits { cpu: :total(limit) }, () => {
    seen = Festival.of(crew(), uploaded, [], [first]).transfers
    decided = [Decision("d", route, window, 1, seen)]
    doubles.find(Festival.of(crew(), uploaded, decided, [first, second]).transfers).size
  })
}

test "whatever a handheld keeps repeating, the work for rulings and doubles stays in proportion" (
  habit: Habit,
  rut: Rut,
) {
  set_time_limit(5m)
  expect_little_work_when_ruled(habit, rut, 6_000, 100ms)
}

test "the work stays in proportion if a ruled report is corrected thousands of times over" {
  set_time_limit(5m)
  expect_little_work_when_ruled([(:void_first, 1), (:receive, 1)], :product_and_time, 30_000, 200ms)
}

test "the work stays in proportion if thousands of seen trolleys are corrections of a ruled one" {
  set_time_limit(5m)
  load = samples.trolley("store", "bar", 1_000_000, "a")
  uploaded = log("store", [
    (1, load),
    (2, void(1)),
    (1, samples.trolley("store", "bar", 1_000_000, "b")),
  ])
    + log("runner", [(1, load)])
    + log("bar", [(1, samples.trolley("store", "bar", 1, "d7"))])
    + repeated([(:log_docket, 1), (:void_first, 1)], :product_and_time, 12_000)[1..]
  known =
    uploaded.filter(one => one.number == 1 or (one.device == "bar" and one.entry is :transfer(_)))

  route = Route { from: "store", to: "bar", product: "lager" }
  ruled = [Ruling { id: "a", route, reports: [Name { device: "bar", number: 1 }] }]
  window = Window { after: none, by: minute(2), until: minute(2) }
  decided = [Decision("d", route, window, 1, Festival.of(crew(), known, [], ruled).transfers)]
  moves = tasks.isolated(limits: tasks.Limits { cpu: :total(200ms) }, () => {
    Festival.of(crew(), uploaded, decided, ruled).standings[0].moves
  })

  expect moves == 0
}
