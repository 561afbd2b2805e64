import random
import ./codes { Code }
import ./records { Device, Entry, Record }
import ./samples { Sketch, count, crew, delivery, log, sale, sketched, trolley }

fn verdicts_on(uploaded: [Record], devices: [Device]) -> List<Verdict> {
  assembled = Festival.of(devices, uploaded)
  judge(assembled, suggestions.suggest(assembled))
}

fn called(uploaded: [Record], retired: [Str] = []) -> Text {
  devices = crew().map(device => Device { ..copy device, is_retired: retired.has(device.id) })
  verdicts_on(uploaded, devices)
    .map(one => copy "{one.status.name} {one.waiting_for.join(" ")}".trim())
    .join(", ")
}

fn short_bar() -> List<Record> { log("bar", [(0, count(50)), (60, count(26))]) }

fn check_in(device: Code, minutes: Int, number: Int = 1) -> List<Record> {
  log(device, [(minutes, :check_in)], first: number)
}

test "a shortage is a loss once everyone involved has been heard from" {
  expect called(short_bar()) == "waiting runner"
  expect called(short_bar() + check_in("runner", 89)) == "waiting runner"
  expect called(short_bar() + check_in("runner", 90)) == "loss"
  expect called(short_bar(), retired: ["runner"]) == "loss"
}

test "a gap or a conflict holds a loss back, even if it's later or its device is retired" {
  heard = short_bar() + check_in("runner", 90)
  expect called(heard + check_in("bar", 500, 4)) == "waiting bar"
  expect called(heard + check_in("runner", 500, each(1, 3)), retired: ["runner"]) == "unexplained"
}

test "a retired handheld's gap holds back every loss, but no likely transfer" {
  heard = short_bar() + check_in("runner", 90) + check_in("tent", 90, 3)
  expect called(heard, retired: ["tent"]) == "unexplained"
  expect called(heard + log("tent", [(0, delivery(5))]), retired: ["tent"]) == "unexplained"
  expect called(heard + log("tent", [(30, sale(24))]), retired: ["tent"])
    == "likely_transfer, likely_transfer"
}

test "any place's gap or conflict is waited for" {
  heard = short_bar() + check_in("runner", 90) + check_in("tent", 90)
  expect called(heard) == "loss"
  expect called(heard + check_in("tent", 99, each(1, 3))) == "waiting tent"
}

test "a shortage only waits for a quiet place that handles the product or has traded with its own" {
  heard = short_bar() + check_in("runner", 90)
  gin = records.Load { from: "tent", to: "bar", product: "gin", quantity: 1 }
  expect called(heard + check_in("tent", 0)) == "loss"
  expect called(heard + log("tent", [(0, delivery(5))])) == "waiting tent"
  expect called(heard + log("tent", [(0, :transfer(gin))])).starts_with("waiting tent,")
}

test "two places have traded once a trolley between them is confirmed, but not if it's dismissed" {
  gin = records.Goods { product: "gin", quantity: 5 }
  (at_bar, at_tent) =
    each((Entry.sale(gin), Entry.delivery(gin)), (Entry.delivery(gin), Entry.sale(gin)))
  uploaded = short_bar()
    + log("bar", [(70, at_bar)], first: 3)
    + check_in("runner", 200)
    + log("tent", [(if at_tent is :sale(_) { 80 } else { 0 }, at_tent)])
  before = Festival.of(crew(), uploaded)

  is_confirmed = each(true, false)
  decision =
    suggestions.suggest(before)[0].decide("id", if is_confirmed { 5 } else { none }, before)
  lager = judge(Festival.of(crew(), uploaded, [decision]), [])
    .filter(one => one.discrepancy.shelf.product == "lager")
  expect lager.map(one => one.status) == [if is_confirmed { Status.waiting } else { :loss }]
}

test "stock that turned up elsewhere isn't a loss, and nor is overselling" {
  expect called(short_bar() + log("tent", [(30, sale(24))]), ["tent", "runner"])
    == "likely_transfer, likely_transfer"
  expect called(log("tent", [(30, sale(24))]), ["runner"]) == "unexplained"
}

test "a trolley that may not have arrived by the count isn't a loss" {
  (sent, status) = each((55, "unexplained"), (10, "loss"))
  uploaded = log("store", [(0, delivery(24)), (sent, trolley("store", "bar", 24))])
    + log("bar", [(0, count(5)), (60, count(5))])
  expect called(uploaded, ["store", "runner"]) == status
}

test "a trolley that left at the very time of a count, or just half an hour before, isn't a loss" {
  (sent, status) = each((60, "unexplained"), (30, "unexplained"), (29, "loss"))
  uploaded = log("store", [(0, delivery(24)), (sent, trolley("store", "tent", 24))])
    + log("tent", [(0, count(5)), (60, count(5))])
  expect called(uploaded, ["store", "runner"]) == status
}

test "a handheld that logs a trolley and then counts in the same minute can still show a loss" {
  uploaded = log("store", [(0, count(100)), (60, trolley("store", "bar", 24)), (60, count(46))])
  expect called(uploaded, ["bar", "runner"]) == "loss"
}

test "a logged trolley is never called a loss, whenever its ends count" {
  (from, to): (Code, Code) = each(("store", "tent"), ("tent", "store"))
  (walk, reporters) = (each(0, 1, 30), each(1..8))

  // It leaves, passes the runner and arrives. Both ends count after `stage` of those.
  times = [60, 100, 100 + each(0, walk), 100 + walk, 170]
  witnesses: List<Code> = [from, "runner", to]
  stage = each(0..4)
  counted = times[stage + each(0, 1)]

  var logged: List<(Code, Int, Entry)> = [(from, 0, count(100)), (to, 0, count(0))]
  for done in 0..4 {
    if done == stage {
      logged.push((from, counted, count(if stage > 0 { 76 } else { 100 })))
      logged.push((to, counted, count(if stage == 3 { 24 } else { 0 })))
    }

    if (reporters & (1 << done)) != 0 {
      logged.push((witnesses[done], times[done + 1], trolley(from, to, 24)))
    }
  }

  var uploaded = List<Record>()
  for (device, minutes, entry) in logged + [(from, 300, count(76)), (to, 300, count(24))] {
    uploaded += log(device, [(minutes, entry)], uploaded.count(one => one.device == device) + 1)
  }

  statuses = called(uploaded, ["store", "tent", "runner"])
  expect not statuses.contains("loss") and not statuses.contains("waiting")
}

test "if any one record is missing, everything waits for it" (sketches: List<Sketch>, choice: u8) {
  var uploaded = sketched(sketches)
  if uploaded.is_empty() { return }

  for device in crew() {
    uploaded += check_in(device.id, 1_000_000, uploaded.count(one => one.device == device.id) + 1)
  }

  expect verdicts_on(uploaded, crew()).all(verdict => verdict.status != :waiting)
  missing = uploaded.remove(Int(choice) % sketches.size)
  for verdict in verdicts_on(uploaded, crew()) {
    expect verdict.status == :waiting and verdict.waiting_for == ["{missing.device}"]
  }
}

test "retiring a handheld ends the wait for it alone, and moves no stock" (
  sketches: List<Sketch>,
  seed: u32,
) {
  var rng = random.new(seed), devices = crew(), turns = [0, 1, 2, 3]
  uploaded = sketched(sketches).filter(_ => rng.below(8) > 0)
  rng.shuffle(edit turns)
  for index in turns {
    (before, earlier) = (Festival.of(devices, uploaded), verdicts_on(uploaded, devices))
    devices[index].is_retired = true
    after = Festival.of(devices, uploaded)
    expect after.ledgers == before.ledgers and after.transfers == before.transfers
    expect suggestions.suggest(after) == suggestions.suggest(before)

    for nth, verdict in verdicts_on(uploaded, devices) {
      expect verdict.waiting_for == earlier[nth].waiting_for.filter(id => id != devices[index].id)
      expect (verdict.status == :waiting) == (verdict.waiting_for.size > 0)
      expect earlier[nth].status == :waiting or verdict == earlier[nth]
    }
  }
}
