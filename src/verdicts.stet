// Decides what to call each discrepancy.
import json { Json }
import ./coverage { Links }
import ./decisions { Decision }
import ./festival { Festival, Tracked }
import ./ledger { Discrepancy, Kind, Ledger, Shelf }
import ./records { Device, Record }
import ./rulings { Ruling }
import ./suggestions { Suggestion }
import ./timeline
import ./transfers { Transfer, pairing_window }

pub type Status = waiting | likely_transfer | loss | unexplained
pub Status is Json

pub data Verdict { discrepancy: Discrepancy, status: Status, waiting_for: List<Text> }

pub fn judge(assembled: Festival, suggested: [Suggestion]) -> List<Verdict> {
  claim result.map(one => one.discrepancy) == assembled.ledgers.flat_map(one => one.discrepancies)
  claim every verdict in result { is_no_hasty_loss(verdict, assembled) }
  claim every verdict in result { names_those_awaited(verdict, assembled) }

  links = Links.of(assembled)
  explained = Set.of(suggested.flat_map(suggestion => suggestion.explains))
  journeys = journeys_by_shelf(assembled.transfers)

  // A retired device isn't waited for, but the records that it never sent may explain any shortage.
  lacks_records = assembled.devices.any(one => not one.progress.is_unbroken())
  var verdicts = List<Verdict>()
  for books in assembled.ledgers {
    if books.discrepancies.is_empty() { continue }

    moving = smallest_moving(journeys.get(books.shelf) else [], books)
    spec earlier = verdicts.map(one => one.discrepancy)
    for index, discrepancy in books.discrepancies {
      invariant verdicts.map(one => one.discrepancy) == earlier + books.discrepancies[..index]

      waiting_for = awaited(discrepancy, assembled.devices, links)
      status = status_of(
        not waiting_for.is_empty(),
        explained.has(discrepancy),
        discrepancy.kind,
        lacks_records or may_be_miscounted(discrepancy, moving),
      )
      verdicts.push(Verdict { discrepancy, status, waiting_for })
    }
  }

  verdicts
}

table status_of(is_waiting: Bool, is_suggested: Bool, kind: Kind, is_doubtful: Bool) -> Status {
  true  | _     | _              | _     => :waiting
  false | true  | _              | _     => :likely_transfer
  false | false | :counted_short | false => :loss
  false | false | _              | _     => :unexplained
}

// The ids of the devices in service whose missing records could still explain the discrepancy.
fn awaited(discrepancy: Discrepancy, devices: [Tracked], links: Links) -> List<Text> {
  devices.filter(one => may_upload_more(one, discrepancy, links)).map(one => "{one.device.id}")
}

// A gap may hold anything. A device that has gone quiet shows none, but may have any number of
// records left to upload.
fn may_upload_more(tracked: Tracked, discrepancy: Discrepancy, links: Links) -> Bool {
  if tracked.device.is_retired { return false }
  if not tracked.progress.is_unbroken() { return true }
  if not links.involves(discrepancy.shelf, tracked.device) { return false }

  // The other end of a trolley may log it a while after it left.
  margin = if tracked.device.place == discrepancy.shelf.place { 0s } else { pairing_window }
  complete_to = tracked.progress.complete_to else return true
  complete_to < discrepancy.until + margin
}

// ## Trolleys that were moving during a count

// When a trolley may have been moving, as far as one of its ends can tell.
data Journey { from: Moment, to: Moment, quantity: Int }

fn journeys_by_shelf(reported: [Transfer]) -> Map<Shelf, List<Journey>> {
  var journeys = Map<Shelf, List<Journey>>()
  for transfer in reported {
    (first, last) = (transfer.first_reported().at, transfer.last_reported().at)
    left = if transfer.is_timed_by(:sender) { first } else { first - pairing_window }
    arrived = if transfer.is_timed_by(:receiver) { last } else { last + pairing_window }
    ends = [(transfer.route.source(), left, last), (transfer.route.destination(), first, arrived)]
    for (shelf, from, to) in ends {
      // This end's own report is in order with its counts, and nothing shows that it took any time.
      if from == to { continue }

      journeys.get_or_insert(shelf, []).push(Journey { from, to, quantity: transfer.quantity() })
    }
  }

  journeys
}

// The least that any moving trolley held, at each time that the shelf's discrepancies name.
fn smallest_moving(journeys: [Journey], books: Ledger) -> Map<Moment, Int> {
  times = books.discrepancies.map(one => one.at) + books.discrepancies.filter_map(one => one.since)
  by_start = journeys.sorted_by(one => one.from)
  var smallest = Map<Moment, Int>(), moving = Heap<Journey>(), started = 0
  for at in times.sorted() {
    while by_start.get(started) is some(next) and next.from <= at {
      moving.push(next, holds_less)
      started += 1
    }

    while moving.peek() is some(least) and least.to < at { _ = moving.pop(holds_less) }
    if moving.peek() is some(least) { smallest[at] = least.quantity }
  }

  smallest
}

fn holds_less(a: Journey, b: Journey) -> Bool { a.quantity < b.quantity }

// A trolley that was moving during a count may be in the books on the wrong side of that count.
fn may_be_miscounted(shortage: Discrepancy, moving: Map<Moment, Int>) -> Bool {
  [shortage.at, shortage.since else shortage.at].any(
    counted => moving.get(counted) is some(quantity) and quantity <= shortage.quantity
  )
}

// ## The rules about gaps and waiting

// Only a shortage is a loss, and only once each device that could explain it has been heard from,
// even a retired one.
spec fn is_no_hasty_loss(verdict: Verdict, assembled: Festival) -> Bool {
  found = verdict.discrepancy
  if verdict.status == :loss {
    found.kind == :counted_short and every one in assembled.devices {
      if could_explain(one, found, assembled) { is_heard_from(one, found) }
    }
  }
}

// It waits just as long as some device is awaited, and names each that is.
spec fn names_those_awaited(verdict: Verdict, assembled: Festival) -> Bool {
  (verdict.status == :waiting) == (verdict.waiting_for.size > 0) and every id: Text {
    verdict.waiting_for.has(id) == any one in assembled.devices {
      one.device.id == id and is_awaited(one, verdict.discrepancy, assembled)
    }
  }
}

spec fn is_awaited(tracked: Tracked, found: Discrepancy, assembled: Festival) -> Bool {
  not tracked.device.is_retired
    and could_explain(tracked, found, assembled)
    and not is_heard_from(tracked, found)
}

// It's involved with the shelf, or it has a gap or a conflict, which may hide anything.
spec fn could_explain(tracked: Tracked, found: Discrepancy, assembled: Festival) -> Bool {
  tracked.progress.gaps.size > 0
    or tracked.progress.conflicts.size > 0
    or coverage.is_involved(tracked.device, found.shelf, assembled)
}

spec fn is_heard_from(tracked: Tracked, found: Discrepancy) -> Bool {
  progress = tracked.progress
  progress.gaps.is_empty()
    and progress.conflicts.is_empty()
    and (tracked.device.is_retired
      or (progress.complete_to is some(at)
        and at >= found.until + time_to_log(tracked.device, found)))
}

spec fn time_to_log(device: Device, found: Discrepancy) -> Duration {
  if device.place == found.shelf.place { 0s } else { 30m }
}

// A shortage is never called a loss while any device has a gap or a conflict in what it has
// uploaded, or while one that's involved is in service and hasn't uploaded up to the shortage.
pub proof fn no_loss_behind_a_gap(
  devices: [Device],
  uploaded: [Record],
  decided: [Decision],
  ruled: [Ruling],
  suggested: [Suggestion],
) {
  claim if Festival.of(devices, uploaded, decided, ruled) returns assembled {
    every verdict in judge(assembled, suggested) {
      every device in devices {
        (shortage, sent) = (verdict.discrepancy, festival.sent_by(device, uploaded))
        if verdict.status == :loss {
          festival.has_no_gap(device, uploaded)
            and timeline.is_whole(sent)
            and (device.is_retired
              or not coverage.is_involved(device, shortage.shelf, assembled)
              or timeline.is_complete_to(shortage.at + time_to_log(device, shortage), sent))
        }
      }
    }
  }

  if Festival.of(devices, uploaded, decided, ruled) returns assembled {
    prove every books in assembled.ledgers {
      every one in books.discrepancies { one.kind == :oversold or one.until == one.at }
    }

    prove every one in assembled.ledgers.flat_map(books => books.discrepancies) {
      one.kind == :oversold or one.until == one.at
    }
  }
}
