// Decides what to call each discrepancy.
import json { Json }
import ./coverage { Links }
import ./decisions { Decision }
import ./festival { Festival, Tracked }
import ./ledger { Discrepancy, Kind }
import ./records { Device, Record }
import ./suggestions { Suggestion }
import ./transfers { Transfer, pairing_window }

pub type Status = waiting | likely_transfer | loss | unexplained
pub Status is Json

pub data Verdict { discrepancy: Discrepancy, status: Status, waiting_for: List<Text> }

pub fn judge(assembled: Festival, suggested: [Suggestion]) -> List<Verdict> {
  claim every verdict in result { is_safe(verdict, assembled.devices, Links.of(assembled)) }

  links = Links.of(assembled)
  explained = Set.of(suggested.flat_map(suggestion => suggestion.explains))
  var verdicts = List<Verdict>()
  for books in assembled.ledgers {
    invariant every verdict in verdicts { is_safe(verdict, assembled.devices, links) }

    if books.discrepancies.is_empty() { continue }

    trolleys = assembled.transfers.filter(transfer => transfer.route.touches(books.shelf))
    for discrepancy in books.discrepancies {
      waiting_for = awaited(discrepancy, assembled.devices, links)
      status = status_of(
        not waiting_for.is_empty(),
        explained.has(discrepancy),
        discrepancy.kind,
        trolleys.any(transfer => may_be_miscounted(transfer, discrepancy)),
      )
      verdicts.push(Verdict { discrepancy, status, waiting_for })
    }
  }

  verdicts
}

table status_of(is_waiting: Bool, is_suggested: Bool, kind: Kind, is_doubtful: Bool) -> Status {
  true  | _     | _              | _     => :waiting
  false | true  | _              | _     => :likely_transfer
  false | false | :counted_short | false => :loss
  false | false | _              | _     => :unexplained
}

// The ids of the devices whose missing records could still explain the discrepancy.
fn awaited(discrepancy: Discrepancy, devices: [Tracked], links: Links) -> List<Text> {
  devices
    .filter(
      one => links.involves(discrepancy.shelf, one.device) and may_hold_more(one, discrepancy)
    )
    .map(one => "{one.device.id}")
}

// A device that has gone quiet shows no gap, but may have any number of records left to upload.
fn may_hold_more(tracked: Tracked, discrepancy: Discrepancy) -> Bool {
  if not tracked.progress.is_unbroken() { return true }
  if tracked.device.is_retired { return false }

  // The other end of a trolley may log it a while after it left.
  margin = if tracked.device.place == discrepancy.shelf.place { 0s } else { pairing_window }
  complete_to = tracked.progress.complete_to else return true
  complete_to < discrepancy.until + margin
}

// A trolley that was moving during a count may be in the books on the wrong side of that count.
fn may_be_miscounted(transfer: Transfer, shortage: Discrepancy) -> Bool {
  var from = transfer.first_reported().at, to = transfer.last_reported().at
  place = shortage.shelf.place
  if place == transfer.route.from and not transfer.is_reported_by(:sender) {
    from -= pairing_window
  }

  if place == transfer.route.to and not transfer.is_reported_by(:receiver) { to += pairing_window }

  was_moving = from < shortage.at < to or (shortage.since is some(since) and from < since < to)
  was_moving and transfer.quantity() <= shortage.quantity
}

// ## The rule about gaps

spec fn is_safe(verdict: Verdict, devices: [Tracked], links: Links) -> Bool {
  every one in devices {
    if verdict.status == :loss and links.involves(verdict.discrepancy.shelf, one.device) {
      one.progress.gaps.is_empty()
    }
  }
}

// A shortage is never called a loss while a device involved has a gap in what it has uploaded.
pub proof fn no_loss_behind_a_gap(
  devices: [Device],
  uploaded: [Record],
  decided: [Decision],
  suggested: [Suggestion],
) {
  claim if Festival.of(devices, uploaded, decided) returns assembled {
    every verdict in judge(assembled, suggested) {
      every device in devices {
        if verdict.status == :loss
            and Links.of(assembled).involves(verdict.discrepancy.shelf, device) {
          festival.has_no_gap(device, uploaded)
        }
      }
    }
  }
}
