// Makes sense of one device's records: which of them count, when each happened, and what's missing.
import json { Json }
import ./corrections { Slotted, is_voided }
import ./records { Record }

// The numbers from `first` to `last` haven't arrived, though a later one has.
pub data Gap is Json { first: Int, last: Int }

pub data Progress {
  last_number: Int,
  gaps: List<Gap>,
  // Numbers that were used for different records, and haven't been voided.
  conflicts: List<Int>,
  // The time of the last record before the first gap or conflict.
  complete_to: Moment?,
}

pub Progress is Json { writes_null = true }

pub fn Progress.is_unbroken(self) -> Bool { @gaps.is_empty() and @conflicts.is_empty() }

// `records` has one for each number that counts, in the device's order. Their times never go back.
pub data Timeline { records: List<Slotted>, progress: Progress }

// `uploaded` is one device's records, as `records.in_order` sorts them.
pub fn Timeline.of(uploaded: [Record]) -> Timeline {
  claim if result.progress.gaps.is_empty() { is_numbered_from_one(uploaded) }
  claim if is_by_number(uploaded) { result.progress.is_borne_out_by(uploaded) }
  claim if is_by_number(uploaded) { result.records == those_that_count(uploaded) }
  claim if is_by_number(uploaded) { has_each_number_once(result.records, uploaded) }

  voided = corrections.voided_numbers(uploaded)
  gaps = gaps_in(uploaded)
  numbered = by_number(uploaded)
  var conflicts = List<Int>()
  var complete_to: Moment? = none
  for done, versions in numbered {
    invariant if is_by_number(uploaded) and conflicts.is_empty() {
      every i in 0..done { is_agreed(numbered[i][0].number, uploaded) }
    }

    invariant if is_by_number(uploaded) and complete_to is some(reached) {
      is_complete_to(reached, uploaded)
    }

    record = versions[0]
    if voided.has(record.number) { continue }
    if versions.any(version => version != record) { conflicts.push(record.number) }

    follows_gap = gaps.first() is some(gap) and gap.first < record.number
    if not follows_gap and conflicts.is_empty() {
      prove if is_by_number(uploaded) { is_whole_to(record.number, uploaded) }
      complete_to = max(record.at, complete_to else record.at)
    }
  }

  prove if is_by_number(uploaded) {
    every i in 0..numbered.size {
      numbered.count(versions => versions.first()?.number == numbered[i][0].number) == 1
    }
  }

  prove if is_by_number(uploaded) {
    every sent in uploaded {
      numbered.count(versions => versions.first()?.number == sent.number) == 1
    }
  }

  counted =
    without_voided(corrections.in_device_order(numbered, uploaded), voided, proof_only(uploaded))
  last_number: Int = if uploaded.last() is some(last) { last.number } else { 0 }
  Timeline { records: counted, progress: Progress { last_number, gaps, conflicts, complete_to } }
}

fn without_voided(
  ordered: [Slotted],
  voided: Set<Int>,
  uploaded: ProofOnly<List<Record>>,
) -> List<Slotted> {
  proved require every number: Int { voided.has(number) == is_voided(number, uploaded) }
  claim result == not_voided(ordered, uploaded)

  var counted = List<Slotted>(), first_try = 0
  for done, one in ordered {
    invariant counted == not_voided(ordered[..done], uploaded)
    invariant first_try == start_of_mistakes(ordered[..done], uploaded)

    record = one.record
    if done > 0 and ordered[done - 1].slot != one.slot { first_try = done }
    if voided.has(record.number) { continue }

    // The order is trusted over the clock, which a flat battery can set back.
    at = if counted.last() is some(last) { max(last.record.at, record.at) } else { record.at }
    replaces = ordered[first_try..done].map(mistake => Int(mistake.record.number))
    counted.push(Slotted { record: Record { ..copy record, at }, slot: one.slot, replaces })
    first_try = done + 1
  }

  counted
}

// The records that were sent under each number.
fn by_number(uploaded: [Record]) -> List<[Record]> {
  claim every versions in result {
    versions.size > 0
      and every one in versions { uploaded.has(one) and one.number == versions[0].number }
  }

  claim every record in uploaded {
    any versions in result { versions.has(record) }
  }

  claim if is_by_number(uploaded) {
    every j in 0..result.size {
      every i in 0..j { result[i][0].number < result[j][0].number }
    }
  }

  uploaded.chunks_by(record => record.number)
}

fn gaps_in(uploaded: [Record]) -> List<Gap> {
  claim if result.is_empty() { is_numbered_from_one(uploaded) }
  claim if result.first() is some(gap) {
    every n in 1..gap.first { has_arrived(n, uploaded) }
  }

  var gaps = List<Gap>(), next = 1
  for record in uploaded {
    if record.number > next { gaps.push(Gap { first: next, last: record.number - 1 }) }
    next = max(next, record.number + 1)
  }

  gaps
}

// ## Terms for the claims, about what one device has uploaded

pub spec fn is_by_number(uploaded: [Record]) -> Bool {
  every j in 0..uploaded.size {
    every i in 0..j { uploaded[i].number <= uploaded[j].number }
  }
}

spec fn has_arrived(number: Int, uploaded: [Record]) -> Bool {
  any record in uploaded { record.number == number }
}

// The number isn't in conflict.
spec fn is_agreed(number: Int, uploaded: [Record]) -> Bool {
  is_voided(number, uploaded) or every a in uploaded {
    every b in uploaded {
      if a.number == number and b.number == number { a == b }
    }
  }
}

// Every number below one that has arrived has arrived too.
pub spec fn is_numbered_from_one(uploaded: [Record]) -> Bool {
  every record in uploaded {
    every n in 1..record.number { has_arrived(n, uploaded) }
  }
}

spec fn is_whole_to(last: Int, uploaded: [Record]) -> Bool {
  every n in 1..=last { has_arrived(n, uploaded) and is_agreed(n, uploaded) }
}

// There's no gap and no conflict.
pub spec fn is_whole(uploaded: [Record]) -> Bool {
  every record in uploaded { is_whole_to(record.number, uploaded) }
}

// A record that isn't voided is dated `at` or later, and there's no gap or conflict up to it.
pub spec fn is_complete_to(at: Moment, uploaded: [Record]) -> Bool {
  any record in uploaded {
    record.at >= at
      and not is_voided(record.number, uploaded)
      and is_whole_to(record.number, uploaded)
  }
}

pub spec fn Progress.is_borne_out_by(self, uploaded: [Record]) -> Bool {
  (if @gaps.is_empty() and @conflicts.is_empty() { is_whole(uploaded) })
    and if @complete_to is some(at) { is_complete_to(at, uploaded) }
}

pub spec fn those_that_count(uploaded: [Record]) -> [Slotted] {
  opaque
  ordered = corrections.by_slot(uploaded.chunks_by(record => record.number), uploaded)
  if ordered.size > Size.max_items() { return [] }  // Only a proof's list can be that long.
  not_voided(ordered, uploaded)
}

// Where the voided records at the end begin, as far as they have one slot.
spec fn start_of_mistakes(ordered: [Slotted], uploaded: [Record]) -> Int {
  claim 0 <= result <= ordered.size

  last = ordered.last() else return 0
  earlier = ordered[..ordered.size - 1]
  if not is_voided(last.record.number, uploaded) { return ordered.size }
  if earlier.last()?.slot == last.slot {
    start_of_mistakes(earlier, uploaded)
  } else {
    earlier.size
  }
}

// Each is dated no earlier than the one before, and replaces those just ahead of it in its slot.
spec fn not_voided(ordered: [Slotted], uploaded: [Record]) -> [Slotted] {
  claim every number: Int {
    result.count(one => one.record.number == number)
      == if is_voided(number, uploaded) {
        0
      } else {
        ordered.count(one => one.record.number == number)
      }
  }

  claim every one in result {
    any sent in ordered { is_redated(one.record, sent.record) }
  }

  last = ordered.last() else return []
  ahead = ordered[..ordered.size - 1]
  (earlier, record) = (not_voided(ahead, uploaded), last.record)
  if is_voided(record.number, uploaded) { return earlier }
  first_try = if ahead.last()?.slot == last.slot {
    start_of_mistakes(ahead, uploaded)
  } else {
    ahead.size
  }

  earlier + [
    Slotted {
      record: Record { ..record, at: max(record.at, earlier.last()?.record.at else record.at) },
      slot: last.slot,
      replaces: ahead[first_try..].map(mistake => Int(mistake.record.number)),
    },
  ]
}

spec fn is_redated(record: Record, sent: Record) -> Bool {
  record == Record { ..sent, at: max(sent.at, record.at) }
}

// However often a number is sent, it counts once, unless it's voided. Nothing else counts.
spec fn has_each_number_once(counted: [Slotted], uploaded: [Record]) -> Bool {
  (every sent in uploaded {
    counted.count(one => one.record.number == sent.number)
      == if is_voided(sent.number, uploaded) { 0 } else { 1 }
  })
    and every one in counted {
      any sent in uploaded { is_redated(one.record, sent) }
    }
}

pub proof fn is_borne_out_in_any_order(progress: Progress, a: [Record], b: [Record]) {
  require is_permutation(a, b), progress.is_borne_out_by(a)
  claim progress.is_borne_out_by(b)

  prove every n: Int { has_arrived(n, a) == has_arrived(n, b) }
  prove every n: Int {
    if is_agreed(n, a) { is_agreed(n, b) }
  }
}
