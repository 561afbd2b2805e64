// Makes sense of one device's records: which of them count, when each happened, and what's missing.
import json { Json }
import ./records { Record }

// The numbers from `first` to `last` haven't arrived, though a later one has.
pub data Gap is Json { first: Int, last: Int }

pub data Progress {
  last_number: Int,
  gaps: List<Gap>,
  // Numbers that were used for different records, and haven't been voided.
  conflicts: List<Int>,
  // The time of the last record before the first gap or conflict.
  complete_to: Moment?,
}

pub Progress is Json { writes_null = true }

pub fn Progress.is_unbroken(self) -> Bool { @gaps.is_empty() and @conflicts.is_empty() }

// `records` has one for each number that counts, and their times never go back.
pub data Timeline { records: List<Record>, progress: Progress }

// `uploaded` is one device's records, as `records.in_order` sorts them.
pub fn Timeline.of(uploaded: [Record]) -> Timeline {
  claim if result.progress.gaps.is_empty() { is_numbered_from_one(uploaded) }

  voided = voided_numbers(uploaded)
  gaps = gaps_in(uploaded)
  var counted = List<Record>(), conflicts = List<Int>()
  var complete_to: Moment? = none
  for versions in uploaded.chunks_by(record => record.number) {
    record = versions[0]
    if voided.has(record.number) { continue }
    if versions.any(version => version != record) { conflicts.push(record.number) }

    // Numbers are trusted over clocks, which a flat battery can set back.
    at = if counted.last() is some(previous) { max(previous.at, record.at) } else { record.at }
    counted.push(Record { ..copy record, at })

    follows_gap = gaps.first() is some(gap) and gap.first < record.number
    if not follows_gap and conflicts.is_empty() { complete_to = at }
  }

  last_number: Int = if uploaded.last() is some(last) { last.number } else { 0 }
  Timeline { records: counted, progress: Progress { last_number, gaps, conflicts, complete_to } }
}

fn voided_numbers(uploaded: [Record]) -> Set<Int> {
  var numbers = Set<Int>()
  for record in uploaded {
    if record.entry is :void(void) { numbers.add(void.record) }
  }

  numbers
}

fn gaps_in(uploaded: [Record]) -> List<Gap> {
  claim if result.is_empty() { is_numbered_from_one(uploaded) }

  var gaps = List<Gap>(), next = 1
  for record in uploaded {
    invariant if gaps.is_empty() {
      every n in 1..next {
        any earlier in uploaded { earlier.number == n }
      }
    }

    if record.number > next { gaps.push(Gap { first: next, last: record.number - 1 }) }
    next = max(next, record.number + 1)
  }

  gaps
}

// Every number below one that has arrived has arrived too.
pub spec fn is_numbered_from_one(uploaded: [Record]) -> Bool {
  every record in uploaded {
    every n in 1..record.number {
      any earlier in uploaded { earlier.number == n }
    }
  }
}
