// Makes sense of one device's records: which of them count, when each happened, and what's missing.
import json { Json }
import ./records { Record }

// The numbers from `first` to `last` haven't arrived, though a later one has.
pub data Gap is Json { first: Int, last: Int }

pub data Progress {
  last_number: Int,
  gaps: List<Gap>,
  // Numbers that were used for different records, and haven't been voided.
  conflicts: List<Int>,
  // The time of the last record before the first gap or conflict.
  complete_to: Moment?,
}

pub Progress is Json { writes_null = true }

pub fn Progress.is_unbroken(self) -> Bool { @gaps.is_empty() and @conflicts.is_empty() }

// `records` has one for each number that counts, and their times never go back.
pub data Timeline { records: List<Record>, progress: Progress }

// `uploaded` is one device's records, as `records.in_order` sorts them.
pub fn Timeline.of(uploaded: [Record]) -> Timeline {
  claim if result.progress.gaps.is_empty() { is_numbered_from_one(uploaded) }
  claim if is_by_number(uploaded) { result.progress.is_borne_out_by(uploaded) }
  claim result.records == those_that_count(uploaded)
  claim if is_by_number(uploaded) { has_each_number_once(result.records, uploaded) }

  voided = voided_numbers(uploaded)
  gaps = gaps_in(uploaded)
  numbered = by_number(uploaded)
  var counted = List<Record>(), conflicts = List<Int>()
  var complete_to: Moment? = none
  for done, versions in numbered {
    invariant counted == one_of_each(numbered[..done], uploaded)
    invariant if is_by_number(uploaded) and conflicts.is_empty() {
      every i in 0..done { is_agreed(numbered[i][0].number, uploaded) }
    }

    invariant if counted.last() is some(last) {
      any i in 0..done {
        numbered[i][0].at == last.at and not is_voided(numbered[i][0].number, uploaded)
      }
    }

    invariant if is_by_number(uploaded) and complete_to is some(reached) {
      is_complete_to(reached, uploaded)
    }

    record = versions[0]
    if voided.has(record.number) { continue }
    if versions.any(version => version != record) { conflicts.push(record.number) }

    // Numbers are trusted over clocks, which a flat battery can set back.
    at = if counted.last() is some(previous) { max(previous.at, record.at) } else { record.at }
    counted.push(Record { ..copy record, at })

    follows_gap = gaps.first() is some(gap) and gap.first < record.number
    if not follows_gap and conflicts.is_empty() {
      prove if is_by_number(uploaded) { is_whole_to(record.number, uploaded) }
      complete_to = at
    }
  }

  prove if is_by_number(uploaded) {
    every i in 0..numbered.size {
      numbered.count(versions => versions.first()?.number == numbered[i][0].number) == 1
    }
  }

  prove if is_by_number(uploaded) {
    every sent in uploaded {
      numbered.count(versions => versions.first()?.number == sent.number) == 1
    }
  }

  last_number: Int = if uploaded.last() is some(last) { last.number } else { 0 }
  Timeline { records: counted, progress: Progress { last_number, gaps, conflicts, complete_to } }
}

// The records that were sent under each number.
fn by_number(uploaded: [Record]) -> List<[Record]> {
  claim every versions in result {
    versions.size > 0
      and every one in versions { uploaded.has(one) and one.number == versions[0].number }
  }

  claim every record in uploaded {
    any versions in result { versions.has(record) }
  }

  claim if is_by_number(uploaded) {
    every j in 0..result.size {
      every i in 0..j { result[i][0].number < result[j][0].number }
    }
  }

  uploaded.chunks_by(record => record.number)
}

fn voided_numbers(uploaded: [Record]) -> Set<Int> {
  claim every number: Int { result.has(number) == is_voided(number, uploaded) }

  var numbers = Set<Int>()
  for record in uploaded {
    if record.entry is :void(void) { numbers.add(void.record) }
  }

  numbers
}

fn gaps_in(uploaded: [Record]) -> List<Gap> {
  claim if result.is_empty() { is_numbered_from_one(uploaded) }
  claim if result.first() is some(gap) {
    every n in 1..gap.first { has_arrived(n, uploaded) }
  }

  var gaps = List<Gap>(), next = 1
  for record in uploaded {
    if record.number > next { gaps.push(Gap { first: next, last: record.number - 1 }) }
    next = max(next, record.number + 1)
  }

  gaps
}

// ## Terms for the claims, about what one device has uploaded

pub spec fn is_by_number(uploaded: [Record]) -> Bool {
  every j in 0..uploaded.size {
    every i in 0..j { uploaded[i].number <= uploaded[j].number }
  }
}

spec fn has_arrived(number: Int, uploaded: [Record]) -> Bool {
  any record in uploaded { record.number == number }
}

spec fn is_voided(number: Int, uploaded: [Record]) -> Bool {
  any record in uploaded { record.entry is :void(void) and void.record == number }
}

// The number isn't in conflict.
spec fn is_agreed(number: Int, uploaded: [Record]) -> Bool {
  is_voided(number, uploaded) or every a in uploaded {
    every b in uploaded {
      if a.number == number and b.number == number { a == b }
    }
  }
}

// Every number below one that has arrived has arrived too.
pub spec fn is_numbered_from_one(uploaded: [Record]) -> Bool {
  every record in uploaded {
    every n in 1..record.number { has_arrived(n, uploaded) }
  }
}

spec fn is_whole_to(last: Int, uploaded: [Record]) -> Bool {
  every n in 1..=last { has_arrived(n, uploaded) and is_agreed(n, uploaded) }
}

// There's no gap and no conflict.
pub spec fn is_whole(uploaded: [Record]) -> Bool {
  every record in uploaded { is_whole_to(record.number, uploaded) }
}

// A record that isn't voided is dated `at` or later, and there's no gap or conflict up to it.
pub spec fn is_complete_to(at: Moment, uploaded: [Record]) -> Bool {
  any record in uploaded {
    record.at >= at
      and not is_voided(record.number, uploaded)
      and is_whole_to(record.number, uploaded)
  }
}

pub spec fn Progress.is_borne_out_by(self, uploaded: [Record]) -> Bool {
  (if @gaps.is_empty() and @conflicts.is_empty() { is_whole(uploaded) })
    and if @complete_to is some(at) { is_complete_to(at, uploaded) }
}

pub spec fn those_that_count(uploaded: [Record]) -> [Record] {
  one_of_each(uploaded.chunks_by(record => record.number), uploaded)
}

// The first version of each number that isn't voided, dated no earlier than the one before.
spec fn one_of_each(numbered: [[Record]], uploaded: [Record]) -> [Record] {
  claim every number: Int {
    result.count(one => one.number == number)
      == if is_voided(number, uploaded) {
        0
      } else {
        numbered.count(versions => versions.first()?.number == number)
      }
  }

  claim every one in result {
    any versions in numbered {
      versions.first() is some(sent) and one == Record { ..sent, at: max(sent.at, one.at) }
    }
  }

  versions = numbered.last() else return []
  earlier = one_of_each(numbered[..numbered.size - 1], uploaded)
  record = versions.first() else return earlier
  if is_voided(record.number, uploaded) { return earlier }
  earlier + [Record { ..record, at: max(record.at, earlier.last()?.at else record.at) }]
}

// However often a number is sent, it counts once, unless it's voided. Nothing else counts.
spec fn has_each_number_once(counted: [Record], uploaded: [Record]) -> Bool {
  (every sent in uploaded {
    counted.count(one => one.number == sent.number)
      == if is_voided(sent.number, uploaded) { 0 } else { 1 }
  })
    and every one in counted {
      any sent in uploaded { one == Record { ..sent, at: max(sent.at, one.at) } }
    }
}

pub proof fn is_borne_out_in_any_order(progress: Progress, a: [Record], b: [Record]) {
  require is_permutation(a, b), progress.is_borne_out_by(a)
  claim progress.is_borne_out_by(b)

  prove every n: Int { has_arrived(n, a) == has_arrived(n, b) }
  prove every n: Int {
    if is_agreed(n, a) { is_agreed(n, b) }
  }
}
