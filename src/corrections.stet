// Puts each correction where the record that it corrects was, in one device's order.
import ./records { Kind, Record, Stamp }

// `slot` is the record's own number, or the slot of the one that it corrects. `replaces` has the
// numbers under which it was entered before.
pub data Slotted { record: Record, slot: Int, replaces: List<Int> = [] }

pub fn Slotted.stamp(self) -> Stamp {
  Stamp { at: @record.at, device: @record.device, slot: @slot, number: @record.number }
}

pub fn voided_numbers(uploaded: [Record]) -> Set<Int> {
  claim every number: Int { result.has(number) == is_voided(number, uploaded) }

  var numbers = Set<Int>()
  for record in uploaded {
    if record.entry is :void(void) { numbers.add(void.record) }
  }

  numbers
}

// A voided record, as far as its correction has to match it.
data Mistake { number: Int, kind: Kind, at: Moment }

fn mistakes_in(uploaded: [Record]) -> Set<Mistake> {
  claim lists_the_mistakes(result, uploaded)

  voided = voided_numbers(uploaded)
  Set.of(uploaded
    .filter(record => voided.has(record.number))
    .map(record => Mistake { number: record.number, kind: record.entry.kind(), at: record.at }))
}

// The first version of each number, voided or not. `numbered` is `uploaded`, split up by number.
pub fn in_device_order(numbered: [[Record]], uploaded: [Record]) -> List<Slotted> {
  proved require every versions in numbered {
    versions.size > 0 and every one in versions { uploaded.has(one) }
  }

  claim if have_rising_numbers(numbered) { result == by_slot(numbered, uploaded) }

  mistakes = mistakes_in(uploaded)
  var slotted = List<Slotted>(), slots = Map<Int, Int>()
  for done, versions in numbered {
    invariant slotted == with_slots(numbered[..done], uploaded)
    invariant slotted.size == done and every i, one in slotted { one.record == numbered[i][0] }
    invariant every number: Int {
      (slots.get(number) else number) == slot_of(number, numbered[..done], uploaded)
    }

    record = versions[0]
    if done > 0
        and corrected_by(record, numbered[done - 1], mistakes, proof_only(uploaded))
          is some(number) {
      slots[record.number] = slots.get(number) else number
    }

    slotted.push(Slotted { record, slot: slots.get(record.number) else record.number })
  }

  spec unsorted = slotted
  slotted.sort_by(one => (one.slot, one.record.number))
  prove if have_rising_numbers(numbered) { slotted == by_slot(numbered, uploaded) } by {
    prove every a in unsorted {
      every b in unsorted { a.record.number != b.record.number or identical(a, b) }
    }

    permutation_sorted(slotted, in_slot_order(unsorted), (a, b) => is_ahead(a, b))
  }

  slotted
}

// The numbers that directly correct each one, even if they've been voided in turn. `uploaded` is in
// order of number.
pub fn by_original(uploaded: [Record]) -> Map<Int, List<Int>> {
  mistakes = mistakes_in(uploaded)
  numbered = uploaded.chunks_by(record => record.number)
  var found = Map<Int, List<Int>>()
  for index in 1..numbered.size {
    record = numbered[index][0]
    if corrected_by(record, numbered[index - 1], mistakes, proof_only(uploaded)) is some(number) {
      found.get_or_insert(number, []).push(record.number)
    }
  }

  found
}

// The number that `record` corrects. `previous` has each version of the last number below its own.
fn corrected_by(
  record: Record,
  previous: [Record],
  mistakes: Set<Mistake>,
  uploaded: ProofOnly<List<Record>>,
) -> Int? {
  proved require lists_the_mistakes(mistakes, uploaded)
  proved require every one in previous { uploaded.has(one) }
  claim result == original_of(record, previous, uploaded)

  for one in previous {
    if one.number == record.number - 1 and one.entry is :void(void) and mistakes.has(Mistake {
      number: void.record,
      kind: record.entry.kind(),
      at: record.at,
    }) {
      return void.record
    }
  }

  none
}

// ## Terms for the claims

pub spec fn is_voided(number: Int, uploaded: [Record]) -> Bool {
  any record in uploaded { record.entry is :void(void) and void.record == number }
}

spec fn was_sent(number: Int, kind: Kind, at: Moment, uploaded: [Record]) -> Bool {
  any one in uploaded {
    one.number == number and one.entry.kind() == kind and one.at == at
  }
}

spec fn lists_the_mistakes(mistakes: Set<Mistake>, uploaded: [Record]) -> Bool {
  every one: Mistake {
    mistakes.has(one)
      == (is_voided(one.number, uploaded) and was_sent(one.number, one.kind, one.at, uploaded))
  }
}

// It's numbered just after a void, and has the type and the date of the record voided.
spec fn original_of(record: Record, previous: [Record], uploaded: [Record]) -> Int? {
  found = try previous.first_where(
    one => one.number == record.number - 1
      and one.entry is :void(void)
      and was_sent(void.record, record.entry.kind(), record.at, uploaded)
  )
  :void(voiding) = found.entry else return none
  voiding.record
}

spec fn slot_of(number: Int, numbered: [[Record]], uploaded: [Record]) -> Int {
  claim result == number or 1 <= result <= 1_000_000_000

  versions = numbered.last() else return number
  earlier = numbered[..numbered.size - 1]
  if versions.first() is some(record)
      and record.number == number
      and earlier.last() is some(previous)
      and original_of(record, previous, uploaded) is some(original) {
    return slot_of(original, earlier, uploaded)
  }

  slot_of(number, earlier, uploaded)
}

spec fn with_slots(numbered: [[Record]], uploaded: [Record]) -> [Slotted] {
  claim are_first_versions(result, numbered)

  versions = numbered.last() else return []
  earlier = with_slots(numbered[..numbered.size - 1], uploaded)
  record = versions.first() else return earlier
  earlier + [Slotted { record, slot: slot_of(record.number, numbered, uploaded) }]
}

pub spec fn by_slot(numbered: [[Record]], uploaded: [Record]) -> [Slotted] {
  claim are_first_versions(result, numbered)

  in_slot_order(with_slots(numbered, uploaded))
}

spec fn is_ahead(a: Slotted, b: Slotted) -> Bool {
  a.slot < b.slot or (a.slot == b.slot and a.record.number < b.record.number)
}

spec fn in_slot_order(slotted: [Slotted]) -> [Slotted] {
  claim is_permutation(result, slotted) and result.sorted((a, b) => is_ahead(a, b))

  last = slotted.last() else return []
  earlier = in_slot_order(slotted[..slotted.size - 1])
  at = earlier.find_where(one => is_ahead(last, one)) else earlier.size
  earlier[..at] + [last] + earlier[at..]
}

pub spec fn have_rising_numbers(numbered: [[Record]]) -> Bool {
  every j in 0..numbered.size {
    every i in 0..j {
      numbered[i].size > 0
        and numbered[j].size > 0
        and numbered[i][0].number < numbered[j][0].number
    }
  }
}

spec fn are_first_versions(slotted: [Slotted], numbered: [[Record]]) -> Bool {
  (every number: Int {
    slotted.count(one => one.record.number == number)
      == numbered.count(versions => versions.first()?.number == number)
  })
    and every one in slotted {
      any versions in numbered { versions.first() == one.record }
    }
}
