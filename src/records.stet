// What handhelds record.
import json { Json }
import sql { Row }
import ./codes { Code }

pub type RecordNumber = Int where 1 <= it <= 1_000_000_000
pub type Quantity = Int where 1 <= it <= 1_000_000_000
pub type CountedQuantity = Int where 0 <= it <= 1_000_000_000

pub data Goods { product: Code, quantity: Quantity }
pub data Count { product: Code, quantity: CountedQuantity }
pub data Void { record: RecordNumber }

// One product on one trolley. `trip` is a label that travels with it, such as a docket's number.
pub data Load { from: Code, to: Code, product: Code, quantity: Quantity, trip: Code? = none }

// A delivery from a supplier, a sale and a count are at the device's own place. A check-in only
// says that the device has recorded nothing else so far, and a void cancels an earlier record.
pub type Entry =
  | delivery(Goods)
  | sale(Goods)
  | count(Count)
  | transfer(Load)
  | check_in
  | void(Void)

pub Entry is Json {
  tag = :member("type")
  is_saved = true
}

// A runner's device has no place.
pub data Device is Row { id: Code, place: Code?, is_retired: Bool = false }

// A device numbers its records from 1, and `at` is by its own clock.
pub data Record { device: Code, number: RecordNumber, at: Moment, entry: Entry }

// A record's place in the order of events at the whole festival. `slot` is its place in its
// device's order, which is its number unless it's a correction.
pub data Stamp is Ordered { at: Moment, device: Text, slot: Int, number: Int }

// With no device, this sorts ahead of any sale or count at that time.
pub fn ahead_of_records(at: Moment) -> Stamp { Stamp { at, device: "", slot: 0, number: 0 } }

// This sorts ahead of the record, and no earlier than any that's ahead of it. `number` is the last
// field that's compared, so that holds even for records of the same moment.
pub fn Stamp.just_ahead(self) -> Stamp { Stamp { ..copy self, number: @number - 1 } }

pub type Kind = delivery | sale | count | transfer | check_in | void

pub fn Entry.kind(self) -> Kind {
  match self {
    :delivery(_) => :delivery
    :sale(_) => :sale
    :count(_) => :count
    :transfer(_) => :transfer
    :check_in => :check_in
    :void(_) => :void
  }
}

fn Entry.sort_key(self) -> (Int, Int, Str, Str, Str, Str) {
  match self {
    :delivery(goods) => (0, goods.quantity, goods.product, "", "", "")
    :sale(goods) => (1, goods.quantity, goods.product, "", "", "")
    :count(count) => (2, count.quantity, count.product, "", "", "")
    :transfer(load) => match load.trip {
      some(trip) => (3, load.quantity, load.product, load.from, load.to, trip)
      none => (4, load.quantity, load.product, load.from, load.to, "")
    }
    :check_in => (5, 0, "", "", "", "")
    :void(void) => (6, void.record, "", "", "", "")
  }
}

// Every field is in the key, so that the order of uploads can't settle a tie.
fn Record.is_before(self, other: Record) -> Bool {
  if @device != other.device { return @device < other.device }
  if @number != other.number { return @number < other.number }
  if @at != other.at { return @at < other.at }
  @entry.sort_key() < other.entry.sort_key()
}

// Sorts by device and then by number.
pub fn in_order(records: [Record]) -> List<Record> {
  claim is_permutation(result, records)

  var sorted = copy records
  sorted.sort_with((a, b) => a.is_before(b))
  sorted
}

pub proof fn sorting_forgets_upload_order(a: [Record], b: [Record]) {
  require is_permutation(a, b)
  claim identical(in_order(a), in_order(b))
}
