// Short ways for tests to write records. Everything is lager, and times are minutes from a start.
import ./codes { Code }
import ./records { Count, Entry, Goods, Load, Record, Void }

pub fn minute(minutes: Int) -> Moment { Moment.epoch() + 1m * minutes }

pub fn delivery(quantity: Int) -> Entry { :delivery(Goods { product: "lager", quantity }) }
pub fn sale(quantity: Int) -> Entry { :sale(Goods { product: "lager", quantity }) }
pub fn count(quantity: Int) -> Entry { :count(Count { product: "lager", quantity }) }
pub fn void(record: Int) -> Entry { :void(Void { record }) }

pub fn trolley(from: Code, to: Code, quantity: Int, trip: Code? = none) -> Entry {
  :transfer(Load { from, to, product: "lager", quantity, trip })
}

// Numbers the entries from `first`.
pub fn log(device: Code, entries: [(Int, Entry)], first: Int = 1) -> List<Record> {
  List.filled_by(entries.size, index => {
    (minutes, entry) = entries[index]
    Record { device, number: first + index, at: minute(minutes), entry }
  })
}
