// Short ways for tests to write records. Everything is lager, and times are minutes from a start.
import random
import ./codes { Code }
import ./records { Count, Device, Entry, Goods, Load, Record, Void }

pub fn minute(minutes: Int) -> Moment { Moment.epoch() + 1m * minutes }

pub fn delivery(quantity: Int) -> Entry { :delivery(Goods { product: "lager", quantity }) }
pub fn sale(quantity: Int) -> Entry { :sale(Goods { product: "lager", quantity }) }
pub fn count(quantity: Int) -> Entry { :count(Count { product: "lager", quantity }) }
pub fn void(record: Int) -> Entry { :void(Void { record }) }

pub fn trolley(from: Code, to: Code, quantity: Int, trip: Code? = none) -> Entry {
  :transfer(Load { from, to, product: "lager", quantity, trip })
}

// Numbers the entries from `first`.
pub fn log(device: Code, entries: [(Int, Entry)], first: Int = 1) -> List<Record> {
  List.filled_by(entries.size, index => {
    (minutes, entry) = entries[index]
    Record { device, number: first + index, at: minute(minutes), entry }
  })
}

// Three places, each with a handheld of the same name, and a runner.
pub fn crew() -> List<Device> {
  [
    Device { id: "bar", place: "bar" },
    Device { id: "runner", place: none },
    Device { id: "store", place: "store" },
    Device { id: "tent", place: "tent" },
  ]
}

// ## Generated festivals

pub table Site | id: Code {
  bar          | "bar"
  store        | "store"
  tent         | "tent"
}

pub type Small = Int where 1 <= it <= 20
pub type Pause = Int where 0 <= it <= 40
pub type Act = deliver | sell | count | send(Site) | receive(Site) | carry(Site)
pub data Sketch { site: Site, pause: Pause, act: Act, quantity: Small }

// Each device's records are numbered with no gaps.
pub fn sketched(sketches: [Sketch]) -> List<Record> {
  var made = List<Record>(), minutes = 0
  for sketch in sketches {
    (here, quantity) = (sketch.site.id, sketch.quantity)
    var entry = match sketch.act {
      :deliver => delivery(quantity)
      :sell => sale(quantity)
      :count => count(quantity - 1)
      :send(other) | :carry(other) => trolley(here, other.id, quantity)
      :receive(other) => trolley(other.id, here, quantity)
    }

    if entry is :transfer(load) and load.from == load.to { entry = :check_in }
    device: Code = if sketch.act is :carry(_) { "runner" } else { here }
    minutes += sketch.pause
    made += log(device, [(minutes, entry)], first: made.count(one => one.device == device) + 1)
  }

  made
}

// Voids the record, and enters it again under a new number.
fn enter_again(record: Record, edit uploaded: List<Record>) {
  next = uploaded.count(one => one.device == record.device) + 1
  uploaded.push(Record { ..copy record, number: next, entry: void(record.number) })
  uploaded.push(Record { ..copy record, number: next + 1 })
}

pub fn correct_some_reports(edit uploaded: List<Record>, edit rng: random.Rng) {
  for record in copy uploaded {
    is_voided =
      uploaded.any(one => one.device == record.device and one.entry == void(record.number))
    if record.entry is :transfer(_) and not is_voided and rng.below(2) == 0 {
      enter_again(record, edit uploaded)
    }
  }
}
