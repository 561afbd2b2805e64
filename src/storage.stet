// Turns rows into the values that the rules work on.
import json
import sql { Row }
import server/db { Tx }
import ./access { Manager }
import ./codes { Code }
import ./covers { Cover }
import ./decisions { Decision, Seen, Sight }
import ./festival { Festival }
import ./records { Device, Entry, Quantity, Record, RecordNumber }
import ./rulings { Name, Ruling, Times }
import ./transfers { Route }
import ./windows { Window }

pub data RecordRow is Row {
  device: Code,
  number: RecordNumber,
  at: Moment,
  entry: json.AsText<Entry>,
}

pub fn RecordRow.of(take record: Record) -> RecordRow {
  Record { device, number, at, entry } = take record
  RecordRow { device, number, at, entry: json.AsText(entry) }
}

pub fn load_records(edit tx: Tx, rows: sql.Rows<access.Records>) -> List<Record> {
  tx.all<RecordRow>("select * from {rows}").map(row => {
    Record { device: row.device, number: row.number, at: row.at, entry: row.entry.value }
  })
}

pub data DecisionRow is Row {
  id: Text,
  from_place: Code,
  to_place: Code,
  product: Code,
  moved_after: Moment?,
  moved_by: Moment,
  moved_until: Moment,
  confirmed: Quantity?,
  known_reports: List<Text>,  // The labels of the reports that were seen.
  known_sizes: List<Int>?,    // How many of them, in turn, were of each trolley.
  sight: json.AsText<Sight>?,
  covers_from: Moment?,
  covers_until: Moment?,
}

pub fn DecisionRow.of(decision: Decision) -> DecisionRow {
  seen = decision.seen
  DecisionRow {
    id: decision.id,
    from_place: decision.route.from,
    to_place: decision.route.to,
    product: decision.route.product,
    moved_after: decision.window.after,
    moved_by: decision.window.by,
    moved_until: decision.window.until,
    confirmed: decision.confirmed,
    known_reports: seen.trolleys.flat_map(names => names.map(name => name.label())),
    known_sizes: if seen.is_by_trolley {
      seen.trolleys.map(names => Int(names.size))
    } else {
      none
    },
    sight: decision.sight.map(sight => json.AsText(copy sight.value)),
    covers_from: decision.cover?.from,
    covers_until: decision.cover?.until,
  }
}

fn DecisionRow.decision(self) -> Decision {
  Decision {
    id: @id,
    route: Route { from: @from_place, to: @to_place, product: @product },
    window: Window { after: @moved_after, by: @moved_by, until: @moved_until },
    confirmed: @confirmed,
    seen: Frozen.of(@seen()),
    sight: @sight.map(sight => Frozen.of(copy sight.value)),
    cover: @covers_until.map(until => Cover { from: @covers_from, until }),
  }
}

fn DecisionRow.seen(self) -> Seen {
  names = @known_reports.map(label => Name.from_label(label) else panic("not a report's label"))
  seen_from(names, @known_sizes)
}

fn seen_from(names: [Name], known_sizes: List<Int>?) -> Seen {
  claim result.is_by_trolley == (known_sizes is not none)
  claim match known_sizes {
    some(sizes) => result.trolleys.size == sizes.size
      and every nth in 0..sizes.size { result.trolleys[nth] == names_in(nth, sizes, names) }
    none => result.trolleys.size == 1 and result.trolleys[0] == names
  }

  sizes = known_sizes else return Seen([names], is_by_trolley: false)
  var trolleys = List<List<Name>>(), first = 0
  for size in sizes {
    trolleys.push(names[first..first + size])
    first += size
  }

  Seen(trolleys)
}

pub fn load_decisions(manager: Manager, edit tx: Tx) -> List<Decision> {
  rows = tx.all<DecisionRow>("select * from {access.decisions(manager)} order by id")
  rows.map(row => row.decision())
}

pub data RulingRow is Row {
  id: Code,
  from_place: Code,
  to_place: Code,
  product: Code,
  devices: List<Text>,
  numbers: List<Int>,
  quantity: Quantity?,
  left_at: Moment?,
  arrived_at: Moment?,
  turn: Int,
}

pub fn RulingRow.of(ruling: Ruling) -> RulingRow {
  RulingRow {
    id: ruling.id,
    from_place: ruling.route.from,
    to_place: ruling.route.to,
    product: ruling.route.product,
    devices: ruling.reports.map(name => name.device),
    numbers: ruling.reports.map(name => name.number),
    quantity: ruling.quantity,
    left_at: ruling.times?.left,
    arrived_at: ruling.times?.arrived,
    turn: ruling.turn,
  }
}

fn RulingRow.ruling(self) -> Ruling {
  Ruling {
    id: @id,
    route: Route { from: @from_place, to: @to_place, product: @product },
    reports: List.filled_by(@devices.size, i => Name { device: @devices[i], number: @numbers[i] }),
    quantity: @quantity,
    times: if (@left_at, @arrived_at) is (some(left), some(arrived)) {
      Times { left, arrived }
    } else {
      none
    },
    turn: @turn,
  }
}

pub fn load_rulings(manager: Manager, edit tx: Tx) -> List<Ruling> {
  tx.all<RulingRow>("select * from {access.rulings(manager)} order by id").map(row => row.ruling())
}

// All that the stock is worked out from.
pub type Stored {
  devices: List<Device>,
  records: List<Record>,
  pub readonly decisions: List<Decision>,
  pub readonly rulings: List<Ruling>,
}

pub fn load(manager: Manager, edit tx: Tx) -> Stored {
  Stored {
    decisions: load_decisions(manager, edit tx),
    rulings: load_rulings(manager, edit tx),
    records: load_records(edit tx, access.all_records(manager)),
    devices: tx.all<Device>("select * from {access.devices(manager)} order by id"),
  }
}

pub fn Stored.assemble(self) -> Festival {
  still_ruled = rulings.names_in(@rulings)
  decided = @decisions.map(one => one.without_withdrawn(still_ruled))
  Festival.of(@devices, @records, decided, @rulings)
}

// ## Terms for the claims

// The names of the reports of the `nth` trolley that the manager saw.
spec fn names_in(nth: Int, sizes: [Int], names: [Name]) -> [Name] {
  size = sizes.get(nth) else return []
  first = sizes[..nth].sum()
  if 0 <= first <= first + size <= names.size { names[first..first + size] } else { [] }
}
