// Turns rows into the values that the rules work on.
import json
import sql { Row }
import server/db { Tx }
import ./access { Manager }
import ./codes { Code }
import ./festival { Festival }
import ./records { Device, Entry, Record, RecordNumber }

pub data RecordRow is Row {
  device: Code,
  number: RecordNumber,
  at: Moment,
  entry: json.AsText<Entry>,
}

pub fn RecordRow.of(take record: Record) -> RecordRow {
  Record { device, number, at, entry } = take record
  RecordRow { device, number, at, entry: json.AsText(entry) }
}

pub fn load_records(edit tx: Tx, rows: sql.Rows<access.Records>) -> List<Record> {
  tx.all<RecordRow>("select * from {rows}").map(row => {
    Record { device: row.device, number: row.number, at: row.at, entry: row.entry.value }
  })
}

// All that the stock is worked out from.
pub type Stored { devices: List<Device>, records: List<Record> }

pub fn load(manager: Manager, edit tx: Tx) -> Stored {
  Stored {
    records: load_records(edit tx, access.all_records(manager)),
    devices: tx.all<Device>("select * from {access.devices(manager)} order by id"),
  }
}

pub fn Stored.assemble(self) -> Festival { Festival.of(@devices, @records) }
