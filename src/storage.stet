// Turns rows into the values that the rules work on.
import json
import sql { Row }
import server/db { Tx }
import ./access
import ./codes { Code }
import ./records { Entry, Record, RecordNumber }

pub data RecordRow is Row {
  device: Code,
  number: RecordNumber,
  at: Moment,
  entry: json.AsText<Entry>,
}

pub fn RecordRow.of(take record: Record) -> RecordRow {
  Record { device, number, at, entry } = take record
  RecordRow { device, number, at, entry: json.AsText(entry) }
}

pub fn load_records(edit tx: Tx, rows: sql.Rows<access.Records>) -> List<Record> {
  tx.all<RecordRow>("select * from {rows}").map(row => {
    Record { device: row.device, number: row.number, at: row.at, entry: row.entry.value }
  })
}
