// Handhelds upload their records, and ask which are still missing.
import error
import format
import json { Json }
import sql { Row }
import server/db { Tx }
import server/http
import server/row
import server/verbs { Verbs }
import /src/access { Handheld }
import /src/admission { Refusal }
import /src/records { Entry, Record, RecordNumber }
import /src/storage { RecordRow }
import /src/timeline { Progress, Timeline }

const max_batch = 1_000
const max_records_per_device = 200_000

// Pairing takes time in the square of one route's reports, so they have a quota of their own.
const max_transfers_per_device = 20_000

pub fn add_routes(edit router: http.Router<Text>) {
  router.with(http.Options { max_body: 1 << 20, cpu: 2s }, group => {
    group.change("POST /records", upload)
    group.query("GET /progress", show_progress)
  })
}

data SentRecord is Json { number: RecordNumber, at: Moment, entry: format.Flat<Entry> }
type SentRecords = List<SentRecord> where it.size <= max_batch
data Batch is Json { records: SentRecords }

data Refused { number: Int, reason: Refusal }
data Receipt is Json { saved: Int, refused: List<Refused>, conflicts: List<Int> }

// One bad record doesn't hold up the rest of its batch, since the signal may not last for another.
fn upload(handheld: Handheld, edit tx: Tx, batch: Batch) -> Receipt {
  device = access.lock_own_device(handheld, edit tx)
  places = access.place_ids(edit tx)
  now = Clock.now()

  var rows = List<RecordRow>(), refused = List<Refused>()
  for sent in batch.records {
    record = Record { device: device.id, number: sent.number, at: sent.at, entry: sent.entry.value }
    match admission.refusal(record, device, places, now) {
      some(reason) => refused.push(Refused { number: sent.number, reason })
      none => rows.push(RecordRow.of(record))
    }
  }

  own = access.own_records(handheld)
  _ = tx.insert_all(own, rows, on_conflict: "(device, number, at, entry) do nothing")
  check_quota(handheld, edit tx)

  conflicts = open_conflicts(handheld, edit tx, rows.map(saved => saved.number))
  Receipt { saved: rows.size, refused, conflicts }
}

// Those of `numbers` that were used for different records, and haven't been voided.
fn open_conflicts(handheld: Handheld, edit tx: Tx, numbers: List<Int>) -> List<Int> {
  own = access.own_records(handheld)
  reused = tx.all<Int>("""
    select number from {own} where number = any({numbers}) group by number having count(*) > 1
    """)
  if reused.is_empty() { return reused }  // Finding the voids reads all of the device's records.

  tx.all<Int>("""
    select number from {own} where number = any({reused})
    except select (entry->>'record')::bigint from {own} where entry->>'type' = 'void'
    order by number
    """)
}

data Usage is Row { records: Int, transfers: Int }

fn check_quota(handheld: Handheld, edit tx: Tx) {
  usage = row.required(tx.one<Usage>("""
    select count(*) as records, count(*) filter (where entry->>'type' = 'transfer') as transfers
    from {access.own_records(handheld)}
    """))
  if usage.records > max_records_per_device or usage.transfers > max_transfers_per_device {
    fail error.conflict("This device has no room for more. Register it again.", code: "over_quota")
  }
}

fn show_progress(handheld: Handheld, edit tx: Tx) -> Progress {
  uploaded = storage.load_records(edit tx, access.own_records(handheld).read_only())
  Timeline.of(records.in_order(uploaded)).progress
}
