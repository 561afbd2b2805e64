// Who is calling, and which rows they may reach. A statement takes each table from one of these
// functions.

import error
import keys
import sql { Row }
import server/auth
import server/db { Tx }
import server/http { SignedIn, Staff }
import server/tables
import server/verbs
import ./records { Device }

// ## Callers

// In order of rank, since the library knows a role by its number.
pub type Role = handheld | manager

pub type Manager = Staff<Text>

pub check Handheld { id: Text }

pub Handheld is verbs.Caller<Text> {
  checks = ["handheld"]
  fn admit(take by: SignedIn<Text>, _given: (), edit _tx: verbs.NoDatabase) -> Handheld {
    if by.role != Int(Role.handheld) { fail error.forbidden() }
    Handheld { id: by.id }
  }
}

// This isn't a Code, so no device can have it as its id.
const manager_id: Str = "Manager"

data TokenOwner is Row { id: Text }

// The manager's token is a setting. A handheld's is stored, as its hash.
pub fn sign_in(request: http.SignInRequest, manager_token: keys.Key) -> auth.SignIn<Text> {
  proof = auth.verify_key("MANAGER_TOKEN", request.bearer(), manager_token) catch e {
    return auth.key_unavailable(e)
  }

  if proof is not none {
    return auth.by_proof_lookup(proof, _ => :found(copy manager_id, Int(Role.manager)))
  }

  auth.by_hash(request.bearer(), hash => {
    owner = Devices.whole().find_by_token<TokenOwner>("token_hash", hash) else return :unknown
    :found(owner.id, Int(Role.handheld))
  })
}

// ## Tables

pub type Places {}
Places is tables.Shared { name = "place" }

pub fn places(_: Manager) -> sql.Writable<Places, sql.Everyone> { Places.rows() }

// Every caller may know which places there are.
pub fn place_ids(edit tx: Tx) -> Set<Text> {
  Set.of(tx.all<Text>("select id from {Places.rows()}"))
}

pub type Devices {}

Devices is tables.Shared {
  name = "device"
  fixed = ["place"]
}

pub fn devices(_: Manager) -> sql.Writable<Devices, sql.Everyone> { Devices.rows() }

// The lock makes one device's uploads take turns, and wait for its retirement.
pub fn lock_own_device(handheld: Handheld, edit tx: Tx) -> Device {
  device = error.found(tx.find_for_update<Device>(Devices.rows(), handheld.id))
  if device.is_retired { fail error.forbidden() }
  device
}

pub type Records {}

Records is tables.Shared {
  name = "record"
  fixed = ["device", "number", "at", "entry"]
}

pub fn own_records(handheld: Handheld) -> sql.Writable<Records, sql.Everyone> {
  Records.rows().restrict_to("device = {handheld.id}")
}

pub fn all_records(_: Manager) -> sql.Rows<Records> { Records.rows().read_only() }

pub type Decisions {}
Decisions is tables.Shared { name = "decision" }

pub fn decisions(_: Manager) -> sql.Rows<Decisions> { Decisions.rows().read_only() }

pub fn lock_decisions(_: Manager, edit tx: Tx) -> sql.Writable<Decisions, sql.Everyone> {
  take_turn(edit tx)
  Decisions.rows()
}

pub type Rulings {}
Rulings is tables.Shared { name = "ruling" }

pub fn rulings(_: Manager) -> sql.Rows<Rulings> { Rulings.rows().read_only() }

pub fn lock_rulings(_: Manager, edit tx: Tx) -> sql.Writable<Rulings, sql.Everyone> {
  take_turn(edit tx)
  Rulings.rows()
}

// A decision or a ruling changes what else is suggested, and which reports are free to rule on. So
// they take turns, by locking the places.
fn take_turn(edit tx: Tx) {
  _ = tx.all<Text>("select id from {Places.rows()} order by id for update")
}
