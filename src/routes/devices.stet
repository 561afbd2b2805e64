// The manager registers handhelds, hands out their tokens and retires them.
import error
import json { Json }
import server/auth
import server/db { Tx }
import server/http
import server/verbs { Verbs }
import /src/access { Manager }
import /src/codes { Code }

pub fn add_routes(edit router: http.Router<Text>) {
  router.change("POST /devices", add_device)
  router.change("POST /devices/:id/token", replace_token)
  router.change("POST /devices/:id/retire", retire)
}

// A runner's handheld has no place.
data NewDevice is Json { id: Code, place: Code? }

fn add_device(manager: Manager, edit tx: Tx, new: NewDevice) -> http.Response {
  if new.place is some(place) and not access.place_ids(edit tx).has(place) {
    fail error.new(422, "There's no such place.", code: "unknown_place")
  }

  token = auth.new_token()
  added = tx.execute_and_count("""
    insert into {access.devices(manager)} (id, place, token_hash)
    values ({new.id}, {new.place}, {token.hash}) on conflict (id) do nothing
    """)
  if added == 0 {
    fail error.conflict("A device has that id already.", code: "id_taken")
  }

  http.json_with_token(201, "token", token)
}

// The last token stops working, and a retired device is back in service.
fn replace_token(manager: Manager, edit tx: Tx, id: Code) -> http.Response {
  token = auth.new_token()
  tx.must_change("""
    update {access.devices(manager)} set token_hash = {token.hash}, is_retired = false
    where id = {id}
    """)
  http.json_with_token(201, "token", token)
}

fn retire(manager: Manager, edit tx: Tx, id: Code) {
  tx.must_change(
    "update {access.devices(manager)} set token_hash = null, is_retired = true where id = {id}"
  )
}
