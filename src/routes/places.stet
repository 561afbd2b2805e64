// The manager lists the places that hold stock: bars, stores and the like.
import json { Json }
import sql { Row }
import server/db { Tx }
import server/http
import server/row
import server/verbs { Verbs }
import /src/access { Manager }
import /src/codes { Code }

pub fn add_routes(edit router: http.Router<Text>) { router.change("POST /places", save_place) }

type Name = Text where 1 <= it.char_count() <= 100
data Place is Json, Row { id: Code, name: Name }

// Adds the place, or renames it.
fn save_place(manager: Manager, edit tx: Tx, place: Place) -> Place {
  row.required(tx.execute_one<Place>("""
    insert into {access.places(manager)} (id, name) values ({place.id}, {place.name})
    on conflict (id) do update set name = excluded.name returning *
    """))
}
