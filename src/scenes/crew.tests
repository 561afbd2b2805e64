// Plays out a day at the festival. Stock is lager, and trolleys go from the store to the bar.
import server/scenarios { TestClient }
import /src/codes { Code }
import /src/records { Entry }
import /src/samples { count, delivery, trolley }
import ./server {
  add_device, add_place, at, balances, confirm, dismiss, findings, listed_transfers, manager, rule,
  ruling_body, suggested, suggestion_id, upload, with_server,
}

pub data Logged { device: Text, day: Int, clock: Int, entry: Entry }

pub type Action =
  | log(Logged)
  | skip_number(Text)  // The handheld's next record never arrives, which leaves a gap.
  | confirm(Int)  // The only suggestion has to be for that quantity from the store.
  | choose(position: Int, quantity: Int)  // Confirms one of the suggestions.
  | dismiss(position: Int)
  | rule(Text)
  | withdraw(Text)  // A ruling.

pub fn logs(device: Str, clock: Int, take entry: Entry, day: Int = 1) -> Action {
  :log(Logged { device, day, clock, entry })
}

pub fn reports(device: Str, clock: Int, quantity: Int, trip: Code? = none) -> Action {
  logs(device, clock, trolley("store", "bar", quantity, trip))
}

// `names` are as in "store/2 bar/3".
pub fn rules(id: Str, names: Str, quantity: Int? = none) -> Action {
  :rule(ruling_body(id, names, quantity))
}

// A ruling that gives times.
pub fn times(id: Str, names: Str, left: Int, arrived: Int) -> Action {
  :rule(ruling_body(id, names, left: at(left), arrived: at(arrived)))
}

const place_ids: List<Text> = ["store", "bar", "tent"]

data Handheld { client: TestClient, last_number: Int = 0 }

// A handheld is registered when it's first named. "bar" and "bar-2" are the bar's, and one that
// isn't named after a place is a runner's.
pub type Crew { handhelds: Map<Text, Handheld> = Map() }

// The store takes a delivery of 200, and the bar counts 0 at 12:00.
pub fn open_festival(delivered_at: Int = 10_00) -> Crew {
  for place in place_ids { _ = add_place(place) }
  var crew = Crew {}
  crew.play([logs("store", delivered_at, delivery(200)), logs("bar", 12_00, count(0))])
  crew
}

pub fn Crew.play(edit self, actions: [Action]) {
  for action in actions {
    match action {
      :log(one) => {
        number = @next_number(one.device)
        reply = upload(@handhelds[one.device].client, [(one.clock, one.entry)], number, one.day)
        expect reply.int_at("saved") == 1
      }
      :skip_number(device) => _ = @next_number(device)
      :confirm(quantity) => {
        expect suggested() == "{quantity} from store"
        expect confirm(suggestion_id(), quantity).status() == 204
      }
      :choose(position, quantity) =>
        expect confirm(suggestion_id(position), quantity).status() == 204
      :dismiss(position) => expect dismiss(suggestion_id(position)).status() == 204
      :rule(body) => expect rule(body).status() == 204
      :withdraw(id) => expect manager().delete("/rulings/{id}").status() == 204
    }
  }
}

fn Crew.next_number(edit self, device: Str) -> Int {
  if not @handhelds.has(device) {
    (name, _) = device.cut('-')
    @handhelds[device] = Handheld {
      client: add_device(device, if place_ids.has(name) { name } else { none }),
    }
  }

  @handhelds[device].last_number += 1
  @handhelds[device].last_number
}

// Every handheld checks in, so that none is waited for up to then.
pub fn Crew.check_in(edit self, clock: Int = 23_00, day: Int = 1) {
  @play(@handhelds.keys().map(device => logs(device, clock, :check_in, day)))
}

// Opens the festival, plays the actions, and has everyone check in when they're long past.
pub fn after_actions(actions: [Action], scene: fn()) {
  with_server(() => {
    var crew = open_festival()
    crew.play(actions)
    crew.check_in(12_00, day: 4)
    scene()
  })
}

// The one confirmation `moves` that much itself, and leaves nothing to look into.
pub fn expect_all_settled(moves: Int, left: Str) {
  expect manager().get("/decisions").int_at("items.0.moves") == moves
  expect balances() == left and findings() == [] and suggested() == ""
}

pub fn expect_confirmation(actions: [Action], moves: Int, left: Str) {
  after_actions(actions, () => expect_all_settled(moves, left))
}

// `moved` is as `listed_transfers` has it, `left` as `balances` does, and `found` as `findings`
// does.
pub fn expect_books(actions: [Action], moved: Str, left: Str, found: [Text] = []) {
  after_actions(actions, () => {
    expect balances() == left
    expect listed_transfers() == moved
    expect findings() == found
  })
}
