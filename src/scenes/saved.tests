// Rows that an earlier release wrote have to give the answers that they gave then.
import keys { KeyChecks }
import sql
import server/scenarios
import server/test_db
import /src/samples { sale }
import ./crew { after_actions, logs, reports, rules }
import ./server { balances, decided, listed_transfers, manager, test_keys, with_server }

with scenarios
with Keys, KeyChecks = test_keys()

const sight: Str = """
  \{"free": [], "ruled": [\{
    "named": [
      \{"role": "receiver", "quantity": 24, "replaces": [],
        "stamp": \{"at": "2026-06-26T20:31:00.000Z", "slot": 2, "device": "bar", "number": 2}},
      \{"role": "sender", "quantity": 24, "replaces": [],
        "stamp": \{"at": "2026-06-26T20:00:00.000Z", "slot": 2, "device": "store", "number": 2}}],
    "ruling": \{"id": "r", "turn": 1, "route": \{"to": "bar", "from": "store", "product": "lager"},
      "reports": [\{"device": "store", "number": 2}, \{"device": "bar", "number": 2}]}}]}
  """

// Two reports were ruled to be one trolley, and another was then confirmed.
fn rows_as_saved() -> List<Sql> {
  load = `{"type": "transfer", "from": "store", "to": "bar", "product": "lager", "quantity": 24}`
  logged: List<(Text, Int, Text, Text)> = [
    ("store", 1, "10:00", `{"type": "delivery", "product": "lager", "quantity": 200}`),
    ("store", 2, "20:00", load),
    ("store", 3, "23:00", `{"type": "check_in"}`),
    ("bar", 1, "12:00", `{"type": "count", "product": "lager", "quantity": 0}`),
    ("bar", 2, "20:31", load),
    ("bar", 3, "20:40", `{"type": "sale", "product": "lager", "quantity": 48}`),
    ("bar", 4, "23:00", `{"type": "check_in"}`),
  ]
  var inserts: List<Sql> = [
    "insert into place values ('store', 'Store'), ('bar', 'Bar')",
    "insert into device values ('store', 'store'), ('bar', 'bar')",
    """
      insert into ruling
      values ('r', 'store', 'bar', 'lager', array['store', 'bar'], array[2, 2], null, null, null, 1)
      """,
    """
      insert into decision
      values ('9c6eceaa49022c456504', 'store', 'bar', 'lager', '2026-06-26T12:00Z',
        '2026-06-26T20:40Z', '2026-06-26T20:40Z', 24, array['store/2', 'bar/2'], array[2],
        {sight}::text::jsonb, '2026-06-26T10:00Z', '2026-06-26T20:40Z')
      """,
  ]
  for (device, number, clock, entry) in logged {
    at = "2026-06-26T{clock}Z"
    inserts.push("""
      insert into record
      values ({device}, {number}::bigint, {at}::text::timestamptz, {entry}::text::jsonb)
      """)
  }

  inserts
}

fn expect_to_outlast_its_ruling() {
  whole: List<Text> = ["9c6eceaa49022c456504 confirmed 24, moves 24"]
  expect listed_transfers() == "24 by store/2 bar/2 as r"
  expect balances() == "bar 0, store 152" and decided() == whole

  expect manager().delete("/rulings/r").status() == 204
  expect listed_transfers() == "24 by store/2, 24 by bar/2"
  expect balances() == "bar 24, store 128" and decided() == whole
}

test "a confirmation that an earlier release saved outlasts the ruling that it was made under" {
  with_server(rows_as_saved(), expect_to_outlast_its_ruling)
}

test "a new confirmation saves what the manager saw in the form that earlier releases did" {
  logged = [
    reports("store", 20_00, 24),
    reports("bar", 20_31, 24),
    rules("r", "store/2 bar/2"),
    logs("bar", 20_40, sale(48)),
    :confirm(24),
  ]
  after_actions(logged, () => {
    expect test_db.rows("""
      select known_reports::text, known_sizes::text from decision
      where sight = {sight}::text::jsonb
      """)
      == [[`{store/2,bar/2}`, `{2}`]]
    expect_to_outlast_its_ruling()
  })
}
