// The tables.
import server/db

pub type Migrations {}

// At startup the server runs any of these that it hasn't run before. To change a table, add a step
// at the end, and never edit one that has run.
pub Migrations is db.Schema {
  steps = [
    db.app_id("73cd55b86bb52d7b"),
    db.step("create_place", "create table place (id text primary key, name text not null)"),
    db.step(
      "create_device",
      """
        create table device (
          id text primary key,
          place text references place,
          token_hash bytea unique,
          is_retired boolean not null default false)
        """,
    ),
  ]
}
