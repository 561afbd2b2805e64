// The tables.
import server/db

pub type Migrations {}

// At startup the server runs any of these that it hasn't run before. To change a table, add a step
// at the end, and never edit one that has run.
pub Migrations is db.Schema {
  steps = [
    db.app_id("73cd55b86bb52d7b"),
    db.step("create_place", "create table place (id text primary key, name text not null)"),
    db.step(
      "create_device",
      """
        create table device (
          id text primary key,
          place text references place,
          token_hash bytea unique,
          is_retired boolean not null default false)
        """,
    ),
    // The key is the whole row. If a number is used twice, keeping only the first to arrive would
    // make the balances depend on the order of uploads.
    db.step(
      "create_record",
      """
        create table record (
          device text not null references device,
          number bigint not null check (number >= 1),
          at timestamptz not null,
          entry jsonb not null,
          primary key (device, number, at, entry))
        """,
    ),
    db.step(
      "create_decision",
      """
        create table decision (
          id text primary key,
          from_place text not null references place,
          to_place text not null references place,
          product text not null,
          moved_after timestamptz,
          moved_by timestamptz not null,
          moved_until timestamptz not null,
          confirmed bigint check (confirmed >= 1),
          known_reports text[] not null)
        """,
    ),
    db.step("add_known_sizes", "alter table decision add column known_sizes bigint[]"),
    // Each report is a device, and the number at the same position.
    db.step(
      "create_ruling",
      """
        create table ruling (
          id text primary key,
          from_place text not null references place,
          to_place text not null references place,
          product text not null,
          devices text[] not null,
          numbers bigint[] not null check (cardinality(numbers) = cardinality(devices)),
          quantity bigint check (quantity >= 1))
        """,
    ),
    db.step(
      "add_ruling_times",
      """
        alter table ruling add column left_at timestamptz, add column arrived_at timestamptz,
          add check ((left_at is null) = (arrived_at is null) and left_at <= arrived_at)
        """,
    ),
    db.step("add_decision_sight", "alter table decision add column sight jsonb"),
    db.step(
      "add_decision_cover",
      "alter table decision add column covers_from timestamptz, add column covers_until timestamptz",
    ),
    db.step("add_ruling_turn", "alter table ruling add column turn bigint not null default 0"),
  ]
}
