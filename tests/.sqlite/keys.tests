// Turns SQLite's foreign keys on and off, for the other tests. They begin with them on.
import subtypes { Schema }
import /tests/database { drop_sqlite_triggers, run }
import /tests/fleet { stored_fleet }

pub fn set_keys(are_on: Bool) { _ = run("pragma foreign_keys = {are_on}") }

pub fn fleet_with_keys(has_keys: Bool) -> Schema {
  schema = stored_fleet()
  set_keys(has_keys)
  schema
}

// The test runs once with the keys on, and once with them off.
pub fn fleet_with_either_keys() -> Schema { fleet_with_keys(each(true, false)) }

// Runs a statement that the keys and the triggers would refuse. The triggers stay dropped.
pub fn damage_unguarded(statement: Str) {
  expect run("pragma foreign_key_check").is_empty()
  drop_sqlite_triggers()
  set_keys(false)
  _ = run(statement)
  set_keys(true)
}
