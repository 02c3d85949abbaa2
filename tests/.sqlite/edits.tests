// Tests changes and deletes on SQLite.
import subtypes { Record }
import /tests/any_database/edit_examples
import /tests/any_database/edit_model { EditStep }
import /tests/any_database/obstacles { SqliteObstacle }
import /tests/any_database/size_examples
import /tests/any_database/sql_model
import /tests/database {
  Database, Edits, attempt, attempt_edit, change, contents, delete, run, search, set_up,
  set_up_older,
}
import /tests/fleet { daf, fiat, fleet_schema, stored_fleet, vehicle }
import /tests/trees { SmallTree }
import ./driver { Sqlite }
import ./keys { fleet_with_either_keys, set_keys }

with Database = process("run_sqlite.py")
with Edits = Sqlite {}

test "SQLite deletes a record's rows, and frees its id" {
  edit_examples.check_deletes(fleet_with_either_keys())
}

test "SQLite deletes nothing from a stale copy" {
  edit_examples.check_stale_deletes(fleet_with_either_keys())
}

test "SQLite changes a record's values" {
  edit_examples.check_changed_values(fleet_with_either_keys())
}

test "on SQLite, a change that alters nothing runs the user's update trigger once for each row" {
  edit_examples.check_change_to_itself(fleet_with_either_keys())
}

test "SQLite changes a record's kind, however the two are stored" {
  edit_examples.check_changed_kinds(fleet_with_either_keys())
}

test "SQLite keeps the user's rows that refer to a row that's changed in place" {
  edit_examples.check_own_rows(stored_fleet())
}

test "SQLite changes nothing from a stale copy" {
  edit_examples.check_stale_changes(fleet_with_either_keys())
}

test "SQLite doesn't bring back a deleted record" {
  edit_examples.check_deleted_record(fleet_with_either_keys())
}

test "an edit's first statement takes SQLite's write lock, and writes no row" {
  first = fleet_with_either_keys().delete_sql(daf, :sqlite)[0]
  written = run("select total_changes()")
  _ = run(first.text)
  expect run("select total_changes()") == written

  _ = run("pragma query_only = on")
  expect attempt(first.text) == :failed("attempt to write a readonly database")
}

test "SQLite edits and removes records where there's no id table" {
  schema = fleet_schema()
  set_up_older(schema)
  set_keys(each(true, false))
  edit_examples.check_id_used_twice(schema)
}

test "SQLite saves an edit exactly when its copy is the stored record" (
  tree: SmallTree,
  has_keys: Bool,
  steps: [EditStep; 12],
) {
  set_time_limit(120s)
  set_up(tree.schema())
  set_keys(has_keys)
  edit_model.check_edits(tree, steps)
}

test "SQLite says why a delete or a removal that a trigger skips has failed" {
  schema = fleet_with_either_keys()
  obstacles.skip_deletes("vehicle")
  expect attempt_edit(each(schema.delete_sql(daf, :sqlite), schema.remove_sql(2, :sqlite)))
    == :failed("no such function: a policy or a trigger kept a row of record 2")
  expect search(schema, "truck") == [daf]
}

test "SQLite does all of an edit or none, whatever keeps a row from being deleted" (
  tree: SmallTree,
  has_keys: Bool,
  in_the_way: [SqliteObstacle; 7],
) {
  set_time_limit(120s)
  set_up(tree.schema())
  set_keys(has_keys)
  obstacles.check_all_or_none(tree, in_the_way.map(obstacle => obstacle))
}

test "SQLite edits records with extreme values and ids" { edit_examples.check_edited_extremes() }
test "SQLite takes -0.0 and 0.0 for the same in a copy" { edit_examples.check_edited_zero() }

test "SQLite compares all of a text that has a NUL in it" {
  schema = fleet_with_either_keys()
  with_nul = vehicle("car", 1, "Fiat\0a", doors: 3)
  expect change(schema, fiat, with_nul) == :saved
  expect delete(schema, fiat) == :stale
  expect delete(schema, vehicle("car", 1, "Fiat\0b", doors: 3)) == :stale
  expect delete(schema, with_nul) == :saved
}

test "SQLite edits a record in its widest table" { size_examples.check_edited_wide_table(2000) }

test "SQLite edits a record in more tables than it can join" {
  tree = sql_model.joined_chain(65)
  schema = tree.schema()
  deepest = Record { ..tree.record(64, 0), id: 0 }
  set_up(schema, [tree.record(0, 0)])
  set_keys(each(true, false))
  expect change(schema, tree.record(0, 0), deepest) == :saved
  expect change(schema, deepest, deepest) == :saved and delete(schema, deepest) == :saved
  expect contents(schema).all(rows => rows.is_empty())
}

test "SQLite edits a record among hundreds of tables" {
  set_time_limit(120s)
  size_examples.check_edits_among_many_tables()
}
