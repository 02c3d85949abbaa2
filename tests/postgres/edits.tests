// Tests changes and deletes on Postgres.
import fake_net
import server/test_db
import /tests/any_database/edit_examples
import /tests/any_database/edit_model { EditStep }
import /tests/any_database/size_examples
import /tests/database { Database, Edits, apply, run, set_up, set_up_older }
import /tests/fleet { daf, fleet_schema, stored_fleet }
import /tests/trees { SmallTree, without_nul }
import ./driver { Postgres }
import ./truck_edits { edit_sql, rewrites }

with fake_net.Network = test_db.network(),
  Net = fake_net.FakeNet {},
  test_db.TestDb = test_db.new([]),
  Database = Postgres {},
  Edits = Postgres {}

test "Postgres deletes a record's rows, and frees its id" {
  edit_examples.check_deletes(stored_fleet())
}

test "Postgres deletes nothing from a stale copy" {
  edit_examples.check_stale_deletes(stored_fleet())
}

test "Postgres changes a record's values" { edit_examples.check_changed_values(stored_fleet()) }

test "on Postgres, a change that alters nothing runs the user's update trigger once for each row" {
  edit_examples.check_change_to_itself(stored_fleet())
}

test "Postgres changes a record's kind, however the two are stored" {
  edit_examples.check_changed_kinds(stored_fleet())
}

test "Postgres keeps the user's rows that refer to a row that's changed in place" {
  edit_examples.check_own_rows(stored_fleet())
}

test "Postgres changes nothing from a stale copy" {
  edit_examples.check_stale_changes(stored_fleet())
}

test "Postgres doesn't bring back a deleted record" {
  edit_examples.check_deleted_record(stored_fleet())
}

test "an edit from a copy that isn't stale reads no table that it doesn't write" {
  _ = stored_fleet()
  _ = run("drop table plane")
  expect apply(edit_sql(daf, each(rewrites))) == :saved
}

test "Postgres edits and removes records where there's no id table" {
  schema = fleet_schema()
  set_up_older(schema)
  edit_examples.check_id_used_twice(schema)
}

test "Postgres saves an edit exactly when its copy is the stored record" (
  tree: SmallTree,
  steps: [EditStep; 6],
) {
  set_time_limit(120s)
  set_up(tree.schema())
  edit_model.check_edits(without_nul(tree), steps)
}

test "Postgres edits records with extreme values and ids" { edit_examples.check_edited_extremes() }
test "Postgres takes -0.0 and 0.0 for the same in a copy" { edit_examples.check_edited_zero() }
test "Postgres edits a record in its widest table" { size_examples.check_edited_wide_table(1600) }

test "Postgres edits a record among hundreds of tables" {
  set_time_limit(120s)
  size_examples.check_edits_among_many_tables()
}
