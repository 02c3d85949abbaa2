// Tests searches on SQLite.
import /tests/any_database/search_examples
import /tests/any_database/sql_model
import /tests/database { Database, Edits }
import /tests/trees { SmallTree }
import ./driver { Sqlite }
import ./keys { fleet_with_either_keys }

with Database = process("run_sqlite.py")
with Edits = Sqlite {}

test "SQLite finds each kind's records" { search_examples.check_searches() }

test "a search of SQLite can ask for an id or a kind" {
  search_examples.check_search_by_id_and_kind(fleet_with_either_keys())
}

test "a search of SQLite rejects what no constraint can" { search_examples.check_damage() }
test "a search of SQLite rejects an id that got in twice" { search_examples.check_repeated_id() }

test "SQLite finds the model's records" (tree: SmallTree, present: u8) {
  sql_model.check_searches(tree, present)
}

test "a search of SQLite names the row that's lost" (tree: SmallTree, present: u8) {
  set_time_limit(120s)
  sql_model.check_lost_rows(tree, present)
}

test "SQLite joins as many tables as it's able to" {
  set_time_limit(120s)
  sql_model.check_searches(sql_model.joined_chain(64), 0b0010)
}
