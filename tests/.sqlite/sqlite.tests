// Runs the package's SQL on a real SQLite. test/sqlite.sh starts these tests.
import /tests/database { Database, refusal }
import /tests/sql_examples
import /tests/sql_model
import /tests/trees { SmallTree }

with Database = process("run_sqlite.py")

test "SQLite finds each kind's records" { sql_examples.check_searches() }
test "SQLite refuses rows that no record has" { sql_examples.check_constraints() }
test "a search of SQLite rejects what no constraint can" { sql_examples.check_damage() }

test "SQLite keeps a bool to 0 or 1" {
  _ = sql_examples.stored_fleet()
  expect refusal("update boat set sails = {each(2, -1)}") == :check
}

test "SQLite finds the model's records" (tree: SmallTree, present: u8) {
  sql_model.check_searches(tree, present)
}

test "SQLite takes a row exactly when a valid record has it" (tree: SmallTree, present: u8) {
  sql_model.check_rows(tree, present)
}

test "SQLite refuses a second kind, and a row with no parent" (tree: SmallTree, present: u8) {
  sql_model.check_keys(tree, present)
}

test "a search of SQLite names the row that's lost" (tree: SmallTree, present: u8) {
  sql_model.check_lost_rows(tree, present)
}

test "SQLite joins as many tables as it's able to" {
  sql_model.check_searches(sql_model.joined_chain(64), 0b0010)
}

test "SQLite takes the awkward names that a description may have" {
  for name in sql_examples.awkward_names { sql_examples.check_name(name) }
}
