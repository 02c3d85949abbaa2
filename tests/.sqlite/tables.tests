// Tests which rows SQLite's tables take, and which they refuse.
import /tests/any_database/sql_model
import /tests/any_database/table_examples
import /tests/awkward_fleet { stored_awkward_fleet }
import /tests/database { Database, Edits, refusal }
import /tests/trees { SmallTree }
import ./driver { Sqlite }

with Database = process("run_sqlite.py")
with Edits = Sqlite {}

test "SQLite refuses rows that no record has" { table_examples.check_constraints() }

test "SQLite keeps a bool to 0 or 1" {
  _ = stored_awkward_fleet()
  expect refusal("update boat set sails = {each(2, -1)}") == :check
}

test "SQLite takes a row exactly when a valid record has it" (tree: SmallTree, present: u8) {
  sql_model.check_rows(tree, present)
}

test "SQLite fills in no cell that has no default" (tree: SmallTree) {
  sql_model.check_missing_cells(tree)
}

test "SQLite refuses a second kind, and a row with no parent" (tree: SmallTree, present: u8) {
  sql_model.check_keys(tree, present)
}
