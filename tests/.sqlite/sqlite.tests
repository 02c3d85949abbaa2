// Runs the package's SQL on a real SQLite. test/sqlite.sh starts these tests.
import /tests/database { Database, refusal }
import /tests/sql_examples

with Database = process("run_sqlite.py")

test "SQLite finds each kind's records" { sql_examples.check_searches() }
test "SQLite refuses rows that no record has" { sql_examples.check_constraints() }
test "a search of SQLite rejects what no constraint can" { sql_examples.check_damage() }

test "SQLite keeps a bool to 0 or 1" {
  _ = sql_examples.stored_fleet()
  expect refusal("update boat set sails = {each(2, -1)}") == :check
}
