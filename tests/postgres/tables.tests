// Tests which rows Postgres's tables take, and which they refuse.
import fake_net
import server/test_db
import /tests/any_database/sql_model
import /tests/any_database/table_examples
import /tests/awkward_fleet { stored_awkward_fleet }
import /tests/database { Database, Edits, attempt, refusal }
import /tests/trees { SmallTree, without_nul }
import ./driver { Postgres }

with fake_net.Network = test_db.network(),
  Net = fake_net.FakeNet {},
  test_db.TestDb = test_db.new([]),
  Database = Postgres {},
  Edits = Postgres {}

test "Postgres refuses rows that no record has" { table_examples.check_constraints() }

test "Postgres keeps NaN out of a float" {
  _ = stored_awkward_fleet()
  expect refusal("update truck set tons = 'NaN'") == :check
}

test "Postgres can't store a NUL, which is why an insert refuses one" {
  _ = stored_awkward_fleet()
  expect attempt(`update vehicle set "order" = $1`, [:text("\0")]) is :failed(why)
    and why.starts_with("22021")
}

test "Postgres takes a row exactly when a valid record has it" (tree: SmallTree, present: u8) {
  set_time_limit(120s)
  sql_model.check_rows(without_nul(tree), present)
}

test "Postgres fills in no cell that has no default" (tree: SmallTree) {
  set_time_limit(120s)
  sql_model.check_missing_cells(without_nul(tree))
}

test "Postgres refuses a second kind, and a row with no parent" (tree: SmallTree, present: u8) {
  set_time_limit(120s)
  sql_model.check_keys(without_nul(tree), present)
}
