// Tests searches on Postgres.
import fake_net
import server/test_db
import /tests/any_database/search_examples
import /tests/any_database/sql_model
import /tests/database { Database, Edits }
import /tests/fleet { stored_fleet }
import /tests/trees { SmallTree, without_nul }
import ./driver { Postgres }

with fake_net.Network = test_db.network(),
  Net = fake_net.FakeNet {},
  test_db.TestDb = test_db.new([]),
  Database = Postgres {},
  Edits = Postgres {}

test "Postgres finds each kind's records" { search_examples.check_searches() }

test "a search of Postgres can ask for an id or a kind" {
  search_examples.check_search_by_id_and_kind(stored_fleet())
}

test "a search of Postgres rejects what no constraint can" { search_examples.check_damage() }
test "a search of Postgres rejects an id that got in twice" { search_examples.check_repeated_id() }

test "Postgres finds the model's records" (tree: SmallTree, present: u8) {
  set_time_limit(120s)
  sql_model.check_searches(without_nul(tree), present)
}

test "a search of Postgres names the row that's lost" (tree: SmallTree, present: u8) {
  set_time_limit(120s)
  sql_model.check_lost_rows(without_nul(tree), present)
}

test "Postgres joins a long chain of tables" {
  sql_model.check_searches(sql_model.joined_chain(12), 0b0010)
}
