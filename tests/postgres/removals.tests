// Tests the removal of an id on Postgres.
import fake_net
import subtypes { Statement }
import server/test_db
import /tests/any_database/copies { Copies }
import /tests/any_database/edit_examples
import /tests/database { Database, Edits, apply, ids_in, remove, run }
import /tests/fleet { stored_fleet }
import /tests/trees { SmallTree, without_nul }
import ./driver { Postgres }

with fake_net.Network = test_db.network(),
  Net = fake_net.FakeNet {},
  test_db.TestDb = test_db.new([]),
  Database = Postgres {},
  Edits = Postgres {}

test "Postgres removes a damaged record by its id" { edit_examples.check_removal(stored_fleet()) }

test "Postgres removes a joined row that has no first row" {
  schema = stored_fleet()
  _ = run("alter table truck drop constraint truck_kind_id_fkey")
  _ = run("delete from vehicle where id = 2")
  remove(schema, 2)
  expect ids_in("truck").is_empty()
}

test "Postgres frees an id that was left taken when it's removed" {
  edit_examples.check_id_left_taken(stored_fleet())
}

test "a removal leaves the id table to the triggers if it has no rights to it" {
  schema = stored_fleet()
  _ = run("revoke {each("select", "delete")} on \"boat.ids\" from current_user")
  remove(schema, 99)
}

test "a removal leaves a later schema's id table alone" { copies.check_older_copy() }
test "a removal works on tables that are only in a later schema" { copies.check_only_later_copy() }
test "a removal fails if it would reach a later schema's table" { copies.check_missing_table() }

test "on Postgres, a removal says that a missing table is why it failed" {
  copies.check_missing_joined_table()
}

test "on Postgres, a removal keeps the id of a record in a table that it doesn't know" {
  copies.check_older_description()
}

test "a removal works on one copy whose tables are in two schemas" {
  schema = stored_fleet()
  _ = run("create schema later")
  _ = run("alter table truck set schema later")
  setting = Statement { text: "set local search_path = public, later" }
  expect apply([setting] + schema.remove_sql(2, :postgres)) == :saved
  expect ids_in("boat.ids") == [1, 3]
}

test "on Postgres, a removal touches no other copy, and frees no stored record's id" (
  tree: SmallTree,
  drawn: Copies,
) {
  set_time_limit(120s)
  copies.check_copies(without_nul(tree), drawn)
}
