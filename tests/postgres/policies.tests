// Tests edits on Postgres that have a security policy or a user's trigger in their way.
import fake_net
import subtypes { Record }
import server/test_db
import /tests/any_database/obstacles { Obstacle, add_policy, forbid_deletes, see_every_row }
import /tests/any_database/sql_model
import /tests/database {
  Database, Edits, apply, attempt_edit, fails_with, refusal_to_store, remove, run, search, set_up,
}
import /tests/fleet { daf, fiat, stored_fleet, vehicle }
import /tests/trees { SmallTree, without_nul }
import ./driver { Postgres, error_code }
import ./truck_edits { daf_tanker, daf_yacht, edit_sql, man, records_with }

with fake_net.Network = test_db.network(),
  Net = fake_net.FakeNet {},
  test_db.TestDb = test_db.new([]),
  Database = Postgres {},
  Edits = Postgres {}

test "a row that a policy lets a writer see but not lock is stale, and isn't tried forever" {
  _ = stored_fleet()
  _ = run("alter table vehicle enable row level security, force row level security")
  _ = run("create policy only_reading on vehicle for select using (true)")
  expect apply(edit_sql(daf, man)) == :stale
}

test "a delete or a removal that a policy forbids fails, and leaves the record whole" {
  schema = stored_fleet()
  for table in ["vehicle", "truck", "boat"].first_items(each(1, 3)) { forbid_deletes(table) }
  expect error_code(attempt_edit(each(edit_sql(daf, none), schema.remove_sql(2, :postgres))))
    == "P0001"
  see_every_row(schema)
  expect search(schema, "vehicle") == records_with(daf)
  expect refusal_to_store(schema, vehicle("boat", 2)) == :unique
}

test "a delete that the policies allow takes the record, and frees its id" {
  schema = stored_fleet()

  // A policy doesn't stop a cascade.
  if each(true, false) { add_policy("vehicle", "make = 'DAF'") } else { forbid_deletes("truck") }
  expect apply(edit_sql(daf, none)) == :saved
  see_every_row(schema)
  expect search(schema, "vehicle") == records_with(none)
  expect refusal_to_store(schema, vehicle("boat", 2)) is none
}

test "a record that a policy hides from a removal stays whole, and keeps its id" {
  schema = stored_fleet()
  for table in ["vehicle", "boat"] { add_policy(table, "make = 'Fiat'") }
  for id in [2, 3] {
    expect error_code(attempt_edit(schema.remove_sql(id, :postgres))) == "P0001"
  }

  see_every_row(schema)
  expect search(schema, "vehicle") == records_with(daf)
  expect refusal_to_store(schema, vehicle("boat", 2)) == :unique
  expect refusal_to_store(schema, vehicle("car", 3)) == :unique
}

test "a removal fails if any table has a policy that binds the writer, and only then" {
  schema = stored_fleet()
  table = each(schema.tables.keys())
  add_policy(table, "true")
  expect error_code(attempt_edit(schema.remove_sql(each(2, 99), :postgres))) == "P0001"

  _ = run("alter table {table} no force row level security")
  remove(schema, 2)
  expect search(schema, "vehicle") == records_with(none)
}

test "a removal says that a policy is why it failed" {
  schema = stored_fleet()
  add_policy("boat", "true")
  message = "id 2 was not removed, since a security policy may hide its rows"
  expect fails_with(schema.remove_sql(2, :postgres), message)
}

test "an edit fails if deleting a joined row makes a policy hide the first" {
  schema = stored_fleet()
  add_policy("vehicle", "id in (select id from truck)")
  changed = each(some(Record { ..fiat, id: 2 }), daf_tanker, daf_yacht, none)
  expect attempt_edit(edit_sql(daf, changed)) is :failed(_)
  see_every_row(schema)
  expect search(schema, "vehicle") == records_with(daf)
}

test "a change fails if a trigger keeps a row that's joined to a joined row" {
  tree = sql_model.joined_chain(3)
  (schema, deepest) = (tree.schema(), tree.record(2, 0))
  set_up(schema, [deepest])
  obstacles.skip_deletes("k2")
  change = schema.change_sql(deepest, Record { ..tree.record(0, 0), id: 2 }, :postgres)
  expect error_code(attempt_edit(change)) == "P0001"
  expect search(schema, "k0") == [deepest]
}

test "a delete is saved if a trigger of the user's has already taken the first row" {
  schema = stored_fleet()
  body = "begin delete from vehicle where id = old.id; return null; end"
  _ = run("create function tidy() returns trigger as '{body}' language plpgsql")
  _ = run("create trigger tidy after delete on truck for each row execute function tidy()")
  expect apply(each(edit_sql(daf, none), schema.remove_sql(2, :postgres))) == :saved
  expect search(schema, "vehicle") == records_with(none)
}

test "Postgres does all of an edit or none, whatever keeps a row from being deleted" (
  tree: SmallTree,
  in_the_way: [Obstacle; 7],
) {
  set_time_limit(120s)
  set_up(tree.schema())
  obstacles.check_all_or_none(without_nul(tree), in_the_way)
}
