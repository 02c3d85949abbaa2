// Tests the removal of an id on SQLite.
import /tests/any_database/copies { Copies }
import /tests/any_database/edit_examples
import /tests/database { Database, Edits, create_sql, ids_in, refusal, remove, run, search }
import /tests/fleet { daf, fiat, stored_fleet }
import /tests/trees { SmallTree }
import ./driver { Sqlite }
import ./keys { damage_unguarded, fleet_with_either_keys, set_keys }

with Database = process("run_sqlite.py")
with Edits = Sqlite {}

test "SQLite removes a damaged record by its id" {
  edit_examples.check_removal(fleet_with_either_keys())
}

test "a removal clears rows that no search sees, which make an edit fail" {
  schema = fleet_with_either_keys()
  damage_unguarded("insert into truck values (1, 'truck', 1.0, null), (3, 'truck', 1.0, null)")
  for text in schema.create_sql(:sqlite).filter(each => each.starts_with("create trigger")) {
    _ = run(text)
  }

  set_keys(each(true, false))
  statements = each(schema.delete_sql(fiat, :sqlite), schema.change_sql(fiat, fiat, :sqlite))
  expect statements.filter_map(step => refusal(step.text, step.values)) == [:foreign_key]
  remove(schema, 1)
  remove(schema, 3)
  expect search(schema, "vehicle") == [daf]
  expect ids_in("truck") == [2] and ids_in("boat.ids") == [2]
}

test "SQLite frees an id that was left taken when it's removed" {
  edit_examples.check_id_left_taken(fleet_with_either_keys())
}

test "a removal leaves an attached database's id table alone" {
  copies.check_older_copy(has_keys: each(true, false))
}

test "a removal works on tables that are only in an attached database" {
  copies.check_only_later_copy()
}

test "a removal fails if it would reach an attached database's table" {
  copies.check_missing_table()
}

test "on SQLite, a removal says that a missing table is why it failed" {
  copies.check_missing_joined_table()
}

test "on SQLite, a removal keeps the id of a record in a table that it doesn't know" {
  copies.check_older_description()
}

test "a removal from a temporary copy leaves the main database's id table alone" {
  schema = stored_fleet()
  for text in create_sql(schema, has_id_table: false) {
    _ = run(text.replace("create table", "create temp table").replace(`"boat"`, `"BOAT"`))
  }

  remove(schema, 3)
  expect run("select id from main.boat") == [[some(:int(3))]]
  expect ids_in("boat.ids") == [1, 2, 3]
}

test "on SQLite, a removal touches no other copy, and frees no stored record's id" (
  tree: SmallTree,
  drawn: Copies,
) {
  copies.check_copies(tree, drawn)
}
