// Tests that no two records get one id on SQLite.
import subtypes { Record }
import /tests/any_database/id_examples
import /tests/any_database/size_examples
import /tests/any_database/sql_model { IdStep }
import /tests/database { Database, Edits, attempt_edit, refusal_to_store, run, set_up, store }
import /tests/fleet { vehicle }
import /tests/trees { SmallTree }
import ./driver { Sqlite }
import ./keys { fleet_with_either_keys, fleet_with_keys }

with Database = process("run_sqlite.py")
with Edits = Sqlite {}

test "SQLite refuses a record whose id is taken" {
  id_examples.check_taken_ids(fleet_with_either_keys())
}

test "SQLite refuses a taken id that's written by hand" {
  id_examples.check_writes_by_hand(fleet_with_either_keys())
}

test "SQLite frees a deleted record's id at once" {
  id_examples.check_freed_id(fleet_with_either_keys(), attempt_edit)
}

test "SQLite keeps each hierarchy's ids to itself" {
  _ = fleet_with_either_keys()
  id_examples.check_second_hierarchy()
}

test "SQLite undoes all of a write if one of its rows has a taken id" {
  id_examples.check_several_rows()
}

test "SQLite takes an id exactly when no other record has it" (
  tree: SmallTree,
  steps: [IdStep; 12],
) {
  sql_model.check_ids(tree, steps)
}

test "SQLite keeps the ids of more tables than one of its queries could list" {
  schema = size_examples.many_tables()
  set_up(schema, [Record(1, "k599", [])])
  expect refusal_to_store(schema, Record(1, "k0", [])) == :unique
}

test "an existing SQLite database can gain the id table" { id_examples.check_adding_id_table() }

test "a SQLite database that has one id twice can't gain the id table" {
  id_examples.check_adding_id_table_too_late()
}

test "a replace by another unique index leaves an id taken, unless triggers are recursive" {
  schema = fleet_with_either_keys()
  is_recursive = each(true, false)
  _ = run("pragma recursive_triggers = {is_recursive}")
  _ = run("create unique index one_of_each_make on boat (make)")
  _ = run("replace into boat (id, kind, make) values (9, 'boat', 'Riva')")
  if not is_recursive {
    expect refusal_to_store(schema, vehicle("plane", 3)) == :unique
    _ = run(`delete from "boat.ids" where first_table = 'boat' and id not in (select id from boat)`)
  }

  store(schema, vehicle("plane", 3))
  expect refusal_to_store(schema, vehicle("plane", 9)) == :unique
}

test "an id that's left taken can still be used in its own table" {
  schema = fleet_with_keys(true)
  _ = run("create unique index one_of_each_make on boat (make)")
  _ = run("replace into boat (id, kind, make) values (9, 'boat', 'Riva')")
  store(schema, vehicle("boat", 3))
  expect refusal_to_store(schema, vehicle("plane", 3)) == :unique
}
