// Tests that no two records get one id on Postgres.
import fake_net
import server/test_db
import /tests/any_database/id_examples
import /tests/any_database/sql_model { IdStep }
import /tests/database { Database, Edits, by_hand, create, run, store_sql }
import /tests/fleet { fleet_schema, stored_fleet, vehicle }
import /tests/trees { SmallTree, without_nul }
import ./driver { Level, Postgres, error_code, transaction }

with fake_net.Network = test_db.network(),
  Net = fake_net.FakeNet {},
  test_db.TestDb = test_db.new([]),
  Database = Postgres {},
  Edits = Postgres {}

test "Postgres refuses a record whose id is taken" { id_examples.check_taken_ids(stored_fleet()) }

test "Postgres refuses a taken id that's written by hand" {
  id_examples.check_writes_by_hand(stored_fleet())
}

test "Postgres frees a deleted record's id at once" {
  id_examples.check_freed_id(
    stored_fleet(),
    statements => transaction(statements, level: each(Level.all)),
  )
}

test "Postgres keeps each hierarchy's ids to itself" {
  _ = stored_fleet()
  id_examples.check_second_hierarchy()
}

test "Postgres undoes all of a write if one of its rows has a taken id" {
  id_examples.check_several_rows()
}

test "Postgres takes an id exactly when no other record has it" (
  tree: SmallTree,
  steps: [IdStep; 12],
) {
  set_time_limit(120s)
  sql_model.check_ids(without_nul(tree), steps)
}

test "an existing Postgres database can gain the id table" { id_examples.check_adding_id_table() }

test "a Postgres database that has one id twice can't gain the id table" {
  id_examples.check_adding_id_table_too_late()
}

test "a writer's search path can't lead Postgres to another id table" {
  schema = stored_fleet()
  _ = run("create schema if not exists elsewhere")
  decoy = `"boat.ids" (id bigint, first_table text)`
  detour = each(
    by_hand(["set local search_path = elsewhere, public", "create table {decoy}"]),
    by_hand(["create temp table {decoy} on commit drop"]),
  )

  statements = detour + store_sql(schema, vehicle("plane", 1))
  expect error_code(transaction(statements, level: each(Level.all))) == "23505"
}

// The tests may not create a second role, so this asks the catalog.
test "the id table's function has its owner's rights, and nobody else may attach it" {
  _ = stored_fleet()
  is_public = "has_function_privilege('public', oid, 'execute')"
  expect run("select prosecdef, {is_public} from pg_proc where proname = 'boat.ids'")
    == [[some(:bool(true)), some(:bool(false))]]

  // A writer needs no right to the function.
  _ = run(`revoke all on function "boat.ids"() from current_user`)
  id_examples.check_taken_ids(fleet_schema())
}

test "a hierarchy can be created again once its tables are dropped" {
  schema = stored_fleet()
  _ = run(`drop table vehicle, truck, bus, boat, plane, yacht, "boat.ids"`)
  create(schema)
}
