// Tests defaults on Postgres.
import fake_net
import subtypes { Value }
import server/test_db
import /tests/any_database/default_examples {
  awkward_defaults, filled_in, note_schema, one_of_each_type,
}
import /tests/any_database/sql_model
import /tests/database { Database, Edits, by_hand, clear, set_up }
import /tests/trees { SmallTree, without_nul }
import ./driver { Level, Postgres, transaction }

with fake_net.Network = test_db.network(),
  Net = fake_net.FakeNet {},
  test_db.TestDb = test_db.new([]),
  Database = Postgres {},
  Edits = Postgres {}

test "Postgres gives an inherited field its default in each table" {
  default_examples.check_inherited_default()
}

test "Postgres fills in a joined row's default" { default_examples.check_joined_default() }

test "on Postgres, a required field that has a default is still required" {
  default_examples.check_still_required()
}

test "Postgres gives no default to a record that the package writes" {
  default_examples.check_optional_default()
}

test "Postgres gives no record the default of a field that its kind lacks" {
  default_examples.check_default_of_another_kind()
}

test "Postgres gives no record a default that the description has lost" {
  default_examples.check_dropped_defaults()
}

test "Postgres returns exactly the default that was given" {
  default_examples.check_defaults_return(each(one_of_each_type, awkward_defaults()))
}

test "Postgres keeps the sign of a default of -0.0" {
  schema = note_schema([:float(-0.0)])
  set_up(schema)
  expect filled_in(schema) is [:float(zero)] and zero.bits() == 1 << 63
}

test "a default is the same if Postgres takes a backslash for an escape" {
  schema = note_schema(awkward_defaults())
  clear()
  setting: List<Text> = ["set local standard_conforming_strings = off"]
  statements = by_hand(setting + schema.create_sql(:postgres))
  expect transaction(statements, level: each(Level.all)) == :ended(:saved)
  expect filled_in(schema) == awkward_defaults()
}

test "Postgres returns any default exactly" (values: [Value; 8], seed: u64) {
  set_time_limit(120s)
  default_examples.check_generated_defaults(values, seed)
}

test "Postgres fills in the model's defaults" (tree: SmallTree, present: u8) {
  set_time_limit(120s)
  sql_model.check_defaults(without_nul(tree), present)
}

test "Postgres stores exactly the record, whatever defaults its tables have" (
  tree: SmallTree,
  present: u8,
) {
  set_time_limit(120s)
  sql_model.check_other_defaults(without_nul(tree), present)
}

test "Postgres fills in its widest table" { default_examples.check_wide_table(1600) }
test "Postgres returns a default of over a megabyte" { default_examples.check_long_defaults() }
