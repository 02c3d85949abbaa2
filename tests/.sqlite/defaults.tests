// Tests defaults on SQLite.
import subtypes { Value }
import /tests/any_database/default_examples { awkward_defaults, one_of_each_type }
import /tests/any_database/sql_model
import /tests/database { Database, Edits }
import /tests/trees { SmallTree }
import ./driver { Sqlite }

with Database = process("run_sqlite.py")
with Edits = Sqlite {}

test "SQLite gives an inherited field its default in each table" {
  default_examples.check_inherited_default()
}

test "SQLite fills in a joined row's default" { default_examples.check_joined_default() }

test "on SQLite, a required field that has a default is still required" {
  default_examples.check_still_required()
}

test "SQLite gives no default to a record that the package writes" {
  default_examples.check_optional_default()
}

test "SQLite gives no record the default of a field that its kind lacks" {
  default_examples.check_default_of_another_kind()
}

test "SQLite gives no record a default that the description has lost" {
  default_examples.check_dropped_defaults()
}

test "SQLite returns exactly the default that was given" {
  default_examples.check_defaults_return(each(one_of_each_type, awkward_defaults()))
}

test "SQLite returns any default exactly" (values: [Value; 8], seed: u64) {
  default_examples.check_generated_defaults(values, seed)
}

test "SQLite fills in the model's defaults" (tree: SmallTree, present: u8) {
  sql_model.check_defaults(tree, present)
}

test "SQLite stores exactly the record, whatever defaults its tables have" (
  tree: SmallTree,
  present: u8,
) {
  sql_model.check_other_defaults(tree, present)
}

test "SQLite fills in its widest table" { default_examples.check_wide_table(2000) }
test "SQLite returns a default of over a megabyte" { default_examples.check_long_defaults() }
