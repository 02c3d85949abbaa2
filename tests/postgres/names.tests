// Tests a description's names on Postgres.
import fake_net
import subtypes { Field, Kind, Schema }
import server/test_db
import /tests/any_database/name_examples
import /tests/database { Database, Edits, set_up, texts_from }
import ./driver { Postgres }

with fake_net.Network = test_db.network(),
  Net = fake_net.FakeNet {},
  test_db.TestDb = test_db.new([]),
  Database = Postgres {},
  Edits = Postgres {}

test "Postgres takes the awkward names that a description may have" {
  for name in name_examples.awkward_joined_names { name_examples.check_name(name) }
}

test "Postgres edits records whose tables and fields have awkward names" {
  set_time_limit(120s)
  for name in name_examples.awkward_names { name_examples.check_edited_name(name) }
}

test "on Postgres, an id table's name has a hash only if it would be too long" {
  name_examples.check_long_id_table_names()
}

test "no two id tables have the same name on Postgres" {
  name_examples.check_id_table_names(name_examples.awkward_names + name_examples.close_names)
}

test "each name that Postgres has taken is refused" {
  // The indexes of two long names are cut short and numbered.
  long = "a".repeat(62)
  schema = Schema.new([
    Kind { name: "a" },
    Kind { name: "{long}b", parent: :joined("a") },
    Kind { name: "{long}c", parent: :joined("a") },
  ])

  set_up(schema)
  relations = texts_from("select relname::text from pg_class where pg_table_is_visible(oid)")
  expect relations.has("pg_class") and relations.any(name => name.ends_with("_pkey1"))

  // The driver makes st_turn for itself.
  for name in relations.filter(each => not schema.tables.has(each) and each != "st_turn") {
    expect Schema.new([Kind { name }]) fails :reserved_table(_, _)
  }

  columns = texts_from("select attname::text from pg_attribute where attrelid = 'a'::regclass")
  expect columns.has("xmin")
  for name in columns {
    expect Schema.new([Kind { name: "a", fields: [Field { name, holds: :int }] }]) fails _
  }
}
