// What any database has to do with the names that a description may have.
import subtypes { Field, Kind, Record, Schema }
import /tests/awkward_fleet { awkward_fleet_schema, awkward_records }
import /tests/database {
  Database, change, create, create_sql, delete, ids_in, refusal_to_store, remove, run, search,
  set_up, store,
}
import /tests/fleet { stored_fleet }

// These are close to the names that are refused, or mean something else to a database.
pub const awkward_names: List<Text> = [
  "xMin",
  "x_min",
  "oid",
  "rowid",
  "_rowid_",
  "sqlite",
  "sqlitejob",
  "my_sqlite_job",
  "PG_class",
  "pg",
  "pkey",
  "a_PKEY",
  "a_pkeys",
  "api_key",
  "a_kind_check",
  "a_kind_id_fkey",
  "_a",
  "text",
  "bigint",
  "select",
  "null",
  "true",
  "count",
  "main",
  "public",
  "json_each",
  "new",
  "old",
  "other",
  "gone",
  "found",
  "earlier",
  "latest",
  "1",
  " ",
  "--",
  "É",
  "a".repeat(63),
  "é".repeat(31),
]

pub const awkward_joined_names = awkward_names.filter(name => name != "old")

// Uses the name for a kind, its table and its field, between two other joined tables.
pub fn check_name(name: Text) {
  schema = Schema.new([
    Kind { name: "a" },
    Kind { name, parent: :joined("a"), fields: [Field { name, holds: :int }] },
    Kind { name: "z", parent: :joined(name) },
  ])

  stored = [Record(1, name, [(name, :int(7))]), Record(2, "z", [(name, :int(8))])]
  set_up(schema, stored)
  expect search(schema, "a") == stored
  expect search(schema, name, having: (name, :int(8))) == stored[1..]
}

// Uses the name for a kind, its field, and the table that it begins in.
pub fn check_edited_name(name: Text) {
  schema = Schema.new([
    Kind { name: "🦀" },
    Kind { name, parent: :separate("🦀"), fields: [Field { name, holds: :int }] },
  ])

  crab = Record(1, "🦀", [])
  seven = Record(1, name, [(name, :int(7))])
  eight = Record(1, name, [(name, :int(8))])
  set_up(schema, [crab])
  expect change(schema, crab, seven) == :saved and change(schema, seven, eight) == :saved
  expect delete(schema, seven) == :stale and delete(schema, crab) == :stale
  expect change(schema, eight, crab) == :saved
  remove(schema, 1)
  store(schema, seven)
}

// Any of the words in the package's own SQL could be taken for a table of that name.
pub fn words_of_the_sql() -> List<Text> {
  schema = awkward_fleet_schema()
  dialect = Database.dialect()
  edits = schema.change_sql(awkward_records[4], Record { ..awkward_records[7], id: 3 }, dialect)
    + schema.delete_sql(awkward_records[4], dialect)
    + schema.remove_sql(3, dialect)

  texts = schema.create_sql(dialect)
    + edits.map(statement => statement.text)
    + edits.filter_map(statement => if statement.if_empty is :run(text) { text } else { none })

  var words = Set<Text>()
  for text in texts {
    for word in text.split_in(between_words) {
      if not word.is_empty() { words.add(word) }
    }
  }

  words.keys()
}

const between_words = ascii_set_where(c => not (c.is_letter() or c == '_'))

// Either the name is refused, or no edit touches another record. The named table is in the middle
// of a chain of joined tables if `is_joined`, and otherwise begins one.
pub fn check_other_records(name: Text, is_joined: Bool) {
  schema = Schema.new([
    Kind { name: "k0" },
    Kind {
      name: "k1",
      parent: if is_joined { :joined("k0") } else { :separate("k0") },
      table: name,
    },
    Kind { name: "k2", parent: :joined("k1") },
    Kind { name: "k3", parent: :separate("k0") },
  ]) catch _ {
    return
  }

  others = [Record(1, "k1", []), Record(2, "k2", [])]
  (first, last) = (Record(3, "k0", []), Record(3, "k2", []))
  set_up(schema, others + [first])
  expect change(schema, first, last) == :saved and delete(schema, last) == :saved
  store(schema, last)
  remove(schema, 3)
  store(schema, first)
  expect delete(schema, first) == :saved
  expect search(schema, "k0") == others
}

// A database keeps its id table from one version of the package to the next, so the hash is fixed.
pub fn check_long_id_table_names() {
  for (root, id_table) in [
    ("b".repeat(60), "b".repeat(42) + ".6f785f2ab65f6f25.ids"),
    ("b".repeat(59), "b".repeat(59) + ".ids"),
  ] {
    schema = Schema.new([Kind { name: root }, Kind { name: "c", parent: :separate(root) }])
    expect create_sql(schema).any(text => text.starts_with("create table \"{id_table}\" ("))
    set_up(schema, [Record(1, "c", [])])
    expect ids_in(id_table) == [1]
  }
}

// These are like an id table's name, or differ only where Postgres would cut one short.
pub const close_names: List<Text> = ["ids", "boat_ids", "boatids", "first_table"]
  + List.filled_by(7, extra => "b".repeat(57 + extra))
  + ["b".repeat(62) + "c", "b" + "é".repeat(31), "b" + "é".repeat(30) + "è"]

// Puts a hierarchy for each name in one database. They all have the same kinds, and the name is
// that of the table which the id table is named after.
pub fn check_id_table_names(names: [Text]) {
  _ = stored_fleet()
  for at, name in names {
    schema = Schema.new([
      Kind { name: "item", is_abstract: true },
      Kind { name: "a", parent: :separate("item"), table: name },
      Kind { name: "b", parent: :separate("item"), table: "🦀{at}" },
    ])

    create(schema, [Record(1, "a", [])])
    expect refusal_to_store(schema, Record(1, "b", [])) == :unique
    _ = run("update \"{name}\" set id = 2")
    store(schema, Record(1, "b", []))
    _ = run("delete from \"{name}\"")
    store(schema, Record(2, "b", []))
  }
}
