// Tests a description's names on SQLite.
import subtypes { Field, Kind, Record, Schema }
import /tests/any_database/name_examples
import /tests/database { Database, Edits, clear, delete, refusal, run, search, set_up, store }
import ./driver { Sqlite }
import ./keys { set_keys }

with Database = process("run_sqlite.py")
with Edits = Sqlite {}

test "SQLite takes the awkward names that a description may have" {
  for name in name_examples.awkward_joined_names {
    name_examples.check_name(name)
    set_keys(false)
    expect refusal("delete from \"{name}\" where id = 2") == :foreign_key
    expect refusal("update \"{name}\" set id = 3 where id = 1") == :foreign_key
    expect refusal("delete from \"{name}\" where id = 1") is none
  }
}

test "SQLite edits records whose tables and fields have awkward names" {
  set_time_limit(120s)
  for name in name_examples.awkward_names { name_examples.check_edited_name(name) }
}

test "on SQLite, an id table's name has a hash only if it would be too long" {
  name_examples.check_long_id_table_names()
}

test "no two id tables have the same name on SQLite" {
  name_examples.check_id_table_names(name_examples.awkward_names + name_examples.close_names)
}

test "a kind named old keeps its records when another is deleted, unless it's refused" {
  stock = Kind { name: "stock", fields: [Field { name: "title", holds: :text }] }
  joined = Kind {
    name: "old",
    parent: :joined("stock"),
    fields: [Field { name: "wear", holds: :int }],
  }

  kind = each(
    joined,
    Kind { ..joined, parent: :shared("stock") },
    Kind { ..joined, parent: :separate("stock") },
    Kind { ..joined, table: "used" },
  )

  schema = Schema.new([stock, kind]) catch _ {
    expect kind == joined
    return
  }

  kept = [
    Record(1, "old", [("title", :text("a")), ("wear", :int(10))]),
    Record(2, "old", [("title", :text("b")), ("wear", :int(20))]),
  ]

  third = Record(3, "stock", [("title", :text("c"))])
  set_up(schema, kept + [third])
  expect delete(schema, third) == :saved
  expect search(schema, "stock") == kept
}

test "a joined table named old is safe once it's renamed, as README.md says" {
  stock = Kind { name: "stock" }
  used = Kind { name: "worn", parent: :joined("stock"), table: "used" }
  schema = Schema.new([stock, used, Kind { name: "scrap", parent: :joined("worn") }])
  clear()
  for text in schema.create_sql(:sqlite) { _ = run(text.replace("used", "old")) }
  _ = run(`alter table "old" rename to "used"`)
  set_keys(each(true, false))

  records = [Record(1, "worn", []), Record(2, "scrap", []), Record(3, "scrap", [])]
  for record in records { store(schema, record) }
  expect delete(schema, records[2]) == :saved
  expect search(schema, "stock") == records[..2]
  expect refusal("insert into used values (9, 'worn')") == :foreign_key
}

test "on SQLite, no table's name lets an edit touch another record" {
  set_time_limit(120s)
  name = each(name_examples.words_of_the_sql() + name_examples.awkward_names)
  name_examples.check_other_records(each(name, name.upper_ascii()), each(true, false))
}
