// What any database has to do when tables are very wide, or there are very many.
import subtypes { Field, Kind, Record, Schema, Value }
import /tests/database { change, delete, remove, search, set_up, store }

// Both tables have as many columns as `width`, counting the id and the kind.
pub fn check_edited_wide_table(width: Size) {
  fields = List.filled_by(width - 2, n => Field { name: "f{n}", holds: :bool, is_optional: true })
  schema = Schema.new([Kind { name: "a", fields }, Kind { name: "b", parent: :separate("a") }])
  full = Record(1, "a", fields.map(field => (field.name, Value.bool(true))))
  var without_last = copy full
  _ = without_last.values.swap_remove("f{width - 3}")
  moved = Record { ..without_last, kind: "b" }

  set_up(schema, [full])
  expect delete(schema, without_last) == :stale
  expect change(schema, full, without_last) == :saved
  expect change(schema, without_last, moved) == :saved
  expect search(schema, "a") == [moved]
}

// The kinds k0 to k599 each have a table of their own.
pub fn many_tables() -> Schema {
  Schema.new(List.filled_by(600, n => Kind {
    name: "k{n}",
    parent: if n == 0 { none } else { :separate("k0") },
  }))
}

// The stale copy and the removal each look in every table.
pub fn check_edits_among_many_tables() {
  schema = many_tables()
  first = Record(1, "k0", [])
  set_up(schema, [first])
  expect change(schema, first, Record(1, "k599", [])) == :saved
  expect delete(schema, first) == :stale
  remove(schema, 1)
  store(schema, first)
}
