// Puts a wide hierarchy, a deep one and many records through each of the package's calls.
import subtypes { Dialect, Field, Kind, Parent, Record, Schema, Value }

// Kind n has the one field f{n}, and the kinds below the root have `parent_of` as their parent.
fn hierarchy(size: Size, parent_of: fn(Int) -> Parent, default: Value? = none) -> Schema {
  Schema.new(List.filled_by(size, n => Kind {
    name: "k{n}",
    parent: if n == 0 { none } else { parent_of(n) },
    fields: [Field { name: "f{n}", holds: :int, is_optional: true, default }],
  }))
}

fn mixed_parent(n: Int) -> Parent {
  name = "k{(n - 1) / 100}"
  match n % 3 {
    0 => :shared(name)
    1 => :joined(name)
    else => :separate(name)
  }
}

fn exercise(schema: Schema, kind_count: Size, record_count: Size) {
  id_tables = if schema.tables.count((_, table) => table.parent is none) > 1 { 1 } else { 0 }
  for dialect in Dialect.all {
    created = schema.create_sql(dialect).count(text => text.starts_with("create table"))
    if created != schema.tables.size + id_tables { panic("a table is missing") }
  }

  plan = schema.plan("k0")
  if plan.sum(scan => scan.kinds.size) != kind_count { panic("a kind isn't covered once") }
  if schema.select_sql("k0").size != plan.size { panic("a query is missing") }

  records = List.filled_by(record_count, id => Record(id, "k{id % kind_count}", [
    ("f{id % kind_count}", :int(id)),
  ]))
  rows = records.flat_map(record => schema.to_rows(record))
  if schema.to_records(rows) != records { panic("a record didn't return") }
  if records.sum(record => schema.insert_sql(record, :postgres).size) != rows.size {
    panic("an insert is missing")
  }

  for record in records[..kind_count] {
    exercise_edits(schema, record, records[(record.id + 1) % kind_count])
  }
}

// Changes a record to another's kind, deletes it and removes its id.
fn exercise_edits(schema: Schema, record: Record, other: Record) {
  changed = Record { ..other, id: record.id }
  for dialect in Dialect.all {
    for statements in [
      schema.change_sql(record, changed, dialect),
      schema.delete_sql(record, dialect),
    ] {
      compared = statements.count(statement => statement.if_empty is :stale)
      if compared != schema.tables_of(record.kind).size { panic("a row isn't compared") }
    }

    deleted = schema.remove_sql(record.id, dialect).count(each => each.text.starts_with("delete"))
    if deleted != schema.tables.size { panic("a row isn't removed") }
  }
}

fn main() {
  exercise(hierarchy(2000, mixed_parent), 2000, 100_000)
  exercise(hierarchy(2000, mixed_parent, default: :int(-1)), 2000, 100_000)
  exercise(hierarchy(300, n => :joined("k{n - 1}")), 300, 600)
}
