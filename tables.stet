// Derives the tables that a hierarchy needs.

part of subtypes

// Every table begins with these two columns: the record's id, and the name of its exact kind.
pub const id_column = "id"
pub const kind_column = "kind"

pub type Table {
  pub readonly name: Text,
  // The table that this one extends.
  pub readonly parent: Text?,
  // The kinds whose records have a row here. None of them is abstract.
  pub readonly kinds: List<Text> = [],
  // The columns after the id and the kind, by name.
  pub readonly columns: Map<Text, Column> = Map(),
}
  claim every _, column in @columns {
    every kind in column.required_by { column.used_by.has(kind) }
  }

pub data Column {
  holds: ValueType,
  // The kinds that may have a value here, and those of them that must.
  used_by: List<Text> = [],
  required_by: List<Text> = [],
  // A row of any kind gets this if its insert leaves the column out, so write each null.
  default: Value? = none,
}

// Only concrete kinds count, so there's no table or column that no record could use.
fn derive_tables(layouts: Map<Text, Layout>) -> Map<Text, Table> fails SchemaError {
  claim if succeeds { tables_suit(result, layouts) }

  var tables = Map<Text, Table>()
  for kind, layout in layouts {
    invariant every each: Text {
      if layouts.get(each) is some(done) and not done.is_abstract and not _rest.has(each) {
        has_kind_in(tables, each, done)
      } else {
        lacks_kind(tables, each)
      }
    }

    if not layout.is_abstract { add_kind(edit tables, kind, layout) }
  }

  tables
}

fn add_kind(edit tables: Map<Text, Table>, kind: Text, layout: Layout) fails SchemaError {
  proved require lacks_kind(tables, kind)
  proved require every name, table in tables { table.name == name }
  claim if succeeds {
    every name, table in tables { table.name == name }
  }

  claim if succeeds { has_kind_in(tables, kind, layout) }
  claim if succeeds {
    every other: Text { other == kind or is_unchanged(old tables, tables, other) }
  }

  var parent: Text? = none
  for name in layout.tables {
    invariant every each: Text {
      has_row(tables, each, kind) == (layout.tables.has(each) and not _rest.has(each))
    }

    invariant every other: Text { other == kind or is_unchanged(old tables, tables, other) }

    tables.get_or_insert(name, Table { name, parent }).kinds.push(kind)
    parent = name
  }

  for name, field in layout.fields {
    invariant every each: Text { has_row(tables, each, kind) == layout.tables.has(each) }
    invariant every each: Text {
      every column: Text {
        use_of(tables, each, column, kind)
          == if _rest.has(column) { none } else { layout.field_in(each, column) }
      }
    }

    invariant every other: Text { other == kind or is_unchanged(old tables, tables, other) }

    tables[field.table].add_field(kind, name, field)
  }
}

// Kinds in one table share a column if their fields have the same name, type and default.
fn Table.add_field(edit self, kind: Str, name: Str, field: StoredField) fails SchemaError {
  edit column = @columns.get_or_insert(name, Column { holds: field.holds, default: field.default })
  if column.holds != field.holds { fail :column_clash(field.table, name) }
  if column.default != field.default { fail :default_clash(field.table, name) }
  column.used_by.push(kind)
  if not field.is_optional { column.required_by.push(kind) }
}

// Each table has just the concrete kinds that have a row in it, and just the fields that they keep
// there.
spec fn tables_suit(tables: Map<Text, Table>, layouts: Map<Text, Layout>) -> Bool {
  (every name, table in tables { table.name == name }) and every kind: Text {
    if layouts.get(kind) is some(layout) and not layout.is_abstract {
      has_kind_in(tables, kind, layout)
    } else {
      lacks_kind(tables, kind)
    }
  }
}

// The kind has a column for the field, and any such column has the field's default, or lack of one.
spec fn shows_default(tables: Map<Text, Table>, kind: Text, field: Field) -> Bool {
  (any table: Text { use_of(tables, table, field.name, kind) is not none }) and every table: Text {
    if use_of(tables, table, field.name, kind) is some(used) { used.default == field.default }
  }
}

proof fn columns_show_defaults(tables: Map<Text, Table>, kind: Text, layout: Layout, owner: Kind) {
  claim if has_kind_in(tables, kind, layout) and layout.has_fields_of(owner) {
    every field in owner.fields { shows_default(tables, kind, field) }
  }
}

spec fn has_kind_in(tables: Map<Text, Table>, kind: Text, layout: Layout) -> Bool {
  (every table: Text { has_row(tables, table, kind) == layout.tables.has(table) })
    and every table: Text {
      every column: Text {
        use_of(tables, table, column, kind) == layout.field_in(table, column)
      }
    }
}

spec fn lacks_kind(tables: Map<Text, Table>, kind: Text) -> Bool {
  (every table: Text { not has_row(tables, table, kind) }) and every table: Text {
    every column: Text { use_of(tables, table, column, kind) is none }
  }
}

spec fn is_unchanged(before: Map<Text, Table>, after: Map<Text, Table>, kind: Text) -> Bool {
  (every table: Text { has_row(after, table, kind) == has_row(before, table, kind) })
    and every table: Text {
      every column: Text {
        identical(use_of(after, table, column, kind), use_of(before, table, column, kind))
      }
    }
}

spec fn has_row(tables: Map<Text, Table>, table: Text, kind: Text) -> Bool {
  tables.get(table) is some(found) and found.kinds.has(kind)
}

// The field that a column holds for a kind, as the table tells it.
spec fn use_of(tables: Map<Text, Table>, table: Text, name: Text, kind: Text) -> StoredField? {
  column = try (try tables.get(table)).columns.get(name)
  if not column.used_by.has(kind) { return none }
  is_optional = not column.required_by.has(kind)
  StoredField { table, holds: column.holds, is_optional, default: column.default }
}

spec fn Layout.field_in(self, table: Text, name: Text) -> StoredField? {
  field = try @fields.get(name)
  if field.table == table { field } else { none }
}
