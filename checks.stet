// Derives the constraints that keep a table's rows consistent with their kinds.

part of subtypes

// No constraint can require a parent row to have its joined row, so that's only found when the rows
// are read. Nor can one keep an id out of two separate tables, which `create_sql` does by triggers.
pub type Check =
  | unique_id
  // The key that a joined table refers to. Its index also serves a search's condition.
  | unique_kind_and_id
  // The row has a parent row with the same kind and id. Since that row has just one kind, two
  // siblings can't both extend it.
  | parent_row(table: Text)
  | kind_in(kinds: List<Text>)
  | not_null(column: Text)
  | required_for(column: Text, kinds: List<Text>)
  | only_for(column: Text, kinds: List<Text>)

pub fn Table.checks(self) -> List<Check> {
  // The keys are always there.
  claim result.has(:unique_id) and result.has(:unique_kind_and_id)
  claim if @parent is some(parent) {
    any check in result { check is :parent_row(table) and table == parent }
  }

  // The checks pass a row of one of the table's kinds that fills just the columns that it may.
  claim every row: Row {
    passes(row, result)
      == (@kinds.has(row.kind) and every name, column in @columns { fits(row, name, column) })
  }

  var checks: List<Check> = [:unique_id, :unique_kind_and_id]
  if @parent is some(parent) { checks.push(:parent_row(parent)) }
  checks.push(:kind_in(@kinds))
  for name, column in @columns {
    if column.required_by == @kinds {
      checks.push(:not_null(name))
    } else if not column.required_by.is_empty() {
      checks.push(:required_for(name, column.required_by))
    }

    if column.used_by != @kinds { checks.push(:only_for(name, column.used_by)) }
  }

  checks
}

// What the checks mean for one row. The keys are about several rows, so they pass here.
pub spec fn passes(row: Row, checks: [Check]) -> Bool {
  every check in checks {
    match check {
      :unique_id | :unique_kind_and_id | :parent_row(_) => true
      :kind_in(kinds) => kinds.has(row.kind)
      :not_null(column) => row.values.has(column)
      :required_for(column, kinds) => row.values.has(column) or not kinds.has(row.kind)
      :only_for(column, kinds) => kinds.has(row.kind) or not row.values.has(column)
    }
  }
}

spec fn fits(row: Row, name: Text, column: Column) -> Bool {
  if row.values.has(name) {
    column.used_by.has(row.kind)
  } else {
    not column.required_by.has(row.kind)
  }
}

// Each of the row's values has a column of its type.
pub spec fn Table.has_columns_for(self, row: Row) -> Bool {
  every name, value in row.values {
    @columns.get(name) is some(column) and suits(value, column.holds)
  }
}

// The row could be part of a valid record. Its kind is concrete and uses its table, each value
// suits a field that the kind keeps there, and each required field that it keeps there has a value.
pub spec fn Schema.is_valid_row(self, row: Row) -> Bool {
  layout = @layouts.get(row.kind) else return false
  not layout.is_abstract
    and layout.tables.has(row.table)
    and (every name, value in row.values {
      layout.field_in(row.table, name) is some(field) and suits(value, field.holds)
    })
    and every name, field in layout.fields {
      field.table != row.table or field.is_optional or row.values.has(name)
    }
}

internal proof fn checks_suit_kinds(schema: Schema, row: Row) {
  require schema.tables.has(row.table)
  claim schema.is_valid_row(row)
    == (schema.tables[row.table].has_columns_for(row)
      and schema.tables[row.table].kinds.has(row.kind)
      and every name, column in schema.tables[row.table].columns { fits(row, name, column) })

  if schema.layouts.get(row.kind) is some(layout) and not layout.is_abstract {
    prove has_kind_in(schema.tables, row.kind, layout)
  }
}
