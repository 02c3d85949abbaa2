// What a statement is, and the pieces of SQL that the other parts build theirs from. Running them
// is left to the caller.

part of subtypes

pub type Dialect = postgres | sqlite

// The values are sent as parameters, one for each placeholder in the text.
pub data Insert { text: Text, values: List<Value> }

// Run each statement in order, in one transaction, and do as `if_empty` says if it returns no row.
// If one fails, roll back.
pub data Statement { text: Text, values: List<Value> = [], if_empty: IfEmpty = :go_on }

pub type IfEmpty =
  | go_on      // It isn't a query, so it never returns one.
  | stale      // The copy is stale. Run no more statements, and roll back.
  | run(Text)  // Run this statement, which has no parameters, and then go on.

// Gathers a statement's values as its text is written.
type Parameters { dialect: Dialect, values: List<Value> = [] }

// Returns the value's placeholder.
fn Parameters.add(edit self, value: Value) -> Text {
  @values.push(value)
  placeholder(@values.size, @dialect)
}

fn Parameters.has_id(edit self, id: Int) -> Text { "{quoted(id_column)} = {@add(:int(id))}" }

// Returns each of the table's columns after the id, and the SQL for what the row has there.
fn Parameters.cells(edit self, table: Table, row: Row) -> List<(Text, Text)> {
  var cells: List<(Text, Text)> = [(quoted(kind_column), @add(:text(row.kind)))]
  for name, _ in table.columns {
    cells.push(
      (quoted(name), if row.values.get(name) is some(value) { @add(value) } else { "null" })
    )
  }

  cells
}

// Returns the same as two SQL lists.
fn Parameters.lists(edit self, table: Table, row: Row) -> (Text, Text) {
  cells = @cells(table, row)
  (cells.map(((column, _)) => column).join(", "), cells.map(((_, cell)) => cell).join(", "))
}

fn placeholder(number: Int, dialect: Dialect) -> Text {
  match dialect {
    :postgres => "${number}"
    :sqlite => "?"
  }
}

// Every name in a Schema has passed check_name, so these have nothing to escape.
fn quoted(name: Str) -> Text { "\"{name}\"" }

fn texts_sql(names: [Text]) -> Text { names.map(name => "'{name}'").join(", ") }

fn kind_in_sql(kinds: [Text]) -> Text { "{quoted(kind_column)} in ({texts_sql(kinds)})" }
