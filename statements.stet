// Writes the SQL that creates a hierarchy's tables and inserts its records. Running it is left to
// the caller.

part of subtypes

pub type Dialect = postgres | sqlite

// The values are sent as parameters, one for each placeholder in the text.
pub data Insert { text: Text, values: List<Value> }

// Returns the statements that create the tables, any id table, and the triggers, in the order to
// run them.
pub fn Schema.create_sql(self, dialect: Dialect) -> List<Text> {
  var statements = @tables.map((_, table) => table.create_sql(dialect))
  if @id_table() is some(ids) { statements.append(ids.create_sql(dialect)) }
  if dialect is :sqlite { statements.append(@triggers_sql()) }
  statements
}

// Returns the statements that store a record. Run them in order, in one transaction.
pub fn Schema.insert_sql(self, record: Record, dialect: Dialect) -> List<Insert> fails Problem {
  rows = @to_rows(record)
  if dialect is :postgres { check_no_nul(record.values) }
  rows.map(row => @tables[row.table].insert_sql(row, dialect))
}

// Postgres has no text with a NUL in it, and a driver that passes C strings would cut it short.
fn check_no_nul(values: Map<Text, Value>) fails Problem {
  for name, value in values {
    if value is :text(text) and text.has(0) { fail :nul_in_text(name) }
  }
}

fn Table.create_sql(self, dialect: Dialect) -> Text {
  var lines: List<Text> = [
    "{column_sql(id_column, :int, dialect)} not null",
    "{column_sql(kind_column, :text, dialect)} not null",
  ]

  for name, column in @columns {
    var line = column_sql(name, column.holds, dialect)
    if column.default is some(value) { line.add(" default {literal_sql(value, dialect)}") }
    lines.push(line)
  }

  for check in @checks() { lines.push(check.sql()) }

  // Unless a table is strict, SQLite lets any column hold any type.
  options = if dialect is :sqlite { " strict" } else { "" }
  "create table {quoted(@name)} (\n  {lines.join(",\n  ")}\n){options}"
}

// Where the database's type has more values than the field's, a check rules the others out.
fn column_sql(name: Str, holds: ValueType, dialect: Dialect) -> Text {
  column = "{quoted(name)} {type_sql(holds, dialect)}"
  match (holds, dialect) {
    (:bool, :sqlite) => "{column} check ({quoted(name)} in (0, 1))"
    (:float, :postgres) => "{column} check ({quoted(name)} <> 'NaN')"
    else => column
  }
}

// A SQLite primary key that's spelled `integer` would replace a null with an id of its own
// choosing.
table type_sql(holds: ValueType, dialect: Dialect) -> Str {
  :bool         | :postgres => "boolean"
  :int          | :postgres => "bigint"
  :float        | :postgres => "double precision"
  :bytes        | :postgres => "bytea"
  :bool or :int | :sqlite   => "int"
  :float        | :sqlite   => "real"
  :bytes        | :sqlite   => "blob"
  :text         | _         => "text"
}

fn Check.sql(self) -> Text {
  key = "{quoted(kind_column)}, {quoted(id_column)}"
  match self {
    :unique_id => "primary key ({quoted(id_column)})"
    :unique_kind_and_id => "unique ({key})"
    :parent_row(table) => "foreign key ({key}) references {quoted(table)} ({key}) on delete cascade"
    :kind_in(kinds) => "check ({kind_in_sql(kinds)})"
    :not_null(column) => "check ({quoted(column)} is not null)"
    :required_for(column, kinds) =>
      "check ({quoted(column)} is not null or not ({kind_in_sql(kinds)}))"
    :only_for(column, kinds) => "check ({quoted(column)} is null or {kind_in_sql(kinds)})"
  }
}

fn Table.insert_sql(self, row: Row, dialect: Dialect) -> Insert {
  var columns: List<Text> = [quoted(id_column), quoted(kind_column)]
  var values: List<Value> = [:int(row.id), :text(row.kind)]
  for name, value in row.values {
    columns.push(quoted(name))
    values.push(value)
  }

  var cells = List.filled_by(values.size, at => placeholder(at + 1, dialect))

  // Left out, a column would get its table's default, even one that the description doesn't have.
  for name, _ in @columns {
    if not row.values.has(name) {
      columns.push(quoted(name))
      cells.push("null")
    }
  }

  text = "insert into {quoted(@name)} ({columns.join(", ")}) values ({cells.join(", ")})"
  Insert { text, values }
}

fn placeholder(number: Int, dialect: Dialect) -> Text {
  match dialect {
    :postgres => "${number}"
    :sqlite => "?"
  }
}

// Every name in a Schema has passed check_name, so these have nothing to escape.
fn quoted(name: Str) -> Text { "\"{name}\"" }

fn texts_sql(names: [Text]) -> Text { names.map(name => "'{name}'").join(", ") }

fn kind_in_sql(kinds: [Text]) -> Text { "{quoted(kind_column)} in ({texts_sql(kinds)})" }
