// Writes the SQL that creates a hierarchy's tables.

part of subtypes

// Returns the statements that create the tables, any id table, and the triggers, in the order to
// run them.
pub fn Schema.create_sql(self, dialect: Dialect) -> List<Text> {
  var statements = @tables.map((_, table) => table.create_sql(dialect))
  if @id_table() is some(ids) { statements.append(ids.create_sql(dialect)) }
  if dialect is :sqlite { statements.append(@triggers_sql()) }
  statements
}

fn Table.create_sql(self, dialect: Dialect) -> Text {
  var lines: List<Text> = [
    "{column_sql(id_column, :int, dialect)} not null",
    "{column_sql(kind_column, :text, dialect)} not null",
  ]

  for name, column in @columns {
    var line = column_sql(name, column.holds, dialect)
    if column.default is some(value) { line.add(" default {literal_sql(value, dialect)}") }
    lines.push(line)
  }

  for check in @checks() { lines.push(check.sql()) }

  // Unless a table is strict, SQLite lets any column hold any type.
  options = if dialect is :sqlite { " strict" } else { "" }
  "create table {quoted(@name)} (\n  {lines.join(",\n  ")}\n){options}"
}

// Where the database's type has more values than the field's, a check rules the others out.
fn column_sql(name: Str, holds: ValueType, dialect: Dialect) -> Text {
  column = "{quoted(name)} {type_sql(holds, dialect)}"
  match (holds, dialect) {
    (:bool, :sqlite) => "{column} check ({quoted(name)} in (0, 1))"
    (:float, :postgres) => "{column} check ({quoted(name)} <> 'NaN')"
    else => column
  }
}

// A SQLite primary key that's spelled `integer` would replace a null with an id of its own
// choosing.
table type_sql(holds: ValueType, dialect: Dialect) -> Str {
  :bool         | :postgres => "boolean"
  :int          | :postgres => "bigint"
  :float        | :postgres => "double precision"
  :bytes        | :postgres => "bytea"
  :bool or :int | :sqlite   => "int"
  :float        | :sqlite   => "real"
  :bytes        | :sqlite   => "blob"
  :text         | _         => "text"
}

fn Check.sql(self) -> Text {
  key = "{quoted(kind_column)}, {quoted(id_column)}"
  match self {
    :unique_id => "primary key ({quoted(id_column)})"
    :unique_kind_and_id => "unique ({key})"
    :parent_row(table) => "foreign key ({key}) references {quoted(table)} ({key}) on delete cascade"
    :kind_in(kinds) => "check ({kind_in_sql(kinds)})"
    :not_null(column) => "check ({quoted(column)} is not null)"
    :required_for(column, kinds) =>
      "check ({quoted(column)} is not null or not ({kind_in_sql(kinds)}))"
    :only_for(column, kinds) => "check ({quoted(column)} is null or {kind_in_sql(kinds)})"
  }
}
