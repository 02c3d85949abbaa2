// Writes the SQL that stores a record, and the SQL for each write to one row.

part of subtypes

// Returns the statements that store a record. Run them in order, in one transaction.
pub fn Schema.insert_sql(self, record: Record, dialect: Dialect) -> List<Insert> fails Problem {
  rows = @to_rows(record)
  if dialect is :postgres { check_no_nul(record.values) }
  rows.map(row => @tables[row.table].insert_sql(row, dialect))
}

// Postgres has no text with a NUL in it, and a driver that passes C strings would cut it short.
fn check_no_nul(values: Map<Text, Value>) fails Problem {
  for name, value in values {
    if value is :text(text) and text.has(0) { fail :nul_in_text(name) }
  }
}

fn Table.insert_sql(self, row: Row, dialect: Dialect) -> Insert {
  var columns: List<Text> = [quoted(id_column), quoted(kind_column)]
  var values: List<Value> = [:int(row.id), :text(row.kind)]
  for name, value in row.values {
    columns.push(quoted(name))
    values.push(value)
  }

  var cells = List.filled_by(values.size, at => placeholder(at + 1, dialect))

  // Left out, a column would get its table's default, even one that the description doesn't have.
  for name, _ in @columns {
    if not row.values.has(name) {
      columns.push(quoted(name))
      cells.push("null")
    }
  }

  text = "insert into {quoted(@name)} ({columns.join(", ")}) values ({cells.join(", ")})"
  Insert { text, values }
}

fn Table.insert_row_sql(self, row: Row, dialect: Dialect) -> Statement {
  Insert { text, values } = @insert_sql(row, dialect)
  Statement { text, values }
}

// It sets every column, so that nothing of the old record is left behind.
fn Table.update_sql(self, row: Row, dialect: Dialect) -> Statement {
  var parameters = Parameters { dialect }
  settings = parameters.cells(self, row).map(((column, cell)) => "{column} = {cell}").join(", ")
  text = "update {quoted(@name)} set {settings} where {parameters.has_id(row.id)}"
  Statement { text, values: parameters.values }
}

fn delete_row_sql(table: Str, id: Int, dialect: Dialect) -> Statement {
  var parameters = Parameters { dialect }
  text = "delete from {quoted(table)} where {parameters.has_id(id)}"
  Statement { text, values: parameters.values }
}

// Replaces a record's first row with one in this table, on Postgres. It's one statement so that the
// id table's triggers run after both writes. Between two, another transaction could insert the id
// here and wait for the id table, and this one would deadlock with it. The insert reads the
// delete's result, which makes the delete come first.
fn Table.move_sql(self, row: Row, from: Str) -> Statement {
  var parameters = Parameters { dialect: :postgres }
  id = quoted(id_column)
  delete = "delete from {quoted(from)} where {parameters.has_id(row.id)} returning {id}"
  (columns, cells) = parameters.lists(self, row)
  text = "with gone as ({delete}) insert into {quoted(@name)} ({id}, {columns})"
    + " values ((select {id} from gone), {cells})"

  Statement { text, values: parameters.values }
}
