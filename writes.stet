// Writes the SQL that stores a record, and the SQL for each write to one row.

part of subtypes

// Returns the statements that store a record. Run them in order, in one transaction.
pub fn Schema.insert_sql(self, record: Record, dialect: Dialect) -> List<Insert> fails Problem {
  rows = @to_rows(record)
  if dialect is :postgres { check_no_nul(record.values) }
  rows.map(row => @tables[row.table].insert_sql(row, dialect))
}

// Postgres has no text with a NUL in it, and a driver that passes C strings would cut it short.
fn check_no_nul(values: Map<Text, Value>) fails Problem {
  for name, value in values {
    if value is :text(text) and text.has(0) { fail :nul_in_text(name) }
  }
}

// The row's values come first, in its own order. The other columns are named too, since one that
// was left out would get its table's default, even if the description doesn't have that.
fn Table.insert_sql(self, row: Row, dialect: Dialect) -> Insert {
  var parameters = Parameters { dialect }
  id = parameters.add(:int(row.id))
  var lists = Lists(parameters.add(:text(row.kind)))
  for name, value in row.values { lists.add(name, parameters.add(value)) }
  for name, _ in @columns {
    if not row.values.has(name) { lists.add(name, parameters.add(none)) }
  }

  Lists { columns, cells } = lists
  text = "insert into {quoted(@name)} ({quoted(id_column)}, {columns}) values ({id}, {cells})"
  Insert { text, values: parameters.values }
}

// It sets every column, so that nothing of the old record is left behind.
fn Table.update_sql(self, row: Row, dialect: Dialect) -> Statement {
  var parameters = Parameters { dialect }
  var settings = "{quoted(kind_column)} = {parameters.add(:text(row.kind))}"
  for name, _ in @columns {
    settings.add(", {quoted(name)} = {parameters.add(row.values.get(name))}")
  }

  text = "update {quoted(@name)} set {settings} where {parameters.has_id(row.id)}"
  Statement { text, values: parameters.values }
}

fn delete_row_sql(table: Str, id: Int, dialect: Dialect) -> Statement {
  var parameters = Parameters { dialect }
  text = "delete from {quoted(table)} where {parameters.has_id(id)}"
  Statement { text, values: parameters.values }
}

fn deletes_sql(tables: [Text], id: Int, dialect: Dialect) -> List<Statement> {
  tables.map(table => delete_row_sql(table, id, dialect))
}

// Replaces a record's first row with one in this table, on Postgres. It's one statement so that the
// id table's triggers run after both writes. Between two, another transaction could insert the id
// here and wait for the id table, and this one would deadlock with it. The insert reads the
// delete's result, which makes the delete come first.
fn Table.move_sql(self, row: Row, from: Str) -> Statement {
  var parameters = Parameters { dialect: :postgres }
  id = quoted(id_column)
  delete = "delete from {quoted(from)} where {parameters.has_id(row.id)} returning {id}"
  Lists { columns, cells } = parameters.lists(self, row)
  text = "with gone as ({delete}) insert into {quoted(@name)} ({id}, {columns})"
    + " values ((select {id} from gone), {cells})"

  Statement { text, values: parameters.values }
}
