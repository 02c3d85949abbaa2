// Writes the SQL for an Edit.

part of subtypes

// Run each statement in order, in one transaction, and do as `if_empty` says if it returns no row.
// If one fails, roll back.
pub data Statement { text: Text, values: List<Value> = [], if_empty: IfEmpty = :go_on }

pub type IfEmpty =
  | go_on      // It isn't a query, so it never returns one.
  | stale      // The copy is stale. Run no more statements, and roll back.
  | run(Text)  // Run this statement, which has no parameters, and then go on.

// Returns the statements that make a stored record into `changed`, given a copy of it as it was
// read.
pub fn Schema.change_sql(
  self,
  original: Record,
  changed: Record,
  dialect: Dialect,
) -> List<Statement> fails Problem {
  plan = @plan_change(original, changed)
  if dialect is :postgres {
    check_no_nul(original.values)
    check_no_nul(changed.values)
  }

  @edit_sql(plan, dialect)
}

// Returns the statements that delete a record, given a copy of it as it was read.
pub fn Schema.delete_sql(self, original: Record, dialect: Dialect) -> List<Statement>
    fails Problem {
  plan = @plan_delete(original)
  if dialect is :postgres { check_no_nul(original.values) }
  @edit_sql(plan, dialect)
}

// Returns the statements that remove every row that has an id, and free it. None of them is stale.
// On Postgres, one fails if a security policy on any of the tables binds the writer.
pub fn Schema.remove_sql(self, id: Int, dialect: Dialect) -> List<Statement> {
  if @tables.is_empty() { return [] }
  plan = @plan_remove(id)
  var statements: List<Statement> = [@lock_sql(plan, dialect)]
  if @tables.size > 1 {
    statements.push(check_one_copy_sql(plan.deleted, id, dialect))
  }

  for table in plan.deleted { statements.push(@remove_row_sql(table, id, dialect)) }
  if dialect is :postgres { statements.push(check_no_policy_sql(plan.deleted, id)) }
  statements.push(@check_removed_sql(id, dialect))
  if @id_table() is some(ids) { statements.push(ids.free_sql(id, dialect)) }
  statements
}

fn Schema.edit_sql(self, plan: Edit, dialect: Dialect) -> List<Statement> {
  compares = plan.expected.map(row => @tables[row.table].compare_sql(row, plan.row_lock(), dialect))
  var deletes = plan.deleted.map(table => delete_row_sql(table, plan.id, dialect))
  var updates = plan.updated.map(row => @tables[row.table].update_sql(row, dialect))
  var inserts = plan.inserted.map(row => @tables[row.table].insert_row_sql(row, dialect))

  // Deleting the joined rows may make a policy hide the first, so its write has to show that it
  // found the row. A move does that already, by inserting the id that it deleted.
  first = plan.expected[0].table
  if not updates.is_empty() {
    if not deletes.is_empty() {
      updates[0] = updates[0].or_run(failure_sql(kept_a_row(plan.id), dialect))
    }
  } else if dialect is :postgres {
    last = deletes.pop() else panic("the last delete is that of the first row")
    if plan.inserted.first() is some(row) {
      inserts[0] = @tables[row.table].move_sql(row, first)
    } else {
      deletes.push(last.or_run(fail_if_hidden_sql(first, plan.id)))
    }
  }

  var statements = [@lock_sql(plan, dialect)] + compares + deletes + updates + inserts

  // Where there's a new row, the primary key refuses it if the old one is left.
  emptied = plan.deleted.filter(table => not plan.inserted.any(row => row.table == table))
  if not emptied.is_empty() { statements.push(check_gone_sql(emptied, plan.id, dialect)) }
  statements
}

// Gathers a statement's values as its text is written.
type Parameters { dialect: Dialect, values: List<Value> = [] }

// Returns the value's placeholder.
fn Parameters.add(edit self, value: Value) -> Text {
  @values.push(value)
  placeholder(@values.size, @dialect)
}

fn Parameters.has_id(edit self, id: Int) -> Text { "{quoted(id_column)} = {@add(:int(id))}" }

// Returns each of the table's columns after the id, and the SQL for what the row has there.
fn Parameters.cells(edit self, table: Table, row: Row) -> List<(Text, Text)> {
  var cells: List<(Text, Text)> = [(quoted(kind_column), @add(:text(row.kind)))]
  for name, _ in table.columns {
    cells.push(
      (quoted(name), if row.values.get(name) is some(value) { @add(value) } else { "null" })
    )
  }

  cells
}

// Returns the same as two SQL lists.
fn Parameters.lists(edit self, table: Table, row: Row) -> (Text, Text) {
  cells = @cells(table, row)
  (cells.map(((column, _)) => column).join(", "), cells.map(((_, cell)) => cell).join(", "))
}

// The query finds the row only if it's exactly this one. It compares two lists, since SQLite can't
// nest an `and` for each column of a wide table.
fn Table.compare_sql(self, row: Row, lock: Str, dialect: Dialect) -> Statement {
  var parameters = Parameters { dialect }
  has_id = parameters.has_id(row.id)
  (columns, wanted) = parameters.lists(self, row)
  is_same = match dialect {
    :postgres => "({columns}) is not distinct from ({wanted}) {lock}"
    :sqlite => "({columns}) is ({wanted})"
  }

  text = "select 1 from {quoted(@name)} where {has_id} and {is_same}"
  Statement { text, values: parameters.values, if_empty: :stale }
}

fn delete_row_sql(table: Str, id: Int, dialect: Dialect) -> Statement {
  var parameters = Parameters { dialect }
  text = "delete from {quoted(table)} where {parameters.has_id(id)}"
  Statement { text, values: parameters.values }
}

// It sets every column, so that nothing of the old record is left behind.
fn Table.update_sql(self, row: Row, dialect: Dialect) -> Statement {
  var parameters = Parameters { dialect }
  settings = parameters.cells(self, row).map(((column, cell)) => "{column} = {cell}").join(", ")
  text = "update {quoted(@name)} set {settings} where {parameters.has_id(row.id)}"
  Statement { text, values: parameters.values }
}

fn Table.insert_row_sql(self, row: Row, dialect: Dialect) -> Statement {
  Insert { text, values } = @insert_sql(row, dialect)
  Statement { text, values }
}

// Replaces a record's first row with one in this table, on Postgres. It's one statement so that the
// id table's triggers run after both writes. Between two, another transaction could insert the id
// here and wait for the id table, and this one would deadlock with it. The insert reads the
// delete's result, which makes the delete come first.
fn Table.move_sql(self, row: Row, from: Str) -> Statement {
  var parameters = Parameters { dialect: :postgres }
  id = quoted(id_column)
  delete = "delete from {quoted(from)} where {parameters.has_id(row.id)} returning {id}"
  (columns, cells) = parameters.lists(self, row)
  text = "with gone as ({delete}) insert into {quoted(@name)} ({id}, {columns})"
    + " values ((select {id} from gone), {cells})"

  Statement { text, values: parameters.values }
}
