// Writes the SQL for an Edit.

part of subtypes

// Returns the statements that make a stored record into `changed`, given a copy of it as it was
// read.
pub fn Schema.change_sql(
  self,
  original: Record,
  changed: Record,
  dialect: Dialect,
) -> List<Statement> fails Problem {
  plan = @plan_change(original, changed)
  if dialect is :postgres {
    check_no_nul(original.values)
    check_no_nul(changed.values)
  }

  @edit_sql(plan, dialect)
}

// Returns the statements that delete a record, given a copy of it as it was read.
pub fn Schema.delete_sql(self, original: Record, dialect: Dialect) -> List<Statement>
    fails Problem {
  plan = @plan_delete(original)
  if dialect is :postgres { check_no_nul(original.values) }
  @edit_sql(plan, dialect)
}

// Returns the statements that remove every row that has an id, and free it. None of them is stale.
// On Postgres, one fails if a security policy on any of the tables binds the writer.
pub fn Schema.remove_sql(self, id: Int, dialect: Dialect) -> List<Statement> {
  if @tables.is_empty() { return [] }
  plan = @plan_remove(id)
  var statements: List<Statement> = [@lock_sql(plan, dialect)]
  if @tables.size > 1 {
    statements.push(check_one_copy_sql(plan.deleted, id, dialect))
  }

  for table in plan.deleted { statements.push(@remove_row_sql(table, id, dialect)) }
  if dialect is :postgres { statements.push(check_no_policy_sql(plan.deleted, id)) }
  statements.push(@check_removed_sql(id, dialect))
  if @id_table() is some(ids) { statements.push(ids.free_sql(id, dialect)) }
  statements
}

fn Schema.edit_sql(self, plan: Edit, dialect: Dialect) -> List<Statement> {
  compares = plan.expected.map(row => @tables[row.table].compare_sql(row, plan.row_lock(), dialect))
  var deletes = plan.deleted.map(table => delete_row_sql(table, plan.id, dialect))
  var updates = plan.updated.map(row => @tables[row.table].update_sql(row, dialect))
  var inserts =
    plan.inserted.map(row => @tables[row.table].insert_sql(row, dialect).into_statement())

  // Deleting the joined rows may make a policy hide the first, so its write has to show that it
  // found the row. A move does that already, by inserting the id that it deleted.
  first = plan.expected[0].table
  if not updates.is_empty() {
    if not deletes.is_empty() {
      updates[0] = updates[0].or_run(failure_sql(kept_a_row(plan.id), dialect))
    }
  } else if dialect is :postgres {
    last = deletes.pop() else panic("the last delete is that of the first row")
    if plan.inserted.first() is some(row) {
      inserts[0] = @tables[row.table].move_sql(row, first)
    } else {
      deletes.push(last.or_run(fail_if_hidden_sql(first, plan.id)))
    }
  }

  var statements = [@lock_sql(plan, dialect)] + compares + deletes + updates + inserts

  // Where there's a new row, the primary key refuses it if the old one is left.
  emptied = plan.deleted.filter(table => not plan.inserted.any(row => row.table == table))
  if not emptied.is_empty() { statements.push(check_gone_sql(emptied, plan.id, dialect)) }
  statements
}

// The query finds the row only if it's exactly this one. It compares two lists, since SQLite can't
// nest an `and` for each column of a wide table.
fn Table.compare_sql(self, row: Row, lock: Str, dialect: Dialect) -> Statement {
  var parameters = Parameters { dialect }
  has_id = parameters.has_id(row.id)
  Lists { columns, cells } = parameters.lists(self, row)
  is_same = match dialect {
    :postgres => "({columns}) is not distinct from ({cells}) {lock}"
    :sqlite => "({columns}) is ({cells})"
  }

  text = "select 1 from {quoted(@name)} where {has_id} and {is_same}"
  Statement { text, values: parameters.values, if_empty: :stale }
}
