// Writes the SQL that changes or deletes a record.

part of subtypes

// Returns the statements that make a stored record into `changed`, given a copy of it as it was
// read.
pub fn Schema.change_sql(
  self,
  original: Record,
  changed: Record,
  dialect: Dialect,
) -> List<Statement> fails Problem {
  plan = @plan_change(original, changed)
  if dialect is :postgres {
    check_no_nul(original.values)
    check_no_nul(changed.values)
  }

  @edit_sql(plan, dialect)
}

// Returns the statements that delete a record, given a copy of it as it was read.
pub fn Schema.delete_sql(self, original: Record, dialect: Dialect) -> List<Statement>
    fails Problem {
  plan = @plan_delete(original)
  if dialect is :postgres { check_no_nul(original.values) }
  @edit_sql(plan, dialect)
}

// What a change or a delete does to the record's rows.
type Action =
  | change_in_place  // The kind stays, so every row is updated.
  | change_kind      // The first row is updated, and the joined ones are replaced.
  | move             // The new kind begins in another table, so every row is replaced.
  | delete

fn Edit.action(self) -> Action {
  if @updated.first() is some(row) {
    if row.kind == @expected[0].kind { :change_in_place } else { :change_kind }
  } else if @inserted.is_empty() {
    :delete
  } else {
    :move
  }
}

// Locks the record, compares it with the copy, writes, and then looks for a row that was left.
fn Schema.edit_sql(self, plan: Edit, dialect: Dialect) -> List<Statement> {
  action = plan.action()
  lock = if action is :change_in_place { weak_lock } else { strong_lock }
  compares = plan.expected.map(row => @tables[row.table].compare_sql(row, lock, dialect))
  writes = match (action, dialect) {
    (:change_in_place, _) => plan.updated.map(row => @tables[row.table].update_sql(row, dialect))
    (:change_kind, _) => @change_kind_sql(plan, dialect)
    (:move, :postgres) => @postgres_move_sql(plan)
    (:move, :sqlite) =>
      deletes_sql(plan.deleted, plan.id, dialect) + @inserts_sql(plan.inserted, dialect)
    (:delete, :postgres) => postgres_delete_sql(plan)
    (:delete, :sqlite) => deletes_sql(plan.deleted, plan.id, dialect)
  }

  var statements = [@lock_sql(plan.expected[0].table, plan.id, lock, dialect)] + compares + writes

  // Where there's a new row, the primary key refuses it if the old one is left.
  emptied = plan.deleted.filter(table => not plan.inserted.any(row => row.table == table))
  if not emptied.is_empty() { statements.push(check_gone_sql(emptied, plan.id, dialect)) }
  statements
}

// Deleting the joined rows may make a policy hide the first, so its update then has to show that it
// found the row.
fn Schema.change_kind_sql(self, plan: Edit, dialect: Dialect) -> List<Statement> {
  first = plan.updated[0]
  update = @tables[first.table].update_sql(first, dialect)
  inserts = @inserts_sql(plan.inserted, dialect)
  if plan.deleted.is_empty() { return [update] + inserts }

  checked_update = update.or_run(failure_sql(kept_a_row(plan.id), dialect))
  deletes_sql(plan.deleted, plan.id, dialect) + [checked_update] + inserts
}

// The new first row takes its id from the old one's delete, so it's refused if a policy hides that.
fn Schema.postgres_move_sql(self, plan: Edit) -> List<Statement> {
  first = plan.inserted[0]
  deletes_sql(plan.old_joined_tables(), plan.id, :postgres)
    + [@tables[first.table].move_sql(first, from: plan.expected[0].table)]
    + @inserts_sql(plan.inserted[1..], :postgres)
}

// Here too a policy may hide the first row once the joined ones are gone.
fn postgres_delete_sql(plan: Edit) -> List<Statement> {
  first = plan.expected[0].table
  deletes_sql(plan.old_joined_tables(), plan.id, :postgres)
    + [delete_row_sql(first, plan.id, :postgres).or_run(fail_if_hidden_sql(first, plan.id))]
}

// This is for a move or a delete, whose last delete is that of the first row.
fn Edit.old_joined_tables(self) -> [Text] { @deleted[..@deleted.size - 1] }

fn Schema.inserts_sql(self, rows: [Row], dialect: Dialect) -> List<Statement> {
  rows.map(row => @tables[row.table].insert_sql(row, dialect).into_statement())
}

// The query finds the row only if it's exactly this one. It compares two lists, since SQLite can't
// nest an `and` for each column of a wide table.
fn Table.compare_sql(self, row: Row, lock: Str, dialect: Dialect) -> Statement {
  var parameters = Parameters { dialect }
  has_id = parameters.has_id(row.id)
  Lists { columns, cells } = parameters.lists(self, row)
  is_same = match dialect {
    :postgres => "({columns}) is not distinct from ({cells}) {lock}"
    :sqlite => "({columns}) is ({cells})"
  }

  text = "select 1 from {quoted(@name)} where {has_id} and {is_same}"
  Statement { text, values: parameters.values, if_empty: :stale }
}
