// Says what has to be done to the rows to change or delete a stored record, or to remove an id.

part of subtypes

// What to do to the rows that have one id, in this order and in one transaction.
pub data Edit {
  id: Int,
  // The copy is stale unless the database has exactly each of these rows. Then do nothing more.
  expected: List<Row> = [],
  // Delete the row with the id from each of these tables. Parents come last.
  deleted: List<Text> = [],
  // Change the row with the id in place, so that it's exactly this one.
  updated: List<Row> = [],
  // Parents come first.
  inserted: List<Row> = [],
}

// Plans to make a stored record into `changed`, given a copy of it as it was read.
pub fn Schema.plan_change(self, original: Record, changed: Record) -> Edit fails Problem {
  claim succeeds == (original.id == changed.id and @is_valid(original) and @is_valid(changed))
  claim if succeeds {
    result.id == original.id and @stores(original, result.expected)
  }

  // It writes just the new record's rows, and deletes each old row that it doesn't update.
  claim if succeeds { @stores(changed, result.updated + result.inserted) }
  claim if succeeds {
    result.updated.map(row => row.table) + result.deleted.reversed() == @tables_of(original.kind)
  }

  claim if succeeds and original.kind == changed.kind {
    result.deleted.is_empty() and result.inserted.is_empty()
  }

  claim if succeeds and @tables_of(original.kind)[0] == @tables_of(changed.kind)[0] {
    result.updated.first()?.table == @tables_of(original.kind)[0]
  }

  if original.id != changed.id { fail :changed_id(original.id, changed.id) }
  expected = @to_rows(original)
  rows = @to_rows(changed)

  // A joined row has to have its parent row's kind after every statement, so only a first row can
  // change its kind in place.
  kept = if original.kind == changed.kind {
    rows.size
  } else if expected[0].table == rows[0].table {
    1
  } else {
    0
  }

  Edit {
    id: original.id,
    expected,
    deleted: @tables_of(original.kind)[kept..].reversed(),
    updated: rows[..kept],
    inserted: rows[kept..],
  }
}

// Plans to delete a record, given a copy of it as it was read.
pub fn Schema.plan_delete(self, original: Record) -> Edit fails Problem {
  claim succeeds == @is_valid(original)
  claim if succeeds {
    result.id == original.id and @stores(original, result.expected)
  }

  expected = @to_rows(original)
  Edit { id: original.id, expected, deleted: @tables_of(original.kind).reversed() }
}

// Plans to remove every row that has an id, whatever state they're in.
pub fn Schema.plan_remove(self, id: Int) -> Edit { Edit { id, deleted: @tables.keys().reversed() } }

// The database, which has these rows, has each one that the edit expects.
pub spec fn Edit.is_current(self, rows: [Row]) -> Bool {
  every wanted in @expected {
    any row in rows { row == wanted }
  }
}

// The database's rows after the edit's writes.
pub spec fn Edit.applied_to(self, rows: [Row]) -> [Row] {
  rows.filter(row => not @removes(row)) + @updated + @inserted
}

pub spec fn Edit.removes(self, row: Row) -> Bool {
  (row.id == @id and @deleted.has(row.table))
    or any update in @updated { update.id == row.id and update.table == row.table }
}
