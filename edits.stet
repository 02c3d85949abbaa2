// Says what has to be done to the rows to change or delete a stored record, or to remove an id.

part of subtypes

// What to do to the rows that have one id, in this order and in one transaction.
pub data Edit {
  id: Int,
  // The copy is stale unless the database has exactly each of these rows. Then do nothing more.
  expected: List<Row> = [],
  // Delete the row with the id from each of these tables. Parents come last.
  deleted: List<Text> = [],
  // Change the row with the id in place, so that it's exactly this one.
  updated: List<Row> = [],
  // Parents come first.
  inserted: List<Row> = [],
}

// Plans to make a stored record into `changed`, given a copy of it as it was read.
pub fn Schema.plan_change(self, original: Record, changed: Record) -> Edit fails Problem {
  if original.id != changed.id { fail :changed_id(original.id, changed.id) }
  expected = @to_rows(original)
  rows = @to_rows(changed)

  // A joined row has to have its parent row's kind after every statement, so only a first row can
  // change its kind in place.
  kept = if original.kind == changed.kind {
    rows.size
  } else if expected[0].table == rows[0].table {
    1
  } else {
    0
  }

  Edit {
    id: original.id,
    expected,
    deleted: @tables_of(original.kind)[kept..].reversed(),
    updated: rows[..kept],
    inserted: rows[kept..],
  }
}

// Plans to delete a record, given a copy of it as it was read.
pub fn Schema.plan_delete(self, original: Record) -> Edit fails Problem {
  expected = @to_rows(original)
  Edit { id: original.id, expected, deleted: @tables_of(original.kind).reversed() }
}

// Plans to remove every row that has an id, whatever state they're in.
pub fn Schema.plan_remove(self, id: Int) -> Edit { Edit { id, deleted: @tables.keys().reversed() } }
