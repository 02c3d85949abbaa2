// Says what has to be done to the rows to delete a stored record.

part of subtypes

// What to do to the rows that have one id, in this order and in one transaction.
pub data Edit {
  id: Int,
  // The copy is stale unless the database has exactly each of these rows. Then do nothing more.
  expected: List<Row> = [],
  // Delete the row with the id from each of these tables. Parents come last.
  deleted: List<Text> = [],
}

// Plans to delete a record, given a copy of it as it was read.
pub fn Schema.plan_delete(self, original: Record) -> Edit fails Problem {
  expected = @to_rows(original)
  Edit { id: original.id, expected, deleted: @tables_of(original.kind).reversed() }
}
