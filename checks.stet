// Derives the constraints that keep a table's rows consistent with their kinds.

part of subtypes

// No constraint can require a parent row to have its joined row, or keep one id out of two separate
// tables. Those are only found when the rows are read.
pub type Check =
  | unique_id
  // The key that a joined table refers to. Its index also serves a search's condition.
  | unique_kind_and_id
  // The row has a parent row with the same kind and id. Since that row has just one kind, two
  // siblings can't both extend it.
  | parent_row(table: Text)
  | kind_in(kinds: List<Text>)
  | not_null(column: Text)
  | required_for(column: Text, kinds: List<Text>)
  | only_for(column: Text, kinds: List<Text>)

pub fn Table.checks(self) -> List<Check> {
  var checks: List<Check> = [:unique_id, :unique_kind_and_id]
  if @parent is some(parent) { checks.push(:parent_row(parent)) }
  checks.push(:kind_in(@kinds))
  for name, column in @columns {
    if column.required_by == @kinds {
      checks.push(:not_null(name))
    } else if not column.required_by.is_empty() {
      checks.push(:required_for(name, column.required_by))
    }

    if column.used_by != @kinds { checks.push(:only_for(name, column.used_by)) }
  }

  checks
}
