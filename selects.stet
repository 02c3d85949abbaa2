// Writes the SQL for a search, and turns its results back into rows.

part of subtypes

// The query for one scan. Each of its results has all the rows of one record, side by side.
pub type Select {
  pub readonly text: Text,
  sources: List<Source>,
  // Where this query finds the id, the kind, and each field of the kind that's searched for.
  field_tables: Map<Text, Text>,
}

// A table's part of a result is its id, its kind and then these columns.
type Source { table: Text, columns: List<(Text, ValueType)> }

// The cells aren't those that the Select asks for.
pub type BadResult = wrong_width(expected: Int, found: Int) | bad_id_or_kind(table: Text)

BadResult is Shown {
  fn text(self) -> Text {
    match self {
      :wrong_width(expected, found) => "a result has {found} cells, and should have {expected}"
      :bad_id_or_kind(table) =>
        "a row of {table} needs a whole number for its id and text for its kind"
    }
  }
}

// Returns a query for each scan in the kind's plan. They don't see a joined row whose first row is
// missing or of another kind. The keys and triggers of `create_sql` keep those out.
pub fn Schema.select_sql(self, kind: Str) -> List<Select> fails Problem {
  @plan(kind).map(scan => @select_for(scan, kind))
}

// The SQL name of the column that holds a field, or the record's "id" or "kind". It's none if the
// searched kind has no such field.
pub fn Select.column(self, field: Str) -> Text? { qualified(try @field_tables.get(field), field) }

// The query's text with a further condition. That's SQL, so send its values as parameters.
pub fn Select.text_where(self, condition: Str) -> Text { "{@text} and ({condition})" }

// Splits one result into its rows, for `Schema.to_records`. The cells are in the query's order, and
// a null is none.
pub fn Select.rows(self, cells: [Value?]) -> List<Row> fails BadResult {
  width = @sources.sum(source => source.width())
  if cells.size != width { fail :wrong_width(width, cells.size) }

  var rows = List<Row>(), start = 0
  for source in @sources {
    end = start + source.width()
    if source.read_row(cells[start..end]) is some(row) { rows.push(row) }
    start = end
  }

  rows
}

fn Schema.select_for(self, scan: Scan, searched: Str) -> Select {
  sources = scan.tables.map(table => {
    Source { table, columns: @tables[table].columns.map((name, column) => (name, column.holds)) }
  })

  first = scan.tables[0]
  var text =
    "select {sources.flat_map(source => source.column_names()).join(", ")} from {quoted(first)}"
  for table in scan.tables[1..] {
    // An inner join would hide a record that has lost a row, where this gets it rejected.
    text.add(
      " left join {quoted(table)} on {qualified(table, id_column)} = {qualified(first, id_column)}"
    )
  }

  text.add(" where {quoted(first)}.{kind_in_sql(scan.kinds)}")

  // Kinds that have the same tables keep an inherited field in the same one, so any of them will
  // do.
  fields = @layouts[scan.kinds[0]].fields
  var field_tables = Map.of(@layouts[searched].fields.keys(), name => (name, fields[name].table))

  // These come from the first table, so that a record which has lost a joined row is still found,
  // and then rejected.
  field_tables[id_column] = first
  field_tables[kind_column] = first
  Select { text, sources, field_tables }
}

fn Source.width(self) -> Int { 2 + @columns.size }

fn Source.column_names(self) -> List<Text> {
  keys: List<Text> = [qualified(@table, id_column), qualified(@table, kind_column)]
  keys + @columns.map(((name, _)) => qualified(@table, name))
}

// Returns none if the join found no row in this table.
fn Source.read_row(self, cells: [Value?]) -> Row? fails BadResult {
  require cells.size == @width()

  if cells.all(cell => cell is none) { return none }
  [some(:int(id)), some(:text(kind)), ..] = cells else fail :bad_id_or_kind(@table)
  var row = Row { table: @table, id, kind }
  for at, (name, holds) in @columns {
    if cells[2 + at] is some(cell) { row.values[name] = read_cell(cell, holds) }
  }

  row
}

// SQLite returns a Bool as 0 or 1.
fn read_cell(cell: Value, holds: ValueType) -> Value {
  if holds is :bool and cell is :int(bit) and 0 <= bit <= 1 { :bool(bit == 1) } else { cell }
}

fn qualified(table: Str, column: Str) -> Text { "{quoted(table)}.{quoted(column)}" }
