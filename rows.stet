// Converts records to rows and back.

part of subtypes

// `values` has the columns after the id and the kind, by name. A null is left out.
pub data Row { table: Text, id: Int, kind: Text, values: Map<Text, Value> = Map() }

// Says which of several records was rejected.
pub data BadRecord { id: Int, problem: Problem }

BadRecord is Shown {
  fn text(self) -> Text { "record {@id}: {@problem}" }
}

// Returns a record's rows in the order to insert them, which is parents first.
pub fn Schema.to_rows(self, record: Record) -> List<Row> fails Problem {
  layout = @concrete_layout(record.kind)
  layout.check_values(record.values)
  layout.tables.keys().map(table => layout.row_in(table, record))
}

// Identifies the record that has exactly these rows, which may be in any order.
pub fn Schema.to_record(self, rows: [Row]) -> Record fails Problem {
  first = rows.first() else fail :no_rows
  for row in rows {
    if row.id != first.id { fail :two_ids(first.id, row.id) }
    if row.kind != first.kind { fail :two_kinds(first.kind, row.kind) }
  }

  layout = @concrete_layout(first.kind)
  layout.check_tables(rows)
  values = layout.gather_values(rows)
  layout.check_values(values)
  Record { id: first.id, kind: first.kind, values }
}

// Reads the rows of any number of records, which are returned in the order of their first rows.
pub fn Schema.to_records(self, rows: [Row]) -> List<Record> fails BadRecord {
  var records = List<Record>()
  for id, group in rows.group_by(row => row.id) {
    record = @to_record(group) catch problem { fail BadRecord { id, problem } }
    records.push(record)
  }

  records
}

fn Layout.row_in(self, table: Str, record: Record) -> Row {
  values = record.values.filter((name, _) => @keeps_in(table, name))
  Row { table, id: record.id, kind: record.kind, values }
}

fn Layout.keeps_in(self, table: Str, field: Str) -> Bool {
  @fields.get(field) is some(stored) and stored.table == table
}

// Checks that there's one row for each of the kind's tables, and no other.
fn Layout.check_tables(self, rows: [Row]) fails Problem {
  var seen = Set<Text>()
  for row in rows {
    if not @tables.has(row.table) { fail :wrong_table(row.kind, row.table) }
    if not seen.add(row.table) { fail :repeated_row(row.table) }
  }

  for table in @tables {
    if not seen.has(table) { fail :missing_row(table) }
  }
}

fn Layout.gather_values(self, rows: [Row]) -> Map<Text, Value> fails Problem {
  var values = Map<Text, Value>()
  for row in rows {
    for name, value in row.values {
      if not @keeps_in(row.table, name) { fail :stray_value(row.table, name) }
      values[name] = value
    }
  }

  values
}
