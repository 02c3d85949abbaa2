// Converts records to rows and back.

part of subtypes

// `values` has the columns after the id and the kind, by name. A null is left out.
pub data Row { table: Text, id: Int, kind: Text, values: Map<Text, Value> = Map() }

// Says which of several records was rejected.
pub data BadRecord { id: Int, problem: Problem }

BadRecord is Shown {
  fn text(self) -> Text { "record {@id}: {@problem}" }
}

// Returns a record's rows in the order to insert them, which is parents first.
pub fn Schema.to_rows(self, record: Record) -> List<Row> fails Problem {
  claim succeeds == @is_valid(record)
  claim if succeeds { @stores(record, result) }
  claim if succeeds { result.map(row => row.table) == @tables_of(record.kind) }

  layout = @concrete_layout(record.kind)
  layout.check_values(record.values)
  layout.tables.keys().map(table => layout.row_in(table, record))
}

// Identifies the record that has exactly these rows, which may be in any order.
pub fn Schema.to_record(self, rows: [Row]) -> Record fails Problem {
  claim if succeeds { @stores(result, rows) }
  claim every record: Record {
    if @stores(record, rows) { succeeds and result == record }
  }

  first = rows.first() else fail :no_rows
  for row in rows {
    if row.id != first.id { fail :two_ids(first.id, row.id) }
    if row.kind != first.kind { fail :two_kinds(first.kind, row.kind) }
  }

  layout = @concrete_layout(first.kind)
  layout.check_tables(rows)
  values = layout.gather_values(rows)
  layout.check_values(values)
  found = Record { id: first.id, kind: first.kind, values }
  prove @stores(found, rows)
  prove every record: Record {
    if @stores(record, rows) { found == record }
  } by {
    rows_have_one_meaning(self, rows, found, record)
  }

  found
}

// Reads the rows of any number of records, which are returned in the order of their first rows.
pub fn Schema.to_records(self, rows: [Row]) -> List<Record> fails BadRecord {
  claim if succeeds { @stores_all(result, rows) }

  // It only fails with the id of some rows that no record has.
  claim if fails BadRecord { id, .. } {
    (any row in rows { row.id == id })
      and every record: Record { not @stores(record, rows_with_id(rows, id)) }
  }

  var records = List<Record>()
  for id, group in rows.group_by(row => row.id) {
    record = @to_record(group) catch problem { fail BadRecord { id, problem } }
    records.push(record)
  }

  records
}

fn Layout.row_in(self, table: Str, record: Record) -> Row {
  claim result.table == table and @is_part_of(result, record)

  values = record.values.filter((name, _) => @keeps_in(table, name))
  Row { table, id: record.id, kind: record.kind, values }
}

fn Layout.keeps_in(self, table: Str, field: Str) -> Bool {
  @fields.get(field) is some(stored) and stored.table == table
}

// Checks that there's one row for each of the kind's tables, and no other.
fn Layout.check_tables(self, rows: [Row]) fails Problem {
  claim succeeds == @has_one_row_per_table(rows)

  var seen = Set<Text>()
  for at, row in rows {
    invariant every table: Text {
      seen.has(table) == any i in 0..at { rows[i].table == table }
    }

    invariant every i in 0..at {
      @tables.has(rows[i].table) and every j in 0..i { rows[i].table != rows[j].table }
    }

    if not @tables.has(row.table) { fail :wrong_table(row.kind, row.table) }
    if not seen.add(row.table) { fail :repeated_row(row.table) }
  }

  for table in @tables {
    if not seen.has(table) { fail :missing_row(table) }
  }
}

fn Layout.gather_values(self, rows: [Row]) -> Map<Text, Value> fails Problem {
  claim succeeds == every row in rows {
    every name, _ in row.values { @keeps_in(row.table, name) }
  }

  claim if succeeds {
    every row in rows {
      every name, _ in row.values { result.has(name) }
    }
  }

  claim if succeeds {
    every name, value in result {
      any row in rows { identical(row.values.get(name), some(value)) }
    }
  }

  var values = Map<Text, Value>()
  for row in rows {
    for name, value in row.values {
      if not @keeps_in(row.table, name) { fail :stray_value(row.table, name) }
      values[name] = value
    }
  }

  values
}

// The record is valid, and these are exactly its rows, in some order.
pub spec fn Schema.stores(self, record: Record, rows: [Row]) -> Bool {
  layout = @layouts.get(record.kind) else return false
  @is_valid(record)
    and layout.has_one_row_per_table(rows)
    and every row in rows { layout.is_part_of(row, record) }
}

// Each record has exactly the rows with its id, no row is left over, and no id is repeated.
pub spec fn Schema.stores_all(self, records: [Record], rows: [Row]) -> Bool {
  (every record in records { @stores(record, rows_with_id(rows, record.id)) })
    and (every row in rows {
      any record in records { record.id == row.id }
    })
    and every i in 0..records.size {
      every j in 0..i { records[i].id != records[j].id }
    }
}

pub spec fn rows_with_id(rows: [Row], id: Int) -> [Row] { rows.filter(row => row.id == id) }

spec fn Layout.has_one_row_per_table(self, rows: [Row]) -> Bool {
  (every row in rows { @tables.has(row.table) })
    and (every table in @tables {
      any row in rows { row.table == table }
    })
    and every i in 0..rows.size {
      every j in 0..i { rows[i].table != rows[j].table }
    }
}

// The row has the record's id and kind, and just those of its values that belong in that table.
spec fn Layout.is_part_of(self, row: Row, record: Record) -> Bool {
  row.id == record.id and row.kind == record.kind and every name: Text {
    if @fields.get(name) is some(field) and field.table == row.table {
      identical(row.values.get(name), record.values.get(name))
    } else {
      not row.values.has(name)
    }
  }
}

internal proof fn rows_have_one_meaning(schema: Schema, rows: [Row], a: Record, b: Record) {
  claim if schema.stores(a, rows) and schema.stores(b, rows) { a == b }

  if schema.stores(a, rows) and schema.stores(b, rows) {
    prove rows.size > 0
    prove a.kind == rows[0].kind and b.kind == rows[0].kind
    prove every name: Text { identical(a.values.get(name), b.values.get(name)) }
    prove every _, value in a.values { value == value }
  }
}

internal proof fn equal_rows_equal_records(
  schema: Schema,
  a: Record,
  a_rows: [Row],
  b: Record,
  b_rows: [Row],
) {
  require schema.stores(a, a_rows), schema.stores(b, b_rows)
  require every wanted in a_rows {
    any row in b_rows { row == wanted }
  }

  claim b == a

  prove a_rows.size > 0
  prove a.kind == b.kind and a.id == b.id

  layout = schema.layouts[a.kind]
  prove every name: Text { b.values.get(name) == a.values.get(name) } by {
    if layout.fields.get(name) is some(field) {
      prove any row in a_rows { row.table == field.table }
      if a_rows.find_where(row => row.table == field.table) is some(i) {
        prove identical(a_rows[i].values.get(name), a.values.get(name))
        if b_rows.find_where(row => row == a_rows[i]) is some(j) {
          prove identical(b_rows[j].values.get(name), b.values.get(name))
          prove b_rows[j].values.get(name) == a_rows[i].values.get(name)
        }
      }
    }
  }
}

internal proof fn equal_records_equal_rows(
  schema: Schema,
  a: Record,
  a_rows: [Row],
  b: Record,
  b_rows: [Row],
) {
  require schema.stores(a, a_rows), schema.stores(b, b_rows), b == a
  claim every wanted in a_rows {
    any row in b_rows { row == wanted }
  }

  prove every wanted in a_rows {
    any row in b_rows { row == wanted }
  } by {
    if b_rows.find_where(row => row.table == wanted.table) is some(j) {
      prove every name: Text { b_rows[j].values.get(name) == wanted.values.get(name) }
      prove b_rows[j] == wanted
    }
  }
}
