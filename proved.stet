// The package's rules, as laws about its public calls. This file is only here for its proofs.
import ./subtypes {
  Edit, Record, Row, Scan, Schema, checks_suit_kinds, equal_records_equal_rows,
  equal_rows_equal_records, passes, rows_have_one_meaning, rows_with_id,
}

// A valid record returns from its rows, in whatever order they come back.
pub fn record_returns(schema: Schema, record: Record, shuffled: [Row]) -> ProofOnly<Bool> {
  proved require schema.is_valid(record)
  claim succeeds and result

  rows = schema.to_rows(record)
  returned = (schema.to_record(shuffled) == record) catch _ { false }
  proof_only(if is_permutation(rows, shuffled) { returned })
}

// Rows are rejected if one of them names another kind, or is in a table that its kind doesn't use.
pub fn read_two_kinds(schema: Schema, rows: [Row]) -> Record {
  proved require any a in rows {
    any b in rows {
      a.kind != b.kind or not schema.tables_of(a.kind).has(b.table)
    }
  }

  claim fails

  schema.to_record(rows)
}

// Rows are rejected if one of their kind's tables has none of them.
pub fn read_without_a_row(schema: Schema, rows: [Row], table: Text) -> Record {
  proved require any row in rows { schema.tables_of(row.kind).has(table) }
  proved require every row in rows { row.table != table }
  claim fails

  schema.to_record(rows)
}

// Valid records with different ids return from their rows, however those are mixed, and no other
// record does.
pub fn records_return(schema: Schema, records: [Record], shuffled: [Row]) -> ProofOnly<Bool> {
  proved require every record in records { schema.is_valid(record) }
  proved require every i in 0..records.size {
    every j in 0..i { records[i].id != records[j].id }
  }

  claim succeeds and result

  var rows = List<Row>()
  for at, record in records {
    // The rows so far are just those of the records so far.
    invariant schema.stores_all(records[..at], rows)

    own = schema.to_rows(record)
    proof one_more_record(schema, records[..at], rows, record, own)
    rows.extend(own)
  }

  spec is_shuffle = is_permutation(rows, shuffled)
  prove if is_shuffle { schema.stores_all(records, shuffled) } by {
    order_is_ignored(schema, records, rows, shuffled)
  }

  found = schema.to_records(shuffled) catch _ { return proof_only(not is_shuffle) }
  prove if is_shuffle { are_among(records, found) and are_among(found, records) } by {
    // Both lists have just these rows, so each has the other's records.
    same_rows_same_records(schema, shuffled, records, found)
    same_rows_same_records(schema, shuffled, found, records)
  }

  proof_only(if is_shuffle { are_among(records, found) and are_among(found, records) })
}

spec fn are_among(records: [Record], others: [Record]) -> Bool {
  every record in records {
    any other in others { other == record }
  }
}

// Among any other rows, two with one id are rejected if they name different kinds, and so is one in
// a table that its kind doesn't use.
pub fn read_many_with_two_kinds(schema: Schema, rows: [Row]) -> List<Record> {
  proved require any a in rows {
    any b in rows {
      a.id == b.id and (a.kind != b.kind or not schema.tables_of(a.kind).has(b.table))
    }
  }

  claim fails

  found = schema.to_records(rows)
  proof one_kind_per_id(schema, found, rows)
  found
}

// Among any other rows, one is rejected if a table of its kind has no row with its id.
pub fn read_many_without_a_row(schema: Schema, rows: [Row], id: Int, table: Text) -> List<Record> {
  proved require any row in rows { row.id == id and schema.tables_of(row.kind).has(table) }
  proved require every row in rows { row.id != id or row.table != table }
  claim fails

  found = schema.to_records(rows)
  spec own = rows_with_id(rows, id)
  prove every row in own { row.table != table }
  prove every record in found { record.id != id }
  found
}

// A search finds a stored record exactly when it's of the wanted kind or a descendant, and then by
// just one scan and one row.
pub fn search_finds_once(schema: Schema, wanted: Str, record: Record, rows: [Row]) -> List<Scan> {
  proved require schema.has_kind(wanted) and schema.stores(record, rows)
  claim succeeds
  claim if succeeds {
    schema.is_a(record.kind, wanted) == any scan in result {
      any row in rows { scan.matches(row) }
    }
  }

  claim if succeeds {
    every i, scan in result {
      every j, row in rows {
        every k, other_scan in result {
          every l, other_row in rows {
            if scan.matches(row) and other_scan.matches(other_row) { i == k and j == l }
          }
        }
      }
    }
  }

  schema.plan(wanted)
}

// A table's columns and checks take a row exactly when it's valid for its kind.
pub fn table_takes_valid_rows(schema: Schema, row: Row) -> ProofOnly<Bool> {
  claim result

  table = schema.tables.get(row.table) else return proof_only(not schema.is_valid_row(row))
  checks = table.checks()
  proof checks_suit_kinds(schema, row)
  proof_only(schema.is_valid_row(row) == (table.has_columns_for(row) and passes(row, checks)))
}

// So the tables take every row of a valid record.
pub proof fn stored_rows_are_valid(schema: Schema, record: Record, rows: [Row]) {
  require schema.stores(record, rows)
  claim every row in rows { schema.is_valid_row(row) }
}

// In these, `rows` is all that the database has. A change leaves just the new record's rows with
// its id, and doesn't touch those of another.
pub fn change_replaces_rows(
  schema: Schema,
  original: Record,
  changed: Record,
  rows: [Row],
) -> Edit {
  proved require schema.stores(original, rows_with_id(rows, original.id))
  claim if succeeds {
    schema.stores(changed, rows_with_id(result.applied_to(rows), original.id))
  }

  claim if succeeds { keeps_others(result, original.id, rows) }

  plan = schema.plan_change(original, changed)
  proof writes_one_id(plan, rows)
  proof replaces_every_row(schema, original, plan, rows)
  plan
}

pub fn delete_leaves_no_row(schema: Schema, original: Record, rows: [Row]) -> Edit {
  proved require schema.stores(original, rows_with_id(rows, original.id))
  claim succeeds
  claim if succeeds {
    rows_with_id(result.applied_to(rows), original.id).is_empty()
  }

  claim if succeeds { keeps_others(result, original.id, rows) }

  plan = schema.plan_delete(original)
  proof writes_one_id(plan, rows)
  proof replaces_every_row(schema, original, plan, rows)
  plan
}

// The rows may be in any state.
pub fn removal_leaves_no_row(schema: Schema, id: Int, rows: [Row]) -> Edit {
  claim result.is_current(rows) and keeps_others(result, id, rows)
  claim every row in result.applied_to(rows) { row.id != id or not schema.tables.has(row.table) }

  plan = schema.plan_remove(id)
  proof writes_one_id(plan, rows)
  plan
}

spec fn keeps_others(plan: Edit, id: Int, rows: [Row]) -> Bool {
  identical(plan.applied_to(rows).filter(row => row.id != id), rows.filter(row => row.id != id))
}

// A change or a delete expects its copy's rows, so it goes ahead exactly when that's the stored
// record.
pub proof fn only_the_record_is_current(
  schema: Schema,
  original: Record,
  plan: Edit,
  stored: Record,
  rows: [Row],
) {
  require schema.stores(original, plan.expected)
  require schema.stores(stored, rows_with_id(rows, original.id))
  claim plan.is_current(rows) == (stored == original)

  own = rows_with_id(rows, original.id)

  if plan.is_current(rows) {
    equal_rows_equal_records(schema, original, plan.expected, stored, own)
  }

  if stored == original {
    equal_records_equal_rows(schema, original, plan.expected, stored, own)
  }
}

// So it doesn't if the record is gone, or has lost a row.
pub proof fn lost_row_is_stale(
  schema: Schema,
  original: Record,
  plan: Edit,
  table: Text,
  rows: [Row],
) {
  require schema.stores(original, plan.expected), schema.tables_of(original.kind).has(table)
  require every row in rows { row.id != original.id or row.table != table }
  claim not plan.is_current(rows)
}

proof fn one_more_record(schema: Schema, records: [Record], rows: [Row], next: Record, own: [Row]) {
  require schema.stores_all(records, rows), schema.stores(next, own)
  require every record in records { record.id != next.id }
  claim schema.stores_all(records + [next], rows + own)

  prove rows_with_id(rows, next.id).is_empty()
  prove identical(rows_with_id(own, next.id), own)
  prove every record in records {
    identical(rows_with_id(rows + own, record.id), rows_with_id(rows, record.id))
  }
}

proof fn order_is_ignored(schema: Schema, records: [Record], a: [Row], b: [Row]) {
  require is_permutation(a, b), schema.stores_all(records, a)
  claim schema.stores_all(records, b)

  prove every record in records { schema.stores(record, rows_with_id(b, record.id)) } by {
    prove is_permutation(rows_with_id(a, record.id), rows_with_id(b, record.id))
  }
}

proof fn same_rows_same_records(schema: Schema, rows: [Row], a: [Record], b: [Record]) {
  require schema.stores_all(a, rows), schema.stores_all(b, rows)
  claim are_among(a, b)

  prove every record in a {
    any other in b { other == record }
  } by {
    own = rows_with_id(rows, record.id)
    prove schema.stores(record, own)
    prove own.size > 0 and own[0].id == record.id
    if b.find_where(other => other.id == record.id) is some(at) {
      rows_have_one_meaning(schema, own, b[at], record)
    }
  }
}

proof fn one_kind_per_id(schema: Schema, records: [Record], rows: [Row]) {
  require schema.stores_all(records, rows)
  claim every a in rows {
    every b in rows {
      if a.id == b.id { a.kind == b.kind and schema.tables_of(a.kind).has(b.table) }
    }
  }

  prove every record in records {
    every row in rows {
      if row.id == record.id {
        row.kind == record.kind and schema.tables_of(record.kind).has(row.table)
      }
    }
  } by {
    own = rows_with_id(rows, record.id)
    prove schema.stores(record, own)
    prove every each in own {
      each.kind == record.kind and schema.tables_of(record.kind).has(each.table)
    }
  }
}

proof fn writes_one_id(plan: Edit, rows: [Row]) {
  require every row in plan.updated + plan.inserted { row.id == plan.id }
  claim keeps_others(plan, plan.id, rows)

  removes_one_id(plan, rows)
}

proof fn replaces_every_row(schema: Schema, original: Record, plan: Edit, rows: [Row]) {
  require schema.stores(original, rows_with_id(rows, plan.id))
  require every row in plan.updated + plan.inserted { row.id == plan.id }
  require plan.updated.map(row => row.table) + plan.deleted.reversed()
    == schema.tables_of(original.kind)
  claim identical(rows_with_id(plan.applied_to(rows), plan.id), plan.updated + plan.inserted)

  maps_go_by_entries()
  prove every row in plan.updated { row.id == plan.id }
  prove every row in plan.inserted { row.id == plan.id }
  prove every row in rows_with_id(rows, plan.id) { schema.tables_of(original.kind).has(row.table) }
  prove every row in rows { row.id != plan.id or plan.removes(row) }
  prove rows_with_id(rows.filter(row => not plan.removes(row)), plan.id).is_empty()
  prove identical(rows_with_id(plan.updated, plan.id), plan.updated)
  prove identical(rows_with_id(plan.inserted, plan.id), plan.inserted)
}

proof fn removes_one_id(plan: Edit, rows: [Row]) {
  require every row in plan.updated { row.id == plan.id }
  claim identical(
    rows.filter(row => not plan.removes(row)).filter(row => row.id != plan.id),
    rows.filter(row => row.id != plan.id),
  )

  if rows.size > 0 { removes_one_id(plan, rows[..rows.size - 1]) }
}
