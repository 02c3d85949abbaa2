// The package's rules, as laws about its public calls. This file is only here for its proofs.
import ./subtypes { Record, Row, Scan, Schema }

// A valid record returns from its rows, in whatever order they come back.
pub fn record_returns(schema: Schema, record: Record, shuffled: [Row]) -> ProofOnly<Bool> {
  proved require schema.is_valid(record)
  claim succeeds and result

  rows = schema.to_rows(record)
  returned = (schema.to_record(shuffled) == record) catch _ { false }
  proof_only(if is_permutation(rows, shuffled) { returned })
}

// Rows are rejected if one of them names another kind, or is in a table that its kind doesn't use.
pub fn read_two_kinds(schema: Schema, rows: [Row]) -> Record {
  proved require any a in rows {
    any b in rows {
      a.kind != b.kind or not schema.tables_of(a.kind).has(b.table)
    }
  }

  claim fails

  schema.to_record(rows)
}

// Rows are rejected if one of their kind's tables has none of them.
pub fn read_without_a_row(schema: Schema, rows: [Row], table: Text) -> Record {
  proved require any row in rows { schema.tables_of(row.kind).has(table) }
  proved require every row in rows { row.table != table }
  claim fails

  schema.to_record(rows)
}

// A search finds a stored record exactly when it's of the wanted kind or a descendant, and then by
// just one scan and one row.
pub fn search_finds_once(schema: Schema, wanted: Str, record: Record, rows: [Row]) -> List<Scan> {
  proved require schema.has_kind(wanted) and schema.stores(record, rows)
  claim succeeds
  claim if succeeds {
    schema.is_a(record.kind, wanted) == any scan in result {
      any row in rows { scan.matches(row) }
    }
  }

  claim if succeeds {
    every i, scan in result {
      every j, row in rows {
        every k, other_scan in result {
          every l, other_row in rows {
            if scan.matches(row) and other_scan.matches(other_row) { i == k and j == l }
          }
        }
      }
    }
  }

  schema.plan(wanted)
}
