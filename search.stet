// Says which tables and conditions a search for a kind must use.

part of subtypes

// One step of a search. It takes the rows of the first table whose kind column is one of `kinds`,
// and joins the other tables to them by id.
pub data Scan { tables: List<Text>, kinds: List<Text> }

// The scan's condition. Each row that meets it is the first row of a record that's found.
pub fn Scan.matches(self, row: Row) -> Bool {
  @tables.first() == row.table and @kinds.has(row.kind)
}

// Plans a search for the records of a kind and of all its descendants. Kinds that use the same
// tables share a scan. The plan is empty if they're all abstract.
pub fn Schema.plan(self, kind: Str) -> List<Scan> fails Problem {
  claim succeeds == @has_kind(kind)
  claim if succeeds {
    every scan in result { not scan.kinds.is_empty() }
  }

  claim if succeeds {
    every scan in result {
      every found in scan.kinds {
        @is_a(found, kind) and @is_concrete(found) and scan.tables == @tables_of(found)
      }
    }
  }

  claim if succeeds {
    every wanted: Text {
      if @is_a(wanted, kind) and @is_concrete(wanted) {
        any scan in result { scan.kinds.has(wanted) }
      }
    }
  }

  claim if succeeds {
    every i in 0..result.size {
      every j in 0..i { result[i].tables != result[j].tables }
    }
  }

  if not @has_kind(kind) { fail :unknown_kind(kind) }
  covered = @layouts.keys().filter(name => @is_a(name, kind) and @is_concrete(name))
  groups = covered.group_by(name => @tables_of(name))
  scans = groups.entry_list().map(group => Scan { tables: group.key, kinds: group.value })

  // This step saves the prover a long search.
  prove every wanted in covered {
    any scan in scans { scan.kinds.has(wanted) }
  } by {
    prove groups[@tables_of(wanted)].has(wanted)
  }

  scans
}
