// Compares the package with a plain model, on generated hierarchies.
import subtypes { Check, Record, Row, Table }
import ./trees { SmallTree, has_bit, shuffled }

test "every record has the model's rows, and returns from them" (tree: SmallTree, present: u8) {
  schema = tree.schema()
  records = tree.concrete().map(node => tree.record(node, present))
  for record in records {
    expect schema.to_rows(record) == tree.rows(record.id, present)
  }

  rows = shuffled(records.flat_map(record => schema.to_rows(record)))
  expect schema.to_records(rows).sorted_by(record => record.id) == records
}

test "a lost row, or one of another kind, is rejected" (tree: SmallTree, present: u8) {
  schema = tree.schema()
  for node in tree.concrete() {
    rows = tree.rows(node, present)
    for at, lost in rows {
      if rows.size > 1 {
        expect schema.to_record(rows[..at] + rows[at + 1..]) fails :missing_row(_)
      }

      expect schema.to_record(rows + [lost]) fails :repeated_row(_)
    }

    for other in tree.concrete().filter(each => each != node) {
      for row in tree.rows(other, present) {
        expect schema.to_record(shuffled(rows + [Row { ..row, id: node }])) fails :two_kinds(_, _)
      }
    }
  }
}

test "a search finds each descendant once, and nothing else" (tree: SmallTree, present: u8) {
  schema = tree.schema()
  stored = tree.concrete().flat_map(node => tree.rows(node, present))
  for wanted in 0..tree.nodes.size {
    var found = List<Record>()
    for scan in schema.plan("k{wanted}") {
      for first in stored.filter(row => scan.matches(row)) {
        found.push(
          schema.to_record(stored.filter(row => row.id == first.id and scan.tables.has(row.table)))
        )
      }
    }

    expected = tree.concrete().filter(node => tree.is_a(node, wanted))
    expect found.sorted_by(record => record.id) == expected.map(node => tree.record(node, present))
  }
}

test "a query names the right column for every kind that it finds" (tree: SmallTree) {
  schema = tree.schema()
  for wanted in 0..tree.nodes.size {
    selects = schema.select_sql("k{wanted}")
    for at, scan in schema.plan("k{wanted}") {
      for node in tree.concrete().filter(each => scan.kinds.has("k{each}")) {
        for owner in 0..tree.nodes.size {
          column: Text? = if tree.is_a(wanted, owner) {
            "\"{tree.field_table(node, owner)}\".\"f{owner}\""
          } else {
            none
          }

          expect selects[at].column("f{owner}") == column
        }
      }
    }
  }
}

// Says whether one row passes a check. The keys are about several rows, so they pass here.
fn passes(row: Row, check: Check) -> Bool {
  match check {
    :unique_id | :unique_kind_and_id | :parent_row(_) => true
    :kind_in(kinds) => kinds.has(row.kind)
    :not_null(column) => row.values.has(column)
    :required_for(column, kinds) => row.values.has(column) or not kinds.has(row.kind)
    :only_for(column, kinds) => kinds.has(row.kind) or not row.values.has(column)
  }
}

fn admits(table: Table, row: Row) -> Bool {
  row.values.all((name, _) => table.columns.has(name))
    and table.checks().all(check => passes(row, check))
}

test "a table admits a row exactly when a valid record has it" (tree: SmallTree, present: u8) {
  for name, table in tree.schema().tables {
    for node in 0..tree.nodes.size {
      row = tree.row(node, name, owner => has_bit(present, owner) and table.columns.has("f{owner}"))
      valid_rows = if tree.nodes[node].is_abstract { List<Row>() } else { tree.rows(node, present) }
      expect admits(table, row) == valid_rows.has(row)
      expect valid_rows.all(valid => valid.table != name or admits(table, valid))
    }
  }
}

test "each table is used, and comes after the one that it extends" (tree: SmallTree) {
  tables = tree.schema().tables
  expect Set.of(tables.keys()) == Set.of(tree.concrete().flat_map(node => tree.tables(node)))
  for chain in tree.concrete().map(node => tree.tables(node)) {
    for at, name in chain { expect tables[name].parent == chain.get(at - 1) }
    expect chain.filter_map(name => tables.position(name)).is_sorted()
  }
}

test "a column has its field's default" (tree: SmallTree) {
  tables = tree.schema().tables
  for node in tree.concrete() {
    for owner in 0..tree.nodes.size {
      if not tree.is_a(node, owner) { continue }
      expect tables[tree.field_table(node, owner)].columns["f{owner}"].default
        == tree.default(owner)
    }
  }
}
