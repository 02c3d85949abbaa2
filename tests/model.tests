// Compares the package with a plain model, on generated hierarchies.
import sim
import subtypes { Check, Field, Kind, Parent, Record, Row, Schema, Table, Value }

type Storage = shares | extends | stands_alone

// A kind with one field. Node 0 is the root, and each other's parent comes before it.
data Node { parent_pick: u8, storage: Storage, is_abstract: Bool, is_optional: Bool, value: Value }

data Tree { nodes: List<Node> } where 1 <= nodes.size <= 7

fn Tree.parent(self, node: Int) -> Int? {
  // Small picks are the likeliest, and these make the tree deep.
  if node == 0 { none } else { node - 1 - Int(@nodes[node].parent_pick) % node }
}

fn Tree.is_a(self, node: Int, ancestor: Int) -> Bool {
  node == ancestor or (@parent(node) is some(parent) and @is_a(parent, ancestor))
}

fn Tree.tables(self, node: Int) -> List<Text> {
  parent = @parent(node) else return ["k{node}"]
  match @nodes[node].storage {
    :shares => @tables(parent)
    :extends => @tables(parent) + ["k{node}"]
    :stands_alone => ["k{node}"]
  }
}

// A field stays in its own kind's table, unless the record has left that table behind.
fn Tree.field_table(self, node: Int, owner: Int) -> Text {
  home = @tables(owner).reversed()[0]
  if @tables(node).has(home) { home } else { @tables(node)[0] }
}

fn Tree.concrete(self) -> List<Int> {
  List.filled_by(@nodes.size, node => node).filter(node => not @nodes[node].is_abstract)
}

fn Tree.value(self, owner: Int) -> Value {
  value = @nodes[owner].value

  // A NaN is refused, as converting.tests shows.
  if value is :float(number) and number.is_nan() { :float(F64.infinity()) } else { value }
}

// A record whose id is its node. Each bit of `present` says whether a field that's optional is set.
fn Tree.record(self, node: Int, present: Int) -> Record {
  var record = Record { id: node, kind: "k{node}" }
  for owner, each in @nodes {
    if @is_a(node, owner) and (not each.is_optional or has_bit(present, owner)) {
      record.values["f{owner}"] = @value(owner)
    }
  }

  record
}

fn has_bit(bits: Int, position: Int) -> Bool { ((bits >> position) & 1) == 1 }

fn Tree.row(self, node: Int, table: Str, has_field: fn(Int) -> Bool) -> Row {
  var row = Row { table, id: node, kind: "k{node}" }
  for owner in 0..@nodes.size {
    if has_field(owner) { row.values["f{owner}"] = @value(owner) }
  }

  row
}

fn Tree.rows(self, node: Int, present: Int) -> List<Row> {
  values = @record(node, present).values
  @tables(node).map(
    table => @row(
      node,
      table,
      owner => values.has("f{owner}") and @field_table(node, owner) == table,
    )
  )
}

fn Tree.kind(self, node: Int) -> Kind {
  Node { storage, is_abstract, is_optional, value, .. } = @nodes[node]
  parent = @parent(node).map(above => match storage {
    :shares => Parent.shared("k{above}")
    :extends => Parent.joined("k{above}")
    :stands_alone => Parent.separate("k{above}")
  })

  field = Field { name: "f{node}", holds: value.value_type(), is_optional }
  Kind { name: "k{node}", parent, is_abstract, fields: [field] }
}

fn Tree.schema(self) -> Schema {
  Schema.new(shuffled(List.filled_by(@nodes.size, node => @kind(node))))
}

fn shuffled<T: Owned>(take items: List<T>) -> List<T> {
  for at in 1..items.size { items.swap(at, Sim.below(at + 1)) }
  items
}

test "every record has the model's rows, and returns from them" (tree: Tree, present: u8) {
  schema = tree.schema()
  records = tree.concrete().map(node => tree.record(node, present))
  for record in records {
    expect schema.to_rows(record) == tree.rows(record.id, present)
  }

  rows = shuffled(records.flat_map(record => schema.to_rows(record)))
  expect schema.to_records(rows).sorted_by(record => record.id) == records
}

test "a lost row, or one of another kind, is rejected" (tree: Tree, present: u8) {
  schema = tree.schema()
  for node in tree.concrete() {
    rows = tree.rows(node, present)
    for at, lost in rows {
      if rows.size > 1 {
        expect schema.to_record(rows[..at] + rows[at + 1..]) fails :missing_row(_)
      }

      expect schema.to_record(rows + [lost]) fails :repeated_row(_)
    }

    for other in tree.concrete().filter(each => each != node) {
      for row in tree.rows(other, present) {
        expect schema.to_record(shuffled(rows + [Row { ..row, id: node }])) fails :two_kinds(_, _)
      }
    }
  }
}

test "a search finds each descendant once, and nothing else" (tree: Tree, present: u8) {
  schema = tree.schema()
  stored = tree.concrete().flat_map(node => tree.rows(node, present))
  for wanted in 0..tree.nodes.size {
    var found = List<Record>()
    for scan in schema.plan("k{wanted}") {
      for first in stored.filter(row => scan.matches(row)) {
        found.push(
          schema.to_record(stored.filter(row => row.id == first.id and scan.tables.has(row.table)))
        )
      }
    }

    expected = tree.concrete().filter(node => tree.is_a(node, wanted))
    expect found.sorted_by(record => record.id) == expected.map(node => tree.record(node, present))
  }
}

test "a query names the right column for every kind that it finds" (tree: Tree) {
  schema = tree.schema()
  for wanted in 0..tree.nodes.size {
    selects = schema.select_sql("k{wanted}")
    for at, scan in schema.plan("k{wanted}") {
      for node in tree.concrete().filter(each => scan.kinds.has("k{each}")) {
        for owner in 0..tree.nodes.size {
          column: Text? = if tree.is_a(wanted, owner) {
            "\"{tree.field_table(node, owner)}\".\"f{owner}\""
          } else {
            none
          }

          expect selects[at].column("f{owner}") == column
        }
      }
    }
  }
}

// Says whether one row passes a check. The keys are about several rows, so they pass here.
fn passes(row: Row, check: Check) -> Bool {
  match check {
    :unique_id | :unique_kind_and_id | :parent_row(_) => true
    :kind_in(kinds) => kinds.has(row.kind)
    :not_null(column) => row.values.has(column)
    :required_for(column, kinds) => row.values.has(column) or not kinds.has(row.kind)
    :only_for(column, kinds) => kinds.has(row.kind) or not row.values.has(column)
  }
}

fn admits(table: Table, row: Row) -> Bool {
  row.values.all((name, _) => table.columns.has(name))
    and table.checks().all(check => passes(row, check))
}

test "a table admits a row exactly when a valid record has it" (tree: Tree, present: u8) {
  for name, table in tree.schema().tables {
    for node in 0..tree.nodes.size {
      row = tree.row(node, name, owner => has_bit(present, owner) and table.columns.has("f{owner}"))
      valid_rows = if tree.nodes[node].is_abstract { List<Row>() } else { tree.rows(node, present) }
      expect admits(table, row) == valid_rows.has(row)
      expect valid_rows.all(valid => valid.table != name or admits(table, valid))
    }
  }
}

test "each table is used, and comes after the one that it extends" (tree: Tree) {
  tables = tree.schema().tables
  expect Set.of(tables.keys()) == Set.of(tree.concrete().flat_map(node => tree.tables(node)))
  for chain in tree.concrete().map(node => tree.tables(node)) {
    for at, name in chain { expect tables[name].parent == chain.get(at - 1) }
    expect chain.filter_map(name => tables.position(name)).is_sorted()
  }
}
