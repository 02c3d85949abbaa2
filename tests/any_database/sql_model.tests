// What any database has to do with a generated hierarchy.
import subtypes { BadRecord, Record, Row, Schema, Value }
import /tests/database {
  Database, Refusal, change, placeholder, refusal, refusal_to_store, run, search, set_up,
}
import /tests/trees { Node, Tree, as_default, has_bit }

// Each kind is joined to the one before it, which generated hierarchies only do for a few.
pub fn joined_chain(size: Size) -> Tree {
  Tree {
    nodes: List.filled_by(size, node => Node {
      parent_pick: 0,
      storage: :extends,
      is_abstract: false,
      is_optional: node % 2 == 1,
      has_default: false,
      value: :int(node),
    }),
  }
}

// Each kind has two records, which differ in every optional field. They're in order of id.
fn records_of(tree: Tree, nodes: [Int], present: Int) -> List<Record> {
  nodes.map(node => tree.record(node, present))
    + nodes.map(node => Record { ..tree.record(node, ~present), id: tree.nodes.size + node })
}

pub fn check_searches(tree: Tree, present: Int) {
  schema = tree.schema()
  set_up(schema, records_of(tree, tree.concrete(), present))
  for wanted in 0..tree.nodes.size {
    expected = records_of(tree, tree.concrete().filter(node => tree.is_a(node, wanted)), present)
    expect search(schema, "k{wanted}") == expected

    for owner in [0, wanted] {
      expect search(schema, "k{wanted}", having: ("f{owner}", tree.value(owner)))
        == expected.filter(record => record.values.has("f{owner}"))
    }

    // The last kind may be in another scan, or in none.
    for node in [wanted, tree.nodes.size - 1] {
      expect search(schema, "k{wanted}", having: ("id", :int(node)))
        == expected.filter(record => record.id == node)
      expect search(schema, "k{wanted}", having: ("kind", :text("k{node}")))
        == expected.filter(record => record.kind == "k{node}")
    }
  }
}

fn cells_of(row: Row) -> List<(Text, Value)> {
  keys: List<(Text, Value)> = [("id", :int(row.id)), ("kind", :text(row.kind))]
  keys + row.values.map((name, value) => (name, value))
}

// Inserts any cells, where the package only inserts valid rows. The fields of `nulls` get a null.
fn refusal_of_cells(table: Str, cells: [(Text, Value)], nulls: [Int]) -> Refusal? {
  columns = cells.map(((name, _)) => name) + nulls.map(owner => "f{owner}")
  placeholders = List.filled_by(cells.size, at => placeholder(at + 1)) + nulls.map(_ => "null")
  refusal(
    "insert into {table} ({columns.join(", ")}) values ({placeholders.join(", ")})",
    cells.map(((_, value)) => value),
  )
}

// The row's nulls that an insert can't leave out.
fn nulls_of(tree: Tree, row: Row) -> List<Int> {
  tree.defaults_in(row.table).filter(owner => not row.values.has("f{owner}"))
}

fn refusal_of(tree: Tree, row: Row) -> Refusal? {
  refusal_of_cells(row.table, cells_of(row), nulls_of(tree, row))
}

// Each row is tried with the parent rows that it would need, so only its own checks can refuse it.
pub fn check_rows(tree: Tree, present: Int) {
  schema = tree.schema()
  set_up(schema)
  for node in 0..tree.nodes.size {
    valid_rows = if tree.nodes[node].is_abstract { List<Row>() } else { tree.rows(node, present) }
    for name, table in schema.tables {
      row = tree.row(node, name, owner => has_bit(present, owner) and table.columns.has("f{owner}"))
      if not valid_rows.has(row) { expect refusal_of(tree, row) == :check }
      if valid_rows.first_where(each => each.table == name) is some(valid) {
        expect refusal_of(tree, valid) is none
      }
    }
  }
}

// These rows have no optional value, so a table that takes one without a cell has made it up,
// unless that cell has a default.
pub fn check_missing_cells(tree: Tree) {
  set_up(tree.schema())
  for row in tree.concrete().flat_map(node => tree.rows(node, 0)) {
    cells = cells_of(row)
    for at, (name, _) in cells {
      why = refusal_of_cells(row.table, cells[..at] + cells[at + 1..], nulls_of(tree, row))
      if tree.defaults_in(row.table).any(owner => name == "f{owner}") {
        expect why is none
        _ = run("delete from {row.table} where id = {row.id}")
      } else {
        expect why == if row.values.has(name) { :check } else { :not_null }
      }
    }

    expect refusal_of(tree, row) is none
  }
}

// Each kind's record is inserted without any of its fields that have a default.
pub fn check_defaults(tree: Tree, present: Int) {
  schema = tree.schema()
  set_up(schema)
  var expected = List<Record>()
  for node in tree.concrete() {
    var record = tree.record(node, present), rows = tree.rows(node, present)
    for edit row in rows {
      owners = tree.defaults_in(row.table)
      for owner in owners.filter(each => tree.is_a(node, each)) {
        _ = row.values.swap_remove("f{owner}")
        record.values["f{owner}"] = as_default(tree.value(owner))
      }

      of_other_kinds = owners.filter(each => not tree.is_a(node, each))
      expect refusal_of_cells(row.table, cells_of(row), of_other_kinds) is none
    }

    expected.push(record)
  }

  expect search(schema, "k0") == expected
}

// Every column has a default, whichever of them the description has. Each record is stored, and
// then changed to the kind of the next.
pub fn check_other_defaults(tree: Tree, present: Int) {
  set_up(Tree { nodes: tree.nodes.map(node => Node { ..node, has_default: true }) }.schema())
  schema = tree.schema()
  records = records_of(tree, tree.concrete(), present)
  for record in records { expect refusal_to_store(schema, record) is none }
  expect search(schema, "k0") == records

  var changed = List<Record>()
  for at, record in records {
    changed.push(Record { ..records[(at + 1) % records.size], id: record.id })
    expect change(schema, record, changed[at]) == :saved
  }

  expect search(schema, "k0") == changed
}

// A record can't be given a second kind, and a joined row can't come before its parent.
pub fn check_keys(tree: Tree, present: Int) {
  set_up(tree.schema())
  for node in tree.concrete() {
    rows = tree.rows(node, present)
    for at, row in rows {
      for early in rows[at + 1..] { expect refusal_of(tree, early) == :foreign_key }
      expect refusal_of(tree, row) is none
    }

    for other in tree.concrete().filter(each => tree.tables(each)[0] == rows[0].table) {
      for row in tree.rows(other, present) {
        is_taken = tree.tables(node).has(row.table)
        expect refusal_of(tree, Row { ..row, id: node })
          == if is_taken { :unique } else { :foreign_key }
      }
    }
  }
}

fn rejection(schema: Schema) -> BadRecord? {
  _ = search(schema, "k0") catch BadRecord(bad) { return bad }
  none
}

// Deletes each record's rows one at a time, last first.
pub fn check_lost_rows(tree: Tree, present: Int) {
  schema = tree.schema()
  set_up(schema, tree.concrete().map(node => tree.record(node, present)))
  for node in tree.concrete() {
    tables = tree.tables(node)
    for lost in reverse tables[1..] {
      _ = run("delete from {lost} where id = {node}")
      expect rejection(schema) == BadRecord { id: node, problem: :missing_row(lost) }
    }

    _ = run("delete from {tables[0]} where id = {node}")
    expect search(schema, "k0").map(record => record.id)
      == tree.concrete().filter(each => each > node)
  }
}

pub type IdAction = store | delete | change_id | empty_table

// `node` picks a kind, and the others pick from so few ids that they often meet.
pub data IdStep { action: IdAction, node: u8, id: u8, new_id: u8 }

const id_count = 3

// A write is refused exactly when another record has its id, wherever the two are stored.
pub fn check_ids(tree: Tree, steps: [IdStep]) {
  nodes = tree.concrete()
  if nodes.is_empty() { return }
  schema = tree.schema()
  set_up(schema)

  var node_of = Map<Int, Int>()
  for step in steps {
    node = nodes[Int(step.node) % nodes.size]
    id = Int(step.id) % id_count
    match step.action {
      :store => try_to_store(tree, schema, edit node_of, node, id)
      :delete => {
        owner = node_of.swap_remove(id) else continue
        _ = run("delete from {tree.tables(owner)[0]} where id = {id}")
      }
      :change_id => try_to_change_id(tree, edit node_of, id, Int(step.new_id) % id_count)
      :empty_table => {
        table = tree.tables(node)[0]
        is_sqlite = Database.dialect() is :sqlite
        _ = run(if is_sqlite { "delete from {table}" } else { "truncate {table} cascade" })
        node_of.retain((_, owner) => tree.tables(owner)[0] != table)
      }
    }

    // Whatever the step did, each id is now either free or taken.
    if step.action is not :store { try_to_store(tree, schema, edit node_of, node, id) }
  }

  for id in 0..id_count {
    try_to_store(tree, schema, edit node_of, nodes[id % nodes.size], id)
  }

  expect search(schema, "k0")
    == List.filled_by(id_count, id => Record { ..tree.record(node_of[id], 0), id })
}

fn try_to_store(tree: Tree, schema: Schema, edit node_of: Map<Int, Int>, node: Int, id: Int) {
  why = refusal_to_store(schema, Record { ..tree.record(node, 0), id })
  if node_of.has(id) {
    expect why == :unique
  } else {
    expect why is none
    node_of[id] = node
  }
}

fn try_to_change_id(tree: Tree, edit node_of: Map<Int, Int>, id: Int, new_id: Int) {
  node = node_of.get(id) else return

  // A joined row would be left behind, which the tests of the keys cover.
  [table] = tree.tables(node) else return
  why = refusal("update {table} set id = {new_id} where id = {id}")
  if new_id != id and node_of.has(new_id) {
    expect why == :unique
  } else {
    expect why is none
    _ = node_of.swap_remove(id)
    node_of[new_id] = node
  }
}
