// Tests the triggers that stand in for SQLite's foreign keys, and what gets past them.
import subtypes { BadRecord, Insert, Record, Schema, Value }
import /tests/awkward_fleet { stored_awkward_fleet }
import /tests/database {
  Database, Edits, Refusal, contents, drop_sqlite_triggers, refusal, refusal_to_store, run, search,
  set_up, store, texts_from,
}
import /tests/fleet { daf, fiat, riva, small_fleet_schema, vehicle }
import /tests/trees { SmallTree, Tree }
import ./driver { Sqlite }
import ./keys { damage_unguarded, fleet_with_keys, set_keys }

with Database = process("run_sqlite.py")
with Edits = Sqlite {}

test "the triggers for ids are created first, and then those of joined tables and their parents" {
  set_up(small_fleet_schema())
  expect texts_from("select name from sqlite_schema where type = 'trigger' order by rowid") == [
    "boat.id_insert",
    "boat.id_update",
    "boat.id_delete",
    "vehicle.id_insert",
    "vehicle.id_update",
    "vehicle.id_delete",
    "truck.child_insert",
    "truck.child_update",
    "vehicle.parent_insert",
    "vehicle.parent_update",
    "vehicle.parent_delete",
  ]
}

test "with its keys off, SQLite still refuses a second kind, and a row with no parent" {
  _ = stored_awkward_fleet()
  set_keys(false)
  statement = each(
    "insert into bus values (3, 'bus', 1)",
    "insert into bus values (99, 'bus', 1)",
    "delete from vehicle where id = 3",
    "delete from truck where id = 4",
    "update vehicle set kind = 'vehicle' where id = 3",
    "update vehicle set id = 99 where id = 3",
    "update truck set id = 99 where id = 3",
    "replace into vehicle (id, kind) values (3, 'vehicle')",
    "update or replace vehicle set id = 3 where id = 0",
  )

  expect refusal(statement) == :foreign_key
}

test "with its keys off, a joined row keeps its parent row's kind" {
  schema = fleet_with_keys(false)
  expect refusal("update truck set kind = 'tanker', liters = 900 where id = 2") == :foreign_key
  expect search(schema, "truck") == [daf]
}

test "a refused write undoes only itself" {
  schema = fleet_with_keys(false)
  _ = run("begin")
  store(schema, vehicle("car", 4))
  expect refusal("delete from vehicle where id = 2") == :foreign_key
  expect refusal_to_store(schema, vehicle("boat", 4)) == :unique
  _ = run("commit")  // This fails unless the transaction is still open.
  expect search(schema, "vehicle") == [fiat, daf, riva, vehicle("car", 4)]
}

type Action =
  | insert
  | insert_or_fail
  | insert_or_ignore
  | replace
  | delete
  | change_id
  | replace_id
  | change_kind

// It acts on a row of one of the tree's records. `other` picks the id or the kind that it writes.
data Write { action: Action, node: u8, depth: u8, other: u8 }

fn Write.statement(self, tree: Tree, schema: Schema) -> Insert {
  nodes = tree.concrete()
  node = nodes[Int(@node) % nodes.size]
  at = Int(@depth) % tree.tables(node).size
  table = tree.tables(node)[at]
  other = Int(@other) % (tree.nodes.size + 1)
  insert = schema.insert_sql(Record { ..tree.record(node, 0), id: other }, :sqlite)[at]
  text = match @action {
    :insert => return insert
    :insert_or_fail => return with_verb(insert, "insert or fail")
    :insert_or_ignore => return with_verb(insert, "insert or ignore")
    :replace => return with_verb(insert, "replace")
    :delete => "delete from {table}"
    :change_id => "update {table} set id = {other}"
    :replace_id => "update or replace {table} set id = {other}"
    :change_kind => "update {table} set kind = 'k{other}'"
  }

  Insert { text: "{text} where id = {node}", values: [] }
}

// A statement's way of handling a conflict also overrides those of the statements in its triggers.
fn with_verb(insert: Insert, verb: Str) -> Insert {
  Insert { ..insert, text: insert.text.replace("insert", verb) }
}

fn has_repeated_id(schema: Schema) -> Bool {
  ids = schema.tables.filter_map((name, table) => {
    if table.parent is none { some("select id from {name}") } else { none }
  })

  not run("select id from ({ids.join(" union all ")}) group by id having count(*) > 1").is_empty()
}

// Tries the statement on the bare tables, and asks SQLite whether it left a row with no parent, or
// two records with one id. Returns whether it has to be refused, and what the tables have to hold
// afterward.
fn right_outcome(schema: Schema, statement: Insert) -> (Refusal?, List<List<List<Value?>>>) {
  before = contents(schema)
  _ = run("savepoint trial")
  drop_sqlite_triggers()
  why = refusal(statement.text, statement.values)
  has_orphan = not run("pragma foreign_key_check").is_empty()
  is_repeated = has_repeated_id(schema)
  after = contents(schema)
  _ = run("rollback to trial")
  if has_orphan { return (:foreign_key, before) }
  if is_repeated { (:unique, before) } else { (why, after) }
}

test "no write orphans a row or repeats an id, and any other is left alone" (
  tree: SmallTree,
  has_keys: Bool,
  writes: [Write; 24],
) {
  set_time_limit(120s)
  if tree.concrete().is_empty() { return }
  schema = tree.schema()
  set_up(schema, tree.concrete().map(node => tree.record(node, 0)))
  set_keys(has_keys)

  // In one transaction, a refusal that undid more than its own write would lose the earlier ones.
  _ = run("begin")
  for write in writes {
    statement = write.statement(tree, schema)
    (why, after) = right_outcome(schema, statement)
    expect refusal(statement.text, statement.values) == why
    expect contents(schema) == after
  }

  _ = run("commit")
}

// The next tests show what README.md warns of, and that the check which it names finds the
// damage.
fn tables_with_orphans() -> List<Value?> { run("pragma foreign_key_check").map(cells => cells[0]) }

test "with no keys or triggers, a first row can be lost, which only foreign_key_check reports" {
  schema = stored_awkward_fleet()
  damage_unguarded("delete from vehicle where id = 3")
  expect search(schema, "truck").map(record => record.id) == [4, 5]
  expect tables_with_orphans() == [some(:text("truck"))]
}

test "with no keys or triggers, a sibling's row gets in, which only foreign_key_check reports" {
  schema = stored_awkward_fleet()
  damage_unguarded("insert into bus values (3, 'bus', 1)")
  expect search(schema, "truck").map(record => record.id) == [3, 4, 5]
  expect tables_with_orphans() == [some(:text("bus"))]
}

test "a search rejects a lost middle row, even with no keys or triggers" {
  schema = stored_awkward_fleet()
  damage_unguarded("delete from truck where id = 4")
  expect search(schema, "truck") fails BadRecord { id: 4, problem: :missing_row("truck") }
}

test "with its keys off, a replace by another unique index gets past SQLite's triggers" {
  _ = stored_awkward_fleet()
  set_keys(false)
  _ = run("create unique index one_truck on vehicle (kind) where kind = 'truck'")
  _ = run("replace into vehicle (id, kind) values (99, 'truck')")
  expect tables_with_orphans() == [some(:text("truck"))]
}
