// What any database has to do when one connection reaches two copies of a hierarchy. The later copy
// is in an attached SQLite database, or in a Postgres schema that's later in the search path.
import subtypes { Kind, Record, Schema, Statement, Value }
import /tests/database {
  Database, attempt_edit, clear, create, create_sql, fails_with, id_table_of, ids_in,
  refusal_to_store, remove, run, search, set_up, store, texts_from,
}
import /tests/fleet { daf, fleet_schema, riva, small_fleet_schema, vehicle }
import /tests/trees { Tree }

// Leaves the database with just the later copy.
fn set_up_later(schema: Schema, has_id_table: Bool, records: [Record]) {
  clear()
  is_sqlite = Database.dialect() is :sqlite
  if is_sqlite { _ = run("attach ':memory:' as later") }
  for text in create_sql(schema, has_id_table) {
    attached = text
      .replace(`create table "`, `create table later."`)
      .replace(`create trigger "`, `create trigger later."`)

    _ = run(if is_sqlite { attached } else { text })
  }

  for record in records { store(schema, record) }
  if not is_sqlite {
    _ = run("alter schema public rename to later")
    _ = run("create schema public")
  }
}

fn add_earlier(schema: Schema, has_id_table: Bool, records: [Record]) {
  create(schema, has_id_table: has_id_table)

  // This makes SQLite forget its prepared inserts, which would still go to the later copy.
  if Database.dialect() is :sqlite { _ = run("pragma foreign_keys = on") }
  for record in records { store(schema, record) }
}

// Leaves the later copy where the other tests' helpers find it.
fn drop_earlier() {
  if Database.dialect() is :postgres {
    _ = run("drop schema public cascade")
    _ = run("alter schema later rename to public")
    return
  }

  last_first = "select name from main.sqlite_schema where type = 'table' order by rowid desc"
  for name in texts_from(last_first) { _ = run("drop table main.\"{name}\"") }
}

fn removal_with_both(schema: Schema, id: Int) -> List<Statement> {
  dialect = Database.dialect()
  setting = if dialect is :sqlite { "select 1" } else { "set local search_path = public, later" }
  [Statement { text: setting }] + schema.remove_sql(id, dialect)
}

pub fn check_older_copy(has_keys: Bool = true) {
  schema = fleet_schema()
  set_up_later(schema, true, [riva])
  add_earlier(schema, false, [vehicle("car", 3, "Fiat")])
  if not has_keys { _ = run("pragma foreign_keys = off") }
  expect attempt_edit(removal_with_both(schema, 3)) == :ended(:saved)
  expect search(schema, "vehicle").is_empty()

  drop_earlier()
  expect search(schema, "vehicle") == [riva]
  expect refusal_to_store(schema, vehicle("car", 3, "Fiat")) == :unique
}

// The connection's first place has none of the tables.
pub fn check_only_later_copy() {
  schema = fleet_schema()
  set_up_later(schema, true, [riva])
  _ = run(`insert into later."boat.ids" values (7, 'plane')`)
  for id in [3, 7] {
    expect attempt_edit(removal_with_both(schema, id)) == :ended(:saved)
  }

  expect later_contents(schema, true).all(rows => rows.is_empty())
}

pub fn check_missing_table() {
  schema = fleet_schema()
  set_up_later(schema, true, [vehicle("plane", 3, "Piper")])
  add_earlier(schema, false, [riva])
  _ = run("drop table plane")
  before = later_contents(schema, true)
  expect attempt_edit(removal_with_both(schema, 3)) is :failed(_)
  expect later_contents(schema, true) == before and ids_in("boat") == [3]
}

pub fn check_missing_joined_table() {
  schema = small_fleet_schema()
  set_up_later(schema, true, [daf])
  add_earlier(schema, true, [])
  _ = run("drop table truck")
  message = "id 2 was not removed, since this copy lacks a table that another copy has"
  expect fails_with(removal_with_both(schema, 2), message)
}

// The description has no planes, though the database does until their table is dropped.
pub fn check_older_description() {
  older =
    Schema.new([Kind { name: "vehicle" }, Kind { name: "boat", parent: :separate("vehicle") }])
  set_up(fleet_schema(), [vehicle("plane", 7, "Piper")])
  remove(older, 7)
  expect ids_in("plane") == [7] and ids_in("boat.ids") == [7]

  _ = run("drop table plane")
  expect ids_in("boat.ids") == [7]
  remove(older, 7)
  expect ids_in("boat.ids").is_empty()
}

// A copy or a description may date from before the tree's last kinds were added, so those two
// fields pick how many it lacks. Each copy has one record, with id 0, whose kind is picked too.
pub data Copies {
  description_lacks: u8,
  earlier_lacks: u8,
  earlier_has_id_table: Bool,
  later_has_id_table: Bool,
  earlier_kind: u8,
  later_kind: u8,
}

fn without_last(tree: Tree, pick: u8) -> Tree {
  Tree { nodes: tree.nodes[..tree.nodes.size - Int(pick) % tree.nodes.size] }
}

fn record_in(tree: Tree, pick: u8) -> Record {
  nodes = tree.concrete().reversed()
  Record { ..tree.record(nodes[Int(pick) % nodes.size], 0), id: 0 }
}

fn later_contents(schema: Schema, has_id_table: Bool) -> List<List<List<Value?>>> {
  var tables = schema.tables.keys()
  if has_id_table and id_table_of(schema) is some(name) { tables.push(name) }
  tables.map(table => run("select * from later.\"{table}\""))
}

// A removal from the earlier copy changes nothing in the later one. Its own record either goes and
// frees its id, or stays whole and keeps it.
pub fn check_copies(tree: Tree, copies: Copies) {
  described = without_last(tree, copies.description_lacks)
  earlier = without_last(tree, copies.earlier_lacks)
  if described.concrete().is_empty() or earlier.concrete().is_empty() { return }
  (schema, earlier_schema, later_schema) = (described.schema(), earlier.schema(), tree.schema())
  record = record_in(earlier, copies.earlier_kind)
  set_up_later(later_schema, copies.later_has_id_table, [record_in(tree, copies.later_kind)])
  add_earlier(earlier_schema, copies.earlier_has_id_table, [record])

  before = later_contents(later_schema, copies.later_has_id_table)
  outcome = attempt_edit(removal_with_both(schema, 0))
  expect later_contents(later_schema, copies.later_has_id_table) == before

  has_every_table = schema.tables.keys().all(table => earlier_schema.tables.has(table))
  if has_every_table { expect outcome == :ended(:saved) } else { expect outcome is :failed(_) }
  is_removed = has_every_table and schema.tables.has(earlier_schema.tables_of(record.kind)[0])
  left: List<Record> = if is_removed { [] } else { [record] }
  expect search(earlier_schema, "k0") == left
  if copies.earlier_has_id_table and id_table_of(earlier_schema) is some(name) {
    expect ids_in(name) == left.map(each => each.id)
  }
}
