// Runs the package's SQL on a real SQLite. test/sqlite.sh starts these tests.
import subtypes { BadRecord, Field, Insert, Kind, Record, Schema, Statement, Value }
import /tests/any_database/copies { Copies }
import /tests/any_database/default_examples { awkward_defaults, one_of_each_type }
import /tests/any_database/edit_examples
import /tests/any_database/edit_model { EditStep }
import /tests/any_database/id_examples
import /tests/any_database/name_examples
import /tests/any_database/obstacles { SqliteObstacle }
import /tests/any_database/search_examples
import /tests/any_database/size_examples
import /tests/any_database/sql_model { IdStep }
import /tests/any_database/table_examples
import /tests/awkward_fleet { stored_awkward_fleet }
import /tests/database {
  Database, EditOutcome, Edits, Refusal, apply, attempt, attempt_edit, change, clear, create_sql,
  delete, drop_sqlite_triggers, follow, ids_in, refusal, refusal_to_store, remove, run, search,
  set_up, set_up_older, store,
}
import /tests/fleet { daf, fiat, fleet_schema, riva, stored_fleet, vehicle }
import /tests/trees { SmallTree, Tree }

with Database = process("run_sqlite.py")
with Edits = Sqlite {}

type Sqlite {}

Sqlite is Edits {
  fn apply(self, statements: [Statement]) -> Edits.apply {
    _ = run("begin")
    outcome = EditOutcome.ended(follow(statements, finds_row)) catch e { :failed(e.why) }
    _ = run(if outcome is :ended(:saved) { "commit" } else { "rollback" })
    :ran(outcome)
  }
}

type Failed { why: Text }

fn finds_row(statement: Statement) -> Bool fails Failed {
  match attempt(statement.text, statement.values) {
    :results(results) => not results.is_empty()
    :refused(why) => fail Failed { why: why.name }
    :failed(why) => fail Failed { why }
  }
}

test "SQLite finds each kind's records" { search_examples.check_searches() }
test "SQLite refuses rows that no record has" { table_examples.check_constraints() }
test "a search of SQLite rejects what no constraint can" { search_examples.check_damage() }
test "a search of SQLite rejects an id that got in twice" { search_examples.check_repeated_id() }

test "a search of SQLite can ask for an id or a kind" {
  search_examples.check_search_by_id_and_kind(fleet_with_keys(each(true, false)))
}

test "SQLite keeps a bool to 0 or 1" {
  _ = stored_awkward_fleet()
  expect refusal("update boat set sails = {each(2, -1)}") == :check
}

test "SQLite finds the model's records" (tree: SmallTree, present: u8) {
  sql_model.check_searches(tree, present)
}

test "SQLite takes a row exactly when a valid record has it" (tree: SmallTree, present: u8) {
  sql_model.check_rows(tree, present)
}

test "SQLite fills in no cell that has no default" (tree: SmallTree) {
  sql_model.check_missing_cells(tree)
}

test "SQLite refuses a second kind, and a row with no parent" (tree: SmallTree, present: u8) {
  sql_model.check_keys(tree, present)
}

test "a search of SQLite names the row that's lost" (tree: SmallTree, present: u8) {
  set_time_limit(120s)
  sql_model.check_lost_rows(tree, present)
}

test "SQLite takes an id exactly when no other record has it" (
  tree: SmallTree,
  steps: [IdStep; 12],
) {
  sql_model.check_ids(tree, steps)
}

test "SQLite joins as many tables as it's able to" {
  set_time_limit(120s)
  sql_model.check_searches(sql_model.joined_chain(64), 0b0010)
}

test "SQLite takes the awkward names that a description may have" {
  for name in name_examples.awkward_joined_names {
    name_examples.check_name(name)
    _ = run("pragma foreign_keys = off")
    expect refusal("delete from \"{name}\" where id = 2") == :foreign_key
    expect refusal("update \"{name}\" set id = 3 where id = 1") == :foreign_key
    expect refusal("delete from \"{name}\" where id = 1") is none
  }
}

test "with its keys off, SQLite still refuses a second kind, and a row with no parent" {
  _ = stored_awkward_fleet()
  _ = run("pragma foreign_keys = off")
  statement = each(
    "insert into bus values (3, 'bus', 1)",
    "insert into bus values (99, 'bus', 1)",
    "delete from vehicle where id = 3",
    "delete from truck where id = 4",
    "update vehicle set kind = 'vehicle' where id = 3",
    "update vehicle set id = 99 where id = 3",
    "update truck set id = 99 where id = 3",
    "replace into vehicle (id, kind) values (3, 'vehicle')",
    "update or replace vehicle set id = 3 where id = 0",
  )

  expect refusal(statement) == :foreign_key
}

test "with its keys off, a joined row keeps its parent row's kind" {
  schema = fleet_with_keys(false)
  expect refusal("update truck set kind = 'tanker', liters = 900 where id = 2") == :foreign_key
  expect search(schema, "truck") == [daf]
}

test "a refused write undoes only itself" {
  schema = fleet_with_keys(false)
  _ = run("begin")
  store(schema, vehicle("car", 4))
  expect refusal("delete from vehicle where id = 2") == :foreign_key
  expect refusal_to_store(schema, vehicle("boat", 4)) == :unique
  _ = run("commit")  // This fails unless the transaction is still open.
  expect search(schema, "vehicle") == [fiat, daf, riva, vehicle("car", 4)]
}

fn fleet_with_keys(has_keys: Bool) -> Schema {
  schema = stored_fleet()
  _ = run("pragma foreign_keys = {has_keys}")
  schema
}

test "SQLite refuses a record whose id is taken" {
  id_examples.check_taken_ids(fleet_with_keys(each(true, false)))
}

test "SQLite refuses a taken id that's written by hand" {
  id_examples.check_writes_by_hand(fleet_with_keys(each(true, false)))
}

test "SQLite frees a deleted record's id at once" {
  id_examples.check_freed_id(fleet_with_keys(each(true, false)), attempt_edit)
}

test "SQLite keeps each hierarchy's ids to itself" {
  _ = fleet_with_keys(each(true, false))
  id_examples.check_second_hierarchy()
}

test "an existing SQLite database can gain the id table" { id_examples.check_adding_id_table() }

test "a SQLite database that has one id twice can't gain the id table" {
  id_examples.check_adding_id_table_too_late()
}

test "SQLite undoes all of a write if one of its rows has a taken id" {
  id_examples.check_several_rows()
}

test "no two id tables have the same name on SQLite" {
  name_examples.check_id_table_names(name_examples.awkward_names + name_examples.close_names)
}

test "SQLite keeps the ids of more tables than one of its queries could list" {
  schema = size_examples.many_tables()
  set_up(schema, [Record(1, "k599", [])])
  expect refusal_to_store(schema, Record(1, "k0", [])) == :unique
}

type Action =
  | insert
  | insert_or_fail
  | insert_or_ignore
  | replace
  | delete
  | change_id
  | replace_id
  | change_kind

// It acts on a row of one of the tree's records. `other` picks the id or the kind that it writes.
data Write { action: Action, node: u8, depth: u8, other: u8 }

fn Write.statement(self, tree: Tree, schema: Schema) -> Insert {
  nodes = tree.concrete()
  node = nodes[Int(@node) % nodes.size]
  at = Int(@depth) % tree.tables(node).size
  table = tree.tables(node)[at]
  other = Int(@other) % (tree.nodes.size + 1)
  insert = schema.insert_sql(Record { ..tree.record(node, 0), id: other }, :sqlite)[at]
  text = match @action {
    :insert => return insert
    :insert_or_fail => return with_verb(insert, "insert or fail")
    :insert_or_ignore => return with_verb(insert, "insert or ignore")
    :replace => return with_verb(insert, "replace")
    :delete => "delete from {table}"
    :change_id => "update {table} set id = {other}"
    :replace_id => "update or replace {table} set id = {other}"
    :change_kind => "update {table} set kind = 'k{other}'"
  }

  Insert { text: "{text} where id = {node}", values: [] }
}

// A statement's way of handling a conflict also overrides those of the statements in its triggers.
fn with_verb(insert: Insert, verb: Str) -> Insert {
  Insert { ..insert, text: insert.text.replace("insert", verb) }
}

fn contents(schema: Schema) -> List<List<List<Value?>>> {
  schema.tables.map((name, _) => run("select * from {name} order by id"))
}

fn has_repeated_id(schema: Schema) -> Bool {
  ids = schema.tables.filter_map((name, table) => {
    if table.parent is none { some("select id from {name}") } else { none }
  })

  not run("select id from ({ids.join(" union all ")}) group by id having count(*) > 1").is_empty()
}

// Tries the statement on the bare tables, and asks SQLite whether it left a row with no parent, or
// two records with one id. Returns whether it has to be refused, and what the tables have to hold
// afterward.
fn right_outcome(schema: Schema, statement: Insert) -> (Refusal?, List<List<List<Value?>>>) {
  before = contents(schema)
  _ = run("savepoint trial")
  drop_sqlite_triggers()
  why = refusal(statement.text, statement.values)
  has_orphan = not run("pragma foreign_key_check").is_empty()
  is_repeated = has_repeated_id(schema)
  after = contents(schema)
  _ = run("rollback to trial")
  if has_orphan { return (:foreign_key, before) }
  if is_repeated { (:unique, before) } else { (why, after) }
}

test "no write orphans a row or repeats an id, and any other is left alone" (
  tree: SmallTree,
  has_keys: Bool,
  writes: [Write; 24],
) {
  set_time_limit(120s)
  if tree.concrete().is_empty() { return }
  schema = tree.schema()
  set_up(schema, tree.concrete().map(node => tree.record(node, 0)))
  _ = run("pragma foreign_keys = {has_keys}")

  // In one transaction, a refusal that undid more than its own write would lose the earlier ones.
  _ = run("begin")
  for write in writes {
    statement = write.statement(tree, schema)
    (why, after) = right_outcome(schema, statement)
    expect refusal(statement.text, statement.values) == why
    expect contents(schema) == after
  }

  _ = run("commit")
}

// These show what README.md warns of, and that the check which it names finds the damage.
fn damage_unguarded(statement: Str) {
  expect run("pragma foreign_key_check").is_empty()
  drop_sqlite_triggers()
  _ = run("pragma foreign_keys = off")
  _ = run(statement)
  _ = run("pragma foreign_keys = on")
}

fn tables_with_orphans() -> List<Value?> { run("pragma foreign_key_check").map(cells => cells[0]) }

test "with no keys or triggers, a first row can be lost, which only foreign_key_check reports" {
  schema = stored_awkward_fleet()
  damage_unguarded("delete from vehicle where id = 3")
  expect search(schema, "truck").map(record => record.id) == [4, 5]
  expect tables_with_orphans() == [some(:text("truck"))]
}

test "with no keys or triggers, a sibling's row gets in, which only foreign_key_check reports" {
  schema = stored_awkward_fleet()
  damage_unguarded("insert into bus values (3, 'bus', 1)")
  expect search(schema, "truck").map(record => record.id) == [3, 4, 5]
  expect tables_with_orphans() == [some(:text("bus"))]
}

test "a search rejects a lost middle row, even with no keys or triggers" {
  schema = stored_awkward_fleet()
  damage_unguarded("delete from truck where id = 4")
  expect search(schema, "truck") fails BadRecord { id: 4, problem: :missing_row("truck") }
}

test "with its keys off, a replace by another unique index gets past SQLite's triggers" {
  _ = stored_awkward_fleet()
  _ = run("pragma foreign_keys = off")
  _ = run("create unique index one_truck on vehicle (kind) where kind = 'truck'")
  _ = run("replace into vehicle (id, kind) values (99, 'truck')")
  expect tables_with_orphans() == [some(:text("truck"))]
}

test "a replace by another unique index leaves an id taken, unless triggers are recursive" {
  schema = fleet_with_keys(each(true, false))
  is_recursive = each(true, false)
  _ = run("pragma recursive_triggers = {is_recursive}")
  _ = run("create unique index one_of_each_make on boat (make)")
  _ = run("replace into boat (id, kind, make) values (9, 'boat', 'Riva')")
  if not is_recursive {
    expect refusal_to_store(schema, vehicle("plane", 3)) == :unique
    _ = run(`delete from "boat.ids" where first_table = 'boat' and id not in (select id from boat)`)
  }

  store(schema, vehicle("plane", 3))
  expect refusal_to_store(schema, vehicle("plane", 9)) == :unique
}

test "an id that's left taken can still be used in its own table" {
  schema = fleet_with_keys(true)
  _ = run("create unique index one_of_each_make on boat (make)")
  _ = run("replace into boat (id, kind, make) values (9, 'boat', 'Riva')")
  store(schema, vehicle("boat", 3))
  expect refusal_to_store(schema, vehicle("plane", 3)) == :unique
}

// The test runs once with the keys on, and once with them off.
fn fleet_to_edit() -> Schema {
  schema = stored_fleet()
  _ = run("pragma foreign_keys = {each(true, false)}")
  schema
}

test "SQLite deletes a record's rows, and frees its id" {
  edit_examples.check_deletes(fleet_to_edit())
}

test "SQLite deletes nothing from a stale copy" {
  edit_examples.check_stale_deletes(fleet_to_edit())
}

test "SQLite changes a record's values" { edit_examples.check_changed_values(fleet_to_edit()) }

test "SQLite changes a record's kind, however the two are stored" {
  edit_examples.check_changed_kinds(fleet_to_edit())
}

test "SQLite keeps the user's rows that refer to a row that's changed in place" {
  edit_examples.check_own_rows(stored_fleet())
}

test "SQLite changes nothing from a stale copy" {
  edit_examples.check_stale_changes(fleet_to_edit())
}

test "SQLite doesn't bring back a deleted record" {
  edit_examples.check_deleted_record(fleet_to_edit())
}

test "an edit's first statement takes SQLite's write lock, and writes no row" {
  first = fleet_to_edit().delete_sql(daf, :sqlite)[0]
  written = run("select total_changes()")
  _ = run(first.text)
  expect run("select total_changes()") == written

  _ = run("pragma query_only = on")
  expect attempt(first.text) == :failed("attempt to write a readonly database")
}

test "SQLite removes a damaged record by its id" { edit_examples.check_removal(fleet_to_edit()) }

test "SQLite frees an id that was left taken when it's removed" {
  edit_examples.check_id_left_taken(fleet_to_edit())
}

test "SQLite edits and removes records where there's no id table" {
  schema = fleet_schema()
  set_up_older(schema)
  _ = run("pragma foreign_keys = {each(true, false)}")
  edit_examples.check_id_used_twice(schema)
}

test "a removal leaves an attached database's id table alone" {
  copies.check_older_copy(has_keys: each(true, false))
}

test "a removal works on tables that are only in an attached database" {
  copies.check_only_later_copy()
}

test "a removal fails if it would reach an attached database's table" {
  copies.check_missing_table()
}

test "on SQLite, a removal keeps the id of a record in a table that it doesn't know" {
  copies.check_older_description()
}

test "a removal from a temporary copy leaves the main database's id table alone" {
  schema = stored_fleet()
  for text in create_sql(schema, has_id_table: false) {
    _ = run(text.replace("create table", "create temp table").replace(`"boat"`, `"BOAT"`))
  }

  remove(schema, 3)
  expect run("select id from main.boat") == [[some(:int(3))]]
  expect ids_in("boat.ids") == [1, 2, 3]
}

test "on SQLite, a removal touches no other copy, and frees no stored record's id" (
  tree: SmallTree,
  drawn: Copies,
) {
  copies.check_copies(tree, drawn)
}

test "a removal clears rows that no search sees, which make an edit fail" {
  schema = fleet_to_edit()
  damage_unguarded("insert into truck values (1, 'truck', 1.0, null), (3, 'truck', 1.0, null)")
  for text in schema.create_sql(:sqlite).filter(each => each.starts_with("create trigger")) {
    _ = run(text)
  }

  _ = run("pragma foreign_keys = {each(true, false)}")
  statements = each(schema.delete_sql(fiat, :sqlite), schema.change_sql(fiat, fiat, :sqlite))
  expect statements.filter_map(step => refusal(step.text, step.values)) == [:foreign_key]
  remove(schema, 1)
  remove(schema, 3)
  expect search(schema, "vehicle") == [daf]
  expect ids_in("truck") == [2] and ids_in("boat.ids") == [2]
}

test "SQLite saves an edit exactly when its copy is the stored record" (
  tree: SmallTree,
  has_keys: Bool,
  steps: [EditStep; 12],
) {
  set_time_limit(120s)
  set_up(tree.schema())
  _ = run("pragma foreign_keys = {has_keys}")
  edit_model.check_edits(tree, steps)
}

test "SQLite says why a delete or a removal that a trigger skips has failed" {
  schema = fleet_to_edit()
  obstacles.skip_deletes("vehicle")
  expect attempt_edit(each(schema.delete_sql(daf, :sqlite), schema.remove_sql(2, :sqlite)))
    == :failed("no such function: a policy or a trigger kept a row of record 2")
  expect search(schema, "truck") == [daf]
}

test "SQLite does all of an edit or none, whatever keeps a row from being deleted" (
  tree: SmallTree,
  has_keys: Bool,
  in_the_way: [SqliteObstacle; 7],
) {
  set_time_limit(120s)
  set_up(tree.schema())
  _ = run("pragma foreign_keys = {has_keys}")
  obstacles.check_all_or_none(tree, in_the_way.map(obstacle => obstacle))
}

test "SQLite edits records with extreme values and ids" { edit_examples.check_edited_extremes() }
test "SQLite takes -0.0 and 0.0 for the same in a copy" { edit_examples.check_edited_zero() }
test "SQLite edits a record in its widest table" { size_examples.check_edited_wide_table(2000) }

test "SQLite edits records whose tables and fields have awkward names" {
  set_time_limit(120s)
  for name in name_examples.awkward_names { name_examples.check_edited_name(name) }
}

test "a kind named old keeps its records when another is deleted, unless it's refused" {
  stock = Kind { name: "stock", fields: [Field { name: "title", holds: :text }] }
  joined = Kind {
    name: "old",
    parent: :joined("stock"),
    fields: [Field { name: "wear", holds: :int }],
  }

  kind = each(
    joined,
    Kind { ..joined, parent: :shared("stock") },
    Kind { ..joined, parent: :separate("stock") },
    Kind { ..joined, table: "used" },
  )

  schema = Schema.new([stock, kind]) catch _ {
    expect kind == joined
    return
  }

  kept = [
    Record(1, "old", [("title", :text("a")), ("wear", :int(10))]),
    Record(2, "old", [("title", :text("b")), ("wear", :int(20))]),
  ]

  third = Record(3, "stock", [("title", :text("c"))])
  set_up(schema, kept + [third])
  expect delete(schema, third) == :saved
  expect search(schema, "stock") == kept
}

test "a joined table named old is safe once it's renamed, as README.md says" {
  stock = Kind { name: "stock" }
  used = Kind { name: "worn", parent: :joined("stock"), table: "used" }
  schema = Schema.new([stock, used, Kind { name: "scrap", parent: :joined("worn") }])
  clear()
  for text in schema.create_sql(:sqlite) { _ = run(text.replace("used", "old")) }
  _ = run(`alter table "old" rename to "used"`)
  _ = run("pragma foreign_keys = {each(true, false)}")

  records = [Record(1, "worn", []), Record(2, "scrap", []), Record(3, "scrap", [])]
  for record in records { store(schema, record) }
  expect delete(schema, records[2]) == :saved
  expect search(schema, "stock") == records[..2]
  expect refusal("insert into used values (9, 'worn')") == :foreign_key
}

test "on SQLite, no table's name lets an edit touch another record" {
  set_time_limit(120s)
  name = each(name_examples.words_of_the_sql() + name_examples.awkward_names)
  name_examples.check_other_records(each(name, name.upper_ascii()), each(true, false))
}

test "SQLite compares all of a text that has a NUL in it" {
  schema = fleet_to_edit()
  with_nul = vehicle("car", 1, "Fiat\0a", doors: 3)
  expect change(schema, fiat, with_nul) == :saved
  expect delete(schema, fiat) == :stale
  expect delete(schema, vehicle("car", 1, "Fiat\0b", doors: 3)) == :stale
  expect delete(schema, with_nul) == :saved
}

test "SQLite edits a record in more tables than it can join" {
  tree = sql_model.joined_chain(65)
  schema = tree.schema()
  deepest = Record { ..tree.record(64, 0), id: 0 }
  set_up(schema, [tree.record(0, 0)])
  _ = run("pragma foreign_keys = {each(true, false)}")
  expect change(schema, tree.record(0, 0), deepest) == :saved
  expect change(schema, deepest, deepest) == :saved and delete(schema, deepest) == :saved
  expect contents(schema).all(rows => rows.is_empty())
}

test "SQLite edits a record among hundreds of tables" {
  set_time_limit(120s)
  size_examples.check_edits_among_many_tables()
}

test "SQLite gives an inherited field its default in each table" {
  default_examples.check_inherited_default()
}

test "SQLite fills in a joined row's default" { default_examples.check_joined_default() }

test "on SQLite, a required field that has a default is still required" {
  default_examples.check_still_required()
}

test "SQLite gives no default to a record that the package writes" {
  default_examples.check_optional_default()
}

test "SQLite gives no record the default of a field that its kind lacks" {
  default_examples.check_default_of_another_kind()
}

test "SQLite gives no record a default that the description has lost" {
  default_examples.check_dropped_defaults()
}

test "SQLite returns exactly the default that was given" {
  default_examples.check_defaults_return(each(one_of_each_type, awkward_defaults()))
}

test "SQLite returns any default exactly" (values: [Value; 8], seed: u64) {
  default_examples.check_generated_defaults(values, seed)
}

test "SQLite fills in the model's defaults" (tree: SmallTree, present: u8) {
  sql_model.check_defaults(tree, present)
}

test "SQLite stores exactly the record, whatever defaults its tables have" (
  tree: SmallTree,
  present: u8,
) {
  sql_model.check_other_defaults(tree, present)
}

test "SQLite fills in its widest table" { default_examples.check_wide_table(2000) }
test "SQLite returns a default of over a megabyte" { default_examples.check_long_defaults() }
