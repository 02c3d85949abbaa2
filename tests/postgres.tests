// Runs the package's SQL on a real Postgres, which `stet test` starts.
import error
import fake_net
import random
import sql
import subtypes { Dialect, Field, Kind, Record, Schema, Statement, Value }
import tasks
import server/db
import server/test_db
import ./any_database/copies { Copies }
import ./any_database/default_examples {
  awkward_defaults, filled_in, note_schema, one_of_each_type,
}
import ./any_database/edit_examples
import ./any_database/edit_model { EditStep }
import ./any_database/id_examples
import ./any_database/name_examples
import ./any_database/obstacles { Obstacle, add_policy, forbid_deletes, see_every_row }
import ./any_database/search_examples
import ./any_database/size_examples
import ./any_database/sql_model { IdStep }
import ./any_database/table_examples
import ./awkward_fleet { stored_awkward_fleet }
import ./database {
  Cell, Database, EditOutcome, Edits, Ending, Outcome, apply, attempt, attempt_edit, by_hand,
  cell_of, clear, create, follow, ids_in, refusal, refusal_to_store, remove, run, search, set_up,
  set_up_older, store_sql, texts_from,
}
import ./fleet { daf, fiat, fleet_schema, riva, small_fleet_schema, stored_fleet, vehicle }
import ./trees { SmallTree, Tree }

with fake_net.Network = test_db.network(),
  Net = fake_net.FakeNet {},
  test_db.TestDb = test_db.new([])

with Database = Postgres {}, Edits = Postgres {}

type Postgres {}

Postgres is Database {
  fn dialect(self) -> Dialect { :postgres }

  fn clear(self) -> Database.clear {
    _ = outcome_of("drop schema public cascade", [])
    _ = outcome_of("create schema public", [])
    :cleared
  }

  fn run(self, text: Str, cells: [Cell]) -> Database.run { :ran(outcome_of(text, cells)) }
}

Postgres is Edits {
  fn apply(self, statements: [Statement]) -> Edits.apply { :ran(transaction(statements)) }
}

type Level = read_committed | serializable

// A transaction has a step for each statement, and another for each one that an `if_empty` may
// run, whether or not it does.
fn step_count(statements: [Statement]) -> Int {
  statements.size + statements.count(statement => statement.if_empty is :run(_))
}

// A transaction stays open for this long after that many steps.
data Pause { after: Int, lasts: Duration }

fn pause_after(statements: [Statement], lasts: Duration) -> Pause {
  Pause { after: step_count(statements), lasts }
}

// Follows the statements in one transaction, whose level is Postgres's default unless it's given.
// If the copy is stale, it takes its remaining pauses before it rolls back.
fn transaction(
  statements: [Statement],
  pauses: [Pause] = [],
  level: Level = :read_committed,
  commits: Bool = true,
) -> EditOutcome {
  isolation = if level is :serializable { db.all_serializable() } else { db.all_read_committed() }
  test_db.connect(isolation, connection => with db.Pool = db.new_pool(), db.Db = connection {
    db.transaction_no_retry(tx => {
      var steps = 0, waiting = copy pauses
      ending = follow(statements, statement => {
        take_pauses(edit waiting, steps)
        is_found = finds_row(edit tx, statement)
        steps += if is_found { step_count([statement]) } else { 1 }
        is_found
      })

      take_pauses(edit waiting, step_count(statements))
      if ending is :stale or not commits { tx.rollback() }
      EditOutcome.ended(ending)
    }) catch e {
      :failed("{e.code} {e.detail()}")
    }
  })
}

fn take_pauses(edit waiting: List<Pause>, steps: Int) {
  for pause in waiting {
    if pause.after <= steps { _ = tasks.sleep(pause.lasts) }
  }

  waiting.retain(pause => pause.after > steps)
}

// Returns the SQLSTATE code of a transaction that failed.
fn error_code(outcome: EditOutcome) -> Text? {
  if outcome is :failed(why) { why.cut(' ').0 } else { none }
}

fn finds_row(edit tx: db.Tx, statement: Statement) -> Bool fails error.Error {
  whole = with_parameters(statement.text, statement.values.map(cell_of))
  if statement.if_empty is not :go_on { return not tx.raw_rows(db.unchecked(whole)).is_empty() }
  _ = tx.execute_and_count(db.unchecked(whole))
  false
}

fn outcome_of(text: Str, cells: [Cell]) -> Outcome {
  test_db.connect(f: connection => with db.Pool = db.new_pool(), db.Db = connection {
    Outcome.results(send(text, cells)) catch e {
      // These are SQLSTATE codes.
      match e.code[..] {
        "23505" => :refused(:unique)
        "23503" => :refused(:foreign_key)
        "23514" => :refused(:check)
        "23502" => :refused(:not_null)
        "22P02" => :refused(:wrong_type)
        else => :failed("{e.code} {e.detail()}")
      }
    }
  })
}

fn send(text: Str, cells: [Cell]) -> List<List<Cell>> fails error.Error {
  statement = with_parameters(text, cells)
  if text.starts_with("select") {
    db.raw_rows(db.unchecked(statement))
      .map(row => List.filled_by(row.cells.count(), at => cell_at(row, at)))
  } else {
    _ = db.execute(db.unchecked(statement))
    []
  }
}

// The driver writes its own placeholders, which have to come out the same as those in the text.
fn with_parameters(text: Str, cells: [Cell]) -> Sql {
  var statement = sql.any_sql(""), rest = text
  for at, cell in cells {
    (before, after) = rest.cut_text("${at + 1}")
    statement.add(sql.any_sql(before))
    statement.add("{parameter(cell)}")
    rest = after else panic("a placeholder is missing: {text}")
  }

  statement.add(sql.any_sql(rest))

  // It also adds a line break after any piece that has a `--` in it.
  expect statement.with_placeholders().replace("\n", "") == text.replace("\n", "")
  statement
}

fn parameter(cell: Cell) -> sql.Value {
  match cell {
    :null => :null
    :bool(flag) => :bool(flag)
    :int(number) => :int(number)
    :float_bits(bits) => :float(F64.from_bits(bits))
    :text(text) => :text(text)
    :bytes(bytes) => :bytes(bytes)
  }
}

// A cell has its column's type, and not the one that we hope for.
fn cell_at(row: db.Row, at: Int) -> Cell fails error.Error {
  if row.is_null(at) { return :null }

  // These are the ids of boolean, bytea, bigint, text and double precision.
  cell: Cell? = match row.kinds.oid(at) {
    16 => row.bool(at).map(flag => :bool(flag))
    17 => row.bytes(at).map(bytes => :bytes(bytes))
    20 => row.int(at).map(number => :int(number))
    25 => row.text(at).map(text => :text(text))
    701 => row.float(at).map(number => :float_bits(number.bits()))
    else => none
  }

  cell else panic("cell {at} has a type that the package doesn't use")
}

test "Postgres finds each kind's records" { search_examples.check_searches() }
test "Postgres refuses rows that no record has" { table_examples.check_constraints() }
test "a search of Postgres rejects what no constraint can" { search_examples.check_damage() }
test "a search of Postgres rejects an id that got in twice" { search_examples.check_repeated_id() }

test "a search of Postgres can ask for an id or a kind" {
  search_examples.check_search_by_id_and_kind(stored_fleet())
}

test "Postgres keeps NaN out of a float" {
  _ = stored_awkward_fleet()
  expect refusal("update truck set tons = 'NaN'") == :check
}

test "Postgres can't store a NUL, which is why an insert refuses one" {
  _ = stored_awkward_fleet()
  expect attempt(`update vehicle set "order" = $1`, [:text("\0")]) is :failed(why)
    and why.starts_with("22021")
}

test "Postgres refuses a record whose id is taken" { id_examples.check_taken_ids(stored_fleet()) }

test "Postgres refuses a taken id that's written by hand" {
  id_examples.check_writes_by_hand(stored_fleet())
}

test "Postgres frees a deleted record's id at once" {
  id_examples.check_freed_id(
    stored_fleet(),
    statements => transaction(statements, level: each(Level.all)),
  )
}

test "Postgres keeps each hierarchy's ids to itself" {
  _ = stored_fleet()
  id_examples.check_second_hierarchy()
}

test "an existing Postgres database can gain the id table" { id_examples.check_adding_id_table() }

test "a Postgres database that has one id twice can't gain the id table" {
  id_examples.check_adding_id_table_too_late()
}

test "Postgres undoes all of a write if one of its rows has a taken id" {
  id_examples.check_several_rows()
}

test "no two id tables have the same name on Postgres" {
  name_examples.check_id_table_names(name_examples.awkward_names + name_examples.close_names)
}

test "of two open transactions that store one id, only the first commits" {
  schema = stored_fleet()
  level = each(Level.all)
  car = store_sql(schema, vehicle("car", 7))
  start = Clock.monotonic()
  (first, second) = tasks.all(
    () => transaction(car, [pause_after(car, 2s)], level),
    () => {
      _ = tasks.sleep(1s)
      outcome = transaction(store_sql(schema, vehicle("boat", 7)), level: level)
      expect Clock.monotonic() - start >= 2s  // It waited for the first.
      outcome
    },
  )

  expect first == :ended(:saved) and error_code(second) == "23505"
  expect search(schema, "vehicle") == [fiat, daf, riva, vehicle("car", 7)]
}

test "a writer's search path can't lead Postgres to another id table" {
  schema = stored_fleet()
  _ = run("create schema if not exists elsewhere")
  decoy = `"boat.ids" (id bigint, first_table text)`
  detour = each(
    by_hand(["set local search_path = elsewhere, public", "create table {decoy}"]),
    by_hand(["create temp table {decoy} on commit drop"]),
  )

  statements = detour + store_sql(schema, vehicle("plane", 1))
  expect error_code(transaction(statements, level: each(Level.all))) == "23505"
}

// The tests may not create a second role, so this asks the catalog.
test "the id table's function has its owner's rights, and nobody else may attach it" {
  _ = stored_fleet()
  is_public = "has_function_privilege('public', oid, 'execute')"
  expect run("select prosecdef, {is_public} from pg_proc where proname = 'boat.ids'")
    == [[some(:bool(true)), some(:bool(false))]]

  // A writer needs no right to the function.
  _ = run(`revoke all on function "boat.ids"() from current_user`)
  id_examples.check_taken_ids(fleet_schema())
}

test "a hierarchy can be created again once its tables are dropped" {
  schema = stored_fleet()
  _ = run(`drop table vehicle, truck, bus, boat, plane, yacht, "boat.ids"`)
  create(schema)
}

test "a truncate leaves taken the ids that were stored after its transaction's snapshot" {
  schema = stored_fleet()
  level = each(Level.all)
  _ = tasks.all(
    () => {
      statements = by_hand(["select 1", "truncate plane"])
      pause = pause_after(statements[..1], 2s)
      expect transaction(statements, [pause], :serializable) == :ended(:saved)
    },
    () => {
      _ = tasks.sleep(1s)
      expect transaction(store_sql(schema, vehicle("plane", 7)), level: level) == :ended(:saved)
    },
  )

  expect refusal_to_store(schema, vehicle("car", 7)) == :unique
  _ = run(`delete from "boat.ids" where first_table = 'plane' and id not in (select id from plane)`)
  expect refusal_to_store(schema, vehicle("car", 7)) is none
}

fn without_nul(take tree: Tree) -> Tree {
  for edit node in tree.nodes {
    if node.value is :text(text) { node.value = :text(text.replace("\0", "0")) }
  }

  tree
}

test "Postgres finds the model's records" (tree: SmallTree, present: u8) {
  set_time_limit(120s)
  sql_model.check_searches(without_nul(tree), present)
}

test "Postgres takes a row exactly when a valid record has it" (tree: SmallTree, present: u8) {
  set_time_limit(120s)
  sql_model.check_rows(without_nul(tree), present)
}

test "Postgres fills in no cell that has no default" (tree: SmallTree) {
  set_time_limit(120s)
  sql_model.check_missing_cells(without_nul(tree))
}

test "Postgres refuses a second kind, and a row with no parent" (tree: SmallTree, present: u8) {
  set_time_limit(120s)
  sql_model.check_keys(without_nul(tree), present)
}

test "a search of Postgres names the row that's lost" (tree: SmallTree, present: u8) {
  set_time_limit(120s)
  sql_model.check_lost_rows(without_nul(tree), present)
}

test "Postgres takes an id exactly when no other record has it" (
  tree: SmallTree,
  steps: [IdStep; 12],
) {
  set_time_limit(120s)
  sql_model.check_ids(without_nul(tree), steps)
}

test "Postgres joins a long chain of tables" {
  sql_model.check_searches(sql_model.joined_chain(12), 0b0010)
}

test "Postgres takes the awkward names that a description may have" {
  for name in name_examples.awkward_joined_names { name_examples.check_name(name) }
}

test "each name that Postgres has taken is refused" {
  // The indexes of two long names are cut short and numbered.
  long = "a".repeat(62)
  schema = Schema.new([
    Kind { name: "a" },
    Kind { name: "{long}b", parent: :joined("a") },
    Kind { name: "{long}c", parent: :joined("a") },
  ])

  set_up(schema)
  relations = texts_from("select relname::text from pg_class where pg_table_is_visible(oid)")
  expect relations.has("pg_class") and relations.any(name => name.ends_with("_pkey1"))

  // The driver makes st_turn for itself.
  for name in relations.filter(each => not schema.tables.has(each) and each != "st_turn") {
    expect Schema.new([Kind { name }]) fails :reserved_table(_, _)
  }

  columns = texts_from("select attname::text from pg_attribute where attrelid = 'a'::regclass")
  expect columns.has("xmin")
  for name in columns {
    expect Schema.new([Kind { name: "a", fields: [Field { name, holds: :int }] }]) fails _
  }
}

test "Postgres deletes a record's rows, and frees its id" {
  edit_examples.check_deletes(stored_fleet())
}

test "Postgres deletes nothing from a stale copy" {
  edit_examples.check_stale_deletes(stored_fleet())
}

test "Postgres changes a record's values" { edit_examples.check_changed_values(stored_fleet()) }

test "Postgres changes a record's kind, however the two are stored" {
  edit_examples.check_changed_kinds(stored_fleet())
}

test "Postgres keeps the user's rows that refer to a row that's changed in place" {
  edit_examples.check_own_rows(stored_fleet())
}

test "Postgres changes nothing from a stale copy" {
  edit_examples.check_stale_changes(stored_fleet())
}

test "Postgres doesn't bring back a deleted record" {
  edit_examples.check_deleted_record(stored_fleet())
}

// The statements that change a record of the fleet, or delete it if it's changed to none.
fn edit_sql(original: Record, changed: Record?) -> List<Statement> {
  schema = fleet_schema()
  record = changed else return schema.delete_sql(original, :postgres)
  schema.change_sql(original, record, :postgres)
}

// Runs `second` while the transaction of `first` is open, and returns how it ended once it had
// waited. That transaction goes on to run `last`.
fn race(
  first: [Statement],
  second: [Statement],
  last: [Statement] = [],
  commits: Bool = true,
) -> Ending {
  start = Clock.monotonic()
  endings = tasks.all(
    () => transaction(first + last, [pause_after(first, 2s)], commits: commits).ending(),
    () => {
      _ = tasks.sleep(1s)
      ending = apply(second)
      expect Clock.monotonic() - start >= 2s
      ending
    },
  )

  expect endings.0 == :saved
  endings.1
}

const daf_tanker = vehicle("tanker", 2, "DAF", tons: 7.5, liters: 900)
const daf_yacht = vehicle("yacht", 2, "DAF")
const man = vehicle("truck", 2, "MAN", tons: 7.5)

// These update truck 2's rows, replace its joined row, replace them all, and delete them.
const rewrites: List<Record?> = [man, daf_tanker, daf_yacht, none]

fn fleet_with(record: Record?) -> List<Record> {
  if record is some(found) { [fiat, found, riva] } else { [fiat, riva] }
}

test "of two edits from one copy, the second waits, and is stale if the first commits" {
  set_time_limit(120s)
  schema = stored_fleet()
  first = each(rewrites)
  second = each(rewrites)
  commits = each(true, false)
  expect race(edit_sql(daf, first), edit_sql(daf, second), commits: commits)
    == if commits { :stale } else { :saved }
  expect search(schema, "vehicle") == fleet_with(if commits { first } else { second })
}

test "an edit waits for a record to become its copy, even in another table" {
  schema = stored_fleet()
  between = each(man, daf_tanker, daf_yacht)
  changed = each(rewrites)
  expect race(edit_sql(daf, between), edit_sql(between, changed)) == :saved
  expect search(schema, "vehicle") == fleet_with(changed)
}

test "a copy isn't stale if the transaction that it waited for put the record back" {
  schema = stored_fleet()
  between = each(rewrites)
  back = if between is some(record) { edit_sql(record, daf) } else { store_sql(schema, daf) }

  expect race(edit_sql(daf, between), edit_sql(daf, man), last: back) == :saved
  expect search(schema, "vehicle") == fleet_with(man)
}

test "an edit that waits behind several that replace the record's rows isn't stale" {
  schema = stored_fleet()
  there_and_back = edit_sql(daf, daf_yacht) + edit_sql(daf_yacht, daf)
  endings = tasks.map([0ms, 100ms, 200ms, 300ms], delay => {
    _ = tasks.sleep(delay)
    transaction(there_and_back, [pause_after(there_and_back, 500ms)]).ending()
  })

  expect endings == [:saved, :saved, :saved, :saved]
  expect search(schema, "vehicle") == fleet_with(daf)
}

test "an edit waits for a write by hand to a joined row" {
  schema = stored_fleet()
  expect race([Statement { text: "update truck set tons = 9" }], edit_sql(daf, man)) == :stale
  expect search(schema, "truck") == [vehicle("truck", 2, "DAF", tons: 9.0)]
}

test "two edits don't deadlock over rows of the user's that they've added" {
  schema = stored_fleet()
  edit_examples.refer_to("vehicle", "service", "cascade")
  service: List<Statement> = [Statement { text: "insert into service values (2)" }]
  if each(true, false) {
    // The second waits for the new row's lock, and holds nothing that the first then needs.
    second = edit_sql(daf, each(some(daf_tanker), none))
    expect race(service, second, last: edit_sql(daf, man)) == :stale
  } else {
    expect race(service + edit_sql(daf, daf), service + edit_sql(daf, man), edit_sql(daf, daf))
      == :saved
  }

  expect search(schema, "vehicle") == fleet_with(man)
}

test "a change that keeps the kind doesn't wait for another record, or for a row of the user's" {
  _ = stored_fleet()
  edit_examples.refer_to("vehicle", "service", "cascade")
  others = edit_sql(fiat, none) + [Statement { text: "insert into service values (2)" }]
  start = Clock.monotonic()
  _ = tasks.all(
    () => {
      expect transaction(others, [pause_after(others, 2s)]) == :ended(:saved)
    },
    () => {
      _ = tasks.sleep(1s)
      expect apply(edit_sql(daf, man)) == :saved
      expect Clock.monotonic() - start < 2s
    },
  )
}

test "a row that a policy lets a writer see but not lock is stale, and isn't tried forever" {
  _ = stored_fleet()
  _ = run("alter table vehicle enable row level security, force row level security")
  _ = run("create policy only_reading on vehicle for select using (true)")
  expect apply(edit_sql(daf, man)) == :stale
}

test "a delete or a removal that a policy forbids fails, and leaves the record whole" {
  schema = stored_fleet()
  for table in ["vehicle", "truck", "boat"].first_items(each(1, 3)) { forbid_deletes(table) }
  expect error_code(attempt_edit(each(edit_sql(daf, none), schema.remove_sql(2, :postgres))))
    == "P0001"
  see_every_row(schema)
  expect search(schema, "vehicle") == fleet_with(daf)
  expect refusal_to_store(schema, vehicle("boat", 2)) == :unique
}

test "a delete that the policies allow takes the record, and frees its id" {
  schema = stored_fleet()

  // A policy doesn't stop a cascade.
  if each(true, false) { add_policy("vehicle", "make = 'DAF'") } else { forbid_deletes("truck") }
  expect apply(edit_sql(daf, none)) == :saved
  see_every_row(schema)
  expect search(schema, "vehicle") == fleet_with(none)
  expect refusal_to_store(schema, vehicle("boat", 2)) is none
}

test "a record that a policy hides from a removal stays whole, and keeps its id" {
  schema = stored_fleet()
  for table in ["vehicle", "boat"] { add_policy(table, "make = 'Fiat'") }
  for id in [2, 3] {
    expect error_code(attempt_edit(schema.remove_sql(id, :postgres))) == "P0001"
  }

  see_every_row(schema)
  expect search(schema, "vehicle") == fleet_with(daf)
  expect refusal_to_store(schema, vehicle("boat", 2)) == :unique
  expect refusal_to_store(schema, vehicle("car", 3)) == :unique
}

test "a removal fails if any table has a policy that binds the writer, and only then" {
  schema = stored_fleet()
  table = each(schema.tables.keys())
  add_policy(table, "true")
  expect error_code(attempt_edit(schema.remove_sql(each(2, 99), :postgres))) == "P0001"

  _ = run("alter table {table} no force row level security")
  remove(schema, 2)
  expect search(schema, "vehicle") == fleet_with(none)
}

test "an edit fails if deleting a joined row makes a policy hide the first" {
  schema = stored_fleet()
  add_policy("vehicle", "id in (select id from truck)")
  changed = each(some(Record { ..fiat, id: 2 }), daf_tanker, daf_yacht, none)
  expect attempt_edit(edit_sql(daf, changed)) is :failed(_)
  see_every_row(schema)
  expect search(schema, "vehicle") == fleet_with(daf)
}

test "a change fails if a trigger keeps a row that's joined to a joined row" {
  tree = sql_model.joined_chain(3)
  (schema, deepest) = (tree.schema(), tree.record(2, 0))
  set_up(schema, [deepest])
  obstacles.skip_deletes("k2")
  change = schema.change_sql(deepest, Record { ..tree.record(0, 0), id: 2 }, :postgres)
  expect error_code(attempt_edit(change)) == "P0001"
  expect search(schema, "k0") == [deepest]
}

test "a delete is saved if a trigger of the user's has already taken the first row" {
  schema = stored_fleet()
  body = "begin delete from vehicle where id = old.id; return null; end"
  _ = run("create function tidy() returns trigger as '{body}' language plpgsql")
  _ = run("create trigger tidy after delete on truck for each row execute function tidy()")
  expect apply(each(edit_sql(daf, none), schema.remove_sql(2, :postgres))) == :saved
  expect search(schema, "vehicle") == fleet_with(none)
}

test "Postgres does all of an edit or none, whatever keeps a row from being deleted" (
  tree: SmallTree,
  in_the_way: [Obstacle; 7],
) {
  set_time_limit(120s)
  set_up(tree.schema())
  obstacles.check_all_or_none(without_nul(tree), in_the_way)
}

test "no other transaction can take a record's id, at any point in a change of its kind" {
  set_time_limit(120s)
  schema = stored_fleet()
  changed = each(daf_tanker, daf_yacht)
  statements = edit_sql(daf, changed)
  pause = pause_after(statements[..each(1..statements.size + 1)], 2s)
  rival = store_sql(schema, vehicle(each("car", "boat", "plane"), 2))
  (own, other) = tasks.all(
    () => transaction(statements, [pause]),
    () => {
      _ = tasks.sleep(1s)
      transaction(rival)
    },
  )

  expect own == :ended(:saved) and error_code(other) == "23505"
  expect search(schema, "vehicle") == fleet_with(changed)
}

test "an edit from a copy that isn't stale reads no table that it doesn't write" {
  _ = stored_fleet()
  _ = run("drop table plane")
  expect apply(edit_sql(daf, each(rewrites))) == :saved
}

test "Postgres removes a damaged record by its id" { edit_examples.check_removal(stored_fleet()) }

test "Postgres removes a joined row that has no first row" {
  schema = stored_fleet()
  _ = run("alter table truck drop constraint truck_kind_id_fkey")
  _ = run("delete from vehicle where id = 2")
  remove(schema, 2)
  expect ids_in("truck").is_empty()
}

test "Postgres frees an id that was left taken when it's removed" {
  edit_examples.check_id_left_taken(stored_fleet())
}

test "Postgres edits and removes records where there's no id table" {
  schema = fleet_schema()
  set_up_older(schema)
  edit_examples.check_id_used_twice(schema)
}

test "a removal leaves a later schema's id table alone" { copies.check_older_copy() }

test "a removal works on tables that are only in a later schema" { copies.check_only_later_copy() }

test "a removal fails if it would reach a later schema's table" { copies.check_missing_table() }

test "on Postgres, a removal keeps the id of a record in a table that it doesn't know" {
  copies.check_older_description()
}

test "a removal works on one copy whose tables are in two schemas" {
  schema = stored_fleet()
  _ = run("create schema later")
  _ = run("alter table truck set schema later")
  setting = Statement { text: "set local search_path = public, later" }
  expect apply([setting] + schema.remove_sql(2, :postgres)) == :saved
  expect ids_in("boat.ids") == [1, 3]
}

test "on Postgres, a removal touches no other copy, and frees no stored record's id" (
  tree: SmallTree,
  drawn: Copies,
) {
  set_time_limit(120s)
  copies.check_copies(without_nul(tree), drawn)
}

test "a removal and an edit take turns" {
  schema = stored_fleet()
  edit_of_truck = edit_sql(daf, each(rewrites))
  removal = schema.remove_sql(2, :postgres)
  if each(true, false) {
    // The edit has only taken its lock when the removal begins.
    expect race(edit_of_truck[..1], removal, last: edit_of_truck[1..]) == :saved
  } else {
    expect race(removal, edit_of_truck) == :stale
  }

  expect search(schema, "vehicle") == [fiat, riva]
  expect ids_in("boat.ids") == [1, 3]
}

test "a removal takes turns with a change of a record that's stored while it runs" {
  set_time_limit(120s)
  schema = small_fleet_schema()
  set_up(schema)
  removal = schema.remove_sql(2, :postgres)
  most = step_count(removal)
  stores_after = each(1..most + 1)
  changes_after = each(stores_after..most + 1)
  pauses = [stores_after, changes_after].map(after => Pause { after, lasts: 1s })
  (removed, changed) = tasks.all(
    () => transaction(removal, pauses),
    () => {
      _ = tasks.sleep(500ms)
      expect transaction(store_sql(schema, daf)) == :ended(:saved)
      _ = tasks.sleep(1s)
      transaction(schema.change_sql(daf, man, :postgres))
    },
  )

  expect removed == :ended(:saved) and changed is :ended(_)
  found = search(schema, "vehicle")
  if found.is_empty() {
    expect ids_in("truck").is_empty()
    expect refusal_to_store(schema, vehicle("boat", 2)) is none
  } else {
    expect found == [if changed is :ended(:saved) { man } else { daf }]
    expect refusal_to_store(schema, vehicle("boat", 2)) == :unique
  }
}

test "a removal doesn't free the id of a record that's stored while it runs" {
  schema = stored_fleet()
  removal = schema.remove_sql(7, :postgres)
  level = each(Level.all)
  _ = tasks.all(
    () => transaction(removal, [pause_after(removal[..removal.size - 1], 2s)]).ending(),
    () => {
      _ = tasks.sleep(1s)
      expect transaction(store_sql(schema, vehicle("plane", 7)), level: level) == :ended(:saved)
    },
  )

  expect refusal_to_store(schema, vehicle("car", 7)) == :unique
}

test "a removal leaves the id table to the triggers if it has no rights to it" {
  schema = stored_fleet()
  _ = run("revoke {each("select", "delete")} on \"boat.ids\" from current_user")
  remove(schema, 99)
}

test "Postgres saves an edit exactly when its copy is the stored record" (
  tree: SmallTree,
  steps: [EditStep; 6],
) {
  set_time_limit(120s)
  set_up(tree.schema())
  edit_model.check_edits(without_nul(tree), steps)
}

test "Postgres edits records with extreme values and ids" { edit_examples.check_edited_extremes() }
test "Postgres takes -0.0 and 0.0 for the same in a copy" { edit_examples.check_edited_zero() }
test "Postgres edits a record in its widest table" { size_examples.check_edited_wide_table(1600) }

test "Postgres edits records whose tables and fields have awkward names" {
  set_time_limit(120s)
  for name in name_examples.awkward_names { name_examples.check_edited_name(name) }
}

test "of several writers that all try each of a series of changes, just one saves each" {
  set_time_limit(120s)
  schema = stored_fleet()
  versions = [daf] + List.filled_by(30, n => {
    var next =
      [man, daf_tanker, daf_yacht, Record { ..riva, id: 2 }, Record { ..fiat, id: 2 }][n % 5]
    next.values["make"] = :text("make {n}")
    next
  })

  changes = List.filled_by(30, n => edit_sql(versions[n], versions[n + 1]))
  endings = tasks.map([1, 2, 3, 4], _ => changes.map(change => apply(change)))
  for n in 0..changes.size { expect endings.count(own => own[n] is :saved) == 1 }
  expect search(schema, "vehicle") == fleet_with(versions.last())
}

// Its records have no values, so a copy is current whenever it has the right kind.
fn chains() -> Schema {
  Schema.new([
    Kind { name: "a" },
    Kind { name: "b", parent: :joined("a") },
    Kind { name: "c", parent: :joined("b") },
    Kind { name: "d", parent: :separate("a") },
    Kind { name: "e", parent: :joined("d") },
  ])
}

// Stores, changes, deletes or removes record 1, and pauses at random between the statements.
fn write_at_random(schema: Schema, edit rng: random.Rng) {
  kinds = ["b", "c", "e"]
  record = Record(1, kinds[rng.below(3)], [])
  action = rng.below(6)
  if action < 2 {
    pause = Pause { after: 1, lasts: Duration.from_ms(rng.below(20)) }
    outcome = transaction(store_sql(schema, record), [pause])
    expect outcome == :ended(:saved) or error_code(outcome) == "23505"
    return
  }

  statements = match action {
    2 => schema.change_sql(record, Record(1, kinds[rng.below(3)], []), :postgres)
    3 => schema.delete_sql(record, :postgres)
    else => schema.remove_sql(1, :postgres)
  }

  pauses = List.filled_by(step_count(statements), after => Pause {
    after,
    lasts: Duration.from_ms(rng.below(20)),
  })

  expect transaction(statements, pauses) is :ended(_)
}

// One query sees one moment. Each table has a row just if the stored kind uses it.
fn check_whole(schema: Schema) {
  cells = schema.tables.keys().map(table => "(select kind from {table})").join(", ")
  [row] = run("select {cells}, (select first_table from \"a.ids\")") else panic("there's one row")
  kind = if (row[0] else row[3]) is some(:text(name)) { name } else { "" }
  tables = schema.tables_of(kind)
  expect row
    == schema.tables.keys()
        .map(table => if tables.has(table) { some(Value.text(kind)) } else { none })
      + [tables.first().map(table => Value.text(table))]
}

test "however writes to one id overlap, no edit fails, and the record is whole or gone" {
  set_time_limit(120s)
  schema = chains()
  set_up(schema)
  seed = each(0..4)
  _ = tasks.map([0, 1, 2, 3], writer => {
    var rng = random.new(u64(4 * seed + writer))
    for _ in 0..40 {
      write_at_random(schema, edit rng)
      check_whole(schema)
    }
  })
}

test "Postgres edits a record among hundreds of tables" {
  set_time_limit(120s)
  size_examples.check_edits_among_many_tables()
}

test "Postgres gives an inherited field its default in each table" {
  default_examples.check_inherited_default()
}

test "Postgres fills in a joined row's default" { default_examples.check_joined_default() }

test "on Postgres, a required field that has a default is still required" {
  default_examples.check_still_required()
}

test "Postgres gives no default to a record that the package writes" {
  default_examples.check_optional_default()
}

test "Postgres gives no record the default of a field that its kind lacks" {
  default_examples.check_default_of_another_kind()
}

test "Postgres gives no record a default that the description has lost" {
  default_examples.check_dropped_defaults()
}

test "Postgres returns exactly the default that was given" {
  default_examples.check_defaults_return(each(one_of_each_type, awkward_defaults()))
}

test "Postgres keeps the sign of a default of -0.0" {
  schema = note_schema([:float(-0.0)])
  set_up(schema)
  expect filled_in(schema) is [:float(zero)] and zero.bits() == 1 << 63
}

test "a default is the same if Postgres takes a backslash for an escape" {
  schema = note_schema(awkward_defaults())
  clear()
  setting: List<Text> = ["set local standard_conforming_strings = off"]
  statements = by_hand(setting + schema.create_sql(:postgres))
  expect transaction(statements, level: each(Level.all)) == :ended(:saved)
  expect filled_in(schema) == awkward_defaults()
}

test "Postgres returns any default exactly" (values: [Value; 8], seed: u64) {
  set_time_limit(120s)
  default_examples.check_generated_defaults(values, seed)
}

test "Postgres fills in the model's defaults" (tree: SmallTree, present: u8) {
  set_time_limit(120s)
  sql_model.check_defaults(without_nul(tree), present)
}

test "Postgres stores exactly the record, whatever defaults its tables have" (
  tree: SmallTree,
  present: u8,
) {
  set_time_limit(120s)
  sql_model.check_other_defaults(without_nul(tree), present)
}

test "Postgres fills in its widest table" { default_examples.check_wide_table(1600) }
test "Postgres returns a default of over a megabyte" { default_examples.check_long_defaults() }
