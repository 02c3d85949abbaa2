// What any database has to do when the fleet's records are edited.
import subtypes { BadRecord, Record, Schema }
import /tests/awkward_fleet { awkward_records, stored_awkward_fleet }
import /tests/database {
  Database, change, delete, ids_in, refusal_to_store, remove, run, search, store, texts_from,
}
import /tests/fleet { daf, fiat, riva, vehicle }

// These run after `stored_fleet`, so that SQLite's keys can be turned off in between.
pub fn check_deletes(schema: Schema) {
  expect delete(schema, daf) == :saved
  expect search(schema, "vehicle") == [fiat, riva]
  expect ids_in("truck").is_empty()
  store(schema, vehicle("boat", 2, "Riva"))
}

pub fn check_stale_deletes(schema: Schema) {
  for original in [
    vehicle("car", 1, "Fiat"),
    vehicle("car", 1, "fiat", doors: 3),
    vehicle("car", 2, "DAF"),
    vehicle("truck", 2, "DAF", tons: 9.0),
    vehicle("tanker", 2, "DAF", tons: 7.5, liters: 900),
    vehicle("yacht", 3, "Riva"),
    vehicle("boat", 4, "Riva"),
  ] {
    expect delete(schema, original) == :stale
  }

  expect search(schema, "vehicle") == [fiat, daf, riva]
  _ = run("delete from truck where id = 2")
  expect delete(schema, daf) == :stale
  expect ids_in("vehicle") == [1, 2]
}

pub fn check_changed_values(schema: Schema) {
  man = vehicle("truck", 2, "MAN", tons: 12.0)
  no_doors = vehicle("car", 1, "Fiat")
  expect change(schema, daf, man) == :saved
  expect change(schema, fiat, no_doors) == :saved
  expect change(schema, riva, riva) == :saved
  expect search(schema, "vehicle") == [no_doors, man, riva]

  five_doors = vehicle("car", 1, "Fiat", doors: 5)
  expect change(schema, no_doors, five_doors) == :saved
  expect search(schema, "vehicle") == [five_doors, man, riva]
}

// Adds a trigger of the user's, which puts the table's name in `log` for each row that's updated.
fn log_updates(table: Str) {
  trigger = "create trigger log_{table} after update on {table} for each row"
  write = "insert into log values ('{table}');"
  if Database.dialect() is :sqlite {
    _ = run("{trigger} begin {write} end")
  } else {
    body = "$$ begin {write} return null; end $$"
    _ = run("create function log_{table}() returns trigger as {body} language plpgsql")
    _ = run("{trigger} execute function log_{table}()")
  }
}

pub fn check_change_to_itself(schema: Schema) {
  _ = run("create table log (name text)")
  for table in ["vehicle", "truck"] { log_updates(table) }
  expect change(schema, daf, daf) == :saved
  expect texts_from("select name from log order by name") == ["truck", "vehicle"]
}

pub fn check_changed_kinds(schema: Schema) {
  var original = fiat
  for changed in [
    vehicle("truck", 1, "Fiat", tons: 2.0),
    vehicle("tanker", 1, "Fiat", tons: 2.0, liters: 900),
    vehicle("truck", 1, "Fiat", tons: 3.0),
    vehicle("yacht", 1, "Fiat"),
    vehicle("boat", 1, "Fiat"),
    vehicle("plane", 1, "Fiat"),
    vehicle("car", 1, "Fiat"),
  ] {
    expect change(schema, original, changed) == :saved
    expect search(schema, "vehicle") == [changed, daf, riva]
    expect refusal_to_store(schema, vehicle("boat", 1, "Riva")) == :unique
    original = changed
  }

  expect ids_in("vehicle") == [1, 2] and ids_in("truck") == [2] and ids_in("boat") == [3]
  expect ids_in("yacht").is_empty() and ids_in("plane").is_empty()
}

// Adds a table of the user's, whose one row refers to record 2 in one of the fleet's.
pub fn refer_to(table: Str, name: Str, on_delete: Str) {
  _ = run("create table {name} (id bigint references {table} (id) on delete {on_delete})")
  _ = run("insert into {name} values (2)")
}

pub fn check_own_rows(schema: Schema) {
  refer_to("vehicle", "service", each("cascade", "restrict"))
  refer_to("truck", "permit", "cascade")
  heavier = vehicle("truck", 2, "DAF", tons: 9.0)
  expect change(schema, daf, heavier) == :saved
  expect ids_in("service") == [2] and ids_in("permit") == [2]

  // Even a tanker's row in `truck` is a new one, as README.md says.
  changed = each(vehicle("car", 2, "DAF"), vehicle("tanker", 2, "DAF", tons: 9.0, liters: 900))
  expect change(schema, heavier, changed) == :saved
  expect ids_in("service") == [2] and ids_in("permit").is_empty()
}

pub fn check_stale_changes(schema: Schema) {
  heavier = vehicle("truck", 2, "DAF", tons: 9.0)
  expect change(schema, daf, heavier) == :saved
  for changed in [vehicle("truck", 2, "MAN", tons: 7.5), daf, vehicle("boat", 2, "DAF")] {
    expect change(schema, daf, changed) == :stale
  }

  expect delete(schema, daf) == :stale
  expect search(schema, "truck") == [heavier]
  expect delete(schema, vehicle("car", 1, "Fiat")) == :stale
}

pub fn check_deleted_record(schema: Schema) {
  expect delete(schema, riva) == :saved
  expect change(schema, riva, vehicle("car", 3, "Riva")) == :stale
  expect search(schema, "vehicle") == [fiat, daf]

  plane = vehicle("plane", 3, "Riva")
  store(schema, plane)
  expect delete(schema, riva) == :stale
  expect search(schema, "vehicle") == [fiat, daf, plane]
}

pub fn check_removal(schema: Schema) {
  _ = run("delete from truck where id = 2")
  expect search(schema, "vehicle") fails BadRecord { id: 2, problem: :missing_row("truck") }
  expect change(schema, daf, vehicle("car", 2, "DAF")) == :stale
  remove(schema, 2)
  expect search(schema, "vehicle") == [fiat, riva]

  boat = vehicle("boat", 2, "Riva")
  store(schema, boat)
  remove(schema, 99)
  expect search(schema, "vehicle") == [fiat, boat, riva]
}

pub fn check_id_left_taken(schema: Schema) {
  _ = run(`insert into "boat.ids" values (7, 'plane'), (8, 'plane')`)
  remove(schema, 7)
  expect ids_in("boat.ids") == [1, 2, 3, 8]
  store(schema, vehicle("car", 7, "Kia"))
}

// The database has no id table, so two records can have one id.
pub fn check_id_used_twice(schema: Schema) {
  yacht = vehicle("yacht", 2, "Riva")
  plane = vehicle("plane", 2, "Piper")
  for record in [fiat, daf, riva, yacht] { store(schema, record) }

  // An edit from a copy leaves the other record alone, and a removal doesn't.
  expect change(schema, yacht, plane) == :saved
  expect search(schema, "truck") == [daf] and search(schema, "plane") == [plane]
  expect delete(schema, plane) == :saved
  expect search(schema, "vehicle") == [fiat, daf, riva]
  store(schema, yacht)
  remove(schema, 2)
  expect search(schema, "vehicle") == [fiat, riva]
  expect ids_in("truck").is_empty() and ids_in("yacht").is_empty()
}

// Each record becomes the next, so every extreme value and id is both compared and written.
pub fn check_edited_extremes() {
  schema = stored_awkward_fleet()
  var changed = List<Record>()
  for at, record in awkward_records {
    changed.push(Record { ..awkward_records[(at + 1) % awkward_records.size], id: record.id })
    expect change(schema, record, changed[at]) == :saved
  }

  expect search(schema, "vehicle") == changed
  for record in changed {
    expect delete(schema, record) == :saved and delete(schema, record) == :stale
    remove(schema, record.id)
  }

  expect search(schema, "vehicle").is_empty()
}

// SQLite returns -0.0 as 0.0, so a copy may have either.
pub fn check_edited_zero() {
  schema = stored_awkward_fleet()
  negative = Record(8, "truck", [("tons", :float(-0.0))])
  store(schema, negative)
  expect change(schema, Record(8, "truck", [("tons", :float(0.0))]), negative) == :saved
  expect delete(schema, negative) == :saved
}
