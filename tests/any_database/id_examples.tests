// What any database has to do with the ids of the fleet, whose records begin in three tables.
import subtypes { Kind, Record, Schema, Statement }
import /tests/database {
  Database, EditOutcome, by_hand, create, refusal, refusal_to_store, run, search, set_up_older,
  store, store_sql,
}
import /tests/fleet { daf, fiat, fleet_schema, riva, stored_fleet, vehicle }

// These run after `stored_fleet`, so that SQLite's keys can be turned off in between.
pub fn check_taken_ids(schema: Schema) {
  for rival in [
    vehicle("boat", 1),
    vehicle("yacht", 2),
    vehicle("plane", 3),
    Record { ..daf, id: 3 },
  ] {
    expect refusal_to_store(schema, rival) == :unique
    expect search(schema, "vehicle") == [fiat, daf, riva]
  }

  store(schema, vehicle("yacht", 4))
  expect search(schema, "vehicle") == [fiat, daf, riva, vehicle("yacht", 4)]
}

pub fn check_writes_by_hand(schema: Schema) {
  expect refusal("insert into plane (id, kind, make) values (1, 'plane', 'Piper')") == :unique
  expect refusal("update boat set id = 2 where id = 3") == :unique
  _ = run("update boat set id = 9 where id = 3")
  store(schema, vehicle("plane", 3))
  expect refusal_to_store(schema, vehicle("car", 9)) == :unique
  expect search(schema, "vehicle") == [fiat, daf, vehicle("plane", 3), Record { ..riva, id: 9 }]
}

pub fn check_freed_id(schema: Schema, transaction: fn([Statement]) -> EditOutcome) {
  kia = vehicle("car", 3, "Kia")
  statements = by_hand(["delete from boat where id = 3"]) + store_sql(schema, kia)
  expect transaction(statements) == :ended(:saved)
  expect search(schema, "vehicle") == [fiat, daf, kia]
  expect refusal_to_store(schema, riva) == :unique
}

pub fn check_second_hierarchy() {
  animals =
    Schema.new([Kind { name: "animal" }, Kind { name: "bird", parent: :separate("animal") }])

  create(animals, [Record(1, "bird", [])])
  expect refusal_to_store(animals, Record(1, "animal", [])) == :unique
}

// Returns the schema of a database that has the three records, and no id table.
fn fleet_without_id_table() -> Schema {
  schema = fleet_schema()
  set_up_older(schema, [fiat, daf, riva])
  schema
}

pub fn check_adding_id_table() {
  query = `select * from "boat.ids" order by id`
  _ = stored_fleet()
  in_new_database = run(query)

  schema = fleet_without_id_table()
  for text in schema.add_id_table_sql(Database.dialect()) { _ = run(text) }
  expect run(query) == in_new_database
  if each(true, false) { check_taken_ids(schema) } else { check_writes_by_hand(schema) }
}

pub fn check_adding_id_table_too_late() {
  schema = fleet_without_id_table()
  store(schema, vehicle("plane", 1))
  expect schema.add_id_table_sql(Database.dialect()).filter_map(text => refusal(text)) == [:unique]
}

pub fn check_several_rows() {
  schema = stored_fleet()
  rows = "(4, 'plane', 'Acme'), (1, 'plane', 'Acme')"
  expect refusal("insert into plane (id, kind, make) values {rows}") == :unique
  expect search(schema, "vehicle") == [fiat, daf, riva]

  // Boat 3 could move, but boat 4 can't, so neither does.
  store(schema, vehicle("boat", 4))
  store(schema, vehicle("car", 14))
  expect refusal("update boat set id = id + 10") == :unique
  expect refusal_to_store(schema, vehicle("plane", 3)) == :unique
  store(schema, vehicle("plane", 13))
}
