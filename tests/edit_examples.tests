// What any database has to do when the records of one fleet are edited.
import subtypes { Field, Kind, Record, Schema, Value }
import ./database { delete, run, search, set_up, store }

pub fn fleet() -> Schema {
  doors = Field { name: "doors", holds: :int, is_optional: true }
  tons = Field { name: "tons", holds: :float }
  litres = Field { name: "litres", holds: :int }
  Schema.new([
    Kind { name: "vehicle", is_abstract: true, fields: [Field { name: "make", holds: :text }] },
    Kind { name: "car", parent: :shared("vehicle"), fields: [doors] },
    Kind { name: "truck", parent: :joined("vehicle"), fields: [tons] },
    Kind { name: "tanker", parent: :shared("truck"), fields: [litres] },
    Kind { name: "boat", parent: :separate("vehicle") },
    Kind { name: "plane", parent: :separate("vehicle") },
    Kind { name: "yacht", parent: :joined("boat") },
  ])
}

pub fn vehicle(
  kind: Str,
  id: Int,
  make: Str,
  doors: Int? = none,
  tons: F64? = none,
  litres: Int? = none,
) -> Record {
  var record = Record(id, kind, [("make", :text(make))])
  if doors is some(count) { record.values["doors"] = :int(count) }
  if tons is some(weight) { record.values["tons"] = :float(weight) }
  if litres is some(volume) { record.values["litres"] = :int(volume) }
  record
}

pub const fiat = vehicle("car", 1, "Fiat", doors: 3)
pub const daf = vehicle("truck", 2, "DAF", tons: 7.5)
pub const riva = vehicle("boat", 3, "Riva")

// Returns the schema of a database that now holds the three records above.
pub fn stored_fleet() -> Schema {
  schema = fleet()
  set_up(schema, [fiat, daf, riva])
  schema
}

pub fn ids_in(table: Str) -> List<Int> {
  run("select id from \"{table}\" order by id")
    .map(cells => if cells[0] is some(:int(id)) { id } else { panic("not an id") })
}

// These run after `stored_fleet`, so that SQLite's keys can be turned off in between.
pub fn check_deletes(schema: Schema) {
  expect delete(schema, daf) == :saved
  expect search(schema, "vehicle") == [fiat, riva]
  expect ids_in("truck").is_empty()
  store(schema, vehicle("boat", 2, "Riva"))
}

pub fn check_stale_deletes(schema: Schema) {
  for original in [
    vehicle("car", 1, "Fiat"),
    vehicle("car", 1, "fiat", doors: 3),
    vehicle("car", 2, "DAF"),
    vehicle("truck", 2, "DAF", tons: 9.0),
    vehicle("tanker", 2, "DAF", tons: 7.5, litres: 900),
    vehicle("yacht", 3, "Riva"),
    vehicle("boat", 4, "Riva"),
  ] {
    expect delete(schema, original) == :stale
  }

  expect search(schema, "vehicle") == [fiat, daf, riva]
  _ = run("delete from truck where id = 2")
  expect delete(schema, daf) == :stale
  expect ids_in("vehicle") == [1, 2]
}
