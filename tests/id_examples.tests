// What any database has to do with the ids of a fleet whose records begin in three tables.
import subtypes { Field, Kind, Record, Schema }
import ./database { search, set_up }

pub fn fleet() -> Schema {
  Schema.new([
    Kind { name: "vehicle", is_abstract: true, fields: [Field { name: "make", holds: :text }] },
    Kind { name: "car", parent: :shared("vehicle") },
    Kind {
      name: "truck",
      parent: :joined("vehicle"),
      fields: [Field { name: "tons", holds: :float }],
    },
    Kind { name: "tanker", parent: :shared("truck") },
    Kind { name: "boat", parent: :separate("vehicle") },
    Kind { name: "plane", parent: :separate("vehicle") },
    Kind { name: "yacht", parent: :joined("boat") },
  ])
}

pub fn vehicle(kind: Str, id: Int, make: Str = "Acme") -> Record {
  var record = Record(id, kind, [("make", :text(make))])
  if kind == "truck" { record.values["tons"] = :float(7.5) }
  record
}

pub const car = vehicle("car", 1, "Fiat")
pub const truck = vehicle("truck", 2, "DAF")
pub const boat = vehicle("boat", 3, "Riva")

// Returns the schema of a database that now holds the three records above.
pub fn stored_fleet() -> Schema {
  schema = fleet()
  set_up(schema, [car, truck, boat])
  schema
}

pub fn check_search_by_id_and_kind() {
  schema = stored_fleet()
  expect search(schema, "vehicle", having: ("id", :int(2))) == [truck]
  expect search(schema, "vehicle", having: ("kind", :text("boat"))) == [boat]
  expect schema.select_sql("vehicle").all(select => select.column("tons") is none)
}
