// The hierarchy that the tests use unless they need another, and some of its records.
import subtypes { Field, Kind, Record, Schema, Value }
import ./database { set_up }

// It mixes all three ways of storing a kind, and has a field of each type. Its records begin in
// three tables, so it has an id table, which is "boat.ids".
pub fn fleet_kinds() -> List<Kind> {
  make = Field { name: "make", holds: :text }
  photo = Field { name: "photo", holds: :bytes, is_optional: true }
  doors = Field { name: "doors", holds: :int }
  tons = Field { name: "tons", holds: :float }
  liters = Field { name: "liters", holds: :int }
  sails = Field { name: "sails", holds: :bool, is_optional: true }
  [
    Kind { name: "vehicle", is_abstract: true, fields: [make, photo] },
    Kind {
      name: "car",
      parent: :shared("vehicle"),
      fields: [Field { ..doors, is_optional: true }],
    },
    Kind { name: "truck", parent: :joined("vehicle"), fields: [tons] },
    Kind { name: "tanker", parent: :shared("truck"), fields: [liters] },
    Kind { name: "bus", parent: :joined("vehicle"), fields: [doors] },
    Kind { name: "boat", parent: :separate("vehicle"), fields: [sails] },
    Kind { name: "plane", parent: :separate("vehicle") },
    Kind { name: "yacht", parent: :joined("boat") },
  ]
}

pub fn fleet_schema() -> Schema { Schema.new(fleet_kinds()) }

// This has just one kind for each way of storing one, for a test that spells out the SQL or tries
// every point in it. The arguments are its fields' defaults.
pub fn small_fleet_kinds(
  make: Value? = none,
  doors: Value? = none,
  tons: Value? = none,
) -> List<Kind> {
  [
    Kind {
      name: "vehicle",
      is_abstract: true,
      fields: [Field { name: "make", holds: :text, default: make }],
    },
    Kind {
      name: "car",
      parent: :shared("vehicle"),
      fields: [Field { name: "doors", holds: :int, is_optional: true, default: doors }],
    },
    Kind {
      name: "truck",
      parent: :joined("vehicle"),
      fields: [Field { name: "tons", holds: :float, default: tons }],
    },
    Kind { name: "boat", parent: :separate("vehicle") },
  ]
}

pub fn small_fleet_schema() -> Schema { Schema.new(small_fleet_kinds()) }

pub fn vehicle(
  kind: Str,
  id: Int,
  make: Str = "Acme",
  doors: Int? = none,
  tons: F64? = none,
  liters: Int? = none,
) -> Record {
  var record = Record(id, kind, [("make", :text(make))])
  if doors is some(count) { record.values["doors"] = :int(count) }
  if tons is some(weight) { record.values["tons"] = :float(weight) }
  if liters is some(volume) { record.values["liters"] = :int(volume) }
  record
}

pub const fiat = vehicle("car", 1, "Fiat", doors: 3)
pub const daf = vehicle("truck", 2, "DAF", tons: 7.5)
pub const riva = vehicle("boat", 3, "Riva")

// Returns the schema of a database that now holds the three records above.
pub fn stored_fleet() -> Schema {
  schema = fleet_schema()
  set_up(schema, [fiat, daf, riva])
  schema
}

// These fill the fields that those three leave out.
pub const bus =
  Record(4, "bus", [("make", :text("Setra")), ("doors", :int(2)), ("photo", :bytes([0, 255]))])

pub const sailboat = Record(5, "boat", [("make", :text("O'Day")), ("sails", :bool(true))])
pub const tanker = vehicle("tanker", 6, "MAN", tons: 18.0, liters: 9000)
