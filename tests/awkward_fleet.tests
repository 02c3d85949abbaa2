// A fleet that a database is likelier to get wrong. Its names need quotes, its ids and values are
// extreme, its root has records, and one joined table extends another.
import subtypes { Field, Kind, Record, Schema }
import ./database { set_up }

pub fn awkward_fleet_schema() -> Schema {
  Schema.new([
    Kind { name: "vehicle", fields: [Field { name: "order", holds: :text, is_optional: true }] },
    Kind {
      name: "car",
      parent: :shared("vehicle"),
      fields: [Field { name: "seats", holds: :int }],
    },
    Kind {
      name: "bus",
      parent: :joined("vehicle"),
      fields: [Field { name: "seats", holds: :int }],
    },
    Kind {
      name: "truck",
      parent: :joined("vehicle"),
      fields: [Field { name: "tons", holds: :float }],
    },
    Kind { name: "Fire Truck", parent: :joined("truck") },
    Kind {
      name: "boat",
      parent: :separate("vehicle"),
      fields: [Field { name: "sails", holds: :bool }],
    },
    Kind {
      name: "canoë",
      parent: :joined("boat"),
      fields: [Field { name: "photo", holds: :bytes }],
    },
  ])
}

// These are in order of id.
pub const awkward_records: List<Record> = [
  Record(Int.min_value(), "vehicle", []),
  Record(0, "vehicle", [("order", :text(""))]),
  Record(1, "car", [("order", :text("007")), ("seats", :int(Int.max_value()))]),
  Record(2, "bus", [("order", :text("'); drop table bus; -- \"é\"")), ("seats", :int(1))]),
  Record(3, "truck", [("tons", :float(3.0))]),
  Record(4, "Fire Truck", [("tons", :float(0.1 + 0.2))]),
  Record(5, "Fire Truck", [("tons", :float(F64.infinity()))]),
  Record(6, "boat", [("order", :text("007")), ("sails", :bool(true))]),
  Record(7, "canoë", [("sails", :bool(false)), ("photo", :bytes([]))]),
  Record(Int.max_value(), "canoë", [("sails", :bool(true)), ("photo", :bytes([0, 255]))]),
]

// Returns the schema of a database that now holds the records above.
pub fn stored_awkward_fleet() -> Schema {
  schema = awkward_fleet_schema()
  set_up(schema, awkward_records)
  schema
}
