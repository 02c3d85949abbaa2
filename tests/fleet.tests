// A hierarchy that mixes all three ways of storing a kind, for the other tests to use.
import subtypes { Field, Kind, Record, Schema }

pub fn fleet_kinds() -> List<Kind> {
  make = Field { name: "make", holds: :text }
  photo = Field { name: "photo", holds: :bytes, is_optional: true }
  [
    Kind { name: "vehicle", is_abstract: true, fields: [make, photo] },
    Kind {
      name: "car",
      parent: :shared("vehicle"),
      fields: [Field { name: "doors", holds: :int }],
    },
    Kind {
      name: "truck",
      parent: :joined("vehicle"),
      fields: [Field { name: "tons", holds: :float }],
    },
    Kind {
      name: "tanker",
      parent: :shared("truck"),
      fields: [Field { name: "liters", holds: :int }],
    },
    Kind {
      name: "bus",
      parent: :joined("vehicle"),
      fields: [Field { name: "doors", holds: :int }],
    },
    Kind {
      name: "boat",
      parent: :separate("vehicle"),
      fields: [Field { name: "sails", holds: :bool }],
    },
  ]
}

pub fn fleet_schema() -> Schema { Schema.new(fleet_kinds()) }

pub const car = Record(1, "car", [("make", :text("Fiat")), ("doors", :int(3))])
pub const truck = Record(2, "truck", [("make", :text("DAF")), ("tons", :float(7.5))])

pub const tanker =
  Record(3, "tanker", [("make", :text("MAN")), ("tons", :float(18.0)), ("liters", :int(9000))])

pub const bus =
  Record(4, "bus", [("make", :text("Setra")), ("doors", :int(2)), ("photo", :bytes([0, 255]))])

pub const boat = Record(5, "boat", [("make", :text("O'Day")), ("sails", :bool(true))])
