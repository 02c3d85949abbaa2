// A hierarchy that mixes all three ways of storing a kind, for the other tests to use.
import subtypes { Field, Kind, Schema }

pub fn fleet_kinds() -> List<Kind> {
  make = Field { name: "make", holds: :text }
  photo = Field { name: "photo", holds: :bytes, is_optional: true }
  [
    Kind { name: "vehicle", is_abstract: true, fields: [make, photo] },
    Kind {
      name: "car",
      parent: :shared("vehicle"),
      fields: [Field { name: "doors", holds: :int }],
    },
    Kind {
      name: "truck",
      parent: :joined("vehicle"),
      fields: [Field { name: "tons", holds: :float }],
    },
    Kind {
      name: "tanker",
      parent: :shared("truck"),
      fields: [Field { name: "liters", holds: :int }],
    },
    Kind {
      name: "bus",
      parent: :joined("vehicle"),
      fields: [Field { name: "doors", holds: :int }],
    },
    Kind {
      name: "boat",
      parent: :separate("vehicle"),
      fields: [Field { name: "sails", holds: :bool }],
    },
  ]
}

pub fn fleet_schema() -> Schema { Schema.new(fleet_kinds()) }
