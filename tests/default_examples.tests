// A fleet whose fields have defaults, for the other tests to use.
import subtypes { Field, Kind, Value }

pub fn fleet_kinds(make: Value = :text("unknown"), tons: Value = :float(3.5)) -> List<Kind> {
  [
    Kind {
      name: "vehicle",
      is_abstract: true,
      fields: [Field { name: "make", holds: :text, default: make }],
    },
    Kind {
      name: "car",
      parent: :shared("vehicle"),
      fields: [Field { name: "doors", holds: :int, is_optional: true }],
    },
    Kind {
      name: "truck",
      parent: :joined("vehicle"),
      fields: [Field { name: "tons", holds: :float, default: tons }],
    },
    Kind { name: "boat", parent: :separate("vehicle") },
  ]
}

// A kind that shares the table `vehicle`, and has a required field `seats`.
pub fn with_seats(name: Text, default: Value?) -> Kind {
  Kind { name, parent: :shared("vehicle"), fields: [Field { name: "seats", holds: :int, default }] }
}
