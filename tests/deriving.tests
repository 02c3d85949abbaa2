import subtypes { Column, Field, Kind, Parent, Schema }
import ./fleet { fleet_kinds, fleet_schema }

const seats = Field { name: "seats", holds: :int }

fn outline(schema: Schema) -> List<Text> {
  schema.tables.map((name, table) => "{name}({table.columns.keys().join(" ")})")
}

// An abstract root with two children that are stored in the same way.
fn family(parent: Parent, car_field: Field = seats) -> List<Kind> {
  [
    Kind { name: "vehicle", is_abstract: true, fields: [Field { name: "make", holds: :text }] },
    Kind { name: "bus", parent, fields: [seats] },
    Kind { name: "car", parent, fields: [car_field] },
  ]
}

test "shared kinds have one table, and one column for a field that they both have" {
  schema = Schema.new(family(:shared("vehicle"), Field { ..seats, is_optional: true }))
  expect outline(schema) == ["vehicle(make seats)"]
  expect schema.tables["vehicle"].columns["seats"]
    == Column { holds: :int, used_by: ["bus", "car"], required_by: ["bus"] }
}

test "a joined kind's table has only its own fields" {
  expect outline(Schema.new(family(:joined("vehicle"))))
    == ["vehicle(make)", "bus(seats)", "car(seats)"]
}

test "a separate kind's table has all its fields, and an abstract parent then needs none" {
  expect outline(Schema.new(family(:separate("vehicle")))) == ["bus(make seats)", "car(make seats)"]
}

test "each branch has its own choice" {
  schema = fleet_schema()
  expect outline(schema) == [
    "vehicle(make photo doors)",
    "truck(tons liters)",
    "bus(doors)",
    "boat(make photo sails)",
    "plane(make photo)",
    "yacht()",
  ]

  expect schema.tables["vehicle"].kinds == ["car", "truck", "tanker", "bus"]
  expect schema.tables["truck"].parent == "vehicle" and schema.tables["boat"].parent is none
  expect schema.tables_of("tanker") == ["vehicle", "truck"]
  expect schema.tables_of(each("vehicle", "train")).is_empty()
}

test "a separate kind gathers fields from joined tables, and can be extended in turn" {
  crane = Kind { name: "crane", parent: :separate("truck"), table: "cranes" }
  tower = Kind { name: "tower", parent: :joined("crane") }
  schema = Schema.new([tower, crane] + fleet_kinds())
  expect outline(schema)[..2] == ["cranes(make photo tons)", "tower()"]
  expect schema.tables_of("tower") == ["cranes", "tower"]
}

test "fields that can't share a column are refused only if they're in one table" {
  field = each(Field { ..seats, holds: :text }, Field { ..seats, name: "Seats" })
  expect Schema.new(family(:shared("vehicle"), field)) fails :column_clash("vehicle", _)
  expect Schema.new(family(:joined("vehicle"), field)).tables.size == 3
}

test "a field can't hide an inherited one, the id or the kind" {
  parent: Parent = each(:shared("vehicle"), :joined("vehicle"), :separate("vehicle"))
  expect Schema.new(family(parent, Field { ..seats, name: "make" })) fails :repeated_field(
    "car",
    "make",
  )
  reserved = Field { ..seats, name: each("id", "Kind") }
  expect Schema.new(family(parent, reserved)) fails :reserved_field("car", _)
}

test "each table has a name of its own" {
  van = Kind { name: "van", parent: :joined("car"), table: "TRUCK" }
  expect Schema.new(fleet_kinds() + [van]) fails :repeated_table("TRUCK")
  expect Schema.new(fleet_kinds() + [Kind { ..van, table: "" }]) fails :bad_name("")
  shared_van = Kind { ..van, parent: :shared("car") }
  expect Schema.new(fleet_kinds() + [shared_van]) fails :shared_kind_names_table("van")
}

test "a shared column is checked by kind, and a joined row needs its parent" {
  expect fleet_schema().tables["truck"].checks() == [
    :unique_id,
    :unique_kind_and_id,
    :parent_row("vehicle"),
    :kind_in(["truck", "tanker"]),
    :not_null("tons"),
    :required_for("liters", ["tanker"]),
    :only_for("liters", ["tanker"]),
  ]
}

test "a column that siblings share may be required by only one of them" {
  schema = Schema.new(family(:shared("vehicle"), Field { ..seats, is_optional: true }))
  expect schema.tables["vehicle"].checks()[2..]
    == [:kind_in(["bus", "car"]), :not_null("make"), :required_for("seats", ["bus"])]
}
