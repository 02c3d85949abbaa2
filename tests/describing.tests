import json
import subtypes { Field, Kind, Schema }
import ./fleet { fleet_kinds }

const root = Kind { name: "root" }

test "kinds may be listed in any order" {
  schema = Schema.new(each(fleet_kinds(), fleet_kinds().reversed()))
  expect ["tanker", "truck", "vehicle"].all(ancestor => schema.is_a("tanker", ancestor))
  expect not schema.is_a("truck", "tanker") and not schema.is_a("tanker", "car")
  expect not schema.is_a("plane", "plane")
}

test "a description can be read from JSON" {
  text = `{"name":"car","parent":{"shared":"vehicle"},"fields":[{"name":"doors","holds":"int"}]}`
  expect json.decode_strict<Kind>(text) == fleet_kinds()[1]
}

test "a hierarchy has one root" {
  expect Schema.new([]) fails :no_root
  expect Schema.new([root, Kind { name: "other" }]) fails :two_roots("root", "other")
}

test "two kinds can't have the same name" {
  expect Schema.new([root, Kind { ..root, parent: :shared("root") }]) fails :repeated_kind("root")
}

test "a parent has to be a kind" {
  expect Schema.new([root, Kind { name: "a", parent: :joined("b") }]) fails :unknown_parent(
    "a",
    "b",
  )
}

test "a cycle is reported by a kind that's in it" {
  below = Kind { name: "below", parent: :shared("a") }
  expect Schema.new([root, below, Kind { name: "a", parent: :separate("a") }]) fails :cycle("a")
}

test "a name that a database or its driver could misread is refused" {
  name = each("", "a\"b", "a'b", "a\\", "a?", "a%s", "a\nb", "a".repeat(64))
  expect Schema.new([Kind { name }]) fails :bad_name(_)
  expect Schema.new([Kind { ..root, fields: [Field { name, holds: :int }] }]) fails :bad_name(_)
}

test "a name needn't be an SQL identifier" {
  name = each("order", "Fire Truck", "4x4", "véhicule", "a".repeat(63))
  expect Schema.new([Kind { name }]).is_a(name, name)
}
