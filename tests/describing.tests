import json
import subtypes { Field, Kind, Schema }
import ./fleet { fleet_kinds }
import ./reasons { reason_to_refuse }

const root = Kind { name: "root" }

test "kinds may be listed in any order" {
  schema = Schema.new(each(fleet_kinds(), fleet_kinds().reversed()))
  expect ["tanker", "truck", "vehicle"].all(ancestor => schema.is_a("tanker", ancestor))
  expect not schema.is_a("truck", "tanker") and not schema.is_a("tanker", "car")
  expect not schema.is_a("train", "train")
}

test "a description can be read from JSON" {
  text = `{"name":"bus","parent":{"joined":"vehicle"},"fields":[{"name":"doors","holds":"int"}]}`
  expect json.decode_strict<Kind>(text) == fleet_kinds()[4]
}

test "a hierarchy has one root" {
  expect Schema.new([]) fails :no_root
  expect Schema.new([root, Kind { name: "other" }]) fails :two_roots("root", "other")
}

test "two kinds can't have the same name" {
  expect Schema.new([root, Kind { ..root, parent: :shared("root") }]) fails :repeated_kind("root")
}

test "a parent has to be a kind" {
  expect Schema.new([root, Kind { name: "a", parent: :joined("b") }]) fails :unknown_parent(
    "a",
    "b",
  )
}

test "a cycle is reported by a kind that's in it" {
  below = Kind { name: "below", parent: :shared("a") }
  expect Schema.new([root, below, Kind { name: "a", parent: :separate("a") }]) fails :cycle("a")
}

test "a name that a database or its driver could misread is refused" {
  name = each("", "a\"b", "a'b", "a\\", "a?", "a%s", "a\nb", "a".repeat(64))
  expect Schema.new([Kind { name }]) fails :bad_name(_)
  expect Schema.new([Kind { ..root, fields: [Field { name, holds: :int }] }]) fails :bad_name(_)
}

test "a name needn't be an SQL identifier" {
  name = each("order", "Fire Truck", "4x4", "véhicule", "a".repeat(63))
  expect Schema.new([Kind { name }]).is_a(name, name)
}

// A description that has the name as a kind's, as a field's or as a table's.
fn uses_of(name: Text) -> List<List<Kind>> {
  [
    [root, Kind { name, parent: :shared("root") }],
    [Kind { ..root, fields: [Field { name, holds: :int }] }],
    [Kind { ..root, table: name }],
  ]
}

test "the limit on a name counts bytes, as Postgres does" {
  for kinds in uses_of("é".repeat(31) + "a") { expect Schema.new(kinds) succeeds }
  for kinds in uses_of("é".repeat(32)) { expect Schema.new(kinds) fails :bad_name(_) }
}

test "of the ASCII characters, a name may have just letters, digits, spaces, _ and -" {
  allowed = "ABCDEFGHIJKLMNOPQRSTUVWXYZabcdefghijklmnopqrstuvwxyz0123456789 _-"
  for code in 0..128 {
    for kinds in uses_of("a{Char(u8(code))}b") {
      if allowed.bytes.has(u8(code)) {
        expect Schema.new(kinds) succeeds
      } else {
        expect Schema.new(kinds) fails :bad_name(_)
      }
    }
  }
}

test "a field can't have the name of one of Postgres's own columns" {
  name = each("xmin", "xmax", "cmin", "cmax", "ctid", "tableoid")
  rectangle = Kind { name: "rectangle", fields: [Field { name, holds: :float }] }
  expect Schema.new([rectangle]) fails :system_column("rectangle", _)
}

test "a table can't have a name that a database keeps for itself, though a kind can" {
  name = each("sqlite_job", "SQLite_job", "pg_class", "a_pkey", "a_pkey12", "a_kind_id_key1")
  kind = Kind { name, parent: each(:joined("root"), :separate("root")) }
  expect Schema.new([root, kind]) fails :reserved_table(_, _)
  expect Schema.new([Kind { ..root, table: name }]) fails :reserved_table("root", _)
  expect Schema.new([root, Kind { ..kind, table: "other" }]) succeeds
  expect Schema.new([root, Kind { ..kind, parent: :shared("root") }]) succeeds
}

test "a joined table can't be named old, in any case" {
  table = each("old", "OLD", "Old")
  kind = each(Kind { name: table }, Kind { name: "used", table })
  expect reason_to_refuse([root, Kind { ..kind, parent: :joined("root") }]) is some(reason)
    and reason.contains(table)
}

test "a clash of columns in a joined table named old is reported before the name" {
  stock = Kind { name: "stock" }
  wear = Field { name: "wear", holds: :int }
  joined = Kind { name: "old", parent: :joined("stock"), fields: [wear] }
  clashing = Kind { ..joined, fields: [wear, Field { ..wear, name: "Wear" }] }
  expect reason_to_refuse([stock, clashing])
    == "fields that differ in type or case both need old.Wear"
  expect reason_to_refuse([stock, joined])
    == "SQLite can empty a joined table named old by mistake, so give its kind another `table`"
}

test "old is only refused as the name of a joined table that's made" {
  joined = Kind { name: "old", parent: :joined("root") }
  unused = Kind { ..joined, is_abstract: true }
  for kinds in [
    [root, Kind { ..joined, parent: each(:shared("root"), :separate("root")) }],
    [root, Kind { ..joined, table: each("used", "older", "old ", "bold") }],
    [Kind { name: "old" }, Kind { name: "a", parent: :joined("old") }],
    [root, unused],
  ] {
    expect reason_to_refuse(kinds) is none
  }

  user = Kind { name: "a", parent: :shared("old") }
  expect Schema.new([root, unused, user]) fails :reserved_joined_table("old")
}
