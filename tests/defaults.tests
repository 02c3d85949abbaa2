import json
import subtypes { Field, Insert, Kind, Record, Schema, Value }
import ./any_database/default_examples {
  note_schema, one_of_each_type, small_fleet_with_defaults, with_seats,
}
import ./fleet { small_fleet_kinds }
import ./reasons { reason_to_refuse }

test "a column shows its default, in every table that holds the field" {
  tables = Schema.new(small_fleet_with_defaults()).tables
  expect tables[each("vehicle", "boat")].columns["make"].default == Value.text("unknown")
  expect tables["truck"].columns["tons"].default == Value.float(3.5)
  expect tables["vehicle"].columns["doors"].default is none
}

test "a description in JSON can give defaults" {
  text = "["
    + `{"name": "vehicle", "is_abstract": true, "fields": [`
    + `  {"name": "make", "holds": "text", "default": {"text": "unknown"}}]},`
    + `{"name": "car", "parent": {"shared": "vehicle"}, "fields": [`
    + `  {"name": "doors", "holds": "int", "is_optional": true}]},`
    + `{"name": "truck", "parent": {"joined": "vehicle"}, "fields": [`
    + `  {"name": "tons", "holds": "float", "default": {"float": 3.5}}]},`
    + `{"name": "boat", "parent": {"separate": "vehicle"}}]`

  kinds = json.decode_strict<List<Kind>>(text)
  expect kinds == small_fleet_with_defaults()
  expect Schema.new(kinds).tables == Schema.new(small_fleet_with_defaults()).tables
}

test "any default returns from JSON" (default: Value) {
  kind = Kind { name: "a", fields: [Field { name: "f", holds: default.value_type(), default }] }
  returned = json.decode_strict<Kind>(json.encode(kind))
  if default is :float(number) and number.is_nan() {
    expect Schema.new([returned]) fails :nan_default("a", "f")
  } else {
    expect returned == kind
  }
}

test "a default has exactly its field's type" {
  kinds = small_fleet_kinds(tons: each(Value.int(3), Value.text("3.5")))
  expect Schema.new(kinds) fails :wrong_default_type("truck", "tons", :float)
  expect reason_to_refuse(kinds) == "the default of tons in truck must be of type float"
}

test "a default can't be NaN" {
  kinds = small_fleet_kinds(tons: :float(F64.nan()))
  expect Schema.new(kinds) fails :nan_default("truck", "tons")
  expect reason_to_refuse(kinds) == "the default of tons in truck can't be NaN"
}

test "a default can't be text with a NUL" {
  kinds = small_fleet_kinds(make: :text(each("\0", "un\0known")))
  expect Schema.new(kinds) fails :nul_in_default("vehicle", "make")
  expect reason_to_refuse(kinds)
    == "Postgres can't store the NUL character in the default of make in vehicle"
}

test "a default is checked even if no record could use its field" {
  unused = Kind { ..with_seats("van", :bool(true)), is_abstract: true }
  kinds = small_fleet_with_defaults() + [unused]
  expect Schema.new(kinds) fails :wrong_default_type("van", "seats", :int)
}

test "fields that share a column have equal defaults, or none" {
  van = with_seats("van", :int(2))
  bus = with_seats("bus", each(some(Value.int(40)), none))
  kinds = small_fleet_with_defaults() + if each(true, false) { [van, bus] } else { [bus, van] }
  expect Schema.new(kinds) fails :default_clash("vehicle", "seats")
  expect reason_to_refuse(kinds)
    == "the fields that share vehicle.seats must have equal defaults, or all have none"

  schema = Schema.new(small_fleet_with_defaults() + [van, with_seats("bus", :int(2))])
  expect schema.tables["vehicle"].columns["seats"].default == Value.int(2)
}

test "fields in different tables may have different defaults" {
  bus = Kind {
    ..with_seats("bus", :int(40)),
    parent: each(:joined("vehicle"), :separate("vehicle")),
  }

  tables = Schema.new(small_fleet_with_defaults() + [with_seats("van", :int(2)), bus]).tables
  expect tables["vehicle"].columns["seats"].default == Value.int(2)
  expect tables["bus"].columns["seats"].default == Value.int(40)
}

test "0.0 and -0.0 are equal defaults" {
  kinds = [("van", 0.0), ("bus", -0.0)].map(((name, zero)) => Kind {
    name,
    parent: :shared("vehicle"),
    fields: [Field { name: "load", holds: :float, default: :float(zero) }],
  })

  expect Schema.new(small_fleet_with_defaults() + kinds) succeeds
}

test "the package fills in no default" {
  schema = Schema.new(small_fleet_with_defaults())
  var rows = schema.to_rows(Record(4, "truck", [("make", :text("MAN")), ("tons", :float(12.0))]))
  rows[1].values.clear()
  expect schema.to_record(rows) fails :missing_value("tons")
  expect schema.to_rows(Record(4, "truck", [("make", :text("MAN"))])) fails :missing_value("tons")
}

test "an insert writes a null for each column that the row has no value for" {
  schema = Schema.new(small_fleet_with_defaults() + [with_seats("van", :int(2))])
  car = Record(1, "car", [("make", :text("Fiat"))])
  insert = Insert {
    text: `insert into "vehicle" ("id", "kind", "make", "doors", "seats")`
      + " values (?, ?, ?, null, null)",
    values: [:int(1), :text("car"), :text("Fiat")],
  }

  expect schema.insert_sql(car, :sqlite) == [insert]
  texts = schema.change_sql(Record { ..car, kind: "boat" }, car, :sqlite).map(step => step.text)
  expect texts.filter(text => text.starts_with("insert")) == [insert.text]
}

test "a default of each type, as SQL" {
  schema = note_schema(one_of_each_type)
  expect schema.create_sql(:postgres)[0].lines()[3..8] == [
    `  "f0" boolean default false,`,
    `  "f1" bigint default -1,`,
    `  "f2" double precision check ("f2" <> 'NaN') default '0.1',`,
    `  "f3" text default E'O\x27Day',`,
    `  "f4" bytea default E'\\x00ff',`,
  ]

  expect schema.create_sql(:sqlite)[0].lines()[3..8] == [
    `  "f0" int check ("f0" in (0, 1)) default 0,`,
    `  "f1" int default -1,`,
    `  "f2" real default (cast(3602879701896397 as real) / 36028797018963968),`,
    `  "f3" text default 'O''Day',`,
    `  "f4" blob default x'00ff',`,
  ]
}

test "no driver finds a placeholder in a default for Postgres" {
  schema = note_schema([:text("? %s $1")])
  expect schema.create_sql(:postgres)[0].lines()[3] == `  "f0" text default E'\x3f \x25s \x241',`
  expect schema.create_sql(:sqlite)[0].lines()[3] == `  "f0" text default '? %s $1',`
}
