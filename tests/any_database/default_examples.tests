// What any database has to do with defaults.
import random
import subtypes { Field, Kind, Record, Schema, Value }
import /tests/database { Database, change, refusal, run, search, set_up, store }
import /tests/fleet { daf, riva, small_fleet_kinds, vehicle }
import /tests/trees { as_default }

pub fn small_fleet_with_defaults() -> List<Kind> {
  small_fleet_kinds(make: :text("unknown"), tons: :float(3.5))
}

// A kind that shares the table `vehicle`, and has a required field `seats`.
pub fn with_seats(name: Text, default: Value?) -> Kind {
  Kind { name, parent: :shared("vehicle"), fields: [Field { name: "seats", holds: :int, default }] }
}

fn set_up_with_defaults(more: [Kind] = []) -> Schema {
  schema = Schema.new(small_fleet_with_defaults() + more)
  set_up(schema)
  schema
}

pub fn check_inherited_default() {
  schema = set_up_with_defaults()
  _ = run("insert into vehicle (id, kind) values (1, 'car')")
  _ = run("insert into boat (id, kind) values (3, 'boat')")
  expect search(schema, "vehicle") == [vehicle("car", 1, "unknown"), vehicle("boat", 3, "unknown")]
}

pub fn check_joined_default() {
  schema = set_up_with_defaults()
  _ = run("insert into vehicle (id, kind, make) values (2, 'truck', 'DAF')")
  _ = run("insert into truck (id, kind) values (2, 'truck')")
  expect search(schema, "truck") == [vehicle("truck", 2, "DAF", tons: 3.5)]
}

pub fn check_still_required() {
  schema = set_up_with_defaults()
  expect refusal("insert into boat (id, kind, make) values (3, 'boat', null)") == :check
  without_tons = vehicle("truck", 4, "MAN")
  expect schema.insert_sql(without_tons, Database.dialect()) fails :missing_value("tons")
  man = vehicle("truck", 4, "MAN", tons: 12.0)
  store(schema, man)
  expect search(schema, "truck") == [man]
}

// A record keeps its lack of a value when it's stored, and when a change inserts its rows again.
pub fn check_optional_default() {
  color = Field { name: "color", holds: :text, is_optional: true, default: :text("red") }
  schema = set_up_with_defaults([
    Kind { name: "cart", parent: :shared("vehicle"), fields: [color] },
    Kind { name: "tram", parent: :joined("vehicle"), fields: [color] },
    Kind { name: "raft", parent: :separate("vehicle"), fields: [color] },
  ])

  versions = ["cart", "tram", "raft", "tram", "car"].map(kind => vehicle(kind, 1, "Acme"))
  store(schema, versions[0])
  expect search(schema, "vehicle") == [versions[0]]
  for at in 1..versions.size {
    expect change(schema, versions[at - 1], versions[at]) == :saved
    expect search(schema, "vehicle") == [versions[at]]
  }
}

// No car has seats, so a row that would get them is refused.
pub fn check_default_of_another_kind() {
  schema = set_up_with_defaults([with_seats("van", :int(2))])
  expect refusal("insert into vehicle (id, kind) values (1, 'car')") == :check
  _ = run("insert into vehicle (id, kind, seats) values (1, 'car', null)")
  _ = run("insert into vehicle (id, kind) values (2, 'van')")
  store(schema, vehicle("car", 3, "Fiat"))
  van = Record(2, "van", [("make", :text("unknown")), ("seats", :int(2))])
  expect search(schema, "vehicle") == [vehicle("car", 1, "unknown"), van, vehicle("car", 3, "Fiat")]
}

// The tables keep the defaults that the description has since lost.
pub fn check_dropped_defaults() {
  van = with_seats("van", each(none, some(Value.int(2))))
  set_up(Schema.new(small_fleet_kinds(doors: :int(4)) + [van]))
  schema = Schema.new(small_fleet_kinds() + [with_seats("van", none)])
  records = [vehicle("car", 1, "Fiat"), daf, riva]
  for record in records { store(schema, record) }
  expect change(schema, riva, vehicle("car", 3, "Riva")) == :saved
  expect search(schema, "vehicle") == [records[0], daf, vehicle("car", 3, "Riva")]
}

// One kind, with a required field for each default.
pub fn note_schema(defaults: [Value]) -> Schema {
  fields = List.filled_by(defaults.size, at => Field {
    name: "f{at}",
    holds: defaults[at].value_type(),
    default: defaults[at],
  })

  Schema.new([Kind { name: "note", fields }])
}

// Returns the values of a note that's inserted with none.
pub fn filled_in(schema: Schema) -> List<Value> {
  _ = run("insert into note (id, kind) values (1, 'note')")
  [note] = search(schema, "note") else panic("there should be one note")
  expect note.id == 1
  note.values.values()
}

pub fn check_defaults_return(defaults: [Value]) {
  schema = note_schema(defaults)
  set_up(schema)
  expect filled_in(schema) == defaults
}

// Generated numbers tend to be round, so the floats come from a seed. Half have any bits at all,
// and half are decimals such as a person would write.
pub fn check_generated_defaults(values: [Value], seed: u64) {
  var rng = random.new(seed), defaults = copy values
  for _ in 0..50 {
    defaults.push(:float(F64.from_bits(rng.next())))
    defaults.push(:float(F64.from_decimal(rng.below(1_000_000_000), -rng.below(10))))
  }

  check_defaults_return(defaults.map(as_default))
}

pub const one_of_each_type: List<Value> = [
  :bool(false),
  :int(-1),
  :float(0.1),
  :text("O'Day"),
  :bytes([0, 255]),
]

pub fn awkward_defaults() -> List<Value> {
  // SQLite 3.40 misreads the first three as decimals.
  floats: List<F64> = [
    574.485163,
    128.338082,
    5.1637408387443e-306,
    0.0,
    3.0,
    0.1 + 0.2,
    1e23,
    9007199254740994.0,
    F64(1).ldexp(63),
    F64(1).ldexp(63).nextafter(0.0),
    F64(1).ldexp(-62),
    5e-324,
    F64.smallest_normal(),
    F64.smallest_normal().nextafter(0.0),
    F64.max_value(),
    F64.infinity(),
  ]

  texts: List<Text> = [
    "",
    " ",
    "007",
    "null",
    "current_timestamp",
    "''",
    "\\",
    "\\'); drop table note; --",
    "\\x41 \\n",
    "? %s $1 $$ :name /* \"a\" */",
    "a\r\nb\n",
    "é 🦀",
    "\u{feff}\u{a0}\u{ffff}",
    List.filled_by(127, code => "{Char(u8(code + 1))}a").join(""),
  ]

  others: List<Value> = [
    :bool(true),
    :int(0),
    :int(Int.min_value()),
    :int(Int.max_value()),
    :bytes([]),
    :bytes(List.filled_by(256, byte => u8(byte))),
  ]

  floats.flat_map(number => [Value.float(number), Value.float(-number)])
    + texts.map(text => Value.text(text))
    + others
}

// The table has as many columns as `width`, counting the id and the kind. The note that the package
// stores needs a null for each default.
pub fn check_wide_table(width: Size) {
  fields = List.filled_by(width - 2, n => Field {
    name: "f{n}",
    holds: :bool,
    is_optional: true,
    default: :bool(n % 2 == 0),
  })

  schema = Schema.new([Kind { name: "note", fields }])
  set_up(schema)
  expect filled_in(schema) == fields.filter_map(field => field.default)
  store(schema, Record(2, "note", []))
  expect search(schema, "note").last() == Record(2, "note", [])
}

pub fn check_long_defaults() {
  text = "é'\\?\n".repeat(200_000)
  check_defaults_return([:text(text), :bytes(copy text.bytes)])
}
