// What any database has to do with one hierarchy. sqlite.tests runs these.
import subtypes { BadRecord, Field, Kind, Record, Schema, Value }
import ./awkward_fleet { awkward_fleet_schema, awkward_records, stored_awkward_fleet }
import ./database {
  Database, change, delete, refusal, remove, run, search, set_up, set_up_older, store,
}

fn records_at(positions: [Int]) -> List<Record> { positions.map(at => awkward_records[at]) }

pub fn check_searches() {
  schema = stored_awkward_fleet()
  expect search(schema, "vehicle") == awkward_records
  expect search(schema, "car") == records_at([2])
  expect search(schema, "bus") == records_at([3])
  expect search(schema, "truck") == records_at([4, 5, 6])
  expect search(schema, "Fire Truck") == records_at([5, 6])
  expect search(schema, "boat") == records_at([7, 8, 9])
  expect search(schema, "canoë") == records_at([8, 9])
  expect search(schema, "vehicle", having: ("order", :text("007"))) == records_at([2, 7])

  // Deleting a record's first row deletes its others.
  _ = run("delete from vehicle where id = 4")
  expect run(`select id from "Fire Truck"`) == [[some(:int(5))]]
}

pub fn check_constraints() {
  _ = stored_awkward_fleet()
  expect refusal("insert into bus values (99, 'bus', 1)") == :foreign_key  // It has no parent row.
  expect refusal("insert into bus values (3, 'bus', 1)") == :foreign_key   // Its parent is a truck.
  expect refusal("insert into bus values (3, 'truck', 1)") == :check
  expect refusal("insert into vehicle (id, kind) values (3, 'bus')") == :unique
  expect refusal("update vehicle set kind = 'bus' where id = 3") == :foreign_key
  expect refusal("insert into vehicle (id, kind) values (99, 'boat')") == :check
  expect refusal("insert into vehicle (id) values (99)") == :not_null
  expect refusal("insert into boat (kind, sails) values ('boat', true)") == :not_null
  expect refusal("insert into boat values (null, 'boat', null, true)") == :not_null
  expect refusal("update vehicle set seats = null where id = 1") == :check
  expect refusal("update vehicle set seats = 4 where id = 2") == :check
  expect refusal("update truck set tons = null") == :check
  expect refusal("update bus set seats = 'many'") == :wrong_type
}

// No constraint can stop this, so the search has to.
pub fn check_damage() {
  schema = stored_awkward_fleet()
  _ = run("delete from truck where id = 3")
  expect search(schema, "vehicle") fails BadRecord { id: 3, problem: :missing_row("truck") }
  for having in [("id", Value.int(3)), ("kind", Value.text("truck"))] {
    expect search(schema, "truck", having) fails BadRecord { id: 3, problem: :missing_row("truck") }
  }
}

// Each record becomes the next, so every extreme value and id is both compared and written.
pub fn check_edited_extremes() {
  schema = stored_awkward_fleet()
  var changed = List<Record>()
  for at, record in awkward_records {
    changed.push(Record { ..awkward_records[(at + 1) % awkward_records.size], id: record.id })
    expect change(schema, record, changed[at]) == :saved
  }

  expect search(schema, "vehicle") == changed
  for record in changed {
    expect delete(schema, record) == :saved and delete(schema, record) == :stale
    remove(schema, record.id)
  }

  expect search(schema, "vehicle").is_empty()
}

// SQLite returns -0.0 as 0.0, so a copy may have either.
pub fn check_edited_zero() {
  schema = stored_awkward_fleet()
  negative = Record(8, "truck", [("tons", :float(-0.0))])
  store(schema, negative)
  expect change(schema, Record(8, "truck", [("tons", :float(0.0))]), negative) == :saved
  expect delete(schema, negative) == :saved
}

// Both tables have as many columns as `width`, counting the id and the kind.
pub fn check_edited_wide_table(width: Size) {
  fields = List.filled_by(width - 2, n => Field { name: "f{n}", holds: :bool, is_optional: true })
  schema = Schema.new([Kind { name: "a", fields }, Kind { name: "b", parent: :separate("a") }])
  full = Record(1, "a", fields.map(field => (field.name, Value.bool(true))))
  var without_last = copy full
  _ = without_last.values.swap_remove("f{width - 3}")
  moved = Record { ..without_last, kind: "b" }

  set_up(schema, [full])
  expect delete(schema, without_last) == :stale
  expect change(schema, full, without_last) == :saved
  expect change(schema, without_last, moved) == :saved
  expect search(schema, "a") == [moved]
}

// A database that has no id table can hold one id twice, and then the search has to reject it.
pub fn check_repeated_id() {
  schema = awkward_fleet_schema()
  set_up_older(schema, awkward_records)
  _ = run("insert into boat values (1, 'boat', null, false)")
  expect search(schema, "vehicle") fails BadRecord { id: 1, problem: :two_kinds("car", "boat") }
}

// These are close to the names that are refused, or mean something else to a database.
pub const awkward_names: List<Text> = [
  "xMin",
  "x_min",
  "oid",
  "rowid",
  "_rowid_",
  "sqlite",
  "sqlitejob",
  "my_sqlite_job",
  "PG_class",
  "pg",
  "pkey",
  "a_PKEY",
  "a_pkeys",
  "api_key",
  "a_kind_check",
  "a_kind_id_fkey",
  "_a",
  "text",
  "bigint",
  "select",
  "null",
  "true",
  "count",
  "main",
  "public",
  "json_each",
  "new",
  "old",
  "other",
  "gone",
  "found",
  "earlier",
  "latest",
  "1",
  " ",
  "--",
  "É",
  "a".repeat(63),
  "é".repeat(31),
]

pub const awkward_joined_names = awkward_names.filter(name => name != "old")

// Uses the name for a kind, its table and its field, between two other joined tables.
pub fn check_name(name: Text) {
  schema = Schema.new([
    Kind { name: "a" },
    Kind { name, parent: :joined("a"), fields: [Field { name, holds: :int }] },
    Kind { name: "z", parent: :joined(name) },
  ])

  stored = [Record(1, name, [(name, :int(7))]), Record(2, "z", [(name, :int(8))])]
  set_up(schema, stored)
  expect search(schema, "a") == stored
  expect search(schema, name, having: (name, :int(8))) == stored[1..]
}

// Uses the name for a kind, its field, and the table that it begins in.
pub fn check_edited_name(name: Text) {
  schema = Schema.new([
    Kind { name: "🦀" },
    Kind { name, parent: :separate("🦀"), fields: [Field { name, holds: :int }] },
  ])

  crab = Record(1, "🦀", [])
  seven = Record(1, name, [(name, :int(7))])
  eight = Record(1, name, [(name, :int(8))])
  set_up(schema, [crab])
  expect change(schema, crab, seven) == :saved and change(schema, seven, eight) == :saved
  expect delete(schema, seven) == :stale and delete(schema, crab) == :stale
  expect change(schema, eight, crab) == :saved
  remove(schema, 1)
  store(schema, seven)
}

// The kinds k0 to k599 each have a table of their own.
pub fn many_tables() -> Schema {
  Schema.new(List.filled_by(600, n => Kind {
    name: "k{n}",
    parent: if n == 0 { none } else { :separate("k0") },
  }))
}

// The stale copy and the removal each look in every table.
pub fn check_edits_among_many_tables() {
  schema = many_tables()
  first = Record(1, "k0", [])
  set_up(schema, [first])
  expect change(schema, first, Record(1, "k599", [])) == :saved
  expect delete(schema, first) == :stale
  remove(schema, 1)
  store(schema, first)
}

// Any of the words in the package's own SQL could be taken for a table of that name.
pub fn words_of_the_sql() -> List<Text> {
  schema = awkward_fleet_schema()
  dialect = Database.dialect()
  edits = schema.change_sql(awkward_records[4], Record { ..awkward_records[7], id: 3 }, dialect)
    + schema.delete_sql(awkward_records[4], dialect)
    + schema.remove_sql(3, dialect)

  texts = schema.create_sql(dialect)
    + edits.map(statement => statement.text)
    + edits.filter_map(statement => if statement.if_empty is :run(text) { text } else { none })

  var words = Set<Text>()
  for text in texts {
    for word in text.split_in(between_words) {
      if not word.is_empty() { words.add(word) }
    }
  }

  words.keys()
}

const between_words = ascii_set_where(c => not (c.is_letter() or c == '_'))

// Either the name is refused, or no edit touches another record. The named table is in the middle
// of a chain of joined tables if `is_joined`, and otherwise begins one.
pub fn check_other_records(name: Text, is_joined: Bool) {
  schema = Schema.new([
    Kind { name: "k0" },
    Kind {
      name: "k1",
      parent: if is_joined { :joined("k0") } else { :separate("k0") },
      table: name,
    },
    Kind { name: "k2", parent: :joined("k1") },
    Kind { name: "k3", parent: :separate("k0") },
  ]) catch _ {
    return
  }

  others = [Record(1, "k1", []), Record(2, "k2", [])]
  (first, last) = (Record(3, "k0", []), Record(3, "k2", []))
  set_up(schema, others + [first])
  expect change(schema, first, last) == :saved and delete(schema, last) == :saved
  store(schema, last)
  remove(schema, 3)
  store(schema, first)
  expect delete(schema, first) == :saved
  expect search(schema, "k0") == others
}
