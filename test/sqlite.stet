// Runs the package's SQL on a real SQLite.
import exec
import json { Json }
import subtypes { BadRecord, Field, Kind, Record, Row, Schema, Value }

// A float travels as its bits, so that JSON changes nothing.
type Cell = null | int(Int) | float_bits(u64) | text(Text) | bytes(List<u8>)

data Statement is Json { text: Text, values: List<Cell> = [] }
data Outcome is Json { results: List<List<Cell>> = [], refusal: Text? = none }

fn cell_of(value: Value) -> Cell {
  match value {
    :bool(flag) => :int(if flag { 1 } else { 0 })
    :int(number) => :int(number)
    :float(number) => :float_bits(number.bits())
    :text(text) => :text(text)
    :bytes(bytes) => :bytes(bytes)
  }
}

fn Cell.value(self) -> Value? {
  match self {
    :null => none
    :int(number) => :int(number)
    :float_bits(bits) => :float(F64.from_bits(bits))
    :text(text) => :text(text)
    :bytes(bytes) => :bytes(bytes)
  }
}

fn fleet() -> Schema {
  Schema.new([
    Kind { name: "vehicle", fields: [Field { name: "order", holds: :text, is_optional: true }] },
    Kind {
      name: "car",
      parent: :shared("vehicle"),
      fields: [Field { name: "seats", holds: :int }],
    },
    Kind {
      name: "bus",
      parent: :joined("vehicle"),
      fields: [Field { name: "seats", holds: :int }],
    },
    Kind {
      name: "truck",
      parent: :joined("vehicle"),
      fields: [Field { name: "tons", holds: :float }],
    },
    Kind { name: "Fire Truck", parent: :joined("truck") },
    Kind {
      name: "boat",
      parent: :separate("vehicle"),
      fields: [Field { name: "sails", holds: :bool }],
    },
    Kind {
      name: "canoë",
      parent: :joined("boat"),
      fields: [Field { name: "photo", holds: :bytes }],
    },
  ])
}

// These are in order of id.
const records: List<Record> = [
  Record(Int.min_value(), "vehicle", []),
  Record(0, "vehicle", [("order", :text(""))]),
  Record(1, "car", [("order", :text("007")), ("seats", :int(Int.max_value()))]),
  Record(2, "bus", [("order", :text("'); drop table bus; -- \"é\"")), ("seats", :int(1))]),
  Record(3, "truck", [("tons", :float(3.0))]),
  Record(4, "Fire Truck", [("tons", :float(0.1 + 0.2))]),
  Record(5, "Fire Truck", [("tons", :float(F64.infinity()))]),
  Record(6, "boat", [("order", :text("007")), ("sails", :bool(true))]),
  Record(7, "canoë", [("sails", :bool(false)), ("photo", :bytes([]))]),
  Record(Int.max_value(), "canoë", [("sails", :bool(true)), ("photo", :bytes([0, 255]))]),
]

// Runs the statements on a new database that holds the records above.
fn run(statements: [Statement]) -> List<Outcome> {
  schema = fleet()
  var setup = schema.create_sql(:sqlite).map(text => Statement { text })
  for insert in records.flat_map(record => schema.insert_sql(record, :sqlite)) {
    setup.push(Statement { text: insert.text, values: insert.values.map(cell_of) })
  }

  options = exec.Start { error: :inherit, input_permit: exec.any_input() }
  ran = exec.run(
    "python3 test/driver/run_sqlite.py",
    options,
    timeout: 60s,
    input: json.encode(setup + statements).bytes,
  )
  var outcomes = json.decode<List<Outcome>>(ran.output_if_ok() else panic("the driver failed"))
  wanted = outcomes.split_off(setup.size)
  for outcome in outcomes {
    if outcome.refusal is some(why) { panic("a valid row was refused: {why}") }
  }

  wanted
}

fn search(kind: Str, after: [Str] = [], order: Str? = none) -> List<Record> {
  selects = fleet().select_sql(kind)
  queries = selects.map(select => {
    wanted = order else return Statement { text: select.text }
    column = select.column("order") else panic("every kind has this field")
    Statement { text: select.text_where("{column} = ?"), values: [:text(wanted)] }
  })

  var rows = List<Row>()
  for at, outcome in run(after.map(text => Statement { text }) + queries)[after.size..] {
    for cells in outcome.results {
      rows.append(selects[at].rows(cells.map(cell => cell.value())))
    }
  }

  fleet().to_records(rows).sorted_by(record => record.id)
}

fn expect_found(found: [Record], positions: [Int]) {
  if found != positions.map(at => records[at]) {
    panic("expected records {positions}, but found {found}")
  }
}

fn check_searches() {
  expect_found(search("vehicle"), [0, 1, 2, 3, 4, 5, 6, 7, 8, 9])
  expect_found(search("car"), [2])
  expect_found(search("bus"), [3])
  expect_found(search("truck"), [4, 5, 6])
  expect_found(search("Fire Truck"), [5, 6])
  expect_found(search("boat"), [7, 8, 9])
  expect_found(search("canoë"), [8, 9])
  expect_found(search("vehicle", order: "007"), [2, 7])

  // Deleting a record's first row deletes its others.
  outcomes = run([
    Statement { text: "delete from vehicle where id = 4" },
    Statement { text: `select id from "Fire Truck"` },
  ])
  if outcomes[1].results != [[Cell.int(5)]] { panic("a joined row outlived its parent") }
}

fn expect_refused(text: Str, reason: Str) {
  why = run([Statement { text }])[0].refusal else panic("the database allowed: {text}")
  if not why.contains(reason) { panic("{text} was refused for another reason: {why}") }
}

fn check_constraints() {
  expect_refused("insert into bus values (99, 'bus', 1)", "FOREIGN KEY")  // It has no parent row.
  expect_refused("insert into bus values (3, 'bus', 1)", "FOREIGN KEY")   // Its parent is a truck.
  expect_refused("insert into bus values (3, 'truck', 1)", "CHECK")
  expect_refused("insert into vehicle (id, kind) values (3, 'bus')", "UNIQUE")
  expect_refused("update vehicle set kind = 'bus' where id = 3", "FOREIGN KEY")
  expect_refused("insert into vehicle (id, kind) values (99, 'boat')", "CHECK")
  expect_refused("update vehicle set seats = null where id = 1", "CHECK")
  expect_refused("update vehicle set seats = 4 where id = 2", "CHECK")
  expect_refused("update truck set tons = null", "CHECK")
  expect_refused("update boat set sails = 2", "CHECK")
  expect_refused("update bus set seats = 'many'", "cannot store TEXT")
}

fn expect_rejected(damage: Str, expected: BadRecord) {
  _ = search("vehicle", after: [damage]) catch BadRecord(found) {
    if found != expected { panic("expected {expected}, but got {found}") }
    return
  }

  panic("a search didn't notice: {damage}")
}

// No constraint can stop these, so the search has to.
fn check_damage() {
  expect_rejected("delete from truck where id = 3", BadRecord {
    id: 3,
    problem: :missing_row("truck"),
  })

  expect_rejected("insert into boat values (1, 'boat', null, 0)", BadRecord {
    id: 1,
    problem: :two_kinds("car", "boat"),
  })
}

fn main() {
  check_searches()
  check_constraints()
  check_damage()
}
