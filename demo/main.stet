// A program that uses the package. It maps a fleet onto tables, stores it in a list that stands in
// for a database, searches it, and then damages a record's rows.
import subtypes { Field, Kind, Record, Row, Schema }

const kinds: List<Kind> = [
  Kind { name: "vehicle", is_abstract: true, fields: [Field { name: "make", holds: :text }] },
  Kind { name: "car", parent: :shared("vehicle"), fields: [Field { name: "doors", holds: :int }] },
  Kind { name: "truck", parent: :joined("vehicle"), fields: [Field { name: "tons", holds: :int }] },
  Kind { name: "tanker", parent: :shared("truck"), fields: [Field { name: "load", holds: :text }] },
  Kind { name: "boat", parent: :separate("vehicle") },
]

const fleet: List<Record> = [
  Record(1, "car", [("make", :text("Fiat")), ("doors", :int(3))]),
  Record(2, "truck", [("make", :text("DAF")), ("tons", :int(7))]),
  Record(3, "tanker", [("make", :text("MAN")), ("tons", :int(18)), ("load", :text("milk"))]),
  Record(4, "boat", [("make", :text("Riva"))]),
]

// Follows a plan by hand. With a real database, run the queries from `select_sql` instead.
fn search(schema: Schema, stored: [Row], kind: Str) -> List<Record> {
  var found = List<Row>()
  for scan in schema.plan(kind) {
    ids = Set.of(stored.filter(row => scan.matches(row)).map(row => row.id))
    found.append(stored.filter(row => ids.has(row.id) and scan.tables.has(row.table)))
  }

  schema.to_records(found)
}

fn verdict(schema: Schema, rows: [Row]) -> Text {
  record = schema.to_record(rows) catch problem { return "{problem}" }
  "a {record.kind}"
}

fn main() {
  schema = Schema.new(kinds)
  for statement in schema.create_sql(:sqlite) { Console.print("{statement};") }

  stored = fleet.flat_map(record => schema.to_rows(record))
  for kind in kinds {
    found = search(schema, stored, kind.name).map(record => "{record.kind} {record.id}")
    Console.print("Every {kind.name}: {found.join(", ")}")
  }

  truck_rows = schema.to_rows(fleet[1])
  boat_rows = schema.to_rows(Record { ..fleet[3], id: fleet[1].id })
  Console.print("A truck's rows: {verdict(schema, truck_rows)}")
  Console.print("Without the first: {verdict(schema, truck_rows[1..])}")
  Console.print("With a boat's too: {verdict(schema, truck_rows + boat_rows)}")
}
