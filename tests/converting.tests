import subtypes { BadRecord, Record, Row, Value }
import ./fleet { boat, bus, car, fleet_schema, tanker, truck }

fn rows_of(record: Record) -> List<Row> { fleet_schema().to_rows(record) }

fn with_value(take record: Record, field: Str, value: Value) -> Record {
  record.values[field] = value
  record
}

test "a record is split over its tables, parents first" {
  [base, extension] = rows_of(tanker) else panic("expected two rows")
  expect base == Row {
    table: "vehicle",
    id: 3,
    kind: "tanker",
    values: Map.of_pairs([("make", :text("MAN"))]),
  }

  expect extension == Row {
    ..base,
    table: "truck",
    values: Map.of_pairs([("tons", :float(18.0)), ("liters", :int(9000))]),
  }
}

test "a record returns from its rows in either order" {
  record = each(car, truck, tanker, bus, boat)
  rows = rows_of(record)
  expect fleet_schema().to_record(each(rows, rows.reversed())) == record
}

test "a record has to fit its kind" {
  expect rows_of(Record { ..car, kind: "plane" }) fails :unknown_kind("plane")
  expect rows_of(Record { ..car, kind: "vehicle" }) fails :abstract_kind("vehicle")
  expect rows_of(Record { ..tanker, kind: "truck" }) fails :unknown_field("liters")
  expect rows_of(Record { ..truck, kind: "tanker" }) fails :missing_value("liters")
  expect rows_of(with_value(truck, "tons", :int(7))) fails :wrong_type("tons", :float)
  expect rows_of(with_value(truck, "tons", :float(0.0 / 0.0))) fails :not_a_number("tons")
}

test "a field can't be given twice, since one value would be lost" {
  expect Record(1, "car", [("doors", :int(2)), ("doors", :int(4))]) fails :repeated_value("doors")
}

test "rows that claim two sibling kinds are rejected, however those are stored" {
  sibling = Record { ..each(car, bus, boat), id: truck.id }
  expect fleet_schema().to_record(rows_of(truck) + rows_of(sibling)) fails :two_kinds("truck", _)
}

test "a row in a sibling's table is rejected, whatever kind it names" {
  rows = rows_of(truck) + [Row { table: "bus", id: truck.id, kind: "truck" }]
  expect fleet_schema().to_record(rows) fails :wrong_table("truck", "bus")
}

test "a value in a sibling's column is rejected, even if this kind has a field of that name" {
  var rows = rows_of(each(truck, bus))
  rows[0].values["doors"] = :int(2)
  expect fleet_schema().to_record(rows) fails :stray_value("vehicle", "doors")
}

test "a record needs each of its rows, once" {
  schema = fleet_schema()
  rows = rows_of(tanker)
  expect schema.to_record(rows[1..]) fails :missing_row("vehicle")
  expect schema.to_record(rows[..1]) fails :missing_row("truck")
  expect schema.to_record(rows + rows[1..]) fails :repeated_row("truck")
  expect schema.to_record([]) fails :no_rows
  expect schema.to_record([Row { ..rows[0], id: 9 }, rows[1]]) fails :two_ids(9, 3)
}

test "values are checked on the way back too" {
  var rows = rows_of(car)
  rows[0].values["doors"] = :text("3")
  expect fleet_schema().to_record(rows) fails :wrong_type("doors", :int)
  rows[0].values.swap_remove("doors")
  expect fleet_schema().to_record(rows) fails :missing_value("doors")
}

test "the rows of several records are told apart by id" {
  schema = fleet_schema()
  rows = [truck, bus, tanker].flat_map(record => rows_of(record)).sorted_by(row => row.table[..])
  expect schema.to_records(rows) == [bus, truck, tanker]
  expect schema.to_records(rows[1..]) fails BadRecord { id: 4, problem: :missing_row("bus") }
  expect schema.to_records([]).is_empty()
}
