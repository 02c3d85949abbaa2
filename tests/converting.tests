import subtypes { BadRecord, Record, Row, Value }
import ./fleet { bus, daf, fiat, fleet_schema, sailboat, tanker }

fn rows_of(record: Record) -> List<Row> { fleet_schema().to_rows(record) }

fn with_value(take record: Record, field: Str, value: Value) -> Record {
  record.values[field] = value
  record
}

test "a record is split over its tables, parents first" {
  [base, extension] = rows_of(tanker) else panic("expected two rows")
  expect base == Row {
    table: "vehicle",
    id: 6,
    kind: "tanker",
    values: Map.of_pairs([("make", :text("MAN"))]),
  }

  expect extension == Row {
    ..base,
    table: "truck",
    values: Map.of_pairs([("tons", :float(18.0)), ("liters", :int(9000))]),
  }
}

test "a record returns from its rows in either order" {
  record = each(fiat, daf, tanker, bus, sailboat)
  rows = rows_of(record)
  expect fleet_schema().to_record(each(rows, rows.reversed())) == record
}

test "a record has to fit its kind" {
  expect rows_of(Record { ..fiat, kind: "train" }) fails :unknown_kind("train")
  expect rows_of(Record { ..fiat, kind: "vehicle" }) fails :abstract_kind("vehicle")
  expect rows_of(Record { ..tanker, kind: "truck" }) fails :unknown_field("liters")
  expect rows_of(Record { ..daf, kind: "tanker" }) fails :missing_value("liters")
  expect rows_of(with_value(daf, "tons", :int(7))) fails :wrong_type("tons", :float)
  expect rows_of(with_value(daf, "tons", :float(0.0 / 0.0))) fails :not_a_number("tons")
}

test "a field can't be given twice, since one value would be lost" {
  expect Record(1, "car", [("doors", :int(2)), ("doors", :int(4))]) fails :repeated_value("doors")
}

test "rows that claim two sibling kinds are rejected, however those are stored" {
  sibling = Record { ..each(fiat, bus, sailboat), id: daf.id }
  expect fleet_schema().to_record(rows_of(daf) + rows_of(sibling)) fails :two_kinds("truck", _)
}

test "a row in a sibling's table is rejected, whatever kind it names" {
  rows = rows_of(daf) + [Row { table: "bus", id: daf.id, kind: "truck" }]
  expect fleet_schema().to_record(rows) fails :wrong_table("truck", "bus")
}

test "a value in a sibling's column is rejected, even if this kind has a field of that name" {
  var rows = rows_of(each(daf, bus))
  rows[0].values["doors"] = :int(2)
  expect fleet_schema().to_record(rows) fails :stray_value("vehicle", "doors")
}

test "a record needs each of its rows, once" {
  schema = fleet_schema()
  rows = rows_of(tanker)
  expect schema.to_record(rows[1..]) fails :missing_row("vehicle")
  expect schema.to_record(rows[..1]) fails :missing_row("truck")
  expect schema.to_record(rows + rows[1..]) fails :repeated_row("truck")
  expect schema.to_record([]) fails :no_rows
  expect schema.to_record([Row { ..rows[0], id: 9 }, rows[1]]) fails :two_ids(9, 6)
}

test "values are checked on the way back too" {
  var rows = rows_of(fiat)
  rows[0].values["doors"] = :text("3")
  expect fleet_schema().to_record(rows) fails :wrong_type("doors", :int)

  rows = rows_of(fiat)
  rows[0].values.swap_remove("make")
  expect fleet_schema().to_record(rows) fails :missing_value("make")
}

test "the rows of several records are told apart by id" {
  schema = fleet_schema()
  rows = [daf, bus, tanker].flat_map(record => rows_of(record)).sorted_by(row => row.table[..])
  expect schema.to_records(rows) == [bus, daf, tanker]
  expect schema.to_records(rows[1..]) fails BadRecord { id: 4, problem: :missing_row("bus") }
  expect schema.to_records([]).is_empty()
}
