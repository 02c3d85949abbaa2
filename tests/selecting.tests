import subtypes { Select, Value }
import ./fleet { daf, fleet_schema, sailboat }

fn select_for(kind: Str) -> Select { fleet_schema().select_sql(kind)[0] }

const vehicle_cells: List<Value?> = [:int(2), :text("truck"), :text("DAF"), none, none]
const truck_cells: List<Value?> = [:int(2), :text("truck"), :float(7.5), none]

test "a query joins a scan's tables, and tests the kind" {
  expect select_for("bus").text
    == [
      `select "vehicle"."id", "vehicle"."kind", "vehicle"."make", "vehicle"."photo",`,
      `"vehicle"."doors", "bus"."id", "bus"."kind", "bus"."doors"`,
      `from "vehicle" left join "bus" on "bus"."id" = "vehicle"."id"`,
      `where "vehicle"."kind" in ('bus')`,
    ].join(" ")
}

test "each query knows where the searched kind's fields are" {
  selects = fleet_schema().select_sql("vehicle")
  expect selects[1].column("make") == `"vehicle"."make"`
  expect selects[3].column("make") == `"boat"."make"`
  expect selects[1].column("tons") is none
  expect select_for("bus").column("doors") == `"bus"."doors"`
}

test "a further condition can't widen the search by its `or`" {
  expect select_for("car").text_where("a or b").ends_with(`"kind" in ('car') and (a or b)`)
}

test "a result is split into the rows that were stored" {
  expect select_for("truck").rows(vehicle_cells + truck_cells) == fleet_schema().to_rows(daf)
}

test "a record whose join found nothing is rejected" {
  rows = select_for("truck").rows(vehicle_cells + [none, none, none, none])
  expect fleet_schema().to_record(rows) fails :missing_row("truck")
}

fn boat_cells(sails: Value) -> List<Value?> {
  [:int(5), :text("boat"), :text("O'Day"), none, sails]
}

test "a Bool may come back as 0 or 1, but as no other number" {
  select = select_for("boat")
  expect fleet_schema().to_record(select.rows(boat_cells(each(:bool(true), :int(1))))) == sailboat
  expect select.rows(boat_cells(:int(0)))[0].values["sails"] == :bool(false)
  rows = select.rows(boat_cells(:int(each(2, -1, Int.min_value()))))
  expect fleet_schema().to_record(rows) fails :wrong_type("sails", :bool)
}

test "a 0 or 1 stays a number in a column that holds numbers" {
  doors = Value.int(each(0, 1))
  rows = select_for("car").rows([:int(1), :text("car"), :text("Fiat"), none, doors])
  expect rows[0].values["doors"] == doors
}

test "cells that aren't this query's are refused" {
  select = select_for("truck")
  expect select.rows(vehicle_cells) fails :wrong_width(9, 5)
  expect select.rows(truck_cells + vehicle_cells) fails :bad_id_or_kind("truck")
}

test "a result with a cell too many is refused, even if that's a null" {
  extra: List<Value?> = each([none], [:int(1)])
  expect select_for("truck").rows(vehicle_cells + truck_cells + extra) fails :wrong_width(9, 10)
}

test "a row that has any cell needs both its id and its kind" {
  cells: List<Value?> = each(
    [none, :text("truck"), :float(7.5), none],
    [:int(2), none, :float(7.5), none],
    [:int(2), none, none, none],
    [none, :text("truck"), none, none],
    [none, none, :float(7.5), none],
    [none, none, none, :int(9000)],
  )

  expect select_for("truck").rows(vehicle_cells + cells) fails :bad_id_or_kind("truck")
}

test "a joined row keeps its own id and kind, so that one which differs is rejected" {
  select = select_for("truck")
  other_id = select.rows(vehicle_cells + [:int(9), :text("truck"), :float(7.5), none])
  expect fleet_schema().to_record(other_id) fails :two_ids(2, 9)
  other_kind = select.rows(vehicle_cells + [:int(2), :text("tanker"), :float(7.5), :int(1)])
  expect fleet_schema().to_record(other_kind) fails :two_kinds("truck", "tanker")
}
