import subtypes { Dialect, Edit, Kind, Problem, Record, Schema, Statement }
import ./fleet { daf, fleet_schema, vehicle }

test "a delete expects the copy's rows, and deletes them last first" {
  schema = fleet_schema()
  expect schema.plan_delete(daf)
    == Edit { id: 2, expected: schema.to_rows(daf), deleted: ["truck", "vehicle"] }
}

test "a delete sends its values as parameters" {
  expect fleet_schema().delete_sql(vehicle("car", 1, "Fiat"), :sqlite) == [
    Statement { text: `update "vehicle" set "kind" = "kind" where 0` },
    Statement {
      text: `select 1 from "vehicle" where "id" = ?`
        + ` and ("kind", "make", "photo", "doors") is (?, ?, null, null)`,
      values: [:int(1), :text("car"), :text("Fiat")],
      if_empty: :stale,
    },
    Statement { text: `delete from "vehicle" where "id" = ?`, values: [:int(1)] },
    Statement {
      text: `select 1 where true not in (exists (select 1 from "vehicle" where "id" = 1))`,
      if_empty: :run(`select "a policy or a trigger kept a row of record 1"()`),
    },
  ]
}

test "a delete is refused if its copy couldn't be stored" {
  schema = fleet_schema()
  no_tons = vehicle("truck", 2, "DAF")
  expect schema.plan_delete(no_tons) fails :missing_value("tons")
  expect schema.delete_sql(no_tons, each(Dialect.all)) fails :missing_value("tons")
  expect schema.delete_sql(vehicle("boat", 3, "a\0b"), :postgres) fails :nul_in_text("make")
  expect schema.delete_sql(vehicle("boat", 3, "a\0b"), :sqlite) succeeds
}

test "a change that keeps the kind updates every row" {
  schema = fleet_schema()
  man = vehicle("truck", 2, "MAN", tons: 12.0)
  expect schema.plan_change(daf, man)
    == Edit { id: 2, expected: schema.to_rows(daf), updated: schema.to_rows(man) }
}

test "a change of kind updates a first row that both kinds have, and replaces the others" {
  schema = fleet_schema()
  expected = schema.to_rows(daf)
  tanker = vehicle("tanker", 2, "DAF", tons: 7.5, liters: 900)
  rows = schema.to_rows(tanker)
  expect schema.plan_change(daf, tanker)
    == Edit { id: 2, expected, deleted: ["truck"], updated: [rows[0]], inserted: [rows[1]] }

  yacht = vehicle("yacht", 2, "DAF")
  expect schema.plan_change(daf, yacht)
    == Edit { id: 2, expected, deleted: ["truck", "vehicle"], inserted: schema.to_rows(yacht) }
}

test "a change is refused if the ids differ, or if either record couldn't be stored" {
  schema = fleet_schema()
  dialect = each(Dialect.all)
  expect schema.change_sql(daf, vehicle("truck", 5, "DAF", tons: 7.5), dialect) fails :changed_id(
    2,
    5,
  )
  expect "{Problem.changed_id(2, 5)}" == "a change keeps its record's id, so 2 can't become 5"

  for (bad, problem) in [
    (vehicle("tanker", 2, "DAF", tons: 7.5), Problem.missing_value("liters")),
    (vehicle("vehicle", 2, "DAF"), Problem.abstract_kind("vehicle")),
    (vehicle("car", 2, "DAF", tons: 7.5), Problem.unknown_field("tons")),
  ] {
    expect refusal_to_change(daf, bad, dialect) == problem
    expect refusal_to_change(bad, daf, dialect) == problem
  }
}

test "a change with a NUL in either record is refused just for Postgres" {
  with_nul = vehicle("truck", 2, "a\0b", tons: 7.5)
  (original, changed) = each((daf, with_nul), (with_nul, daf))
  expect refusal_to_change(original, changed, :postgres) == :nul_in_text("make")
  expect refusal_to_change(original, changed, :sqlite) is none
}

test "a change is refused for its ids, then its copy, then the new record, and last for a NUL" {
  no_tons = vehicle("truck", 2, "D\0AF")
  with_tons = vehicle("truck", 2, "D\0AF", tons: 7.5)
  abstract = vehicle("vehicle", 2, "DAF")
  expect refusal_to_change(no_tons, Record { ..abstract, id: 5 }, :postgres) == :changed_id(2, 5)
  expect refusal_to_change(no_tons, abstract, :postgres) == :missing_value("tons")
  expect refusal_to_change(with_tons, abstract, :postgres) == :abstract_kind("vehicle")
}

fn refusal_to_change(original: Record, changed: Record, dialect: Dialect) -> Problem? {
  _ = fleet_schema().change_sql(original, changed, dialect) catch Problem(problem) {
    return problem
  }

  none
}

test "a removal deletes from every table, parents last" {
  expect fleet_schema().plan_remove(7)
    == Edit { id: 7, deleted: ["yacht", "plane", "boat", "bus", "truck", "vehicle"] }
}

test "a removal has nothing to do in a hierarchy that has no tables" {
  schema = Schema.new([Kind { name: "vehicle", is_abstract: true }])
  expect schema.remove_sql(7, each(Dialect.all)).is_empty()
}
