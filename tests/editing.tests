import subtypes { Dialect, Edit, Statement }
import ./edit_examples { daf, fiat, fleet, vehicle }

test "a delete expects the copy's rows, and deletes them last first" {
  schema = fleet()
  expect schema.plan_delete(daf)
    == Edit { id: 2, expected: schema.to_rows(daf), deleted: ["truck", "vehicle"] }
}

test "a delete sends its values as parameters" {
  expect fleet().delete_sql(vehicle("car", 1, "Fiat"), :sqlite) == [
    Statement {
      text: `select 1 from "vehicle" where "id" = ? and ("kind", "make", "doors") is (?, ?, null)`,
      values: [:int(1), :text("car"), :text("Fiat")],
      if_empty: :stale,
    },
    Statement { text: `delete from "vehicle" where "id" = ?`, values: [:int(1)] },
  ]
}

test "a delete is refused if its copy couldn't be stored" {
  schema = fleet()
  no_tons = vehicle("truck", 2, "DAF")
  expect schema.plan_delete(no_tons) fails :missing_value("tons")
  expect schema.delete_sql(no_tons, each(Dialect.all)) fails :missing_value("tons")
  expect schema.delete_sql(vehicle("boat", 3, "a\0b"), :postgres) fails :nul_in_text("make")
  expect schema.delete_sql(vehicle("boat", 3, "a\0b"), :sqlite) succeeds
}
