// What any database has to do when a fleet is searched.
import subtypes { BadRecord, Record, Schema, Value }
import /tests/awkward_fleet { awkward_fleet_schema, awkward_records, stored_awkward_fleet }
import /tests/database { run, search, set_up_older }
import /tests/fleet { daf, riva }

fn records_at(positions: [Int]) -> List<Record> { positions.map(at => awkward_records[at]) }

pub fn check_searches() {
  schema = stored_awkward_fleet()
  expect search(schema, "vehicle") == awkward_records
  expect search(schema, "car") == records_at([2])
  expect search(schema, "bus") == records_at([3])
  expect search(schema, "truck") == records_at([4, 5, 6])
  expect search(schema, "Fire Truck") == records_at([5, 6])
  expect search(schema, "boat") == records_at([7, 8, 9])
  expect search(schema, "canoë") == records_at([8, 9])
  expect search(schema, "vehicle", having: ("order", :text("007"))) == records_at([2, 7])

  // Deleting a record's first row deletes its others.
  _ = run("delete from vehicle where id = 4")
  expect run(`select id from "Fire Truck"`) == [[some(:int(5))]]
}

pub fn check_search_by_id_and_kind(schema: Schema) {
  expect search(schema, "vehicle", having: ("id", :int(2))) == [daf]
  expect search(schema, "vehicle", having: ("kind", :text("boat"))) == [riva]
  expect schema.select_sql("vehicle").all(select => select.column("tons") is none)
}

// No constraint can stop this, so the search has to.
pub fn check_damage() {
  schema = stored_awkward_fleet()
  _ = run("delete from truck where id = 3")
  expect search(schema, "vehicle") fails BadRecord { id: 3, problem: :missing_row("truck") }
  for having in [("id", Value.int(3)), ("kind", Value.text("truck"))] {
    expect search(schema, "truck", having) fails BadRecord { id: 3, problem: :missing_row("truck") }
  }
}

// A database that has no id table can hold one id twice, and then the search has to reject it.
pub fn check_repeated_id() {
  schema = awkward_fleet_schema()
  set_up_older(schema, awkward_records)
  _ = run("insert into boat values (1, 'boat', null, false)")
  expect search(schema, "vehicle") fails BadRecord { id: 1, problem: :two_kinds("car", "boat") }
}
