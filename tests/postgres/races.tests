// Tests Postgres transactions that overlap.
import fake_net
import random
import subtypes { Kind, Record, Schema, Statement, Value }
import tasks
import server/test_db
import /tests/any_database/edit_examples
import /tests/database {
  Database, Edits, Ending, apply, by_hand, ids_in, refusal_to_store, run, search, set_up, store_sql,
}
import /tests/fleet { daf, fiat, riva, small_fleet_schema, stored_fleet, vehicle }
import ./driver { Level, Pause, Postgres, error_code, pause_after, step_count, transaction }
import ./truck_edits { daf_tanker, daf_yacht, edit_sql, man, records_with, rewrites }

with fake_net.Network = test_db.network(),
  Net = fake_net.FakeNet {},
  test_db.TestDb = test_db.new([]),
  Database = Postgres {},
  Edits = Postgres {}

test "of two open transactions that store one id, only the first commits" {
  schema = stored_fleet()
  level = each(Level.all)
  car = store_sql(schema, vehicle("car", 7))
  start = Clock.monotonic()
  (first, second) = tasks.all(
    () => transaction(car, [pause_after(car, 2s)], level),
    () => {
      _ = tasks.sleep(1s)
      outcome = transaction(store_sql(schema, vehicle("boat", 7)), level: level)
      expect Clock.monotonic() - start >= 2s  // It waited for the first.
      outcome
    },
  )

  expect first == :ended(:saved) and error_code(second) == "23505"
  expect search(schema, "vehicle") == [fiat, daf, riva, vehicle("car", 7)]
}

test "a truncate leaves taken the ids that were stored after its transaction's snapshot" {
  schema = stored_fleet()
  level = each(Level.all)
  _ = tasks.all(
    () => {
      statements = by_hand(["select 1", "truncate plane"])
      pause = pause_after(statements[..1], 2s)
      expect transaction(statements, [pause], :serializable) == :ended(:saved)
    },
    () => {
      _ = tasks.sleep(1s)
      expect transaction(store_sql(schema, vehicle("plane", 7)), level: level) == :ended(:saved)
    },
  )

  expect refusal_to_store(schema, vehicle("car", 7)) == :unique
  _ = run(`delete from "boat.ids" where first_table = 'plane' and id not in (select id from plane)`)
  expect refusal_to_store(schema, vehicle("car", 7)) is none
}

// Runs `second` while the transaction of `first` is open, and returns how it ended once it had
// waited. That transaction goes on to run `last`.
fn race(
  first: [Statement],
  second: [Statement],
  last: [Statement] = [],
  commits: Bool = true,
) -> Ending {
  start = Clock.monotonic()
  endings = tasks.all(
    () => transaction(first + last, [pause_after(first, 2s)], commits: commits).ending(),
    () => {
      _ = tasks.sleep(1s)
      ending = apply(second)
      expect Clock.monotonic() - start >= 2s
      ending
    },
  )

  expect endings.0 == :saved
  endings.1
}

test "of two edits from one copy, the second waits, and is stale if the first commits" {
  set_time_limit(120s)
  schema = stored_fleet()
  first = each(rewrites)
  second = each(rewrites)
  commits = each(true, false)
  expect race(edit_sql(daf, first), edit_sql(daf, second), commits: commits)
    == if commits { :stale } else { :saved }
  expect search(schema, "vehicle") == records_with(if commits { first } else { second })
}

test "an edit waits for a record to become its copy, even in another table" {
  schema = stored_fleet()
  between = each(man, daf_tanker, daf_yacht)
  changed = each(rewrites)
  expect race(edit_sql(daf, between), edit_sql(between, changed)) == :saved
  expect search(schema, "vehicle") == records_with(changed)
}

test "a copy isn't stale if the transaction that it waited for put the record back" {
  schema = stored_fleet()
  between = each(rewrites)
  back = if between is some(record) { edit_sql(record, daf) } else { store_sql(schema, daf) }
  expect race(edit_sql(daf, between), edit_sql(daf, man), last: back) == :saved
  expect search(schema, "vehicle") == records_with(man)
}

test "an edit that waits behind several that replace the record's rows isn't stale" {
  schema = stored_fleet()
  there_and_back = edit_sql(daf, daf_yacht) + edit_sql(daf_yacht, daf)
  endings = tasks.map([0ms, 100ms, 200ms, 300ms], delay => {
    _ = tasks.sleep(delay)
    transaction(there_and_back, [pause_after(there_and_back, 500ms)]).ending()
  })

  expect endings == [:saved, :saved, :saved, :saved]
  expect search(schema, "vehicle") == records_with(daf)
}

test "an edit waits for a write by hand to a joined row" {
  schema = stored_fleet()
  expect race([Statement { text: "update truck set tons = 9" }], edit_sql(daf, man)) == :stale
  expect search(schema, "truck") == [vehicle("truck", 2, "DAF", tons: 9.0)]
}

test "two edits don't deadlock over rows of the user's that they've added" {
  schema = stored_fleet()
  edit_examples.refer_to("vehicle", "service", "cascade")
  service: List<Statement> = [Statement { text: "insert into service values (2)" }]
  if each(true, false) {
    // The second waits for the new row's lock, and holds nothing that the first then needs.
    second = edit_sql(daf, each(some(daf_tanker), none))
    expect race(service, second, last: edit_sql(daf, man)) == :stale
  } else {
    expect race(service + edit_sql(daf, daf), service + edit_sql(daf, man), edit_sql(daf, daf))
      == :saved
  }

  expect search(schema, "vehicle") == records_with(man)
}

test "a change that keeps the kind doesn't wait for another record, or for a row of the user's" {
  _ = stored_fleet()
  edit_examples.refer_to("vehicle", "service", "cascade")
  others = edit_sql(fiat, none) + [Statement { text: "insert into service values (2)" }]
  start = Clock.monotonic()
  _ = tasks.all(
    () => {
      expect transaction(others, [pause_after(others, 2s)]) == :ended(:saved)
    },
    () => {
      _ = tasks.sleep(1s)
      expect apply(edit_sql(daf, man)) == :saved
      expect Clock.monotonic() - start < 2s
    },
  )
}

test "no other transaction can take a record's id, at any point in a change of its kind" {
  set_time_limit(120s)
  schema = stored_fleet()
  changed = each(daf_tanker, daf_yacht)
  statements = edit_sql(daf, changed)
  pause = pause_after(statements[..each(1..statements.size + 1)], 2s)
  rival = store_sql(schema, vehicle(each("car", "boat", "plane"), 2))
  (own, other) = tasks.all(
    () => transaction(statements, [pause]),
    () => {
      _ = tasks.sleep(1s)
      transaction(rival)
    },
  )

  expect own == :ended(:saved) and error_code(other) == "23505"
  expect search(schema, "vehicle") == records_with(changed)
}

test "of several writers that all try each of a series of changes, just one saves each" {
  set_time_limit(120s)
  schema = stored_fleet()
  versions = [daf] + List.filled_by(30, n => {
    var next =
      [man, daf_tanker, daf_yacht, Record { ..riva, id: 2 }, Record { ..fiat, id: 2 }][n % 5]
    next.values["make"] = :text("make {n}")
    next
  })

  changes = List.filled_by(30, n => edit_sql(versions[n], versions[n + 1]))
  endings = tasks.map([1, 2, 3, 4], _ => changes.map(change => apply(change)))
  for n in 0..changes.size { expect endings.count(own => own[n] is :saved) == 1 }
  expect search(schema, "vehicle") == records_with(versions.last())
}

test "a removal and an edit take turns" {
  schema = stored_fleet()
  edit_of_truck = edit_sql(daf, each(rewrites))
  removal = schema.remove_sql(2, :postgres)
  if each(true, false) {
    // The edit has only taken its lock when the removal begins.
    expect race(edit_of_truck[..1], removal, last: edit_of_truck[1..]) == :saved
  } else {
    expect race(removal, edit_of_truck) == :stale
  }

  expect search(schema, "vehicle") == [fiat, riva]
  expect ids_in("boat.ids") == [1, 3]
}

test "a removal takes turns with a change of a record that's stored while it runs" {
  set_time_limit(120s)
  schema = small_fleet_schema()
  set_up(schema)
  removal = schema.remove_sql(2, :postgres)
  most = step_count(removal)
  stores_after = each(1..most + 1)
  changes_after = each(stores_after..most + 1)
  pauses = [stores_after, changes_after].map(after => Pause { after, lasts: 1s })
  (removed, changed) = tasks.all(
    () => transaction(removal, pauses),
    () => {
      _ = tasks.sleep(500ms)
      expect transaction(store_sql(schema, daf)) == :ended(:saved)
      _ = tasks.sleep(1s)
      transaction(schema.change_sql(daf, man, :postgres))
    },
  )

  expect removed == :ended(:saved) and changed is :ended(_)
  found = search(schema, "vehicle")
  if found.is_empty() {
    expect ids_in("truck").is_empty()
    expect refusal_to_store(schema, vehicle("boat", 2)) is none
  } else {
    expect found == [if changed is :ended(:saved) { man } else { daf }]
    expect refusal_to_store(schema, vehicle("boat", 2)) == :unique
  }
}

test "a removal doesn't free the id of a record that's stored while it runs" {
  schema = stored_fleet()
  removal = schema.remove_sql(7, :postgres)
  level = each(Level.all)
  _ = tasks.all(
    () => transaction(removal, [pause_after(removal[..removal.size - 1], 2s)]).ending(),
    () => {
      _ = tasks.sleep(1s)
      expect transaction(store_sql(schema, vehicle("plane", 7)), level: level) == :ended(:saved)
    },
  )

  expect refusal_to_store(schema, vehicle("car", 7)) == :unique
}

// Its records have no values, so a copy is current whenever it has the right kind.
fn chains() -> Schema {
  Schema.new([
    Kind { name: "a" },
    Kind { name: "b", parent: :joined("a") },
    Kind { name: "c", parent: :joined("b") },
    Kind { name: "d", parent: :separate("a") },
    Kind { name: "e", parent: :joined("d") },
  ])
}

// Stores, changes, deletes or removes record 1, and pauses at random between the statements.
fn write_at_random(schema: Schema, edit rng: random.Rng) {
  kinds = ["b", "c", "e"]
  record = Record(1, kinds[rng.below(3)], [])
  action = rng.below(6)
  if action < 2 {
    pause = Pause { after: 1, lasts: Duration.from_ms(rng.below(20)) }
    outcome = transaction(store_sql(schema, record), [pause])
    expect outcome == :ended(:saved) or error_code(outcome) == "23505"
    return
  }

  statements = match action {
    2 => schema.change_sql(record, Record(1, kinds[rng.below(3)], []), :postgres)
    3 => schema.delete_sql(record, :postgres)
    else => schema.remove_sql(1, :postgres)
  }

  pauses = List.filled_by(step_count(statements), after => Pause {
    after,
    lasts: Duration.from_ms(rng.below(20)),
  })

  expect transaction(statements, pauses) is :ended(_)
}

// One query sees one moment. Each table has a row just if the stored kind uses it.
fn check_whole(schema: Schema) {
  cells = schema.tables.keys().map(table => "(select kind from {table})").join(", ")
  [row] = run("select {cells}, (select first_table from \"a.ids\")") else panic("there's one row")
  kind = if (row[0] else row[3]) is some(:text(name)) { name } else { "" }
  tables = schema.tables_of(kind)
  expect row
    == schema.tables.keys()
        .map(table => if tables.has(table) { some(Value.text(kind)) } else { none })
      + [tables.first().map(table => Value.text(table))]
}

test "however writes to one id overlap, no edit fails, and the record is whole or gone" {
  set_time_limit(120s)
  schema = chains()
  set_up(schema)
  seed = each(0..4)
  _ = tasks.map([0, 1, 2, 3], writer => {
    var rng = random.new(u64(4 * seed + writer))
    for _ in 0..40 {
      write_at_random(schema, edit rng)
      check_whole(schema)
    }
  })
}
