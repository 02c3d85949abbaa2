import subtypes { Dialect, Insert, Kind, Record, Schema, Statement, Value }
import ./fleet { bus, daf, fleet_schema, sailboat, small_fleet_schema, tanker, vehicle }

test "a joined table for Postgres" {
  expect fleet_schema().create_sql(:postgres)[1] == """
    create table "truck" (
      "id" bigint not null,
      "kind" text not null,
      "tons" double precision check ("tons" <> 'NaN'),
      "liters" bigint,
      primary key ("id"),
      unique ("kind", "id"),
      foreign key ("kind", "id") references "vehicle" ("kind", "id") on delete cascade,
      check ("kind" in ('truck', 'tanker')),
      check ("tons" is not null),
      check ("liters" is not null or not ("kind" in ('tanker'))),
      check ("liters" is null or "kind" in ('tanker'))
    )
    """
}

test "a separate table for SQLite" {
  expect fleet_schema().create_sql(:sqlite)[3] == """
    create table "boat" (
      "id" int not null,
      "kind" text not null,
      "make" text,
      "photo" blob,
      "sails" int check ("sails" in (0, 1)),
      primary key ("id"),
      unique ("kind", "id"),
      check ("kind" in ('boat', 'yacht')),
      check ("make" is not null)
    ) strict
    """
}

test "a hierarchy whose records all begin in one table has no id table, and no triggers for one" {
  // The root has no records, so the separate kind's table is the only one that any begins in.
  schema = Schema.new([
    Kind { name: "vehicle", is_abstract: true },
    Kind { name: "boat", parent: each(:shared("vehicle"), :separate("vehicle")) },
    Kind { name: "yacht", parent: :joined("boat") },
  ])

  expect schema.create_sql(:postgres).size == 2
  expect schema.create_sql(:sqlite)[2..].all(text => text.contains("FOREIGN KEY"))
  expect schema.add_id_table_sql(each(Dialect.all)).is_empty()
}

test "an insert sends its values as parameters" {
  expect fleet_schema().insert_sql(sailboat, :sqlite) == [
    Insert {
      text: `insert into "boat" ("id", "kind", "make", "sails", "photo") values (?, ?, ?, ?, null)`,
      values: [:int(5), :text("boat"), :text("O'Day"), :bool(true)],
    },
  ]

  expect fleet_schema().insert_sql(daf, :postgres).map(insert => insert.text) == [
    `insert into "vehicle" ("id", "kind", "make", "photo", "doors")`
      + " values ($1, $2, $3, null, null)",
    `insert into "truck" ("id", "kind", "tons", "liters") values ($1, $2, $3, null)`,
  ]
}

test "an insert has the values in the order that the record gives them, even in a change" {
  schema = small_fleet_schema()
  car = Record(1, "car", [("doors", :int(3)), ("make", :text("Fiat"))])
  text: Text = `insert into "vehicle" ("id", "kind", "doors", "make") values (?, ?, ?, ?)`
  values: List<Value> = [:int(1), :text("car"), :int(3), :text("Fiat")]
  expect schema.insert_sql(car, :sqlite) == [Insert { text, values }]

  change = schema.change_sql(vehicle("boat", 1, "Fiat"), car, :sqlite)
  expect change.filter(step => step.text.starts_with("insert")) == [Statement { text, values }]
}

test "a record can't put a name of its own in a statement" {
  record = Record(1, "car", [(`x"); drop table "boat`, :int(1))])
  expect fleet_schema().insert_sql(record, :sqlite) fails :unknown_field(_)
}

test "text with a NUL is refused just for Postgres, which can't store it" {
  schema = fleet_schema()
  var record = sailboat
  record.values["make"] = :text(each("\0", "a\0b"))
  expect schema.insert_sql(record, :postgres) fails :nul_in_text("make")
  expect schema.insert_sql(record, :sqlite)[0].values.has(record.values["make"])
  expect schema.insert_sql(bus, :postgres)[0].values.has(:bytes([0, 255]))
}
