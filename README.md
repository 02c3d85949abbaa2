# subtypes
This package stores related kinds of record, such as vehicles, cars and trucks, in SQLite or Postgres. You describe the kinds, and choose for each whether it shares its parent's table, extends that table or stands alone. The package writes the SQL that creates the tables, and that stores, finds, changes and deletes records. It then turns the rows that come back into records of the right kind. It never connects to a database itself, so you run the SQL with your own driver. If you'd rather write your own SQL, it gives you the same things as data.

## Storing a record and finding it again
This program describes four kinds, creates their tables on Postgres, stores a truck and finds it again. Save it as src/main.stet in a project made by `stet new NAME tool empty`.

```stet
import sql
import acme/subtypes { Field, Kind, Record, Row, Schema, Value }
import server/db

fn main() {
  // Describe the kinds.
  make = Field { name: "make", holds: :text }
  doors = Field { name: "doors", holds: :int, is_optional: true }
  tons = Field { name: "tons", holds: :float }
  schema = Schema.new([
    Kind { name: "vehicle", is_abstract: true, fields: [make] },
    Kind { name: "car", parent: :shared("vehicle"), fields: [doors] },
    Kind { name: "truck", parent: :joined("vehicle"), fields: [tons] },
    Kind { name: "boat", parent: :separate("vehicle"), table: "boats" },
  ])

  with db.Db = db.open_from_settings(db.all_serializable()) {
    // Create the tables.
    db.transaction(tx => {
      for text in schema.create_sql(:postgres) { _ = query(edit tx, text, []) }
    })

    // Store a truck, which has a row in `vehicle` and another in `truck`.
    truck = Record(1, "truck", [("make", :text("DAF")), ("tons", :float(7.5))])
    db.transaction(tx => {
      for insert in schema.insert_sql(truck, :postgres) {
        _ = query(edit tx, insert.text, insert.values)
      }
    })

    // Find every vehicle, whichever tables it's in.
    found = db.transaction(tx => {
      var rows = List<Row>()
      for select in schema.select_sql("vehicle") {
        for cells in query(edit tx, select.text, []) { rows.append(select.rows(cells)) }
      }

      schema.to_records(rows)
    })

    for record in found { Console.print("Found {record.kind} {record.id}.") }
    Console.print("It's as it was stored: {found == [truck]}")
  }
}

// Runs a statement with Stet's Postgres driver, and returns each result's cells.
fn query(edit tx: db.Tx, text: Str, values: [Value]) -> List<List<Value?>> {
  // This driver writes its own placeholders, so each value takes the place of its $1, $2 and so on.
  var statement = sql.any_sql(""), rest = text
  for at, value in values {
    (before, after) = rest.cut_text("${at + 1}")
    statement.add(sql.any_sql(before))
    statement.add(match value {
      :bool(flag) => "{flag}"
      :int(number) => "{number}"
      :float(number) => "{number}"
      :text(words) => "{words}"
      :bytes(bytes) => "{bytes}"
    })

    rest = after else panic("each value has a placeholder")
  }

  statement.add(sql.any_sql(rest))
  tx.raw_rows(db.unchecked(statement))
    .map(row => List.filled_by(row.cells.count(), at => cell(row, at)))
}

// These are Postgres's ids for boolean, bytea, bigint, integer and double precision.
fn cell(row: db.Row, at: Int) -> Value? {
  match row.kinds.oid(at) {
    16 => :bool(try row.bool(at))
    17 => :bytes(try row.bytes(at))
    20 | 23 => :int(try row.int(at))
    701 => :float(try row.float(at))
    else => :text(try row.text(at))
  }
}
```

Then run these commands there, where DIR is this package's folder. Unless you set DATABASE_URL, `stet run` starts the Postgres that's installed, with a database for the project. That has to be empty, so the program only runs once on it.

    stet add DIR acme/subtypes
    stet needs src/main.stet --fix
    stet run

The program prints:

    Found truck 1.
    It's as it was stored: true

For SQLite, pass `:sqlite` in place of `:postgres`, and use a SQLite driver for `query` and the transactions. demo/main.stet is another example, which needs no database.

Keep to these rules whichever driver you use:
- **Run a record's inserts in one transaction,** and in order.
- **Run a search's queries in one transaction,** and read all of their rows together. On Postgres it has to be at least `repeatable read`, or a record whose kind changes between two queries can be missed.
- **On SQLite, run `pragma foreign_keys = on` on every connection that writes,** since that's off by default. SQLite has to be 3.37 or later.

### Describing kinds
| A kind's `parent` | Where its records go |
|-|-|
| `:shared("vehicle")` | In the parent's table, which gets columns for its fields. |
| `:joined("vehicle")` | In the parent's tables, plus a row in a new table for its own fields. |
| `:separate("vehicle")` | Only in a new table, which has the inherited fields too. |

You can mix these at any depth. An abstract kind has no records of its own, and a table that no record could use isn't made. A field holds a `:bool`, `:int`, `:float`, `:text` or `:bytes`, and a record leaves out an optional field that has no value. Every table also has an `id` and a `kind`. You choose the ids, which are whole numbers, and the database refuses one that's already used anywhere in the hierarchy. A `Kind` can also be read from JSON.

## What's proved
The proofs are about the package's data: its tables, checks, rows, search plans and edits. **They say nothing of the SQL, or of what a database does with it, which is only tested.** They hold for every description that's accepted, and for every call that doesn't panic. They're in proved.stet, and on `Schema.new`, `to_rows`, `to_record`, `to_records`, `plan`, `checks`, `plan_change` and `plan_delete`.

A record is *valid* if its kind is concrete, which means not abstract, and it has a value for each required field. Each of its values has to be for one of the kind's fields, be of that field's type, and not be NaN.

**Tables**
- Each kind has its own fields and its ancestors', with their types, and no others. Its tables, and the one that holds each field, are as "Describing kinds" says.
- Each field of a concrete kind, even an inherited one, has a column with the same default, or with none if the field has none.
- A description is refused if fields that share a column have different defaults, or if a default is of the wrong type, is NaN or has a NUL in its text.
- A table's columns and checks accept every row of a valid record. They refuse a row whose kind doesn't use the table, that lacks a required value, or that has a value which its kind can't have there. The keys are only tested.

**Records and rows**
- A record converts to rows exactly when it's valid, and the rows come parents first.
- Valid records with different ids come back from their rows, in whatever order those arrive. Each comes back once, with the same id, kind and values, and no other record does.
- `to_record` and `to_records` reject any rows that aren't exactly those of valid records. That includes rows with one id that name two kinds, a row in a table that its kind doesn't use, and a record that lacks a row. They can only judge the rows that you pass in.
- When `to_records` fails, the id that it names is one whose rows are wrong.

**Searches**
- A plan for a kind finds each record of that kind or a descendant exactly once, and no other record.
- Each scan is for at least one kind, and names exactly the tables of each of its kinds, parents first.

**Edits**

A change or a delete starts from a *copy*, which is the record as you read it. The copy is *stale* if the database no longer holds exactly that record. A *removal* takes away whatever rows an id has.
- A change is planned exactly when both records are valid and have the same id. A delete is planned exactly when its copy is valid.
- A copy that equals the stored record isn't stale, and any other is. So is a copy whose record is gone, or has lost a row.
- If an id has just its copy's rows, a change leaves it with exactly the new record's rows, and a delete leaves it with none. A removal leaves it with none, whatever it had.
- In each of those cases, the `Edit` touches no row with another id.
- A change that keeps the kind deletes and inserts no row. A change between kinds that begin in the same table updates that first row in place.

The proofs of edits cover which rows are left at the end. That an `Edit` lists its writes in an order that the keys allow is only tested.

## What's only tested
The tests run on a real SQLite and a real Postgres. Many use generated hierarchies of up to 7 kinds, and compare the answers with a plain model.
- **The SQL for tables, inserts and searches** is tested, and so is reading its results with `Select.rows`. The tests join a chain of 64 tables on SQLite, and of 12 on Postgres.
- **The keys and SQLite's triggers** are tested to refuse a second kind or a row with no parent. That includes which table extends which, and the order in which they're created.
- **Ids** are tested with generated writes, and with two transactions that race on Postgres. No two records get one id, a free id is accepted, and a refused write changes nothing. That a Postgres writer needs no rights to the id table is only checked in the catalog, and not with a second role.
- **The SQL for changes, deletes and removals** is tested to do as an `Edit` says, and to keep or free the id. Generated edits start from current and stale copies, and run on SQLite with its keys on and off. Waiting, and the absence of deadlocks, are tested by racing transactions on Postgres.
- **An edit does all of its work or none,** with policies and triggers in its way, and a removal touches no other copy of the tables and frees no stored record's id. Both are tried in generated hierarchies. The proofs of edits take it that each delete in an `Edit` really happens, so check that if you write your own SQL from one.
- **Defaults** are tested with awkward and generated values. A database stores exactly a column's default, and gives none to a record that the package writes, even one that the description doesn't have. Reading a default from JSON is only tested too.
- **Descriptions** are tested for which are accepted, which others are refused, and which reason a failure gives. The names that Postgres keeps for itself are checked against its own catalog, and each word of the package's SQL for SQLite is tried as a table's name.
- It's only tested that no table is made which no record could use, and so is the order of the records from `to_records`.

Indexes and lookups that the compiler can't prove safe are checked at run time.

To run the tests, use `stet test --scripts`. It needs Postgres 14 or later installed, which it starts itself, and Python 3 for SQLite.

## More that you can do
### Calls on a Schema
| Call | What it gives |
|-|-|
| `tables`, and each one's `checks()` | The tables, with their columns, defaults and constraints. |
| `to_rows(record)` | The record's rows, parents first. |
| `to_record(rows)`, `to_records(rows)` | The record, or the records, that some rows hold. They fail, and say why, if the rows don't fit. One bad record fails all of `to_records`. |
| `plan(kind)` | The tables and conditions for a search of that kind and its descendants. |
| `create_sql(dialect)` | The statements that create the tables and their triggers, for `:sqlite` or `:postgres`. Run them in order. |
| `add_id_table_sql(dialect)` | The statements that give an existing database its id table. See "A database that has no id table". |
| `insert_sql(record, dialect)` | The inserts and their parameters. Run them in one transaction. For Postgres it refuses text with a NUL in it. |
| `select_sql(kind)` | The plan as queries. Each has its `text`, and `rows(cells)` to read a result. For a condition, `column(name)` gives the SQL name of `"id"`, `"kind"` or a field of that kind. |
| `change_sql(original, changed, dialect)`, `delete_sql(original, dialect)`, `remove_sql(id, dialect)` | The statements that change a record, delete it, or remove an id. See "Changing and deleting records". |
| `plan_change(original, changed)`, `plan_delete(original)`, `plan_remove(id)` | The same as data. An `Edit` has the rows to expect, the tables to delete from, and the rows to update and insert, in that order. |
| `is_a(kind, ancestor)`, `has_kind(kind)`, `is_concrete(kind)`, `tables_of(kind)` | Facts about a kind. |

### Searching with a condition
Here `query` is your driver's call, which takes SQL and parameters, and returns each result's cells in order. For Postgres, write `$1` in place of `?`.

```stet
import acme/subtypes { Record, Row, Schema, Value }

fn find_fiats(schema: Schema, query: fn(Str, [Value]) -> List<List<Value?>>) -> List<Record> {
  var rows = List<Row>()
  for select in schema.select_sql("vehicle") {
    make = select.column("make") else panic("every vehicle has a make")
    for cells in query(select.text_where("{make} = ?"), [:text("Fiat")]) {
      rows.append(select.rows(cells))
    }
  }

  schema.to_records(rows)
}
```

### Changing and deleting records
A change takes your copy of the record, and the whole record as it should be, which may be of any concrete kind. A delete takes just the copy. The package refuses, and says why, if the ids differ or if either record couldn't be stored.

The copy is *stale* unless the database holds exactly that record, with the same kind and equal values in every field. Run the statements in order, in one transaction, and **do as each one's `if_empty` says if it returns no row,** as `apply` does here. A statement may return rows unless that's `:go_on`, even if it's a write. A stale copy is found before any row is written, and is never a database error. **If a statement fails, roll back,** since SQLite doesn't do that for you.

This edit reads a vehicle, changes its make, and starts again if someone else saved first. An app with a form would show the newer record instead.

```stet
import acme/subtypes { Record, Row, Schema, Statement, Value }

// Returns false if the copy is stale, which means that you should roll back.
fn apply(statements: [Statement], query: fn(Str, [Value]) -> List<List<Value?>>) -> Bool {
  for statement in statements {
    if not query(statement.text, statement.values).is_empty() { continue }
    match statement.if_empty {
      :go_on => {}
      :stale => return false
      :run(text) => _ = query(text, [])
    }
  }

  true
}

// Returns false if there's no such vehicle.
fn set_make(
  schema: Schema,
  id: Int,
  make: Str,
  query: fn(Str, [Value]) -> List<List<Value?>>,
) -> Bool {
  loop {
    original = find_vehicle(schema, id, query) else return false
    var changed = copy original
    changed.values["make"] = :text(make)
    statements = schema.change_sql(original, changed, :sqlite)

    _ = query("begin", [])
    is_saved = apply(statements, query)
    _ = query(if is_saved { "commit" } else { "rollback" }, [])
    if is_saved { return true }
  }
}

fn find_vehicle(schema: Schema, id: Int, query: fn(Str, [Value]) -> List<List<Value?>>) -> Record? {
  var rows = List<Row>()
  _ = query("begin", [])  // On Postgres, add `isolation level repeatable read`.
  for select in schema.select_sql("vehicle") {
    column = select.column("id") else panic("every record has an id")
    for cells in query(select.text_where("{column} = ?"), [:int(id)]) {
      rows.append(select.rows(cells))
    }
  }

  _ = query("commit", [])
  schema.to_records(rows).first()
}
```

| If a change | Changed in place | Deleted and stored again |
|-|-|-|
| keeps the kind | Every row | None |
| is to a kind that begins in the same table | The first row | Every joined row, even in a table that both kinds use, as from a truck to a tanker |
| is to a kind that begins in another table | None | Every row |

Your own rows that refer to the `id` of a row that's changed in place survive, and don't block the change. For a row that's deleted, your key's `on delete` applies, so it may delete your rows or refuse the change. A changed record's id stays taken throughout.

**Removing an id** needs no copy, so it works on a record that can't be read. It deletes the id's row from every table, and an id that nothing has is no error.

### Defaults
A field may have a `default`, which the database stores when an insert of yours leaves its column out. Each table that holds the field has it.

```stet
import acme/subtypes { Field }

const make = Field { name: "make", holds: :text, default: :text("unknown") }
```

In JSON that's `{"name": "make", "holds": "text", "default": {"text": "unknown"}}`. The other types look like `{"bool": false}`, `{"int": -1}`, `{"float": 3.5}` and, in base64, `{"bytes": "AP8="}`.

A description is refused if a default isn't of exactly its field's type, is NaN, or is text with a NUL in it. Fields that share a column must have equal defaults, or all have none.

- **Tables that already exist don't gain or lose a default.** They keep those that they were created with, for your own inserts. The package's writes name every column, so they store exactly the record either way.
- **The package never fills one in.** A required field is still required, and a record that lacks an optional one comes back without it. If you write your own inserts from `to_rows` or an `Edit`, give a null for each column that the row leaves out.
- **A default belongs to the whole column, whatever a row's kind.** If vans and cars share a table, and only vans have `seats`, with a default, a plain insert of a car has to set `seats` to null, or it's refused. To avoid that, make `van` joined or separate.

SQLite misreads some decimals, so a float's default is written there as exact arithmetic, such as `(cast(7 as real) / 2)` for 3.5. Like any -0.0, a default of -0.0 comes back from SQLite as 0.0.

### One id, one record
The database refuses any insert or change of id that would give one id to two records, as it refuses any repeated key. On Postgres, the second of two transactions that store one id waits for the first, and fails if that commits. Deleting a record, emptying its table or changing its id frees the id at once.

If records can begin in more than one table, `create_sql` adds an *id table* for this, with a row for each record, and three triggers on each of those tables. The id table is named after the first of them in byte order, as in `"boats.ids"`, with a hash if that would be over 63 bytes. On Postgres the triggers call a function of the same name. None of these is in `tables`, so drop them too when you drop a hierarchy.

**It costs** one more row for each record, and one more write for each insert, delete or change of id, however many tables there are. In bulk, with small rows, an insert took about 2.5 times as long on SQLite and 4 times on Postgres, and a delete about 1.7 and 3 times. Searches don't read the id table. On Postgres a writer needs no rights to it, since the function runs with its owner's.

## Rare cases and repairs
### Names that are refused
A name that either database keeps for itself is refused, such as a field `xmin`, or a table `sqlite_job`, `pg_job` or `job_pkey`. Such a kind can keep its name if you give it another `table`.

So is a joined table named `old`, in capitals or not, since SQLite would empty it whenever a row of its parent table is deleted. **If a database already has one,** on SQLite or Postgres, run `alter table "old" rename to "used"` before you delete anything more, and give the kind `table: "used"`. Its rows, keys and triggers go on working. A record that has already lost its row fails a search, which names its id. Insert that row again from a backup, or clear the record away with `remove_sql`.

### Damaged records
No constraint stops a joined row from being deleted alone. The record is then rejected when it's read, and `remove_sql` clears it away.

For a SQLite connection whose keys are off, `create_sql` adds triggers, which refuse a write that would leave a joined row without its parent row or under one of another kind. There a record's rows have to be deleted last first. The triggers make an insert take two or three times as long if up to 20 tables extend its own, and about 11 times if 200 do.

Those triggers miss a row that's removed by a `replace` on a unique index of your own, or that was damaged before they were created. A search misses it too, since it starts from a record's first row and only reads the tables of that row's kind. So it says nothing of a truck row whose vehicle row is gone, and returns a truck that also has a row in `bus`. `pragma foreign_key_check` lists both. The triggers refuse to change or delete a record that has such a stray row, so clear it away with `remove_sql`.

### Policies and triggers of your own
**A delete or a removal takes all of a record's rows, or fails.** A database skips a row, with no error, if a security policy or a trigger of yours keeps it from being deleted. One of the later statements then fails with "a policy or a trigger kept a row of record 2", which has SQLSTATE P0001 on Postgres, and follows "no such function" on SQLite. A change of kind fails too if it can't delete an old row, though perhaps with a key's error. A policy on a joined table alone doesn't keep its row if the first row goes, since Postgres cascades regardless.

**On Postgres, a removal always fails if row level security binds the writer on any of the hierarchy's tables,** whatever the policies say and whether or not the id is stored, since it can't tell a hidden row from none. Delete the record from a copy instead, or remove its id as a role that the policies don't bind.

A row that a security policy keeps you from updating counts as stale.

### Transactions that overlap
When two transactions edit one record on Postgres at `read committed`, the second waits for the first, and is judged by what that left. At a stricter level it may get a serialization failure instead. The locks need `select` and `update` rights to the record's tables, and to every table that a record can begin in for a removal or if the first row has gone.

Transactions can still deadlock over several edits, so edit several records in order of id, and move a record to another table only once in a transaction. They can also deadlock over locks that your own statements took earlier, as when each inserts a row that refers to a record, and then deletes that record, changes its kind, or changes a value that has a unique index. Postgres then fails one of them, which you can retry. To avoid it, make the edit first.

On SQLite, an edit's first statement takes the write lock. If the transaction hasn't read anything yet, it waits for that as long as your `busy_timeout` says.

### Several copies of the tables
A removal keeps to one copy of the tables, if a connection reaches several, in attached SQLite databases or along a Postgres search path. That's the copy that the tables' names mean, and only an id table that's beside it is used. If that copy lacks a table, so that the name would mean another copy's, the removal fails. Searches, inserts and the other edits don't check for that.

### An id that's wrongly taken or accepted
**A taken id still gets through** if the triggers are dropped or disabled, as by Postgres's `session_replication_role = replica`, or if you change the id table yourself. A clash with another table is always an error, even for an `or ignore`, an `or replace` or an `on conflict`.

**An id is left taken** if its record goes without a trigger seeing it:
- On SQLite, a `replace` removes the record by its rowid or by a unique index of your own. `pragma recursive_triggers = on` prevents that.
- On Postgres, a `truncate` at `repeatable read` or `serializable` removes a record that was stored after its transaction's snapshot.
- Its table is dropped, or it's deleted while the triggers are off.

`remove_sql` frees one such id. On Postgres that needs `select` and `delete` rights to the id table, and is skipped without them. To free all that a table `boats` has left, run `delete from "boats.ids" where first_table = 'boats' and id not in (select id from boats)`. If you dropped the table, leave out the second condition.

### A database that has no id table
A database that was created without its id table works as before, and can still take one id twice, even while a change keeps that id for its record. A search that finds both records then fails, and one that finds just one returns it. An edit from a copy leaves the other record alone. On Postgres, removing such an id can deadlock with a change that moves one of the two to the other's table.

To add the id table, run the statements from `add_id_table_sql` once, in one transaction, which on Postgres has to be `read committed`. One of them fails if an id is already used twice. Then roll back, change or delete one of the two, and try again. A search for the root kind names such an id.

## Limits
The package accepts a description that's over these limits, and leaves them for the database to report:
- A Postgres query has at most 1,664 columns. A search reads all of its tables' columns, so joined tables that have more between them can be created but not searched.
- SQLite can't search joined tables that have over 2,000 columns between them.
- A SQLite join has at most 64 tables, so a kind that has more can't be searched.
- At its default settings, Postgres can't search 5,000 tables in one transaction.
- Postgres can't create a table whose name is 63 underscores.
- Postgres can fail to create dozens of tables whose long names begin alike. Version 15 refused 90 that shared their first 61 bytes.
- Each database also limits a table's columns, to 1,600 on Postgres and usually 2,000 on SQLite, and the size of a row or a value.

There are also limits on writing records:
- Text with a NUL in it is valid, and SQLite stores it. Postgres can't, so `insert_sql`, `change_sql` and `delete_sql` refuse it there.
- Many kinds in one table slow an insert. With 200 columns, 1,000 records took SQLite under 0.1 s among 20 kinds and about 10 s among 5,000, or 1.5 s with the branches joined. Postgres slows too.
- A float that's read from Postgres as text, with `extra_float_digits = 0`, can make a fresh copy stale. The example `set_make` would then retry forever, as it would for a row that a policy keeps it from updating.
- Adding the id table can leave an id taken, if a Postgres transaction at `repeatable read` began before that and then deletes the record.
