// What any database has to do when one connection reaches two copies of a hierarchy. The later copy
// is in an attached SQLite database, or in a Postgres schema that's later in the search path.
import subtypes { Record, Schema, Statement }
import ./database { Database, EditOutcome, attempt_edit, refusal_to_store, run, search, store }
import ./edit_examples { fleet, riva, vehicle }

fn create_sql(schema: Schema, has_id_table: Bool) -> List<Text> {
  texts = schema.create_sql(Database.dialect())
  for_ids = schema.add_id_table_sql(Database.dialect())
  if has_id_table { texts } else { texts.filter(text => not for_ids.has(text)) }
}

// Leaves the database with just the later copy.
fn set_up_later(schema: Schema, has_id_table: Bool, records: [Record]) {
  :cleared = Database.clear() else panic("the database wasn't cleared")
  is_sqlite = Database.dialect() is :sqlite
  if is_sqlite { _ = run("attach ':memory:' as later") }
  for text in create_sql(schema, has_id_table) {
    attached = text
      .replace(`create table "`, `create table later."`)
      .replace(`create trigger "`, `create trigger later."`)

    _ = run(if is_sqlite { attached } else { text })
  }

  for record in records { store(schema, record) }
  if not is_sqlite {
    _ = run("alter schema public rename to later")
    _ = run("create schema public")
  }
}

fn add_earlier(schema: Schema, has_id_table: Bool, records: [Record]) {
  for text in create_sql(schema, has_id_table) { _ = run(text) }
  for record in records { store(schema, record) }
}

// Leaves the later copy where the other tests' helpers find it.
fn drop_earlier() {
  if Database.dialect() is :postgres {
    _ = run("drop schema public cascade")
    _ = run("alter schema later rename to public")
    return
  }

  for cells in run("select name from main.sqlite_schema where type = 'table' order by rowid desc") {
    [some(:text(name))] = cells else panic("a table has a name")
    _ = run("drop table main.\"{name}\"")
  }
}

fn remove_with_both(schema: Schema, id: Int) -> EditOutcome {
  dialect = Database.dialect()
  setting = if dialect is :sqlite { "select 1" } else { "set local search_path = public, later" }
  attempt_edit([Statement { text: setting }] + schema.remove_sql(id, dialect))
}

pub fn check_older_copy(has_keys: Bool = true) {
  schema = fleet()
  set_up_later(schema, true, [riva])
  add_earlier(schema, false, [vehicle("car", 3, "Fiat")])
  if not has_keys { _ = run("pragma foreign_keys = off") }
  expect remove_with_both(schema, 3) == :ended(:saved)
  expect search(schema, "vehicle").is_empty()

  drop_earlier()
  expect search(schema, "vehicle") == [riva]
  expect refusal_to_store(schema, vehicle("car", 3, "Fiat")) == :unique
}
