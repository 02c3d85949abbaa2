// A real database, and the steps that a program would take on it, for the other tests to use.
import subtypes { Dialect, Record, Row, Schema, Statement, Value }

// A float travels as its bits, so that JSON changes nothing.
pub type Cell = null | bool(Bool) | int(Int) | float_bits(u64) | text(Text) | bytes(List<u8>)

// The kind of constraint that a statement broke.
pub type Refusal = unique | foreign_key | check | not_null | wrong_type

pub type Outcome = results(List<List<Cell>>) | refused(Refusal) | failed(Text)

pub port Database {
  dialect() -> Dialect

  // Drops every table.
  clear() within forever -> cleared
  run(text: Str, cells: [Cell]) within forever -> ran(Outcome)
}

pub fn cell_of(value: Value) -> Cell {
  match value {
    :bool(flag) => :bool(flag)
    :int(number) => :int(number)
    :float(number) => :float_bits(number.bits())
    :text(text) => :text(text)
    :bytes(bytes) => :bytes(bytes)
  }
}

fn value_of(cell: Cell) -> Value? {
  match cell {
    :null => none
    :bool(flag) => :bool(flag)
    :int(number) => :int(number)
    :float_bits(bits) => :float(F64.from_bits(bits))
    :text(text) => :text(text)
    :bytes(bytes) => :bytes(bytes)
  }
}

pub fn attempt(text: Str, values: [Value] = []) -> Outcome {
  :ran(outcome) = Database.run(text, values.map(cell_of)) else panic("no answer to: {text}")
  outcome
}

// Runs a statement that has to work, and returns its results.
pub fn run(text: Str, values: [Value] = []) -> List<List<Value?>> {
  outcome = attempt(text, values)
  :results(results) = outcome else panic("{outcome}: {text}")
  results.map(cells => cells.map(value_of))
}

// Returns none if the statement worked.
pub fn refusal(text: Str, values: [Value] = []) -> Refusal? {
  match attempt(text, values) {
    :results(_) => none
    :refused(why) => why
    :failed(why) => panic("{why}: {text}")
  }
}

// Runs a query whose first column is text, and returns that column.
pub fn texts_from(query: Str) -> List<Text> {
  run(query).map(cells => if cells[0] is some(:text(text)) { text } else { panic("not text") })
}

pub fn ids_in(table: Str) -> List<Int> {
  run("select id from \"{table}\" order by id")
    .map(cells => if cells[0] is some(:int(id)) { id } else { panic("not an id") })
}

// The rows of each of the schema's tables.
pub fn contents(schema: Schema) -> List<List<List<Value?>>> {
  schema.tables.map((name, _) => run("select * from {name} order by id"))
}

// The name is that of README.md, for a hierarchy whose tables have short names.
pub fn id_table_of(schema: Schema) -> Text? {
  first_tables = schema.tables.keys().filter(table => schema.tables[table].parent is none).sorted()
  if first_tables.size > 1 { "{first_tables[0]}.ids" } else { none }
}

pub fn clear() {
  :cleared = Database.clear() else panic("the database wasn't cleared")
}

// A database that was made before there were id tables lacks that table and its triggers.
pub fn create_sql(schema: Schema, has_id_table: Bool = true) -> List<Text> {
  texts = schema.create_sql(Database.dialect())
  if has_id_table { return texts }
  for_ids = schema.add_id_table_sql(Database.dialect())
  texts.filter(text => not for_ids.has(text))
}

// Adds the schema's tables to the database, with these records in them.
pub fn create(schema: Schema, records: [Record] = [], has_id_table: Bool = true) {
  for text in create_sql(schema, has_id_table) { _ = run(text) }
  for record in records { store(schema, record) }
}

// Leaves the database with just the schema's tables, and these records in them.
pub fn set_up(schema: Schema, records: [Record] = []) {
  clear()
  create(schema, records)
}

// Does the same for an older database, which has no id table. On SQLite that may have no triggers
// at all, so there the test runs both ways.
pub fn set_up_older(schema: Schema, records: [Record] = []) {
  clear()
  create(schema, records, has_id_table: false)
  if Database.dialect() is :sqlite and each(true, false) { drop_sqlite_triggers() }
}

pub fn drop_sqlite_triggers() {
  for name in texts_from("select name from sqlite_schema where type = 'trigger'") {
    _ = run("drop trigger \"{name}\"")
  }
}

pub fn store(schema: Schema, record: Record) {
  for insert in schema.insert_sql(record, Database.dialect()) {
    _ = run(insert.text, insert.values)
  }
}

// Stops at the first insert that's refused. Returns none if the record was stored.
pub fn refusal_to_store(schema: Schema, record: Record) -> Refusal? {
  for insert in schema.insert_sql(record, Database.dialect()) {
    if refusal(insert.text, insert.values) is some(why) { return why }
  }

  none
}

pub fn placeholder(number: Int) -> Text {
  if Database.dialect() is :sqlite { "?" } else { "${number}" }
}

// Searches as README.md does, and returns the records in order of id.
pub fn search(schema: Schema, kind: Str, having: (Text, Value)? = none) -> List<Record> {
  var rows = List<Row>()
  for select in schema.select_sql(kind) {
    results = if having is some((field, value)) {
      column = select.column(field) else panic("{kind} has no field {field}")
      run(select.text_where("{column} = {placeholder(1)}"), [value])
    } else {
      run(select.text)
    }

    for cells in results { rows.append(select.rows(cells)) }
  }

  schema.to_records(rows).sorted_by(record => record.id)
}

pub type Ending = saved | stale

pub type EditOutcome = ended(Ending) | failed(Text)

// Runs an edit's statements in one transaction, which is rolled back if the copy is stale or a
// statement fails.
pub port Edits {
  apply(statements: [Statement]) within forever -> ran(EditOutcome)
}

// Follows the statements as README.md does. `finds_row` runs one, and says whether it returned any.
pub fn follow<E>(statements: [Statement], finds_row: fn(Statement) -> Bool fails E) -> Ending
    fails E {
  for statement in statements {
    if finds_row(statement) { continue }
    match statement.if_empty {
      :go_on => {}
      :stale => return :stale
      :run(text) => _ = finds_row(Statement { text })
    }
  }

  :saved
}

pub fn by_hand(texts: [Text]) -> List<Statement> { texts.map(text => Statement { text }) }

// A record's inserts, as statements for a transaction.
pub fn store_sql(schema: Schema, record: Record) -> List<Statement> {
  inserts = schema.insert_sql(record, Database.dialect())
  inserts.map(insert => Statement { text: insert.text, values: insert.values })
}

pub fn attempt_edit(statements: [Statement]) -> EditOutcome {
  :ran(outcome) = Edits.apply(statements) else panic("the transaction didn't end")
  outcome
}

// Whether the edit fails with an error that has this message. The Postgres driver only passes on an
// error's code, so there the server compares the message, and reports a match by a code of our own.
pub fn fails_with(statements: [Statement], message: Str) -> Bool {
  if Database.dialect() is :sqlite {
    return attempt_edit(statements) is :failed(why) and why.contains(message)
  }

  var watched = copy statements
  for edit statement in watched {
    :run(text) = statement.if_empty else continue
    statement.if_empty = :run("""
      do $watch$ begin
        execute $text${text}$text$;
      exception when raise_exception then
        if sqlerrm = '{message}' then raise sqlstate 'MATCH'; else raise; end if;
      end $watch$ language plpgsql
      """)
  }

  attempt_edit(watched) is :failed(why) and why.starts_with("MATCH")
}

// This is for an edit in which no statement may fail.
pub fn EditOutcome.ending(self) -> Ending {
  match self {
    :ended(ending) => ending
    :failed(why) => panic("{why}")
  }
}

pub fn apply(statements: [Statement]) -> Ending { attempt_edit(statements).ending() }

pub fn change(schema: Schema, original: Record, changed: Record) -> Ending {
  apply(schema.change_sql(original, changed, Database.dialect()))
}

pub fn delete(schema: Schema, original: Record) -> Ending {
  apply(schema.delete_sql(original, Database.dialect()))
}

pub fn remove(schema: Schema, id: Int) {
  expect apply(schema.remove_sql(id, Database.dialect())) == :saved
}
