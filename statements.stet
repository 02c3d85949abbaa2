// What a statement is, and the pieces of SQL that the other parts build theirs from. Running them
// is left to the caller.

part of subtypes

pub type Dialect = postgres | sqlite

// The values are sent as parameters, one for each placeholder in the text.
pub data Insert { text: Text, values: List<Value> }

// Run each statement in order, in one transaction, and do as `if_empty` says if it returns no row.
// If one fails, roll back.
pub data Statement { text: Text, values: List<Value> = [], if_empty: IfEmpty = :go_on }

pub type IfEmpty =
  | go_on      // It isn't a query, so it never returns one.
  | stale      // The copy is stale. Run no more statements, and roll back.
  | run(Text)  // Run this statement, which has no parameters, and then go on.

fn Insert.into_statement(take self) -> Statement { Statement { text: @text, values: @values } }

// Gathers a statement's values as its text is written.
type Parameters { dialect: Dialect, values: List<Value> = [] }

// Returns the value's placeholder, or a null if there's no value.
fn Parameters.add(edit self, take value: Value?) -> Text {
  @values.push(value else return "null")
  match @dialect {
    :postgres => "${@values.size}"
    :sqlite => "?"
  }
}

fn Parameters.has_id(edit self, id: Int) -> Text { "{quoted(id_column)} = {@add(:int(id))}" }

// Two SQL lists, of a row's columns after the id, and of what it has in each.
type Lists { columns: Text, cells: Text }

fn Lists.new(take kind_cell: Text) -> Lists {
  Lists { columns: quoted(kind_column), cells: kind_cell }
}

fn Lists.add(edit self, column: Str, cell: Str) {
  @columns.add(", {quoted(column)}")
  @cells.add(", {cell}")
}

// Returns the row's lists, in its table's order.
fn Parameters.lists(edit self, table: Table, row: Row) -> Lists {
  var lists = Lists(@add(:text(row.kind)))
  for name, _ in table.columns { lists.add(name, @add(row.values.get(name))) }
  lists
}

// Every name in a Schema has passed check_name, so these have nothing to escape.
fn quoted(name: Str) -> Text { "\"{name}\"" }

fn texts_sql(names: [Text]) -> Text { names.map(name => "'{name}'").join(", ") }

fn kind_in_sql(kinds: [Text]) -> Text { "{quoted(kind_column)} in ({texts_sql(kinds)})" }

// A statement that `if_empty` runs has no parameters, so the id is in the text.
fn row_sql(table: Str, id: Int) -> Text { "from {quoted(table)} where {quoted(id_column)} = {id}" }

fn exists_sql(table: Str, id: Int) -> Text { "exists (select 1 {row_sql(table, id)})" }
