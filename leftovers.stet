// Writes the SQL that fails if a row which an edit deleted is still there. A security policy or a
// user's trigger can make a database skip a row, with no error.

part of subtypes

// The edit holds the lock on the record's first row, so nobody else can have stored these.
fn check_gone_sql(tables: [Text], id: Int, dialect: Dialect) -> Statement {
  if_any_sql(tables.map(table => exists_sql(table, id)), failure_sql(kept_a_row(id), dialect))
}

// Makes a write into a query, which has `text` run if it finds no row to write.
fn Statement.or_run(self, text: Text) -> Statement {
  Statement { text: "{@text} returning 1", values: @values, if_empty: :run(text) }
}

// With no policy, a row that a delete didn't take has either gone already, or can still be seen.
fn fail_if_hidden_sql(table: Str, id: Int) -> Text {
  block_sql([raise_if_sql(has_policy_sql(table), kept_a_row(id))])
}

// A removal can't tell a hidden row from none. This runs after its deletes, whose locks keep anyone
// from turning a policy on or off.
fn check_no_policy_sql(tables: [Text], id: Int) -> Statement {
  why = "id {id} was not removed, since a security policy may hide its rows"
  if_any_sql(tables.map(has_policy_sql), failure_sql(why, :postgres))
}

// If a removal on Postgres found no first row to lock, another transaction may have stored one
// since. That's no error, so the row gets a second delete, under a lock, which cascades. A joined
// row that has its first row is part of a still newer record.
fn Schema.check_removed_sql(self, id: Int, dialect: Dialect) -> Statement {
  if dialect is :sqlite { return check_gone_sql(@tables.keys(), id, dialect) }
  steps = @tables.map((name, table) => {
    is_left = exists_sql(name, id)
    if table.parent is some(parent) {
      raise_if_sql("{is_left} and not {exists_sql(parent, id)}", kept_a_row(id))
    } else {
      row = row_sql(name, id)
      check = raise_if_sql(is_left, kept_a_row(id))
      "perform {row} for update; if found then delete {row}; {check} end if;"
    }
  })

  if_any_sql(@tables.keys().map(table => exists_sql(table, id)), block_sql(steps))
}

fn kept_a_row(id: Int) -> Text { "a policy or a trigger kept a row of record {id}" }

// A statement that `if_empty` runs has no parameters, so the id is in the text.
fn row_sql(table: Str, id: Int) -> Text { "from {quoted(table)} where {quoted(id_column)} = {id}" }

fn exists_sql(table: Str, id: Int) -> Text { "exists (select 1 {row_sql(table, id)})" }

fn has_policy_sql(table: Str) -> Text { "row_security_active('{quoted(table)}')" }

// The conditions are in a list, since SQLite can't nest an `or` for each of a thousand tables.
fn if_any_sql(conditions: [Text], then: Text) -> Statement {
  Statement { text: "select 1 where true not in ({conditions.join(", ")})", if_empty: :run(then) }
}

// SQLite can only raise an error in a trigger, but it reports the name of a missing function.
fn failure_sql(message: Str, dialect: Dialect) -> Text {
  match dialect {
    :postgres => block_sql(["raise '{message}';"])
    :sqlite => "select \"{message}\"()"
  }
}

fn raise_if_sql(condition: Str, message: Str) -> Text {
  "if {condition} then raise '{message}'; end if;"
}

fn block_sql(steps: [Text]) -> Text {
  "do $$ begin\n  {steps.join("\n  ")}\nend $$ language plpgsql"
}
