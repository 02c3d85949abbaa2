// Writes the SQL by which a transaction tests a condition, and fails with an error of our own.

part of subtypes

// Has `then` run if any of the conditions holds. A caller only runs it after a query that's empty,
// so this one is turned around, and returns a row when all is well. The conditions are in a list,
// since SQLite can't nest an `or` for each of a thousand tables.
fn run_if_any(conditions: [Text], then: Text) -> Statement {
  Statement { text: "select 1 where true not in ({conditions.join(", ")})", if_empty: :run(then) }
}

// Makes a write into a query, which has `text` run if it finds no row to write.
fn Statement.or_run(self, text: Text) -> Statement {
  Statement { text: "{@text} returning 1", values: @values, if_empty: :run(text) }
}

// SQLite can only raise an error in a trigger, but it reports the name of a missing function.
fn failure_sql(message: Str, dialect: Dialect) -> Text {
  match dialect {
    :postgres => block_sql(["raise '{message}';"])
    :sqlite => "select \"{message}\"()"
  }
}

fn raise_if_sql(condition: Str, message: Str) -> Text {
  "if {condition} then raise '{message}'; end if;"
}

fn block_sql(steps: [Text]) -> Text {
  "do $$ begin\n  {steps.join("\n  ")}\nend $$ language plpgsql"
}
