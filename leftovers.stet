// Writes the SQL that fails if a row which an edit deleted is still there. A security policy or a
// user's trigger can make a database skip a row, with no error.

part of subtypes

// The edit holds the lock on the record's first row, so nobody else can have stored these.
fn check_gone_sql(tables: [Text], id: Int, dialect: Dialect) -> Statement {
  run_if_any(tables.map(table => exists_sql(table, id)), failure_sql(kept_a_row(id), dialect))
}

// With no policy, a row that a delete didn't take has either gone already, or can still be seen.
fn fail_if_hidden_sql(table: Str, id: Int) -> Text {
  block_sql([raise_if_sql(has_policy_sql(table), kept_a_row(id))])
}

fn kept_a_row(id: Int) -> Text { "a policy or a trigger kept a row of record {id}" }

fn has_policy_sql(table: Str) -> Text { "row_security_active('{quoted(table)}')" }
