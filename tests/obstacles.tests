// The policies and triggers by which a user can keep a row from being deleted, with no error.
import subtypes { Schema }
import ./database { run }

// The policy binds the tests' own role, though that owns the table. Only Postgres has these.
pub fn add_policy(table: Str, rule: Str) {
  _ = run("alter table {table} enable row level security, force row level security")
  _ = run("create policy allowed on {table} using ({rule})")
}

pub fn forbid_deletes(table: Str) {
  add_policy(table, "true")
  _ = run("create policy forbidden on {table} as restrictive for delete using (false)")
}

pub fn see_every_row(schema: Schema) {
  for table, _ in schema.tables { _ = run("alter table {table} disable row level security") }
}
