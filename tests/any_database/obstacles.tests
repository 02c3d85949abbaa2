// The policies and triggers by which a user can keep a row from being deleted, with no error.
import subtypes { Record, Schema }
import /tests/database { Database, attempt_edit, id_table_of, ids_in, run, search, store }
import /tests/trees { Tree }

// The policy binds the tests' own role, though that owns the table. Only Postgres has these.
pub fn add_policy(table: Str, rule: Str) {
  _ = run("alter table {table} enable row level security, force row level security")
  _ = run("create policy allowed on {table} using ({rule})")
}

pub fn forbid_deletes(table: Str) {
  add_policy(table, "true")
  _ = run("create policy forbidden on {table} as restrictive for delete using (false)")
}

pub fn see_every_row(schema: Schema) {
  for table, _ in schema.tables { _ = run("alter table {table} disable row level security") }
}

// A user might do this to keep deleted rows, and mark them instead.
pub fn skip_deletes(table: Str) {
  trigger = "create trigger skip_{table} before delete on {table} for each row"
  if Database.dialect() is :sqlite {
    _ = run("{trigger} begin select raise(ignore); end")
  } else {
    body = "begin return null; end"
    _ = run("create or replace function skip() returns trigger as '{body}' language plpgsql")
    _ = run("{trigger} execute function skip()")
  }
}

pub type Obstacle =
  | nothing
  | skips_deletes
  | forbids_deletes
  | hides_rows
  // A row is only seen while the record's last table has one, so it can vanish during an edit.
  | hides_rows_later

pub type SqliteObstacle = Obstacle where it is :nothing | :skips_deletes

fn Obstacle.put_on(self, table: Str, last_table: Str) {
  match self {
    :nothing => {}
    :skips_deletes => skip_deletes(table)
    :forbids_deletes => forbid_deletes(table)
    :hides_rows => add_policy(table, "false")
    :hides_rows_later => add_policy(
      table,
      if table == last_table { "true" } else { "id in (select id from {last_table})" },
    )
  }
}

// The database has the tree's tables, which are empty, and each gets one of the obstacles. Then a
// record of each kind is deleted, changed to the next kind or removed. Whatever is in its way, an
// edit does all of its work or none, and says which.
pub fn check_all_or_none(tree: Tree, obstacles: [Obstacle]) {
  nodes = tree.concrete()
  if nodes.is_empty() { return }
  schema = tree.schema()
  dialect = Database.dialect()
  var stored = Map.of(nodes, node => (node, node))
  for node in nodes { store(schema, tree.record(node, 0)) }

  obstacle_on = Map.of(schema.tables.keys(), table => (table, obstacles[node_of(table)]))
  for table, obstacle in obstacle_on {
    users = nodes.filter(node => tree.tables(node).has(table))
    obstacle.put_on(table, tree.tables(users[users.size - 1]).reversed()[0])
  }

  action = each(Action.all)
  for at, node in nodes {
    original = tree.record(node, 0)
    next = nodes[(at + 1) % nodes.size]
    changed = Record { ..tree.record(next, 0), id: node }
    (statements, tables) = match action {
      :delete => (schema.delete_sql(original, dialect), tree.tables(node))
      :change =>
        (schema.change_sql(original, changed, dialect), tree.tables(node) + tree.tables(next))
      :remove => (schema.remove_sql(node, dialect), schema.tables.keys())
    }

    met = tables.map(table => obstacle_on[table])
    outcome = attempt_edit(statements)
    if met.all(obstacle => obstacle is :nothing) { expect outcome == :ended(:saved) }
    if outcome is :ended(:stale) { expect met.has(:hides_rows) or met.has(:hides_rows_later) }
    if outcome is not :ended(:saved) { continue }
    if action is :change { stored[node] = next } else { stored.retain((id, _) => id != node) }
  }

  if dialect is :postgres { see_every_row(schema) }
  check_holds(tree, schema, stored)
}

type Action = delete | change | remove

fn node_of(table: Str) -> Int {
  table.trim_prefix("k").to_int() else panic("not a tree's table")
}

// The database has just these records, which are given as each id's kind, and just their ids are
// taken.
fn check_holds(tree: Tree, schema: Schema, stored: Map<Int, Int>) {
  expect search(schema, "k0") == stored.map((id, node) => Record { ..tree.record(node, 0), id })
  for table, _ in schema.tables {
    expect ids_in(table) == stored.keys().filter(id => tree.tables(stored[id]).has(table))
  }

  if id_table_of(schema) is some(name) { expect ids_in(name) == stored.keys() }
}
