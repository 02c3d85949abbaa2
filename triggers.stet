// Writes the triggers that keep a joined row with its parent row in SQLite, which ignores foreign
// keys unless each connection turns them on.
//
// They only ever refuse a write. They don't cascade a delete, since someone who turns the keys off
// to reload a parent table would silently lose the rows that extend it. With the keys on, the
// cascade has run before they look.

part of subtypes

fn Schema.triggers_sql(self) -> List<Text> {
  var triggers = List<Text>(), children_of = Map<Text, List<Text>>()
  for child, table in @tables {
    parent = table.parent else continue
    triggers.append(child_triggers_sql(child, parent))
    children_of.get_or_insert(parent, []).push(child)
  }

  for parent, children in children_of { triggers.append(parent_triggers_sql(parent, children)) }
  triggers
}

// A trigger calls the table that it reads `other`, since its own name could be `new` or `old`.
const has_old_id = "other.{id_column} = old.{id_column}"
const has_new_id = "other.{id_column} = new.{id_column}"
const has_new_kind = "other.{kind_column} = new.{kind_column}"
const has_new_key = "{has_new_id} and {has_new_kind}"

const update_of_key = "update of {id_column}, {kind_column}"

// A joined row needs a parent row with the same kind and id.
fn child_triggers_sql(child: Str, parent: Str) -> List<Text> {
  step = "{orphan_refusal_sql(child, parent)} where not exists"
    + " (select 1 from {quoted(parent)} as other where {has_new_key})"

  [
    trigger_sql(child, "child_insert", "insert", [step]),
    trigger_sql(child, "child_update", update_of_key, [step]),
  ]
}

// A parent row can't leave a joined row behind. A `replace` removes the row that had the new id,
// and runs no delete trigger for it, so even an insert is checked.
fn parent_triggers_sql(parent: Str, children: [Text]) -> List<Text> {
  by_insert = "{has_new_id} and not {has_new_kind}"
  by_update = "({has_old_id} or {has_new_id}) and not ({has_new_key})"
  [
    trigger_sql(parent, "parent_insert", "insert", orphan_steps(parent, children, by_insert)),
    trigger_sql(parent, "parent_update", update_of_key, orphan_steps(parent, children, by_update)),
    trigger_sql(parent, "parent_delete", "delete", orphan_steps(parent, children, has_old_id)),
  ]
}

fn orphan_steps(parent: Str, children: [Text], is_orphan: Str) -> List<Text> {
  children.map(child => {
    "{orphan_refusal_sql(child, parent)} from {quoted(child)} as other where {is_orphan}"
  })
}

fn orphan_refusal_sql(child: Str, parent: Str) -> Text {
  refusal_sql("FOREIGN KEY constraint failed, as {child} extends {parent}")
}

// `abort` undoes the whole statement, and leaves the rest of its transaction alone.
fn refusal_sql(message: Str) -> Text { "select raise(abort, '{message}')" }

// No table has a dot in its name, so no two triggers get the same one.
fn trigger_sql(table: Str, label: Str, event: Str, steps: [Text]) -> Text {
  name = quoted("{table}.{label}")
  "create trigger {name} after {event} on {quoted(table)} begin\n  {steps.join(";\n  ")};\nend"
}
