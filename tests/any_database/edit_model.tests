// What any database has to do when the records of a generated hierarchy are edited.
import subtypes { Record, Schema, Value }
import /tests/database {
  Ending, change, delete, ids_in, refusal_to_store, remove, run, search, store,
}
import /tests/trees { Tree, has_bit }

pub type EditAction = change | change_values | delete | remove | lose_row

// The copy is the record that's stored, the same with one field wrong or of another kind, or one
// that the id has had.
pub type CopySource = current | wrong_value | wrong_presence | wrong_kind | earlier

// `node`, `present` and `nudged` make the new record, and `pick` chooses what's wrong with the
// copy.
pub data EditStep {
  action: EditAction,
  source: CopySource,
  is_second_id: Bool,
  node: u8,
  present: u8,
  nudged: u8,
  pick: u8,
}

// A value that a loose comparison could take for this one.
fn nudge(value: Value) -> Value {
  match value {
    :bool(flag) => :bool(not flag)
    :int(number) => :int(number ^ 1)
    :float(number) =>
      :float(if number.is_finite() { F64.from_bits(number.bits() ^ 1) } else { F64.max_value() })
    :text(text) => :text("{text} ")
    :bytes(bytes) => :bytes(bytes + [0])
  }
}

// A record, as the bits that say which of its fields are set and which are nudged.
data Version { node: Int, present: Int, nudged: Int }

fn Version.record(self, tree: Tree, id: Int) -> Record {
  var record = Record { ..tree.record(@node, @present), id }
  for owner in 0..tree.nodes.size {
    if has_bit(@nudged, owner) and edit record.values.get("f{owner}") is some(value) {
      value = nudge(value)
    }
  }

  record
}

fn choose<T: Copy + Owned>(items: [T], pick: u8) -> T { items[Int(pick) % items.size] }

// `history` has each version that the id has had, and ends with the one that's stored.
fn EditStep.copy_from(self, tree: Tree, history: [Version]) -> Version {
  stored = history[history.size - 1]
  owners =
    List.filled_by(tree.nodes.size, node => node).filter(node => tree.is_a(stored.node, node))
  bit = 1 << choose(owners, @pick)
  match @source {
    :current => stored
    :wrong_value => Version { ..stored, nudged: stored.nudged ^ bit }
    :wrong_presence => Version { ..stored, present: stored.present ^ bit }
    :wrong_kind => Version { ..stored, node: choose(tree.concrete(), @pick) }
    :earlier => choose(history, @pick)
  }
}

// The database has the tree's tables, which are empty. Two records take turns to be edited.
pub fn check_edits(tree: Tree, steps: [EditStep]) {
  nodes = tree.concrete()
  if nodes.is_empty() { return }
  schema = tree.schema()
  first = Version { node: nodes[nodes.size - 1], present: 0b0101_0101, nudged: 0 }
  var histories: List<List<Version>> = [[first], [first]]
  for id in 0..2 { store(schema, first.record(tree, id)) }

  for step in steps {
    id = if step.is_second_id { 1 } else { 0 }
    next = take_step(tree, schema, step, id, histories[id])
    histories[id].push(next)

    stored = histories.map(history => history[history.size - 1])
    expect search(schema, "k0") == [stored[0].record(tree, 0), stored[1].record(tree, 1)]
    for table, _ in schema.tables {
      expect ids_in(table) == [0, 1].filter(each => tree.tables(stored[each].node).has(table))
    }

    expect refusal_to_store(schema, first.record(tree, id)) == :unique
  }
}

// Returns the version that the id then has. If the record goes, a new one is stored in its place.
fn take_step(tree: Tree, schema: Schema, step: EditStep, id: Int, history: [Version]) -> Version {
  stored = history[history.size - 1]
  current = stored.record(tree, id)
  original = step.copy_from(tree, history).record(tree, id)
  ending: Ending = if original == current { :saved } else { :stale }
  node = if step.action is :change_values {
    stored.node
  } else {
    choose(tree.concrete(), step.node)
  }

  next = Version { node, present: step.present, nudged: step.nudged }
  changed = next.record(tree, id)

  match step.action {
    :change | :change_values => {
      expect change(schema, original, changed) == ending
      return if ending is :saved { next } else { stored }
    }
    :delete => {
      expect delete(schema, original) == ending
      if ending is :stale { return stored }
    }
    :remove => remove(schema, id)
    :lose_row => {
      _ = run("delete from {tree.tables(stored.node).reversed()[0]} where id = {id}")
      expect change(schema, current, changed) == :stale and delete(schema, current) == :stale
      remove(schema, id)
    }
  }

  expect change(schema, current, changed) == :stale
  store(schema, changed)
  next
}
