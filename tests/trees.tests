// Generated hierarchies, and a plain model of how they're stored, for the other tests to use.
import sim
import subtypes { Field, Kind, Parent, Record, Row, Schema, Value }

pub type Storage = shares | extends | stands_alone

// A kind with one field. Node 0 is the root, and each other's parent comes before it.
pub data Node {
  parent_pick: u8,
  storage: Storage,
  is_abstract: Bool,
  is_optional: Bool,
  has_default: Bool,
  value: Value,
}

pub data Tree { nodes: List<Node> } where not nodes.is_empty()

// A generated u8 has a bit for each of its fields.
pub type SmallTree = Tree where it.nodes.size <= 7

pub fn Tree.parent(self, node: Int) -> Int? {
  // Small picks are the likeliest, and these make the tree deep.
  if node == 0 { none } else { node - 1 - Int(@nodes[node].parent_pick) % node }
}

pub fn Tree.is_a(self, node: Int, ancestor: Int) -> Bool {
  node == ancestor or (@parent(node) is some(parent) and @is_a(parent, ancestor))
}

pub fn Tree.tables(self, node: Int) -> List<Text> {
  parent = @parent(node) else return ["k{node}"]
  match @nodes[node].storage {
    :shares => @tables(parent)
    :extends => @tables(parent) + ["k{node}"]
    :stands_alone => ["k{node}"]
  }
}

// A field stays in its own kind's table, unless the record has left that table behind.
pub fn Tree.field_table(self, node: Int, owner: Int) -> Text {
  home = @tables(owner).reversed()[0]
  if @tables(node).has(home) { home } else { @tables(node)[0] }
}

pub fn Tree.concrete(self) -> List<Int> {
  List.filled_by(@nodes.size, node => node).filter(node => not @nodes[node].is_abstract)
}

pub fn Tree.value(self, owner: Int) -> Value {
  value = @nodes[owner].value

  // A NaN is refused, as converting.tests shows.
  if value is :float(number) and number.is_nan() { :float(F64.infinity()) } else { value }
}

pub fn Tree.default(self, owner: Int) -> Value? {
  if @nodes[owner].has_default { as_default(@value(owner)) } else { none }
}

// A description is refused if a default is NaN or has a NUL, as defaults.tests shows.
pub fn as_default(value: Value) -> Value {
  match value {
    :float(number) if number.is_nan() => :float(F64.infinity())
    :text(text) => :text(text.replace("\0", "0"))
    else => value
  }
}

// The nodes whose fields have a column with a default in this table.
pub fn Tree.defaults_in(self, table: Str) -> List<Int> {
  List.filled_by(@nodes.size, owner => owner).filter(owner => {
    @nodes[owner].has_default
      and @concrete().any(node => @is_a(node, owner) and @field_table(node, owner) == table)
  })
}

// A record whose id is its node. Each bit of `present` says whether a field that's optional is set.
pub fn Tree.record(self, node: Int, present: Int) -> Record {
  var record = Record { id: node, kind: "k{node}" }
  for owner, each in @nodes {
    if @is_a(node, owner) and (not each.is_optional or has_bit(present, owner)) {
      record.values["f{owner}"] = @value(owner)
    }
  }

  record
}

pub fn has_bit(bits: Int, position: Int) -> Bool { ((bits >> position) & 1) == 1 }

pub fn Tree.row(self, node: Int, table: Str, has_field: fn(Int) -> Bool) -> Row {
  var row = Row { table, id: node, kind: "k{node}" }
  for owner in 0..@nodes.size {
    if has_field(owner) { row.values["f{owner}"] = @value(owner) }
  }

  row
}

pub fn Tree.rows(self, node: Int, present: Int) -> List<Row> {
  values = @record(node, present).values
  @tables(node).map(
    table => @row(
      node,
      table,
      owner => values.has("f{owner}") and @field_table(node, owner) == table,
    )
  )
}

pub fn Tree.kind(self, node: Int) -> Kind {
  Node { storage, is_abstract, is_optional, value, .. } = @nodes[node]
  parent = @parent(node).map(above => match storage {
    :shares => Parent.shared("k{above}")
    :extends => Parent.joined("k{above}")
    :stands_alone => Parent.separate("k{above}")
  })

  field = Field { name: "f{node}", holds: value.value_type(), is_optional, default: @default(node) }
  Kind { name: "k{node}", parent, is_abstract, fields: [field] }
}

pub fn Tree.schema(self) -> Schema {
  Schema.new(shuffled(List.filled_by(@nodes.size, node => @kind(node))))
}

pub fn shuffled<T: Owned>(take items: List<T>) -> List<T> {
  for at in 1..items.size { items.swap(at, Sim.below(at + 1)) }
  items
}

// Postgres can't store text that has a NUL in it.
pub fn without_nul(take tree: Tree) -> Tree {
  for edit node in tree.nodes {
    if node.value is :text(text) { node.value = :text(text.replace("\0", "0")) }
  }

  tree
}
