// The description of a hierarchy, as its user writes it, and the ways in which it can be wrong.

part of subtypes

pub data Kind {
  name: Text,
  // Only the root has none.
  parent: Parent? = none,
  // The fields that this kind adds to those that it inherits.
  fields: List<Field> = [],
  // An abstract kind has no records of its own, though its descendants may.
  is_abstract: Bool = false,
  // The name of its table, if that isn't the kind's own name. A shared kind has no table to name.
  table: Text? = none,
}

// The name of a kind's parent, and how the kind is stored.
pub type Parent =
  | shared(Text)    // Its fields go in its parent's table.
  | joined(Text)    // Its fields go in a new table, whose rows extend its parent's.
  | separate(Text)  // It stands alone, in a new table that has its inherited fields too.

pub data Field {
  name: Text,
  holds: ValueType,
  is_optional: Bool = false,
  // What the database stores if an insert leaves the column out. The package never fills it in.
  default: Value? = none,
}

pub type ValueType = bool | int | float | text | bytes

pub Kind is Json

fn Kind.table_name(self) -> Text { @table else @name }

pub fn Parent.kind(self) -> Str {
  match self {
    :shared(name) | :joined(name) | :separate(name) => name
  }
}

// Why a description was refused.
pub type SchemaError =
  | no_root
  | two_roots(first: Text, second: Text)
  | bad_name(name: Text)
  | repeated_kind(kind: Text)
  | unknown_parent(kind: Text, parent: Text)
  | cycle(kind: Text)
  | reserved_field(kind: Text, field: Text)
  | system_column(kind: Text, field: Text)
  | repeated_field(kind: Text, field: Text)
  | wrong_default_type(kind: Text, field: Text, expected: ValueType)
  | nan_default(kind: Text, field: Text)
  | nul_in_default(kind: Text, field: Text)
  | shared_kind_names_table(kind: Text)
  | reserved_table(kind: Text, table: Text)
  | reserved_joined_table(table: Text)
  | repeated_table(table: Text)
  | column_clash(table: Text, column: Text)
  | default_clash(table: Text, column: Text)

SchemaError is Shown {
  fn text(self) -> Text {
    match self {
      :no_root => "a hierarchy needs one kind that has no parent"
      :two_roots(first, second) => "{first} and {second} both have no parent"
      :bad_name(name) =>
        "\"{name}\" must be 1 to {max_name_size} bytes of letters, digits, spaces, _ and -"
      :repeated_kind(kind) => "two kinds are named {kind}"
      :unknown_parent(kind, parent) => "the parent of {kind} is {parent}, which isn't a kind"
      :cycle(kind) => "{kind} is its own ancestor"
      :reserved_field(kind, field) =>
        "{kind} can't have a field {field}, since every table has that column"
      :system_column(kind, field) =>
        "{kind} can't have a field {field}, since Postgres has a column of that name in every table"
      :repeated_field(kind, field) => "{kind} already has a field {field}"
      :wrong_default_type(kind, field, expected) =>
        "the default of {field} in {kind} must be of type {expected.name}"
      :nan_default(kind, field) => "the default of {field} in {kind} can't be NaN"
      :nul_in_default(kind, field) =>
        "Postgres can't store the NUL character in the default of {field} in {kind}"
      :shared_kind_names_table(kind) => "{kind} shares its parent's table, so it can't name one"
      :reserved_table(kind, table) =>
        "a database keeps names like {table} for itself, so give {kind} another `table`"
      :reserved_joined_table(table) =>
        "SQLite can empty a joined table named {table} by mistake, so give its kind another `table`"
      :repeated_table(table) => "two tables are named {table}"
      :column_clash(table, column) =>
        "fields that differ in type or case both need {table}.{column}"
      :default_clash(table, column) =>
        "the fields that share {table}.{column} must have equal defaults, or all have none"
    }
  }
}

// Checks what can be told without the other kinds.
fn Kind.check(self) fails SchemaError {
  claim if succeeds {
    every field in @fields { has_valid_default(field) }
  }

  check_name(@name)
  for field in @fields {
    check_field_name(@name, field.name)
    field.check_default(@name)
  }
}

// A description serves both databases, so a default has to be a value that both can store.
fn Field.check_default(self, kind: Str) fails SchemaError {
  claim succeeds == has_valid_default(self)

  value = @default else return
  if value.value_type() != @holds { fail :wrong_default_type(kind, @name, @holds) }
  if value is :float(number) and number.is_nan() { fail :nan_default(kind, @name) }
  if value is :text(text) and text.has(0) { fail :nul_in_default(kind, @name) }
}

spec fn has_valid_default(field: Field) -> Bool {
  value = field.default else return true
  suits(value, field.holds) and not (value is :text(text) and text.bytes.has(0))
}

// Returns the kinds by name. Each is checked as it's added, so the first that's wrong is reported.
fn index_kinds(kinds: [Kind]) -> Map<Text, Kind> fails SchemaError {
  claim if succeeds {
    every kind in kinds { identical(result.get(kind.name), some(kind)) }
  }

  claim if succeeds {
    every kind in kinds {
      every field in kind.fields { has_valid_default(field) }
    }
  }

  claim if succeeds {
    every name, found in result {
      any kind in kinds { kind.name == name and identical(kind, found) }
    }
  }

  var by_name = Map<Text, Kind>()
  for kind in kinds {
    kind.check()
    if by_name.has(kind.name) { fail :repeated_kind(kind.name) }
    by_name[kind.name] = kind
  }

  by_name
}

fn check_root(kinds: [Kind]) fails SchemaError {
  match kinds.filter(kind => kind.parent is none) {
    [] => fail :no_root
    [_] => {}
    [first, second, ..] => fail :two_roots(first.name, second.name)
  }
}

// Returns the names of a kind's ancestors, from the root down, and then its own.
fn lineage_of(name: Text, by_name: Map<Text, Kind>) -> List<Text> fails SchemaError {
  require by_name.has(name)
  claim if succeeds { is_lineage(by_name, name, result) }

  var upward: List<Text> = [name]
  loop {
    invariant every i in 1..upward.size { is_parent(by_name, upward[i], upward[i - 1]) }
    decreases by_name.size + 1 - upward.size

    child = upward[upward.size - 1]
    link = by_name[child].parent else return upward.reversed()
    if not by_name.has(link.kind()) { fail :unknown_parent(child, link.kind()) }

    // A walk that's longer than the list of kinds is going round a cycle by now.
    if upward.size > by_name.size { fail :cycle(child) }
    upward.push(link.kind())
  }
}

spec fn is_parent(by_name: Map<Text, Kind>, parent: Text, child: Text) -> Bool {
  by_name.get(child) is some(kind) and kind.parent is some(link) and link.kind() == parent
}

// The names lead from the root to `name`, and each is the parent of the next.
spec fn is_lineage(by_name: Map<Text, Kind>, name: Str, names: [Text]) -> Bool {
  names.size > 0
    and names[names.size - 1] == name
    and (every each in names { by_name.has(each) })
    and by_name[names[0]].parent is none
    and every i in 1..names.size { is_parent(by_name, names[i - 1], names[i]) }
}

proof fn lineage_is_unique(by_name: Map<Text, Kind>, name: Str, a: [Text], b: [Text]) {
  require is_lineage(by_name, name, a), is_lineage(by_name, name, b)
  claim a == b

  if a.size > 1 and b.size > 1 {
    lineage_is_unique(by_name, a[a.size - 2], a[..a.size - 1], b[..b.size - 1])
  }
}
