// Records, their values, and what makes one valid.

part of subtypes

// The id has to be unique in the whole hierarchy. `values` has the record's fields by name,
// including inherited ones. An optional field that has no value is left out.
pub data Record { id: Int, kind: Text, values: Map<Text, Value> = Map() }

pub type Value = bool(Bool) | int(Int) | float(F64) | text(Text) | bytes(List<u8>)

pub fn Record.new(id: Int, kind: Str, take values: List<(Text, Value)>) -> Record fails Problem {
  var record = Record { id, kind }
  for (name, value) in take values {
    if record.values.has(name) { fail :repeated_value(name) }
    record.values[name] = value
  }

  record
}

pub fn Value.value_type(self) -> ValueType {
  match self {
    :bool(_) => :bool
    :int(_) => :int
    :float(_) => :float
    :text(_) => :text
    :bytes(_) => :bytes
  }
}

// Why a record, or the rows of one, were rejected.
pub type Problem =
  | unknown_kind(kind: Text)
  | abstract_kind(kind: Text)
  | unknown_field(field: Text)
  | missing_value(field: Text)
  | repeated_value(field: Text)
  | wrong_type(field: Text, expected: ValueType)
  | not_a_number(field: Text)
  | nul_in_text(field: Text)
  | changed_id(from: Int, to: Int)
  | no_rows
  | two_ids(first: Int, second: Int)
  | two_kinds(first: Text, second: Text)
  | wrong_table(kind: Text, table: Text)
  | repeated_row(table: Text)
  | missing_row(table: Text)
  | stray_value(table: Text, column: Text)

Problem is Shown {
  fn text(self) -> Text {
    match self {
      :unknown_kind(kind) => "there's no kind named {kind}"
      :abstract_kind(kind) => "{kind} is abstract, so it has no records of its own"
      :unknown_field(field) => "this kind has no field {field}"
      :missing_value(field) => "{field} needs a value"
      :repeated_value(field) => "{field} is given twice"
      :wrong_type(field, expected) => "{field} must be of type {expected.name}"
      :not_a_number(field) => "{field} can't be NaN"
      :nul_in_text(field) => "Postgres can't store the NUL character in {field}"
      :changed_id(from, to) => "a change keeps its record's id, so {from} can't become {to}"
      :no_rows => "there are no rows"
      :two_ids(first, second) => "the rows are of two records, {first} and {second}"
      :two_kinds(first, second) => "the rows claim two kinds, {first} and {second}"
      :wrong_table(kind, table) => "a record of kind {kind} can't have a row in {table}"
      :repeated_row(table) => "there's more than one row in {table}"
      :missing_row(table) => "the row in {table} is missing"
      :stray_value(table, column) => "this kind can't have a value in {table}.{column}"
    }
  }
}

fn Schema.concrete_layout(self, kind: Str) -> read Layout fails Problem {
  layout = @layouts.get(kind) else fail :unknown_kind(kind)
  if layout.is_abstract { fail :abstract_kind(kind) }
  layout
}

fn Layout.check_values(self, values: Map<Text, Value>) fails Problem {
  claim succeeds == @accepts(values)

  for name, value in values {
    field = @fields.get(name) else fail :unknown_field(name)
    if value.value_type() != field.holds { fail :wrong_type(name, field.holds) }

    // SQLite stores a NaN as a null, so it wouldn't come back.
    if value is :float(number) and number.is_nan() { fail :not_a_number(name) }
  }

  for name, field in @fields {
    if not field.is_optional and not values.has(name) { fail :missing_value(name) }
  }
}

// The record's kind is concrete, and accepts its values.
pub spec fn Schema.is_valid(self, record: Record) -> Bool {
  @layouts.get(record.kind) is some(layout)
    and not layout.is_abstract
    and layout.accepts(record.values)
}

// Each value suits one of the kind's fields, and each required field has a value.
spec fn Layout.accepts(self, values: Map<Text, Value>) -> Bool {
  (every name, value in values {
    @fields.get(name) is some(field) and suits(value, field.holds)
  }) and every name, field in @fields { field.is_optional or values.has(name) }
}

spec fn suits(value: Value, holds: ValueType) -> Bool {
  match holds {
    :bool => value is :bool(_)
    :int => value is :int(_)
    :float => value is :float(number) and not number.is_nan()
    :text => value is :text(_)
    :bytes => value is :bytes(_)
  }
}
