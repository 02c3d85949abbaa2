// Which names a description may use. A name that one database can't take is refused for both.
//
// To reserve another, add it to `check_field_name` if it's a field's, to `is_reserved_table` if
// it's any table's, or to `is_reserved_joined_table` if it's only a joined table's.

part of subtypes

// Postgres silently cuts a longer name, which could make two names the same.
const max_name_size = 63

// Other punctuation is refused because drivers take characters such as % and ? for placeholders.
fn is_plain(c: u8) -> Bool {
  c.is_letter() or c.is_digit() or c is '_' | '-' | ' ' or c >= 128
}

fn check_name(name: Str) fails SchemaError {
  if not (name.bytes.all(is_plain) and 1 <= name.size <= max_name_size) { fail :bad_name(name) }
}

fn check_field_name(kind: Str, field: Str) fails SchemaError {
  check_name(field)
  if [id_column, kind_column].any(name => field.equals_no_case_ascii(name)) {
    fail :reserved_field(kind, field)
  }

  if system_columns.has(field) { fail :system_column(kind, field) }
}

// Postgres adds these to every table. It tells cases apart in a quoted name, so `xMin` is free.
const system_columns: List<Text> = ["cmax", "cmin", "ctid", "tableoid", "xmax", "xmin"]

// SQLite refuses to create a table in its own prefix. Postgres would create a pg_class, and then
// send every statement to its own. It also puts indexes among the tables, and names those of a
// table `a` as a_pkey and a_kind_id_key, followed by a number if that's taken.
fn is_reserved_table(name: Str) -> Bool {
  unnumbered = name.trim_end_chars(digits)
  name.lower_ascii().starts_with("sqlite_")
    or name.starts_with("pg_")
    or unnumbered.ends_with("_pkey")
    or unnumbered.ends_with("_{kind_column}_{id_column}_key")
}

const digits = ascii_set("0123456789")

// SQLite's cascade calls the deleted row `old`, so it would match every row of such a table.
fn is_reserved_joined_table(name: Str) -> Bool { name.equals_no_case_ascii("old") }

// Checks the table that each kind names, even one that won't be made.
fn check_table_names(kinds: [Kind]) fails SchemaError {
  claim if succeeds {
    every a in kinds {
      every b in kinds { are_apart(a, b) }
    }
  }

  var names = List<Text>()
  for at, kind in kinds {
    invariant every i in 0..at {
      kinds[i].parent is some(:shared(_)) or names.has(own_table(kinds[i]))
    }

    invariant if all_differ(names) {
      every i in 0..at {
        every j in 0..at { are_apart(kinds[i], kinds[j]) }
      }
    }

    if kind.parent is some(:shared(_)) {
      if kind.table is not none { fail :shared_kind_names_table(kind.name) }
    } else {
      table = kind.table_name()
      check_name(table)
      if is_reserved_table(table) { fail :reserved_table(kind.name, table) }
      names.push(table)
    }
  }

  if repeated_name(names) is some(name) { fail :repeated_table(name) }
}

// Checks what only shows once the tables are derived: which fields meet in one, and which are made.
fn check_derived_names(tables: Map<Text, Table>) fails SchemaError {
  for name, table in tables {
    if repeated_name(table.columns.keys()) is some(column) { fail :column_clash(name, column) }
    if table.parent is not none and is_reserved_joined_table(name) {
      fail :reserved_joined_table(name)
    }
  }
}

// This ignores ASCII case, as SQLite does even in a quoted name.
fn repeated_name(names: [Text]) -> Text? {
  claim if result is none { all_differ(names) }

  var seen = Set<Text>()
  for name in names {
    if not seen.add(name.lower_ascii()) { return name }
  }

  none
}

spec fn all_differ(names: [Text]) -> Bool {
  every i in 0..names.size {
    every j in 0..i { names[i] != names[j] }
  }
}

// Two kinds don't name the same table.
spec fn are_apart(a: Kind, b: Kind) -> Bool {
  a.name == b.name
    or a.parent is some(:shared(_))
    or b.parent is some(:shared(_))
    or own_table(a) != own_table(b)
}
