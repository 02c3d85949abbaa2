// Maps a hierarchy of record kinds onto shared, joined or separate tables, and identifies each
// record's kind again from the rows that come back.

pub module

part checks, creates, edit_statements, edits, failures, ids, kinds, layouts, leftovers, literals
part locks, names, records, removals, rows, search, selects, statements, tables, triggers, writes
part proofs/lineages

import codec
import fnv
import json { Json }

// A hierarchy of kinds that has been checked, and the tables that hold it.
pub type Schema {
  layouts: Map<Text, Layout>,
  // The tables by name. Each comes after the one that it extends.
  pub readonly tables: Map<Text, Table>,
}
  claim tables_suit(@tables, @layouts)

// Checks the description of a hierarchy, and derives its tables. The kinds may be in any order.
pub fn Schema.new(kinds: [Kind]) -> Schema fails SchemaError {
  // The schema has just these kinds, and each is itself and whatever its parent is.
  claim if succeeds {
    every name: Text {
      result.has_kind(name) == any kind in kinds { kind.name == name }
    }
  }

  claim if succeeds {
    every kind in kinds { result.is_concrete(kind.name) == not kind.is_abstract }
  }

  claim if succeeds {
    every kind in kinds {
      every ancestor: Text {
        result.is_a(kind.name, ancestor)
          == (ancestor == kind.name
            or (kind.parent is some(link) and result.is_a(link.kind(), ancestor)))
      }
    }
  }

  // Each kind has the tables and the fields that its description and its parent's give it.
  claim if succeeds {
    every kind in kinds {
      has_its_tables(kind, result.layouts) and has_its_fields(kind, result.layouts)
    }
  }

  // So however it's stored, a kind never loses a field of an ancestor's.
  claim if succeeds {
    every kind in kinds {
      every ancestor in kinds {
        if result.is_a(kind.name, ancestor.name) {
          result.layouts[kind.name].has_fields_of(ancestor)
        }
      }
    }
  }

  // Each default is a value of its field's type that both databases can store.
  claim if succeeds {
    every kind in kinds {
      every field in kind.fields { has_valid_default(field) }
    }
  }

  // No field loses its default, or gets another's, wherever a descendant keeps it.
  claim if succeeds {
    every kind in kinds {
      every ancestor in kinds {
        if not kind.is_abstract and result.is_a(kind.name, ancestor.name) {
          every field in ancestor.fields { shows_default(result.tables, kind.name, field) }
        }
      }
    }
  }

  by_name = index_kinds(kinds)
  check_root(kinds)
  check_table_names(kinds)
  layouts = lay_out_kinds(by_name)
  tables = derive_tables(layouts)
  check_derived_names(tables)
  prove every kind in kinds {
    every ancestor in kinds {
      if not kind.is_abstract and layouts[kind.name].lineage.has(ancestor.name) {
        every field in ancestor.fields { shows_default(tables, kind.name, field) }
      }
    }
  } by {
    columns_show_defaults(tables, kind.name, layouts[kind.name], ancestor)
  }

  Schema { layouts, tables }
}

pub fn Schema.has_kind(self, kind: Str) -> Bool { @layouts.has(kind) }

// Whether `kind` is `ancestor` or one of its descendants. It's false if either is unknown.
pub fn Schema.is_a(self, kind: Str, ancestor: Str) -> Bool {
  @layouts.get(kind) is some(layout) and layout.lineage.has(ancestor)
}

// Whether there can be records of exactly this kind, which is so unless it's abstract or unknown.
pub fn Schema.is_concrete(self, kind: Str) -> Bool {
  @layouts.get(kind) is some(layout) and not layout.is_abstract
}

// The tables in which a record of this kind has a row, parents first. There are none unless the
// kind is concrete.
pub fn Schema.tables_of(self, kind: Str) -> List<Text> {
  if @is_concrete(kind) { @layouts[kind].tables.keys() } else { [] }
}
