// Maps a hierarchy of record kinds onto shared, joined or separate tables, and identifies each
// record's kind again from the rows that come back.

pub module

part kinds

import json { Json }

// A hierarchy of kinds that has been checked.
pub type Schema { layouts: Map<Text, Layout> }

// The names of a kind's ancestors, from the root down, and then its own.
type Layout { lineage: List<Text> }

// Checks the description of a hierarchy. The kinds may be in any order.
pub fn Schema.new(kinds: [Kind]) -> Schema fails SchemaError {
  by_name = index_kinds(kinds)
  var layouts = Map<Text, Layout>()
  for kind in kinds {
    layouts[kind.name] = Layout { lineage: lineage_of(kind, by_name).map(each => each.name) }
  }

  Schema { layouts }
}

// Whether `kind` is `ancestor` or one of its descendants. It's false if either is unknown.
pub fn Schema.is_a(self, kind: Str, ancestor: Str) -> Bool {
  @layouts.get(kind) is some(layout) and layout.lineage.has(ancestor)
}
