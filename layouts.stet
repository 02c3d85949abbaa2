// Works out where the records of one kind are kept.

part of subtypes

type Layout {
  // The names of the kind's ancestors, from the root down, and then its own.
  lineage: List<Text>,
  is_abstract: Bool,
  // A record has one row in each of these tables, and each extends the one before it.
  tables: Set<Text>,
  // The kind's fields by name, including those that it inherits.
  fields: Map<Text, StoredField>,
}
  claim not @tables.is_empty()
  claim every _, field in @fields { @tables.has(field.table) }

type StoredField { table: Text, holds: ValueType, is_optional: Bool }

fn lay_out_kinds(by_name: Map<Text, Kind>) -> Map<Text, Layout> fails SchemaError {
  claim if succeeds {
    every name: Text { result.has(name) == by_name.has(name) }
  }

  claim if succeeds {
    every name, kind in by_name {
      result[name].is_abstract == kind.is_abstract
        and result[name].lineage == ancestors(kind, result) + [name]
    }
  }

  var layouts = Map<Text, Layout>()
  for name, _ in by_name {
    invariant every done: Text {
      layouts.has(done) == (by_name.has(done) and not _rest.has(done))
    }

    invariant every done, layout in layouts {
      is_lineage(by_name, done, layout.lineage) and layout.is_abstract == by_name[done].is_abstract
    }

    layouts[name] = layout_of(lineage_of(name, by_name), by_name)
  }

  prove every name, kind in by_name {
    layouts[name].lineage == ancestors(kind, layouts) + [name]
  } by {
    lineage = layouts[name].lineage
    if kind.parent is some(link) {
      lineage_is_unique(by_name, link.kind(), lineage[..lineage.size - 1], ancestors(kind, layouts))
    }
  }

  layouts
}

spec fn ancestors(kind: Kind, layouts: Map<Text, Layout>) -> [Text] {
  if kind.parent is some(link) and layouts.get(link.kind()) is some(parent) {
    parent.lineage
  } else {
    []
  }
}

// Lays out the last kind of a lineage, by following each choice of storage from the root down.
fn layout_of(take lineage: List<Text>, by_name: Map<Text, Kind>) -> Layout fails SchemaError {
  require not lineage.is_empty()
  claim if succeeds {
    result.lineage == old lineage
      and result.is_abstract == by_name[result.lineage[result.lineage.size - 1]].is_abstract
  }

  var tables = Set<Text>(), fields = Map<Text, StoredField>(), table = ""
  for name in lineage {
    kind = by_name[name]
    match kind.parent {
      some(:shared(_)) => {}
      some(:joined(_)) => table = kind.table_name()
      some(:separate(_)) | none => {
        table = kind.table_name()
        tables.clear()
        for _, edit inherited in fields { inherited.table = table }
      }
    }

    tables.add(table)
    for field in kind.fields {
      if fields.has(field.name) { fail :repeated_field(kind.name, field.name) }
      fields[field.name] = StoredField { table, holds: field.holds, is_optional: field.is_optional }
    }
  }

  is_abstract = by_name[lineage[lineage.size - 1]].is_abstract
  Layout { lineage, is_abstract, tables, fields }
}
