// Works out where the records of one kind are kept.

part of subtypes

type Layout {
  // The names of the kind's ancestors, from the root down, and then its own.
  lineage: List<Text>,
  is_abstract: Bool,
  // A record has one row in each of these tables, and each extends the one before it.
  tables: Set<Text>,
  // The kind's fields by name, including those that it inherits.
  fields: Map<Text, StoredField>,
}
  claim not @tables.is_empty()
  claim every _, field in @fields { @tables.has(field.table) }

type StoredField { table: Text, holds: ValueType, is_optional: Bool, default: Value? }

fn lay_out_kinds(by_name: Map<Text, Kind>) -> Map<Text, Layout> fails SchemaError {
  proved require every name, kind in by_name { kind.name == name }
  proved require every _, a in by_name {
    every _, b in by_name { are_apart(a, b) }
  }

  claim if succeeds {
    every _, kind in by_name { has_its_tables(kind, result) }
  }

  claim if succeeds {
    every _, kind in by_name { has_its_fields(kind, result) }
  }

  claim if succeeds {
    every name, _ in by_name {
      every _, ancestor in by_name {
        if result[name].lineage.has(ancestor.name) { result[name].has_fields_of(ancestor) }
      }
    }
  }

  claim if succeeds {
    every name: Text { result.has(name) == by_name.has(name) }
  }

  claim if succeeds {
    every name, kind in by_name {
      result[name].is_abstract == kind.is_abstract
        and result[name].lineage == ancestors(kind, result) + [name]
    }
  }

  var layouts = Map<Text, Layout>()
  for name, _ in by_name {
    invariant every done: Text {
      layouts.has(done) == (by_name.has(done) and not _rest.has(done))
    }

    invariant every done, layout in layouts {
      is_lineage(by_name, done, layout.lineage) and layout.is_abstract == by_name[done].is_abstract
    }

    invariant every _, layout in layouts { is_laid_out(by_name, layout) }

    layouts[name] = layout_of(lineage_of(name, by_name), by_name)
  }

  prove every name, kind in by_name {
    layouts[name].lineage == ancestors(kind, layouts) + [name]
  } by {
    lineage = layouts[name].lineage
    if kind.parent is some(link) {
      lineage_is_unique(by_name, link.kind(), lineage[..lineage.size - 1], ancestors(kind, layouts))
    }
  }

  prove every _, kind in by_name {
    has_its_tables(kind, layouts) and has_its_fields(kind, layouts)
  } by {
    follows_parent(by_name, layouts, kind)
  }

  prove every name, _ in by_name {
    every _, ancestor in by_name {
      if layouts[name].lineage.has(ancestor.name) { layouts[name].has_fields_of(ancestor) }
    }
  } by {
    fields_are_inherited(by_name, layouts, name, ancestor)
  }

  layouts
}

spec fn ancestors(kind: Kind, layouts: Map<Text, Layout>) -> [Text] {
  if kind.parent is some(link) and layouts.get(link.kind()) is some(parent) {
    parent.lineage
  } else {
    []
  }
}

// Lays out the last kind of a lineage, by following each choice of storage from the root down.
fn layout_of(take lineage: List<Text>, by_name: Map<Text, Kind>) -> Layout fails SchemaError {
  require not lineage.is_empty()
  proved require is_lineage(by_name, lineage[lineage.size - 1], lineage)
  proved require every name, kind in by_name { kind.name == name }
  proved require every _, a in by_name {
    every _, b in by_name { are_apart(a, b) }
  }

  claim if succeeds { is_laid_out(by_name, result) }
  claim if succeeds {
    result.lineage == old lineage
      and result.is_abstract == by_name[result.lineage[result.lineage.size - 1]].is_abstract
  }

  var tables = Set<Text>(), fields = Map<Text, StoredField>(), table = ""
  for at, name in lineage {
    // These are the tables and fields of the kind before this one.
    invariant tables.keys() == tables_along(by_name, lineage[..at])
    invariant at == 0 or tables.keys().last() == table
    invariant every each: Text {
      identical(fields.get(each), field_along(by_name, lineage[..at], each))
    }

    invariant at == 0 or are_new(by_name, lineage[..at])

    kind = by_name[name]
    proof table_is_new(by_name, lineage, at)
    match kind.parent {
      some(:shared(_)) => {}
      some(:joined(_)) => table = kind.table_name()
      some(:separate(_)) | none => {
        table = kind.table_name()
        tables.clear()
        for _, edit moved in fields { moved.table = table }
      }
    }

    tables.add(table)
    prove tables.keys() == tables_along(by_name, lineage[..at + 1])

    spec inherited = fields
    for done, field in kind.fields {
      invariant every i in 0..done {
        not inherited.has(kind.fields[i].name)
          and identical(fields.get(kind.fields[i].name), some(stored_in(table, kind.fields[i])))
      }

      invariant every each: Text {
        (any i in 0..done { kind.fields[i].name == each })
          or identical(fields.get(each), inherited.get(each))
      }

      if fields.has(field.name) { fail :repeated_field(kind.name, field.name) }
      Field { holds, is_optional, default, .. } = field
      fields[field.name] = StoredField { table, holds, is_optional, default }
    }
  }

  is_abstract = by_name[lineage[lineage.size - 1]].is_abstract
  Layout { lineage, is_abstract, tables, fields }
}

spec fn own_table(kind: Kind) -> Text { kind.table else kind.name }

// A shared kind has its parent's tables, a joined one adds its own, and any other has just its own.
spec fn has_its_tables(kind: Kind, layouts: Map<Text, Layout>) -> Bool {
  layout = layouts.get(kind.name) else return false
  link = kind.parent else return layout.tables.keys() == [own_table(kind)]
  parent = layouts.get(link.kind()) else return false
  match link {
    :shared(_) => layout.tables.keys() == parent.tables.keys()
    :joined(_) => layout.tables.keys() == parent.tables.keys() + [own_table(kind)]
    :separate(_) => layout.tables.keys() == [own_table(kind)]
  }
}

// A kind has its own fields, in its last table, and its parent's, and no others. Those that it
// inherits stay where its parent has them, unless it's separate.
spec fn has_its_fields(kind: Kind, layouts: Map<Text, Layout>) -> Bool {
  layout = layouts.get(kind.name) else return false
  (every field in kind.fields {
    layout.fields.get(field.name) is some(stored)
      and stored.holds == field.holds
      and stored.is_optional == field.is_optional
      and identical(stored.default, field.default)
      and layout.tables.keys().last() == stored.table
      and inherited_field(kind, layouts, field.name) is none
  })
    and every name: Text {
      (any field in kind.fields { field.name == name })
        or identical(layout.fields.get(name), inherited_field(kind, layouts, name))
    }
}

spec fn inherited_field(kind: Kind, layouts: Map<Text, Layout>, name: Text) -> StoredField? {
  link = try kind.parent
  field = try (try layouts.get(link.kind())).fields.get(name)
  if link is :separate(_) { StoredField { ..field, table: own_table(kind) } } else { field }
}

spec fn Layout.has_fields_of(self, kind: Kind) -> Bool {
  every field in kind.fields {
    @fields.get(field.name) is some(stored)
      and stored.holds == field.holds
      and stored.is_optional == field.is_optional
      and identical(stored.default, field.default)
  }
}
