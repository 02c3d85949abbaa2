// Shows that following a lineage from the root gives a kind what its parent has, plus its own part.

part of subtypes

spec fn is_laid_out(by_name: Map<Text, Kind>, layout: Layout) -> Bool {
  layout.tables.keys() == tables_along(by_name, layout.lineage)
    and (every name: Text {
      identical(layout.fields.get(name), field_along(by_name, layout.lineage, name))
    })
    and are_new(by_name, layout.lineage)
}

spec fn last_kind(by_name: Map<Text, Kind>, lineage: [Text]) -> Kind? {
  by_name.get(try lineage.last())
}

spec fn tables_along(by_name: Map<Text, Kind>, lineage: [Text]) -> [Text] {
  kind = last_kind(by_name, lineage) else return []
  match kind.parent {
    some(:shared(_)) => tables_along(by_name, lineage[..lineage.size - 1])
    some(:joined(_)) => tables_along(by_name, lineage[..lineage.size - 1]) + [own_table(kind)]
    some(:separate(_)) | none => [own_table(kind)]
  }
}

spec fn stored_in(table: Text, field: Field) -> StoredField {
  StoredField { table, holds: field.holds, is_optional: field.is_optional, default: field.default }
}

spec fn field_along(by_name: Map<Text, Kind>, lineage: [Text], name: Text) -> StoredField? {
  kind = try last_kind(by_name, lineage)
  if kind.fields.find_where(field => field.name == name) is some(at) {
    return stored_in(try tables_along(by_name, lineage).last(), kind.fields[at])
  }

  field = try field_along(by_name, lineage[..lineage.size - 1], name)
  if kind.parent is some(:separate(_)) {
    StoredField { ..field, table: own_table(kind) }
  } else {
    field
  }
}

spec fn inherited_along(by_name: Map<Text, Kind>, lineage: [Text], name: Text) -> StoredField? {
  kind = try last_kind(by_name, lineage)
  field = try field_along(by_name, lineage[..lineage.size - 1], name)
  if kind.parent is some(:separate(_)) {
    StoredField { ..field, table: own_table(kind) }
  } else {
    field
  }
}

// None of the last kind's fields hides another, or is hidden.
spec fn are_new(by_name: Map<Text, Kind>, lineage: [Text]) -> Bool {
  kind = last_kind(by_name, lineage) else return false
  table = tables_along(by_name, lineage).last() else return false
  every field in kind.fields {
    inherited_along(by_name, lineage, field.name) is none
      and identical(field_along(by_name, lineage, field.name), some(stored_in(table, field)))
  }
}

proof fn table_is_new(by_name: Map<Text, Kind>, lineage: [Text], at: Int) {
  require 0 <= at < lineage.size, is_lineage(by_name, lineage[lineage.size - 1], lineage)
  require every name, kind in by_name { kind.name == name }
  require every _, a in by_name {
    every _, b in by_name { are_apart(a, b) }
  }

  claim by_name[lineage[at]].parent is some(:shared(_))
    or not tables_along(by_name, lineage[..at]).has(own_table(by_name[lineage[at]]))

  prove every i in 0..at { lineage[i] != lineage[at] } by {
    if lineage[i] == lineage[at] {
      lineage_is_unique(by_name, lineage[at], lineage[..i + 1], lineage[..at + 1])
    }
  }

  if not (by_name[lineage[at]].parent is some(:shared(_))) {
    tables_have_owners(by_name, lineage[..at], own_table(by_name[lineage[at]]))
  }
}

proof fn tables_have_owners(by_name: Map<Text, Kind>, lineage: [Text], table: Text) {
  require every name in lineage {
    by_name.get(name) is some(kind)
      and (kind.parent is some(:shared(_)) or own_table(kind) != table)
  }

  claim not tables_along(by_name, lineage).has(table)

  if lineage.size > 0 {
    tables_have_owners(by_name, lineage[..lineage.size - 1], table)
  }
}

proof fn follows_parent(by_name: Map<Text, Kind>, layouts: Map<Text, Layout>, kind: Kind) {
  require identical(by_name.get(kind.name), some(kind)), layouts.has(kind.name)
  require is_laid_out(by_name, layouts[kind.name])
  require layouts[kind.name].lineage == ancestors(kind, layouts) + [kind.name]
  require kind.parent is none
    or (kind.parent is some(link)
      and layouts.get(link.kind()) is some(parent)
      and is_laid_out(by_name, parent))
  claim has_its_tables(kind, layouts)
  claim has_its_fields(kind, layouts)
}

proof fn fields_are_inherited(
  by_name: Map<Text, Kind>,
  layouts: Map<Text, Layout>,
  name: Text,
  ancestor: Kind,
) {
  require every each: Text { layouts.has(each) == by_name.has(each) }
  require every each, kind in by_name {
    kind.name == each
      and has_its_fields(kind, layouts)
      and layouts[each].lineage == ancestors(kind, layouts) + [each]
  }

  require by_name.has(name),
    identical(by_name.get(ancestor.name), some(ancestor)),
    layouts[name].lineage.has(ancestor.name)
  claim layouts[name].has_fields_of(ancestor)
  decreases layouts[name].lineage.size

  if name != ancestor.name and by_name[name].parent is some(link) {
    fields_are_inherited(by_name, layouts, link.kind(), ancestor)
    prove every field in ancestor.fields {
      inherited_field(by_name[name], layouts, field.name) is not none
    }
  }
}
