// Works out where the records of one kind are kept.

part of subtypes

type Layout {
  // The names of the kind's ancestors, from the root down, and then its own.
  lineage: List<Text>,
  is_abstract: Bool,
  // A record has one row in each of these tables, and each extends the one before it.
  tables: Set<Text>,
  // The kind's fields by name, including those that it inherits.
  fields: Map<Text, StoredField>,
}
  claim not @tables.is_empty()
  claim every _, field in @fields { @tables.has(field.table) }

type StoredField { table: Text, holds: ValueType, is_optional: Bool }

// Lays out the last kind of a lineage, by following each choice of storage from the root down.
fn layout_of(lineage: [Kind]) -> Layout fails SchemaError {
  require not lineage.is_empty() and lineage[0].parent is none

  var tables = Set<Text>(), fields = Map<Text, StoredField>(), table = ""
  for kind in lineage {
    match kind.parent {
      some(:shared(_)) => {}
      some(:joined(_)) => table = kind.table_name()
      some(:separate(_)) | none => {
        table = kind.table_name()
        tables.clear()
        for _, edit inherited in fields { inherited.table = table }
      }
    }

    tables.add(table)
    for field in kind.fields {
      if fields.has(field.name) { fail :repeated_field(kind.name, field.name) }
      fields[field.name] = StoredField { table, holds: field.holds, is_optional: field.is_optional }
    }
  }

  is_abstract = lineage[lineage.size - 1].is_abstract
  Layout { lineage: lineage.map(kind => kind.name), is_abstract, tables, fields }
}
