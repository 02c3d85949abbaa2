// Writes the SQL that removes an id, whatever state its rows are in.
//
// A *place* is a Postgres schema or a SQLite database. A table's name means the one in the first
// place that has it, so a name that one copy of a hierarchy lacks can mean a table of another's. A
// removal has to keep to one copy.

part of subtypes

// Returns the statements that remove every row that has an id, and free it. None of them is stale.
// On Postgres, one fails if a security policy on any of the tables binds the writer.
pub fn Schema.remove_sql(self, id: Int, dialect: Dialect) -> List<Statement> {
  if @tables.is_empty() { return [] }
  tables = @plan_remove(id).deleted

  // There's no record to go by, so the lock starts with any table that one can begin in.
  var statements: List<Statement> = [@lock_sql(@first_tables()[0], id, strong_lock, dialect)]

  // It takes two tables to mix up two copies.
  if tables.size > 1 { statements.push(check_one_copy_sql(tables, id, dialect)) }

  match dialect {
    :postgres => {
      statements.append(@locking_deletes_sql(tables, id))
      statements.push(check_no_policy_sql(tables, id))
      statements.push(@check_removed_sql(id))
    }
    :sqlite => {
      statements.append(deletes_sql(tables, id, dialect))
      statements.push(check_gone_sql(@tables.keys(), id, dialect))
    }
  }

  if @id_table() is some(ids) { statements.push(ids.free_sql(id, dialect)) }
  statements
}

// A place has another copy if some of its tables are passed over, so none of them may be used.
fn check_one_copy_sql(tables: [Text], id: Int, dialect: Dialect) -> Statement {
  is_mixed = "exists (select 1 from ({places_sql(tables, dialect)}) as places"
    + " group by place having count(distinct is_used) = 2)"

  why = "id {id} was not removed, since this copy lacks a table that another copy has"
  run_if_any([is_mixed], failure_sql(why, dialect))
}

// On Postgres, a removal that found nothing to lock may meet a record that was stored since. So its
// delete of a joined row locks the first row that it sees, if any, as it works out which id to look
// for.
fn Schema.locking_deletes_sql(self, tables: [Text], id: Int) -> List<Statement> {
  first_of = @first_table_of_each()
  column = quoted(id_column)
  tables.map(table => {
    first = first_of[table]
    if table == first { return delete_row_sql(table, id, :postgres) }
    locked = "select {column} from {quoted(first)} where {column} = $1 for update"
    text = "delete from {quoted(table)} where {column} = coalesce(({locked}), $2)"
    Statement { text, values: [:int(id), :int(id)] }
  })
}

// For each table, the one in which its records begin.
fn Schema.first_table_of_each(self) -> Map<Text, Text> {
  var first_of = Map<Text, Text>()
  for name, table in @tables {
    first_of[name] = if table.parent is some(parent) { first_of[parent] } else { name }
  }

  first_of
}

// A removal can't tell a hidden row from none. This runs after its deletes, whose locks keep anyone
// from turning a policy on or off.
fn check_no_policy_sql(tables: [Text], id: Int) -> Statement {
  why = "id {id} was not removed, since a security policy may hide its rows"
  run_if_any(tables.map(has_policy_sql), failure_sql(why, :postgres))
}

// If a removal on Postgres found no first row to lock, another transaction may have stored one
// since. That's no error, so the row gets a second delete, under a lock, which cascades. A joined
// row that has its first row is part of a still newer record.
fn Schema.check_removed_sql(self, id: Int) -> Statement {
  steps = @tables.map((name, table) => {
    is_left = exists_sql(name, id)
    if table.parent is some(parent) {
      raise_if_sql("{is_left} and not {exists_sql(parent, id)}", kept_a_row(id))
    } else {
      row = row_sql(name, id)
      check = raise_if_sql(is_left, kept_a_row(id))
      "perform {row} for update; if found then delete {row}; {check} end if;"
    }
  })

  run_if_any(@tables.keys().map(table => exists_sql(table, id)), block_sql(steps))
}

// Frees an id that was left taken, which no trigger will do. This copy may have no id table, and a
// Postgres writer may have no rights to it, so the query returns a row if it has to be left alone.
fn IdTable.free_sql(self, id: Int, dialect: Dialect) -> Statement {
  var may_free: List<Text> = [are_together_sql(@name, @first_tables[0], dialect)]

  // A newer description may have added a table, whose record this one can't see.
  is_known = "{table_column} in ({texts_sql(@first_tables)})"
  var is_unused: List<Text> = ["({is_known} or not {names_a_table_sql(table_column, dialect)})"]

  if dialect is :postgres {
    for right in ["select", "delete"] {
      may_free.push("has_table_privilege(to_regclass('{quoted(@name)}'), '{right}')")
    }

    // Another transaction may have stored a record since the rows were deleted.
    for table in @first_tables { is_unused.push("not {exists_sql(table, id)}") }
  }

  Statement {
    text: "select 1 where ({may_free.join(" and ")}) is not true",
    if_empty: :run("delete {row_sql(@name, id)} and {is_unused.join(" and ")}"),
  }
}

// The query has a row for each table with one of the names, in any place. `is_used` says whether
// it's the one that the name means.
fn places_sql(names: [Text], dialect: Dialect) -> Text {
  match dialect {
    :postgres => "select relnamespace as place, pg_table_is_visible(oid) as is_used from pg_class"
      + " where relname in ({texts_sql(names)})"
    // SQLite looks in its temporary database first, whose `seq` is 1. Without `temp.`, a table that
    // had a pragma's name would hide it.
    :sqlite => "select d.seq as place,"
      + " rank() over (partition by lower(t.name) order by d.seq <> 1, d.seq) = 1 as is_used"
      + " from temp.pragma_database_list as d cross join temp.pragma_table_list as t"
      + " where t.schema = d.name and t.name collate nocase in ({texts_sql(names)})"
  }
}

// Whether both names mean a table, and those are in the same place.
fn are_together_sql(a: Text, b: Text, dialect: Dialect) -> Text {
  "exists (select 1 from ({places_sql([a, b], dialect)}) as places"
    + " where is_used group by place having count(*) = 2)"
}

// Whether the name in this column means a table.
fn names_a_table_sql(column: Str, dialect: Dialect) -> Text {
  match dialect {
    :postgres => "to_regclass(quote_ident({column})) is not null"
    :sqlite => "exists (select 1 from temp.pragma_table_list({column}))"
  }
}
