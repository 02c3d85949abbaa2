// Writes the SQL that keeps a removal to one copy of a hierarchy. A *place* is a Postgres schema or
// a SQLite database. A table's name means the one in the first place that has it, so a name that
// one copy lacks can mean a table of another's.

part of subtypes

// The query has a row for each table with one of the names, in any place. `is_used` says whether
// it's the one that the name means.
fn places_sql(names: [Text], dialect: Dialect) -> Text {
  match dialect {
    :postgres => "select relnamespace as place, pg_table_is_visible(oid) as is_used from pg_class"
      + " where relname in ({texts_sql(names)})"
    // SQLite looks in its temporary database first, whose `seq` is 1. Without `temp.`, a table that
    // had a pragma's name would hide it.
    :sqlite => "select d.seq as place,"
      + " rank() over (partition by lower(t.name) order by d.seq <> 1, d.seq) = 1 as is_used"
      + " from temp.pragma_database_list as d cross join temp.pragma_table_list as t"
      + " where t.schema = d.name and t.name collate nocase in ({texts_sql(names)})"
  }
}

// A place has another copy if some of its tables are passed over, so none of them may be used.
fn check_one_copy_sql(tables: [Text], id: Int, dialect: Dialect) -> Statement {
  is_mixed = "exists (select 1 from ({places_sql(tables, dialect)}) as places"
    + " group by place having count(distinct is_used) = 2)"

  why = "id {id} was not removed, since this copy lacks a table that another copy has"
  if_any_sql([is_mixed], failure_sql(why, dialect))
}

// Whether both names mean a table, and those are in the same place.
fn are_together_sql(a: Text, b: Text, dialect: Dialect) -> Text {
  "exists (select 1 from ({places_sql([a, b], dialect)}) as places"
    + " where is_used group by place having count(*) = 2)"
}

// Whether the name in this column means a table.
fn names_a_table_sql(column: Str, dialect: Dialect) -> Text {
  match dialect {
    :postgres => "to_regclass(quote_ident({column})) is not null"
    :sqlite => "exists (select 1 from temp.pragma_table_list({column}))"
  }
}
