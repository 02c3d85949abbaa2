// Writes the SQL that makes edits of one record take turns.
//
// On Postgres, an edit locks the record's first row before it reads or writes any other, so two of
// them can't deadlock. An advisory lock on the id would be simpler, but a server only has room for
// some thousands, and one could deadlock with the row locks that the caller's own writes take.

part of subtypes

// An edit starts with the lock that its writes will need, since two transactions can deadlock over
// one that's strengthened later. The weak one lets others go on referring to the row, but is only
// enough if the row keeps its keys, and the kind is part of one.
const weak_lock = "for no key update"
const strong_lock = "for update"

// Locks the id's first row, which is looked for in `table` before any other.
fn Schema.lock_sql(self, table: Str, id: Int, lock: Str, dialect: Dialect) -> Statement {
  own = quoted(table)
  match dialect {
    // The search is only run if it's needed, since it reads the other tables, and some pools close
    // a connection after a `do`.
    :postgres => Statement {
      text: "select 1 from {own} where {quoted(id_column)} = $1 {lock}",
      values: [:int(id)],
      if_empty: :run(@find_and_lock_sql(id, lock)),
    }
    // This writes no row, but takes the write lock. SQLite only waits for that in a transaction
    // that hasn't read yet, and some drivers only begin one at the first write.
    :sqlite => Statement {
      text: "update {own} set {quoted(kind_column)} = {quoted(kind_column)} where 0",
    }
  }
}

// A query that waits for a row finds nothing if that's deleted, though the transaction which it
// waited for may have stored the record again, in any table. So this looks until it has locked a
// row, or nothing has changed between two looks. A row's xmin is the transaction that wrote it.
fn Schema.find_and_lock_sql(self, id: Int, lock: Str) -> Text {
  rows = @first_tables().map(table => row_sql(table, id))
  """
    do $$
    declare earlier xid[]; latest xid[];
    begin
      loop
        {rows.map(row => "perform {row} {lock}; exit when found;").join("\n    ")}
        latest := array[{rows.map(row => "(select xmin {row})").join(", ")}];
        exit when latest = earlier;
        earlier := latest;
      end loop;
    end
    $$ language plpgsql
    """
}
