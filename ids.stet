// Writes the SQL that keeps two records from having one id, when they begin in different tables.
//
// An id table has a row for each record, which names the table that the record begins in. Triggers
// on those tables keep it up to date. Its primary key also settles a race between two Postgres
// transactions, which a look at the other tables couldn't.

part of subtypes

type IdTable { name: Text, first_tables: List<Text> }

const table_column = "first_table"

// Returns the statements that add the id table to a database that was made without it. Run them in
// order, in one transaction. One of them fails if two records already have the same id.
pub fn Schema.add_id_table_sql(self, dialect: Dialect) -> List<Text> {
  ids = @id_table() else return []

  // The triggers come first, since Postgres then holds off other writers until the commit.
  ids.create_sql(dialect) + ids.first_tables.map(table => {
    "insert into {quoted(ids.name)} select {id_column}, '{table}' from {quoted(table)}"
  })
}

// The tables that a record can begin in.
fn Schema.first_tables(self) -> List<Text> {
  @tables.keys().filter(name => @tables[name].parent is none).sorted()
}

// There's none if every record begins in one table, whose primary key is then enough.
fn Schema.id_table(self) -> IdTable? {
  first_tables = @first_tables()
  if first_tables.size < 2 { return none }
  IdTable { name: id_table_name(first_tables[0]), first_tables }
}

// It's named after a table, since another hierarchy could have the same kinds but not the same
// tables. No name in a description has a dot. Postgres would cut a long name short, so a hash
// stands for the part that doesn't fit.
fn id_table_name(table: Str) -> Text {
  name = "{table}.ids"
  if name.size <= max_name_size { return name }
  ending = ".{fnv.hash_64(table).hex(16)}.ids"
  "{table.first_bytes(max_name_size - ending.size)}{ending}"
}

fn IdTable.create_sql(self, dialect: Dialect) -> List<Text> {
  table = "create table {quoted(@name)} (\n"
    + "  {column_sql(id_column, :int, dialect)} primary key,\n"
    + "  {column_sql(table_column, :text, dialect)} not null\n)"

  match dialect {
    :postgres => [table] + @function_sql() + @first_tables.flat_map(each => @postgres_sql(each))
    :sqlite => ["{table} strict, without rowid"] + @first_tables.flat_map(each => @sqlite_sql(each))
  }
}

// The triggers refuse a taken id themselves, since an `or replace` or an `or ignore` on the write
// would override the id table's key. A `replace` runs no delete trigger, so this table may have
// the id already.
fn IdTable.sqlite_sql(self, table: Str) -> List<Text> {
  ids = quoted(@name)
  free: List<Text> = ["delete from {ids} where {id_column} = old.{id_column}"]
  reserve: List<Text> = [
    "{refusal_sql("UNIQUE constraint failed: {@name}.{id_column}")} from {ids} as other"
      + " where {has_new_id} and other.{table_column} <> '{table}'",
    "insert into {ids} values (new.{id_column}, '{table}') on conflict do nothing",
  ]

  [
    trigger_sql(table, "id_insert", "insert", reserve),
    trigger_sql(table, "id_update", "update of {id_column}", free + reserve),
    trigger_sql(table, "id_delete", "delete", free),
  ]
}

// Like a foreign key, the function works whatever the writer's rights and search path. It has its
// owner's rights, so it only looks in the written table's schema, and nobody else may attach it to
// a table. Dropping the tables leaves it behind, so it may be there already.
fn IdTable.function_sql(self) -> List<Text> {
  name = quoted(@name)
  function = """
    create or replace function {name}() returns trigger as $$
    begin
      perform set_config('search_path', quote_ident(tg_table_schema) || ', pg_temp', true);
      if tg_op = 'TRUNCATE' then
        delete from {name} as ids where ids.{table_column} = tg_argv[0];
      end if;
      if tg_op in ('UPDATE', 'DELETE') then
        delete from {name} as ids where ids.{id_column} = old.{id_column};
      end if;
      if tg_op in ('UPDATE', 'INSERT') then
        insert into {name} values (new.{id_column}, tg_argv[0]);
      end if;
      return null;
    end
    $$ language plpgsql security definer set search_path = pg_catalog, pg_temp
    """

  [function, "revoke all on function {name}() from public"]
}

fn IdTable.postgres_sql(self, table: Str) -> List<Text> {
  on = "on {quoted(table)}"
  call = "execute function {quoted(@name)}('{table}')"
  is_changed = "old.{id_column} <> new.{id_column}"
  [
    "create trigger \"ids.write\" after insert or delete {on} for each row {call}",
    "create trigger \"ids.update\" after update {on} for each row when ({is_changed}) {call}",
    "create trigger \"ids.truncate\" after truncate {on} {call}",
  ]
}
