# Notes

## Open questions
None.

## Rules that must always hold
1. A record comes back with exactly its own id, kind and values, in whatever order its rows arrive, and whatever defaults the tables had when the package wrote it.
2. Rows that claim two kinds, such as a car and a truck, are never read as a record. Nor are those of a record that lacks a row, such as its parent row.
3. A search for a kind finds each record of that kind or a descendant exactly once, and nothing else.
4. No value is dropped or made up: a record or a row that doesn't fit its kind is rejected.
5. The tables and their checks accept every valid record whose id no stored record has, within the limits that README.md gives. They refuse any row that no valid record has.
6. No two records in a database have the same id, however their kinds are stored. So no removal frees a stored record's id, even if a policy hides that record. Each hierarchy has its own ids.
7. A refused write changes nothing.
8. A stale copy never overwrites, deletes or brings back a record, and a copy that isn't stale is never taken for stale.
9. After a change, the record's rows are exactly those that storing the new record would give. A delete or a removal takes all of a record's rows or none, and fails with an error if it leaves one that the writer can see.
10. No change, delete or removal touches a record with another id, and no removal touches another copy of the hierarchy.
11. A default comes back from either database as exactly the value that the description gave, from every table that holds its field.

## Other rules
These are the ones that neither SPEC.md nor README.md gives.

**Descriptions**
- A schema has exactly one root. Its kinds may be listed in any order.
- A column that no record could use isn't made, though its field's default is still checked.
- A name has 1 to 63 bytes, which is all that Postgres keeps. It may have letters, digits, spaces, `_`, `-` and non-ASCII characters.
- No field is named `id` or `kind`, in any case, or has the name of a field that it inherits.
- No field is named `xmin`, `xmax`, `cmin`, `cmax`, `ctid` or `tableoid`. No table begins with `pg_`, or with `sqlite_` in any case, or ends in `_pkey` or `_kind_id_key`, with or without a number. A kind that shares a table may have such a name.
- A joined kind may have the table `old` if no record could use that table, since it's then never made.
- Two tables, or two columns of a table, can't differ only in ASCII case.
- Kinds in one table share a column if their fields have the same name. If the types differ, the description is refused.

**Values and rows**
- An int isn't taken for a float, but a query's result may give a bool as 0 or 1, as SQLite does.
- -0.0 and 0.0 are equal. So either matches the other in a copy, and fields with those two defaults can share a column, which has one of the two.
- A repeated row is rejected, even if the two are the same. A search rejects a stray value in any column of its tables.

**Tables and triggers**
- The package chooses the `id` and `kind` columns, so it can't be pointed at existing tables of another shape.
- Deleting a row in the database deletes the joined rows that extend it, unless SQLite's keys are off.
- SQLite's triggers are always made, even for a caller who turns its keys on.
- On SQLite, a joined row needs its parent row after every statement, even with the keys deferred. Its triggers report that as `FOREIGN KEY constraint failed`, with a trigger's error code.
- A table's triggers name the tables that it extends and that extend it, so drop them before you drop or rebuild one of those alone.
- An id that's taken in another table is reported as a repeated key of the id table: by SQLSTATE 23505 on Postgres, and on SQLite as `UNIQUE constraint failed`, with a trigger's error code.
- The id table's name, and those of its function and triggers, have a dot, which no name in a description has.

**Edits**
- A copy isn't stale if the record was changed and changed back, or deleted and stored again.
- A change that alters nothing still writes each row, so a user's own update triggers run.
- A refused change gives the first reason of these: the ids differ, the copy isn't valid, the new record isn't valid, or one of them has a NUL for Postgres.
- A delete or a change of kind fails if deleting a joined row makes a policy hide the record's first row.
- A removal leaves an id taken if the id table has it for a table that the description doesn't know, for as long as the connection can see a table of that name.
