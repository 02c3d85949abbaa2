# Notes

## Open questions
None.

## Rules that must always hold
1. A record comes back from its rows with the same id, kind and values, in whatever order the rows arrive.
2. Rows that claim two kinds, such as a car and a truck, are never read as a record.
3. A record that lacks one of its rows, such as its parent row, is never read.
4. A search for a kind finds each record of that kind or a descendant exactly once, and nothing else.
5. No value is dropped or made up: a record or a row that doesn't fit its kind is rejected.
6. The tables and their checks accept every valid record, and refuse any row that no valid record has.
7. No two records in a database have the same id, however their kinds are stored. Each hierarchy has its own ids.
8. A valid record whose id no stored record has is always accepted, within the limits that README.md gives.
9. A refused write changes nothing.
10. A stale copy never overwrites, deletes or brings back a record, and a copy that isn't stale is never taken for stale.
11. After a change, the record's rows are exactly those that storing the new record would give. After a delete, or the removal of its id, there are none.
12. No change, delete or removal touches a record with another id.
13. A default comes back from either database as exactly the value that the description gave, from every table that holds its field.
14. A description with no defaults gives the same tables and, apart from its writes, the same SQL as it did before there were defaults.
15. A delete or a removal takes all of a record's rows or none. If it leaves one that the writer can see, it fails with an error.
16. No removal frees a stored record's id, even if a policy hides that record.
17. A removal from one copy of a hierarchy leaves every other copy alone.
18. A record that the package writes comes back with exactly its own values, whatever defaults the tables' columns have.

## Other rules
- The package chooses the `id` and `kind` columns, so it can't be pointed at existing tables of another shape. An id is a whole number that the caller chooses.
- A search finds the kind itself, as well as its descendants. It reads all of its tables' columns, to reject a stray value.
- Text with a NUL is valid, and SQLite stores it. An insert, a change or a delete for Postgres refuses it, which is an exception to rules 6 and 8.
- A schema has exactly one root. Its kinds may be listed in any order.
- An abstract kind has no records of its own. A table or column that no record could use isn't made.
- A name has 1 to 63 bytes, which is all that Postgres keeps. It may have letters, digits, spaces, `_`, `-` and non-ASCII characters.
- No field is named `id` or `kind`, in any case, or has the name of a field that it inherits.
- A name that one database refuses is refused for both. So no field is named `xmin`, `xmax`, `cmin`, `cmax`, `ctid` or `tableoid`. No table begins with `pg_`, or with `sqlite_` in any case, or ends in `_pkey` or `_kind_id_key`, with or without a number. A kind may, if it shares a table or names another.
- A joined kind may have the table `old` if no record could use that table, since it's then never made.
- Two tables, or two columns of a table, can't differ only in ASCII case.
- Kinds in one table share a column if their fields have the same name and type. If the types differ, or the defaults aren't equal, or only some have one, the description is refused.
- A default has exactly its field's type, and isn't NaN or text with a NUL. That holds for both databases, and even for a field that no record could use.
- Only the database fills in a default, for a plain insert that leaves its column out. The package never does: it refuses a record that lacks a required field, and writes a null for an optional one.
- A value has exactly its field's type, so an int isn't taken for a float. But a query's result may give a bool as 0 or 1, as SQLite does.
- NaN is refused, since SQLite would store a null. -0.0 is accepted, though SQLite returns 0.0, since the two are equal. That goes for a default too, so fields whose defaults are 0.0 and -0.0 can share a column, which has one of the two.
- A repeated row is rejected, even if the two are the same. One bad record fails all of `to_records`, which names its id.
- Deleting a row in the database deletes the joined rows that extend it. With SQLite's keys off, the delete is refused until those are gone.
- SQLite's triggers are always made, even for a caller who turns its keys on.
- On SQLite, a joined row needs its parent row after every statement, even with the keys off or deferred. Its triggers report that as `FOREIGN KEY constraint failed`, with a trigger's error code.
- A table's triggers name the tables that it extends and that extend it, so drop them before you drop or rebuild one of those alone.
- An id that's taken in another table is reported as a repeated key of the id table: by SQLSTATE 23505 on Postgres, and on SQLite as `UNIQUE constraint failed`, with a trigger's error code.
- The id table's name, and those of its function and triggers, have a dot, which no name in a description has.
- A copy is judged by its kind and values alone. So it isn't stale if the record was changed and changed back, or deleted and stored again, and -0.0 matches 0.0.
- A delete or a change of kind fails if deleting a joined row makes a policy hide the record's first row.
- A removal leaves an id taken if the id table has it for a table that the description doesn't know, for as long as the connection can see a table of that name.
- A change that alters nothing still writes each row, so a user's own update triggers run.
- A refused change gives the first reason of these: the ids differ, the copy isn't valid, the new record isn't valid, or one of them has a NUL for Postgres.
