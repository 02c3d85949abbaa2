# Notes

## Open questions
- **May the package choose the columns?** The spec says that it derives the tables, so it does: every table has an `id` and a `kind`. It can't be pointed at existing tables of another shape.
- **What identifies a record?** The spec doesn't say. Here it's a whole number that the caller chooses, and that's unique in the whole hierarchy, even across separate tables.
- **Should a query read columns that its kinds don't use?** Here it reads all of its tables' columns, to reject a stray value. So on Postgres, tables that have over 1,664 columns between them can be created but not searched, however few fields the kind has.
- **Does a search for a kind find that kind itself,** as well as its descendants? Here it does.
- **Should a name that only one database refuses be refused for both?** Here it is, so that any schema works on either. So a field can't be named `xmin` even on SQLite, though `x_min` and `xMin` are fine.
- **Are SQLite's triggers worth their cost?** Here they're always made, since its foreign keys are off by default and a search relies on them. An insert takes two or three times as long if up to 20 tables extend its own, and about 11 times if 200 do. A caller who always turns the keys on could be given a way to leave them out.
- **Is text with a NUL character valid?** Here it is, and SQLite stores it. Postgres can't, which is the one exception to rule 6, so `insert_sql` refuses it for Postgres.

## Rules that must always hold
1. A record comes back from its rows with the same id, kind and values, in whatever order the rows arrive.
2. Rows that claim two kinds, such as a car and a truck, are never read as a record.
3. A record that lacks one of its rows, such as its parent row, is never read.
4. A search for a kind finds each record of that kind or a descendant exactly once, and nothing else.
5. No value is dropped or made up: a record or a row that doesn't fit its kind is rejected.
6. The tables and their checks accept every valid record, and refuse any row that no valid record has.
7. No two records in a database have the same id, however their kinds are stored. Each hierarchy has its own ids.
8. A valid record whose id no stored record has is always accepted, within the limits that README.md gives.
9. A refused write changes nothing.

## Other rules
- A schema has exactly one root. Its kinds may be listed in any order.
- An abstract kind has no records of its own. A table or column that no record could use isn't made.
- A name has 1 to 63 bytes, which is all that Postgres keeps. It may have letters, digits, spaces, `_`, `-` and non-ASCII characters.
- No field is named `id` or `kind`, in any case, or has the name of a field that it inherits.
- A description is refused if either database would refuse its names. So no field is named `xmin`, `xmax`, `cmin`, `cmax`, `ctid` or `tableoid`. No table begins with `pg_`, or with `sqlite_` in any case, or ends in `_pkey` or `_kind_id_key`, with or without a number. A kind may, if it shares a table or names another.
- Two tables, or two columns of a table, can't differ only in ASCII case.
- Kinds in one table share a column if their fields have the same name and type. If the types differ, the description is refused.
- A value has exactly its field's type, so an int isn't taken for a float. But a query's result may give a bool as 0 or 1, as SQLite does.
- NaN is refused, since SQLite would store a null. -0.0 is accepted, though SQLite returns 0.0, since the two are equal.
- A repeated row is rejected, even if the two are the same. One bad record fails all of `to_records`, which names its id.
- Deleting a row in the database deletes the joined rows that extend it. With SQLite's keys off, the delete is refused until those are gone.
- On SQLite, a joined row needs its parent row after every statement, even with the keys off or deferred. Its triggers report that as `FOREIGN KEY constraint failed`, with a trigger's error code.
- A table's triggers name the tables that it extends and that extend it, so drop them before you drop or rebuild one of those alone.
- A database's other limits, such as SQLite's 64 tables in a join, are left for it to report.
