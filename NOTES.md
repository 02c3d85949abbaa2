# Notes

## Open questions
- **May the package choose the columns?** The spec says that it derives the tables, so it does: every table has an `id` and a `kind`. It can't be pointed at existing tables of another shape.
- **What identifies a record?** The spec doesn't say. Here it's a whole number that the caller chooses, and that's unique in the whole hierarchy, even across separate tables.
- **Does a search for a kind find that kind itself,** as well as its descendants? Here it does.

## Rules that must always hold
1. A record comes back from its rows with the same id, kind and values, in whatever order the rows arrive.
2. Rows that claim two kinds, such as a car and a truck, are never read as a record.
3. A record that lacks one of its rows, such as its parent row, is never read.
4. A search for a kind finds each record of that kind or a descendant exactly once, and nothing else.
5. No value is dropped or made up: a record or a row that doesn't fit its kind is rejected.
6. The tables and their checks accept every valid record, and refuse any row that no valid record has.
