# Reviews

## 2027-01-09, of c86a7c5
I called the package from a separate program, and ran its SQL on Postgres 15.18, and on SQLite 3.40.1 with its keys on and off. I found two bugs.

### Bug 1: on SQLite, deleting one record empties a joined table named `old`
**Input.** On SQLite, with `pragma foreign_keys = on` as README.md asks, create this hierarchy:

```stet
Kind { name: "stock", fields: [Field { name: "title", holds: :text }] },
Kind { name: "old", parent: :joined("stock"), fields: [Field { name: "wear", holds: :int }] },
```

Store old 1 (a, 10), old 2 (b, 20) and stock 3 (c). Then run `delete_sql` from a copy of stock 3, and commit.

**The right answer.** Only record 3 goes, and a search for stock gives records 1 and 2. NOTES.md's rule 12 says that no delete touches a record with another id, and `Schema.new` accepts the name.

**What it did.** The delete succeeded with no error, and **every row of the table `old` was gone**, so both values of `wear` are lost. A search for stock then failed with "record 1: the row in old is missing".

`remove_sql(3)` does the same, and so do a change of stock 3 to a separate kind and a plain `delete from stock where id = 3`. So does the name `Old`. With the keys off, on Postgres, or with the name `new` or `used`, the answer is right.

### Bug 2: on Postgres, a removal and a change of one record can deadlock
**Input.** `vehicle` has a text `make`, and `truck` is joined to it, with a float `tons`. The tables are empty. Each transaction is at `read committed`, and makes just one edit or store.
1. A begins `remove_sql(2)`, and runs its first statement and that one's `if_empty`.
2. B stores truck 2 (DAF, 7.5), and commits.
3. A runs its second statement.
4. C runs `change_sql` from truck 2 (DAF, 7.5) to (MAN, 7.5), and waits.
5. A runs its last statement, and commits.

**The right answer.** Both finish, one after the other, so the change is either saved or stale. README.md says that when two transactions edit one record, "the second waits for the first, and is judged by what that left", and only allows for a deadlock "over several edits".

**What it did.** After a second, C failed with "deadlock detected", in 3 runs of 3. No data was damaged. It also happens unstaged: 8 connections that stored, changed, deleted and removed one id for 20 seconds had 17 deadlocks, of which 10 failed a removal. With no removals they had none.

### For the owner to decide
README.md or NOTES.md names each of these gaps. I saw each happen, and it could hurt a user.
- **A change of kind can delete your own rows, with no warning.** With `on delete cascade`, truck to tanker deleted my row that referred to `truck`, though a tanker has a row there too. Tanker to boat deleted my row that referred to `vehicle`.
- **One kind's default breaks the plain inserts of others.** Once `van` shares `vehicle` and has `seats` with a default, `insert into vehicle (id, kind) values (1, 'car')` is refused, as is a joined truck's first row. That's the defaults ticket's own import script, and the open question in NOTES.md.
- **One half-stored record fails every search that finds it.** A truck's `vehicle` row can be committed with no `truck` row, as by an import that stops halfway. A search for vehicles then gives no records at all until that id is removed.
- **A search can miss a record, with no error,** on Postgres at its default isolation. A plane that became a car between two of the queries wasn't found.
- **An id can stay taken with no record.** That followed a `replace` by my own unique index on SQLite, and a `truncate` at `repeatable read` on Postgres. Without `select` rights to the id table, `remove_sql` succeeded and didn't free such an id. With SQLite's keys off, the `replace` also left a `truck` row that no search reported.
- **A database with no id table takes one id twice,** and searches for the root kind then fail.

"Limits" in README.md gives the widest query for Postgres alone. SQLite has such a limit too: two joined tables of 1,100 fields each were created and took a record, but a search failed with "too many columns in result set".

### What else I tried, and found right
- About 4,600 random hierarchies of up to 12 kinds, with SQL's keywords, 63-byte and non-ASCII names, and extreme ids, values and defaults. Each had 40 stores, plain inserts that left out defaults, changes, deletes and removals, with a search compared to a model after each. All that failed had a kind named `old`, and the 1,400 that were drawn without that name all passed.
- 8 writers that added to a counter in one record while changing its kind, on both databases. No update was lost, and no search missed the record.
- 30 odd or malformed defaults in JSON, and adding the id table to a database with and without a repeated id.
- 400,000 records, 10,000 kinds in one table, and a chain of 500 separate kinds. No step took over 13 seconds.

I didn't try a second Postgres role, since the database's user can't create one.
