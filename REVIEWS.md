# Reviews

## 2027-01-09, of c86a7c5
I called the package from a separate program, and ran its SQL on Postgres 15.18, and on SQLite 3.40.1 with its keys on and off. I found two bugs.

### Bug 1: on SQLite, deleting one record empties a joined table named `old`
**Input.** On SQLite, with `pragma foreign_keys = on` as README.md asks, create this hierarchy:

```stet
Kind { name: "stock", fields: [Field { name: "title", holds: :text }] },
Kind { name: "old", parent: :joined("stock"), fields: [Field { name: "wear", holds: :int }] },
```

Store old 1 (a, 10), old 2 (b, 20) and stock 3 (c). Then run `delete_sql` from a copy of stock 3, and commit.

**The right answer.** Only record 3 goes, and a search for stock gives records 1 and 2. NOTES.md's rule 12 says that no delete touches a record with another id, and `Schema.new` accepts the name.

**What it did.** The delete succeeded with no error, and **every row of the table `old` was gone**, so both values of `wear` are lost. A search for stock then failed with "record 1: the row in old is missing".

`remove_sql(3)` does the same, and so do a change of stock 3 to a separate kind and a plain `delete from stock where id = 3`. So does the name `Old`. With the keys off, on Postgres, or with the name `new` or `used`, the answer is right.

### Bug 2: on Postgres, a removal and a change of one record can deadlock
**Input.** `vehicle` has a text `make`, and `truck` is joined to it, with a float `tons`. The tables are empty. Each transaction is at `read committed`, and makes just one edit or store.
1. A begins `remove_sql(2)`, and runs its first statement and that one's `if_empty`.
2. B stores truck 2 (DAF, 7.5), and commits.
3. A runs its second statement.
4. C runs `change_sql` from truck 2 (DAF, 7.5) to (MAN, 7.5), and waits.
5. A runs its last statement, and commits.

**The right answer.** Both finish, one after the other, so the change is either saved or stale. README.md says that when two transactions edit one record, "the second waits for the first, and is judged by what that left", and only allows for a deadlock "over several edits".

**What it did.** After a second, C failed with "deadlock detected", in 3 runs of 3. No data was damaged. It also happens unstaged: 8 connections that stored, changed, deleted and removed one id for 20 seconds had 17 deadlocks, of which 10 failed a removal. With no removals they had none.

### For the owner to decide
README.md or NOTES.md names each of these gaps. I saw each happen, and it could hurt a user.
- **A change of kind can delete your own rows, with no warning.** With `on delete cascade`, truck to tanker deleted my row that referred to `truck`, though a tanker has a row there too. Tanker to boat deleted my row that referred to `vehicle`.
- **One kind's default breaks the plain inserts of others.** Once `van` shares `vehicle` and has `seats` with a default, `insert into vehicle (id, kind) values (1, 'car')` is refused, as is a joined truck's first row. That's the defaults ticket's own import script, and the open question in NOTES.md.
- **One half-stored record fails every search that finds it.** A truck's `vehicle` row can be committed with no `truck` row, as by an import that stops halfway. A search for vehicles then gives no records at all until that id is removed.
- **A search can miss a record, with no error,** on Postgres at its default isolation. A plane that became a car between two of the queries wasn't found.
- **An id can stay taken with no record.** That followed a `replace` by my own unique index on SQLite, and a `truncate` at `repeatable read` on Postgres. Without `select` rights to the id table, `remove_sql` succeeded and didn't free such an id. With SQLite's keys off, the `replace` also left a `truck` row that no search reported.
- **A database with no id table takes one id twice,** and searches for the root kind then fail.

"Limits" in README.md gives the widest query for Postgres alone. SQLite has such a limit too: two joined tables of 1,100 fields each were created and took a record, but a search failed with "too many columns in result set".

### What else I tried, and found right
- About 4,600 random hierarchies of up to 12 kinds, with SQL's keywords, 63-byte and non-ASCII names, and extreme ids, values and defaults. Each had 40 stores, plain inserts that left out defaults, changes, deletes and removals, with a search compared to a model after each. All that failed had a kind named `old`, and the 1,400 that were drawn without that name all passed.
- 8 writers that added to a counter in one record while changing its kind, on both databases. No update was lost, and no search missed the record.
- 30 odd or malformed defaults in JSON, and adding the id table to a database with and without a repeated id.
- 400,000 records, 10,000 kinds in one table, and a chain of 500 separate kinds. No step took over 13 seconds.

I didn't try a second Postgres role, since the database's user can't create one.

## 2027-01-09, a second review, of 015fa34
The code is as the first review found it, so bugs 1 and 2 are still open. I used the same two databases, and looked at how the package's SQL meets a user's own roles, policies, keys and other databases, and at what a write costs among many kinds. I found five more bugs, worst first.

In *the fleet*, `vehicle` is abstract, with a text `make`. `car` shares it, `truck` is joined to it with a float `tons`, `tanker` shares `truck`, and `boat` is separate.

### Bug 3: on Postgres, a delete that a policy forbids destroys half the record, and succeeds
**Input.** Create the fleet, and store truck 2 (DAF, 7.5). Let a writer read and update vehicles, but not delete them:

```sql
alter table vehicle enable row level security, force row level security;
create policy reading on vehicle for select using (true);
create policy updating on vehicle for update using (true);
```

Then run `delete_sql` from a copy of truck 2, as README.md's `apply` does, and commit.

**The right answer.** The delete is stale or fails, and truck 2 stays whole, as it does after a plain `delete from vehicle where id = 2`. By rules 9 and 11, a refused write changes nothing, and a delete leaves no row. README.md allows for security policies.

**What it did.** The delete succeeded. **The `truck` row was gone, and `tons` with it,** but the `vehicle` row stayed. A search for vehicles then failed with "record 2: the row in truck is missing". `remove_sql(2)` does the same. With such policies on every table, both succeed and delete nothing.

### Bug 4: a removal frees the id of a record that's still stored, so two records get one id
**Input.** There are three ways. In each, the fleet has its id table and holds boat 3 (Riva). Run `remove_sql(3)` as below, commit, and then store car 3 (Fiat) in that fleet.
- **A policy hides the boat,** on Postgres, as one that keeps tenants apart would. I enabled row level security on `boat`, with a policy `using (make <> 'Riva')`, and removed the id as a role that had `grant all on all tables` in the schema.
- **The removal is for another SQLite database,** which has the fleet's tables and no id table, as an older one would. Its connection has the boat's database attached. The keys may be on or off.
- **The removal is for another Postgres schema,** which also has the tables and no id table. The boat's schema comes after it in the `search_path`.

**The right answer.** The removal didn't delete boat 3, so car 3 is refused. Rule 7 says that no two records have one id, and that each hierarchy has its own ids. None of these is in README.md's list of how a taken id gets through.

**What it did.** The removal succeeded, boat 3 stayed, and **car 3 was accepted.** A search for vehicles that could see both then failed with "record 3: the rows claim two kinds, car and boat".

### Bug 5: on Postgres, two single edits deadlock if each transaction first refers to the record
**Input.** The fleet holds truck 2, and my table `service` refers to `vehicle`'s id, with `on delete cascade`. Two transactions at `read committed` each insert a `service` row for 2. Then each changes truck 2 to a tanker, from the same copy.

**The right answer.** One is saved and the other is stale. The ticket for edits says that two transactions that change or delete one record "don't deadlock", and README.md only allows for that "over several edits".

**What it did.** One failed with "deadlock detected", in 3 runs of 3, and the other was saved. So did two deletes, and two changes of `make` alone once I had a unique index on it. Without that index, changes that keep the kind are right.

### Bug 6: with thousands of kinds in one table, storing 10,000 records takes minutes
**Input.** A catalogue has an abstract `product`, with a text `title`. 20 abstract departments share it, each with 10 required int fields of its own, and 250 kinds with no fields share each department. Store 10,000 records by `insert_sql`, in one transaction.

**The right answer.** It takes seconds, as it does when the same columns have fewer kinds. README.md gives no such cost or limit.

**What it did.** The records were accepted, and the inserts took:

| Kinds | SQLite | Postgres |
|-|-|-|
| 20, one in each department | 0.1 s | 12 s |
| 5,000 | 86 s | 332 s |
| 5,000, with the departments joined | 16 s | 24 s |

### Bug 7: two accepted table names don't work
Nobody is likely to choose either. NOTES.md says that a name that one database refuses is refused for both, so each should work or be refused by `Schema.new`.
- With a table `pragma_table_info`, in a hierarchy that has an id table, `remove_sql` fails on SQLite with "'pragma_table_info' is not a function".
- With a table whose name is 63 underscores, `create_sql` fails on Postgres with a duplicate key in `pg_type_typname_nsp_index`.

### For the owner to decide
I saw each of these happen. They may be fair limits, but README.md stops short of them.
- **Tables don't lose a default either.** I created `car` with an optional `doors` whose default is 4, and then took the default out of the description. A car that the package stored with no doors came back with 4, on both databases. Rules 5 and 14 pull against each other here.
- **Adding the id table can leave an id taken.** A Postgres transaction at `repeatable read` searched, another ran `add_id_table_sql` and committed, and the first then deleted boat 3 and committed. The tables were empty, and boat 3 was refused.
- **Postgres limits how many tables a transaction can lock.** With 5,000 separate kinds and its default settings, the tables were created and took a record, but a search for the root and `remove_sql` failed with "out of shared memory". 2,000 worked.
- **A fresh copy can be stale** if a Postgres connection has `extra_float_digits = 0` and reads results as text. 0.1 + 0.2 was read as 0.3, and a delete from that copy was stale. README.md's `set_make` would retry that forever, as it would a row that a policy keeps it from updating.

### What else I tried, and found right
- A second Postgres role, by `set role pg_database_owner`, which the database's owner is already a member of. With no rights to the id table, it stored, moved, deleted, removed and truncated records, and a taken id was refused.
- Plain `merge`, `on conflict do update`, a shift of every id, a move between tables in one statement and `truncate cascade` on Postgres. The id table matched the records after each. A move that inserts before it deletes is refused.
- About 40 names that the package's own SQL or a database uses, such as `gone`, `other`, `latest`, `xid` and `rowid`, as fields and as first, joined and separate tables. Only those of bugs 1 and 7 failed.
- 800 changes, deletes and removals among 600,000 records, which took about as long as among 4,000.
- Writing descriptions with 10 extreme defaults as JSON, and reading them back, which gave the same SQL.
