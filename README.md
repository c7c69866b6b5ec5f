# Reports to update triggers

`triggers` compiles sales reports, written in SQL, into small routines that adjust the totals when
one row is added or removed. The routines never read a table. Where a join needs other rows, the
compiler makes a helper total, and derives routines for that too.

    stet build -o tmp/triggers
    tmp/triggers compile example/reports.sql
    tmp/triggers replay example/reports.sql example/day.csv --opening example/opening.csv

`compile` prints what each total holds, and then the routines. A missing entry counts as 0.

    price_cartons_5[depot] = sum(price * cartons)
      over products(sku, price), deliveries(_, depot, _, sku, cartons)
    …
    on add depots(depot, territory):
      territory_sales.naira[territory] += price_cartons_5[depot]

`replay` runs a day's changes through the routines, compares every report with a full recalculation
after each change, and prints the final reports.

    == territory_sales ==
    territory       naira
    North West  1,786,500
    South West  1,785,500

- `--opening FILE` first loads the rows that the day starts with. They're written as changes too.
- `--trace` prints what each change adds to each total.
- `--check-every N` only recalculates after every N changes, and at the end. Use it for a long day,
  since recalculating is the slow part. With the example's reports, 3,000 changes take about 6
  seconds if each is checked, and 200,000 take about 10 if they're checked twice.

The exit code is 1 for a mistake in the reports or the changes, 2 for a wrong option or a file that
can't be read or written, and 3 if a report differs from its recalculation, which would be a bug.

## Reports
    CREATE TABLE name (column INTEGER | TEXT, …);

    CREATE VIEW name AS
    SELECT column | COUNT(*) | SUM(arithmetic) [AS name], …
    FROM table [alias] [JOIN table [alias] ON condition | CROSS JOIN table [alias] | , table [alias]] …
    [WHERE condition]
    [GROUP BY column, …];

Arithmetic has `+`, `-` and `*`. Conditions have `=`, `<>`, `<`, `<=`, `>`, `>=`, `IN`, `BETWEEN`,
`AND`, `OR` and `NOT`. There are no NULLs, outer joins, subqueries or views of views. A column holds
64 bits, and a total may be of any size. Write dates as text, as in `'2027-01-07'`.

A join on equal columns looks up just the entries that match. One with no such equality has to loop
over a whole helper, and compiling takes twice as long for each extra time that a report names the
same table.

## Changes
Each line of CSV has `add` or `remove`, a table, and a whole row. To alter a row, remove it and add it.

    remove,products,noodles,9800
    add,products,noodles,10200

## What's proved, and what's tested
**Proved**
- A change does no work on the totals of a report that doesn't name its table, or on a helper that
  isn't defined over that table. That a report only uses helpers over its own tables is only tested.
- A report has a group just while the count that's kept for it isn't 0, whatever its sums are.
- Adding to a stored total is exact, leaves the other totals alone, and keeps the indexes in step.
- When a table is joined to itself, the cases that the compiler starts from count each joined row as
  often as a fresh join would. Turning those cases into routines is only tested.
- The tables refuse a change only if it removes a row that isn't there, and then nothing is altered.
- A file's replay only succeeds if the final reports equal the recalculation.

**Checked as it runs:** that the maintained totals and counts equal the recalculation after each
change, or as often as `--check-every` says. That the routines always get them right isn't proved.

**Only tested:** the routines and the recalculation, against a brute-force model on random reports
of up to seven tables, and against SQLite on random SQL. So are parsing, printing and the exit codes.
