# Reports to update triggers

`triggers` keeps a distributor's sales reports up to date without working them out again after every
delivery or return. You define the tables and the reports in SQL. It compiles them into small
routines, each of which adjusts the totals when one row is added or removed. It can print those
routines, or replay a day's changes through them and check the result against a full recalculation.

## Running it
Build the program from the top of this project.

    stet build -o tmp/triggers

Its main job is to replay a day. This command reads four reports from example/reports.sql, loads the
depots and prices in example/opening.csv, and then applies the changes in example/day.csv.

    tmp/triggers replay example/reports.sql example/day.csv --opening example/opening.csv

After each change, it compares every report with a full recalculation. Then it prints them all.

    == depot_volume ==
    depot   deliveries  cartons
    Ibadan           2       75
    Ikeja            2       65
    Kano             2      165

    == territory_sales ==
    territory       naira
    North West  1,786,500
    South West  1,785,500

    == depot_losses ==
    depot  returns   naira
    Kano         1  61,200

    == bought_together ==
    first  second        pairs
    malt   noodles           2
    malt   tomato paste      1

    Replayed 12 changes. The reports matched a full recalculation after every change.

The reports in example/reports.sql and example/net.sql value every delivery at its product's latest
price. So when noodles go up late in the day, the earlier deliveries of noodles go up too. To keep
the price that was charged, put it in the delivery's own row, as example/vat.sql does.

A replay has three options.
- `--opening FILE` first loads the rows that the day starts with. They're written as changes too.
- `--trace` prints what each change adds to each total.
- `--check-every N` only recalculates after every N changes, and at the end. Use it for a long day.

The other command prints what each total holds, and then the routines.

    tmp/triggers compile example/reports.sql

Its output is long, so these are just a few of the lines.

    …
      price_cartons_5[depot] = sum(price * cartons)
        over products(sku, price), deliveries(_, depot, _, sku, cartons)
    …
    on add depots(depot, territory):
      territory_sales.#rows[territory] += products_deliveries_1[depot]
      territory_sales.naira[territory] += price_cartons_5[depot]
    …

The routines never read a table. Where a join needs other rows, the compiler makes a *helper* total,
such as `price_cartons_5`, and derives routines for that too. A missing entry counts as 0.

The exit code is 1 for a mistake in the reports or the changes, 2 for a wrong option or a file that
can't be read or written, and 3 if a report differs from its recalculation, which would be a bug.

## Writing changes
A file of changes is CSV. Each line has `add` or `remove`, a table's name, and a whole row. To alter
a row, remove it and add it again, as these lines do to raise a price.

    remove,products,noodles,9800
    add,products,noodles,10200

## Writing reports
A file of reports defines the tables, and then defines each report as a view of them.

    CREATE TABLE name (column INTEGER | TEXT, …);

    CREATE VIEW name AS
    SELECT column | COUNT(*) | SUM(arithmetic) [/ divisor] [AS name], …
    FROM table [alias] [JOIN table [alias] ON condition | CROSS JOIN table [alias] | , table [alias]] …
    [WHERE condition]
    [GROUP BY column, …];

Arithmetic has `+`, `-` and `*`. Conditions have `=`, `<>`, `<`, `<=`, `>`, `>=`, `IN`, `BETWEEN`,
`AND`, `OR` and `NOT`. There are no NULLs, outer joins, subqueries or views of reports. A table's
column holds 64 bits, and a total may be of any size. Write dates as text, as in `'2027-01-07'`.

`ANTI`, `SEMI` and `ASOF` joins aren't supported. Those three words can name a table, a view or a
column, but can only be a table's alias after `AS`. Any other name that follows a table is its alias,
even one that means a kind of join in some other SQL.

### Dividing a sum
A report's `SUM(…)` can be followed by `/` and a power of ten, from 10 to 10^18, written in digits.
example/vat.sql shows prices in kobo as naira, and works out VAT at 7.5%.

    CREATE VIEW sales AS
    SELECT depot,
           SUM(cartons * kobo) / 100 AS naira,
           SUM(cartons * kobo * 75) / 100000 AS vat
    FROM deliveries GROUP BY depot;

This command replays its four deliveries.

    tmp/triggers replay example/vat.sql example/vat.csv

It prints the sums divided.

    == sales ==
    depot      naira         vat
    Aba     29,401.5  2,205.1125
    Ikeja    517,000      38,775
    Kano   1,176,000      88,200

    Replayed 4 changes. The reports matched a full recalculation after every change.

Nothing is rounded. Where some SQL databases would drop a remainder, this shows just as many decimal
places as the figure needs. Only the printed report is divided, so the routines and the trace stay in
the undivided amounts. Any other divisor, or a `/` anywhere else, is a mistake in the reports.

### Row views
A view with no `COUNT`, `SUM` or `GROUP BY` is a *row view*, and each of its SELECTs is a *part*.

    CREATE VIEW name AS
    SELECT column | constant | arithmetic [AS name], … FROM … [WHERE condition]
    [UNION ALL SELECT …] …;

A row view is a list of rows, with every copy from all its parts. It can stand wherever a table can
in a later view, but a replay doesn't print it, and a change can't name it. The first part names the
columns, and the others match it by position and type. A column that any part works out by
arithmetic is exact at any size. Such a *worked-out* column can be summed, compared and joined on,
but not grouped by.

These views, from example/net.sql, give sales less returns. The last part of `takings` gives a line
to a depot that sold nothing.

    CREATE VIEW moves AS
    SELECT depot, sku, cartons FROM deliveries
    UNION ALL
    SELECT depot, sku, -r.cartons FROM returns r JOIN deliveries d ON d.waybill = r.waybill;

    CREATE VIEW takings AS
    SELECT depot, cartons * price AS naira FROM moves JOIN products ON products.sku = moves.sku
    UNION ALL
    SELECT depot, 0 FROM depots;

    CREATE VIEW depot_net AS
    SELECT depot, SUM(naira) AS naira FROM takings GROUP BY depot;

This command replays the same day as before.

    tmp/triggers replay example/net.sql example/day.csv --opening example/opening.csv

It prints that report, and the file's other one, which has the same figures by territory.

    == depot_net ==
    depot        naira
    Ibadan   1,065,000
    Ikeja      658,000
    Kano     1,725,300
    Onitsha          0

    == territory_net ==
    territory       naira
    North West  1,725,300
    South East          0
    South West  1,723,000

    Replayed 12 changes. The reports matched a full recalculation after every change.

The compiler puts each part in its view's place, which gives the report a *branch* for each way to
pick the parts. They all add to the same totals. `compile` prints a total's first branch with `=`
and the others with `+=`. It leaves out one whose constants fail a filter such as `kind = 'sale'`,
and prints `= 0` if that leaves none.

## Mistakes that it doesn't notice
Each of these can give a wrong figure, in a replay that still says that the reports matched.
- A file that's cut short in its last cell is read as whole. A price of 980050 that has lost its last
  two digits is taken to be 9800.
- Rows that are in both the opening file and the day's count twice, with no warning. A table has no
  keys to enforce, so every copy of a row counts.
- A `--` comment doesn't end at a lone CR. In a file whose lines end in CR alone, it hides all that
  follows it, even a `WHERE`.

## What's proved, and what's tested
The compiler for Stet, the language that this is written in, proves the following for all reports
and changes.
- After every change, each report's counts and sums equal a fresh calculation of that report, even
  when a table is joined to itself. Each helper total equals a fresh calculation too, and they're all
  exact at any size. This covers both compiling the routines and running them.
- In that calculation, each row view is a table of its rows. That holds when one change reaches it
  through several parts, and when it's nested or joined to itself.
- A report has a group just while its tables and row views have rows that join, pass its filters and
  fall in that group, whatever its sums come to. A row view has a row while any part gives it one.
- A change's routine does no work on a report that doesn't read its table, directly or through row
  views, or on any helper that such a report reads. (A check does recalculate every report.)
- The full recalculation gives just the rows, groups and totals of that same fresh calculation.
- The tables refuse a change just when it removes a row that isn't there, and then nothing is
  altered. Any other change adds or removes one copy of its row, and leaves all other rows alone.
- A replay only succeeds if each change that was read, from the day's file or the opening file, was
  applied once, and the reports equalled a recalculation at the end of each file. No report is printed
  until the day's file has passed. That the opening rows are loaded first is only tested.
- Dividing one column changes no other column's figures, nor which lines a report has, nor their
  order. This is proved of the cells, before they're laid out as a table.
- The numbers that can be divisors are just 10, 100 and so on to 10^18.

"A fresh calculation" is `total` in src/spec/joins.stet, a sum over every way to take one row from
each table. The other files in src/spec/ define the rest of it. The claims about a whole replay are
in src/replay.stet and src/day.stet.

**Where the proofs stop.** They start from the reports and changes as they were parsed, so they don't
show that every line of a file is read. They show that the totals in memory are right, but not that
the printed figures are. They rely on the claims of the big-integer library. They don't show that the
program always finishes without a panic, or how much time or memory it takes.

**A few things are checked as it runs.** The program panics unless the variables are properly
numbered, each statement sets them before it uses them, and a row view only reads what comes before
it. The totals are also compared with the recalculation after each change, or as often as
`--check-every` says.

**The rest is only tested.**
- SQL and CSV are read correctly, and each group is printed once, in order, with each total under its
  own heading. test/sqlite.py compares the printed reports with SQLite's, on random SQL.
- Mistakes in the reports are refused with their places, as is a change that names a row view.
- A divided sum is written exactly, and a divisor leaves the routines and the trace as they were.
  test/division.py runs random reports both ways, and compares them with Python's decimals.
- The text that `compile` prints is right. test/routines.py follows it as written, and after each
  change compares the totals with `replay --trace`, with the printed definitions and with SQLite.
- Valid input doesn't panic, on random reports of up to seven tables, and on random row views. Those
  are also compared with a brute-force model, in case the definition of a fresh calculation is itself
  wrong.
- When joins follow keys, no helper, loop or recalculation goes through more rows than a table has
  (src/costs.tests, and long days in test/). Where joins form a circle, a routine's loops are tested
  on random circles whose two sides are the same length, and on a few other reports. Joins on
  worked-out columns are tested on random reports with no circle, and on a few others.
- The routines grow no faster than a list of values does.
- The exit codes are as above, and the checks fall where `--check-every` says and would notice a
  difference. A replay that's given a wrong total on purpose exits with 3, and prints no reports.
- The examples on this page print what it shows.

## Speed
The times here are rough, and depend on the machine.

**Checking is usually the slow part.** With example/reports.sql, 3,000 changes take about 6 seconds
if each is checked, and 200,000 take about 10 if they're checked twice. A check covers the opening
rows too, so with 50,000 of those, each takes about a third of a second. With example/net.sql,
200,000 changes that are checked twice take about 6 seconds and 700 MB.

**Price changes cost time,** because a new price revalues all that has been delivered of its product.
With example/net.sql, one day of about 200,000 changes took 49 seconds with 999 new prices, and 5
without them.

### How a routine joins
A routine starts from the changed row, and looks up just the entries that match the values it knows.
Its order can change how long it takes, but never a total. The compiler doesn't know how many rows a
table will have, so it goes by one rule:

> Loop next over the table with the most known values. Of those, take the one that the fewest tables
> lead to, and then the one that's defined last.

A table *leads to* another if any column but its first is joined to the other's first, and it leads
on to all that the other does. So returns lead to deliveries, and both lead to products. A table
that's joined on a worked-out column counts as just behind the tables that work it out.

So put each table's key in its first column, and define lists such as customers and prices before
the deliveries and returns that refer to them.

### What row views cost
- Nesting and self-joining multiply the branches, and with them the time to compile and the work for
  each change. A view of 3 parts that's joined to itself has 9, and ten levels that each have two
  parts on the level below have 1,024. A branch then costs what a report on all its tables would.
- A worked-out column's arithmetic is copied to wherever it's used, so it doubles in size with each
  level that uses it twice.
- A join on equal columns is still a lookup. On a worked-out column it's printed as a loop and a
  test, but runs by an index, apart from the slow cases below.
- A check writes out all the rows of every row view, whether or not a report reads them. So join a
  view's tables inside it, and not in the report, or it'll have every pair of their rows.

### What can still be slow
Each of these can take minutes on a long day.
- Where joins form a circle, the rule can pick the wrong way round. Writing the equality that it
  shouldn't follow as `a IN (b)` stops a routine from looking anything up by it. The rule can go
  wrong if the tables aren't defined as above, if two broad equalities outnumber one on a key, or if
  a broad one is the shorter way back to the main table, as in these:
  - Returns lead to deliveries and on to customers, and `returns.state = customers.state`. A new
    customer goes through all of its state's returns.
  - Returns pick out a row of `stock(sku, depot)` by their own depot and their delivery's sku. A new
    stock row goes through all of its depot's returns.
- A join on a worked-out column is slow unless the tables that its arithmetic reads can share a
  helper, as deliveries and products do for `cartons * kobo`. They can't if nothing joins them, as
  with a table of one exchange rate, or only the changed row does. Nor can they if they come to more
  than four, with the tables between them and those in any circle.
- A join with no equality loops over a whole helper, and one that follows no key can pair up very
  many rows.
- A change is slow if very many rows are joined to its row, as they are to a single exchange rate,
  above all in a report of more than five tables.
- A check has its own way to join. It starts from the report's first table, and goes through every
  joined row, such as each pair of a busy customer's deliveries. It only looks rows up by
  `column = column`, so put arithmetic such as `waybill + 1` in a row view, and name a table that's
  filtered to a few rows first.
- Compiling takes twice as long for each extra time that a report names the same table.

## Finding your way in the code
A report goes through these steps, and each file in src/ starts by saying what it's for.
1. The files in src/sql/ read the SQL into the types in definitions.stet.
2. branches.stet replaces the row views, and compiler.stet makes an *aggregate* for each total.
3. delta.stet derives how an aggregate changes when one row does.
4. clusters.stet chooses the helpers for that, and helpers.stet defines them.
5. statement.stet lays out a routine's steps, by the rule for joining in join_order.stet.
6. listing.stet prints the routines, and engine.stet runs them.
7. replay.stet compares the totals with those from recalculation.stet, which uses none of steps 2 to 6.

src/spec/ has the definitions that the claims use, and src/proofs/ has their lemmas. Neither is part
of the built program. A module's tests are beside it, those of the whole command are in
src/main.tests and src/end_to_end/, and the scripts in test/ run the built program. To run all the
proofs and tests, use `stet prove --thorough` and then `stet test --thorough --scripts`. NOTES.md has
the rules that a change has to keep.
