# Reviews

## 2027-01-07, at 8000bca
I found no wrong total and no panic. Three kinds of report take minutes where a second or two would
do, and some bad divisors get the wrong message.

### What I tried
- 6,000 random reports against a separate model in Python, with nested row views, self-joins,
  repeated rows, values at the ends of 64 bits, every divisor, and text that looks like SQL or CSV.
  All agreed.
- About 60 ways to write or misplace a division, 5,000 reports in a file, and 5,000 levels of views.
- Files with other encodings and line ends, stray quotes and control characters. A file cut short,
  given twice, linked or piped, the listing piped back in, and a full disk.
- About 30 reports on days of 100,000 to 340,000 changes, for their time and memory.

### Bugs
Bugs 1 to 3 each put their views after these tables, in reports.sql.

    CREATE TABLE depots (depot INT, territory INT);
    CREATE TABLE customers (customer INT, state INT);
    CREATE TABLE products (sku INT, category INT);
    CREATE TABLE prices (state INT, sku INT, kobo INT);
    CREATE TABLE deliveries (waybill INT, depot INT, customer INT, sku INT);
    CREATE TABLE returns (id INT, waybill INT, customer INT, cartons INT);
    CREATE TABLE swaps (returned INT, replacement INT);

This Python prints day.csv.

    for d in range(12): print(f"add,depots,{d},{d % 6}")
    for c in range(40_000): print(f"add,customers,{c},{c % 6}")
    for p in range(20_000): print(f"add,products,{p},{p % 9}")
    for p in range(120_000): print(f"add,prices,{p % 6},{p // 6},{500 + p}")
    for w in range(130_000):
        print(f"add,deliveries,{w},{w % 12},{w % 40_000},{w % 20_000}")
        if w % 10 == 9: print(f"add,returns,{w},{w},{w % 40_000},1\nadd,swaps,{w - 1 - w % 7},{w}")

Run `triggers replay reports.sql day.csv --check-every 1000000`, which checks just once.

**1. Counting the swaps within a territory takes over six minutes.**

    CREATE VIEW r AS SELECT COUNT(*) FROM swaps
    JOIN deliveries a ON a.waybill = returned JOIN depots p ON p.depot = a.depot
    JOIN deliveries b ON b.waybill = replacement JOIN depots q ON q.depot = b.depot
    WHERE p.territory = q.territory;

It should print 1,857 in about a second, as it does if the last line is written as
`p.territory IN (q.territory)`. Every JOIN follows a key, and each key is in its table's first column,
as README.md asks. I stopped it after 400 s. With 20,000 deliveries it gave the right count in 3 s,
and most of that came before the check.

This one was stopped after 400 s too. With `p.state IN (q.state)` it prints 0 in about 2 s.

    CREATE VIEW nexts AS SELECT waybill + 1 AS next, customer FROM deliveries;
    CREATE VIEW r AS SELECT COUNT(*) FROM nexts a JOIN deliveries b ON b.waybill = next
    JOIN customers p ON p.customer = a.customer JOIN customers q ON q.customer = b.customer
    WHERE p.state = q.state;

**2. Valuing the returns by each state's price list takes five minutes.**

    CREATE VIEW r AS SELECT category, SUM(cartons * kobo) FROM customers c
    JOIN returns r ON r.customer = c.customer JOIN deliveries d ON d.waybill = r.waybill
    JOIN products q ON q.sku = d.sku JOIN prices p ON p.sku = d.sku AND p.state = c.state
    GROUP BY category;

It should take about a second. The keys come first here too, and each of the 13,000 returns has one
customer, delivery, product and price. It took 313 s. The same figures come in 0.8 s if, in both
files, `prices` has `sku` before `state`, and `returns` has no `id`.

**3. One check of a join on `a.waybill + 1` takes over six minutes.**

    CREATE VIEW r AS SELECT COUNT(*) FROM deliveries a JOIN deliveries b ON b.waybill = a.waybill + 1;

It should print 129,999 within a second, as the same join does through the view `nexts` above.
README.md only promises a lookup for equal columns, but the changes themselves go through in under a
second. I stopped it after 400 s, in its one check, which no option can skip. With 20,000 deliveries
it gave the right count in 20 s.

**4. Some bad divisors aren't refused with the words "power of ten".**

    CREATE TABLE t (n INT);
    CREATE VIEW v AS SELECT SUM(n) / 100 000 FROM t;

TICKET.md and NOTES.md ask for those words for any other divisor, and `100,000`, `10^2`, `7.5`, `-100`,
`(100)` and `100 * 2` do get them. These exit with 1, but say something else.

| Divisor | Message |
|-|-|
| `100 000` | expected "FROM", but found "000" |
| `10 ^ 2`, `(10^2)` | unexpected character |
| `-7.5`, `(7.5)`, `100 * 0.075` | expected a whole number |

### For the owner to decide
I didn't count these as bugs, but each could hurt a user. The first four give a misleading figure,
with exit code 0 and "The reports matched".
- **A file that's cut short in its last cell is taken as whole.** Without its last three bytes,
  example/vat.csv gives Aba 294 naira, and not 29,401.5. Should a missing last line end be warned of?
- **A stray space drops sales.** A delivery from `Kano ` is left out of the example's territory_sales,
  and makes a second line in depot_volume that reads just like `Kano`. NOTES.md has the rule.
- **The same rows can be loaded twice.** A file that's given both as `--opening` and as the day
  doubles the example's naira and VAT. With no keys, nothing notices a repeated waybill either.
- **Some SQL means less than it seems to.** `FROM deliveries ANTI JOIN swaps ON …` is an inner join
  with `anti` as an alias, so it sums just the rows that were to be left out. In a file whose lines
  end in CR alone, a `--` comment hides all that follows it, even a WHERE, as it does in SQLite.
- **The default check is slow after a large opening file.** With the example's reports and 50,000
  opening rows, 300 changes took 27 s.
- **A row view that no report reads can use up the memory.** One that pairs 50,000 deliveries with
  199 products took 3.5 GB in a single check.
- **Divided figures don't line up on their points,** so `2,205.1125` looks larger than `38,775` below
  it. This goes with the open question in NOTES.md.

## 2027-01-07, at 9caa441
This second review looked where the first didn't. I found no wrong total and no panic. Three more
kinds of report take minutes where seconds would do, and there are two small slips.

### What I tried
- 40,000 files of random SQL with a few tokens dropped, added, repeated or put in parentheses. Each
  ran, or was refused with its place. The 2,595 that SQLite also took gave its figures.
- Odd ways to write a number, empty files and cells, cells of several lines, Yoruba and Hausa names,
  comments inside comments and beside a `/`, the places in messages, and wrong or repeated options.
- Joins of 31 tables, a table that's named 12 times, 1,000 sums in a report, nesting at its limit, and
  IN and NOT IN lists of up to 100,000 values.
- About 30 reports on 100,000 to 200,000 deliveries, with tables in other orders, filters, bands,
  joins on worked-out columns, changing prices and rates, and one very busy customer. I ran up to
  four at a time, so the times below are rough.

### Bugs
Bugs 1 to 3 each put their views after these tables, in reports.sql. Their right figures are SQLite's.

    CREATE TABLE depots (depot INT, territory INT);
    CREATE TABLE customers (customer INT, state INT);
    CREATE TABLE products (sku INT, kobo INT);
    CREATE TABLE deliveries (waybill INT, depot INT, customer INT, sku INT, cartons INT);
    CREATE TABLE payments (id INT, paid INT);
    CREATE TABLE territories (territory INT, zone INT);

This Python prints day.csv.

    for t in range(6): print(f"add,territories,{t},{t // 3}")
    for d in range(12): print(f"add,depots,{d},{d % 6}")
    for c in range(40_000): print(f"add,customers,{c},{c % 37}")
    for p in range(199): print(f"add,products,{p},{900_001 + 1_009 * p}")
    for w in range(200_000):
        sku, cartons = w % 199, 1 + w % 500
        print(f"add,deliveries,{w},{w % 12},{w % 40_000},{sku},{cartons}")
        if w % 10 == 9: print(f"add,payments,{w},{cartons * (900_001 + 1_009 * sku)}")

For bugs 1 and 2, run `triggers replay reports.sql day.csv --check-every 1000000`.

**1. Matching payments to invoices by their amounts takes over six minutes.**

    CREATE VIEW invoices AS SELECT depot, customer, cartons * kobo AS due
    FROM deliveries d JOIN products p ON p.sku = d.sku;
    CREATE VIEW r AS SELECT zone, SUM(paid) FROM invoices i JOIN payments ON paid = due
    JOIN depots e ON e.depot = i.depot JOIN territories t ON t.territory = e.territory
    JOIN customers c ON c.customer = i.customer GROUP BY zone;

It should print 3,425,244,114,360 and 6,850,007,286,140 in about 3 s, as it does without the last
JOIN. README.md says that a join on a worked-out column "runs by an index". I stopped it after 400 s.
With 20,000 deliveries it gave the same figures as the shorter report, in 22 s against 0.2 s, and
15 s of that came before the check.

**2. One check of a filtered self-join takes three minutes, if the filtered table is named second.**

    CREATE VIEW r AS SELECT COUNT(*) FROM deliveries a JOIN deliveries b ON b.depot = a.depot
    WHERE b.waybill = 1001;

This counts the deliveries from waybill 1001's depot. It should print 16,667 within a second, as it
does with `FROM deliveries b JOIN deliveries a`. It took 197 s. Neither README.md nor NOTES.md says
that the order of the tables matters.

**3. A long NOT IN list takes four minutes on 1,000 changes, and its routines fill 200 MB.**

    CREATE VIEW r AS SELECT COUNT(*) FROM deliveries WHERE waybill NOT IN (0, 10, 20, …, 99990);

Write out all 10,000 values, as for a pasted list of cancelled waybills, and replay the last 1,000
lines of day.csv with no options. It should print 909 in at most the 21 s that it takes with a
needless `OR 0 = 1` after the list. It took 231 s. `compile` printed 200 MB, against 0.6 MB with the
OR. Another report, with just 1,000 values, printed 4 MB.

**4. `--trace --trace` is accepted.** NOTES.md says that an option that's given twice is refused, so
`triggers replay example/vat.sql example/vat.csv --trace --trace` should exit with 2. It ran, and
exited with 0. No harm comes of it, so it may be the note that should change.

**5. A byte-order mark counts as a column.** In a file of reports that has the mark and then
`CREATE TABL t`, the mistake should be at 1:8, as it is without that unseen mark. It's put at 1:9.

### For the owner to decide
I didn't count these as bugs, but each could hold a user up.
- **One busy customer makes a check of example/reports.sql take over six minutes.** I gave a quarter
  of 200,000 deliveries to the customer `CASH`. The changes took 2 s, but I stopped the one check
  after 400 s. Without `CASH`, the whole run takes 2 s. `bought_together` really does have that many
  pairs. Should there be a way to replay with no check?
- **A sixth table makes a change of exchange rate slow.** I summed `cartons * kobo * rate` by territory
  over the deliveries, products, depots and customers above, and a table with one rate. The day and
  100 new rates took 3.5 s, and 62 s with `territories` joined too. NOTES.md has the limit of four
  tables in a helper, but README.md doesn't say what it costs.
