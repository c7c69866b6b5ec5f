# Notes

## Open questions
None.

## Rules that must always hold
1. After every change, each total equals a fresh calculation, even when a table is joined to itself.
   In that calculation a row view is a table of its rows, even when one change reaches it through
   several parts, or it's joined to itself.
2. A group disappears only when its last row does. One whose sum comes to 0 is still shown, and it
   stays while any part of a row view gives it a row.
3. A change triggers work only in reports that depend on its table, directly or through row views.
4. Totals are exact whole numbers, which never round, wrap or overflow. A divisor only moves the
   decimal point in its own column as that's shown. It loses no digit or sign, and it changes no
   other column's figures, nor which lines a report has, nor their order.
5. A change that's refused alters nothing.
6. A replay never says that the reports matched unless they were compared and did.
7. A list of values, however long, never makes the routines grow faster than the list does.

## Other rules
### Reading the reports
- Names and keywords match in any case, and are printed in lower case. `INT` and `BIGINT` mean
  `INTEGER`, and `!=` means `<>`.
- A table has to be defined before a view uses it. SQL keywords, such as `order` and `left`, can't
  be names, though `all`, `count` and `sum` can.
- A view's columns need different names. Without `AS`, a total is named `count` or `sum`.
- Parentheses and `NOT` can nest about 200 deep.
- In a row view, a column or a constant is still plain inside parentheses, or after two minus signs.
  Any other arithmetic is worked out, even `1 + 1`, so it can't be grouped by.
- A divisor can have leading zeros, as any number can. Most bad divisors are refused with the words
  "power of ten", but some, such as `100 000`, `10 ^ 2` and `-7.5`, get another message. A misplaced
  `/` is refused with "division can only follow a report's SUM", ahead of any mistake in grammar,
  names or types.
- A byte-order mark can start the file, and counts as a column in a message's place.

### Replaying a day
- A file of changes is UTF-8 and has no header. Blank lines, and empty cells after a row's last
  column, are ignored, since spreadsheets write them.
- Text is compared byte by byte, and isn't tidied. `Kano` and `Kano ` don't join, and make two
  groups, as do the two ways that Unicode can write `Ọ`.
- If a change removes a row that isn't there, the replay stops and names the line. If the table has
  the row twice, a removal takes one copy away.
- The opening rows are checked once, when they're all loaded, and aren't traced or counted as changes.
- `--opening` or `--check-every` is refused if it's given twice, so the opening rows have to be in
  one file. `--trace --trace` is accepted.
- After a mistake or a mismatch, no reports are printed. A mismatch's message has undivided amounts.
- Groups are printed in the order of their `GROUP BY` values. A report with no `GROUP BY` shows one
  line of zeros when it has no rows.
- Every total is aligned on its last digit, even one that has a decimal point.

### The printed routines
- `compile` prints no routines for a row view, and defines each total on tables alone.
- A report that doesn't show `COUNT(*)` still keeps one, which the routines call `#rows`.
  One that shows it twice keeps it once, under the last of its names.
- A routine prints tests that come in a row as one `if`, joined by `and`. `NOT IN` is a `<>` for each
  value.
- In a printed condition, a character that isn't safe to show is given by its code, as in
  `'a' || char(9) || 'b'`. A column called `_` is `_2` in what a total holds.
- Reports share a helper when they need the same one. A helper joins at most four tables, and never
  two that the changed row picks out separately, such as a delivery's customer and its product. In
  those cases, the routine joins smaller helpers by their indexes. Each of those has one table,
  except that the tables which work out one side of a join stay together if they can.
- In README.md's rule for joining, a helper on several tables is as good as the best of them.
