# Notes

## Open questions
None.

## Rules that must always hold
1. After every change, each total equals a fresh calculation, even when a table is joined to itself.
   In that calculation a row view is a table of its rows, even when one change reaches it through
   several parts, or it's joined to itself.
2. A group disappears only when its last row does. One whose sum comes to 0 is still shown, and it
   stays while any part of a row view gives it a row.
3. A change triggers work only in reports that depend on its table, directly or through row views.
4. Totals are exact whole numbers. They never round, wrap or overflow. A divisor only moves the
   decimal point in what's shown, so no digit or sign is lost.
5. A change that's refused alters nothing.
6. A replay never says that the reports matched unless they were compared and did.
7. Dividing one column changes no other column's figures, nor which lines a report has, nor their
   order.
8. Files that don't divide give the same reports as they did before a report could.
9. A list of values, however long, never makes the routines grow faster than the list does.

## Other rules
- Reports are written in a subset of SQL: `CREATE TABLE` and `CREATE VIEW`, with inner joins,
  filters, `COUNT(*)`, `SUM`, `GROUP BY` and `UNION ALL`.
- If a change removes a row that isn't there, the replay stops and names the line.
- A table may hold the same row twice. Both copies count, and a removal takes one away.
- A report with no `GROUP BY` shows one line of zeros when it has no rows.
- A table can't declare its key, so README.md's rule for the order of a routine's loops takes the
  first column to be the key. For that rule, a helper on several tables is as good as the best of them.
- A replay checks after every change, unless `--check-every` says otherwise.
- Text isn't tidied. `Kano` and `Kano ` don't join, and make two groups, as do the two ways that
  Unicode can write `Ọ`.
- Names and keywords match in any case, and are printed in lower case. Text values are compared
  exactly, byte by byte, and spaces in a cell are part of it.
- A table has to be defined before a view uses it. SQL keywords, such as `order` and `left`, can't
  be names, though `all`, `count` and `sum` can. `INT` and `BIGINT` mean `INTEGER`, and `!=` means
  `<>`.
- A report's columns need different names. Without `AS`, a total is named `count` or `sum`.
- A report's `SUM(…)` may be followed by `/` and a power of ten from 10 to 10^18, in digits. Leading
  zeros are ignored, as in any number. Any other divisor is refused with the words "power of ten".
- A `/` anywhere else, outside comments and quoted text, is refused with "division can only follow a
  report's SUM". That's reported ahead of any mistake in grammar, names or types.
- The routines, the trace and the message for a mismatch are in undivided amounts.
- A quotient has just the decimal places that it needs: 123,450 kobo is `1,234.5` naira.
- A divided column is aligned on its last digit, like any total, and not on its decimal point.
- In a row view, a column or a constant is still plain inside parentheses, or after two minus signs.
  Any other arithmetic is worked out, even `1 + 1`, so it can't be grouped by.
- `compile` prints no routines for a row view, and defines each total on tables alone.
- Parentheses and `NOT` can nest about 200 deep.
- Groups are printed in the order of their `GROUP BY` values.
- A report that doesn't show `COUNT(*)` still keeps one, which the routines call `#rows`.
  One that shows it twice keeps it once, under the last of its names.
- A routine prints tests that come in a row as one `if`, joined by `and`. `NOT IN` is a `<>` for each
  value.
- In a printed condition, a character that isn't safe to show is given by its code, as in
  `'a' || char(9) || 'b'`. A column called `_` is `_2` in what a total holds.
- Reports share a helper when they need the same one. A helper joins at most four tables, and never
  two that the changed row picks out separately, such as a delivery's customer and its product. In
  those cases, the routine joins smaller helpers by their indexes. Each of those has one table,
  except that the tables which work out one side of a join stay together if they can.
- A file of changes is UTF-8 and has no header. Blank lines, and empty cells after a row's last
  column, are ignored, since spreadsheets write them.
- The opening rows are checked once, when they're all loaded, and aren't traced or counted as changes.
- An option that's given twice is refused, so the opening rows have to be in one file.
- After a mistake or a mismatch, no reports are printed.
