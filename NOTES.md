# Notes

## Open questions
None.

## Rules that must always hold
1. After every change, each total equals a fresh calculation, even when a table is joined to itself.
   In that calculation a row view is a table of its rows, even when one change reaches it through
   several parts, or it's joined to itself.
2. A group disappears only when its last row does. One whose sum comes to 0 is still shown, and it
   stays while any part of a row view gives it a row.
3. A change triggers work only in reports that depend on its table, directly or through row views.
4. Totals are exact whole numbers. They never round, wrap or overflow.
5. A change that's refused alters nothing.
6. A replay never says that the reports matched unless they were compared and did.

## Other rules
- Reports are written in a subset of SQL: `CREATE TABLE` and `CREATE VIEW`, with inner joins,
  filters, `COUNT(*)`, `SUM`, `GROUP BY` and `UNION ALL`.
- If a change removes a row that isn't there, the replay stops and names the line.
- A table may hold the same row twice. Both copies count, and a removal takes one away.
- A report with no `GROUP BY` shows one line of zeros when it has no rows.
- A table can't declare its key. Where a routine has two equalities to choose from, it takes each
  table's first column to be its key. A wrong guess gives the same totals, but slowly.
- A replay checks after every change, unless `--check-every` says otherwise.
- Text isn't tidied. `Kano` and `Kano ` don't join, and make two groups, as do the two ways that
  Unicode can write `Ọ`.
- Names and keywords match in any case, and are printed in lower case. Text values are compared
  exactly, byte by byte, and spaces in a cell are part of it.
- A table has to be defined before a view uses it. SQL keywords, such as `order` and `left`, can't
  be names, though `all`, `count` and `sum` can. `INT` and `BIGINT` mean `INTEGER`, and `!=` means
  `<>`.
- A report's columns need different names. Without `AS`, a total is named `count` or `sum`.
- In a row view, a column or a constant is still plain inside parentheses, or after two minus signs.
  Any other arithmetic is worked out, even `1 + 1`, so it can't be grouped by.
- `compile` prints no routines for a row view, and defines each total on tables alone.
- Parentheses and `NOT` can nest about 200 deep.
- Groups are printed in the order of their `GROUP BY` values.
- A report that doesn't show `COUNT(*)` still keeps one, which the routines call `#rows`.
  One that shows it twice keeps it once, under the last of its names.
- In a printed condition, a character that isn't safe to show is given by its code, as in
  `'a' || char(9) || 'b'`. A column called `_` is `_2` in what a total holds.
- Reports share a helper when they need the same one. A helper joins at most four tables, and never
  two that the changed row picks out separately, such as a delivery's customer and its product. In
  those cases, the routine joins smaller helpers by their indexes.
- A file of changes is UTF-8 and has no header. Blank lines, and empty cells after a row's last
  column, are ignored, since spreadsheets write them.
- The opening rows are checked once, when they're all loaded, and aren't traced or counted as changes.
- An option that's given twice is refused, so the opening rows have to be in one file.
- After a mistake or a mismatch, no reports are printed.
