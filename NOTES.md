# Notes

## Open questions
SPEC.md is a brief, so these were decided here. The owner may want them otherwise.

- **How are reports written?** In a subset of SQL, since analysts know it: `CREATE TABLE` and
  `CREATE VIEW`, with inner joins, filters, `COUNT(*)`, `SUM` and `GROUP BY`.
- **What if a change removes a row that isn't there?** The replay stops and names the line. To skip
  it would hide a mistake in the day's records, and to apply it would make a count negative.
- **May a table hold the same row twice?** Yes. Both copies count, and a removal takes one away.
- **What does a report with no `GROUP BY` show when it has no rows?** One line of zeros. It's a
  grand total and not a group, so it never disappears.
- **Should a table be able to declare its key?** It can't, so where a routine has two equalities to
  choose from, it takes each table's first column to be its key. A wrong guess gives the same totals,
  but slowly. In a report of swaps whose two deliveries have the same depot, if `depot` comes before
  `waybill`, each delivery goes through all of its depot's others, and a long day takes minutes.
- **Should a replay check after every change unless it's told otherwise?** It does, since that's the
  surest. But with 50,000 opening rows, a day of 3,000 changes then takes some 20 minutes, where
  `--check-every` would bring it down to seconds.
- **Are `Kano` and `Kano ` one depot?** No, and nor are the two ways that Unicode can write `Ọ`. They
  don't join, and they make two groups that look the same in a report. Text could be tidied as it's
  read, but the totals would then differ from those of the database that it came from.

## Rules that must always hold
1. After every change, each total equals a fresh calculation, even when a table is joined to itself.
2. A group disappears only when its last row does. One whose sum comes to 0 is still shown.
3. A change triggers work only in reports that depend on its table.
4. Totals are exact whole numbers. They never round, wrap or overflow.
5. A change that's refused alters nothing.
6. A replay never says that the reports matched unless they were compared and did.

## Other rules
- Names and keywords match in any case, and are printed in lower case. Text values are compared
  exactly, byte by byte, and spaces in a cell are part of it.
- A table has to be defined before a report uses it. SQL keywords, such as `order` and `left`, can't
  be names. `INT` and `BIGINT` mean `INTEGER`, and `!=` means `<>`.
- A report's columns need different names. Without `AS`, a total is named `count` or `sum`.
- Parentheses and `NOT` can nest about 200 deep.
- Groups are printed in the order of their `GROUP BY` values.
- A report that doesn't show `COUNT(*)` still keeps one, which the routines call `#rows`.
  One that shows it twice keeps it once, under the last of its names.
- In a printed condition, a character that isn't safe to show is given by its code, as in
  `'a' || char(9) || 'b'`. A column called `_` is `_2` in what a total holds.
- Reports share a helper when they need the same one. A helper joins at most four tables, and never
  two that the changed row picks out separately, such as a delivery's customer and its product. In
  those cases, the routine joins smaller helpers by their indexes.
- A file of changes is UTF-8 and has no header. Blank lines, and empty cells after a row's last
  column, are ignored, since spreadsheets write them.
- The opening rows are checked once, when they're all loaded, and aren't traced or counted as changes.
- An option that's given twice is refused, so the opening rows have to be in one file.
- After a mistake or a mismatch, no reports are printed.
