# Notes

## Open questions
SPEC.md is a brief, so these were decided here. The owner may want them otherwise.

- **How are reports written?** In a subset of SQL, since analysts know it: `CREATE TABLE` and
  `CREATE VIEW`, with inner joins, filters, `COUNT(*)`, `SUM` and `GROUP BY`.
- **What if a change removes a row that isn't there?** The replay stops and names the line. To skip
  it would hide a mistake in the day's records, and to apply it would make a count negative.
- **May a table hold the same row twice?** Yes. Both copies count, and a removal takes one away.
- **What does a report with no `GROUP BY` show when it has no rows?** One line of zeros. It's a
  grand total and not a group, so it never disappears.

## Rules that must always hold
1. After every change, each total equals a fresh calculation, even when a table is joined to itself.
2. A group disappears only when its last row does. One whose sum comes to 0 is still shown.
3. A change triggers work only in reports that depend on its table.
4. Totals are exact whole numbers. They never round, wrap or overflow.
5. A change that's refused alters nothing.
6. A replay never says that the reports matched unless they were compared and did.
