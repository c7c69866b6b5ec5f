import ./parser { problem_in_report, report_of, tables }

fn row_view_of(selects: Str) -> Table {
  parser.parse("{tables} create view v as {selects}").tables[2]
}

test "a row view's first part names its columns, and any part can make one worked out" {
  view = row_view_of(
    "select s.depot, 'sale' as kind, 1 as sign, n from sales s "
      + "union all select zone as x, 'return' as x, -1, -n from depots, sales where n > 0"
  )

  expect view.columns == [
    Column { name: "depot", kind: :text },
    Column { name: "kind", kind: :text },
    Column { name: "sign", kind: :number },
    Column { name: "n", kind: :number, is_worked_out: true },
  ]

  expect view.parts[1].sources.size == 2 and view.parts[1].conditions.size == 1
  expect view.parts[1].items
    == [:variable(1), :literal(:text("return")), :literal(:number(-1)), :negated(:variable(3))]
}

test "only a total or GROUP BY makes a view a report, and ALL, COUNT and SUM can still be names" {
  expect report_of("select depot from sales group by depot").grouping.sums.is_empty()
  view = row_view_of("select n as count, all.n as sum, 'sum(' as all from sales all where n in (1)")
  expect view.columns.map(column => column.name) == ["count", "sum", "all"]
}

test "a mistake in a row view is refused with its place" {
  expect problem_in_report("select n from sales union select n from sales")
    == "2:21: UNION would drop repeated rows, so write UNION ALL"
  expect problem_in_report("select n, {each("-n", "0", "'sale'")} from sales")
    == "2:11: this isn't a plain column, so give it a name with AS"
  expect problem_in_report("select n, depot as N from sales")
    == "2:11: n is used twice, so give this one its own name with AS"
  expect problem_in_report("select n > 0 as sold from sales")
    == "2:8: expected a column, a constant or arithmetic"
  expect problem_in_report("select n union all select n from sales")
    == "2:10: expected \"FROM\", but found \"union\""
}

test "a later part has to match the first, and no part can have a total or GROUP BY" {
  first = "select depot, n from sales union all\n"
  expect problem_in_report("{first}select depot from sales")
    == "3:14: the first part has 2 columns, but this one has 1"
  expect problem_in_report("{first}select depot, n, n from sales")
    == "3:18: the first part has 2 columns, but this one has more"
  expect problem_in_report("{first}select n, depot from sales")
    == "3:8: expected text, to match depot in the first part"

  (part, column) = each(
    ("select depot, sum(n) from sales group by depot", 15),
    ("select count(*) from sales", 8),
    ("select depot, n from sales group by depot, n", 28),
  )

  expect problem_in_report("{first}{part}") == "3:{column}: {totaling_in_union}"
  expect problem_in_report("{part} union all select depot, n from sales")
    == "2:{column}: {totaling_in_union}"
}

test "a view can't read itself, a later one or a report" {
  too_soon = "isn't defined yet, and a view can't read itself or a later one"
  expect problem_in_report("select n from sales union all select n from r") == "2:45: r {too_soon}"
  expect problem_in_report("select n from v; create view v as select n from sales")
    == "2:15: v {too_soon}"
  expect problem_in_report("select sum(n) as n from sales;\ncreate view v as select n from r")
    == "3:32: r is a report, so another view can't read it"
}

test "a column that any part works out can't be grouped by, even through another row view" {
  (first, second) = each(("-n", "n"), ("n", "n + 0"), ("0", "1 * 1"))
  views = "select {first} as n from sales union all select {second} from sales;"
    + "create view v as select 1 as n from sales union all select n from r; create view w as\n"
  expect problem_in_report("{views}select count(*) from {each("r", "v")} group by n")
    == "3:33: n is worked out by arithmetic, so it can't be in GROUP BY"
}
