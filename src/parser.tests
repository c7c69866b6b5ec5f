pub fn problem_in(source: Str) -> Text {
  _ = parse(source) catch e { return "{e.line}:{e.column}: {e.message}" }
  "none"
}

test "tables are read in any case, and the last semicolon is optional" {
  defined = parse("CREATE TABLE Depots (Depot TEXT, bays INTEGER); create table t (a int)")
  expect defined.tables[0] == Table {
    name: "depots",
    columns: [Column { name: "depot", kind: :text }, Column { name: "bays", kind: :number }],
  }

  expect defined.find_table("t") == 1 and defined.find_table("u") is none
}

test "a mistake in a table is refused with its place" {
  expect problem_in("create table t (a real)")
    .ends_with("expected INTEGER or TEXT, but found \"real\"")
  expect problem_in("create table t (a int, A text)").ends_with("there's already a column named a")
  expect problem_in("create table t ()").ends_with("expected a column's name, but found \")\"")
  expect problem_in("create table t (a int);\ncreate table T (b int)")
    == "2:14: t is already defined"
}

const tables =
  "create table sales (depot text, n int); create table depots (depot text, zone text);"

pub fn report_of(select: Str) -> Report { parse("{tables} create view r as {select}").reports[0] }

// The report starts on line 2.
pub fn problem_in_report(select: Str) -> Text { problem_in("{tables} create view r as\n{select}") }

test "a report's names are resolved to variables" {
  report = report_of(
    "select sum(n) as sold, zone, count(*) from sales s join depots on s.depot = depots.depot "
      + "where n > 0 and (n < 9 and n <> 5) group by zone"
  )

  expect report.sources
    == [Source { table: 0, variables: [0, 1] }, Source { table: 1, variables: [2, 3] }]
  expect report.conditions.size == 4 and report.conditions[0].equated() == (0, 2)
  expect report.group_by == [:variable(3)] and report.sums == [:variable(1)]
  expect report.outputs == [
    Output { name: "sold", content: :sum(0, 0) },
    Output { name: "zone", content: :key(0) },
    Output { name: "count", content: :count },
  ]
}

test "each way to write a join gives the same report" {
  join = each(", sales b where", "cross join sales as b where", "inner join sales b on")
  expect report_of("select count(*) from sales a {join} a.n = b.n;")
    == report_of("select count(*) from sales a join sales b on a.n = b.n")
}

test "a mistake in a report is refused with its place" {
  expect problem_in_report("select count(*) from nope") == "2:22: there's no table nope"
  expect problem_in_report("select n, count(*) from sales")
    == "2:8: n has to be in GROUP BY, or inside SUM"
  expect problem_in_report("select sum(depot) from sales") == "2:12: expected a number"
  expect problem_in_report("select count(*);") == "2:16: expected \"FROM\", but found \";\""
  expect problem_in_report("select count(*) from sales, sales")
    == "2:29: sales is used twice, so give this one its own name with AS"
  expect problem_in_report("select sum(n), sum(-n) from sales")
    == "2:16: sum is used twice, so give this one its own name with AS"
  expect problem_in_report("select count(*) from sales;\ncreate view r")
    == "3:13: r is already defined"
}

test "SQL that isn't supported is refused, and never read as something else" {
  select = each(
    "select count(*) from sales left join depots on n = 1",
    "select count(*) from sales natural join depots",
    "select count(*) from sales join depots using (depot)",
    "select count(*) from sales group by n having n > 1",
    "select count(*) from sales limit 1",
    "select distinct n from sales group by n",
    "select sum(distinct n) from sales",
    "select max(n) from sales",
  )

  expect problem_in_report(select).contains("isn't supported")
  expect problem_in_report("select sum(n) + 1 from sales")
    == "2:15: expected \"FROM\", but found \"+\""
}

fn row_view_of(selects: Str) -> Table { parse("{tables} create view v as {selects}").tables[2] }

test "a row view's first part names its columns, and any part can make one worked out" {
  view = row_view_of(
    "select s.depot, 'sale' as kind, 1 as sign, n from sales s "
      + "union all select zone as x, 'return' as x, -1, -n from depots, sales where n > 0"
  )

  expect view.columns == [
    Column { name: "depot", kind: :text },
    Column { name: "kind", kind: :text },
    Column { name: "sign", kind: :number },
    Column { name: "n", kind: :number, is_worked_out: true },
  ]

  expect view.parts[1].sources.size == 2 and view.parts[1].conditions.size == 1
  expect view.parts[1].group_by
    == [:variable(1), :literal(:text("return")), :literal(:number(-1)), :negated(:variable(3))]
}

test "only a total or GROUP BY makes a view a report, and ALL, COUNT and SUM can still be names" {
  expect report_of("select depot from sales group by depot").sums.is_empty()
  view = row_view_of("select n as count, all.n as sum, 'sum(' as all from sales all where n in (1)")
  expect view.columns.map(column => column.name) == ["count", "sum", "all"]
}

test "a mistake in a row view is refused with its place" {
  expect problem_in_report("select n from sales union select n from sales")
    == "2:21: UNION would drop repeated rows, so write UNION ALL"
  expect problem_in_report("select n, {each("-n", "0", "'sale'")} from sales")
    == "2:11: this isn't a plain column, so give it a name with AS"
  expect problem_in_report("select n, depot as N from sales")
    == "2:11: n is used twice, so give this one its own name with AS"
  expect problem_in_report("select n > 0 as sold from sales")
    == "2:8: expected a column, a constant or arithmetic"
  expect problem_in_report("select n union all select n from sales")
    == "2:10: expected \"FROM\", but found \"union\""
}

test "a later part has to match the first, and no part can have a total or GROUP BY" {
  first = "select depot, n from sales union all\n"
  expect problem_in_report("{first}select depot from sales")
    == "3:14: the first part has 2 columns, but this one has 1"
  expect problem_in_report("{first}select depot, n, n from sales")
    == "3:18: the first part has 2 columns, but this one has more"
  expect problem_in_report("{first}select n, depot from sales")
    == "3:8: expected text, to match depot in the first part"

  (part, column) = each(
    ("select depot, sum(n) from sales group by depot", 15),
    ("select count(*) from sales", 8),
    ("select depot, n from sales group by depot, n", 28),
  )

  expect problem_in_report("{first}{part}") == "3:{column}: {totaling_in_union}"
  expect problem_in_report("{part} union all select depot, n from sales")
    == "2:{column}: {totaling_in_union}"
}

test "a view can't read itself, a later one or a report" {
  too_soon = "isn't defined yet, and a view can't read itself or a later one"
  expect problem_in_report("select n from sales union all select n from r") == "2:45: r {too_soon}"
  expect problem_in_report("select n from v; create view v as select n from sales")
    == "2:15: v {too_soon}"
  expect problem_in_report("select sum(n) as n from sales;\ncreate view v as select n from r")
    == "3:32: r is a report, so another view can't read it"
}

test "a column that any part works out can't be grouped by, even through another row view" {
  (first, second) = each(("-n", "n"), ("n", "n + 0"), ("0", "1 * 1"))
  views = "select {first} as n from sales union all select {second} from sales;"
    + "create view v as select 1 as n from sales union all select n from r; create view w as\n"
  expect problem_in_report("{views}select count(*) from {each("r", "v")} group by n")
    == "3:33: n is worked out by arithmetic, so it can't be in GROUP BY"
}

// What SQL's dialects put before JOIN to change which rows it gives.
const other_joins = "left right full outer natural anti semi asof"

test "another kind of join is refused at its word, in any case and after any table" {
  kind = each(other_joins.words().list())
  word = each(copy kind, kind.upper_ascii(), kind[..1].upper_ascii() + kind[1..])
  (before, rest) = each(
    ("sales", ""),
    ("sales s", ""),
    ("sales as s", ""),
    ("depots, sales", ""),
    ("sales cross join depots", ""),
    ("sales join depots", " on n = 1"),
    ("sales join depots on n = 1", ""),
  )

  select = each("select count(*)", "select 0 as n from sales union all select 1")
  after = each(" join depots d on 1 = 1", " inner join depots d on 1 = 1", "")
  problem = problem_in_report("{select} from {before}\n{word}{rest}{after}")
  expect problem.starts_with("3:1: ")
    and problem.contains(kind.upper_ascii())
    and problem.contains("isn't supported")
}

test "ANTI, SEMI and ASOF are names like any other, except as an alias without AS" {
  views = "create table NAME (NAME int); create view v as select NAME as n from NAME;"
    + "create view r as select NAME, sum(NAME.n) from v as NAME cross join NAME as t group by NAME"
  found = parse(views.replace("NAME", each("anti", "SEMI", "AsOf"))).reports[0]
  expected = parse(views.replace("NAME", "other")).reports[0]
  expect Report { ..found, outputs: expected.outputs } == expected
  expect problem_in("{tables} create view {each("anti", "semi", "asof")} as select n from sales")
    == "none"
}

test "any other name after a table is its alias" {
  alias = each("antique", "semis", "as_of", "lateral")
  expect report_of("select sum({alias}.n) from sales {alias} join depots on n = 1")
    == report_of("select sum(n) from sales join depots on n = 1")
}
