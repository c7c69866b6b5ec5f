import ../definitions { Output, Report, Source }

pub fn problem_in(source: Str) -> Text {
  _ = parse(source) catch e { return "{e.line}:{e.column}: {e.message}" }
  "none"
}

test "tables are read in any case, and the last semicolon is optional" {
  defined = parse("CREATE TABLE Depots (Depot TEXT, bays INTEGER); create table t (a int)")
  expect defined.tables[0] == Table {
    name: "depots",
    columns: [Column { name: "depot", kind: :text }, Column { name: "bays", kind: :number }],
  }

  expect defined.find_table("t") == 1 and defined.find_table("u") is none
}

test "a mistake in a table is refused with its place" {
  expect problem_in("create table t (a real)")
    .ends_with("expected INTEGER or TEXT, but found \"real\"")
  expect problem_in("create table t (a int, A text)").ends_with("there's already a column named a")
  expect problem_in("create table t ()").ends_with("expected a column's name, but found \")\"")
  expect problem_in("create table t (a int);\ncreate table T (b int)")
    == "2:14: t is already defined"
}

pub const tables =
  "create table sales (depot text, n int); create table depots (depot text, zone text);"

pub fn report_of(select: Str) -> Report { parse("{tables} create view r as {select}").reports[0] }

// The report starts on line 2.
pub fn problem_in_report(select: Str) -> Text { problem_in("{tables} create view r as\n{select}") }

test "a report's names are resolved to variables" {
  report = report_of(
    "select sum(n) as sold, zone, count(*) from sales s join depots on s.depot = depots.depot "
      + "where n > 0 and (n < 9 and n <> 5) group by zone"
  )

  expect report.grouping.sources
    == [Source { table: 0, variables: [0, 1] }, Source { table: 1, variables: [2, 3] }]
  expect report.grouping.conditions.size == 4 and report.grouping.conditions[0].equated() == (0, 2)
  expect report.grouping.group_by == [:variable(3)] and report.grouping.sums == [:variable(1)]
  expect report.outputs == [
    Output { name: "sold", content: :sum(0, 0) },
    Output { name: "zone", content: :key(0) },
    Output { name: "count", content: :count },
  ]
}

test "each way to write a join gives the same report" {
  join = each(", sales b where", "cross join sales as b where", "inner join sales b on")
  expect report_of("select count(*) from sales a {join} a.n = b.n;")
    == report_of("select count(*) from sales a join sales b on a.n = b.n")
}

test "a mistake in a report is refused with its place" {
  expect problem_in_report("select count(*) from nope") == "2:22: there's no table nope"
  expect problem_in_report("select n, count(*) from sales")
    == "2:8: n has to be in GROUP BY, or inside SUM"
  expect problem_in_report("select sum(depot) from sales") == "2:12: expected a number"
  expect problem_in_report("select count(*);") == "2:16: expected \"FROM\", but found \";\""
  expect problem_in_report("select count(*) from sales, sales")
    == "2:29: sales is used twice, so give this one its own name with AS"
  expect problem_in_report("select sum(n), sum(-n) from sales")
    == "2:16: sum is used twice, so give this one its own name with AS"
  expect problem_in_report("select count(*) from sales;\ncreate view r")
    == "3:13: r is already defined"
}

test "SQL that isn't supported is refused, and never read as something else" {
  select = each(
    "select count(*) from sales left join depots on n = 1",
    "select count(*) from sales natural join depots",
    "select count(*) from sales join depots using (depot)",
    "select count(*) from sales group by n having n > 1",
    "select count(*) from sales limit 1",
    "select distinct n from sales group by n",
    "select sum(distinct n) from sales",
    "select max(n) from sales",
  )

  expect problem_in_report(select).contains("isn't supported")
  expect problem_in_report("select sum(n) + 1 from sales")
    == "2:15: expected \"FROM\", but found \"+\""
}
