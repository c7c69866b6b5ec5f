import ../definitions { Report }
import ./parser { parse, problem_in, problem_in_report, report_of, tables }

// What SQL's dialects put before JOIN to change which rows it gives.
const other_joins = "left right full outer natural anti semi asof"

test "another kind of join is refused at its word, in any case and after any table" {
  kind = each(other_joins.words().list())
  word = each(copy kind, kind.upper_ascii(), kind[..1].upper_ascii() + kind[1..])
  (before, rest) = each(
    ("sales", ""),
    ("sales s", ""),
    ("sales as s", ""),
    ("depots, sales", ""),
    ("sales cross join depots", ""),
    ("sales join depots", " on n = 1"),
    ("sales join depots on n = 1", ""),
  )

  select = each("select count(*)", "select 0 as n from sales union all select 1")
  after = each(" join depots d on 1 = 1", " inner join depots d on 1 = 1", "")
  problem = problem_in_report("{select} from {before}\n{word}{rest}{after}")
  expect problem.starts_with("3:1: ")
    and problem.contains(kind.upper_ascii())
    and problem.contains("isn't supported")
}

test "ANTI, SEMI and ASOF are names like any other, except as an alias without AS" {
  views = "create table NAME (NAME int); create view v as select NAME as n from NAME;"
    + "create view r as select NAME, sum(NAME.n) from v as NAME cross join NAME as t group by NAME"
  found = parse(views.replace("NAME", each("anti", "SEMI", "AsOf"))).reports[0]
  expected = parse(views.replace("NAME", "other")).reports[0]
  expect Report { ..found, outputs: expected.outputs } == expected
  expect problem_in("{tables} create view {each("anti", "semi", "asof")} as select n from sales")
    == "none"
}

test "any other name after a table is its alias" {
  alias = each("antique", "semis", "as_of", "lateral")
  expect report_of("select sum({alias}.n) from sales {alias} join depots on n = 1")
    == report_of("select sum(n) from sales join depots on n = 1")
}
