import ./sql/parser

fn query_of(select: Str) -> Query {
  defined = parser.parse("create table t (x int, y int); create view r as {select}")
  branch = defined.reports[0].grouping
  of_branch(branch, branch.sums[0])
}

test "a chain of equalities becomes one variable, and other conditions stay" {
  query = query_of(
    "select sum(c.x * 3 * b.x) from t a, t b, t c "
      + "where c.x = b.y and b.y = a.x and c.x > 0 and a.x > 0 group by b.y, c.y"
  )

  expect query.sources.map(source => source.variables) == [[0, 1], [2, 0], [0, 5]]
  expect query.keys == [:variable(0), :variable(5)]
  expect query.conditions == [:compare(:greater, :variable(0), :literal(:number(0)))]
  expect query.terms == [Term { coefficient: Integer.from_int(3), factors: [0, 2] }]
}

test "an equality inside OR isn't a join" {
  query = query_of("select sum(1) from t a, t b where a.x = b.x or a.y = b.y")
  expect variables_of(query.sources) == [0, 1, 2, 3] and query.conditions.size == 1
}
