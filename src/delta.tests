import ./query
import ./sql/parser

// Returns the deltas for a change to t, whose x and y are then variables 0 and 1.
fn deltas_of(select: Str) -> List<Delta> {
  defined = parser.parse(
    "create table t (x int, y int); create table u (x int, z int); create view r as {select}"
  )

  branch = defined.reports[0].grouping
  derive(query.of_branch(branch, branch.sums[0]), 0, 2)
}

test "a table that isn't in the query changes nothing" {
  expect deltas_of("select sum(z) from u").is_empty()
}

test "the changed row takes the place of its table in a join" {
  deltas = deltas_of("select sum(y * z) from u join t on t.x = u.x group by z")
  expect deltas.size == 1 and deltas[0].replaced == 1
  rest = deltas[0].rest
  expect rest.sources == [Source { table: 1, variables: [0, 3] }]
  expect rest.keys == [:variable(3)] and rest.terms[0].factors == [1, 3]
}

test "a table joined to itself also pairs the row with itself, if it meets the join" {
  deltas = deltas_of("select sum(1) from t a join t b on a.y = b.x")
  expect deltas.map(delta => (delta.replaced, delta.rest.sources.size)) == [(1, 1), (1, 1), (2, 0)]
  expect deltas[2].rest.conditions == [:compare(:equal, :variable(0), :variable(1))]
}

test "a row is never less than itself" {
  expect deltas_of("select sum(1) from t a join t b on a.x < b.x").map(delta => delta.replaced)
    == [1, 1]
}
