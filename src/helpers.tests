import ./branches
import ./delta
import ./query
import ./sql/parser

// Splits the first delta for a change to t, whose x and y are then variables 0 and 1. If there's a
// `row_view`, the report can read it as v.
fn split_of(select: Str, row_view: Str? = none) -> Split {
  var source = "create table t (x int, y int); create table u (x int, z int, n int);"
  if row_view is some(rows) { source.add("create view v as {rows};") }
  defined = parser.parse("{source} create view r as {select}")
  branch = branches.of_grouping(defined.reports[0].grouping, defined.tables)[0]
  rest = delta.derive(query.of_branch(branch, branch.sums[0]), 0, 2)[0].rest
  split(rest, rest.terms[0].factors, 2)
}

fn Split.source_counts(self) -> List<Int> { @helpers.map(helper => helper.definition.sources.size) }

test "tables that share only the changed row get a helper each, and equal ones are equal" {
  found = split_of("select sum(y * a.z * b.z) from t, u a, u b where a.x = t.x and b.x = t.y")
  expect found.helpers.map(helper => helper.key) == [[0], [1]]
  expect found.helpers[0].definition == found.helpers[1].definition
  expect found.helpers[0].definition.terms[0].factors == [1] and found.factors == [1]
}

test "tables that are joined to each other share a helper" {
  join = each("a.z = b.x", "a.z < b.x")
  found = split_of("select sum(1) from t, u a, u b where a.x = t.x and {join}")
  expect found.source_counts() == [2]
    and found.helpers[0].key == [0]
    and found.conditions.is_empty()
}

test "tables that the changed row picks out separately are compared by the routine" {
  join = each("a.z = b.z", "a.z < b.z", "(a.z = 1 or b.z = 2)")
  found = split_of("select sum(1) from t, u a, u b where a.x = t.x and b.x = t.y and {join}")
  expect found.source_counts() == [1, 1]
}

test "a filter goes into the helper unless it needs the changed row" {
  filtered = split_of("select sum(z) from t join u on t.x = u.x where z > 0 and y > 0")
  expect filtered.helpers[0].definition.conditions.size == 1 and filtered.helpers[0].key == [0]
  expect filtered.conditions.map(condition => condition.variables()) == [[1]]

  compared = split_of("select sum(z) from t join u on t.x = u.x where z > y")
  expect compared.helpers[0].definition.conditions.is_empty() and compared.helpers[0].key == [0, 5]
  expect compared.conditions.size == 1 and compared.factors == [5]
}

test "a long chain gets a helper for each table" {
  chain = "select sum(1) from t join u a on a.x = y join u b on b.x = a.z join u c on c.x = b.z "
    + "join u d on d.x = c.z"
  expect split_of(chain).source_counts() == [4]
  expect split_of("{chain} join u e on e.x = d.z").source_counts() == [1, 1, 1, 1, 1]
}

test "tables that work out an amount share a helper, unless it would pair up their rows" {
  (links, expected) = each(
    ("a.x = t.x and b.x = a.z", [1, 1, 1, 2]),
    ("a.x = t.x and b.x > a.z", [1, 1, 1, 2]),
    ("a.x = t.x", [1, 1, 1, 1, 1]),
    ("a.x = t.x and b.x = t.y and b.z = a.z", [1, 1, 1, 1, 1]),
  )

  found = split_of(
    "select sum(1) from v join u c on c.x = due join u d on d.x = c.z join u e on e.x = d.z",
    row_view: "select a.n * b.n as due from t, u a, u b where {links}",
  )

  expect found.source_counts().sorted() == expected
}

test "a table that has a whole amount isn't paired up with a circle that it's joined to" {
  row_view = "select b.n, 2 * d.n as due from t, u a, u b, u c, u d "
    + "where a.n = t.x and b.x = a.z and c.x = b.z and c.z = a.x and d.x = c.n"
  found = split_of("select sum(1) from v join u e on e.z = v.n and e.n = due", row_view)
  expect found.source_counts() == [1, 1, 1, 1, 1]
}
