import ./sql/parser

// Returns the names of the tables that each branch joins.
fn tables_in(select: Str) -> List<Text> {
  defined = parser.parse("""
    create table a (n int); create table b (n int); create table c (n int);
    create view ab as select n, 'a' as kind from a union all select -n, 'b' from b;
    create view nested as select ab.n from ab, c union all select n from c;
    create view r as {select}
    """)

  of_grouping(defined.reports[0].grouping, defined.tables)
    .map(branch => branch.sources.map(source => copy defined.tables[source.table].name).join(""))
}

test "there's a branch for each way to pick a part of each row view" {
  expect tables_in("select count(*) from c, a") == ["ca"]
  expect tables_in("select count(*) from ab x, c, ab y") == ["aca", "acb", "bca", "bcb"]
  expect tables_in("select count(*) from nested") == ["ac", "bc", "c"]
}

test "a part whose constants fail a filter or a join has no branch" {
  expect tables_in("select count(*) from ab where kind = 'b'") == ["b"]
  expect tables_in("select count(*) from ab where kind = 'b' or n > 0") == ["a", "b"]
  expect tables_in("select count(*) from ab x join ab y on x.kind = y.kind") == ["aa", "bb"]
  expect tables_in("select count(*) from ab where kind = 'gift'").is_empty()
}
