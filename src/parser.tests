fn problem_in(source: Str) -> Text {
  _ = parse(source) catch e { return "{e.line}:{e.column}: {e.message}" }
  "none"
}

test "tables are read in any case, and the last semicolon is optional" {
  defined = parse("CREATE TABLE Depots (Depot TEXT, bays INTEGER); create table t (a int)")
  expect defined.tables[0] == Table {
    name: "depots",
    columns: [Column { name: "depot", kind: :text }, Column { name: "bays", kind: :number }],
  }

  expect defined.find_table("t") == 1 and defined.find_table("u") is none
}

test "a mistake in a table is refused with its place" {
  expect problem_in("create table t (a real)")
    .ends_with("expected INTEGER or TEXT, but found \"real\"")
  expect problem_in("create table t (a int, A text)").ends_with("there's already a column named a")
  expect problem_in("create table t ()").ends_with("expected a column's name, but found \")\"")
  expect problem_in("create table t (a int);\ncreate table T (b int)")
    == "2:14: t is already defined"
}
