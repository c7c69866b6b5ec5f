import ./sql/parser

fn change_of(line: Str) -> Change {
  defined = parser.parse(
    "create table other (a int); create table sales (depot text, n int);"
      + "create view moves as select depot, n from sales"
  )

  parse(line.split(',').map(cell => copy cell), defined)
}

fn problem_in(line: Str) -> Text {
  _ = change_of(line) catch BadChange(e) { return e.message }
  "none"
}

test "a line becomes a typed row" {
  expect change_of("add,sales,007,007")
    == Change { action: :add, table: 1, row: [:text("007"), :number(7)] }
  expect change_of("Remove,SALES,,-3,,")
    == Change { action: :remove, table: 1, row: [:text(""), :number(-3)] }
}

test "a bad line is refused" {
  expect problem_in("add") == "expected add or remove, a table and a row"
  expect problem_in("put,sales,Aba,1") == "expected add or remove, but found \"put\""
  expect problem_in("add,sale,Aba,1") == "there's no table \"sale\""
  expect problem_in("add,moves,Aba,1") == "there's no table \"moves\""
  expect problem_in("add,sales,Aba") == "sales has 2 columns, but this row has 1"
  expect problem_in("add,sales,Aba,1,200") == "sales has 2 columns, but this row has 3"
  cell = each("", "1.5", " 1", "9223372036854775808")
  expect problem_in("add,sales,Aba,{cell}")
    == "n has to be a whole number that fits in 64 bits, and not \"{cell}\""
}
