import ./sql/parser

fn rewritten(condition: Str) -> Text {
  defined = parser.parse(
    "create table t (n int, s text); create view r as select count(*) from t where {condition}"
  )
  of_condition(:all_of(defined.reports[0].grouping.conditions), Map.of_pairs([(0, "n"), (1, "s")]))
}

test "a condition is written back with the parentheses that it needs" {
  condition = each(
    "n - (n - 1) * 2 <= -n + 3 * (-4)",
    "-(n + 1) <> n - (-1)",
    "n > 0 and (s = 'O''Neil' or n < 5 and n >= 2)",
  )

  expect rewritten(condition) == condition
}

test "text can't send codes to the terminal" {
  expect of_values([:text("a\u{1b}[2J\n"), :number(-1)]) == "'a\u{fffd}[2J\u{fffd}', -1"
}

test "a condition gives the codes of the characters that it can't show" {
  expect rewritten("s = 'it''s\t\u{1b}[2J\n' or s = ''")
    == "(s = 'it''s' || char(9) || char(27) || '[2J' || char(10) or s = '')"
}
