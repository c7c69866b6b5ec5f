import ../expression { Row }

const scope: List<ScopedColumn> = [
  ScopedColumn { alias: "a", column: Column { name: "n", kind: :number } },
  ScopedColumn { alias: "a", column: Column { name: "depot", kind: :text } },
  ScopedColumn { alias: "b", column: Column { name: "depot", kind: :text } },
]

const row: Row = [:number(5), :text("Kano"), :text("Aba")]

fn amount(source: Str) -> Text {
  var input = Tokens(source)
  value = parse_arithmetic(edit input, scope)
  expect input.peek() is :end
  "{value.amount(row)}"
}

fn holds(source: Str) -> Bool {
  var input = Tokens(source)
  condition = parse_condition(edit input, scope)
  expect input.peek() is :end
  condition.holds(row)
}

fn problem_in(source: Str) -> Text {
  _ = holds(source) catch e { return "{e.column}: {e.message}" }
  "none"
}

test "arithmetic has its usual precedence" {
  expect amount("1 + 2 * n") == "11" and amount("(1 + 2) * a.n") == "15"
  expect amount("10 - n - 1") == "4" and amount("10 - (n - 1)") == "6"
  expect amount("-n * -2") == "10" and amount("- -n") == "5" and amount("- - 3") == "3"
  expect amount("-9223372036854775808") == "-9223372036854775808"
}

test "NOT binds tighter than AND, and AND than OR" {
  expect holds("n = 5 or n = 1 and n = 2") and not holds("(n = 5 or n = 1) and n = 2")
  expect not holds("not n = 5 and n = 1") and holds("not (n = 5 and n = 1)")
  expect holds("(n + 1) * 2 = 12") and holds("n != 4") and holds("a.depot > b.depot")
}

test "IN and BETWEEN, which includes both ends" {
  expect holds("a.depot in ('Aba', 'Kano')") and not holds("b.depot not in ('Aba', 'Kano')")
  expect holds("n between 5 and 5 and n = 5") and holds("n not between 6 and 9")
}

test "a wrong name or type is refused with its place" {
  expect problem_in("depot = 'Aba'") == "1: depot is ambiguous, so write a.depot or b.depot"
  expect problem_in("1 = b.n") == "5: there's no column b.n"
  expect problem_in("n = 'Aba'") == "5: expected a number"
  expect problem_in("a.depot in ('Aba', 1)") == "20: expected text"
  expect problem_in("n + a.depot > 0") == "5: expected a number"
  expect problem_in("- -a.depot = 'Aba'") == "1: expected a number"
  expect problem_in("n = 1 and n") == "11: expected a condition, such as a comparison"
  expect problem_in("n is null") == "3: expected a comparison, but found IS, which isn't supported"
  expect problem_in("n = 9223372036854775808") == "5: this number doesn't fit in 64 bits"
}

test "deep nesting is refused before the stack runs out" {
  expect holds("{"(".repeat(199)}n = 5{")".repeat(199)}")
  expect problem_in(each("(", "not ").repeat(100_000))
    == "1: this is nested more than 200 levels deep"
}
