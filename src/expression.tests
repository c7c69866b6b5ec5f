fn number(value: Int) -> Expression { :literal(:number(value)) }

test "arithmetic is exact beyond 64 bits" {
  square: Expression = :product([:variable(0), :variable(0)])
  row: Row = [:number(Int.min_value())]
  expect "{square.amount(row)}" == "85070591730234615865843651857942052864"
  expect Condition.compare(:greater, :negated(:variable(0)), number(Int.max_value())).holds(row)
}

test "a worked-out value equals a column's if it fits in 64 bits, and stays exact if it doesn't" {
  less_one: Expression = :sum([:negated(:variable(0)), number(-1)])
  row = evaluate([:negated(:variable(0)), less_one], [:number(Int.min_value())])
  expect "{row[0]}" == "large(9223372036854775808)" and row[1] == :number(Int.max_value())
  expect row[0].compare(row[1]) == 1 and row[0].compare(row[0]) == 0
  expect evaluate([:negated(:variable(0))], row) == [:number(Int.min_value())]
}

test "each comparison means the same with and without arithmetic" (left: i8, right: i8) {
  expected = [
    left == right,
    left != right,
    left < right,
    left <= right,
    left > right,
    left >= right,
  ]
  for at, comparison in Comparison.all {
    expect Condition.compare(comparison, number(left), number(right)).holds([]) == expected[at]
    expect Condition.compare(comparison, :sum([number(left)]), number(right)).holds([])
      == expected[at]
  }
}

test "text is compared byte by byte, so ISO dates are in order" {
  earlier: Condition = :compare(:less, :variable(0), :variable(1))
  expect earlier.holds([:text("2026-12-31"), :text("2027-01-07")])
  expect not earlier.holds([:text("kano"), :text("Kano")])
}

test "the opposite of a condition holds just when it doesn't" {
  first: Condition = :compare(each(Comparison.all), :variable(0), number(1))
  second: Condition = :compare(:less, :variable(1), number(1))
  condition: Condition = each(Condition.all_of([first, second]), Condition.any_of([first, second]))
  row: Row = [:number(each(0..3)), :number(each(0..2))]
  expect condition.opposite().holds(row) != condition.holds(row)
}

test "a condition splits at AND but not at OR" {
  join: Condition = :compare(:equal, :variable(0), :variable(2))
  either: Condition = :any_of([join, :compare(:less, :negated(:variable(1)), number(0))])
  expect Condition.all_of([:all_of([join]), either]).conjuncts() == [join, either]
  expect join.equated() == (0, 2) and either.equated() is none
  expect either.variables() == [0, 2, 1]
}
