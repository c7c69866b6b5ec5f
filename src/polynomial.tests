import ./expression { Row }

type Variable = Int where 0 <= it < 3

// An Expression with no text in it, and only a few variables.
type Sample = variable(Variable) | literal(Int) | minus(Sample, Sample) | times(Sample, Sample)

fn Sample.expression(self) -> Expression {
  match self {
    :variable(variable) => :variable(variable)
    :literal(number) => :literal(:number(number))
    :minus(left, right) => :sum([left.expression(), :negated(right.expression())])
    :times(left, right) => :product([left.expression(), right.expression()])
  }
}

test "multiplying out doesn't change the value" (sample: Sample, numbers: [Int; 3]) {
  row: Row = numbers.map(number => :number(number))
  var total = Integer.from_int(0)
  for factors, coefficient in expand(sample.expression()).amounts {
    var term = coefficient
    for variable in factors { term = term.mul_int(numbers[variable]) }
    total = total.add(term)
  }

  expect total == sample.expression().amount(row)
}

test "like terms are combined, and those that cancel are dropped" {
  plus: Expression = :sum([:variable(0), :variable(1)])
  minus: Expression = :sum([:variable(0), :negated(:variable(1))])
  terms = expand(:product([plus, minus])).amounts.map((factors, times) => "{times} {factors}")
  expect terms.sorted() == ["-1 [1, 1]", "1 [0, 0]"]
}
