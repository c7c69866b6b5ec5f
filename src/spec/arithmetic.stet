// For claims: what a report's arithmetic and conditions mean, in exact whole numbers.
import ../expression { Comparison, Condition, Expression, Value }
import ./bindings { Bindings }

pub spec fn number_in(value: Value) -> Int {
  match value {
    :number(number) => number
    :large(number) => number.value.value()
    :text(_) => 0
  }
}

pub proof fn has_one_form(a: Value, b: Value) {
  claim if a is not :text(_) and b is not :text(_) and number_in(a) == number_in(b) { a == b }

  if a is :large(first) and b is :large(second) { first.value.equals_by_value(second.value) }
}

pub spec fn product_of(numbers: [Int]) -> Int {
  if numbers.size == 0 { return 1 }
  product_of(numbers[..numbers.size - 1]) * numbers[numbers.size - 1]
}

pub spec fn exact(expression: Expression, values: Bindings) -> Int {
  match expression {
    :variable(variable) => number_in(values.value(variable))
    :literal(value) => number_in(value)
    :negated(inner) => -exact(inner, values)
    :worked_out(inner) => exact(inner, values)
    :sum(terms) => terms.sum(term => exact(term, values))
    :product(factors) => product_of(factors.map(factor => exact(factor, values)))
  }
}

pub spec fn text_in(expression: Expression, values: Bindings) -> Text? {
  match expression {
    :variable(variable) => if values.value(variable) is :text(text) { text } else { none }
    :literal(:text(text)) => text
    else => none
  }
}

pub spec fn same_value(a: Expression, in_a: Bindings, b: Expression, in_b: Bindings) -> Bool {
  exact(a, in_a) == exact(b, in_b) and text_in(a, in_a) == text_in(b, in_b)
}

// Whether `value` is what the expression comes to.
pub spec fn gives(expression: Expression, values: Bindings, value: Value) -> Bool {
  if value is :text(text) {
    text_in(expression, values) == text
  } else {
    text_in(expression, values) is none and exact(expression, values) == number_in(value)
  }
}

pub spec fn all_give(expressions: [Expression], values: Bindings, row: [Value]) -> Bool {
  row.size == expressions.size
    and every at, expression in expressions { gives(expression, values, row[at]) }
}

pub proof fn give_one_row(expressions: [Expression], values: Bindings, a: [Value], b: [Value]) {
  require all_give(expressions, values, a)
  claim all_give(expressions, values, b) == (a == b)

  if all_give(expressions, values, b) {
    prove every at in 0..a.size { a[at] == b[at] } by { has_one_form(a[at], b[at]) }
  }
}

// The parser refuses to compare a number with text, so it doesn't matter which comes first.
pub spec fn is_less(left: Expression, right: Expression, values: Bindings) -> Bool {
  match (text_in(left, values), text_in(right, values)) {
    (none, none) => exact(left, values) < exact(right, values)
    (some(first), some(second)) => first < second
    (first, _) => first is none
  }
}

pub spec fn compares(comparison: Comparison, less: Bool, greater: Bool) -> Bool {
  match comparison {
    :equal => not less and not greater
    :not_equal => less or greater
    :less => less
    :at_most => not greater
    :greater => greater
    :at_least => not less
  }
}

pub spec fn is_true(condition: Condition, values: Bindings) -> Bool {
  match condition {
    :compare(comparison, left, right) =>
      compares(comparison, is_less(left, right, values), is_less(right, left, values))
    :all_of(operands) => every operand in operands { is_true(operand, values) }
    :any_of(operands) => any operand in operands { is_true(operand, values) }
  }
}

pub spec fn all_true(conditions: [Condition], values: Bindings) -> Bool {
  every condition in conditions { is_true(condition, values) }
}

pub spec fn read_by(expression: Expression) -> [Int] {
  match expression {
    :variable(variable) => [variable]
    :literal(_) => []
    :negated(inner) | :worked_out(inner) => read_by(inner)
    :sum(operands) | :product(operands) => operands.flat_map(operand => read_by(operand))
  }
}

pub spec fn read_by_all(expressions: [Expression]) -> [Int] {
  expressions.flat_map(expression => read_by(expression))
}

// Each variable by itself, as an expression.
pub spec fn plain(variables: List<Int>) -> [Expression] {
  opaque

  claim result.size == variables.size and read_by_all(result) == variables
  claim every values: Bindings { all_give(result, values, values.values(variables)) }

  variables.map(variable => Expression.variable(variable))
}

pub proof fn plain_gives(variables: List<Int>, values: Bindings, row: [Value]) {
  claim all_give(plain(variables), values, row) == (values.values(variables) == row)

  give_one_row(plain(variables), values, values.values(variables), row)
}

pub spec fn tested_by(condition: Condition) -> [Int] {
  match condition {
    :compare(_, left, right) => read_by(left) + read_by(right)
    :all_of(operands) | :any_of(operands) => operands.flat_map(operand => tested_by(operand))
  }
}

pub proof fn only_reads_its_variables(expression: Expression, a: Bindings, b: Bindings) {
  require a.same_on(b, read_by(expression))
  claim exact(expression, a) == exact(expression, b)
  claim text_in(expression, a) == text_in(expression, b)

  match expression {
    :negated(inner) | :worked_out(inner) => only_reads_its_variables(inner, a, b)
    :sum(operands) | :product(operands) => {
      prove every operand in operands { exact(operand, a) == exact(operand, b) } by {
        only_reads_its_variables(operand, a, b)
      }
    }
    else => {}
  }
}

pub proof fn only_tests_its_variables(condition: Condition, a: Bindings, b: Bindings) {
  require a.same_on(b, tested_by(condition))
  claim is_true(condition, a) == is_true(condition, b)

  if condition is :compare(_, left, right) {
    only_reads_its_variables(left, a, b)
    only_reads_its_variables(right, a, b)
  }

  if condition is :all_of(operands) | :any_of(operands) {
    prove every operand in operands { is_true(operand, a) == is_true(operand, b) } by {
      only_tests_its_variables(operand, a, b)
    }
  }
}

pub proof fn only_read_their_variables(
  expressions: [Expression],
  a: Bindings,
  b: Bindings,
  row: [Value],
) {
  require a.same_on(b, read_by_all(expressions))
  claim all_give(expressions, a, row) == all_give(expressions, b, row)

  prove every expression in expressions {
    exact(expression, a) == exact(expression, b)
      and text_in(expression, a) == text_in(expression, b)
  } by {
    only_reads_its_variables(expression, a, b)
  }
}
