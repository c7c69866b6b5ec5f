// Puts an expression in the place of each variable.
import ./expression { Condition, Expression }
import ./spec/arithmetic { gives, is_true, same_value }
import ./spec/bindings { Bindings }

pub type Substitution = Map<Int, Expression>

// Whether each expression, given the values `after`, comes to what its variable had `before`.
pub spec fn stands_in(substitution: Substitution, before: Bindings, after: Bindings) -> Bool {
  every variable, expression in substitution { gives(expression, after, before.value(variable)) }
}

fn in_expression(expression: Expression, substitution: Substitution) -> Expression {
  claim every before: Bindings, after: Bindings {
    if stands_in(substitution, before, after) { same_value(result, after, expression, before) }
  }

  match expression {
    :variable(variable) => substitution[variable]
    :literal(_) => expression
    :negated(inner) => :negated(in_expression(inner, substitution))
    :worked_out(inner) => :worked_out(in_expression(inner, substitution))
    :sum(terms) => :sum(in_expressions(terms, substitution))
    :product(factors) => :product(in_expressions(factors, substitution))
  }
}

pub fn in_expressions(expressions: [Expression], substitution: Substitution) -> List<Expression> {
  claim result.size == expressions.size
  claim every before: Bindings, after: Bindings {
    if stands_in(substitution, before, after) {
      every at, expression in expressions { same_value(result[at], after, expression, before) }
    }
  }

  var replaced = List<Expression>()
  for expression in expressions { replaced.push(in_expression(expression, substitution)) }

  replaced
}

fn in_condition(condition: Condition, substitution: Substitution) -> Condition {
  claim every before: Bindings, after: Bindings {
    if stands_in(substitution, before, after) {
      is_true(result, after) == is_true(condition, before)
    }
  }

  match condition {
    :compare(comparison, left, right) =>
      :compare(comparison, in_expression(left, substitution), in_expression(right, substitution))
    :all_of(operands) => :all_of(in_conditions(operands, substitution))
    :any_of(operands) => :any_of(in_conditions(operands, substitution))
  }
}

pub fn in_conditions(conditions: [Condition], substitution: Substitution) -> List<Condition> {
  claim result.size == conditions.size
  claim every before: Bindings, after: Bindings {
    if stands_in(substitution, before, after) {
      every at, condition in conditions { is_true(result[at], after) == is_true(condition, before) }
    }
  }

  var replaced = List<Condition>()
  for condition in conditions { replaced.push(in_condition(condition, substitution)) }

  replaced
}
