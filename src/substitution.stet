// Puts an expression in the place of each variable.
import ./arithmetic { gives, is_true, same_value }
import ./bindings { Bindings }
import ./expression { Condition, Expression }

pub type Substitution = Map<Int, Expression>

// Whether each expression, given the values `after`, comes to what its variable had `before`.
pub spec fn stands_in(substitution: Substitution, before: Bindings, after: Bindings) -> Bool {
  every variable, expression in substitution { gives(expression, after, before.value(variable)) }
}

fn in_expression(expression: Expression, substitution: Substitution) -> Expression {
  claim every before: Bindings, after: Bindings {
    if stands_in(substitution, before, after) { same_value(result, after, expression, before) }
  }

  match expression {
    :variable(variable) => substitution[variable]
    :literal(_) => expression
    :negated(inner) => :negated(in_expression(inner, substitution))
    :worked_out(inner) => :worked_out(in_expression(inner, substitution))
    :sum(terms) => :sum(in_expressions(terms, substitution))
    :product(factors) => :product(in_expressions(factors, substitution))
  }
}

pub fn in_expressions(parts: [Expression], substitution: Substitution) -> List<Expression> {
  claim result.size == parts.size
  claim every before: Bindings, after: Bindings {
    if stands_in(substitution, before, after) {
      every at, part in parts { same_value(result[at], after, part, before) }
    }
  }

  var replaced = List<Expression>()
  for part in parts { replaced.push(in_expression(part, substitution)) }

  replaced
}

fn in_condition(condition: Condition, substitution: Substitution) -> Condition {
  claim every before: Bindings, after: Bindings {
    if stands_in(substitution, before, after) {
      is_true(result, after) == is_true(condition, before)
    }
  }

  match condition {
    :compare(comparison, left, right) =>
      :compare(comparison, in_expression(left, substitution), in_expression(right, substitution))
    :all_of(parts) => :all_of(in_conditions(parts, substitution))
    :any_of(parts) => :any_of(in_conditions(parts, substitution))
  }
}

pub fn in_conditions(parts: [Condition], substitution: Substitution) -> List<Condition> {
  claim result.size == parts.size
  claim every before: Bindings, after: Bindings {
    if stands_in(substitution, before, after) {
      every at, part in parts { is_true(result[at], after) == is_true(part, before) }
    }
  }

  var replaced = List<Condition>()
  for part in parts { replaced.push(in_condition(part, substitution)) }

  replaced
}
