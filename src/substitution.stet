// Puts an expression in the place of each variable.
import ./expression { Condition, Expression }

pub type Substitution = Map<Int, Expression>

fn in_expression(expression: Expression, substitution: Substitution) -> Expression {
  match expression {
    :variable(variable) => substitution[variable]
    :literal(_) => expression
    :negated(inner) => :negated(in_expression(inner, substitution))
    :sum(terms) => :sum(in_expressions(terms, substitution))
    :product(factors) => :product(in_expressions(factors, substitution))
  }
}

pub fn in_expressions(parts: [Expression], substitution: Substitution) -> List<Expression> {
  var replaced = List<Expression>()
  for part in parts { replaced.push(in_expression(part, substitution)) }

  replaced
}

fn in_condition(condition: Condition, substitution: Substitution) -> Condition {
  match condition {
    :compare(comparison, left, right) =>
      :compare(comparison, in_expression(left, substitution), in_expression(right, substitution))
    :all_of(parts) => :all_of(in_conditions(parts, substitution))
    :any_of(parts) => :any_of(in_conditions(parts, substitution))
  }
}

pub fn in_conditions(parts: [Condition], substitution: Substitution) -> List<Condition> {
  var replaced = List<Condition>()
  for part in parts { replaced.push(in_condition(part, substitution)) }

  replaced
}
