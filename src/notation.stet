// Writes values, arithmetic and conditions as SQL has them. `names` has a name for each variable.
import printf
import ./expression { Condition, Expression, Value }

pub fn of_value(value: Value) -> Text {
  match value {
    :number(number) => "{number}"
    :large(number) => "{number.value}"
    :text(text) => "'{printf.replace_control_chars(text).replace("'", "''")}'"
  }
}

pub fn of_values(values: [Value]) -> Text { values.map(value => of_value(value)).join(", ") }

// A routine has to say just which text it tests for, so a character that isn't safe to print is
// given by its code, as in 'a' || char(9) || 'b'.
fn of_exact_text(text: Str) -> Text {
  var pieces = List<Text>(), plain = ""
  for character in text.chars {
    if printf.replace_control_chars("{character}") == "{character}" {
      plain.push_char(character)
      continue
    }

    if not plain.is_empty() { pieces.push(of_value(:text(replace(edit plain, "")))) }
    pieces.push("char({Int(character)})")
  }

  if not plain.is_empty() or pieces.is_empty() { pieces.push(of_value(:text(plain))) }
  pieces.join(" || ")
}

// Puts parentheses around a sum, and around anything whose minus sign could meet another.
fn of_operand(expression: Expression, names: Map<Int, Text>) -> Text {
  if expression is :worked_out(inner) { return of_operand(inner, names) }
  text = of_expression(expression, names)
  if expression is :sum(_) or text.starts_with("-") { "({text})" } else { text }
}

fn of_expression(expression: Expression, names: Map<Int, Text>) -> Text {
  match expression {
    :variable(variable) => names[variable]
    :literal(:text(text)) => of_exact_text(text)
    :literal(value) => of_value(value)
    :negated(inner) => "-{of_operand(inner, names)}"
    :worked_out(inner) => of_expression(inner, names)
    :product(factors) => factors.map(factor => of_operand(factor, names)).join(" * ")
    :sum(terms) => {
      var text = of_expression(terms[0], names)
      for term in terms[1..] {
        match term {
          :negated(inner) => text.add(" - {of_operand(inner, names)}")
          else => text.add(" + {of_operand(term, names)}")
        }
      }

      text
    }
  }
}

pub fn of_expressions(expressions: [Expression], names: Map<Int, Text>) -> Text {
  expressions.map(expression => of_expression(expression, names)).join(", ")
}

fn of_condition(condition: Condition, names: Map<Int, Text>) -> Text {
  match condition {
    :compare(comparison, left, right) =>
      "{of_expression(left, names)} {comparison.symbol} {of_expression(right, names)}"
    :all_of(operands) => of_conditions(operands, names)
    :any_of(operands) => "({operands.map(operand => of_condition(operand, names)).join(" or ")})"
  }
}

// They all have to hold.
pub fn of_conditions(conditions: [Condition], names: Map<Int, Text>) -> Text {
  conditions.map(condition => of_condition(condition, names)).join(" and ")
}
