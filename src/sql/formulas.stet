// Reads the arithmetic and conditions in a report, and checks their names and types.
import ../definitions { Column, Kind }
import ../expression { Comparison, Condition, Expression }
import ./tokens { Tokens }

// A column of one of the tables after FROM. Its position in the scope is its variable.
pub data ScopedColumn { alias: Text, column: Column }

// After "(" there may be either kind of formula, so one grammar reads both.
type Formula = value(Expression, Kind) | condition(Condition)
type Located { formula: Formula, start: Int }

const max_nesting = 200  // This keeps the recursion within the stack.

pub fn parse_column(edit input: Tokens, scope: [ScopedColumn]) -> Int {
  start = input.position
  first = input.expect_name("a column")
  is_qualified = input.eat(".")
  name = if is_qualified { input.expect_name("a column") } else { first }
  var found: Int? = none
  for variable, scoped in scope {
    if scoped.column.name != name or (is_qualified and scoped.alias != first) { continue }
    if found is some(other) {
      choices = "{scope[other].alias}.{name} or {scoped.alias}.{name}"
      fail input.error_at(start, "{name} is ambiguous, so write {choices}")
    }

    found = variable
  }

  written = if is_qualified { "{first}.{name}" } else { name }
  found else fail input.error_at(start, "there's no column {written}")
}

fn Located.value_of_kind(self, kind: Kind, input: Tokens) -> Expression {
  if @formula is :value(value, found) and found == kind { return value }
  fail input.error_at(@start, if kind == :number { "expected a number" } else { "expected text" })
}

fn Located.condition(self, input: Tokens) -> Condition {
  if @formula is :condition(condition) { return condition }
  fail input.error_at(@start, "expected a condition, such as a comparison")
}

fn parse_operand(edit input: Tokens, scope: [ScopedColumn]) -> Located {
  start = input.position
  var is_negative = false, has_sign = false
  while input.eat("-") { (is_negative, has_sign) = (not is_negative, true) }

  if input.peek() is :digits(digits) {
    written = if is_negative { "-{digits}" } else { digits }
    number = written.to_int() else fail input.error_at(start, "this number doesn't fit in 64 bits")
    input.advance()
    return Located { formula: :value(:literal(:number(number)), :number), start }
  }

  operand = Located { formula: parse_unsigned(edit input, scope), start }
  if not has_sign { return operand }
  value = operand.value_of_kind(:number, input)
  Located { formula: :value(if is_negative { :negated(value) } else { value }, :number), start }
}

fn parse_unsigned(edit input: Tokens, scope: [ScopedColumn]) -> Formula {
  if copy input.peek() is :quoted(text) {
    input.advance()
    return :value(:literal(:text(text)), :text)
  }

  if input.eat("(") {
    inner = parse_or(edit input, scope)
    input.expect_token(")")
    return inner.formula
  }

  variable = parse_column(edit input, scope)
  :value(:variable(variable), scope[variable].column.kind)
}

fn parse_product(edit input: Tokens, scope: [ScopedColumn]) -> Located {
  first = parse_operand(edit input, scope)
  if not input.is_at("*") { return first }
  var factors: List<Expression> = [first.value_of_kind(:number, input)]
  while input.eat("*") {
    factor = parse_operand(edit input, scope)
    factors.push(factor.value_of_kind(:number, input))
  }

  Located { formula: :value(:product(factors), :number), start: first.start }
}

fn parse_sum(edit input: Tokens, scope: [ScopedColumn]) -> Located {
  first = parse_product(edit input, scope)
  if not input.is_at("+") and not input.is_at("-") { return first }
  var terms: List<Expression> = [first.value_of_kind(:number, input)]
  loop {
    is_subtracted = input.eat("-")
    if not is_subtracted and not input.eat("+") { break }
    located = parse_product(edit input, scope)
    term = located.value_of_kind(:number, input)
    terms.push(if is_subtracted { :negated(term) } else { term })
  }

  Located { formula: :value(:sum(terms), :number), start: first.start }
}

fn parse_value(edit input: Tokens, scope: [ScopedColumn], kind: Kind) -> Expression {
  value = parse_sum(edit input, scope)
  value.value_of_kind(kind, input)
}

fn eat_comparison(edit input: Tokens) -> Comparison? {
  if input.eat("!=") { return :not_equal }
  for comparison in Comparison.all {
    if input.eat(comparison.symbol) { return comparison }
  }

  none
}

// Reads the "IN (…)" or "BETWEEN … AND …" that follows `left`.
fn parse_membership(
  edit input: Tokens,
  scope: [ScopedColumn],
  left: Expression,
  kind: Kind,
) -> Condition {
  if input.eat("between") {
    low = parse_value(edit input, scope, kind)
    input.expect_token("and")
    high = parse_value(edit input, scope, kind)
    return :all_of([:compare(:at_least, left, low), :compare(:at_most, left, high)])
  }

  if not input.eat("in") { fail input.expected("IN or BETWEEN") }
  input.expect_token("(")
  var choices = List<Condition>()
  loop {
    choices.push(:compare(:equal, left, parse_value(edit input, scope, kind)))
    if not input.eat(",") { break }
  }

  input.expect_token(")")
  :any_of(choices)
}

fn parse_comparison(edit input: Tokens, scope: [ScopedColumn]) -> Located {
  first = parse_sum(edit input, scope)
  :value(left, kind) = first.formula else return first
  condition: Condition = if eat_comparison(edit input) is some(comparison) {
    :compare(comparison, left, parse_value(edit input, scope, kind))
  } else if input.eat("not") {
    parse_membership(edit input, scope, left, kind).opposite()
  } else if input.is_at("in") or input.is_at("between") {
    parse_membership(edit input, scope, left, kind)
  } else if input.is_at("like") or input.is_at("is") {
    fail input.expected("a comparison")
  } else {
    return first
  }

  Located { formula: :condition(condition), start: first.start }
}

fn parse_not(edit input: Tokens, scope: [ScopedColumn]) -> Located {
  max_depth max_nesting

  start = input.position
  if not input.eat("not") { return parse_comparison(edit input, scope) }
  inner = parse_not(edit input, scope)
  Located { formula: :condition(inner.condition(input).opposite()), start }
}

fn parse_and(edit input: Tokens, scope: [ScopedColumn]) -> Located {
  first = parse_not(edit input, scope)
  if not input.is_at("and") { return first }
  var operands: List<Condition> = [first.condition(input)]
  while input.eat("and") {
    operand = parse_not(edit input, scope)
    operands.push(operand.condition(input))
  }

  Located { formula: :condition(:all_of(operands)), start: first.start }
}

fn parse_or(edit input: Tokens, scope: [ScopedColumn]) -> Located {
  first = parse_and(edit input, scope)
  if not input.is_at("or") { return first }
  var operands: List<Condition> = [first.condition(input)]
  while input.eat("or") {
    operand = parse_and(edit input, scope)
    operands.push(operand.condition(input))
  }

  Located { formula: :condition(:any_of(operands)), start: first.start }
}

fn parse_formula(edit input: Tokens, scope: [ScopedColumn]) -> Located {
  start = input.position
  parse_or(edit input, scope) catch TooDeep(_) {
    fail input.error_at(start, "this is nested more than {max_nesting} levels deep")
  }
}

pub fn parse_condition(edit input: Tokens, scope: [ScopedColumn]) -> Condition {
  located = parse_formula(edit input, scope)
  located.condition(input)
}

pub fn parse_arithmetic(edit input: Tokens, scope: [ScopedColumn]) -> Expression {
  located = parse_formula(edit input, scope)
  located.value_of_kind(:number, input)
}

// Reads one item after a row view's SELECT.
pub fn parse_item(edit input: Tokens, scope: [ScopedColumn]) -> (Expression, Kind) {
  located = parse_formula(edit input, scope)
  :value(item, kind) = located.formula
    else fail input.error_at(located.start, "expected a column, a constant or arithmetic")
  (item, kind)
}
