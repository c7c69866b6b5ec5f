// The values in a row, and the arithmetic and conditions that a report applies to them.
import big { Integer }
import ./spec/arithmetic {
  all_give, all_true, exact, gives, is_true, number_in, product_of, read_by, read_by_all, tested_by,
  text_in,
}
import ./spec/bindings { Bindings, of_row }

// Only arithmetic gives a `large`. A number has just one form, so that `==` compares numbers.
// Without the Box, every value would be bigger, and a long day would take a fifth more memory.
pub type Value = number(Int) | large(Box<Large>) | text(Text)

pub type Large = Integer where it.to_int() is none

pub type Row = List<Value>

// A variable is a position in the row that the expression is evaluated on. A `worked_out` is the
// arithmetic of a row view's column. It's marked so that a join on it is planned as a join.
pub type Expression =
  | variable(Int)
  | literal(Value)
  | negated(Expression)
  | sum(List<Expression>)
  | product(List<Expression>)
  | worked_out(Expression)

pub table Comparison | symbol: Str {
  equal              | "="
  not_equal          | "<>"
  less               | "<"
  at_most            | "<="
  greater            | ">"
  at_least           | ">="
}

// There's no case for NOT, since `opposite` pushes it down to the comparisons.
pub type Condition =
  | compare(Comparison, Expression, Expression)
  | all_of(List<Condition>)
  | any_of(List<Condition>)

pub fn pick(row: [Value], positions: [Int]) -> Row {
  claim result == of_row(row).values(positions)

  positions.map(position => row[position])
}

// Returns -1, 0 or 1. Text is ordered by its bytes.
pub fn Value.compare(self, other: Value) -> Int {
  match (self, other) {
    (:number(left), :number(right)) => Int(left > right) - Int(left < right)
    (:text(left), :text(right)) => Int(left > right) - Int(left < right)
    else => @amount().compare(other.amount())  // The parser refuses to compare a number with text.
  }
}

// The parser only allows arithmetic on numbers.
pub fn Value.amount(self) -> Integer {
  claim self is not :text(_) and result.value() == number_in(self)

  match self {
    :number(number) => Integer.from_int(number)
    :large(number) => number.value
    :text(_) => panic("arithmetic on text")
  }
}

pub fn Expression.amount(self, row: [Value]) -> Integer {
  claim result.value() == exact(self, of_row(row)) and text_in(self, of_row(row)) is none

  match self {
    :variable(variable) => row[variable].amount()
    :literal(value) => value.amount()
    :negated(inner) => inner.amount(row).neg()
    :worked_out(inner) => inner.amount(row)
    :sum(terms) => {
      var total = Integer.from_int(0)
      for at, term in terms {
        invariant total.value() == terms[..at].sum(done => exact(done, of_row(row)))

        total = total.add(term.amount(row))
      }

      total
    }
    :product(factors) => {
      var total = Integer.from_int(1)
      for at, factor in factors {
        invariant total.value() == product_of(factors[..at].map(done => exact(done, of_row(row))))

        total = total.mul(factor.amount(row))
      }

      total
    }
  }
}

// Returns none if the expression takes arithmetic.
fn Expression.plain_value(self, row: [Value]) -> read Value? {
  match self {
    :variable(variable) => row[variable]
    :literal(value) => value
    :negated(_) | :sum(_) | :product(_) | :worked_out(_) => none
  }
}

fn Expression.value(self, row: [Value]) -> Value {
  claim gives(self, of_row(row), result)

  if @plain_value(row) is some(value) { return value }
  amount = @amount(row)
  if amount.to_int() is some(number) { :number(number) } else { :large(Box.of(amount)) }
}

pub fn evaluate(expressions: [Expression], row: [Value]) -> Row {
  claim every key: Row { all_give(expressions, of_row(row), key) == (key == result) } by {
    arithmetic.give_one_row(expressions, of_row(row), result, key)
  }

  expressions.map(expression => expression.value(row))
}

// `order` is what a `compare` returned.
fn Comparison.accepts(self, order: Int) -> Bool {
  match self {
    :equal => order == 0
    :not_equal => order != 0
    :less => order < 0
    :at_most => order <= 0
    :greater => order > 0
    :at_least => order >= 0
  }
}

table opposite_of(comparison: Comparison) -> Comparison {
  :equal     => :not_equal
  :not_equal => :equal
  :less      => :at_least
  :at_most   => :greater
  :greater   => :at_most
  :at_least  => :less
}

pub fn Condition.holds(self, row: [Value]) -> Bool {
  claim result == is_true(self, of_row(row))

  match self {
    // A check tests this for each row and each value after NOT IN, so it has a short cut.
    :compare(:not_equal, :variable(variable), :literal(value)) => {
      proof arithmetic.has_one_form(of_row(row).value(variable), value)
      row[variable] != value
    }
    :compare(comparison, left, right) => {
      if left.plain_value(row) is some(first) and right.plain_value(row) is some(second) {
        return comparison.accepts(first.compare(second))
      }

      comparison.accepts(left.amount(row).compare(right.amount(row)))
    }
    :all_of(operands) => operands.all(operand => operand.holds(row))
    :any_of(operands) => operands.any(operand => operand.holds(row))
  }
}

pub fn Condition.opposite(self) -> Condition {
  claim every values: Bindings { is_true(result, values) == not is_true(self, values) }

  match self {
    :compare(comparison, left, right) => :compare(opposite_of(comparison), left, right)
    :all_of(operands) => :any_of(operands.map(operand => operand.opposite()))
    :any_of(operands) => :all_of(operands.map(operand => operand.opposite()))
  }
}

// Splits a condition at its ANDs.
pub fn Condition.conjuncts(self) -> List<Condition> {
  claim every values: Bindings { all_true(result, values) == is_true(self, values) }

  if self is :all_of(operands) { operands.flat_map(operand => operand.conjuncts()) } else { [self] }
}

// Returns the two variables of a condition such as `a = b`, which is what joins two tables.
pub fn Condition.equated(self) -> (Int, Int)? {
  claim every values: Bindings {
    if result is some((left, right)) {
      is_true(self, values) == (values.value(left) == values.value(right))
    }
  } by {
    if result is some((left, right)) {
      arithmetic.has_one_form(values.value(left), values.value(right))
    }
  }

  if self is :compare(:equal, :variable(left), :variable(right)) { (left, right) } else { none }
}

pub fn Expression.variables(self) -> List<Int> {
  claim result == read_by(self)

  match self {
    :variable(variable) => [variable]
    :literal(_) => []
    :negated(inner) | :worked_out(inner) => inner.variables()
    :sum(operands) | :product(operands) => operands.flat_map(operand => operand.variables())
  }
}

pub fn Condition.variables(self) -> List<Int> {
  claim result == tested_by(self)

  match self {
    :compare(_, left, right) => left.variables() + right.variables()
    :all_of(operands) | :any_of(operands) => operands.flat_map(operand => operand.variables())
  }
}

pub fn Condition.reads_only(self, known: Set<Int>) -> Bool {
  @variables().all(variable => known.has(variable))
}

// The new number for each variable.
pub type Renaming = Map<Int, Int>

pub spec fn is_renamed(variables: [Int], renamed: [Int], renaming: Renaming) -> Bool {
  renamed.size == variables.size
    and every at, variable in variables { renaming.get(variable) == renamed[at] }
}

// Numbers these different variables in order, from 0.
pub fn numbering(variables: [Int]) -> Renaming {
  claim every variable in variables { result.has(variable) }
  claim every variable, at in result { variables.get(at) == variable }

  Map.of_pairs(List.filled_by(variables.size, at => (variables[at], at)))
}

pub fn rename_all(variables: [Int], renaming: Renaming) -> List<Int> {
  claim is_renamed(variables, result, renaming)

  variables.map(variable => renaming[variable])
}

pub fn Expression.renamed(self, renaming: Renaming) -> Expression {
  claim is_renamed(read_by(self), read_by(result), renaming)
  claim every values: Bindings {
    exact(result, values) == exact(self, values.before_renaming(renaming))
      and text_in(result, values) == text_in(self, values.before_renaming(renaming))
  }

  match self {
    :variable(variable) => :variable(renaming[variable])
    :literal(_) => self
    :negated(inner) => :negated(inner.renamed(renaming))
    :worked_out(inner) => :worked_out(inner.renamed(renaming))
    :sum(terms) => :sum(rename_expressions(terms, renaming))
    :product(factors) => :product(rename_expressions(factors, renaming))
  }
}

pub fn rename_expressions(expressions: [Expression], renaming: Renaming) -> List<Expression> {
  claim is_renamed(read_by_all(expressions), read_by_all(result), renaming)
  claim result.size == expressions.size
  claim every values: Bindings {
    every at, expression in expressions {
      exact(result[at], values) == exact(expression, values.before_renaming(renaming))
        and text_in(result[at], values) == text_in(expression, values.before_renaming(renaming))
    }
  }

  claim every values: Bindings, key: Row {
    all_give(result, values, key) == all_give(expressions, values.before_renaming(renaming), key)
  }

  var renamed = List<Expression>()
  for expression in expressions { renamed.push(expression.renamed(renaming)) }

  renamed
}

pub fn Condition.renamed(self, renaming: Renaming) -> Condition {
  claim is_renamed(tested_by(self), tested_by(result), renaming)
  claim every values: Bindings {
    is_true(result, values) == is_true(self, values.before_renaming(renaming))
  }

  match self {
    :compare(comparison, left, right) =>
      :compare(comparison, left.renamed(renaming), right.renamed(renaming))
    :all_of(operands) => :all_of(rename_conditions(operands, renaming))
    :any_of(operands) => :any_of(rename_conditions(operands, renaming))
  }
}

pub fn rename_conditions(conditions: [Condition], renaming: Renaming) -> List<Condition> {
  claim is_renamed(
    conditions.flat_map(condition => tested_by(condition)),
    result.flat_map(condition => tested_by(condition)),
    renaming,
  )
  claim result.size == conditions.size
  claim every values: Bindings {
    every at, condition in conditions {
      is_true(result[at], values) == is_true(condition, values.before_renaming(renaming))
    }
  }

  var renamed = List<Condition>()
  for condition in conditions { renamed.push(condition.renamed(renaming)) }

  renamed
}

// Returns the answer if it plainly doesn't depend on the row, as for `a < a`.
pub fn Condition.fixed_answer(self) -> Bool? {
  claim if result is some(answer) {
    every values: Bindings { is_true(self, values) == answer }
  }

  if self is :compare(comparison, left, right) and left == right {
    comparison.accepts(0)
  } else {
    none
  }
}
