// Finds the joins on worked-out columns, such as `paid = cartons * kobo`.
//
// Columns that are joined to each other share a variable, but this kind of join stays a condition.
// So choosing helpers and ordering loops both have to look for it, to keep it a lookup.
import ./expression { Condition, Expression }

// One side of the `=`, by the variables that it reads.
pub data Side { variables: List<Int>, is_worked_out: Bool }

// A join as it's seen from one of its sides.
pub data WorkedOutJoin { own: Side, other: Side }

fn side_of(expression: Expression) -> Side {
  Side { variables: expression.variables(), is_worked_out: expression is :worked_out(_) }
}

// Returns each join twice, once from each side.
pub fn joins_in(conditions: [Condition]) -> List<WorkedOutJoin> {
  var joins = List<WorkedOutJoin>()
  for condition in conditions {
    :compare(:equal, left, right) = condition else continue
    if left is not :worked_out(_) and right is not :worked_out(_) { continue }
    joins.push(WorkedOutJoin { own: side_of(left), other: side_of(right) })
    joins.push(WorkedOutJoin { own: side_of(right), other: side_of(left) })
  }

  joins
}

// Whether these variables are enough to work out the side.
pub fn Side.is_within(self, variables: [Int]) -> Bool {
  @variables.all(variable => variables.has(variable))
}

// Returns what the side needs from the sources that have these variables. It doesn't need them for
// the variables below `width`, which are the changed row's.
pub fn Side.needs_from(self, variables: [Int], width: Int) -> List<Int> {
  @variables.filter(variable => variable >= width and variables.has(variable))
}
