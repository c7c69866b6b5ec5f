// For claims: the values that variables have, as a join gives them.
import ../expression { Renaming, Value }

pub spec data Binding { variable: Int, value: Value }

// A variable that two columns share is listed once for each. The rows join if those agree.
pub spec data Bindings { pairs: [Binding] = [] }

pub spec fn Bindings.has(self, variable: Int, value: Value) -> Bool {
  @pairs.has(Binding { variable, value })
}

pub spec fn Bindings.binds(self, variable: Int) -> Bool {
  any pair in @pairs { pair.variable == variable }
}

pub spec fn Bindings.value(self, variable: Int) -> Value {
  opaque

  claim if @binds(variable) { @has(variable, result) } else { result == :number(0) }

  pair = @pairs.first_where(pair => pair.variable == variable) else return :number(0)
  pair.value
}

// Whether each variable of `bound` has the value that's listed for it there.
pub spec fn Bindings.meets(self, bound: Bindings) -> Bool {
  every pair in bound.pairs { @value(pair.variable) == pair.value }
}

pub spec fn Bindings.agree(self) -> Bool { @meets(self) }

pub spec fn Bindings.has_all(self, other: Bindings) -> Bool {
  every pair in other.pairs { @pairs.has(pair) }
}

pub spec fn Bindings.values(self, variables: [Int]) -> [Value] {
  variables.map(variable => @value(variable))
}

pub spec fn Bindings.plus(self, other: Bindings) -> Bindings {
  Bindings { pairs: @pairs + other.pairs }
}

pub spec fn cell(row: [Value], at: Int) -> Value {
  if 0 <= at < row.size { row[at] } else { :number(0) }
}

// Gives each variable the value in its column.
pub spec fn bind(variables: [Int], row: [Value]) -> Bindings {
  opaque

  claim result.pairs.size == variables.size
  claim every at, variable in variables {
    result.pairs[at] == Binding { variable, value: cell(row, at) }
  }

  Bindings {
    pairs: range_list(0, variables.size)
      .map(at => Binding { variable: variables[at], value: cell(row, at) }),
  }
}

// Each variable is a position in the row.
pub spec fn of_row(row: [Value]) -> Bindings {
  opaque

  claim result.pairs.size == row.size
  claim every at, value in row { result.pairs[at] == Binding { variable: at, value } }
  claim every at, value in row { result.value(at) == value }
  claim result.agree()
  claim every variable: Int { result.value(variable) == cell(row, variable) }

  bind(range_list(0, row.size), row)
}

// The same values, under the numbers that the variables had before they were renamed.
pub spec fn Bindings.before_renaming(self, renaming: Renaming) -> Bindings {
  opaque

  claim every variable, renamed in renaming { result.value(variable) == @value(renamed) }

  Bindings {
    pairs: renaming.entry_list()
      .map(entry => Binding { variable: entry.key, value: @value(entry.value) }),
  }
}

pub spec fn Bindings.same_on(self, other: Bindings, variables: [Int]) -> Bool {
  every variable in variables { @value(variable) == other.value(variable) }
}

pub proof fn first_value_wins(first: Bindings, second: Bindings, variable: Int) {
  claim first.plus(second).value(variable)
    == if first.binds(variable) { first.value(variable) } else { second.value(variable) }
}
