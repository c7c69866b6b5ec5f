// For claims: what a fresh calculation is. Every claim about a total is stated with `total` below.
import ../definitions { Source }
import ../expression { Condition, Expression, Renaming, Value, is_renamed }
import ../polynomial { product_at }
import ../query { Term }
import ./arithmetic {
  all_give, all_true, exact, is_true, only_reads_its_variables, only_tests_its_variables, read_by,
  read_by_all, tested_by,
}
import ./bindings { Bindings, bind }

part proofs/joins, proofs/joined_rows, proofs/renaming

pub spec data Counted { row: [Value], copies: Int }

pub spec fn copies_of(rows: [Counted], row: [Value]) -> Int {
  rows.sum(counted => if counted.row == row { counted.copies } else { 0 })
}

// The rows of each table. A routine's lookups are a join too, whose tables are the stored totals.
pub spec data Tables { lists: [[Counted]] }

pub spec fn Tables.rows(self, table: Int) -> [Counted] {
  if 0 <= table < @lists.size { @lists[table] } else { [] }
}

pub spec fn are_positive(tables: Tables) -> Bool {
  every rows in tables.lists {
    every counted in rows { counted.copies > 0 }
  }
}

// The same sum as the analyst wrote it, multiplied out, and as one of those terms.
pub spec type Summand = written(Expression) | terms([Term]) | product([Int])

pub spec fn Summand.amount(self, values: Bindings) -> Int {
  match self {
    :written(expression) => exact(expression, values)
    :terms(terms) => terms.sum(term => term.coefficient.value() * product_at(term.factors, values))
    :product(factors) => product_at(factors, values)
  }
}

// One total that's wanted: that of the group in which `keys` have the values `key`.
pub spec data Goal { conditions: [Condition], summand: Summand, keys: [Expression], key: [Value] }

// What one joined row adds to it.
pub spec fn Goal.amount(self, values: Bindings) -> Int {
  is_wanted = all_true(@conditions, values) and all_give(@keys, values, @key)
  if is_wanted { @summand.amount(values) } else { 0 }
}

// Adds up the goal over every way to take one row from each source, where columns that have the
// same variable are equal. `bound` has the values of the rows that have been taken so far.
pub spec fn total(goal: Goal, sources: [Source], tables: Tables, bound: Bindings) -> Int {
  decreases sources.size

  if sources.size == 0 {
    return if bound.agree() { goal.amount(bound) } else { 0 }
  }

  tables.rows(sources[0].table).sum(taken => {
    taken.copies
      * total(goal, sources[1..], tables, bound.plus(bind(sources[0].variables, taken.row)))
  })
}

pub spec fn Summand.variables(self) -> [Int] {
  match self {
    :written(expression) => read_by(expression)
    :terms(terms) => terms.flat_map(term => term.factors)
    :product(factors) => factors
  }
}

pub spec fn Goal.variables(self) -> [Int] {
  read_by_all(@keys)
    + @conditions.flat_map(condition => tested_by(condition))
    + @summand.variables()
}

pub spec fn has_variable(sources: [Source], variable: Int) -> Bool {
  any source in sources { source.variables.has(variable) }
}

pub spec fn same_copies(a: [Counted], b: [Counted]) -> Bool {
  every item in a + b { copies_of(a, item.row) == copies_of(b, item.row) }
}

// One change: the tables before and after it, and the row that was added or removed.
pub spec data Event { before: Tables, after: Tables, table: Int, row: [Value], is_removal: Bool }

pub spec fn Event.sign(self) -> Int {
  if @is_removal { -1 } else { 1 }
}

// Whether that row is all that changed, in a table that has `width` columns.
pub spec fn Event.changes(self, table: Int, width: Int) -> Bool {
  @table == table and @row.size == width and @after.follow(@before, table, @row, @sign())
}

// Whether these are the tables `before`, with `sign` more copies of one row.
pub spec fn Tables.follow(self, before: Tables, table: Int, row: [Value], sign: Int) -> Bool {
  @lists.size == before.lists.size
    and (every other in 0..@lists.size { other == table or @lists[other] == before.lists[other] })
    and same_copies(@rows(table), before.rows(table) + [Counted { row, copies: sign }])
}
