// One statement of an update routine: its tests and lookups, in the order that they run.
import ./definitions { Source }
import ./expression {
  Condition, Expression, Renaming, Row, Value, rename_all, rename_conditions, rename_expressions,
}
import ./helpers { product_goal }
import ./join_order { Candidate }
import ./polynomial { Factors }
import ./query { rename_factors }
import ./spec/arithmetic { all_true, tested_by }
import ./spec/bindings { Bindings, of_row }
import ./spec/joins { Event, Tables, are_renamed, has_variable, total }
import ./worked_out

part proofs/statement

// Reads the helper `aggregate`. `known` has the positions in `key` whose variables already have
// values. If that isn't all of them, the lookup is a loop over the matching entries, which sets the
// others.
pub data Lookup { aggregate: Int, key: List<Int>, known: List<Int> }

// Tests that come in a row are one step, however many there are. NOT IN gives one for each value.
pub type Step = tests(List<Condition>) | lookup(Lookup)

// For each way through the steps, adds the product of the factors and of all the totals that were
// looked up to the entry at `key`. The first variables are the changed row's columns, and the rest
// are numbered in the order that the loops set them.
pub data Statement { steps: List<Step>, key: List<Expression>, factors: Factors }

pub fn Lookup.is_loop(self) -> Bool { @known.size < @key.size }

pub spec fn Lookup.source(self) -> Source { Source { table: @aggregate, variables: @key } }

spec fn as_sources(candidates: [Candidate]) -> [Source] {
  candidates.map(candidate => Source { table: candidate.aggregate, variables: candidate.key })
}

pub spec fn lookups_in(steps: [Step]) -> [Source] {
  steps.flat_map(step => if step is :lookup(lookup) { [lookup.source()] } else { [] })
}

pub spec fn tests_in(steps: [Step]) -> [Condition] {
  steps.flat_map(step => if step is :tests(conditions) { conditions } else { [] })
}

// What the steps from `at` on add at `key`, given the stored totals and the values of the variables
// that are known by then. It's a join of the helpers that they look up.
pub spec fn Statement.amount(self, at: Int, key: [Value], stored: Tables, known: [Value]) -> Int {
  if not 0 <= at <= @steps.size { return 0 }
  goal = product_goal(tests_in(@steps[at..]), @factors, @key, key)
  total(goal, lookups_in(@steps[at..]), stored, of_row(known))
}

pub spec fn read_only_known(conditions: [Condition], count: Int) -> Bool {
  every condition in conditions {
    every variable in tested_by(condition) { 0 <= variable < count }
  }
}

// Whether the steps can run in this order, if the first `count` variables are known.
pub spec fn can_run(steps: [Step], count: Int) -> Bool {
  decreases steps.size

  step = steps.first() else return true
  match step {
    :tests(conditions) => read_only_known(conditions, count) and can_run(steps[1..], count)
    :lookup(lookup) =>
      lookup.follows(count) and can_run(steps[1..], count + lookup.key.size - lookup.known.size)
  }
}

// Whether `known` lists just the known variables, and the others are the next ones in order.
pub spec fn Lookup.follows(self, count: Int) -> Bool {
  (every variable in @key { variable >= 0 })
    and @known == range_list(0, @key.size).filter(position => @key[position] < count)
    and @key.filter(variable => variable >= count)
      == range_list(count, count + @key.size - @known.size)
}

// Puts the lookups in the order that join_order gives, and each test as early as it can go.
fn order_steps(
  take candidates: List<Candidate>,
  take conditions: List<Condition>,
  width: Int,
) -> List<Step> {
  claim is_permutation(lookups_in(result), as_sources(old candidates))
  claim every condition in tests_in(result) { (old conditions).has(condition) }
  claim every condition in old conditions { tests_in(result).has(condition) }

  var steps = List<Step>(), known = Set<Int>()
  for column in 0..width { known.add(column) }
  loop {
    invariant is_permutation(lookups_in(steps) + as_sources(candidates), as_sources(old candidates))
    invariant every condition in tests_in(steps) + conditions { (old conditions).has(condition) }
    invariant every condition in old conditions {
      tests_in(steps).has(condition) or conditions.has(condition)
    }

    add_tests(edit steps, conditions.filter(condition => condition.reads_only(known)))
    conditions.retain(condition => not condition.reads_only(known))

    next = join_order.next(candidates, known, worked_out.joins_in(conditions)) else {
      if not conditions.is_empty() { panic("a condition has a variable that no helper exposes") }
      return steps
    }

    Candidate { aggregate, key, .. } = candidates.remove(next)
    var lookup = Lookup { aggregate, key, known: [] }
    for at, variable in lookup.key {
      if known.has(variable) { lookup.known.push(at) }
    }

    known.extend(lookup.key)
    steps.push(:lookup(lookup))
  }
}

fn add_tests(edit steps: List<Step>, take conditions: List<Condition>) {
  claim lookups_in(steps) == lookups_in(old steps)
    and tests_in(steps) == tests_in(old steps) + old conditions

  if not conditions.is_empty() { steps.push(:tests(conditions)) }
}

// The changed row's columns keep their numbers, and the others follow as the lookups come to them.
fn number_variables(steps: [Step], width: Int) -> Renaming {
  claim is_renumbering(result, lookups_in(steps), width)

  var renaming: Renaming = Map()
  for column in 0..width {
    invariant renaming.size == column and is_renumbering(renaming, lookups_in(steps), column)

    renaming[column] = column
  }

  for step in steps {
    :lookup(lookup) = step else continue
    for variable in lookup.key {
      if not renaming.has(variable) { renaming[variable] = renaming.size }
    }
  }

  renaming
}

fn rename_steps(steps: [Step], renaming: Renaming) -> List<Step> {
  claim are_renamed(lookups_in(steps), lookups_in(result), renaming)
    and test_the_same(steps, result, renaming)

  var renamed = List<Step>()
  for at, step in steps {
    invariant test_the_same(steps[..at], renamed, renaming)

    renamed.push(match step {
      :tests(conditions) => :tests(rename_conditions(conditions, renaming))
      :lookup(lookup) => :lookup(Lookup { ..lookup, key: rename_all(lookup.key, renaming) })
    })
  }

  renamed
}

// The order of the steps is checked here, so that choosing it needs no proof.
fn check_order(steps: [Step], width: Int) {
  claim can_run(steps, width)

  var count = width
  for step in steps {
    match step {
      :tests(conditions) => check_tests(conditions, count)
      :lookup(lookup) => count = check_lookup(lookup, count)
    }
  }
}

fn check_tests(conditions: [Condition], count: Int) {
  claim read_only_known(conditions, count)

  for condition in conditions {
    if condition.variables().any(variable => not 0 <= variable < count) {
      panic("a test comes before its variables are set")
    }
  }
}

// Returns how many variables are known after it.
fn check_lookup(lookup: Lookup, count: Int) -> Int {
  claim lookup.follows(count) and result == count + lookup.key.size - lookup.known.size

  var known = List<Int>(), next = count
  for position, variable in lookup.key {
    invariant known == range_list(0, position).filter(done => lookup.key[done] < count)
    invariant next == count + position - known.size and next >= count
    invariant lookup.key[..position].filter(done => done >= count) == range_list(count, next)

    if variable < 0 or (variable >= count and variable != next) {
      panic("a loop sets its variables out of order")
    }

    if variable < count { known.push(position) } else { next += 1 }
  }

  if known != lookup.known { panic("a lookup has the wrong variables as known") }
  next
}

// `width` is how many columns the changed row has.
pub fn arrange(
  candidates: List<Candidate>,
  conditions: List<Condition>,
  key: [Expression],
  factors: Factors,
  width: Int,
) -> Statement {
  spec sources = as_sources(candidates)
  claim can_run(result.steps, width) and result.key.size == key.size
  claim every used in lookups_in(result.steps) {
    any source in sources {
      source.table == used.table and source.variables.size == used.variables.size
    }
  }

  // The order and the new numbers make no difference to what the statement adds.
  claim every group: Row, stored: Tables, event: Event {
    if event.row.size == width {
      result.amount(0, group, stored, event.row)
        == total(product_goal(conditions, factors, key, group), sources, stored, of_row(event.row))
    }
  }

  steps = order_steps(candidates, conditions, width)
  renaming = number_variables(steps, width)
  statement = Statement {
    steps: rename_steps(steps, renaming),
    key: rename_expressions(key, renaming),
    factors: rename_factors(factors, renaming),
  }

  check_order(statement.steps, width)
  prove every group: Row, stored: Tables, event: Event {
    if event.row.size == width {
      statement.amount(0, group, stored, event.row)
        == total(product_goal(conditions, factors, key, group), sources, stored, of_row(event.row))
    }
  } by {
    (given, ordered) = (
      product_goal(conditions, factors, key, group),
      product_goal(tests_in(steps), factors, key, group),
    )
    renamed = product_goal(tests_in(statement.steps), statement.factors, statement.key, group)
    columns = of_row(event.row)
    joins.sources_in_any_order(given, lookups_in(steps), sources, stored, columns)
    joins.same_amounts_same_total(given, ordered, lookups_in(steps), stored, columns)
    prove every variable in ordered.variables() { renaming.has(variable) }
    numbering_keeps_total(
      ordered,
      lookups_in(steps),
      renamed,
      lookups_in(statement.steps),
      renaming,
      stored,
      event.row,
    )
  }

  statement
}
