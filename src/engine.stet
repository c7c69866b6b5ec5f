// Runs the update routines. It sees each changed row once, and has no tables to read.
import big { Integer }
import ./aggregate { Aggregate }
import ./changes { Change }
import ./compiler { Program, depends_on }
import ./equations { Equations }
import ./expression { Condition, Expression, Row, Value, evaluate, pick }
import ./groups { Group, Groups }
import ./helpers { product_goal }
import ./polynomial { product_at }
import ./spec/arithmetic { all_give, all_true, is_true }
import ./spec/bindings { Binding, Bindings, bind, cell, of_row }
import ./spec/joins { Counted, Event, Goal, Tables, copies_of, total }
import ./statement { Lookup, Statement, can_run, lookups_in, tests_in }
import ./tally { Tally }
import ./totals { Totals, entries_have_amounts }
import ./updates { Update, hold_below }

part proofs/engine

// `totals` has an item for each of the program's aggregates.
pub type Engine { pub readonly program: Program, totals: List<Totals> }
  claim have_right_keys(@totals, @program.aggregates)

pub spec fn Engine.amount(self, aggregate: Int, key: Row) -> Int {
  if 0 <= aggregate < @totals.size { @totals[aggregate].tally.amount(key) } else { 0 }
}

// Whether every stored total, the helpers' too, equals a fresh calculation on these tables.
pub spec fn Engine.is_fresh(self, tables: Tables) -> Bool {
  every aggregate, definition in @program.aggregates {
    every key: Row { @amount(aggregate, key) == definition.fresh(key, tables) }
  }
}

// Whether the event is this change, and nothing else.
pub spec fn describes(event: Event, change: Change) -> Bool {
  change.is_event(event) and event.changes(change.table, change.row.size)
}

// The amounts that a change added to one aggregate's totals.
pub data Adjustment { aggregate: Int, added: Tally<Row> }

// Returns, for each aggregate, the lists of formulas by which some statement loops over it.
fn indexes_needed(program: Program) -> List<List<List<Expression>>> {
  claim result.size == program.aggregates.size

  var needed = List.filled(program.aggregates.size, List<List<Expression>>())
  for table, trigger in program.triggers {
    for update in trigger {
      for statement in update.on_add.amounts.keys() + update.on_remove.amounts.keys() {
        var known_count = program.widths[table]
        for at, step in statement.steps {
          if step is :lookup(lookup) and lookup.is_loop() {
            equal = equations.of_loop(lookup, statement.steps[at + 1..], known_count)
            needed[lookup.aggregate].push_unique(equal.own)
            known_count += lookup.key.size - lookup.known.size
          }
        }
      }
    }
  }

  needed
}

// Every table starts empty.
pub fn Engine.new(take program: Program) -> Engine {
  require every aggregate in program.aggregates {
    every query in aggregate.queries { not query.sources.is_empty() }
  }

  claim identical(result.program, old program)
  claim every tables: Tables {
    if every rows in tables.lists { rows.size == 0 } { result.is_fresh(tables) }
  }

  totals = indexes_needed(program).map(indexed => Totals(indexed))
  Engine { program, totals }
}

// Adds a statement's amount for one way through its steps.
fn finish(statement: Statement, variables: Row, take product: Integer, edit added: Tally<Row>) {
  claim gains_only_keys_of(old added, added, statement.key.size)
  claim every key: Row, stored: Tables {
    added.amount(key)
      == (old added).amount(key)
        + (old product).value() * statement.amount(statement.steps.size, key, stored, variables)
  }

  var amount = product
  for at, factor in statement.factors {
    invariant amount.value()
      == (old product).value() * product_at(statement.factors[..at], of_row(variables))

    amount = amount.mul(variables[factor].amount())
  }

  added.add(evaluate(statement.key, variables), amount)
}

// Gives a loop's variables the values that they have in the entry at `key`.
fn set_variables(edit variables: Row, lookup: Lookup, key: [Value]) {
  claim variables == with_entry(old variables, lookup, key)

  known_count = variables.size
  for position, variable in lookup.key {
    invariant variables
      == old variables
        + unknown_positions(lookup, position, known_count).map(done => cell(key, done))

    if variable >= known_count { variables.push(key[position]) }
  }
}

// Runs a statement from step `at` on. `variables` has the values that are known so far, and is put
// back as it was. `product` is the coefficient times the totals that have been looked up.
fn run(
  totals: [Totals],
  statement: Statement,
  at: Int,
  edit variables: Row,
  take product: Integer,
  edit added: Tally<Row>,
) {
  proved require is_ready(totals, statement, at, variables.size)
  claim variables == old variables and gains_only_keys_of(old added, added, statement.key.size)
  claim every key: Row {
    added.amount(key)
      == (old added).amount(key)
        + (old product).value() * statement.amount(at, key, stored_in(totals), old variables)
  }

  step = statement.steps.get(at) else return finish(statement, variables, product, edit added)
  match step {
    :tests(conditions) => {
      proof after_tests(totals, statement, at, conditions, variables)
      if not conditions.all(condition => condition.holds(variables)) { return }
      run(totals, statement, at + 1, edit variables, product, edit added)
    }
    :lookup(lookup) if not lookup.is_loop() => {
      wanted = pick(variables, lookup.key)
      proof after_one_entry(totals, statement, at, lookup, variables, wanted)
      found = totals[lookup.aggregate].tally.amounts.get(wanted) else return
      run(totals, statement, at + 1, edit variables, product.mul(found), edit added)
    }
    :lookup(lookup) => run_loop(totals, statement, at, lookup, edit variables, product, edit added)
  }
}

// Runs the later steps once for each entry that the loop at step `at` finds by its index.
fn run_loop(
  totals: [Totals],
  statement: Statement,
  at: Int,
  lookup: Lookup,
  edit variables: Row,
  product: Integer,
  edit added: Tally<Row>,
) {
  proved require is_at_lookup(totals, statement, at, lookup, variables.size)
  claim variables == old variables and gains_only_keys_of(old added, added, statement.key.size)
  claim every key: Row {
    added.amount(key)
      == (old added).amount(key)
        + product.value() * statement.amount(at, key, stored_in(totals), old variables)
  }

  known_count = variables.size
  equal = equations.of_loop(lookup, statement.steps[at + 1..], known_count)
  index_key = evaluate(equal.given, variables)
  matches = totals[lookup.aggregate].matches(equal.own, index_key)
  proof after_loop(
    totals,
    statement,
    at,
    lookup,
    variables,
    equal,
    index_key,
    if matches is some(keys) { keys.keys() } else { [] },
  )
  keys = matches else return
  for next in 0..keys.size {
    invariant variables == old variables
      and gains_only_keys_of(old added, added, statement.key.size)
    invariant every key: Row {
      added.amount(key)
        == (old added).amount(key)
          + product.value() * through(
            keys.keys()[..next],
            totals,
            statement,
            at,
            lookup,
            key,
            old variables,
          )
    }

    entry = keys.key_at(next)
    set_variables(edit variables, lookup, entry)
    run(
      totals,
      statement,
      at + 1,
      edit variables,
      product.mul(totals[lookup.aggregate].tally.amounts[entry]),
      edit added,
    )
    variables.truncate(known_count)
  }
}

fn amounts_to_add(totals: [Totals], update: Update, change: Change) -> Tally<Row> {
  proved require every statement: Statement {
    not update.has(statement) or is_ready(totals, statement, 0, change.row.size)
  }

  claim every key, _ in result.amounts {
    any statement: Statement { update.has(statement) and statement.key.size == key.size }
  }

  claim every key: Row, event: Event {
    if change.is_event(event) {
      result.amount(key) == update.amount(key, stored_in(totals), event)
    }
  }

  statements = update.statements(change.action)
  var variables = copy change.row, added = Tally<Row>()
  for at in 0..statements.amounts.size {
    invariant variables == change.row

    invariant every key: Row {
      added.amount(key) == statements.amounts.entry_list()[..at]
        .sum(entry => entry.value.value() * entry.key.amount(0, key, stored_in(totals), change.row))
    }

    statement = statements.amounts.key_at(at)
    prove update.has(statement)
    run(totals, statement, 0, edit variables, statements.amounts.value_at(at), edit added)
  }

  added
}

// Returns what it added to the update's target.
fn run_update(
  edit totals: List<Totals>,
  aggregates: [Aggregate],
  update: Update,
  change: Change,
) -> Tally<Row> {
  proved require have_right_keys(totals, aggregates)
    and update.is_right(aggregates, change.table, change.row.size)
  claim have_right_keys(totals, aggregates) and 0 <= update.target < aggregates.size
  claim every aggregate, before in old totals {
    aggregate == update.target or identical(totals[aggregate], before)
  }

  claim every event: Event {
    if describes(event, change)
        and are_untouched(old totals, aggregates, update.target, event.before) {
      holds(totals[update.target], aggregates[update.target], event.after)
    }
  } by {
    smaller_aggregates_are_held(old totals, aggregates, update.target, event.before)
  }

  proof unfold update.is_right(aggregates, change.table, change.row.size)
  added = amounts_to_add(totals, update, change)
  totals[update.target].add_all(added)
  added
}

// A row that's removed has to be in its table, which the engine can't tell. Returns an Adjustment
// for each aggregate that it worked on, even if that came to nothing.
pub fn Engine.apply(edit self, change: Change) -> List<Adjustment> {
  require 0 <= change.table < @program.widths.size
    and change.row.size == @program.widths[change.table]
  claim identical(@program, old @program)

  // If the totals were right before the change, they're right after it.
  claim every event: Event {
    if describes(event, change) and (old self).is_fresh(event.before) { @is_fresh(event.after) }
  }

  // No work is done on an aggregate that doesn't depend on the table, and its totals stay as they
  // were.
  claim every adjustment in result {
    depends_on(@program.aggregates, adjustment.aggregate, change.table)
  }

  claim every aggregate, before in old @totals {
    depends_on(@program.aggregates, aggregate, change.table)
      or identical(@totals[aggregate], before)
  }

  var adjustments = List<Adjustment>()
  trigger = @program.triggers[change.table]
  for at, update in trigger {
    invariant have_right_keys(@totals, @program.aggregates)
    invariant every aggregate, before in old @totals {
      is_target(trigger[..at], aggregate) or identical(@totals[aggregate], before)
    }

    invariant every event: Event {
      if describes(event, change) and (old self).is_fresh(event.before) {
        every done in trigger[..at] {
          holds(@totals[done.target], @program.aggregates[done.target], event.after)
        }
      }
    }

    // Neither this aggregate nor a smaller one has been updated yet, so it reads the old helpers.
    prove not is_target(trigger[..at], update.target)
    prove every aggregate in 0..@totals.size {
      not is_target(trigger[..at], aggregate)
        or @program.aggregates[aggregate].sources().size
          >= @program.aggregates[update.target].sources().size
    }

    added = run_update(edit @totals, @program.aggregates, update, change)
    adjustments.push(Adjustment { aggregate: update.target, added })
  }

  prove every event: Event, key: Row {
    every aggregate, definition in @program.aggregates {
      if describes(event, change) and not depends_on(@program.aggregates, aggregate, change.table) {
        definition.fresh(key, event.after) == definition.fresh(key, event.before)
      }
    }
  } by {
    prove every query in definition.queries {
      query.fresh(key, event.after) == query.fresh(key, event.before)
    } by {
      joins.other_tables_dont_matter(
        query.goal(key),
        query.sources,
        event.after,
        event.before,
        Bindings {},
      )
    }
  }

  adjustments
}

// A group exists while its count is stored, whatever its sums come to.
pub fn Engine.groups(self, report: Int) -> Groups {
  claim every key: Row {
    result.has(key) == (@totals[@program.reports[report].count].tally.amount(key) != 0)
  }

  claim every key, group in result {
    own = @program.reports[report]
    group.count.value() == @amount(own.count, key)
      and group.sums.size == own.sums.size
      and every at, aggregate in own.sums { group.sums[at].value() == @amount(aggregate, key) }
  }

  aggregates = @program.reports[report]
  var groups: Groups = Map()
  for key, count in @totals[aggregates.count].tally.amounts {
    sums = aggregates.sums.map(
      aggregate => @totals[aggregate].tally.amounts.get(key) else Integer.from_int(0)
    )
    groups[key] = Group { count, sums }
  }

  groups
}
