// All that one table's change does to one aggregate, and what it takes for that to be right.
import big { Integer }
import ./aggregate { Aggregate }
import ./changes { Action }
import ./delta { sign_after }
import ./expression { Row }
import ./query { is_smaller }
import ./spec/joins { Event, Tables }
import ./statement { Statement, can_run, lookups_in }
import ./tally { Tally, one_more_term }

// Each statement has a coefficient.
pub data Update { target: Int, on_add: Tally<Statement>, on_remove: Tally<Statement> }

pub fn Update.statements(self, action: Action) -> read Tally<Statement> {
  if action == :add { @on_add } else { @on_remove }
}

pub spec fn amount_of(statements: Tally<Statement>, key: Row, stored: Tables, event: Event) -> Int {
  statements.amounts.entry_list()
    .sum(entry => entry.value.value() * entry.key.amount(0, key, stored, event.row))
}

// What the routine adds to the target's total at `key`.
pub spec fn Update.amount(self, key: Row, stored: Tables, event: Event) -> Int {
  amount_of(if event.is_removal { @on_remove } else { @on_add }, key, stored, event)
}

// Whether the aggregates with fewer than `size` sources hold the right totals for these tables.
pub spec fn hold_below(aggregates: [Aggregate], size: Int, stored: Tables, tables: Tables) -> Bool {
  every at, aggregate in aggregates {
    aggregate.sources().size >= size or aggregate.is_held_by(stored.rows(at), tables)
  }
}

// Whether it adds just the difference that a change makes to a fresh calculation, provided that the
// smaller aggregates are still as they were before that change.
pub spec fn Update.is_exact(self, aggregates: [Aggregate], table: Int, width: Int) -> Bool {
  0 <= @target < aggregates.size and every key: Row, stored: Tables, event: Event {
    target = aggregates[@target]
    if event.changes(table, width)
        and hold_below(aggregates, target.sources().size, stored, event.before) {
      target.fresh(key, event.after)
        == target.fresh(key, event.before) + @amount(key, stored, event)
    }
  }
}

// Whether a statement can run, and reads only smaller aggregates over the target's own tables.
pub spec fn suits(
  statement: Statement,
  target: Aggregate,
  aggregates: [Aggregate],
  width: Int,
) -> Bool {
  can_run(statement.steps, width)
    and statement.key.size == target.key_size
    and every lookup in lookups_in(statement.steps) {
      0 <= lookup.table < aggregates.size
        and lookup.variables.size == aggregates[lookup.table].key_size
        and is_smaller(aggregates[lookup.table].sources(), target.sources())
    }
}

pub spec fn Update.has(self, statement: Statement) -> Bool {
  @on_add.amounts.has(statement) or @on_remove.amounts.has(statement)
}

pub spec fn Update.is_sound(self, aggregates: [Aggregate], width: Int) -> Bool {
  0 <= @target < aggregates.size and every statement: Statement {
    if @has(statement) { suits(statement, aggregates[@target], aggregates, width) }
  }
}

pub spec fn Update.is_right(self, aggregates: [Aggregate], table: Int, width: Int) -> Bool {
  opaque

  @is_sound(aggregates, width) and @is_exact(aggregates, table, width)
}

pub proof fn stays_right(
  update: Update,
  aggregates: [Aggregate],
  more: [Aggregate],
  table: Int,
  width: Int,
) {
  require update.is_right(aggregates, table, width), aggregates.is_prefix_of(more)
  claim update.is_right(more, table, width)
}

// Adds a statement from a delta in which the changed row stands in for `replaced` sources.
pub fn Update.add(edit self, statement: Statement, coefficient: Integer, replaced: Int) {
  claim @target == old @target
  claim every other: Statement {
    if @has(other) { other == statement or (old self).has(other) }
  }

  claim every key: Row, stored: Tables, event: Event {
    @amount(key, stored, event)
      == (old self).amount(key, stored, event)
        + sign_after(replaced, event) * coefficient.value()
          * statement.amount(0, key, stored, event.row)
  }

  add_statement(edit @on_add, statement, coefficient)
  add_statement(
    edit @on_remove,
    statement,
    if replaced % 2 == 1 { coefficient.neg() } else { coefficient },
  )
}

fn add_statement(edit statements: Tally<Statement>, statement: Statement, coefficient: Integer) {
  claim every other: Statement {
    if statements.amounts.has(other) { other == statement or (old statements).amounts.has(other) }
  }

  claim every key: Row, stored: Tables, event: Event {
    amount_of(statements, key, stored, event)
      == amount_of(old statements, key, stored, event)
        + coefficient.value() * statement.amount(0, key, stored, event.row)
  } by {
    one_more_term(
      old statements,
      statements,
      statement,
      coefficient.value(),
      each => each.amount(0, key, stored, event.row),
    )
  }

  statements.add(statement, coefficient)
}
