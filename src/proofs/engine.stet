// Why running a statement's steps adds up the join that they stand for.
part of engine

spec fn stored_in(totals: [Totals]) -> Tables {
  Tables { lists: totals.map(aggregate => aggregate.entries()) }
}

spec fn has_keys_of(tally: Tally<Row>, size: Int) -> Bool {
  every key, _ in tally.amounts { key.size == size }
}

spec fn gains_only_keys_of(before: Tally<Row>, after: Tally<Row>, size: Int) -> Bool {
  every key: Row {
    key.size == size or not after.amounts.has(key) or before.amounts.has(key)
  }
}

spec fn is_ready(totals: [Totals], statement: Statement, at: Int, count: Int) -> Bool {
  0 <= at <= statement.steps.size
    and can_run(statement.steps[at..], count)
    and every lookup in lookups_in(statement.steps) {
      0 <= lookup.table < totals.size
        and has_keys_of(totals[lookup.table].tally, lookup.variables.size)
    }
}

spec fn goal_from(statement: Statement, at: Int, key: [Value]) -> Goal {
  tests = if 0 <= at <= statement.steps.size { tests_in(statement.steps[at..]) } else { [] }
  product_goal(tests, statement.factors, statement.key, key)
}

proof fn after_tests(
  totals: [Totals],
  statement: Statement,
  at: Int,
  conditions: List<Condition>,
  known: Row,
) {
  require is_ready(totals, statement, at, known.size), at < statement.steps.size
  require statement.steps[at] == :tests(conditions)

  spec passes = all_true(conditions, of_row(known))
  claim is_ready(totals, statement, at + 1, known.size)
  claim every key: Row {
    statement.amount(at, key, stored_in(totals), known)
      == if passes { statement.amount(at + 1, key, stored_in(totals), known) } else { 0 }
  } by {
    (goal, later) = (goal_from(statement, at, key), goal_from(statement, at + 1, key))
    lookups = lookups_in(statement.steps[at..])
    joins.total_is_linear(
      goal,
      if passes { 1 } else { 0 },
      later,
      0,
      later,
      lookups,
      stored_in(totals),
      of_row(known),
    )
  }

  prove statement.steps[at..] == [statement.steps[at]] + statement.steps[at + 1..]
  prove every values: Bindings {
    if values.meets(of_row(known)) { all_true(conditions, values) == passes }
  } by {
    prove every condition in conditions {
      is_true(condition, values) == is_true(condition, of_row(known))
    } by {
      arithmetic.only_tests_its_variables(condition, values, of_row(known))
    }
  }
}

spec fn unknown_positions(lookup: Lookup, end: Int, count: Int) -> [Int] {
  range_list(0, end)
    .filter(position => position < lookup.key.size and lookup.key[position] >= count)
}

spec fn with_entry(known: [Value], lookup: Lookup, entry: [Value]) -> [Value] {
  known
    + unknown_positions(lookup, lookup.key.size, known.size).map(position => cell(entry, position))
}

// Whether an entry's key has the values that are already known.
spec fn is_match(known: [Value], lookup: Lookup, entry: [Value]) -> Bool {
  every position, variable in lookup.key {
    variable >= known.size or cell(entry, position) == cell(known, variable)
  }
}

spec fn is_ruled_out(
  later: [statement.Step],
  known: [Value],
  lookup: Lookup,
  entry: [Value],
) -> Bool {
  not is_match(known, lookup, entry) or every values: Bindings {
    if values.meets(of_row(known).plus(bind(lookup.key, entry))) {
      not all_true(tests_in(later), values)
    }
  }
}

proof fn positions_have_variables(lookup: Lookup, end: Int, count: Int) {
  require 0 <= end <= lookup.key.size
  claim unknown_positions(lookup, end, count).map(position => lookup.key.get(position) else 0)
    == lookup.key[..end].filter(variable => variable >= count)

  if end > 0 { positions_have_variables(lookup, end - 1, count) }
}

proof fn entry_sets_variables(known: [Value], lookup: Lookup, entry: [Value]) {
  require lookup.follows(known.size)

  spec joined = of_row(known).plus(bind(lookup.key, entry))
  spec longer = with_entry(known, lookup, entry)
  claim longer.size == known.size + lookup.key.size - lookup.known.size
  claim if is_match(known, lookup, entry) {
    joined.has_all(of_row(longer)) and of_row(longer).has_all(joined)
  } else {
    not joined.agree()
  }

  positions = unknown_positions(lookup, lookup.key.size, known.size)
  positions_have_variables(lookup, lookup.key.size, known.size)
  prove lookup.known.size <= lookup.key.size
  prove positions.size == lookup.key.size - lookup.known.size
  prove every n, position in positions {
    0 <= position < lookup.key.size
      and lookup.key[position] == known.size + n
      and longer[known.size + n] == cell(entry, position)
  }

  prove every position, variable in lookup.key { variable < known.size or positions.has(position) }
  if is_match(known, lookup, entry) {
    prove every position, variable in lookup.key {
      0 <= variable < longer.size and longer[variable] == cell(entry, position)
    }

    prove of_row(longer).has_all(joined)
    prove every variable, value in longer { joined.has(variable, value) } by {
      if variable >= known.size {
        prove bind(lookup.key, entry).pairs[positions[variable - known.size]]
          == Binding { variable, value }
      }
    }
  }
}

// What the steps after a lookup add, for these entries of its helper.
spec fn through(
  entries: [Row],
  totals: [Totals],
  statement: Statement,
  at: Int,
  lookup: Lookup,
  key: Row,
  known: [Value],
) -> Int {
  if not 0 <= lookup.aggregate < totals.size { return 0 }
  entries.sum(entry => {
    totals[lookup.aggregate].tally.amount(entry)
      * statement.amount(at + 1, key, stored_in(totals), with_entry(known, lookup, entry))
  })
}

proof fn sum_by_keys(stored: [Counted], keys: [Row], f: fn([Value]) -> Int) {
  require keys.all_distinct(key => key)
  decreases keys.size
  claim keys.sum(key => copies_of(stored, key) * f(key))
    == stored.sum(entry => if any key in keys { key == entry.row } {
      entry.copies * f(entry.row)
    } else {
      0
    })

  if keys.last() is some(last) {
    sum_by_keys(stored, keys[..keys.size - 1], f)
    sum_scaled(
      stored,
      f(last),
      entry => if entry.row == last { entry.copies } else { 0 },
      entry => if entry.row == last { entry.copies * f(entry.row) } else { 0 },
    )
  }
}

proof fn after_lookup(
  totals: [Totals],
  statement: Statement,
  at: Int,
  lookup: Lookup,
  known: Row,
  entries: [Row],
  key: Row,
) {
  require is_at_lookup(totals, statement, at, lookup, known.size),
    entries.all_distinct(entry => entry)
  require every entry, _ in totals[lookup.aggregate].tally.amounts {
    if entries.has(entry) {
      is_match(known, lookup, entry)
    } else {
      is_ruled_out(statement.steps[at + 1..], known, lookup, entry)
    }
  }

  claim statement.amount(at, key, stored_in(totals), known)
    == through(entries, totals, statement, at, lookup, key, known)

  (stored, aggregate) = (stored_in(totals), totals[lookup.aggregate])
  (goal, later) = (goal_from(statement, at + 1, key), lookups_in(statement.steps[at + 1..]))
  prove statement.steps[at..] == [statement.steps[at]] + statement.steps[at + 1..]
  prove tests_in(statement.steps[at..]) == tests_in(statement.steps[at + 1..])
  prove lookups_in(statement.steps[at..]) == [lookup.source()] + later
  prove lookups_in(statement.steps[at..])[1..] == later
  prove every entry in aggregate.entries() {
    total(goal, later, stored, of_row(known).plus(bind(lookup.key, entry.row)))
      == if any each in entries { each == entry.row } {
        statement.amount(at + 1, key, stored, with_entry(known, lookup, entry.row))
      } else {
        0
      }
  } by {
    joined = of_row(known).plus(bind(lookup.key, entry.row))
    entry_sets_variables(known, lookup, entry.row)
    if any each in entries { each == entry.row } {
      joins.bound_in_any_order(
        goal,
        later,
        stored,
        joined,
        of_row(with_entry(known, lookup, entry.row)),
      )
    } else if is_match(known, lookup, entry.row) {
      joins.no_amounts_no_total(goal, later, stored, joined)
    } else {
      joins.no_join_no_total(goal, later, stored, joined)
    }
  }

  prove every entry in entries {
    copies_of(aggregate.entries(), entry) == aggregate.tally.amount(entry)
  } by {
    entries_have_amounts(aggregate, entry)
  }

  sum_by_keys(
    aggregate.entries(),
    entries,
    entry => statement.amount(at + 1, key, stored, with_entry(known, lookup, entry)),
  )
}

spec fn is_at_lookup(
  totals: [Totals],
  statement: Statement,
  at: Int,
  lookup: Lookup,
  count: Int,
) -> Bool {
  0 <= at < statement.steps.size
    and statement.steps[at] == :lookup(lookup)
    and lookup.follows(count)
    and 0 <= lookup.aggregate < totals.size
    and has_keys_of(totals[lookup.aggregate].tally, lookup.key.size)
    and is_ready(totals, statement, at + 1, count + lookup.key.size - lookup.known.size)
}

proof fn after_one_entry(
  totals: [Totals],
  statement: Statement,
  at: Int,
  lookup: Lookup,
  known: Row,
  wanted: Row,
) {
  require is_at_lookup(totals, statement, at, lookup, known.size),
    lookup.known.size >= lookup.key.size
  require wanted == of_row(known).values(lookup.key)
  claim is_ready(totals, statement, at + 1, known.size)
  claim every key: Row {
    statement.amount(at, key, stored_in(totals), known)
      == totals[lookup.aggregate].tally.amount(wanted)
        * statement.amount(at + 1, key, stored_in(totals), known)
  } by {
    after_lookup(totals, statement, at, lookup, known, [wanted], key)
  }

  entry_sets_variables(known, lookup, wanted)
  prove every entry, _ in totals[lookup.aggregate].tally.amounts {
    (entry == wanted) == is_match(known, lookup, entry)
  }
}

proof fn after_loop(
  totals: [Totals],
  statement: Statement,
  at: Int,
  lookup: Lookup,
  known: Row,
  equal: Equations,
  index_key: Row,
  entries: [Row],
) {
  require is_at_lookup(totals, statement, at, lookup, known.size),
    entries.all_distinct(entry => entry)
  require equal.suit(lookup, statement.steps[at + 1..], known.size)
  require all_give(equal.given, of_row(known), index_key)
  require every entry, _ in totals[lookup.aggregate].tally.amounts {
    entries.has(entry) == all_give(equal.own, of_row(entry), index_key)
  }

  claim every entry: Row {
    with_entry(known, lookup, entry).size == known.size + lookup.key.size - lookup.known.size
  } by {
    entry_sets_variables(known, lookup, entry)
  }

  claim every key: Row {
    statement.amount(at, key, stored_in(totals), known)
      == through(entries, totals, statement, at, lookup, key, known)
  } by {
    after_lookup(totals, statement, at, lookup, known, entries, key)
  }

  prove every entry, _ in totals[lookup.aggregate].tally.amounts {
    if entries.has(entry) {
      is_match(known, lookup, entry)
    } else {
      is_ruled_out(statement.steps[at + 1..], known, lookup, entry)
    }
  } by {
    index_finds_enough(equal, lookup, statement.steps[at + 1..], known, index_key, entry)
  }
}

proof fn index_finds_enough(
  equal: Equations,
  lookup: Lookup,
  later: [statement.Step],
  known: Row,
  index_key: Row,
  entry: Row,
) {
  require lookup.follows(known.size), equal.suit(lookup, later, known.size)
  require all_give(equal.given, of_row(known), index_key)
  claim if all_give(equal.own, of_row(entry), index_key) {
    is_match(known, lookup, entry)
  } else {
    is_ruled_out(later, known, lookup, entry)
  }

  prove every position, variable in lookup.key {
    lookup.known.has(position) == (variable < known.size)
  }

  if all_give(equal.own, of_row(entry), index_key) {
    prove every n, position in lookup.known {
      cell(entry, position) == cell(known, lookup.key[position])
    } by {
      prove arithmetic.gives(equal.own[n], of_row(entry), index_key[n])
      prove arithmetic.gives(equal.given[n], of_row(known), index_key[n])
      arithmetic.has_one_form(cell(entry, position), cell(known, lookup.key[position]))
    }
  }

  prove every values: Bindings {
    if values.meets(of_row(known).plus(bind(lookup.key, entry)))
        and all_true(tests_in(later), values) {
      all_give(equal.own, of_row(entry), index_key)
    }
  } by {
    prove values.meets(bind(lookup.key, entry)) and values.meets(of_row(known))
    prove every n, own in equal.own { arithmetic.gives(own, of_row(entry), index_key[n]) } by {
      arithmetic.only_reads_its_variables(equal.given[n], values, of_row(known))
    }
  }
}

spec fn have_right_keys(totals: [Totals], aggregates: [Aggregate]) -> Bool {
  totals.size == aggregates.size and every aggregate, definition in aggregates {
    has_keys_of(totals[aggregate].tally, definition.key_size)
  }
}

spec fn holds(totals: Totals, definition: Aggregate, tables: Tables) -> Bool {
  every key: Row { totals.tally.amount(key) == definition.fresh(key, tables) }
}

spec fn is_target(trigger: [Update], aggregate: Int) -> Bool {
  any update in trigger { update.target == aggregate }
}

// Whether the target, and the smaller aggregates that it may read, are as they were on these
// tables.
spec fn are_untouched(
  totals: [Totals],
  aggregates: [Aggregate],
  target: Int,
  tables: Tables,
) -> Bool {
  totals.size == aggregates.size
    and 0 <= target < aggregates.size
    and every aggregate, definition in aggregates {
      (aggregate != target and definition.sources().size >= aggregates[target].sources().size)
        or holds(totals[aggregate], definition, tables)
    }
}

proof fn smaller_aggregates_are_held(
  totals: [Totals],
  aggregates: [Aggregate],
  target: Int,
  tables: Tables,
) {
  require have_right_keys(totals, aggregates)
  claim if are_untouched(totals, aggregates, target, tables) {
    hold_below(aggregates, aggregates[target].sources().size, stored_in(totals), tables)
  }

  prove every aggregate in totals {
    every key: Row {
      copies_of(aggregate.entries(), key) == aggregate.tally.amount(key)
    }
  }
}
