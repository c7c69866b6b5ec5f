// Why a report's totals are the sums of those with each part of a row view in the view's place.
part of branches

spec fn are_moved(sources: [Source], moved: [Source], offset: Int) -> Bool {
  moved.size == sources.size and every at, source in sources { is_moved(source, moved[at], offset) }
}

spec fn is_moved(source: Source, moved: Source, offset: Int) -> Bool {
  moved.table == source.table
    and moved.variables.size == source.variables.size
    and every column, variable in source.variables { moved.variables[column] == variable + offset }
}

spec fn shifted(bound: Bindings, offset: Int) -> Bindings {
  Bindings { pairs: bound.pairs.map(pair => Binding { ..pair, variable: pair.variable + offset }) }
}

// One part that's put in the place of the source `view`.
spec data Swap { view: Source, part: Part, offset: Int, substitution: Substitution }

spec fn Swap.is_other(self, variable: Int) -> Bool {
  variable >= 0 and not @view.variables.has(variable)
}

spec fn Swap.is_apart_from(self, others: [Source]) -> Bool {
  every source in others {
    every variable in source.variables { @is_other(variable) }
  }
}

spec fn is_below(part: Part, offset: Int) -> Bool {
  (every source in part.sources {
    every variable in source.variables { variable < offset }
  })
    and (every condition in part.conditions {
      every variable in tested_by(condition) { variable < offset }
    })
    and every item in part.items {
      every variable in read_by(item) { variable < offset }
    }
}

spec fn Swap.replaces(self, variable: Int, expression: Expression) -> Bool {
  if @view.variables.find(variable) is some(column) {
    @part.items.get(column) is some(item) and expression == as_column(item)
  } else {
    variable >= 0 and expression is :variable(new) and new == variable + @offset
  }
}

spec fn Swap.is_sound(self) -> Bool {
  opaque

  is_below(@part, @offset)
    and @view.variables.all_distinct(variable => variable)
    and every variable, expression in @substitution { @replaces(variable, expression) }
}

spec fn Swap.turns(self, goal: Goal, new_goal: Goal) -> Bool {
  (every after: Bindings {
    all_true(@part.conditions, after) or new_goal.amount(after) == 0
  })
    and every before: Bindings, after: Bindings {
      if stands_in(@substitution, before, after) and all_true(@part.conditions, after) {
        new_goal.amount(after) == goal.amount(before)
      }
    }
}

proof fn shifting_keeps_agreement(bound: Bindings, offset: Int) {
  claim shifted(bound, offset).agree() == bound.agree()
}

proof fn agree_apart(first: Bindings, second: Bindings) {
  require every pair in second.pairs { not first.binds(pair.variable) }
  claim first.plus(second).agree() == (first.agree() and second.agree())
}

// `way` is one of the part's joined rows, `row` is what it selects, and `more` has other sources'.
spec fn Swap.fits(self, way: Joined, row: [Value], more: Bindings) -> Bool {
  way.is_from(@part.sources)
    and (not passes(way, @part) or all_give(@part.items, way.values, row))
    and every pair in more.pairs { @is_other(pair.variable) }
}

proof fn one_variable(
  swap: Swap,
  way: Joined,
  row: [Value],
  more: Bindings,
  variable: Int,
  expression: Expression,
) {
  require swap.is_sound(), swap.fits(way, row, more), passes(way, swap.part)
  require swap.replaces(variable, expression)

  spec columns = bind(swap.view.variables, row)
  spec after = way.values.plus(shifted(more, swap.offset))
  claim gives(expression, after, columns.plus(more).value(variable))

  if swap.view.variables.find(variable) is some(column) {
    prove columns.binds(variable) and columns.value(variable) == row[column]
    arithmetic.only_reads_its_variables(expression, after, way.values)
  } else {
    // Another source's variable has moved up past all of the part's, so nothing hides its value.
    prove not columns.binds(variable) and not way.values.binds(variable + swap.offset)
  }
}

proof fn one_selected_row(swap: Swap, way: Joined, row: [Value], more: Bindings) {
  require swap.is_sound(), swap.fits(way, row, more)

  spec before = bind(swap.view.variables, row).plus(more)
  spec after = way.values.plus(shifted(more, swap.offset))
  claim after.agree() == (way.values.agree() and before.agree())
  claim all_true(swap.part.conditions, after) == all_true(swap.part.conditions, way.values)
  claim if passes(way, swap.part) { stands_in(swap.substitution, before, after) }

  agree_apart(way.values, shifted(more, swap.offset))
  shifting_keeps_agreement(more, swap.offset)
  prove every condition in swap.part.conditions {
    is_true(condition, after) == is_true(condition, way.values)
  } by {
    arithmetic.only_tests_its_variables(condition, after, way.values)
  }

  if passes(way, swap.part) {
    prove every variable, expression in swap.substitution {
      gives(expression, after, before.value(variable))
    } by {
      one_variable(swap, way, row, more, variable, expression)
    }
  }
}

// Joining the other sources to one of a part's joined rows is like joining them to what it selects.
proof fn one_way(
  swap: Swap,
  way: Joined,
  row: [Value],
  more: Bindings,
  goal: Goal,
  others: [Source],
  new_goal: Goal,
  moved: [Source],
  tables: Tables,
) {
  require swap.is_sound(), swap.fits(way, row, more), swap.turns(goal, new_goal)
  require swap.is_apart_from(others), are_moved(others, moved, swap.offset)
  decreases others.size

  spec before = bind(swap.view.variables, row).plus(more)
  spec after = way.values.plus(shifted(more, swap.offset))
  claim total(new_goal, moved, tables, after)
    == if passes(way, swap.part) { total(goal, others, tables, before) } else { 0 }

  if others.size == 0 {
    one_selected_row(swap, way, row, more)
  } else {
    prove is_moved(others[0], moved[0], swap.offset)
    prove every taken in tables.rows(others[0].table) {
      share(new_goal, moved[0], taken, moved[1..], tables, after)
        == if passes(way, swap.part) {
          share(goal, others[0], taken, others[1..], tables, before)
        } else {
          0
        }
    } by {
      next = bind(others[0].variables, taken.row)
      prove bind(moved[0].variables, taken.row) == shifted(next, swap.offset)
      prove way.values.plus(shifted(more.plus(next), swap.offset))
        == after.plus(shifted(next, swap.offset))
      one_way(swap, way, row, more.plus(next), goal, others[1..], new_goal, moved[1..], tables)
    }
  }
}

// The share of a total that comes from one part of the row view that `view` names.
spec fn part_share(goal: Goal, view: Source, others: [Source], part: Part, tables: Tables) -> Int {
  opaque

  selected_by(part, tables.rows(view.table), tables)
    .sum(taken => taken.copies * total(goal, others, tables, bind(view.variables, taken.row)))
}

proof fn one_part(
  swap: Swap,
  goal: Goal,
  others: [Source],
  new_goal: Goal,
  moved: [Source],
  tables: Tables,
) {
  require swap.is_sound(), swap.turns(goal, new_goal)
  require swap.is_apart_from(others), are_moved(others, moved, swap.offset)
  require are_positive(tables), has_all_of(tables.rows(swap.view.table), swap.part, tables)
  claim total(new_goal, swap.part.sources + moved, tables, Bindings {})
    == part_share(goal, swap.view, others, swap.part, tables)

  (part, rows) = (swap.part, tables.rows(swap.view.table))
  joins.join_in_two(new_goal, part.sources, moved, tables)
  joins.joined_rows_are_from(part.sources, tables)
  prove every way in joined_rows(part.sources, tables) {
    taken = selected(way, part, rows)
    way.share(new_goal, moved, tables)
      == taken.copies * total(goal, others, tables, bind(swap.view.variables, taken.row))
  } by {
    row = selected(way, part, rows).row
    one_way(swap, way, row, Bindings {}, goal, others, new_goal, moved, tables)
  }
}

proof fn parts_add_up(goal: Goal, sources: [Source], at: Int, parts: [Part], tables: Tables) {
  require 0 <= at < sources.size, are_positive(tables)

  spec view = sources[at]
  spec rows = tables.rows(view.table)

  require are_rows_of(rows, parts, tables)

  claim every part in parts { has_all_of(rows, part, tables) }
  claim total(goal, sources, tables, Bindings {})
    == parts.sum(part => part_share(goal, view, sources.without(at), part, tables))

  (others, variables) = (sources.without(at), view.variables)
  joins.start_from(at, goal, sources, tables, Bindings {})
  prove every taken in rows {
    Bindings {}.plus(bind(variables, taken.row)) == bind(variables, taken.row)
  }

  row_views.part_by_part(
    rows,
    parts,
    tables,
    row => total(goal, others, tables, bind(variables, row)),
  )
}

pub proof fn need_no_row_views(
  all: [Grouping],
  grouping: Grouping,
  which: Int,
  key: Row,
  filled: Tables,
  stored: Tables,
  defined: [Table],
) {
  require are_branches_of(all, grouping, defined), is_filled(filled, stored, defined)
  claim sum_of(all, which, key, stored) == sum_of(all, which, key, filled)

  prove every branch in all {
    fresh(branch, which, key, stored) == fresh(branch, which, key, filled)
  } by {
    joins.other_tables_dont_matter(
      goal_of(branch, which, key),
      branch.sources,
      stored,
      filled,
      Bindings {},
    )
  }
}
