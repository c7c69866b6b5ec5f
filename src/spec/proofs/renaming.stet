// When renaming a join's variables keeps its total.
part of joins

pub spec fn are_renamed(sources: [Source], renamed: [Source], renaming: Renaming) -> Bool {
  renamed.size == sources.size and every at, source in sources {
    renamed[at].table == source.table
      and is_renamed(source.variables, renamed[at].variables, renaming)
  }
}

pub spec fn Goal.is_renamed(self, renamed: Goal, renaming: Renaming) -> Bool {
  every values: Bindings {
    renamed.amount(values) == @amount(values.before_renaming(renaming))
  }
}

pub spec fn Goal.is_closed(self, sources: [Source], bound: Bindings) -> Bool {
  every variable in @variables() { bound.binds(variable) or has_variable(sources, variable) }
}

// Variables may share a new number only if they're equal in every row that counts.
pub spec fn merges_only_equals(
  goal: Goal,
  bound: Bindings,
  renamed: Bindings,
  renaming: Renaming,
) -> Bool {
  every values: Bindings {
    if values.meets(bound) and all_true(goal.conditions, values) {
      fits_renamed(values, renamed, renaming)
    }
  }
}

pub spec fn fits_renamed(values: Bindings, renamed: Bindings, renaming: Renaming) -> Bool {
  every variable, new in renaming {
    (every other, also in renaming { also != new or values.value(other) == values.value(variable) })
      and every pair in renamed.pairs {
        pair.variable != new or pair.value == values.value(variable)
      }
  }
}

pub spec fn carries_over(bound: Bindings, renamed: Bindings, renaming: Renaming) -> Bool {
  (every pair in bound.pairs {
    renaming.get(pair.variable) is some(new) and renamed.has(new, pair.value)
  })
    and every pair in renamed.pairs {
      renamed.value(pair.variable) == pair.value or any _, new in renaming { new == pair.variable }
    }
}

pub proof fn renaming_keeps_total(
  goal: Goal,
  sources: [Source],
  bound: Bindings,
  new_goal: Goal,
  new_sources: [Source],
  new_bound: Bindings,
  renaming: Renaming,
  tables: Tables,
) {
  require goal.is_renamed(new_goal, renaming), are_renamed(sources, new_sources, renaming)
  require goal.is_closed(sources, bound), carries_over(bound, new_bound, renaming)
  require merges_only_equals(goal, bound, new_bound, renaming)
  decreases sources.size
  claim total(goal, sources, tables, bound) == total(new_goal, new_sources, tables, new_bound)

  if sources.size == 0 {
    renaming_keeps_row(goal, bound, new_goal, new_bound, renaming)
  } else {
    (source, new_source) = (sources[0], new_sources[0])
    prove every taken in tables.rows(source.table) {
      share(goal, source, taken, sources[1..], tables, bound)
        == share(new_goal, new_source, taken, new_sources[1..], tables, new_bound)
    } by {
      more = bound.plus(bind(source.variables, taken.row))
      new_more = new_bound.plus(bind(new_source.variables, taken.row))
      one_more_row(
        goal, bound, new_bound, source.variables, new_source.variables, taken.row, renaming,
      )
      renaming_keeps_total(
        goal,
        sources[1..],
        more,
        new_goal,
        new_sources[1..],
        new_more,
        renaming,
        tables,
      )
    }
  }
}

pub proof fn stays_closed(goal: Goal, sources: [Source], bound: Bindings, row: [Value]) {
  require sources.size > 0, goal.is_closed(sources, bound)
  claim goal.is_closed(sources[1..], bound.plus(bind(sources[0].variables, row)))
}

proof fn one_more_row(
  goal: Goal,
  bound: Bindings,
  new_bound: Bindings,
  variables: [Int],
  new_variables: [Int],
  row: [Value],
  renaming: Renaming,
) {
  require is_renamed(variables, new_variables, renaming), carries_over(bound, new_bound, renaming)
  require merges_only_equals(goal, bound, new_bound, renaming)

  spec more = bound.plus(bind(variables, row))
  spec new_more = new_bound.plus(bind(new_variables, row))
  claim carries_over(more, new_more, renaming)
  claim merges_only_equals(goal, more, new_more, renaming)

  prove every pair in new_bound.pairs {
    new_more.value(pair.variable) == new_bound.value(pair.variable)
  }
}

proof fn renaming_keeps_row(
  goal: Goal,
  bound: Bindings,
  new_goal: Goal,
  new_bound: Bindings,
  renaming: Renaming,
) {
  require goal.is_renamed(new_goal, renaming), goal.is_closed([], bound)
  require carries_over(bound, new_bound, renaming),
    merges_only_equals(goal, bound, new_bound, renaming)
  claim (if bound.agree() { goal.amount(bound) } else { 0 })
    == if new_bound.agree() { new_goal.amount(new_bound) } else { 0 }

  if new_bound.agree() {
    earlier = new_bound.before_renaming(renaming)
    prove earlier.meets(bound)
    goal_reads_its_variables(goal, bound, earlier)
  } else {
    // The new variables only clash in a row that didn't count anyway.
    prove not bound.agree() or not all_true(goal.conditions, bound)
  }
}
