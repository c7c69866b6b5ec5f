// Why the planned join adds up the same rows as `total` does.
part of recalculation

spec fn sources_of(stages: [Stage]) -> [Source] { stages.map(stage => stage.source) }

spec fn variables_in(stages: [Stage]) -> [Int] { stages.flat_map(stage => stage.source.variables) }

spec fn are_positions(variables: [Int], size: Int) -> Bool {
  variables.all_distinct(variable => variable)
    and (every variable in variables { 0 <= variable < size })
    and every position in 0..size { variables.has(position) }
}

spec fn is_link(grouping: Grouping, source: Source, column: Int, variable: Int) -> Bool {
  0 <= column < source.variables.size and every values: Bindings {
    if all_true(grouping.conditions, values) {
      values.value(source.variables[column]) == values.value(variable)
    }
  }
}

spec fn positions_with(
  rows: Map<Row, Copies>,
  count: Int,
  columns: [Int],
  wanted: [Value],
) -> [Int] {
  range_list(0, count)
    .filter(at => at < rows.size and of_row(rows.entry_list()[at].key).values(columns) == wanted)
}

spec fn lists_positions(
  positions: Map<Row, List<Int>>,
  rows: Map<Row, Copies>,
  count: Int,
  columns: [Int],
) -> Bool {
  every wanted: Row {
    (positions.get(wanted) else []) == positions_with(rows, count, columns, wanted)
  }
}

spec fn Stage.suits(self, grouping: Grouping, database: Database) -> Bool {
  0 <= @source.table < database.tables.size
    and lists_positions(
      @candidates,
      database.tables[@source.table],
      database.tables[@source.table].size,
      @columns,
    )
    and @columns.size == @probe.size
    and (every at, column in @columns { is_link(grouping, @source, column, @probe[at]) })
    and every condition in @conditions { grouping.conditions.has(condition) }
}

spec fn Stage.comes_after(self, earlier: [Stage]) -> Bool {
  (every variable in @probe { has_variable(sources_of(earlier), variable) })
    and every condition in @conditions {
      every variable in tested_by(condition) {
        has_variable(sources_of(earlier), variable) or @source.variables.has(variable)
      }
    }
}

spec fn is_plan(stages: [Stage], grouping: Grouping, database: Database, size: Int) -> Bool {
  are_positions(variables_in(stages), size)
    and (every at, stage in stages {
      stage.suits(grouping, database) and stage.comes_after(stages[..at])
    })
    and every condition in grouping.conditions {
      any stage in stages { stage.conditions.has(condition) }
    }
}

spec fn total_in(groups: Groups, key: Row, which: Int) -> Int {
  if groups.get(key) is some(group) { group.total(which) } else { 0 }
}

spec fn rows_in(groups: Groups) -> Int {
  groups.entry_list().sum(entry => entry.value.count.value())
}

spec fn copies_in_all(rows: Map<Row, Copies>) -> Int {
  rows.entry_list().sum(entry => entry.value.value())
}

spec fn are_sound(groups: Groups, grouping: Grouping) -> Bool {
  every _, group in groups {
    group.count.value() > 0 and group.sums.size == grouping.sums.size
  }
}

spec fn is_placed(before: [Value], after: [Value], variables: [Int], row: [Value]) -> Bool {
  after.size == before.size
    and variables.size <= row.size
    and (every at in 0..after.size { variables.has(at) or after[at] == before[at] })
    and (not variables.all_distinct(variable => variable)
      or every column, variable in variables { cell(after, variable) == row[column] })
}

// The values that these stages have put in the joined row.
spec fn placed_by(done: [Stage], joined: [Value]) -> Bindings {
  Bindings {
    pairs: variables_in(done)
      .map(variable => bindings.Binding { variable, value: cell(joined, variable) }),
  }
}

spec fn passes(done: [Stage], bound: Bindings) -> Bool {
  every values: Bindings {
    if values.meets(bound) {
      every stage in done { all_true(stage.conditions, values) }
    }
  }
}

spec fn share_at(
  goal: Goal,
  database: Database,
  stages: [Stage],
  at: Int,
  bound: Bindings,
  position: Int,
) -> Int {
  opaque

  if not 0 <= at < stages.size { return 0 }
  rows = database.contents().rows(stages[at].source.table)
  if not 0 <= position < rows.size { return 0 }
  share(
    goal,
    stages[at].source,
    rows[position],
    sources_of(stages[at + 1..]),
    database.contents(),
    bound,
  )
}

proof fn has_placed_value(done: [Stage], joined: Row, values: Bindings, variable: Int) {
  require values.meets(placed_by(done, joined)), has_variable(sources_of(done), variable)
  claim values.value(variable) == of_row(joined).value(variable)
}

proof fn all_are_placed(grouping: Grouping, database: Database, stages: [Stage], joined: Row) {
  require is_plan(stages, grouping, database, joined.size),
    passes(stages, placed_by(stages, joined))
  claim all_true(grouping.conditions, of_row(joined))
  claim every goal: Goal {
    total(goal, [], database.contents(), placed_by(stages, joined)) == goal.amount(of_row(joined))
  }

  bound = placed_by(stages, joined)
  prove every goal: Goal {
    total(goal, [], database.contents(), bound) == goal.amount(of_row(joined))
  } by {
    joins.bound_in_any_order(goal, [], database.contents(), bound, of_row(joined))
  }
}

proof fn only_candidates_count(
  grouping: Grouping,
  database: Database,
  stages: [Stage],
  at: Int,
  joined: Row,
) {
  require is_plan(stages, grouping, database, joined.size), 0 <= at < stages.size

  spec stage = stages[at]
  spec rows = database.tables[stage.source.table]
  spec bound = placed_by(stages[..at], joined)
  spec candidates =
    positions_with(rows, rows.size, stage.columns, of_row(joined).values(stage.probe))
  claim every goal: Goal {
    if goal.conditions == grouping.conditions {
      total(goal, sources_of(stages[at..]), database.contents(), bound)
        == candidates.sum(each => share_at(goal, database, stages, at, bound, each))
    }
  } by {
    prove every position in 0..rows.size {
      of_row(rows.entry_list()[position].key).values(stage.columns)
          == of_row(joined).values(stage.probe)
        or share_at(goal, database, stages, at, bound, position) == 0
    } by {
      not_a_candidate(goal, grouping, database, stages, at, joined, position)
    }

    prove sources_of(stages[at..])[1..] == sources_of(stages[at + 1..])
    (source, later, before) = (stage.source, sources_of(stages[at + 1..]), bound)
    joins.sum_by_position(
      counted(rows),
      taken => share(goal, source, taken, later, database.contents(), before),
      each => share_at(goal, database, stages, at, before, each),
    )
    prove total(goal, sources_of(stages[at..]), database.contents(), bound)
      == range_list(0, rows.size).sum(each => share_at(goal, database, stages, at, bound, each))
  }
}

proof fn not_a_candidate(
  goal: Goal,
  grouping: Grouping,
  database: Database,
  stages: [Stage],
  at: Int,
  joined: Row,
  position: Int,
) {
  require is_plan(stages, grouping, database, joined.size), 0 <= at < stages.size

  spec stage = stages[at]
  spec rows = database.tables[stage.source.table]

  require goal.conditions == grouping.conditions, 0 <= position < rows.size

  spec row = rows.entry_list()[position].key

  require of_row(row).values(stage.columns) != of_row(joined).values(stage.probe)

  claim share_at(goal, database, stages, at, placed_by(stages[..at], joined), position) == 0

  more = placed_by(stages[..at], joined).plus(bind(stage.source.variables, row))
  prove every values: Bindings {
    if values.meets(more) { not all_true(grouping.conditions, values) }
  } by {
    prove every k, column in stage.columns {
      values.value(stage.source.variables[column]) == of_row(row).value(column)
    }

    prove every variable in stage.probe {
      values.value(variable) == of_row(joined).value(variable)
    } by {
      has_placed_value(stages[..at], joined, values, variable)
    }
  }

  joins.no_amounts_no_total(goal, sources_of(stages[at + 1..]), database.contents(), more)
}

proof fn one_more_stage(
  grouping: Grouping,
  database: Database,
  stages: [Stage],
  at: Int,
  before: Row,
  after: Row,
  position: Int,
) {
  require is_plan(stages, grouping, database, before.size), 0 <= at < stages.size

  spec stage = stages[at]
  spec rows = database.tables[stage.source.table]

  require 0 <= position < rows.size

  spec entry = rows.entry_list()[position]

  require is_placed(before, after, stage.source.variables, entry.key)

  spec bound = placed_by(stages[..at], before)
  spec more = placed_by(stages[..at + 1], after)
  spec is_kept = all_true(stage.conditions, of_row(after))

  require passes(stages[..at], bound)

  claim placed_by(stages[..at], after) == bound
  claim every later: Row {
    if placed_by(stages[..at + 1], later) == more { placed_by(stages[..at], later) == bound }
  }

  claim if is_kept { passes(stages[..at + 1], more) }
  claim every goal: Goal {
    if goal.conditions == grouping.conditions {
      share_at(goal, database, stages, at, bound, position)
        == if is_kept {
          entry.value.value() * total(goal, sources_of(stages[at + 1..]), database.contents(), more)
        } else {
          0
        }
    }
  } by {
    if not is_kept {
      joins.no_amounts_no_total(goal, sources_of(stages[at + 1..]), database.contents(), more)
    }
  }

  prove variables_in(stages[..at + 1]) == variables_in(stages[..at]) + stage.source.variables
  prove variables_in(stages) == variables_in(stages[..at + 1]) + variables_in(stages[at + 1..])
  prove stage.source.variables.all_distinct(variable => variable)
  prove every variable in variables_in(stages[..at]) { not stage.source.variables.has(variable) }
  prove placed_by(stages[..at], after) == bound
  prove more == bound.plus(bind(stage.source.variables, entry.key))
  prove every values: Bindings {
    if values.meets(more) { all_true(stage.conditions, values) == is_kept }
  } by {
    prove every condition in stage.conditions {
      is_true(condition, values) == is_true(condition, of_row(after))
    } by {
      prove every variable in tested_by(condition) {
        values.value(variable) == of_row(after).value(variable)
      } by {
        prove sources_of(stages[..at + 1]) == sources_of(stages[..at]) + [stage.source]
        has_placed_value(stages[..at + 1], after, values, variable)
      }

      only_tests_its_variables(condition, values, of_row(after))
    }
  }
}

spec fn is_filled_below(count: Int, filled: Tables, stored: Tables, defined: [Table]) -> Bool {
  every table: Int {
    if is_row_view(defined, table) {
      table >= count or are_rows_of(filled.rows(table), parts_of(defined, table), filled)
    } else {
      filled.rows(table) == stored.rows(table)
    }
  }
}

// Filling in a row view changes nothing that it, or an earlier one, reads.
proof fn one_more_view(
  at: Int,
  before: Tables,
  after: Tables,
  stored: Tables,
  defined: List<Table>,
) {
  require are_in_order(defined),
    is_row_view(defined, at),
    is_filled_below(at, before, stored, defined)
  require are_rows_of(after.rows(at), parts_of(defined, at), before)
  require every other: Int { other == at or after.rows(other) == before.rows(other) }
  claim is_filled_below(at + 1, after, stored, defined)

  prove every table in 0..=at {
    if is_row_view(defined, table) {
      are_rows_of(after.rows(table), parts_of(defined, table), after)
    }
  } by {
    same_tables_same_rows(after.rows(table), parts_of(defined, table), before, after)
  }
}

proof fn same_tables_same_rows(rows: [joins.Counted], parts: [Part], a: Tables, b: Tables) {
  require are_rows_of(rows, parts, a)
  require every part in parts {
    every source in part.sources { a.rows(source.table) == b.rows(source.table) }
  }

  claim are_rows_of(rows, parts, b)

  prove every part in parts { row_count(grouped(part), a) == row_count(grouped(part), b) } by {
    joins.other_tables_dont_matter(counting(part.conditions), part.sources, a, b, Bindings {})
  }

  prove every each in rows {
    every part in parts {
      fresh(grouped(part), 0, each.row, a) == fresh(grouped(part), 0, each.row, b)
    }
  } by {
    joins.other_tables_dont_matter(
      goal_of(grouped(part), 0, each.row),
      part.sources,
      a,
      b,
      Bindings {},
    )
  }
}
