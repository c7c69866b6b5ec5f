// Rewrites a report's grouping as a sum of groupings on tables alone, which are its branches.
//
// UNION ALL is a sum and a join is a product, so a report on (A + B) × C is one on A × C plus one
// on B × C.
import ./definitions { Grouping, Part, Source, Table, are_in_order }
import ./expression { Condition, Expression, Row, Value }
import ./query { variables_of }
import ./spec/arithmetic { all_give, all_true, gives, is_true, read_by, tested_by }
import ./spec/bindings { Binding, Bindings, bind, of_row }
import ./spec/fresh_groups { fresh, goal_of }
import ./spec/joins { Goal, Joined, Tables, are_positive, joined_rows, share, total }
import ./spec/row_views {
  are_rows_of, feeds_any, has_all_of, is_filled, is_row_view, passes, selected, selected_by,
}
import ./substitution { Substitution, in_conditions, in_expressions, stands_in }

part proofs/branches

fn moved_up(sources: [Source], offset: Int) -> List<Source> {
  claim are_moved(sources, result, offset)

  sources.map(source => Source {
    ..source,
    variables: source.variables.map(variable => variable + offset),
  })
}

fn variable_count(part: Part) -> Int {
  claim is_below(part, result)

  columns = variables_of(part.sources)
  is_numbered = columns.all(variable => variable < columns.size)
    and part.conditions.all(each => each.variables().all(variable => variable < columns.size))
    and part.items.all(each => each.variables().all(variable => variable < columns.size))
  if not is_numbered { panic("the parser numbers the columns from 0") }
  columns.size
}

fn as_column(item: Expression) -> Expression {
  if item is :negated(_) | :sum(_) | :product(_) { :worked_out(item) } else { item }
}

// The row view's columns become the part's items, and the other sources' variables move up.
fn substitution_for(view: Source, others: [Source], part: Part, offset: Int) -> Substitution {
  spec swap = Swap { view, part, offset, substitution: result }
  claim swap.is_apart_from(others) and if is_below(part, offset) { swap.is_sound() }

  var substitution: Substitution = Map()
  for column, variable in view.variables {
    if view.variables.find(variable) != column { panic("each column has its own variable") }
    substitution[variable] = as_column(part.items[column])
  }

  for variable in variables_of(others) {
    if variable < 0 or view.variables.has(variable) { panic("each column has its own variable") }
    substitution[variable] = :variable(variable + offset)
  }

  substitution
}

// Returns the grouping with a part of the row view that the source `at` names in place of it.
fn with_part(grouping: Grouping, at: Int, part: Part) -> Grouping {
  claim every source in result.sources {
    any other in part.sources + grouping.sources { other.table == source.table }
  }

  claim result.sums.size == grouping.sums.size
  claim every which: Int, key: Row, tables: Tables {
    if are_positive(tables) and has_all_of(tables.rows(grouping.sources[at].table), part, tables) {
      fresh(result, which, key, tables) == part_share(
        goal_of(grouping, which, key),
        grouping.sources[at],
        grouping.sources.without(at),
        part,
        tables,
      )
    }
  }

  var others = copy grouping.sources
  (view, offset) = (others.remove(at), variable_count(part))
  substitution = substitution_for(view, others, part, offset)
  moved = moved_up(others, offset)
  branch = Grouping {
    ..grouping,
    sources: copy moved[..at] + part.sources + moved[at..],
    conditions: part.conditions + in_conditions(grouping.conditions, substitution),
    group_by: in_expressions(grouping.group_by, substitution),
    sums: in_expressions(grouping.sums, substitution),
  }

  spec swap = Swap { view, part, offset, substitution }
  prove every which: Int, key: Row, tables: Tables {
    if are_positive(tables) and has_all_of(tables.rows(view.table), part, tables) {
      fresh(branch, which, key, tables)
        == part_share(goal_of(grouping, which, key), view, others, part, tables)
    }
  } by {
    (goal, new_goal) = (goal_of(grouping, which, key), goal_of(branch, which, key))

    one_part(swap, goal, others, new_goal, moved, tables)
    joins.sources_in_any_order(new_goal, branch.sources, part.sources + moved, tables, Bindings {})
  }

  branch
}

// Returns the answer to a condition that has no variables.
fn constant_answer(condition: Condition) -> Bool? {
  claim every values: Bindings {
    if result is some(answer) { is_true(condition, values) == answer }
  } by {
    arithmetic.only_tests_its_variables(condition, values, of_row([]))
  }

  if condition.variables().is_empty() { condition.holds([]) } else { none }
}

// A filter on a part's constant, such as kind = 'sale', has the same answer for every row. This
// drops such conditions, and returns none if one of them fails.
fn without_constant_conditions(grouping: Grouping) -> Grouping? {
  claim if result is some(kept) {
    kept.sources == grouping.sources and kept.sums == grouping.sums
  }

  claim every which: Int, key: Row, tables: Tables {
    fresh(grouping, which, key, tables)
      == if result is some(kept) { fresh(kept, which, key, tables) } else { 0 }
  } by {
    goal = goal_of(grouping, which, key)
    if result is some(kept) {
      joins.same_amounts_same_total(
        goal,
        goal_of(kept, which, key),
        grouping.sources,
        tables,
        Bindings {},
      )
    } else {
      joins.no_amounts_no_total(goal, grouping.sources, tables, Bindings {})
    }
  }

  var conditions = List<Condition>()
  for at, condition in grouping.conditions {
    invariant every values: Bindings {
      all_true(conditions, values) == all_true(grouping.conditions[..at], values)
    }

    answer = constant_answer(condition)
    if answer == false { return none }
    if answer is none { conditions.push(condition) }
  }

  Grouping { ..grouping, conditions }
}

// Whether every table that feeds the branch feeds the grouping.
pub spec fn keeps_to(branch: Grouping, grouping: Grouping, defined: [Table]) -> Bool {
  branch.sums.size == grouping.sums.size and every table: Int {
    if feeds_any(defined, table, branch.sources) { feeds_any(defined, table, grouping.sources) }
  }
}

pub spec fn sum_of(groupings: [Grouping], which: Int, key: Row, tables: Tables) -> Int {
  groupings.sum(grouping => fresh(grouping, which, key, tables))
}

// Returns a grouping for each part of the row view that the source `at` names.
fn by_parts(grouping: Grouping, at: Int, defined: [Table]) -> List<Grouping> {
  proved require are_in_order(defined) and 0 <= at < grouping.sources.size
  proved require is_row_view(defined, grouping.sources[at].table)
  claim every branch in result { keeps_to(branch, grouping, defined) }
  claim every which: Int, key: Row, filled: Tables, stored: Tables {
    if is_filled(filled, stored, defined) {
      sum_of(result, which, key, filled) == fresh(grouping, which, key, filled)
    }
  }

  view = grouping.sources[at]
  parts = defined[view.table].parts
  prove every which: Int, key: Row, filled: Tables, stored: Tables {
    if is_filled(filled, stored, defined) {
      fresh(grouping, which, key, filled) == parts.sum(
        part => part_share(
          goal_of(grouping, which, key),
          view,
          grouping.sources.without(at),
          part,
          filled,
        )
      )
        and are_positive(filled)
        and every part in parts { has_all_of(filled.rows(view.table), part, filled) }
    }
  } by {
    unfold is_filled(filled, stored, defined)
    parts_add_up(goal_of(grouping, which, key), grouping.sources, at, parts, filled)
  }

  var found = List<Grouping>()
  for done, part in parts {
    invariant every branch in found { keeps_to(branch, grouping, defined) }
    invariant every which: Int, key: Row, filled: Tables, stored: Tables {
      if is_filled(filled, stored, defined) {
        sum_of(found, which, key, filled) == parts[..done].sum(
          each => part_share(
            goal_of(grouping, which, key),
            view,
            grouping.sources.without(at),
            each,
            filled,
          )
        )
      }
    }

    prove every table: Int {
      if feeds_any(defined, table, part.sources) { row_views.feeds(defined, table, view.table) }
    }

    if without_constant_conditions(with_part(grouping, at, part)) is some(branch) {
      found.push(branch)
    }
  }

  found
}

// Whether they're on tables that feed the grouping, and on no row view, and add up to it.
pub spec fn are_branches_of(branches: [Grouping], grouping: Grouping, defined: [Table]) -> Bool {
  (every branch in branches {
    keeps_to(branch, grouping, defined)
      and every source in branch.sources { not is_row_view(defined, source.table) }
  })
    and every which: Int, key: Row, filled: Tables, stored: Tables {
      if is_filled(filled, stored, defined) {
        sum_of(branches, which, key, filled) == fresh(grouping, which, key, filled)
      }
    }
}

// A grouping that names no row view is its own only branch.
pub fn of_grouping(grouping: Grouping, defined: [Table]) -> List<Grouping> {
  require are_in_order(defined)
  claim are_branches_of(result, grouping, defined)

  var branches = List<Grouping>(), waiting: List<Grouping> = [grouping]
  while waiting.pop() is some(next) {
    invariant every branch in branches { keeps_to(branch, grouping, defined) }
    invariant every branch in waiting { keeps_to(branch, grouping, defined) }
    invariant every which: Int, key: Row, filled: Tables, stored: Tables {
      if is_filled(filled, stored, defined) {
        sum_of(branches, which, key, filled) + sum_of(waiting, which, key, filled)
          == fresh(grouping, which, key, filled)
      }
    }

    if next.sources.find_where(source => defined[source.table].is_row_view()) is some(at) {
      waiting.append(by_parts(next, at, defined).reversed())
    } else {
      branches.push(next)
    }
  }

  branches
}
