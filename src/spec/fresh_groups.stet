// For claims: the groups that a report should have, and their totals, by a fresh calculation.
import ../definitions { Grouping, Source }
import ../expression { Row, Value }
import ../groups { Groups }
import ./arithmetic { all_give, all_true }
import ./bindings { Bindings, bind }
import ./joins { Goal, Tables, total }

pub spec fn goal_of(grouping: Grouping, which: Int, key: [Value]) -> Goal {
  summed = if 1 <= which <= grouping.sums.size {
    grouping.sums[which - 1]
  } else {
    :literal(:number(1))
  }

  Goal { conditions: grouping.conditions, summand: :written(summed), keys: grouping.group_by, key }
}

// One total of one group, by a fresh calculation of the report as it was written.
pub spec fn fresh(grouping: Grouping, which: Int, key: [Value], tables: Tables) -> Int {
  total(goal_of(grouping, which, key), grouping.sources, tables, Bindings {})
}

// Whether these are just the groups that the report has on these tables, with the right totals.
pub spec fn are_fresh(groups: Groups, grouping: Grouping, tables: Tables) -> Bool {
  every key: Row {
    if groups.get(key) is some(group) {
      group.count.value() != 0
        and group.sums.size == grouping.sums.size
        and every which in 0..=grouping.sums.size {
          group.total(which) == fresh(grouping, which, key, tables)
        }
    } else {
      fresh(grouping, 0, key, tables) == 0
    }
  }
}

// Whether the tables have a row for each source, such that those join, pass the report's conditions
// and fall in the group `key`.
pub spec fn has_row(
  grouping: Grouping,
  key: [Value],
  sources: [Source],
  tables: Tables,
  bound: Bindings,
) -> Bool {
  decreases sources.size

  if sources.size == 0 {
    return bound.agree()
      and all_true(grouping.conditions, bound)
      and all_give(grouping.group_by, bound, key)
  }

  any taken in tables.rows(sources[0].table) {
    has_row(grouping, key, sources[1..], tables, bound.plus(bind(sources[0].variables, taken.row)))
  }
}

pub proof fn counts_its_rows(
  grouping: Grouping,
  key: [Value],
  sources: [Source],
  tables: Tables,
  bound: Bindings,
) {
  require every rows in tables.lists {
    every counted in rows { counted.copies > 0 }
  }

  decreases sources.size

  spec count = total(goal_of(grouping, 0, key), sources, tables, bound)
  claim count >= 0 and (count > 0) == has_row(grouping, key, sources, tables, bound)

  if sources.first() is some(source) {
    prove every taken in tables.rows(source.table) {
      share = joins.share(goal_of(grouping, 0, key), source, taken, sources[1..], tables, bound)
      share >= 0
        and (share > 0) == has_row(
          grouping,
          key,
          sources[1..],
          tables,
          bound.plus(bind(source.variables, taken.row)),
        )
    } by {
      counts_its_rows(
        grouping,
        key,
        sources[1..],
        tables,
        bound.plus(bind(source.variables, taken.row)),
      )
    }
  }
}
