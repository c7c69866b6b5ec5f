// What a report holds at one moment, however that was worked out.
import big { Integer }
import ./bindings { Bindings }
import ./definitions { Report }
import ./expression { Row, Value }
import ./joins { Goal, Tables, total }

// `count` is how many joined rows the group has, whether or not the report shows that.
pub data Group { count: Integer, sums: List<Integer> }

// The key has the values of the GROUP BY columns.
pub type Groups = Map<Row, Group>

pub fn Group.empty(sum_count: Size) -> Group {
  claim result.sums.size == sum_count and every which in 0..=sum_count { result.total(which) == 0 }

  Group { count: Integer.from_int(0), sums: List.filled(sum_count, Integer.from_int(0)) }
}

// Total 0 is the count, and the sums follow.
pub spec fn Group.total(self, which: Int) -> Int {
  if 1 <= which <= @sums.size { @sums[which - 1].value() } else { @count.value() }
}

pub spec fn goal_of(report: Report, which: Int, key: [Value]) -> Goal {
  summed = if 1 <= which <= report.sums.size {
    report.sums[which - 1]
  } else {
    :literal(:number(1))
  }

  Goal { conditions: report.conditions, summand: :written(summed), keys: report.group_by, key }
}

// One total of one group, by a fresh calculation of the report as it was written.
pub spec fn fresh(report: Report, which: Int, key: [Value], tables: Tables) -> Int {
  total(goal_of(report, which, key), report.sources, tables, Bindings {})
}

// Whether these are just the groups that the report has on these tables, with the right totals.
pub spec fn are_fresh(groups: Groups, report: Report, tables: Tables) -> Bool {
  every key: Row {
    if groups.get(key) is some(group) {
      group.count.value() != 0
        and group.sums.size == report.sums.size
        and every which in 0..=report.sums.size {
          group.total(which) == fresh(report, which, key, tables)
        }
    } else {
      fresh(report, 0, key, tables) == 0
    }
  }
}
