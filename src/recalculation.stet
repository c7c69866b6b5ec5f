// Works out a report from the tables' rows, by an ordinary join. This is what the maintained totals
// are checked against, so it must use nothing of the compiler's.
import big { Integer }
import ./database { Database }
import ./definitions { Report, Source }
import ./expression { Condition, Row, pick }
import ./groups { Group, Groups }

// One source's part in the join. `candidates` has the positions of its rows, by the values that the
// earlier sources' `probe` variables need to have. `conditions` are those that it completes.
type Stage {
  source: Source,
  probe: List<Int>,
  candidates: Map<Row, List<Int>>,
  conditions: List<Condition>,
}

// Returns each column of `source` that has to equal a known variable, with that variable.
fn links(report: Report, source: Source, known: Set<Int>) -> List<(Int, Int)> {
  var found = List<(Int, Int)>()
  for condition in report.conditions {
    (left, right) = condition.equated() else continue
    if known.has(right) and source.variables.find(left) is some(at) { found.push((at, right)) }
    if known.has(left) and source.variables.find(right) is some(at) { found.push((at, left)) }
  }

  found
}

fn plan(report: Report, database: Database) -> List<Stage> {
  var stages = List<Stage>(), known = Set<Int>()
  var sources = copy report.sources, waiting = copy report.conditions
  while not sources.is_empty() {
    next = sources.find_where(source => not links(report, source, known).is_empty()) else 0
    source = sources.remove(next)
    linked = links(report, source, known)
    columns = linked.map(link => link.0)
    var candidates = Map<Row, List<Int>>()
    rows = database.tables[source.table]
    for at in 0..rows.size {
      candidates.get_or_insert(pick(rows.key_at(at), columns), []).push(at)
    }

    known.extend(source.variables)
    conditions = waiting.filter(condition => condition.variables().all(v => known.has(v)))
    waiting.retain(condition => not conditions.has(condition))
    stages.push(Stage { source, probe: linked.map(link => link.1), candidates, conditions })
  }

  stages
}

// Adds to `groups` each way to complete `joined`, which so far stands for `copies` joined rows.
fn join(
  report: Report,
  database: Database,
  stages: [Stage],
  edit joined: Row,
  copies: Integer,
  edit groups: Groups,
) {
  stage = stages.first() else {
    edit group =
      groups.get_or_insert_by(pick(joined, report.group_by), () => Group.empty(report.sums.size))
    group.count = group.count.add(copies)
    for at, sum in report.sums {
      group.sums[at] = group.sums[at].add(sum.amount(joined).mul(copies))
    }

    return
  }

  rows = database.tables[stage.source.table]
  candidates = stage.candidates.get(pick(joined, stage.probe)) else return
  for at in candidates {
    for column, value in rows.key_at(at) { joined[stage.source.variables[column]] = value }
    if stage.conditions.all(condition => condition.holds(joined)) {
      join(
        report,
        database,
        stages[1..],
        edit joined,
        copies.mul_int(rows.value_at(at)),
        edit groups,
      )
    }
  }
}

pub fn recalculate(report: Report, database: Database) -> Groups {
  var joined: Row = List.filled(report.sources.sum(source => source.variables.size), :number(0))
  var groups: Groups = Map()
  join(report, database, plan(report, database), edit joined, Integer.from_int(1), edit groups)
  groups
}
