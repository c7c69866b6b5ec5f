// Rewrites a report on row views as a sum of reports on tables alone, which are its branches.
//
// UNION ALL is a sum and a join is a product, so a report on (A + B) × C is one on A × C plus one
// on B × C.
import ./definitions { Report, Source, Table }
import ./expression { Expression }
import ./substitution { Substitution, in_conditions, in_expressions }
import ./query

fn moved_up(sources: [Source], offset: Int) -> List<Source> {
  sources.map(source => Source {
    ..source,
    variables: source.variables.map(variable => variable + offset),
  })
}

// The row view's columns become the part's items, and the other sources' variables move up.
fn substitution_for(
  view: Source,
  others: [Source],
  items: [Expression],
  offset: Int,
) -> Substitution {
  var substitution: Substitution = Map()
  for variable in query.variables_of(others) {
    substitution[variable] = :variable(variable + offset)
  }

  for column, variable in view.variables { substitution[variable] = items[column] }

  substitution
}

// Returns the report with one part of a row view in place of the source `at`, which names that
// view.
fn with_part(report: Report, at: Int, part: Report) -> Report {
  offset = query.variables_of(part.sources).size
  (earlier, later) = (report.sources[..at], report.sources[at + 1..])
  substitution = substitution_for(report.sources[at], copy earlier + later, part.group_by, offset)
  Report {
    ..report,
    sources: moved_up(earlier, offset) + part.sources + moved_up(later, offset),
    conditions: part.conditions + in_conditions(report.conditions, substitution),
    group_by: in_expressions(report.group_by, substitution),
    sums: in_expressions(report.sums, substitution),
  }
}

// A filter on a part's constant, such as kind = 'sale', has the same answer for every row. This
// drops such conditions, and returns none if one of them fails.
fn settled(take report: Report) -> Report? {
  for condition in report.conditions {
    if condition.variables().is_empty() and not condition.holds([]) { return none }
  }

  report.conditions.retain(condition => not condition.variables().is_empty())
  report
}

// A report that names no row view is its own only branch.
pub fn of_report(report: Report, tables: [Table]) -> List<Report> {
  var branches = List<Report>(), waiting: List<Report> = [report]
  while waiting.pop() is some(next) {
    at = next.sources.find_where(source => tables[source.table].is_row_view()) else {
      branches.push(next)
      continue
    }

    for part in reverse tables[next.sources[at].table].parts {
      if settled(with_part(next, at, part)) is some(branch) { waiting.push(branch) }
    }
  }

  branches
}
