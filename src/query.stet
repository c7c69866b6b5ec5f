// The one form that the compiler works on, for a report's totals and for helpers alike.
import big { Integer }
import ./definitions { Report, Source }
import ./expression { Condition, Expression, Renaming, rename_all }
import ./polynomial { Factors }

pub data Term { coefficient: Integer, factors: Factors }

// For each value of `keys`, the sum of `terms` over all the ways to take one row from each source
// that meet the conditions. Columns that have the same variable have to be equal, which is a join.
pub data Query {
  keys: List<Int>,
  sources: List<Source>,
  conditions: List<Condition>,
  terms: List<Term>,
}

pub fn Query.mentions(self, table: Int) -> Bool { @sources.any(source => source.table == table) }

pub spec fn same_tables(left: [Source], right: [Source]) -> Bool {
  left.size == right.size and every at in 0..left.size { left[at].table == right[at].table }
}

// Returns each variable once, in the order that the sources first have them.
pub fn variables_of(sources: [Source]) -> List<Int> {
  Set.of(sources.flat_map(source => source.variables)).keys()
}

// If two variables get the same number, any condition that this makes repeated or trivial is
// dropped.
pub fn Query.renamed(self, renaming: Renaming) -> Query {
  conditions = Set.of(@conditions.map(condition => condition.renamed(renaming))).keys()
  Query {
    keys: rename_all(@keys, renaming),
    sources: @sources.map(source => Source {
      ..source,
      variables: rename_all(source.variables, renaming),
    }),
    conditions: conditions.filter(condition => condition.fixed_answer() != true),
    terms: @terms.map(term => Term {
      ..term,
      factors: rename_all(term.factors, renaming).sorted(),
    }),
  }
}

// Returns the query for one of a report's totals. A count is the sum of the number 1.
pub fn of_report(report: Report, summed: Expression) -> Query {
  claim same_tables(result.sources, report.sources)

  // Columns that the report equates all get the lowest of their variables.
  var renaming = Map.of(variables_of(report.sources), variable => (variable, variable))
  for condition in report.conditions {
    (left, right) = condition.equated() else continue
    (kept, merged) = (min(renaming[left], renaming[right]), max(renaming[left], renaming[right]))
    for _, edit renamed in renaming {
      if renamed == merged { renamed = kept }
    }
  }

  terms =
    polynomial.expand(summed).amounts.map((factors, coefficient) => Term { coefficient, factors })
  Query {
    keys: report.group_by,
    sources: report.sources,
    conditions: report.conditions,
    terms,
  }.renamed(renaming)
}
