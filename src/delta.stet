// Derives how a query changes when one row is added to a table, or removed from it.
//
// A join is a product, so joining T to itself after adding row r gives (T + r)(T + r), which is
// TT + rT + Tr + rr. The first term is the old result. Each of the others is a Delta: a smaller
// query on the tables as they were before the change, with r in place of one or more sources.
import ./definitions { Source }
import ./expression { Condition, Renaming }
import ./query { Query, variables_of }

// In `rest`, the variables below the table's width are the changed row's columns. `replaced` is how
// many sources the row stands in for. A removal is an addition of -r, so it multiplies this delta
// by
// -1 that many times.
pub data Delta { replaced: Int, rest: Query }

// Returns every way to choose which sources the changed row stands in for, including none of them.
fn choices(sources: [Source], table: Int) -> List<List<Bool>> {
  last = sources.last() else return [[]]
  earlier = choices(sources[..sources.size - 1], table)
  kept = earlier.map(choice => copy choice + [false])
  if last.table == table { kept + earlier.map(choice => copy choice + [true]) } else { kept }
}

fn substitute(query: Query, chosen: [Bool], width: Int) -> Query {
  var renaming: Renaming = Map(), equalities = List<Condition>(), remaining = List<Source>()
  for at, source in query.sources {
    if not chosen[at] {
      remaining.push(source)
      continue
    }

    // A variable that two of the row's columns stand for is a join that the row has to meet itself.
    for column, variable in source.variables {
      first = renaming.get_or_insert(variable, column)
      if first == column { continue }
      equalities.push_unique(
        :compare(:equal, :variable(min(first, column)), :variable(max(first, column)))
      )
    }
  }

  for variable in variables_of(remaining) {
    if not renaming.has(variable) { renaming[variable] = width + variable }
  }

  var rest = Query { ..query, sources: remaining }.renamed(renaming)
  rest.conditions.append(equalities)
  rest
}

// `width` is how many columns the table has.
pub fn derive(query: Query, table: Int, width: Int) -> List<Delta> {
  var deltas = List<Delta>()
  for chosen in choices(query.sources, table) {
    replaced = chosen.count(is_chosen => is_chosen)
    if replaced == 0 { continue }
    rest = substitute(query, chosen, width)
    if rest.conditions.any(condition => condition.fixed_answer() == false) { continue }
    deltas.push(Delta { replaced, rest })
  }

  deltas
}
