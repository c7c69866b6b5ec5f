// Derives how a query changes when one row is added to a table, or removed from it.
//
// A join is a product, so joining T to itself after adding row r gives (T + r)(T + r), which is
// TT + rT + Tr + rr. The first term is the old result. Each of the others is a Delta: a smaller
// query on the tables as they were before the change, with r in place of one or more sources.
import ./definitions { Source }
import ./expression { Condition, Renaming }
import ./query { Query, variables_of }

// In `rest`, the variables below the table's width are the changed row's columns. `replaced` is how
// many sources the row stands in for. A removal is an addition of -r, so it multiplies this delta
// by
// -1 that many times.
pub data Delta { replaced: Int, rest: Query }

// Take one candidate row for each source. `before` is how many copies of it the source had, and
// `change` is how many the change adds: 1 or -1 if it's the changed row, and otherwise 0.
data Weight { before: Int, change: Int }

spec fn Weight.part(self, is_chosen: Bool) -> Int {
  if is_chosen { @change } else { @before }
}

// How many times the join has those rows after the change, over the first `count` sources.
spec fn copies_after(weights: [Weight], count: Int) -> Int {
  if not 0 < count <= weights.size { return 1 }
  copies_after(weights, count - 1) * (weights[count - 1].before + weights[count - 1].change)
}

// How many times it has them with only the change in the chosen sources, and the old rows
// elsewhere.
spec fn copies_with(weights: [Weight], chosen: [Bool]) -> Int {
  if not 0 < chosen.size <= weights.size { return 1 }
  last = chosen.size - 1
  copies_with(weights, chosen[..last]) * weights[last].part(chosen[last])
}

spec fn only_changes(weights: [Weight], sources: [Source], table: Int) -> Bool {
  sources.size <= weights.size
    and every at, source in sources { source.table == table or weights[at].change == 0 }
}

// Returns every way to choose which sources the changed row stands in for, including none of them.
fn choices(sources: [Source], table: Int) -> List<List<Bool>> {
  claim every chosen in result { chosen.size == sources.size }

  // Between them, the choices count each joined row just as often as a fresh join would.
  claim every weights: List<Weight> {
    if only_changes(weights, sources, table) {
      result.sum(chosen => copies_with(weights, chosen)) == copies_after(weights, sources.size)
    }
  }

  last = sources.last() else return [[]]
  earlier = choices(sources[..sources.size - 1], table)
  kept = extended(earlier, false)
  if last.table == table { kept + extended(earlier, true) } else { kept }
}

fn extended(earlier: [List<Bool>], is_chosen: Bool) -> List<List<Bool>> {
  claim result.size == earlier.size
    and every at, chosen in earlier { result[at] == chosen + [is_chosen] }
  claim every weights: List<Weight>, size: Int {
    if 0 <= size < weights.size and every chosen in earlier { chosen.size == size } {
      result.sum(chosen => copies_with(weights, chosen))
        == weights[size].part(is_chosen) * earlier.sum(chosen => copies_with(weights, chosen))
    }
  }

  earlier.map(chosen => copy chosen + [is_chosen])
}

fn substitute(query: Query, chosen: [Bool], width: Int) -> Query {
  var renaming: Renaming = Map(), equalities = List<Condition>(), remaining = List<Source>()
  for at, source in query.sources {
    if not chosen[at] {
      remaining.push(source)
      continue
    }

    // A variable that two of the row's columns stand for is a join that the row has to meet itself.
    for column, variable in source.variables {
      first = renaming.get_or_insert(variable, column)
      if first == column { continue }
      equalities.push_unique(
        :compare(:equal, :variable(min(first, column)), :variable(max(first, column)))
      )
    }
  }

  for variable in variables_of(remaining) {
    if not renaming.has(variable) { renaming[variable] = width + variable }
  }

  var rest = Query { ..query, sources: remaining }.renamed(renaming)
  rest.conditions.append(equalities)
  rest
}

// `width` is how many columns the table has.
pub fn derive(query: Query, table: Int, width: Int) -> List<Delta> {
  var deltas = List<Delta>()
  for chosen in choices(query.sources, table) {
    replaced = chosen.count(is_chosen => is_chosen)
    if replaced == 0 { continue }
    rest = substitute(query, chosen, width)
    if rest.conditions.any(condition => condition.fixed_answer() == false) { continue }
    deltas.push(Delta { replaced, rest })
  }

  deltas
}
