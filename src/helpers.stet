// Splits the tables that remain in a delta into helper totals, so that no routine reads a table.
//
// Once the changed row's values are known, parts of a join often share nothing else. Each such part
// gets its own helper, and the routine multiplies their totals.
import big { Integer }
import ./definitions { Source }
import ./expression { Condition, numbering }
import ./polynomial { Factors }
import ./query { Query, Term, variables_of }

// A helper needs helpers of its own, so their number can double with each table in it. A larger
// part gets one helper for each table, and the routine joins those by their indexes.
const max_helper_sources = 4

// `definition` has its own variables, numbered so that equal helpers are likely to be `==`. `key`
// has the delta's variable for each of its keys.
pub data HelperUse { definition: Query, key: List<Int> }

// `conditions` and `factors` are what's left for the routine itself to test and to multiply by.
pub data Split { helpers: List<HelperUse>, conditions: List<Condition>, factors: Factors }

// Groups the sources that are tied together by something besides the changed row.
fn connected_parts(rest: Query, width: Int) -> List<List<Source>> {
  var ties = rest.sources.map(source => source.variables.filter(variable => variable >= width))
  for condition in rest.conditions {
    variables = condition.variables()
    if variables.all(variable => variable >= width) { ties.push(variables) }
  }

  var parts = rest.sources.map(source => List.filled(1, source))
  for tie in ties {
    var tied = List<Source>(), apart = List<List<Source>>()
    for part in take parts {
      is_tied = variables_of(part).any(variable => tie.has(variable))
      if is_tied { tied.append(part) } else { apart.push(part) }
    }

    parts = apart
    if not tied.is_empty() { parts.push(tied) }
  }

  parts
}

fn helper_parts(rest: Query, width: Int) -> List<List<Source>> {
  connected_parts(rest, width).flat_map(part => {
    if part.size <= max_helper_sources { [part] } else { part.map(source => [source]) }
  })
}

// A condition on the changed row alone is left to the routine, which can then stop early.
fn can_test(part: [Source], condition: Condition, width: Int) -> Bool {
  inside = variables_of(part)
  variables = condition.variables()
  variables.all(variable => inside.has(variable)) and variables.any(variable => variable >= width)
}

// `rest` is a delta's query, whose variables below `width` are the changed row's. This splits it
// for just one of its terms, which multiplies `factors`.
pub fn split(rest: Query, factors: Factors, width: Int) -> Split {
  parts = helper_parts(rest, width)
  conditions =
    rest.conditions.filter(condition => not parts.any(part => can_test(part, condition, width)))

  // A helper adds up over a variable only if nothing outside it needs that variable's value.
  var exposed = Set.of(rest.keys), seen = Set<Int>()
  for column in 0..width { exposed.add(column) }
  for condition in conditions { exposed.extend(condition.variables()) }
  for variable in parts.flat_map(part => variables_of(part)) {
    if seen.has(variable) { exposed.add(variable) }
    seen.add(variable)
  }

  helpers = parts.map(part => {
    sources = part.sorted_by(source => source.table)
    variables = variables_of(sources)
    summed = factors.filter(factor => variables.has(factor) and not exposed.has(factor))
    helper = Query {
      keys: variables.filter(variable => exposed.has(variable)),
      sources,
      conditions: rest.conditions.filter(condition => can_test(part, condition, width)),
      terms: [Term { coefficient: Integer.from_int(1), factors: summed }],
    }

    HelperUse { definition: helper.renamed(numbering(variables)), key: helper.keys }
  })

  Split { helpers, conditions, factors: factors.filter(factor => exposed.has(factor)) }
}
