// Splits the tables that remain in a delta into helper totals, so that no routine reads a table.
//
// Once the changed row's values are known, parts of a join often share nothing else. Each such part
// gets its own helper, and the routine multiplies their totals.
import big { Integer }
import ./arithmetic { all_true, read_by_all, tested_by }
import ./bindings { Bindings, bind, of_row }
import ./definitions { Source }
import ./expression { Condition, Expression, Row, Value, numbering, worked_out_joins }
import ./factoring { weight }
import ./joins { Counted, Event, Goal, Tables, copies_of, has_variable, share, total }
import ./polynomial { Factors, product_at }
import ./query { Query, Term, is_within, same_tables, variables_of }

part proofs/helpers

// A helper needs helpers of its own, so their number can double with each table in it. A larger
// part is broken up into smaller helpers, and the routine joins those by their indexes.
const max_helper_sources = 4

// A part's helper, still in the delta's variables. Unlike a report's, its keys are all variables.
pub data Piece {
  keys: List<Int>,
  sources: List<Source>,
  conditions: List<Condition>,
  terms: List<Term>,
}

// `definition` has its own variables, numbered so that equal helpers are likely to be `==`. `key`
// has the delta's variable for each of its keys.
pub data HelperUse { definition: Query, key: List<Int> }

// `conditions` and `factors` are what's left for the routine itself to test and to multiply by.
pub data Split { helpers: List<HelperUse>, conditions: List<Condition>, factors: Factors }

// The views' stored totals, and which of them a routine looks up, with which variables as the key.
pub spec data Reads { stored: Tables, lookups: [Source] }

pub spec fn Reads.find(self, helpers: [HelperUse], tables: Tables) -> Bool {
  @lookups.size == helpers.size and every at, used in helpers {
    @lookups[at].variables == used.key
      and used.definition.is_held_by(@stored.rows(@lookups[at].table), tables)
  }
}

pub spec fn product_goal(
  conditions: [Condition],
  factors: [Int],
  keys: [Expression],
  key: [Value],
) -> Goal {
  Goal { conditions, summand: :product(factors), keys, key }
}

spec fn sources_in(parts: [List<Source>]) -> [Source] { parts.flat_map(part => part) }

// Groups the sources that are tied together by something besides the changed row.
fn connected_parts(rest: Query, width: Int) -> List<List<Source>> {
  claim is_permutation(sources_in(result), rest.sources)

  var ties = rest.sources.map(source => source.variables.filter(variable => variable >= width))
  for condition in rest.conditions {
    variables = condition.variables()
    if variables.all(variable => variable >= width) { ties.push(variables) }
  }

  var parts = each_alone(rest.sources)
  for tie in ties { parts = tie_together(parts, tie) }

  parts
}

fn each_alone(sources: [Source]) -> List<List<Source>> {
  claim sources_in(result) == sources

  sources.map(source => List.filled(1, source))
}

// Merges the parts that have any of the variables in `tie`.
fn tie_together(parts: [List<Source>], tie: [Int]) -> List<List<Source>> {
  claim is_permutation(sources_in(result), sources_in(parts))

  var tied = List<Source>(), apart = List<List<Source>>()
  for at, part in parts {
    invariant is_permutation(sources_in(apart) + tied, sources_in(parts[..at]))

    is_tied = variables_of(part).any(variable => tie.has(variable))
    if is_tied { tied.extend(part) } else { apart.push(part) }
  }

  if not tied.is_empty() { apart.push(tied) }
  apart
}

// Whether one of the part's sources has every column of the changed row that the part is joined to.
// If not, a helper would hold each pair of, say, a customer and a product, whether or not any
// delivery links them. It also needs a share in each side of a worked-out join that leaves the
// part.
fn meets_row_once(part: [Source], conditions: [Condition], width: Int) -> Bool {
  inside = variables_of(part)
  var links = inside.filter(variable => variable < width).map(variable => List.filled(1, variable))
  for (side, other) in worked_out_joins(conditions) {
    if (side.variables() + other.variables()).all(variable => inside.has(variable)) { continue }
    own = side.variables().filter(variable => variable >= width and inside.has(variable))
    if not own.is_empty() { links.push(own) }
  }

  part.any(source => links.all(link => link.any(variable => source.variables.has(variable))))
}

// Whether the source at `at` only hangs from another, which has all that it shares with the rest
// and all that it has of `wanted`.
fn is_spare(sources: [Source], at: Int, wanted: [Int]) -> Bool {
  var others = copy sources
  source = others.remove(at)
  needed = variables_of(others) + wanted
  links = source.variables.filter(variable => needed.has(variable))
  others.any(other => links.all(variable => other.variables.has(variable)))
}

// Returns the part's sources that `formula` reads, with those that join them and any circle of
// joins. It's none if one source is enough, or if a helper on them would pair up their rows, as it
// would if it's the changed row that joins them, or nothing does.
fn sources_to_work_out(
  formula: Expression,
  part: [Source],
  rest: Query,
  width: Int,
) -> List<Source>? {
  wanted = formula.variables()
  if part.any(source => wanted.all(variable => source.variables.has(variable))) { return none }
  changed = Source { table: -1, variables: List.filled_by(width, column => column) }
  var sources = copy part + [changed]
  while List.filled_by(sources.size, at => is_spare(sources, at, wanted)).find(true) is some(at) {
    _ = sources.remove(at)
  }

  if sources.has(changed) or sources.size > max_helper_sources { return none }
  conditions = rest.conditions.filter(condition => can_test(sources, condition, width))
  if connected_parts(Query { ..rest, sources, conditions }, width).size == 1 {
    sources
  } else {
    none
  }
}

// Gives each source its own helper, except that those which work out one side of a join share one.
// That can then have an index on the value.
fn broken_up(part: [Source], rest: Query, width: Int) -> List<List<Source>> {
  claim is_permutation(sources_in(result), part)

  var parts = List<List<Source>>(), alone = copy part
  for (side, _) in worked_out_joins(rest.conditions) {
    invariant is_permutation(sources_in(parts) + alone, part)

    together = sources_to_work_out(side, part, rest, width) else continue
    if together.all(source => alone.has(source)) {
      parts.push(alone.filter(source => together.has(source)).sorted_by(source => source.table))
      alone.retain(source => not together.has(source))
    }
  }

  parts + each_alone(alone)
}

// Counts the tables that lead to `source`, the changed row's among them. One leads to another if a
// later column of it is joined to the other's first, or if it leads to a table that does.
fn leader_count(source: Source, rest: Query, width: Int) -> Int {
  var others = rest.sources.map(other => copy other.variables)
  others.push(List.filled_by(width, column => column))
  var keys: List<Int> = [source.variables[0]]
  while others.find_where(other => other[1..].any(variable => keys.has(variable))) is some(at) {
    keys.push(others.remove(at)[0])
  }

  keys.size - 1
}

fn fewest_leaders(sources: [Source], rest: Query, width: Int) -> Int {
  sources.map(source => leader_count(source, rest, width)).min() else panic("there's a source")
}

// Guesses which part is best to loop over first, by taking a table's first column to be its key.
// The least is the one that the fewest tables lead to, since its entries then pick out one row of
// each table that it leads to. On a tie it's the one defined last, as deliveries are after
// customers.
//
// A part that's joined on a worked-out column comes just after the tables that work it out, so that
// it's looked up by that value.
fn loop_rank(part: [Source], rest: Query, width: Int) -> (Int, Bool, Int) {
  inside = variables_of(part)
  var rank = (fewest_leaders(part, rest, width), false)
  for (side, other) in worked_out_joins(rest.conditions) {
    own = side.variables().filter(variable => variable >= width)
    if other is not :worked_out(_) or not own.any(variable => inside.has(variable)) { continue }
    for variable in other.variables() {
      if variable < width or inside.has(variable) { continue }
      givers = rest.sources.filter(source => source.variables.has(variable))
      rank = max(rank, (fewest_leaders(givers, rest, width), true))
    }
  }

  (rank.0, rank.1, -(part.map(source => source.table).max() else panic("there's a source")))
}

// Returns them in the order that a routine prefers to loop over them.
fn helper_parts(rest: Query, width: Int) -> List<List<Source>> {
  claim is_permutation(sources_in(result), rest.sources)

  connected = connected_parts(rest, width)
  var parts = List<List<Source>>()
  for at, part in connected {
    invariant is_permutation(sources_in(parts), sources_in(connected[..at]))

    if part.size <= max_helper_sources and meets_row_once(part, rest.conditions, width) {
      parts.push(part.sorted_by(source => source.table))
    } else {
      parts.append(broken_up(part, rest, width))
    }
  }

  spec unranked = parts
  parts.sort_by(part => loop_rank(part, rest, width))
  proof parts_in_any_order(parts, unranked)
  parts
}

// A condition on the changed row alone is left to the routine, which can then stop early.
fn can_test(part: [Source], condition: Condition, width: Int) -> Bool {
  claim result == is_testable(part, condition, width)

  inside = variables_of(part)
  variables = condition.variables()
  variables.all(variable => inside.has(variable)) and variables.any(variable => variable >= width)
}

// Returns the variables that more than one of the parts has.
fn shared_variables(parts: [List<Source>]) -> Set<Int> {
  claim share_only(parts, result)

  var shared = Set<Int>(), seen = Set<Int>()
  for at, part in parts {
    invariant share_only(parts[..at], shared)
    invariant every done in parts[..at] {
      every source in done {
        every variable in source.variables { seen.has(variable) }
      }
    }

    variables = variables_of(part)
    shared.extend(variables.filter(variable => seen.has(variable)))
    seen.extend(variables)
  }

  shared
}

// A helper adds up over a variable only if nothing outside it needs that variable's value.
fn exposed_variables(
  parts: [List<Source>],
  keys: [Expression],
  conditions: [Condition],
  width: Int,
) -> Set<Int> {
  claim share_only(parts, result)
  claim every variable in read_by_all(keys)
      + conditions.flat_map(condition => tested_by(condition)) {
    result.has(variable)
  }

  claim every column in 0..width { result.has(column) }

  var exposed = shared_variables(parts)
  exposed.extend(keys.flat_map(key => key.variables()))
  exposed.extend(conditions.flat_map(condition => condition.variables()))
  for column in 0..width { exposed.add(column) }
  exposed
}

fn piece_of(
  part: List<Source>,
  rest: Query,
  factors: Factors,
  exposed: Set<Int>,
  width: Int,
) -> Piece {
  claim result.sources == part and is_piece(result, rest.conditions, factors, exposed, width)

  variables = variables_of(part)
  summed = factors.filter(factor => variables.has(factor) and not exposed.has(factor))
  Piece {
    keys: variables.filter(variable => exposed.has(variable)),
    sources: part,
    conditions: rest.conditions.filter(condition => can_test(part, condition, width)),
    terms: [Term { coefficient: Integer.from_int(1), factors: summed }],
  }
}

fn use_of(piece: Piece) -> HelperUse {
  claim stands_for(result, piece)

  renaming = numbering(variables_of(piece.sources))
  plain = Query {
    keys: piece.keys.map(variable => Expression.variable(variable)),
    sources: piece.sources,
    conditions: piece.conditions,
    terms: piece.terms,
  }

  definition = plain.renamed(renaming)
  prove every key: Row, tables: Tables {
    definition.fresh(key, tables) == piece.fresh(key, tables)
  } by {
    joins.renaming_keeps_total(
      piece.goal(key),
      piece.sources,
      Bindings {},
      definition.goal(key),
      definition.sources,
      Bindings {},
      renaming,
      tables,
    )
  }

  HelperUse { definition, key: piece.keys }
}

// `rest` is a delta's query, whose variables below `width` are the changed row's. This splits it
// for just one of its terms, which multiplies `factors`.
pub fn split(rest: Query, factors: Factors, width: Int) -> Split {
  proved require every factor in factors {
    0 <= factor < width or has_variable(rest.sources, factor)
  }

  claim every used in result.helpers { is_within(used.definition.sources, rest.sources) }
  claim every used in result.helpers { used.key.size == used.definition.keys.size }

  // With the right totals in the helpers, looking them up gives what joining the tables would.
  claim every key: Row, event: Event, reads: Reads {
    if event.row.size == width and reads.find(result.helpers, event.before) {
      total(
        product_goal(result.conditions, result.factors, rest.keys, key),
        reads.lookups,
        reads.stored,
        of_row(event.row),
      )
        == total(
          product_goal(rest.conditions, factors, rest.keys, key),
          rest.sources,
          event.before,
          of_row(event.row),
        )
    }
  }

  parts = helper_parts(rest, width)
  conditions =
    rest.conditions.filter(condition => not parts.any(part => can_test(part, condition, width)))
  exposed = exposed_variables(parts, rest.keys, conditions, width)
  pieces = parts.map(part => piece_of(part, rest, factors, exposed, width))
  found = Split {
    helpers: pieces.map(piece => use_of(piece)),
    conditions: copy conditions,
    factors: factors.filter(factor => exposed.has(factor)),
  }

  proof helpers_are_within(found, pieces, parts, rest, factors, exposed, width)
  prove every key: Row, event: Event, reads: Reads {
    if event.row.size == width and reads.find(found.helpers, event.before) {
      total(
        product_goal(found.conditions, found.factors, rest.keys, key),
        reads.lookups,
        reads.stored,
        of_row(event.row),
      )
        == total(
          product_goal(rest.conditions, factors, rest.keys, key),
          rest.sources,
          event.before,
          of_row(event.row),
        )
    }
  } by {
    split_keeps_total(found, pieces, parts, rest, factors, exposed, key, event, reads)
  }

  found
}
