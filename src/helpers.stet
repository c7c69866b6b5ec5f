// Defines a helper for each cluster of the sources that remain in a delta, so that no routine reads
// a table. clusters.stet chooses the clusters.
import big { Integer }
import ./clusters { Cluster, can_test, is_testable, sources_in }
import ./definitions { Source }
import ./expression { Condition, Expression, Row, Value, numbering }
import ./join_order { Standing, standing_of }
import ./polynomial { Factors, product_at }
import ./proofs/factoring { weight }
import ./query { Query, Term, is_within, same_tables, variables_of }
import ./spec/arithmetic { all_true, read_by_all, tested_by }
import ./spec/bindings { Bindings, bind, of_row }
import ./spec/joins { Counted, Event, Goal, Tables, copies_of, has_variable, share, total }
import ./worked_out

part proofs/helpers

// A cluster's helper, still in the delta's variables. Unlike a report's, its keys are all
// variables.
pub data Piece {
  keys: List<Int>,
  sources: List<Source>,
  conditions: List<Condition>,
  terms: List<Term>,
}

// `definition` has its own variables, numbered so that equal helpers are likely to be `==`. `key`
// has the delta's variable for each of its keys.
pub data HelperUse { definition: Query, key: List<Int>, standing: Standing }

// `conditions` and `factors` are what's left for the routine itself to test and to multiply by.
pub data Split { helpers: List<HelperUse>, conditions: List<Condition>, factors: Factors }

// The aggregates' stored totals, and which of them a routine looks up, with which variables as the
// key.
pub spec data Reads { stored: Tables, lookups: [Source] }

pub spec fn Reads.find(self, helpers: [HelperUse], tables: Tables) -> Bool {
  @lookups.size == helpers.size and every at, used in helpers {
    @lookups[at].variables == used.key
      and used.definition.is_held_by(@stored.rows(@lookups[at].table), tables)
  }
}

pub spec fn product_goal(
  conditions: [Condition],
  factors: [Int],
  keys: [Expression],
  key: [Value],
) -> Goal {
  Goal { conditions, summand: :product(factors), keys, key }
}

type Placed { cluster: Cluster, standing: Standing }

// Helpers are numbered as they're first asked for, so this puts the best placed first.
fn placed_clusters(rest: Query, width: Int) -> List<Placed> {
  claim is_permutation(sources_placed(result), rest.sources)

  worked_out_joins = worked_out.joins_in(rest.conditions)
  var placed = List<Placed>()
  for cluster in take clusters.choose(rest, worked_out_joins, width) {
    standing = standing_of(cluster, rest, worked_out_joins, width)
    placed.push(Placed { cluster, standing })
  }

  spec unsorted = placed
  placed.sort_by(each => each.standing)
  proof placed_in_any_order(placed, unsorted)
  placed
}

// Returns the variables that more than one of the clusters has.
fn shared_variables(clusters: [Cluster]) -> Set<Int> {
  claim share_only(clusters, result)

  var shared = Set<Int>(), seen = Set<Int>()
  for at, cluster in clusters {
    invariant share_only(clusters[..at], shared)
    invariant every done in clusters[..at] {
      every source in done {
        every variable in source.variables { seen.has(variable) }
      }
    }

    variables = variables_of(cluster)
    shared.extend(variables.filter(variable => seen.has(variable)))
    seen.extend(variables)
  }

  shared
}

// A helper adds up over a variable only if nothing outside it needs that variable's value.
fn exposed_variables(
  clusters: [Cluster],
  keys: [Expression],
  conditions: [Condition],
  width: Int,
) -> Set<Int> {
  claim share_only(clusters, result)
  claim every variable in read_by_all(keys)
      + conditions.flat_map(condition => tested_by(condition)) {
    result.has(variable)
  }

  claim every column in 0..width { result.has(column) }

  var exposed = shared_variables(clusters)
  exposed.extend(keys.flat_map(key => key.variables()))
  exposed.extend(conditions.flat_map(condition => condition.variables()))
  for column in 0..width { exposed.add(column) }
  exposed
}

fn piece_of(
  cluster: Cluster,
  rest: Query,
  factors: Factors,
  exposed: Set<Int>,
  width: Int,
) -> Piece {
  claim result.sources == cluster and is_piece(result, rest.conditions, factors, exposed, width)

  variables = variables_of(cluster)
  summed = factors.filter(factor => variables.has(factor) and not exposed.has(factor))
  Piece {
    keys: variables.filter(variable => exposed.has(variable)),
    sources: cluster,
    conditions: rest.conditions.filter(condition => can_test(cluster, condition, width)),
    terms: [Term { coefficient: Integer.from_int(1), factors: summed }],
  }
}

fn use_of(piece: Piece, standing: Standing) -> HelperUse {
  claim stands_for(result, piece)

  renaming = numbering(variables_of(piece.sources))
  plain = Query {
    keys: piece.keys.map(variable => Expression.variable(variable)),
    sources: piece.sources,
    conditions: piece.conditions,
    terms: piece.terms,
  }

  definition = plain.renamed(renaming)
  prove every key: Row, tables: Tables {
    definition.fresh(key, tables) == piece.fresh(key, tables)
  } by {
    joins.renaming_keeps_total(
      piece.goal(key),
      piece.sources,
      Bindings {},
      definition.goal(key),
      definition.sources,
      Bindings {},
      renaming,
      tables,
    )
  }

  HelperUse { definition, key: piece.keys, standing }
}

// `rest` is a delta's query, whose variables below `width` are the changed row's. This splits it
// for just one of its terms, which multiplies `factors`.
pub fn split(rest: Query, factors: Factors, width: Int) -> Split {
  proved require every factor in factors {
    0 <= factor < width or has_variable(rest.sources, factor)
  }

  claim every used in result.helpers { is_within(used.definition.sources, rest.sources) }
  claim every used in result.helpers { used.key.size == used.definition.keys.size }

  // With the right totals in the helpers, looking them up gives what joining the tables would.
  claim every key: Row, event: Event, reads: Reads {
    if event.row.size == width and reads.find(result.helpers, event.before) {
      total(
        product_goal(result.conditions, result.factors, rest.keys, key),
        reads.lookups,
        reads.stored,
        of_row(event.row),
      )
        == total(
          product_goal(rest.conditions, factors, rest.keys, key),
          rest.sources,
          event.before,
          of_row(event.row),
        )
    }
  }

  placed = placed_clusters(rest, width)
  clusters = placed.map(each => copy each.cluster)
  conditions = rest.conditions.filter(
    condition => not clusters.any(cluster => can_test(cluster, condition, width))
  )
  exposed = exposed_variables(clusters, rest.keys, conditions, width)
  pieces = clusters.map(cluster => piece_of(cluster, rest, factors, exposed, width))
  found = Split {
    helpers: List.filled_by(pieces.size, at => use_of(pieces[at], placed[at].standing)),
    conditions: copy conditions,
    factors: factors.filter(factor => exposed.has(factor)),
  }

  proof helpers_are_within(found, pieces, clusters, rest, factors, exposed, width)
  prove every key: Row, event: Event, reads: Reads {
    if event.row.size == width and reads.find(found.helpers, event.before) {
      total(
        product_goal(found.conditions, found.factors, rest.keys, key),
        reads.lookups,
        reads.stored,
        of_row(event.row),
      )
        == total(
          product_goal(rest.conditions, factors, rest.keys, key),
          rest.sources,
          event.before,
          of_row(event.row),
        )
    }
  } by {
    split_keeps_total(found, pieces, clusters, rest, factors, exposed, key, event, reads)
  }

  found
}
