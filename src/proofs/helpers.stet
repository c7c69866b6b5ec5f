// Why a split's helpers, conditions and factors multiply back to the term that was split.
part of helpers

pub spec fn Piece.goal(self, key: [Value]) -> Goal {
  Goal { conditions: @conditions, summand: :terms(@terms), keys: arithmetic.plain(@keys), key }
}

pub spec fn Piece.fresh(self, key: [Value], tables: Tables) -> Int {
  total(@goal(key), @sources, tables, Bindings {})
}

pub spec fn Piece.is_held_by(self, stored: [Counted], tables: Tables) -> Bool {
  (every entry in stored { entry.row.size == @keys.size })
    and every key: Row { copies_of(stored, key) == @fresh(key, tables) }
}

pub spec fn Piece.used(self) -> [Int] { @goal([]).variables() }

spec fn share_only(clusters: [Cluster], exposed: Set<Int>) -> Bool {
  every at, cluster in clusters {
    every earlier in 0..at {
      every source in cluster {
        every variable in source.variables {
          exposed.has(variable) or not has_variable(clusters[earlier], variable)
        }
      }
    }
  }
}

spec fn summed_by(piece: Piece) -> [Int] {
  if piece.terms.size == 1 { piece.terms[0].factors } else { [] }
}

spec fn is_piece(
  piece: Piece,
  conditions: [Condition],
  factors: [Int],
  exposed: Set<Int>,
  width: Int,
) -> Bool {
  exposes_just(piece, exposed)
    and piece.conditions
      == conditions.filter(condition => is_testable(piece.sources, condition, width))
    and summed_by(piece)
      == factors.filter(factor => has_variable(piece.sources, factor) and not exposed.has(factor))
}

spec fn exposes_just(piece: Piece, exposed: Set<Int>) -> Bool {
  piece.terms.size == 1
    and piece.terms[0].coefficient.value() == 1
    and (every variable in piece.keys { exposed.has(variable) })
    and every source in piece.sources {
      every variable in source.variables { piece.keys.has(variable) or not exposed.has(variable) }
    }
}

spec fn stands_for(used: HelperUse, piece: Piece) -> Bool {
  used.key == piece.keys
    and used.definition.keys.size == piece.keys.size
    and same_tables(used.definition.sources, piece.sources)
    and (every variable in piece.used() { has_variable(piece.sources, variable) })
    and every key: Row, tables: Tables {
      used.definition.fresh(key, tables) == piece.fresh(key, tables)
    }
}

spec fn is_split(
  found: Split,
  pieces: [Piece],
  clusters: [Cluster],
  rest: Query,
  factors: [Int],
  exposed: Set<Int>,
  width: Int,
) -> Bool {
  pieces.size == clusters.size
    and found.helpers.size == clusters.size
    and is_permutation(sources_in(clusters), rest.sources)
    and share_only(clusters, exposed)
    and (every at, piece in pieces {
      piece.sources == clusters[at]
        and is_piece(piece, rest.conditions, factors, exposed, width)
        and stands_for(found.helpers[at], piece)
    })
    and (every condition in found.conditions { rest.conditions.has(condition) })
    and (every condition in rest.conditions {
      found.conditions.has(condition)
        or any cluster in clusters { is_testable(cluster, condition, width) }
    })
    and found.factors == factors.filter(factor => exposed.has(factor))
    and (every variable in read_by_all(rest.keys)
        + found.conditions.flat_map(condition => tested_by(condition)) {
          exposed.has(variable)
        })
    and (every column in 0..width { exposed.has(column) })
    and every factor in factors { 0 <= factor < width or has_variable(rest.sources, factor) }
}

spec fn sources_placed(placed: [Placed]) -> [Source] {
  sources_in(placed.map(each => each.cluster))
}

proof fn placed_in_any_order(left: [Placed], right: [Placed]) {
  require is_permutation(left, right)
  decreases left.size
  claim is_permutation(sources_placed(left), sources_placed(right))

  if left.last() is some(last) and right.find(last) is some(at) {
    placed_in_any_order(left[..left.size - 1], right.without(at))
  }
}

proof fn cluster_is_no_larger(clusters: [Cluster], at: Int) {
  require 0 <= at < clusters.size
  claim clusters[at].size <= sources_in(clusters).size
}

proof fn helpers_are_within(
  found: Split,
  pieces: [Piece],
  clusters: [Cluster],
  rest: Query,
  factors: [Int],
  exposed: Set<Int>,
  width: Int,
) {
  require is_split(found, pieces, clusters, rest, factors, exposed, width)
  claim every used in found.helpers {
    is_within(used.definition.sources, rest.sources) and used.key.size == used.definition.keys.size
  }

  permutation_size(sources_in(clusters), rest.sources)
  prove every at, cluster in clusters { cluster.size <= sources_in(clusters).size } by {
    cluster_is_no_larger(clusters, at)
  }

  prove every cluster in clusters { is_within(cluster, rest.sources) }
}

// The goal for the routine's own conditions and factors, together with these pieces'.
spec fn with_pieces(pieces: [Piece], outer: Goal) -> Goal {
  first = pieces.first() else return outer
  later = with_pieces(pieces[1..], outer)
  product_goal(
    first.conditions + later.conditions,
    summed_by(first) + later.summand.variables(),
    later.keys,
    later.key,
  )
}

spec fn joined_by(pieces: [Piece]) -> [Source] { pieces.flat_map(piece => piece.sources) }

spec fn are_apart(pieces: [Piece], exposed: Set<Int>) -> Bool {
  (every piece in pieces {
    exposes_just(piece, exposed)
      and every variable in piece.used() { has_variable(piece.sources, variable) }
  })
    and every at, piece in pieces {
      every earlier in 0..at {
        every source in piece.sources {
          every variable in source.variables {
            exposed.has(variable) or not has_variable(pieces[earlier].sources, variable)
          }
        }
      }
    }
}

proof fn pieces_are_all_there(pieces: [Piece], outer: Goal) {
  require outer.summand is :product(_)
  decreases pieces.size

  spec goal = with_pieces(pieces, outer)
  claim goal.keys == outer.keys and goal.key == outer.key and goal.summand is :product(_)
  claim goal.conditions == pieces.flat_map(piece => piece.conditions) + outer.conditions
  claim goal.summand.variables()
    == pieces.flat_map(piece => summed_by(piece)) + outer.summand.variables()

  if pieces.size > 0 { pieces_are_all_there(pieces[1..], outer) }
}

proof fn variables_come_from_pieces(pieces: [Piece], outer: Goal) {
  decreases pieces.size
  claim every variable in with_pieces(pieces, outer).variables() {
    outer.variables().has(variable) or any piece in pieces { piece.used().has(variable) }
  }

  if pieces.size > 0 { variables_come_from_pieces(pieces[1..], outer) }
}

proof fn first_splits_off(pieces: [Piece], outer: Goal, exposed: Set<Int>, bound: Bindings) {
  require pieces.size > 0, are_apart(pieces, exposed), outer.summand is :product(_)
  require every variable in outer.variables() { exposed.has(variable) }
  require every pair in bound.pairs { exposed.has(pair.variable) }
  claim factoring.splits_off(
    pieces[0],
    with_pieces(pieces, outer),
    with_pieces(pieces[1..], outer),
    joined_by(pieces[1..]),
    bound,
  )

  (first, later) = (pieces[0], with_pieces(pieces[1..], outer))
  pieces_are_all_there(pieces[1..], outer)
  variables_come_from_pieces(pieces[1..], outer)
  prove every values: Bindings {
    with_pieces(pieces, outer).amount(values) == weight(first, values) * later.amount(values)
  } by {
    polynomial.product_of_both(summed_by(first), later.summand.variables(), values)
    prove weight(first, values)
      == if all_true(first.conditions, values) { product_at(summed_by(first), values) } else { 0 }
  }

  prove every piece in pieces[1..] {
    every variable in piece.used() { not factoring.is_private(first, variable) }
  }

  prove every piece in pieces[1..] {
    every source in piece.sources {
      every variable in source.variables { not factoring.is_private(first, variable) }
    }
  }
}

proof fn look_up_pieces(
  pieces: [Piece],
  outer: Goal,
  exposed: Set<Int>,
  lookups: [Source],
  stored: Tables,
  tables: Tables,
  bound: Bindings,
) {
  require are_apart(pieces, exposed), outer.summand is :product(_), lookups.size == pieces.size
  require every at, piece in pieces {
    lookups[at].variables == piece.keys and piece.is_held_by(stored.rows(lookups[at].table), tables)
  }

  require every variable in outer.variables() { exposed.has(variable) }
  require every pair in bound.pairs { exposed.has(pair.variable) }
  decreases pieces.size
  claim total(outer, lookups, stored, bound)
    == total(with_pieces(pieces, outer), joined_by(pieces), tables, bound)

  if pieces.size > 0 {
    (first, later, others) = (pieces[0], with_pieces(pieces[1..], outer), joined_by(pieces[1..]))
    entries = stored.rows(lookups[0].table)
    first_splits_off(pieces, outer, exposed, bound)
    factoring.look_up_piece(
      first,
      entries,
      with_pieces(pieces, outer),
      later,
      others,
      tables,
      bound,
    )
    prove joined_by(pieces) == first.sources + others
    prove every entry in entries {
      total(outer, lookups[1..], stored, bound.plus(bind(first.keys, entry.row)))
        == factoring.at_key(first, later, others, tables, bound, entry.row)
    } by {
      look_up_pieces(
        pieces[1..],
        outer,
        exposed,
        lookups[1..],
        stored,
        tables,
        bound.plus(bind(first.keys, entry.row)),
      )
    }
  }
}

// A factor that isn't exposed is summed by the one piece that has it.
proof fn summed_once(pieces: [Piece], factors: [Int], exposed: Set<Int>, factor: Int) {
  require are_apart(pieces, exposed)
  require every piece in pieces {
    summed_by(piece)
      == factors.filter(each => has_variable(piece.sources, each) and not exposed.has(each))
  }

  decreases pieces.size

  spec is_summed = not exposed.has(factor)
    and any piece in pieces { has_variable(piece.sources, factor) }
  claim pieces.flat_map(piece => summed_by(piece)).count_of(factor)
    == if is_summed { factors.count_of(factor) } else { 0 }

  if pieces.size > 0 { summed_once(pieces[1..], factors, exposed, factor) }
}

proof fn split_keeps_total(
  found: Split,
  pieces: [Piece],
  clusters: [Cluster],
  rest: Query,
  factors: [Int],
  exposed: Set<Int>,
  key: Row,
  event: Event,
  reads: Reads,
) {
  require is_split(found, pieces, clusters, rest, factors, exposed, event.row.size),
    reads.find(found.helpers, event.before)

  spec outer = product_goal(found.conditions, found.factors, rest.keys, key)
  spec whole = product_goal(rest.conditions, factors, rest.keys, key)
  claim total(outer, reads.lookups, reads.stored, of_row(event.row))
    == total(whole, rest.sources, event.before, of_row(event.row))

  look_up_pieces(
    pieces,
    outer,
    exposed,
    reads.lookups,
    reads.stored,
    event.before,
    of_row(event.row),
  )
  flat_map_same(pieces, piece => piece.sources, clusters, cluster => cluster)
  gathered = with_pieces(pieces, outer)
  joins.sources_in_any_order(
    gathered,
    joined_by(pieces),
    rest.sources,
    event.before,
    of_row(event.row),
  )
  pieces_are_all_there(pieces, outer)
  prove every source in rest.sources {
    any piece in pieces { piece.sources.has(source) }
  }

  prove every factor in factors {
    exposed.has(factor) or any piece in pieces { has_variable(piece.sources, factor) }
  }

  all_factors = gathered.summand.variables()
  prove every factor in all_factors + factors {
    all_factors.count_of(factor) == factors.count_of(factor)
  } by {
    summed_once(pieces, factors, exposed, factor)
  }

  prove every condition in gathered.conditions { rest.conditions.has(condition) }

  prove every piece in pieces {
    every condition in piece.conditions { gathered.conditions.has(condition) }
  }

  prove every condition in rest.conditions { gathered.conditions.has(condition) }

  prove every values: Bindings { gathered.amount(values) == whole.amount(values) } by {
    polynomial.product_in_any_order(all_factors, factors, values)
  }

  joins.same_amounts_same_total(gathered, whole, rest.sources, event.before, of_row(event.row))
}
