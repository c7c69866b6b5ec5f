// Why some of a join's sources can be added up by themselves, and looked up by a key.
//
// A piece is a query on those sources, in the whole join's variables. Its keys have to include each
// variable that the rest of the join uses too.
import ../definitions { Source }
import ../expression { Value }
import ../helpers { Piece }
import ../spec/arithmetic
import ../spec/bindings { Bindings, bind, first_value_wins }
import ../spec/joins {
  Counted, Goal, Joined, Tables, copies_of, has_variable, joined_rows, share, total,
}

// What one of the piece's joined rows adds to it.
pub spec fn weight(piece: Piece, values: Bindings) -> Int {
  piece.goal(values.values(piece.keys)).amount(values)
}

pub spec fn is_private(piece: Piece, variable: Int) -> Bool {
  has_variable(piece.sources, variable) and not piece.keys.has(variable)
}

// Whether `whole` is the piece times `outer`, which can't see the piece's private variables.
pub spec fn splits_off(
  piece: Piece,
  whole: Goal,
  outer: Goal,
  others: [Source],
  bound: Bindings,
) -> Bool {
  (every values: Bindings {
    whole.amount(values) == weight(piece, values) * outer.amount(values)
  })
    and (every variable in piece.used() { has_variable(piece.sources, variable) })
    and (every variable in outer.variables() { not is_private(piece, variable) })
    and (every source in others {
      every variable in source.variables { not is_private(piece, variable) }
    })
    and every pair in bound.pairs { not is_private(piece, pair.variable) }
}

// A piece's stored totals can stand in for its sources.
pub proof fn look_up_piece(
  piece: Piece,
  stored: [Counted],
  whole: Goal,
  outer: Goal,
  others: [Source],
  tables: Tables,
  bound: Bindings,
) {
  require splits_off(piece, whole, outer, others, bound), piece.is_held_by(stored, tables)
  claim total(whole, piece.sources + others, tables, bound)
    == stored.sum(entry => entry.copies * at_key(piece, outer, others, tables, bound, entry.row))

  ways = joined_rows(piece.sources, tables)
  entries = ways.map(way => entry_for(piece, way))
  prove every item in stored + entries {
    copies_of(stored, item.row) == copies_of(entries, item.row)
  } by {
    entries_add_up(piece, tables, item.row)
  }

  joins.same_copies_same_sum(
    stored,
    entries,
    key => at_key(piece, outer, others, tables, bound, key),
  )
  joins.joined_rows_are_from(piece.sources, tables)
  prove every way in ways {
    entry = entry_for(piece, way)
    way.after(bound).share(whole, others, tables)
      == entry.copies * at_key(piece, outer, others, tables, bound, entry.row)
  } by {
    (taken, key) = (way.values, bind(piece.keys, way.values.values(piece.keys)))
    key_stands_in(piece, taken, whole, outer, others, tables, bound)
    joins.bound_in_any_order(whole, others, tables, bound.plus(taken), taken.plus(bound))
    joins.bound_in_any_order(outer, others, tables, bound.plus(key), key.plus(bound))
  }

  joins.join_in_two_after(whole, piece.sources, others, tables, bound)
}

pub spec fn at_key(
  piece: Piece,
  outer: Goal,
  others: [Source],
  tables: Tables,
  bound: Bindings,
  key: [Value],
) -> Int {
  total(outer, others, tables, bound.plus(bind(piece.keys, key)))
}

// The key and the amount of one of the piece's joined rows, before those with one key are added up.
spec fn entry_for(piece: Piece, way: Joined) -> Counted {
  amount = if way.values.agree() { weight(piece, way.values) } else { 0 }
  Counted { row: way.values.values(piece.keys), copies: way.copies * amount }
}

proof fn entries_add_up(piece: Piece, tables: Tables, key: [Value]) {
  spec ways = joined_rows(piece.sources, tables)
  claim copies_of(ways.map(way => entry_for(piece, way)), key) == piece.fresh(key, tables)

  joins.join_in_two(piece.goal(key), piece.sources, [], tables)
  prove every way in ways {
    entry = entry_for(piece, way)
    way.share(piece.goal(key), [], tables) == if entry.row == key { entry.copies } else { 0 }
  } by {
    arithmetic.plain_gives(piece.keys, way.values, key)
  }
}

// Whether `taken` has all that the piece reads, and only the variables of its sources.
spec fn covers(piece: Piece, taken: Bindings) -> Bool {
  piece.goal([]).is_closed([], taken)
    and every pair in taken.pairs { has_variable(piece.sources, pair.variable) }
}

// The rest of the join only needs the key of a row that the piece has joined.
proof fn key_stands_in(
  piece: Piece,
  taken: Bindings,
  whole: Goal,
  outer: Goal,
  others: [Source],
  tables: Tables,
  bound: Bindings,
) {
  require splits_off(piece, whole, outer, others, bound), covers(piece, taken)
  decreases others.size

  spec key = bind(piece.keys, taken.values(piece.keys))
  spec amount = if taken.agree() { weight(piece, taken) } else { 0 }
  claim total(whole, others, tables, taken.plus(bound))
    == amount * total(outer, others, tables, key.plus(bound))

  if others.size == 0 {
    one_joined_row(piece, taken, whole, outer, bound)
  } else {
    (source, later, factor, keyed) = (others[0], others[1..], amount, key.plus(bound))
    prove every next in tables.rows(source.table) {
      share(whole, source, next, later, tables, taken.plus(bound))
        == factor * share(outer, source, next, later, tables, keyed)
    } by {
      row = bind(source.variables, next.row)
      key_stands_in(piece, taken, whole, outer, later, tables, bound.plus(row))
    }

    sum_scaled(
      tables.rows(source.table),
      factor,
      next => share(outer, source, next, later, tables, keyed),
      next => share(whole, source, next, later, tables, taken.plus(bound)),
    )
  }
}

proof fn one_joined_row(piece: Piece, taken: Bindings, whole: Goal, outer: Goal, bound: Bindings) {
  require splits_off(piece, whole, outer, [], bound), covers(piece, taken)

  spec key = bind(piece.keys, taken.values(piece.keys))
  spec full = taken.plus(bound)
  spec keyed = key.plus(bound)
  claim full.agree() == (taken.agree() and keyed.agree())
  claim whole.amount(full) == weight(piece, taken) * outer.amount(keyed)

  prove every pair in full.pairs {
    full.value(pair.variable)
      == if taken.binds(pair.variable) {
        taken.value(pair.variable)
      } else {
        bound.value(pair.variable)
      }
  }

  prove every pair in keyed.pairs { keyed.value(pair.variable) == full.value(pair.variable) } by {
    same_outside(piece, taken, bound, pair.variable)
  }

  joins.goal_reads_its_variables(outer, full, keyed)
  joins.goal_reads_its_variables(piece.goal([]), full, taken)
}

proof fn same_outside(piece: Piece, taken: Bindings, bound: Bindings, variable: Int) {
  require covers(piece, taken), not is_private(piece, variable)

  spec key = bind(piece.keys, taken.values(piece.keys))
  claim key.plus(bound).value(variable) == taken.plus(bound).value(variable)

  first_value_wins(taken, bound, variable)
  first_value_wins(key, bound, variable)
}
