// Why some of a join's sources can be added up by themselves, and looked up by a key.
//
// A piece is a query on those sources, in the whole join's variables. Its keys have to include each
// variable that the rest of the join uses too.
import ../definitions { Source }
import ../expression { Value }
import ../helpers { Piece }
import ../spec/arithmetic
import ../spec/bindings { Bindings, bind, first_value_wins }
import ../spec/joins { Counted, Goal, Tables, copies_of, has_variable, share, total }

// What one of the piece's joined rows adds to it.
pub spec fn weight(piece: Piece, values: Bindings) -> Int {
  piece.goal(values.values(piece.keys)).amount(values)
}

pub spec fn is_private(piece: Piece, variable: Int) -> Bool {
  has_variable(piece.sources, variable) and not piece.keys.has(variable)
}

// Whether `whole` is the piece times `outer`, which can't see the piece's private variables.
pub spec fn splits_off(
  piece: Piece,
  whole: Goal,
  outer: Goal,
  others: [Source],
  bound: Bindings,
) -> Bool {
  (every values: Bindings {
    whole.amount(values) == weight(piece, values) * outer.amount(values)
  })
    and (every variable in piece.used() { has_variable(piece.sources, variable) })
    and (every variable in outer.variables() { not is_private(piece, variable) })
    and (every source in others {
      every variable in source.variables { not is_private(piece, variable) }
    })
    and every pair in bound.pairs { not is_private(piece, pair.variable) }
}

// A piece's stored totals can stand in for its sources.
pub proof fn look_up_piece(
  piece: Piece,
  stored: [Counted],
  whole: Goal,
  outer: Goal,
  others: [Source],
  tables: Tables,
  bound: Bindings,
) {
  require splits_off(piece, whole, outer, others, bound), piece.is_held_by(stored, tables)
  claim total(whole, piece.sources + others, tables, bound)
    == stored.sum(entry => entry.copies * at_key(piece, outer, others, tables, bound, entry.row))

  rows = joined_rows(piece, piece.sources, tables, Bindings {}, 1)
  keys_fit(piece, piece.sources, tables, Bindings {}, 1)
  prove every item in stored + rows {
    copies_of(stored, item.row) == copies_of(rows, item.row)
  } by {
    rows_add_up(piece, piece.sources, tables, Bindings {}, 1, item.row)
  }

  joins.same_copies_same_sum(stored, rows, key => at_key(piece, outer, others, tables, bound, key))
  rows_stand_in(piece, piece.sources, Bindings {}, 1, whole, outer, others, tables, bound)
}

pub spec fn at_key(
  piece: Piece,
  outer: Goal,
  others: [Source],
  tables: Tables,
  bound: Bindings,
  key: [Value],
) -> Int {
  total(outer, others, tables, bound.plus(bind(piece.keys, key)))
}

// The key and the amount of each of the piece's joined rows, before those with one key are added
// up.
spec fn joined_rows(
  piece: Piece,
  sources: [Source],
  tables: Tables,
  taken: Bindings,
  copies: Int,
) -> [Counted] {
  decreases sources.size

  if sources.size == 0 {
    amount = if taken.agree() { weight(piece, taken) } else { 0 }
    return [Counted { row: taken.values(piece.keys), copies: copies * amount }]
  }

  tables.rows(sources[0].table).flat_map(next => {
    joined_rows(
      piece,
      sources[1..],
      tables,
      taken.plus(bind(sources[0].variables, next.row)),
      copies * next.copies,
    )
  })
}

proof fn keys_fit(piece: Piece, sources: [Source], tables: Tables, taken: Bindings, copies: Int) {
  decreases sources.size
  claim every item in joined_rows(piece, sources, tables, taken, copies) {
    item.row.size == piece.keys.size
  }

  if sources.size > 0 {
    prove every next in tables.rows(sources[0].table) {
      every item in rows_after(piece, sources[0], sources[1..], tables, taken, copies, next) {
        item.row.size == piece.keys.size
      }
    } by {
      keys_fit(
        piece,
        sources[1..],
        tables,
        taken.plus(bind(sources[0].variables, next.row)),
        copies * next.copies,
      )
    }
  }
}

spec fn rows_after(
  piece: Piece,
  source: Source,
  later: [Source],
  tables: Tables,
  taken: Bindings,
  copies: Int,
  next: Counted,
) -> [Counted] {
  joined_rows(
    piece,
    later,
    tables,
    taken.plus(bind(source.variables, next.row)),
    copies * next.copies,
  )
}

proof fn sum_of_lists(
  items: [Counted],
  list: fn(Counted) -> [Counted],
  f: fn(Counted) -> Int,
  factor: Int,
  g: fn(Counted) -> Int,
) {
  require every item in items { list(item).sum(f) == factor * g(item) }
  claim items.flat_map(list).sum(f) == factor * items.sum(g)
}

proof fn rows_add_up(
  piece: Piece,
  sources: [Source],
  tables: Tables,
  taken: Bindings,
  copies: Int,
  key: [Value],
) {
  decreases sources.size
  claim copies_of(joined_rows(piece, sources, tables, taken, copies), key)
    == copies * total(piece.goal(key), sources, tables, taken)

  arithmetic.plain_gives(piece.keys, taken, key)
  if sources.size > 0 {
    (source, later, goal) = (sources[0], sources[1..], piece.goal(key))
    prove every next in tables.rows(source.table) {
      copies_of(rows_after(piece, source, later, tables, taken, copies, next), key)
        == copies * share(goal, source, next, later, tables, taken)
    } by {
      rows_add_up(
        piece,
        later,
        tables,
        taken.plus(bind(source.variables, next.row)),
        copies * next.copies,
        key,
      )
    }

    sum_of_lists(
      tables.rows(source.table),
      next => rows_after(piece, source, later, tables, taken, copies, next),
      item => if item.row == key { item.copies } else { 0 },
      copies,
      next => share(goal, source, next, later, tables, taken),
    )
  }
}

spec fn covers(piece: Piece, sources: [Source], taken: Bindings) -> Bool {
  piece.goal([]).is_closed(sources, taken)
    and (every pair in taken.pairs { has_variable(piece.sources, pair.variable) })
    and every source in sources { piece.sources.has(source) }
}

proof fn rows_stand_in(
  piece: Piece,
  sources: [Source],
  taken: Bindings,
  copies: Int,
  whole: Goal,
  outer: Goal,
  others: [Source],
  tables: Tables,
  bound: Bindings,
) {
  require splits_off(piece, whole, outer, others, bound), covers(piece, sources, taken)
  decreases sources.size
  claim joined_rows(piece, sources, tables, taken, copies)
      .sum(item => item.copies * at_key(piece, outer, others, tables, bound, item.row))
    == copies * total(whole, sources + others, tables, bound.plus(taken))

  if sources.size == 0 {
    key = bind(piece.keys, taken.values(piece.keys))
    key_stands_in(piece, taken, whole, outer, others, tables, bound)
    joins.bound_in_any_order(whole, others, tables, bound.plus(taken), taken.plus(bound))
    joins.bound_in_any_order(outer, others, tables, bound.plus(key), key.plus(bound))
    prove sources + others == others
  } else {
    (source, later) = (sources[0], sources[1..])
    prove (sources + others)[0] == source and (sources + others)[1..] == later + others
    prove every next in tables.rows(source.table) {
      rows_after(piece, source, later, tables, taken, copies, next)
          .sum(item => item.copies * at_key(piece, outer, others, tables, bound, item.row))
        == copies * share(whole, source, next, later + others, tables, bound.plus(taken))
    } by {
      row = bind(source.variables, next.row)
      joins.stays_closed(piece.goal([]), sources, taken, next.row)
      rows_stand_in(
        piece,
        later,
        taken.plus(row),
        copies * next.copies,
        whole,
        outer,
        others,
        tables,
        bound,
      )
      prove bound.plus(taken.plus(row)) == bound.plus(taken).plus(row)
    }

    sum_of_lists(
      tables.rows(source.table),
      next => rows_after(piece, source, later, tables, taken, copies, next),
      item => item.copies * at_key(piece, outer, others, tables, bound, item.row),
      copies,
      next => share(whole, source, next, later + others, tables, bound.plus(taken)),
    )
  }
}

// The rest of the join only needs the key of a row that the piece has joined.
proof fn key_stands_in(
  piece: Piece,
  taken: Bindings,
  whole: Goal,
  outer: Goal,
  others: [Source],
  tables: Tables,
  bound: Bindings,
) {
  require splits_off(piece, whole, outer, others, bound), covers(piece, [], taken)
  decreases others.size

  spec key = bind(piece.keys, taken.values(piece.keys))
  spec amount = if taken.agree() { weight(piece, taken) } else { 0 }
  claim total(whole, others, tables, taken.plus(bound))
    == amount * total(outer, others, tables, key.plus(bound))

  if others.size == 0 {
    one_joined_row(piece, taken, whole, outer, bound)
  } else {
    (source, later, factor, keyed) = (others[0], others[1..], amount, key.plus(bound))
    prove every next in tables.rows(source.table) {
      share(whole, source, next, later, tables, taken.plus(bound))
        == factor * share(outer, source, next, later, tables, keyed)
    } by {
      row = bind(source.variables, next.row)
      key_stands_in(piece, taken, whole, outer, later, tables, bound.plus(row))
    }

    sum_scaled(
      tables.rows(source.table),
      factor,
      next => share(outer, source, next, later, tables, keyed),
      next => share(whole, source, next, later, tables, taken.plus(bound)),
    )
  }
}

proof fn one_joined_row(piece: Piece, taken: Bindings, whole: Goal, outer: Goal, bound: Bindings) {
  require splits_off(piece, whole, outer, [], bound), covers(piece, [], taken)

  spec key = bind(piece.keys, taken.values(piece.keys))
  spec full = taken.plus(bound)
  spec keyed = key.plus(bound)
  claim full.agree() == (taken.agree() and keyed.agree())
  claim whole.amount(full) == weight(piece, taken) * outer.amount(keyed)

  prove every pair in full.pairs {
    full.value(pair.variable)
      == if taken.binds(pair.variable) {
        taken.value(pair.variable)
      } else {
        bound.value(pair.variable)
      }
  }

  prove every pair in keyed.pairs { keyed.value(pair.variable) == full.value(pair.variable) } by {
    same_outside(piece, taken, bound, pair.variable)
  }

  joins.goal_reads_its_variables(outer, full, keyed)
  joins.goal_reads_its_variables(piece.goal([]), full, taken)
}

proof fn same_outside(piece: Piece, taken: Bindings, bound: Bindings, variable: Int) {
  require covers(piece, [], taken), not is_private(piece, variable)

  spec key = bind(piece.keys, taken.values(piece.keys))
  claim key.plus(bound).value(variable) == taken.plus(bound).value(variable)

  first_value_wins(taken, bound, variable)
  first_value_wins(key, bound, variable)
}
