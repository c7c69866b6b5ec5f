// Why a total is a sum over a list of joined rows, for the proofs that regroup those rows.
part of joins

// One way to take a row from each of some sources.
pub spec data Joined { values: Bindings, copies: Int }

spec fn Joined.with_row(self, source: Source, taken: Counted) -> Joined {
  Joined { values: @values.plus(bind(source.variables, taken.row)), copies: @copies * taken.copies }
}

pub spec fn Joined.share(self, goal: Goal, others: [Source], tables: Tables) -> Int {
  @copies * total(goal, others, tables, @values)
}

spec fn ways_on(start: Joined, sources: [Source], tables: Tables) -> [Joined] {
  decreases sources.size

  if sources.size == 0 { return [start] }
  tables.rows(sources[0].table)
    .flat_map(taken => ways_on(start.with_row(sources[0], taken), sources[1..], tables))
}

spec fn nothing_taken() -> Joined { Joined { values: Bindings {}, copies: 1 } }

pub spec fn joined_rows(sources: [Source], tables: Tables) -> [Joined] {
  ways_on(nothing_taken(), sources, tables)
}

// The same rows, taken after the values in `bound`.
pub spec fn Joined.after(self, bound: Bindings) -> Joined {
  Joined { values: bound.plus(@values), copies: @copies }
}

pub proof fn sum_of_lists<T: Exact, U: Exact>(
  items: [T],
  list: fn(T) -> [U],
  f: fn(U) -> Int,
  g: fn(T) -> Int,
) {
  require every item in items { list(item).sum(f) == g(item) }
  claim items.flat_map(list).sum(f) == items.sum(g)
}

proof fn ways_add_up(
  goal: Goal,
  start: Joined,
  sources: [Source],
  others: [Source],
  tables: Tables,
  bound: Bindings,
) {
  decreases sources.size
  claim ways_on(start, sources, tables).sum(way => way.after(bound).share(goal, others, tables))
    == start.after(bound).share(goal, sources + others, tables)

  if sources.size == 0 {
    prove sources + others == others
  } else {
    (source, later, from) = (sources[0], sources[1..], start.after(bound))
    prove (sources + others)[0] == source and (sources + others)[1..] == later + others
    prove every taken in tables.rows(source.table) {
      ways_on(start.with_row(source, taken), later, tables)
          .sum(way => way.after(bound).share(goal, others, tables))
        == from.with_row(source, taken).share(goal, later + others, tables)
    } by {
      ways_add_up(goal, start.with_row(source, taken), later, others, tables, bound)
      prove start.with_row(source, taken).after(bound) == from.with_row(source, taken)
    }

    sum_of_lists(
      tables.rows(source.table),
      taken => ways_on(start.with_row(source, taken), later, tables),
      way => way.after(bound).share(goal, others, tables),
      taken => from.with_row(source, taken).share(goal, later + others, tables),
    )
    sum_scaled(
      tables.rows(source.table),
      from.copies,
      taken => share(goal, source, taken, later + others, tables, from.values),
      taken => from.with_row(source, taken).share(goal, later + others, tables),
    )
  }
}

// Some of a join's sources can be joined by themselves first, and then to the others.
pub proof fn join_in_two_after(
  goal: Goal,
  sources: [Source],
  others: [Source],
  tables: Tables,
  bound: Bindings,
) {
  claim joined_rows(sources, tables).sum(way => way.after(bound).share(goal, others, tables))
    == total(goal, sources + others, tables, bound)

  ways_add_up(goal, nothing_taken(), sources, others, tables, bound)
}

pub proof fn join_in_two(goal: Goal, sources: [Source], others: [Source], tables: Tables) {
  claim joined_rows(sources, tables).sum(way => way.share(goal, others, tables))
    == total(goal, sources + others, tables, Bindings {})

  join_in_two_after(goal, sources, others, tables, Bindings {})
  prove every way in joined_rows(sources, tables) { way.after(Bindings {}) == way }
}

// Whether it has values for just the variables of these sources.
pub spec fn Joined.is_from(self, sources: [Source]) -> Bool {
  (every pair in @values.pairs { has_variable(sources, pair.variable) })
    and every source in sources {
      every variable in source.variables { @values.binds(variable) }
    }
}

proof fn ways_are_from(done: [Source], start: Joined, sources: [Source], tables: Tables) {
  require start.is_from(done)
  decreases sources.size
  claim every way in ways_on(start, sources, tables) {
    way.is_from(done + sources) and if start.copies > 0 and are_positive(tables) { way.copies > 0 }
  }

  if sources.size > 0 {
    (source, later) = (sources[0], sources[1..])
    prove every taken in tables.rows(source.table) {
      every way in ways_on(start.with_row(source, taken), later, tables) {
        way.is_from(done + sources)
          and if start.copies > 0 and are_positive(tables) { way.copies > 0 }
      }
    } by {
      ways_are_from(done + [source], start.with_row(source, taken), later, tables)
    }
  }
}

pub proof fn joined_rows_are_from(sources: [Source], tables: Tables) {
  claim every way in joined_rows(sources, tables) {
    way.is_from(sources) and if are_positive(tables) { way.copies > 0 }
  }

  ways_are_from([], nothing_taken(), sources, tables)
}
