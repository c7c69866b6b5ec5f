// Why a sum over a row view's rows is a sum over the joined rows of each of its parts.
part of row_views

// One way to take a row from each of some sources.
pub spec data Joined { values: Bindings, copies: Int }

pub spec fn Joined.with_row(self, source: Source, taken: Counted) -> Joined {
  Joined { values: @values.plus(bind(source.variables, taken.row)), copies: @copies * taken.copies }
}

pub spec fn Joined.passes(self, part: Part) -> Bool {
  @values.agree() and all_true(part.conditions, @values)
}

pub spec fn Joined.share(self, goal: Goal, others: [Source], tables: Tables) -> Int {
  @copies * total(goal, others, tables, @values)
}

pub spec fn ways_on(start: Joined, sources: [Source], tables: Tables) -> [Joined] {
  decreases sources.size

  if sources.size == 0 { return [start] }
  tables.rows(sources[0].table)
    .flat_map(taken => ways_on(start.with_row(sources[0], taken), sources[1..], tables))
}

pub spec fn nothing_taken() -> Joined { Joined { values: Bindings {}, copies: 1 } }

pub spec fn joined_rows(part: Part, tables: Tables) -> [Joined] {
  ways_on(nothing_taken(), part.sources, tables)
}

proof fn sum_of_lists<T: Exact, U: Exact>(
  items: [T],
  list: fn(T) -> [U],
  f: fn(U) -> Int,
  g: fn(T) -> Int,
) {
  require every item in items { list(item).sum(f) == g(item) }
  claim items.flat_map(list).sum(f) == items.sum(g)
}

pub proof fn join_in_two(
  goal: Goal,
  start: Joined,
  sources: [Source],
  others: [Source],
  tables: Tables,
) {
  decreases sources.size
  claim ways_on(start, sources, tables).sum(way => way.share(goal, others, tables))
    == start.share(goal, sources + others, tables)

  if sources.size == 0 {
    prove sources + others == others
  } else {
    (source, later) = (sources[0], sources[1..])
    prove (sources + others)[0] == source and (sources + others)[1..] == later + others
    prove every taken in tables.rows(source.table) {
      ways_on(start.with_row(source, taken), later, tables)
          .sum(way => way.share(goal, others, tables))
        == start.with_row(source, taken).share(goal, later + others, tables)
    } by {
      join_in_two(goal, start.with_row(source, taken), later, others, tables)
    }

    sum_of_lists(
      tables.rows(source.table),
      taken => ways_on(start.with_row(source, taken), later, tables),
      way => way.share(goal, others, tables),
      taken => start.with_row(source, taken).share(goal, later + others, tables),
    )
    sum_scaled(
      tables.rows(source.table),
      start.copies,
      taken => joins.share(goal, source, taken, later + others, tables, start.values),
      taken => start.with_row(source, taken).share(goal, later + others, tables),
    )
  }
}

pub spec fn Joined.is_from(self, sources: [Source]) -> Bool {
  @copies > 0 and every pair in @values.pairs { has_variable(sources, pair.variable) }
}

pub proof fn ways_are_from(all: [Source], start: Joined, sources: [Source], tables: Tables) {
  require are_positive(tables), start.is_from(all), every source in sources { all.has(source) }
  decreases sources.size
  claim every way in ways_on(start, sources, tables) { way.is_from(all) }

  if sources.size > 0 {
    prove every taken in tables.rows(sources[0].table) {
      every way in ways_on(start.with_row(sources[0], taken), sources[1..], tables) {
        way.is_from(all)
      }
    } by {
      ways_are_from(all, start.with_row(sources[0], taken), sources[1..], tables)
    }
  }
}

// The one of `rows` that a part selects from this joined row. It has no copies if there isn't one.
pub spec fn Joined.selected(self, part: Part, rows: [Counted]) -> Counted {
  opaque

  claim result.copies == 0
    or (result.copies == @copies
      and @passes(part)
      and all_give(part.items, @values, result.row)
      and any counted in rows { counted.row == result.row })
  claim every counted in rows {
    if @passes(part) and all_give(part.items, @values, counted.row) { result.copies == @copies }
  }

  found = rows.first_where(counted => all_give(part.items, @values, counted.row))
  if @passes(part) and found is some(counted) {
    Counted { row: counted.row, copies: @copies }
  } else {
    Counted { row: [], copies: 0 }
  }
}

pub spec fn selected_by(part: Part, rows: [Counted], tables: Tables) -> [Counted] {
  joined_rows(part, tables).map(way => way.selected(part, rows))
}

pub spec fn has_all_of(rows: [Counted], part: Part, tables: Tables) -> Bool {
  every way in joined_rows(part, tables) {
    way.selected(part, rows).copies == way.passing_copies(part)
  }
}

pub spec fn Joined.passing_copies(self, part: Part) -> Int {
  if @passes(part) { @copies } else { 0 }
}

proof fn selects_its_copies(part: Part, rows: [Counted], tables: Tables, row: [Value]) {
  spec is_listed = any counted in rows { counted.row == row }
  claim copies_of(selected_by(part, rows, tables), row)
    == if is_listed { fresh(grouped(part), 0, row, tables) } else { 0 }

  goal = goal_of(grouped(part), 0, row)
  join_in_two(goal, nothing_taken(), part.sources, [], tables)
  prove every way in joined_rows(part, tables) {
    (if way.selected(part, rows).row == row { way.selected(part, rows).copies } else { 0 })
      == if is_listed { way.share(goal, [], tables) } else { 0 }
  } by {
    prove total(goal, [], tables, way.values)
      == if way.passes(part) and all_give(part.items, way.values, row) { 1 } else { 0 }
    if all_give(part.items, way.values, row) {
      arithmetic.give_one_row(part.items, way.values, row, way.selected(part, rows).row)
    }
  }
}

proof fn gives_no_other_row(part: Part, rows: [Counted], tables: Tables, row: [Value]) {
  require has_all_of(rows, part, tables)
  claim fresh(grouped(part), 0, row, tables) == 0 or any counted in rows { counted.row == row }

  if any counted in rows { counted.row == row } { return }
  join_in_two(goal_of(grouped(part), 0, row), nothing_taken(), part.sources, [], tables)
  prove part.sources + [] == part.sources
  prove every way in joined_rows(part, tables) {
    way.share(goal_of(grouped(part), 0, row), [], tables) == 0
  } by {
    if all_give(part.items, way.values, row) {
      arithmetic.give_one_row(part.items, way.values, row, way.selected(part, rows).row)
    }
  }
}

proof fn no_item_falls_short<T: Exact>(items: [T], f: fn(T) -> Int, g: fn(T) -> Int) {
  require every item in items { f(item) <= g(item) }
  decreases items.size
  claim items.sum(f) <= items.sum(g)
  claim items.sum(f) < items.sum(g) or every item in items { f(item) == g(item) }

  if items.size > 0 { no_item_falls_short(items[..items.size - 1], f, g) }
}

spec fn selected_count(part: Part, rows: [Counted], tables: Tables) -> Int {
  selected_by(part, rows, tables).sum(counted => counted.copies)
}

proof fn selects_no_more(part: Part, rows: [Counted], tables: Tables) {
  require are_positive(tables)
  claim selected_count(part, rows, tables) <= row_count(grouped(part), tables)
  claim selected_count(part, rows, tables) < row_count(grouped(part), tables)
    or has_all_of(rows, part, tables)

  join_in_two(counting(part.conditions), nothing_taken(), part.sources, [], tables)
  prove part.sources + [] == part.sources
  ways_are_from(part.sources, nothing_taken(), part.sources, tables)
  prove every way in joined_rows(part, tables) {
    way.share(counting(part.conditions), [], tables) == way.passing_copies(part)
  }

  no_item_falls_short(
    joined_rows(part, tables),
    way => way.selected(part, rows).copies,
    way => way.share(counting(part.conditions), [], tables),
  )
}

pub spec fn sum_over(rows: [Counted], f: fn([Value]) -> Int) -> Int {
  rows.sum(counted => counted.copies * f(counted.row))
}

pub proof fn part_by_part(rows: [Counted], parts: [Part], tables: Tables, f: fn([Value]) -> Int) {
  require are_positive(tables), are_rows_of(rows, parts, tables)
  claim every part in parts { has_all_of(rows, part, tables) }
  claim sum_over(rows, f) == parts.sum(part => sum_over(selected_by(part, rows, tables), f))

  all = parts.flat_map(part => selected_by(part, rows, tables))
  prove every item in rows + all { copies_of(rows, item.row) == copies_of(all, item.row) } by {
    is_listed = any counted in rows { counted.row == item.row }
    prove every part in parts {
      copies_of(selected_by(part, rows, tables), item.row)
        == if is_listed { fresh(grouped(part), 0, item.row, tables) } else { 0 }
    } by {
      selects_its_copies(part, rows, tables, item.row)
    }

    sum_of_lists(
      parts,
      part => selected_by(part, rows, tables),
      counted => if counted.row == item.row { counted.copies } else { 0 },
      part => copies_of(selected_by(part, rows, tables), item.row),
    )
  }

  joins.same_copies_same_sum(rows, all, f)
  sum_of_lists(
    parts,
    part => selected_by(part, rows, tables),
    counted => counted.copies * f(counted.row),
    part => sum_over(selected_by(part, rows, tables), f),
  )

  // The view has as many rows as its parts give, so none of theirs can be missing from it.
  joins.same_copies_same_sum(rows, all, _ => 1)
  sum_of_lists(
    parts,
    part => selected_by(part, rows, tables),
    counted => counted.copies,
    part => selected_count(part, rows, tables),
  )
  prove every part in parts {
    selected_count(part, rows, tables) <= row_count(grouped(part), tables)
      and (selected_count(part, rows, tables) < row_count(grouped(part), tables)
        or has_all_of(rows, part, tables))
  } by {
    selects_no_more(part, rows, tables)
  }
}
