// Why a sum over a row view's rows is a sum over the joined rows of each of its parts.
part of row_views

pub spec fn passes(way: Joined, part: Part) -> Bool {
  way.values.agree() and all_true(part.conditions, way.values)
}

// The one of `rows` that a part selects from this joined row. It has no copies if there isn't one.
pub spec fn selected(way: Joined, part: Part, rows: [Counted]) -> Counted {
  opaque

  claim result.copies == 0
    or (result.copies == way.copies
      and passes(way, part)
      and all_give(part.items, way.values, result.row)
      and any counted in rows { counted.row == result.row })
  claim every counted in rows {
    if passes(way, part) and all_give(part.items, way.values, counted.row) {
      result.copies == way.copies
    }
  }

  found = rows.first_where(counted => all_give(part.items, way.values, counted.row))
  if passes(way, part) and found is some(counted) {
    Counted { row: counted.row, copies: way.copies }
  } else {
    Counted { row: [], copies: 0 }
  }
}

pub spec fn selected_by(part: Part, rows: [Counted], tables: Tables) -> [Counted] {
  joined_rows(part.sources, tables).map(way => selected(way, part, rows))
}

pub spec fn has_all_of(rows: [Counted], part: Part, tables: Tables) -> Bool {
  every way in joined_rows(part.sources, tables) {
    selected(way, part, rows).copies == passing_copies(way, part)
  }
}

pub spec fn passing_copies(way: Joined, part: Part) -> Int {
  if passes(way, part) { way.copies } else { 0 }
}

proof fn selects_its_copies(part: Part, rows: [Counted], tables: Tables, row: [Value]) {
  spec is_listed = any counted in rows { counted.row == row }
  claim copies_of(selected_by(part, rows, tables), row)
    == if is_listed { fresh(grouped(part), 0, row, tables) } else { 0 }

  goal = goal_of(grouped(part), 0, row)
  join_in_two(goal, part.sources, [], tables)
  prove every way in joined_rows(part.sources, tables) {
    (if selected(way, part, rows).row == row { selected(way, part, rows).copies } else { 0 })
      == if is_listed { way.share(goal, [], tables) } else { 0 }
  } by {
    if all_give(part.items, way.values, row) {
      arithmetic.give_one_row(part.items, way.values, row, selected(way, part, rows).row)
    }
  }
}

proof fn gives_no_other_row(part: Part, rows: [Counted], tables: Tables, row: [Value]) {
  require has_all_of(rows, part, tables)
  claim fresh(grouped(part), 0, row, tables) == 0 or any counted in rows { counted.row == row }

  if any counted in rows { counted.row == row } { return }
  join_in_two(goal_of(grouped(part), 0, row), part.sources, [], tables)
  prove every way in joined_rows(part.sources, tables) {
    way.share(goal_of(grouped(part), 0, row), [], tables) == 0
  } by {
    if all_give(part.items, way.values, row) {
      arithmetic.give_one_row(part.items, way.values, row, selected(way, part, rows).row)
    }
  }
}

proof fn no_item_falls_short<T: Exact>(items: [T], f: fn(T) -> Int, g: fn(T) -> Int) {
  require every item in items { f(item) <= g(item) }
  decreases items.size
  claim items.sum(f) <= items.sum(g)
  claim items.sum(f) < items.sum(g) or every item in items { f(item) == g(item) }

  if items.size > 0 { no_item_falls_short(items[..items.size - 1], f, g) }
}

spec fn selected_count(part: Part, rows: [Counted], tables: Tables) -> Int {
  selected_by(part, rows, tables).sum(counted => counted.copies)
}

proof fn selects_no_more(part: Part, rows: [Counted], tables: Tables) {
  require are_positive(tables)
  claim selected_count(part, rows, tables) <= row_count(grouped(part), tables)
  claim selected_count(part, rows, tables) < row_count(grouped(part), tables)
    or has_all_of(rows, part, tables)

  join_in_two(counting(part.conditions), part.sources, [], tables)
  joins.joined_rows_are_from(part.sources, tables)

  no_item_falls_short(
    joined_rows(part.sources, tables),
    way => selected(way, part, rows).copies,
    way => way.share(counting(part.conditions), [], tables),
  )
}

pub spec fn sum_over(rows: [Counted], f: fn([Value]) -> Int) -> Int {
  rows.sum(counted => counted.copies * f(counted.row))
}

pub proof fn part_by_part(rows: [Counted], parts: [Part], tables: Tables, f: fn([Value]) -> Int) {
  require are_positive(tables), are_rows_of(rows, parts, tables)
  claim every part in parts { has_all_of(rows, part, tables) }
  claim sum_over(rows, f) == parts.sum(part => sum_over(selected_by(part, rows, tables), f))

  all = parts.flat_map(part => selected_by(part, rows, tables))
  prove every item in rows + all { copies_of(rows, item.row) == copies_of(all, item.row) } by {
    is_listed = any counted in rows { counted.row == item.row }
    prove every part in parts {
      copies_of(selected_by(part, rows, tables), item.row)
        == if is_listed { fresh(grouped(part), 0, item.row, tables) } else { 0 }
    } by {
      selects_its_copies(part, rows, tables, item.row)
    }

    sum_of_lists(
      parts,
      part => selected_by(part, rows, tables),
      counted => if counted.row == item.row { counted.copies } else { 0 },
      part => copies_of(selected_by(part, rows, tables), item.row),
    )
  }

  joins.same_copies_same_sum(rows, all, f)
  sum_of_lists(
    parts,
    part => selected_by(part, rows, tables),
    counted => counted.copies * f(counted.row),
    part => sum_over(selected_by(part, rows, tables), f),
  )

  // The view has as many rows as its parts give, so none of theirs can be missing from it.
  joins.same_copies_same_sum(rows, all, _ => 1)
  sum_of_lists(
    parts,
    part => selected_by(part, rows, tables),
    counted => counted.copies,
    part => selected_count(part, rows, tables),
  )
  prove every part in parts {
    selected_count(part, rows, tables) <= row_count(grouped(part), tables)
      and (selected_count(part, rows, tables) < row_count(grouped(part), tables)
        or has_all_of(rows, part, tables))
  } by {
    selects_no_more(part, rows, tables)
  }
}
