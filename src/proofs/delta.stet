// Why the deltas add up to the change in a total.
part of delta

spec fn all_choices(sources: [Source], table: Int) -> [[Bool]] {
  claim every chosen in result { chosen.size == sources.size }

  last = sources.last() else return [[]]
  earlier = all_choices(sources[..sources.size - 1], table)
  kept = earlier.map(chosen => chosen + [false])
  if last.table == table { kept + earlier.map(chosen => chosen + [true]) } else { kept }
}

spec fn unchosen(sources: [Source], chosen: [Bool]) -> [Source] {
  claim if chosen.size == sources.size {
    result.size == sources.size - chosen.count(is_chosen => is_chosen)
  }

  claim every source in result { sources.has(source) }

  if sources.size == 0 or chosen.size != sources.size { return [] }
  last = sources.size - 1
  earlier = unchosen(sources[..last], chosen[..last])
  if chosen[last] { earlier } else { earlier + [sources[last]] }
}

spec fn pins_for(variables: List<Int>) -> [Pin] {
  range_list(0, variables.size).map(column => Pin { variable: variables[column], column })
}

spec fn pins_of(sources: [Source], chosen: [Bool]) -> [Pin] {
  if sources.size == 0 or chosen.size != sources.size { return [] }
  last = sources.size - 1
  earlier = pins_of(sources[..last], chosen[..last])
  if chosen[last] { earlier + pins_for(sources[last].variables) } else { earlier }
}

spec fn pinned(pins: [Pin], row: [Value]) -> Bindings {
  Bindings {
    pairs: pins.map(pin => Binding { variable: pin.variable, value: cell(row, pin.column) }),
  }
}

// The share of the new total that has the changed row in the chosen sources, and old rows
// elsewhere.
spec fn case_total(
  goal: Goal,
  sources: [Source],
  chosen: [Bool],
  event: Event,
  bound: Bindings,
) -> Int {
  opaque

  sign_after(chosen.count(is_chosen => is_chosen), event) * total(
    goal,
    unchosen(sources, chosen),
    event.before,
    bound.plus(pinned(pins_of(sources, chosen), event.row)),
  )
}

spec fn added_by_case(goal: Goal, sources: [Source], chosen: [Bool], event: Event) -> Int {
  if chosen.count(is_chosen => is_chosen) == 0 {
    0
  } else {
    case_total(goal, sources, chosen, event, Bindings {})
  }
}

spec fn case_share(
  goal: Goal,
  earlier: [Source],
  last: Source,
  chosen: [Bool],
  event: Event,
  bound: Bindings,
  taken: Counted,
) -> Int {
  taken.copies
    * case_total(goal, earlier, chosen, event, bound.plus(bind(last.variables, taken.row)))
}

proof fn last_is_kept(
  goal: Goal,
  earlier: [Source],
  last: Source,
  chosen: [Bool],
  event: Event,
  bound: Bindings,
) {
  require chosen.size == earlier.size
  claim case_total(goal, earlier + [last], chosen + [false], event, bound)
    == event.before.rows(last.table)
      .sum(taken => case_share(goal, earlier, last, chosen, event, bound, taken))

  (others, pins) = (unchosen(earlier, chosen), pinned(pins_of(earlier, chosen), event.row))
  sign = sign_after(chosen.count(is_chosen => is_chosen), event)
  prove unchosen(earlier + [last], chosen + [false]) == others + [last]
  prove pins_of(earlier + [last], chosen + [false]) == pins_of(earlier, chosen)
  prove (others + [last]).without(others.size) == others
  joins.start_from(others.size, goal, others + [last], event.before, bound.plus(pins))
  prove every taken in event.before.rows(last.table) {
    case_share(goal, earlier, last, chosen, event, bound, taken)
      == sign * share(goal, last, taken, others, event.before, bound.plus(pins))
  } by {
    row = bind(last.variables, taken.row)
    joins.bound_in_any_order(
      goal,
      others,
      event.before,
      bound.plus(pins).plus(row),
      bound.plus(row).plus(pins),
    )
  }

  sum_scaled(
    event.before.rows(last.table),
    sign,
    taken => share(goal, last, taken, others, event.before, bound.plus(pins)),
    taken => case_share(goal, earlier, last, chosen, event, bound, taken),
  )
}

proof fn last_is_replaced(
  goal: Goal,
  earlier: [Source],
  last: Source,
  chosen: [Bool],
  event: Event,
  bound: Bindings,
) {
  require chosen.size == earlier.size
  claim case_total(goal, earlier + [last], chosen + [true], event, bound)
    == event.sign()
      * case_total(goal, earlier, chosen, event, bound.plus(bind(last.variables, event.row)))

  (others, pins) = (unchosen(earlier, chosen), pinned(pins_of(earlier, chosen), event.row))
  row = bind(last.variables, event.row)
  prove pinned(pins_of(earlier + [last], chosen + [true]), event.row) == pins.plus(row)
  joins.bound_in_any_order(
    goal,
    others,
    event.before,
    bound.plus(pins.plus(row)),
    bound.plus(row).plus(pins),
  )
}

// The last source has its old rows, and the changed row too if that's in its table.
proof fn last_source_changes(
  goal: Goal,
  earlier: [Source],
  last: Source,
  event: Event,
  bound: Bindings,
) {
  require event.changes(event.table, event.row.size)

  spec changed = Counted { row: event.row, copies: event.sign() }
  claim total(goal, earlier + [last], event.after, bound)
    == event.before.rows(last.table)
        .sum(taken => share(goal, last, taken, earlier, event.after, bound))
      + if last.table == event.table {
        share(goal, last, changed, earlier, event.after, bound)
      } else {
        0
      }

  prove (earlier + [last]).without(earlier.size) == earlier
  joins.start_from(earlier.size, goal, earlier + [last], event.after, bound)
  if last.table == event.table {
    joins.same_copies_same_sum(
      event.after.rows(last.table),
      event.before.rows(last.table) + [changed],
      row => total(goal, earlier, event.after, bound.plus(bind(last.variables, row))),
    )
  } else {
    prove event.after.rows(last.table) == event.before.rows(last.table)
  }
}

proof fn cases_add_up(goal: Goal, sources: [Source], event: Event, bound: Bindings) {
  require event.changes(event.table, event.row.size)
  decreases sources.size
  claim total(goal, sources, event.after, bound) == all_choices(sources, event.table)
    .sum(chosen => case_total(goal, sources, chosen, event, bound))

  if sources.size == 0 {
    prove bound.plus(pinned([], event.row)) == bound
    unfold case_total(goal, sources, [], event, bound)
  } else {
    (earlier, last) = (sources[..sources.size - 1], sources[sources.size - 1])
    (rows, shorter) = (event.before.rows(last.table), all_choices(earlier, event.table))
    prove sources == earlier + [last]
    last_source_changes(goal, earlier, last, event, bound)

    prove every taken in rows {
      share(goal, last, taken, earlier, event.after, bound)
        == shorter.sum(chosen => case_share(goal, earlier, last, chosen, event, bound, taken))
    } by {
      more = bound.plus(bind(last.variables, taken.row))
      cases_add_up(goal, earlier, event, more)
      sum_scaled(
        shorter,
        taken.copies,
        chosen => case_total(goal, earlier, chosen, event, more),
        chosen => case_share(goal, earlier, last, chosen, event, bound, taken),
      )
    }

    prove every chosen in shorter {
      case_total(goal, sources, chosen + [false], event, bound)
        == rows.sum(taken => case_share(goal, earlier, last, chosen, event, bound, taken))
    } by {
      last_is_kept(goal, earlier, last, chosen, event, bound)
    }

    sum_by_rows_or_columns(
      rows,
      shorter,
      (taken, chosen) => case_share(goal, earlier, last, chosen, event, bound, taken),
      taken => share(goal, last, taken, earlier, event.after, bound),
      chosen => case_total(goal, sources, chosen + [false], event, bound),
    )

    with_row = bound.plus(bind(last.variables, event.row))
    cases_add_up(goal, earlier, event, with_row)
    prove every chosen in shorter {
      case_total(goal, sources, chosen + [true], event, bound)
        == event.sign() * case_total(goal, earlier, chosen, event, with_row)
    } by {
      last_is_replaced(goal, earlier, last, chosen, event, bound)
    }

    sum_scaled(
      shorter,
      event.sign(),
      chosen => case_total(goal, earlier, chosen, event, with_row),
      chosen => case_total(goal, sources, chosen + [true], event, bound),
    )
  }
}

// Only the first choice replaces nothing.
proof fn first_choice(sources: [Source], table: Int) {
  decreases sources.size

  spec all = all_choices(sources, table)
  claim all.size > 0 and unchosen(sources, all[0]) == sources and pins_of(sources, all[0]).size == 0
  claim every at, chosen in all { (chosen.count(is_chosen => is_chosen) == 0) == (at == 0) }

  if sources.size > 0 { first_choice(sources[..sources.size - 1], table) }
}

proof fn old_total_plus_cases(goal: Goal, sources: [Source], event: Event) {
  require event.changes(event.table, event.row.size)

  spec all = all_choices(sources, event.table)
  claim total(goal, sources, event.after, Bindings {})
    == total(goal, sources, event.before, Bindings {})
      + all.sum(chosen => added_by_case(goal, sources, chosen, event))

  cases_add_up(goal, sources, event, Bindings {})
  first_choice(sources, event.table)
  prove Bindings {}.plus(pinned(pins_of(sources, all[0]), event.row)) == Bindings {}
  prove case_total(goal, sources, all[0], event, Bindings {})
    == total(goal, sources, event.before, Bindings {})
}

spec fn maps_pins(pins: [Pin], renaming: Renaming) -> Bool {
  (every pin in pins { renaming.has(pin.variable) }) and every variable, column in renaming {
    any pin in pins { pin.variable == variable and pin.column == column }
  }
}

spec fn equates_pins(pins: [Pin], renaming: Renaming, equalities: [Condition]) -> Bool {
  (every equality in equalities {
    every variable in tested_by(equality) {
      any pin in pins { pin.column == variable }
    }
  })
    and every values: Bindings {
      all_true(equalities, values) == pins_agree(pins, renaming, values)
    }
}

spec fn pins_agree(pins: [Pin], renaming: Renaming, values: Bindings) -> Bool {
  every pin in pins {
    values.value(pin.column) == values.value(renaming.get(pin.variable) else 0)
  }
}

spec fn extends(renaming: Renaming, to_columns: Renaming, remaining: [Source], width: Int) -> Bool {
  (every variable, column in to_columns { renaming.get(variable) == column })
    and every variable, new in renaming {
      to_columns.get(variable) == new
        or (variable >= 0
          and new == width + variable
          and has_variable(remaining, variable)
          and not to_columns.has(variable))
    }
}

spec fn is_substituted(
  inner: Query,
  renamed: Query,
  rest: Query,
  pins: [Pin],
  to_columns: Renaming,
  renaming: Renaming,
  equalities: [Condition],
  width: Int,
) -> Bool {
  maps_pins(pins, to_columns)
    and equates_pins(pins, to_columns, equalities)
    and (every pin in pins { 0 <= pin.column < width })
    and extends(renaming, to_columns, inner.sources, width)
    and joins.are_renamed(inner.sources, renamed.sources, renaming)
    and (every variable in inner.used() { renaming.has(variable) })
    and (every variable in renamed.used() { is_new(variable, renaming) })
    and rest.keys == renamed.keys
    and rest.sources == renamed.sources
    and rest.terms == renamed.terms
    and rest.conditions == renamed.conditions + equalities
}

proof fn stays_in_scope(
  inner: Query,
  renamed: Query,
  rest: Query,
  pins: [Pin],
  to_columns: Renaming,
  renaming: Renaming,
  equalities: [Condition],
  width: Int,
) {
  require is_substituted(inner, renamed, rest, pins, to_columns, renaming, equalities, width)
  claim has_all_variables(rest, width)

  prove every _, new in renaming { 0 <= new < width or has_variable(renamed.sources, new) }
}

proof fn substitution(
  inner: Query,
  renamed: Query,
  rest: Query,
  pins: [Pin],
  to_columns: Renaming,
  renaming: Renaming,
  equalities: [Condition],
  key: Row,
  tables: Tables,
  row: [Value],
) {
  require is_substituted(inner, renamed, rest, pins, to_columns, renaming, equalities, row.size)
  require inner.goal(key).is_renamed(renamed.goal(key), renaming)
  claim total(rest.goal(key), rest.sources, tables, of_row(row))
    == total(inner.goal(key), inner.sources, tables, pinned(pins, row))

  (bound, columns) = (pinned(pins, row), of_row(row))
  is_met = pins_agree(pins, to_columns, columns)
  prove every values: Bindings {
    if values.meets(columns) { all_true(equalities, values) == is_met }
  } by {
    prove every column in 0..row.size { values.value(column) == columns.value(column) }
  }

  if is_met {
    joins.same_amounts_same_total(rest.goal(key), renamed.goal(key), rest.sources, tables, columns)
    prove every values: Bindings {
      if values.meets(bound) { joins.fits_renamed(values, columns, renaming) }
    } by {
      prove every variable, new in renaming {
        new >= row.size or values.value(variable) == cell(row, new)
      }
    }

    joins.renaming_keeps_total(
      inner.goal(key),
      inner.sources,
      bound,
      renamed.goal(key),
      rest.sources,
      columns,
      renaming,
      tables,
    )
  } else {
    joins.no_amounts_no_total(rest.goal(key), rest.sources, tables, columns)
    joins.no_join_no_total(inner.goal(key), inner.sources, tables, bound)
  }
}
