// Derives how a query changes when one row is added to a table, or removed from it.
//
// A join is a product, so joining T to itself after adding row r gives (T + r)(T + r), which is
// TT + rT + Tr + rr. The first term is the old result. Each of the others is a Delta: a smaller
// query on the tables as they were before the change, with r in place of one or more sources.
import ./definitions { Source }
import ./expression { Condition, Renaming, Row, Value }
import ./query { Query, is_new, is_smaller, same_tables, variables_of }
import ./spec/arithmetic { all_true, tested_by }
import ./spec/bindings { Binding, Bindings, bind, cell, of_row }
import ./spec/joins { Counted, Event, Goal, Tables, has_variable, share, total }

part proofs/delta

// In `rest`, the variables below the table's width are the changed row's columns. `replaced` is how
// many sources the row stands in for. A removal is an addition of -r, so it multiplies this delta
// by -1 that many times.
pub data Delta { replaced: Int, rest: Query }

// What this delta adds to the total at `key`.
pub spec fn Delta.amount(self, key: Row, event: Event) -> Int {
  sign_after(@replaced, event)
    * total(@rest.goal(key), @rest.sources, event.before, of_row(event.row))
}

pub spec fn sign_after(replaced: Int, event: Event) -> Int {
  if replaced % 2 == 1 { event.sign() } else { 1 }
}

// Whether each variable that `rest` uses is a column of the changed row, or of one of its sources.
pub spec fn has_all_variables(rest: Query, width: Int) -> Bool {
  every variable in rest.used() {
    0 <= variable < width or has_variable(rest.sources, variable)
  }
}

pub spec fn Delta.is_smaller_than(self, sources: [Source], key_size: Int, width: Int) -> Bool {
  is_smaller(@rest.sources, sources)
    and @rest.keys.size == key_size
    and has_all_variables(@rest, width)
}

// Returns every way to choose which sources the changed row stands in for, including none of them.
fn choices(sources: [Source], table: Int) -> List<List<Bool>> {
  claim every chosen in result { chosen.size == sources.size }
  claim result == all_choices(sources, table)

  last = sources.last() else return [[]]
  earlier = choices(sources[..sources.size - 1], table)
  kept = extended(earlier, false)
  if last.table == table { kept + extended(earlier, true) } else { kept }
}

fn extended(earlier: [List<Bool>], is_chosen: Bool) -> List<List<Bool>> {
  claim result.size == earlier.size
    and every at, chosen in earlier { result[at] == chosen + [is_chosen] }

  earlier.map(chosen => copy chosen + [is_chosen])
}

// One of the variables that the changed row gives a value to.
data Pin { variable: Int, column: Int }

// Returns the variables of the chosen sources, and the other sources.
fn divide(sources: [Source], chosen: [Bool]) -> (List<Pin>, List<Source>) {
  proved require chosen.size == sources.size
  claim result.0 == pins_of(sources, chosen) and result.1 == unchosen(sources, chosen)

  var pins = List<Pin>(), remaining = List<Source>()
  for at, source in sources {
    invariant pins == pins_of(sources[..at], chosen[..at])
    invariant remaining == unchosen(sources[..at], chosen[..at])

    if chosen[at] {
      variables = source.variables
      added = List.filled_by(variables.size, column => Pin { variable: variables[column], column })
      pins.append(added)
    } else {
      remaining.push(source)
    }
  }

  (pins, remaining)
}

// Gives each pinned variable the number of its first column. One that two of the row's columns
// stand for is a join that the row has to meet itself, so this also returns those equalities.
fn rename_to_columns(pins: [Pin]) -> (Renaming, List<Condition>) {
  claim maps_pins(pins, result.0) and equates_pins(pins, result.0, result.1)

  var renaming: Renaming = Map(), equalities = List<Condition>()
  for at, pin in pins {
    invariant maps_pins(pins[..at], renaming)
    invariant equates_pins(pins[..at], renaming, equalities)

    first = renaming.get_or_insert(pin.variable, pin.column)
    if first == pin.column { continue }
    (low, high) = (min(first, pin.column), max(first, pin.column))
    equality: Condition = :compare(:equal, :variable(low), :variable(high))
    prove tested_by(equality) == [low, high]
    prove every values: Bindings {
      arithmetic.is_true(equality, values) == (values.value(first) == values.value(pin.column))
    } by {
      arithmetic.has_one_form(values.value(first), values.value(pin.column))
    }

    equalities.push_unique(equality)
  }

  (renaming, equalities)
}

fn substitute(query: Query, chosen: [Bool], width: Int) -> Query {
  proved require chosen.size == query.sources.size
  claim same_tables(result.sources, unchosen(query.sources, chosen))
  claim has_all_variables(result, width) and result.keys.size == query.keys.size
  claim every key: Row, event: Event {
    if event.row.size == width {
      total(result.goal(key), result.sources, event.before, of_row(event.row)) == total(
        query.goal(key),
        unchosen(query.sources, chosen),
        event.before,
        pinned(pins_of(query.sources, chosen), event.row),
      )
    }
  }

  (pins, remaining) = divide(query.sources, chosen)
  variables = variables_of(remaining)
  if pins.any(pin => not 0 <= pin.column < width) or variables.any(variable => variable < 0) {
    panic("a source has a variable for each of its table's columns, numbered from 0")
  }

  (to_columns, equalities) = rename_to_columns(pins)
  var renaming = copy to_columns
  for variable in variables {
    invariant extends(renaming, to_columns, remaining, width)

    if not renaming.has(variable) { renaming[variable] = width + variable }
  }

  inner = Query { ..query, sources: remaining }
  var rest = inner.renamed(renaming)
  spec renamed = rest
  rest.conditions.extend(equalities)
  proof stays_in_scope(inner, renamed, rest, pins, to_columns, renaming, equalities, width)
  prove every key: Row, event: Event {
    if event.row.size == width {
      total(rest.goal(key), rest.sources, event.before, of_row(event.row))
        == total(inner.goal(key), inner.sources, event.before, pinned(pins, event.row))
    }
  } by {
    substitution(
      inner, renamed, rest, pins, to_columns, renaming, equalities, key, event.before, event.row,
    )
  }

  rest
}

// Returns none for the choice that replaces nothing, and for one whose conditions can't be met.
fn delta_for(query: Query, chosen: [Bool], width: Int) -> Delta? {
  proved require chosen.size == query.sources.size
  claim if result is some(delta) { delta.is_smaller_than(query.sources, query.keys.size, width) }

  claim every key: Row, event: Event {
    if event.row.size == width {
      (if result is some(delta) { delta.amount(key, event) } else { 0 })
        == added_by_case(query.goal(key), query.sources, chosen, event)
    }
  }

  replaced = chosen.count(is_chosen => is_chosen)
  if replaced == 0 { return none }
  rest = substitute(query, chosen, width)
  prove every event: Event {
    Bindings {}.plus(pinned(pins_of(query.sources, chosen), event.row))
      == pinned(pins_of(query.sources, chosen), event.row)
  }

  if rest.conditions.any(condition => condition.fixed_answer() == false) {
    prove every key: Row, event: Event {
      total(rest.goal(key), rest.sources, event.before, of_row(event.row)) == 0
    } by {
      joins.no_amounts_no_total(rest.goal(key), rest.sources, event.before, of_row(event.row))
    }

    return none
  }

  Delta { replaced, rest }
}

// `width` is how many columns the table has.
pub fn derive(query: Query, table: Int, width: Int) -> List<Delta> {
  claim every delta in result { delta.is_smaller_than(query.sources, query.keys.size, width) }

  // The deltas add up to just the difference that the change makes, however often the table is
  // named.
  claim every key: Row, event: Event {
    if event.changes(table, width) {
      query.fresh(key, event.after)
        == query.fresh(key, event.before) + result.sum(delta => delta.amount(key, event))
    }
  }

  all = choices(query.sources, table)
  var deltas = List<Delta>()
  for at, chosen in all {
    invariant every key: Row, event: Event {
      if event.row.size == width {
        deltas.sum(delta => delta.amount(key, event))
          == all[..at].sum(done => added_by_case(query.goal(key), query.sources, done, event))
      }
    }

    if delta_for(query, chosen, width) is some(delta) { deltas.push(delta) }
  }

  prove every key: Row, event: Event {
    if event.changes(table, width) {
      query.fresh(key, event.after)
        == query.fresh(key, event.before)
          + all.sum(done => added_by_case(query.goal(key), query.sources, done, event))
    }
  } by {
    old_total_plus_cases(query.goal(key), query.sources, event)
  }

  deltas
}
