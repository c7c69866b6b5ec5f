// The laws of `total` that the other proofs use.
part of joins

// A sum over rows only depends on how many copies of each there are.
pub proof fn same_copies_same_sum(a: [Counted], b: [Counted], f: fn([Value]) -> Int) {
  require same_copies(a, b)
  decreases a.size + b.size
  claim a.sum(item => item.copies * f(item.row)) == b.sum(item => item.copies * f(item.row))

  if a.size + b.size > 0 {
    row = (a + b)[0].row
    sum_without_row(a, row, f)
    sum_without_row(b, row, f)
    prove every item in without_row(a, row) + without_row(b, row) {
      copies_of(without_row(a, row), item.row) == copies_of(without_row(b, row), item.row)
    } by {
      other_rows_stay(a, row, item.row)
      other_rows_stay(b, row, item.row)
    }

    same_copies_same_sum(without_row(a, row), without_row(b, row), f)
  }
}

spec fn without_row(items: [Counted], row: [Value]) -> [Counted] {
  items.filter(item => item.row != row)
}

proof fn sum_without_row(items: [Counted], row: [Value], f: fn([Value]) -> Int) {
  claim items.sum(item => item.copies * f(item.row))
    == copies_of(items, row) * f(row)
      + without_row(items, row).sum(item => item.copies * f(item.row))
}

proof fn other_rows_stay(items: [Counted], row: [Value], other: [Value]) {
  require other != row
  claim copies_of(without_row(items, row), other) == copies_of(items, other)
}

pub proof fn sum_by_position<T: Exact>(items: [T], f: fn(T) -> Int, g: fn(Int) -> Int) {
  require every at, item in items { f(item) == g(at) }
  claim items.sum(f) == range_list(0, items.size).sum(g)
}

pub proof fn goal_reads_its_variables(goal: Goal, a: Bindings, b: Bindings) {
  require a.same_on(b, goal.variables())
  claim goal.amount(a) == goal.amount(b)
  claim all_true(goal.conditions, a) == all_true(goal.conditions, b)
  claim goal.summand.amount(a) == goal.summand.amount(b)

  prove every condition in goal.conditions { is_true(condition, a) == is_true(condition, b) } by {
    only_tests_its_variables(condition, a, b)
  }

  arithmetic.only_read_their_variables(goal.keys, a, b, goal.key)
  if goal.summand is :written(expression) { only_reads_its_variables(expression, a, b) }
  if goal.summand is :terms(terms) {
    prove every term in terms { product_at(term.factors, a) == product_at(term.factors, b) } by {
      product_reads_its_factors(term.factors, a, b)
    }
  }

  if goal.summand is :product(factors) { product_reads_its_factors(factors, a, b) }
}

pub proof fn product_reads_its_factors(factors: [Int], a: Bindings, b: Bindings) {
  require a.same_on(b, factors)
  claim product_at(factors, a) == product_at(factors, b)
}

pub proof fn bound_in_any_order(
  goal: Goal,
  sources: [Source],
  tables: Tables,
  a: Bindings,
  b: Bindings,
) {
  require a.has_all(b), b.has_all(a)
  decreases sources.size
  claim total(goal, sources, tables, a) == total(goal, sources, tables, b)

  if sources.size == 0 {
    prove a.agree() == b.agree()
    if a.agree() { goal_reads_its_variables(goal, a, b) }
  } else {
    variables = sources[0].variables
    prove every taken in tables.rows(sources[0].table) {
      total(goal, sources[1..], tables, a.plus(bind(variables, taken.row)))
        == total(goal, sources[1..], tables, b.plus(bind(variables, taken.row)))
    } by {
      bound_in_any_order(
        goal,
        sources[1..],
        tables,
        a.plus(bind(variables, taken.row)),
        b.plus(bind(variables, taken.row)),
      )
    }
  }
}

pub proof fn no_join_no_total(goal: Goal, sources: [Source], tables: Tables, bound: Bindings) {
  require not bound.agree()
  decreases sources.size
  claim total(goal, sources, tables, bound) == 0

  if sources.size > 0 {
    variables = sources[0].variables
    prove every taken in tables.rows(sources[0].table) {
      total(goal, sources[1..], tables, bound.plus(bind(variables, taken.row))) == 0
    } by {
      no_join_no_total(goal, sources[1..], tables, bound.plus(bind(variables, taken.row)))
    }
  }
}

// What holds of each joined row's amounts holds of their totals.
pub proof fn total_is_linear(
  goal: Goal,
  a: Int,
  first: Goal,
  b: Int,
  second: Goal,
  sources: [Source],
  tables: Tables,
  bound: Bindings,
) {
  require every values: Bindings {
    if values.meets(bound) {
      goal.amount(values) == a * first.amount(values) + b * second.amount(values)
    }
  }

  decreases sources.size
  claim total(goal, sources, tables, bound)
    == a * total(first, sources, tables, bound) + b * total(second, sources, tables, bound)

  if sources.size > 0 {
    (source, others) = (sources[0], sources[1..])
    prove every taken in tables.rows(source.table) {
      share(goal, source, taken, others, tables, bound)
        == a * share(first, source, taken, others, tables, bound)
          + b * share(second, source, taken, others, tables, bound)
    } by {
      total_is_linear(
        goal,
        a,
        first,
        b,
        second,
        others,
        tables,
        bound.plus(bind(source.variables, taken.row)),
      )
    }

    sum_is_linear(
      tables.rows(source.table),
      taken => share(goal, source, taken, others, tables, bound),
      a,
      taken => share(first, source, taken, others, tables, bound),
      b,
      taken => share(second, source, taken, others, tables, bound),
    )
  }
}

// The share of a total that comes from one row of the first source.
pub spec fn share(
  goal: Goal,
  source: Source,
  taken: Counted,
  others: [Source],
  tables: Tables,
  bound: Bindings,
) -> Int {
  taken.copies * total(goal, others, tables, bound.plus(bind(source.variables, taken.row)))
}

proof fn sum_is_linear(
  rows: [Counted],
  f: fn(Counted) -> Int,
  a: Int,
  g: fn(Counted) -> Int,
  b: Int,
  h: fn(Counted) -> Int,
) {
  require every row in rows { f(row) == a * g(row) + b * h(row) }
  claim rows.sum(f) == a * rows.sum(g) + b * rows.sum(h)
}

pub proof fn same_amounts_same_total(
  goal: Goal,
  other: Goal,
  sources: [Source],
  tables: Tables,
  bound: Bindings,
) {
  require every values: Bindings {
    if values.meets(bound) { goal.amount(values) == other.amount(values) }
  }

  claim total(goal, sources, tables, bound) == total(other, sources, tables, bound)

  total_is_linear(goal, 1, other, 0, other, sources, tables, bound)
}

pub proof fn no_amounts_no_total(goal: Goal, sources: [Source], tables: Tables, bound: Bindings) {
  require every values: Bindings {
    if values.meets(bound) { goal.amount(values) == 0 }
  }

  claim total(goal, sources, tables, bound) == 0

  total_is_linear(goal, 0, goal, 0, goal, sources, tables, bound)
}

// A join can start from any of its sources.
pub proof fn start_from(at: Int, goal: Goal, sources: [Source], tables: Tables, bound: Bindings) {
  require 0 <= at < sources.size
  decreases at
  claim total(goal, sources, tables, bound) == tables.rows(sources[at].table).sum(taken => {
    taken.copies
      * total(goal, sources.without(at), tables, bound.plus(bind(sources[at].variables, taken.row)))
  })

  if at == 0 {
    prove sources.without(0) == sources[1..]
  } else {
    (first, chosen, others) = (sources[0], sources[at], sources[1..].without(at - 1))
    prove sources.without(at)[0] == first and sources.without(at)[1..] == others
    prove every x in tables.rows(first.table) {
      share(goal, first, x, sources[1..], tables, bound) == tables.rows(chosen.table)
        .sum(y => with_both(goal, others, tables, bound, first, x, chosen, y))
    } by {
      more = bound.plus(bind(first.variables, x.row))
      start_from(at - 1, goal, sources[1..], tables, more)
      sum_scaled(
        tables.rows(chosen.table),
        x.copies,
        y => share(goal, chosen, y, others, tables, more),
        y => with_both(goal, others, tables, bound, first, x, chosen, y),
      )
    }

    prove every y in tables.rows(chosen.table) {
      share(goal, chosen, y, sources.without(at), tables, bound) == tables.rows(first.table)
        .sum(x => with_both(goal, others, tables, bound, first, x, chosen, y))
    } by {
      more = bound.plus(bind(chosen.variables, y.row))
      prove every x in tables.rows(first.table) {
        with_both(goal, others, tables, bound, first, x, chosen, y)
          == y.copies * share(goal, first, x, others, tables, more)
      } by {
        (p, q) = (bind(first.variables, x.row), bind(chosen.variables, y.row))
        bound_in_any_order(goal, others, tables, bound.plus(p).plus(q), bound.plus(q).plus(p))
      }

      sum_scaled(
        tables.rows(first.table),
        y.copies,
        x => share(goal, first, x, others, tables, more),
        x => with_both(goal, others, tables, bound, first, x, chosen, y),
      )
    }

    sum_by_rows_or_columns(
      tables.rows(first.table),
      tables.rows(chosen.table),
      (x, y) => with_both(goal, others, tables, bound, first, x, chosen, y),
      x => share(goal, first, x, sources[1..], tables, bound),
      y => share(goal, chosen, y, sources.without(at), tables, bound),
    )
  }
}

spec fn with_both(
  goal: Goal,
  others: [Source],
  tables: Tables,
  bound: Bindings,
  first: Source,
  x: Counted,
  second: Source,
  y: Counted,
) -> Int {
  x.copies * share(goal, second, y, others, tables, bound.plus(bind(first.variables, x.row)))
}

pub proof fn sources_in_any_order(
  goal: Goal,
  a: [Source],
  b: [Source],
  tables: Tables,
  bound: Bindings,
) {
  require is_permutation(a, b)
  decreases a.size
  claim total(goal, a, tables, bound) == total(goal, b, tables, bound)

  if a.size > 0 and b.find(a[0]) is some(at) {
    start_from(at, goal, b, tables, bound)
    prove every taken in tables.rows(a[0].table) {
      more = bound.plus(bind(a[0].variables, taken.row))
      total(goal, a[1..], tables, more) == total(goal, b.without(at), tables, more)
    } by {
      sources_in_any_order(
        goal,
        a[1..],
        b.without(at),
        tables,
        bound.plus(bind(a[0].variables, taken.row)),
      )
    }
  }
}

pub proof fn other_tables_dont_matter(
  goal: Goal,
  sources: [Source],
  a: Tables,
  b: Tables,
  bound: Bindings,
) {
  require every source in sources { a.rows(source.table) == b.rows(source.table) }
  decreases sources.size
  claim total(goal, sources, a, bound) == total(goal, sources, b, bound)

  if sources.first() is some(source) {
    prove every taken in a.rows(source.table) {
      share(goal, source, taken, sources[1..], a, bound)
        == share(goal, source, taken, sources[1..], b, bound)
    } by {
      other_tables_dont_matter(
        goal,
        sources[1..],
        a,
        b,
        bound.plus(bind(source.variables, taken.row)),
      )
    }
  }
}
