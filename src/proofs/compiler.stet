// Why an update's statements add up to its deltas, and why its helpers keep to a report's tables.
part of compiler

spec fn term_total(rest: Query, factors: [Int], key: Row, event: Event) -> Int {
  total(
    product_goal(rest.conditions, factors, rest.keys, key),
    rest.sources,
    event.before,
    of_row(event.row),
  )
}

spec fn terms_total(rest: Query, terms: [Term], key: Row, event: Event) -> Int {
  terms.sum(term => term.coefficient.value() * term_total(rest, term.factors, key, event))
}

proof fn term_by_term(rest: Query, terms: [Term], key: Row, event: Event) {
  decreases terms.size

  spec goal = joins.Goal { ..rest.goal(key), summand: :terms(terms) }
  claim total(goal, rest.sources, event.before, of_row(event.row))
    == terms_total(rest, terms, key, event)

  if terms.last() is some(last) {
    earlier = terms[..terms.size - 1]
    term_by_term(rest, earlier, key, event)
    joins.total_is_linear(
      goal,
      1,
      joins.Goal { ..rest.goal(key), summand: :terms(earlier) },
      last.coefficient.value(),
      product_goal(rest.conditions, last.factors, rest.keys, key),
      rest.sources,
      event.before,
      of_row(event.row),
    )
  } else {
    joins.no_amounts_no_total(goal, rest.sources, event.before, of_row(event.row))
  }
}

// Whether the aggregates before `target` have all their updates, and it has those for the first
// `tables`.
spec fn are_complete(
  triggers: [List<Update>],
  aggregates: [Aggregate],
  widths: [Int],
  target: Int,
  tables: Int,
) -> Bool {
  triggers.size == widths.size
    and only_update_dependents(triggers, aggregates)
    and every table, trigger in triggers {
      is_complete(
        trigger,
        aggregates,
        if table < tables { target + 1 } else { target },
        table,
        widths[table],
      )
    }
}

proof fn reads_its_own_tables(program: Program, user: Int, helper: Int, table: Int) {
  require program.reads(user, helper), depends_on(program.aggregates, helper, table)
  claim depends_on(program.aggregates, user, table)
}

pub proof fn helpers_keep_to_tables(
  program: Program,
  report: Report,
  tables: [Table],
  at: Int,
  chain: [Int],
  table: Int,
) {
  require program.leads_from(at, chain),
    are_aggregates_of(program.aggregates, program.reports[at], report, tables)
  require not feeds_any(tables, table, report.grouping.sources)
  decreases chain.size
  claim every aggregate in chain { not depends_on(program.aggregates, aggregate, table) }

  last = chain.size - 1
  if last > 0 {
    helpers_keep_to_tables(program, report, tables, at, chain[..last], table)
    if depends_on(program.aggregates, chain[last], table) {
      reads_its_own_tables(program, chain[last - 1], chain[last], table)
    }
  }
}
