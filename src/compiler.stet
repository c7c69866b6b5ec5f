// Turns reports into aggregates, and into a trigger for each table that keeps those aggregates up
// to date.
import ./aggregate { Aggregate }
import ./branches
import ./definitions { Definitions, Grouping, Report, Table }
import ./delta { Delta }
import ./expression { Expression, Row }
import ./helpers { HelperUse, product_goal }
import ./join_order { Candidate }
import ./query { Query, Term, is_smaller, same_tables }
import ./spec/bindings { of_row }
import ./spec/fresh_groups { fresh }
import ./spec/joins { Event, Tables, total }
import ./spec/row_views { feeds_any, is_filled }
import ./statement { Statement, lookups_in }
import ./tally { Tally }
import ./updates { Update, hold_below, suits }

part proofs/compiler

// Aggregates are known by their positions in `Program.aggregates`.
pub data ReportAggregates { count: Int, sums: List<Int> }

// `reports` and `triggers` are in the order of the definitions' reports and tables. The helpers are
// the aggregates from `first_helper` on.
pub type Program {
  pub readonly aggregates: List<Aggregate>,
  pub readonly first_helper: Int,
  pub readonly reports: List<ReportAggregates>,
  pub readonly triggers: List<List<Update>>,
  pub readonly widths: List<Int>,  // How many columns each table has.
}
  claim only_update_dependents(@triggers, @aggregates)
  claim @widths.size == @triggers.size and every table, trigger in @triggers {
    is_complete(trigger, @aggregates, @aggregates.size, table, @widths[table])
  }
  claim every trigger in @triggers { is_largest_first(trigger, @aggregates) }

// Whether the trigger has one right update for each of the first `count` aggregates that has its
// table.
pub spec fn is_complete(
  trigger: [Update],
  aggregates: [Aggregate],
  count: Int,
  table: Int,
  width: Int,
) -> Bool {
  trigger.all_distinct(update => update.target)
    and (every update in trigger {
      update.target < count and update.is_right(aggregates, table, width)
    })
    and every aggregate in 0..count {
      not depends_on(aggregates, aggregate, table)
        or any update in trigger { update.target == aggregate }
    }
}

// A statement needs its helpers as they were before the change. They have fewer sources than its
// target does, so in this order they're updated after it.
pub spec fn is_largest_first(trigger: [Update], aggregates: [Aggregate]) -> Bool {
  every at, update in trigger {
    every earlier in 0..at {
      size_of(aggregates, trigger[earlier].target) >= size_of(aggregates, update.target)
    }
  }
}

pub spec fn size_of(aggregates: [Aggregate], aggregate: Int) -> Int {
  if 0 <= aggregate < aggregates.size { aggregates[aggregate].sources().size } else { 0 }
}

spec fn only_update_dependents(triggers: [List<Update>], aggregates: [Aggregate]) -> Bool {
  every table, trigger in triggers {
    every update in trigger { depends_on(aggregates, update.target, table) }
  }
}

pub spec fn depends_on(aggregates: [Aggregate], aggregate: Int, table: Int) -> Bool {
  0 <= aggregate < aggregates.size
    and any source in aggregates[aggregate].sources() { source.table == table }
}

// Whether all of `own` are aggregates on only the tables that feed the report, with its totals.
spec fn are_aggregates_of(
  aggregates: [Aggregate],
  own: ReportAggregates,
  report: Report,
  tables: [Table],
) -> Bool {
  is_aggregate_of(aggregates, own.count, report, tables)
    and (every aggregate in own.sums { is_aggregate_of(aggregates, aggregate, report, tables) })
    and own.sums.size == report.grouping.sums.size
    and totals_like(aggregates[own.count], report, 0, tables)
    and every at, aggregate in own.sums {
      totals_like(aggregates[aggregate], report, at + 1, tables)
    }
}

// Whether the aggregate, on the stored tables, gives what the report does with its row views filled
// in.
pub spec fn totals_like(aggregate: Aggregate, report: Report, which: Int, tables: [Table]) -> Bool {
  every key: Row, filled: Tables, stored: Tables {
    if is_filled(filled, stored, tables) {
      aggregate.fresh(key, stored) == fresh(report.grouping, which, key, filled)
    }
  }
}

spec fn is_aggregate_of(
  aggregates: [Aggregate],
  aggregate: Int,
  report: Report,
  tables: [Table],
) -> Bool {
  0 <= aggregate < aggregates.size and is_fed_like(aggregates[aggregate], report, tables)
}

spec fn is_fed_like(aggregate: Aggregate, report: Report, tables: [Table]) -> Bool {
  every source in aggregate.sources() { feeds_any(tables, source.table, report.grouping.sources) }
}

pub spec fn Program.has_aggregates_for(self, defined: Definitions) -> Bool {
  @reports.size == defined.reports.size and every at, report in defined.reports {
    are_aggregates_of(@aggregates, @reports[at], report, defined.tables)
  }
}

// Whether some statement that updates the aggregate `user` looks up `helper`.
pub spec fn Program.reads(self, user: Int, helper: Int) -> Bool {
  any trigger in @triggers {
    any update in trigger {
      update.target == user and any statement: Statement {
        update.has(statement)
          and any lookup in lookups_in(statement.steps) { lookup.table == helper }
      }
    }
  }
}

// Whether the chain starts at one of a report's own aggregates, and each aggregate in it reads the
// next.
pub spec fn Program.leads_from(self, report: Int, chain: [Int]) -> Bool {
  0 <= report < @reports.size
    and chain.size > 0
    and (chain[0] == @reports[report].count or @reports[report].sums.has(chain[0]))
    and every at in 1..chain.size { @reads(chain[at - 1], chain[at]) }
}

// The aggregates that have been asked for so far. Reports share helpers, but never their own
// totals.
type Aggregates { list: List<Aggregate> = [], helpers: Map<Query, Int> = Map() }
  claim every definition, aggregate in @helpers { is_at(@list, aggregate, definition) }

spec fn is_at(aggregates: [Aggregate], aggregate: Int, definition: Query) -> Bool {
  0 <= aggregate < aggregates.size and aggregates[aggregate].is_just(definition)
}

fn Aggregates.add(edit self, take aggregate: Aggregate) -> Int {
  @list.push(aggregate)
  @list.size - 1
}

fn Aggregates.helper(edit self, definition: Query) -> Int {
  claim @list.starts_with(old @list) and is_at(@list, result, definition)

  if @helpers.get(definition) is some(aggregate) { return aggregate }
  aggregate = @add(Aggregate.of(definition))
  @helpers[definition] = aggregate
  aggregate
}

fn Aggregates.candidates(edit self, uses: [HelperUse]) -> List<Candidate> {
  claim @list.starts_with(old @list) and result.size == uses.size
  claim every at, candidate in result {
    candidate.key == uses[at].key and is_at(@list, candidate.aggregate, uses[at].definition)
  }

  var candidates = List<Candidate>()
  for used in uses {
    aggregate = @helper(used.definition)
    candidates.push(Candidate { aggregate, key: used.key, standing: used.standing })
  }

  candidates
}

// Returns the statement for one term of one of the deltas of `target`.
fn compile_term(
  edit aggregates: Aggregates,
  target: Aggregate,
  change: Delta,
  term: Term,
  width: Int,
) -> Statement {
  proved require change.is_smaller_than(target.sources(), target.key_size, width)
    and change.rest.terms.has(term)
  claim aggregates.list.starts_with((old aggregates).list)
    and suits(result, target, aggregates.list, width)
  claim every key: Row, stored: Tables, event: Event {
    if event.row.size == width
        and hold_below(aggregates.list, target.sources().size, stored, event.before) {
      result.amount(0, key, stored, event.row) == term_total(change.rest, term.factors, key, event)
    }
  }

  split = helpers.split(change.rest, term.factors, width)
  candidates = aggregates.candidates(split.helpers)

  // The helpers are smaller than the target, so they're among the aggregates that `hold_below`
  // covers.
  prove every used in split.helpers { is_smaller(used.definition.sources, target.sources()) }
  statement.arrange(candidates, split.conditions, change.rest.keys, split.factors, width)
}

fn compile_delta(
  edit aggregates: Aggregates,
  edit update: Update,
  target: Aggregate,
  change: Delta,
  width: Int,
) {
  proved require change.is_smaller_than(target.sources(), target.key_size, width)
  proved require aggregates.list.get(update.target) == target
    and update.is_sound(aggregates.list, width)
  claim aggregates.list.starts_with((old aggregates).list)
  claim update.target == (old update).target and update.is_sound(aggregates.list, width)
  claim every key: Row, stored: Tables, event: Event {
    if event.row.size == width
        and hold_below(aggregates.list, target.sources().size, stored, event.before) {
      update.amount(key, stored, event)
        == (old update).amount(key, stored, event) + change.amount(key, event)
    }
  } by {
    term_by_term(change.rest, change.rest.terms, key, event)
  }

  for at, term in change.rest.terms {
    invariant every key: Row, stored: Tables, event: Event {
      if event.row.size == width
          and hold_below(aggregates.list, target.sources().size, stored, event.before) {
        update.amount(key, stored, event)
          == (old update).amount(key, stored, event)
            + delta.sign_after(change.replaced, event) * terms_total(
              change.rest,
              change.rest.terms[..at],
              key,
              event,
            )
      }
    }

    arranged = compile_term(edit aggregates, target, change, term, width)
    update.add(arranged, term.coefficient, change.replaced)
  }
}

fn deltas_of(aggregate: Aggregate, table: Int, width: Int) -> List<Delta> {
  claim every change in result {
    change.is_smaller_than(aggregate.sources(), aggregate.key_size, width)
  }

  claim every key: Row, event: Event {
    if event.changes(table, width) {
      aggregate.fresh(key, event.after)
        == aggregate.fresh(key, event.before) + result.sum(change => change.amount(key, event))
    }
  }

  var deltas = List<Delta>()
  for at, query in aggregate.queries {
    invariant every key: Row, event: Event {
      if event.changes(table, width) {
        aggregate.queries[..at].sum(done => done.fresh(key, event.after))
          == aggregate.queries[..at].sum(done => done.fresh(key, event.before))
            + deltas.sum(change => change.amount(key, event))
      }
    }

    proof aggregate.has_sources_of(at)
    deltas.append(delta.derive(query, table, width))
  }

  deltas
}

fn compile_update(edit aggregates: Aggregates, target: Int, table: Int, width: Int) -> Update {
  claim result.target == target
  claim aggregates.list.starts_with((old aggregates).list)
  claim result.is_right(aggregates.list, table, width)

  aggregate = copy aggregates.list[target]
  deltas = deltas_of(aggregate, table, width)
  var update = Update { target, on_add: Tally<Statement>(), on_remove: Tally<Statement>() }
  for at, change in deltas {
    invariant every key: Row, stored: Tables, event: Event {
      if event.row.size == width
          and hold_below(aggregates.list, aggregate.sources().size, stored, event.before) {
        update.amount(key, stored, event) == deltas[..at].sum(done => done.amount(key, event))
      }
    }

    compile_delta(edit aggregates, edit update, aggregate, change, width)
  }

  prove update.is_exact(aggregates.list, table, width)
  update
}

// Returns the aggregate for one total of a report with these branches. Total 0 is the count, and
// the sums follow.
fn aggregate_of(all: [Grouping], which: Int, key_size: Int) -> Aggregate {
  claim every source in result.sources() {
    any branch in all {
      any named in branch.sources { named.table == source.table }
    }
  }

  claim every key: Row, tables: Tables {
    result.fresh(key, tables) == branches.sum_of(all, which, key, tables)
  }

  var queries = List<Query>()
  for at, branch in all {
    invariant queries.size == at
      and every done, each in queries { same_tables(each.sources, all[done].sources) }
    invariant every key: Row, tables: Tables {
      queries.sum(each => each.fresh(key, tables)) == branches.sum_of(all[..at], which, key, tables)
    }

    summed: Expression = if which == 0 { :literal(:number(1)) } else { branch.sums[which - 1] }
    queries.push(query.of_branch(branch, summed))
  }

  Aggregate { key_size, queries }
}

fn Aggregates.add_total(
  edit self,
  report: Report,
  all: [Grouping],
  which: Int,
  tables: [Table],
) -> Int {
  proved require branches.are_branches_of(all, report.grouping, tables)
  claim @list.starts_with(old @list) and is_aggregate_of(@list, result, report, tables)
  claim totals_like(@list[result], report, which, tables)

  aggregate = aggregate_of(all, which, report.grouping.group_by.size)
  prove every key: Row, filled: Tables, stored: Tables {
    if is_filled(filled, stored, tables) {
      aggregate.fresh(key, stored) == fresh(report.grouping, which, key, filled)
    }
  } by {
    branches.need_no_row_views(all, report.grouping, which, key, filled, stored, tables)
  }

  @add(aggregate)
}

fn Aggregates.add_report(edit self, report: Report, tables: [Table]) -> ReportAggregates {
  claim @list.starts_with(old @list) and are_aggregates_of(@list, result, report, tables)

  all = branches.of_grouping(report.grouping, tables)
  count = @add_total(report, all, 0, tables)
  var sums = List<Int>()
  for at in 0..report.grouping.sums.size { sums.push(@add_total(report, all, at + 1, tables)) }

  ReportAggregates { count, sums }
}

fn add_update(
  edit aggregates: Aggregates,
  edit triggers: List<List<Update>>,
  target: Int,
  table: Int,
  widths: [Int],
) {
  proved require 0 <= table < widths.size and 0 <= target < aggregates.list.size
  proved require are_complete(triggers, aggregates.list, widths, target, table)
  claim aggregates.list.starts_with((old aggregates).list)
  claim are_complete(triggers, aggregates.list, widths, target, table + 1)

  if not aggregates.list[target].mentions(table) { return }
  update = compile_update(edit aggregates, target, table, widths[table])
  prove every other, trigger in triggers {
    every done in trigger { done.is_right(aggregates.list, other, widths[other]) }
  } by {
    updates.stays_right(done, (old aggregates).list, aggregates.list, other, widths[other])
  }

  triggers[table].push(update)
}

fn put_largest_first(edit trigger: List<Update>, aggregates: [Aggregate]) {
  claim is_permutation(trigger, old trigger) and is_largest_first(trigger, aggregates)

  trigger.sort_by(update => -aggregates[update.target].source_count())
}

fn compile_triggers(edit aggregates: Aggregates, widths: [Int]) -> List<List<Update>> {
  claim aggregates.list.starts_with((old aggregates).list)
    and only_update_dependents(result, aggregates.list)
  claim are_complete(result, aggregates.list, widths, aggregates.list.size, 0)
  claim every trigger in result { is_largest_first(trigger, aggregates.list) }

  // The list of aggregates grows as this goes. It ends, since a helper has fewer sources than its
  // user.
  var triggers = List.filled(widths.size, List<Update>()), target = 0
  while target < aggregates.list.size {
    invariant aggregates.list.starts_with((old aggregates).list)
      and 0 <= target <= aggregates.list.size

    // Each aggregate before `target` has its updates, and adding more aggregates keeps those right.
    invariant are_complete(triggers, aggregates.list, widths, target, 0)

    for table in 0..widths.size {
      invariant are_complete(triggers, aggregates.list, widths, target, table)

      add_update(edit aggregates, edit triggers, target, table, widths)
    }

    target += 1
  }

  for table in 0..widths.size {
    invariant are_complete(triggers, aggregates.list, widths, aggregates.list.size, 0)

    spec unsorted = triggers[table]
    put_largest_first(edit triggers[table], aggregates.list)
    proof permutation_has_same_items(triggers[table], unsorted)
    proof permutation_distinct(triggers[table], unsorted, update => update.target)
  }

  triggers
}

pub fn compile(defined: Definitions) -> Program {
  claim result.has_aggregates_for(defined) and result.widths.size == defined.tables.size

  var aggregates = Aggregates {}, reports = List<ReportAggregates>()
  for report in defined.reports { reports.push(aggregates.add_report(report, defined.tables)) }

  first_helper = aggregates.list.size
  widths = defined.tables.map(table => Int(table.columns.size))
  triggers = compile_triggers(edit aggregates, widths)
  Program { aggregates: aggregates.list, first_helper, reports, triggers, widths }
}
