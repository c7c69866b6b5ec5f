// Turns reports into views, and into a trigger for each table that keeps those views up to date.
import ./bindings { of_row }
import ./definitions { Definitions, Report, Table }
import ./delta { Delta }
import ./expression { Expression, Row }
import ./groups { fresh }
import ./helpers { HelperUse, product_goal }
import ./join_order { Candidate }
import ./joins { Event, Tables, total }
import ./query { Query, Term, is_smaller, same_tables }
import ./row_views { feeds_any, is_filled }
import ./statement { Statement, lookups_in }
import ./tally { Tally }
import ./updates { Update, hold_below, suits }
import ./view { View }
import ./branches

part proofs/compiler

// Views are known by their positions in `Program.views`.
pub data ReportViews { count: Int, sums: List<Int> }

// `reports` and `triggers` are in the order of the definitions' reports and tables. The helpers are
// the views from `first_helper` on.
pub type Program {
  pub readonly views: List<View>,
  pub readonly first_helper: Int,
  pub readonly reports: List<ReportViews>,
  pub readonly triggers: List<List<Update>>,
  pub readonly widths: List<Int>,  // How many columns each table has.
}
  claim only_update_dependents(@triggers, @views)
  claim @widths.size == @triggers.size and every table, trigger in @triggers {
    is_complete(trigger, @views, @views.size, table, @widths[table])
  }
  claim every trigger in @triggers { is_largest_first(trigger, @views) }

// Whether the trigger has one right update for each of the first `count` views that has its table.
pub spec fn is_complete(
  trigger: [Update],
  views: [View],
  count: Int,
  table: Int,
  width: Int,
) -> Bool {
  trigger.all_distinct(update => update.target)
    and (every update in trigger {
      update.target < count and update.is_right(views, table, width)
    })
    and every view in 0..count {
      not depends_on(views, view, table) or any update in trigger { update.target == view }
    }
}

// A statement needs its helpers as they were before the change. They have fewer sources than its
// target does, so in this order they're updated after it.
pub spec fn is_largest_first(trigger: [Update], views: [View]) -> Bool {
  every at, update in trigger {
    every earlier in 0..at {
      size_of(views, trigger[earlier].target) >= size_of(views, update.target)
    }
  }
}

pub spec fn size_of(views: [View], view: Int) -> Int {
  if 0 <= view < views.size { views[view].sources().size } else { 0 }
}

spec fn only_update_dependents(triggers: [List<Update>], views: [View]) -> Bool {
  every table, trigger in triggers {
    every update in trigger { depends_on(views, update.target, table) }
  }
}

pub spec fn depends_on(views: [View], view: Int, table: Int) -> Bool {
  0 <= view < views.size and any source in views[view].sources() { source.table == table }
}

// Whether all of `own` are views on only the tables that feed the report, with its totals.
spec fn are_views_of(views: [View], own: ReportViews, report: Report, tables: [Table]) -> Bool {
  is_view_of(views, own.count, report, tables)
    and (every view in own.sums { is_view_of(views, view, report, tables) })
    and own.sums.size == report.sums.size
    and totals_like(views[own.count], report, 0, tables)
    and every at, view in own.sums { totals_like(views[view], report, at + 1, tables) }
}

// Whether the view, on the stored tables, gives what the report does with its row views filled in.
pub spec fn totals_like(view: View, report: Report, which: Int, tables: [Table]) -> Bool {
  every key: Row, filled: Tables, stored: Tables {
    if is_filled(filled, stored, tables) {
      view.fresh(key, stored) == fresh(report, which, key, filled)
    }
  }
}

spec fn is_view_of(views: [View], view: Int, report: Report, tables: [Table]) -> Bool {
  0 <= view < views.size and is_fed_like(views[view], report, tables)
}

spec fn is_fed_like(view: View, report: Report, tables: [Table]) -> Bool {
  every source in view.sources() { feeds_any(tables, source.table, report.sources) }
}

pub spec fn Program.has_views_for(self, defined: Definitions) -> Bool {
  @reports.size == defined.reports.size and every at, report in defined.reports {
    are_views_of(@views, @reports[at], report, defined.tables)
  }
}

// Whether some statement that updates the view `user` looks up `helper`.
pub spec fn Program.reads(self, user: Int, helper: Int) -> Bool {
  any trigger in @triggers {
    any update in trigger {
      update.target == user and any statement: Statement {
        update.has(statement)
          and any lookup in lookups_in(statement.steps) { lookup.table == helper }
      }
    }
  }
}

// Whether the chain starts at one of a report's own views, and each view in it reads the next.
pub spec fn Program.leads_from(self, report: Int, chain: [Int]) -> Bool {
  0 <= report < @reports.size
    and chain.size > 0
    and (chain[0] == @reports[report].count or @reports[report].sums.has(chain[0]))
    and every at in 1..chain.size { @reads(chain[at - 1], chain[at]) }
}

// The views that have been asked for so far. Reports share helpers, but never their own totals.
type Views { list: List<View> = [], helpers: Map<Query, Int> = Map() }
  claim every definition, view in @helpers { is_at(@list, view, definition) }

spec fn is_at(views: [View], view: Int, definition: Query) -> Bool {
  0 <= view < views.size and views[view].is_just(definition)
}

fn Views.add(edit self, take view: View) -> Int {
  @list.push(view)
  @list.size - 1
}

fn Views.helper(edit self, definition: Query) -> Int {
  claim @list.starts_with(old @list) and is_at(@list, result, definition)

  if @helpers.get(definition) is some(view) { return view }
  view = @add(View.of(definition))
  @helpers[definition] = view
  view
}

fn Views.candidates(edit self, uses: [HelperUse]) -> List<Candidate> {
  claim @list.starts_with(old @list) and result.size == uses.size
  claim every at, candidate in result {
    candidate.key == uses[at].key and is_at(@list, candidate.view, uses[at].definition)
  }

  var candidates = List<Candidate>()
  for used in uses {
    view = @helper(used.definition)
    candidates.push(Candidate { view, key: used.key, standing: used.standing })
  }

  candidates
}

// Returns the statement for one term of one of the deltas of `target`.
fn compile_term(
  edit views: Views,
  target: View,
  change: Delta,
  term: Term,
  width: Int,
) -> Statement {
  proved require change.is_part_of(target.sources(), target.key_size, width)
    and change.rest.terms.has(term)
  claim views.list.starts_with((old views).list) and suits(result, target, views.list, width)
  claim every key: Row, stored: Tables, event: Event {
    if event.row.size == width
        and hold_below(views.list, target.sources().size, stored, event.before) {
      result.amount(0, key, stored, event.row) == term_total(change.rest, term.factors, key, event)
    }
  }

  split = helpers.split(change.rest, term.factors, width)
  candidates = views.candidates(split.helpers)

  // The helpers are smaller than the target, so they're among the views that `hold_below` covers.
  prove every used in split.helpers { is_smaller(used.definition.sources, target.sources()) }
  statement.arrange(candidates, split.conditions, change.rest.keys, split.factors, width)
}

fn compile_delta(edit views: Views, edit update: Update, target: View, change: Delta, width: Int) {
  proved require change.is_part_of(target.sources(), target.key_size, width)
  proved require views.list.get(update.target) == target and update.is_sound(views.list, width)
  claim views.list.starts_with((old views).list)
  claim update.target == (old update).target and update.is_sound(views.list, width)
  claim every key: Row, stored: Tables, event: Event {
    if event.row.size == width
        and hold_below(views.list, target.sources().size, stored, event.before) {
      update.amount(key, stored, event)
        == (old update).amount(key, stored, event) + change.amount(key, event)
    }
  } by {
    term_by_term(change.rest, change.rest.terms, key, event)
  }

  for at, term in change.rest.terms {
    invariant every key: Row, stored: Tables, event: Event {
      if event.row.size == width
          and hold_below(views.list, target.sources().size, stored, event.before) {
        update.amount(key, stored, event)
          == (old update).amount(key, stored, event)
            + delta.sign_after(change.replaced, event) * terms_total(
              change.rest,
              change.rest.terms[..at],
              key,
              event,
            )
      }
    }

    arranged = compile_term(edit views, target, change, term, width)
    update.add(arranged, term.coefficient, change.replaced)
  }
}

fn deltas_of(view: View, table: Int, width: Int) -> List<Delta> {
  claim every change in result { change.is_part_of(view.sources(), view.key_size, width) }
  claim every key: Row, event: Event {
    if event.changes(table, width) {
      view.fresh(key, event.after)
        == view.fresh(key, event.before) + result.sum(change => change.amount(key, event))
    }
  }

  var deltas = List<Delta>()
  for at, branch in view.branches {
    invariant every key: Row, event: Event {
      if event.changes(table, width) {
        view.branches[..at].sum(done => done.fresh(key, event.after))
          == view.branches[..at].sum(done => done.fresh(key, event.before))
            + deltas.sum(change => change.amount(key, event))
      }
    }

    proof view.has_sources_of(at)
    deltas.append(delta.derive(branch, table, width))
  }

  deltas
}

fn compile_update(edit views: Views, target: Int, table: Int, width: Int) -> Update {
  claim result.target == target
  claim views.list.starts_with((old views).list)
  claim result.is_right(views.list, table, width)

  view = copy views.list[target]
  deltas = deltas_of(view, table, width)
  var update = Update { target, on_add: Tally<Statement>(), on_remove: Tally<Statement>() }
  for at, change in deltas {
    invariant every key: Row, stored: Tables, event: Event {
      if event.row.size == width
          and hold_below(views.list, view.sources().size, stored, event.before) {
        update.amount(key, stored, event) == deltas[..at].sum(done => done.amount(key, event))
      }
    }

    compile_delta(edit views, edit update, view, change, width)
  }

  prove update.is_exact(views.list, table, width)
  update
}

// Returns the view for one total of a report with these branches. Total 0 is the count, and the
// sums follow.
fn view_of(all: [Report], which: Int, key_size: Int) -> View {
  claim every source in result.sources() {
    any branch in all {
      any named in branch.sources { named.table == source.table }
    }
  }

  claim every key: Row, tables: Tables {
    result.fresh(key, tables) == branches.sum_of(all, which, key, tables)
  }

  var queries = List<Query>()
  for at, branch in all {
    invariant queries.size == at
      and every done, each in queries { same_tables(each.sources, all[done].sources) }
    invariant every key: Row, tables: Tables {
      queries.sum(each => each.fresh(key, tables)) == branches.sum_of(all[..at], which, key, tables)
    }

    summed: Expression = if which == 0 { :literal(:number(1)) } else { branch.sums[which - 1] }
    queries.push(query.of_report(branch, summed))
  }

  View { key_size, branches: queries }
}

fn Views.add_total(edit self, report: Report, all: [Report], which: Int, tables: [Table]) -> Int {
  proved require branches.are_branches_of(all, report, tables)
  claim @list.starts_with(old @list) and is_view_of(@list, result, report, tables)
  claim totals_like(@list[result], report, which, tables)

  view = view_of(all, which, report.group_by.size)
  prove every key: Row, filled: Tables, stored: Tables {
    if is_filled(filled, stored, tables) {
      view.fresh(key, stored) == fresh(report, which, key, filled)
    }
  } by {
    branches.need_no_row_views(all, report, which, key, filled, stored, tables)
  }

  @add(view)
}

fn Views.add_report(edit self, report: Report, tables: [Table]) -> ReportViews {
  claim @list.starts_with(old @list) and are_views_of(@list, result, report, tables)

  all = branches.of_report(report, tables)
  count = @add_total(report, all, 0, tables)
  var sums = List<Int>()
  for at in 0..report.sums.size { sums.push(@add_total(report, all, at + 1, tables)) }

  ReportViews { count, sums }
}

fn add_update(
  edit views: Views,
  edit triggers: List<List<Update>>,
  target: Int,
  table: Int,
  widths: [Int],
) {
  proved require 0 <= table < widths.size and 0 <= target < views.list.size
  proved require are_complete(triggers, views.list, widths, target, table)
  claim views.list.starts_with((old views).list)
  claim are_complete(triggers, views.list, widths, target, table + 1)

  if not views.list[target].mentions(table) { return }
  update = compile_update(edit views, target, table, widths[table])
  prove every other, trigger in triggers {
    every done in trigger { done.is_right(views.list, other, widths[other]) }
  } by {
    updates.stays_right(done, (old views).list, views.list, other, widths[other])
  }

  triggers[table].push(update)
}

fn put_largest_first(edit trigger: List<Update>, views: [View]) {
  claim is_permutation(trigger, old trigger) and is_largest_first(trigger, views)

  trigger.sort_by(update => -views[update.target].source_count())
}

fn compile_triggers(edit views: Views, widths: [Int]) -> List<List<Update>> {
  claim views.list.starts_with((old views).list) and only_update_dependents(result, views.list)
  claim are_complete(result, views.list, widths, views.list.size, 0)
  claim every trigger in result { is_largest_first(trigger, views.list) }

  // The list of views grows as this goes. It ends, since a helper has fewer sources than its user.
  var triggers = List.filled(widths.size, List<Update>()), target = 0
  while target < views.list.size {
    invariant views.list.starts_with((old views).list) and 0 <= target <= views.list.size

    // Each view before `target` has its updates, and adding more views keeps those right.
    invariant are_complete(triggers, views.list, widths, target, 0)

    for table in 0..widths.size {
      invariant are_complete(triggers, views.list, widths, target, table)

      add_update(edit views, edit triggers, target, table, widths)
    }

    target += 1
  }

  for table in 0..widths.size {
    invariant are_complete(triggers, views.list, widths, views.list.size, 0)

    spec unsorted = triggers[table]
    put_largest_first(edit triggers[table], views.list)
    proof permutation_has_same_items(triggers[table], unsorted)
    proof permutation_distinct(triggers[table], unsorted, update => update.target)
  }

  triggers
}

pub fn compile(defined: Definitions) -> Program {
  claim result.has_views_for(defined) and result.widths.size == defined.tables.size

  var views = Views {}, reports = List<ReportViews>()
  for report in defined.reports { reports.push(views.add_report(report, defined.tables)) }

  first_helper = views.list.size
  widths = defined.tables.map(table => Int(table.columns.size))
  triggers = compile_triggers(edit views, widths)
  Program { views: views.list, first_helper, reports, triggers, widths }
}
