// Turns reports into views, and into a trigger for each table that keeps those views up to date.
import ./changes { Action }
import ./definitions { Definitions, Report, Table }
import ./delta
import ./expression { Expression }
import ./helpers
import ./query { Query, same_tables }
import ./statement { Lookup, Statement }
import ./tally { Tally }

// A view is a query whose totals are stored. It's one of a report's totals, or else a helper. Views
// are known by their positions in `Program.views`.
pub data ReportViews { count: Int, sums: List<Int> }

// All that one table's change does to the view `target`. Each statement has a coefficient.
pub data Update { target: Int, on_add: Tally<Statement>, on_remove: Tally<Statement> }

pub fn Update.statements(self, action: Action) -> read Tally<Statement> {
  if action == :add { @on_add } else { @on_remove }
}

// `reports` and `triggers` are in the order of the definitions' reports and tables. The helpers are
// the views from `first_helper` on.
pub type Program {
  pub readonly views: List<Query>,
  pub readonly first_helper: Int,
  pub readonly reports: List<ReportViews>,
  pub readonly triggers: List<List<Update>>,
}
  claim only_update_dependents(@triggers, @views)

spec fn only_update_dependents(triggers: [List<Update>], views: [Query]) -> Bool {
  every table, trigger in triggers {
    every update in trigger { depends_on(views, update.target, table) }
  }
}

pub spec fn depends_on(views: [Query], view: Int, table: Int) -> Bool {
  0 <= view < views.size and any source in views[view].sources { source.table == table }
}

// Whether all of `own` are views on just the tables that the report names.
spec fn are_views_of(views: [Query], own: ReportViews, report: Report) -> Bool {
  is_view_of(views, own.count, report)
    and every view in own.sums { is_view_of(views, view, report) }
}

spec fn is_view_of(views: [Query], view: Int, report: Report) -> Bool {
  0 <= view < views.size and same_tables(views[view].sources, report.sources)
}

pub spec fn Program.has_views_for(self, reports: [Report]) -> Bool {
  @reports.size == reports.size
    and every at, report in reports { are_views_of(@views, @reports[at], report) }
}

// The views that have been asked for so far. Reports share helpers, but never their own totals.
type Views { queries: List<Query> = [], helpers: Map<Query, Int> = Map() }

fn Views.add(edit self, query: Query) -> Int {
  @queries.push(query)
  @queries.size - 1
}

fn Views.helper(edit self, definition: Query) -> Int {
  if @helpers.get(definition) is some(view) { return view }
  view = @add(definition)
  @helpers[definition] = view
  view
}

fn compile_update(edit views: Views, target: Int, table: Int, width: Int) -> Update {
  claim result.target == target
  claim views.queries.starts_with((old views).queries)

  var on_add = Tally<Statement>(), on_remove = Tally<Statement>()
  for change in delta.derive(views.queries[target], table, width) {
    for term in change.rest.terms {
      split = helpers.split(change.rest, term.factors, width)
      lookups =
        split.helpers.map(used => Lookup { view: views.helper(used.definition), key: used.key })
      arranged =
        statement.arrange(lookups, split.conditions, change.rest.keys, split.factors, width)
      on_add.add(arranged, term.coefficient)
      on_remove.add(
        arranged,
        if change.replaced % 2 == 1 { term.coefficient.neg() } else { term.coefficient },
      )
    }
  }

  Update { target, on_add, on_remove }
}

fn Views.add_report(edit self, report: Report) -> ReportViews {
  claim @queries.starts_with(old @queries) and are_views_of(@queries, result, report)

  count = @add(query.of_report(report, Expression.literal(:number(1))))
  var sums = List<Int>()
  for summed in report.sums { sums.push(@add(query.of_report(report, summed))) }

  ReportViews { count, sums }
}

fn compile_triggers(edit views: Views, tables: [Table]) -> List<List<Update>> {
  claim views.queries.starts_with((old views).queries)
    and only_update_dependents(result, views.queries)

  // The list of views grows as this goes. It ends, since a helper has fewer sources than its user.
  var triggers = List.filled(tables.size, List<Update>()), target = 0
  while target < views.queries.size {
    for table, definition in tables {
      if not views.queries[target].mentions(table) { continue }
      triggers[table].push(compile_update(edit views, target, table, definition.columns.size))
    }

    target += 1
  }

  // A statement needs its helpers as they were before the change. They have fewer sources than its
  // target does, so in this order they're updated after it.
  for edit trigger in triggers {
    trigger.sort_by(update => -views.queries[update.target].sources.size)
  }

  triggers
}

pub fn compile(defined: Definitions) -> Program {
  claim result.has_views_for(defined.reports)

  var views = Views {}, reports = List<ReportViews>()
  for report in defined.reports { reports.push(views.add_report(report)) }

  first_helper = views.queries.size
  triggers = compile_triggers(edit views, defined.tables)
  Program { views: views.queries, first_helper, reports, triggers }
}
