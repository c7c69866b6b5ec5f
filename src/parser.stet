// Reads CREATE statements, and checks their names and types as it goes.
import scan { ParseError }
import ./definitions { Column, Content, Definitions, Kind, Output, Report, Source, Table }
import ./division
import ./expression { Expression }
import ./formulas { ScopedColumn }
import ./keywords
import ./tokens { Tokens }

fn parse_kind(edit input: Tokens) -> Kind {
  if input.eat("integer") or input.eat("int") or input.eat("bigint") { return :number }
  if input.eat("text") { return :text }
  fail input.expected("INTEGER or TEXT")
}

fn parse_columns(edit input: Tokens) -> List<Column> {
  var columns = List<Column>()
  input.expect_token("(")
  loop {
    start = input.position
    name = input.expect_name("a column's name")
    if columns.any(column => column.name == name) {
      fail input.error_at(start, "there's already a column named {name}")
    }

    columns.push(Column { name, kind: parse_kind(edit input) })
    if not input.eat(",") { break }
  }

  input.expect_token(")")
  columns
}

fn why_unreadable(name: Str, input: Tokens, defined: Definitions) -> Text {
  if defined.reports.any(report => report.name == name) {
    "{name} is a report, so another view can't read it"
  } else if input.has_words("view", name) {
    "{name} isn't defined yet, and a view can't read itself or a later one"
  } else {
    "there's no table {name}"
  }
}

fn refuse_unsupported_join(input: Tokens) {
  if input.peek() is :word(word) and keywords.role_of(word) == :unsupported_join {
    kind = word.upper_ascii()
    fail input.error_at(
      input.position,
      "{kind} JOIN isn't supported, and {kind} can only be an alias after AS",
    )
  }
}

// Reads "TABLE [[AS] ALIAS]", and brings its columns into scope.
fn parse_source(
  edit input: Tokens,
  defined: Definitions,
  edit scope: List<ScopedColumn>,
) -> Source {
  start = input.position
  name = input.expect_name("a table")
  table =
    defined.find_table(name) else fail input.error_at(start, why_unreadable(name, input, defined))
  refuse_unsupported_join(input)
  alias = if input.eat("as") { input.expect_name("a name") } else { input.eat_name() else name }
  if scope.any(scoped => scoped.alias == alias) {
    fail input.error_at(start, "{alias} is used twice, so give this one its own name with AS")
  }

  var variables = List<Int>()
  for column in defined.tables[table].columns {
    variables.push(scope.size)
    scope.push(ScopedColumn { alias, column })
  }

  Source { table, variables }
}

// Reads from FROM to the end of a SELECT, and returns the columns that are then in scope.
fn parse_clauses(
  edit input: Tokens,
  defined: Definitions,
  edit report: Report,
) -> List<ScopedColumn> {
  var scope = List<ScopedColumn>()
  input.expect_token("from")
  report.sources.push(parse_source(edit input, defined, edit scope))
  loop {
    refuse_unsupported_join(input)
    is_cross = input.eat("cross")
    if is_cross or input.eat("inner") or input.is_at("join") {
      input.expect_token("join")
      report.sources.push(parse_source(edit input, defined, edit scope))
      if is_cross { continue }
      input.expect_token("on")
      report.conditions.append(formulas.parse_condition(edit input, scope).conjuncts())
    } else if input.eat(",") {
      report.sources.push(parse_source(edit input, defined, edit scope))
    } else {
      break
    }
  }

  if input.eat("where") {
    report.conditions.append(formulas.parse_condition(edit input, scope).conjuncts())
  }

  if input.eat("group") {
    input.expect_token("by")
    loop {
      start = input.position
      variable = formulas.parse_column(edit input, scope)
      column = scope[variable].column
      if column.is_worked_out {
        fail input.error_at(
          start,
          "{column.name} is worked out by arithmetic, so it can't be in GROUP BY",
        )
      }

      report.group_by.push(:variable(variable))
      if not input.eat(",") { break }
    }
  }

  scope
}

// Reads one item after SELECT, and returns it with the name that it has unless AS follows.
fn parse_output(edit input: Tokens, scope: [ScopedColumn], edit report: Report) -> Output {
  start = input.position
  if input.is_at_call() {
    function = input.expect_name("a function")
    input.expect_token("(")
    var content: Content = :count
    if function == "count" {
      input.expect_token("*")
      input.expect_token(")")
    } else if function == "sum" {
      report.sums.push(formulas.parse_arithmetic(edit input, scope))
      input.expect_token(")")
      content = :sum(report.sums.size - 1, division.parse(edit input))
    } else {
      fail input.error_at(
        start,
        "{function.upper_ascii()} isn't supported, but COUNT(*) and SUM are",
      )
    }

    return Output { name: function, content }
  }

  variable = formulas.parse_column(edit input, scope)
  name = scope[variable].column.name
  key = report.group_by.find(:variable(variable))
    else fail input.error_at(start, "{name} has to be in GROUP BY, or inside SUM")
  Output { name, content: :key(key) }
}

fn parse_outputs(edit input: Tokens, scope: [ScopedColumn], edit report: Report) {
  loop {
    start = input.position
    var output = parse_output(edit input, scope, edit report)
    if input.eat("as") { output.name = input.expect_name("a name") }
    if report.outputs.any(other => other.name == output.name) {
      fail input.error_at(
        start,
        "{output.name} is used twice, so give this one its own name with AS",
      )
    }

    report.outputs.push(output)
    if not input.eat(",") { break }
  }
}

fn is_at_select_end(input: Tokens) -> Bool {
  input.is_at(";") or input.is_at("union") or input.peek() is :end
}

// Reads a SELECT. Its items name columns of tables that only come later, so they're skipped, and
// then read last by `parse_items`.
fn parse_select(
  edit input: Tokens,
  defined: Definitions,
  name: Str,
  parse_items: fn(edit Tokens, [ScopedColumn], edit Report) fails ParseError,
) -> Report {
  var report = Report { name, sources: [], conditions: [], group_by: [], sums: [], outputs: [] }
  input.expect_token("select")
  var items = copy input
  while not input.is_at("from") and not is_at_select_end(input) { input.advance() }

  scope = parse_clauses(edit input, defined, edit report)
  if not is_at_select_end(input) { fail input.expected("\";\"") }
  parse_items(edit items, scope, edit report)
  items.expect_token("from")
  report
}

// Returns the position of the first total or GROUP BY in the SELECT that's next. Any function
// counts as a total, so that the report can say which ones there are.
fn find_totaling(take input: Tokens) -> Int? {
  while not is_at_select_end(input) {
    if input.is_at("group") or input.is_at_call() { return input.position }
    input.advance()
  }

  none
}

fn eat_union_all(edit input: Tokens) -> Bool {
  start = input.position
  if not input.eat("union") { return false }
  if not input.eat("all") {
    fail input.error_at(start, "UNION would drop repeated rows, so write UNION ALL")
  }

  true
}

fn is_worked_out(item: Expression, scope: [ScopedColumn]) -> Bool {
  match item {
    :variable(variable) => scope[variable].column.is_worked_out
    :literal(_) => false
    :negated(_) | :sum(_) | :product(_) | :worked_out(_) => true
  }
}

// Reads the items of a row view's first part, which name its columns.
fn parse_first_items(
  edit input: Tokens,
  scope: [ScopedColumn],
  edit columns: List<Column>,
) -> List<Expression> {
  var items = List<Expression>()
  loop {
    start = input.position
    (item, kind) = formulas.parse_item(edit input, scope)
    name: Text = if input.eat("as") {
      input.expect_name("a name")
    } else if item is :variable(variable) {
      scope[variable].column.name
    } else {
      fail input.error_at(start, "this isn't a plain column, so give it a name with AS")
    }

    if columns.any(column => column.name == name) {
      fail input.error_at(start, "{name} is used twice, so give this one its own name with AS")
    }

    columns.push(Column { name, kind, is_worked_out: is_worked_out(item, scope) })
    items.push(item)
    if not input.eat(",") { return items }
  }
}

// Reads the items of a later part, which have to match the columns by position.
fn parse_later_items(
  edit input: Tokens,
  scope: [ScopedColumn],
  edit columns: List<Column>,
) -> List<Expression> {
  wanted = "the first part has {columns.size.with_noun("column", "columns")}"
  var items = List<Expression>()
  loop {
    start = input.position
    (item, kind) = formulas.parse_item(edit input, scope)
    if input.eat("as") { _ = input.expect_name("a name") }
    edit column =
      columns.get(items.size) else fail input.error_at(start, "{wanted}, but this one has more")
    if kind != column.kind {
      expected = if column.kind == :number { "a number" } else { "text" }
      fail input.error_at(start, "expected {expected}, to match {column.name} in the first part")
    }

    if is_worked_out(item, scope) { column.is_worked_out = true }
    items.push(item)
    if not input.eat(",") { break }
  }

  if items.size < columns.size and input.is_at("from") {
    fail input.error_at(input.position, "{wanted}, but this one has {items.size}")
  }

  items
}

const totaling_in_union = "a part of a UNION ALL can't have a total or GROUP BY"

fn parse_row_view(edit input: Tokens, defined: Definitions, name: Str) -> Table {
  var columns = List<Column>(), parts = List<Report>()
  parts.push(parse_select(edit input, defined, name, (edit tokens, scope, edit part) => {
    part.group_by = parse_first_items(edit tokens, scope, edit columns)
  }))

  while eat_union_all(edit input) {
    if find_totaling(input) is some(at) { fail input.error_at(at, totaling_in_union) }
    parts.push(parse_select(edit input, defined, name, (edit tokens, scope, edit part) => {
      part.group_by = parse_later_items(edit tokens, scope, edit columns)
    }))
  }

  Table { name, columns, parts }
}

fn parse_view(edit input: Tokens, edit defined: Definitions, name: Str) {
  input.expect_token("as")
  if find_totaling(input) is some(at) {
    defined.reports.push(parse_select(edit input, defined, name, parse_outputs))
    if eat_union_all(edit input) { fail input.error_at(at, totaling_in_union) }
  } else {
    defined.tables.push(parse_row_view(edit input, defined, name))
  }
}

fn parse_new_name(edit input: Tokens, defined: Definitions) -> Text {
  start = input.position
  name = input.expect_name("a name")
  if defined.find_table(name) is not none or defined.reports.any(report => report.name == name) {
    fail input.error_at(start, "{name} is already defined")
  }

  name
}

pub fn parse(source: Str) -> Definitions {
  var input = Tokens(source), defined = Definitions {}
  division.refuse_stray(input)
  while input.peek() is not :end {
    input.expect_token("create")
    if input.eat("table") {
      name = parse_new_name(edit input, defined)
      defined.tables.push(Table { name, columns: parse_columns(edit input) })
    } else if input.eat("view") {
      name = parse_new_name(edit input, defined)
      parse_view(edit input, edit defined, name)
    } else {
      fail input.expected("TABLE or VIEW")
    }

    if input.peek() is not :end { input.expect_token(";") }
  }

  defined
}
