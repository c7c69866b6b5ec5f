// Reads CREATE statements, and checks their names and types as it goes.
import ./definitions { Column, Content, Definitions, Kind, Output, Report, Source, Table }
import ./formulas { ScopedColumn }
import ./tokens { Tokens }

fn parse_kind(edit input: Tokens) -> Kind {
  if input.eat("integer") or input.eat("int") or input.eat("bigint") { return :number }
  if input.eat("text") { return :text }
  fail input.expected("INTEGER or TEXT")
}

fn parse_columns(edit input: Tokens) -> List<Column> {
  var columns = List<Column>()
  input.expect_token("(")
  loop {
    start = input.position
    name = input.expect_name("a column's name")
    if columns.any(column => column.name == name) {
      fail input.error_at(start, "there's already a column named {name}")
    }

    columns.push(Column { name, kind: parse_kind(edit input) })
    if not input.eat(",") { break }
  }

  input.expect_token(")")
  columns
}

// Reads "TABLE [[AS] ALIAS]", and brings its columns into scope.
fn parse_source(
  edit input: Tokens,
  defined: Definitions,
  edit scope: List<ScopedColumn>,
) -> Source {
  start = input.position
  name = input.expect_name("a table")
  table = defined.find_table(name) else fail input.error_at(start, "there's no table {name}")
  alias = if input.eat("as") { input.expect_name("a name") } else { input.eat_name() else name }
  if scope.any(scoped => scoped.alias == alias) {
    fail input.error_at(start, "{alias} is used twice, so give this one its own name with AS")
  }

  var variables = List<Int>()
  for column in defined.tables[table].columns {
    variables.push(scope.size)
    scope.push(ScopedColumn { alias, column })
  }

  Source { table, variables }
}

// Reads from FROM to the end of the report, and returns the columns that are then in scope.
fn parse_clauses(
  edit input: Tokens,
  defined: Definitions,
  edit report: Report,
) -> List<ScopedColumn> {
  var scope = List<ScopedColumn>()
  input.expect_token("from")
  report.sources.push(parse_source(edit input, defined, edit scope))
  loop {
    is_cross = input.eat("cross")
    if is_cross or input.eat("inner") or input.is_at("join") {
      input.expect_token("join")
      report.sources.push(parse_source(edit input, defined, edit scope))
      if is_cross { continue }
      input.expect_token("on")
      report.conditions.append(formulas.parse_condition(edit input, scope).conjuncts())
    } else if input.eat(",") {
      report.sources.push(parse_source(edit input, defined, edit scope))
    } else {
      break
    }
  }

  if input.eat("where") {
    report.conditions.append(formulas.parse_condition(edit input, scope).conjuncts())
  }

  if input.eat("group") {
    input.expect_token("by")
    loop {
      report.group_by.push(:variable(formulas.parse_column(edit input, scope)))
      if not input.eat(",") { break }
    }
  }

  scope
}

// Reads one item after SELECT, and returns it with the name that it has unless AS follows.
fn parse_output(edit input: Tokens, scope: [ScopedColumn], edit report: Report) -> Output {
  start = input.position
  if input.eat_name() is some(function) and input.eat("(") {
    var content: Content = :count
    if function == "count" {
      input.expect_token("*")
    } else if function == "sum" {
      content = :sum(report.sums.size)
      report.sums.push(formulas.parse_arithmetic(edit input, scope))
    } else {
      fail input.error_at(
        start,
        "{function.upper_ascii()} isn't supported, but COUNT(*) and SUM are",
      )
    }

    input.expect_token(")")
    return Output { name: function, content }
  }

  input.position = start
  variable = formulas.parse_column(edit input, scope)
  name = scope[variable].column.name
  key = report.group_by.find(:variable(variable))
    else fail input.error_at(start, "{name} has to be in GROUP BY, or inside SUM")
  Output { name, content: :key(key) }
}

fn parse_outputs(edit input: Tokens, scope: [ScopedColumn], edit report: Report) {
  loop {
    start = input.position
    var output = parse_output(edit input, scope, edit report)
    if input.eat("as") { output.name = input.expect_name("a name") }
    if report.outputs.any(other => other.name == output.name) {
      fail input.error_at(
        start,
        "{output.name} is used twice, so give this one its own name with AS",
      )
    }

    report.outputs.push(output)
    if not input.eat(",") { break }
  }

  input.expect_token("from")
}

// The outputs name columns of tables that only come later, so they're skipped and then read last.
fn parse_report(edit input: Tokens, defined: Definitions, name: Str) -> Report {
  var report = Report { name, sources: [], conditions: [], group_by: [], sums: [], outputs: [] }
  input.expect_token("as")
  input.expect_token("select")
  outputs_start = input.position
  while not input.is_at("from") and not input.is_at(";") and input.peek() is not :end {
    input.position += 1
  }

  scope = parse_clauses(edit input, defined, edit report)
  if input.peek() is not :end { input.expect_token(";") }
  end = replace(edit input.position, outputs_start)
  parse_outputs(edit input, scope, edit report)
  input.position = end
  report
}

fn parse_new_name(edit input: Tokens, defined: Definitions) -> Text {
  start = input.position
  name = input.expect_name("a name")
  if defined.find_table(name) is not none or defined.reports.any(report => report.name == name) {
    fail input.error_at(start, "{name} is already defined")
  }

  name
}

pub fn parse(source: Str) -> Definitions {
  var input = Tokens(source), defined = Definitions {}
  while input.peek() is not :end {
    input.expect_token("create")
    if input.eat("table") {
      name = parse_new_name(edit input, defined)
      defined.tables.push(Table { name, columns: parse_columns(edit input) })
      if input.peek() is not :end { input.expect_token(";") }
    } else if input.eat("view") {
      name = parse_new_name(edit input, defined)
      defined.reports.push(parse_report(edit input, defined, name))
    } else {
      fail input.expected("TABLE or VIEW")
    }
  }

  defined
}
