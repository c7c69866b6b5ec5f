// Reads a view. It's a report if it has a total or GROUP BY, and otherwise a row view.
import ../definitions { Column, Content, Definitions, Grouping, Output, Part, Report, Table }
import ../expression { Expression }
import ./division
import ./formulas { ScopedColumn }
import ./select { Select, find_totaling, parse_select, used_twice }
import ./tokens { Tokens }

// Reads one of a report's items, and returns it with the name that it has unless AS follows.
fn parse_output(
  edit input: Tokens,
  scope: [ScopedColumn],
  group_by: [Expression],
  edit sums: List<Expression>,
) -> Output {
  start = input.position
  if input.is_at_call() {
    function = input.expect_name("a function")
    input.expect_token("(")
    var content: Content = :count
    if function == "count" {
      input.expect_token("*")
      input.expect_token(")")
    } else if function == "sum" {
      sums.push(formulas.parse_arithmetic(edit input, scope))
      input.expect_token(")")
      content = :sum(sums.size - 1, division.parse(edit input))
    } else {
      fail input.error_at(
        start,
        "{function.upper_ascii()} isn't supported, but COUNT(*) and SUM are",
      )
    }

    return Output { name: function, content }
  }

  variable = formulas.parse_column(edit input, scope)
  name = scope[variable].column.name
  key = group_by.find(:variable(variable))
    else fail input.error_at(start, "{name} has to be in GROUP BY, or inside SUM")
  Output { name, content: :key(key) }
}

fn parse_report(edit input: Tokens, defined: Definitions, name: Str) -> Report {
  select = parse_select(edit input, defined)
  var outputs = List<Output>(), sums = List<Expression>()
  select.each_item(
    (edit item, scope) => parse_output(edit item, scope, select.group_by, edit sums),
    (output, alias, start) => {
      heading = alias else output.name
      if outputs.any(other => other.name == heading) { fail used_twice(input, start, heading) }
      outputs.push(Output { name: heading, content: output.content })
    },
  )

  Select { sources, conditions, group_by, .. } = take select
  Report { name, grouping: Grouping { sources, conditions, group_by, sums }, outputs }
}

fn is_worked_out(item: Expression, scope: [ScopedColumn]) -> Bool {
  match item {
    :variable(variable) => scope[variable].column.is_worked_out
    :literal(_) => false
    :negated(_) | :sum(_) | :product(_) | :worked_out(_) => true
  }
}

// Reads the items of a row view's first part, which name its columns.
fn first_items(input: Tokens, select: Select, edit columns: List<Column>) -> List<Expression> {
  var items = List<Expression>()
  select.each_item(formulas.parse_item, ((item, kind), alias, start) => {
    name: Text = if alias is some(given) {
      given
    } else if item is :variable(variable) {
      select.scope[variable].column.name
    } else {
      fail input.error_at(start, "this isn't a plain column, so give it a name with AS")
    }

    if columns.any(column => column.name == name) { fail used_twice(input, start, name) }
    columns.push(Column { name, kind, is_worked_out: is_worked_out(item, select.scope) })
    items.push(item)
  })

  items
}

// Reads the items of a later part, which have to match the columns by position.
fn later_items(input: Tokens, select: Select, edit columns: List<Column>) -> List<Expression> {
  wanted = "the first part has {columns.size.with_noun("column", "columns")}"
  var items = List<Expression>()
  select.each_item(formulas.parse_item, ((item, kind), _, start) => {
    edit column =
      columns.get(items.size) else fail input.error_at(start, "{wanted}, but this one has more")
    if kind != column.kind {
      expected = if column.kind == :number { "a number" } else { "text" }
      fail input.error_at(start, "expected {expected}, to match {column.name} in the first part")
    }

    if is_worked_out(item, select.scope) { column.is_worked_out = true }
    items.push(item)
  })

  if items.size < columns.size {
    fail input.error_at(select.from_position, "{wanted}, but this one has {items.size}")
  }

  items
}

fn eat_union_all(edit input: Tokens) -> Bool {
  start = input.position
  if not input.eat("union") { return false }
  if not input.eat("all") {
    fail input.error_at(start, "UNION would drop repeated rows, so write UNION ALL")
  }

  true
}

const totaling_in_union = "a part of a UNION ALL can't have a total or GROUP BY"

fn parse_row_view(edit input: Tokens, defined: Definitions, name: Str) -> Table {
  var columns = List<Column>(), parts = List<Part>()
  loop {
    select = parse_select(edit input, defined)
    items = if parts.is_empty() {
      first_items(input, select, edit columns)
    } else {
      later_items(input, select, edit columns)
    }

    Select { sources, conditions, .. } = take select
    parts.push(Part { sources, conditions, items })
    if not eat_union_all(edit input) { return Table { name, columns, parts } }
    if find_totaling(input) is some(at) { fail input.error_at(at, totaling_in_union) }
  }
}

// Reads what follows "CREATE VIEW name", and adds it to `defined`.
pub fn parse(edit input: Tokens, edit defined: Definitions, name: Str) {
  input.expect_token("as")
  if find_totaling(input) is some(at) {
    defined.reports.push(parse_report(edit input, defined, name))
    if eat_union_all(edit input) { fail input.error_at(at, totaling_in_union) }
  } else {
    defined.tables.push(parse_row_view(edit input, defined, name))
  }
}
