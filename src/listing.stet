// Prints a compiled program: what each aggregate holds, and then the update routines.
import big { Integer }
import ./aggregate { Aggregate }
import ./changes { Action }
import ./compiler { Program }
import ./definitions { Definitions, Report }
import ./notation
import ./query { Query }
import ./statement { Statement }

// A different name for each variable.
type Names = Map<Int, Text>

// A column may be called _, but in a definition that stands for a column that doesn't matter.
fn add_name(edit names: Names, variable: Int, wanted: Str) {
  if names.has(variable) { return }
  var name = copy wanted, number = 1
  while name == "_" or names.any((_, taken) => taken == name) {
    number += 1
    name = "{wanted}{number}"
  }

  names[variable] = name
}

fn names_of(variables: [Int], names: Names) -> List<Text> {
  variables.map(variable => copy names[variable])
}

// Returns the name of the first column that has this variable.
fn column_name(defined: Definitions, query: Query, variable: Int) -> Text {
  for source in query.sources {
    if source.variables.find(variable) is some(at) {
      return defined.tables[source.table].columns[at].name
    }
  }

  panic("each of a query's variables is in a source")
}

// A report that doesn't show its count still keeps one, to know when a group's last row goes.
fn total_names(report: Report) -> List<Text> {
  var names = List.filled(1 + report.grouping.sums.size, "{report.name}.#rows")
  for output in report.outputs {
    match output.content {
      :key(_) => {}
      :count => names[0] = "{report.name}.{output.name}"
      :sum(at, _) => names[1 + at] = "{report.name}.{output.name}"
    }
  }

  names
}

// A helper is named after the columns that it sums, or else the tables whose rows it counts.
pub fn aggregate_names(defined: Definitions, program: Program) -> List<Text> {
  var names = defined.reports.flat_map(report => total_names(report))
  for at, aggregate in program.aggregates[program.first_helper..] {
    helper = aggregate.queries[0]
    summed = helper.terms[0].factors.map(factor => column_name(defined, helper, factor))
    counted = helper.sources.map(source => copy defined.tables[source.table].name)
    names.push("{(if summed.is_empty() { counted } else { summed }).join("_")}_{at + 1}")
  }

  names
}

// Leaves out the coefficient's sign, which the caller writes.
fn product_text(coefficient: Integer, factors: [Text]) -> Text {
  size = "{coefficient.abs()}"
  if size == "1" and not factors.is_empty() {
    factors.join(" * ")
  } else {
    ([size] + factors).join(" * ")
  }
}

fn summed_text(query: Query, names: Names) -> Text {
  var text = ""
  for at, term in query.terms {
    if at > 0 {
      text.add(if term.coefficient.negative { " - " } else { " + " })
    }

    if at == 0 and term.coefficient.negative { text.add("-") }
    text.add(product_text(term.coefficient, names_of(term.factors, names)))
  }

  match text {
    "1" => "count"
    "" => "sum(0)"
    else => "sum({text})"
  }
}

// Writes a name for each column that matters, where a repeated name is a join, and _ for the
// others.
fn query_text(defined: Definitions, name: Str, operator: Str, query: Query) -> Text {
  columns = query.sources.flat_map(source => source.variables)
  used = query.keys.flat_map(key => key.variables())
    + query.conditions.flat_map(condition => condition.variables())
    + query.terms.flat_map(term => term.factors)
  var names: Names = Map()
  for variable in columns {
    if used.has(variable) or columns.count(other => other == variable) > 1 {
      add_name(edit names, variable, column_name(defined, query, variable))
    }
  }

  sources = query.sources.map(source => {
    row = source.variables.map(variable => names.get(variable) else "_")
    "{defined.tables[source.table].name}({row.join(", ")})"
  })

  key = notation.of_expressions(query.keys, names)
  var text = "  {name}[{key}] {operator} {summed_text(query, names)}\n"
  text.add("    over {sources.join(", ")}\n")
  if not query.conditions.is_empty() {
    text.add("    where {notation.of_conditions(query.conditions, names)}\n")
  }

  text
}

// Each query after the first adds to the same total. There are none if no part can pass a filter.
fn definition_text(defined: Definitions, name: Str, aggregate: Aggregate) -> Text {
  if aggregate.queries.is_empty() {
    return "  {name}[{List.filled(aggregate.key_size, "_").join(", ")}] = 0\n"
  }

  var text = ""
  for at, query in aggregate.queries {
    text.add(query_text(defined, name, if at == 0 { "=" } else { "+=" }, query))
  }

  text
}

type Listing { defined: read Definitions, program: read Program, aggregate_names: List<Text> }

// `names` starts with the changed row's columns.
fn Listing.statement_text(
  self,
  target: Int,
  statement: Statement,
  coefficient: Integer,
  take names: Names,
) -> Text {
  var text = "", indent = "  ", totals = List<Text>()
  for step in statement.steps {
    match step {
      :tests(conditions) => text.add("{indent}if {notation.of_conditions(conditions, names)}:\n")
      :lookup(lookup) => {
        helper = @program.aggregates[lookup.aggregate].queries[0]
        looped = lookup.key.filter(variable => not names.has(variable))
        for position, variable in lookup.key {
          :variable(own) = helper.keys[position] else panic("a helper's keys are variables")
          add_name(edit names, variable, column_name(@defined, helper, own))
        }

        entry = "{@aggregate_names[lookup.aggregate]}[{names_of(lookup.key, names).join(", ")}]"
        totals.push(entry)
        if looped.is_empty() { continue }
        text.add("{indent}for {names_of(looped, names).join(", ")} in {entry}:\n")
      }
    }

    indent.add("  ")
  }

  operator = if coefficient.negative { "-=" } else { "+=" }
  amount = product_text(coefficient, names_of(statement.factors, names) + totals)
  key = notation.of_expressions(statement.key, names)
  "{text}{indent}{@aggregate_names[target]}[{key}] {operator} {amount}\n"
}

fn Listing.routine_text(self, table: Int, action: Action) -> Text {
  var names: Names = Map(), body = ""
  for at, column in @defined.tables[table].columns { names[at] = column.name }
  for update in @program.triggers[table] {
    for statement, coefficient in update.statements(action).amounts {
      body.add(@statement_text(update.target, statement, coefficient, copy names))
    }
  }

  if body.is_empty() { body = "  nothing\n" }
  "on {action.name} {@defined.tables[table].name}({names.values().join(", ")}):\n{body}"
}

pub fn text_of(defined: Definitions, program: Program) -> Text {
  listing = Listing { defined, program, aggregate_names: aggregate_names(defined, program) }
  var totals = "report totals:\n", helpers = "helper totals:\n"
  for aggregate, definition in program.aggregates {
    edit section = if aggregate < program.first_helper { totals } else { helpers }
    section.add(definition_text(defined, listing.aggregate_names[aggregate], definition))
  }

  var sections: List<Text> = [totals]
  if program.aggregates.size > program.first_helper { sections.push(helpers) }
  for table in 0..defined.tables.size {
    if defined.tables[table].is_row_view() { continue }
    for action in Action.all { sections.push(listing.routine_text(table, action)) }
  }

  sections.join("\n")
}
