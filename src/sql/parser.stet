// Reads CREATE statements, and checks their names and types as it goes.
import ../definitions { Column, Definitions, Kind, Table }
import ./division
import ./tokens { Tokens }
import ./views

fn parse_kind(edit input: Tokens) -> Kind {
  if input.eat("integer") or input.eat("int") or input.eat("bigint") { return :number }
  if input.eat("text") { return :text }
  fail input.expected("INTEGER or TEXT")
}

fn parse_columns(edit input: Tokens) -> List<Column> {
  var columns = List<Column>()
  input.expect_token("(")
  loop {
    start = input.position
    name = input.expect_name("a column's name")
    if columns.any(column => column.name == name) {
      fail input.error_at(start, "there's already a column named {name}")
    }

    columns.push(Column { name, kind: parse_kind(edit input) })
    if not input.eat(",") { break }
  }

  input.expect_token(")")
  columns
}

fn parse_new_name(edit input: Tokens, defined: Definitions) -> Text {
  start = input.position
  name = input.expect_name("a name")
  if defined.find_table(name) is not none or defined.reports.any(report => report.name == name) {
    fail input.error_at(start, "{name} is already defined")
  }

  name
}

pub fn parse(source: Str) -> Definitions {
  var input = Tokens(source), defined = Definitions {}
  division.refuse_stray(input)
  while input.peek() is not :end {
    input.expect_token("create")
    if input.eat("table") {
      name = parse_new_name(edit input, defined)
      defined.tables.push(Table { name, columns: parse_columns(edit input) })
    } else if input.eat("view") {
      name = parse_new_name(edit input, defined)
      views.parse(edit input, edit defined, name)
    } else {
      fail input.expected("TABLE or VIEW")
    }

    if input.peek() is not :end { input.expect_token(";") }
  }

  defined
}
