// Reads what every SELECT has, whether it's a report or a part of a row view.
import scan { ParseError }
import ../definitions { Definitions, Source }
import ../expression { Condition, Expression }
import ./formulas { ScopedColumn }
import ./keywords
import ./tokens { Tokens }

// A SELECT whose items have yet to be read. They come first, but they name columns that only its
// FROM brings into `scope`.
pub type Select {
  items: Tokens,
  pub from_position: Int,
  pub scope: List<ScopedColumn> = [],
  pub sources: List<Source> = [],
  pub conditions: List<Condition> = [],
  pub group_by: List<Expression> = [],
}

// The error for a table or a column that starts at `start`, and has the same name as an earlier
// one.
pub fn used_twice(input: Tokens, start: Int, name: Str) -> ParseError {
  input.error_at(start, "{name} is used twice, so give this one its own name with AS")
}

fn eat_alias(edit input: Tokens) -> Text? {
  if input.eat("as") { input.expect_name("a name") } else { none }
}

fn why_unreadable(name: Str, input: Tokens, defined: Definitions) -> Text {
  if defined.reports.any(report => report.name == name) {
    "{name} is a report, so another view can't read it"
  } else if input.has_words("view", name) {
    "{name} isn't defined yet, and a view can't read itself or a later one"
  } else {
    "there's no table {name}"
  }
}

fn refuse_unsupported_join(input: Tokens) {
  if input.peek() is :word(word) and keywords.role_of(word) == :unsupported_join {
    kind = word.upper_ascii()
    fail input.error_at(
      input.position,
      "{kind} JOIN isn't supported, and {kind} can only be an alias after AS",
    )
  }
}

// Reads "TABLE [[AS] ALIAS]", and brings its columns into scope.
fn Select.read_source(edit self, edit input: Tokens, defined: Definitions) {
  start = input.position
  name = input.expect_name("a table")
  table =
    defined.find_table(name) else fail input.error_at(start, why_unreadable(name, input, defined))
  refuse_unsupported_join(input)
  alias = eat_alias(edit input) else input.eat_name() else name
  if @scope.any(scoped => scoped.alias == alias) { fail used_twice(input, start, alias) }

  var variables = List<Int>()
  for column in defined.tables[table].columns {
    variables.push(@scope.size)
    @scope.push(ScopedColumn { alias, column })
  }

  @sources.push(Source { table, variables })
}

fn Select.read_condition(edit self, edit input: Tokens) {
  @conditions.append(formulas.parse_condition(edit input, @scope).conjuncts())
}

fn Select.read_from(edit self, edit input: Tokens, defined: Definitions) {
  input.expect_token("from")
  @read_source(edit input, defined)
  loop {
    refuse_unsupported_join(input)
    is_cross = input.eat("cross")
    if is_cross or input.eat("inner") or input.is_at("join") {
      input.expect_token("join")
      @read_source(edit input, defined)
      if is_cross { continue }
      input.expect_token("on")
      @read_condition(edit input)
    } else if input.eat(",") {
      @read_source(edit input, defined)
    } else {
      return
    }
  }
}

fn Select.read_group_by(edit self, edit input: Tokens) {
  input.expect_token("by")
  loop {
    start = input.position
    variable = formulas.parse_column(edit input, @scope)
    column = @scope[variable].column
    if column.is_worked_out {
      fail input.error_at(
        start,
        "{column.name} is worked out by arithmetic, so it can't be in GROUP BY",
      )
    }

    @group_by.push(:variable(variable))
    if not input.eat(",") { return }
  }
}

fn is_at_select_end(input: Tokens) -> Bool {
  input.is_at(";") or input.is_at("union") or input.peek() is :end
}

// Reads to the end of a SELECT, and leaves its items for `each_item`.
pub fn parse_select(edit input: Tokens, defined: Definitions) -> Select {
  input.expect_token("select")
  items = copy input
  while not input.is_at("from") and not is_at_select_end(input) { input.advance() }

  var select = Select { items, from_position: input.position }
  select.read_from(edit input, defined)
  if input.eat("where") { select.read_condition(edit input) }
  if input.eat("group") { select.read_group_by(edit input) }
  if not is_at_select_end(input) { fail input.expected("\";\"") }
  select
}

// Reads each item by `parse`, and gives it to `accept` with any name after AS, and where it starts.
pub fn Select.each_item<T: Owned>(
  self,
  parse: fn(edit Tokens, [ScopedColumn]) -> T fails ParseError,
  accept: fn(T, Text?, Int) fails ParseError,
) {
  var input = copy @items
  loop {
    start = input.position
    item = parse(edit input, @scope)
    accept(item, eat_alias(edit input), start)
    if not input.eat(",") { return input.expect_token("from") }
  }
}

// Returns the position of the first total or GROUP BY in the SELECT that's next. Any function
// counts as a total, so that the report can say which ones there are.
pub fn find_totaling(take input: Tokens) -> Int? {
  while not is_at_select_end(input) {
    if input.is_at("group") or input.is_at_call() { return input.position }
    input.advance()
  }

  none
}
