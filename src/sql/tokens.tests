fn tokens_of(source: Str) -> List<Token> { Tokens(source).items.map(item => item.token) }

fn problem_in(source: Str) -> Text {
  _ = Tokens(source) catch e { return "{e.line}:{e.column}: {e.message}" }
  "none"
}

test "words, numbers, texts and symbols are told apart, and comments are skipped" {
  expect tokens_of("\u{feff}Sum(n_1)<=-12 -- why\n/* and */ 'Ọ̀yọ́''s -- own'") == [
    :word("sum"),
    :symbol("("),
    :word("n_1"),
    :symbol(")"),
    :symbol("<="),
    :symbol("-"),
    :digits("12"),
    :quoted("Ọ̀yọ́'s -- own"),
    :end,
  ]
}

test "a -- comment doesn't end at a lone CR" {
  expect tokens_of("a -- why\rb\r\nc") == [:word("a"), :word("c"), :end]
}

test "a bad token is refused with its place" {
  expect problem_in("a\n 'b") == "2:2: this quote is never closed"
  expect problem_in("a % b") == "1:3: unexpected character"
  expect problem_in("\u{feff}a % b") == "1:4: unexpected character"
  expect problem_in("1.5") == "1:1: expected a whole number"
  expect problem_in("1e5") == "1:1: expected a whole number"
  expect problem_in("a /* b") == "1:3: this comment is never closed"
}

test "a keyword isn't a name" {
  var tokens = Tokens("depot LEFT")
  expect tokens.eat_name() == "depot" and tokens.eat_name() is none
  expect tokens.expect_token("join") fails ParseError {
    message: "expected \"JOIN\", but found LEFT, which isn't supported",
    ..,
  }
}
