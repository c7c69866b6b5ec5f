// Splits the definitions into tokens, and steps through them for the parser.
import scan { ParseError }
import ./division
import ./keywords { role_of }

// A word is in lower case, since names and keywords match in any case. division.stet says what
// counts as a divisor.
pub type Token = word(Text) | digits(Text) | divisor(Text) | quoted(Text) | symbol(Text) | end

type TokenAt { token: Token, offset: Size }

// A place among the tokens, which only moves forward. Copies share the tokens, so to look ahead,
// read on in a copy.
pub type Tokens { source: Str, items: Frozen<List<TokenAt>>, pub readonly position: Int = 0 }

const digits = ascii_set("0123456789")
const word_characters = ascii_set_where(c => c.is_letter() or c.is_digit() or c == '_')

// A longer symbol comes before its prefix.
const symbols: List<Text> = [
  "<=", ">=", "<>", "!=", "<", ">", "=", "(", ")", ",", ";", ".", "+", "-", "*", "/",
]

// Reads the rest of a text whose opening quote is at `start`. Two quotes stand for one.
fn read_quoted(edit input: scan.Scanner, start: Size) -> Text {
  var text = ""
  loop {
    text.add(input.eat_until('\''))
    if not input.eat("'") { fail input.error_at(start, "this quote is never closed") }
    if not input.eat("'") { return text }
    text.add("'")
  }
}

fn read_token(edit input: scan.Scanner) -> Token {
  start = input.offset()
  if input.eat("'") { return :quoted(read_quoted(edit input, start)) }
  if input.rest.starts_with("/*") { fail input.error("this comment is never closed") }
  for symbol in symbols {
    if input.eat(symbol) { return :symbol(symbol) }
  }

  word = input.eat_while(word_characters)
  if word.is_empty() { fail input.error("unexpected character") }
  if not digits.has(word[0]) { return :word(word.lower_ascii()) }
  if word.bytes.any(c => not digits.has(c)) or input.eat(".") {
    fail input.error_at(start, "expected a whole number")
  }

  :digits(word)
}

pub fn Tokens.new(source: Str) -> Tokens {
  var input = scan.new(source, scan.Comments { line: "--", open: "/*", close: "*/" })
  var items = List<TokenAt>()
  _ = input.eat("\u{feff}")
  while input.skip_to_token() is not none {
    offset = input.offset()
    is_after_slash = items.last() is some(last) and last.token is :symbol("/")
    divisor = if is_after_slash { division.eat_written_divisor(edit input) } else { none }
    token: Token = if divisor is some(written) { :divisor(written) } else { read_token(edit input) }
    items.push(TokenAt { token, offset })
  }

  input.expect_end()
  items.push(TokenAt { token: :end, offset: source.size })
  Tokens { source, items: Frozen.of(items) }
}

// At the end of the source, this is `:end`, which the parser never steps past.
pub fn Tokens.peek(self) -> read Token { @items[@position].token }

pub fn Tokens.advance(edit self) { @position += 1 }

// Whether a keyword or a symbol is next, or is `offset` tokens on from that one.
pub fn Tokens.is_at(self, spelling: Str, offset: Int = 0) -> Bool {
  item = @items.get(@position + offset) else return false
  item.token is :word(text) | :symbol(text) and text == spelling
}

fn Tokens.peek_name(self) -> Str? {
  :word(word) = @peek() else return none
  if role_of(word) is :keyword | :unsupported { none } else { word }
}

// Whether a name and "(" are next, as in SUM(.
pub fn Tokens.is_at_call(self) -> Bool { @is_at("(", offset: 1) and @peek_name() is not none }

// Whether these two words come one after the other, anywhere in the source.
pub fn Tokens.has_words(self, first: Str, second: Str) -> Bool {
  any at in 1..@items.size {
    @items[at - 1].token == :word(first) and @items[at].token == :word(second)
  }
}

// Steps past a keyword or a symbol if it's next.
pub fn Tokens.eat(edit self, spelling: Str) -> Bool {
  if not @is_at(spelling) { return false }
  @advance()
  true
}

pub fn Tokens.expect_token(edit self, spelling: Str) {
  if not @eat(spelling) { fail @expected("\"{spelling.upper_ascii()}\"") }
}

pub fn Tokens.eat_name(edit self) -> Text? {
  name: Text = try @peek_name()
  @advance()
  name
}

pub fn Tokens.expect_name(edit self, description: Str) -> Text {
  @eat_name() else fail @expected(description)
}

pub fn Tokens.error_at(self, position: Int, message: Str) -> ParseError {
  scan.new(@source).error_at(@items[position].offset, message)
}

pub fn Tokens.expected(self, description: Str) -> ParseError {
  found = match @peek() {
    :word(word) if role_of(word) == :unsupported => "{word.upper_ascii()}, which isn't supported"
    :word(text) | :digits(text) | :divisor(text) | :symbol(text) => "\"{text}\""
    :quoted(_) => "a quoted text"
    :end => "the end of the file"
  }

  @error_at(@position, "expected {description}, but found {found}")
}
