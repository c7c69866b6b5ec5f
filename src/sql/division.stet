// All that reading the reports has to do with "/", which may only come between a report's SUM(…)
// and a power of ten. The tokens, the file as a whole and each SUM have their turn, in that order.
import scan
import ../definitions { Places }
import ./tokens { Tokens }

const bad_divisor =
  "a divisor has to be a power of ten in digits, such as 10, 100 or 1000, that fits in 64 bits"

const stray_division = "division can only follow a report's SUM, as in SUM(kobo) / 100"

const divisor_ends =
  ascii_set_where(c => c.is_space() or c is '(' | ')' | ',' | ';' | '\'' | '/' | '-')

// Reads what's written after a "/" as one token, even 7.5 or 10^2, so that it can be refused as a
// bad divisor. It's none before a word, or a symbol that could follow a divisor.
pub fn eat_written_divisor(edit input: scan.Scanner) -> Text? {
  first = try input.peek_byte()
  if first.is_letter() or divisor_ends.has(first) { return none }
  input.eat_until_one_of(divisor_ends)
}

// Refuses any "/" that isn't straight after a SUM(…) among a view's first items. This is a pass of
// its own, since the grammar would stop short at the "/", and blame what came before it. It only
// counts parentheses, so it can get past any other mistake.
pub fn refuse_stray(take input: Tokens) {
  var is_in_items = false, depth = 0
  var is_in_sum = false  // Whether the outermost parenthesis that's open is that of such a SUM.
  while input.peek() is not :end {
    if input.is_at("/") { fail input.error_at(input.position, stray_division) }
    if input.is_at("create") {
      (is_in_items, depth) = (not input.is_at("table", offset: 1), 0)
    } else if input.is_at("from") {
      is_in_items = false
    } else if input.is_at("(") {
      if depth == 0 { is_in_sum = is_in_items and input.is_at("sum", offset: -1) }
      depth += 1
    } else if input.is_at(")") and depth > 0 {
      depth -= 1
      if depth == 0 and is_in_sum and input.is_at("/", offset: 1) { input.advance() }
    }

    input.advance()
  }
}

fn places_of(divisor: Int) -> Places? {
  claim every places: Places {
    (result == places) == (places > 0 and divisor == 10.power(places))
  }

  var power = 1
  for places in 1..19 {
    power *= 10
    if power == divisor { return places }
  }

  none
}

// Whether what follows would go on with the divisor, as in 10 * 10 or 100,000.
fn goes_on(take input: Tokens) -> Bool {
  ["*", "+", "-"].any(symbol => input.is_at(symbol))
    or (input.eat(",") and input.peek() is :digits(_))
}

// Reads the "/ DIVISOR" after a report's SUM(…), if there is one.
pub fn parse(edit input: Tokens) -> Places {
  if not input.eat("/") { return 0 }
  start = input.position
  :divisor(written) = input.peek() else fail input.error_at(start, bad_divisor)
  divisor = written.parse_digits(10) else fail input.error_at(start, bad_divisor)
  places = places_of(divisor) else fail input.error_at(start, bad_divisor)
  input.advance()
  if goes_on(input) { fail input.error_at(start, bad_divisor) }
  places
}
