import ../definitions { Output }
import ./parser { problem_in, problem_in_report, report_of }

test "a divisor belongs to its own column, and leaves the rest of the report as it was" {
  places = each(1..=18)
  rest = ", sum(n) as kobo, depot from sales group by depot"
  var expected = report_of("select sum(n){rest}")
  expected.outputs[0] = Output { name: "sum", content: :sum(0, places) }
  slash = each("/", " / ", "/* a/b *// /* c/d */", "/-- a/b\n", "/ 0")
  expect report_of("select sum(n){slash}1{"0".repeat(places)}{rest}") == expected
}

test "any other divisor is refused with its place" {
  numbers = "0 1 00 24 101 110 200 9223372036854775807 10000000000000000000"
  for divisor in "{numbers} -100 +100 (100) '100' n sum(n)".words() {
    expect problem_in_report("select sum(n) / {divisor} from sales") == "2:17: {bad_divisor}"
  }

  expect problem_in_report("select sum(n) / from sales") == "2:17: {bad_divisor}"
}

test "a divisor that isn't just digits is refused in the same words" {
  divisors = `7.5|100.0|100.|.1|1e2|0x10|10^2|1_000|100,000|"100"|₦100|10*10|10 * 10|100-1`
  for divisor in divisors.split('|') {
    expect problem_in_report("select sum(n) / {divisor} from sales") == "2:17: {bad_divisor}"
    expect problem_in_report("select sum(n / {divisor}) from sales") == "2:14: {stray_division}"
  }
}

test "a bad divisor that the tokens or the grammar stop at is refused in their words" {
  (divisor, problem) = each(
    ("100 000", "2:21: expected \"FROM\", but found \"000\""),
    ("10 ^ 2", "2:20: unexpected character"),
    ("-7.5", "2:18: expected a whole number"),
  )

  expect problem_in_report("select sum(n) / {divisor} from sales") == problem
}

test "a comment or a new line can come straight after a divisor" {
  end = each("-- naira\n", "/* naira */", "\r\n", "\t")
  expect report_of("select sum(n) / 100{end}as naira from sales").outputs
    == [Output { name: "naira", content: :sum(0, 2) }]
}

test "a / is refused with its place, between any two tokens but a report's SUM and what follows" {
  // Each SUM already has its divisor, so there's no room for another "/".
  source = "create table sum ( n int , s text ) ; "
    + "create view v as select n , ( n + 1 ) * 2 as m , 1 as sum from sum where n > 0 "
    + "union all select n , - n , 2 from sum ; "
    + "create view r as select s , count ( * ) , sum ( ( m ) * sum )/10 as a , sum ( m )/100 "
    + "from v join sum t on t . n = v . n where s in ( 'n/a' ) and not m between 1 and 2 group by s "
  expect problem_in(source) == "none"
  for at, byte in source.bytes {
    if byte != ' ' { continue }
    for division in ["/", "/ 10", "/ 24"] {
      expect problem_in("{source[..at]}{division}{source[at..]}") == "1:{at + 1}: {stray_division}"
    }
  }
}

test "a SUM that isn't one of a report's columns can't be divided" {
  (start, end) = each(
    ("select sum(sum(n)", ") from sales"),
    ("select count(*) from sales where sum(n)", "> 1"),
    ("select n from sales union all select sum(n)", "from sales"),
  )

  expect problem_in_report("{start}\n/ 10 {end}") == "3:1: {stray_division}"
}

test "a proper division isn't blamed for another mistake" {
  select = each(
    "selct sum(n) / 10 from sales",
    "select depot sum(n) / 10 from sales group by depot",
    "select sum(n from sales; create view v as select sum(n) / 10 from sales",
  )

  expect problem_in_report(select) == problem_in_report(select.replace("/ 10", ""))
}
