import ./sql/parser
import ./tally { Tally }

fn report_of(select: Str) -> Report {
  parser.parse("create table t (depot text, week int, n int); create view r as {select}").reports[0]
}

fn group_of(count: Int, sum: Int) -> Group {
  Group { count: Integer.from_int(count), sums: [Integer.from_int(sum)] }
}

test "groups are sorted by their keys, and totals get commas" {
  report = report_of("select depot, week, sum(n) from t group by depot, week")
  groups: Groups = Map.of_pairs([
    ([:text("Kano"), :number(1000)], group_of(1, -123456)),
    ([:text("Kano"), :number(9)], group_of(2, 0)),
    ([:text("Aba"), :number(10)], group_of(1, 1234567)),
  ])

  expect report_text(report, groups) == """
    == r ==
    depot  week        sum
    Aba    10    1,234,567
    Kano   9             0
    Kano   1000   -123,456

    """
}

test "with no rows, a grand total shows zeros and a grouped report shows nothing" {
  expect report_text(report_of("select count(*), sum(n) from t"), Map())
    == "== r ==\ncount  sum\n    0    0\n"
  expect report_text(report_of("select count(*) from t group by depot"), Map())
    == "== r ==\ncount\n"
}

test "a divided sum keeps its sign and all its digits, and has just the places that it needs" {
  (sum, places, text) = each(
    (0, 2, "0"),
    (100_000, 0, "100,000"),
    (100_000, 2, "1,000"),
    (123_450, 2, "1,234.5"),
    (123_450 * 75, 5, "92.5875"),
    (-100_005, 2, "-1,000.05"),
    (-5, 2, "-0.05"),
    (99, 2, "0.99"),
    (1, 18, "0.000000000000000001"),
    (Int.min_value(), 18, "-9.223372036854775808"),
  )

  expect sum_text(Integer.from_int(sum), places) == text
}

test "what's shown, times the divisor, is the sum" (
  left: Int,
  right: Int,
  zeros: Places,
  places: Places,
) {
  ten = Integer.from_int(10)
  sum = ten.pow(zeros).mul_int(left).mul_int(right)
  text = sum_text(sum, places)
  decimals = text.cut('.').1 else ""
  shown = Integer.parse_decimal(text.replace(",", "").replace(".", "")) else panic("not a number")
  expect shown.mul(ten.pow(places)) == sum.mul(ten.pow(decimals.size))
  expect not text.ends_with(".") and not decimals.ends_with("0") and not decimals.has(',')
}

test "an adjustment names its total and its key" {
  var added = Tally<Row>()
  added.add([:text("Kano")], Integer.from_int(-2))
  added.add([:text("Aba")], Integer.from_int(5))
  expect adjustments_text([Adjustment { aggregate: 0, added }], ["r.sum"])
    == "  r.sum['Aba'] += 5\n  r.sum['Kano'] -= 2\n"
}

test "a mismatch names the group that differs" {
  recalculated: Groups = Map.of_pairs([([:text("Aba")], group_of(1, 1))])
  var maintained = recalculated
  maintained[[:text("Kano")]] = group_of(2, 7)
  expect mismatch_text(report_of("select sum(n) from t group by depot"), Mismatch {
    report: 0,
    maintained,
    recalculated,
  }) == "r['Kano'] has count 2 and sums [7], but a full recalculation gives no group"
}
