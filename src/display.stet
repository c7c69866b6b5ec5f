// Writes what a replay shows: the reports, each change's adjustments, and any mismatch.
import big { Integer }
import unicode { Align }
import ./definitions { Output, Places, Report }
import ./engine { Adjustment }
import ./expression { Row }
import ./groups { Group, Groups }
import ./notation
import ./replay { Mismatch }

fn is_before(left: Row, right: Row) -> Bool {
  for at, value in left {
    if value != right[at] { return value.compare(right[at]) < 0 }
  }

  false
}

fn sorted_keys(take keys: List<Row>) -> List<Row> {
  keys.sort_with(is_before)
  keys
}

// Divides by moving the decimal point, so nothing is rounded, however large the sum is.
fn sum_text(sum: Integer, places: Places) -> Text {
  if places == 0 { return "{sum}".with_commas() }
  sign = if sum.negative { "-" } else { "" }
  digits = "{sum.magnitude}".pad_start(places + 1, '0')
  point = digits.size - places
  "{sign}{digits[..point]}.{digits[point..]}".without_trailing_zeros().with_commas()
}

fn cell_text(output: Output, key: Row, group: Group) -> Text {
  match output.content {
    :key(at) => if key[at] is :text(text) { text } else { notation.of_value(key[at]) }
    :count => "{group.count}".with_commas()
    :sum(at, places) => sum_text(group.sums[at], places)
  }
}

// The cells of each line below the headings.
fn lines_of(outputs: [Output], groups: Groups) -> List<List<Text>> {
  // The lines and their order come from the keys alone, and each cell from its own column and
  // group. So dividing one column can't change anything else.
  claim result.size == groups.size
  claim every line, key in sorted_keys(groups.keys()) {
    result[line].size == outputs.size and every column, output in outputs {
      result[line][column] == cell_text(output, key, groups[key])
    }
  }

  sorted_keys(groups.keys()).map(key => outputs.map(output => cell_text(output, key, groups[key])))
}

pub fn report_text(report: Report, take groups: Groups) -> Text {
  // A grand total isn't a group, so it's shown even when it has no rows.
  if report.grouping.group_by.is_empty() and groups.is_empty() {
    groups[[]] = Group.empty(report.grouping.sums.size)
  }

  var lines: List<List<Text>> = [report.outputs.map(output => copy output.name)]
  lines.append(lines_of(report.outputs, groups))
  alignments =
    report.outputs.map(output => if output.content is :key(_) { Align.left } else { Align.right })
  "== {report.name} ==\n{unicode.format_table(lines, alignments)}"
}

fn addition_text(amount: Integer) -> Text {
  if amount.negative { "-= {amount.abs()}" } else { "+= {amount}" }
}

pub fn adjustments_text(adjustments: [Adjustment], aggregate_names: [Text]) -> Text {
  var text = ""
  for adjustment in adjustments {
    amounts = adjustment.added.amounts
    for key in sorted_keys(amounts.keys()) {
      entry = "{aggregate_names[adjustment.aggregate]}[{notation.of_values(key)}]"
      text.add("  {entry} {addition_text(amounts[key])}\n")
    }
  }

  text
}

fn group_text(groups: Groups, key: Row) -> Text {
  group = groups.get(key) else return "no group"
  "count {group.count} and sums {group.sums}"
}

// Describes the first group that differs.
pub fn mismatch_text(report: Report, mismatch: Mismatch) -> Text {
  Mismatch { maintained, recalculated, .. } = mismatch
  keys = sorted_keys(maintained.keys() + recalculated.keys())
  key = keys.first_where(key => maintained.get(key) != recalculated.get(key))
    else panic("a Mismatch has a group that differs")
  "{report.name}[{notation.of_values(key)}] has {group_text(maintained, key)}, "
    + "but a full recalculation gives {group_text(recalculated, key)}"
}
