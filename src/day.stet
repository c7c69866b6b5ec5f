// Replays a file of changes, and checks the reports as it goes.
import csv
import ./changes { BadChange, Change }
import ./database { MissingRow }
import ./display
import ./engine { Adjustment }
import ./notation
import ./replay { Mismatch, Replay }

// How many changes there are from one check to the next.
pub type Interval = Int where it >= 1

// A mistake is in the file, while a mismatch is a bug in this program.
pub type Cause = mistake | mismatch
pub data Stopped { line: Int, cause: Cause, message: Text }

fn check(replay: Replay, line: Int) {
  claim if succeeds { replay.matches_recalculation() and Replay.check returned _ }

  replay.check() catch Mismatch(mismatch) {
    message = display.mismatch_text(replay.defined.reports[mismatch.report], mismatch)
    fail Stopped { line, cause: :mismatch, message }
  }
}

fn next_change(edit rows: csv.Reader, replay: Replay) -> Change? {
  loop {
    has_row = rows.next() catch csv.ParseError(e) {
      fail Stopped { line: e.line, cause: :mistake, message: "{e.kind.message()}" }
    }

    if not has_row { return none }
    if rows.row.all(cell => cell.is_empty()) { continue }  // This is a spreadsheet's blank line.
    return changes.parse(rows.row, replay.defined) catch BadChange(e) {
      fail Stopped { line: rows.line, cause: :mistake, message: e.message }
    }
  }
}

// Returns how many changes there were. The reports are always checked at the end, and if there's no
// `interval`, only then. `watch` is given each change with its line and what it adjusted.
pub fn play<E>(
  edit replay: Replay,
  source: Str,
  interval: Interval?,
  watch: fn(Int, Change, [Adjustment]) fails E,
) -> Int {
  claim if succeeds { replay.matches_recalculation() }

  // Each change that's read is applied, and just once. The checks couldn't notice one that wasn't.
  claim if succeeds {
    after next_change returned some(read_change) { Replay.apply(change: read_change) returned _ }
  }

  claim if succeeds {
    Replay.apply.calls.size == result and next_change.calls.size == result + 1
  }

  claim if succeeds { last next_change returned none }

  // The totals are proved right, so the first claim would hold even with no checks. These wouldn't.
  claim if succeeds { check returned _ and check never failed }
  claim if succeeds {
    after Replay.apply returned _ { check returned _ }
  }

  claim if succeeds and interval == 1 { check.calls.size >= result }

  var rows = csv.reader(source, ','), count = 0, line = 1, is_checked = false
  while next_change(edit rows, replay) is some(change) {
    line = rows.line
    adjustments = replay.apply(change) catch MissingRow(_) {
      table = replay.defined.tables[change.table].name
      message = "{table} has no row ({notation.of_values(change.row)}) to remove"
      fail Stopped { line, cause: :mistake, message }
    }

    watch(line, change, adjustments)
    count += 1
    is_checked = interval is some(period) and count % period == 0
    if is_checked { check(replay, line) }
  }

  if not is_checked { check(replay, line) }
  count
}
