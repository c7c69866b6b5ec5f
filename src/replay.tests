import ./day
import ./expression
import ./sql/parser

const add_one = Change { action: :add, table: 0, row: [:number(1)] }

fn new_replay() -> Replay {
  Replay(parser.parse("create table t (n int); create view r as select sum(n) from t"))
}

// Returns a replay whose totals count a row that its tables don't have.
pub fn with_stray_row(defined: Definitions, row: expression.Row) -> Replay {
  var replay = Replay(defined)
  _ = replay.engine.apply(Change { action: :add, table: 0, row })
  replay
}

test "the removal of a row that isn't there leaves the totals alone" {
  var replay = new_replay()
  _ = replay.apply(add_one)
  before = replay.engine.groups(0)
  expect replay.apply(Change {
    action: :remove,
    table: 0,
    row: [:number(2)],
  }) fails database.MissingRow {}

  expect replay.engine.groups(0) == before
  replay.check()
}

test "a group's key can be a constant" {
  var replay = Replay(parser.parse("""
    create table t (n int);
    create view moves as select 'sale' as kind, n from t;
    create view r as select count(*) from moves group by kind, n
    """))

  _ = replay.apply(add_one)
  expect replay.groups(0).keys() == [[:text("sale"), :number(1)]]
  replay.check()
}

test "the check notices a missing group, a wrong sum and a wrong count that isn't shown" {
  var replay = new_replay()
  replay.database.apply(add_one)
  for number in each<List<Int>>([], [2], [1, 0]) {
    _ = replay.engine.apply(Change { ..add_one, row: [:number(number)] })
  }

  expect replay.check() fails Mismatch { report: 0, .. }
}

test "a mismatch stops a day at its next check, which is at the end at the latest" {
  (interval, line) = each<(day.Interval?, Int)>((1, 1), (2, 2), (9, 3), (none, 3))
  var replay = new_replay()
  _ = replay.engine.apply(add_one)
  _ = day.play(
    edit replay,
    "add,t,1\nadd,t,2\nadd,t,3",
    interval,
    (_, _, _) => {},
  ) catch day.Stopped(stopped) {
    expect stopped.cause == :mismatch and stopped.line == line
    return
  }

  panic("the mismatch wasn't noticed")
}

// Adds these numbers to t, and returns the count and sums of the report on these row views.
fn totals_after(views: Str, numbers: [Int]) -> Text {
  var replay = Replay(parser.parse("create table t (n int); {views}"))
  for number in numbers {
    _ = replay.apply(Change { ..add_one, row: [:number(number)] })
  }

  replay.check()
  replay.groups(0).map((_, group) => "{group.count} {group.sums}").join("")
}

test "worked-out columns beyond 64 bits join just when they're equal" {
  views = "create view v as select 4 * n as n from t union all select n * 4 + n - n from t;"
    + "create view r as select sum(a.n) from v a join v b on a.n = b.n"
  expect totals_after(views, [0, 1 << 62, (1 << 62) + 1]) == "12 [147573952589676412944]"
}

test "a row view can have more copies of a row than fit in 64 bits" {
  views = "create view v as select a.n from t a, t b, t c, t d;"
    + "create view w as select a.n from v a, v b; create view r as select count(*) from w"
  expect totals_after(views, List.filled(300, 1)) == "65610000000000000000 []"
}
