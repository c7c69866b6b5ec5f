import ./parser

const add_one = Change { action: :add, table: 0, row: [:number(1)] }

fn new_replay() -> Replay {
  Replay(parser.parse("create table t (n int); create view r as select sum(n) from t"))
}

test "the removal of a row that isn't there leaves the totals alone" {
  var replay = new_replay()
  _ = replay.apply(add_one)
  before = replay.engine.groups(0)
  expect replay.apply(Change {
    action: :remove,
    table: 0,
    row: [:number(2)],
  }) fails database.MissingRow {}

  expect replay.engine.groups(0) == before
  replay.check()
}

test "the check notices a missing group, a wrong sum and a wrong count that isn't shown" {
  var replay = new_replay()
  replay.database.apply(add_one)
  for number in each<List<Int>>([], [2], [1, 0]) {
    _ = replay.engine.apply(Change { ..add_one, row: [:number(number)] })
  }

  expect replay.check() fails Mismatch { report: 0, .. }
}
