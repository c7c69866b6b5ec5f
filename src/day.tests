import ./sql/parser

fn new_replay() -> Replay {
  Replay(parser.parse("create table t (s text, n int); create view r as select sum(n) from t"))
}

fn outcome(source: Str) -> Text {
  var replay = new_replay(), lines = List<Int>()
  count = play(edit replay, source, 1, (line, _, _) => lines.push(line)) catch Stopped(stopped) {
    return "{stopped.line}: {stopped.message}"
  }

  "{count} on {lines}"
}

test "a spreadsheet's CSV is read, and each change keeps its line" {
  expect outcome("") == "0 on []"
  expect outcome("\u{feff}add,t,\"a,\nb\",1\r\n\r\n,,,\r\nremove,t,\"a,\nb\",1") == "2 on [1, 5]"
}

test "the first mistake stops the replay" {
  expect outcome("add,t,a,1\nremove,t,a,2\nput") == "2: t has no row ('a', 2) to remove"
  expect outcome("add,t,a,1\n\nadd,u,a,1") == "3: there's no table \"u\""
  expect outcome("add,t,a,1\nadd,t,\"a,1") == "2: a quote isn't closed"
}
