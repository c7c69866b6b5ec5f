import ./worked_out { Side }

const level = Standing { leaders: 1, is_behind: false, minus_last_table: -1 }

fn candidate(key: List<Int>, standing: Standing = level) -> Candidate {
  Candidate { aggregate: 0, key, standing }
}

// The variables 0 and 1 are known.
fn expect_first(better: Candidate, worse: Candidate, joins: [WorkedOutJoin] = []) {
  known = Set.of([0, 1])
  expect next([better, worse], known, joins) == 0 and next([worse, better], known, joins) == 1
}

test "each step of the rule outranks the next, whatever order the helpers come in" {
  led_to = Standing { ..level, leaders: 2, minus_last_table: -9 }
  behind = Standing { ..level, is_behind: true, minus_last_table: -9 }
  expect_first(candidate([0], led_to), candidate([0, 1, 8]))
  expect_first(candidate([0, 1, 8], led_to), candidate([0, 9]))
  expect_first(candidate([0, 8], behind), candidate([0, 9], led_to))
  expect_first(candidate([0, 8]), candidate([0, 9], behind))
  expect_first(candidate([0, 8], Standing { ..level, minus_last_table: -2 }), candidate([0, 9]))
}

test "a worked-out join gives a known value to the loop that has all of its own side" {
  join = WorkedOutJoin {
    own: Side { variables: [7, 8], is_worked_out: true },
    other: Side { variables: [1], is_worked_out: false },
  }

  expect_first(candidate([7, 8], Standing { ..level, leaders: 2 }), candidate([8, 9]), [join])
}
