import ./join_order { Standing }

// They all have the same standing.
fn candidate(aggregate: Int, key: List<Int>) -> Candidate {
  Candidate {
    aggregate,
    key,
    standing: Standing { leaders: 0, is_behind: false, minus_last_table: 0 },
  }
}

test "cheap lookups and tests come first, and loop variables are numbered as they're set" {
  candidates = [candidate(7, [9, 8]), candidate(6, [9, 0]), candidate(5, [1])]
  positive: Condition = :compare(:greater, :variable(1), :literal(:number(0)))
  later: Condition = :compare(:greater, :variable(9), :variable(1))
  expect arrange(candidates, [later, positive], [:variable(8)], [8, 9], 2) == Statement {
    steps: [
      :tests([positive]),
      :lookup(Lookup { aggregate: 5, key: [1], known: [0] }),
      :lookup(Lookup { aggregate: 6, key: [2, 0], known: [1] }),
      :tests([:compare(:greater, :variable(2), :variable(1))]),
      :lookup(Lookup { aggregate: 7, key: [2, 3], known: [0] }),
    ],
    key: [:variable(3)],
    factors: [2, 3],
  }
}

test "the loop with the most known values comes first, and on a tie the one that was given first" {
  candidates = [
    candidate(5, [0, 8]),
    candidate(6, [1, 9]),
    candidate(7, [8, 9]),
    candidate(8, [0, 8, 7]),
  ]
  steps = arrange(candidates, [], [], [], 2).steps
  expect steps.filter_map(step => if step is :lookup(lookup) { lookup.aggregate } else { none })
    == [5, 8, 6, 7]
}
