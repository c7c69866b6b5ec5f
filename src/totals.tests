type Small = Int where -1 <= it <= 1

fn Totals.entries_matching(self, formulas: [Expression], index_key: Row) -> Map<Row, Integer> {
  keys = @matches(formulas, index_key) else return Map()
  Map.of(keys.keys(), key => (copy key, copy @tally.amounts[key]))
}

test "an index finds just what a scan would, and keeps nothing stale" (
  additions: [(Small, Small, Small)],
) {
  var totals = Totals([[:variable(1)], []])
  for (first, second, change) in additions {
    totals.add([:number(first), :number(second)], Integer.from_int(change))
    matched = totals.entries_matching([:variable(1)], [:number(second)])
    expect matched == totals.tally.amounts.filter((key, _) => key[1] == :number(second))
    expect totals.entries_matching([], []) == totals.tally.amounts
    expect totals.indexes.all(index => index.keys.all((_, keys) => not keys.is_empty()))
  }
}
