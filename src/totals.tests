type Small = Int where -1 <= it <= 1

test "an index finds just what a scan would, and keeps nothing stale" (
  additions: [(Small, Small, Small)],
) {
  var totals = Totals([[1], []])
  for (first, second, change) in additions {
    totals.add([:number(first), :number(second)], Integer.from_int(change))
    var matched = Map<Row, Integer>(), everything = Map<Row, Integer>()
    totals.each_match([1], [:number(second)], (key, total) => matched[key] = total)
    totals.each_match([], [], (key, total) => everything[key] = total)
    expect matched == totals.tally.amounts.filter((key, _) => key[1] == :number(second))
    expect everything == totals.tally.amounts
    expect totals.indexes.all(index => index.keys.all((_, keys) => not keys.is_empty()))
  }
}
