// The stored totals of one view, with an index for each way that a routine loops over them.
import big { Integer }
import ./expression { Row, pick }
import ./tally { Tally }

// The keys that have a total, by their values at `positions`.
type Index { positions: List<Int>, keys: Map<Row, Set<Row>> }

spec fn Index.has(self, part: Row, key: Row) -> Bool {
  @keys.get(part) is some(keys) and keys.has(key)
}

fn Index.add(edit self, key: Row) { @keys.get_or_insert(pick(key, @positions), Set()).add(key) }

fn Index.remove(edit self, key: Row) {
  part = pick(key, @positions)
  edit keys = @keys[part]
  keys.swap_remove(key)
  if keys.is_empty() { @keys.swap_remove(part) }
}

pub type Totals { pub readonly tally: Tally<Row>, indexes: List<Index> }
  // No index misses a total, and none has a key whose total is gone.
  claim every index in @indexes {
    every part: Row, key: Row {
      index.has(part, key) == (@tally.amounts.has(key) and part == pick(key, index.positions))
    }
  }

// Each of `indexed` is a list of positions that `each_match` may be given.
pub fn Totals.new(indexed: [List<Int>]) -> Totals {
  Totals {
    tally: Tally<Row>(),
    indexes: indexed.map(positions => Index { positions, keys: Map() }),
  }
}

pub fn Totals.add(edit self, key: Row, change: Integer) {
  claim @tally.amount(key) == (old @tally).amount(key) + change.value()
  claim every other: Row {
    other == key or @tally.amounts.get(other) == (old @tally).amounts.get(other)
  }

  was_stored = @tally.amounts.has(key)
  @tally.add(key, change)
  is_stored = @tally.amounts.has(key)
  if is_stored == was_stored { return }
  for edit index in @indexes {
    if is_stored { index.add(key) } else { index.remove(key) }
  }
}

// Visits the entries whose keys have the values `part` at `positions`, without looking at any
// others.
pub fn Totals.each_match(self, positions: [Int], part: Row, visit: fn(Row, Integer)) {
  index = @indexes.first_where(index => index.positions == positions)
    else panic("the engine asks for an index for each loop")
  keys = index.keys.get(part) else return
  for key in keys { visit(key, @tally.amounts[key]) }
}
