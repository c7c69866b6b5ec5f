// An exact amount for each key. A key is stored only while its amount isn't 0.
import big { Integer }

pub type Tally<K: Key> { pub readonly amounts: Map<K, Integer> }
  claim every _, amount in @amounts { amount.value() != 0 }

pub fn Tally.new<K: Key + Copy>() -> Tally<K> { Tally { amounts: Map() } }

pub spec fn Tally.amount<K: Key + Copy>(self, key: K) -> Int {
  if @amounts.get(key) is some(amount) { amount.value() } else { 0 }
}

// Whether this is `before` with `change` added at one key.
pub spec fn Tally.follows<K: Key + Copy>(self, before: Tally<K>, key: K, change: Int) -> Bool {
  entries = before.amounts.entry_list()
  @amount(key) == before.amount(key) + change
    and if @amounts.get(key) is some(total) {
      identical(@amounts.entry_list(), map_with_entry(entries, key, total))
    } else {
      identical(@amounts.entry_list(), map_without_key(entries, key))
    }
}

// A sum of the keys' values, each times its amount, then gains just that key's term.
pub proof fn one_more_term<K: Key + Copy>(
  before: Tally<K>,
  after: Tally<K>,
  key: K,
  change: Int,
  value: fn(K) -> Int,
) {
  require after.follows(before, key, change)
  claim after.amounts.entry_list().sum(entry => entry.value.value() * value(entry.key))
    == before.amounts.entry_list().sum(entry => entry.value.value() * value(entry.key))
      + change * value(key)

  if after.amounts.get(key) is some(total) {
    map_sum_with(
      before.amounts.entry_list(),
      key,
      total,
      entry => entry.value.value() * value(entry.key),
    )
  }
}

pub fn Tally.add<K: Key + Copy + Owned>(edit self, key: K, change: Integer) {
  claim @amount(key) == (old self).amount(key) + change.value()
  claim @amounts.has(key) == ((old self).amount(key) + change.value() != 0)
  claim @follows(old self, key, change.value())
  claim every other: K {
    other == key or @amounts.get(other) == (old @amounts).get(other)
  }

  total = if @amounts.get(key) is some(amount) { amount.add(change) } else { change }
  if total.is_zero() { @amounts.swap_remove(key) } else { @amounts[key] = total }
}

test "a key is dropped when its amount returns to 0" {
  var tally = Tally<Int>()
  for (key, change) in [(1, 5), (2, 0), (3, -4), (1, -5), (3, 1)] {
    tally.add(key, Integer.from_int(change))
  }

  expect tally.amounts == Map.of_pairs([(3, Integer.from_int(-3))])
}
