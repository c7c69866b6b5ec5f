// The stored totals of one aggregate, with an index for each way that a routine loops over them.
import big { Integer }
import ./expression { Expression, Row, evaluate }
import ./spec/arithmetic { all_give }
import ./spec/bindings { of_row }
import ./spec/joins { Counted, copies_of }
import ./tally { Tally }

// The keys that have a total, each filed under its index key, which is what `formulas` come to.
// Those read a key by position.
type Index { formulas: List<Expression>, keys: Map<Row, Set<Row>> }

spec fn Index.has(self, index_key: Row, key: Row) -> Bool {
  @keys.get(index_key) is some(keys) and keys.has(key)
}

fn Index.add(edit self, key: Row) {
  @keys.get_or_insert(evaluate(@formulas, key), Set()).add(key)
}

fn Index.remove(edit self, key: Row) {
  index_key = evaluate(@formulas, key)
  edit keys = @keys[index_key]
  keys.swap_remove(key)
  if keys.is_empty() { @keys.swap_remove(index_key) }
}

pub type Totals { pub readonly tally: Tally<Row>, indexes: List<Index> }
  // No index misses a total, and none has a key whose total is gone.
  claim every index in @indexes {
    every index_key: Row, key: Row {
      index.has(index_key, key)
        == (@tally.amounts.has(key) and all_give(index.formulas, of_row(key), index_key))
    }
  }

// Each of `indexed` is a list of formulas that `matches` may be given.
pub fn Totals.new(indexed: [List<Expression>]) -> Totals {
  claim result.tally.amounts.is_empty()

  Totals { tally: Tally<Row>(), indexes: indexed.map(formulas => Index { formulas, keys: Map() }) }
}

pub fn Totals.add(edit self, key: Row, change: Integer) {
  claim @tally.amount(key) == (old @tally).amount(key) + change.value()
  claim every other: Row {
    other == key or @tally.amounts.get(other) == (old @tally).amounts.get(other)
  }

  was_stored = @tally.amounts.has(key)
  @tally.add(key, change)
  is_stored = @tally.amounts.has(key)
  if is_stored == was_stored { return }
  for edit index in @indexes {
    if is_stored { index.add(key) } else { index.remove(key) }
  }
}

pub fn Totals.add_all(edit self, added: Tally<Row>) {
  claim every key: Row {
    @tally.amount(key) == (old @tally).amount(key) + added.amount(key)
  }

  for key, amount in added.amounts { @add(key, amount) }
}

// Returns the keys for which `formulas` come to `index_key`, without looking at any others. It's
// none if there aren't any.
pub fn Totals.matches(self, formulas: [Expression], index_key: Row) -> read Set<Row>? {
  claim every key: Row {
    (result is some(keys) and keys.has(key))
      == (@tally.amounts.has(key) and all_give(formulas, of_row(key), index_key))
  }

  index = @indexes.first_where(index => index.formulas == formulas)
    else panic("the engine asks for an index for each loop")
  index.keys.get(index_key)
}

pub spec fn Totals.entries(self) -> [Counted] {
  @tally.amounts.entry_list().map(entry => Counted { row: entry.key, copies: entry.value.value() })
}

pub proof fn entries_have_amounts(totals: Totals, key: Row) {
  claim copies_of(totals.entries(), key) == totals.tally.amount(key)
}
