// An aggregate says what one stored total adds up, for each of its keys. It's one of a report's
// totals, or else a helper.
import ./definitions { Source }
import ./expression { Row, Value }
import ./joins { Counted, Tables, copies_of }
import ./query { Query, is_within }

// The sum of its branches. A report on row views has one for each way to pick a part of each. Any
// other report, and a helper, has just one.
pub data Aggregate { key_size: Int, branches: List<Query> }
  where every branch in branches { branch.keys.size == key_size }

pub fn Aggregate.of(query: Query) -> Aggregate {
  claim result.is_just(query)

  Aggregate { key_size: query.keys.size, branches: [query] }
}

pub spec fn Aggregate.is_just(self, query: Query) -> Bool {
  claim if result { @key_size == query.keys.size and @sources() == query.sources }
  claim if result {
    every key: Row, tables: Tables { @fresh(key, tables) == query.fresh(key, tables) }
  }

  @branches.size == 1 and @branches[0] == query
}

pub spec fn Aggregate.sources(self) -> [Source] {
  opaque

  @branches.flat_map(branch => branch.sources)
}

pub proof fn Aggregate.has_sources_of(self, branch: Int) {
  require 0 <= branch < @branches.size
  claim is_within(@branches[branch].sources, @sources())

  prove @branches == @branches[..branch] + [@branches[branch]] + @branches[branch + 1..]
}

pub fn Aggregate.source_count(self) -> Int {
  claim result == @sources().size

  @branches.sum(branch => Int(branch.sources.size))
}

pub fn Aggregate.mentions(self, table: Int) -> Bool {
  claim result == any source in @sources() { source.table == table }

  @branches.any(branch => branch.sources.any(source => source.table == table))
}

// What it should hold at `key`.
pub spec fn Aggregate.fresh(self, key: [Value], tables: Tables) -> Int {
  opaque

  @branches.sum(branch => branch.fresh(key, tables))
}

// Whether these are just the totals that it should hold.
pub spec fn Aggregate.is_held_by(self, stored: [Counted], tables: Tables) -> Bool {
  (every entry in stored { entry.row.size == @key_size })
    and every key: Row { copies_of(stored, key) == @fresh(key, tables) }
}
