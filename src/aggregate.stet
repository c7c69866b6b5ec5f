// An aggregate says what one stored total adds up, for each of its keys. It's one of a report's
// totals, or else a helper.
import ./definitions { Source }
import ./expression { Row, Value }
import ./query { Query, is_within }
import ./spec/joins { Counted, Tables, copies_of }

// The sum of its queries. A report's total has one for each of the report's branches, and a helper
// has just one.
pub data Aggregate { key_size: Int, queries: List<Query> }
  where every query in queries { query.keys.size == key_size }

pub fn Aggregate.of(query: Query) -> Aggregate {
  claim result.is_just(query)

  Aggregate { key_size: query.keys.size, queries: [query] }
}

pub spec fn Aggregate.is_just(self, query: Query) -> Bool {
  claim if result { @key_size == query.keys.size and @sources() == query.sources }
  claim if result {
    every key: Row, tables: Tables { @fresh(key, tables) == query.fresh(key, tables) }
  }

  @queries.size == 1 and @queries[0] == query
}

pub spec fn Aggregate.sources(self) -> [Source] {
  opaque

  @queries.flat_map(query => query.sources)
}

pub proof fn Aggregate.has_sources_of(self, at: Int) {
  require 0 <= at < @queries.size
  claim is_within(@queries[at].sources, @sources())

  prove @queries == @queries[..at] + [@queries[at]] + @queries[at + 1..]
}

pub fn Aggregate.source_count(self) -> Int {
  claim result == @sources().size

  @queries.sum(query => Int(query.sources.size))
}

pub fn Aggregate.mentions(self, table: Int) -> Bool {
  claim result == any source in @sources() { source.table == table }

  @queries.any(query => query.sources.any(source => source.table == table))
}

// What it should hold at `key`.
pub spec fn Aggregate.fresh(self, key: [Value], tables: Tables) -> Int {
  opaque

  @queries.sum(query => query.fresh(key, tables))
}

// Whether these are just the totals that it should hold.
pub spec fn Aggregate.is_held_by(self, stored: [Counted], tables: Tables) -> Bool {
  (every entry in stored { entry.row.size == @key_size })
    and every key: Row { copies_of(stored, key) == @fresh(key, tables) }
}
