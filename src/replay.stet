// Keeps the tables and the maintained reports side by side, so that they can be compared.
import ./changes { Change }
import ./compiler
import ./database { Database }
import ./definitions { Definitions }
import ./engine { Adjustment, Engine }
import ./expression { Row }
import ./groups { Groups }
import ./recalculation { recalculate, with_row_views }
import ./spec/bindings { Bindings }
import ./spec/fresh_groups { are_fresh, has_row }
import ./spec/joins { Event, Tables }
import ./spec/row_views { feeds_any, is_filled }

pub type Replay {
  pub readonly defined: Definitions,
  pub readonly engine: Engine,
  database: Database,
}
  claim @engine.program.has_aggregates_for(@defined)
  // At all times, every total that's kept equals a fresh calculation on the tables' rows.
  claim @engine.is_fresh(@database.contents())

pub spec fn Replay.tables(self) -> Tables { @database.contents() }

pub data Mismatch { report: Int, maintained: Groups, recalculated: Groups }

pub fn Replay.new(take defined: Definitions) -> Replay {
  claim result.defined == old defined and every rows in result.tables().lists { rows.size == 0 }

  engine = Engine(compiler.compile(defined))
  database = Database(defined.tables.size)
  Replay { defined, engine, database }
}

pub fn Replay.apply(edit self, change: Change) -> List<Adjustment> {
  claim fails
    == (change.action == :remove and not (old @database).tables[change.table].has(change.row))
  claim if fails { identical(self, old self) }
  claim @defined == old @defined
  claim if succeeds {
    @tables().follow((old self).tables(), change.table, change.row, change.action.sign)
  }

  // No work is done on the totals of a report that doesn't read the changed table, either directly
  // or through row views.
  claim if succeeds {
    every at, report in @defined.reports {
      own = @engine.program.reports[at]
      if not feeds_any(@defined.tables, change.table, report.grouping.sources) {
        every adjustment in result {
          adjustment.aggregate != own.count and not own.sums.has(adjustment.aggregate)
        }
      }
    }
  }

  // Nor on any helper that those totals read, directly or through other helpers.
  claim every chain: List<Int> {
    every at, report in @defined.reports {
      is_apart = not feeds_any(@defined.tables, change.table, report.grouping.sources)
      if succeeds and is_apart and @engine.program.leads_from(at, chain) {
        every adjustment in result { not chain.has(adjustment.aggregate) }
      }
    }
  } by {
    compiler.helpers_keep_to_tables(
      @engine.program, report, @defined.tables, at, chain, change.table,
    )
  }

  spec before = @tables()
  @database.apply(change)
  spec event = Event {
    before,
    after: @database.contents(),
    table: change.table,
    row: change.row,
    is_removal: change.action == :remove,
  }

  prove engine.describes(event, change)
  @engine.apply(change)
}

// Returns what the routines have kept for one report.
pub fn Replay.groups(self, report: Int) -> Groups {
  require 0 <= report < @defined.reports.size
  spec written = @defined.reports[report].grouping
  claim every filled: Tables {
    if is_filled(filled, @tables(), @defined.tables) { are_fresh(result, written, filled) }
  }

  // A group is there just while it has a row.
  claim every key: Row, filled: Tables {
    if is_filled(filled, @tables(), @defined.tables) {
      result.has(key) == has_row(written, key, written.sources, filled, Bindings {})
    }
  } by {
    fresh_groups.counts_its_rows(written, key, written.sources, filled, Bindings {})
  }

  @engine.groups(report)
}

spec fn Replay.matches(self, database: Database) -> Bool {
  every at, report in @defined.reports {
    @engine.groups(at) == recalculate(report.grouping, database)
  }
}

pub spec fn Replay.matches_recalculation(self) -> Bool {
  any filled: Database {
    is_filled(filled.contents(), @tables(), @defined.tables) and @matches(filled)
  }
}

fn Replay.compare(self, database: Database) {
  claim if succeeds { @matches(database) }
  claim if succeeds { recalculate.calls.size == @defined.reports.size }

  for at, report in @defined.reports {
    maintained = @engine.groups(at)
    recalculated = recalculate(report.grouping, database)
    if maintained != recalculated { fail Mismatch { report: at, maintained, recalculated } }
  }
}

// Compares every report with a full recalculation, including those that shouldn't have changed.
pub fn Replay.check(self) {
  claim if succeeds { @matches_recalculation() and Replay.compare returned _ }

  if @defined.tables.any(table => table.is_row_view()) {
    @compare(with_row_views(@database, @defined.tables))
  } else {
    @compare(@database)  // This saves a copy of every row.
  }
}
