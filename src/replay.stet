// Keeps the tables and the maintained reports side by side, so that they can be compared.
import ./changes { Change }
import ./compiler
import ./database { Database }
import ./definitions { Definitions }
import ./engine { Adjustment, Engine }
import ./groups { Groups }
import ./recalculation { recalculate }

pub type Replay {
  pub readonly defined: Definitions,
  pub readonly engine: Engine,
  database: Database,
}
  claim @engine.program.has_views_for(@defined.reports)

pub data Mismatch { report: Int, maintained: Groups, recalculated: Groups }

pub fn Replay.new(take defined: Definitions) -> Replay {
  engine = Engine(compiler.compile(defined))
  database = Database(defined.tables.size)
  Replay { defined, engine, database }
}

pub fn Replay.apply(edit self, change: Change) -> List<Adjustment> {
  claim if fails { identical(self, old self) }

  // No work is done on the totals of a report that doesn't name the changed table.
  claim if succeeds {
    every at, report in @defined.reports {
      own = @engine.program.reports[at]
      if every source in report.sources { source.table != change.table } {
        every adjustment in result {
          adjustment.view != own.count and not own.sums.has(adjustment.view)
        }
      }
    }
  }

  @database.apply(change)
  @engine.apply(change)
}

pub spec fn Replay.matches_recalculation(self) -> Bool {
  every at, report in @defined.reports { @engine.groups(at) == recalculate(report, @database) }
}

// Compares every report with a full recalculation, including those that shouldn't have changed.
pub fn Replay.check(self) {
  claim if succeeds { @matches_recalculation() }

  for at, report in @defined.reports {
    maintained = @engine.groups(at)
    recalculated = recalculate(report, @database)
    if maintained != recalculated { fail Mismatch { report: at, maintained, recalculated } }
  }
}
