// The one rule for the order in which a routine looks up its helpers:
//
//   Read single entries first. Then loop over the table with the most known values. Of those, take
//   the one that the fewest tables lead to, and then the one that's defined last.
//
// It's a guess, since nothing says how many rows a table will have. It can change how long a
// routine takes, but never a total.
import ./definitions { Source }
import ./query { Query, variables_of }
import ./worked_out { WorkedOutJoin }

// The least rank goes next. Ranks are compared a field at a time, and false is less than true.
type Rank {
  is_loop: Bool,
  // More known values are better, so that two tables aren't paired up before one that links them.
  minus_known_values: Int,
  standing: Standing,
}

// The end of a rank, which stays the same as more values become known.
pub data Standing {
  // The entries of a table that few lead to pick out one row of each table that it leads to.
  leaders: Int,
  // A table that's joined on a worked-out column takes the `leaders` of the tables that work it
  // out, and comes just behind them, so that it's looked up by that value.
  is_behind: Bool,
  // A later table is better, as deliveries are defined after customers.
  minus_last_table: Int,
}

Rank is Ordered
Standing is Ordered

// A helper that a routine has yet to look up, with its variable for each of the helper's keys.
pub data Candidate { aggregate: Int, key: List<Int>, standing: Standing }

// Counts the tables that lead to `source`, the changed row's among them. A table's first column is
// taken to be its key. So one leads to another if a later column of it is joined to the other's
// first, or if it leads to a table that does.
fn leader_count(source: Source, rest: Query, width: Int) -> Int {
  var others = rest.sources.map(other => copy other.variables)
  others.push(List.filled_by(width, column => column))
  var keys: List<Int> = [source.variables[0]]
  while others.find_where(other => other[1..].any(variable => keys.has(variable))) is some(at) {
    keys.push(others.remove(at)[0])
  }

  keys.size - 1
}

fn fewest_leaders(sources: [Source], rest: Query, width: Int) -> Int {
  sources.map(source => leader_count(source, rest, width)).min() else panic("there's a source")
}

// A helper on several sources is as good as the best of them. `rest` is the delta's query, whose
// variables below `width` are the changed row's, and `joins` are its joins on worked-out columns.
pub fn standing_of(cluster: [Source], rest: Query, joins: [WorkedOutJoin], width: Int) -> Standing {
  last_table = cluster.map(source => source.table).max() else panic("there's a source")
  var standing = Standing {
    leaders: fewest_leaders(cluster, rest, width),
    is_behind: false,
    minus_last_table: -last_table,
  }

  for join in joins {
    inside = variables_of(cluster)
    if not join.other.is_worked_out or join.own.needs_from(inside, width).is_empty() { continue }
    for variable in join.other.variables {
      if variable < width or inside.has(variable) { continue }
      givers = rest.sources.filter(source => source.variables.has(variable))
      leaders = fewest_leaders(givers, rest, width)
      standing = max(standing, Standing { ..standing, leaders, is_behind: true })
    }
  }

  standing
}

fn Candidate.rank(self, known: Set<Int>, joins: [WorkedOutJoin]) -> Rank {
  given = @key.count(variable => known.has(variable))
  if given == @key.size {
    return Rank { is_loop: false, minus_known_values: 0, standing: @standing }
  }

  // A loop can have an index on its side of a worked-out join, so that gives a known value too.
  indexed = joins.count(join => join.other.is_within(known.keys()) and join.own.is_within(@key))
  Rank { is_loop: true, minus_known_values: -(given + indexed), standing: @standing }
}

// Returns the position of the one to look up next, which is the first of any that tie. `joins` are
// those that haven't been tested yet.
pub fn next(candidates: [Candidate], known: Set<Int>, joins: [WorkedOutJoin]) -> Int? {
  claim if result is some(at) { 0 <= at < candidates.size } else { candidates.is_empty() }

  candidates.find_min_by(candidate => candidate.rank(known, joins))
}
