// Chooses which of the sources that remain in a delta share a helper. Those that do are a cluster.
//
// Once the changed row's values are known, a join often falls into clusters that share nothing
// else. Each gets its own helper, and the routine multiplies their totals. Throughout, the
// variables below `width` are the changed row's columns.
import ./definitions { Source }
import ./expression { Condition }
import ./query { Query, variables_of }
import ./spec/arithmetic { tested_by }
import ./spec/joins { has_variable }
import ./worked_out { Side, WorkedOutJoin }

pub type Cluster = List<Source>

// A helper needs helpers of its own, so their number can double with each table in it. A larger
// cluster is broken up into smaller ones, and the routine joins those by their indexes.
const max_helper_sources = 4

pub spec fn sources_in(clusters: [Cluster]) -> [Source] { clusters.flat_map(cluster => cluster) }

pub spec fn is_testable(cluster: [Source], condition: Condition, width: Int) -> Bool {
  (every variable in tested_by(condition) { has_variable(cluster, variable) })
    and any variable in tested_by(condition) { variable >= width }
}

// A condition on the changed row alone is left to the routine, which can then stop early.
pub fn can_test(cluster: [Source], condition: Condition, width: Int) -> Bool {
  claim result == is_testable(cluster, condition, width)

  inside = variables_of(cluster)
  variables = condition.variables()
  variables.all(variable => inside.has(variable)) and variables.any(variable => variable >= width)
}

fn each_alone(sources: [Source]) -> List<Cluster> {
  claim sources_in(result) == sources

  sources.map(source => List.filled(1, source))
}

// Merges the clusters that have any of the variables in `tie`.
fn tie_together(clusters: [Cluster], tie: [Int]) -> List<Cluster> {
  claim is_permutation(sources_in(result), sources_in(clusters))

  var tied = List<Source>(), apart = List<Cluster>()
  for at, cluster in clusters {
    invariant is_permutation(sources_in(apart) + tied, sources_in(clusters[..at]))

    is_tied = variables_of(cluster).any(variable => tie.has(variable))
    if is_tied { tied.extend(cluster) } else { apart.push(cluster) }
  }

  if not tied.is_empty() { apart.push(tied) }
  apart
}

// Groups the sources that are tied together by something besides the changed row.
fn connected(sources: [Source], conditions: [Condition], width: Int) -> List<Cluster> {
  claim is_permutation(sources_in(result), sources)

  var ties = sources.map(source => source.variables.filter(variable => variable >= width))
  for condition in conditions {
    variables = condition.variables()
    if variables.all(variable => variable >= width) { ties.push(variables) }
  }

  var clusters = each_alone(sources)
  for tie in ties { clusters = tie_together(clusters, tie) }

  clusters
}

// Whether one of the cluster's sources has every column of the changed row that the cluster is
// joined to. If not, a helper would hold each pair of, say, a customer and a product, whether or
// not any delivery links them. It also needs a share in each worked-out join that leaves the
// cluster.
fn meets_row_once(cluster: [Source], joins: [WorkedOutJoin], width: Int) -> Bool {
  inside = variables_of(cluster)
  var links = inside.filter(variable => variable < width).map(variable => List.filled(1, variable))
  for join in joins {
    if join.own.is_within(inside) and join.other.is_within(inside) { continue }
    needed = join.own.needs_from(inside, width)
    if not needed.is_empty() { links.push(needed) }
  }

  cluster.any(source => links.all(link => link.any(variable => source.variables.has(variable))))
}

// One of a cluster's sources, or with no `source`, the changed row. That counts here because it can
// be what joins two sources, as a delivery joins a customer to a product.
type Member { source: Source?, variables: List<Int> }

// Whether the member at `at` only hangs from another, which has all that it shares with the rest
// and all that `side` reads of it.
fn is_spare(members: [Member], at: Int, side: Side) -> Bool {
  var others = members.map(member => copy member.variables)
  own = others.remove(at)
  links = own.filter(variable => {
    side.variables.has(variable) or others.any(other => other.has(variable))
  })

  others.any(other => links.all(variable => other.has(variable)))
}

// Returns the cluster's sources that `side` reads, with those that join them and any circle of
// joins. It's none if one source is enough, or if a helper on them would pair up their rows, as it
// would if it's the changed row that joins them, or nothing does.
fn sources_to_work_out(
  side: Side,
  cluster: [Source],
  conditions: [Condition],
  width: Int,
) -> Cluster? {
  if cluster.any(source => side.is_within(source.variables)) { return none }
  var members = cluster.map(source => Member { source, variables: source.variables })
  members.push(Member { source: none, variables: List.filled_by(width, column => column) })
  while List.filled_by(members.size, at => is_spare(members, at, side)).find(true) is some(at) {
    _ = members.remove(at)
  }

  if members.any(member => member.source is none) { return none }
  if members.size > max_helper_sources { return none }
  sources = members.filter_map(member => copy member.source)
  testable = conditions.filter(condition => can_test(sources, condition, width))
  if connected(sources, testable, width).size == 1 { sources } else { none }
}

// Gives each source its own helper, except that those which work out one side of a join share one.
// That can then have an index on the value.
fn broken_up(
  cluster: [Source],
  conditions: [Condition],
  joins: [WorkedOutJoin],
  width: Int,
) -> List<Cluster> {
  claim is_permutation(sources_in(result), cluster)

  var smaller = List<Cluster>(), alone = copy cluster
  for join in joins {
    invariant is_permutation(sources_in(smaller) + alone, cluster)

    together = sources_to_work_out(join.own, cluster, conditions, width) else continue
    if together.all(source => alone.has(source)) {
      smaller.push(alone.filter(source => together.has(source)).sorted_by(source => source.table))
      alone.retain(source => not together.has(source))
    }
  }

  smaller + each_alone(alone)
}

// `rest` is a delta's query, and `joins` are its joins on worked-out columns.
pub fn choose(rest: Query, joins: [WorkedOutJoin], width: Int) -> List<Cluster> {
  claim is_permutation(sources_in(result), rest.sources)

  largest = connected(rest.sources, rest.conditions, width)
  var chosen = List<Cluster>()
  for at, cluster in largest {
    invariant is_permutation(sources_in(chosen), sources_in(largest[..at]))

    if cluster.size <= max_helper_sources and meets_row_once(cluster, joins, width) {
      chosen.push(cluster.sorted_by(source => source.table))
    } else {
      chosen.append(broken_up(cluster, rest.conditions, joins, width))
    }
  }

  chosen
}
