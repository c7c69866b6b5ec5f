// One statement of an update routine: its tests and lookups, in the order that they run.
import ./expression { Condition, numbering, rename_all }
import ./polynomial { Factors }

// Reads the helper `view`. `known` has the positions in `key` whose variables already have values.
// If that isn't all of them, the lookup is a loop over the matching entries, which sets the others.
pub data Lookup { view: Int, key: List<Int>, known: List<Int> = [] }

pub type Step = test(Condition) | lookup(Lookup)

// For each way through the steps, adds the product of the factors and of all the totals that were
// looked up to the entry at `key`. The first variables are the changed row's columns, and the rest
// are numbered in the order that the loops set them.
pub data Statement { steps: List<Step>, key: List<Int>, factors: Factors }

pub fn Lookup.is_loop(self) -> Bool { @known.size < @key.size }

// Single entries come first, and a loop over a whole helper is the last resort.
fn Lookup.cost(self, known: Set<Int>) -> Int {
  known_count = @key.count(variable => known.has(variable))
  if known_count == @key.size { 0 } else if known_count > 0 { 1 } else { 2 }
}

// Puts the lookups in a good order, and each test as early as it can go. `width` is how many
// columns the changed row has.
pub fn arrange(
  take lookups: List<Lookup>,
  take conditions: List<Condition>,
  key: [Int],
  factors: Factors,
  width: Int,
) -> Statement {
  var steps = List<Step>(), known = Set<Int>()
  for column in 0..width { known.add(column) }
  loop {
    renaming = numbering(known.keys())
    ready =
      conditions.filter(condition => condition.variables().all(variable => known.has(variable)))
    conditions.retain(condition => not ready.has(condition))
    for condition in ready { steps.push(:test(condition.renamed(renaming))) }

    next = lookups.find_min_by(lookup => lookup.cost(known)) else {
      if not conditions.is_empty() { panic("a condition has a variable that no helper exposes") }
      return Statement {
        steps,
        key: rename_all(key, renaming),
        factors: rename_all(factors, renaming).sorted(),
      }
    }

    var lookup = lookups.remove(next)
    for at, variable in lookup.key {
      if known.has(variable) { lookup.known.push(at) }
    }

    known.extend(lookup.key)
    steps.push(:lookup(Lookup { ..lookup, key: rename_all(lookup.key, numbering(known.keys())) }))
  }
}

test "cheap lookups and tests come first, and loop variables are numbered as they're set" {
  lookups = [
    Lookup { view: 7, key: [9, 8] },
    Lookup { view: 6, key: [9, 0] },
    Lookup { view: 5, key: [1] },
  ]
  positive: Condition = :compare(:greater, :variable(1), :literal(:number(0)))
  later: Condition = :compare(:greater, :variable(9), :variable(1))
  expect arrange(lookups, [later, positive], [8], [8, 9], 2) == Statement {
    steps: [
      :test(positive),
      :lookup(Lookup { view: 5, key: [1], known: [0] }),
      :lookup(Lookup { view: 6, key: [2, 0], known: [1] }),
      :test(:compare(:greater, :variable(2), :variable(1))),
      :lookup(Lookup { view: 7, key: [2, 3], known: [0] }),
    ],
    key: [3],
    factors: [2, 3],
  }
}
