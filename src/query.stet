// The one form that the compiler works on, for a report's totals and for helpers alike.
import big { Integer }
import ./definitions { Grouping, Source }
import ./expression {
  Condition, Expression, Renaming, Row, Value, is_renamed, rename_all, rename_conditions,
  rename_expressions,
}
import ./polynomial { Factors, product_at, product_in_any_order }
import ./spec/arithmetic { all_true, tested_by }
import ./spec/bindings { Bindings }
import ./spec/joins { Counted, Goal, Tables, are_renamed, copies_of, has_variable, total }

pub data Term { coefficient: Integer, factors: Factors }

// For each value of `keys`, the sum of `terms` over all the ways to take one row from each source
// that meet the conditions. Columns that have the same variable have to be equal, which is a join.
pub data Query {
  keys: List<Expression>,
  sources: List<Source>,
  conditions: List<Condition>,
  terms: List<Term>,
}

pub spec fn same_tables(left: [Source], right: [Source]) -> Bool {
  left.size == right.size and every at in 0..left.size { left[at].table == right[at].table }
}

// Whether there are no more of `sources` than of `whole`, and they have only its tables.
pub spec fn is_within(sources: [Source], whole: [Source]) -> Bool {
  sources.size <= whole.size and every source in sources {
    any other in whole { other.table == source.table }
  }
}

pub spec fn is_smaller(sources: [Source], whole: [Source]) -> Bool {
  is_within(sources, whole) and sources.size < whole.size
}

pub spec fn Query.goal(self, key: [Value]) -> Goal {
  Goal { conditions: @conditions, summand: :terms(@terms), keys: @keys, key }
}

// What an aggregate of this query should hold at `key`.
pub spec fn Query.fresh(self, key: [Value], tables: Tables) -> Int {
  total(@goal(key), @sources, tables, Bindings {})
}

// Whether these are just the totals that an aggregate of this query should hold.
pub spec fn Query.is_held_by(self, stored: [Counted], tables: Tables) -> Bool {
  (every entry in stored { entry.row.size == @keys.size })
    and every key: Row { copies_of(stored, key) == @fresh(key, tables) }
}

// All the variables that are used outside the sources.
pub spec fn Query.used(self) -> [Int] { @goal([]).variables() }

// Returns each variable once, in the order that the sources first have them.
pub fn variables_of(sources: [Source]) -> List<Int> {
  claim every variable in result { has_variable(sources, variable) }
  claim every source in sources {
    every variable in source.variables { result.has(variable) }
  }

  Set.of(sources.flat_map(source => source.variables)).keys()
}

// Drops the conditions that are repeated or always true.
fn simplified(conditions: [Condition]) -> List<Condition> {
  claim every condition in result { conditions.has(condition) }
  claim every values: Bindings { all_true(result, values) == all_true(conditions, values) }

  Set.of(conditions).keys().filter(condition => condition.fixed_answer() != true)
}

pub fn rename_factors(factors: [Int], renaming: Renaming) -> Factors {
  claim every factor in factors { renaming.has(factor) }
  claim every factor in result { is_new(factor, renaming) }
  claim every values: Bindings {
    product_at(result, values) == product_at(factors, values.before_renaming(renaming))
  }

  var sorted = rename_all(factors, renaming)
  spec renamed = sorted
  sorted.sort()
  prove every values: Bindings {
    product_at(sorted, values) == product_at(factors, values.before_renaming(renaming))
  } by {
    product_in_any_order(sorted, renamed, values)
    prove renamed.map(factor => arithmetic.number_in(values.value(factor)))
      == factors.map(factor => arithmetic.number_in(values.before_renaming(renaming).value(factor)))
  }

  sorted
}

pub spec fn is_new(variable: Int, renaming: Renaming) -> Bool {
  any _, new in renaming { new == variable }
}

fn rename_terms(terms: [Term], renaming: Renaming) -> List<Term> {
  claim every term in terms {
    every factor in term.factors { renaming.has(factor) }
  }

  claim every term in result {
    every factor in term.factors { is_new(factor, renaming) }
  }

  claim every values: Bindings {
    joins.Summand.terms(result).amount(values)
      == joins.Summand.terms(terms).amount(values.before_renaming(renaming))
  }

  var renamed = List<Term>()
  for term in terms {
    renamed.push(Term { ..term, factors: rename_factors(term.factors, renaming) })
  }

  renamed
}

// If two variables get the same number, any condition that this makes repeated or trivial is
// dropped.
pub fn Query.renamed(self, renaming: Renaming) -> Query {
  claim are_renamed(@sources, result.sources, renaming) and result.keys.size == @keys.size
  claim every variable in @used() { renaming.has(variable) }
  claim every variable in result.used() { is_new(variable, renaming) }
  claim every key: Row { @goal(key).is_renamed(result.goal(key), renaming) }

  conditions = rename_conditions(@conditions, renaming)
  renamed = Query {
    keys: rename_expressions(@keys, renaming),
    sources: @sources.map(source => Source {
      ..source,
      variables: rename_all(source.variables, renaming),
    }),
    conditions: simplified(conditions),
    terms: rename_terms(@terms, renaming),
  }

  prove every variable in conditions.flat_map(condition => tested_by(condition)) {
    is_new(variable, renaming)
  }

  prove every variable in renamed.conditions.flat_map(condition => tested_by(condition)) {
    is_new(variable, renaming)
  }

  renamed
}

// Columns that the branch equates all get the lowest of their variables.
fn merge_equated(branch: Grouping) -> Renaming {
  claim every variable, _ in result { has_variable(branch.sources, variable) }
  claim keeps_values(branch.conditions, result)

  var renaming = Map.of(variables_of(branch.sources), variable => (variable, variable))
  for condition in branch.conditions {
    (left, right) = condition.equated() else continue
    (kept, merged) = (min(renaming[left], renaming[right]), max(renaming[left], renaming[right]))

    for _, edit renamed in renaming {
      if renamed == merged { renamed = kept }
    }
  }

  renaming
}

spec fn keeps_values(conditions: [Condition], renaming: Renaming) -> Bool {
  every values: Bindings {
    if all_true(conditions, values) {
      every variable, new in renaming { values.value(variable) == values.value(new) }
    }
  }
}

// Returns the query for what one branch adds to one of a report's totals. A count is the sum of the
// number 1.
pub fn of_branch(branch: Grouping, summed: Expression) -> Query {
  claim same_tables(result.sources, branch.sources)
  claim every key: Row, tables: Tables {
    written = Goal {
      conditions: branch.conditions,
      summand: :written(summed),
      keys: branch.group_by,
      key,
    }

    result.fresh(key, tables) == total(written, branch.sources, tables, Bindings {})
  }

  expanded = polynomial.expand(summed)
  terms = expanded.amounts.map((factors, coefficient) => Term { coefficient, factors })

  plain = Query {
    keys: branch.group_by,
    sources: branch.sources,
    conditions: branch.conditions,
    terms,
  }

  renaming = merge_equated(branch)
  merged = plain.renamed(renaming)
  prove every key: Row, tables: Tables {
    written = Goal {
      conditions: branch.conditions,
      summand: :written(summed),
      keys: branch.group_by,
      key,
    }

    merged.fresh(key, tables) == total(written, branch.sources, tables, Bindings {})
  } by {
    written = Goal {
      conditions: branch.conditions,
      summand: :written(summed),
      keys: branch.group_by,
      key,
    }

    joins.same_amounts_same_total(written, plain.goal(key), branch.sources, tables, Bindings {})
    joins.renaming_keeps_total(
      plain.goal(key),
      branch.sources,
      Bindings {},
      merged.goal(key),
      merged.sources,
      Bindings {},
      renaming,
      tables,
    )
  }

  merged
}
