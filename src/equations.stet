// Finds the equalities by which a loop looks up its entries.
//
// A join on a worked-out column is a loop and then a test, such as `naira = cartons * price`. With
// an index on one side of that test, the loop skips the entries that would fail it.
import ./expression { Expression, Row, numbering }
import ./spec/arithmetic { all_true, read_by, same_value }
import ./spec/bindings { Bindings, bind, of_row }
import ./statement { Lookup, Step, tests_in }

// Each of `own` reads an entry's key by position. It has to equal the same one of `given`, which
// reads the variables that are known.
pub data Equations { own: List<Expression>, given: List<Expression> }

// Whether an entry that doesn't meet this equation can't get through the later steps.
pub spec fn is_needed(
  own: Expression,
  given: Expression,
  lookup: Lookup,
  later: [Step],
  count: Int,
) -> Bool {
  (every variable in read_by(given) { 0 <= variable < count })
    and every values: Bindings, entry: Row {
      if values.meets(bind(lookup.key, entry)) and all_true(tests_in(later), values) {
        same_value(own, of_row(entry), given, values)
      }
    }
}

// Whether they start with the lookup's known variables, and skip no entry that counts.
pub spec fn Equations.suit(self, lookup: Lookup, later: [Step], count: Int) -> Bool {
  lookup.known.size <= @own.size == @given.size
    and (every at, position in lookup.known {
      @own[at] == :variable(position) and @given[at] == :variable(lookup.key.get(position) else 0)
    })
    and every at, own in @own { is_needed(own, @given[at], lookup, later, count) }
}

// Returns `side` in terms of an entry's key, if that has all its variables and `other`'s are known.
fn by_position(side: Expression, other: Expression, lookup: Lookup, count: Int) -> Expression? {
  claim result is none or every variable in read_by(other) { 0 <= variable < count }
  claim every values: Bindings, entry: Row {
    if result is some(own) and values.meets(bind(lookup.key, entry)) {
      same_value(own, of_row(entry), side, values)
    }
  }

  if not side.variables().all(variable => lookup.key.has(variable)) { return none }
  if not other.variables().all(variable => 0 <= variable < count) { return none }
  positions = numbering(lookup.key)
  prove every values: Bindings, entry: Row {
    if values.meets(bind(lookup.key, entry)) {
      same_value(side, of_row(entry).before_renaming(positions), side, values)
    }
  } by {
    arithmetic.only_reads_its_variables(side, of_row(entry).before_renaming(positions), values)
  }

  side.renamed(positions)
}

// `later` has the steps after the loop, and the first `count` variables are known before it.
pub fn of_loop(lookup: Lookup, later: [Step], count: Int) -> Equations {
  claim if lookup.follows(count) { result.suit(lookup, later, count) }

  var found = Equations {
    own: lookup.known.map(position => :variable(position)),
    given: lookup.known.map(position => :variable(lookup.key[position])),
  }

  for step in later {
    invariant if lookup.follows(count) { found.suit(lookup, later, count) }

    :tests(conditions) = step else continue
    for condition in conditions {
      :compare(:equal, left, right) = condition else continue
      prove tests_in(later).has(:compare(:equal, left, right))
      prove every values: Bindings {
        if all_true(tests_in(later), values) { same_value(left, values, right, values) }
      }

      (own, given) = if by_position(left, right, lookup, count) is some(side) {
        (side, copy right)
      } else {
        (by_position(right, left, lookup, count) else continue, copy left)
      }

      found.own.push(own)
      found.given.push(given)
    }
  }

  found
}
