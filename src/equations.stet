// Finds the equalities by which a loop looks up its entries.
//
// A join on a worked-out column is a loop and then a test, such as `naira = cartons * price`. With
// an index on one side of that test, the loop skips the entries that would fail it.
import ./expression { Expression, numbering }
import ./statement { Lookup, Step }

// Each of `own` reads an entry's key by position. It has to equal the same one of `given`, which
// reads the variables that are known.
pub data Equations { own: List<Expression>, given: List<Expression> }

fn Equations.add_if_usable(
  edit self,
  own: Expression,
  given: Expression,
  lookup: Lookup,
  count: Int,
) {
  if not own.variables().all(variable => lookup.key.has(variable)) { return }
  if not given.variables().all(variable => 0 <= variable < count) { return }
  @own.push(own.renamed(numbering(lookup.key)))
  @given.push(given)
}

// `later` has the steps after the loop, and the first `count` variables are known before it.
pub fn of_loop(lookup: Lookup, later: [Step], count: Int) -> Equations {
  var found = Equations {
    own: lookup.known.map(position => :variable(position)),
    given: lookup.known.map(position => :variable(lookup.key[position])),
  }

  for step in later {
    :test(:compare(:equal, left, right)) = step else continue
    found.add_if_usable(left, right, lookup, count)
    found.add_if_usable(right, left, lookup, count)
  }

  found
}
