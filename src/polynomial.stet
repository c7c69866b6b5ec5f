// Multiplies out what a report sums. Each term is then a plain product of columns, so that it can
// be split among the tables that its columns come from.
import big { Integer }
import ./expression { Expression }
import ./spec/arithmetic { exact, number_in, product_of }
import ./spec/bindings { Bindings }
import ./tally { Tally, one_more_term }

// The variables that a term multiplies, sorted, with one repeated for a power.
pub type Factors = List<Int>

// The coefficient of each term.
pub type Polynomial = Tally<Factors>

pub spec fn product_at(factors: [Int], values: Bindings) -> Int {
  product_of(factors.map(factor => number_in(values.value(factor))))
}

pub spec fn value_at(polynomial: Polynomial, values: Bindings) -> Int {
  polynomial.amounts.entry_list().sum(term => term.value.value() * product_at(term.key, values))
}

pub proof fn product_of_both(left: [Int], right: [Int], values: Bindings) {
  claim product_at(left + right, values) == product_at(left, values) * product_at(right, values)

  if right.size > 0 { product_of_both(left, right[..right.size - 1], values) }
}

pub proof fn product_in_any_order(left: [Int], right: [Int], values: Bindings) {
  require is_permutation(left, right)
  decreases left.size
  claim product_at(left, values) == product_at(right, values)

  permutation_size(left, right)
  if left.last() is some(last) and right.find(last) is some(at) {
    product_in_any_order(left[..left.size - 1], right.without(at), values)
    product_of_both(right[..at], right[at + 1..], values)
    product_of_both(right[..=at], right[at + 1..], values)
  }
}

fn add_term(edit polynomial: Polynomial, coefficient: Integer, factors: [Int]) {
  claim every values: Bindings {
    value_at(polynomial, values)
      == value_at(old polynomial, values) + coefficient.value() * product_at(factors, values)
  }

  sorted = factors.sorted()
  polynomial.add(sorted, coefficient)
  prove every values: Bindings {
    value_at(polynomial, values)
      == value_at(old polynomial, values) + coefficient.value() * product_at(factors, values)
  } by {
    product_in_any_order(sorted, factors, values)
    one_more_term(
      old polynomial,
      polynomial,
      sorted,
      coefficient.value(),
      key => product_at(key, values),
    )
  }
}

pub fn single_term(coefficient: Integer, factors: [Int]) -> Polynomial {
  claim every values: Bindings {
    value_at(result, values) == coefficient.value() * product_at(factors, values)
  }

  var polynomial = Tally<Factors>()
  add_term(edit polynomial, coefficient, factors)
  polynomial
}

// Adds `addend`, multiplied by one term, to `total`.
fn add_multiple(edit total: Polynomial, addend: Polynomial, coefficient: Integer, factors: [Int]) {
  claim every values: Bindings {
    value_at(total, values)
      == value_at(old total, values)
        + coefficient.value() * product_at(factors, values) * value_at(addend, values)
  }

  for at in 0..addend.amounts.size {
    invariant every values: Bindings {
      value_at(total, values)
        == value_at(old total, values)
          + coefficient.value() * product_at(factors, values)
            * addend.amounts.entry_list()[..at]
              .sum(term => term.value.value() * product_at(term.key, values))
    }

    others = addend.amounts.key_at(at)
    prove every values: Bindings {
      product_at(factors + others, values)
        == product_at(factors, values) * product_at(others, values)
    } by {
      product_of_both(factors, others, values)
    }

    add_term(edit total, coefficient.mul(addend.amounts.value_at(at)), copy factors + others)
  }
}

fn multiply(left: Polynomial, right: Polynomial) -> Polynomial {
  claim every values: Bindings {
    value_at(result, values) == value_at(left, values) * value_at(right, values)
  }

  var product = Tally<Factors>()
  for at in 0..left.amounts.size {
    invariant every values: Bindings {
      value_at(product, values)
        == left.amounts.entry_list()[..at]
            .sum(term => term.value.value() * product_at(term.key, values))
          * value_at(right, values)
    }

    add_multiple(edit product, right, left.amounts.value_at(at), left.amounts.key_at(at))
  }

  product
}

pub fn expand(expression: Expression) -> Polynomial {
  // Multiplying out never changes what a row adds to a sum.
  claim every values: Bindings { value_at(result, values) == exact(expression, values) }

  match expression {
    :variable(variable) => single_term(Integer.from_int(1), [variable])
    :literal(value) => single_term(value.amount(), [])
    :negated(inner) => multiply(single_term(Integer.from_int(-1), []), expand(inner))
    :worked_out(inner) => expand(inner)
    :sum(terms) => {
      var total = Tally<Factors>()
      for at, term in terms {
        invariant every values: Bindings {
          value_at(total, values) == terms[..at].sum(done => exact(done, values))
        }

        add_multiple(edit total, expand(term), Integer.from_int(1), [])
      }

      total
    }
    :product(factors) => {
      var total = single_term(Integer.from_int(1), [])
      for at, factor in factors {
        invariant every values: Bindings {
          value_at(total, values) == product_of(factors[..at].map(done => exact(done, values)))
        }

        total = multiply(total, expand(factor))
      }

      total
    }
  }
}
