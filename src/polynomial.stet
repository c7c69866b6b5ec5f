// Multiplies out what a report sums. Each term is then a plain product of columns, so that it can
// be split among the tables that its columns come from.
import big { Integer }
import ./expression { Expression }
import ./tally { Tally }

// The variables that a term multiplies, sorted, with one repeated for a power.
pub type Factors = List<Int>

// The coefficient of each term.
pub type Polynomial = Tally<Factors>

pub fn single_term(coefficient: Integer, factors: [Int]) -> Polynomial {
  var polynomial = Tally<Factors>()
  polynomial.add(factors.sorted(), coefficient)
  polynomial
}

fn multiply(left: Polynomial, right: Polynomial) -> Polynomial {
  var product = Tally<Factors>()
  for left_factors, left_coefficient in left.amounts {
    for right_factors, right_coefficient in right.amounts {
      product.add(
        (copy left_factors + right_factors).sorted(),
        left_coefficient.mul(right_coefficient),
      )
    }
  }

  product
}

pub fn expand(expression: Expression) -> Polynomial {
  match expression {
    :variable(variable) => single_term(Integer.from_int(1), [variable])
    :literal(value) => single_term(value.amount(), [])
    :negated(inner) => multiply(single_term(Integer.from_int(-1), []), expand(inner))
    :sum(terms) => {
      var total = Tally<Factors>()
      for term in terms {
        for factors, coefficient in expand(term).amounts { total.add(factors, coefficient) }
      }

      total
    }
    :product(factors) => {
      var total = single_term(Integer.from_int(1), [])
      for factor in factors { total = multiply(total, expand(factor)) }
      total
    }
  }
}
