// Rewrites terms from one form to another.
//
// The *generators* of the elementary form are e1, e2 and so on. A pattern in that form is the
// product of one generator for each of its parts.

import sorted { SortedMap }
import ./form { Form }
import ./fraction { Fraction }
import ./pattern { Pattern }
import ./product
import ./terms { Terms }

// The terms given may need more than `variable_count` variables, but those returned don't.
pub fn rewrite(terms: Terms, from: Form, to: Form, variable_count: Size?) -> Terms {
  match (from, to) {
    (:monomial, :monomial) => terms.filter(pattern => is_within(pattern.length(), variable_count))
    (:elementary, :elementary) =>
      terms.filter(pattern => is_within(pattern.largest(), variable_count))
    (:monomial, :elementary) => {
      monomials = rewrite(terms, :monomial, :monomial, variable_count)
      factor_out(monomials, variable_count, (sum, index) => times_generator(sum, index))
    }
    (:elementary, :monomial) => substitute(terms, (sum, index) => {
      product.of_monomials(Terms.single(Pattern.repeated(1, index)), sum, variable_count)
    })
  }
}

fn is_within(needed: Int, variable_count: Size?) -> Bool {
  variable_count is none or (variable_count is some(count) and needed <= count)
}

fn times_generator(terms: Terms, index: Int) -> Terms {
  product.of_generators(terms, Terms.single(Pattern.repeated(index, 1)))
}

// Replaces the generators in `terms` with something else, by Horner's rule, so that terms with a
// common factor share the work of multiplying by it. `multiply(sum, k)` has to return `sum` times
// whatever replaces the k-th generator.
fn substitute(terms: Terms, multiply: fn(Terms, Int) -> Terms) -> Terms {
  // The answer is the sum of each key's generators times its value.
  var pending = SortedMap<Pattern, Terms>.new()
  for pattern, coefficient in terms.coefficients {
    _ = pending.put(pattern, Terms.single(Pattern.empty(), coefficient))
  }

  // Removing a part makes a pattern come earlier, so each one is only visited once.
  while pending.pop_last() is some(entry) {
    if entry.key.is_empty() { return entry.value }

    multiplied = multiply(entry.value, entry.key.largest())
    pending.get_or_insert(entry.key.without_largest(), Terms.zero()).add(multiplied)
  }

  Terms.zero()
}

// Writes monomials in terms of generators. Each monomial is a generator times a monomial of lower
// degree, less the other terms of that product, and those are all rewritten in their turn.
// `multiply` is as for `substitute`.
fn factor_out(monomials: Terms, variable_count: Size?, multiply: fn(Terms, Int) -> Terms) -> Terms {
  // The answer is the sum of each key's monomial times its value.
  var pending = SortedMap<Turn, Terms>.new()
  for pattern, coefficient in monomials.coefficients {
    _ = pending.put(turn_of(pattern), Terms.single(Pattern.empty(), coefficient))
  }

  while pending.pop_last() is some(entry) {
    pattern = entry.key.pattern
    if pattern.is_empty() { return entry.value }
    if entry.value.is_zero() { continue }

    (index, rest) = (pattern.length(), pattern.lowered())
    var expanded = Terms.zero()
    product.add_monomial_product(
      edit expanded,
      Pattern.repeated(1, index),
      rest,
      Fraction(1),
      variable_count,
    )
    share = expanded.coefficient(pattern).reciprocal() else panic("the product has the monomial")

    pending.get_or_insert(turn_of(rest), Terms.zero())
      .add_scaled(multiply(entry.value, index), share)
    for other, count in expanded.coefficients {
      if other == pattern { continue }
      pending.get_or_insert(turn_of(other), Terms.zero())
        .add_scaled(entry.value, count.mul(share).neg())
    }
  }

  Terms.zero()
}

// Orders monomials so that `factor_out` only ever rewrites one in terms of earlier ones.
data Turn { degree: Int, tiebreak: Int, pattern: Pattern }

Turn is Ordered

// The other terms of a product with an elementary generator are all longer.
fn turn_of(pattern: Pattern) -> Turn {
  Turn { degree: pattern.degree(), tiebreak: -pattern.length(), pattern }
}
