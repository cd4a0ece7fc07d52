// Estimates how many terms a conversion would meet, for the two modules that choose among routes to
// the same answer.
//
// convert.stet takes monomials and power sums to each other straight or by way of the elementary
// form, and in a few variables either can be thousands of times slower. Terms of different degrees
// never mix, so each degree has its own choice. group_routes.stet only needs `has_few_monomials`.

import ./form { Form }
import ./terms { Terms }

// Rewriting between elementary forms and power sums costs about this many products of terms for
// each term of the answer.
const products_per_term = 100

// A polynomial is dense if its degree allows fewer than this many terms for each that it has.
const most_per_term = 16

// No conversion with this many terms would end, so counting stops there.
const too_many = 1 << 24

// Takes the unrestricted power sums that some monomials come to, and returns the degrees at which
// rewriting the high ones would cost more than going by way of the elementary form.
pub fn costly_degrees(power_sums: Terms, variable_count: Size) -> Set<Int> {
  var costs = Map<Int, i128>(), rewritten = Set<(Int, Int)>(), sizes = Map<Int, Int>()
  for pattern, _ in power_sums.coefficients {
    (degree, largest) = (pattern.degree(), pattern.largest())
    if largest <= variable_count { continue }

    // The largest power sum is rewritten once, and multiplied by the others that have to be.
    high = pattern.runs.sum(run => if run.part > variable_count { run.part * run.count } else { 0 })
    var products = size_at(high - largest, variable_count, edit sizes)
    if rewritten.add((degree, largest)) { products += products_per_term }
    costs.get_or_insert(degree, 0) += i128(size_at(largest, variable_count, edit sizes)) * products
  }

  var degrees = Set<Int>()
  for degree, cost in costs {
    if cost >= products_per_term * size_at(degree, variable_count, edit sizes) {
      degrees.add(degree)
    }
  }

  degrees
}

// Returns how many terms of this degree a polynomial in that many variables can have.
fn size_at(degree: Int, variable_count: Size, edit known: Map<Int, Int>) -> Int {
  known.get_or_insert_by(degree, () => count_patterns(degree, variable_count, too_many))
}

// Returns the degrees at which it's worth finding the power sums' elementary form, on the way to
// monomials. They're well above the number of variables, and have a good share of the terms that
// the form could.
pub fn dense_degrees(power_sums: Terms, variable_count: Size) -> Set<Int> {
  var by_degree = Map<Int, (Int, Int)>()
  for pattern, _ in power_sums.coefficients {
    (terms, largest) = by_degree.get(pattern.degree()) else (0, 0)
    by_degree[pattern.degree()] = (terms + 1, max(largest, pattern.largest()))
  }

  var degrees = Set<Int>()
  for degree, (terms, largest) in by_degree {
    limit = most_per_term * terms
    if degree > 2 * variable_count and count_patterns(degree, largest, limit) < limit {
      degrees.add(degree)
    }
  }

  degrees
}

// Takes one polynomial in both forms, and says which is quicker to turn into monomials. Most
// elementary generators cost more to multiply by than power sums do. The last one costs nothing,
// but that only makes up for the others if they're very few.
pub fn prefers_elementary(elementary: Terms, power_sums: Terms, variable_count: Size) -> Bool {
  (variable_count <= 5 and elementary.parts().has(variable_count))
    or 8 * elementary.coefficients.size <= power_sums.coefficients.size
}

// Says that converting these generators to monomials costs little, beside going through their terms
// and multiplying them out on the roots that a group leaves out.
pub fn has_few_monomials(terms: Terms, form: Form, variable_count: Size) -> Bool {
  // The last elementary generator is the product of the variables. It only adds 1 to each exponent,
  // so it makes no more monomials, and is left out of the degree.
  var degree = 0, highest_power_of_product = 0
  for pattern, _ in terms.coefficients {
    has_product = form == :elementary and pattern.largest() == variable_count
    power_of_product = if has_product { pattern.runs[0].count } else { 0 }
    degree = max(degree, pattern.degree() - variable_count * power_of_product)
    highest_power_of_product = max(highest_power_of_product, power_of_product)
  }

  // Multiplying that product out isn't free, since each factor makes the numbers longer, even where
  // the answer is short. So each factor that's saved is worth one more monomial.
  limit = min(most_per_term * terms.coefficients.size + highest_power_of_product, too_many)
  count_patterns(degree, variable_count, limit) < limit
}

// Counts the patterns of this degree with no part above `largest`, but stops at `limit`.
fn count_patterns(degree: Int, largest: Int, limit: Int) -> Int {
  if largest < 2 { return 1 }

  // There are more than this with only ones and twos.
  if degree / 2 >= limit { return limit }

  var counts = List.filled(degree + 1, 1)
  for part in 2..=min(largest, degree) {
    for at in part..=degree { counts[at] = min(counts[at] + counts[at - part], limit) }
    if counts[degree] == limit { break }
  }

  counts[degree]
}
