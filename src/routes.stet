// Chooses among routes that give the same answer, by estimating how many terms each would meet.
//
// Monomials and power sums can be converted straight or by way of the elementary form, and in a few
// variables either can be thousands of times slower. Terms of different degrees never mix, so each
// degree has its own choice.

import ./form { Form }
import ./terms { Terms }

// Rewriting between elementary forms and power sums costs about this many products of terms for
// each term of the answer.
const products_per_term = 100

// A polynomial is dense if its degree allows fewer than this many terms for each that it has.
const most_per_term = 16

// No conversion with this many terms would end, so counting stops there.
const too_many = 1 << 24

// Takes the power sums that some monomials come to before those above `count` are rewritten, and
// returns the degrees at which that would cost more than going by way of the elementary form.
pub fn costly_degrees(power_sums: Terms, count: Size) -> Set<Int> {
  var costs = Map<Int, i128>(), rewritten = Set<(Int, Int)>(), sizes = Map<Int, Int>()
  for pattern, _ in power_sums.coefficients {
    (degree, largest) = (pattern.degree(), pattern.largest())
    if largest <= count { continue }

    // The largest power sum is rewritten once, and multiplied by the others that have to be.
    others =
      pattern.runs.sum(run => if run.part > count { run.part * run.count } else { 0 }) - largest
    var products = size_at(others, count, edit sizes)
    if rewritten.add((degree, largest)) { products += products_per_term }
    costs.get_or_insert(degree, 0) += i128(size_at(largest, count, edit sizes)) * products
  }

  var degrees = Set<Int>()
  for degree, cost in costs {
    if cost >= products_per_term * size_at(degree, count, edit sizes) { degrees.add(degree) }
  }

  degrees
}

// Returns how many terms of this degree a polynomial in `count` variables can have.
fn size_at(degree: Int, count: Size, edit known: Map<Int, Int>) -> Int {
  known.get_or_insert_by(degree, () => count_patterns(degree, count, too_many))
}

// Returns the degrees at which it's worth finding the power sums' elementary form, on the way to
// monomials. They're well above `count`, and have a good share of the terms that the form could.
pub fn dense_degrees(power_sums: Terms, count: Size) -> Set<Int> {
  var by_degree = Map<Int, (Int, Int)>()
  for pattern, _ in power_sums.coefficients {
    (terms, largest) = by_degree.get(pattern.degree()) else (0, 0)
    by_degree[pattern.degree()] = (terms + 1, max(largest, pattern.largest()))
  }

  var degrees = Set<Int>()
  for degree, (terms, largest) in by_degree {
    limit = most_per_term * terms
    if degree > 2 * count and count_patterns(degree, largest, limit) < limit { degrees.add(degree) }
  }

  degrees
}

// Takes one polynomial in both forms, and says which is quicker to turn into monomials. Most
// elementary generators cost more to multiply by than power sums do. The last one costs nothing,
// but that only makes up for the others if they're very few.
pub fn prefers_elementary(elementary: Terms, power_sums: Terms, count: Size) -> Bool {
  (count <= 5 and elementary.parts().has(count))
    or 8 * elementary.coefficients.size <= power_sums.coefficients.size
}

// Says that converting these generators to monomials costs little, beside going through their terms
// and multiplying them out.
pub fn has_few_monomials(terms: Terms, form: Form, count: Size) -> Bool {
  var degree = 0, most_factors = 0
  for pattern, _ in terms.coefficients {
    // The last elementary generator only adds 1 to each exponent, so it makes no more terms.
    factors = if form == :elementary and pattern.largest() == count {
      pattern.runs[0].count
    } else {
      0
    }

    degree = max(degree, pattern.degree() - count * factors)
    most_factors = max(most_factors, factors)
  }

  limit = min(most_per_term * terms.coefficients.size + most_factors, too_many)
  count_patterns(degree, count, limit) < limit
}

// Counts the patterns of this degree with no part above `largest`, but stops at `limit`.
fn count_patterns(degree: Int, largest: Int, limit: Int) -> Int {
  if largest < 2 { return 1 }

  // There are more than this with only ones and twos.
  if degree / 2 >= limit { return limit }

  var counts = List.filled(degree + 1, 1)
  for part in 2..=min(largest, degree) {
    for at in part..=degree { counts[at] = min(counts[at] + counts[at - part], limit) }
    if counts[degree] == limit { break }
  }

  counts[degree]
}
