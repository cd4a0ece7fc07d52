// Rewrites terms from one form to another.
//
// The *generators* of the elementary form are e1, e2 and so on, and those of the power sum form are
// p1, p2 and so on. A pattern in either form is the product of one generator for each of its parts.
// In n variables only the first n generators are used, which gives each polynomial one spelling.

import sorted { SortedMap }
import ./form { Form }
import ./fraction { Fraction }
import ./pattern { Pattern }
import ./product
import ./terms { Terms }

type Generators = elementary | power_sum

fn generators_of(form: Form) -> Generators? {
  match form {
    :monomial => none
    :elementary => :elementary
    :power_sum => :power_sum
  }
}

// Returns the one monomial that a generator equals.
fn Generators.monomial(self, index: Int) -> Pattern {
  match self {
    :elementary => Pattern.repeated(1, index)
    :power_sum => Pattern.repeated(index, 1)
  }
}

// The terms given may need more than `variable_count` variables, but those returned don't.
pub fn rewrite(terms: Terms, from: Form, to: Form, variable_count: Size?) -> Terms {
  match (generators_of(from), generators_of(to)) {
    (some(source), some(target)) if source == target => restrict(terms, to, variable_count)
    (some(source), some(target)) => exchange(terms, source, target, variable_count)
    (some(source), none) => to_monomials(terms, source, variable_count)
    (none, some(target)) =>
      restrict(from_monomials(terms, target, variable_count), to, variable_count)
    (none, none) => drop_long_monomials(terms, variable_count)
  }
}

// Returns what the terms come to in that many variables.
pub fn restrict(terms: Terms, form: Form, variable_count: Size?) -> Terms {
  count = variable_count else return terms
  match form {
    :monomial => drop_long_monomials(terms, count)
    :elementary => terms.filter(pattern => pattern.largest() <= count)
    :power_sum => replace_generators(terms, index => {
      power_sum = Terms.single(Pattern.repeated(index, 1))
      if index <= count { return power_sum }

      // A power sum above the last variable isn't zero, but the elementary generators there are.
      exchange(exchange(power_sum, :power_sum, :elementary, count), :elementary, :power_sum, count)
    })
  }
}

fn drop_long_monomials(monomials: Terms, variable_count: Size?) -> Terms {
  count = variable_count else return monomials
  monomials.filter(pattern => pattern.length() <= count)
}

fn to_monomials(terms: Terms, source: Generators, variable_count: Size?) -> Terms {
  // A large generator is the costliest to multiply by, so it goes while the sums are still short.
  substitute(
    terms,
    pattern => pattern.split_largest(),
    (sum, index) => {
      product.of_monomials(Terms.single(source.monomial(index)), sum, variable_count)
    },
  )
}

fn from_monomials(monomials: Terms, target: Generators, variable_count: Size?) -> Terms {
  factor_out(
    drop_long_monomials(monomials, variable_count),
    target,
    variable_count,
    (sum, index) => {
      product.of_generators(sum, Terms.single(Pattern.repeated(index, 1)))
    },
  )
}

// Converts to power sums with a number in place of each, so that no formula has to be built.
pub fn value_of_monomials(monomials: Terms, power_sum: fn(Int) -> Fraction) -> Fraction {
  constant = factor_out(monomials, :power_sum, none, (sum, index) => sum.scaled(power_sum(index)))
  constant.coefficient(Pattern.empty())
}

// Changes from one kind of generator to the other, without expanding any product into monomials.
fn exchange(terms: Terms, source: Generators, target: Generators, variable_count: Size?) -> Terms {
  replace_generators(terms, index => {
    from_monomials(Terms.single(source.monomial(index)), target, variable_count)
  })
}

// `replacement(k)` returns a sum of products of generators, and is only asked once for each k.
fn replace_generators(terms: Terms, replacement: fn(Int) -> Terms) -> Terms {
  var known = Map<Int, Terms>()

  // Small generators are replaced by few terms, so starting with them keeps the sums short. In few
  // variables, the other order is slower by a factor that grows with the degree.
  substitute(
    terms,
    pattern => pattern.split_smallest(),
    (sum, index) => {
      product.of_generators(sum, known.get_or_insert_by(index, () => replacement(index)))
    },
  )
}

// Replaces the generators in `terms` with something else, by Horner's rule, so that terms with a
// common factor share the work of multiplying by it. `multiply(sum, k)` has to return `sum` times
// whatever replaces the k-th generator. `split` chooses which generator goes first, which only
// affects the time.
fn substitute(
  terms: Terms,
  split: fn(Pattern) -> (Int, Pattern),
  multiply: fn(Terms, Int) -> Terms,
) -> Terms {
  // The answer is the sum of each key's generators times its value.
  var pending = SortedMap<Pattern, Terms>.new()
  for pattern, coefficient in terms.coefficients {
    _ = pending.put(pattern, Terms.single(Pattern.empty(), coefficient))
  }

  // Removing a part makes a pattern come earlier, so each one is only visited once.
  while pending.pop_last() is some(entry) {
    if entry.key.is_empty() { return entry.value }

    (index, rest) = split(entry.key)
    pending.get_or_insert(rest, Terms.zero()).add(multiply(entry.value, index))
  }

  Terms.zero()
}

// Writes monomials in terms of generators. Each monomial is a generator times a monomial of lower
// degree, less the other terms of that product, and those are all rewritten in their turn.
// `multiply` is as for `substitute`.
fn factor_out(
  monomials: Terms,
  generators: Generators,
  variable_count: Size?,
  multiply: fn(Terms, Int) -> Terms,
) -> Terms {
  // The answer is the sum of each key's monomial times its value.
  var pending = SortedMap<Turn, Terms>.new()
  for pattern, coefficient in monomials.coefficients {
    _ = pending.put(generators.turn_of(pattern), Terms.single(Pattern.empty(), coefficient))
  }

  while pending.pop_last() is some(entry) {
    pattern = entry.key.pattern
    if pattern.is_empty() { return entry.value }
    if entry.value.is_zero() { continue }

    (index, rest) = generators.split(pattern)
    var expanded = Terms.zero()
    product.add_monomial_product(
      edit expanded,
      generators.monomial(index),
      rest,
      Fraction(1),
      variable_count,
    )
    share = expanded.coefficient(pattern).reciprocal() else panic("the product has the monomial")

    pending.get_or_insert(generators.turn_of(rest), Terms.zero())
      .add_scaled(multiply(entry.value, index), share)
    for other, count in expanded.coefficients {
      if other == pattern { continue }
      pending.get_or_insert(generators.turn_of(other), Terms.zero())
        .add_scaled(entry.value, count.mul(share).neg())
    }
  }

  Terms.zero()
}

// Returns a generator's index and a monomial, whose product has `pattern` among its terms.
fn Generators.split(self, pattern: Pattern) -> (Int, Pattern) {
  match self {
    :elementary => (pattern.length(), pattern.lowered())
    :power_sum => pattern.split_largest()
  }
}

// Orders monomials so that `factor_out` only ever rewrites one in terms of earlier ones.
data Turn { degree: Int, tiebreak: Int, pattern: Pattern }

Turn is Ordered

// The other terms of a product from `split` are all longer than the monomial if the generator is
// elementary, and all shorter if it's a power sum.
fn Generators.turn_of(self, pattern: Pattern) -> Turn {
  tiebreak = match self {
    :elementary => -pattern.length()
    :power_sum => pattern.length()
  }

  Turn { degree: pattern.degree(), tiebreak, pattern }
}
