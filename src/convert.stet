// Rewrites terms from one form to another.
//
// The *generators* of the elementary form are e1, e2 and so on, and those of the power sum form are
// p1, p2 and so on. A pattern in either form is the product of one generator for each of its parts.
// In n variables only the first n generators are used, which gives each polynomial one spelling.

import sorted { SortedMap }
import ./form { Form }
import ./fraction { Fraction }
import ./pattern { Pattern }
import ./power_sums { PowerSums }
import ./product
import ./terms { Terms }

type Generators = elementary | power_sum

fn generators_of(form: Form) -> Generators? {
  match form {
    :monomial => none
    :elementary => :elementary
    :power_sum => :power_sum
  }
}

fn Generators.form(self) -> Form {
  match self {
    :elementary => :elementary
    :power_sum => :power_sum
  }
}

// Returns the one monomial that a generator equals.
fn Generators.monomial(self, index: Int) -> Pattern {
  match self {
    :elementary => Pattern.repeated(1, index)
    :power_sum => Pattern.repeated(index, 1)
  }
}

// The terms given may need more than `variable_count` variables, but those returned don't.
pub fn rewrite(terms: Terms, from: Form, to: Form, variable_count: Size?) -> Terms {
  match (generators_of(from), generators_of(to)) {
    (some(source), some(target)) if source == target => restrict(terms, to, variable_count)
    (some(source), some(target)) => exchange(terms, source, target, variable_count)
    (some(source), none) => to_monomials(terms, source, variable_count)
    (none, some(target)) =>
      restrict(from_monomials(terms, target, variable_count), to, variable_count)
    (none, none) => drop_long_monomials(terms, variable_count)
  }
}

// Returns what the terms come to in that many variables.
pub fn restrict(terms: Terms, form: Form, variable_count: Size?) -> Terms {
  count = variable_count else return terms
  match form {
    :monomial => drop_long_monomials(terms, count)
    :elementary => terms.filter(pattern => pattern.largest() <= count)
    :power_sum => {
      var replacements = Map<Int, Terms>()
      for index in terms.parts() { replacements[index] = power_sum_in(count, index) }
      substitute(terms, replacements, :power_sum, count)
    }
  }
}

// Writes a power sum with only the first `count` of them.
fn power_sum_in(count: Size, index: Int) -> Terms {
  power_sum = Terms.single(Pattern.repeated(index, 1))
  if index <= count { return power_sum }

  // A power sum above the last variable isn't zero, but the elementary generators there are.
  exchange(exchange(power_sum, :power_sum, :elementary, count), :elementary, :power_sum, count)
}

fn drop_long_monomials(monomials: Terms, variable_count: Size?) -> Terms {
  count = variable_count else return monomials
  monomials.filter(pattern => pattern.length() <= count)
}

fn to_monomials(terms: Terms, source: Generators, variable_count: Size?) -> Terms {
  var replacements = Map<Int, Terms>()
  for index in terms.parts() { replacements[index] = Terms.single(source.monomial(index)) }
  substitute(terms, replacements, :monomial, variable_count)
}

fn from_monomials(monomials: Terms, target: Generators, variable_count: Size?) -> Terms {
  var factors = Factors.symbols
  factor_out(drop_long_monomials(monomials, variable_count), target, variable_count, edit factors)
}

// Converts to power sums with a number in place of each, so that no formula has to be built.
pub fn value_of_monomials(monomials: Terms, take power_sums: PowerSums) -> Fraction {
  var factors = Factors.numbers(power_sums)
  factor_out(monomials, :power_sum, none, edit factors).coefficient(Pattern.empty())
}

// Changes from one kind of generator to the other, without expanding any product into monomials.
fn exchange(terms: Terms, source: Generators, target: Generators, variable_count: Size?) -> Terms {
  var replacements = Map<Int, Terms>()
  for index in terms.parts() {
    generator = Terms.single(source.monomial(index))
    replacements[index] = from_monomials(generator, target, variable_count)
  }

  substitute(terms, replacements, target.form(), variable_count)
}

// Replaces each generator in `terms` by Horner's rule, so that terms with a common factor share the
// work of multiplying by it. The replacements are in `form`, and so is the answer.
fn substitute(
  terms: Terms,
  replacements: Map<Int, Terms>,
  form: Form,
  variable_count: Size?,
) -> Terms {
  // What's still to be added to the answer is each key's generators times its value.
  var answer = Terms.zero(), pending = SortedMap<Pattern, Terms>.new()
  for pattern, coefficient in terms.coefficients {
    pending.get_or_insert(pattern, Terms.zero()).add(Terms.single(Pattern.empty(), coefficient))
  }

  // Removing a part makes a pattern come earlier, so each one is only visited once.
  while pending.pop_last() is some(entry) {
    if entry.key.is_empty() {
      answer.add(entry.value)
      continue
    }

    // The order only affects the time. In monomials, a large generator is the costliest to multiply
    // by, so it goes while the sums are still short. In the other forms, a small one is replaced by
    // few terms, and in few variables the other order is slower by a factor that grows with the
    // degree.
    (index, rest) = if form == :monomial {
      entry.key.split_largest()
    } else {
      entry.key.split_smallest()
    }

    multiplied = product.of(replacements[index], entry.value, form, variable_count)
    pending.get_or_insert(rest, Terms.zero()).add(multiplied)
  }

  answer
}

// What `factor_out` writes for each generator, which is either its symbol or its value.
type Factors = symbols | numbers(PowerSums)

// Returns `sum` times the generator with this index.
fn Factors.multiply(edit self, sum: Terms, index: Int) -> Terms {
  match edit self {
    :symbols => product.of_generators(sum, Terms.single(Pattern.repeated(index, 1)))
    :numbers(power_sums) => sum.scaled(power_sums.get(index))
  }
}

// Writes monomials in terms of generators. Each monomial is a generator times a monomial of lower
// degree, less the other terms of that product, and those are all rewritten in their turn.
fn factor_out(
  monomials: Terms,
  generators: Generators,
  variable_count: Size?,
  edit factors: Factors,
) -> Terms {
  // What's still to be added to the answer is each key's monomial times its value.
  var answer = Terms.zero(), pending = SortedMap<Turn, Terms>.new()
  for pattern, coefficient in monomials.coefficients {
    pending.get_or_insert(generators.turn_of(pattern), Terms.zero())
      .add(Terms.single(Pattern.empty(), coefficient))
  }

  while pending.pop_last() is some(entry) {
    pattern = entry.key.pattern
    if pattern.is_empty() {
      answer.add(entry.value)
      continue
    }

    if entry.value.is_zero() { continue }

    (index, rest) = generators.split(pattern)
    var expanded = Terms.zero()
    product.add_monomial_product(
      edit expanded,
      generators.monomial(index),
      rest,
      Fraction(1),
      variable_count,
    )
    share = expanded.coefficient(pattern).reciprocal() else panic("the product has the monomial")

    pending.get_or_insert(generators.turn_of(rest), Terms.zero())
      .add_scaled(factors.multiply(entry.value, index), share)
    for other, count in expanded.coefficients {
      if other == pattern { continue }
      pending.get_or_insert(generators.turn_of(other), Terms.zero())
        .add_scaled(entry.value, count.mul(share).neg())
    }
  }

  answer
}

// Returns a generator's index and a monomial, whose product has `pattern` among its terms.
fn Generators.split(self, pattern: Pattern) -> (Int, Pattern) {
  match self {
    :elementary => (pattern.length(), pattern.lowered())
    :power_sum => pattern.split_largest()
  }
}

// Orders monomials so that `factor_out` only ever rewrites one in terms of earlier ones.
data Turn { degree: Int, tiebreak: Int, pattern: Pattern }

Turn is Ordered

// The other terms of a product from `split` are all longer than the monomial if the generator is
// elementary, and all shorter if it's a power sum.
fn Generators.turn_of(self, pattern: Pattern) -> Turn {
  tiebreak = match self {
    :elementary => -pattern.length()
    :power_sum => pattern.length()
  }

  Turn { degree: pattern.degree(), tiebreak, pattern }
}
