// The work that's left in a conversion, which is a sum of patterns that are each multiplied by some
// terms. The order that they come out in only affects the time.

import sorted { SortedMap }
import ./form { Form }
import ./fraction { Fraction }
import ./pattern { Pattern }
import ./terms { Terms }

// Which pattern comes out first. The last two start with the highest degree.
pub type Order = largest_parts | shortest | longest

data Turn { degree: Int, tiebreak: Int, pattern: Pattern }

Turn is Ordered

pub type Pending { order: Order, queue: SortedMap<Turn, Terms> }
  claim @queue.is_valid()

pub spec fn Pending.has(self, pattern: Pattern) -> Bool {
  any entry in @queue.entries() { entry.key.pattern == pattern }
}

// Says that all the terms that multiply the patterns fit.
pub spec fn Pending.fits(self, form: Form, variable_count: Size?) -> Bool {
  every entry in @queue.entries() { entry.value.fits(form, variable_count) }
}

// Starts with each pattern times its coefficient.
pub fn Pending.of(terms: Terms, order: Order) -> Pending {
  claim every pattern: Pattern {
    if result.has(pattern) { terms.coefficients.has(pattern) }
  }

  claim every form: Form {
    every count: Size? { result.fits(form, count) }
  }

  var pending = Pending { order, queue: SortedMap.new() }
  for pattern, coefficient in terms.coefficients {
    pending.add(pattern, Terms.single(Pattern.empty(), coefficient))
  }

  pending
}

pub fn Pending.add(edit self, pattern: Pattern, take terms: Terms) {
  claim every other: Pattern {
    if @has(other) { other == pattern or (old self).has(other) }
  }

  claim every form: Form {
    every count: Size? {
      if (old self).fits(form, count) and (old terms).fits(form, count) { @fits(form, count) }
    }
  }

  turn = @order.turn_of(pattern)
  if edit @queue.get(turn) is some(sum) { sum.add(terms) } else { _ = @queue.put(turn, terms) }
}

pub fn Pending.add_scaled(edit self, pattern: Pattern, terms: Terms, factor: Fraction) {
  claim every other: Pattern {
    if @has(other) { other == pattern or (old self).has(other) }
  }

  claim every form: Form {
    every count: Size? {
      if (old self).fits(form, count) and terms.fits(form, count) { @fits(form, count) }
    }
  }

  turn = @order.turn_of(pattern)
  if edit @queue.get(turn) is some(sum) {
    sum.add_scaled(terms, factor)
  } else {
    _ = @queue.put(turn, terms.scaled(factor))
  }
}

// Removes the next pattern, and returns it with the terms that multiply it.
pub fn Pending.pop(edit self) -> (Pattern, Terms)? {
  claim every other: Pattern {
    if @has(other) { (old self).has(other) }
  }

  claim if result is some((pattern, _)) { (old self).has(pattern) }
  claim every form: Form {
    every count: Size? {
      if (old self).fits(form, count) and result is some((_, terms)) {
        @fits(form, count) and terms.fits(form, count)
      }
    }
  }

  entry = try @queue.pop_last()
  (entry.key.pattern, entry.value)
}

fn Order.turn_of(self, pattern: Pattern) -> Turn {
  match self {
    :largest_parts => Turn { degree: 0, tiebreak: 0, pattern }
    :shortest => Turn { degree: pattern.degree(), tiebreak: -pattern.length(), pattern }
    :longest => Turn { degree: pattern.degree(), tiebreak: pattern.length(), pattern }
  }
}
