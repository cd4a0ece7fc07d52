// The work that's left in a conversion, which is a sum of patterns that are each multiplied by some
// terms. The order that they come out in only affects the time.

part proofs/pending

import sorted { Entry, SortedMap }
import ./form { Form }
import ./fraction { Fraction }
import ./meaning { Valuation }
import ./pattern { Pattern }
import ./rational { Rational, total }
import ./terms { Terms }

// Which pattern comes out first. The last two start with the highest degree.
pub type Order = largest_parts | shortest | longest

data Turn { degree: Int, tiebreak: Int, pattern: Pattern }

Turn is Ordered

pub type Pending { order: Order, queue: SortedMap<Turn, Terms> }
  claim @queue.is_valid()

pub spec fn Pending.has(self, pattern: Pattern) -> Bool {
  any entry in @queue.entries() { entry.key.pattern == pattern }
}

// Says that all the terms that multiply the patterns fit.
pub spec fn Pending.fits(self, form: Form, variable_count: Size?) -> Bool {
  every entry in @queue.entries() { entry.value.fits(form, variable_count) }
}

spec fn worth(entry: Entry<Turn, Terms>, at: Valuation, form: Form) -> Rational {
  at.of(entry.key.pattern).times(entry.value.value(at.in_form(form)))
}

spec fn worths(entries: [Entry<Turn, Terms>], at: Valuation, form: Form) -> [Rational] {
  entries.map(entry => worth(entry, at, form))
}

// The patterns are read by `at`, and the terms that multiply them are in `form`.
pub spec fn Pending.value(self, at: Valuation, form: Form) -> Rational {
  opaque
  total(worths(@queue.entries(), at, form))
}

// Starts with each pattern times its coefficient.
pub fn Pending.of(terms: Terms, order: Order) -> Pending {
  claim every pattern: Pattern {
    if result.has(pattern) { terms.coefficients.has(pattern) }
  }

  claim every form: Form {
    every count: Size? { result.fits(form, count) }
  }

  claim every at: Valuation {
    every form: Form { result.value(at, form) == terms.value(at) }
  } by {
    rational.identities(rational.one())
    rational.identities(terms.value(at))
  }

  var pending = Pending { order, queue: SortedMap.new() }
  prove every at: Valuation {
    every form: Form { pending.value(at, form) == rational.zero() }
  }

  pending.add_each(terms, Terms.of(Pattern.empty()), Fraction(1))
  pending
}

// Adds each of `patterns`, times its coefficient, times `terms`, times `factor`.
pub fn Pending.add_each(edit self, patterns: Terms, terms: Terms, factor: Fraction) {
  spec start = old self
  claim every other: Pattern {
    if @has(other) { patterns.coefficients.has(other) or start.has(other) }
  }

  claim every form: Form {
    every count: Size? {
      if start.fits(form, count) and terms.fits(form, count) { @fits(form, count) }
    }
  }

  claim every at: Valuation {
    every form: Form {
      @value(at, form) == start.value(at, form)
        .plus(patterns.value(at).times(terms.value(at.in_form(form)).times(factor.value())))
    }
  }

  spec var done = 0
  prove every at: Valuation {
    every form: Form {
      @value(at, form) == start.value(at, form).plus(
        patterns.value_so_far(0, at).times(terms.value(at.in_form(form)).times(factor.value()))
      )
    }
  } by {
    rational.identities(terms.value(at.in_form(form)).times(factor.value()))
    rational.identities(start.value(at, form))
  }

  for pattern, coefficient in patterns.coefficients {
    @add_scaled(pattern, terms, coefficient.mul(factor))
    spec done += 1
    prove every at: Valuation {
      every form: Form {
        @value(at, form) == start.value(at, form).plus(
          patterns.value_so_far(done, at).times(terms.value(at.in_form(form)).times(factor.value()))
        )
      }
    } by {
      (c, worth_of_terms) = (coefficient.value(), terms.value(at.in_form(form)))
      multiplier = worth_of_terms.times(factor.value())
      patterns.next_term(done - 1, at)
      rational.add_next(
        start.value(at, form),
        patterns.value_so_far(done - 1, at),
        c,
        at.of(pattern),
        multiplier,
      )
      rational.rotate_product(worth_of_terms, c, factor.value())
      rational.commute(at.of(pattern), c.times(multiplier))
    }
  }
}

pub fn Pending.add(edit self, pattern: Pattern, take terms: Terms) {
  claim every other: Pattern {
    if @has(other) { other == pattern or (old self).has(other) }
  }

  claim every form: Form {
    every count: Size? {
      if (old self).fits(form, count) and (old terms).fits(form, count) { @fits(form, count) }
    }
  }

  claim every at: Valuation {
    every form: Form {
      @value(at, form) == (old self).value(at, form)
        .plus(at.of(pattern).times((old terms).value(at.in_form(form))))
    }
  } by {
    turn = @order.turn_of(pattern)
    @after_adding(
      old self,
      turn,
      sorted.index_of(@queue.entries(), turn),
      (old terms).value(at.in_form(form)),
      at,
      form,
    )
  }

  turn = @order.turn_of(pattern)
  if edit @queue.get(turn) is some(sum) { sum.add(terms) } else { _ = @queue.put(turn, terms) }
}

pub fn Pending.add_scaled(edit self, pattern: Pattern, terms: Terms, factor: Fraction) {
  claim every other: Pattern {
    if @has(other) { other == pattern or (old self).has(other) }
  }

  claim every form: Form {
    every count: Size? {
      if (old self).fits(form, count) and terms.fits(form, count) { @fits(form, count) }
    }
  }

  claim every at: Valuation {
    every form: Form {
      @value(at, form) == (old self).value(at, form)
        .plus(at.of(pattern).times(terms.value(at.in_form(form)).times(factor.value())))
    }
  } by {
    turn = @order.turn_of(pattern)
    @after_adding(
      old self,
      turn,
      sorted.index_of(@queue.entries(), turn),
      terms.value(at.in_form(form)).times(factor.value()),
      at,
      form,
    )
  }

  turn = @order.turn_of(pattern)
  if edit @queue.get(turn) is some(sum) {
    sum.add_scaled(terms, factor)
  } else {
    _ = @queue.put(turn, terms.scaled(factor))
  }
}

// Removes the next pattern, and returns it with the terms that multiply it.
pub fn Pending.pop(edit self) -> (Pattern, Terms)? {
  claim every other: Pattern {
    if @has(other) { (old self).has(other) }
  }

  claim if result is some((pattern, _)) { (old self).has(pattern) }
  claim every form: Form {
    every count: Size? {
      if (old self).fits(form, count) and result is some((_, terms)) {
        @fits(form, count) and terms.fits(form, count)
      }
    }
  }

  claim every at: Valuation {
    every form: Form {
      (old self).value(at, form)
        == if result is some((pattern, terms)) {
          @value(at, form).plus(at.of(pattern).times(terms.value(at.in_form(form))))
        } else {
          rational.zero()
        }
    }
  } by {
    (earlier, later) =
      (worths((old @queue).entries(), at, form), worths(@queue.entries(), at, form))
    unfold @value(at, form)
    unfold (old self).value(at, form)
    if result is none {
      rational.total_of_nothing(earlier)
    } else {
      rational.total_after_insert(later, earlier, later.size)
    }
  }

  entry = try @queue.pop_last()
  (entry.key.pattern, entry.value)
}

fn Order.turn_of(self, pattern: Pattern) -> Turn {
  match self {
    :largest_parts => Turn { degree: 0, tiebreak: 0, pattern }
    :shortest => Turn { degree: pattern.degree(), tiebreak: -pattern.length(), pattern }
    :longest => Turn { degree: pattern.degree(), tiebreak: pattern.length(), pattern }
  }
}
