// Draws inputs from a seed, since a test's own parameters are nearly always small.

import random { Rng }
import symmetric { Form, Fraction, Polynomial, Term }
import ./model

// The fractions with a numerator from -top to top, and a denominator from 1 to bottom.
pub data Range { top: Int, bottom: Int }

pub fn fraction(edit rng: Rng, range: Range) -> Fraction {
  Fraction.ratio(rng.below(2 * range.top + 1) - range.top, rng.below(range.bottom) + 1)
}

pub fn fractions(edit rng: Rng, count: Size, range: Range) -> List<Fraction> {
  List.filled_by(count, _ => fraction(edit rng, range))
}

// Returns a sum of terms, and every pattern up to this degree is as likely as any other.
pub fn polynomial(
  edit rng: Rng,
  form: Form,
  term_count: Size,
  degree: Int,
  range: Range = Range { top: 3, bottom: 2 },
) -> Polynomial {
  patterns = model.patterns_up_to(degree)
  terms = List.filled_by(term_count, _ => Term {
    pattern: patterns[rng.below(patterns.size)],
    coefficient: fraction(edit rng, range),
  })

  symmetric.from_terms(form, terms)
}
