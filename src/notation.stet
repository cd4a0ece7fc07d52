// Writes polynomials as text.

import ./fraction { Fraction }
import ./pattern { Pattern }
import ./terms { Terms }

// Returns the terms in the order that a book would give them, with the highest degree first.
pub fn in_order(terms: Terms) -> List<(Pattern, Fraction)> {
  var listed = terms.coefficients.into_list()
  listed.sort_by(((pattern, _)) => (pattern.degree(), pattern))
  listed.reverse()
  listed
}

pub fn text_of(terms: Terms) -> Text {
  if terms.is_zero() { return "0" }

  var text = ""
  for index, (pattern, coefficient) in in_order(terms) {
    is_negative = coefficient.sign() < 0
    if index > 0 {
      text.add(if is_negative { " - " } else { " + " })
    } else if is_negative {
      text.add("-")
    }

    size = if is_negative { coefficient.neg() } else { coefficient }
    if pattern.is_empty() {
      text.add("{size}")
    } else {
      if size != Fraction(1) { text.add("{size}*") }
      text.add(symbol(pattern))
    }
  }

  text
}

fn symbol(pattern: Pattern) -> Text { "m[{pattern.parts().map(part => "{part}").join(",")}]" }
