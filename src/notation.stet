// Writes polynomials as text.

import ./form { Form }
import ./fraction { Fraction }
import ./pattern { Pattern }
import ./terms { Terms }

// Returns the terms in the order that a book would give them. The highest degree comes first, and
// within a degree, m[2] comes before m[1,1], and e1^2 before e2.
pub fn in_order(terms: Terms, form: Form) -> List<(Pattern, Fraction)> {
  var listed = terms.coefficients.into_list()
  listed.sort_by(((pattern, _)) => pattern)
  if form == :monomial { listed.reverse() }
  listed.sort_by_int(((pattern, _)) => -pattern.degree())
  listed
}

pub fn text_of(terms: Terms, form: Form) -> Text {
  if terms.is_zero() { return "0" }

  var text = ""
  for index, (pattern, coefficient) in in_order(terms, form) {
    is_negative = coefficient.sign() < 0
    if index > 0 {
      text.add(if is_negative { " - " } else { " + " })
    } else if is_negative {
      text.add("-")
    }

    size = if is_negative { coefficient.neg() } else { coefficient }
    if pattern.is_empty() {
      text.add("{size}")
    } else {
      if size != Fraction(1) { text.add("{size}*") }
      text.add(symbol(pattern, form))
    }
  }

  text
}

fn symbol(pattern: Pattern, form: Form) -> Text {
  if form == :monomial {
    return "m[{pattern.parts().map(part => "{part}").join(",")}]"
  }

  factors = pattern.runs.reversed().map(run => {
    if run.count == 1 { "{form.letter}{run.part}" } else { "{form.letter}{run.part}^{run.count}" }
  })

  factors.join("*")
}
