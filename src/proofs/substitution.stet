// The terms of the proof that substituting keeps a polynomial's value.

part of substitution

// Says that these terms equal the generator with this index. A monomial product drops what doesn't
// fit by itself.
spec fn replaces(
  replacement: Terms,
  index: Int,
  from: Form,
  to: Form,
  variable_count: Size?,
) -> Bool {
  (to == :monomial or replacement.fits(to, variable_count)) and every at: Valuation {
    if at.suits(to, variable_count) { replacement.value(at) == at.in_form(from).generator(index) }
  }
}

spec fn are_replacements(
  replacements: Map<Int, Terms>,
  from: Form,
  to: Form,
  variable_count: Size?,
) -> Bool {
  every index, replacement in replacements {
    replaces(replacement, index, from, to, variable_count)
  }
}
