// Takes the patterns of an elementary formula in seven variables, and puts it in the given form.
fn route(patterns: [List<Int>], form: Form, members: Size) -> Route {
  var terms = Terms.zero()
  for pattern in patterns { terms.add_term(Pattern.of(pattern), Fraction(3)) }
  choose(convert.rewrite(terms, :elementary, form, 7), form, Groups { size: 7, members })
}

test "the roots that a group leaves out are used only if they're fewer" {
  form = each(Form.all)
  expect route([[1]], form, 7) == :only_group
  expect route([[1]], form, each(8, 13)) == :left_out_by_monomials
  expect route([[each(1, 7)]], form, 14) == :own_members
}

test "one power of a group's product comes from the product of those left out" {
  expect route([[7, 7]], each(Form.all), each(8, 13))
    == :left_out_product(ProductPower { coefficient: Fraction(3), exponent: 2 })
}

test "any other formula in that product stays in the group if it leaves out over two" {
  choices: List<List<List<Int>>> = [[], [[]], [[7], []], [[7, 7], [7]]]
  patterns = each(choices)
  expect route(patterns, each(Form.all), 10) == :own_members
  expect route(patterns, :monomial, 9) == :left_out_by_monomials
}

test "a formula isn't converted if it has many monomials, unless that saves a high power" {
  ones = List.filled(12, 1)
  expect route([ones], :elementary, 8) == :left_out_by_generators(:elementary)
  expect route([ones + List.filled(1000, 7)], :elementary, 8) == :left_out_by_monomials
}
