// Chooses how to find a formula's values on the groups of an equation's roots. Every route gives
// the same answer. Most raise a formula to every power up to the number of groups, so the quickest
// is the one on which those powers have the fewest terms.

import ./convert
import ./estimates
import ./evaluate
import ./form { Form }
import ./fraction { Fraction }
import ./generators { Generators }
import ./groups { Groups }
import ./pattern { Pattern }
import ./terms { Terms }

pub type Route =
  // The only group is every root, so the formula is just evaluated.
  | only_group
  // The formula is converted to monomials in the group's own members.
  | own_members
  // It's converted to monomials, and those are rewritten for the roots that a group leaves out.
  | left_out_by_monomials
  // Each of its generators is rewritten for those roots, and then its terms are multiplied out.
  | left_out_by_generators(Generators)
  // It's one power of the group's product, which follows from the product of those left out.
  | left_out_product(ProductPower)

// A coefficient times a positive power of the product of a group's members.
pub data ProductPower { coefficient: Fraction, exponent: Int }

// Takes terms in as many variables as a group has.
pub fn choose(terms: Terms, form: Form, groups: Groups) -> Route {
  require not groups.is_empty()
  claim (result is :only_group) == (groups.size == groups.members)

  if groups.left_out_size() == 0 { return :only_group }

  // A formula's powers have far fewer terms in fewer variables.
  if groups.size <= groups.left_out_size() { return :own_members }

  match shape_of(terms, form, groups.size) {
    :one_product_power(power) => :left_out_product(power)

    // These powers are short in the group's own members, which wins if it leaves out over two.
    :only_product if groups.left_out_size() > 2 => :own_members
    :only_product | :general => left_out_route(terms, form, groups.size)
  }
}

fn left_out_route(terms: Terms, form: Form, size: Size) -> Route {
  generators = Generators.of(form) else return :left_out_by_monomials
  if estimates.has_few_monomials(terms, form, size) { return :left_out_by_monomials }
  :left_out_by_generators(generators)
}

// How a formula depends on the product of its variables.
type Shape =
  | one_product_power(ProductPower)
  // It depends on nothing else, but is a constant or has several terms.
  | only_product
  | general

fn shape_of(terms: Terms, form: Form, size: Size) -> Shape {
  if form != :power_sum { return shape_of_patterns(terms, form, size) }

  // Converting can take any time, so it isn't tried if the formula varies while the product is 0.
  at_zero_product = evaluate.at_data(terms, form, List.filled_by(size, at => Fraction(at)))
  if at_zero_product != terms.coefficient(Pattern.empty()) { return :general }
  shape_of_patterns(convert.rewrite(terms, form, :elementary, size), :elementary, size)
}

// In the monomial and the elementary form, each power of the product is a single term.
fn shape_of_patterns(terms: Terms, form: Form, size: Size) -> Shape {
  for pattern, coefficient in terms.coefficients {
    exponent = pattern.degree() / size
    power = if form == :monomial {
      Pattern.repeated(exponent, size)
    } else {
      Pattern.repeated(size, exponent)
    }

    if pattern != power { return :general }
    if terms.coefficients.size == 1 and exponent > 0 {
      return :one_product_power(ProductPower { coefficient, exponent })
    }
  }

  :only_product
}
