// Why a call on a polynomial was refused.

// A degree is used as an exponent when a polynomial is evaluated, and those have to be Sizes.
pub const max_degree = Size.largest()

pub type Problem =
  | negative_exponent(Int)
  | degree_too_large
  | zeroth_power_sum
  | no_leading_coefficient
  | repeated_variable(Text)
  | bad_variable_name(Text)
  | variable_counts_differ(Int, Int)
  | open_group_size
  | no_groups(Int, Int)
  | too_few_totals(Int, Int)
  | impossible_total(Int, Int)

Problem is Shown {
  fn text(self) -> Text {
    match self {
      :negative_exponent(exponent) => "an exponent can't be negative, as {exponent} is"
      :degree_too_large => "a degree can't be above {max_degree}"
      :zeroth_power_sum => "there is no p0, since that would be the number of variables"
      :no_leading_coefficient => "an equation has to start with a coefficient that isn't zero"
      :repeated_variable(name) => "the variable {name} is listed twice"
      :bad_variable_name(name) =>
        "\"{name}\" can't be a variable: use letters, digits and _, and don't start with a digit"
      :variable_counts_differ(has, given) =>
        "the polynomial has {has.with_noun("variable", "variables")}, and not {given}"
      :open_group_size =>
        "the number of variables is open: fix the size of a group first, using with_variables"
      :no_groups(size, members) => "there is no group of {size} among {members.with_noun("member", "members")}, so there is no mean"
      :too_few_totals(needed, given) =>
        "too few totals: the polynomial needs {needed}, but was given {given}"
      :impossible_total(k, count) => "with {count.with_noun("variable", "variables")}, total {k} can't be what was given, since the earlier ones decide it"
    }
  }
}

pub fn check_exponents(exponents: [Int]) fails Problem {
  claim succeeds
    == ((every exponent in exponents { exponent >= 0 }) and exponents.sum() <= max_degree)

  var degree = 0
  for done, exponent in exponents {
    invariant degree == exponents[..done].sum() and 0 <= degree <= max_degree

    if exponent < 0 { fail :negative_exponent(exponent) }
    if exponent > max_degree - degree { fail :degree_too_large }
    degree += exponent
  }
}

// Checks that a polynomial of this degree can be raised to this power.
pub fn check_power(degree: Int, exponent: Int) fails Problem {
  check_exponents([exponent])
  if i128(degree) * exponent > max_degree { fail :degree_too_large }
}
