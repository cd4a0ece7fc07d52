fn message(problem: Problem) -> Text { "{problem}" }

test message {
  :negative_exponent(-2)        => "an exponent can't be negative, as -2 is"
  :degree_too_large             => "a degree can't be above 72057594037927936"
  :zeroth_power_sum             => "there is no p0, since that would be the number of variables"
  :no_leading_coefficient       => "an equation has to start with a coefficient that isn't zero"
  :repeated_variable("x")       => "the variable x is listed twice"
  :bad_variable_name("2x")      => "\"2x\" can't be a variable: use letters, digits and _, and don't start with a digit"
  :variable_counts_differ(1, 3) => "the polynomial has 1 variable, and not 3"
  :open_group_size              => "the number of variables is open: fix the size of a group first, using with_variables"
  :no_groups(2, 1)              => "there is no group of 2 among 1 member, so there is no mean"
}
