import symmetric { Fraction, ParseError, Problem, elementary, monomial, parse }
import ./model { Count, Sample }

fn shown(text: Str) -> Text { "{parse(text) catch e { return "{e}" }}" }

test shown {
  "(p1^2 - p2)/2"    => "1/2*p1^2 - 1/2*p2"
  " m[1, 2] + 3*e3 " => "m[2,1] + 3*m[1,1,1]"
  "e[2,1] - e1*e2"   => "0"
  "-e1^2 + +0.25"    => "-e1^2 + 1/4"
  "1 - 2 - 3*-4"     => "11"
  "12/2/3*p1"        => "2*p1"
  "p1/2^2"           => "1/4*p1"
  "e0 + 0^0"         => "2"
}

fn column_of_error(text: Str) -> Int? {
  _ = parse(text) catch ParseError(e) { return e.column }
  none
}

test column_of_error {
  ""                        => 1
  "p1 +"                    => 5
  "2 p1"                    => 3
  "(p1"                     => 4
  "p1 + x"                  => 6
  "m2"                      => 1
  "e"                       => 1
  "e2[1]"                   => 1
  "m[1,]"                   => 5
  "1.2.3"                   => 1
  "p1^-1"                   => 4
  "p1^2^3"                  => 5
  "p1^99999999999999999999" => 4
  "1 / p1"                  => 5
  "p1/(2 - 2)"              => 4
}

expect parse("p0") fails Problem.zeroth_power_sum
expect parse("e2^72057594037927936") fails Problem.degree_too_large
expect parse("m[1]^3", 2) == monomial([1]).pow(3).with_variables(2)
expect parse("1/2", 2).variable_count == 2

test "what's printed reads back" (sample: Sample, count: Count) {
  polynomial = sample.polynomial()
  expect parse("{polynomial}").to(polynomial.form) == polynomial

  fixed = polynomial.with_variables(count)
  expect parse("{fixed}", count).to(fixed.form) == fixed
}

test "deep parentheses are read up to the limit, and refused beyond it" {
  expect parse("(".repeat(500) + "e1" + ")".repeat(500)) == elementary(1)
  expect parse("(".repeat(501) + "e1" + ")".repeat(501)) fails ParseError { .. }
}
