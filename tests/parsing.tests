import symmetric { NotSymmetric, ParseError, Problem, elementary, monomial, parse, parse_written }
import ./model { Count, Sample }

fn shown(text: Str) -> Text { "{parse(text) catch e { return "{e}" }}" }

test shown {
  "(p1^2 - p2)/2"    => "1/2*p1^2 - 1/2*p2"
  " m[1, 2] + 3*e3 " => "m[2,1] + 3*m[1,1,1]"
  "e[2,1] - e1*e2"   => "0"
  "-e1^2 + +0.25"    => "-e1^2 + 1/4"
  "1 - 2 - 3*-4"     => "11"
  "12/2/3*p1"        => "2*p1"
  "p1/2^2"           => "1/4*p1"
  "e0 + 0^0"         => "2"
  "e12345*e10"       => "e10*e12345"
}

fn column_of_error(text: Str) -> Int? {
  _ = parse(text) catch ParseError(e) { return e.column }
  none
}

test column_of_error {
  ""                        => 1
  "p1 +"                    => 5
  "2 p1"                    => 3
  "(p1"                     => 4
  "p1 + x"                  => 6
  "m2"                      => 1
  "e"                       => 1
  "e2[1]"                   => 1
  "m[1,]"                   => 5
  "1.2.3"                   => 1
  "p1^-1"                   => 4
  "p1^2^3"                  => 5
  "p1^99999999999999999999" => 4
  "1 / p1"                  => 5
  "p1/(2 - 2)"              => 4
  "1/(p1 + 2)"              => 3
  "1/(e2 + 2)"              => 3
}

expect parse("p0") fails Problem.zeroth_power_sum
expect parse("e2^72057594037927936") fails Problem.degree_too_large
expect parse("m[1]^3", 2) == monomial([1]).pow(3).with_variables(2)
expect parse("1/2", 2).variable_count == 2

test "a divisor is a number if its other terms need too many variables" {
  expect "{parse("p1/(e3 + 2)", 2)}" == "1/2*p1"
  expect parse("p1/(e3 + 2)", each(some(3), none)) fails ParseError { column: 4, .. }
}

test "what's printed reads back" (sample: Sample, count: Count) {
  polynomial = sample.polynomial()
  expect parse("{polynomial}").to(polynomial.form) == polynomial

  fixed = polynomial.with_variables(count)
  expect parse("{fixed}", count).to(fixed.form) == fixed
}

test "deep parentheses are read up to the limit, and refused beyond it" {
  expect parse("(".repeat(500) + "e1" + ")".repeat(500)) == elementary(1)
  expect parse("(".repeat(501) + "e1" + ")".repeat(501)) fails ParseError { .. }
}

test "a cubic's discriminant is the one in the books" {
  discriminant = parse_written("((a - b)*(a - c)*(b - c))^2", ["a", "b", "c"])
  expect discriminant.to(:elementary)
    == parse("e1^2*e2^2 - 4*e2^3 - 4*e1^3*e3 + 18*e1*e2*e3 - 27*e3^2", 3)
}

test "written-out formulas have powers, divisors and names in any script" {
  expect parse_written("(α + β)^3/(α - α + 2) - 0^0", ["α", "β"]) == parse("m[1]^3/2 - 1", 2)
  expect parse_written("(2*x_1*x_2)^50 + 0^9", ["x_1", "x_2"]) == parse("2^50*m[50,50]", 2)
  expect parse_written("7", []) == parse("7", 0)
}

test "a formula that isn't symmetric is refused in its own names" {
  expect parse_written("x + y", ["x", "y", "z"]) fails NotSymmetric { first: 1, second: 2, .. }

  // A rotation leaves this alone, but a swap doesn't.
  _ = parse_written("x^2*y + y^2*z + z^2*x", ["x", "y", "z"]) catch e {
    expect "{e}"
      == "swapping x and y changes the polynomial: x^2*y has coefficient 1, but x*y^2 has 0"
    return
  }

  expect false
}

test "a refusal names the right variables, however far down the list they are" {
  names: List<Text> = ["e", "d", "c", "b", "a"]
  _ = parse_written("e + d + c + b + a/2", names) catch e {
    expect "{e}" == "swapping b and a changes the polynomial: b has coefficient 1, but a has 1/2"
    return
  }

  expect false
}

test "bad written-out formulas are refused" {
  expect parse_written("x + w", ["x"]) fails ParseError { column: 5, .. }
  expect parse_written("x[1]", ["x"]) fails ParseError { column: 1, .. }
  expect parse_written("1/(x + 1)", ["x"]) fails ParseError { column: 3, .. }
  expect parse_written("1/(x^2 + 1)", ["x"]) fails ParseError { column: 3, .. }
  expect parse_written("1/(x - x)", ["x"]) fails ParseError { column: 3, .. }
  expect parse_written("x", ["x", "x"]) fails Problem.repeated_variable("x")
  expect parse_written("x^72057594037927936*x", ["x"]) fails Problem.degree_too_large
  expect parse_written("(x*x)^72057594037927936", ["x"]) fails Problem.degree_too_large
}

test "both parsers agree on high powers" {
  k = each(3, 4, 5, 11, 64)
  expect parse_written("(x + y)^{k}", ["x", "y"]) == parse("m[1]^{k}", 2)
  expect parse_written("(-2/3*x*y)^{k}", ["x", "y"]) == parse("(-2/3*m[1,1])^{k}", 2)
}

test "a written-out formula may have the largest degree, counting all its variables" {
  half = symmetric.max_degree / 2
  highest = monomial([half, half]).with_variables(2)
  expect parse_written("(x*y)^{half}", ["x", "y"]) == highest
  expect parse_written("x^{half}*y^{half}", ["x", "y"]) == highest
  expect parse_written("(x*y)^{half + 1}", ["x", "y"]) fails Problem.degree_too_large
  expect parse_written("(x*y)^{half}*x*y", ["x", "y"]) fails Problem.degree_too_large
}

test "a variable that's named like a number isn't taken for that number" {
  expect parse_written("2020 - 2021", ["2020", "2021"]) fails Problem.bad_variable_name("2020")
}

test "a listed name is either read as that variable, or refused for what it is" {
  starts: List<Text> = ["x", "é", "_"]
  others: List<Text> = [".", "+", "-", "*", "^", "(", ")", " ", "[1]", "'", "₁"]
  pieces = starts + ["", "0", "7"] + others
  first = each(pieces)
  for second in pieces {
    for third in pieces {
      name = first + second + third
      names: List<Text> = [name, "y"]
      if starts.any(start => name.starts_with(start)) and not others.any(o => name.contains(o)) {
        expect parse_written("{name} + y", names) == parse("m[1]", 2)
        expect parse_written("{name} - y", names) fails NotSymmetric { .. }
      } else {
        expect parse_written("{name} + y", names) fails Problem.bad_variable_name(name)
        expect parse_written("1", names.reversed()) fails Problem.bad_variable_name(name)
      }
    }
  }
}
