// Multiplies out the product of every x - root.
fn with_roots(roots: [Fraction]) -> Equation {
  var product: List<Fraction> = [Fraction(1)]
  for root in roots {
    (times_x, times_one) = (product + [Fraction(0)], [Fraction(0)] + product)
    product = List.filled_by(times_x.size, i => times_x[i].sub(times_one[i].mul(root)))
  }

  Equation { coefficients: product }
}

// They have a tie and both signs, and there may be none.
fn some_roots() -> List<Fraction> {
  copy [Fraction(3), Fraction.ratio(-1, 2), Fraction(3), Fraction.ratio(5, 7)][..each(0..=4)]
}

test "changing an equation's roots gives the equation of the changed roots" {
  (roots, number) = (some_roots(), Fraction.ratio(each(-2, 0, 3), 3))
  given = with_roots(roots)
  expect given.with_roots_times(number) == with_roots(roots.map(root => root.mul(number)))
  expect given.with_roots_plus(number) == with_roots(roots.map(root => root.add(number)))
  expect given.with_roots_inverted() == with_roots(roots.map(root => root.inverse()))
  expect given.with_zero_roots(2) == with_roots(roots + [Fraction(0), Fraction(0)])
  expect given.with_zero_roots(2).without_zero_roots() == given
}

test "power sums decide an equation, and shortening it keeps the first ones" {
  roots = some_roots()
  var sums = List.filled(roots.size, Fraction(0))
  for root in roots {
    for at in 0..sums.size { sums[at] = sums[at].add(root.pow(at + 1)) }
  }

  for highest in 0..=5 {
    expect with_roots(roots).shortened(highest) == Equation.of_power_sums(sums.first_items(highest))
  }
}
