// How values over a power of the common denominator add and multiply.

part of meaning

pub proof fn Point.scaled_sum(self, a: Int, b: Int, degree: Int) {
  claim @scaled(a, degree).plus(@scaled(b, degree)) == @scaled(a + b, degree)

  rational.numerators_add(a, b, @denominator.power(degree))
}

pub proof fn Point.scaled_product(self, a: Int, a_degree: Int, b: Int, b_degree: Int) {
  require a_degree >= 0, b_degree >= 0
  claim @scaled(a, a_degree).times(@scaled(b, b_degree)) == @scaled(a * b, a_degree + b_degree)

  power_of_sum(@denominator, a_degree, b_degree)
  rational.ratios_multiply(a, @denominator.power(a_degree), b, @denominator.power(b_degree))
}

pub proof fn Point.scaled_constants(self, whole: Int, degree: Int) {
  claim @scaled(0, degree) == rational.zero() and @scaled(whole, 0) == ratio(whole, 1)

  rational.ratios_are_equal(0, @denominator.power(degree), 0, 1)
}
