// The ways to write a symmetric polynomial, which differ in what a pattern stands for.

// In monomial form, [2, 1] is the sum of every x^2*y. In elementary form it's e2*e1, where e2 is
// the sum of every x*y. In power sum form it's p2*p1, where p2 is the sum of every x^2.
pub table Form | letter: Str {
  monomial     | "m"
  elementary   | "e"
  power_sum    | "p"
}
