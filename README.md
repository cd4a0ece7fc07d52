# symmetric
Symmetric polynomials with exact fractions as coefficients. They're stored by their exponent patterns, so the number of variables barely matters. You can add and multiply them, rewrite them among three forms, and evaluate them from data or from an equation's coefficients, without finding its roots.

Add it to your project with `stet add PATH/TO/THIS/FOLDER local/symmetric`, and then:

```stet
import local/symmetric { fractions, monomial, parse_written }

fn main() {
  f = monomial([2, 1])  // Every x^2*y, in any number of variables.
  Console.print("{f.to(:elementary)}")  // e1*e2 - 3*e3
  Console.print("{f.to(:power_sum)}")  // p1*p2 - p3
  Console.print("{f.mul(monomial([1])).with_variables(2)}")  // m[3,1] + 2*m[2,2]
  Console.print("{f.evaluate(fractions([1, 2, 3]))}")  // 48

  // The squared gap between the roots of 2x^2 + 3x + 5, which are complex.
  gap = parse_written("(a - b)^2", ["a", "b"])
  Console.print("{gap.evaluate_at_roots(fractions([2, 3, 5]))}")  // -31/4
}
```

demo/main.stet is a longer tour, with a discriminant, a variance and a refusal.

## The three forms
| Form | The pattern [2, 1] prints as | In x, y and z, that's |
|-|-|-|
| `:monomial` | `m[2,1]` | x²y + x²z + y²x + y²z + z²x + z²y |
| `:elementary` | `e1*e2` | (x + y + z)(xy + xz + yz) |
| `:power_sum` | `p1*p2` | (x + y + z)(x² + y² + z²) |

A polynomial stands for any number of variables until you fix one. With n of them, monomial and elementary terms that need more are dropped, and power sums above `pn` are rewritten with lower ones.

## Calls
| Call | What it does |
|-|-|
| `monomial([2, 1])`, `elementary(k)`, `power_sum(k)`, `constant(c)`, `from_terms(form, terms)` | Build a polynomial in any number of variables. |
| `parse("(p1^2 - p2)/2 + m[2,1]")`, `parse(text, n)` | Read a formula, or what a polynomial printed. |
| `parse_written("x^2 + y^2", ["x", "y"])`, `from_written(n, terms)` | Take input whose variables are written out. If it isn't symmetric, they fail with `NotSymmetric`, which has a swap that changes it. |
| `add`, `sub`, `mul`, `neg`, `scale(c)`, `pow(k)` | Do arithmetic. Forms may be mixed, and the result has the left side's, unless only that side is a constant. |
| `to(form)`, `with_variables(n)` | Change the form, or fix the number of variables. |
| `evaluate(data)`, `evaluate_at_roots(coefficients)` | Work out the value. An equation's coefficients start with its highest power. |
| `terms()`, `coefficient(pattern)`, `degree()`, `is_zero()`, `form`, `variable_count` | Look inside. |
| `is_equivalent(other)` | Compare across forms. `==` also needs the same form and number of variables. |
| `Fraction(3)`, `Fraction.ratio(1, 3)`, `Fraction.parse("2.5")`, `fractions([1, 2])` | Make numbers. They have `add`, `sub`, `mul`, `div`, `pow`, `numerator`, `denominator` and `to_float`. |

## What it costs
It's the degree that costs. A polynomial of degree d can have a term for each partition of d, so `e40` has 37,338 terms in power sums, and takes about a second to convert. Evaluating one of degree 4 on a million decimals takes about as long. `parse_written` does multiply everything out, which takes 0.1 s for a sextic's discriminant and 20 s for the next one.

To evaluate a very high power sum, leave the number of variables open, since fixing it rewrites the power sum. Nothing limits time or memory, so limit the formulas that you take from strangers.

## What's proved
- Adding, subtracting, multiplying and dividing fractions gives the exact answer, and a division is refused only if it's by zero. That a common factor divides evenly is checked on every call. That answers are in lowest terms, so that `==` compares their values, is only tested.
- Fixing the number of variables of a polynomial in monomial form drops exactly the terms that need more, and leaves the other coefficients alone. That products and conversions drop them too is only tested.
- Once written-out input has been multiplied out and collected, it's accepted only if no swap of two variables changes it, and a refusal's swap does change it. Parsing it, collecting it and turning it into patterns are only tested.

## What's only tested
Sums, products, conversions and both ways of evaluating are compared with a plain version that writes out the variables (tests/model.tests), on small patterns and on generated polynomials. Round trips are tried on every pattern up to degree 8, in every pair of forms. test/large.stet checks known answers at degree 30 and with a million variables.
