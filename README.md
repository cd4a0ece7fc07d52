# symmetric
This Stet package works with symmetric polynomials, which are formulas that stay the same when their variables are shuffled, such as a sample's variance or an equation's discriminant. It stores them by their patterns of exponents, so the number of variables barely matters, and all its numbers are exact fractions.

You can add and multiply them, rewrite them among three forms, and evaluate them from data, from its totals or from an equation's coefficients, without finding the roots.

## Try it
Make a project, and add this folder to it:

```sh
stet new example tool empty
cd example
stet add PATH/TO/THIS/FOLDER local/symmetric
```

Replace src/main.stet with this, and run it with `stet run src/main.stet`. Each line prints what its comment says.

```stet
import local/symmetric { fractions, monomial, parse_written }

fn main() {
  // This is the sum of every x^2*y, in any number of variables.
  f = monomial([2, 1])
  Console.print("{f.to(:elementary)}")  // e1*e2 - 3*e3
  Console.print("{f.to(:power_sum)}")  // p1*p2 - p3
  Console.print("{f.evaluate(fractions([1, 2, 3]))}")  // 48

  // A variance is the mean of this over all the pairs in a sample, here of four numbers.
  variance = parse_written("(x - y)^2/2", ["x", "y"]).mean_over_groups(4)
  Console.print("{variance.evaluate(fractions([1, 2, 2, 7]))}")  // 22/3

  // It's enough to know that they add up to 12, and their squares to 58.
  Console.print("{variance.evaluate_from_totals(fractions([12, 58]))}")  // 22/3

  // This is the squared gap between the roots of 2x^2 + 3x + 5, which are complex.
  gap = parse_written("(x - y)^2", ["x", "y"])
  Console.print("{gap.evaluate_at_roots(fractions([2, 3, 5]))}")  // -31/4

  // Its product over all the pairs of roots of x^3 - x - 1 is that equation's discriminant.
  Console.print("{gap.product_over_groups(fractions([1, 0, -1, -1]))}")  // -23
}
```

For a longer tour, run `stet run demo/main.stet` in this folder.

## Forms, groups and totals
| Form | The pattern [2, 1] prints as | In x, y and z, that's |
|-|-|-|
| `:monomial` | `m[2,1]` | x²y + x²z + y²x + y²z + z²x + z²y |
| `:elementary` | `e1*e2` | (x + y + z)(xy + xz + yz) |
| `:power_sum` | `p1*p2` | (x + y + z)(x² + y² + z²) |

A polynomial stands for any number of variables until you fix one. With n of them, monomial and elementary terms that need more are dropped, and power sums above `pn` are always rewritten with lower ones. To open it again, pass its terms to `from_terms`.

A formula that's fixed at k variables can be carried to every *group*, which is a set of k different positions among n members. Equal numbers and repeated roots are separate members.

A sample's *totals* are its sum, the sum of its squares, the sum of its cubes and so on. A polynomial of degree d needs the first d, and ignores the rest.

## Calls
| Call | What it does |
|-|-|
| `monomial([2, 1])`, `elementary(k)`, `power_sum(k)`, `constant(c)`, `from_terms(form, terms)` | Build a polynomial in any number of variables. |
| `parse("(p1^2 - p2)/2 + m[2,1]")`, `parse(text, n)` | Read a formula, or what a polynomial printed. |
| `parse_written(text, names)`, `from_written(n, terms)` | Take input whose variables are written out. If it isn't symmetric, they fail with `NotSymmetric`, which has a swap that changes it. |
| `add`, `sub`, `mul`, `neg`, `scale(c)`, `pow(k)` | Do arithmetic. Forms may be mixed, and the result has the left side's, unless only that side is a constant. |
| `to(form)`, `with_variables(n)` | Change the form, or fix the number of variables. |
| `evaluate(data)`, `evaluate_from_totals(totals)`, `evaluate_at_roots(coefficients)` | Work out the value. An equation's coefficients start with its highest power. |
| `sum_over_groups(n)`, `mean_over_groups(n)` | Add up or average a formula over every group of n members, for any n up to 2^56. The result is a polynomial in n variables, in the formula's form. With no groups, the sum is zero and the mean is refused. |
| `equation_over_groups(coefficients)`, `product_over_groups(coefficients)` | Take the formula's value on every group of an equation's roots, and return the equation that has those values as its roots, or their product. With no groups, that's [1] or 1. |
| `terms()`, `coefficient(pattern)`, `degree()`, `is_zero()`, `form`, `variable_count` | Look inside. |
| `is_equivalent(other)` | Compare across forms. `==` also needs the same form and number of variables. |
| `Fraction(3)`, `Fraction.ratio(1, 3)`, `Fraction.parse("2.5")`, `fractions([1, 2])` | Make numbers. They have `add`, `sub`, `mul`, `div`, `pow`, `numerator`, `denominator` and `to_float`. |

## What to watch for
- **Nothing limits time or memory.** A formula as short as `2^9999999999` or `p1 + e99` takes too much of both. So work on formulas from strangers inside `tasks.isolated`, with limits on each.
- **Totals don't give the sample's size,** so it's up to you to give a mean the right number of members. A wrong one gives a wrong answer, with no warning.
- **Rounded totals are usually refused if the number of variables is fixed below the degree.** The first n totals of n numbers decide all the later ones, so in two variables `p3` takes 1/2, 0, -1/16, and refuses 1/2, 0, 7. You can open the polynomial to use them anyway, but the value then depends on the form that it was in.
- **A textbook's discriminant** is the product of the squared gaps times a^(2n - 2), if the equation has degree n and starts with a.

It's mostly the degree that costs time. `e40` has 37,338 terms in power sums, and takes about a second to convert. These routes are slow:
- Fixing the number of variables rewrites a high power sum, so do that last, or leave it open. `parse("m[1] + p100", 5)` takes 45 s, and fixing the number after parsing takes no time.
- `add`, `mul` and `is_equivalent` convert the right side, so put the one that's costly to convert on the left.
- A long monomial with few different parts is quicker to evaluate in elementary form. A thousand ones take 10 s on a thousand numbers, and `e1000` takes under 0.01 s.
- `parse_written` multiplies everything out, which takes 20 s for the discriminant of degree 7.
- Checking d totals against a fixed n below d takes about d times n products.
- A sum over groups has numbers as long as their count, so summing `p2` over every half of a million members takes 35 s. A mean's numbers stay short.
- The equation of the values and their product pay for the number of groups. A discriminant of degree 50 takes 4 s, and `e2` on 48 of 50 roots 10 s. Groups that both have and leave out many are the slowest, and `e1` on 6 of 12 roots takes over a minute.

## What's proved and what's only tested
A polynomial's *value* is what writing out its variables would give on any rational numbers, as src/meaning.stet defines it. If n variables are fixed, that means at most n numbers. The proofs hold at any size, for the calls that return. They also say exactly which inputs a call refuses, except where a line below says that's only tested.

- **Converting** and fixing the number of variables are proved to keep the value. It's proved that a polynomial in n variables never holds a term that needs more, and that fixing n drops just those monomial and elementary terms. That a round trip gives back the very same terms is only tested.
- **Arithmetic** is proved to give the right value, form and number of variables, in any mix of forms. If `is_equivalent` says true, the values are proved equal. That it says true whenever it should, and that `mul` refuses nothing needlessly, are only tested where the forms or the numbers of variables differ.
- **Evaluating** is proved to give the value from data, and from any rational data's exact totals. Values at an equation's roots and from other totals are only tested, and so is refusing totals that no n numbers have.
- **Sums and means over groups** are proved to equal what listing the groups would give. The equation of the values is proved to start with 1 and have a root for each group, but its other coefficients and the product are only tested.
- **Building from terms** is proved to give each pattern the sum of its coefficients. Written-out terms are proved to be accepted unchanged if they're symmetric, and otherwise refused with a swap that changes them. Reading a formula's text, multiplying it out and printing are only tested, as are `terms`, `degree` and `is_zero`.
- **Fractions** are proved to have exact arithmetic, and to stay in lowest terms. Reading them, looking inside them and converting them from big integers or to floats are only tested.

Two of those proofs assume that the `big` library's gcd is right, which is only tested: that fractions are in lowest terms, and that symmetric input is never refused.

Speed is only tested, and so is that every call ends without a panic. Some facts, such as that a divisor isn't 0 or an index is in range, are checked on every call, and would panic if they were false. A product can run out of stack on a term with hundreds of thousands of different exponents.

The tests compare the package with a plain version that writes out the variables and lists the groups, on small patterns and on random input. It shares nothing with src/meaning.stet, so it checks the definition of a value too.
