# symmetric
Symmetric polynomials with exact fractions as coefficients. They're stored by their exponent patterns, so the number of variables barely matters. You can add and multiply them, rewrite them among three forms, and evaluate them from data, from its totals or from an equation's coefficients, without finding its roots. You can also carry a formula about a few members to every pair, triple or larger group.

Add it to your project with `stet add PATH/TO/THIS/FOLDER local/symmetric`, and then:

```stet
import local/symmetric { fractions, monomial, parse_written }

fn main() {
  f = monomial([2, 1])  // Every x^2*y, in any number of variables.
  Console.print("{f.to(:elementary)}")  // e1*e2 - 3*e3
  Console.print("{f.to(:power_sum)}")  // p1*p2 - p3
  Console.print("{f.mul(monomial([1])).with_variables(2)}")  // m[3,1] + 2*m[2,2]
  Console.print("{f.evaluate(fractions([1, 2, 3]))}")  // 48

  // The squared gap between the roots of 2x^2 + 3x + 5, which are complex.
  gap = parse_written("(a - b)^2", ["a", "b"])
  Console.print("{gap.evaluate_at_roots(fractions([2, 3, 5]))}")  // -31/4
}
```

demo/main.stet is a longer tour, with discriminants, a variance and a refusal.

## The three forms
| Form | The pattern [2, 1] prints as | In x, y and z, that's |
|-|-|-|
| `:monomial` | `m[2,1]` | x²y + x²z + y²x + y²z + z²x + z²y |
| `:elementary` | `e1*e2` | (x + y + z)(xy + xz + yz) |
| `:power_sum` | `p1*p2` | (x + y + z)(x² + y² + z²) |

A polynomial stands for any number of variables until you fix one. With n of them, monomial and elementary terms that need more are dropped, and power sums above `pn` are rewritten with lower ones.

## Every pair, triple or larger group
A formula whose number of variables is fixed at k can be carried to every *group*, which is a set of k different positions among n members. Equal numbers and repeated roots are still separate members.

```stet
import local/symmetric { fractions, parse_written }

fn main() {
  // A variance is the mean of this over all the pairs in a sample.
  variance = parse_written("(x - y)^2/2", ["x", "y"]).mean_over_groups(4)
  Console.print("{variance}")  // 1/4*m[2] - 1/6*m[1,1]
  Console.print("{variance.evaluate(fractions([1, 2, 2, 7]))}")  // 22/3

  // A discriminant is the product of this over all the pairs of roots, here of x^3 - x - 1.
  gap = parse_written("(x - y)^2", ["x", "y"])
  cubic = fractions([1, 0, -1, -1])
  Console.print("{gap.product_over_groups(cubic)}")  // -23
  Console.print("{gap.equation_over_groups(cubic)}")  // [1, -6, 9, 23]
}
```

If an equation of degree n starts with a, and not with 1, a textbook's discriminant is that product times a^(2n - 2).

## From a sample's totals
A sample's *totals* are its sum, the sum of its squares, the sum of its cubes and so on. A polynomial of degree d can be evaluated from the first d, without the numbers themselves.

```stet
import local/symmetric { fractions, parse_written }

fn main() {
  // Four numbers add up to 12, and their squares to 58.
  variance = parse_written("(x - y)^2/2", ["x", "y"]).mean_over_groups(4)
  Console.print("{variance.evaluate_from_totals(fractions([12, 58]))}")  // 22/3
}
```

A shorter list is refused, and later totals are ignored. Totals don't say how many members there are, so it's up to you to give a mean the right number. The value is proved for the exact totals of any rational data that `evaluate` would take. It's only tested for others, such as rounded totals or those of complex roots.

The first n totals of n numbers decide all the later ones. So if the number of variables is fixed below the degree, totals that no n numbers have, even complex ones, are refused. In two variables, `p3` gives -1/16 from 1/2, 0, -1/16, and refuses 1/2, 0, 7. Rounded totals will usually be refused there too. To use them anyway, open the polynomial by passing its terms to `from_terms`, though the value then depends on the form that it was in.

## Calls
| Call | What it does |
|-|-|
| `monomial([2, 1])`, `elementary(k)`, `power_sum(k)`, `constant(c)`, `from_terms(form, terms)` | Build a polynomial in any number of variables. |
| `parse("(p1^2 - p2)/2 + m[2,1]")`, `parse(text, n)` | Read a formula, or what a polynomial printed. |
| `parse_written("x^2 + y^2", ["x", "y"])`, `from_written(n, terms)` | Take input whose variables are written out. If it isn't symmetric, they fail with `NotSymmetric`, which has a swap that changes it. |
| `add`, `sub`, `mul`, `neg`, `scale(c)`, `pow(k)` | Do arithmetic. Forms may be mixed, and the result has the left side's, unless only that side is a constant. |
| `to(form)`, `with_variables(n)` | Change the form, or fix the number of variables. |
| `evaluate(data)`, `evaluate_at_roots(coefficients)` | Work out the value. An equation's coefficients start with its highest power. |
| `evaluate_from_totals(totals)` | Work out the value from a sample's sum, the sum of its squares and so on, up to the degree. |
| `sum_over_groups(n)`, `mean_over_groups(n)` | Add up or average a formula over every group of n members, for any n up to 2^56. The result is a polynomial in n variables, in the formula's form. With no groups, the sum is zero and the mean is refused. |
| `equation_over_groups(coefficients)`, `product_over_groups(coefficients)` | Take the formula's value on every group of an equation's roots, and return the equation that has those values as its roots, or their product. With no groups, that's [1] or 1. More than 2^56 groups are refused. |
| `terms()`, `coefficient(pattern)`, `degree()`, `is_zero()`, `form`, `variable_count` | Look inside. |
| `is_equivalent(other)` | Compare across forms. `==` also needs the same form and number of variables. |
| `Fraction(3)`, `Fraction.ratio(1, 3)`, `Fraction.parse("2.5")`, `fractions([1, 2])` | Make numbers. They have `add`, `sub`, `mul`, `div`, `pow`, `numerator`, `denominator` and `to_float`. |

## What it costs
It's the degree that costs. A polynomial of degree d can have a term for each partition of d, so `e40` has 37,338 terms in power sums, and takes about a second to convert. Evaluating one of degree 4 on a million decimals takes half as long. `parse_written` does multiply everything out, which takes 0.1 s for a sextic's discriminant and 20 s for the next one.

These need no tricks:
- **Fractions in elementary form** take about twice as long as whole numbers. `e1500` on 3,000 prices takes 1.5 s, and so does a variance of 1, 1/2, … 1/100000.
- **An equation that doesn't start with 1** costs about what it would with its roots scaled so that it did. `p9600` at degree 300 takes 4 s.
- **A power** costs no more than multiplying out its factors. `m[4,3,2,1]^5` has 91,349 terms, and takes 4 s.
- **Converting between monomials and power sums** in a few variables goes by way of the elementary form where that looks quicker. `m[16,14,12,10,8,6,4,2]` in nine variables has 402,600 terms in power sums, and takes 12 s. `m[200]` in three comes back from them in 1.5 s.

Some routes are much slower than others:
- To evaluate a very high power sum, leave the number of variables open, since fixing it rewrites the power sum. `p100` has 46,244 terms in five variables. So `parse("m[1] + p100", 5)` takes 45 s, and fixing the number after parsing takes no time.
- Evaluate a long monomial with few different parts in elementary form. A thousand ones take 10 s on a thousand numbers, and `e1000` takes under 0.01 s.
- `add`, `mul` and `is_equivalent` convert the right side to the left side's form, so put the one that's costly to convert on the left.

Evaluating from totals never builds the power sum form, and once there are as many members as the degree, more only make the numbers longer. `e50` takes 0.1 ms, and `e1000` 0.2 s on the totals of 2^56 ones, or 2 to 3 s on those of prices or on made-up ones, which give it long denominators. If the degree d is above a fixed number of variables n, checking the totals takes about d times n products.

A sum or a mean over groups never lists them. It costs a conversion to monomials in k variables and one back in n, so for `p1^20` and 2^56 members it takes 0.1 s. Beyond the degree, n and k only make the numbers longer. A mean's only grow with the digits of n and k, but a sum's count the groups, and take time by the square of their length. Summing `p2` over every half of 200,000 members gives 60,000 digits in 1.4 s, and of a million, 300,000 digits in 35 s.

The equation of the values does pay for the number of groups, since that's its degree, and it raises the formula to every power up to that number. The product costs the same, unless the formula is a constant. These times are for one-digit coefficients, whatever the first one is:

| Formula | The equation's degree | Groups | Time |
|-|-:|-:|-:|
| `(x - y)^2` | 20 | 190 | 0.04 s |
| `(x - y)^2` | 40 | 780 | 1 s |
| `(x - y)^2` | 50 | 1,225 | 4 s |
| `x + y + z` | 15 | 455 | 0.9 s |
| `e1` in 5 variables | 10 | 252 | 3 s |
| `e1` in 11 variables | 13 | 78 | under 0.01 s |
| `e1` in 48 variables | 50 | 1,225 | 1.5 s |
| `e2` in 48 variables | 50 | 1,225 | 10 s |

Leaving out a few roots costs about what choosing those few does, for a formula that has terms of every degree up to this one's. Groups that both have and leave out many are slow, since the formula's powers have so many terms. `e1` in 6 variables takes over a minute at degree 12.

Nothing limits time or memory, and a formula as short as `2^9999999999` or `p1 + e99` takes too much of both. So work on formulas from strangers inside `tasks.isolated`, with limits on its CPU time and memory.

## What's proved
A polynomial's *value* here is what writing out its variables would give, as src/meaning.stet defines it. The rules below hold for polynomials of any size, with any rational numbers as the variables. If the number of variables is fixed at n, that means at most n numbers, and any that are missing count as 0.

Reading a formula and printing an answer are only tested. So the proofs start from the polynomial that `parse` or `parse_written` returns, and not from its text.

- **Converting.** `to` and `with_variables` never change a value, and return the form and the number of variables that were asked for.
- **Arithmetic.** `add`, `sub`, `neg`, `scale`, `mul` and `pow` give the sum, difference, multiple, product or power of the values, in any mix of forms, and return the form and the number of variables that they should. `add` and `sub` are refused only for two different fixed numbers, and `pow` only for an exponent that's negative or too large. If the two sides have the same form and number of variables, `mul` is refused exactly when the degree would be too high. Otherwise it's proved that `mul` refuses two different fixed numbers, and only tested that it refuses nothing needlessly.
- **Evaluating from data.** `evaluate` returns the value in every form, and is refused only for data of the wrong size. `evaluate_at_roots` is refused exactly when the equation has no leading coefficient or the wrong degree, but its value is only tested.
- **Evaluating from totals.** Take any data that `evaluate` accepts, and a polynomial of degree d. Given the data's first d totals, `evaluate_from_totals` returns what `evaluate` does, whatever totals follow. It refuses a list as too short exactly when it has fewer than d, and gives both counts. It can refuse a longer list only if the number of variables is fixed below d.
- **Sums and means over groups.** On any n numbers, `sum_over_groups(n)` has the value that you'd get by listing every group and adding up the formula's values, and `mean_over_groups(n)` has that divided by the number of groups. Both have the formula's form and n variables. They're refused exactly for an open number of variables or, for the mean, no groups, and that refusal holds the right k and n.
- **Groups of roots.** `equation_over_groups` and `product_over_groups` are refused exactly for an open number of variables, no leading coefficient or more than 2^56 groups. The equation starts with 1, and its degree is the number of groups. Its other coefficients and the product are only tested.
- **A fixed number of variables.** A polynomial in n variables never holds a monomial with more than n parts, an `e` or a `p` above the n-th, or a term whose coefficient is 0, whichever call made it. In monomial and elementary form, `with_variables` drops exactly the terms that need more, and leaves the other coefficients alone. In power sum form, it changes no coefficient if every term fits.
- **Comparing.** If `is_equivalent` says true, the two have the same values. In the same form and number of variables, it says true exactly when all their coefficients agree. Otherwise, that it says true whenever it should is only tested.
- **Terms.** `from_terms` gives each pattern the sum of the coefficients given for it, and `coefficient` returns that. `monomial`, `elementary` and `power_sum` give just the term that was asked for, with a coefficient of 1. All five refuse exactly a negative part, too high a degree, or a 0 in a power sum.
- **Written-out input.** `from_written` fails with a `Problem` exactly when a term has the wrong number of exponents, a negative one or too high a degree. It accepts other terms only if no swap of two variables changes them, and the polynomial that it returns, written out again, has the same coefficient for every term. Otherwise it refuses them with a swap that does change them, and the two coefficients that it reports are the real ones. `parse_written` is proved to follow the same rule about swaps, but multiplying out its formula first is only tested.
- **Fractions.** `Fraction(n)`, `Fraction.ratio` and `fractions` give the numbers that were asked for. Adding, subtracting, multiplying, dividing and raising to a power give the exact answer, and a division is refused only if it's by zero. Every fraction is in lowest terms, so `==` compares values, as long as the gcd is right (see below).

## Where the proofs stop
- The `big` library's gcd is only tested, both there and here. Two rules are proved on the condition that it's right: that fractions are in lowest terms, and that input is never refused as not symmetric when it is symmetric. No other rule above depends on it.
- The proofs cover the calls that return. That a conversion ends and that no call panics are only tested. A product can run out of stack, on a term with hundreds of thousands of different exponents.
- Some facts are checked on every call, and would panic if they were false: that a common factor divides evenly, that a product used in a conversion has the monomial it's solved for, that a generator's replacement or value was worked out before it's used, that a count, a common denominator or a product of nonzero roots isn't 0 when it's divided by, and that indexes and machine integers stay in range.

## What's only tested
- **That a round trip gives back the very same terms.** It's proved to give the same values, with no term that needs more variables, but not that only one list of terms can do so. It's tried on every pattern up to degree 8 in every pair of forms, and on random polynomials of ten terms, up to degree 12 and twelve variables.
- **The value from `evaluate_at_roots`.** It's compared with the written-out value where the roots are rational, and with the equation's companion matrix where they needn't be.
- **Totals that no rational data has.** The value is compared with substituting random totals into the power sum form, and with the companion matrix for an equation's roots. That totals which a fixed number of variables can't have are refused, and that those of complex roots aren't, is only tested too.
- **The equation of the values, and their product.** They're compared with listing every group of up to six rational roots, in every form, of twelve for `x + y + z`, and of eleven or more for groups that leave out one or two. Where the roots are complex, they're compared with known answers, up to discriminants of degree 40, and with the answers for scaled roots.
- **Text, and the smaller calls.** That covers `parse`, variables' names, printing, `terms`, `degree`, `is_zero`, and a fraction's `parse`, `from_big`, `sign`, `numerator`, `denominator` and `to_float`. Both parsers are tried on random formulas.
- **That more variables cost nothing.** test/large.stet checks known answers at degree 30, with a million numbers as data, and in 2^56 variables. tests/costs.tests checks that no time goes on a term that's dropped, or on fixing a number of variables that every term fits, that a sum or a mean doesn't list the groups of 2^56 members, and that evaluating from their totals doesn't pay for them.
- **That a call takes a quick route.** The other files of costs in tests/, and tests/large_groups.tests, run calls on which a slow route would pass a test's limit. The programs in slow/ run the largest, and take under a minute each after `stet build`.

What's proved is also tested against a plain version that writes out the variables (tests/model.tests), on small patterns, on generated polynomials and on generated sequences of calls. That version shares nothing with src/meaning.stet, so it checks the definition of a value too.
