# Notes

## Open questions
- The spec says what a fixed number of variables does to monomials, but not to power sums. In n variables, a power sum above the n-th can be written with the first n, so one polynomial would have many spellings. We always rewrite it with the first n, so that a round trip gives back the very same terms. In two variables, `p3` is therefore `-1/2*p1^3 + 3/2*p1*p2`. The price is that the number of variables then matters a lot, against what the spec says: `m[60]` becomes `p60` at once in 60 variables, but not within a minute in 30. The alternative is to keep `p60` as it is. Values would stay right, but `==` and a round trip would no longer go by the terms alone.
- Should the package limit the work that a formula can ask for? The spec names no limit, so there's none, and ten characters can fill the memory. The alternative is an option that caps the degree and the size of numbers.
- We take "sums of products" and "elementary forms" both to mean the elementary symmetric polynomials.

## Rules that must always hold
1. Converting a polynomial to another form and back gives me exactly what I started with.
2. Every form gives the value that I'd get by writing out the variables, whether I evaluate it from data or from an equation's coefficients.
3. Sums and products are exact. No number is ever rounded, and none overflows.
4. When I fix the number of variables, the monomial terms that need more are dropped, and no others are. I don't pay for working out a term that's dropped.
5. Input is refused as not symmetric only with a swap that really changes it, and input that some swap changes is never accepted. What's accepted comes back as the same polynomial.
6. A polynomial in n variables never holds a term that needs more, and a fraction is always in lowest terms, so `==` can compare them as they're stored.
7. I never pay for writing out the variables. Once there are as many as the degree, more cost nothing, apart from reading the data.

## Other rules
- A polynomial with a fixed number of variables can be combined with an open one, and the result is fixed. Two different fixed numbers are refused, as is data or an equation of another size.
- A fixed number of variables can be lowered, which sets the spare ones to 0, but not raised. To open it again, pass the polynomial's terms to `from_terms`.
- Zeros in a pattern are ignored, so `e0` is 1. `p0` is refused, since it would be the number of variables.
- An equation whose first coefficient is 0 is refused. A constant that isn't 0 is an equation with no roots.
- Anything to the power 0 is 1, even 0. The zero polynomial has no degree.
- A degree or an exponent above 2^56 is refused, since that's the largest exponent that big integers take.
- A formula needs `*` between factors, can only divide by a number, and can nest parentheses 500 deep. Decimals are read exactly.
- A variable's name in a formula has only letters, the digits 0 to 9 and `_`, and doesn't start with a digit. Any other name is refused, even if the formula doesn't use it.
- Printed text doesn't include the number of variables, and a constant reads back in monomial form.
