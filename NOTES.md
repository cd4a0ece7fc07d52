# Notes

## Open questions
- The spec says what a fixed number of variables does to monomials, but not to power sums. In n variables, a power sum above the n-th can be written with the first n, so one polynomial would have many spellings. We always rewrite it with the first n, so that a round trip gives back the very same terms. In two variables, `p3` is therefore `-1/2*p1^3 + 3/2*p1*p2`.
- We take "sums of products" and "elementary forms" both to mean the elementary symmetric polynomials.

## Rules that must always hold
1. Converting a polynomial to another form and back gives me exactly what I started with.
2. Every form gives the value that I'd get by writing out the variables, whether I evaluate it from data or from an equation's coefficients.
3. Sums and products are exact. No number is ever rounded, and none overflows.
4. When I fix the number of variables, the monomial terms that need more are dropped, and no others are.
5. Input is refused as not symmetric only with a swap that really changes it, and input that some swap changes is never accepted.
6. I never pay for writing out the variables: a million of them cost no more than a hundred, apart from reading the data.
