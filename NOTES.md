# Notes

## Open questions
None.

## Rules that must always hold
1. Converting a polynomial to another form and back gives me exactly what I started with.
2. Every form gives the value that I'd get by writing out the variables, whether I evaluate it from data, from that data's totals or from an equation's coefficients.
3. The sum, the mean, the equation of the values and the product over groups each give exactly what I'd get by listing every group and evaluating the formula on it, whatever form the formula is in.
4. Sums and products are exact. No number is ever rounded, and none overflows.
5. When I fix the number of variables, the monomial terms that need more are dropped, and no others are. A polynomial in n variables never holds a term that needs more, and a fraction is always in lowest terms, so `==` can compare them as they're stored.
6. Input is refused as not symmetric only with a swap that really changes it, and input that some swap changes is never accepted. What's accepted comes back as the same polynomial.
7. I never pay for writing out the variables, for working out a term that's dropped, or for listing the groups to get a sum or a mean. Once there are as many variables as the degree, more cost nothing, apart from reading the data. Beyond the degree, more members or a larger group cost a sum, a mean or a value from totals only its longer numbers.

## Other rules
- "Sums of products" and "elementary forms" both mean the elementary symmetric polynomials.
- Each of these takes about the time of its quickest route: the elementary form on fractions, an equation that doesn't start with 1, groups that leave out a few roots, a power, and a conversion between monomials and power sums in a few variables.
- A polynomial with a fixed number of variables can be combined with an open one, and the result is fixed. Two different fixed numbers are refused, as is data or an equation of another size.
- A fixed number of variables can be lowered, which sets the spare ones to 0, but not raised.
- Zeros in a pattern are ignored, so `e0` is 1. `p0` is refused, since it would be the number of variables.
- An equation whose first coefficient is 0 is refused. A constant that isn't 0 is an equation with no roots.
- Anything to the power 0 is 1, even 0. The zero polynomial has no degree.
- A degree or an exponent above 2^56 is refused, since that's the largest exponent that big integers take.
- A formula needs `*` between factors, can only divide by a number, and can nest parentheses 500 deep. Decimals are read exactly.
- A variable's name in a formula has only letters, the digits 0 to 9 and `_`, and doesn't start with a digit. Any other name is refused, even if the formula doesn't use it.
- Printed text doesn't include the number of variables, and a constant reads back in monomial form.
- A formula in no variables has one group, the empty one. A mean over no groups is refused by a message that gives the size of a group and the number of members.
- All four calls on groups refuse an open number of variables, even for a constant, by a message that says to fix the size of a group. The equation of the values and the product then refuse an empty equation or a leading zero, and then, at once, more than 2^56 groups, as too high a degree.
- Each total is used as it's given and may be negative, so a formula for the sum of the k-th powers gives back the k-th total. A constant needs no totals, and neither does zero.
- Too few totals are refused first, even if the formula doesn't mention the missing ones, by a message that says how many are needed and how many were given.
- If the number of variables is fixed at n, totals up to the degree that no n numbers have, even complex ones, are refused by a message that gives n and the first total that disagrees.
