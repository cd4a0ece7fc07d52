# Notes

## Open questions
None.

## Rules that must always hold
1. Converting a polynomial to another form and back gives me exactly what I started with.
2. Every form gives the value that I'd get by writing out the variables, whether I evaluate it from data, from its totals or from an equation's coefficients.
3. Sums and products are exact. No number is ever rounded, and none overflows.
4. When I fix the number of variables, the monomial terms that need more are dropped, and no others are. I don't pay for working out a term that's dropped.
5. Input is refused as not symmetric only with a swap that really changes it, and input that some swap changes is never accepted. What's accepted comes back as the same polynomial.
6. A polynomial in n variables never holds a term that needs more, and a fraction is always in lowest terms, so `==` can compare them as they're stored.
7. I never pay for writing out the variables. Once there are as many as the degree, more cost nothing, apart from reading the data.
8. The sum, the mean, the equation of the values and the product over groups each give exactly what I'd get by listing every group and evaluating the formula on it, whatever form the formula is in.
9. I never pay for listing the groups to get a sum or a mean. Beyond the formula's degree, more members or a larger group cost only the longer numbers in the answer.
10. On the totals of any data, I get exactly what evaluating on that data gives.
11. When I evaluate from totals, a larger sample costs only its longer numbers, once there are as many members as the degree.

## Other rules
- "Sums of products" and "elementary forms" both mean the elementary symmetric polynomials.
- In n variables, a power sum above the n-th is always rewritten with the first n, in a sum or a mean over groups too, so that each polynomial has one spelling. In two variables, `p3` is `-1/2*p1^3 + 3/2*p1*p2`.
- I don't have to know a trick to get these in about the time of their quickest route: the elementary form on fractions, an equation that doesn't start with 1, groups that leave out a few roots, a power, and a conversion between monomials and power sums in a few variables.
- There's no limit on the work that a formula can ask for, and README.md warns of that.
- A polynomial with a fixed number of variables can be combined with an open one, and the result is fixed. Two different fixed numbers are refused, as is data or an equation of another size.
- A fixed number of variables can be lowered, which sets the spare ones to 0, but not raised. To open it again, pass the polynomial's terms to `from_terms`.
- Zeros in a pattern are ignored, so `e0` is 1. `p0` is refused, since it would be the number of variables.
- An equation whose first coefficient is 0 is refused. A constant that isn't 0 is an equation with no roots.
- Anything to the power 0 is 1, even 0. The zero polynomial has no degree.
- A degree or an exponent above 2^56 is refused, since that's the largest exponent that big integers take.
- A formula needs `*` between factors, can only divide by a number, and can nest parentheses 500 deep. Decimals are read exactly.
- A variable's name in a formula has only letters, the digits 0 to 9 and `_`, and doesn't start with a digit. Any other name is refused, even if the formula doesn't use it.
- Printed text doesn't include the number of variables, and a constant reads back in monomial form.
- A group is a set of k different positions among n members, where k is the formula's fixed number of variables. Equal numbers and repeated roots are separate members. If k is 0 there's one group, and if n is less than k there's none.
- A sum or a mean over groups takes any n up to 2^56, and is fixed at n variables, in the formula's form. With no groups the sum is zero, and the mean is refused by a message that gives k and n.
- The equation of the values has a root for each group of an equation's roots, with repeats and zeros kept. Its coefficients start with the highest power's, which is 1. With no groups it's [1], and the product of the values is 1.
- All four calls on groups refuse an open number of variables, even for a constant, by a message that says to fix the size of a group. The equation of the values and the product then refuse an empty equation or a leading zero, and then, at once, more than 2^56 groups, as too high a degree.
- Totals are the sum, the sum of the squares and so on, in that order. Each is used as it's given and may be negative, so a formula for the sum of the k-th powers gives back the k-th total.
- A polynomial of degree d needs the first d totals, even those that it doesn't mention, and ignores the rest. A shorter list is refused by a message that says how many are needed and how many were given. A constant needs none, and neither does zero.
- If the number of variables is fixed at n and the degree d is higher, the first d totals have to be those of some n numbers, which may be complex. If they aren't, even if they were only rounded, they're refused by a message that gives n and the first total that disagrees. A list that's too short is refused as that first.
