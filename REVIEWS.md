# Reviews

## 2027-01-09, at ac3de6f
I found no wrong answer and no panic, but two calls take minutes where seconds would do. Times are from `stet build`, with up to four runs sharing four cores.

### What I tried
- About 87,000 calls against a separate Python model, which writes out the variables and lists the groups. They covered every form, open and fixed, up to six members, with complex, repeated and zero roots and numbers around 2^63. Conversions, round trips, printing and reading back, all three ways to evaluate and all four calls on groups agreed.
- Odd numbers, formulas and names, 500 and 501 parentheses, no variables, no groups, and degrees at and just above 2^56. `to_float` agreed with Python on 20,000 fractions, including ties.
- README's three examples in a new project, and eleven runaway formulas inside `tasks.isolated`, which stopped each one.
- About 80 large calls, changing one argument at a time to compare times.

### Bugs
**1. An equation over a few dozen groups takes minutes, if each group leaves out two roots.**
- Input: `parse("e1", 11).equation_over_groups(fractions([1, 0, 0, 0, 0, 0, 0, 0, 0, 0, 0, 0, -1, -1]))`. That's the sums of 11 roots of x^13 - x - 1, and there are 78 groups.
- Right: the 79 coefficients in seconds at most. The roots add up to 0, so `parse("-e1", 2)` has the same values on the same equation, and it gives that very list in 0.01 s.
- Seen: the right list after 139 s. With 12 variables and x^14 - x - 1, which has 91 groups, there was no answer when I stopped it at 560 s, and `-e1` in 2 again took 0.01 s. README warns that large groups are slow, but its example is 18 s at degree 50, so nobody would expect this at degree 13.

**2. Evaluating a high elementary polynomial takes minutes if the data has decimals.**
- Input: `elementary(3000).evaluate(data)`, where the i-th number, for i from 0 to 2999, is (1 + i % 97) + (1 + i % 99)/100. Those are prices: 1.01, 2.02, 3.03 and so on.
- Right: their product, in seconds at most. The same call on the same prices in cents takes 2.3 s, and its answer differs only by a factor of 100^3000. Python's exact fractions multiply them in 0.02 s.
- Seen: the right value after 289 s. `e2000` on the first 2,000 takes 76 s, and `e1000` on the first 1,000 takes 7.5 s. README recommends this route, and says that `e1000` takes 0.1 s.

### For the owner to decide
README.md or NOTES.md names each of these gaps, and each could hurt a user.
- **Rounded totals are refused for a small sample.** The mean of `(x - y)^4` over the pairs of 1.234, 2.345 and 4.567 is about 49.77. From their totals to six places, 8.146, 27.87927, 110.030447 and 467.592909, it's refused, since "total 4 can't be what was given". The ticket says that totals come from reports and are used as given. README's way around it depends on the form: `p3` in two variables, opened again, gives 7 from 1/2, 0, 7 as a monomial, and -1/16 in the other forms. This is the open question in NOTES.md.
- **The wrong sample size gives a wrong mean, with no warning.** From the totals 12 and 58, README's variance is 22/3 with four members, 73/10 with five and -14 with two. Totals don't carry the size, so the call can't tell.
- **A discriminant is slow from about degree 50.** The product of `(x - y)^2` takes 67 s at degree 50 and 202 s at degree 60, where the equation starts with 7 and the i-th coefficient after that is (5i² + i) % 19 - 9. SymPy gives the second in 0.003 s, and the two agree. README's table stops at degree 40, and the ticket only asked for degree 20.
- **Below the degree, a larger sample costs more than its longer numbers,** which rule 11 doesn't allow for. `m[1000]` from the totals of two-place decimals takes 0.04 s with 2 members, 15 s with 500 and 0.03 s with 1,000 or 2,000. At degree 100 it's too quick to notice.

I also tried the product that README says can run out of stack, by squaring a term with 450,000 different exponents in as many variables. It was still running at 400 s, and no real formula is like it.
