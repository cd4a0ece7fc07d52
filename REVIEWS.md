# Reviews

## 2027-01-09, at ac3de6f
I found no wrong answer and no panic, but two calls take minutes where seconds would do. Times are from `stet build`, with up to four runs sharing four cores.

### What I tried
- About 87,000 calls against a separate Python model, which writes out the variables and lists the groups. They covered every form, open and fixed, up to six members, with complex, repeated and zero roots and numbers around 2^63. Conversions, round trips, printing and reading back, all three ways to evaluate and all four calls on groups agreed.
- Odd numbers, formulas and names, 500 and 501 parentheses, no variables, no groups, and degrees at and just above 2^56. `to_float` agreed with Python on 20,000 fractions, including ties.
- README's three examples in a new project, and eleven runaway formulas inside `tasks.isolated`, which stopped each one.
- About 80 large calls, changing one argument at a time to compare times.

### Bugs
**1. An equation over a few dozen groups takes minutes, if each group leaves out two roots.**
- Input: `parse("e1", 11).equation_over_groups(fractions([1, 0, 0, 0, 0, 0, 0, 0, 0, 0, 0, 0, -1, -1]))`. That's the sums of 11 roots of x^13 - x - 1, and there are 78 groups.
- Right: the 79 coefficients in seconds at most. The roots add up to 0, so `parse("-e1", 2)` has the same values on the same equation, and it gives that very list in 0.01 s.
- Seen: the right list after 139 s. With 12 variables and x^14 - x - 1, which has 91 groups, there was no answer when I stopped it at 560 s, and `-e1` in 2 again took 0.01 s. README warns that large groups are slow, but its example is 18 s at degree 50, so nobody would expect this at degree 13.

**2. Evaluating a high elementary polynomial takes minutes if the data has decimals.**
- Input: `elementary(3000).evaluate(data)`, where the i-th number, for i from 0 to 2999, is (1 + i % 97) + (1 + i % 99)/100. Those are prices: 1.01, 2.02, 3.03 and so on.
- Right: their product, in seconds at most. The same call on the same prices in cents takes 2.3 s, and its answer differs only by a factor of 100^3000. Python's exact fractions multiply them in 0.02 s.
- Seen: the right value after 289 s. `e2000` on the first 2,000 takes 76 s, and `e1000` on the first 1,000 takes 7.5 s. README recommends this route, and says that `e1000` takes 0.1 s.

### For the owner to decide
README.md or NOTES.md names each of these gaps, and each could hurt a user.
- **Rounded totals are refused for a small sample.** The mean of `(x - y)^4` over the pairs of 1.234, 2.345 and 4.567 is about 49.77. From their totals to six places, 8.146, 27.87927, 110.030447 and 467.592909, it's refused, since "total 4 can't be what was given". The ticket says that totals come from reports and are used as given. README's way around it depends on the form: `p3` in two variables, opened again, gives 7 from 1/2, 0, 7 as a monomial, and -1/16 in the other forms. This is the open question in NOTES.md.
- **The wrong sample size gives a wrong mean, with no warning.** From the totals 12 and 58, README's variance is 22/3 with four members, 73/10 with five and -14 with two. Totals don't carry the size, so the call can't tell.
- **A discriminant is slow from about degree 50.** The product of `(x - y)^2` takes 67 s at degree 50 and 202 s at degree 60, where the equation starts with 7 and the i-th coefficient after that is (5i² + i) % 19 - 9. SymPy gives the second in 0.003 s, and the two agree. README's table stops at degree 40, and the ticket only asked for degree 20.
- **Below the degree, a larger sample costs more than its longer numbers,** which rule 11 doesn't allow for. `m[1000]` from the totals of two-place decimals takes 0.04 s with 2 members, 15 s with 500 and 0.03 s with 1,000 or 2,000. At degree 100 it's too quick to notice.

I also tried the product that README says can run out of stack, by squaring a term with 450,000 different exponents in as many variables. It was still running at 400 s, and no real formula is like it.

## 2027-01-09, at 01be249
This review looked where the one above didn't. I found no wrong answer and no panic, but three more calls take minutes where a second way to ask for the same thing takes seconds. The code hasn't changed since that review, so its two bugs are still open. Times are from `stet build`, with up to four runs sharing four cores.

### What I tried
- 4,200 cases against a new Python model, and all agreed. 3,000 were nested formulas that mix the forms, in up to 14 variables, evaluated all three ways. The rest were calls on groups, with exponents up to 200, with exponents near 2^54 on the roots 0, 1 and -1, and with seven to nine roots.
- Text that resembles a number or a symbol, such as `1e3`, `2e1`, `1,000`, `1.-5` and `1/2p1`. Each was refused.
- Printing a polynomial of 89,134 terms and reading it back, open and fixed, and round trips at degree 35.
- 400 tasks sharing one polynomial, each also reading 500 nested parentheses. That and the demo give the same answers natively and with `--js`.
- About 150 large calls, most of them to compare two routes to one answer: a power with a product, a conversion with one by way of the third form, and fixing the number of variables early with fixing it late.

### Bugs
**1. A power of one monomial takes 30 times as long as multiplying it out.**
- Input: `parse("m[4,3,2,1]^5")`, or `monomial([4, 3, 2, 1]).pow(5)`, which is the one I timed.
- Right: its 91,349 terms in seconds. `parse("m[4,3,2,1]*m[4,3,2,1]*m[4,3,2,1]*m[4,3,2,1]*m[4,3,2,1]")` gives them in 3 s.
- Seen: an equal polynomial after 96 s. `parse("m[5,4,3,2,1]^8", 6)` takes 350 s, and its eight factors written out take 11 s. `m[3,2,1]` to the 8th takes 33 s, against 1.5 s. README's slow routes don't include this one.

**2. Converting monomials to power sums takes minutes if the number of variables is fixed well below the degree.**
- Input: `parse("m[16,14,12,10,8,6,4,2]", 9).to(:power_sum)`. That's the leading term of the discriminant of degree 9.
- Right: its 402,600 terms in seconds. `.to(:elementary).to(:power_sum)` gives them in 11 s.
- Seen: no answer when I stopped it at 540 s. Nor was there one for `m[100,75,50,25]` in 4 variables, which takes 12 s by way of `:elementary`. `m[14,12,10,8,6,4,2]` in 8 takes 21 s against 0.6 s, and the two answers are equal. README only warns about the opposite direction, from power sums to monomials.

**3. Reading a two-term formula takes minutes if the number of variables is passed to `parse`.**
- Input: `parse("m[1] + p100", 5)`.
- Right: `m[100] + m[1]` at once. `parse("m[1] + p100").with_variables(5)` and `parse("m[1]", 5).add(parse("p100"))` each give that in under a millisecond.
- Seen: the right answer after 225 s. `parse("m[1] + p60", 10)` takes 49 s. README warns that fixing the number of variables rewrites a high power sum, and that going from there to monomials is slow. But this answer has no power sum in it, and `parse("p100", 5)` itself only takes 3.4 s.

### For the owner to decide
I didn't run either of these for a full minute, so I don't count them as bugs, but README's costs don't prepare a user for them.
- **A high power sum of roots is hundreds of times slower if the equation doesn't start with 1.** At degree 100, with the coefficients of the slow discriminant above, `p3200` takes 10 s if the first is 7, and 0.04 s if it's 1. At degree 300, I stopped `p9600` at 40 s. README only shows this cost for the calls on groups.
- **A variance of ratios is much slower in elementary form.** On 1, 1/2, 1/3 and so on to 1/100,000, README's variance takes 4.8 s as it is, and I stopped it at 40 s after `to(:elementary)`. On 100,000 random ratios of numbers from 9,000 to 11,000, it takes 0.7 s and 13 s.
