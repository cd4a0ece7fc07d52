# symmetric
Symmetric polynomials with exact fractions as coefficients, stored by their exponent patterns.
