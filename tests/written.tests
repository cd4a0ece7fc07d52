import symmetric { Fraction, NotSymmetric, Problem, WrittenTerm, from_written, monomial }
import ./model { Count, Sample, Written }

fn term(exponents: [Int], coefficient: Int = 1) -> WrittenTerm {
  WrittenTerm { exponents, coefficient: Fraction(coefficient) }
}

// Input has to be accepted as it is, or else refused with a swap that changes it.
fn expect_right_verdict(written: Written, count: Size) {
  terms = written.map((exponents, coefficient) => WrittenTerm { exponents, coefficient })
  polynomial = from_written(count, terms) catch NotSymmetric(swap) {
    changed = model.swap(written, swap.first, swap.second)
    expect changed != written
    expect written.get(swap.exponents) == swap.coefficient
    expect (changed.get(swap.exponents) else Fraction(0)) == swap.swapped_coefficient
    return
  }

  expect model.write_out(polynomial, count) == written
}

test "every choice from ten terms in three variables gets the right verdict" {
  pool = model.write_out(monomial([2, 1]).add(monomial([1])).add(monomial([1, 1, 1])), 3).keys()
  for choice in 0..1 << 10 {
    var written = Written()
    for at, exponents in pool {
      if (choice >> at) & 1 == 1 { written[exponents] = Fraction(1) }
    }

    expect_right_verdict(written, 3)
  }
}

test "a symmetric input is accepted, and any one changed term is noticed" (
  sample: Sample,
  count: Count,
  pick: u16,
) {
  polynomial = sample.polynomial().with_variables(count)
  var written = model.write_out(polynomial, count)
  terms = written.map((exponents, coefficient) => WrittenTerm { exponents, coefficient })
  expect from_written(count, terms) == polynomial.to(:monomial)

  if written.is_empty() { return }
  model.add_term(edit written, terms[pick % terms.size].exponents, Fraction(1))
  expect_right_verdict(written, count)
}

test "like terms are added up before the check" {
  terms = [
    term([1, 0], 2),
    term([0, 1]),
    term([0, 1]),
    term([5, 0]),
    term([5, 0], -1),
    term([3, 1], 0),
  ]
  expect from_written(2, terms) == monomial([1]).scale(Fraction(2)).with_variables(2)
}

test "the refusal says which swap, and which term shows it" {
  _ = from_written(3, [term([2, 1, 0]), term([1, 2, 0])]) catch e {
    expect "{e}"
      == "swapping x2 and x3 changes the polynomial: x1^2*x2 has coefficient 1, but x1^2*x3 has 0"
    return
  }

  expect false
}

test "malformed terms are refused" {
  expect from_written(3, [term([1, 1])]) fails Problem.variable_counts_differ(3, 2)
  expect from_written(2, [term([-1, -1])]) fails Problem.negative_exponent(-1)
}
