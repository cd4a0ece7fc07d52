// Why swaps of neighbors are enough, and why one sorted term stands for its pattern.

part of written

// A distant swap is a shorter one between two swaps of neighbors.
proof fn Written.survives_any_swap(self, exponents: [Int], first: Int, second: Int) {
  require @survives_neighbor_swaps(),
    @coefficients.has(exponents),
    0 <= first < second < exponents.size
  claim @survives(exponents, first, second)
  decreases second

  if first < second - 1 {
    nearer = exchanged(exponents, second - 1, second)
    @survives_any_swap(nearer, first, second - 1)
    almost = exchanged(nearer, first, second - 1)
    prove exchanged(almost, second - 1, second) == exchanged(exponents, first, second)
  }
}

// Says that these are the pattern's exponents in rising order.
spec fn Written.is_first_of(self, pattern: Pattern, exponents: [Int]) -> Bool {
  are_exponents(exponents, @variable_count)
    and pattern.is_of(exponents)
    and every i in 1..exponents.size { exponents[i - 1] <= exponents[i] }
}

proof fn sorted_by_counts(a: [Int], b: [Int]) {
  require are_exponents(a, b.size), are_exponents(b, a.size), a.is_sorted(), b.is_sorted()
  require every part: Int {
    if part > 0 { a.count_of(part) == b.count_of(part) }
  }

  claim a == b
  decreases a.size

  if a.size > 0 {
    last = a.size - 1
    prove a[last] == b[last]
    sorted_by_counts(a[..last], b[..last])
  }
}

// This falls with each swap that puts two neighbors in order.
spec fn disorder(exponents: [Int]) -> Int {
  range_list(0, exponents.size).sum(i => (exponents.size - i) * exponents[i])
}

// Returns the first position from this one on whose exponent is below the one before it.
spec fn first_fall(exponents: [Int], from: Int) -> Int? {
  require from >= 1
  decreases exponents.size - from
  claim if result is some(i) {
    from <= i < exponents.size and exponents[i - 1] > exponents[i]
  }

  claim if result is none {
    every i in from..exponents.size { exponents[i - 1] <= exponents[i] }
  }

  if from >= exponents.size { return none }
  if exponents[from - 1] > exponents[from] { from } else { first_fall(exponents, from + 1) }
}

// Swaps of neighbors sort a term's exponents, and none of them changes its coefficient.
proof fn Written.in_any_order(self, exponents: List<Int>, pattern: Pattern, coefficient: Rational) {
  require @survives_neighbor_swaps(),
    are_exponents(exponents, @variable_count),
    pattern.is_of(exponents)
  require every sorted: List<Int> {
    if @is_first_of(pattern, sorted) { @coefficient_value(sorted) == coefficient }
  }

  claim @coefficient_value(exponents) == coefficient
  decreases disorder(exponents)

  if first_fall(exponents, 1) is some(i) {
    nearer = exchanged(exponents, i - 1, i)
    less_disorder(exponents, i)
    prove exchanged(nearer, i - 1, i) == exponents
    @in_any_order(nearer, pattern, coefficient)
  }
}

proof fn less_disorder(exponents: [Int], at: Int) {
  require 0 < at < exponents.size,
    exponents[at - 1] > exponents[at],
    are_exponents(exponents, exponents.size)

  spec nearer = exchanged(exponents, at - 1, at)
  claim 0 <= disorder(nearer) < disorder(exponents)

  (size, halfway) = (exponents.size, exponents.with_item_at(at - 1, exponents[at]))
  sum_differs_at(
    range_list(0, size),
    at - 1,
    i => (size - i) * exponents[i],
    i => (size - i) * halfway[i],
  )
  sum_differs_at(range_list(0, size), at, i => (size - i) * halfway[i], i => (size - i) * nearer[i])
}
