// The steps of the proof that going through the pairings adds a product of monomials.

part of product

// One call of `Pairing.extend`, with the sum that it started from.
spec data Job {
  pairing: Pairing,
  first_cell: Int,
  pairs_needed: Int,
  factor: Rational,
  start: Terms,
}

spec fn Pairing.cells(self) -> [Pair] { pairing_laws.table(@left.size, @right.size) }

// What the pairings that go on from this cell come to, if they use it at least `least` times.
spec fn Pairing.value_from(self, cell: Int, least: Int, at: Valuation) -> Int {
  opaque
  if not (0 <= cell <= @cells().size) { return 0 }
  with_pairs(@slots(), @cells()[cell..], least, at.point.numerators)
}

spec fn Pairing.own_value(self, at: Valuation) -> Int { written_out(@slots(), at.point.numerators) }

spec fn Pairing.pairs_left(self, row: Int, column: Int) -> Int {
  if not (0 <= row < @left.size and 0 <= column <= @right.size) { return 0 }

  in_this_row = min(@left[row].count, @right[column..].sum(run => run.count))
  min(in_this_row + @left[row + 1..].sum(run => run.count), @right.sum(run => run.count))
}

spec fn Job.most_variables(self) -> Int { length_of(@pairing.slots()) - @pairs_needed }

spec fn Job.has_only_added_fitting_terms(self, sum: Terms) -> Bool {
  opaque
  every pattern, _ in sum.coefficients {
    @start.coefficients.has(pattern)
      or (pattern.exact_length() <= @most_variables()
        and pattern.exact_degree() == degree_of(@pairing.slots()))
  }
}

// The terms that are left out are only zero if there are few enough variables.
spec fn Job.covers(self, at: Valuation) -> Bool {
  at.form == :monomial and (@pairs_needed <= 0 or at.point.numerators.size <= @most_variables())
}

spec fn Job.start_plus(self, whole: Int, at: Valuation) -> Rational {
  opaque
  @start.value(at).plus(@factor.times(at.point.scaled(whole, degree_of(@pairing.slots()))))
}

spec fn Job.is_done(self, sum: Terms) -> Bool {
  opaque
  every at: Valuation {
    if @covers(at) {
      sum.value(at) == @start_plus(@pairing.value_from(@first_cell, 0, at), at)
    }
  }
}

// What's been added on getting to this count in this cell. It's 0 before the cell is begun.
spec fn Job.added_by(self, cell: Int, count: Int, at: Valuation) -> Int {
  later_cells = if count == 0 { 0 } else { @pairing.value_from(cell + 1, 0, at) }
  @pairing.own_value(at)
    + @pairing.value_from(@first_cell, 0, at)
    - @pairing.value_from(cell, count, at)
    - later_cells
}

spec fn Job.has_reached(self, sum: Terms, cell: Int, count: Int) -> Bool {
  opaque
  every at: Valuation {
    if @covers(at) { sum.value(at) == @start_plus(@added_by(cell, count, at), at) }
  }
}

proof fn Job.own_term_is_added(self, term: Deal, sum: Terms) {
  require term.slots == @pairing.slots()
  require every at: Valuation {
    sum.value(at) == @start.value(at)
      .plus(@factor.times(rational.ratio(term.ways.value(), 1)).times(at.of(term.pattern)))
  }

  claim @has_reached(sum, @first_cell, 0)

  prove every at: Valuation {
    if @covers(at) {
      sum.value(at) == @start_plus(@added_by(@first_cell, 0, at), at)
    }
  } by {
    (ways, slots, xs) = (term.ways.value(), slots_of(term.pattern.runs), at.point.numerators)
    prove degree_of(slots) == term.pattern.exact_degree()
    counting_laws.value_of_dealt(term.pattern, ways, term.slots, xs)
    at.point.scaled_constants(ways, 0)
    at.point.scaled_product(ways, 0, written_out(slots, xs), degree_of(slots))
    rational.regroup_product(@factor, rational.ratio(ways, 1), at.of(term.pattern))
  }
}

proof fn Job.own_term_is_zero(self) {
  require @pairs_needed > 0
  claim @has_reached(@start, @first_cell, 0)

  prove every at: Valuation {
    if @covers(at) {
      @start.value(at) == @start_plus(@added_by(@first_cell, 0, at), at)
    }
  } by {
    if @covers(at) {
      pairing_laws.too_long(@pairing.slots(), at.point.numerators)
      at.point.scaled_constants(0, degree_of(@pairing.slots()))
      rational.identities(@factor)
      rational.identities(@start.value(at))
    }
  }
}

// Not enough pairs can be made from here on, so all the terms that are left need too many
// variables.
proof fn Job.rest_is_zero(self, sum: Terms, cell: Int) {
  spec columns = @pairing.right.size

  require 0 <= cell < @pairing.cells().size, @has_reached(sum, cell, 0)
  require @pairs_needed > 0, @pairs_needed > @pairing.pairs_left(cell / columns, cell % columns)

  claim @is_done(sum)

  prove every at: Valuation {
    if @covers(at) {
      @added_by(cell, 0, at) == @pairing.value_from(@first_cell, 0, at)
    }
  } by {
    if @covers(at) {
      pairing_laws.too_long(@pairing.slots(), at.point.numerators)
      @pairing.too_few_pairs(cell, at)
    }
  }
}

proof fn Pairing.too_few_pairs(self, cell: Int, at: Valuation) {
  require 0 <= cell < @cells().size

  spec row = cell / @right.size
  spec column = cell % @right.size

  require at.point.numerators.size < length_of(@slots()) - @pairs_left(row, column)

  claim @value_from(cell, 0, at) == 0

  (slots, cells, xs) = (@slots(), @cells()[cell..], at.point.numerators)
  (rows, end) = (@left.size, @left.size + @right.size)
  prove slots[rows..end] == unpaired_slots(@right)
  prove slots[row..rows] == unpaired_slots(@left[row..])
  if xs.size < length_of(slots) - length_of(slots[rows..end]) {
    pairing_laws.too_few_variables(slots, cells, xs, 0, 0, rows, end)
  } else if xs.size < length_of(slots) - length_of(slots[row..rows]) {
    pairing_laws.too_few_variables(slots, cells, xs, row, rows, end, end)
  } else {
    pairing_laws.too_few_variables(slots, cells, xs, row + 1, rows, rows + column, end)
  }
}

proof fn Job.start_cell(self, sum: Terms, cell: Int) {
  require 0 <= cell < @pairing.cells().size, @has_reached(sum, cell, 0)
  claim @has_reached(sum, cell, 1)

  prove every at: Valuation { @added_by(cell, 0, at) == @added_by(cell, 1, at) } by {
    pairing_laws.unused_or_used(@pairing.slots(), @pairing.cells()[cell..], at.point.numerators)
  }
}

// Says that this is `before` with `count` more pairs in this cell.
spec fn Pairing.follows(self, before: Pairing, cell: Int, count: Int) -> Bool {
  @left.size == before.left.size
    and @right.size == before.right.size
    and 0 <= cell < @cells().size
    and @slots() == paired_off(before.slots(), before.cells()[cell], count)
}

proof fn Job.next_count(self, inner: Job, sum: Terms, cell: Int, count: Int) {
  require count > 0, inner.pairing.follows(@pairing, cell, count), inner.first_cell == cell + 1
  require inner.pairs_needed == @pairs_needed - count, inner.factor == @factor
  require @has_reached(inner.start, cell, count), inner.is_done(sum)
  require @has_only_added_fitting_terms(inner.start), inner.has_only_added_fitting_terms(sum)
  claim @has_reached(sum, cell, count + 1) and @has_only_added_fitting_terms(sum)

  (slots, cells) = (@pairing.slots(), @pairing.cells())
  pairing_laws.sizes_after_pairing(slots, cells[cell], count)
  prove every at: Valuation {
    if @covers(at) {
      sum.value(at) == @start_plus(@added_by(cell, count + 1, at), at)
    }
  } by {
    if @covers(at) {
      (so_far, gain) = (@added_by(cell, count, at), inner.pairing.value_from(cell + 1, 0, at))
      prove @added_by(cell, count + 1, at) == so_far + gain by {
        pairing_laws.exactly_or_more(slots, cells[cell..], count, at.point.numerators)
      }

      prove inner.covers(at) and sum.value(at) == inner.start_plus(gain, at)
      (a, b) = (at.point.scaled(so_far, degree_of(slots)), at.point.scaled(gain, degree_of(slots)))
      at.point.scaled_sum(so_far, gain, degree_of(slots))
      rational.distribute(a, b, @factor)
      rational.regroup_sum(@start.value(at), @factor.times(a), @factor.times(b))
    }
  }
}

proof fn Job.finish_cell(self, sum: Terms, cell: Int, count: Int) {
  require 0 <= cell < @pairing.cells().size, count > 0, @has_reached(sum, cell, count)

  spec pair = @pairing.cells()[cell]

  require count > min(@pairing.slots()[pair.first].count, @pairing.slots()[pair.second].count)

  claim @has_reached(sum, cell + 1, 0)

  prove every at: Valuation { @added_by(cell + 1, 0, at) == @added_by(cell, count, at) } by {
    slots = @pairing.slots()
    short = if count > slots[pair.first].count { pair.first } else { pair.second }
    pairing_laws.overdrawn(slots, @pairing.cells()[cell..], count, at.point.numerators, short)
  }
}

proof fn Job.finish(self, sum: Terms) {
  spec end = @pairing.cells().size

  require @has_reached(sum, end, 0)

  claim @is_done(sum)

  prove every at: Valuation {
    @added_by(end, 0, at) == @pairing.value_from(@first_cell, 0, at)
  } by {
    pairing_laws.without_pairs(@pairing.slots(), @pairing.cells()[end..], at.point.numerators)
  }
}

proof fn Job.whole_product(self, left: Pattern, right: Pattern, sum: Terms, variable_count: Size?) {
  require unpaired_slots(@pairing.left) == slots_of(left.runs),
    unpaired_slots(@pairing.right) == slots_of(right.runs)
  require @pairing.paired.size == 0, @first_cell == 0, @is_done(sum)
  require @pairs_needed
    == if variable_count is some(count) {
      left.exact_length() + right.exact_length() - count
    } else {
      0
    }

  claim length_of(@pairing.slots()) == left.exact_length() + right.exact_length()
  claim degree_of(@pairing.slots()) == left.exact_degree() + right.exact_degree()
  claim every at: Valuation {
    if at.suits(:monomial, variable_count) {
      sum.value(at) == @start.value(at).plus(@factor.times(at.of(left).times(at.of(right))))
    }
  } by {
    if at.suits(:monomial, variable_count) {
      (a, b, xs) = (slots_of(left.runs), slots_of(right.runs), at.point.numerators)
      prove @covers(at) and sum.value(at) == @start_plus(@pairing.value_from(0, 0, at), at)
      pairing_laws.product_is_all_pairings(a, b, xs)
      at.point.scaled_product(written_out(a, xs), degree_of(a), written_out(b, xs), degree_of(b))
    }
  }
}
