// A pattern is a term's exponents with their order forgotten, which is a partition of its degree.

part proofs/pattern

import ./form { Form }
import ./meaning { Valuation }
import ./proofs/generator_laws
import ./rational

// A part, and how many times it's repeated.
pub data Run { part: Int, count: Int } where part > 0 and count > 0

Run is Ordered

// Equal parts are kept as one run, so a pattern stays short even if it needs many variables. The
// largest part comes first, and patterns compare as their lists of parts would.
pub type Pattern { pub readonly runs: List<Run> }
  claim every i in 1..@runs.size { @runs[i - 1].part > @runs[i].part }

Pattern is Ordered

pub spec fn Pattern.exact_length(self) -> Int {
  claim result >= 0

  @runs.sum(run => run.count)
}

pub spec fn Pattern.exact_degree(self) -> Int {
  claim result >= 0

  @runs.sum(run => run.part * run.count)
}

pub spec fn Pattern.has_no_part_above(self, limit: Int) -> Bool {
  every run in @runs { run.part <= limit }
}

// Says that a polynomial in that many variables may have this term.
pub spec fn Pattern.fits(self, form: Form, variable_count: Size?) -> Bool {
  count = variable_count else return true
  if form == :monomial { @exact_length() <= count } else { @has_no_part_above(count) }
}

pub spec fn Pattern.count_of(self, part: Int) -> Int {
  @runs.sum(run => if run.part == part { run.count } else { 0 })
}

// Says that the parts are these exponents in some order, apart from their zeros.
pub spec fn Pattern.is_of(self, exponents: [Int]) -> Bool {
  every part: Int {
    if part > 0 { @count_of(part) == exponents.count_of(part) }
  }
}

// Says that this pattern is `before` with `count` more of the part at this position.
pub spec fn Pattern.grew_at(self, at: Int, before: Pattern, part: Int, count: Int) -> Bool {
  if not (0 <= at < @runs.size and @runs[at].part == part) { return false }
  if @runs[at].count == count { return @runs.without(at) == before.runs }

  before.runs.size == @runs.size
    and before.runs[at].part == part
    and before.runs[at].count + count == @runs[at].count
    and before.runs.without(at) == @runs.without(at)
}

// The pattern of a constant.
pub fn Pattern.empty() -> Pattern {
  claim result.runs.size == 0
  claim every at: Valuation { at.of(result) == rational.one() } by {
    generator_laws.empty_pattern(result, at)
  }

  Pattern { runs: [] }
}

// Returns `count` equal parts. Like `Pattern.of`, it leaves out zeros.
pub fn Pattern.repeated(part: Int, count: Int) -> Pattern {
  if part == 0 or count == 0 { Pattern.empty() } else { Pattern { runs: [Run { part, count }] } }
}

// Takes parts in any order, and leaves out zeros.
pub fn Pattern.of(parts: [Int]) -> Pattern {
  require parts.all(part => part >= 0)
  claim result.exact_length() <= parts.size
  claim result.is_of(parts)

  var pattern = Pattern.empty()
  for part in parts {
    if part > 0 { pattern.insert(Run { part, count: 1 }) }
  }

  pattern
}

// Returns the parts, with the largest first.
pub fn Pattern.parts(self) -> List<Int> { @runs.flat_map(run => List.filled(run.count, run.part)) }

pub fn Pattern.is_empty(self) -> Bool { @runs.is_empty() }

// Returns the number of parts.
pub fn Pattern.length(self) -> Int {
  claim result == @exact_length()

  @runs.sum(run => run.count)
}

// Returns the sum of the parts.
pub fn Pattern.degree(self) -> Int {
  claim result == @exact_degree()

  @runs.sum(run => run.part * run.count)
}

// Adds parts, and returns how many of that size there are now.
pub fn Pattern.insert(edit self, run: Run) -> ignorable Int {
  claim @exact_length() == (old self).exact_length() + run.count
  claim @exact_degree() == (old self).exact_degree() + run.part * run.count
  claim every limit: Int {
    if (old self).has_no_part_above(limit) and run.part <= limit { @has_no_part_above(limit) }
  }

  claim any at in 0..@runs.size {
    @grew_at(at, old self, run.part, run.count) and result == @runs[at].count
  }

  claim every part: Int {
    @count_of(part) == (old self).count_of(part) + if part == run.part { run.count } else { 0 }
  }

  claim every at: Valuation {
    at.product(@runs) == at.product(old @runs).times(generator_laws.factor(run, at))
  }

  at = @runs.find_where(other => other.part <= run.part) else @runs.size
  if at < @runs.size and @runs[at].part == run.part {
    @runs[at].count += run.count
  } else {
    @runs.insert(at, run)
  }

  prove every each: Valuation {
    each.product(@runs) == each.product(old @runs).times(generator_laws.factor(run, each))
  } by {
    generator_laws.after_growing(self, at, old self, run.part, run.count, each)
  }

  @runs[at].count
}

// Returns the parts of both patterns.
pub fn Pattern.joined(self, other: Pattern) -> Pattern {
  claim every limit: Int {
    if @has_no_part_above(limit) and other.has_no_part_above(limit) {
      result.has_no_part_above(limit)
    }
  }

  claim every at: Valuation {
    if at.form != :monomial { at.of(result) == at.of(self).times(at.of(other)) }
  }

  var both = copy self
  prove every at: Valuation {
    at.product(both.runs) == at.product(@runs).times(at.product(other.runs[..0]))
  } by {
    rational.identities(at.product(@runs))
  }

  for done, run in other.runs {
    invariant every at: Valuation {
      at.product(both.runs) == at.product(@runs).times(at.product(other.runs[..done]))
    }

    both.insert(run)
    prove every at: Valuation {
      at.product(both.runs) == at.product(@runs).times(at.product(other.runs[..done + 1]))
    } by {
      rational.regroup_product(
        at.product(@runs),
        at.product(other.runs[..done]),
        generator_laws.factor(run, at),
      )
    }
  }

  both
}

// Returns the largest part, or 0 if there are none.
pub fn Pattern.largest(self) -> Int {
  claim @has_no_part_above(result)

  @runs.first()?.part else 0
}

// Returns the fewest variables that a polynomial with this term can have.
pub fn Pattern.variables_needed(self, form: Form) -> Int {
  claim every count: Size { (result <= count) == @fits(form, count) }

  if form == :monomial { @length() } else { @largest() }
}

// Returns the largest part, and the others.
pub fn Pattern.split_largest(self) -> (Int, Pattern) { @split_run(0) }

// Returns the smallest part, and the others.
pub fn Pattern.split_smallest(self) -> (Int, Pattern) { @split_run(@runs.size - 1) }

fn Pattern.split_run(self, at: Int) -> (Int, Pattern) {
  require 0 <= at < @runs.size
  claim result.0 == @runs[at].part and result.0 + result.1.exact_degree() == @exact_degree()

  claim every each: Valuation {
    if each.form != :monomial {
      each.of(self) == each.of(result.1).times(each.generator(result.0))
    }
  } by {
    generator_laws.after_growing(self, at, result.1, result.0, 1, each)
    rational.small_powers(each.generator(result.0))
  }

  var runs = copy @runs
  if runs[at].count > 1 { runs[at].count -= 1 } else { runs.remove(at) }
  (@runs[at].part, Pattern { runs })
}

// Subtracts 1 from every part.
pub fn Pattern.lowered(self) -> Pattern {
  claim result.exact_length() <= @exact_length()

  kept = if @runs.last()?.part == 1 { @runs[..@runs.size - 1] } else { @runs[..] }
  Pattern { runs: kept.map(run => Run { part: run.part - 1, count: run.count }) }
}
