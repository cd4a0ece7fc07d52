// How the value of a sum follows from its terms'.

part of terms

// The value of the first `count` terms, for a loop that's been through those.
pub spec fn Terms.value_so_far(self, count: Int, at: Valuation) -> Rational {
  opaque

  require 0 <= count <= @coefficients.size
  claim if count == 0 { result == zero() }
  claim if count == @coefficients.size { result == @value(at) }

  unfold @value(at)
  if count == 0 { rational.total_of_nothing(@term_values(at)[..count]) }
  prove if count == @coefficients.size { @term_values(at)[..count] == @term_values(at) }
  total(@term_values(at)[..count])
}

pub proof fn Terms.next_term(self, done: Int, at: Valuation) {
  require 0 <= done < @coefficients.size

  spec term = @coefficients.entry_list()[done]
  claim @value_so_far(done + 1, at)
    == @value_so_far(done, at).plus(term.value.value().times(at.of(term.key)))

  unfold @value_so_far(done, at)
  unfold @value_so_far(done + 1, at)
  rational.total_after_insert(@term_values(at)[..done], @term_values(at)[..done + 1], done)
}

pub proof fn Terms.zero_has_no_value(self, at: Valuation) {
  require @coefficients.is_empty()
  claim @value(at) == zero()
}

pub proof fn Terms.value_of_constant(self, empty: Pattern, at: Valuation) {
  require @fits(:power_sum, 0), empty.runs.size == 0
  claim @value(at) == @coefficient_value(empty)

  entries = @coefficients.entry_list()
  prove every term in entries { term.key == empty } by {
    prove term.key.runs.size == 0 or term.key.runs[0].part > 0
  }

  prove entries.size <= 1 or entries[0].key != entries[1].key
  if entries.size > 0 {
    @next_term(0, at)
    generator_laws.empty_pattern(empty, at)
    rational.identities(entries[0].value.value())
  }
}

// Says how the value changes in each of the three ways that `add_term` can go.
proof fn Terms.after_adding(self, before: Terms, pattern: Pattern, gain: Rational, at: Valuation) {
  spec (was, now) = (before.coefficients.entry_list(), @coefficients.entry_list())

  require @coefficient_value(pattern) == before.coefficient_value(pattern).plus(gain)
  require if @coefficients.get(pattern) is some(sum) {
    identical(now, map_with_entry(was, pattern, sum))
  } else {
    before.coefficients.has(pattern) and identical(now, map_without_key(was, pattern))
  }

  claim @value(at) == before.value(at).plus(gain.times(at.of(pattern)))

  (earlier, later, worth) = (before.term_values(at), @term_values(at), at.of(pattern))
  index = map_index(was, pattern)
  unfold @value(at)
  unfold before.value(at)
  rational.distribute(before.coefficient_value(pattern), gain, worth)
  if index < 0 {
    rational.identities(gain)
    rational.total_after_insert(earlier, later, earlier.size)
  } else if @coefficients.has(pattern) {
    rational.total_after_change(earlier, later, index, gain.times(worth))
  } else {
    rational.total_after_swap_remove(earlier, later, index)
    rational.regroup_sum(total(later), earlier[index], gain.times(worth))
    rational.identities(worth)
    rational.identities(total(later))
  }
}
