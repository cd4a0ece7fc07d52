// Why slots with equal exponents can be merged, at the price of a count. Nothing here is built.

import ../meaning { Slot, slots_of, taken, written_out }
import ../pattern { Pattern }
import ./divisors
import ./pairing_laws

pub spec fn factorial(n: Int) -> Int {
  opaque

  claim result >= 1

  if n <= 0 { 1 } else { n * factorial(n - 1) }
}

// How many ways there are to shuffle the variables within each slot.
pub spec fn shuffles(slots: [Slot]) -> Int {
  opaque

  claim result >= 1

  last = slots.last() else return 1
  shuffles(slots[..slots.size - 1]) * factorial(last.count)
}

pub proof fn shuffles_without(slots: [Slot], at: Int) {
  require 0 <= at < slots.size
  claim shuffles(slots) == shuffles(slots.without(at)) * factorial(slots[at].count)
  decreases slots.size

  front = slots[..slots.size - 1]
  if at < slots.size - 1 { shuffles_without(front, at) }
}

// How many variables get this exponent.
pub spec fn count_of(slots: [Slot], part: Int) -> Int {
  slots.sum(slot => if slot.part == part { slot.count } else { 0 })
}

// Says that `merged` has the same exponents as `slots`, with each in just one slot.
pub spec fn is_merged(merged: [Slot], slots: [Slot]) -> Bool {
  (every slot in slots {
    slot.count >= 0 and count_of(merged, slot.part) == count_of(slots, slot.part)
  })
    and (every slot in merged { slot.count >= 0 and slot.count == count_of(slots, slot.part) })
    and every j in 0..merged.size {
      every i in 0..j { merged[i].part != merged[j].part }
    }
}

proof fn count_includes(slots: [Slot], at: Int) {
  require 0 <= at < slots.size, every slot in slots { slot.count >= 0 }
  claim count_of(slots, slots[at].part) >= slots[at].count
}

// What's left once a variable has taken an exponent from this slot, with every shuffle counted.
spec fn after_taking(slots: [Slot], at: Int, others: [Int], x: Int) -> Int {
  require 0 <= at < slots.size

  rest = taken(slots, at, 1)
  x.power(slots[at].part) * (shuffles(rest) * written_out(rest, others))
}

proof fn last_variable(slots: [Slot], xs: [Int]) {
  require xs.size > 0, every slot in slots { slot.count >= 0 }

  spec others = xs[..xs.size - 1]
  spec x = xs[xs.size - 1]
  claim shuffles(slots) * written_out(slots, xs)
    == shuffles(slots) * written_out(slots, others)
      + range_list(0, slots.size).sum(i => slots[i].count * after_taking(slots, i, others, x))

  prove every i in 0..slots.size {
    slots[i].count * after_taking(slots, i, others, x)
      == shuffles(slots) * (x.power(slots[i].part) * written_out(taken(slots, i, 1), others))
  } by {
    rest = taken(slots, i, 1)
    if slots[i].count == 0 {
      pairing_laws.overdrawn(rest, [], 0, others, i)
      pairing_laws.without_pairs(rest, [], others)
    } else {
      shuffles_without(slots, i)
      shuffles_without(rest, i)
      prove rest.without(i) == slots.without(i)
      unfold factorial(slots[i].count)
    }
  }

  sum_scaled(
    range_list(0, slots.size),
    shuffles(slots),
    i => x.power(slots[i].part) * written_out(taken(slots, i, 1), others),
    i => slots[i].count * after_taking(slots, i, others, x),
  )
}

// Adds up something that only depends on the exponent, either before merging or after.
proof fn sum_by_exponent(merged: [Slot], slots: [Slot], each: [Int], merged_each: [Int]) {
  require is_merged(merged, slots), each.size == slots.size, merged_each.size == merged.size
  require every i in 0..slots.size {
    every j in 0..merged.size {
      if slots[i].count > 0 and slots[i].part == merged[j].part { each[i] == merged_each[j] }
    }
  }

  claim range_list(0, slots.size).sum(i => slots[i].count * each[i])
    == range_list(0, merged.size).sum(j => merged[j].count * merged_each[j])
  decreases slots.size

  if slots.last() is some(last) {
    (front, n) = (slots[..slots.size - 1], slots.size - 1)
    count_includes(slots, n)
    if last.count == 0 {
      sum_by_exponent(merged, front, each[..n], merged_each)
    } else {
      at = merged.find_where(slot => slot.part == last.part) else 0
      prove at < merged.size and merged[at].part == last.part
      rest = taken(merged, at, last.count)
      prove is_merged(rest, front)
      sum_by_exponent(rest, front, each[..n], merged_each)
      sum_differs_at(
        range_list(0, merged.size),
        at,
        j => merged[j].count * merged_each[j],
        j => rest[j].count * merged_each[j],
      )
    }
  } else {
    prove every j in 0..merged.size { merged[j].count * merged_each[j] == 0 }
  }
}

proof fn merged_after_taking(merged: [Slot], slots: [Slot], i: Int, j: Int) {
  require is_merged(merged, slots), 0 <= i < slots.size, 0 <= j < merged.size
  require slots[i].count > 0, slots[i].part == merged[j].part
  claim is_merged(taken(merged, j, 1), taken(slots, i, 1))
}

// With every shuffle counted, it doesn't matter how the exponents are split into slots.
pub proof fn merging_keeps_value(merged: [Slot], slots: [Slot], xs: [Int]) {
  require is_merged(merged, slots)
  claim shuffles(slots) * written_out(slots, xs) == shuffles(merged) * written_out(merged, xs)
  decreases xs.size

  if xs.last() is some(x) {
    others = xs[..xs.size - 1]
    merging_keeps_value(merged, slots, others)
    last_variable(slots, xs)
    last_variable(merged, xs)
    each = range_list(0, slots.size).map(i => after_taking(slots, i, others, x))
    merged_each = range_list(0, merged.size).map(j => after_taking(merged, j, others, x))
    prove every i in 0..slots.size {
      every j in 0..merged.size {
        if slots[i].count > 0 and slots[i].part == merged[j].part { each[i] == merged_each[j] }
      }
    } by {
      merged_after_taking(merged, slots, i, j)
      merging_keeps_value(taken(merged, j, 1), taken(slots, i, 1), others)
    }

    sum_by_exponent(merged, slots, each, merged_each)
  } else {
    if slots.all(slot => slot.count == 0) { nothing_to_shuffle(slots) }
  }
}

pub proof fn nothing_to_shuffle(slots: [Slot]) {
  require every slot in slots { slot.count == 0 }
  claim shuffles(slots) == 1
  decreases slots.size

  if slots.size > 0 { nothing_to_shuffle(slots[..slots.size - 1]) }
}

// Says that a term of the pattern comes about in this many ways from the slots.
pub spec fn is_dealt(pattern: Pattern, ways: Int, slots: [Slot]) -> Bool {
  opaque
  (every slot in slots {
    slot.count >= 0 and pattern.count_of(slot.part) == count_of(slots, slot.part)
  })
    and (every run in pattern.runs { run.count == count_of(slots, run.part) })
    and ways * shuffles(slots) == shuffles(slots_of(pattern.runs))
}

// Every part is counted alike, whether or not the pattern or the slots have it.
proof fn counts_agree(pattern: Pattern, ways: Int, slots: [Slot], part: Int) {
  require is_dealt(pattern, ways, slots)
  claim pattern.count_of(part) == count_of(slots, part)
}

pub proof fn empty_slot_dealt(pattern: Pattern, ways: Int, slots: [Slot], part: Int) {
  require is_dealt(pattern, ways, slots)

  spec longer = slots + [Slot { part, count: 0 }]
  claim is_dealt(pattern, ways, longer)

  counts_agree(pattern, ways, slots, part)
}

// `choices` is the number of ways to choose the slot's variables from all those with its exponent.
pub proof fn slot_dealt(
  before: Pattern,
  after: Pattern,
  at: Int,
  ways: Int,
  slots: [Slot],
  slot: Slot,
  choices: Int,
) {
  require is_dealt(before, ways, slots),
    after.grew_at(at, before, slot.part, slot.count),
    slot.count > 0

  spec total = after.runs[at].count

  require choices * factorial(slot.count) * factorial(total - slot.count) == factorial(total)

  spec longer = slots + [slot]
  claim is_dealt(after, ways * choices, longer)

  (was, now) = (slots_of(before.runs), slots_of(after.runs))
  unfold is_dealt(before, ways, slots)
  prove shuffles(now) == shuffles(was) * choices * factorial(slot.count) by {
    shuffles_without(now, at)
    if total == slot.count {
      prove now.without(at) == was
    } else {
      shuffles_without(was, at)
      prove now.without(at) == was.without(at)
    }
  }

  prove ways * choices * shuffles(longer) == shuffles(now) by {
    prove longer[..slots.size] == slots
  }

  prove every each in longer { after.count_of(each.part) == count_of(longer, each.part) } by {
    counts_agree(before, ways, slots, each.part)
    after.count_after_growing(at, before, slot.part, slot.count, each.part)
  }

  prove every i, run in after.runs { run.count == count_of(longer, run.part) } by {
    counts_agree(before, ways, slots, run.part)
    after.count_of_run(i)
  }
}

pub proof fn value_of_dealt(pattern: Pattern, ways: Int, slots: [Slot], xs: [Int]) {
  require is_dealt(pattern, ways, slots)
  claim written_out(slots, xs) == ways * written_out(slots_of(pattern.runs), xs)

  merged = slots_of(pattern.runs)

  // Merging needs each part to have just one run.
  prove every j in 0..merged.size {
    every i in 0..j { pattern.runs[i].part != pattern.runs[j].part }
  }

  merging_keeps_value(merged, slots, xs)
}
