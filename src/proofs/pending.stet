// How the value of the work that's left changes when more is added.

part of pending

// Says that this is `before` with `gain` added to the terms that multiply the turn's pattern.
proof fn Pending.after_adding(
  self,
  before: Pending,
  turn: Turn,
  index: Int,
  gain: Rational,
  at: Valuation,
  form: Form,
) {
  spec was = before.queue.entries()
  spec now = @queue.entries()

  require 0 <= index < now.size, now[index].key == turn
  require if now.size == was.size {
    identical(now, was.with_item_at(index, now[index]))
      and was[index].key == turn
      and now[index].value.value(at.in_form(form))
        == was[index].value.value(at.in_form(form)).plus(gain)
  } else {
    identical(now.without(index), was) and now[index].value.value(at.in_form(form)) == gain
  }

  claim @value(at, form) == before.value(at, form).plus(at.of(turn.pattern).times(gain))

  (earlier, later) = (worths(was, at, form), worths(now, at, form))
  unfold @value(at, form)
  unfold before.value(at, form)
  if now.size == was.size {
    rational.distribute(was[index].value.value(at.in_form(form)), gain, at.of(turn.pattern))
    rational.total_after_change(earlier, later, index, at.of(turn.pattern).times(gain))
  } else {
    rational.total_after_insert(earlier, later, index)
  }
}
