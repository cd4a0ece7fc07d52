// Prints random formulas, and checks that reading them gives what working them out does.

import random { Rng }
import symmetric { Form, Fraction, NotSymmetric, parse, parse_written }
import ./model { Written, write_out }

const names: List<Text> = ["x", "y", "z"]

// `level` is how tightly the text holds together, from 0 for a sum to 3 for an atom.
data Formula { text: Text, level: Int, written: Written }

// Only adds the parentheses that are needed, so that the order of operations is tested too.
fn Formula.at_level(self, level: Int) -> Text {
  if @level < level { "({@text})" } else { @text }
}

fn number(top: Int, bottom: Int) -> Written {
  write_out(symmetric.constant(Fraction.ratio(top, bottom)), names.size)
}

fn draw_variable(edit rng: Rng) -> Formula {
  position = rng.below(names.size)
  exponents = List.filled_by(names.size, at => Int(at == position))
  var written = Written()
  written[exponents] = Fraction(1)
  Formula { text: names[position], level: 3, written }
}

fn draw_symbol(edit rng: Rng) -> Formula {
  (form, k) = (Form.all[rng.below(3)], rng.below(4) + 1)
  pattern: List<Int> = if form == :monomial { [rng.below(3), k] } else { [k] }
  text = if form == :monomial { "m[{pattern[0]}, {k}]" } else { "{form.letter}{k}" }
  Formula { text, level: 3, written: write_out(model.single(form, pattern), names.size) }
}

fn draw(edit rng: Rng, depth: Int, has_variables: Bool) -> Formula {
  if depth == 0 {
    if rng.below(4) > 0 {
      return if has_variables { draw_variable(edit rng) } else { draw_symbol(edit rng) }
    }

    tenths = rng.below(30)
    return Formula { text: "{tenths / 10}.{tenths % 10}", level: 3, written: number(tenths, 10) }
  }

  a = draw(edit rng, depth - 1, has_variables)
  b = draw(edit rng, rng.below(depth), has_variables)
  n = rng.below(3)
  (text, level, written) = match rng.below(6) {
    0 => ("{a.text} + {b.at_level(1)}", 0, model.plus(a.written, b.written))
    1 => (
      "{a.text} - {b.at_level(1)}",
      0,
      model.plus(a.written, model.times(b.written, number(-1, 1))),
    )
    2 => ("{a.at_level(1)}*{b.at_level(2)}", 1, model.times(a.written, b.written))
    3 => ("{a.at_level(1)}/{n + 2}", 1, model.times(a.written, number(1, n + 2)))
    4 => ("-{a.at_level(2)}", 1, model.times(a.written, number(-1, 1)))
    else => {
      var power = number(1, 1)
      for _ in 0..n { power = model.times(power, a.written) }
      ("{a.at_level(3)}^{n}", 2, power)
    }
  }

  Formula { text, level, written }
}

test "a formula in any forms is read as what it works out to" (seed: u64) {
  set_time_limit(120s)
  var rng = random.new(seed)
  formula = draw(edit rng, 3, false)
  polynomial = parse(formula.text, names.size)
  expect polynomial.variable_count == names.size
  expect write_out(polynomial, names.size) == formula.written
}

test "a written-out formula is refused only with a swap that changes it" (seed: u64) {
  var rng = random.new(seed)
  formula = draw(edit rng, 4, true)
  polynomial = parse_written(formula.text, names) catch NotSymmetric(swap) {
    expect model.swap(formula.written, swap.first, swap.second) != formula.written
    expect formula.written.get(swap.exponents) == swap.coefficient
    return
  }

  expect write_out(polynomial, names.size) == formula.written
}

test "a written-out formula is accepted once all its shuffles are added to it" (seed: u64) {
  var rng = random.new(seed)
  formula = draw(edit rng, 4, true)
  var text = formula.text, written = formula.written
  var sum_text = "0", sum = Written()

  // Swapping x and y and then y and z, three times over, goes through all six orders.
  for step in 0..6 {
    sum_text.add(" + ({text})")
    sum = model.plus(sum, written)
    (a, b) = (names[step % 2], names[step % 2 + 1])
    text = text.replace(a, "#").replace(b, a).replace("#", b)
    written = model.swap(written, step % 2, step % 2 + 1)
  }

  expect write_out(parse_written(sum_text, names), names.size) == sum
}
