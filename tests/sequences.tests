// Runs one call after another, and follows each with a model of the form, the number of variables
// and the written-out terms. A slip in what one call returns may only show in the next.

import symmetric { Form, Fraction, Polynomial }
import ./model { Count, Sample, Written, write_out }

// An open polynomial is written out in this many variables, which is more than any Count.
const open_count = 5

// Higher degrees take too long to write out.
const degree_limit = 7

type Small = Int where -2 <= it <= 2
type Exponent = Int where 0 <= it <= 3
data Operand { sample: Sample, count: Count? }

type Step =
  | add(Operand)
  | sub(Operand)
  | mul(Operand)
  | scale(Small)
  | neg
  | pow(Exponent)
  | to(Form)
  | with_variables(Count)

type Steps = List<Step> where it.size <= 8
data Expected { form: Form, count: Int?, written: Written }

fn Operand.polynomial(self) -> Polynomial {
  terms = @sample.polynomial().terms().filter(term => term.pattern.sum() <= degree_limit)
  open = symmetric.from_terms(@sample.form, terms)
  if @count is some(count) { open.with_variables(count) } else { open }
}

fn run(polynomial: Polynomial, step: Step) -> Polynomial {
  match step {
    :add(other) => polynomial.add(other.polynomial())
    :sub(other) => polynomial.sub(other.polynomial())
    :mul(other) => polynomial.mul(other.polynomial())
    :scale(factor) => polynomial.scale(Fraction(factor))
    :neg => polynomial.neg()
    :pow(exponent) => polynomial.pow(exponent)
    :to(form) => polynomial.to(form)
    :with_variables(count) => polynomial.with_variables(count)
  }
}

fn Expected.constant(self, n: Int) -> Written {
  write_out(symmetric.constant(Fraction(n)), @count else open_count)
}

// Sets the spare variables to 0.
fn Expected.fix(edit self, count: Int) {
  var written = Written()
  for exponents, coefficient in @written {
    if exponents[count..].sum() == 0 { written[exponents[..count]] = coefficient }
  }

  @written = written
  @count = count
}

// Takes a step in the model, or returns false if it should be refused.
fn Expected.follow(edit self, step: Step, is_constant: Bool) -> Bool {
  match step {
    :add(operand) | :sub(operand) | :mul(operand) => {
      if operand.count is some(count) {
        if @count is not none and @count != count { return false }
        @fix(count)
      }

      other = operand.polynomial()
      if is_constant and (other.degree() else 0) > 0 { @form = other.form }
      right = write_out(other, @count else open_count)
      @written = match step {
        :add(_) => model.plus(@written, right)
        :sub(_) => model.plus(@written, model.times(right, @constant(-1)))
        else => model.times(@written, right)
      }
    }
    :scale(factor) => @written = model.times(@written, @constant(factor))
    :neg => @written = model.times(@written, @constant(-1))
    :pow(exponent) => {
      var power = @constant(1)
      for _ in 0..exponent { power = model.times(power, @written) }
      @written = power
    }
    :to(form) => @form = form
    :with_variables(count) => {
      if count > (@count else open_count) { return false }
      @fix(count)
    }
  }

  true
}

fn degree_after(step: Step, degree: Int) -> Int {
  match step {
    :mul(other) => degree + (other.polynomial().degree() else 0)
    :pow(exponent) => degree * exponent
    else => degree
  }
}

test "any sequence of calls does what it would with the variables written out" (
  start: Operand,
  steps: Steps,
) {
  set_time_limit(120s)
  var polynomial = start.polynomial()
  var expected = Expected {
    form: start.sample.form,
    count: start.count,
    written: write_out(polynomial, start.count else open_count),
  }

  for step in steps {
    degree = polynomial.degree() else 0
    if degree_after(step, degree) > degree_limit { continue }
    if not expected.follow(step, degree == 0) {
      expect run(polynomial, step) fails :variable_counts_differ(_, _)
      continue
    }

    polynomial = run(polynomial, step)
    expect polynomial.form == expected.form and polynomial.variable_count == expected.count
    expect write_out(polynomial, expected.count else open_count) == expected.written
    expect model.is_tidy(polynomial)
  }
}
