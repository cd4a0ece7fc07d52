// Works out the polynomial that a formula stands for.

import ../symmetric { Polynomial, single }
import ./form { Form }
import ./formula { Formula, Symbol }
import ./fraction { Fraction }
import ./written { Written }

// Reads a formula whose symbols are symmetric already. `text` is only used for errors.
pub fn symmetric_value(node: Formula, text: Str, variable_count: Size?) -> Polynomial {
  match node {
    :number(value) => fixed(symmetric.constant(value), variable_count)
    :symbol(symbol) => fixed(symbol_value(symbol, text), variable_count)
    :power(base, exponent) => symmetric_value(base, text, variable_count).pow(exponent)
    :sum(terms) => {
      var sum = symmetric.constant(Fraction(0))
      for term in terms { sum = sum.add(symmetric_value(term, text, variable_count)) }
      sum
    }
    :product(factors) => {
      var product = symmetric.constant(Fraction(1))
      for factor in factors {
        product = product.mul(symmetric_value(factor, text, variable_count))
      }

      product
    }
    :reciprocal(inside, offset) => {
      divisor = symmetric_value(inside, text, variable_count)
      if divisor.degree() != 0 { fail formula.bad_divisor(text, offset) }
      symmetric.constant(divisor.coefficient([]).inverse())
    }
  }
}

fn fixed(take polynomial: Polynomial, variable_count: Size?) -> Polynomial {
  if variable_count is some(count) { polynomial.with_variables(count) } else { polynomial }
}

fn symbol_value(symbol: Symbol, text: Str) -> Polynomial {
  for form in Form.all {
    index = symbol.name.strip_prefix(form.letter) else continue
    if index.is_empty() and symbol.pattern is some(pattern) { return single(form, pattern) }
    if form != :monomial and symbol.pattern is none and index.to_int() is some(k) {
      return single(form, [k])
    }
  }

  fail formula.error_at(text, symbol.offset, "expected a symbol such as m[2,1], e2 or p3")
}

// Multiplies out a formula whose symbols are variables. `positions` numbers those from 0.
pub fn written_value(node: Formula, text: Str, positions: Map<Text, Int>) -> Written {
  claim if succeeds { result.variable_count == positions.size }

  count = positions.size
  match node {
    :number(value) => Written.constant(count, value)
    :symbol(symbol) => {
      if symbol.pattern is none and positions.get(symbol.name) is some(position) {
        return Written.single(List.filled_by(count, at => Int(at == position)), Fraction(1))
      }

      fail formula.error_at(text, symbol.offset, "expected one of the variables that were listed")
    }
    :power(base, exponent) => written_value(base, text, positions).pow(exponent)
    :sum(terms) => {
      var sum = Written.zero(count)
      for term in terms { sum.add(written_value(term, text, positions)) }
      sum
    }
    :product(factors) => {
      var product = Written.constant(count, Fraction(1))
      for factor in factors {
        product = product.mul(written_value(factor, text, positions))
      }

      product
    }
    :reciprocal(inside, offset) => {
      divisor = written_value(inside, text, positions).to_constant()
      Written.constant(count, divisor?.reciprocal() else fail formula.bad_divisor(text, offset))
    }
  }
}
