// Parses arithmetic on numbers and symbols. What the symbols mean is up to the caller.

import scan { ParseError, Scanner }
import unicode
import ./fraction { Fraction }

// A name such as `x` or `e2`, or a name with a pattern, such as `m[2,1]`.
pub data Symbol { name: Text, pattern: List<Int>?, offset: Size }

pub type Formula =
  | number(Fraction)
  | symbol(Symbol)
  | sum(List<Formula>)
  | product(List<Formula>)
  | power(Formula, Int)
  | reciprocal(Formula, Size)  // This has the divisor's offset.

const digits = ascii_set("0123456789")
const number_characters = ascii_set("0123456789.")

// Parentheses are parsed by recursion, so their depth has to fit on the stack.
const max_nesting = 500

pub fn parse(text: Str) -> Formula fails ParseError {
  var input = scan.new(text)
  formula = parse_sum(edit input) catch TooDeep {} {
    fail input.error("parentheses can't be nested more than {max_nesting} deep")
  }

  input.expect_end()
  formula
}

fn parse_sum(edit input: Scanner) -> Formula {
  max_depth max_nesting + 1
  claim input.remaining() <= (old input).remaining()

  var terms: List<Formula> = [parse_product(edit input)]
  loop {
    if input.eat_token("+") {
      terms.push(parse_product(edit input))
    } else if input.eat_token("-") {
      terms.push(negated(parse_product(edit input)))
    } else {
      return :sum(terms)
    }
  }
}

fn negated(take formula: Formula) -> Formula { :product([:number(Fraction(-1)), formula]) }

fn parse_product(edit input: Scanner) -> Formula {
  claim input.remaining() <= (old input).remaining()

  var factors: List<Formula> = [parse_factor(edit input)]
  loop {
    if input.eat_token("*") {
      factors.push(parse_factor(edit input))
    } else if input.eat_token("/") {
      offset = token_offset(edit input)
      factors.push(:reciprocal(parse_factor(edit input), offset))
    } else {
      return :product(factors)
    }
  }
}

// A sign applies after a power, so -x^2 is -(x^2).
fn parse_factor(edit input: Scanner) -> Formula {
  claim input.remaining() <= (old input).remaining()

  is_negative = not input.eat_token("+") and input.eat_token("-")
  var factor = parse_atom(edit input)
  if input.eat_token("^") { factor = :power(factor, parse_exponent(edit input)) }
  if is_negative { negated(factor) } else { factor }
}

fn parse_atom(edit input: Scanner) -> Formula {
  claim input.remaining() <= (old input).remaining()

  if input.eat_token("(") {
    inside = parse_sum(edit input)
    input.expect_token(")")
    return inside
  }

  offset = token_offset(edit input)
  number = input.eat_while(number_characters)
  if not number.is_empty() {
    return :number(Fraction.parse(number) else fail input.error_at(offset, "expected a number"))
  }

  name = input.eat_chars_while(is_name_character)
  if name.is_empty() { fail input.error("expected a number, a name or \"(\"") }

  pattern = if input.eat_token("[") { some(parse_pattern(edit input)) } else { none }
  :symbol(Symbol { name, pattern, offset })
}

fn is_name_character(c: Char) -> Bool { unicode.is_letter(c) or c.is_digit() or c == '_' }

// Says whether a formula would read this text as one name.
pub fn is_name(text: Str) -> Bool {
  text.get(0) is some(first) and not digits.has(first) and text.chars.all(is_name_character)
}

// Reads what follows a "[".
fn parse_pattern(edit input: Scanner) -> List<Int> {
  claim input.remaining() <= (old input).remaining()

  var parts: List<Int> = [parse_exponent(edit input)]
  while input.eat_token(",") { parts.push(parse_exponent(edit input)) }
  input.expect_token("]")
  parts
}

fn parse_exponent(edit input: Scanner) -> Int {
  claim input.remaining() <= (old input).remaining()

  offset = token_offset(edit input)
  written = input.eat_while(digits)
  if written.is_empty() {
    fail input.error("expected a whole number that isn't negative")
  }

  written.to_int() else fail input.error_at(offset, "this number is too large")
}

fn token_offset(edit input: Scanner) -> Size {
  _ = input.skip_to_token()
  input.offset()
}

// Returns an error about a part of `text` that has already been parsed.
pub fn error_at(text: Str, offset: Size, message: Str) -> ParseError {
  scan.new(text).error_at(offset, message)
}

pub fn bad_divisor(text: Str, offset: Size) -> ParseError {
  error_at(text, offset, "a divisor has to be a number that isn't zero")
}
