// A factor is an exact fraction that isn't zero, of any size.
part factor_text

import big { Integer, Nat }
import ./ratio { Ratio }

// The denominator is positive. Each factor is put in lowest terms, though no proof depends on that.
pub type Factor { numerator: Integer, denominator: Integer }
  claim @numerator.value() != 0 and @denominator.value() > 0

// The fraction that this factor stands for, for claims.
pub spec fn Factor.value(self) -> Ratio {
  claim result.is_proper()

  Ratio { top: @numerator.value(), bottom: @denominator.value() }
}

pub fn Factor.one() -> Factor {
  claim result.value() == ratio.one()

  Factor { numerator: Integer.from_int(1), denominator: Integer.from_int(1) }
}

pub fn Factor.times(self, other: Factor) -> Factor {
  claim result.value().equals(@value().times(other.value()))

  reduced(@numerator.mul(other.numerator), @denominator.mul(other.denominator))
}

pub fn Factor.inverse(self) -> Factor {
  claim result.value().equals(@value().inverse())

  if @is_negative() {
    Factor { numerator: @denominator.neg(), denominator: @numerator.neg() }
  } else {
    Factor { numerator: @denominator, denominator: @numerator }
  }
}

pub fn Factor.divided_by(self, other: Factor) -> Factor {
  claim result.value().times(other.value()).equals(@value())
  claim result.value().equals(ratio.one()) == @value().equals(other.value())

  inverse = other.inverse()
  quotient = @times(inverse)
  proof ratio.division_undoes(quotient.value(), @value(), inverse.value(), other.value())
  quotient
}

// A power of a fraction in lowest terms has nothing to cancel.
pub fn Factor.power(self, exponent: Int) -> Factor {
  claim result.value().equals(@value().power(exponent))

  count = exponent.abs()
  proof powers_agree(@numerator.value(), count)
  proof powers_agree(@denominator.value(), count)
  proof ratio.has_no_zero_power(@numerator.value(), count)
  raised = Factor { numerator: @numerator.pow(count), denominator: @denominator.pow(count) }
  if exponent < 0 { raised.inverse() } else { raised }
}

proof fn powers_agree(base: Int, count: Int) { claim big.power(base, count) == base.power(count) }

pub fn Factor.equals(self, other: Factor) -> Bool {
  claim result == @value().equals(other.value())

  @numerator.mul(other.denominator).compare(other.numerator.mul(@denominator)) == 0
}

pub fn Factor.is_one(self) -> Bool { @equals(Factor.one()) }
pub fn Factor.is_negative(self) -> Bool { @numerator.negative }

// The digits above the line, and those below it unless the factor is a whole number.
pub fn Factor.digits(self) -> (Text, Text?) {
  below = @denominator.decimal()
  (@numerator.magnitude.decimal(), if below == "1" { none } else { below })
}

fn reduced(numerator: Integer, denominator: Integer) -> Factor {
  proved require numerator.value() != 0 and denominator.value() > 0
  claim result.value().equals(Ratio { top: numerator.value(), bottom: denominator.value() })

  common = numerator.magnitude.gcd(denominator.magnitude).to_integer()
  Factor {
    numerator: divided_exactly(numerator, common),
    denominator: divided_exactly(denominator, common),
  }
}

fn divided_exactly(number: Integer, divisor: Integer) -> Integer {
  claim result.value() * divisor.value() == number.value()

  division = number.div_rem_truncated(divisor) else panic("a common divisor isn't zero")
  if not division.remainder.is_zero() { panic("a common divisor leaves no remainder") }
  division.quotient
}

// ## Products

// A fraction that isn't in lowest terms yet. Cancelling takes far longer than multiplying, and two
// products can be compared without it.
pub type Product { uncancelled: Factor }

pub spec fn Product.value(self) -> Ratio {
  claim result.is_proper()

  @uncancelled.value()
}

pub fn Product.one() -> Product { Product { uncancelled: Factor.one() } }

pub fn Product.times(self, other: Factor) -> Product {
  claim result.value() == @value().times(other.value())

  Product {
    uncancelled: Factor {
      numerator: @uncancelled.numerator.mul(other.numerator),
      denominator: @uncancelled.denominator.mul(other.denominator),
    },
  }
}

pub fn Product.divided_by(self, other: Product) -> Product {
  claim result.value().equals(@value().times(other.value().inverse()))

  @times(other.uncancelled.inverse())
}

pub fn Product.equals(self, other: Product) -> Bool {
  claim result == @value().equals(other.value())

  @uncancelled.equals(other.uncancelled)
}

pub fn Product.to_factor(self) -> Factor {
  reduced(@uncancelled.numerator, @uncancelled.denominator)
}

// ## As text

// A factor is saved and sent as text such as "-3/4".
pub Factor is Shown, FromText {
  fn text(self) -> Text {
    claim spells(result, @value())

    (above, below) = @digits()
    sign = if @is_negative() { "-" } else { "" }
    if below is some(digits) { "{sign}{above}/{digits}" } else { "{sign}{above}" }
  }

  // A long chain's factor may have any number of digits. What people type goes through `parse`.
  fn read(text: Str) -> Factor? { parse(text, max_digits: text.size) }
}

// The text is this fraction written plainly, such as "-3/4", "6/8" or "2".
pub spec fn spells(text: [u8], fraction: Ratio) -> Bool {
  Ratio { top, bottom } = fraction
  text == signed_decimal(top) + "/" + signed_decimal(bottom)
    or (bottom == 1 and text == signed_decimal(top))
}

pub spec fn has_few_digits(fraction: Ratio, max_digits: Int) -> Bool {
  decimal(fraction.top.abs()).size <= max_digits
    and decimal(fraction.bottom.abs()).size <= max_digits
}

// Reads a whole number or a fraction, with any spaces, and with a minus sign copied from a PDF.
pub fn parse(text: Str, max_digits: Size = 12) -> Factor? {
  claim every meant: Factor {
    if spells(text, meant.value()) and has_few_digits(meant.value(), max_digits) {
      result is some(parsed) and parsed.value().equals(meant.value())
    }
  } by {
    splits_at_the_line(text, meant.value())
  }

  (above, below) = text.replace("−", "-").cut('/')
  numerator = try parse_part(above, max_digits)
  denominator = try parse_part(below else "1", max_digits)
  if numerator.is_zero() or denominator.is_zero() or denominator.negative { return none }
  reduced(numerator, denominator)
}

// A space between digits is refused, so that "1 1/2" isn't read as 11/2.
fn parse_part(text: Str, max_digits: Size) -> Integer? {
  claim every meant: Integer {
    if text == signed_decimal(meant.value()) and decimal(meant.value().abs()).size <= max_digits {
      result is some(parsed) and parsed.value() == meant.value()
    }
  } by {
    has_no_spaces(meant.value())
    has_no_spaces(meant.value().abs())
  }

  trimmed = text.trim()
  is_negative = trimmed.starts_with("-")
  digits = trimmed.strip_prefix(if is_negative { "-" } else { "+" }) else trimmed
  Integer.from_sign_and_magnitude(is_negative, try Nat.parse_decimal(digits.trim(), max_digits))
}
