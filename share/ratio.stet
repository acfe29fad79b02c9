// Fractions as a textbook has them, for claims about factors. None of this is compiled.

pub spec data Ratio { top: Int, bottom: Int }

pub spec fn one() -> Ratio { Ratio { top: 1, bottom: 1 } }

// Neither part is zero, so the fraction has a value and an inverse.
pub spec fn Ratio.is_proper(self) -> Bool { @top != 0 and @bottom != 0 }

pub spec fn Ratio.equals(self, other: Ratio) -> Bool { @top * other.bottom == other.top * @bottom }

pub spec fn Ratio.times(self, other: Ratio) -> Ratio {
  claim if @is_proper() and other.is_proper() { result.is_proper() }

  Ratio { top: @top * other.top, bottom: @bottom * other.bottom }
}

pub spec fn Ratio.inverse(self) -> Ratio { Ratio { top: @bottom, bottom: @top } }

pub spec fn Ratio.power(self, exponent: Int) -> Ratio {
  claim if @is_proper() { result.is_proper() } by {
    has_no_zero_power(@top, exponent.abs())
    has_no_zero_power(@bottom, exponent.abs())
  }

  raised = Ratio { top: @top.power(exponent.abs()), bottom: @bottom.power(exponent.abs()) }
  if exponent < 0 { raised.inverse() } else { raised }
}

// ## The laws that the other proofs use

pub proof fn equality_is_transitive(a: Ratio, b: Ratio, c: Ratio) {
  require b.is_proper() and a.equals(b) and b.equals(c)
  claim a.equals(c)
}

pub proof fn equals_compare_alike(a: Ratio, b: Ratio, c: Ratio, d: Ratio) {
  require a.is_proper()
    and b.is_proper()
    and c.is_proper()
    and d.is_proper()
    and a.equals(b)
    and c.equals(d)
  claim a.equals(c) == b.equals(d)

  if a.equals(c) {
    equality_is_transitive(b, a, c)
    equality_is_transitive(b, c, d)
  }

  if b.equals(d) {
    equality_is_transitive(a, b, d)
    equality_is_transitive(a, d, c)
  }
}

pub proof fn equals_multiply(a: Ratio, b: Ratio, c: Ratio, d: Ratio) {
  require a.equals(b) and c.equals(d)
  claim a.times(c).equals(b.times(d))
}

pub proof fn cancel(a: Ratio, b: Ratio, c: Ratio) {
  require c.is_proper() and a.times(c).equals(b.times(c))
  claim a.equals(b)

  prove (c.top * c.bottom) * (a.top * b.bottom - b.top * a.bottom) == 0
}

pub proof fn scale_both_sides(left: Ratio, factor: Ratio, right: Ratio, change: Ratio) {
  require left.equals(factor.times(right))
  claim left.times(change).equals(factor.times(right.times(change)))
}

pub proof fn division_undoes(quotient: Ratio, a: Ratio, inverse: Ratio, b: Ratio) {
  require a.is_proper() and b.is_proper() and inverse.is_proper() and quotient.is_proper()
  require inverse.equals(b.inverse()) and quotient.equals(a.times(inverse))
  claim quotient.times(b).equals(a) and quotient.equals(one()) == a.equals(b)

  equals_multiply(a, a, inverse, b.inverse())
  equality_is_transitive(quotient, a.times(inverse), a.times(b.inverse()))
  prove quotient.times(b).equals(a)
  if a.equals(b) {
    equality_is_transitive(quotient.times(b), a, b)
    cancel(quotient, one(), b)
  }

  if quotient.equals(one()) { equality_is_transitive(a, quotient.times(b), b) }
}

pub proof fn has_no_zero_power(base: Int, count: Int) {
  claim if base != 0 { base.power(count) != 0 }
}

pub proof fn one_stays_one(count: Int) { claim Int(1).power(count) == 1 }

pub proof fn powers_multiply(whole: Ratio, a: Ratio, b: Ratio, exponent: Int) {
  require whole.equals(a.times(b))
  claim whole.power(exponent).equals(a.power(exponent).times(b.power(exponent)))

  count = exponent.abs()
  power_of_product(a.top, b.top, count)
  power_of_product(a.bottom, b.bottom, count)
  power_of_product(whole.top, a.bottom * b.bottom, count)
  power_of_product(a.top * b.top, whole.bottom, count)
}

pub proof fn products_regroup(x: Ratio, a: Ratio, b: Ratio, y: Ratio, c: Ratio, d: Ratio) {
  require x.equals(a.times(b)) and y.equals(c.times(d))
  claim x.times(y).equals(a.times(c).times(b.times(d)))

  equals_multiply(x, a.times(b), y, c.times(d))
}

pub proof fn multiplier_is_unique(whole: Ratio, part: Ratio, first: Ratio, second: Ratio) {
  require whole.is_proper()
    and part.is_proper()
    and first.is_proper()
    and whole.equals(part.times(first))
  claim whole.equals(part.times(second)) == first.equals(second)

  if whole.equals(part.times(second)) {
    equality_is_transitive(part.times(first), whole, part.times(second))
    cancel(first, second, part)
  }

  if first.equals(second) {
    equals_multiply(part, part, first, second)
    equality_is_transitive(whole, part.times(first), part.times(second))
  }
}
