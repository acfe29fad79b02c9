// What it means to convert a formula, and the proofs that it still says the same and converts back.
// None of this is compiled.
part of formula

pub spec fn factor_in(factors: Factors, quantity: Str) -> Ratio {
  claim result.is_proper()

  if factors.get(quantity) is some(found) { found.value() } else { ratio.one() }
}

// The product of each quantity's factor to its power.
pub spec fn multiplier_of(powers: [Power], factors: Factors) -> Ratio {
  claim result.is_proper()

  last = powers.last() else return ratio.one()
  multiplier_of(powers[..powers.size - 1], factors)
    .times(factor_in(factors, last.quantity).power(last.exponent))
}

pub spec fn Term.is_converted_from(self, was: Term, factors: Factors) -> Bool {
  @fixed == was.fixed
    and @powers == was.powers
    and @coefficient.value()
      .equals(multiplier_of(was.powers, factors).times(was.coefficient.value()))
}

// Each term keeps its side and its place.
pub spec fn Formula.is_converted_from(self, was: Formula, factors: Factors) -> Bool {
  @left.size == was.left.size
    and @right.size == was.right.size
    and (every i, term in @left { term.is_converted_from(was.left[i], factors) })
    and every i, term in @right { term.is_converted_from(was.right[i], factors) }
}

pub spec fn Formula.has_multipliers(self, multipliers: [Factor], factors: Factors) -> Bool {
  terms = @left + @right
  multipliers.size == terms.size
    and every i, it in multipliers { it.value().equals(multiplier_of(terms[i].powers, factors)) }
}

// Its terms aren't all multiplied by the same number.
pub spec fn Formula.is_uneven(self, factors: Factors) -> Bool {
  terms = @left + @right
  any term in terms {
    not multiplier_of(term.powers, factors).equals(multiplier_of(terms[0].powers, factors))
  }
}

// For each of these quantities, its fraction in `whole` is the product of those in the other two.
pub spec fn are_products(powers: [Power], whole: Factors, a: Factors, b: Factors) -> Bool {
  every it in powers {
    factor_in(whole, it.quantity).equals(factor_in(a, it.quantity).times(factor_in(b, it.quantity)))
  }
}

// What the term comes to if its quantities have these values, apart from its fixed TeX.
spec fn Term.value_at(self, values: Factors) -> Ratio {
  multiplier_of(@powers, values).times(@coefficient.value())
}

// Whatever values the chosen paper gives the quantities, a converted term comes to just what the
// recorded one does in its source. So no sign is lost, and no factor is upside down.
pub proof fn a_term_keeps_its_value(
  was: Term,
  now: Term,
  factors: Factors,
  in_source: Factors,
  in_chosen: Factors,
) {
  require now.is_converted_from(was, factors)
    and are_products(was.powers, in_source, factors, in_chosen)
  claim now.value_at(in_chosen).equals(was.value_at(in_source))

  multipliers_multiply(was.powers, in_source, factors, in_chosen)
  (by, chosen) = (multiplier_of(was.powers, factors), multiplier_of(was.powers, in_chosen))
  recorded = was.coefficient.value()
  ratio.equals_multiply(chosen, chosen, now.coefficient.value(), by.times(recorded))
  ratio.equals_multiply(by.times(chosen), multiplier_of(was.powers, in_source), recorded, recorded)
  ratio.equality_is_transitive(
    now.value_at(in_chosen),
    by.times(chosen).times(recorded),
    was.value_at(in_source),
  )
}

spec fn Term.says_the_same(self, other: Term) -> Bool {
  @fixed == other.fixed
    and @powers == other.powers
    and @coefficient.value().equals(other.coefficient.value())
}

pub spec fn Formula.says_the_same(self, other: Formula) -> Bool {
  @left.size == other.left.size
    and @right.size == other.right.size
    and (every i, term in @left { term.says_the_same(other.left[i]) })
    and every i, term in @right { term.says_the_same(other.right[i]) }
}

// Converting by some factors, and then by their inverses, gives the formula that was recorded.
pub proof fn inverses_convert_back(
  recorded: Formula,
  there: Formula,
  again: Formula,
  out: Factors,
  home: Factors,
) {
  require there.is_converted_from(recorded, out) and again.is_converted_from(there, home)
  require every id: Text {
    if recorded.has_quantity(id) {
      factor_in(out, id).times(factor_in(home, id)).equals(ratio.one())
    }
  }

  claim again.says_the_same(recorded)

  prove every i, term in again.left { term.says_the_same(recorded.left[i]) } by {
    a_term_converts_back(recorded.left[i], there.left[i], term, out, home)
  }

  prove every i, term in again.right { term.says_the_same(recorded.right[i]) } by {
    a_term_converts_back(recorded.right[i], there.right[i], term, out, home)
  }
}

// ## Lemmas

pub proof fn multipliers_multiply(powers: [Power], whole: Factors, a: Factors, b: Factors) {
  require are_products(powers, whole, a, b)
  claim multiplier_of(powers, whole)
    .equals(multiplier_of(powers, a).times(multiplier_of(powers, b)))

  if powers.last() is some(last) {
    (earlier, id, exponent) = (powers[..powers.size - 1], last.quantity, last.exponent)
    multipliers_multiply(earlier, whole, a, b)
    ratio.powers_multiply(factor_in(whole, id), factor_in(a, id), factor_in(b, id), exponent)
    ratio.products_regroup(
      multiplier_of(earlier, whole),
      multiplier_of(earlier, a),
      multiplier_of(earlier, b),
      factor_in(whole, id).power(exponent),
      factor_in(a, id).power(exponent),
      factor_in(b, id).power(exponent),
    )
  }
}

proof fn a_term_converts_back(
  recorded: Term,
  there: Term,
  again: Term,
  out: Factors,
  home: Factors,
) {
  require there.is_converted_from(recorded, out) and again.is_converted_from(there, home)
  require every it in recorded.powers {
    factor_in(out, it.quantity).times(factor_in(home, it.quantity)).equals(ratio.one())
  }

  claim again.says_the_same(recorded)

  // If every quantity is one in the source, the recorded term comes to its own coefficient.
  a_term_keeps_its_value(recorded, there, out, Factors(), home)
  no_factors_multiply_by_one(recorded.powers)
  ratio.equality_is_transitive(
    again.coefficient.value(),
    there.value_at(home),
    recorded.value_at(Factors()),
  )
}

proof fn no_factors_multiply_by_one(powers: [Power]) {
  claim multiplier_of(powers, Factors()) == ratio.one()

  if powers.last() is some(last) {
    no_factors_multiply_by_one(powers[..powers.size - 1])
    ratio.one_stays_one(last.exponent.abs())
  }
}
