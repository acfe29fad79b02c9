// A formula's two sides, and what becomes of them in another paper's conventions.
part formula_meaning

import ./factor { Factor, Product }
import ./ratio { Ratio }

pub const max_terms = 6
pub const max_quantities = 4

pub type Exponent = Int
  where -9 <= it <= 9 and it != 0, "Enter a whole power from -9 to 9, but not 0."

// `quantity` is an id.
pub data Power { quantity: Text, exponent: Exponent }

pub type Powers = List<Power>
  where it.size <= max_quantities and Set.of(it.map(power => copy power.quantity)).size == it.size,
    "A term can have up to four quantities, and each only once."

// `fixed` is TeX that's the same in every paper.
pub data Term { coefficient: Factor, fixed: Text?, powers: Powers }

// An empty side is 0. A form sends one whose terms are still as they were typed.
pub type Side<T> = List<T> where it.size <= max_terms, "A side can have up to six terms."

pub data Formula { left: Side<Term>, right: Side<Term> }

// By quantity id. The quantity in one paper equals its factor times the quantity in another.
pub type Factors = Map<Text, Factor>

pub fn Formula.terms(self) -> List<Term> { @left + @right }

pub fn Formula.has_any_quantity(self) -> Bool {
  @left.any(term => not term.powers.is_empty()) or @right.any(term => not term.powers.is_empty())
}

pub fn Formula.has_quantity(self, id: Str) -> Bool {
  @left.any(term => term.has_quantity(id)) or @right.any(term => term.has_quantity(id))
}

pub fn Term.has_quantity(self, id: Str) -> Bool { @powers.any(power => power.quantity == id) }

// Their ids, in the order that they first appear.
pub fn Formula.quantities(self) -> Set<Text> {
  claim every id: Text { result.has(id) == @has_quantity(id) }

  var ids = Set<Text>()
  terms = @terms()
  for done, term in terms {
    invariant every id: Text { ids.has(id) == terms[..done].any(it => it.has_quantity(id)) }

    spec before = ids
    for at, power in term.powers {
      invariant every id: Text {
        ids.has(id) == (before.has(id) or term.powers[..at].any(it => it.quantity == id))
      }

      ids.add(power.quantity)
    }
  }

  ids
}

// What the term's coefficient is multiplied by. There has to be a factor for each of its
// quantities.
pub fn Term.multiplier(self, factors: Factors) -> Product {
  claim result.value().equals(multiplier_of(@powers, factors))

  var product = Product.one()
  for done, power in @powers {
    invariant product.value().equals(multiplier_of(@powers[..done], factors))

    raised = factors[power.quantity].power(power.exponent)
    proof ratio.equals_multiply(
      product.value(),
      multiplier_of(@powers[..done], factors),
      raised.value(),
      factor_in(factors, power.quantity).power(power.exponent),
    )
    product = product.times(raised)
  }

  product
}

// There's one for each term, in order.
pub fn Formula.multipliers(self, factors: Factors) -> List<Factor> {
  claim @has_multipliers(result, factors)

  @terms().map(term => {
    product = term.multiplier(factors)
    multiplier = product.to_factor()
    proof ratio.equality_is_transitive(
      multiplier.value(),
      product.value(),
      multiplier_of(term.powers, factors),
    )
    multiplier
  })
}

pub fn Formula.converts_by(self, factors: Factors) -> Bool {
  claim result == every id: Text {
    if @has_quantity(id) { factors.has(id) }
  }

  @quantities().all(id => factors.has(id))
}

// Whether all its quantities convert, and its terms aren't all multiplied by the same number. This
// answers for one pair of papers, whose factors a conversion already has. Asking it of every pair
// would be too slow for Clashes, so `first_pair` in src/core/failures.stet searches in its own way.
// The two agree, since both are proved to go by `is_uneven`.
pub fn Formula.fails_by(self, factors: Factors) -> Bool {
  claim result == (@converts_by(factors) and @is_uneven(factors))

  if not @converts_by(factors) { return false }
  multipliers = @terms().map(term => term.multiplier(factors))
  spec terms = @left + @right
  prove every i, it in multipliers {
    it.value().equals(multipliers[0].value())
      == multiplier_of(terms[i].powers, factors).equals(multiplier_of(terms[0].powers, factors))
  } by {
    ratio.equals_compare_alike(
      it.value(),
      multiplier_of(terms[i].powers, factors),
      multipliers[0].value(),
      multiplier_of(terms[0].powers, factors),
    )
  }

  multipliers.any(it => not it.equals(multipliers[0]))
}

// Returns none if any of its quantities has no factor.
pub fn Formula.converted(self, factors: Factors) -> Formula? {
  claim (result is not none) == every id: Text {
    if @has_quantity(id) { factors.has(id) }
  }

  claim if result is some(found) { found.is_converted_from(self, factors) }

  if not @converts_by(factors) { return none }
  Formula {
    left: @left.map(term => term.converted(factors)),
    right: @right.map(term => term.converted(factors)),
  }
}

fn Term.converted(self, factors: Factors) -> Term {
  claim result.is_converted_from(self, factors)

  multiplier = @multiplier(factors)
  product = multiplier.times(@coefficient)
  coefficient = product.to_factor()
  spec was = @coefficient.value()
  proof ratio.equals_multiply(multiplier.value(), multiplier_of(@powers, factors), was, was)
  proof ratio.equality_is_transitive(
    coefficient.value(),
    product.value(),
    multiplier_of(@powers, factors).times(was),
  )
  Term { ..self, coefficient }
}
