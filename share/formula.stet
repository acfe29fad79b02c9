// A formula's two sides, and what becomes of them in another paper's conventions.
import ./factor { Factor, Product }

pub const max_terms = 6
pub const max_quantities = 4

pub type Exponent = Int
  where -9 <= it <= 9 and it != 0, "Enter a whole power from -9 to 9, but not 0."

// `quantity` is an id.
pub data Power { quantity: Text, exponent: Exponent }

pub type Powers = List<Power>
  where it.size <= max_quantities and Set.of(it.map(power => copy power.quantity)).size == it.size,
    "A term can have up to four quantities, and each only once."

// `fixed` is TeX that's the same in every paper.
pub data Term { coefficient: Factor, fixed: Text?, powers: Powers }

// An empty side is 0.
pub type Side = List<Term> where it.size <= max_terms, "A side can have up to six terms."

pub data Formula { left: Side, right: Side }

// By quantity id. The quantity in one paper equals its factor times the quantity in another.
pub type Factors = Map<Text, Factor>

pub fn Formula.terms(self) -> List<Term> { @left + @right }

pub fn Formula.has_quantity(self, id: Str) -> Bool {
  @left.any(term => term.has_quantity(id)) or @right.any(term => term.has_quantity(id))
}

pub fn Term.has_quantity(self, id: Str) -> Bool { @powers.any(power => power.quantity == id) }

// Their ids, in the order that they first appear.
pub fn Formula.quantities(self) -> Set<Text> {
  var ids = Set<Text>()
  for term in @terms() {
    for power in term.powers { ids.add(power.quantity) }
  }

  ids
}

// What the term's coefficient is multiplied by. There has to be a factor for each of its
// quantities.
pub fn Term.multiplier(self, factors: Factors) -> Product {
  var product = Product.one()
  for power in @powers {
    product = product.times(factors[power.quantity].power(power.exponent))
  }

  product
}

pub fn Formula.converts_by(self, factors: Factors) -> Bool {
  @quantities().all(id => factors.has(id))
}

// Whether all its quantities convert, and its terms aren't all multiplied by the same number.
pub fn Formula.fails_by(self, factors: Factors) -> Bool {
  if not @converts_by(factors) { return false }
  multipliers = @terms().map(term => term.multiplier(factors))
  multipliers.any(it => not it.equals(multipliers[0]))
}

// Returns none if any of its quantities has no factor.
pub fn Formula.converted(self, factors: Factors) -> Formula? {
  if not @converts_by(factors) { return none }
  Formula {
    left: @left.map(term => term.converted(factors)),
    right: @right.map(term => term.converted(factors)),
  }
}

fn Term.converted(self, factors: Factors) -> Term {
  Term { ..self, coefficient: @multiplier(factors).times(@coefficient).to_factor() }
}
