// Converting between two papers.
import server/backend { User }
import /share/formula { Factors }
import ./entry { Derivation, Entry, Heading }
import ./roles { Role }
import ./state { Member, State }

// `derivation` gives the quantity in the first paper in terms of the second's. `disputed_by` has
// the numbers of the held links that could change its factor, if they were let in. `failing` has
// the quantity's formulas that fail between the two papers.
pub data Conversion {
  quantity: Heading,
  derivation: Derivation,
  disputed_by: List<Int>,
  failing: List<Heading> = [],
}

// `unconnected` has the quantities for which no accepted links join the two papers.
pub data Dictionary { conversions: List<Conversion> = [], unconnected: List<Heading> = [] }

// Returns none until two different papers have been chosen.
export query between(user: User, db: State, from: Text, to: Text) -> Dictionary? {
  claim if db.is_valid() { succeeds == (user.role >= Role.researcher.rank()) }
  claim if succeeds {
    (result is not none)
      == (from != to and db.saved_paper(from) is not none and db.saved_paper(to) is not none)
  }

  // Every quantity is either converted or listed as unconnected, and rightly.
  claim if succeeds and result is some(dictionary) {
    dictionary.is_right(db, from, to) and every id: Text {
      if db.saved_quantity(id) is not none { dictionary.lists(id) }
    }
  }

  member = state.member(user)
  if from == to or not db.has_paper(member, from) or not db.has_paper(member, to) { return none }
  dictionary_for(db, member, from, to)
}

// The two papers may be the same, and then every factor is one.
pub fn dictionary_for(db: State, member: Member, from: Str, to: Str) -> Dictionary {
  claim if db.is_valid() and db.saved_paper(from) is not none and db.saved_paper(to) is not none {
    succeeds
  }

  claim if succeeds {
    result.is_right(db, from, to) and every id: Text {
      if db.saved_quantity(id) is not none { result.lists(id) }
    }
  }

  var dictionary = Dictionary {}
  for id in db.quantity_ids(member) {
    found = Entry(db, member, id)
    match found.derive(from, to) {
      some(derivation) => dictionary.conversions.push(conversion(found, derivation))
      none => dictionary.unconnected.push(found.heading())
    }
  }

  name_failing_formulas(db, member, edit dictionary)
  dictionary
}

fn name_failing_formulas(db: State, member: Member, edit dictionary: Dictionary) {
  claim succeeds and dictionary.has_the_factors_of(old dictionary)

  factors = dictionary.factors()
  for id in db.formula_ids(member) {
    invariant dictionary.has_the_factors_of(old dictionary)

    saved = db.formula(member, id)
    if not (saved.holds_everywhere and saved.formula.fails_by(factors)) { continue }
    for edit it in dictionary.conversions {
      if saved.formula.has_quantity(it.quantity.id) {
        it.failing.push(Heading { id, name: saved.name })
      }
    }
  }
}

pub fn Dictionary.factors(self) -> Factors {
  claim every id: Text {
    match result.get(id) {
      some(found) =>
        @conversions.any(it => it.quantity.id == id and it.derivation.equation.factor == found)
      none => not @conversions.any(it => it.quantity.id == id)
    }
  }

  Map.of(@conversions, it => (it.quantity.id, it.derivation.equation.factor))
}

pub spec fn Dictionary.is_right(self, db: State, from: Str, to: Str) -> Bool {
  (every it in @conversions {
    it.quantity.stands_for(db, it.quantity.id)
      and entry.is_conversion(it.derivation, db, it.quantity.id, from, to)
  })
    and every it in @unconnected {
      it.stands_for(db, it.id) and entry.is_conversion(none, db, it.id, from, to)
    }
}

spec fn Dictionary.has_the_factors_of(self, other: Dictionary) -> Bool {
  @unconnected == other.unconnected
    and @conversions.size == other.conversions.size
    and every i, it in @conversions {
      it.quantity == other.conversions[i].quantity
        and it.derivation == other.conversions[i].derivation
    }
}

pub spec fn Dictionary.lists(self, quantity_id: Str) -> Bool {
  @conversions.any(it => it.quantity.id == quantity_id)
    or @unconnected.any(it => it.id == quantity_id)
}

fn conversion(found: Entry, derivation: Derivation) -> Conversion {
  used = derivation.steps.map(step => Size(step.link.number - 1))
  Conversion {
    quantity: found.heading(),
    derivation,
    disputed_by: found.network.disputes_of(used).map(entry.number_of),
  }
}
