// The held links, each with the loop that it fails to close, and the formulas that fail.
import server/backend { User }
import /share/factor { Factor }
import /share/formula { Factors }
import ./checking { Failure }
import ./entry { Clash, Derivation, Entry, Heading, has_all_clashes }
import ./formulas { Summary }
import ./roles { Role }
import ./state { Member, State }

// The one that has waited longest comes first.
export query list(user: User, db: State) -> List<Clash> {
  claim if db.is_valid() { succeeds == (user.role >= Role.researcher.rank()) }
  claim if succeeds {
    every clash in result { clash.is_right(db) }
  }

  // No held link is left out.
  claim if succeeds and db.is_valid() {
    every id: Text { has_all_clashes(result, db, id) }
  }

  member = state.member(user)
  ids = db.quantity_ids(member)
  var found = List<Clash>()
  for done, id in ids {
    invariant every i in 0..done { has_all_clashes(found, db, ids[i]) }

    found.append(Entry(db, member, id).clashes())
  }

  prove if db.is_valid() {
    every id: Text { has_all_clashes(found, db, id) }
  }

  found.sorted_by(clash => clash.held.recorded_at)
}

pub data QuantityChain { quantity: Heading, derivation: Derivation }

// `from` and `to` are two papers' names. There's a multiplier between those for each term, and a
// chain for each quantity.
pub data FailingFormula {
  summary: Summary,
  from: Text,
  to: Text,
  multipliers: List<Factor>,
  chains: List<QuantityChain>,
}

// In order of name.
export query failing(user: User, db: State) -> List<FailingFormula> {
  member = state.member(user)
  checking.all_failures(db, member).map(it => explained(db, member, it))
}

fn explained(db: State, member: Member, failure: Failure) -> FailingFormula {
  checking.Pair { from, to } = failure.pair
  summary = formulas.summary(db, member, failure.formula_id)
  checked = summary.recorded.formula
  var chains = List<QuantityChain>(), factors = Factors()
  for id in db.quantity_ids(member).filter(it => checked.has_quantity(it)) {
    found = Entry(db, member, id)
    derivation = found.derive(from, to) else panic("a formula only fails where it converts")
    factors[id] = derivation.equation.factor
    chains.push(QuantityChain { quantity: found.heading(), derivation })
  }

  FailingFormula {
    summary,
    from: formulas.paper_name(db, member, from),
    to: formulas.paper_name(db, member, to),
    multipliers: checked.terms().map(term => term.multiplier(factors)),
    chains,
  }
}

export query count(user: User, db: State) -> Int {
  member = state.member(user)
  held = db.quantity_ids(member).sum(id => db.network(member, id).with_status(:held).size)
  held + checking.all_failures(db, member).size
}
