// The held links, each with the loop that it fails to close, and the formulas that fail.
import server/backend { User }
import /share/factor { Factor }
import /share/formula { Factors, Formula }
import ./checking { Failure, is_failing }
import ./core/converting { are_factors }
import ./core/failures { Pair }
import ./entry { Clash, Derivation, Entry, Heading, has_all_clashes }
import ./formulas { Summary }
import ./roles { Role }
import ./state { Member, State }

// The one that has waited longest comes first.
export query list(user: User, db: State) -> List<Clash> {
  claim if db.is_valid() { succeeds == (user.role >= Role.researcher.rank()) }
  claim if succeeds {
    every clash in result { clash.is_right(db) }
  }

  // No held link is left out.
  claim if succeeds and db.is_valid() {
    every id: Text { has_all_clashes(result, db, id) }
  }

  member = state.member(user)
  ids = db.quantity_ids(member)
  var found = List<Clash>()
  for done, id in ids {
    invariant every i in 0..done { has_all_clashes(found, db, ids[i]) }

    found.append(Entry(db, member, id).clashes())
  }

  prove if db.is_valid() {
    every id: Text { has_all_clashes(found, db, id) }
  }

  found.sorted_by(clash => clash.held.recorded_at)
}

pub data QuantityChain { quantity: Heading, derivation: Derivation }

// There's a multiplier from `from` to `to` for each term, and a chain for each quantity. If
// `chains` is none, the page asks conversions.between for them when they're wanted.
pub data FailingFormula {
  summary: Summary,
  from: Heading,
  to: Heading,
  multipliers: List<Factor>,
  chains: List<QuantityChain>?,
}

// Long formulas can have 40,000 links in their chains, which take a browser half a minute to draw.
// So once this many have been sent, the later formulas go without.
const links_at_once = 500

// In order of name.
export query failing(user: User, db: State) -> List<FailingFormula> {
  claim if db.is_valid() { succeeds == (user.role >= Role.researcher.rank()) }
  claim if succeeds {
    every it in result { it.is_right(db) }
  }

  // A formula is here exactly when it fails between some two papers.
  claim if succeeds {
    every id: Text {
      result.any(it => it.summary.id == id) == is_failing(db, db.saved_networks(), id)
    }
  }

  member = state.member(user)
  var found = List<FailingFormula>(), links_sent = 0
  all = checking.all_failures(db, member)
  for done, failure in all {
    invariant found.size == done
      and every i, it in found { it.summary.id == all[i].formula_id and it.is_right(db) }

    shown = explained(db, member, failure, has_chains: links_sent < links_at_once)
    if shown.chains is some(chains) { links_sent += chains.sum(it => it.derivation.steps.size) }
    found.push(shown)
  }

  found
}

fn explained(db: State, member: Member, failure: Failure, has_chains: Bool) -> FailingFormula {
  proved require failure.is_right(db)
  claim if db.is_valid() { succeeds }
  claim if succeeds {
    result.summary.id == failure.formula_id and result.is_right(db)
  }

  Pair { from, to, factors } = failure.pair
  checked = db.formula(member, failure.formula_id).formula
  FailingFormula {
    summary: formulas.summary(db, member, failure.formula_id),
    from: entry.paper_heading(db, member, from),
    to: entry.paper_heading(db, member, to),
    multipliers: checked.multipliers(factors),
    chains: if has_chains { chains_of(db, member, checked, from, to) } else { none },
  }
}

fn chains_of(
  db: State,
  member: Member,
  checked: Formula,
  from: Str,
  to: Str,
) -> List<QuantityChain> {
  claim if db.is_valid() and db.saved_paper(from) is not none and db.saved_paper(to) is not none {
    succeeds
  }

  claim if succeeds { are_chains(result, db, checked, from, to) }

  var chains = List<QuantityChain>()
  for id in db.quantity_ids(member) {
    if not checked.has_quantity(id) { continue }
    found = Entry(db, member, id)
    derivation = found.derive(from, to) else panic("a formula only fails where it converts")
    chains.push(QuantityChain { quantity: found.heading(), derivation })
  }

  chains
}

// Every quantity that the formula has is here, with a shortest chain of accepted links.
spec fn are_chains(
  chains: [QuantityChain],
  db: State,
  checked: Formula,
  from: Str,
  to: Str,
) -> Bool {
  (every it in chains {
    checked.has_quantity(it.quantity.id)
      and it.quantity.stands_for(db, it.quantity.id)
      and entry.is_conversion(it.derivation, db, it.quantity.id, from, to)
  })
    and every id: Text {
      if checked.has_quantity(id) and db.saved_quantity(id) is not none {
        chains.any(it => it.quantity.id == id)
      }
    }
}

// The formula fails between these two papers, and these are its terms' multipliers between them.
spec fn FailingFormula.is_right(self, db: State) -> Bool {
  checked = @summary.recorded.formula
  @summary.is_right(db)
    and @from.is_paper(db)
    and @to.is_paper(db)
    and (any factors: Factors {
      are_factors(factors, checked, db.saved_networks(), @from.id, @to.id)
        and checked.is_uneven(factors)
        and checked.has_multipliers(@multipliers, factors)
    })
    and if @chains is some(chains) { are_chains(chains, db, checked, @from.id, @to.id) }
}

export query count(user: User, db: State) -> Int {
  member = state.member(user)
  held = db.quantity_ids(member).sum(id => db.network(member, id).with_status(:held).size)
  held + checking.all_failures(db, member).size
}
