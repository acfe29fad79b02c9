// Checks the links against the formulas that are meant to hold in every paper.
part checking_meaning

import /share/formula { Factors, Formula }
import ./core/charts { Chart }
import ./core/converting { are_factors, links_in }
import ./core/failures { Charts, Pair, are_charted, fails_between }
import ./core/network { Network }
import ./entry { Heading }
import ./state { Member, RecordedFormula, State }

// Charts each quantity once, however many formulas have it. `networks` has the links that it goes
// by, which are the saved ones unless it's foretelling a retirement.
pub type Checker {
  pub readonly db: read State,
  member: read Member,
  papers: List<Text>,
  atlas: Charts,
  pub readonly networks: ProofOnly<SpecMap<Text, Network>>,
}
  claim every id: Text { @papers.has(id) == (@db.saved_paper(id) is not none) }
  claim every id: Text {
    match @atlas.get(id) {
      some(chart) => chart.describes(links_in(@networks, id))
      none => links_in(@networks, id) == @db.saved_links(id)
    }
  }

pub fn Checker.new(db: State, member: Member) -> Checker {
  claim identical(result.db, db) and identical(result.networks, db.saved_networks())

  Checker {
    db,
    member,
    papers: db.paper_ids(member),
    atlas: Charts(),
    networks: proof_only(db.saved_networks()),
  }
}

// From now on it goes by these links for the quantity.
fn Checker.suppose(edit self, quantity_id: Str, supposed: Network) {
  claim identical(@db, old @db)
    and identical(@networks, (old @networks).with_entry(quantity_id, supposed))

  @atlas[quantity_id] = Chart(supposed)
  @networks = proof_only(@networks.with_entry(quantity_id, supposed))
}

// Returns the alphabetically first two papers between which the formula fails, if there are any.
pub fn Checker.failure_of(edit self, recorded: RecordedFormula) -> Pair? {
  claim identical(@db, old @db) and identical(@networks, old @networks)
  claim (result is not none) == fails_somewhere(recorded, @db, @networks)
  claim if result is some(pair) { is_failure(pair, recorded.formula, @db, @networks) }

  if not recorded.holds_everywhere { return none }
  for id in recorded.formula.quantities() {
    if not @atlas.has(id) { @atlas[id] = Chart(@db.network(@member, id)) }
  }

  proof charts_decide(recorded.formula, @atlas, @networks)
  failures.first_pair(recorded.formula, @atlas, @papers)
}

pub data Failure { formula_id: Text, pair: Pair }

// In order of name.
pub fn all_failures(db: State, member: Member) -> List<Failure> {
  claim succeeds and every it in result { it.is_right(db) }
  claim succeeds and every id: Text {
    if is_failing(db, db.saved_networks(), id) { result.any(it => it.formula_id == id) }
  }

  var checker = Checker(db, member), found = List<Failure>()
  ids = db.formula_ids(member)
  for done, formula_id in ids {
    invariant identical(checker.db, db) and identical(checker.networks, db.saved_networks())
    invariant every it in found { it.is_right(db) }
    invariant every i in 0..done {
      if is_failing(db, db.saved_networks(), ids[i]) { found.any(it => it.formula_id == ids[i]) }
    }

    pair = checker.failure_of(db.formula(member, formula_id)) else continue
    found.push(Failure { formula_id, pair })
  }

  found
}

// The formulas that a retirement would change. Each set is in order of name.
pub data Forecast { begin_failing: Set<Heading> = Set(), stop_failing: Set<Heading> = Set() }

// What would follow if the quantity's links became those in `retired`.
pub fn forecast(db: State, member: Member, quantity_id: Str, retired: Network) -> Forecast {
  spec later = db.saved_networks().with_entry(quantity_id, retired)
  claim succeeds and result.foretells(db, later)

  var found = Forecast {}, now = Checker(db, member), afterward = Checker(db, member)
  afterward.suppose(quantity_id, retired)
  ids = db.formula_ids(member)
  for done, id in ids {
    invariant identical(now.db, db) and identical(now.networks, db.saved_networks())
    invariant identical(afterward.db, db) and identical(afterward.networks, later)
    invariant every it: Heading {
      found.begin_failing.has(it)
        == (ids[..done].has(it.id) and begins_failing(it, db, db.saved_networks(), later))
    }

    invariant every it: Heading {
      found.stop_failing.has(it)
        == (ids[..done].has(it.id) and begins_failing(it, db, later, db.saved_networks()))
    }

    saved = db.formula(member, id)
    proof only_its_quantities_matter(saved, db, db.saved_networks(), later)
    if not saved.formula.has_quantity(quantity_id) { continue }
    match (now.failure_of(saved), afterward.failure_of(saved)) {
      (none, some(_)) => found.begin_failing.add(Heading { id, name: saved.name })
      (some(_), none) => found.stop_failing.add(Heading { id, name: saved.name })
      else => {}
    }
  }

  found
}
