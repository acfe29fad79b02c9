// Checks the links against the formulas that are meant to hold in every paper.
import ./core/charts { Chart }
import ./core/failures { Charts, Pair }
import ./entry { Heading }
import ./state { Member, RecordedFormula, State }

// Charts each quantity once, however many formulas have it.
pub type Checker { db: read State, member: read Member, papers: List<Text>, atlas: Charts }

pub fn Checker.new(db: State, member: Member) -> Checker {
  Checker { db, member, papers: db.paper_ids(member), atlas: Charts() }
}

// Returns the alphabetically first two papers between which the formula fails, if there are any.
pub fn Checker.failure_of(edit self, recorded: RecordedFormula) -> Pair? {
  if not recorded.holds_everywhere { return none }
  for id in recorded.formula.quantities() {
    if not @atlas.has(id) { @atlas[id] = Chart(@db.network(@member, id)) }
  }

  failures.first_pair(recorded.formula, @atlas, @papers)
}

pub data Failure { formula_id: Text, pair: Pair }

// In order of name.
pub fn all_failures(db: State, member: Member) -> List<Failure> {
  var checker = Checker(db, member), found = List<Failure>()
  for formula_id in db.formula_ids(member) {
    pair = checker.failure_of(db.formula(member, formula_id)) else continue
    found.push(Failure { formula_id, pair })
  }

  found
}

// The formulas that a retirement would change. Each set is in order of name.
pub data Forecast { begin_failing: Set<Heading> = Set(), stop_failing: Set<Heading> = Set() }

// What would follow from retiring the quantity's link at `index`.
pub fn forecast(db: State, member: Member, quantity_id: Str, index: Size) -> Forecast {
  var found = Forecast {}
  at_stake = db.formula_ids(member).filter(id => {
    saved = db.formula(member, id)
    saved.holds_everywhere and saved.formula.has_quantity(quantity_id)
  })

  if at_stake.is_empty() { return found }
  var retired = db.network(member, quantity_id)
  retired.retire(index)
  var now = Checker(db, member), afterward = Checker(db, member)
  afterward.atlas[quantity_id] = Chart(retired)
  for id in at_stake {
    saved = db.formula(member, id)
    match (now.failure_of(saved), afterward.failure_of(saved)) {
      (none, some(_)) => found.begin_failing.add(Heading { id, name: saved.name })
      (some(_), none) => found.stop_failing.add(Heading { id, name: saved.name })
      else => {}
    }
  }

  found
}
