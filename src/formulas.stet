// Recording whole formulas, reading them and converting them.
import server/backend { Tx, User }
import /share/factor
import /share/formula { Formula, Powers, Term, max_terms }
import ./account
import ./checking { Checker }
import ./conversions { Dictionary }
import ./entry { Heading }
import ./links { TypedFactor }
import ./state { Member, RecordedFormula, State }
import ./words { Note, ShortName, Symbol }

pub data NewTerm { coefficient: TypedFactor, fixed: Symbol?, powers: Powers }

pub type NewSide = List<NewTerm> where it.size <= max_terms, "A side can have up to six terms."

pub data NewFormula {
  name: ShortName,
  paper: Text,
  note: Note,
  left: NewSide,
  right: NewSide,
  holds_everywhere: Bool,
}

// Returns the formula's id.
export mutation add(user: User, edit db: State, edit tx: Tx, typed: NewFormula) -> Text {
  member = state.member(user)
  id = tx.new_id()
  db.add_formula(member, id, RecordedFormula {
    name: typed.name,
    paper: typed.paper,
    note: typed.note,
    formula: Formula { left: typed.left.map(exact), right: typed.right.map(exact) },
    holds_everywhere: typed.holds_everywhere,
    added_by: member.id,
  })

  id
}

fn exact(typed: NewTerm) -> Term {
  coefficient = factor.parse(typed.coefficient) else panic("its type says that it parses")
  Term { coefficient, fixed: typed.fixed, powers: typed.powers }
}

// A formula is never edited, so its id says all that the person saw.
export mutation remove(user: User, edit db: State, id: Text) {
  db.remove_formula(state.member(user), id)
}

// A formula as one paper writes it. `symbols` is by quantity id.
pub data Written { paper: Heading, formula: Formula, symbols: Map<Text, Text> }

fn written_in(db: State, member: Member, paper_id: Str, take sides: Formula) -> Written {
  var symbols = Map<Text, Text>()
  for id in sides.quantities() {
    symbols[id] =
      db.notation(member, id, paper_id).symbol else db.quantity(member, id).definition.symbol
  }

  Written { paper: paper_heading(db, member, paper_id), formula: sides, symbols }
}

pub fn paper_heading(db: State, member: Member, id: Str) -> Heading {
  Heading { id, name: db.paper(member, id).citation.name }
}

pub data Summary {
  key id: Text,
  name: Text,
  recorded: Written,
  author: Text,
  holds_everywhere: Bool,
}

pub fn summary(db: State, member: Member, id: Str) -> Summary {
  saved = db.formula(member, id)
  Summary {
    id,
    name: saved.name,
    recorded: written_in(db, member, saved.paper, saved.formula),
    author: account.name_of(db, saved.added_by),
    holds_everywhere: saved.holds_everywhere,
  }
}

export query list(user: User, db: State) -> List<Summary> {
  member = state.member(user)
  db.formula_ids(member).map(id => summary(db, member, id))
}

// `quantities` is in order of name. `fails_between` has the papers that Clashes shows.
pub data FormulaPage {
  summary: Summary,
  note: Text,
  quantities: List<Heading>,
  fails_between: (Heading, Heading)?,
  may_remove: Bool,
}

export query get(user: User, db: State, id: Text) -> FormulaPage {
  member = state.member(user)
  saved = db.formula(member, id)
  used = db.quantity_ids(member).filter(it => saved.formula.has_quantity(it))
  var checker = Checker(db, member)
  FormulaPage {
    summary: summary(db, member, id),
    note: saved.note,
    quantities: used.map(it => Heading { id: it, name: db.quantity(member, it).definition.name }),
    fails_between: checker.failure_of(saved)
      .map(pair => (paper_heading(db, member, pair.from), paper_heading(db, member, pair.to))),
    may_remove: member.may_change(saved.added_by),
  }
}

// `dictionary` has just the formula's quantities, from its source to the chosen paper. `written` is
// none if any of them is unconnected.
pub data Converted { written: Written?, dictionary: Dictionary }

// Returns none until a paper has been chosen.
export query convert(user: User, db: State, id: Text, to: Text) -> Converted? {
  member = state.member(user)
  saved = db.formula(member, id)
  if not db.has_paper(member, to) { return none }

  // Whether a quantity is disputed depends on others that this formula may not have.
  whole = conversions.dictionary_for(db, member, saved.paper, to)
  Converted {
    written: saved.formula.converted(whole.factors()).map(it => written_in(db, member, to, it)),
    dictionary: Dictionary {
      conversions: whole.conversions.filter(it => saved.formula.has_quantity(it.quantity.id)),
      unconnected: whole.unconnected.filter(it => saved.formula.has_quantity(it.id)),
    },
  }
}
