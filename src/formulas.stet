// Recording whole formulas, reading them and converting them.
part formulas_meaning

import server/backend { Tx, User }
import /share/factor
import /share/formula { Factors, Formula, Powers, Side, Term }
import ./account
import ./checking { Checker }
import ./conversions { Dictionary }
import ./core/chains { Chain }
import ./core/charts
import ./core/converting { are_factors, is_converted_formula }
import ./entry { Heading }
import ./links { TypedFactor }
import ./roles { Role }
import ./state { Member, RecordedFormula, State }
import ./words { Note, ShortName, Symbol }

pub data NewTerm { coefficient: TypedFactor, fixed: Symbol?, powers: Powers }

pub data NewFormula {
  name: ShortName,
  paper: Text,
  note: Note,
  left: Side<NewTerm>,
  right: Side<NewTerm>,
  holds_everywhere: Bool,
}

// Returns the formula's id.
export mutation add(user: User, edit db: State, edit tx: Tx, typed: NewFormula) -> Text {
  claim if succeeds {
    db.saved_formula(result) is some(saved)
      and typed.is_saved_as(saved)
      and saved.added_by == user.id
  }

  // No formula changes a link's status or a quantity's factor.
  claim every id: Text { db.saved_links(id) == (old db).saved_links(id) }

  member = state.member(user)
  new_id = tx.new_id()
  db.add_formula(member, new_id, RecordedFormula {
    name: typed.name,
    paper: typed.paper,
    note: typed.note,
    formula: Formula { left: typed.left.map(exact), right: typed.right.map(exact) },
    holds_everywhere: typed.holds_everywhere,
    added_by: member.id,
  })

  new_id
}

fn exact(typed: NewTerm) -> Term {
  coefficient = factor.parse(typed.coefficient) else panic("its type says that it parses")
  Term { coefficient, fixed: typed.fixed, powers: typed.powers }
}

// A formula is never edited, so its id says all that the person saw.
export mutation remove(user: User, edit db: State, id: Text) {
  claim succeeds
    == ((old db).saved_formula(id) is some(saved)
      and (user.role >= Role.leader.rank()
        or (user.role >= Role.researcher.rank() and saved.added_by == user.id)))
  claim if succeeds { db.saved_formula(id) is none }
  claim every quantity: Text { db.saved_links(quantity) == (old db).saved_links(quantity) }

  db.remove_formula(state.member(user), id)
}

// A formula as one paper writes it. `symbols` is by quantity id.
pub data Written { paper: Heading, formula: Formula, symbols: Map<Text, Text> }

fn written_in(db: State, member: Member, paper_id: Str, take sides: Formula) -> Written {
  claim if db.saved_paper(paper_id) is not none and has_quantities(db, old sides) { succeeds }
  claim if succeeds {
    result.formula == old sides and result.is_written_in(db, paper_id)
  }

  var symbols = Map<Text, Text>()
  for id in sides.quantities() {
    symbols[id] = db.notation(member, id, paper_id).symbol_for(db.quantity(member, id).definition)
  }

  Written { paper: entry.paper_heading(db, member, paper_id), formula: sides, symbols }
}

pub data Summary {
  key id: Text,
  name: Text,
  recorded: Written,
  author: Text,
  holds_everywhere: Bool,
}

pub fn summary(db: State, member: Member, id: Str) -> Summary {
  claim if db.is_valid() and db.saved_formula(id) is not none { succeeds }
  claim if succeeds { result.id == id and result.is_right(db) }

  saved = db.formula(member, id)
  Summary {
    id,
    name: saved.name,
    recorded: written_in(db, member, saved.paper, saved.formula),
    author: account.name_of(db, saved.added_by),
    holds_everywhere: saved.holds_everywhere,
  }
}

export query list(user: User, db: State) -> List<Summary> {
  claim if db.is_valid() { succeeds == (user.role >= Role.researcher.rank()) }
  claim if succeeds {
    (every it in result { it.is_right(db) }) and every id: Text {
      if db.saved_formula(id) is not none { result.any(it => it.id == id) }
    }
  }

  member = state.member(user)
  db.formula_ids(member).map(id => summary(db, member, id))
}

// `quantities` is in order of name. `fails_between` has the papers that Clashes shows.
pub data FormulaPage {
  summary: Summary,
  note: Text,
  quantities: List<Heading>,
  fails_between: (Heading, Heading)?,
  may_remove: Bool,
}

export query get(user: User, db: State, id: Text) -> FormulaPage {
  claim if db.is_valid() {
    succeeds == (user.role >= Role.researcher.rank() and db.saved_formula(id) is not none)
  }

  claim if succeeds {
    result.summary.id == id
      and result.summary.is_right(db)
      and db.saved_formula(id)?.note == result.note
      and (result.fails_between is not none) == checking.is_failing(db, db.saved_networks(), id)
  }

  member = state.member(user)
  saved = db.formula(member, id)
  used = db.quantity_ids(member).filter(it => saved.formula.has_quantity(it))
  var checker = Checker(db, member)
  FormulaPage {
    summary: summary(db, member, id),
    note: saved.note,
    quantities: used.map(it => Heading { id: it, name: db.quantity(member, it).definition.name }),
    fails_between: checker.failure_of(saved).map(
      pair => (entry.paper_heading(db, member, pair.from), entry.paper_heading(db, member, pair.to))
    ),
    may_remove: member.may_change(saved.added_by),
  }
}

// `dictionary` has just the formula's quantities, from its source to the chosen paper. `written` is
// none if any of them is unconnected.
pub data Converted { written: Written?, dictionary: Dictionary }

// Returns none until a paper has been chosen.
export query convert(user: User, db: State, id: Text, to: Text) -> Converted? {
  claim if db.is_valid() {
    succeeds == (user.role >= Role.researcher.rank() and db.saved_formula(id) is not none)
  }

  claim if succeeds { (result is not none) == (db.saved_paper(to) is not none) }
  claim if succeeds and db.is_valid() and result is some(found) {
    db.saved_formula(id) is some(saved) and found.is_right(db, saved, to)
  }

  member = state.member(user)
  saved = db.formula(member, id)
  if not db.has_paper(member, to) { return none }

  // Whether a quantity is disputed depends on others that this formula may not have.
  whole = conversions.dictionary_for(db, member, saved.paper, to)
  factors = whole.factors()
  converted = saved.formula.converted(factors)
  proof if converted is some(it) { shown_factors_convert(db, whole, factors, saved, to, it) }
  Converted {
    written: converted.map(it => written_in(db, member, to, it)),
    dictionary: Dictionary {
      conversions: whole.conversions.filter(it => saved.formula.has_quantity(it.quantity.id)),
      unconnected: whole.unconnected.filter(it => saved.formula.has_quantity(it.id)),
    },
  }
}
