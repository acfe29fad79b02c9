// What it means for a formula to be saved, shown and converted rightly. None of this is compiled.
part of formulas

spec fn are_saved_as(typed: [NewTerm], saved: [Term]) -> Bool {
  typed.size == saved.size and every i, it in typed {
    factor.parse(it.coefficient) == saved[i].coefficient
      and it.fixed == saved[i].fixed
      and it.powers == saved[i].powers
  }
}

spec fn NewFormula.is_saved_as(self, saved: RecordedFormula) -> Bool {
  @name == saved.name
    and @paper == saved.paper
    and @note == saved.note
    and @holds_everywhere == saved.holds_everywhere
    and are_saved_as(@left, saved.formula.left)
    and are_saved_as(@right, saved.formula.right)
}

spec fn has_quantities(db: State, used: Formula) -> Bool {
  every id: Text {
    if used.has_quantity(id) { db.saved_quantity(id) is not none }
  }
}

// Each quantity has the paper's own symbol, or else its usual one.
spec fn Written.is_written_in(self, db: State, paper_id: Str) -> Bool {
  @paper.id == paper_id and @paper.is_paper(db) and every id: Text {
    if @formula.has_quantity(id) {
      db.saved_quantity(id) is some(quantity)
        and @symbols.get(id)
          == (db.saved_notation(id, paper_id)?.symbol else quantity.definition.symbol)
    }
  }
}

// This is the formula as it was recorded.
pub spec fn Summary.is_right(self, db: State) -> Bool {
  db.saved_formula(@id) is some(saved)
    and @name == saved.name
    and @holds_everywhere == saved.holds_everywhere
    and @author == (db.names.row(saved.added_by) else "")
    and @recorded.formula == saved.formula
    and @recorded.is_written_in(db, saved.paper)
}

// Each of the formula's quantities has its chain, or is rightly listed as unconnected. The formula
// is converted by the accepted links, and is only missing if one of them is unconnected.
spec fn Converted.is_right(self, db: State, saved: RecordedFormula, to: Str) -> Bool {
  @dictionary.is_right(db, saved.paper, to)
    and (every id: Text { @dictionary.lists(id) == saved.formula.has_quantity(id) })
    and match @written {
      some(it) => it.is_written_in(db, to)
        and is_converted_formula(it.formula, saved.formula, db.saved_networks(), saved.paper, to)
      none => not @dictionary.unconnected.is_empty()
    }
}

proof fn shown_factors_convert(
  db: State,
  whole: Dictionary,
  factors: Factors,
  saved: RecordedFormula,
  to: Str,
  converted: Formula,
) {
  require whole.is_right(db, saved.paper, to)
    and converted.is_converted_from(saved.formula, factors)
  require every id: Text {
    if saved.formula.has_quantity(id) {
      factors.get(id) is some(found)
        and whole.conversions.any(
          it => it.quantity.id == id and it.derivation.equation.factor == found
        )
    }
  }

  claim is_converted_formula(converted, saved.formula, db.saved_networks(), saved.paper, to)
  claim every id: Text { converted.has_quantity(id) == saved.formula.has_quantity(id) }

  prove every id: Text {
    every chain: Chain {
      if chain.joins(db.saved_links(id), saved.paper, to) {
        charts.converts_by(db.saved_links(id), saved.paper, chain.factor.value(), to)
      }
    }
  } by {
    charts.a_chain_converts(db.saved_links(id), chain, saved.paper, to)
  }

  prove are_factors(factors, saved.formula, db.saved_networks(), saved.paper, to)
}
