// What the private tables hold, for claims in other modules. None of this is compiled, so it shows
// nothing to anyone. It reads the rows themselves, and so shares no slip with access.stet.
//
// These use `get` and not `row`, since the prover doesn't know that `row` returns, and would have
// to assume that for a claim on a type, such as Entry's.
part of state

pub spec fn State.saved_paper(self, id: Str) -> Paper? { @papers.get(id) }
pub spec fn State.saved_quantity(self, id: Str) -> Quantity? { @quantities.get(id) }
pub spec fn State.saved_formula(self, id: Str) -> RecordedFormula? { @formulas.get(id) }

pub spec fn State.saved_notation(self, quantity_id: Str, paper_id: Str) -> Notation? {
  @notations.get((quantity_id, paper_id))
}

pub spec fn State.saved_links(self, quantity_id: Str) -> [Link] {
  if @networks.get(quantity_id) is some(network) { network.links } else { [] }
}

pub spec fn State.saved_networks(self) -> SpecMap<Text, Network> {
  claim every id: Text { converting.links_in(result, id) == @saved_links(id) }

  @networks.contents()
}

pub spec fn State.saved_evidence(self, quantity_id: Str, index: Size) -> Evidence? {
  @evidence.get((quantity_id, index))
}

pub spec fn State.saved_retirement(self, quantity_id: Str, index: Size) -> Retirement? {
  @retirements.get((quantity_id, index))
}

pub spec fn State.has_comment_by(self, user_id: Str, quantity_id: Str, index: Size) -> Bool {
  any id: Text {
    @comments.get((quantity_id, index, id))?.written_by == user_id
  }
}

// No other quantity's links differ from those in `before`.
pub spec fn State.has_other_links_of(self, before: State, quantity_id: Str) -> Bool {
  every id: Text {
    id == quantity_id or @saved_links(id) == before.saved_links(id)
  }
}

// One of the quantity's links mentions the paper, and wasn't recorded by the user `except`.
spec fn State.has_link_to(self, quantity_id: Str, paper_id: Str, except: Text?) -> Bool {
  any index, link in @saved_links(quantity_id) {
    (link.comparison.left == paper_id or link.comparison.right == paper_id)
      and (except is none or @saved_evidence(quantity_id, index)?.recorded_by != except)
  }
}

// Each link in `before` by anyone but this user still has its quantity and papers as they were.
spec fn State.keeps_others_links_of(self, before: State, user_id: Str) -> Bool {
  every id: Text {
    every index, link in before.saved_links(id) {
      (left, right) = (link.comparison.left, link.comparison.right)
      if before.saved_evidence(id, index)?.recorded_by != user_id {
        @saved_quantity(id) == before.saved_quantity(id)
          and @saved_paper(left) == before.saved_paper(left)
          and @saved_paper(right) == before.saved_paper(right)
      }
    }
  }
}

// The same, for each formula in `before` by anyone but this user.
spec fn State.keeps_others_formulas_of(self, before: State, user_id: Str) -> Bool {
  every id: Text {
    if before.saved_formula(id) is some(saved) and saved.added_by != user_id {
      @saved_paper(saved.paper) == before.saved_paper(saved.paper) and every quantity: Text {
        if saved.formula.has_quantity(quantity) {
          @saved_quantity(quantity) == before.saved_quantity(quantity)
        }
      }
    }
  }
}

// rules.stet proves that this always holds.
pub spec fn State.is_valid(self) -> Bool { @has_valid_links() and @has_valid_formulas() }

// Every formula has its paper and its quantities.
spec fn State.has_valid_formulas(self) -> Bool {
  every id: Text {
    if @saved_formula(id) is some(saved) {
      @saved_paper(saved.paper) is not none and every quantity: Text {
        if saved.formula.has_quantity(quantity) { @saved_quantity(quantity) is not none }
      }
    }
  }
}

// Every link has its quantity, its two papers and a note.
spec fn State.has_valid_links(self) -> Bool {
  every id: Text {
    every index, link in @saved_links(id) {
      @saved_quantity(id) is not none
        and @saved_paper(link.comparison.left) is not none
        and @saved_paper(link.comparison.right) is not none
        and @saved_evidence(id, index) is not none
    }
  }
}

pub proof fn new_state_is_valid() { claim State {}.is_valid() }
