// What it means for each thing that a screen is sent to be right, in terms of the saved rows. The
// queries' claims use these. None of this is compiled.
part of entry

// The paper's name is the saved one, and so is its own symbol, or else the quantity's usual one.
pub spec fn PaperSymbol.stands_for(self, db: State, quantity_id: Str, paper_id: Str) -> Bool {
  @paper_id == paper_id
    and db.saved_paper(paper_id)?.citation.name == @paper
    and db.saved_quantity(quantity_id) is some(quantity)
    and @symbol
      == (db.saved_notation(quantity_id, paper_id)?.symbol else quantity.definition.symbol)
}

pub spec fn Equation.says(
  self,
  db: State,
  quantity_id: Str,
  left: Str,
  factor: Factor,
  right: Str,
) -> Bool {
  @left.stands_for(db, quantity_id, left)
    and @factor == factor
    and @right.stands_for(db, quantity_id, right)
}

// This is the link that's saved at `index`, the way round that it was recorded.
pub spec fn Link.is_saved_at(self, db: State, quantity_id: Str, index: Int) -> Bool {
  links = db.saved_links(quantity_id)
  if not (0 <= index < links.size) { return false }
  chains.Comparison { left, right, factor } = links[index].comparison
  @number == index + 1
    and @equation.says(db, quantity_id, left, factor, right)
    and @status == links[index].status
    and db.saved_evidence(quantity_id, index) is some(evidence)
    and @note == evidence.note
    and @author == (db.names.row(evidence.recorded_by) else "")
}

// This has the chain's factor and each of its steps, in order.
pub spec fn Derivation.shows(
  self,
  db: State,
  quantity_id: Str,
  from: Str,
  chain: Chain,
  to: Str,
) -> Bool {
  @equation.says(db, quantity_id, from, chain.factor, to)
    and @steps.size == chain.steps.size
    and every i, step in chain.steps {
      @steps[i].link.is_saved_at(db, quantity_id, step.index)
        and @steps[i].equation.says(db, quantity_id, step.from, step.factor, step.to)
    }
}

// This shows a shortest chain of accepted links from `from` to `to`, with `from` on the left.
pub spec fn Derivation.converts(self, db: State, quantity_id: Str, from: Str, to: Str) -> Bool {
  links = db.saved_links(quantity_id)
  any chain: Chain {
    chain.joins(links, from, to)
      and chain.is_shortest(links, from, to)
      and @shows(db, quantity_id, from, chain, to)
  }
}

// Whatever values the papers give the quantity, this is true of them if the accepted links are. It
// doesn't mention chains, so it would catch one that was read backward.
pub spec fn Equation.follows_from(self, links: [chains.Link]) -> Bool {
  scales.imply(links, @left.paper_id, @factor.value(), @right.paper_id)
}

pub spec fn Heading.stands_for(self, db: State, quantity_id: Str) -> Bool {
  @id == quantity_id and db.saved_quantity(quantity_id)?.definition.name == @name
}

pub spec fn Heading.is_paper(self, db: State) -> Bool {
  db.saved_paper(@id)?.citation.name == @name
}

// `found` converts between the two papers, and is only none if no accepted links connect them.
pub spec fn is_conversion(
  found: Derivation?,
  db: State,
  quantity_id: Str,
  from: Str,
  to: Str,
) -> Bool {
  links = db.saved_links(quantity_id)
  derivation = found else return are_apart(links, from, to)
  derivation.converts(db, quantity_id, from, to) and derivation.equation.follows_from(links)
}

// This has a held link, and the whole of a chain of accepted links that contradicts it.
pub spec fn Clash.is_right(self, db: State) -> Bool {
  (id, index) = (@quantity.id, @held.number - 1)
  links = db.saved_links(id)
  if not @held.is_saved_at(db, id, index) { return false }
  held = links[index].comparison
  @quantity.stands_for(db, id)
    and @held.status is :held
    and @chain.equation.follows_from(links)
    and (any chain: Chain {
      disagrees(links, chain, held) and @chain.shows(db, id, held.left, chain, held.right)
    })
    and @round_trip.value().times(held.factor.value()).equals(@chain.equation.factor.value())
    and not @round_trip.value().equals(ratio.one())
}

// The list has a clash for the link at `index`.
pub spec fn has_clash(clashes: [Clash], quantity_id: Str, index: Int) -> Bool {
  any clash in clashes {
    clash.quantity.id == quantity_id and clash.held.number == index + 1
  }
}

pub spec fn has_all_clashes(clashes: [Clash], db: State, quantity_id: Str) -> Bool {
  every index, link in db.saved_links(quantity_id) {
    if link.status is :held { has_clash(clashes, quantity_id, index) }
  }
}
