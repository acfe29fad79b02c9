// The quantities that papers define in different ways.
import calls { Edit, Seen }
import server/backend { Tx, User }
import /share/factor { Factor }
import ./core/chains { Chain, is_mentioned }
import ./core/scales
import ./entry { Entry, Link, PaperSymbol }
import ./roles { Role }
import ./state { Permissions, State }

pub type Definition = state.Definition

// `papers` counts those that any of its links mention.
pub data Summary { key id: Text, definition: Definition, papers: Int, accepted: Int, held: Int }

export query list(user: User, db: State) -> List<Summary> {
  member = state.member(user)
  db.quantity_ids(member).map(id => {
    network = db.network(member, id)
    Summary {
      id,
      definition: db.quantity(member, id).definition,
      papers: network.papers().size,
      accepted: network.with_status(:accepted).size,
      held: network.with_status(:held).size,
    }
  })
}

// A paper's quantity equals `factor` times the reference paper's, by a chain of `distance` links.
pub data Relation { factor: Factor, distance: Int }

// `relation` is none if no accepted links connect the paper to the reference.
pub data Convention { term: PaperSymbol, relation: Relation? }

// `reference` is none until there's a link. `lock` tells whoever added the quantity why they can no
// longer edit it.
pub data QuantityPage {
  definition: Definition,
  reference: PaperSymbol?,
  conventions: List<Convention>,
  links: List<Link>,
  lock: Text?,
  may_edit: Bool,
  may_remove: Bool,
}

// The reference is the paper `relative_to`, or else the first that was linked.
export query get(user: User, db: State, id: Text, relative_to: Text) -> QuantityPage {
  spec links = db.saved_links(id)
  claim if db.is_valid() {
    succeeds == (user.role >= Role.researcher.rank() and db.saved_quantity(id) is not none)
  }

  claim if succeeds {
    result.links.size == links.size
      and every index, link in result.links { link.is_saved_at(db, id, index) }
  }

  claim if succeeds {
    match result.reference {
      none => links.is_empty() and result.conventions.is_empty()
      some(term) => term.stands_for(db, id, term.paper_id)
        and (term.paper_id == relative_to) == is_mentioned(links, relative_to)
        and are_conventions(result.conventions, db, id, term.paper_id)
    }
  }

  member = state.member(user)
  found = Entry(db, member, id)
  papers = found.network.papers()
  reference = if papers.has(relative_to) {
    some(relative_to)
  } else {
    found.network.links.first()?.comparison.left
  }

  Permissions { lock, may_edit, may_remove } = db.permissions(member, :quantity(id))
  QuantityPage {
    definition: found.definition,
    reference: reference.map(paper => found.paper_symbol(paper)),
    conventions: if reference is some(paper) { conventions(found, paper) } else { [] },
    links: found.links(),
    lock,
    may_edit,
    may_remove,
  }
}

fn conventions(found: Entry, reference: Str) -> List<Convention> {
  claim if found.db.is_valid() { succeeds }
  claim if succeeds { are_conventions(result, found.db, found.id, reference) }

  reached = chains.all_from(found.network.links, reference)
  var all = List<Convention>()
  for paper in found.network.papers() {
    relation = reached.get(paper)
      .map(it => Relation { factor: it.factor.inverse(), distance: it.steps.size })
    proof if reached.get(paper) is some(chain) and relation is some(backward) {
      scales.backward_is_implied(
        found.network.links,
        chain,
        reference,
        paper,
        backward.factor.value(),
      )
    } else {
      chains.closed_sets_are_apart(found.network.links, reached, reference, paper)
    }

    row = Convention { term: found.paper_symbol(paper), relation }
    prove row.relates_to(found.network.links, reference)
    all.push(row)
  }

  all
}

// There's a row for each paper that a link mentions, and each is right.
spec fn are_conventions(rows: [Convention], db: State, id: Str, reference: Str) -> Bool {
  links = db.saved_links(id)
  (every row in rows {
    row.term.stands_for(db, id, row.term.paper_id) and row.relates_to(links, reference)
  })
    and every paper: Text {
      is_mentioned(links, paper) == rows.any(row => row.term.paper_id == paper)
    }
}

spec fn Convention.relates_to(self, links: [chains.Link], reference: Str) -> Bool {
  paper = @term.paper_id
  relation = @relation else return chains.are_apart(links, reference, paper)
  scales.imply(links, paper, relation.factor.value(), reference) and any chain: Chain {
    chain.joins(links, reference, paper)
      and chain.is_shortest(links, reference, paper)
      and relation.distance == chain.steps.size
  }
}

export mutation add(user: User, edit db: State, edit tx: Tx, definition: Definition) -> Text {
  member = state.member(user)
  id = tx.new_id()
  db.add_quantity(member, id, definition)
  id
}

export mutation update(
  user: User,
  edit db: State,
  id: Text,
  change: Edit<Definition>,
) -> Definition {
  member = state.member(user)
  definition = change.over(db.quantity_to_edit(member, id).definition)
  db.set_definition(member, id, definition)
  definition
}

export mutation remove(user: User, edit db: State, id: Text, seen: Seen<Definition>) {
  member = state.member(user)
  seen.check_unchanged(db.quantity_to_change(member, id).definition)
  db.remove_quantity(member, id)
}
