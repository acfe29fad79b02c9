// The quantities that papers define in different ways.
import calls { Edit, Seen }
import server/backend { Tx, User }
import /share/factor { Factor }
import ./core/chains
import ./entry { Entry, Link, Term }
import ./state { State }

pub type Definition = state.Definition

// `papers` counts those that any of its links mention.
pub data Summary { key id: Text, definition: Definition, papers: Int, accepted: Int, held: Int }

export query list(user: User, db: State) -> List<Summary> {
  member = state.member(user)
  db.quantity_ids(member).map(id => {
    network = db.network(member, id)
    Summary {
      id,
      definition: db.quantity(member, id).definition,
      papers: network.papers().size,
      accepted: network.with_status(:accepted).size,
      held: network.with_status(:held).size,
    }
  })
}

// A paper's quantity equals `factor` times the reference paper's, by a chain of `distance` links.
pub data Relation { factor: Factor, distance: Int }

// `relation` is none if no accepted links connect the paper to the reference.
pub data Convention { term: Term, relation: Relation? }

// `reference` is none until there's a link.
pub data QuantityPage {
  definition: Definition,
  reference: Term?,
  conventions: List<Convention>,
  links: List<Link>,
  may_edit: Bool,
  may_remove: Bool,
}

// The reference is the paper `relative_to`, or else the first that was linked.
export query get(user: User, db: State, id: Text, relative_to: Text) -> QuantityPage {
  member = state.member(user)
  found = Entry(db, member, id)
  papers = found.network.papers()
  reference = if papers.has(relative_to) {
    some(relative_to)
  } else {
    found.network.links.first()?.comparison.left
  }

  may_edit = member.may_change(db.quantity(member, id).added_by)
  QuantityPage {
    definition: found.definition,
    reference: reference.map(paper => found.term(paper)),
    conventions: if reference is some(paper) { conventions(found, paper) } else { [] },
    links: found.links(),
    may_edit,
    may_remove: may_edit and found.network.links.is_empty(),
  }
}

fn conventions(found: Entry, reference: Str) -> List<Convention> {
  reached = chains.all_from(found.network.links, reference)
  var all = List<Convention>()
  for paper in found.network.papers() {
    relation = reached.get(paper)
      .map(it => Relation { factor: it.factor.inverse(), distance: it.steps.size })
    all.push(Convention { term: found.term(paper), relation })
  }

  all
}

export mutation add(user: User, edit db: State, edit tx: Tx, definition: Definition) -> Text {
  member = state.member(user)
  id = tx.new_id()
  db.add_quantity(member, id, definition)
  id
}

export mutation update(
  user: User,
  edit db: State,
  id: Text,
  change: Edit<Definition>,
) -> Definition {
  member = state.member(user)
  definition = change.over(db.quantity_to_change(member, id).definition)
  db.set_definition(member, id, definition)
  definition
}

export mutation remove(user: User, edit db: State, id: Text, seen: Seen<Definition>) {
  member = state.member(user)
  seen.check_unchanged(db.quantity_to_change(member, id).definition)
  db.remove_quantity(member, id)
}
