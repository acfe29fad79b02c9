// The papers whose conventions the group compares.
import calls { Edit, Seen }
import fields
import server/backend { Tx, User }
import ./entry { Entry }
import ./state { Permissions, State }
import ./words { Line, Symbol }

pub type Citation = state.Citation

// `symbol` is none if the paper uses the usual one.
pub data Notation { symbol: Symbol? = none, place: Line = "" }

fn Notation.new(saved: state.Notation) -> Notation {
  Notation { symbol: saved.symbol, place: saved.place }
}

pub data Paper { key id: Text, citation: Citation }

export query list(user: User, db: State) -> List<Paper> {
  db.all_papers(state.member(user)).map((id, paper) => Paper { id, citation: paper.citation })
}

// One quantity in one paper. `accepted` counts the paper's accepted links for it.
pub data Usage {
  quantity_id: Text,
  quantity: Text,
  symbol: Text,
  notation: Notation,
  accepted: Int,
}

pub Usage is fields.Fields

// `lock` tells whoever added the paper why they can no longer edit it.
pub data PaperPage {
  paper: Paper,
  usages: List<Usage>,
  lock: Text?,
  may_edit: Bool,
  may_remove: Bool,
}

export query get(user: User, db: State, id: Text) -> PaperPage {
  member = state.member(user)
  saved = db.paper(member, id)
  Permissions { lock, may_edit, may_remove } = db.permissions(member, :paper(id))
  PaperPage {
    paper: Paper { id, citation: saved.citation },
    usages: db.quantity_ids(member).map(it => usage(Entry(db, member, it), id)),
    lock,
    may_edit,
    may_remove,
  }
}

fn usage(found: Entry, paper_id: Str) -> Usage {
  Usage {
    quantity_id: found.id,
    quantity: found.definition.name,
    symbol: found.paper_symbol(paper_id).symbol,
    notation: Notation(found.notation(paper_id)),
    accepted: found.network.links.count(
      it => it.status is :accepted and it.comparison.mentions(paper_id)
    ),
  }
}

export mutation add(user: User, edit db: State, edit tx: Tx, citation: Citation) -> Text {
  member = state.member(user)
  id = tx.new_id()
  db.add_paper(member, id, citation)
  id
}

export mutation update(user: User, edit db: State, id: Text, change: Edit<Citation>) -> Citation {
  member = state.member(user)
  citation = change.over(db.paper_to_edit(member, id).citation)
  db.set_citation(member, id, citation)
  citation
}

export mutation remove(user: User, edit db: State, seen: Seen<Paper>) {
  (member, id) = (state.member(user), seen.value.id)
  seen.check_unchanged(Paper { id, citation: db.paper_to_change(member, id).citation })
  db.remove_paper(member, id)
}

export mutation set_notation(
  user: User,
  edit db: State,
  id: Text,
  quantity: Text,
  change: Edit<Notation>,
) -> Notation {
  member = state.member(user)
  notation = change.over(Notation(db.notation(member, quantity, id)))
  db.put_notation(member, quantity, id, state.Notation {
    symbol: notation.symbol,
    place: notation.place,
  })

  notation
}
