// The papers whose conventions the group compares.
import server/backend { Tx, User }
import ./state { State }

pub type Citation = state.Citation

pub data Paper { key id: Text, citation: Citation }

export query list(user: User, db: State) -> List<Paper> {
  db.all_papers(state.member(user)).map((id, paper) => Paper { id, citation: paper.citation })
}

export mutation add(user: User, edit db: State, edit tx: Tx, citation: Citation) -> Text {
  member = state.member(user)
  id = tx.new_id()
  db.put_paper(id, state.Paper { citation, added_by: member.id })
  id
}
