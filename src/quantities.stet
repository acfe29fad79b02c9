// The quantities that papers define in different ways.
import server/backend { Tx, User }
import ./state { State }

pub type Definition = state.Definition

pub data Summary { key id: Text, definition: Definition }

export query list(user: User, db: State) -> List<Summary> {
  db.all_quantities(state.member(user)).map((id, it) => Summary { id, definition: it.definition })
}

export mutation add(user: User, edit db: State, edit tx: Tx, definition: Definition) -> Text {
  member = state.member(user)
  id = tx.new_id()
  db.put_quantity(id, state.Quantity { definition, added_by: member.id })
  id
}
