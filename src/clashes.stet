// The held links, each with the loop that it fails to close.
import server/backend { User }
import ./entry { Clash, Entry }
import ./state { State }

// The one that has waited longest comes first.
export query list(user: User, db: State) -> List<Clash> {
  member = state.member(user)
  var found = List<Clash>()
  for id in db.quantity_ids(member) { found.append(Entry(db, member, id).clashes()) }
  found.sorted_by(clash => clash.held.recorded_at)
}

export query count(user: User, db: State) -> Int {
  member = state.member(user)
  db.quantity_ids(member).sum(id => db.network(member, id).with_status(:held).size)
}
