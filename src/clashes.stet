// The held links, each with the loop that it fails to close.
import server/backend { User }
import ./entry { Clash, Entry, has_all_clashes }
import ./roles { Role }
import ./state { State }

// The one that has waited longest comes first.
export query list(user: User, db: State) -> List<Clash> {
  claim if db.is_valid() { succeeds == (user.role >= Role.researcher.rank()) }
  claim if succeeds {
    every clash in result { clash.is_right(db) }
  }

  // No held link is left out.
  claim if succeeds and db.is_valid() {
    every id: Text { has_all_clashes(result, db, id) }
  }

  member = state.member(user)
  ids = db.quantity_ids(member)
  var found = List<Clash>()
  for done, id in ids {
    invariant every i in 0..done { has_all_clashes(found, db, ids[i]) }

    found.append(Entry(db, member, id).clashes())
  }

  prove if db.is_valid() {
    every id: Text { has_all_clashes(found, db, id) }
  }

  found.sorted_by(clash => clash.held.recorded_at)
}

export query count(user: User, db: State) -> Int {
  member = state.member(user)
  db.quantity_ids(member).sum(id => db.network(member, id).with_status(:held).size)
}
