// A leader's decision to retire a link, and what it would do.
import calls { Seen }
import server/backend { Tx, User }
import ./core/chains { Status }
import ./core/network { Network }
import ./entry { Entry, number_of }
import ./state { State }
import ./words { Note }

// Links are never edited, so their statuses are all that can change under a leader who's deciding.
pub data Choice { quantity: Text, number: Int, statuses: List<Status> }

// `released` and `still_held` are link numbers. `changed` counts the pairs of papers whose factor
// would change, and `lost` those that would no longer convert.
pub data Consequences {
  choice: Choice,
  released: List<Int>,
  still_held: List<Int>,
  changed: Int,
  lost: Int,
}

export query consequences(user: User, db: State, quantity: Text, number: Int) -> Consequences {
  member = state.member(user)
  found = Entry(db, member, quantity)
  var after = db.network_to_retire_from(member, quantity, found.index_of(number))
  after.retire(found.index_of(number))
  (changed, lost) = affected_pairs(found.network, after)
  Consequences {
    choice: choice_in(found, number),
    released: after.released_since(found.network).map(number_of),
    still_held: after.with_status(:held).map(number_of),
    changed,
    lost,
  }
}

export mutation retire(user: User, edit db: State, edit tx: Tx, seen: Seen<Choice>, reason: Note) {
  member = state.member(user)
  Choice { quantity, number, .. } = seen.value
  found = Entry(db, member, quantity)
  (index, current) = (found.index_of(number), choice_in(found, number))
  _ = db.network_to_retire_from(member, quantity, index)
  seen.check_unchanged(
    current,
    message: "This quantity's links have changed since you looked. Check again what retiring would do.",
  )
  db.retire_link(member, quantity, index, reason, tx.now)
}

fn choice_in(found: Entry, number: Int) -> Choice {
  Choice { quantity: found.id, number, statuses: found.network.links.map(link => link.status) }
}

// Counts the pairs that convert by another factor afterward, and those that no longer convert.
fn affected_pairs(before: Network, after: Network) -> (Int, Int) {
  var changed = 0, lost = 0
  for from in before.papers() {
    now = chains.all_from(after.links, from)
    for to, was in chains.all_from(before.links, from) {
      if to <= from { continue }
      match now.get(to) {
        none => lost += 1
        some(chain) => if not chain.factor.equals(was.factor) { changed += 1 }
      }
    }
  }

  (changed, lost)
}
