// Converting between two papers.
import server/backend { User }
import ./entry { Derivation, Entry, Heading }
import ./state { State }

// `derivation` gives the quantity in the first paper in terms of the second's. `disputed_by` has
// the numbers of the held links whose loops share a link with it.
pub data Conversion { quantity: Heading, derivation: Derivation, disputed_by: List<Int> }

// `unconnected` has the quantities for which no accepted links join the two papers.
pub data Dictionary { conversions: List<Conversion> = [], unconnected: List<Heading> = [] }

// Returns none until two different papers have been chosen.
export query between(user: User, db: State, from: Text, to: Text) -> Dictionary? {
  member = state.member(user)
  if from == to or not db.has_paper(member, from) or not db.has_paper(member, to) { return none }

  var dictionary = Dictionary {}
  for id in db.quantity_ids(member) {
    found = Entry(db, member, id)
    match found.derive(from, to) {
      some(derivation) => dictionary.conversions.push(conversion(found, derivation))
      none => dictionary.unconnected.push(found.heading())
    }
  }

  dictionary
}

fn conversion(found: Entry, derivation: Derivation) -> Conversion {
  disputes =
    found.clashes().filter(clash => derivation.steps.any(it => clash.involves(it.link.number)))
  Conversion {
    quantity: found.heading(),
    derivation,
    disputed_by: disputes.map(it => it.held.number),
  }
}
