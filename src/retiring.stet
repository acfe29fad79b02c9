// A leader's decision to retire a link, and what it would do.
import calls { Seen }
import server/backend { Tx, User }
import ./core/chains { Link, Status }
import ./core/network { Network, is_released, is_retirement }
import ./entry { Entry, number_of }
import ./roles { Role }
import ./state { State }
import ./words { Note }

// Links are never edited, so their statuses are all that can change under a leader who's deciding.
pub data Choice { quantity: Text, number: Int, statuses: List<Status> }

// `released` and `still_held` are link numbers. `changed` counts the pairs of papers whose factor
// would change, and `lost` those that would no longer convert.
pub data Consequences {
  choice: Choice,
  released: List<Int>,
  still_held: List<Int>,
  changed: Int,
  lost: Int,
}

export query consequences(user: User, db: State, quantity: Text, number: Int) -> Consequences {
  spec before = db.saved_links(quantity)
  claim succeeds == may_retire(user, db, quantity, number)
  claim if succeeds { result.choice.is_current(db) }
  claim if succeeds {
    result.choice.quantity == quantity and result.choice.number == number
  }

  claim if succeeds {
    any after: List<Link> {
      is_retirement(before, after, number - 1) and result.describe(before, after)
    }
  }

  member = state.member(user)
  found = Entry(db, member, quantity)
  var after = db.network_to_retire_from(member, quantity, found.index_of(number))
  after.retire(found.index_of(number))
  (changed, lost) = affected_pairs(found.network, after)
  Consequences {
    choice: choice_in(found, number),
    released: after.released_since(found.network).map(number_of),
    still_held: after.with_status(:held).map(number_of),
    changed,
    lost,
  }
}

export mutation retire(user: User, edit db: State, edit tx: Tx, seen: Seen<Choice>, reason: Note) {
  spec choice = seen.value
  spec before = (old db).saved_links(choice.quantity)
  claim succeeds
    == (may_retire(user, old db, choice.quantity, choice.number) and choice.is_current(old db))
  claim if succeeds {
    is_retirement(before, db.saved_links(choice.quantity), choice.number - 1)
      and db.has_other_links_of(old db, choice.quantity)
  }

  claim if succeeds {
    db.saved_retirement(choice.quantity, choice.number - 1) is some(saved)
      and saved.reason == reason
      and saved.retired_by == user.id
      and every index: Size {
        saved.released.has(index) == is_released(before, db.saved_links(choice.quantity), index)
      }
  }

  member = state.member(user)
  Choice { quantity, number, .. } = seen.value
  found = Entry(db, member, quantity)
  (index, current) = (found.index_of(number), choice_in(found, number))
  _ = db.network_to_retire_from(member, quantity, index)
  seen.check_unchanged(
    current,
    message: "This quantity's links have changed since you looked. Check again what retiring would do.",
  )
  db.retire_link(member, quantity, index, reason, tx.now)
}

fn choice_in(found: Entry, number: Int) -> Choice {
  Choice { quantity: found.id, number, statuses: found.network.links.map(link => link.status) }
}

// Counts the pairs that convert by another factor afterward, and those that no longer convert.
fn affected_pairs(before: Network, after: Network) -> (Int, Int) {
  var changed = 0, lost = 0
  for from in before.papers() {
    now = chains.all_from(after.links, from)
    for to, was in chains.all_from(before.links, from) {
      if to <= from { continue }
      match now.get(to) {
        none => lost += 1
        some(chain) => if not chain.factor.equals(was.factor) { changed += 1 }
      }
    }
  }

  (changed, lost)
}

// ## What's proved

spec fn may_retire(user: User, db: State, quantity_id: Str, number: Int) -> Bool {
  links = db.saved_links(quantity_id)
  user.role >= Role.leader.rank()
    and db.saved_quantity(quantity_id) is not none
    and 1 <= number <= links.size
    and links[number - 1].status is not :retired
}

spec fn Choice.is_current(self, db: State) -> Bool {
  @statuses == db.saved_links(@quantity).map(link => link.status)
}

pub spec fn Consequences.describe(self, before: [Link], after: [Link]) -> Bool {
  every number: Int {
    @released.has(number) == is_released(before, after, number - 1)
      and @still_held.has(number)
        == (1 <= number <= after.size and after[number - 1].status is :held)
  }
}

// What a leader was told is what their retirement does, whatever has happened since they looked.
// rules.stet proves that every change meets the requirement.
pub fn retirement_does_as_told(
  leader: User,
  as_shown: State,
  edit db: State,
  edit tx: Tx,
  quantity: Text,
  number: Int,
  reason: Note,
) -> ProofOnly<Bool> {
  proved require state.links_only_grow(as_shown.saved_links(quantity), db.saved_links(quantity))
  claim if succeeds { result }

  told = consequences(leader, as_shown, quantity, number)
  spec before = db.saved_links(quantity)
  retire(leader, edit db, edit tx, Seen.of(told.choice), reason)
  spec after = db.saved_links(quantity)
  prove before == as_shown.saved_links(quantity)
  prove every foretold: List<Link> {
    if is_retirement(before, foretold, number - 1) { foretold == after }
  } by {
    network.retirement_has_one_outcome(before, foretold, after, number - 1)
  }

  proof_only(told.describe(before, after))
}
