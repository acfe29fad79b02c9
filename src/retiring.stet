// A leader's decision to retire a link, and what it would do.
part retiring_meaning

import calls { Seen }
import server/backend { Tx, User }
import /share/ratio
import ./checking { Forecast }
import ./core/chains { Chain, Link, Status }
import ./core/network { Network, is_released, is_retirement }
import ./entry { Entry, number_of }
import ./retirement_mail
import ./roles { Role }
import ./state { State }
import ./words { Note }

// What can change under a leader who's deciding. Links are never edited, so their statuses are all
// that can, in this quantity. Other quantities only matter through `formulas`.
pub data Choice { quantity: Text, number: Int, statuses: List<Status>, formulas: Forecast }

// `released` and `still_held` are link numbers. `changed` counts the pairs of papers whose factor
// would change, and `lost` those that would no longer convert.
pub data Consequences {
  choice: Choice,
  released: List<Int>,
  still_held: List<Int>,
  changed: Int,
  lost: Int,
}

export query consequences(user: User, db: State, quantity: Text, number: Int) -> Consequences {
  spec before = db.saved_links(quantity)
  claim succeeds == may_retire(user, db, quantity, number)
  claim if succeeds {
    result.choice.quantity == quantity
      and result.choice.number == number
      and result.choice.is_current(db)
  }

  // retiring_meaning.stet goes on to prove that this is the outcome that `retire` has.
  claim if succeeds {
    any after: List<Link> {
      is_retirement(before, after, number - 1) and result.describe(before, after)
    }
  }

  member = state.member(user)
  found = Entry(db, member, quantity)
  var after = db.network_to_retire_from(member, quantity, found.index_of(number))
  after.retire(found.index_of(number))
  (changed, lost) = affected_pairs(found.network, after)
  Consequences {
    choice: Choice {
      quantity,
      number,
      statuses: statuses_in(found),
      formulas: checking.forecast(db, member, quantity, after),
    },
    released: after.released_since(found.network).map(number_of),
    still_held: after.with_status(:held).map(number_of),
    changed,
    lost,
  }
}

export mutation retire(user: User, edit db: State, edit tx: Tx, seen: Seen<Choice>, reason: Note) {
  spec choice = seen.value
  spec before = (old db).saved_links(choice.quantity)
  claim succeeds
    == (may_retire(user, old db, choice.quantity, choice.number) and choice.is_current(old db))
  claim if succeeds {
    is_retirement(before, db.saved_links(choice.quantity), choice.number - 1)
      and db.has_other_links_of(old db, choice.quantity)
  }

  // The formulas that begin or stop failing are just those that the leader was told of.
  claim if succeeds { choice.formulas.foretells(old db, db.saved_networks()) }

  // The record says who did it and why, and which links it let in.
  claim if succeeds {
    db.saved_retirement(choice.quantity, choice.number - 1) is some(saved)
      and saved.reason == reason
      and saved.retired_by == user.id
      and every index: Size {
        saved.released.has(index) == is_released(before, db.saved_links(choice.quantity), index)
      }
  }

  // Its mail is queued once, in this change, and only when nothing is left that could refuse it.
  claim retirement_mail.queue.calls.size == if succeeds { 1 } else { 0 }
  claim before retirement_mail.queue(_, _, leader, quantity_id, at) {
    leader.id == user.id and quantity_id == choice.quantity and at == choice.number - 1
  }

  member = state.member(user)
  Choice { quantity, number, .. } = seen.value
  found = Entry(db, member, quantity)
  index = found.index_of(number)
  var after = db.network_to_retire_from(member, quantity, index)
  seen.check_unchanged(
    Choice { ..seen.value, statuses: statuses_in(found) },
    message: "This quantity's links have changed since you looked. Check again what retiring would do.",
  )
  after.retire(index)
  formulas = checking.forecast(db, member, quantity, after)
  proof a_forecast_decides(db, choice, after, formulas)
  seen.check_unchanged(
    Choice { ..seen.value, formulas },
    message: "The formulas that would begin or stop failing have changed since you looked. Check again what retiring would do.",
  )
  db.retire_link(member, quantity, index, reason, tx.now)
  retirement_mail.queue(db, edit tx, member, quantity, index)
  proof network.retirement_has_one_outcome(before, after.links, db.saved_links(quantity), index)
  proof checking.same_links_are_foretold(
    choice.formulas,
    old db,
    (old db).saved_networks().with_entry(quantity, after),
    db.saved_networks(),
  )
}

fn statuses_in(found: Entry) -> List<Status> { found.network.links.map(link => link.status) }

// Counts the pairs that convert by another factor afterward, and those that no longer convert.
fn affected_pairs(before: Network, after: Network) -> (Int, Int) {
  claim are_pair_counts(before.links, after.links, result.0, result.1)

  papers = before.papers().into_list()
  var changed = 0, lost = 0
  for done, from in papers {
    invariant changed == papers[..done].sum(a => changed_from(before.links, after.links, a, papers))
    invariant lost == papers[..done].sum(a => lost_from(before.links, after.links, a, papers))

    row = affected_from(before, after, from, papers)
    changed += row.0
    lost += row.1
  }

  prove lists_papers(papers, before.links)
  (changed, lost)
}

// The same, for the pairs of `from` and a paper whose id comes after its own.
fn affected_from(before: Network, after: Network, from: Str, papers: [Text]) -> (Int, Int) {
  claim result.0 == changed_from(before.links, after.links, from, papers)
  claim result.1 == lost_from(before.links, after.links, from, papers)

  (earlier, later) = (chains.all_from(before.links, from), chains.all_from(after.links, from))
  var changed = 0, lost = 0
  for done, to in papers {
    invariant changed == changed_from(before.links, after.links, from, papers[..done])
    invariant lost == lost_from(before.links, after.links, from, papers[..done])

    if to <= from { continue }
    proof two_chains_decide(before, after, earlier, later, from, to)
    was = earlier.get(to) else continue
    match later.get(to) {
      none => lost += 1
      some(chain) => if not chain.factor.equals(was.factor) { changed += 1 }
    }
  }

  (changed, lost)
}
