// Recording links, and reading them.
import calls
import server/backend { Tx, User }
import /share/factor
import ./account
import ./core/chains { Comparison, Status }
import ./core/network { is_contradicted }
import ./entry { Clash, Derivation, Entry, Heading, Link, PaperSymbol }
import ./roles { Role }
import ./state { Evidence, State }
import ./words { Note }

pub type TypedFactor = Text
  where factor.parse(it) is not none,
    "Enter a fraction that isn't zero, such as -1, 2 or -3/4, with up to 12 digits above and below. Decimals, π and i aren't fractions."

// Says that the quantity in the paper `left` equals `factor` times the quantity in `right`.
pub data NewLink { quantity: Text, left: Text, factor: TypedFactor, right: Text, note: Note }

// Returns the link's number. Changes take effect one at a time, so each link is tested against all
// that came before it, even by an instant.
export mutation record(user: User, edit db: State, edit tx: Tx, link: NewLink) -> Int {
  spec before = (old db).saved_links(link.quantity)

  // A valid link is never refused, and is added as it was sent.
  claim succeeds == (user.role >= Role.researcher.rank() and link.is_valid_in(old db))
  claim if succeeds {
    after = db.saved_links(link.quantity)
    after.size == before.size + 1
      and result == after.size
      and before.is_prefix_of(after)
      and link.is_saved_as(after[before.size], before)
      and db.has_other_links_of(old db, link.quantity)
  }

  claim if succeeds {
    db.saved_evidence(link.quantity, result - 1)
      == Evidence { note: link.note, recorded_by: user.id, recorded_at: tx.now }
  }

  member = state.member(user)
  NewLink { quantity, left, right, note, .. } = link
  if left == right { fail calls.invalid("Choose two different papers.") }
  exact = factor.parse(link.factor) else panic("its type says that it parses")
  entry.number_of(
    db.record_link(member, quantity, Comparison { left, right, factor: exact }, note, tx.now)
  )
}

spec fn NewLink.is_valid_in(self, db: State) -> Bool {
  @left != @right
    and db.saved_quantity(@quantity) is not none
    and db.saved_paper(@left) is not none
    and db.saved_paper(@right) is not none
}

// `saved` says what was sent, and is held exactly if the `earlier` links contradict it.
spec fn NewLink.is_saved_as(self, saved: chains.Link, earlier: [chains.Link]) -> Bool {
  Comparison { left, right, factor: exact } = saved.comparison
  left == @left
    and right == @right
    and factor.parse(@factor) == exact
    and saved.status
      == if is_contradicted(earlier, saved.comparison) { Status.held } else { Status.accepted }
}

pub data Retirement { leader: Text, reason: Text, retired_at: Moment }

// `clashes` has those whose loops go through this link. If it was held at first, `released_by` is
// the number of the link whose retirement let it in.
pub data LinkPage {
  quantity: Heading,
  link: Link,
  clashes: List<Clash>,
  retirement: Retirement?,
  released_by: Int?,
}

export query get(user: User, db: State, quantity: Text, number: Int) -> LinkPage {
  claim if db.is_valid() {
    succeeds
      == (user.role >= Role.researcher.rank() and 1 <= number <= db.saved_links(quantity).size)
  }

  claim if succeeds {
    result.quantity.stands_for(db, quantity) and result.link.is_saved_at(db, quantity, number - 1)
  }

  claim if succeeds {
    every clash in result.clashes { clash.quantity.id == quantity and clash.is_right(db) }
  }

  claim if succeeds and result.link.status is :held {
    entry.has_clash(result.clashes, quantity, number - 1)
  }

  member = state.member(user)
  found = Entry(db, member, quantity)
  index = found.index_of(number)
  retirements = db.retirements_in(member, quantity)
  LinkPage {
    quantity: found.heading(),
    link: found.link(index),
    clashes: found.clashes().filter(clash => clash.involves(number)),
    retirement: retirements.first_where(it => it.0 == index).map(it => shown_retirement(db, it.1)),
    released_by: retirements
      .first_where(it => it.1.released.has(index))
      .map(it => entry.number_of(it.0)),
  }
}

fn shown_retirement(db: State, saved: state.Retirement) -> Retirement {
  leader = account.name_of(db, saved.retired_by)
  Retirement { leader, reason: saved.reason, retired_at: saved.retired_at }
}

// Two papers' symbols for a quantity, and what the accepted links already say about them.
pub data Outlook { left: PaperSymbol, right: PaperSymbol, known: Derivation? }

export query outlook(user: User, db: State, quantity: Text, left: Text, right: Text) -> Outlook {
  claim if succeeds {
    result.left.stands_for(db, quantity, left)
      and result.right.stands_for(db, quantity, right)
      and entry.is_conversion(result.known, db, quantity, left, right)
  }

  member = state.member(user)
  found = Entry(db, member, quantity)
  Outlook {
    left: found.paper_symbol(left),
    right: found.paper_symbol(right),
    known: found.derive(left, right),
  }
}
