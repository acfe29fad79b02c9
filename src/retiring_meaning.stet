// What it means for a leader to be told the truth about a retirement, and the proof that they are.
part of retiring

spec fn may_retire(user: User, db: State, quantity_id: Str, number: Int) -> Bool {
  links = db.saved_links(quantity_id)
  user.role >= Role.leader.rank()
    and db.saved_quantity(quantity_id) is not none
    and 1 <= number <= links.size
    and links[number - 1].status is not :retired
}

spec fn Choice.is_current(self, db: State) -> Bool {
  @statuses == db.saved_links(@quantity).map(link => link.status) and @has_true_forecast(db)
}

spec fn Choice.has_true_forecast(self, db: State) -> Bool {
  any after: Network {
    is_retirement(db.saved_links(@quantity), after.links, @number - 1)
      and @formulas.foretells(db, db.saved_networks().with_entry(@quantity, after))
  }
}

pub spec fn Consequences.describe(self, before: [Link], after: [Link]) -> Bool {
  are_pair_counts(before, after, @changed, @lost) and every number: Int {
    @released.has(number) == is_released(before, after, number - 1)
      and @still_held.has(number)
        == (1 <= number <= after.size and after[number - 1].status is :held)
  }
}

// What a leader was told is what their retirement does, whatever has happened since they looked.
// rules.stet proves that every change meets the requirement.
pub fn retirement_does_as_told(
  leader: User,
  as_shown: State,
  edit db: State,
  edit tx: Tx,
  quantity: Text,
  number: Int,
  reason: Note,
) -> ProofOnly<Bool> {
  proved require state.links_only_grow(as_shown.saved_links(quantity), db.saved_links(quantity))
  claim if succeeds { result }

  told = consequences(leader, as_shown, quantity, number)
  spec before = db.saved_links(quantity)
  retire(leader, edit db, edit tx, Seen.of(told.choice), reason)
  spec after = db.saved_links(quantity)
  prove before == as_shown.saved_links(quantity)
  prove every foretold: List<Link> {
    if is_retirement(before, foretold, number - 1) { foretold == after }
  } by {
    network.retirement_has_one_outcome(before, foretold, after, number - 1)
  }

  proof_only(told.describe(before, after))
}

// Each pair of papers counts once, whichever way round.
pub spec fn are_pair_counts(before: [Link], after: [Link], changed: Int, lost: Int) -> Bool {
  any papers: List<Text> {
    lists_papers(papers, before)
      and changed == papers.sum(a => changed_from(before, after, a, papers))
      and lost == papers.sum(a => lost_from(before, after, a, papers))
  }
}

spec fn lists_papers(papers: [Text], links: [Link]) -> Bool {
  papers.all_distinct(paper => paper)
    and every paper: Text { papers.has(paper) == chains.is_mentioned(links, paper) }
}

spec fn changed_from(before: [Link], after: [Link], a: Str, papers: [Text]) -> Int {
  papers.count(b => a < b and is_changed(before, after, a, b))
}

spec fn lost_from(before: [Link], after: [Link], a: Str, papers: [Text]) -> Int {
  papers.count(b => a < b and is_lost(before, after, a, b))
}

spec fn is_changed(before: [Link], after: [Link], a: Str, b: Str) -> Bool {
  any was: Chain {
    any now: Chain {
      was.joins(before, a, b)
        and now.joins(after, a, b)
        and not now.factor.value().equals(was.factor.value())
    }
  }
}

spec fn is_lost(before: [Link], after: [Link], a: Str, b: Str) -> Bool {
  not chains.are_apart(before, a, b) and chains.are_apart(after, a, b)
}

proof fn two_chains_decide(
  before: Network,
  after: Network,
  earlier: Map<Text, Chain>,
  later: Map<Text, Chain>,
  a: Str,
  b: Str,
) {
  require chains.is_closed(before.links, earlier) and chains.is_closed(after.links, later)
  require earlier.has(a) and later.has(a)
  require if earlier.get(b) is some(was) { was.joins(before.links, a, b) }
  require if later.get(b) is some(now) { now.joins(after.links, a, b) }
  claim is_lost(before.links, after.links, a, b) == (earlier.has(b) and not later.has(b))
  claim is_changed(before.links, after.links, a, b)
    == (earlier.get(b) is some(was)
      and later.get(b) is some(now)
      and not now.factor.value().equals(was.factor.value()))

  chains.closed_sets_are_apart(before.links, earlier, a, b)
  chains.closed_sets_are_apart(after.links, later, a, b)
  if earlier.get(b) is some(was)
      and later.get(b) is some(now)
      and now.factor.value().equals(was.factor.value()) {
    prove every one: Chain {
      every other: Chain {
        if one.joins(before.links, a, b) and other.joins(after.links, a, b) {
          other.factor.value().equals(one.factor.value())
        }
      }
    } by {
      network.chains_agree(before, was, one, a, b)
      network.chains_agree(after, other, now, a, b)
      ratio.equality_is_transitive(other.factor.value(), now.factor.value(), was.factor.value())
      ratio.equality_is_transitive(other.factor.value(), was.factor.value(), one.factor.value())
    }
  }
}

proof fn a_forecast_decides(db: State, choice: Choice, after: Network, formulas: Forecast) {
  spec before = db.saved_links(choice.quantity)
  spec later = db.saved_networks().with_entry(choice.quantity, after)

  require is_retirement(before, after.links, choice.number - 1) and formulas.foretells(db, later)

  claim choice.has_true_forecast(db) == (choice.formulas == formulas)
  claim choice.has_true_forecast(db) == choice.formulas.foretells(db, later)

  checking.there_is_one_forecast(formulas, choice.formulas, db, later)
  prove every other: Network {
    if is_retirement(before, other.links, choice.number - 1) { other == after }
  } by {
    network.retirement_has_one_outcome(before, other.links, after.links, choice.number - 1)
  }
}
