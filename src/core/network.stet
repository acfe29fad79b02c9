// All the links of one quantity. Only this module can change them, and it's proved to keep the two
// claims below, so no other code can accept a link that contradicts the rest.
part guarantees

import /share/factor { Factor }
import /share/ratio
import ./chains { Chain, Comparison, Link, Status, Step, are_apart, leads, product }
import ./disputes
import ./scales { Scales, are_consistent, can_accept }

// The links are in the order that they were recorded, and each keeps its index for good.
pub type Network { pub readonly links: List<Link> }
  // Accepted links never contradict each other.
  claim are_consistent(@links)
  // No link is held without a reason.
  claim every link in @links {
    if link.status is :held { is_contradicted(@links, link.comparison) }
  }

// Some chain of accepted links between the same two papers multiplies to another factor.
pub spec fn is_contradicted(links: [Link], comparison: Comparison) -> Bool {
  any steps: List<Step> {
    leads(links, steps, comparison.left, comparison.right)
      and not product(steps).equals(comparison.factor.value())
  }
}

pub fn Network.new() -> Network {
  claim result.links.is_empty()

  proof no_links_are_consistent()
  Network { links: [] }
}

// Returns a chain for which the quantity in `from` equals its factor times the quantity in `to`.
pub fn Network.convert(self, from: Str, to: Str) -> Chain? {
  claim if result is some(chain) {
    chain.joins(@links, from, to) and chain.is_shortest(@links, from, to)
  } else {
    are_apart(@links, from, to)
  }

  chains.between(@links, from, to)
}

// The indexes of the links that have this status.
pub fn Network.with_status(self, status: Status) -> List<Size> {
  claim every index in result { index < @links.size and @links[index].status == status }
  claim every index, link in @links {
    if link.status == status { result.has(index) }
  }

  var indexes = List<Size>()
  for index, link in @links {
    if link.status == status { indexes.push(index) }
  }

  indexes
}

// The indexes of the links that were held in `earlier`, and are accepted now.
pub fn Network.released_since(self, earlier: Network) -> List<Size> {
  claim every index: Size {
    result.has(index) == is_released(earlier.links, @links, index)
  }

  earlier.with_status(:held).filter(index => @links.get(index)?.status == :accepted)
}

pub spec fn is_released(before: [Link], after: [Link], index: Int) -> Bool {
  before.get(index)?.status == :held and after.get(index)?.status == :accepted
}

// The papers that any link mentions, in the order that they first appear.
pub fn Network.papers(self) -> Set<Text> {
  claim every paper: Text { result.has(paper) == chains.is_mentioned(@links, paper) }

  var papers = Set<Text>()
  for link in @links {
    papers.add(link.comparison.left)
    papers.add(link.comparison.right)
  }

  papers
}

// Returns a chain that contradicts the link at `index`, and makes a loop with it. Every held link
// has one.
pub fn Network.objection_to(self, index: Size) -> Chain? {
  require index < @links.size
  spec link = @links[index]
  claim if link.status is :held { result is not none }
  claim if result is some(chain) { disagrees(@links, chain, link.comparison) }

  contradiction(@links, @links[index].comparison)
}

pub spec fn disagrees(links: [Link], chain: Chain, comparison: Comparison) -> Bool {
  chain.joins(links, comparison.left, comparison.right)
    and not chain.factor.value().equals(comparison.factor.value())
}

// The indexes of the held links that are in a loop with any of the links at `used`. Letting one in
// could change the factor of a chain that goes by those.
pub fn Network.disputes_of(self, used: [Size]) -> List<Size> {
  @with_status(:held).filter(held => {
    in_doubt = disputes.links_in_doubt(@links, held)
    used.any(index => in_doubt.has(index))
  })
}

// Adds a link at the end, which is held if accepted links contradict it, and otherwise accepted.
pub fn Network.record(edit self, comparison: Comparison) {
  spec status = if is_contradicted(old @links, comparison) { Status.held } else { Status.accepted }
  claim @links == old @links + [Link { comparison, status }]

  is_held = contradiction(@links, comparison) is not none
  @links.push(Link { comparison, status: if is_held { :held } else { :accepted } })
  proof contradictions_last(old @links, @links)
}

// Takes a link out for good. Held links that nothing contradicts any more are then accepted.
// They're tried oldest first, since accepting one may give a reason to go on holding another.
pub fn Network.retire(edit self, index: Size) {
  require index < @links.size
  claim is_retirement(old @links, @links, index)

  var links = copy @links
  links[index].status = :retired
  for at in 0..links.size {
    invariant are_consistent(links) and only_retires(@links, links, index)

    invariant every i in at..links.size { i == index or links[i] == @links[i] }
    invariant every i in 0..at { is_tried_in_turn(@links, links, index, i) }

    // One pass is enough, since accepting a later link can't end an earlier one's contradiction.
    invariant every i in 0..at {
      if links[i].status is :held { is_contradicted(links, links[i].comparison) }
    }

    spec before = links
    prove links == partway(@links, links, index, at)
    if links[at].status is :held and contradiction(links, links[at].comparison) is none {
      links[at].status = :accepted
      proof contradictions_last(before, links)
    }

    prove every i in 0..=at {
      partway(@links, links, index, i) == partway(@links, before, index, i)
    }
  }

  @links = links
}

// `after` is what retiring the link at `index` makes of `before`.
pub spec fn is_retirement(before: [Link], after: [Link], index: Int) -> Bool {
  0 <= index < before.size
    and only_retires(before, after, index)
    and every i in 0..before.size { is_tried_in_turn(before, after, index, i) }
}

// If the link at `i` was held, it stays so exactly if it's contradicted when its turn comes. So an
// older link that's let in can keep it out, and a newer one can't.
pub spec fn is_tried_in_turn(before: [Link], after: [Link], index: Int, i: Int) -> Bool {
  require after.size == before.size and 0 <= index < before.size and 0 <= i < before.size

  if i != index and before[i].status is :held {
    (after[i].status is :held)
      == is_contradicted(partway(before, after, index, i), before[i].comparison)
  }
}

// The links once the one at `index` has been retired, and only the oldest `count` have been tried.
pub spec fn partway(before: [Link], after: [Link], index: Int, count: Int) -> [Link] {
  require after.size == before.size and 0 <= index < before.size and 0 <= count <= before.size

  after[..count] + before.with_item_at(index, after[index])[count..]
}

// The link at `index` is retired, and all that else has happened is that held links were accepted.
pub spec fn only_retires(before: [Link], after: [Link], index: Int) -> Bool {
  after.size == before.size and every i, link in before {
    after[i].comparison == link.comparison
      and if i == index {
        after[i].status is :retired
      } else {
        after[i].status == link.status or (link.status is :held and after[i].status is :accepted)
      }
  }
}

// Returns a chain that disagrees with the comparison, if there's any.
fn contradiction(links: [Link], comparison: Comparison) -> Chain? {
  proved require are_consistent(links)
  claim (result is not none) == is_contradicted(links, comparison)
  claim if result is some(chain) {
    disagrees(links, chain, comparison)
  } else {
    can_accept(links, comparison)
  }

  reached = chains.all_from(links, comparison.left)
  proof one_chain_decides(links, comparison, reached)
  chain = try reached.get(comparison.right)
  if chain.factor.equals(comparison.factor) { none } else { chain }
}

// Only the links are saved. A store whose links break the claims isn't loaded.
pub Network is StandIn {
  rejection = "must have accepted links that agree, and held links that don't"

  fn stand_in(self) -> List<Link> { copy @links }

  fn from_stand_in(take links: List<Link>) -> Network? {
    claim (result is not none) == (are_consistent(old links) and are_held_for_a_reason(old links))
    claim if result is some(network) { network.links == old links }

    if accepted_links_agree(links) and held_links_disagree(links) {
      Network { links }
    } else {
      none
    }
  }
}

spec fn are_held_for_a_reason(links: [Link]) -> Bool {
  every link in links {
    if link.status is :held { is_contradicted(links, link.comparison) }
  }
}

fn accepted_links_agree(links: [Link]) -> Bool {
  claim result == are_consistent(links)

  proof no_links_are_consistent()
  for index, link in links {
    proof consistent_links_pass(links, index)
    if link.status is :accepted and contradiction(links[..index], link.comparison) is not none {
      return false
    }
  }

  true
}

fn held_links_disagree(links: [Link]) -> Bool {
  proved require are_consistent(links)
  claim result == are_held_for_a_reason(links)

  for link in links {
    if link.status is :held and contradiction(links, link.comparison) is none { return false }
  }

  true
}
