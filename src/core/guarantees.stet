// What follows from a Network's claims, in the terms of the people who rely on it, and then the
// lemmas that network.stet uses.
part of network

// Every loop of accepted links multiplies to one, however long it is.
pub proof fn loops_close(network: Network, steps: [Step], paper: Text) {
  require leads(network.links, steps, paper, paper)
  claim product(steps).equals(ratio.one())

  prove every by_paper: Scales {
    if by_paper.fit(network.links) { product(steps).equals(ratio.one()) }
  } by {
    scales.chain_follows_scales(by_paper, network.links, steps, paper, paper)
    scales.factor_is_unique(by_paper, paper, paper, product(steps), ratio.one())
  }
}

// A conversion never disagrees with any chain of accepted links, and so not with a direct one.
pub proof fn the_way_makes_no_difference(
  network: Network,
  chain: Chain,
  other: [Step],
  a: Text,
  b: Text,
) {
  require chain.joins(network.links, a, b) and leads(network.links, other, a, b)
  claim chain.factor.value().equals(product(other))

  prove every by_paper: Scales {
    if by_paper.fit(network.links) { chain.factor.value().equals(product(other)) }
  } by {
    scales.chain_follows_scales(by_paper, network.links, other, a, b)
    scales.factor_is_unique(by_paper, a, b, chain.factor.value(), product(other))
  }
}

// Whatever converts one way converts back, and the two factors multiply to one.
pub fn there_and_back_gives_one(network: Network, a: Str, b: Str) -> Bool {
  claim result

  match (network.convert(a, b), network.convert(b, a)) {
    (some(there), some(back)) => {
      proof chains_are_inverse(network.links, there, back, a, b)
      round_trip = there.factor.times(back.factor)
      round_trip.is_one()
    }
    (none, none) => true
    else => false
  }
}

// A retirement can only turn out one way, so one that's tried on a copy foretells the real one.
pub proof fn retirement_has_one_outcome(before: [Link], one: [Link], other: [Link], index: Int) {
  require is_retirement(before, one, index) and is_retirement(before, other, index)
  claim one == other

  retirements_agree_so_far(before, one, other, index, before.size)
}

// Links that are saved and read back make a Network again, so the server can always restart. That
// goes by each factor's value, which is what `factor.reads_back` says is kept.
pub fn loads_again(saved: Network, loaded: List<Link>) -> Bool {
  proved require say_the_same(saved.stand_in(), loaded)
  claim result

  proof same_links_are_in_order(saved.links, loaded)
  Network.from_stand_in(loaded) is some(network) and network.links == loaded
}

pub spec fn say_the_same(some_links: [Link], others: [Link]) -> Bool {
  some_links.size == others.size and every i, link in some_links {
    others[i].status == link.status
      and others[i].comparison.left == link.comparison.left
      and others[i].comparison.right == link.comparison.right
      and others[i].comparison.factor.value().equals(link.comparison.factor.value())
  }
}

// ## Lemmas

pub proof fn chains_agree(network: Network, one: Chain, other: Chain, a: Str, b: Str) {
  require one.joins(network.links, a, b) and other.joins(network.links, a, b)
  claim one.factor.value().equals(other.factor.value())

  the_way_makes_no_difference(network, one, other.steps, a, b)
  ratio.equality_is_transitive(one.factor.value(), product(other.steps), other.factor.value())
}

proof fn consistent_links_pass(links: [Link], index: Int) {
  require 0 <= index < links.size
  claim if are_consistent(links) and links[index].status is :accepted {
    not is_contradicted(links[..index], links[index].comparison)
  }

  acceptable_is_uncontradicted(links[..index], links[index].comparison)
  prove every by_paper: Scales {
    if by_paper.fit(links) and links[index].status is :accepted {
      by_paper.fit(links[..index]) and by_paper.satisfy(links[index].comparison)
    }
  }
}

proof fn same_links_are_in_order(saved: [Link], loaded: [Link]) {
  require say_the_same(saved, loaded) and are_consistent(saved) and are_held_for_a_reason(saved)
  claim are_consistent(loaded) and are_held_for_a_reason(loaded)

  prove every by_paper: Scales {
    if by_paper.fit(saved) { by_paper.fit(loaded) }
  } by {
    same_links_fit(by_paper, saved, loaded)
  }

  prove every i, link in loaded {
    if link.status is :held { is_contradicted(loaded, link.comparison) }
  } by {
    same_contradiction(saved, loaded, i)
  }
}

proof fn same_links_fit(by_paper: Scales, saved: [Link], loaded: [Link]) {
  require say_the_same(saved, loaded) and by_paper.fit(saved)
  claim by_paper.fit(loaded)

  prove every i, link in loaded {
    if link.status is :accepted { by_paper.satisfy(link.comparison) }
  } by {
    Comparison { left, right, factor } = link.comparison
    prove by_paper.satisfy(saved[i].comparison)
    scales.factor_is_unique(
      by_paper,
      left,
      right,
      saved[i].comparison.factor.value(),
      factor.value(),
    )
  }
}

proof fn same_contradiction(saved: [Link], loaded: [Link], i: Int) {
  require say_the_same(saved, loaded) and 0 <= i < saved.size
  require is_contradicted(saved, saved[i].comparison)
  claim is_contradicted(loaded, loaded[i].comparison)

  Comparison { left, right, factor } = saved[i].comparison
  reread = loaded[i].comparison.factor.value()
  prove every steps: List<Step> {
    if leads(saved, steps, left, right) and not product(steps).equals(factor.value()) {
      leads(loaded, steps, left, right) and not product(steps).equals(reread)
    }
  } by {
    same_chains(saved, loaded, steps, left, right)
    if product(steps).equals(reread) {
      ratio.equality_is_transitive(product(steps), reread, factor.value())
    }
  }
}

proof fn same_chains(saved: [Link], loaded: [Link], steps: [Step], a: Str, b: Str) {
  require say_the_same(saved, loaded) and leads(saved, steps, a, b)
  claim leads(loaded, steps, a, b)

  if steps.last() is some(last) {
    same_chains(saved, loaded, steps[..steps.size - 1], a, last.from)
    was = saved[last.index].comparison.factor.value()
    now = loaded[last.index].comparison.factor.value()
    prove now.equals(was)
    if last.from == saved[last.index].comparison.left {
      ratio.equality_is_transitive(last.factor.value(), was, now)
    } else {
      ratio.equality_is_transitive(last.factor.value(), was.inverse(), now.inverse())
    }
  }
}

proof fn retirements_agree_so_far(
  before: [Link],
  one: [Link],
  other: [Link],
  index: Int,
  count: Int,
) {
  require is_retirement(before, one, index) and is_retirement(before, other, index)
  require 0 <= count <= before.size
  claim one[..count] == other[..count]

  if count > 0 {
    last = count - 1
    retirements_agree_so_far(before, one, other, index, last)
    prove one[index] == other[index]
    prove partway(before, one, index, last) == partway(before, other, index, last)
    prove is_tried_in_turn(before, one, index, last)
      and is_tried_in_turn(before, other, index, last)
    prove one[last] == other[last]
  }
}

proof fn chains_are_inverse(links: [Link], there: Chain, back: Chain, a: Str, b: Str) {
  require are_consistent(links) and there.joins(links, a, b) and back.joins(links, b, a)
  claim there.factor.value().times(back.factor.value()).equals(ratio.one())

  (out, home) = (there.factor.value(), back.factor.value())
  prove every by_paper: Scales {
    if by_paper.fit(links) { out.times(home).equals(ratio.one()) }
  } by {
    scales.chain_factor_follows_scales(by_paper, links, there, a, b)

    // The way back follows the same scales, so the two together relate `a` to itself.
    scales.chain_factor_follows_scales(by_paper, links, back, b, a)
    scales.relations_compose(by_paper, a, out, b, home, a)
    scales.factor_is_unique(by_paper, a, a, out.times(home), ratio.one())
  }
}

proof fn no_links_are_consistent() {
  claim are_consistent([])

  prove Scales { by_paper: SpecMap() }.fit([])
}

proof fn one_chain_decides(links: [Link], comparison: Comparison, reached: Map<Text, Chain>) {
  require are_consistent(links)
    and chains.is_closed(links, reached)
    and reached.has(comparison.left)
  require every end, chain in reached { chain.joins(links, comparison.left, end) }
  claim if reached.get(comparison.right) is some(chain)
      and not chain.factor.value().equals(comparison.factor.value()) {
    is_contradicted(links, comparison)
  } else {
    can_accept(links, comparison) and not is_contradicted(links, comparison)
  }

  acceptable_is_uncontradicted(links, comparison)
  if reached.get(comparison.right) is some(chain) {
    scales.agreement_is_enough(links, comparison, chain)
  } else {
    scales.a_bridge_is_free(links, comparison, reached)
  }
}

proof fn acceptable_is_uncontradicted(links: [Link], comparison: Comparison) {
  claim not (can_accept(links, comparison) and is_contradicted(links, comparison))

  Comparison { left, right, factor } = comparison
  prove every by_paper: Scales {
    every steps: List<Step> {
      if by_paper.fit(links) and by_paper.satisfy(comparison) and leads(links, steps, left, right) {
        product(steps).equals(factor.value())
      }
    }
  } by {
    scales.chain_follows_scales(by_paper, links, steps, left, right)
    scales.factor_is_unique(by_paper, left, right, product(steps), factor.value())
  }
}

spec fn keeps_accepted(before: [Link], after: [Link]) -> Bool {
  before.size <= after.size and every i, link in before {
    if link.status is :accepted { after[i] == link }
  }
}

// Accepting more links never ends a contradiction.
proof fn contradictions_last(before: [Link], after: [Link]) {
  require keeps_accepted(before, after)
  claim every comparison: Comparison {
    if is_contradicted(before, comparison) { is_contradicted(after, comparison) }
  }

  prove every comparison: Comparison {
    every steps: List<Step> {
      if leads(before, steps, comparison.left, comparison.right) {
        leads(after, steps, comparison.left, comparison.right)
      }
    }
  } by {
    chains_last(before, after, steps, comparison.left, comparison.right)
  }
}

proof fn chains_last(before: [Link], after: [Link], steps: [Step], a: Str, b: Str) {
  require keeps_accepted(before, after) and leads(before, steps, a, b)
  claim leads(after, steps, a, b)

  if steps.last() is some(last) {
    chains_last(before, after, steps[..steps.size - 1], a, last.from)
  }
}
