// Why checking one chain is enough. Links are consistent if the quantity can be given a value in
// each paper, its scale, that makes all the accepted ones true. Any chain's factor is then the
// ratio of the scales at its ends, whichever way it goes. None of this is compiled.
import /share/ratio { Ratio }
import ./chains { Chain, Comparison, Link, Step, is_closed, leads, product }

pub spec data Scales { by_paper: SpecMap<Text, Ratio> }

pub spec fn Scales.of(self, paper: Str) -> Ratio {
  claim result.is_proper()

  if @by_paper.get(paper) is some(scale) and scale.is_proper() { scale } else { ratio.one() }
}

// With these scales, `left` equals `factor` times `right`.
pub spec fn Scales.relate(self, left: Str, factor: Ratio, right: Str) -> Bool {
  @of(left).equals(factor.times(@of(right)))
}

pub spec fn Scales.satisfy(self, comparison: Comparison) -> Bool {
  @relate(comparison.left, comparison.factor.value(), comparison.right)
}

pub spec fn Scales.fit(self, links: [Link]) -> Bool {
  every link in links {
    if link.status is :accepted { @satisfy(link.comparison) }
  }
}

pub spec fn are_consistent(links: [Link]) -> Bool {
  any scales: Scales { scales.fit(links) }
}

// The links would still be consistent if this comparison were accepted too.
pub spec fn can_accept(links: [Link], comparison: Comparison) -> Bool {
  any scales: Scales { scales.fit(links) and scales.satisfy(comparison) }
}

// `left` equals `factor` times `right` whenever the accepted links are all true.
pub spec fn imply(links: [Link], left: Str, factor: Ratio, right: Str) -> Bool {
  every scales: Scales {
    if scales.fit(links) { scales.relate(left, factor, right) }
  }
}

// ## A chain's factor depends only on its ends

proof fn step_follows_scales(scales: Scales, step: Step, comparison: Comparison) {
  require scales.satisfy(comparison) and step.follows(comparison)
  claim scales.relate(step.from, step.factor.value(), step.to)

  (factor, end) = (comparison.factor.value(), scales.of(step.to))
  recorded = if step.from == comparison.left { factor } else { factor.inverse() }
  ratio.equals_multiply(recorded, step.factor.value(), end, end)
  ratio.equality_is_transitive(
    scales.of(step.from),
    recorded.times(end),
    step.factor.value().times(end),
  )
}

pub proof fn chain_follows_scales(scales: Scales, links: [Link], steps: [Step], a: Str, b: Str) {
  require scales.fit(links) and leads(links, steps, a, b)
  claim scales.relate(a, product(steps), b)

  if steps.last() is some(last) {
    earlier = steps[..steps.size - 1]
    chain_follows_scales(scales, links, earlier, a, last.from)
    step_follows_scales(scales, last, links[last.index].comparison)
    relations_compose(scales, a, product(earlier), last.from, last.factor.value(), b)
  }
}

pub proof fn relations_compose(
  scales: Scales,
  a: Str,
  first: Ratio,
  b: Str,
  second: Ratio,
  c: Str,
) {
  require first.is_proper() and scales.relate(a, first, b) and scales.relate(b, second, c)
  claim scales.relate(a, first.times(second), c)

  rest = second.times(scales.of(c))
  ratio.equality_is_transitive(scales.of(a), first.times(scales.of(b)), first.times(rest))
}

pub proof fn factor_is_unique(scales: Scales, a: Str, b: Str, first: Ratio, second: Ratio) {
  require first.is_proper() and scales.relate(a, first, b)
  claim scales.relate(a, second, b) == first.equals(second)

  end = scales.of(b)
  if scales.relate(a, second, b) { ratio.cancel(first, second, end) }
}

pub proof fn chain_factor_follows_scales(
  scales: Scales,
  links: [Link],
  chain: Chain,
  a: Str,
  b: Str,
) {
  require scales.fit(links) and chain.joins(links, a, b)
  claim scales.relate(a, chain.factor.value(), b)

  chain_follows_scales(scales, links, chain.steps, a, b)
  factor_is_unique(scales, a, b, product(chain.steps), chain.factor.value())
}

pub proof fn chain_is_implied(links: [Link], chain: Chain, a: Str, b: Str) {
  require chain.joins(links, a, b)
  claim imply(links, a, chain.factor.value(), b)

  prove every scales: Scales {
    if scales.fit(links) { scales.relate(a, chain.factor.value(), b) }
  } by {
    chain_factor_follows_scales(scales, links, chain, a, b)
  }
}

pub proof fn backward_is_implied(links: [Link], chain: Chain, a: Str, b: Str, inverse: Ratio) {
  require chain.joins(links, a, b) and inverse.equals(chain.factor.value().inverse())
  claim imply(links, b, inverse, a)

  prove every scales: Scales {
    if scales.fit(links) { scales.relate(b, inverse, a) }
  } by {
    chain_factor_follows_scales(scales, links, chain, a, b)
    factor_is_unique(scales, b, a, chain.factor.value().inverse(), inverse)
  }
}

// ## When a comparison can be accepted

// If one chain agrees with a comparison, it can be accepted.
pub proof fn agreement_is_enough(links: [Link], comparison: Comparison, chain: Chain) {
  require are_consistent(links) and chain.joins(links, comparison.left, comparison.right)
  claim if chain.factor.value().equals(comparison.factor.value()) { can_accept(links, comparison) }

  Comparison { left, right, factor } = comparison
  prove every scales: Scales {
    if scales.fit(links) and chain.factor.value().equals(factor.value()) {
      scales.satisfy(comparison)
    }
  } by {
    chain_factor_follows_scales(scales, links, chain, left, right)
    factor_is_unique(scales, left, right, chain.factor.value(), factor.value())
  }
}

// So can one between papers that aren't connected, by rescaling all of those on its left.
pub proof fn a_bridge_is_free(links: [Link], comparison: Comparison, reached: Map<Text, Chain>) {
  require are_consistent(links) and is_closed(links, reached)
  claim if reached.has(comparison.left) and not reached.has(comparison.right) {
    can_accept(links, comparison)
  }

  prove every scales: Scales {
    if scales.fit(links) and reached.has(comparison.left) and not reached.has(comparison.right) {
      can_accept(links, comparison)
    }
  } by {
    rescale_to_fit(scales, links, comparison, reached)
  }
}

proof fn rescale_to_fit(
  scales: Scales,
  links: [Link],
  comparison: Comparison,
  reached: Map<Text, Chain>,
) {
  require scales.fit(links) and is_closed(links, reached)
  require reached.has(comparison.left) and not reached.has(comparison.right)
  claim can_accept(links, comparison)

  wanted = comparison.factor.value().times(scales.of(comparison.right))
  change = wanted.times(scales.of(comparison.left).inverse())
  next = rescaled(scales, reached.keys(), change)
  prove next.satisfy(comparison)
  prove every link in links {
    if link.status is :accepted { next.satisfy(link.comparison) }
  } by {
    Comparison { left, right, factor } = link.comparison
    if reached.has(left) {
      ratio.scale_both_sides(scales.of(left), factor.value(), scales.of(right), change)
      prove next.of(left) == scales.of(left).times(change)
      prove next.of(right) == scales.of(right).times(change)
    } else {
      prove next.of(left) == scales.of(left) and next.of(right) == scales.of(right)
    }
  }
}

spec fn rescaled(scales: Scales, papers: [Text], change: Ratio) -> Scales {
  require change.is_proper()
  claim every paper: Text {
    result.of(paper)
      == if papers.has(paper) { scales.of(paper).times(change) } else { scales.of(paper) }
  }

  last = papers.last() else return scales
  others = rescaled(scales, papers[..papers.size - 1], change)
  Scales { by_paper: others.by_paper.with_entry(last, scales.of(last).times(change)) }
}
