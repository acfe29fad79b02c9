// The links of one quantity, and the chains along them that lead from one paper to another.
import /share/factor { Factor }
import /share/ratio { Ratio }

// Says that the quantity in the paper `left` equals `factor` times the quantity in `right`.
pub data Comparison { left: Text, right: Text, factor: Factor } where left != right

pub fn Comparison.mentions(self, paper: Str) -> Bool { @left == paper or @right == paper }

pub type Status = accepted | held | retired

pub data Link { comparison: Comparison, status: Status }

pub spec fn is_mentioned(links: [Link], paper: Str) -> Bool {
  any link in links {
    link.comparison.left == paper or link.comparison.right == paper
  }
}

// The link at `index`, read in either direction: `from` equals `factor` times `to`.
pub data Step { index: Size, from: Text, to: Text, factor: Factor }

// The first step's paper equals `factor` times the last step's.
pub data Chain { steps: List<Step>, factor: Factor }

// ## What a chain is

pub spec fn Step.follows(self, comparison: Comparison) -> Bool {
  (@from == comparison.left
      and @to == comparison.right
      and @factor.value().equals(comparison.factor.value()))
    or (@from == comparison.right
      and @to == comparison.left
      and @factor.value().equals(comparison.factor.value().inverse()))
}

pub spec fn Step.is_accepted(self, links: [Link]) -> Bool {
  @index < links.size and links[@index].status is :accepted and @follows(links[@index].comparison)
}

// The steps go from `start` to `end`, each by an accepted link.
pub spec fn leads(links: [Link], steps: [Step], start: Str, end: Str) -> Bool {
  last = steps.last() else return start == end
  last.to == end
    and last.is_accepted(links)
    and leads(links, steps[..steps.size - 1], start, last.from)
}

pub spec fn product(steps: [Step]) -> Ratio {
  claim result.is_proper()

  last = steps.last() else return ratio.one()
  product(steps[..steps.size - 1]).times(last.factor.value())
}

pub spec fn Chain.joins(self, links: [Link], start: Str, end: Str) -> Bool {
  leads(links, @steps, start, end) and @factor.value().equals(product(@steps))
}

// No chain between the same two papers has fewer links.
pub spec fn Chain.is_shortest(self, links: [Link], start: Str, end: Str) -> Bool {
  every steps: List<Step> {
    if leads(links, steps, start, end) { @steps.size <= steps.size }
  }
}

// No accepted link leads out of these papers.
pub spec fn is_closed(links: [Link], reached: Map<Text, Chain>) -> Bool {
  every link in links {
    if link.status is :accepted {
      reached.has(link.comparison.left) == reached.has(link.comparison.right)
    }
  }
}

// ## Finding chains

// Returns a shortest chain to each paper that accepted links connect to `start`, nearest first.
pub fn all_from(links: [Link], start: Str) -> Map<Text, Chain> {
  claim every end, chain in result { chain.joins(links, start, end) }
  claim every end, chain in result { chain.is_shortest(links, start, end) }
  claim result.has(start) and is_closed(links, result)

  var reached = Map<Text, Chain>()
  reached[start] = Chain { steps: [], factor: Factor.one() }
  spec var distance = 0
  loop {
    invariant reached.has(start) and every end, chain in reached { chain.joins(links, start, end) }
    invariant distance >= 0 and has_all_within(links, reached, start, distance)
    invariant every end, chain in reached {
      chain.steps.size <= distance and chain.is_shortest(links, start, end)
    }

    steps = steps_out_of(links, reached)
    if steps.is_empty() { return reached }
    spec nearer = reached
    for step in steps {
      invariant every end, chain in nearer { reached.get(end) == chain }
      invariant every end, chain in reached {
        chain.steps.size <= distance + 1 and chain.is_shortest(links, start, end)
      }

      if not reached.has(step.to) and reached.get(step.from) is some(chain) {
        prove nearer.get(step.from) == chain and not nearer.has(step.to)
        prove chain.steps.size <= distance
        reached[step.to] = chain.followed_by(step)
      }
    }

    prove every step in steps { reached.has(step.to) }
    proof reaches_one_further(links, nearer, reached, start, distance)
    spec distance += 1
  }
}

// The steps by accepted links from a paper that has been reached to one that hasn't.
fn steps_out_of(links: [Link], reached: Map<Text, Chain>) -> List<Step> {
  claim every step in result { step.is_accepted(links) and reached.has(step.from) }
  claim every link in links {
    Comparison { left, right, .. } = link.comparison
    if link.status is :accepted and reached.has(left) != reached.has(right) {
      any step in result {
        step.to == if reached.has(left) { right } else { left }
      }
    }
  }

  claim if result.is_empty() { is_closed(links, reached) }

  var steps = List<Step>()
  for index, link in links {
    if link.status is not :accepted { continue }
    Comparison { left, right, factor } = link.comparison
    match (reached.has(left), reached.has(right)) {
      (true, false) => steps.push(Step { index, from: left, to: right, factor })
      (false, true) => steps.push(Step { index, from: right, to: left, factor: factor.inverse() })
      else => {}
    }
  }

  steps
}

fn Chain.followed_by(self, step: Step) -> Chain {
  proved require @factor.value().equals(product(@steps))
  claim result.steps == @steps + [step] and result.factor.value().equals(product(result.steps))

  factor = @factor.times(step.factor)
  proof ratio.equals_multiply(
    @factor.value(),
    product(@steps),
    step.factor.value(),
    step.factor.value(),
  )
  Chain { steps: @steps + [step], factor }
}

// Returns a shortest chain between two papers, or none if accepted links don't connect them.
pub fn between(links: [Link], start: Str, end: Str) -> Chain? {
  claim if result is some(chain) {
    chain.joins(links, start, end) and chain.is_shortest(links, start, end)
  }

  claim if result is none { are_apart(links, start, end) }

  reached = all_from(links, start)
  proof closed_sets_are_apart(links, reached, start, end)
  reached.get(end)
}

// No accepted links lead from either paper to the other.
pub spec fn are_apart(links: [Link], a: Str, b: Str) -> Bool {
  every steps: List<Step> {
    not leads(links, steps, a, b) and not leads(links, steps, b, a)
  }
}

// ## Lemmas

pub proof fn closed_sets_are_apart(links: [Link], reached: Map<Text, Chain>, a: Str, b: Str) {
  require is_closed(links, reached)
  claim if reached.has(a) != reached.has(b) { are_apart(links, a, b) }

  prove every steps: List<Step> {
    if leads(links, steps, a, b) or leads(links, steps, b, a) { reached.has(a) == reached.has(b) }
  } by {
    stays_inside(links, reached, steps, a, b)
  }
}

proof fn stays_inside(links: [Link], reached: Map<Text, Chain>, steps: [Step], a: Str, b: Str) {
  require is_closed(links, reached)
  claim if leads(links, steps, a, b) { reached.has(a) == reached.has(b) }

  if steps.last() is some(last) {
    stays_inside(links, reached, steps[..steps.size - 1], a, last.from)
  }
}

// Every paper that's at most `distance` links from `start` has been reached.
spec fn has_all_within(
  links: [Link],
  reached: Map<Text, Chain>,
  start: Str,
  distance: Int,
) -> Bool {
  every end: Text {
    every steps: List<Step> {
      if leads(links, steps, start, end) and steps.size <= distance { reached.has(end) }
    }
  }
}

proof fn reaches_one_further(
  links: [Link],
  nearer: Map<Text, Chain>,
  reached: Map<Text, Chain>,
  start: Str,
  distance: Int,
) {
  require has_all_within(links, nearer, start, distance) and reached.has(start)
  require every link in links {
    Comparison { left, right, .. } = link.comparison
    if link.status is :accepted and (nearer.has(left) or nearer.has(right)) {
      reached.has(left) and reached.has(right)
    }
  }

  claim has_all_within(links, reached, start, distance + 1)

  prove every end: Text {
    every steps: List<Step> {
      if leads(links, steps, start, end) and steps.size <= distance + 1 { reached.has(end) }
    }
  } by {
    if steps.last() is some(last) {
      prove leads(links, steps[..steps.size - 1], start, last.from)
      prove nearer.has(last.from)
    }
  }
}

pub proof fn steps_are_accepted(links: [Link], steps: [Step], a: Str, b: Str) {
  require leads(links, steps, a, b)
  claim every step in steps { step.is_accepted(links) }

  if steps.last() is some(last) {
    steps_are_accepted(links, steps[..steps.size - 1], a, last.from)
  }
}
