// One quantity's factors between all pairs of papers, for the work of a single search.
import /share/factor { Factor }
import /share/ratio { Ratio }
import ./chains { Chain, Link, Step, leads, product }
import ./network { Network }
import ./scales { Scales, are_consistent }

// A chain of any length, for claims.
pub spec data Way { steps: [Step] }

// Some chain of accepted links from `a` to `b` multiplies to `fraction`.
pub spec fn converts_by(links: [Link], a: Str, fraction: Ratio, b: Str) -> Bool {
  any way: Way {
    leads(links, way.steps, a, b) and product(way.steps).equals(fraction)
  }
}

// The quantity in the paper `root` equals `factor` times the quantity in this one. Two papers have
// the same root exactly if accepted links connect them.
pub data Place { root: Text, factor: Factor }

pub type Chart { places: Map<Text, Place> }

pub fn Chart.new(network: Network) -> Chart {
  spec links = network.links
  claim result.describes(links)

  var places = Map<Text, Place>()
  for done, link in network.links {
    invariant are_reached(places, links) and are_closed(places, links)
    invariant every i in 0..done {
      links[i].status is not :accepted or places.has(links[i].comparison.left)
    }

    root = link.comparison.left
    if link.status is not :accepted or places.has(root) { continue }
    reached = chains.all_from(network.links, root)
    spec before = places
    for paper, chain in reached {
      invariant are_reached(places, links)
      invariant every it: Text {
        if reached.has(it) and not _rest.has(it) {
          places.get(it)?.root == root
        } else {
          places.get(it) == before.get(it)
        }
      }

      proof a_chain_converts(links, chain, root, paper)
      places[paper] = Place { root, factor: chain.factor }
    }
  }

  chart = Chart { places }
  prove every a: Text {
    every b: Text {
      every it: Factor {
        chart.relates(a, it.value(), b) == converts_by(links, a, it.value(), b)
      }
    }
  } by {
    places_decide(chart, links, a, it.value(), b)
  }

  chart
}

// A paper that has no accepted link is its own root.
pub fn Chart.place_of(self, paper: Str) -> Place {
  claim result.root == @root_of(paper) and result.factor.value() == @scale_of(paper)

  @places.get(paper) else Place { root: paper, factor: Factor.one() }
}

// ## What a chart says

pub spec fn Chart.root_of(self, paper: Str) -> Str {
  if @places.get(paper) is some(place) { place.root } else { paper }
}

pub spec fn Chart.scale_of(self, paper: Str) -> Ratio {
  claim result.is_proper()

  if @places.get(paper) is some(place) { place.factor.value() } else { ratio.one() }
}

pub spec fn Chart.relates(self, a: Str, fraction: Ratio, b: Str) -> Bool {
  @root_of(a) == @root_of(b) and @scale_of(b).equals(@scale_of(a).times(fraction))
}

// It gives just the factors that the accepted links do.
pub spec fn Chart.describes(self, links: [Link]) -> Bool {
  every a: Text {
    every b: Text {
      every it: Factor {
        @relates(a, it.value(), b) == converts_by(links, a, it.value(), b)
      }
    }
  }
}

// ## Lemmas

spec fn are_reached(places: Map<Text, Place>, links: [Link]) -> Bool {
  every paper, place in places { converts_by(links, place.root, place.factor.value(), paper) }
}

// An accepted link's papers have the same root, or else neither has a place yet.
spec fn are_closed(places: Map<Text, Place>, links: [Link]) -> Bool {
  every link in links {
    if link.status is :accepted {
      places.get(link.comparison.left)?.root == places.get(link.comparison.right)?.root
    }
  }
}

spec fn Chart.keeps_together(self, links: [Link]) -> Bool {
  every link in links {
    if link.status is :accepted {
      @root_of(link.comparison.left) == @root_of(link.comparison.right)
    }
  }
}

pub proof fn a_chain_converts(links: [Link], chain: Chain, a: Str, b: Str) {
  require chain.joins(links, a, b)
  claim converts_by(links, a, chain.factor.value(), b)

  prove leads(links, Way { steps: chain.steps }.steps, a, b)
}

proof fn places_decide(chart: Chart, links: [Link], a: Str, fraction: Ratio, b: Str) {
  require are_consistent(links) and are_reached(chart.places, links) and chart.keeps_together(links)
  require fraction.is_proper()
  claim chart.relates(a, fraction, b) == converts_by(links, a, fraction, b)

  root_converts(chart, links, a)
  root_converts(chart, links, b)
  prove every way: Way {
    if leads(links, way.steps, a, b) {
      chart.relates(a, fraction, b) == product(way.steps).equals(fraction)
    }
  } by {
    a_way_follows_places(chart, links, way.steps, a, b)
    ratio.multiplier_is_unique(chart.scale_of(b), chart.scale_of(a), product(way.steps), fraction)
  }

  prove every to_a: Way {
    every to_b: Way {
      if leads(links, to_a.steps, chart.root_of(a), a)
          and leads(links, to_b.steps, chart.root_of(a), b) {
        any way: Way { leads(links, way.steps, a, b) }
      }
    }
  } by {
    ways_from_one_paper_meet(links, to_a.steps, to_b.steps, chart.root_of(a), a, b)
  }
}

proof fn root_converts(chart: Chart, links: [Link], paper: Str) {
  require are_reached(chart.places, links)
  claim converts_by(links, chart.root_of(paper), chart.scale_of(paper), paper)

  prove leads(links, Way { steps: [] }.steps, paper, paper)
}

proof fn a_way_follows_places(chart: Chart, links: [Link], steps: [Step], a: Str, b: Str) {
  require are_consistent(links) and are_reached(chart.places, links) and chart.keeps_together(links)
  require leads(links, steps, a, b)
  claim chart.relates(a, product(steps), b)

  a_way_keeps_its_root(chart, links, steps, a, b)
  root_converts(chart, links, a)
  root_converts(chart, links, b)
  root = chart.root_of(a)
  prove every values: Scales {
    if values.fit(links) {
      chart.scale_of(b).equals(chart.scale_of(a).times(product(steps)))
    }
  } by {
    conversion_follows_scales(values, links, root, chart.scale_of(a), a)
    conversion_follows_scales(values, links, root, chart.scale_of(b), b)
    scales.chain_follows_scales(values, links, steps, a, b)
    scales.relations_compose(values, root, chart.scale_of(a), a, product(steps), b)
    scales.factor_is_unique(
      values,
      root,
      b,
      chart.scale_of(b),
      chart.scale_of(a).times(product(steps)),
    )
  }
}

pub proof fn conversion_follows_scales(
  values: Scales,
  links: [Link],
  a: Str,
  fraction: Ratio,
  b: Str,
) {
  require values.fit(links) and converts_by(links, a, fraction, b)
  claim values.relate(a, fraction, b)

  prove every way: Way {
    if leads(links, way.steps, a, b) and product(way.steps).equals(fraction) {
      values.relate(a, fraction, b)
    }
  } by {
    scales.chain_follows_scales(values, links, way.steps, a, b)
    scales.factor_is_unique(values, a, b, product(way.steps), fraction)
  }
}

proof fn a_way_keeps_its_root(chart: Chart, links: [Link], steps: [Step], a: Str, b: Str) {
  require chart.keeps_together(links) and leads(links, steps, a, b)
  claim chart.root_of(a) == chart.root_of(b)

  if steps.last() is some(last) {
    a_way_keeps_its_root(chart, links, steps[..steps.size - 1], a, last.from)
  }
}

// The way from `a` goes back along its last step, and on from there.
proof fn ways_from_one_paper_meet(
  links: [Link],
  to_a: [Step],
  to_b: [Step],
  root: Str,
  a: Str,
  b: Str,
) {
  require leads(links, to_a, root, a) and leads(links, to_b, root, b)
  claim any way: Way { leads(links, way.steps, a, b) }

  if to_a.last() is some(last) {
    ways_from_one_paper_meet(links, to_a[..to_a.size - 1], to_b, root, last.from, b)
    chains.Comparison { left, factor, .. } = links[last.index].comparison
    back = Step {
      ..last,
      from: last.to,
      to: last.from,
      factor: if last.to == left { factor } else { factor.inverse() },
    }

    prove back.is_accepted(links)
    prove every rest: Way {
      if leads(links, rest.steps, last.from, b) {
        leads(links, Way { steps: [back] + rest.steps }.steps, a, b)
      }
    } by {
      a_step_goes_in_front(links, back, rest.steps, b)
    }
  } else {
    prove leads(links, Way { steps: to_b }.steps, a, b)
  }
}

proof fn a_step_goes_in_front(links: [Link], first: Step, rest: [Step], end: Str) {
  require first.is_accepted(links) and leads(links, rest, first.to, end)
  claim leads(links, [first] + rest, first.from, end)

  if rest.last() is some(last) {
    a_step_goes_in_front(links, first, rest[..rest.size - 1], last.from)
    prove ([first] + rest)[..rest.size] == [first] + rest[..rest.size - 1]
  }
}
