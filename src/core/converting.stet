// What it means for a formula to be converted by the accepted links, and the proof that it converts
// back. None of this is compiled.
import /share/formula { Factors, Formula, factor_in }
import /share/ratio { Ratio }
import ./chains { Link }
import ./charts { converts_by }
import ./network { Network }
import ./scales { Scales }

// `networks` is by quantity id, and may leave out one that has no links.
pub spec fn links_in(networks: SpecMap<Text, Network>, id: Str) -> [Link] {
  if networks.get(id) is some(network) { network.links } else { [] }
}

// Each of the formula's quantities has a chain of accepted links from `a` to `b`, with its factor.
pub spec fn are_factors(
  factors: Factors,
  used: Formula,
  networks: SpecMap<Text, Network>,
  a: Str,
  b: Str,
) -> Bool {
  every id: Text {
    if used.has_quantity(id) {
      factors.get(id) is some(found) and converts_by(links_in(networks, id), a, found.value(), b)
    }
  }
}

// `now` is what the accepted links make in the paper `b` of the formula that's `was` in `a`.
pub spec fn is_converted_formula(
  now: Formula,
  was: Formula,
  networks: SpecMap<Text, Network>,
  a: Str,
  b: Str,
) -> Bool {
  any factors: Factors {
    are_factors(factors, was, networks, a, b) and now.is_converted_from(was, factors)
  }
}

// A converted formula converts back to the one that was recorded, whichever chains are used.
pub proof fn converts_back(
  recorded: Formula,
  there: Formula,
  again: Formula,
  networks: SpecMap<Text, Network>,
  a: Text,
  b: Text,
) {
  require is_converted_formula(there, recorded, networks, a, b)
    and is_converted_formula(again, there, networks, b, a)
  claim again.says_the_same(recorded)

  prove every out: Factors {
    every home: Factors {
      if are_factors(out, recorded, networks, a, b)
          and there.is_converted_from(recorded, out)
          and are_factors(home, there, networks, b, a)
          and again.is_converted_from(there, home) {
        again.says_the_same(recorded)
      }
    }
  } by {
    prove every id: Text {
      if recorded.has_quantity(id) {
        factor_in(out, id).times(factor_in(home, id)).equals(ratio.one())
      }
    } by {
      prove there.has_quantity(id)
      factors_are_inverse(networks, id, a, factor_in(out, id), b, factor_in(home, id))
    }

    formula.inverses_convert_back(recorded, there, again, out, home)
  }
}

proof fn factors_are_inverse(
  networks: SpecMap<Text, Network>,
  id: Str,
  a: Str,
  out: Ratio,
  b: Str,
  home: Ratio,
) {
  spec links = links_in(networks, id)

  require out.is_proper()
    and home.is_proper()
    and converts_by(links, a, out, b)
    and converts_by(links, b, home, a)

  claim out.times(home).equals(ratio.one())

  if networks.get(id) is none { prove Scales { by_paper: SpecMap() }.fit(links) }
  prove every values: Scales {
    if values.fit(links) { out.times(home).equals(ratio.one()) }
  } by {
    charts.conversion_follows_scales(values, links, a, out, b)
    charts.conversion_follows_scales(values, links, b, home, a)
    scales.relations_compose(values, a, out, b, home, a)
    scales.factor_is_unique(values, a, a, out.times(home), ratio.one())
  }
}
