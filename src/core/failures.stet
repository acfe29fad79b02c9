// Finds two papers between which a formula fails, without trying `Formula.fails_by` on every pair.
//
// Papers that have the same roots make a group, inside which all the formula's quantities convert.
// If the formula holds from a group's first paper to two others, it holds between those. So each
// paper only has to be compared with the first in its group.
part failures_meaning

import /share/factor { Product }
import /share/formula { Factors, Formula, Term, factor_in, multiplier_of }
import /share/ratio { Ratio }
import ./charts { Chart }
import ./converting { are_factors }
import ./network { Network }

// By quantity id.
pub type Charts = Map<Text, Chart>

// Two papers' ids, and the factors of a formula's quantities from the first to the second.
pub data Pair { from: Text, to: Text, factors: Factors }

// Where a paper is on the chart of each of a formula's quantities.
data Standing { roots: List<Text>, factors: Factors }

// Returns the first pair in `papers` between which all the formula's quantities convert, and its
// terms aren't all multiplied by the same number. Each quantity needs a chart.
pub fn first_pair(checked: Formula, atlas: Charts, papers: [Text]) -> Pair? {
  claim if result is some(Pair { from, to, factors }) {
    papers.has(from)
      and papers.has(to)
      and are_charted(factors, checked, atlas, from, to)
      and checked.is_uneven(factors)
  }

  claim if result is none {
    every a in papers {
      every b in papers {
        every factors: Factors {
          not (are_charted(factors, checked, atlas, a, b) and checked.is_uneven(factors))
        }
      }
    }
  }

  ids = checked.quantities().into_list()
  standings = papers.map(paper => standing_of(paper, ids, atlas))
  prove every i, a in papers {
    every j, b in papers {
      every factors: Factors {
        if are_charted(factors, checked, atlas, a, b) {
          checked.is_uneven(factors) == differ(checked, standings[i], standings[j])
        }
      }
    }
  } by {
    standings_decide(checked, atlas, ids, factors, a, standings[i], b, standings[j])
  }

  (first, second) = try first_that_differ(checked, standings)
  (from, to) = (papers[first], papers[second])
  factors = factors_between(ids, atlas, from, to)
  proof same_roots_are_charted(
    checked,
    atlas,
    ids,
    factors,
    from,
    standings[first],
    to,
    standings[second],
  )
  Pair { from, to, factors }
}

fn standing_of(paper: Str, ids: [Text], atlas: Charts) -> Standing {
  claim result.is_of(paper, ids, atlas)

  var found = Standing { roots: [], factors: Factors() }
  for done, id in ids {
    invariant found.is_of(paper, ids[..done], atlas)

    place = atlas[id].place_of(paper)
    found.roots.push(place.root)
    found.factors[id] = place.factor
  }

  found
}

fn first_that_differ(checked: Formula, standings: [Standing]) -> (Size, Size)? {
  claim if result is some((i, j)) {
    i < j < standings.size and differ(checked, standings[i], standings[j])
  } else {
    every a in standings {
      every b in standings { not differ(checked, a, b) }
    }
  }

  for i, first in standings {
    invariant every k in 0..i {
      every b in standings { not differ(checked, standings[k], b) }
    }

    if standings[..i].find_where(it => it.roots == first.roots) is some(earlier) {
      prove every b in standings { not differ(checked, first, b) } by {
        agreement_is_shared(checked, standings[earlier], first, b)
      }

      continue
    }

    expected = proportions(checked, first.factors)
    for j in i + 1..standings.size {
      invariant every k in 0..j { not differ(checked, first, standings[k]) }

      if standings[j].roots != first.roots { continue }
      found = proportions(checked, standings[j].factors)
      proof products_decide(checked, first, expected, standings[j], found)
      if any at in 0..found.size { not expected[at].equals(found[at]) } { return (i, j) }
    }
  }

  none
}

// Each term's multiplier, divided by the first term's.
fn proportions(checked: Formula, factors: Factors) -> List<Product> {
  spec terms = checked.left + checked.right
  claim are_proportions(result, checked, factors)

  multipliers = checked.terms().map(term => term.multiplier(factors))
  found = multipliers.map(it => it.divided_by(multipliers[0]))
  prove every i, it in found { it.value().equals(proportion(terms[i], terms[0], factors)) } by {
    (above, below) = (multipliers[i].value(), multipliers[0].value().inverse())
    ratio.equals_multiply(
      above,
      multiplier_of(terms[i].powers, factors),
      below,
      multiplier_of(terms[0].powers, factors).inverse(),
    )
    ratio.equality_is_transitive(
      it.value(),
      above.times(below),
      proportion(terms[i], terms[0], factors),
    )
  }

  found
}

// The two papers have to be in the same group.
fn factors_between(ids: [Text], atlas: Charts, from: Str, to: Str) -> Factors {
  claim are_quotients(result, ids, atlas, from, to)

  var factors = Factors()
  for id in ids {
    factors[id] = atlas[id].place_of(to).factor.divided_by(atlas[id].place_of(from).factor)
  }

  factors
}
