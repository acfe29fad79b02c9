// Finds two papers between which a formula fails, without trying every pair.
//
// Papers that have the same roots make a group, inside which all the formula's quantities convert.
// If the formula holds from a group's first paper to two others, it holds between those. So each
// paper only has to be compared with the first in its group.
import /share/factor { Product }
import /share/formula { Factors, Formula }
import ./charts { Chart }

// By quantity id.
pub type Charts = Map<Text, Chart>

// Returns the positions of the first pair in `papers` between which all the formula's quantities
// convert, and its terms aren't all multiplied by the same number. Each quantity needs a chart.
pub fn first_pair(checked: Formula, atlas: Charts, papers: [Text]) -> (Size, Size)? {
  ids = checked.quantities().into_list()
  roots = papers.map(paper => ids.map(id => copy atlas[id].place_of(paper).root))
  for first in 0..papers.size {
    if roots[..first].has(roots[first]) { continue }
    expected = proportions(checked, factors_to(papers[first], ids, atlas))
    for second in first + 1..papers.size {
      if roots[second] != roots[first] { continue }
      found = proportions(checked, factors_to(papers[second], ids, atlas))
      if any i in 0..found.size { not found[i].equals(expected[i]) } { return (first, second) }
    }
  }

  none
}

// The factors between two papers that are in the same group.
pub fn factors_between(checked: Formula, atlas: Charts, from: Str, to: Str) -> Factors {
  var factors = Factors()
  for id in checked.quantities() {
    factors[id] = atlas[id].place_of(to).factor.divided_by(atlas[id].place_of(from).factor)
  }

  factors
}

// Each quantity's factor from its own root to the paper.
fn factors_to(paper: Str, ids: [Text], atlas: Charts) -> Factors {
  var factors = Factors()
  for id in ids { factors[id] = atlas[id].place_of(paper).factor }
  factors
}

// Each term's multiplier, divided by the first term's.
fn proportions(checked: Formula, factors: Factors) -> List<Product> {
  multipliers = checked.terms().map(term => term.multiplier(factors))
  multipliers.map(it => it.divided_by(multipliers[0]))
}
