// One quantity's factors between all pairs of papers, for the work of a single search.
import /share/factor { Factor }
import ./chains
import ./network { Network }

// The quantity in the paper `root` equals `factor` times the quantity in this one. Two papers have
// the same root exactly if accepted links connect them.
pub data Place { root: Text, factor: Factor }

pub type Chart { places: Map<Text, Place> }

pub fn Chart.new(network: Network) -> Chart {
  var places = Map<Text, Place>()
  for link in network.links {
    root = link.comparison.left
    if link.status is not :accepted or places.has(root) { continue }
    for paper, chain in chains.all_from(network.links, root) {
      places[paper] = Place { root, factor: chain.factor }
    }
  }

  Chart { places }
}

// A paper that has no accepted link is its own root.
pub fn Chart.place_of(self, paper: Str) -> Place {
  @places.get(paper) else Place { root: paper, factor: Factor.one() }
}
