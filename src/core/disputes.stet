// Which conversions a held link puts in doubt. If it's right, a link is wrong in every loop that it
// makes with accepted links, and not only in the one that's shown with it.
import ./chains { Chain, Link }

// The indexes of the links that are in any loop with the one at `held`. Whether a chain uses one of
// these depends only on its two ends.
pub fn links_in_doubt(links: [Link], held: Size) -> Set<Size> {
  require held < links.size

  // The chains from one paper form a tree, and each other link closes one loop in that tree. Two
  // links are in some loop together exactly if a run of these loops joins them, each sharing a link
  // with the next.
  tree = chains.all_from(links, links[held].comparison.left)
  var loops = List<List<Size>>()
  for index, link in links {
    if index != held and link.status is not :accepted { continue }
    to_left = tree.get(link.comparison.left) else continue
    to_right = tree.get(link.comparison.right) else continue
    loops.push(unshared_links(to_left, to_right) + [index])
  }

  var in_doubt = Set.of([held])
  while loops.find_where(it => it.any(index => in_doubt.has(index))) is some(at) {
    for index in loops.swap_remove(at) { in_doubt.add(index) }
  }

  in_doubt
}

// The links of two chains from the same paper, after they've parted.
fn unshared_links(one: Chain, other: Chain) -> List<Size> {
  (first, second) = (one.steps.map(it => it.index), other.steps.map(it => it.index))
  var shared = 0
  while first.get(shared) is some(index) and second.get(shared) == index { shared += 1 }
  first[shared..] + second[shared..]
}
