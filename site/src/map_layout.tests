test "a path is laid out in a line, from side to side" {
  points = place(4, [(2, 0), (0, 3), (3, 1)])
  expect points.all(it => it.y.abs() < 0.2) and (points[2].x - points[1].x).abs() > 2.8
}

type Node = Int where 0 <= it <= 7

test "no two nodes are drawn on top of each other" (edges: List<(Node, Node)>) {
  points = place(8, edges.map(it => (Int(it.0), Int(it.1))))
  for a, point in points {
    for other in points[..a] { expect point.minus(other).length() > 0.2 }
  }
}

fn least_gap(points: [Point]) -> F64 {
  gaps = List.filled_by(points.size, a => points[..a].map(it => it.minus(points[a]).length()))
  gaps.flat_map(row => copy row).min() else panic("there's only one point")
}

test "eight papers with many links between them are kept apart" {
  edges: List<(Int, Int)> = [
    (0, 4), (6, 4), (2, 1), (0, 6), (3, 0), (2, 0), (7, 4), (1, 3), (6, 1), (6, 7), (2, 4), (7, 5),
    (5, 0), (5, 3), (6, 3), (2, 3), (6, 2), (2, 7), (2, 5),
  ]
  expect least_gap(place(8, edges)) > 0.2
}

type PaperCount = Int where 2 <= it <= 40
type Percent = Int where 0 <= it <= 100

test "nodes are kept apart however crowded the map is" (
  count: PaperCount,
  linked: Percent,
  seed: u64,
) {
  var edges = List<(Int, Int)>(), rng = random.new(seed)
  for a in 0..count {
    for b in 0..a {
      if rng.below(100) < linked { edges.push((a, b)) }
    }
  }

  expect least_gap(place(count, edges)) > 0.2
}
