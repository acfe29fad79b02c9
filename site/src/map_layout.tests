test "a path is laid out in a line, from side to side" {
  points = place(4, [(2, 0), (0, 3), (3, 1)])
  expect points.all(it => it.y.abs() < 0.2) and (points[2].x - points[1].x).abs() > 2.8
}

type Node = Int where 0 <= it <= 7

test "no two nodes are drawn on top of each other" (edges: List<(Node, Node)>) {
  points = place(8, edges.map(it => (Int(it.0), Int(it.1))))
  for a, point in points {
    for other in points[..a] { expect point.minus(other).length() > 0.2 }
  }
}
