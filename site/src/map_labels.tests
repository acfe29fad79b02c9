// Points of a coarse grid, so that lines are often level, upright, straight or on top of each
// other.
type Step = Int where -6 <= it <= 6
type Letters = Int where 1 <= it <= 22
type Lines = List<(u8, (Step, Step)?, u8, Letters)> where it.size <= 16
type Dots = List<((Step, Step), Letters)> where 2 <= it.size <= 12

fn on_grid(steps: (Step, Step)) -> Point {
  Point { x: 50.0 * F64(steps.0), y: 35.0 * F64(steps.1) }
}

fn Rect.has(self, point: Point) -> Bool {
  @left <= point.x <= @right and @top <= point.y <= @bottom
}

fn passes_through(curve: Curve, rect: Rect) -> Bool {
  List.filled_by(501, i => curve.at(F64(i) / 500.0)).any(it => rect.has(it))
}

test "a mark is on its own line, and nothing else touches it" (papers: Dots, links: Lines) {
  var dots =
    papers.map(((at, letters)) => Dot { id: "", at: on_grid(at), name: "W".repeat(letters) })
  var lines = links.map(((left, bend, right, letters)) => {
    (from, to) = (dots[Int(left) % dots.size].at, dots[Int(right) % dots.size].at)
    curve = Curve { from, bend: bend.map(on_grid) else from.plus(to).scaled(0.5), to }
    Line { step: (), curve, text: "1".repeat(letters / 2 + 1) }
  })

  place(edit lines, edit dots)
  expect lines.size == links.size and dots.size == papers.size
  for i, marked in lines {
    mark = marked.mark else continue
    for j, line in lines { expect passes_through(line.curve, mark) == (i == j) }
    others = lines[..i].filter_map(it => copy it.mark) + dots.map(it => it.name_rect())
    for other in others + dots.map(it => Rect.around(it.at, 14.0, 14.0)) {
      expect other.right <= mark.left
        or mark.right <= other.left
        or other.bottom <= mark.top
        or mark.bottom <= other.top
    }
  }
}

type LoopSize = Int where 3 <= it <= 40

test "a loop has room for all its marks, however long its names are" (
  count: LoopSize,
  letters: Letters,
) {
  ends = List.filled_by(count, i => (Int(i), (i + 1) % count))
  points = map_layout.place(count, ends).map(it => Point { x: 150.0 * it.x, y: 115.0 * it.y })
  var lines = ends.map(((a, b)) => {
    bend = points[a].plus(points[b]).scaled(0.5)
    Line { step: (), curve: Curve { from: points[a], bend, to: points[b] }, text: "−1/2" }
  })

  var dots = points.map(at => Dot { id: "", at, name: "n".repeat(letters) })
  place(edit lines, edit dots)
  expect lines.all(it => it.mark is not none)
}
