// Draws papers as points, and links as lines between them.
import /share/factor { Factor }
import ../../src/entry { Step }
import ./map_labels { Curve, Labels, Name, Rect }
import ./map_layout { Point }

data Dot { id: Text, name: Text, at: Point }

data Node { key id: Text, text: Text, at: Point, name: Name }

// `mark` is where `text` goes, or none if there's no room for it.
data Edge { step: Step, curve: Curve, text: Text, mark: Rect? }

pub type Drawing { nodes: List<Node>, edges: List<Edge>, frame: Rect }

// In pixels. Names are wider than they're tall, so the map is stretched sideways.
const unit = Point { x: 150.0, y: 115.0 }
const margin = Point { x: 80.0, y: 40.0 }
const parallel_gap = 44.0

// A small map is spread out if that makes room for more marks. But its text shrinks as it grows, so
// it only gets wider than `readable_width` to show them all.
const stretches = [1.25, 1.5, 2.0]
const most_links_to_stretch = 60
const readable_width = 800.0

// Draw `MissingMarks` beside it.
pub view LinkMap(quantity: Text, drawing: Drawing, label: Str) {
  live frame = drawing.frame

  <svg
    class="map"
    role="group"
    aria-label={label}
    viewBox="{@frame.left} {@frame.top} {@frame.width()} {@frame.height()}"
    style.max-width="{@frame.width()}px"
  >
    // A line is thin, so one that has no mark can also be clicked on a band beneath all the lines.
    for edge in drawing.edges key edge.step.link.number {
      if edge.mark is not none { continue }
      <a
        class="band"
        href="/quantities/{quantity}/links/{edge.step.link.number}"
        tabindex="-1"
        aria-hidden="true"
        aria-label="Link {edge.step.link.number}"
      >
        <path d={edge.curve.path()}/>
      </a>
    }
    for edge in drawing.edges key edge.step.link.number { <Line quantity={quantity} edge={edge}/> }
    for node in drawing.nodes {
      Name { side, rect } = node.name

      <g class="node">
        <circle cx={node.at.x} cy={node.at.y} r="6"/>
        <text
          x={rect.center().x - side.x * (rect.width() / 2.0 - 2.0)}
          y={rect.bottom - 5.0}
          text-anchor={if side.x < 0.0 { "end" } else if side.x > 0.0 { "start" } else { "middle" }}
        >
          {node.text}
        </text>
      </g>
    }
  </svg>
}

pub view MissingMarks(drawing: Drawing) {
  if drawing.missing_marks() == 0 { return }
  <small class="byline">
    "Some marks are left out, since there's no room for them. Click a line to open its link."
  </small>
}

view Line(quantity: Text, edge: Edge) {
  live equation = edge.step.equation
  live link = edge.step.link

  // An <a> that's a view's outermost element would be HTML's and not SVG's, and wouldn't be drawn.
  <g>
    <a
      class="edge"
      class.held={@link.status is :held}
      href="/quantities/{quantity}/links/{@link.number}"
      aria-label="Link {@link.number}, {@link.status.name}: {@equation.left.paper} = {plain(@equation.factor)} × {@equation.right.paper}"
    >
      <path d={edge.curve.path()}/>

      // A click between the dashes would fall through to another line's band.
      if @link.status is :held { <path class="gaps" d={edge.curve.path()}/> }

      // A factor of 1 or -1 is the same in both directions.
      if not @equation.factor.equals(@equation.factor.inverse()) {
        <Arrowhead from={edge.curve.bend} to={edge.curve.to}/>
      }
      if edge.mark is some(mark) {
        <rect x={mark.left} y={mark.top} width={mark.width()} height={mark.height()} rx="11"/>
        <text x={mark.center().x} y={mark.center().y + 5.0}>{edge.text}</text>
      }
    </a>
  </g>
}

view Arrowhead(from: Point, to: Point) {
  live degrees = (to.y - from.y).atan2(to.x - from.x).to_degrees()

  <polygon points="-7,0 -19,-5 -19,5" transform="translate({to.x} {to.y}) rotate({@degrees})"/>
}

// Each line is drawn in the direction of its step's equation.
pub fn draw(steps: [Step]) -> Drawing {
  terms = Map.of(
    steps.flat_map(it => [it.equation.left, it.equation.right]),
    it => (it.paper_id, it.paper),
  )
  ids = terms.keys()
  ends = steps.map(
    it => (position(ids, it.equation.left.paper_id), position(ids, it.equation.right.paper_id))
  )
  width = if ids.size == 2 { unit.x * 1.6 } else { unit.x }  // leaves room for two curved lines
  points = map_layout.place(ids.size, ends).map(it => Point { x: it.x * width, y: it.y * unit.y })
  dots = List.filled_by(ids.size, i => Dot { id: ids[i], name: terms[ids[i]], at: points[i] })
  curves = curves_between(ends, points)
  var best = labeled(steps, curves, dots, 1.0)
  for stretch in stretches {
    if best.missing_marks() == 0 or steps.size > most_links_to_stretch { break }
    larger = labeled(steps, curves, dots, stretch)
    is_readable = larger.frame.width() <= readable_width
    if larger.missing_marks() < (if is_readable { best.missing_marks() } else { 1 }) {
      best = larger
    }
  }

  best
}

fn Drawing.missing_marks(self) -> Int { @edges.count(it => it.mark is none) }

fn position(ids: [Text], id: Text) -> Int { ids.find(id) else panic("every end is listed") }

// Lines between the same two papers fan out to either side.
fn curves_between(ends: [(Int, Int)], points: [Point]) -> List<Curve> {
  pairs = ends.map(((a, b)) => (min(a, b), max(a, b)))
  List.filled_by(ends.size, index => {
    pair = pairs[index]
    place =
      F64(pairs[..index].count(it => it == pair)) - F64(pairs.count(it => it == pair) - 1) / 2.0
    along = points[pair.1].minus(points[pair.0])
    across =
      Point { x: -along.y, y: along.x }.scaled(place * parallel_gap / max(along.length(), 1.0))
    bend = points[pair.0].plus(along.scaled(0.5)).plus(across.scaled(2.0))
    Curve { from: points[ends[index].0], bend, to: points[ends[index].1] }
  })
}

fn labeled(steps: [Step], curves: [Curve], papers: [Dot], stretch: F64) -> Drawing {
  lines = List.filled_by(
    steps.size,
    i => (curves[i].scaled(stretch), shortened(plain(steps[i].equation.factor), 12)),
  )
  dots = papers.map(it => (it.at.scaled(stretch), shortened(it.name, 22)))
  Labels { marks, names } = map_labels.place(lines, dots)
  points = dots.map(it => it.0) + lines.map(it => it.0.at(0.5))
  rects = points.map(it => Rect.around(it, 2.0 * margin.x, 2.0 * margin.y))
    + (names.map(it => it.rect) + marks.filter_map(it => it)).map(it => it.grown(4.0))
  Drawing {
    nodes: List.filled_by(dots.size, i => Node {
      id: papers[i].id,
      text: dots[i].1,
      at: dots[i].0,
      name: names[i],
    }),
    edges: List.filled_by(steps.size, i => Edge {
      step: steps[i],
      curve: lines[i].0,
      text: lines[i].1,
      mark: marks[i],
    }),
    frame: bounds(rects),
  }
}

fn bounds(rects: [Rect]) -> Rect {
  Rect {
    left: rects.map(it => it.left).min() else 0.0,
    top: rects.map(it => it.top).min() else 0.0,
    right: rects.map(it => it.right).max() else 0.0,
    bottom: rects.map(it => it.bottom).max() else 0.0,
  }
}

fn plain(factor: Factor) -> Text { "{factor}".replace("-", "−") }

fn shortened(text: Str, most_bytes: Size) -> Text {
  if text.size <= most_bytes { text } else { "{text.first_bytes(most_bytes - 1)}…" }
}
