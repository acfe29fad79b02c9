// Draws papers as points, and links as lines between them.
import /share/factor { Factor }
import ../../src/entry { Step }
import ./map_layout { Point }

data Node { key id: Text, name: Text, at: Point }

// `middle` is where the line's label goes. It's off the straight line if others join the same
// papers.
data Edge { step: Step, from: Point, middle: Point, to: Point }

data Drawing { nodes: List<Node>, edges: List<Edge>, corner: Point, size: Point }

// In pixels. Names are wider than they're tall, so the map is stretched sideways.
const unit = Point { x: 150.0, y: 115.0 }
const margin = Point { x: 80.0, y: 40.0 }
const parallel_gap = 44.0

// Each line is drawn in the direction of its step's equation.
pub view LinkMap(quantity: Text, steps: [Step], label: Str) {
  live drawing = draw(steps)

  <svg
    class="map"
    role="group"
    aria-label={label}
    viewBox="{@drawing.corner.x} {@drawing.corner.y} {@drawing.size.x} {@drawing.size.y}"
    style.max-width="{@drawing.size.x}px"
  >
    for edge in @drawing.edges key edge.step.link.number { <Line quantity={quantity} edge={edge}/> }
    for node in @drawing.nodes {
      <g class="node">
        <circle cx={node.at.x} cy={node.at.y} r="6"/>
        <text x={node.at.x} y={node.at.y + if node.at.y < -1.0 { -13.0 } else { 23.0 }}>
          {shortened(node.name, 22)}
        </text>
      </g>
    }
  </svg>
}

view Line(quantity: Text, edge: Edge) {
  live equation = edge.step.equation
  live link = edge.step.link
  live text = shortened(plain(@equation.factor), 12)
  live width = 14.0 + 8.0 * F64(@text.char_count())
  live bend = edge.middle.scaled(2.0).minus(edge.from.plus(edge.to).scaled(0.5))

  // An <a> that's a view's outermost element would be HTML's and not SVG's, and wouldn't be drawn.
  <g>
    <a
      class="edge"
      class.held={@link.status is :held}
      href="/quantities/{quantity}/links/{@link.number}"
      aria-label="Link {@link.number}, {@link.status.name}: {@equation.left.paper} = {plain(@equation.factor)} × {@equation.right.paper}"
    >
      <path d="M {edge.from.x} {edge.from.y} Q {@bend.x} {@bend.y} {edge.to.x} {edge.to.y}"/>

      // A factor of 1 or -1 is the same in both directions.
      if not @equation.factor.equals(@equation.factor.inverse()) {
        <Arrowhead from={@bend} to={edge.to}/>
      }
      <rect
        x={edge.middle.x - @width / 2.0}
        y={edge.middle.y - 11.0}
        width={@width}
        height="22"
        rx="11"
      />
      <text x={edge.middle.x} y={edge.middle.y + 5.0}>{@text}</text>
    </a>
  </g>
}

view Arrowhead(from: Point, to: Point) {
  live degrees = (to.y - from.y).atan2(to.x - from.x).to_degrees()

  <polygon points="-7,0 -19,-5 -19,5" transform="translate({to.x} {to.y}) rotate({@degrees})"/>
}

fn draw(steps: [Step]) -> Drawing {
  terms = Map.of(
    steps.flat_map(it => [it.equation.left, it.equation.right]),
    it => (it.paper_id, it.paper),
  )
  ids = terms.keys()
  ends = steps.map(
    it => (position(ids, it.equation.left.paper_id), position(ids, it.equation.right.paper_id))
  )
  width = if ids.size == 2 { unit.x * 1.6 } else { unit.x }  // leaves room for two curved lines
  points = map_layout.place(ids.size, ends).map(it => Point { x: it.x * width, y: it.y * unit.y })
  edges = List.filled_by(steps.size, i => {
    Edge {
      step: steps[i],
      from: points[ends[i].0],
      middle: middle_of(i, ends, points),
      to: points[ends[i].1],
    }
  })

  (corner, size) = bounds(points + edges.map(it => it.middle))
  nodes = List.filled_by(ids.size, i => Node { id: ids[i], name: terms[ids[i]], at: points[i] })
  Drawing { nodes, edges, corner, size }
}

fn position(ids: [Text], id: Text) -> Int { ids.find(id) else panic("every end is listed") }

// Lines between the same two papers fan out to either side.
fn middle_of(index: Size, ends: [(Int, Int)], points: [Point]) -> Point {
  pairs = ends.map(((a, b)) => (min(a, b), max(a, b)))
  pair = pairs[index]
  place = F64(pairs[..index].count(it => it == pair)) - F64(pairs.count(it => it == pair) - 1) / 2.0
  along = points[pair.1].minus(points[pair.0])
  across = Point { x: -along.y, y: along.x }.scaled(place * parallel_gap / max(along.length(), 1.0))
  points[pair.0].plus(along.scaled(0.5)).plus(across)
}

// The top left corner and the size of a box around the points, with room for their labels.
fn bounds(points: [Point]) -> (Point, Point) {
  (xs, ys) = (points.map(it => it.x), points.map(it => it.y))
  corner = Point { x: xs.min() else 0.0, y: ys.min() else 0.0 }.minus(margin)
  (corner, Point { x: xs.max() else 0.0, y: ys.max() else 0.0 }.plus(margin).minus(corner))
}

fn plain(factor: Factor) -> Text { "{factor}".replace("-", "−") }

fn shortened(text: Str, most_bytes: Size) -> Text {
  if text.size <= most_bytes { text } else { "{text.first_bytes(most_bytes - 1)}…" }
}
