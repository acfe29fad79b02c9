// Draws papers as points, and links as lines between them.
import extra/zoomable { Zoomable }
import /share/factor { Factor }
import ../../src/entry { Step }
import ./addresses { link_address }
import ./map_labels { Curve, Dot, Line, Rect }
import ./map_layout { Point }

type Drawing { dots: List<Dot>, lines: List<Line<Step>> }

// In pixels. Names are wider than they're tall, so the map is stretched sideways.
const unit = Point { x: 150.0, y: 115.0 }
const margin = Point { x: 80.0, y: 40.0 }
const parallel_gap = 44.0

// A small map is spread out if that makes room for more marks. But its text shrinks as it grows, so
// it only gets wider than `readable_width` to show them all.
const stretches = [1.25, 1.5, 2.0]
const most_links_to_stretch = 60
const readable_width = 800.0

// Each line goes in the direction of its step's equation.
pub view LinkMap(quantity: Text, steps: [Step], label: Str, is_zoomable: Bool = false) {
  live drawing = draw(steps)

  if is_zoomable {
    <Zoomable label="Map of the links" class="map-frame">
      <DrawingView quantity={quantity} drawing={@drawing} label={label}/>
    </Zoomable>
  } else {
    <DrawingView quantity={quantity} drawing={@drawing} label={label}/>
  }
  if @drawing.missing_marks() > 0 {
    <small class="byline">
      "Some marks are left out, since there's no room for them. Click a line to open its link."
    </small>
  }
}

view DrawingView(quantity: Text, drawing: Drawing, label: Str) {
  live frame = drawing.frame()

  <svg
    class="map"
    role="group"
    aria-label={label}
    viewBox="{@frame.left} {@frame.top} {@frame.width()} {@frame.height()}"
    style.max-width="{@frame.width()}px"
  >
    // A line is thin, so one that has no mark can also be clicked on a band beneath all the lines.
    for line in drawing.lines key line.step.link.number {
      if line.mark is not none { continue }
      <a
        class="band"
        href={link_address(quantity, line.step.link.number)}
        tabindex="-1"
        aria-hidden="true"
        aria-label="Link {line.step.link.number}"
      >
        <path d={line.curve.path()}/>
      </a>
    }
    for line in drawing.lines key line.step.link.number {
      <LineView quantity={quantity} line={line}/>
    }
    for dot in drawing.dots {
      (side, rect) = (dot.side, dot.name_rect())

      <g class="node">
        <circle cx={dot.at.x} cy={dot.at.y} r="6"/>
        <text
          x={rect.center().x - side.x * (rect.width() / 2.0 - 2.0)}
          y={rect.bottom - 5.0}
          text-anchor={if side.x < 0.0 { "end" } else if side.x > 0.0 { "start" } else { "middle" }}
        >
          {dot.name}
        </text>
      </g>
    }
  </svg>
}

view LineView(quantity: Text, line: Line<Step>) {
  live equation = line.step.equation
  live link = line.step.link

  // An <a> that's a view's outermost element would be HTML's and not SVG's, and wouldn't be drawn.
  <g>
    <a
      class="edge"
      class.held={@link.status is :held}
      href={link_address(quantity, @link.number)}
      aria-label="Link {@link.number}, {@link.status.name}: {@equation.left.paper} = {plain(@equation.factor)} × {@equation.right.paper}"
    >
      <path d={line.curve.path()}/>

      // A click between the dashes would fall through to another line's band.
      if @link.status is :held { <path class="gaps" d={line.curve.path()}/> }

      // A factor of 1 or -1 is the same in both directions.
      if not @equation.factor.equals(@equation.factor.inverse()) {
        <Arrowhead from={line.curve.bend} to={line.curve.to}/>
      }
      if line.mark is some(mark) {
        <rect x={mark.left} y={mark.top} width={mark.width()} height={mark.height()} rx="11"/>
        <text x={mark.center().x} y={mark.center().y + 5.0}>{line.text}</text>
      }
    </a>
  </g>
}

view Arrowhead(from: Point, to: Point) {
  live degrees = (to.y - from.y).atan2(to.x - from.x).to_degrees()

  <polygon points="-7,0 -19,-5 -19,5" transform="translate({to.x} {to.y}) rotate({@degrees})"/>
}

fn draw(steps: [Step]) -> Drawing {
  bare = laid_out(steps)
  var best = bare.labeled(1.0)
  for stretch in stretches {
    if best.missing_marks() == 0 or steps.size > most_links_to_stretch { break }
    larger = bare.labeled(stretch)
    is_readable = larger.frame().width() <= readable_width
    if larger.missing_marks() < (if is_readable { best.missing_marks() } else { 1 }) {
      best = larger
    }
  }

  best
}

// Its marks and names aren't placed yet.
fn laid_out(steps: [Step]) -> Drawing {
  names = Map.of(
    steps.flat_map(it => [it.equation.left, it.equation.right]),
    it => (it.paper_id, it.paper),
  )
  ids = names.keys()
  ends = steps.map(
    it => (position(ids, it.equation.left.paper_id), position(ids, it.equation.right.paper_id))
  )
  width = if ids.size == 2 { unit.x * 1.6 } else { unit.x }  // leaves room for two curved lines
  points = map_layout.place(ids.size, ends).map(it => Point { x: it.x * width, y: it.y * unit.y })
  var drawing = Drawing { dots: [], lines: [] }
  for i, id in ids {
    drawing.dots.push(Dot { id, at: points[i], name: shortened(names[id], 22) })
  }

  for i, step in steps {
    text = shortened(plain(step.equation.factor), 12)
    drawing.lines.push(Line { step, curve: curve_of(i, ends, points), text })
  }

  drawing
}

fn position(ids: [Text], id: Text) -> Int { ids.find(id) else panic("every end is listed") }

// Lines between the same two papers fan out to either side.
fn curve_of(index: Size, ends: [(Int, Int)], points: [Point]) -> Curve {
  (from, to) = ends[index]
  (first, last) = (points[min(from, to)], points[max(from, to)])
  place = F64(count_between(from, to, ends[..index])) - F64(count_between(from, to, ends) - 1) / 2.0
  along = last.minus(first)
  across = Point { x: -along.y, y: along.x }.scaled(place * parallel_gap / max(along.length(), 1.0))
  bend = first.plus(along.scaled(0.5)).plus(across.scaled(2.0))
  Curve { from: points[from], bend, to: points[to] }
}

fn count_between(a: Int, b: Int, ends: [(Int, Int)]) -> Int {
  ends.count(((from, to)) => (from == a and to == b) or (from == b and to == a))
}

fn Drawing.labeled(self, stretch: F64) -> Drawing {
  var dots = @dots.map(it => Dot { ..it, at: it.at.scaled(stretch) })
  var lines = @lines.map(it => Line { ..it, curve: it.curve.scaled(stretch) })
  map_labels.place(edit lines, edit dots)
  Drawing { dots, lines }
}

fn Drawing.missing_marks(self) -> Int { @lines.count(it => it.mark is none) }

fn Drawing.frame(self) -> Rect {
  points = @dots.map(it => copy it.at) + @lines.map(it => it.curve.at(0.5))
  labels = @dots.map(it => it.name_rect()) + @lines.filter_map(it => copy it.mark)
  bounds(
    points.map(it => Rect.around(it, 2.0 * margin.x, 2.0 * margin.y))
      + labels.map(it => it.grown(4.0))
  )
}

fn bounds(rects: [Rect]) -> Rect {
  Rect {
    left: rects.map(it => it.left).min() else 0.0,
    top: rects.map(it => it.top).min() else 0.0,
    right: rects.map(it => it.right).max() else 0.0,
    bottom: rects.map(it => it.bottom).max() else 0.0,
  }
}

fn plain(factor: Factor) -> Text { "{factor}".replace("-", "−") }

fn shortened(text: Str, most_bytes: Size) -> Text {
  if text.size <= most_bytes { text } else { "{text.first_bytes(most_bytes - 1)}…" }
}
