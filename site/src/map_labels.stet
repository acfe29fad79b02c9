// Finds room on a map for the lines' marks and the papers' names. Lengths are in pixels.
import ./map_layout { Point }

pub data Rect { left: F64, top: F64, right: F64, bottom: F64 }

pub fn Rect.around(center: Point, width: F64, height: F64) -> Rect {
  (x, y) = (center.x - width / 2.0, center.y - height / 2.0)
  Rect { left: x, top: y, right: x + width, bottom: y + height }
}

pub fn Rect.width(self) -> F64 { @right - @left }
pub fn Rect.height(self) -> F64 { @bottom - @top }

pub fn Rect.center(self) -> Point {
  Point { x: (@left + @right) / 2.0, y: (@top + @bottom) / 2.0 }
}

pub fn Rect.grown(self, by: F64) -> Rect {
  Rect { left: @left - by, top: @top - by, right: @right + by, bottom: @bottom + by }
}

fn Rect.overlaps(self, other: Rect) -> Bool {
  @left < other.right and other.left < @right and @top < other.bottom and other.top < @bottom
}

// A quadratic Bézier curve, whose control point is `bend`.
pub data Curve { from: Point, bend: Point, to: Point }

pub fn Curve.scaled(self, by: F64) -> Curve {
  Curve { from: @from.scaled(by), bend: @bend.scaled(by), to: @to.scaled(by) }
}

// As SVG writes it.
pub fn Curve.path(self) -> Text {
  "M {@from.x} {@from.y} Q {@bend.x} {@bend.y} {@to.x} {@to.y}"
}

// `t` runs from 0 to 1.
pub fn Curve.at(self, t: F64) -> Point {
  Point { x: blend(@from.x, @bend.x, @to.x, t), y: blend(@from.y, @bend.y, @to.y, t) }
}

fn blend(from: F64, bend: F64, to: F64, t: F64) -> F64 {
  (1.0 - t) * (1.0 - t) * from + 2.0 * (1.0 - t) * t * bend + t * t * to
}

// Whether the curve crosses any of the rectangle's sides.
fn Curve.crosses(self, rect: Rect) -> Bool {
  Curve { from, bend, to } = self
  if max(from.x, max(bend.x, to.x)) < rect.left
      or min(from.x, min(bend.x, to.x)) > rect.right
      or max(from.y, max(bend.y, to.y)) < rect.top
      or min(from.y, min(bend.y, to.y)) > rect.bottom {
    return false
  }

  [rect.left, rect.right].any(x => {
    is_ever_zero(from.x - x, bend.x - x, to.x - x, t => rect.top <= @at(t).y <= rect.bottom)
  })
    or [rect.top, rect.bottom].any(y => {
      is_ever_zero(from.y - y, bend.y - y, to.y - y, t => rect.left <= @at(t).x <= rect.right)
    })
}

// Whether the blend is 0 at some t that `counts`. The roots are found in the way that also suits a
// straight line, for which `a` is about 0. One that doesn't exist is NaN or infinite.
fn is_ever_zero(from: F64, bend: F64, to: F64, counts: fn(F64) -> Bool) -> Bool {
  (a, b) = (from - 2.0 * bend + to, bend - from)
  root = (b * b - a * from).sqrt()
  q = if b < 0.0 { root - b } else { -root - b }
  (0.0 <= q / a <= 1.0 and counts(q / a)) or (0.0 <= from / q <= 1.0 and counts(from / q))
}

// Which way a name lies from its dot. Each is -1, 0 or 1.
pub data Side { x: F64, y: F64 }

// A paper. `place` chooses its name's side.
pub data Dot { key id: Text, at: Point, name: Text, side: Side = Side { x: 0.0, y: 1.0 } }

// `step` is what the line stands for. `mark` is where `text` goes, and is none until `place` has
// found room for it.
pub data Line<T> { step: T, curve: Curve, text: Text, mark: Rect? = none }

const mark_height = 22.0
const name_height = 19.0
const clearance = 4.0
const dot_size = 36.0  // with the arrowheads that point at it

// Where along its line a mark may go, best first.
const stops = [0.5, 0.42, 0.58, 0.34, 0.66, 0.27, 0.73, 0.2, 0.8]

// A mark is centered on its own line, and is clear of every other line, mark, dot and name.
pub fn place<T>(edit lines: List<Line<T>>, edit dots: List<Dot>) {
  place_marks(edit lines, dots)
  place_names(edit lines, edit dots)
}

fn place_marks<T>(edit lines: List<Line<T>>, dots: [Dot]) {
  curves = lines.map(it => copy it.curve)
  var taken = dots.map(it => Rect.around(it.at, dot_size, dot_size))
  for index, edit line in lines {
    width = 14.0 + 8.0 * F64(line.text.char_count())
    stop = stops.first_where(t => {
      room = Rect.around(line.curve.at(t), width, mark_height).grown(clearance)
      not taken.any(it => it.overlaps(room)) and not is_crossed(room, curves, index)
    })

    line.mark = stop.map(t => Rect.around(line.curve.at(t), width, mark_height))
    if line.mark is some(rect) { taken.push(rect) }
  }
}

// A name makes way for the marks if it can. If it can't, those that it covers go.
fn place_names<T>(edit lines: List<Line<T>>, edit dots: List<Dot>) {
  var names = List<Rect>()
  for edit dot in dots {
    sides = dot.sides()
    dot.side = sides.first_where(side => {
      rect = dot.name_on(side)
      covered(lines, rect) == 0 and not names.any(it => it.overlaps(rect))
    })
      else sides.min_by(side => covered(lines, dot.name_on(side)))
      else panic("a dot has sides")
    name = dot.name_rect()
    for edit line in lines {
      if line.is_covered_by(name) { line.mark = none }
    }

    names.push(name)
  }
}

// A line that's wholly inside `room` isn't noticed here, but its dots are inside too.
fn is_crossed(room: Rect, curves: [Curve], own: Size) -> Bool {
  for index, curve in curves {
    if index != own and curve.crosses(room) { return true }
  }

  false
}

fn Line.is_covered_by(self, name: Rect) -> Bool { @mark is some(rect) and rect.overlaps(name) }

fn covered<T>(lines: [Line<T>], name: Rect) -> Int { lines.count(it => it.is_covered_by(name)) }

// Where its name may go, best first. That's on the side that's away from the middle of the map.
fn Dot.sides(self) -> List<Side> {
  out = Side { x: if @at.x < 0.0 { -1.0 } else { 1.0 }, y: if @at.y < -1.0 { -1.0 } else { 1.0 } }
  [
    (0.0, 1.0), (0.0, -1.0), (1.0, 1.0), (-1.0, 1.0), (1.0, -1.0), (-1.0, -1.0), (1.0, 0.0),
    (-1.0, 0.0),
  ].map(((x, y)) => Side { x: x * out.x, y: y * out.y })
}

pub fn Dot.name_rect(self) -> Rect { @name_on(@side) }

fn Dot.name_on(self, side: Side) -> Rect {
  width = width_of(@name)
  gap = if side.y == 0.0 { 10.0 } else { 0.0 }
  shift = Point {
    x: side.x * (width / 2.0 + gap),
    y: side.y * (mark_height + name_height + 2.0) / 2.0,
  }

  Rect.around(@at.plus(shift), width, name_height)
}

// The reader's font isn't known, so this allows for a wide one, at the size that style.css gives.
fn width_of(name: Str) -> F64 { 4.0 + 14.0 * name.chars.map(ems).sum() }

table ems(char: Char) -> F64 {
  ' ' or ',' or '.' or '-' or 'f' or 'i' or 'j' or 'l' or 'r' or 't' => 0.42
  'm' or 'w' or 'M' or 'W' => 1.0
  'a'..='z' or '0'..='9'   => 0.65
  'A'..='Z'                => 0.8
  '!'..='\u{52f}' or '…'   => 1.1
  else                     => 1.4
}
