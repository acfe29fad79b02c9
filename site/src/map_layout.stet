// Places a graph's nodes so that their distances on the page follow their distances along its
// edges. It's the method of Zheng, Pawar and Goodman, "Graph Drawing by Stochastic Gradient
// Descent".
import math { tau }
import random

pub data Point { x: F64, y: F64 }

pub fn Point.plus(self, other: Point) -> Point { Point { x: @x + other.x, y: @y + other.y } }
pub fn Point.minus(self, other: Point) -> Point { Point { x: @x - other.x, y: @y - other.y } }
pub fn Point.scaled(self, by: F64) -> Point { Point { x: @x * by, y: @y * by } }
pub fn Point.length(self) -> F64 { (@x * @x + @y * @y).sqrt() }

const rounds = 40
const closest = 0.3

// An edge comes out about one unit long. The same graph always gets the same places.
pub fn place(count: Size, edges: [(Int, Int)]) -> List<Point> {
  var points = List.filled_by(count, i => on_circle(tau * F64(i) / F64(count)))
  var pairs = distances(count, edges), rng = random.new(1)
  for round in 0..rounds {
    // Early rounds move every pair all the way, which untangles the graph. Later ones only adjust.
    strength = 100.0 * (-0.2 * F64(round)).exp()
    rng.shuffle(edit pairs)
    for (a, b, wanted) in pairs {
      gap = points[a].minus(points[b])
      share = min(1.0, strength / (wanted * wanted)) / 2.0
      shift = gap.scaled(share * (1.0 - wanted / max(gap.length(), 0.001)))
      (points[a], points[b]) = (points[a].minus(shift), points[b].plus(shift))
    }
  }

  spread_out(laid_flat(points))
}

// Moves each point away from the center until it's clear of those before it.
fn spread_out(points: [Point]) -> List<Point> {
  var placed = List<Point>()
  for point in points {
    outward = on_circle(point.y.atan2(point.x)).scaled(closest / 4.0)
    var at = point
    while placed.any(other => other.minus(at).length() < closest) { at = at.plus(outward) }
    placed.push(at)
  }

  placed
}

fn on_circle(angle: F64) -> Point { Point { x: angle.cos(), y: angle.sin() } }

// How many edges apart each pair is. Parts that aren't connected are kept a little further apart
// than anything that is.
fn distances(count: Size, edges: [(Int, Int)]) -> List<(Int, Int, F64)> {
  hops = List.filled_by(count, start => hops_from(start, edges))
  apart = 1 + (hops.flat_map(row => row.values()).max() else 0)
  var pairs = List<(Int, Int, F64)>()
  for a in 0..count {
    for b in 0..a { pairs.push((a, b, F64(hops[a].get(b) else apart))) }
  }

  pairs
}

fn hops_from(start: Int, edges: [(Int, Int)]) -> Map<Int, Int> {
  var hops = Map<Int, Int>(), depth = 0
  hops[start] = 0
  loop {
    known = hops.size
    for (a, b) in edges {
      if hops.get(a) == depth and not hops.has(b) { hops[b] = depth + 1 }
      if hops.get(b) == depth and not hops.has(a) { hops[a] = depth + 1 }
    }

    if hops.size == known { return hops }
    depth += 1
  }
}

// Centers the points, and turns them so that they're spread out most from left to right.
fn laid_flat(points: [Point]) -> List<Point> {
  total = Point { x: points.sum(it => it.x), y: points.sum(it => it.y) }
  centered = points.map(it => it.minus(total.scaled(1.0 / F64(points.size))))
  lean = centered.sum(it => 2.0 * it.x * it.y).atan2(centered.sum(it => it.x * it.x - it.y * it.y))
  axis = on_circle(lean / 2.0)
  centered.map(it => Point { x: it.x * axis.x + it.y * axis.y, y: it.y * axis.x - it.x * axis.y })
}
