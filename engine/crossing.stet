// Finds out whether a ring crosses itself. One that only touches itself, like a keyhole, doesn't.
import math { pi, tau }
import ./canonical { canonical }
import ./geometry { Bounds, signed_area }
import ./shapes { Icon, Point, Ring }

// Anything closer than this share of a ring's diagonal is put down to floating point.
const noise = 1e-9

data Edge { start: Point, end: Point }

pub fn has_lobes(icon: Icon) -> Bool {
  // A spike of no width may bend either way, and the icon's listing mustn't decide which.
  canonical(icon).pieces
    .any(piece => crosses_itself(piece.outline) or piece.holes.any(crosses_itself))
}

pub fn crosses_itself(ring: Ring) -> Bool {
  bounds = Bounds.of(ring)
  points = ring.map(point => bounds.normalize(point))
  var edges = List.filled_by(points.size, i => {
    Edge { start: points[i], end: points[(i + 1) % points.size] }
  })

  edges.retain(edge => edge.span().length_squared() > noise * noise)
  if edges.size <= 3 { return false }

  // Lobes can meet at a corner or along a neck, where no edge passes through another. But a ring
  // that doesn't cross itself bends by one full turn in all, toward its inside.
  expected = if signed_area(points) < 0.0 { -tau } else { tau }
  (total_bend(edges) - expected).abs() > pi or has_crossing(edges)
}

fn Edge.span(self) -> Point { @end - @start }

fn total_bend(edges: [Edge]) -> F64 {
  var total = 0.0
  for i, edge in edges {
    (along, next) = (edge.span(), edges[(i + 1) % edges.size].span())
    total += along.cross(next).atan2(along.dot(next))
  }

  total
}

// Compares each edge with those that begin within its width.
fn has_crossing(take edges: List<Edge>) -> Bool {
  edges.sort_by(edge => min(edge.start.x, edge.end.x))
  for i, edge in edges {
    for other in edges[i + 1..] {
      if min(other.start.x, other.end.x) > max(edge.start.x, edge.end.x) { break }
      if edge.separates(other) and other.separates(edge) { return true }
    }
  }

  false
}

// Says whether another edge's ends are on opposite sides of this one's line.
fn Edge.separates(self, other: Edge) -> Bool {
  (first, second) = (@span().cross(other.start - @start), @span().cross(other.end - @start))
  first * second < 0.0 and min(first.abs(), second.abs()) > noise * @span().length()
}
