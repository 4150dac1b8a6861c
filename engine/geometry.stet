// Measurements of points and rings.
import ./shapes { Point }

// A box whose sides are parallel to the axes.
pub data Bounds { low: Point, high: Point }

pub fn Bounds.of(points: [Point]) -> Bounds {
  require not points.is_empty()

  var low = points[0], high = points[0]
  for point in points {
    low = low.min(point)
    high = high.max(point)
  }

  Bounds { low, high }
}

pub fn Bounds.center(self) -> Point { @low.mix(@high, 0.5) }

pub fn Bounds.diagonal(self) -> F64 { (@high.x - @low.x).hypot(@high.y - @low.y) }

// Returns where a point would be if this box were centered on the origin, with a diagonal of 1.
pub fn Bounds.normalize(self, point: Point) -> Point {
  diagonal = @diagonal()
  if diagonal == 0.0 { Point.zero() } else { (point - @center()) / diagonal }
}

// Returns the area inside a ring, which is negative if it runs clockwise when y points up.
pub fn signed_area(ring: [Point]) -> F64 {
  var doubled = 0.0
  for i in 2..ring.size { doubled += (ring[i - 1] - ring[0]).cross(ring[i] - ring[0]) }
  doubled / 2.0
}

// Returns how far along an edge its nearest point to `point` is, from 0 at `start` to 1 at `end`.
pub fn fraction_along(point: Point, start: Point, end: Point) -> F64 {
  edge = end - start
  along = (point - start).dot(edge)
  length_squared = edge.length_squared()
  if along <= 0.0 { 0.0 } else if along >= length_squared { 1.0 } else { along / length_squared }
}

// Returns the point that's a fraction of the way along an edge. Unlike `mix`, it's exact at 1.
pub fn on_edge(start: Point, end: Point, fraction: F64) -> Point {
  if fraction == 1.0 { end } else { start.mix(end, fraction) }
}

pub fn distance_to_edge(point: Point, start: Point, end: Point) -> F64 {
  (start.mix(end, fraction_along(point, start, end)) - point).length()
}
