// Measurements of points and rings.
import ./shapes { Point }

// A box whose sides are parallel to the axes.
pub data Bounds { low: Point, high: Point }

pub fn Bounds.of(points: [Point]) -> Bounds {
  require not points.is_empty()

  var low = points[0], high = points[0]
  for point in points {
    low = low.min(point)
    high = high.max(point)
  }

  Bounds { low, high }
}

pub fn Bounds.center(self) -> Point { @low.mix(@high, 0.5) }

pub fn Bounds.diagonal(self) -> F64 { (@high.x - @low.x).hypot(@high.y - @low.y) }

// Returns where a point would be if this box were centered on the origin, with a diagonal of 1.
pub fn Bounds.normalize(self, point: Point) -> Point {
  diagonal = @diagonal()
  if diagonal == 0.0 { Point.zero() } else { (point - @center()) / diagonal }
}

// Returns the area inside a ring, which is negative if it runs clockwise when y points up.
pub fn signed_area(ring: [Point]) -> F64 {
  var doubled = 0.0
  for i in 2..ring.size { doubled += (ring[i - 1] - ring[0]).cross(ring[i] - ring[0]) }
  doubled / 2.0
}

// Returns the point of the edge from `start` to `end` that's nearest to `point`.
pub fn nearest_on_edge(point: Point, start: Point, end: Point) -> Point {
  edge = end - start
  along = (point - start).dot(edge)
  length_squared = edge.length_squared()
  if along <= 0.0 { return start }
  if along >= length_squared { return end }
  start + edge * (along / length_squared)
}

pub fn distance_to_edge(point: Point, start: Point, end: Point) -> F64 {
  (nearest_on_edge(point, start, end) - point).length()
}
