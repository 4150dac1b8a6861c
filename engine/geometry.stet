// Measurements of points and rings.
import ./shapes { Piece, Point }

// A box whose sides are parallel to the axes.
pub data Bounds { low: Point, high: Point }

pub fn Bounds.of(points: [Point]) -> Bounds {
  require not points.is_empty()

  var low = points[0], high = points[0]
  for point in points {
    low = low.min(point)
    high = high.max(point)
  }

  Bounds { low, high }
}

pub fn Bounds.around(boxes: [Bounds]) -> Bounds {
  Bounds.of(boxes.map(box => box.low) + boxes.map(box => box.high))
}

pub fn Bounds.center(self) -> Point { @low.mix(@high, 0.5) }

pub fn Bounds.overlaps(self, other: Bounds) -> Bool {
  @low.x < other.high.x
    and other.low.x < @high.x
    and @low.y < other.high.y
    and other.low.y < @high.y
}

pub fn Bounds.diagonal(self) -> F64 { (@high.x - @low.x).hypot(@high.y - @low.y) }

// Returns where a point would be if this box were centered on the origin, with a diagonal of 1.
pub fn Bounds.normalize(self, point: Point) -> Point {
  diagonal = @diagonal()
  if diagonal == 0.0 { Point.zero() } else { (point - @center()) / diagonal }
}

// Returns the point that's in the same place in another box as `point` is in this one.
pub fn Bounds.carry(self, point: Point, other: Bounds) -> Point {
  Point {
    x: other.low.x + (other.high.x - other.low.x) * share(point.x, @low.x, @high.x),
    y: other.low.y + (other.high.y - other.low.y) * share(point.y, @low.y, @high.y),
  }
}

// Returns how far `value` is from `low` to `high`, stopping at either end.
fn share(value: F64, low: F64, high: F64) -> F64 {
  if value <= low { 0.0 } else if value >= high { 1.0 } else { (value - low) / (high - low) }
}

// Returns the area inside a ring, which is negative if it runs clockwise when y points up.
pub fn signed_area(ring: [Point]) -> F64 {
  var doubled = 0.0
  for i in 2..ring.size { doubled += (ring[i - 1] - ring[0]).cross(ring[i] - ring[0]) }
  doubled / 2.0
}

// Returns how far along an edge its nearest point to `point` is, from 0 at `start` to 1 at `end`.
pub fn fraction_along(point: Point, start: Point, end: Point) -> F64 {
  edge = end - start
  along = (point - start).dot(edge)
  length_squared = edge.length_squared()
  if along <= 0.0 { 0.0 } else if along >= length_squared { 1.0 } else { along / length_squared }
}

// Returns the point that's a fraction of the way along an edge. Unlike `mix`, it's exact at 1.
pub fn on_edge(start: Point, end: Point, fraction: F64) -> Point {
  if fraction == 1.0 { end } else { start.mix(end, fraction) }
}

// Returns the square of the distance from a point to an edge.
pub fn squared_gap(point: Point, start: Point, end: Point) -> F64 {
  (start.mix(end, fraction_along(point, start, end)) - point).length_squared()
}

pub fn distance_to_edge(point: Point, start: Point, end: Point) -> F64 {
  squared_gap(point, start, end).sqrt()
}

// Returns where an edge crosses the vertical line at `x`. A point on the line counts as being to
// its right, so that a ring always crosses an even number of times.
pub fn point_at_x(start: Point, end: Point, x: F64) -> Point? {
  if (start.x < x) == (end.x < x) { return none }
  Point { x, y: on_edge(start, end, (x - start.x) / (end.x - start.x)).y }
}

// How many lines across a piece are tried, in looking for a point inside it.
const sample_lines = 9

// Returns a point that's well inside a piece's filled area, and near to `wanted`. If the piece has
// no area, that's `wanted` itself.
pub fn filled_point_near(piece: Piece, wanted: Point) -> Point {
  bounds = Bounds.of(piece.outline)
  lines = List.filled_by(sample_lines, i => {
    bounds.low.mix(bounds.high, (F64(i) + 0.5) / F64(sample_lines)).x
  })

  var candidates = List<Point>()
  for x in [wanted.x] + lines {
    for span in heights_at_x(piece, x).chunks(2) {
      margin = (span[1] - span[0]) / 4.0
      candidates.push(Point { x, y: min(max(wanted.y, span[0] + margin), span[1] - margin) })
    }
  }

  candidates.min_by(point => (point - wanted).length_squared()) else wanted
}

// Returns the distance from a point to a piece's filled area, which is 0 inside it.
pub fn gap_to_piece(point: Point, piece: Piece) -> F64 {
  if heights_at_x(piece, point.x).count(y => y < point.y) % 2 == 1 { return 0.0 }
  gap_to_edges(point, piece)
}

// Returns the distance from a point to the nearest edge of a piece's outline or holes.
pub fn gap_to_edges(point: Point, piece: Piece) -> F64 {
  var least = F64.infinity()
  for ring in piece.rings() {
    for i, start in ring {
      least = min(least, distance_to_edge(point, start, ring[(i + 1) % ring.size]))
    }
  }

  least
}

// Returns the y of each place where a piece's edges cross the vertical line at `x`, in order.
fn heights_at_x(piece: Piece, x: F64) -> List<F64> {
  var heights = List<F64>()
  for ring in piece.rings() {
    for i, start in ring {
      if point_at_x(start, ring[(i + 1) % ring.size], x) is some(point) { heights.push(point.y) }
    }
  }

  heights.sorted()
}
