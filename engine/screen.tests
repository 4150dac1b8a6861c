// What a viewer would see of an icon. This shares no geometry with the code that it judges.
import ./shapes { Icon, Point, Ring }

pub fn is_inside(point: Point, ring: Ring) -> Bool {
  var is_odd = false
  for i, a in ring {
    b = ring[(i + 1) % ring.size]
    if (a.y > point.y) != (b.y > point.y) {
      if point.x < a.x + (b.x - a.x) * (point.y - a.y) / (b.y - a.y) { is_odd = not is_odd }
    }
  }

  is_odd
}

// Each piece is filled by itself, by the even-odd rule.
pub fn is_inked(icon: Icon, point: Point) -> Bool {
  icon.pieces.any(piece => {
    is_inside(point, piece.outline) != (piece.holes.count(hole => is_inside(point, hole)) % 2 == 1)
  })
}

pub fn distance_to_ring(point: Point, ring: Ring) -> F64 {
  var least = F64.infinity()
  for i, a in ring {
    b = ring[(i + 1) % ring.size]
    least = min(least, (point - a).length())
    if (point - a).dot(b - a) > 0.0 and (point - b).dot(a - b) > 0.0 {
      least = min(least, (point - a).cross(b - a).abs() / (b - a).length())
    }
  }

  least
}

// Says whether two icons on a 24-unit square have the same pixels, apart from those that are within
// `tolerance` of an edge of the first.
pub fn looks_like(icon: Icon, other: Icon, tolerance: F64 = 1e-9) -> Bool {
  rings = icon.pieces.flat_map(piece => piece.rings())
  for row in 0..24 {
    for column in 0..24 {
      // The grid is skewed, so that a long thin difference can't fall between its lines. It's also
      // offset, since a pixel at a round number could lie exactly on a cut that has no width.
      pixel = Point { x: F64(column) + F64(row) / 24.1, y: F64(row) + F64(column) / 24.3 } + 0.0137
      if is_inked(icon, pixel) == is_inked(other, pixel) { continue }
      if rings.all(ring => distance_to_ring(pixel, ring) > tolerance) { return false }
    }
  }

  true
}

// Returns the farthest that a point moves between two frames, or none if their rings don't match.
pub fn longest_move(before: Icon, after: Icon) -> F64? {
  if ring_sizes(before) != ring_sizes(after) { return none }
  (starts, ends) = (all_points(before), all_points(after))
  var longest = 0.0
  for i, start in starts {
    distance = (ends[i] - start).length()
    if distance.is_nan() { return none }
    longest = max(longest, distance)
  }

  longest
}

fn ring_sizes(icon: Icon) -> List<List<Int>> {
  icon.pieces.map(piece => piece.rings().map(ring => Int(ring.size)))
}

pub fn all_points(icon: Icon) -> List<Point> {
  icon.pieces.flat_map(piece => piece.outline + piece.holes.flat_map(hole => hole))
}

pub fn has_corner(icon: Icon, x: F64, y: F64, tolerance: F64 = 0.02) -> Bool {
  all_points(icon).any(point => (point - Point { x, y }).length() < tolerance)
}

pub fn has_corners_of(frame: Icon, icon: Icon, tolerance: F64 = 0.02) -> Bool {
  all_points(icon).all(corner => has_corner(frame, corner.x, corner.y, tolerance))
}

// Says whether two icons have the same corners, to within 0.02.
pub fn matches(frame: Icon, expected: Icon) -> Bool {
  frame.point_count() == expected.point_count()
    and has_corners_of(frame, expected)
    and has_corners_of(expected, frame)
}

// Says whether an edge of one ring passes through an edge of the other, which may be the same ring.
pub fn crosses(ring: Ring, other: Ring) -> Bool {
  for i, a in ring {
    b = ring[(i + 1) % ring.size]
    for j, c in other {
      d = other[(j + 1) % other.size]
      if (b - a).cross(c - a) * (b - a).cross(d - a) < -1e-9
          and (d - c).cross(a - c) * (d - c).cross(b - c) < -1e-9 {
        return true
      }
    }
  }

  false
}

// Returns the farthest that a point of a frame is from an icon's edges.
pub fn stray(frame: Icon, icon: Icon) -> F64 {
  rings = icon.pieces.flat_map(piece => piece.rings())
  gaps = all_points(frame).map(point => {
    rings.map(ring => distance_to_ring(point, ring)).min() else F64.infinity()
  })

  gaps.max() else 0.0
}

// Says whether each of an icon's pieces is drawn in a frame, perhaps with extra points on its
// edges.
pub fn shows(frame: Icon, icon: Icon, tolerance: F64 = 0.06) -> Bool {
  icon.pieces.all(piece => frame.pieces.any(other => {
    (wanted, drawn) = (Icon { pieces: [piece] }, Icon { pieces: [other] })
    points = all_points(drawn)
    stray(drawn, wanted) <= tolerance
      and all_points(wanted).all(corner => points.any(p => (p - corner).length() <= tolerance))
  }))
}

// Says whether a frame has an icon's pieces, to within 0.02, and no others.
pub fn shows_only(frame: Icon, icon: Icon) -> Bool {
  frame.pieces.size == icon.pieces.size and shows(frame, icon, 0.02)
}

// Returns the distances between a ring's corners, from the shortest to the longest.
pub fn spans(points: Ring) -> List<F64> {
  points.flat_map(a => points.map(b => (a - b).length())).sorted()
}

pub fn is_near(a: [F64], b: [F64], tolerance: F64) -> Bool {
  a.size == b.size and List.filled_by(a.size, i => (a[i] - b[i]).abs()).all(gap => gap <= tolerance)
}
