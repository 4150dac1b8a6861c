// One standard way to list each icon.
//
// Planning starts from this form, so nothing in it, not even a tie or a rounding error, can depend
// on the direction or first point of a ring, or on the order of pieces and holes.
import ./geometry { Bounds, signed_area }
import ./shapes { Icon, Piece, Point, Ring }

// In the result, outlines have a positive area and holes a negative one, and no point is listed
// twice in a row.
pub fn canonical(icon: Icon) -> Icon {
  claim result.points() <= icon.points()

  pieces = icon.pieces.map(canonical_piece)
  Icon { pieces: pieces.sorted_by(piece_key) }
}

// Canonical pieces are listed in the order of their keys.
pub fn piece_key(piece: Piece) -> List<List<(F64, F64)>> { piece.rings().map(sort_key) }

// Says whether two icons differ, if at all, only in how they're listed.
pub fn is_same_icon(a: Icon, b: Icon) -> Bool {
  claim if a == b { result }

  // The first test keeps it cheap to ask for one icon on every frame.
  a == b or canonical(a) == canonical(b)
}

pub fn canonical_piece(piece: Piece) -> Piece {
  claim result.points() <= piece.points()

  holes = piece.holes.map(hole => canonical_ring(hole).reversed())
  Piece { outline: canonical_ring(piece.outline), holes: holes.sorted_by(sort_key) }
}

fn canonical_ring(ring: Ring) -> Ring {
  claim result.size <= ring.size

  var points = copy ring
  points.dedup()
  if points.size > 1 and points[0] == points[points.size - 1] { _ = points.pop() }

  // The area is measured last, since the sign of one that's close to 0 depends on the listing.
  forward = least_rotation(points)
  backward = least_rotation(points.reversed())
  least = if sort_key(backward) < sort_key(forward) { backward } else { forward }
  if signed_area(least) < 0.0 { least.reversed() } else { least }
}

// Returns the ring, starting from whichever point makes it sort first.
fn least_rotation(ring: [Point]) -> Ring {
  var best = 0
  for start in 1..ring.size {
    if sorts_before(ring, start, best) { best = start }
  }

  ring[best..] + ring[..best]
}

// Compares the listings of a ring that begin at two of its points.
fn sorts_before(ring: [Point], first: Size, second: Size) -> Bool {
  for step in 0..ring.size {
    a = ring[(first + step) % ring.size]
    b = ring[(second + step) % ring.size]
    if a != b { return (a.x, a.y) < (b.x, b.y) }
  }

  false
}

fn sort_key(ring: Ring) -> List<(F64, F64)> { ring.map(point => (point.x, point.y)) }

// Drops each corner that only floating point tells from the one before. Turning would merge those
// in some frames and not in others, which then wouldn't be copies of each other.
pub fn distinct(piece: Piece) -> Piece {
  Piece { outline: distinct_ring(piece.outline), holes: piece.holes.map(distinct_ring) }
}

fn distinct_ring(ring: Ring) -> Ring {
  bounds = Bounds.of(ring)
  noise = 1e-12 * max(bounds.low.max_abs_component(), bounds.high.max_abs_component())
  var kept: Ring = [], previous = ring[ring.size - 1]
  for point in ring {
    if (point - previous).max_abs_component() > noise { kept.push(point) }
    previous = point
  }

  if kept.is_empty() { [ring[0]] } else { kept }
}

// Returns a form of a piece that's the same in a frame as it is at the start of the next turn. That
// turn is planned from the `distinct` corners of the canonical piece, and lists them its own way.
pub fn plain_form(piece: Piece) -> Piece {
  // Which of two close corners is dropped depends on the listing, so that's made canonical first.
  // Dropping one can change which point or hole comes first, so it's made canonical again.
  canonical_piece(distinct(canonical_piece(piece)))
}
