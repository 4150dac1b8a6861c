// Removes the points, holes and pieces that make little difference to a shape.
import ./geometry { Bounds, distance_to_edge, fraction_along, on_edge }
import ./shapes { Icon, Piece, Point, Ring }
import ./tween { MovingPiece, Track, Tween, shrink_ring }

// Returns the icon with fewer points, such that no edge has moved by more than `slack`. A ring only
// disappears if it's that small in every direction, so a thin line never does.
pub fn simplify(icon: Icon, slack: F64) -> Icon {
  Icon { pieces: icon.pieces.filter_map(piece => simplify_piece(piece, slack)) }
}

// Returns none if the whole piece disappears.
pub fn simplify_piece(piece: Piece, slack: F64) -> Piece? {
  if piece.rings().all(ring => is_speck(ring, slack)) { return none }
  holes = piece.holes.filter(hole => not is_speck(hole, slack))
  Piece {
    outline: simplify_ring(piece.outline, slack),
    holes: holes.map(hole => simplify_ring(hole, slack)),
  }
}

// Returns a movement, with no extra points, from the icon to the area that `simplify` leaves.
pub fn flatten(icon: Icon, slack: F64) -> Tween {
  claim result.points() == icon.points()

  Tween {
    pieces: icon.pieces.map(piece => MovingPiece {
      outline: flatten_ring(piece.outline, slack),
      holes: piece.holes.map(hole => flatten_ring(hole, slack)),
    }),
  }
}

fn is_speck(ring: Ring, slack: F64) -> Bool { Bounds.of(ring).diagonal() <= slack }

fn simplify_ring(ring: Ring, slack: F64) -> Ring { kept_positions(ring, slack).map(i => ring[i]) }

fn flatten_ring(ring: Ring, slack: F64) -> List<Track> {
  claim result.size == ring.size

  if is_speck(ring, slack) { return shrink_ring(ring, Bounds.of(ring).center()) }
  kept = kept_positions(ring, slack)
  List.filled_by(ring.size, i => {
    next = kept.partition_point(position => position <= i)
    start = ring[kept[(next - 1).floor_mod(kept.size)]]
    end = ring[kept[next % kept.size]]
    Track { from: ring[i], to: on_edge(start, end, fraction_along(ring[i], start, end)) }
  })
}

// Returns the positions of the points to keep, in order (the Douglas-Peucker algorithm). Of a
// speck, that's just one.
fn kept_positions(ring: Ring, slack: F64) -> List<Int> {
  if is_speck(ring, slack) { return [0] }

  // Three points that are far apart always stay, so that the ring keeps some area.
  (first, _) = farthest(ring, 0, ring.size, ring[0], ring[0])
  (second, _) = farthest(ring, 0, ring.size, ring[first], ring[first])
  (third, _) = farthest(ring, 0, ring.size, ring[first], ring[second])
  var kept: List<Int> = [first, second, third]
  kept.sort()
  kept.dedup()

  // Each of these is a run of points between two that stay. The last wraps around the ring's end.
  var runs = List.filled_by(kept.size, i => (kept[i], kept.get(i + 1) else (kept[0] + ring.size)))
  while runs.pop() is some((start, end)) {
    (at, distance) = farthest(ring, start + 1, end, ring[start % ring.size], ring[end % ring.size])
    if distance <= slack { continue }
    kept.push(at % ring.size)
    runs.push((start, at))
    runs.push((at, end))
  }

  kept.sorted()
}

// Finds which of the points at from..to is farthest from an edge, and how far that is.
fn farthest(ring: Ring, from: Int, to: Int, start: Point, end: Point) -> (Int, F64) {
  var found = from, greatest = 0.0
  for i in from..to {
    distance = distance_to_edge(ring[i % ring.size], start, end)
    if distance > greatest { (found, greatest) = (i, distance) }
  }

  (found, greatest)
}
