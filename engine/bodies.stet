// Decides which pieces stay still, and which turn together.
import ./fit { rounding, turn_between }
import ./geometry { Bounds }
import ./overlay { Frame, Overlay, corners, mean }
import ./shapes { Piece, Point }
import ./turn { Turn }
import ./tween { MovingPiece, Tween }

// Returns turns that cover all of some canonical pieces, if they turn as one body, apart from any
// that stay still.
pub fn as_one_body(from: [Piece], to: [Piece]) -> List<Turn>? {
  if from.size != to.size or from.is_empty() { return none }

  parts = set_aside(from, to)
  if not parts.still.is_empty() {
    still = Turn { ends: Tween { pieces: parts.still } }
    if parts.from.is_empty() { return [still] }
    if turn_between(parts.from, parts.to) is some(turn) { return [still, turn] }
  }

  [try turn_between(from, to)]
}

// The pieces that are the same, and in the same place, in two icons, and what's left of each icon.
data Parts { still: List<MovingPiece>, from: List<Piece>, to: List<Piece> }

// How far a piece that stays still may be off, as a share of the diagonal of its icon's box. That
// allows for two decimals on a 24-unit square. With more, a round piece that should turn with the
// rest would often pass for the same.
const max_drift = 0.001

fn set_aside(from: [Piece], to: [Piece]) -> Parts {
  drift = max_drift * max(Bounds.of(corners(from)).diagonal(), Bounds.of(corners(to)).diagonal())
  var unmatched = from.map(piece => (piece, Place.of(piece)))
  var still = List<MovingPiece>(), moved = List<Piece>()
  for piece in to {
    if take_same(edit unmatched, piece, drift) is some(ends) {
      still.append(ends.pieces)
    } else {
      moved.push(piece)
    }
  }

  Parts { still, from: unmatched.map(((piece, _)) => piece), to: moved }
}

// Removes the first of `others` that's the same as a piece, and returns the tracks between them.
fn take_same(edit others: List<(Piece, Place)>, piece: Piece, drift: F64) -> Tween? {
  own = Place.of(piece)
  for i in 0..others.size {
    (other, place) = others[i]
    slack = min(drift, rounding * max(own.size, place.size))
    if not own.is_near(place, slack) { continue }

    // A piece may have no size at all.
    frame = Frame { center: own.center, radius: max(own.size, F64.smallest_normal()) }
    overlay = Overlay.new([other], frame, [piece], frame)
    ends = overlay.lay(Point { x: 1.0, y: 0.0 }, slack / frame.radius) else continue
    _ = others.remove(i)
    return ends
  }

  none
}

// Enough about a piece to tell it from most others, without comparing their corners.
data Place { center: Point, box: Bounds, size: F64 }

fn Place.of(piece: Piece) -> Place {
  points = corners([piece])
  box = Bounds.of(points)
  Place { center: mean(points), box, size: box.diagonal() }
}

fn Place.is_near(self, other: Place, slack: F64) -> Bool {
  (@center - other.center).max_abs_component() <= slack
    and (@box.low - other.box.low).max_abs_component() <= slack
    and (@box.high - other.box.high).max_abs_component() <= slack
}
