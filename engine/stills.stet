// Finds the pieces that are the same, and in the same place, in two icons.
import ./canonical { distinct }
import ./comparison { rounding }
import ./geometry { Bounds }
import ./overlay { Overlay, Ruler, corners, mean }
import ./shapes { Icon, Piece, Point }
import ./tween { Tween }

// The pieces that stay still, and what's left of each icon.
pub data Parts {
  still: Tween = Tween { pieces: [] },
  from: Icon = Icon { pieces: [] },
  to: Icon = Icon { pieces: [] },
}

// Both icons have to be canonical.
pub fn set_aside(from: Icon, to: Icon) -> Parts {
  var still = Tween { pieces: [] }
  if from.pieces.is_empty() or to.pieces.is_empty() { return Parts { still, from, to } }

  drift = max_drift(from, to)
  var unmatched = from.pieces.map(piece => (piece, Place.of(distinct(piece))))
  var moved = List<Piece>()
  for piece in to.pieces {
    if take_same(edit unmatched, distinct(piece), drift) is some(ends) {
      still.pieces.append(ends.pieces)
    } else {
      moved.push(piece)
    }
  }

  Parts {
    still,
    from: Icon { pieces: unmatched.map(((piece, _)) => piece) },
    to: Icon { pieces: moved },
  }
}

// Says whether a movement of one whole icon onto the other leaves fewer pieces in place than were
// set aside.
pub fn Parts.is_disturbed_by(self, whole: Tween, from: Icon, to: Icon) -> Bool {
  drift = max_drift(from, to)
  unmoved = whole.pieces.count(piece => {
    piece.outline.all(track => (track.to - track.from).length() <= drift)
  })

  unmoved < @still.pieces.size
}

// How far a piece that stays still may be off, which is 0.1% of the diagonal of its icon's box.
// That allows for two decimals on a 24-unit square. With more, a round piece that should turn with
// the rest would often pass for the same.
fn max_drift(from: Icon, to: Icon) -> F64 {
  0.001 * max(Bounds.of(corners(from.pieces)).diagonal(), Bounds.of(corners(to.pieces)).diagonal())
}

// Removes the first of `others` that's the same as a piece, and returns the tracks between them.
fn take_same(edit others: List<(Piece, Place)>, piece: Piece, drift: F64) -> Tween? {
  own = Place.of(piece)
  for i in 0..others.size {
    (other, place) = others[i]
    slack = min(drift, rounding * max(own.size, place.size))
    if not own.is_near(place, slack) { continue }

    // A piece may have no size at all.
    ruler = Ruler { center: own.center, radius: max(own.size, F64.smallest_normal()) }
    var overlay = Overlay.new([distinct(other)], ruler, [copy piece], ruler)
    ends = overlay.lay(Point { x: 1.0, y: 0.0 }, slack / ruler.radius) else continue
    _ = others.remove(i)
    return ends
  }

  none
}

// Enough about a piece to tell it from most others, without comparing their corners.
data Place { center: Point, box: Bounds, size: F64 }

fn Place.of(piece: Piece) -> Place {
  points = corners([piece])
  box = Bounds.of(points)
  Place { center: mean(points), box, size: box.diagonal() }
}

fn Place.is_near(self, other: Place, slack: F64) -> Bool {
  (@center - other.center).max_abs_component() <= slack
    and (@box.low - other.box.low).max_abs_component() <= slack
    and (@box.high - other.box.high).max_abs_component() <= slack
}
