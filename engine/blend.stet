// Builds the movement from one icon to another.
import ./align { align_rings }
import ./canonical { canonical }
import ./cut { divide }
import ./geometry { Bounds, filled_point_near }
import ./pairing { footprints, groups, partners }
import ./shapes { Icon, Piece }
import ./tween { MovingPiece, Track, Tween, shrink_piece, shrink_ring }

// The result starts with exactly the filled area of `from`, and ends with that of `to`.
// `may_reverse` says whether a ring that crosses itself may run either way.
pub fn blend(from: Icon, to: Icon, may_reverse: Bool = false) -> Tween {
  blend_except(canonical(from).pieces, canonical(to).pieces, may_reverse, (_, _) => false)
}

// Blends canonical pieces. Two that are paired one to one are first offered to `takes`, by their
// positions, and are left out if it returns true.
pub fn blend_except(
  from: [Piece],
  to: [Piece],
  may_reverse: Bool,
  takes: fn(Size, Size) -> Bool,
) -> Tween {
  // Splitting and growing are merging and shrinking, played backward.
  if from.size >= to.size {
    reduce(from, to, may_reverse, takes)
  } else {
    reduce(to, from, may_reverse, (i, j) => takes(j, i)).reversed()
  }
}

// Turns many pieces into as many or fewer. Those that are left over merge with a neighbor or
// shrink.
fn reduce(many: [Piece], few: [Piece], may_reverse: Bool, takes: fn(Size, Size) -> Bool) -> Tween {
  var moves: List<MovingPiece?> = List.filled(many.size, none)
  var is_taken = List.filled(many.size, false)
  for host, group in groups(many, few) {
    // If the host can't be cut, the first of its group gets all of it.
    parts = divide(few[host], group.map(i => Bounds.of(many[i].outline))) else [few[host]]
    if parts.size == 1 and takes(group[0], host) {
      is_taken[group[0]] = true
      continue
    }

    for at, part in parts {
      moves[group[at]] = blend_pieces(many[group[at]], part, may_reverse)
    }
  }

  var pieces = List<MovingPiece>()
  for i, piece in many {
    if not is_taken[i] { pieces.push(moves[i].take() else shrink_piece(piece)) }
  }

  Tween { pieces }
}

fn blend_pieces(from: Piece, to: Piece, may_reverse: Bool) -> MovingPiece {
  if from.holes.size >= to.holes.size {
    reduce_holes(from, to, may_reverse)
  } else {
    reduce_holes(to, from, may_reverse).reversed()
  }
}

// Turns a piece into one with as many holes or fewer. The holes that are left over close up.
fn reduce_holes(from: Piece, to: Piece, may_reverse: Bool) -> MovingPiece {
  // A hole is judged by where its piece will carry it, and not by where it is now.
  (before, after) = (Bounds.of(from.outline), Bounds.of(to.outline))
  (carried, places) = footprints(
    from.holes.map(hole => Piece { outline: hole.map(point => before.carry(point, after)) }),
    to.holes.map(outline => Piece { outline }),
  )

  var holes = List<List<Track>>()
  for i, partner in partners(carried, places) {
    holes.push(
      if partner is some(at) {
        align_rings(from.holes[i], to.holes[at], may_reverse)
      } else {
        // A hole that ended outside the filled area would be drawn as a blot on its way there.
        shrink_ring(from.holes[i], filled_point_near(to, carried[i].bounds.center()))
      }
    )
  }

  MovingPiece { outline: align_rings(from.outline, to.outline, may_reverse), holes }
}
