// Builds the movement from one icon to another, in two steps. A matching says which piece becomes
// which, and blending it gives each point its track.
import ./align { align_rings }
import ./canonical { canonical }
import ./cut { divide }
import ./geometry { Bounds, filled_point_near }
import ./pairing { footprints, groups, partners }
import ./shapes { Icon, Piece }
import ./tween { MovingPiece, Track, Tween, shrink_piece, shrink_ring }

// A move is none if it has been left out.
pub type Matching { moves: List<Move?>, pub readonly one_to_one: List<Pair> }

// The positions of two pieces that become each other whole, and of their move.
pub type Pair { pub readonly from: Size, pub readonly to: Size, move: Size }

// A piece becomes another that has as many holes or fewer, or shrinks away if `to` is none. Growing
// and gaining holes are the same moves, played backward.
data Move { from: Piece, to: Piece?, is_backward: Bool }

fn Move.new(take from: Piece, take to: Piece?, is_backward: Bool) -> Move {
  match take to {
    some(end) if end.holes.size > from.holes.size => Move {
      from: end,
      to: from,
      is_backward: not is_backward,
    }
    end => Move { from, to: end, is_backward }
  }
}

pub fn Matching.empty() -> Matching { Matching { moves: [], one_to_one: [] } }

pub fn match_icons(from: Icon, to: Icon) -> Matching {
  match_pieces(canonical(from).pieces, canonical(to).pieces)
}

// Matches canonical pieces. Those that are left over merge with a neighbor or shrink, and splitting
// and growing are that, played backward.
pub fn match_pieces(take from: List<Piece>, take to: List<Piece>) -> Matching {
  is_backward = from.size < to.size
  (many, few) = if is_backward { (to, from) } else { (from, to) }
  var ends: List<Piece?> = List.filled(many.size, none)
  var one_to_one = List<Pair>()
  for host, group in groups(many, few) {
    // If the host can't be cut, the first of its group gets all of it.
    parts = divide(few[host], group.map(i => Bounds.of(many[i].outline))) else [few[host]]
    if parts.size == 1 {
      (start, end) = if is_backward { (host, group[0]) } else { (group[0], host) }
      one_to_one.push(Pair { from: start, to: end, move: group[0] })
    }

    for at, part in take parts { ends[group[at]] = part }
  }

  var moves = List<Move?>()
  for i, piece in take many { moves.push(Move.new(piece, ends[i].take(), is_backward)) }
  Matching { moves, one_to_one }
}

// Leaves two pieces out of the blend. The others keep their partners.
pub fn Matching.leave_out(edit self, pair: Pair) { @moves[pair.move] = none }

// The result starts with exactly the filled area of the old pieces, and ends with that of the new.
// With `has_lobes`, a ring that crosses itself may run either way.
pub fn Matching.blend(self, has_lobes: Bool) -> Tween {
  var pieces = List<MovingPiece>()
  for slot in @moves {
    move = slot else continue
    forward = match move.to {
      some(end) => blend_pieces(move.from, end, has_lobes)
      none => shrink_piece(move.from)
    }

    pieces.push(if move.is_backward { forward.reversed() } else { forward })
  }

  Tween { pieces }
}

// Turns a piece into one with as many holes or fewer. The holes that are left over close up.
fn blend_pieces(from: Piece, to: Piece, has_lobes: Bool) -> MovingPiece {
  // A hole is judged by where its piece will carry it, and not by where it is now.
  (before, after) = (Bounds.of(from.outline), Bounds.of(to.outline))
  (carried, places) = footprints(
    from.holes.map(hole => Piece { outline: hole.map(point => before.carry(point, after)) }),
    to.holes.map(outline => Piece { outline }),
  )

  var holes = List<List<Track>>()
  for i, partner in partners(carried, places) {
    holes.push(
      if partner is some(at) {
        align_rings(from.holes[i], to.holes[at], has_lobes)
      } else {
        // A hole that ended outside the filled area would be drawn as a blot on its way there.
        shrink_ring(from.holes[i], filled_point_near(to, carried[i].bounds.center()))
      }
    )
  }

  MovingPiece { outline: align_rings(from.outline, to.outline, has_lobes), holes }
}
