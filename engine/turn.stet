// A movement in which a shape turns about a pivot, and changes its size at a steady rate.
import ./shapes { Icon, Piece, Point, Ring }
import ./tween { MovingPiece, Track, Tween }

// `ends` says where each corner starts and ends. `angle` is in radians, clockwise if y points down.
// With no angle, the corners move in straight lines.
pub data Turn { ends: Tween, pivot: Point = Point.zero(), angle: F64 = 0.0 }

// One piece's turn to another, with their positions.
pub data LoneTurn { from: Size, to: Size, turn: Turn }

pub fn Turn.reversed(self) -> Turn {
  Turn { ends: @ends.reversed(), pivot: @pivot, angle: -@angle }
}

// Returns the shape at a fraction of the way, from 0 to 1. The old shape is turned forward to that
// angle and the new one back to it, so all that's left to mix is their size and their rounding.
pub fn Turn.at(self, fraction: F64) -> Icon {
  claim result.points() == @ends.points()

  // All the corners of all the rings share one pose, so none can turn without the others.
  claim result.pieces.size == @ends.pieces.size
  claim every i, piece in @ends.pieces { is_piece_in(result.pieces[i], piece, @pose(fraction)) }

  pose = @pose(fraction)
  Icon { pieces: @ends.pieces.map(piece => pose.place_piece(piece)) }
}

spec fn is_piece_in(piece: Piece, ends: MovingPiece, pose: Pose) -> Bool {
  is_ring_in(piece.outline, ends.outline, pose)
    and piece.holes.size == ends.holes.size
    and every i, hole in ends.holes { is_ring_in(piece.holes[i], hole, pose) }
}

spec fn is_ring_in(ring: [Point], tracks: [Track], pose: Pose) -> Bool {
  ring.size == tracks.size and every i, track in tracks { identical(ring[i], pose.place(track)) }
}

// What all the corners of one frame share.
data Pose { pivot: Point, forward: Point, back: Point, fraction: F64 }

fn Turn.pose(self, fraction: F64) -> Pose {
  Pose {
    pivot: @pivot,
    forward: spin(@angle * fraction),
    back: spin(@angle * (fraction - 1.0)),
    fraction,
  }
}

fn Pose.place_piece(self, piece: MovingPiece) -> Piece {
  claim result.points() == piece.points()
  claim is_piece_in(result, piece, self)

  Piece { outline: @place_ring(piece.outline), holes: piece.holes.map(hole => @place_ring(hole)) }
}

fn Pose.place_ring(self, tracks: [Track]) -> Ring { tracks.map(track => @place(track)) }

fn Pose.place(self, track: Track) -> Point {
  @pivot + (track.from - @pivot).rotate(@forward).mix((track.to - @pivot).rotate(@back), @fraction)
}

fn spin(angle: F64) -> Point { Point { x: angle.cos(), y: angle.sin() } }
