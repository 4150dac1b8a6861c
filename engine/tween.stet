// A movement from one shape to another, in which every point follows a straight line.
import ./geometry { Bounds }
import ./shapes { Icon, Piece, Point, Ring }

pub data Track { from: Point, to: Point }

pub data MovingPiece { outline: List<Track>, holes: List<List<Track>> }

pub data Tween { pieces: List<MovingPiece> }

pub fn Tween.point_count(self) -> Int {
  claim result == @points()

  @pieces.sum(piece => piece.outline.size + piece.holes.sum(hole => hole.size))
}

// The number of points, for claims to use.
pub spec fn MovingPiece.points(self) -> Int { @outline.size + @holes.sum(hole => hole.size) }

pub spec fn Tween.points(self) -> Int { @pieces.sum(piece => piece.points()) }

fn Track.at(self, fraction: F64) -> Point { @from.mix(@to, fraction) }

// A point starts and ends where its track does, and covers equal distances in equal fractions, so
// it can neither wait nor leap. The 1e-8 is for rounding, which grows with the coordinates.
pub proof fn point_moves_steadily(track: Track, a: F64, b: F64) {
  require track.from.x.abs() <= 1e6, track.from.y.abs() <= 1e6
  require track.to.x.abs() <= 1e6, track.to.y.abs() <= 1e6
  require 0.0 <= a <= 1.0, 0.0 <= b <= 1.0

  claim is_close(track.at(0.0), track.from) and is_close(track.at(1.0), track.to)
  claim is_close(track.at(b) - track.at(a), (track.to - track.from) * (b - a))
}

spec fn is_close(a: Point, b: Point) -> Bool {
  (a.x - b.x).abs() <= 1e-8 and (a.y - b.y).abs() <= 1e-8
}

pub fn Track.reversed(self) -> Track { Track { from: @to, to: @from } }

pub fn MovingPiece.reversed(self) -> MovingPiece {
  claim result.points() == @points()

  MovingPiece {
    outline: @outline.map(track => track.reversed()),
    holes: @holes.map(hole => hole.map(track => track.reversed())),
  }
}

pub fn Tween.reversed(self) -> Tween {
  claim result.points() == @points()

  Tween { pieces: @pieces.map(piece => piece.reversed()) }
}

// Returns the shape at a fraction of the way, from 0 to 1.
pub fn Tween.at(self, fraction: F64) -> Icon {
  claim result.points() == @points()

  // Every point of every ring is that far along its own track.
  claim result.pieces.size == @pieces.size
  claim every i, piece in @pieces { is_piece_at(result.pieces[i], piece, fraction) }

  Icon { pieces: @pieces.map(piece => piece.at(fraction)) }
}

spec fn is_piece_at(piece: Piece, moving: MovingPiece, fraction: F64) -> Bool {
  is_ring_at(piece.outline, moving.outline, fraction)
    and piece.holes.size == moving.holes.size
    and every i, hole in moving.holes { is_ring_at(piece.holes[i], hole, fraction) }
}

spec fn is_ring_at(ring: [Point], tracks: [Track], fraction: F64) -> Bool {
  ring.size == tracks.size and every i, track in tracks { identical(ring[i], track.at(fraction)) }
}

fn MovingPiece.at(self, fraction: F64) -> Piece {
  claim result.points() == @points()
  claim is_piece_at(result, self, fraction)

  Piece { outline: ring_at(@outline, fraction), holes: @holes.map(hole => ring_at(hole, fraction)) }
}

fn ring_at(tracks: [Track], fraction: F64) -> Ring { tracks.map(track => track.at(fraction)) }

pub fn shrink_ring(ring: Ring, to: Point) -> List<Track> { ring.map(from => Track { from, to }) }

// Shrinks a piece to its center, along with its holes.
pub fn shrink_piece(piece: Piece) -> MovingPiece {
  claim result.points() == piece.points()

  center = Bounds.of(piece.outline).center()
  MovingPiece {
    outline: shrink_ring(piece.outline, center),
    holes: piece.holes.map(hole => shrink_ring(hole, center)),
  }
}
