// A movement from one shape to another, in which every point follows a straight line.
import ./geometry { Bounds }
import ./shapes { Icon, Piece, Point, Ring }

pub data Track { from: Point, to: Point }

pub data MovingPiece { outline: List<Track>, holes: List<List<Track>> }

pub data Tween { pieces: List<MovingPiece> }

pub fn Tween.point_count(self) -> Int {
  claim result == @points()

  @pieces.sum(piece => piece.outline.size + piece.holes.sum(hole => hole.size))
}

// The number of points, for claims to use.
pub spec fn MovingPiece.points(self) -> Int { @outline.size + @holes.sum(hole => hole.size) }

pub spec fn Tween.points(self) -> Int { @pieces.sum(piece => piece.points()) }

pub fn Track.reversed(self) -> Track { Track { from: @to, to: @from } }

pub fn MovingPiece.reversed(self) -> MovingPiece {
  claim result.points() == @points()

  MovingPiece {
    outline: @outline.map(track => track.reversed()),
    holes: @holes.map(hole => hole.map(track => track.reversed())),
  }
}

pub fn Tween.reversed(self) -> Tween {
  claim result.points() == @points()

  Tween { pieces: @pieces.map(piece => piece.reversed()) }
}

// Returns the shape at a fraction of the way, from 0 to 1.
pub fn Tween.at(self, fraction: F64) -> Icon {
  claim result.points() == @points()

  Icon { pieces: @pieces.map(piece => piece.at(fraction)) }
}

fn MovingPiece.at(self, fraction: F64) -> Piece {
  claim result.points() == @points()

  Piece { outline: ring_at(@outline, fraction), holes: @holes.map(hole => ring_at(hole, fraction)) }
}

fn ring_at(tracks: [Track], fraction: F64) -> Ring {
  tracks.map(track => track.from.mix(track.to, fraction))
}

pub fn shrink_ring(ring: Ring, to: Point) -> List<Track> { ring.map(from => Track { from, to }) }

// Shrinks a piece to its center, along with its holes.
pub fn shrink_piece(piece: Piece) -> MovingPiece {
  claim result.points() == piece.points()

  center = Bounds.of(piece.outline).center()
  MovingPiece {
    outline: shrink_ring(piece.outline, center),
    holes: piece.holes.map(hole => shrink_ring(hole, center)),
  }
}
