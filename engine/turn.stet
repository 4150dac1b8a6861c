// A movement in which a shape turns about a pivot, and changes its size at a steady rate.
import ./shapes { Icon, Piece, Point }
import ./tween { Track, Tween }

// `ends` says where each corner starts and ends. `angle` is in radians, clockwise if y points down.
// With no angle, the corners move in straight lines.
pub data Turn { ends: Tween, pivot: Point = Point.zero(), angle: F64 = 0.0 }

pub fn Turn.reversed(self) -> Turn {
  Turn { ends: @ends.reversed(), pivot: @pivot, angle: -@angle }
}

// Returns the shape at a fraction of the way, from 0 to 1. The old shape is turned forward to that
// angle and the new one back to it, so all that's left to mix is their size and their rounding.
pub fn Turn.at(self, fraction: F64) -> Icon {
  claim result.points() == @ends.points()

  pose = Pose {
    pivot: @pivot,
    forward: spin(@angle * fraction),
    back: spin(@angle * (fraction - 1.0)),
    fraction,
  }

  Icon {
    pieces: @ends.pieces.map(piece => Piece {
      outline: piece.outline.map(track => pose.place(track)),
      holes: piece.holes.map(hole => hole.map(track => pose.place(track))),
    }),
  }
}

// What all the corners of one frame share.
data Pose { pivot: Point, forward: Point, back: Point, fraction: F64 }

fn Pose.place(self, track: Track) -> Point {
  @pivot + (track.from - @pivot).rotate(@forward).mix((track.to - @pivot).rotate(@back), @fraction)
}

fn spin(angle: F64) -> Point { Point { x: angle.cos(), y: angle.sin() } }
