// Shapes and movements for the other tests to use.
import math { tau }
import random
import ../demo/icons { left }
import ./blend { match_icons }
import ./shapes { Icon, Piece, Point, Ring, ring }
import ./tween { Tween }

pub fn box(left: F64, top: F64, right: F64, bottom: F64) -> Ring {
  ring([(left, top), (right, top), (right, bottom), (left, bottom)])
}

// A regular polygon, or a star if `dent` is less than 1.
pub fn round(x: F64, y: F64, radius: F64, corners: Size, dent: F64 = 1.0) -> Ring {
  List.filled_by(corners, i => {
    angle = tau * F64(i) / F64(corners)
    reach = if i % 2 == 1 { radius * dent } else { radius }
    Point { x: x + reach * angle.cos(), y: y + reach * angle.sin() }
  })
}

pub fn solid(outlines: [Ring]) -> Icon {
  Icon { pieces: outlines.map(outline => Piece { outline }) }
}

pub fn both(icon: Icon, other: Icon) -> Icon { Icon { pieces: icon.pieces + other.pieces } }

pub fn donut() -> Icon {
  Icon {
    pieces: [Piece { outline: round(12.0, 12.0, 9.0, 24), holes: [round(12.0, 12.0, 6.0, 16)] }],
  }
}

// The outline of the demo's arrow, whose tip is at (4, 12).
pub fn left_arrow() -> Ring { left().pieces[0].outline }

pub fn with_each_point(icon: Icon, change: fn(Point) -> Point) -> Icon {
  var changed = copy icon
  for edit piece in changed.pieces {
    for edit point in piece.outline { point = change(point) }
    for edit hole in piece.holes {
      for edit point in hole { point = change(point) }
    }
  }

  changed
}

pub fn slid(icon: Icon, x: F64, y: F64) -> Icon {
  with_each_point(icon, point => point + Point { x, y })
}

// Turns an icon clockwise and scales it, both about (12, 12), and then shifts it.
pub fn turned(icon: Icon, degrees: F64, scale: F64 = 1.0, shift: Point = Point.zero()) -> Icon {
  (cos, sin) = (degrees.to_radians().cos() * scale, degrees.to_radians().sin() * scale)
  with_each_point(icon, point => {
    (x, y) = (point.x - 12.0, point.y - 12.0)
    Point { x: 12.0 + x * cos - y * sin, y: 12.0 + x * sin + y * cos } + shift
  })
}

// Puts a second icon well to the right of the first.
pub fn with_aside(icon: Icon, other: Icon) -> Icon { both(icon, slid(other, 40.0, 0.0)) }

// Returns the two icons that `with_aside` put together.
pub fn sides(frame: Icon) -> (Icon, Icon) {
  (
    Icon { pieces: frame.pieces.filter(piece => piece.outline[0].x < 32.0) },
    Icon { pieces: frame.pieces.filter(piece => piece.outline[0].x >= 32.0) },
  )
}

// The movement between two icons when nothing turns, stays still or runs the other way.
pub fn blend(from: Icon, to: Icon) -> Tween { match_icons(from, to).blend(has_lobes: false) }

// A random convex ring.
pub fn tilted_polygon(edit rng: random.Rng) -> Ring {
  angle = rng.float() * 7.0
  squash = 0.2 + rng.float()
  round(rng.float() * 24.0, 0.0, 1.0 + rng.float() * 11.0, 3 + rng.below(20)).map(point => {
    Point { x: point.x, y: point.y * squash }.rotate(Point { x: angle.cos(), y: angle.sin() })
  })
}

// A random ring on a small grid. These often repeat points, cross themselves, have no area and tie.
pub fn scribble(edit rng: random.Rng) -> Ring {
  List.filled_by(3 + rng.below(5), _ => {
    Point { x: F64(rng.below(7)) * 4.0, y: F64(rng.below(7)) * 4.0 }
  })
}

// A random icon of up to four scribbles, each with up to two more as its holes.
pub fn doodle(edit rng: random.Rng) -> Icon {
  pieces = List.filled_by(rng.below(5), _ => {
    outline = scribble(edit rng)
    Piece { outline, holes: List.filled_by(rng.below(3), _ => scribble(edit rng)) }
  })

  Icon { pieces }
}

// Returns the same icon, with its rings reversed and rotated, and its lists shuffled, at random.
pub fn relisted(icon: Icon, edit rng: random.Rng) -> Icon {
  var pieces = copy icon.pieces
  for edit piece in pieces {
    relist(edit piece.outline, edit rng)
    for edit hole in piece.holes { relist(edit hole, edit rng) }
    rng.shuffle(edit piece.holes)
  }

  rng.shuffle(edit pieces)
  Icon { pieces }
}

fn relist(edit points: Ring, edit rng: random.Rng) {
  start = rng.below(points.size)
  points = points[start..] + points[..start]
  if rng.below(2) == 0 { points.reverse() }
}
