// The shapes that callers supply and get back.
import vectors { Vec2 }

pub type Point = Vec2<F64>

// A closed outline. Its last point is joined to its first.
pub type Ring = List<Point>

// One connected part of an icon. Its rings may be listed in either direction.
pub data Piece { outline: Ring, holes: List<Ring> = [] }

pub data Icon { pieces: List<Piece> }

// Makes a ring from (x, y) pairs.
pub fn ring(coordinates: [(F64, F64)]) -> Ring { coordinates.map(((x, y)) => Point { x, y }) }

// Returns the outline, and then the holes.
pub fn Piece.rings(self) -> List<Ring> { [@outline] + @holes }

pub fn Icon.point_count(self) -> Int {
  claim result == @points()

  point_count(@pieces)
}

pub fn point_count(pieces: [Piece]) -> Int {
  pieces.sum(piece => piece.outline.size + piece.holes.sum(hole => hole.size))
}

// The number of points, for claims to use.
pub spec fn Piece.points(self) -> Int { @outline.size + @holes.sum(hole => hole.size) }

pub spec fn Icon.points(self) -> Int { @pieces.sum(piece => piece.points()) }

// Planning multiplies coordinates and adds up the products, which mustn't overflow.
const max_coordinate = 1e100

// Why an icon was refused. `piece` is a position in the icon's list, from 0.
pub type Problem =
  | too_few_points(piece: Int)
  | bad_coordinate(piece: Int)
  | too_many_points(count: Int, limit: Int)

pub Problem is Shown {
  fn text(self) -> Text {
    match self {
      :too_few_points(piece) => "piece {piece} has an outline or a hole of fewer than 3 points"
      :bad_coordinate(piece) => "piece {piece} has a coordinate that isn't between -1e100 and 1e100"
      :too_many_points(count, limit) => "the icon has {count} points, and max_points is {limit}"
    }
  }
}

// Returns the reason why this icon can't be shown, if there is one.
pub fn Icon.problem(self, max_points: Int) -> Problem? {
  claim (result is none) == (@points() <= max_points and every piece in @pieces { is_sound(piece) })

  count = @point_count()
  if count > max_points { return :too_many_points(count, max_points) }
  for index, piece in @pieces {
    rings = piece.rings()
    if rings.any(points => points.size < 3) { return :too_few_points(index) }
    if not rings.all(points => points.all(is_in_range)) { return :bad_coordinate(index) }
  }

  none
}

spec fn is_sound(piece: Piece) -> Bool {
  is_sound_ring(piece.outline) and every hole in piece.holes { is_sound_ring(hole) }
}

spec fn is_sound_ring(points: [Point]) -> Bool {
  points.size >= 3 and every point in points { point.x.abs() <= 1e100 and point.y.abs() <= 1e100 }
}

fn is_in_range(point: Point) -> Bool {
  point.x.abs() <= max_coordinate and point.y.abs() <= max_coordinate
}
