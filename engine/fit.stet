// Decides whether one shape is a turned copy of another, and how it turns.
//
// The shapes are laid center on center. One shape's outermost corner then has to land on a corner
// of the other, and each such corner gives an angle and a scale to try.
import math { tau }
import ./canonical { piece_key }
import ./geometry { Bounds }
import ./overlay { Frame, Overlay, corners }
import ./shapes { Piece, Point }
import ./tween { Track, Tween }
import ./turn { Turn }

// How far rounding may have moved a corner, as a share of the diagonal of its shape's box.
pub const rounding = 0.005

// Returns how far a corner of a copy may be off, given the diagonals of the two boxes. The center
// and the outermost corner were rounded too, which can put another corner just over four times as
// far off. A box changes as it turns, and using both makes each shape a copy of the other.
fn slack(a: F64, b: F64) -> F64 { min(0.021 * max(a, b), 0.03 * min(a, b)) }

// Returns the smallest turn that lays some canonical pieces on others, if they're a turned copy.
pub fn turn_between(from: [Piece], to: [Piece]) -> Turn? {
  if from.size != to.size or corners(from).size != corners(to).size { return none }

  // A change and the change back share one search, so they go opposite ways even if it's a tie.
  if from.map(piece_key) <= to.map(piece_key) { return smallest_turn(from, to) }
  (try smallest_turn(to, from)).reversed()
}

fn smallest_turn(from: [Piece], to: [Piece]) -> Turn? {
  (before, after) = (try Shape.of(from), try Shape.of(to))
  overlay = Overlay.new(from, before.frame, to, after.frame)
  guesses = guesses_for(before, after)
  clockwise = first_fit(guesses.filter(guess => guess.angle >= 0.0), overlay, before, after)
  other_way = first_fit(guesses.filter(guess => guess.angle < 0.0), overlay, before, after)
  fits = [clockwise, other_way].filter_map(fit => fit)
  contenders = fits.filter(fit => not fits.any(other => fit.gives_way_to(other)))
  fit = try contenders.min_by(fit => fit.angle().abs())
  if fit.angle().abs() <= rounding * after.diagonal { return Turn { ends: fit.ends } }
  Turn { ends: fit.ends, pivot: pivot(before.frame, after.frame, fit.spin), angle: fit.angle() }
}

// A shape's corners and the diagonal of their box, measured by its frame.
data Shape { frame: Frame, corners: List<Point>, diagonal: F64 }

fn Shape.of(pieces: [Piece]) -> Shape? {
  frame = try Frame.of(pieces)
  measured = corners(pieces).map(point => frame.measure(point))
  Shape { frame, diagonal: Bounds.of(measured).diagonal(), corners: measured }
}

// `back` turns and scales the new shape onto the old one, and `angle` is the turn that it undoes.
data Guess { back: Point, angle: F64, slack: F64 }

// Returns the guesses with the smallest angles first.
fn guesses_for(before: Shape, after: Shape) -> List<Guess> {
  outermost = after.corners.max_by(point => point.length_squared()) else panic("it has corners")
  guesses = before.corners.filter_map(corner => {
    scale = corner.length()
    allowed = slack(before.diagonal, after.diagonal * scale)

    // Something has to land on the old shape's own outermost corner, which is 1 from the center.
    if scale + allowed < 1.0 { return none }
    back = spin_between(outermost, corner)
    Guess { back, angle: -back.y.atan2(back.x), slack: allowed }
  })

  guesses.sorted_by(guess => guess.angle.abs())
}

// Returns what `rotate` needs to take `from` to `to`, times the square of the length of `from`.
fn spin_between(from: Point, to: Point) -> Point { Point { x: from.dot(to), y: from.cross(to) } }

// Returns the first guess that fits, or a later one that it gives way to.
fn first_fit(guesses: [Guess], overlay: Overlay, before: Shape, after: Shape) -> Fit? {
  var best: Fit? = none
  for guess in guesses {
    var allowed = guess.slack
    if best is some(fit) {
      if guess.angle.abs() - fit.angle().abs() > fit.reach() { break }
      allowed = min(allowed, fit.miss * after.diagonal)
    }

    ends = overlay.lay(guess.back, allowed) else continue
    found = Fit.of(ends, before, after)
    if best is some(fit) and not fit.gives_way_to(found) { continue }
    best = found
  }

  best
}

// The least-squares fit of some corners to their partners. `spin` turns and scales the old shape
// onto the new one, and `miss` is the farthest that a corner is then off, as a share of the
// diagonal.
data Fit { ends: Tween, spin: Point, miss: F64 }

fn Fit.of(take ends: Tween, before: Shape, after: Shape) -> Fit {
  tracks = ends.pieces
    .flat_map(piece => piece.outline + piece.holes.flat_map(hole => hole))
    .map(track => Track {
      from: before.frame.measure(track.from),
      to: after.frame.measure(track.to),
    })

  var total = Point.zero()
  for track in tracks { total += spin_between(track.from, track.to) }
  spin = total / tracks.sum(track => track.from.length_squared())
  var worst = 0.0
  for track in tracks {
    worst = max(worst, (track.from.rotate(spin) - track.to).length_squared())
  }

  Fit { ends, spin, miss: worst.sqrt() / after.diagonal }
}

fn Fit.angle(self) -> F64 { @spin.y.atan2(@spin.x) }

// Where corners are close together, a shape also fits a few corners short of its true angle, but it
// would bend on the way. So a much closer fit wins, if it's within reach.
fn Fit.gives_way_to(self, other: Fit) -> Bool {
  apart = (@angle() - other.angle()).abs()
  other.miss < @miss / 2.0 and min(apart, tau - apart) <= @reach()
}

// A shape that's symmetric but for rounding mustn't turn on to its next fit, so the reach is only
// 13 degrees for a miss of 0.5%, and less for a smaller one. A miss of over 1% isn't rounding.
fn Fit.reach(self) -> F64 {
  if @miss > 2.0 * rounding { tau } else { 45.0 * @miss }
}

// Returns the point that the rotation, the scaling and the shift together leave in place.
fn pivot(before: Frame, after: Frame, spin: Point) -> Point {
  // The ratio of the two radii could overflow, so each is divided by the larger.
  larger = max(before.radius, after.radius)
  unit = Point { x: before.radius / larger, y: 0.0 }
  change = unit - spin * (after.radius / larger)
  before.center
    + (after.center - before.center).rotate(spin_between(change, unit) / change.length_squared())
}
