// Finds the ways in which one shape fits another. fit.stet chooses among them.
//
// The shapes are laid center on center. One shape's outermost corner then has to land on a corner
// of the other, and each such corner gives an angle and a scale to try.
import ./geometry { Bounds }
import ./overlay { Overlay, Ruler, corners }
import ./shapes { Piece, Point }
import ./tween { Track, Tween }
import ./turn { Turn }

// How far rounding may have moved a corner, as a share of the diagonal of its shape's box.
pub const rounding = 0.005

// Returns how far a corner of a copy may be off, given the diagonals of the two boxes. The center
// and the outermost corner were rounded too, which can put another corner just over four times as
// far off. A box changes as it turns, and using both makes each shape a copy of the other.
pub fn slack(a: F64, b: F64) -> F64 { min(0.021 * max(a, b), 0.03 * min(a, b)) }

// Two shapes that may be copies. `guesses` are the angles at which they might be within the slack,
// with the smallest first.
pub type Comparison {
  before: Shape,
  after: Shape,
  overlay: Overlay,
  pub readonly guesses: List<Guess>,
}

// Returns none if there's no angle to try.
pub fn Comparison.new(from: [Piece], to: [Piece]) -> Comparison? {
  (before, after) = (try Shape.of(from), try Shape.of(to))
  guesses = guesses_for(before, after, slack)
  if guesses.is_empty() { return none }
  overlay = Overlay.new(from, before.ruler, to, after.ruler)
  Comparison { before, after, overlay, guesses }
}

// Returns the guesses for another slack than that of a copy.
pub fn Comparison.guesses_within(self, allowed: F64) -> List<Guess> {
  guesses_for(@before, @after, (_, _) => allowed)
}

// Returns the fit that a guess leads to, if it lands every corner within `allowed` of another.
pub fn Comparison.fit_for(edit self, guess: Guess, allowed: F64) -> Fit? {
  if not @overlay.can_pair(guess.from, guess.to, guess.back, allowed) { return none }
  ends = try @overlay.lay(guess.back, allowed)
  @least_squares(ends)
}

// Returns the fit of the shapes as they stand, if they're copies once the new one is scaled.
pub fn Comparison.fit_as_they_stand(edit self, scale: F64) -> Fit? {
  allowed = slack(@before.diagonal, @after.diagonal * scale)
  ends = try @overlay.lay(Point { x: scale, y: 0.0 }, allowed)
  @least_squares(ends)
}

// The least-squares fit of some corners to their partners. `spin` turns and scales the old shape
// onto the new one, and `miss` is the farthest that a corner is then off, as a share of the new
// shape's `diagonal`.
pub data Fit { ends: Tween, spin: Point, miss: F64, diagonal: F64 }

fn Comparison.least_squares(self, take ends: Tween) -> Fit {
  tracks = ends.pieces
    .flat_map(piece => piece.outline + piece.holes.flat_map(hole => hole))
    .map(track => Track {
      from: @before.ruler.measure(track.from),
      to: @after.ruler.measure(track.to),
    })

  var total = Point.zero()
  for track in tracks { total += spin_between(track.from, track.to) }
  spin = total / tracks.sum(track => track.from.length_squared())
  var worst = 0.0
  for track in tracks {
    worst = max(worst, (track.from.rotate(spin) - track.to).length_squared())
  }

  Fit { ends, spin, miss: worst.sqrt() / @after.diagonal, diagonal: @after.diagonal }
}

pub fn Fit.angle(self) -> F64 { @spin.y.atan2(@spin.x) }

// Nudging a corner tilts the fit a little. That's no turn if it moves the corners by less than they
// are off anyway.
pub fn Fit.needs_no_angle(self) -> Bool { @angle().abs() <= max(rounding, @miss) * @diagonal }

// Returns the movement that a fit calls for.
pub fn Comparison.turn_for(self, take fit: Fit) -> Turn {
  if fit.needs_no_angle() { return Turn { ends: fit.ends } }
  Turn { pivot: pivot(@before.ruler, @after.ruler, fit.spin), angle: fit.angle(), ends: fit.ends }
}

// Returns the point that the rotation, the scaling and the shift together leave in place.
fn pivot(before: Ruler, after: Ruler, spin: Point) -> Point {
  // The ratio of the two radii could overflow, so each is divided by the larger.
  larger = max(before.radius, after.radius)
  unit = Point { x: before.radius / larger, y: 0.0 }
  change = unit - spin * (after.radius / larger)
  before.center
    + (after.center - before.center).rotate(spin_between(change, unit) / change.length_squared())
}

// A shape's corners and the diagonal of their box, measured by its ruler.
data Shape { ruler: Ruler, corners: List<Point>, diagonal: F64 }

fn Shape.of(pieces: [Piece]) -> Shape? {
  ruler = try Ruler.of(pieces)
  measured = corners(pieces).map(point => ruler.measure(point))
  Shape { ruler, diagonal: Bounds.of(measured).diagonal(), corners: measured }
}

// That the corner at `to` in the new shape comes from the one at `from` in the old. `back` turns
// and scales the new shape to match, and `angle` is the turn that it undoes.
pub data Guess { from: Size, to: Size, back: Point, angle: F64, slack: F64 }

// Returns the guesses with the smallest angles first. `slack_for` takes the two boxes' diagonals.
fn guesses_for(before: Shape, after: Shape, slack_for: fn(F64, F64) -> F64) -> List<Guess> {
  to = after.corners.find_max_by(point => point.length_squared()) else panic("it has corners")
  (least, most) = scale_range(before, after, slack_for(before.diagonal, after.diagonal))
  var guesses = List<Guess>()
  for from, corner in before.corners {
    scale = corner.length()
    if not (least <= scale <= most) { continue }
    back = spin_between(after.corners[to], corner)
    allowed = slack_for(before.diagonal, after.diagonal * scale)
    guesses.push(Guess { from, to, back, angle: -back.y.atan2(back.x), slack: allowed })
  }

  guesses.sorted_by(guess => guess.angle.abs())
}

// At any angle, a copy's corners are as far from its center as the other shape's. Returns the least
// and the most that the new shape can be scaled by for that to hold.
fn scale_range(before: Shape, after: Shape, allowed: F64) -> (F64, F64) {
  (wanted, radii) = (before.sorted_radii(), after.sorted_radii())
  var least = 0.0, most = F64.infinity()
  for i, radius in radii {
    if radius == 0.0 { continue }
    least = max(least, (wanted[i] - allowed) / radius)
    most = min(most, (wanted[i] + allowed) / radius)
  }

  (least, most)
}

fn Shape.sorted_radii(self) -> List<F64> { @corners.map(corner => corner.length()).sorted() }

// Returns what `rotate` needs to take `from` to `to`, times the square of the length of `from`.
pub fn spin_between(from: Point, to: Point) -> Point {
  Point { x: from.dot(to), y: from.cross(to) }
}
