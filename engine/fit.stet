// Decides whether one shape is a turned copy of another, and how it turns.
//
// The shapes are laid center on center. One shape's outermost corner then has to land on a corner
// of the other, and each such corner gives an angle and a scale to try.
import math { tau }
import ./canonical { piece_key }
import ./geometry { Bounds }
import ./overlay { Frame, Overlay, corners }
import ./shapes { Piece, Point }
import ./tween { Track, Tween }
import ./turn { Turn }

// How far rounding may have moved a corner, as a share of the diagonal of its shape's box.
pub const rounding = 0.005

// Returns how far a corner of a copy may be off, given the diagonals of the two boxes. The center
// and the outermost corner were rounded too, which can put another corner just over four times as
// far off. A box changes as it turns, and using both makes each shape a copy of the other.
pub fn slack(a: F64, b: F64) -> F64 { min(0.021 * max(a, b), 0.03 * min(a, b)) }

// How far a guess can be from the angle of its fit, in radians. It's the slack at the outermost
// corner.
const guess_error = 0.07

// Returns the smallest turn that lays some canonical pieces on others, if they're a turned copy.
pub fn turn_between(from: [Piece], to: [Piece], is_mid_turn: Bool = false) -> Turn? {
  if from.size != to.size or point_count(from) != point_count(to) { return none }

  // A change and the change back share one search, so they go opposite ways even if it's a tie.
  if from.map(piece_key) <= to.map(piece_key) { return smallest_turn(from, to, is_mid_turn) }
  (try smallest_turn(to, from, is_mid_turn)).reversed()
}

fn point_count(pieces: [Piece]) -> Int {
  pieces.sum(piece => piece.outline.size + piece.holes.sum(hole => hole.size))
}

fn smallest_turn(from: [Piece], to: [Piece], is_mid_turn: Bool) -> Turn? {
  (before, after) = (try Shape.of(from), try Shape.of(to))
  guesses = guesses_for(before, after, slack)
  if guesses.is_empty() { return none }

  var overlay = Overlay.new(from, before.frame, to, after.frame)
  is_clockwise = guesses[0].angle >= 0.0
  nearer_way = guesses.filter(guess => (guess.angle >= 0.0) == is_clockwise)
  first = first_fit(nearer_way, tau, edit overlay, before, after)

  // The other way round only matters where it could win.
  other_way = guesses.filter(guess => (guess.angle >= 0.0) != is_clockwise)
  limit = first.map(fit => fit.angle().abs() + max(fit.reach(), guess_error)) else tau
  second = first_fit(other_way, limit, edit overlay, before, after)

  fits = [first, second].filter_map(fit => fit)
  contenders = fits.filter(fit => not fits.any(other => fit.gives_way_to(other)))
  found = try contenders.min_by(fit => fit.angle().abs())
  fit = smallest_as_close(found, edit overlay, before, after)
  if fit.needs_no_angle(after) { return Turn { ends: fit.ends } }

  // In mid-turn, loose fits could add up until the shape was no longer a copy.
  if not is_mid_turn and unturned(fit, edit overlay, before, after) is some(ends) {
    return Turn { ends }
  }

  Turn { ends: fit.ends, pivot: pivot(before.frame, after.frame, fit.spin), angle: fit.angle() }
}

// Returns the fit with the smallest angle, among those that are off by at most twice as much as one
// that was found. Whether a guess passes depends on the corner that it meets exactly, so of a
// symmetric shape's equal fits, any one may be the only one to pass.
fn smallest_as_close(take found: Fit, edit overlay: Overlay, before: Shape, after: Shape) -> Fit {
  // Fits within twice the rounding pass whichever corner is met, so they've all been considered.
  if found.miss <= rounding or found.needs_no_angle(after) { return found }

  // Meeting a corner exactly can put another twice as far off as the fit itself does.
  most = 2.0 * found.miss
  allowed = 2.0 * most * after.diagonal / found.spin.length()
  var best = found
  for guess in guesses_for(before, after, (_, _) => allowed) {
    if guess.angle.abs() > best.angle().abs() + allowed { break }
    fit = guess.fit(allowed, edit overlay, before, after) else continue
    if fit.miss <= most and fit.angle().abs() < best.angle().abs() { best = fit }
  }

  best
}

// Returns the tracks between shapes that are copies with no angle at all, unless the fit that was
// found is within reach. A shape that has hardly changed mustn't spin, however well that would fit.
fn unturned(found: Fit, edit overlay: Overlay, before: Shape, after: Shape) -> Tween? {
  scale = 1.0 / found.spin.length()
  ends = try overlay.lay(Point { x: scale, y: 0.0 }, slack(before.diagonal, after.diagonal * scale))
  fit = Fit.of(ends, before, after)
  is_out_of_reach = found.angle().abs() > reach_per_miss * fit.miss
  if is_out_of_reach and fit.needs_no_angle(after) { fit.ends } else { none }
}

// A shape's corners and the diagonal of their box, measured by its frame.
data Shape { frame: Frame, corners: List<Point>, diagonal: F64 }

fn Shape.of(pieces: [Piece]) -> Shape? {
  frame = try Frame.of(pieces)
  measured = corners(pieces).map(point => frame.measure(point))
  Shape { frame, diagonal: Bounds.of(measured).diagonal(), corners: measured }
}

// That the corner at `to` in the new shape comes from the one at `from` in the old. `back` turns
// and scales the new shape to match, and `angle` is the turn that it undoes.
data Guess { from: Size, to: Size, back: Point, angle: F64, slack: F64 }

// Returns the guesses with the smallest angles first. `slack_for` takes the two boxes' diagonals.
fn guesses_for(before: Shape, after: Shape, slack_for: fn(F64, F64) -> F64) -> List<Guess> {
  to = after.corners.find_max_by(point => point.length_squared()) else panic("it has corners")
  (least, most) = scale_range(before, after, slack_for(before.diagonal, after.diagonal))
  var guesses = List<Guess>()
  for from, corner in before.corners {
    scale = corner.length()
    if not (least <= scale <= most) { continue }
    back = spin_between(after.corners[to], corner)
    allowed = slack_for(before.diagonal, after.diagonal * scale)
    guesses.push(Guess { from, to, back, angle: -back.y.atan2(back.x), slack: allowed })
  }

  guesses.sorted_by(guess => guess.angle.abs())
}

// At any angle, a copy's corners are as far from its center as the other shape's. Returns the least
// and the most that the new shape can be scaled by for that to hold.
fn scale_range(before: Shape, after: Shape, allowed: F64) -> (F64, F64) {
  (wanted, radii) = (before.sorted_radii(), after.sorted_radii())
  var least = 0.0, most = F64.infinity()
  for i, radius in radii {
    if radius == 0.0 { continue }
    least = max(least, (wanted[i] - allowed) / radius)
    most = min(most, (wanted[i] + allowed) / radius)
  }

  (least, most)
}

fn Shape.sorted_radii(self) -> List<F64> { @corners.map(corner => corner.length()).sorted() }

// Returns what `rotate` needs to take `from` to `to`, times the square of the length of `from`.
pub fn spin_between(from: Point, to: Point) -> Point {
  Point { x: from.dot(to), y: from.cross(to) }
}

// Returns the first guess that fits, with an angle up to `limit`, or a later one that it gives way
// to.
fn first_fit(
  guesses: [Guess],
  limit: F64,
  edit overlay: Overlay,
  before: Shape,
  after: Shape,
) -> Fit? {
  var best: Fit? = none
  for guess in guesses {
    var allowed = guess.slack
    if best is some(fit) {
      if guess.angle.abs() - fit.angle().abs() > fit.reach() { break }
      allowed = min(allowed, fit.miss * after.diagonal)
    } else if guess.angle.abs() > limit {
      break
    }

    found = guess.fit(allowed, edit overlay, before, after) else continue
    if best is some(fit) and not fit.gives_way_to(found) { continue }
    best = found
  }

  best
}

// Returns the fit that a guess leads to, if it lands every corner within `allowed` of another.
fn Guess.fit(self, allowed: F64, edit overlay: Overlay, before: Shape, after: Shape) -> Fit? {
  if not overlay.can_pair(@from, @to, @back, allowed) { return none }
  Fit.of(try overlay.lay(@back, allowed), before, after)
}

// The least-squares fit of some corners to their partners. `spin` turns and scales the old shape
// onto the new one, and `miss` is the farthest that a corner is then off, as a share of the
// diagonal.
data Fit { ends: Tween, spin: Point, miss: F64 }

fn Fit.of(take ends: Tween, before: Shape, after: Shape) -> Fit {
  tracks = ends.pieces
    .flat_map(piece => piece.outline + piece.holes.flat_map(hole => hole))
    .map(track => Track {
      from: before.frame.measure(track.from),
      to: after.frame.measure(track.to),
    })

  var total = Point.zero()
  for track in tracks { total += spin_between(track.from, track.to) }
  spin = total / tracks.sum(track => track.from.length_squared())
  var worst = 0.0
  for track in tracks {
    worst = max(worst, (track.from.rotate(spin) - track.to).length_squared())
  }

  Fit { ends, spin, miss: worst.sqrt() / after.diagonal }
}

fn Fit.angle(self) -> F64 { @spin.y.atan2(@spin.x) }

// Nudging a corner tilts the fit a little. That's no turn if it moves the corners by less than they
// are off anyway.
fn Fit.needs_no_angle(self, after: Shape) -> Bool {
  @angle().abs() <= max(rounding, @miss) * after.diagonal
}

// Where corners are close together, a shape also fits a few corners short of its true angle, but it
// would bend on the way. So a much closer fit wins, if it's within reach.
fn Fit.gives_way_to(self, other: Fit) -> Bool {
  apart = (@angle() - other.angle()).abs()
  other.miss < @miss / 2.0 and min(apart, tau - apart) <= @reach()
}

// A shape that's symmetric but for rounding mustn't turn on to its next fit, so the reach is only
// 13 degrees for a miss of 0.5%, and less for a smaller one. A miss of over 1% isn't rounding.
fn Fit.reach(self) -> F64 {
  if @miss > 2.0 * rounding { tau } else { reach_per_miss * @miss }
}

const reach_per_miss = 45.0

// Returns the point that the rotation, the scaling and the shift together leave in place.
fn pivot(before: Frame, after: Frame, spin: Point) -> Point {
  // The ratio of the two radii could overflow, so each is divided by the larger.
  larger = max(before.radius, after.radius)
  unit = Point { x: before.radius / larger, y: 0.0 }
  change = unit - spin * (after.radius / larger)
  before.center
    + (after.center - before.center).rotate(spin_between(change, unit) / change.length_squared())
}
