// Decides whether one shape is a turned copy of another, and which of its fits it turns by.
//
// The smallest angle wins, among the fits that are close enough:
// - The *standard* is the fit with the smallest angle that has no rival, which is a fit within its
//   reach that's twice as close. Without a standard, the shapes aren't copies.
// - Any fit that's off by at most twice as much as the standard is close enough.
// - So is no angle at all, if the shapes are copies as they stand, aren't in mid-turn, and would
//   otherwise turn by an angle that isn't near.
import math { tau }
import ./canonical { piece_key }
import ./comparison { Comparison, Fit, Guess, rounding }
import ./shapes { Piece, point_count }
import ./turn { Turn }

// Returns the smallest turn that lays some canonical pieces on others, if they're a turned copy.
pub fn turn_between(from: [Piece], to: [Piece], is_mid_turn: Bool = false) -> Turn? {
  if from.size != to.size or point_count(from) != point_count(to) { return none }

  // A change and the change back share one search, so they go opposite ways even if it's a tie.
  if from.map(piece_key) <= to.map(piece_key) { return smallest_turn(from, to, is_mid_turn) }
  (try smallest_turn(to, from, is_mid_turn)).reversed()
}

fn smallest_turn(from: [Piece], to: [Piece], is_mid_turn: Bool) -> Turn? {
  var shapes = try Comparison.new(from, to)
  standard = try standard_fit(edit shapes)
  turned = smallest_as_close(edit shapes, standard)

  // In mid-turn, loose fits could add up until the shape was no longer a copy.
  unturned = if is_mid_turn { none } else { unturned_instead_of(edit shapes, turned) }
  shapes.turn_for(unturned else turned)
}

// How far a guess can be from the angle of its fit, in radians. It's the slack at the outermost
// corner.
const guess_error = 0.07

// Returns the standard, which is the better of the first fits each way round.
fn standard_fit(edit shapes: Comparison) -> Fit? {
  is_clockwise = shapes.guesses[0].angle >= 0.0
  nearer_way = shapes.guesses.filter(guess => (guess.angle >= 0.0) == is_clockwise)
  first = first_unrivaled(edit shapes, nearer_way, tau)

  // The other way round only matters where it could win.
  other_way = shapes.guesses.filter(guess => (guess.angle >= 0.0) != is_clockwise)
  limit = first.map(fit => fit.angle().abs() + max(reach(fit), guess_error)) else tau
  second = first_unrivaled(edit shapes, other_way, limit)

  fits = [first, second].filter_map(fit => fit)
  unrivaled = fits.filter(fit => not fits.any(other => is_rival(other, fit)))
  try unrivaled.min_by(fit => fit.angle().abs())
}

// Returns the first guess that fits with an angle up to `limit`, unless a later one is its rival.
// That one then takes its place, and so on.
fn first_unrivaled(edit shapes: Comparison, guesses: [Guess], limit: F64) -> Fit? {
  var best: Fit? = none
  for guess in guesses {
    var allowed = guess.slack
    if best is some(fit) {
      if guess.angle.abs() - fit.angle().abs() > reach(fit) { break }
      allowed = min(allowed, fit.miss * fit.diagonal)
    } else if guess.angle.abs() > limit {
      break
    }

    found = shapes.fit_for(guess, allowed) else continue
    if best is some(fit) and not is_rival(found, fit) { continue }
    best = found
  }

  best
}

// Where corners are close together, a shape also fits a few corners short of its true angle, but it
// would bend on the way. So a fit can't be the standard if a much closer one is within its reach.
fn is_rival(other: Fit, fit: Fit) -> Bool {
  apart = (fit.angle() - other.angle()).abs()
  other.miss < fit.miss / 2.0 and min(apart, tau - apart) <= reach(fit)
}

// A shape that's symmetric but for rounding mustn't turn on to its next fit, so a rival has to be
// near. A miss of over 1% isn't rounding, and its rival may be at any angle.
fn reach(fit: Fit) -> F64 {
  if fit.miss > 2.0 * rounding { tau } else { near_angle(fit) }
}

// The largest angle that's near to a fit. It's 13 degrees for each 0.5% that the fit is off.
fn near_angle(fit: Fit) -> F64 { 45.0 * fit.miss }

// Returns the fit with the smallest angle, among those that are off by at most twice as much as the
// standard. Whether a guess passes depends on the corner that it meets exactly, so of a symmetric
// shape's equal fits, any one may be the only one to pass.
fn smallest_as_close(edit shapes: Comparison, take standard: Fit) -> Fit {
  // Fits within twice the rounding pass whichever corner is met, so they've all been considered.
  if standard.miss <= rounding or standard.needs_no_angle() { return standard }

  // Meeting a corner exactly can put another twice as far off as the fit itself does.
  most = 2.0 * standard.miss
  allowed = 2.0 * most * standard.diagonal / standard.spin.length()
  var best = standard
  for guess in shapes.guesses_within(allowed) {
    if guess.angle.abs() > best.angle().abs() + allowed { break }
    fit = shapes.fit_for(guess, allowed) else continue
    if fit.miss <= most and fit.angle().abs() < best.angle().abs() { best = fit }
  }

  best
}

// Returns the fit with no angle, if there's one and `turned` isn't near to it. A shape that has
// hardly changed mustn't spin, however well that would fit.
fn unturned_instead_of(edit shapes: Comparison, turned: Fit) -> Fit? {
  if turned.needs_no_angle() { return none }
  fit = try shapes.fit_as_they_stand(1.0 / turned.spin.length())
  if fit.needs_no_angle() and turned.angle().abs() > near_angle(fit) { fit } else { none }
}
