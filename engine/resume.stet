// Finds the turned copies that pieces go on to, when they're redirected in mid-turn.
//
// Their places can't decide that, since a piece that turns sweeps over others. Asking
// `turn_between` about every pair would be slow, so a glance at the outlines proposes pairs, and it
// checks those.
import ./assignment { cheapest_allowed_pairs }
import ./comparison { slack, spin_between }
import ./fit { turn_between }
import ./geometry { Bounds }
import ./overlay { Ruler, Shift, corners }
import ./shapes { Piece, Point }
import ./turn { LoneTurn }

// Gives each of `from` a turned copy of its own among `to`, if there are enough. Both are
// canonical.
pub fn resume(from: [Piece], to: [Piece]) -> List<LoneTurn> {
  if from.is_empty() { return [] }
  (before, after) = (from.map(Glance.of), to.map(Glance.of))
  var costs = before.map(own => after.map(other => cost(try own, try other)))
  loop {
    chosen = cheapest_allowed_pairs(costs, to.size)
    var found = List<LoneTurn>(), doubted_rows = Set<Size>(), doubted_columns = Set<Size>()
    for i, choice in chosen {
      j = choice else continue
      if turn_between(from[i..=i], to[j..=j], is_mid_turn: true) is some(turn) {
        found.push(LoneTurn { from: i, to: j, turn })
      } else {
        doubted_rows.add(i)
        doubted_columns.add(j)
      }
    }

    if doubted_rows.is_empty() {
      // Like pieces that have too few copies are left to merge, as four squares do into one.
      for i, choice in chosen {
        if choice is none { found.retain(pair => costs[i][pair.to] is none) }
      }

      return found
    }

    // A glance isn't enough for those pieces, so all of their pairs are checked for the next round.
    for i, edit row in costs {
      for j, edit price in row {
        is_doubted = price is not none and (doubted_rows.has(i) or doubted_columns.has(j))
        if is_doubted and turn_between(from[i..=i], to[j..=j], is_mid_turn: true) is none {
          price = none
        }
      }
    }
  }
}

// A piece's outline, measured from the piece's center, and the diagonal of its box. Their unit is
// `spread`, which is the root mean square of the outline's distances from the center.
data Glance { center: Point, spread: F64, outline: List<Point>, hole_count: Size, diagonal: F64 }

fn Glance.of(piece: Piece) -> Glance? {
  ruler = try Ruler.of([copy piece])
  measured = piece.outline.map(point => ruler.measure(point))
  unit = (measured.sum(point => point.length_squared()) / F64(measured.size)).sqrt()
  if unit == 0.0 { return none }
  Glance {
    center: ruler.center,
    spread: ruler.radius * unit,
    outline: measured.map(point => point / unit),
    hole_count: piece.holes.size,
    diagonal: Bounds.of(corners([piece])).diagonal() / ruler.radius / unit,
  }
}

// A change of shape or size counts as a move that's this many times as long. So hands that are
// alike but for their length keep their own, and rounding doesn't decide among pieces that are the
// same.
const reshaping = 50.0

// Returns the mean square of the corners' travel, plus what they're reshaped by. Returns none only
// if one piece can't be a turned copy of the other.
fn cost(from: Glance, to: Glance) -> F64? {
  size = from.outline.size
  if to.outline.size != size or to.hole_count != from.hole_count { return none }

  // A fit may scale the pieces a little differently from this, so it gets a tenth more slack.
  least_likeness = 1.0 - (1.1 * slack(from.diagonal, to.diagonal)).powi(2)
  var best: F64? = none
  for start in 0..size {
    // Rings that cross themselves, or have little area, may run either way.
    for step in [1, -1] {
      var spin = Point.zero()
      for i, corner in to.outline {
        spin += spin_between(from.outline[Shift { start, step }.apply(i, size)], corner)
      }

      // Its length is now 1 for an exact copy, and its angle is that of the turn.
      spin /= F64(size)
      if spin.length_squared() < least_likeness { continue }
      (squares, product) = (from.spread.powi(2) + to.spread.powi(2), 2.0 * from.spread * to.spread)
      travel = (to.center - from.center).length_squared() + squares - product * spin.x
      total = max(travel + reshaping.powi(2) * (squares - product * spin.length()), 0.0)
      best = min(total, best else total)
    }
  }

  best
}
