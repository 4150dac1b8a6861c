import random
import ./canonical { canonical }
import ./samples { doodle, solid, tilted_polygon, turned, with_each_point }
import ./shapes { Icon }

test "a glance never rules out a turned copy" (seed: u64) {
  var rng = random.new(seed)
  for piece in doodle(edit rng).pieces + solid([tilted_polygon(edit rng)]).pieces {
    // These are on both sides of the line between a copy and another shape.
    (icon, nudge) = (Icon { pieces: [piece] }, rng.float())
    bent = with_each_point(icon, p => p + Point { x: rng.float(), y: rng.float() } * nudge)
    from = canonical(icon).pieces
    to = canonical(turned(bent, 360.0 * rng.float(), 0.1 + 3.0 * rng.float())).pieces
    expect resume(from, to).first()?.turn == turn_between(from, to, is_mid_turn: true)
  }
}
