import random

fn at(bearing: F64, radius: F64 = 1.0) -> Point {
  Point { x: bearing.cos(), y: bearing.sin() } * radius
}

fn dial(count: Size, unevenness: F64) -> List<Point> {
  List.filled_by(count, i => {
    bearing = tau * F64(i) / F64(count)
    at(bearing + unevenness * (2.0 * bearing).sin())
  })
}

test "a rim has room whenever each ring has a place within the slack" (seed: u64) {
  var rng = random.new(seed)
  rings = List.filled_by(rng.below(40), _ => at(rng.float() * tau, 1.0 - rng.float().powi(4)))
  (spin, slack) = (at(rng.float() * tau, 0.93 + rng.float() * 0.14), rng.float() * 0.07)
  places = rings.map(ring => ring.rotate(spin) + at(rng.float() * tau, slack * 0.999))
  expect Rim.new(rings, places).has_room(spin, slack)
}

test "a rim has no room if its rings are crowded together, though each has a place near it" {
  spin = at(F64(each(-6..=6)) / 2.0)
  expect not Rim.new(dial(300, 0.1), dial(300, 0.0)).has_room(spin, 0.06)
  expect not Rim.new(dial(300, 0.0), dial(300, 0.1)).has_room(spin, 0.06)
}
