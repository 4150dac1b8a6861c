// A quick way to rule out angles for shapes that have many rings around their edge, like a dial.
//
// Such shapes give many angles to try, and at each one most rings have somewhere to land. But every
// ring needs a place of its own, and around a rim, that takes just one pass to check.
import math { tau }
import ./shapes { Point }

// The bearings, in order, of the outer rings of one shape, and of the rings of another that they
// might land on. `radius` is the distance of the nearest of the first from their shape's center.
pub type Rim { rings: List<F64>, places: List<F64>, radius: F64 }

// Takes the centers of each shape's rings, measured by its ruler.
pub fn Rim.new(rings: [Point], places: [Point]) -> Rim {
  // No fit's scale and slack together can bring a ring from beyond 0.8 to within 0.6.
  outer = rings.filter(center => center.length() > 0.8)
  Rim {
    rings: bearings(outer, 0, 2),
    places: bearings(places.filter(center => center.length() > 0.6), -2, 4),
    radius: outer.map(center => center.length()).min() else 1.0,
  }
}

// The bearings go around several times, so that a pass can begin anywhere and meet its own start.
fn bearings(centers: [Point], first_lap: Int, end_lap: Int) -> List<F64> {
  sorted = centers.map(center => center.y.atan2(center.x)).sorted()
  var laps = List<F64>()
  for lap in first_lap..end_lap {
    for bearing in sorted { laps.push(bearing + tau * F64(lap)) }
  }

  laps
}

// Returns false only if the rings, turned and scaled by `spin`, can't each have a place of their
// own within `slack`.
pub fn Rim.has_room(self, spin: Point, slack: F64) -> Bool {
  first = @rings.first() else return true
  (angle, play) = (spin.y.atan2(spin.x), (slack / (@radius * spin.length())).asin())
  var next = @places.partition_point(place => place < first + angle - play)
  for ring in @rings {
    while next < @places.size and @places[next] < ring + angle - play { next += 1 }
    if next == @places.size or @places[next] > ring + angle + play { return false }
    next += 1
  }

  true
}
