import random
import ./blend { match_icons }
import ./canonical { canonical }
import ./samples { box, round, scribble, solid, tilted_polygon }
import ./screen { crosses }
import ./shapes { ring }

// The model tries every walk from every pair of edges, and shares no geometry with the code.
fn model_normalized(points: Ring) -> Ring {
  (xs, ys) = (points.map(point => point.x).sorted(), points.map(point => point.y).sorted())
  low = Point { x: xs[0], y: ys[0] }
  high = Point { x: xs[xs.size - 1], y: ys[ys.size - 1] }
  size = if low == high { 1.0 } else { (high - low).length() }
  points.map(point => (point - (low + high) / 2.0) / size)
}

fn model_gap(point: Point, points: Ring, edge: Int) -> F64 {
  (a, b) = (points[edge % points.size], points[(edge + 1) % points.size])
  if (point - a).dot(b - a) > 0.0 and (point - b).dot(a - b) > 0.0 {
    return (point - a).cross(b - a).abs() / (b - a).length()
  }

  min((point - a).length(), (point - b).length())
}

// Returns the least travel from edges i and j to the edges `end`.
fn model_walk(a: Ring, b: Ring, i: Int, j: Int, end: (Int, Int)) -> F64 {
  if (i, j) == end { return 0.0 }
  if i > end.0 or j > end.1 { return F64.infinity() }
  (next_a, next_b) = (a[(i + 1) % a.size], b[(j + 1) % b.size])
  both = (next_a - next_b).length_squared() + model_walk(a, b, i + 1, j + 1, end)
  only_a = model_gap(next_a, b, j).powi(2) + model_walk(a, b, i + 1, j, end)
  only_b = model_gap(next_b, a, i).powi(2) + model_walk(a, b, i, j + 1, end)
  min(both, min(only_a, only_b))
}

fn model_least(from: Ring, to: Ring) -> F64 {
  (a, b) = (model_normalized(from), model_normalized(to))
  var least = F64.infinity()
  for i in 0..a.size {
    for j in 0..b.size {
      least = min(least, model_walk(a, b, i, j, (i + a.size, j + b.size)))
    }
  }

  least
}

fn travel(tracks: [Track]) -> F64 {
  from = model_normalized(tracks.map(track => track.from))
  to = model_normalized(tracks.map(track => track.to))
  List.filled_by(tracks.size, i => (from[i] - to[i]).length_squared()).sum()
}

test "no alignment has less travel" (seed: u64) {
  var rng = random.new(seed)
  from = copy scribble(edit rng).first_items(1 + rng.below(5))
  to = copy scribble(edit rng).first_items(1 + rng.below(5))
  expect travel(align(from, to)).is_near(model_least(from, to), 1e-9)
}

test "an outline that crosses itself runs whichever way has less travel, and no other does" (
  seed: u64,
) {
  var rng = random.new(seed)
  icons = List.filled_by(2, _ => canonical(solid([
    List.filled_by(3 + rng.below(3), _ => Point { x: rng.float(), y: rng.float() } * 24.0),
  ])))

  (from, to) = (icons[0].pieces[0].outline, icons[1].pieces[0].outline)
  var least = model_least(from, to)
  if crosses(from, from) or crosses(to, to) { least = min(least, model_least(from.reversed(), to)) }
  tween = match_icons(icons[0], icons[1]).blend(has_lobes: true)
  expect travel(tween.pieces[0].outline).is_near(least, 1e-9)
}

test "halving the search for an alignment loses nothing on larger rings" (seed: u64) {
  var rng = random.new(seed)
  from = List.filled_by(5, _ => scribble(edit rng)).flat_map(points => points)
  to = List.filled_by(4, _ => scribble(edit rng)).flat_map(points => points)
  grid = Grid { rows: normalized_laps(from, 1), columns: normalized_laps(to, 2) }
  var least = F64.infinity()
  for start in 0..to.size {
    everywhere = List.filled(from.size + 1, Span { first: start, last: start + to.size })
    least = min(least, grid.walk_from(start, everywhere).travel)
  }

  expect travel(align(from, to)).is_near(least, 1e-9)
}

// Says whether `points` goes once around a ring, through all its corners and along its edges.
fn follows(points: Ring, corners: Ring) -> Bool {
  for start, point in points {
    if point == corners[0] and continues(points[start + 1..] + points[..start], corners, 0) {
      return true
    }
  }

  false
}

// A point at the end of an edge may be the next corner, or may have landed there from that edge.
fn continues(points: [Point], corners: Ring, edge: Int) -> Bool {
  point = points.first() else return edge == corners.size - 1
  if corners.get(edge + 1) == point and continues(points[1..], corners, edge + 1) { return true }
  model_gap(point, corners, edge) <= 1e-9 and continues(points[1..], corners, edge)
}

test "aligned rings keep their corners in order, and gain points only on their edges" (seed: u64) {
  var rng = random.new(seed)
  (from, to) = (scribble(edit rng), scribble(edit rng))
  tracks = align(from, to)
  expect tracks.size <= from.size + to.size
  expect follows(tracks.map(track => track.from), from)
  expect follows(tracks.map(track => track.to), to)
}

test "a ring that only moves and grows doesn't turn, wherever its listing starts" {
  star = round(0.0, 0.0, 5.0, 10, dent: 0.4)
  shift = Point { x: 90.0, y: -40.0 }
  start = each(0..10)
  tracks = align(star, (star[start..] + star[..start]).map(point => point * 3.0 + shift))
  expect tracks.size == 10
  expect tracks.all(track => track.to == track.from * 3.0 + shift)
}

test "a corner that has no partner comes out of the nearest edge" {
  notched = ring([(0.0, 0.0), (2.0, 1.0), (4.0, 0.0), (4.0, 4.0), (0.0, 4.0)])
  tracks = align(box(0.0, 0.0, 4.0, 4.0), notched)
  expect tracks.size == 5
  middle = Point { x: 2.0, y: 0.0 }
  expect tracks.any(track => track.to == notched[1] and (track.from - middle).length() < 1e-9)
}

test "a square becomes a triangle without leaning to one side" {
  tracks = align(box(0.0, -6.0, 12.0, 6.0), ring([(2.0, -7.0), (13.0, 0.0), (2.0, 7.0)]))
  halfway = tracks.map(track => track.from.mix(track.to, 0.5))
  expect halfway.all(point => {
    halfway.any(other => (other - Point { x: point.x, y: -point.y }).length() < 1e-9)
  })
}

test "one convex ring becomes another without crossing itself" (seed: u64) {
  var rng = random.new(seed)
  tracks = align(tilted_polygon(edit rng), tilted_polygon(edit rng))
  for step in 1..10 {
    frame = tracks.map(track => track.from.mix(track.to, F64(step) / 10.0))
    expect not crosses(frame, frame)
  }
}
