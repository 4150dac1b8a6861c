import random
import ./samples { box, left_arrow, scribble }
import ./shapes { ring }

fn block(x: F64, side: F64) -> Piece {
  Piece { outline: box(x - side / 2.0, -side / 2.0, x + side / 2.0, side / 2.0) }
}

fn square(x: F64, side: F64) -> Footprint { Footprint.of(block(x, side).outline) }

test "pieces of one size pair by position" {
  many = [square(0.0, 2.0), square(10.0, 2.0), square(20.0, 2.0)]
  expect partners(many, [square(19.0, 2.0), square(1.0, 2.0)]) == [some(1), none, some(0)]
}

test "a piece passes over a nearer one for one of its own size" {
  expect partners([square(0.0, 1.0), square(3.0, 8.0)], [square(0.0, 8.0)]) == [none, some(0)]
}

test "the closest pair of pieces is given up if that's better for the others" {
  many = [square(0.0, 1.0), square(5.0, 1.0)]
  expect partners(many, [square(5.0, 1.0), square(10.0, 1.0)]) == [some(0), some(1)]
}

expect partners([square(0.0, 1.0)], []) == [none]

test "of rings with the same box, the partner is the one with the nearest area" {
  sliver = ring([(0.0, 0.0), (8.0, 8.0), (3.0, 5.0)])
  half = ring([(0.0, 0.0), (8.0, 8.0), (0.0, 8.0)])
  many = [sliver, half, box(0.0, 0.0, 8.0, 8.0)].map(points => Footprint.of(points))
  chosen = each(0..3)
  expect partners(many, [many[chosen]]).find(some(0)) == chosen
}

test "shapes aren't compared where areas already tell pieces apart, as with an arrow in a frame" {
  frame = Piece { outline: box(0.0, 0.0, 24.0, 24.0), holes: [box(1.0, 1.0, 23.0, 23.0)] }
  (prints, _) = footprints([frame, Piece { outline: left_arrow() }], [block(0.0, 8.0)])
  expect prints.all(print => print.profile.is_empty())
}

// The model works from the rings themselves, and shares no measurement with the code. It returns
// the four sides of a ring's box, and the side of a square that has the ring's area.
fn model_lengths(points: Ring) -> List<F64> {
  (xs, ys) = (points.map(point => point.x).sorted(), points.map(point => point.y).sorted())
  strips = List.filled_by(points.size, i => {
    (a, b) = (points[i], points[(i + 1) % points.size])
    (b.x - a.x) * (a.y + b.y) / 2.0
  })

  [xs[0], ys[0], xs[xs.size - 1], ys[ys.size - 1], strips.sum().abs().sqrt()]
}

fn model_mismatch(a: Ring, b: Ring) -> F64 {
  (first, second) = (model_lengths(a), model_lengths(b))
  List.filled_by(first.size, i => (first[i] - second[i]).powi(2)).sum()
}

// Tries every way to give each of `few` its own one of `many`.
fn least_total(many: [Ring], few: [Ring]) -> F64 {
  first = few.first() else return 0.0
  var least = F64.infinity()
  for i, chosen in many {
    least =
      min(least, model_mismatch(chosen, first) + least_total(many[..i] + many[i + 1..], few[1..]))
  }

  least
}

test "no pairing has less mismatch" (seed: u64) {
  var rng = random.new(seed)
  few = List.filled_by(rng.below(5), _ => scribble(edit rng))
  many = List.filled_by(few.size + rng.below(3), _ => scribble(edit rng))
  found =
    partners(many.map(points => Footprint.of(points)), few.map(points => Footprint.of(points)))
  var total = 0.0, used = List<Int>()
  for i, partner in found {
    at = partner else continue
    total += model_mismatch(many[i], few[at])
    used.push(at)
  }

  expect used.sorted() == List.filled_by(few.size, i => i)
  expect total.is_near(least_total(many, few), 1e-5)
}

test "a piece splits into those that it covers, and not into one that's elsewhere" {
  many = [block(-3.0, 2.0), block(3.0, 3.0), block(20.0, 2.0)]
  expect groups(many, [block(0.0, 8.0)]) == [[1, 0]]
}

test "a piece that hasn't changed doesn't split" {
  expect groups([block(0.0, 2.0), block(0.0, 8.0)], [block(0.0, 8.0)]) == [[1]]
}

test "a piece splits from one that it overlaps, and not from one that it only touches" {
  (x, y) = each((1.0, 0.0), (-1.0, 0.0), (0.0, 1.0), (0.0, -1.0))
  (distance, group) = each((4.5, 2), (5.0, 1))

  // The first is off to the other side, so the two together fit the host better than it does alone.
  many = [(-3.0, 2.0), (distance, 1.0)].map(((along, half)) => {
    Piece { outline: box(x * along - half, y * along - half, x * along + half, y * along + half) }
  })

  expect groups(many, [block(0.0, 8.0)])[0].size == group
}

test "a piece that overlaps two others splits from the nearer" {
  (x, host) = each((-0.5, 0), (0.5, 1))
  many = [block(-6.0, 4.0), block(6.0, 4.0), block(x, 3.0)]
  expect groups(many, [block(-4.0, 8.0), block(4.0, 8.0)])[host] == [Size(host), 2]
}

test "a piece inside a frame splits from it only if it's within its own size of the frame" {
  // The last piece is 2.83 from corner to corner, and the frame's inner edge is at 8.
  (x, group) = each((5.2, 3), (5.1, 2))
  frame = Piece { outline: block(0.0, 20.0).outline, holes: [block(0.0, 16.0).outline] }
  halves = [box(-10.0, -10.0, 10.0, 0.0), box(-10.0, 0.0, 10.0, 10.0)]
  many = halves.map(outline => Piece { outline }) + [block(x, 2.0)]
  expect groups(many, [frame])[0].size == group
}
