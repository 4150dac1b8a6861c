import random
import ../demo/icons { left }
import ./canonical { canonical }
import ./geometry { Bounds }
import ./samples { box, doodle, left_arrow, relisted, round, solid, turned, with_each_point }
import ./screen { all_points, longest_move }
import ./shapes { Icon, Point, ring }

fn turn_of(from: Icon, to: Icon) -> Turn? {
  turn_between(canonical(from).pieces, canonical(to).pieces)
}

fn degrees_of(from: Icon, to: Icon) -> F64 {
  (turn_of(from, to) else panic("it isn't a turned copy")).angle.to_degrees()
}

fn diagonal_of(icon: Icon) -> F64 { Bounds.of(all_points(icon)).diagonal() }

test "a copy turns about the point that stays in place, with its angle and size in proportion" {
  (degrees, scale) = (each(-179.0, -60.0, 1.0, 90.0), each(0.01, 1.0, 3.0))
  shift = Point { x: 30.0, y: -7.0 }

  // `turned` works about (12, 12), which is well outside this arrow.
  from = turned(left(), 0.0, 1.0, shift)
  turn = turn_of(from, turned(from, degrees, scale)) else panic("it's an exact copy")
  for fraction in [0.0, 0.25, 0.6, 1.0] {
    expected = turned(turn.ends.at(0.0), degrees * fraction, 1.0 + (scale - 1.0) * fraction)
    expect longest_move(turn.at(fraction), expected) is some(gap) and gap < 1e-9
  }
}

test "a symmetric shape turns no farther than it must" {
  corners = each(3, 4, 6, 24, 200)
  (shape, step) = (solid([round(12.0, 12.0, 10.0, corners)]), 360.0 / F64(corners))
  part = each(-0.48, 0.0, 0.47)
  expect degrees_of(shape, turned(shape, step * (2.0 + part), 0.7)).is_near(step * part, 1e-9)
}

test "a shape that's symmetric but for rounding doesn't turn on to its exact fit" {
  corners = each(4, 6, 12)
  var points = round(12.0, 12.0, 10.0, corners)
  points[0].x += 0.13
  expect degrees_of(solid([points]), turned(solid([points]), 360.0 / F64(corners))) == 0.0
}

test "a turned copy of a symmetric shape never goes past its nearest fit" (seed: u64) {
  var rng = random.new(seed)
  for _ in 0..20 {
    folds = 2 + rng.below(7)
    shape = turned(solid([round(12.0, 12.0, 10.0, 2 * folds, dent: 0.6)]), 360.0 * rng.float())

    // These are on both sides of the line between a copy and another shape.
    nudge = 1.5 * rng.float()
    bent = with_each_point(shape, p => p + Point { x: rng.float(), y: rng.float() } * nudge)
    other = turned(bent, 360.0 * rng.float(), 0.5 + rng.float())
    if turn_of(shape, other) is some(turn) {
      expect turn.angle.abs().to_degrees() <= 180.0 / F64(folds) + 0.01
    }
  }
}

test "a shape whose corners are close together turns to its exact fit" {
  disc = round(12.0, 12.0, 10.0, each(48, 200, 1000))
  icon = each(
    Icon { pieces: [Piece { outline: disc, holes: [left_arrow()] }] },
    Icon { pieces: [Piece { outline: disc, holes: [turned(left(), 0.0, 0.3).pieces[0].outline] }] },
    with_each_point(solid([disc]), point => Point { x: point.x, y: point.y * 0.8 }),
  )

  degrees = each(-77.0, 2.0, 40.0)
  expect degrees_of(icon, turned(icon, degrees)).is_near(degrees, 1e-9)
}

test "a mirror image, a stretch or one more point makes another shape" {
  expect turn_of(left(), solid([left_arrow() + [Point { x: 20.0, y: 12.0 }]])) is none
  scalene = solid([ring([(0.0, 0.0), (12.0, 0.0), (0.0, 7.0)])])
  stretch = each(-1.0, 1.3)
  expect turn_of(scalene, with_each_point(scalene, p => Point { x: p.x * stretch, y: p.y })) is none
}

test "a point that's listed twice in a row counts once" {
  doubled = solid([left_arrow()[..3] + left_arrow()[2..] + left_arrow()[..1]])
  expect degrees_of(doubled, turned(left(), 50.0)).is_near(50.0, 1e-9)
}

fn any_shape(edit rng: random.Rng) -> Icon {
  specks = List.filled_by(40, _ => round(rng.float() * 24.0, rng.float(), 0.1, 3))
  dots = round(12.0, 12.0, 10.0, 3 + rng.below(60)).map(dot => round(dot.x, dot.y, 0.3, 4))
  kinds = [
    solid(dots[rng.below(2)..]),
    Icon { pieces: doodle(edit rng).pieces + left().pieces },
    solid([round(12.0, 12.0, 10.0, 3 + rng.below(150), dent: 0.5 + F64(rng.below(2)) / 2.0)]),
    solid([box(0.0, 0.0, 20.0, 20.0 * rng.float().powi(3))]),
    solid(specks),
  ]

  canonical(kinds[rng.below(kinds.size)])
}

// Moves every corner by just under 0.5% of the diagonal, each in a direction of its own.
fn rounded(icon: Icon, edit rng: random.Rng) -> Icon {
  offset = Point { x: 0.00494 * diagonal_of(icon), y: 0.0 }
  with_each_point(icon, point => {
    angle = rng.float() * tau
    point + offset.rotate(Point { x: angle.cos(), y: angle.sin() })
  })
}

test "a rounded copy is found however it's listed, and the change back retraces it" (seed: u64) {
  var rng = random.new(seed)
  from = any_shape(edit rng)
  degrees = if rng.below(2) == 0 { 45.0 * F64(rng.below(5)) } else { rng.float() * 180.0 }
  shift = Point { x: rng.float(), y: rng.float() } * 20.0
  to = rounded(turned(from, degrees, 0.1 + rng.float() * 3.0, shift), edit rng)
  turn = turn_of(from, to) else panic("it's within 0.5%")
  expect turn.angle.abs().to_degrees() < degrees + 2.0
  expect canonical(turn.ends.at(0.0)) == from
  expect turn_of(relisted(from, edit rng), relisted(to, edit rng)) == turn
  expect turn_of(to, from) == turn.reversed()
}

test "rounding that's as bad as it can be still leaves a copy" {
  // The two tips move one way and all the other corners the other, so the center is far off.
  body = round(0.0, 0.0, 1.0, 100)
  from = solid([body, ring([(-10.0, 0.0), (10.0, 0.0), (0.0, 0.0)])])
  (x, y) = each((0.1, 0.0), (0.0, 0.1))
  to = with_each_point(from, p => if p.x.abs() == 10.0 {
    p + Point { x, y }
  } else {
    p - Point { x, y }
  })

  expect turn_of(from, to) is not none
}

test "a shape isn't a copy if a corner can't land within 3%" {
  // If two opposite corners of a square move apart by 2d, and the other two come together by as
  // much, no fit is closer than d. The line is at 2.1%, for a fit that meets one corner exactly.
  (share, is_copy) = each((0.009, true), (0.012, false), (0.031, false))
  d = share * F64(20.0).hypot(20.0)
  kite = solid([ring([(10.0 + d, 0.0), (0.0, 10.0 - d), (-10.0 - d, 0.0), (0.0, d - 10.0)])])
  square = turned(solid([round(0.0, 0.0, 10.0, 4)]), each(0.0, 20.0, 45.0))
  expect (turn_of(square, kite) is not none) == is_copy
}

test "copies of extreme sizes turn, with finite frames" {
  sizes = [1e-300, 1e-160, 1.0, 4e98]
  (before, after) = (each(sizes), each(sizes))
  from = with_each_point(left(), point => point * before)
  to = with_each_point(turned(left(), 70.0), point => point * after)
  turn = turn_of(from, to) else panic("it's an exact copy")
  expect turn.angle.to_degrees().is_near(70.0, 1e-9)
  expect all_points(turn.at(0.5)).all(point => point.is_finite())
}
