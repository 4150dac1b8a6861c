// What turns, and how, in the frames that a caller gets.
import morph { Icon, Morph, Options, Piece, Point, ring }
import random
import ../demo/icons { check, grid, left, pause, play, right, stop, up }
import ../engine/samples {
  blend, both, box, donut, doodle, relisted, round, sides, slid, solid, turned, with_aside,
  with_each_point,
}
import ../engine/screen { has_corner, matches }
import ./buttons { clicked, linear }

test "a left arrow makes a quarter turn clockwise to point up" {
  halfway = clicked(left(), [(0ms, up())], linear).at(150ms)
  expect has_corner(halfway, 6.34, 6.34) and matches(halfway, turned(left(), 45.0))
  expect has_corner(clicked(left(), [(0ms, up())]).at(75ms), 4.24, 10.06)
}

test "left and right arrows swing to and fro, at any limit and however they're listed" {
  above = has_corner(clicked(left(), [(0ms, right())], linear).at(150ms), 12.0, 4.0)
  expected = turned(left(), if above { 90.0 } else { -90.0 })
  options = Options { ..linear, max_points: each(9, 1024) }
  var rng = random.new(u64(each(0..20)))
  for (from, to) in [(left(), right()), (right(), left())] {
    button = clicked(relisted(from, edit rng), [(0ms, relisted(to, edit rng))], options)
    expect matches(button.at(150ms), expected)
  }
}

test "a triangle and a bar turn as one body" {
  from = solid([ring([(6.0, 6.0), (14.5, 12.0), (6.0, 18.0)]), box(16.0, 6.0, 18.0, 18.0)])
  to = solid([ring([(18.0, 6.0), (9.5, 12.0), (18.0, 18.0)]), box(6.0, 6.0, 8.0, 18.0)])
  halfway = clicked(from, [(0ms, to)], linear).at(150ms)
  expect matches(halfway, turned(from, 90.0)) or matches(halfway, turned(from, -90.0))
}

test "a square turns and shrinks in proportion" {
  halfway = clicked(stop(), [(0ms, turned(stop(), 30.0, 0.5))], linear).at(150ms)
  expect matches(halfway, turned(stop(), 15.0, 0.75))
}

test "with turning off, or with no turned copy, the frames are those of a blend" {
  (from, to, turning) = each(
    (stop(), turned(stop(), 30.0, 0.5), false),
    (left(), right(), false),
    (play(), pause(), true),
    (check(), with_each_point(check(), point => Point { ..point, x: 24.0 - point.x }), true),
  )

  button = clicked(from, [(0ms, to)], Options { ..linear, turning, duration: 4s })
  for second in 1..4 {
    expect button.at(second * 1s) == blend(from, to).at(F64(second) / 4.0)
  }
}

fn bracket() -> Icon {
  solid([ring([(5.0, 10.0), (7.0, 10.0), (7.0, 7.0), (10.0, 7.0), (10.0, 5.0), (5.0, 5.0)])])
}

test "a bracket turns alone, while a square changes as it does with turning off" {
  from = both(solid([box(14.0, 14.0, 20.0, 20.0)]), bracket())
  to = solid([
    ring([(8.0, 8.0), (5.0, 8.0), (5.0, 10.0), (10.0, 10.0), (10.0, 5.0), (8.0, 5.0)]),
    ring([(14.0, 14.0), (20.0, 17.0), (14.0, 20.0)]),
  ])

  halfway = clicked(from, [(0ms, to)], linear).at(150ms)
  expect has_corner(halfway, 10.0, 5.0) != has_corner(halfway, 5.0, 10.0)
  square = clicked(from, [(0ms, to)], Options { ..linear, turning: false }).at(150ms).pieces[1]
  expect halfway.pieces.has(square)

  // `turned` works about (12, 12), and the pivot is (7.5, 7.5).
  poses = [90.0, -90.0].map(degrees => slid(turned(slid(bracket(), 4.5, 4.5), degrees), -4.5, -4.5))
  expect poses.any(pose => matches(halfway, both(Icon { pieces: [square] }, pose)))
  expect matches(clicked(to, [(0ms, from)], linear).at(150ms), halfway)
}

test "two pieces turn by angles of their own, with the whole limit in use" {
  (from, to) = (with_aside(left(), left()), with_aside(up(), turned(left(), -40.0)))
  halfway = clicked(from, [(0ms, to)], Options { ..linear, max_points: 18 }).at(150ms)
  expect matches(halfway, with_aside(turned(left(), 45.0), turned(left(), -20.0)))
}

test "a piece doesn't turn without its holes, or if it splits" {
  holed = Icon { pieces: [Piece { ..play().pieces[0], holes: [box(10.0, 11.0, 12.0, 13.0)] }] }
  tilted = Icon {
    pieces: [Piece { ..turned(play(), 20.0).pieces[0], holes: holed.pieces[0].holes }],
  }

  (from, to) = each((holed, tilted), (stop(), grid()), (grid(), stop()))
  expect clicked(from, [(0ms, to)], linear).at(150ms) == blend(from, to).at(0.5)
}

test "a piece that turns alone takes the whole duration, however tight the limit" {
  circle = solid([round(12.0, 12.0, 10.0, 36)])
  options = Options { ..linear, max_points: 9 + each(1024, 60, 44, 40) }
  button = clicked(with_aside(left(), circle), [(0ms, with_aside(up(), donut()))], options)
  plain = Options { ..options, max_points: options.max_points - 9, turning: false }
  others = clicked(with_aside(solid([]), circle), [(0ms, with_aside(solid([]), donut()))], plain)
  for ms in 1..300 by 13 {
    (arrow, rest) = sides(button.at(ms * 1ms))
    expect matches(arrow, turned(left(), 0.3 * F64(ms))) and rest == others.at(ms * 1ms)
  }
}

// A random icon whose rings have too many corners to be copies of another's by chance.
fn one_of_a_kind(edit rng: random.Rng) -> Icon {
  solid(List.filled_by(1 + rng.below(3), _ => {
    center = Point { x: rng.float(), y: rng.float() } * 24.0
    round(0.0, 0.0, 8.0, 8).map(point => center + point * (0.2 + rng.float()))
  }))
}

test "if nothing is a turned copy, turning changes no frame, whatever the clicks" (seed: u64) {
  var rng = random.new(seed)
  options = Options { tolerance: rng.float().powi(3), max_points: 24 + rng.below(60) }
  first = one_of_a_kind(edit rng)
  var button = Morph.new(first, options), now = 0s
  var plain = Morph.new(first, Options { ..options, turning: false })
  for _ in 0..6 {
    icon = one_of_a_kind(edit rng)
    button.go_to(icon, now)
    plain.go_to(icon, now)
    for ms in 1..300 by 37 { expect button.at(now + ms * 1ms) == plain.at(now + ms * 1ms) }
    now += rng.below(330) * 1ms
  }
}

test "how turned copies are listed changes no frame, even in a tie" (seed: u64) {
  var rng = random.new(seed)
  body = [doodle(edit rng), pause(), donut(), grid()][rng.below(4)]
  extras = [solid([]), play(), stop()]
  var button = Morph.new(body), twin = Morph.new(relisted(body, edit rng)), now = 0s
  for _ in 0..6 {
    icon = with_aside(turned(body, 45.0 * F64(rng.below(8))), extras[rng.below(3)])
    button.go_to(icon, now)
    twin.go_to(relisted(icon, edit rng), now)
    if button.is_moving(now + 100ms) { expect twin.at(now + 100ms) == button.at(now + 100ms) }
    now += rng.below(5) * 75ms
  }
}
