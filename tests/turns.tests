// What turns, and how, in the frames that a caller gets.
import morph { Easing, Icon, Morph, Options, Piece, Point, ring }
import random
import ../demo/icons { check, grid, left, pause, play, right, stop, up }
import ../engine/canonical { canonical }
import ../engine/samples {
  blend, both, box, donut, doodle, relisted, round, slid, solid, turned, with_each_point,
}
import ../engine/screen { all_points, has_corner, is_near, matches, spans }
import ../engine/simplify { simplify }
import ./buttons { clicked, linear }

test "left turns a quarter clockwise to up" {
  halfway = clicked(left(), [(0ms, up())], linear).at(150ms)
  expect has_corner(halfway, 6.34, 6.34) and matches(halfway, turned(left(), 45.0))
  expect has_corner(clicked(left(), [(0ms, up())]).at(75ms), 4.24, 10.06)
}

test "left and right swing to and fro, at any limit and however they're listed" {
  above = has_corner(clicked(left(), [(0ms, right())], linear).at(150ms), 12.0, 4.0)
  expected = turned(left(), if above { 90.0 } else { -90.0 })
  options = Options { ..linear, max_points: each(9, 1024) }
  var rng = random.new(u64(each(0..20)))
  for (from, to) in [(left(), right()), (right(), left())] {
    button = clicked(relisted(from, edit rng), [(0ms, relisted(to, edit rng))], options)
    expect matches(button.at(150ms), expected)
  }
}

test "a redirected arrow turns on from where it is, by the smallest angle" {
  (target, x, y) = each((right(), 14.07, 4.27), (left(), 4.27, 9.93))
  var button = clicked(left(), [(0ms, up())], linear)
  button.go_to(target, 100ms)
  expect has_corner(button.at(250ms), x, y)
}

test "an arrow that's redirected to something else changes from what's visible" {
  var button = clicked(left(), [(0ms, up())], Options { ..linear, tolerance: 0.0 })
  visible = button.at(100ms)
  button.go_to(pause(), 100ms)
  expect button.at(250ms) == blend(visible, pause()).at(0.5)
}

test "a disc with an arrow for a hole keeps its shape through a dozen clicks" (seed: u64) {
  var rng = random.new(seed)
  discs = [left(), up(), right()].map(arrow => Icon {
    pieces: [Piece { outline: round(12.0, 12.0, 10.0, 200), holes: [arrow.pieces[0].outline] }],
  })

  var button = Morph.new(discs[0], linear), chosen = 0
  for click in 0..12 {
    chosen = (chosen + 1 + rng.below(2)) % 3
    button.go_to(discs[chosen], click * 70ms)
    for ms in 10..=70 by 20 {
      frame = button.at(click * 70ms + ms * 1ms)
      expect frame.point_count() == 209
      expect frame.pieces[0].outline.all(point => (point - 12.0).length().is_near(10.0, 0.02))
      expect is_near(spans(frame.pieces[0].holes[0]), spans(left().pieces[0].outline), 0.02)
    }
  }
}

test "a triangle and a bar turn as one body" {
  from = solid([ring([(6.0, 6.0), (14.5, 12.0), (6.0, 18.0)]), box(16.0, 6.0, 18.0, 18.0)])
  to = solid([ring([(18.0, 6.0), (9.5, 12.0), (18.0, 18.0)]), box(6.0, 6.0, 8.0, 18.0)])
  halfway = clicked(from, [(0ms, to)], linear).at(150ms)
  expect matches(halfway, turned(from, 90.0)) or matches(halfway, turned(from, -90.0))
}

test "a square turns and shrinks in proportion" {
  halfway = clicked(stop(), [(0ms, turned(stop(), 30.0, 0.5))], linear).at(150ms)
  expect matches(halfway, turned(stop(), 15.0, 0.75))
}

test "with turning off, or with no turned copy, the frames are those of a blend" {
  (from, to, turning) = each(
    (stop(), turned(stop(), 30.0, 0.5), false),
    (left(), right(), false),
    (play(), pause(), true),
    (check(), with_each_point(check(), point => Point { ..point, x: 24.0 - point.x }), true),
  )

  button = clicked(from, [(0ms, to)], Options { ..linear, turning, duration: 4s })
  for second in 1..4 {
    expect button.at(second * 1s) == blend(from, to).at(F64(second) / 4.0)
  }
}

// Returns the distances between all of an icon's corners, as shares of the longest.
fn proportions(icon: Icon) -> List<F64> {
  all = spans(all_points(icon))
  all.map(span => span / all[all.size - 1])
}

fn any_copy(icon: Icon, edit rng: random.Rng) -> Icon {
  shift = Point { x: rng.float(), y: rng.float() } * 10.0
  relisted(turned(icon, rng.float() * 360.0, 0.3 + rng.float(), shift), edit rng)
}

test "a body keeps its shape, however it's redirected among its copies" (
  seed: u64,
  easing: Easing,
) {
  var rng = random.new(seed)

  // Its dents, its hole and its second piece are all finer than the tolerance.
  rough = Piece { outline: round(9.0, 9.0, 6.0, 14, dent: 0.95), holes: [box(7.0, 7.0, 7.1, 7.2)] }
  icon = Icon { pieces: [rough, Piece { outline: box(20.0, 3.0, 20.2, 3.1) }] + left().pieces }
  options = Options { easing, tolerance: 1.0, max_points: icon.point_count() }
  var button = Morph.new(icon, options), now = 0s
  for _ in 0..12 {
    target = any_copy(icon, edit rng)
    button.go_to(target, now)
    expect button.at(now + 300ms) == target
    now += (1 + rng.below(320)) * 1ms
    expect is_near(proportions(button.at(now)), proportions(icon), 1e-9)
  }
}

fn bracket() -> Icon {
  solid([ring([(5.0, 10.0), (7.0, 10.0), (7.0, 7.0), (10.0, 7.0), (10.0, 5.0), (5.0, 5.0)])])
}

test "a bracket turns alone, while a square changes as it does with turning off" {
  from = both(solid([box(14.0, 14.0, 20.0, 20.0)]), bracket())
  to = solid([
    ring([(8.0, 8.0), (5.0, 8.0), (5.0, 10.0), (10.0, 10.0), (10.0, 5.0), (8.0, 5.0)]),
    ring([(14.0, 14.0), (20.0, 17.0), (14.0, 20.0)]),
  ])

  halfway = clicked(from, [(0ms, to)], linear).at(150ms)
  expect has_corner(halfway, 10.0, 5.0) != has_corner(halfway, 5.0, 10.0)
  square = clicked(from, [(0ms, to)], Options { ..linear, turning: false }).at(150ms).pieces[1]
  expect halfway.pieces.has(square)

  // `turned` works about (12, 12), and the pivot is (7.5, 7.5).
  poses = [90.0, -90.0].map(degrees => slid(turned(slid(bracket(), 4.5, 4.5), degrees), -4.5, -4.5))
  expect poses.any(pose => matches(halfway, both(Icon { pieces: [square] }, pose)))
  expect matches(clicked(to, [(0ms, from)], linear).at(150ms), halfway)
}

fn with_aside(icon: Icon, other: Icon) -> Icon { both(icon, slid(other, 40.0, 0.0)) }

// Returns the two icons that `with_aside` put together.
fn sides(frame: Icon) -> (Icon, Icon) {
  (
    Icon { pieces: frame.pieces.filter(piece => piece.outline[0].x < 32.0) },
    Icon { pieces: frame.pieces.filter(piece => piece.outline[0].x >= 32.0) },
  )
}

test "two pieces turn by angles of their own, with the whole limit in use" {
  (from, to) = (with_aside(left(), left()), with_aside(up(), turned(left(), -40.0)))
  halfway = clicked(from, [(0ms, to)], Options { ..linear, max_points: 18 }).at(150ms)
  expect matches(halfway, with_aside(turned(left(), 45.0), turned(left(), -20.0)))
}

test "a piece doesn't turn without its holes, or if it splits" {
  holed = Icon { pieces: [Piece { ..play().pieces[0], holes: [box(10.0, 11.0, 12.0, 13.0)] }] }
  tilted = Icon {
    pieces: [Piece { ..turned(play(), 20.0).pieces[0], holes: holed.pieces[0].holes }],
  }

  (from, to) = each((holed, tilted), (stop(), grid()), (grid(), stop()))
  expect clicked(from, [(0ms, to)], linear).at(150ms) == blend(from, to).at(0.5)
}

test "a piece that turns alone takes the whole duration, however tight the limit" {
  circle = solid([round(12.0, 12.0, 10.0, 36)])
  options = Options { ..linear, max_points: 9 + each(1024, 60, 44, 40) }
  button = clicked(with_aside(left(), circle), [(0ms, with_aside(up(), donut()))], options)
  plain = Options { ..options, max_points: options.max_points - 9, turning: false }
  others = clicked(with_aside(solid([]), circle), [(0ms, with_aside(solid([]), donut()))], plain)
  for ms in 1..300 by 13 {
    (arrow, rest) = sides(button.at(ms * 1ms))
    expect matches(arrow, turned(left(), 0.3 * F64(ms))) and rest == others.at(ms * 1ms)
  }
}

test "a piece that turns alone keeps its detail, and the others change as ever" (seed: u64) {
  var rng = random.new(seed)
  rough = Icon {
    pieces: [
      Piece { outline: round(12.0, 12.0, 9.0, 14, dent: 0.95), holes: [box(7.0, 7.0, 7.1, 7.2)] },
    ],
  }

  others = [play(), solid([round(12.0, 12.0, 7.0, 30)]), pause()]
  options = Options { ..linear, tolerance: 1.0 }
  var button = Morph.new(with_aside(rough, others[0]), options), now = 0s
  for click in 1..8 {
    target = with_aside(turned(rough, rng.float() * 360.0), others[click % 3])
    visible = button.at(now)
    plain =
      blend(simplify(canonical(visible), if button.is_moving(now) { 1.0 } else { 0.0 }), target)
    button.go_to(relisted(target, edit rng), now)
    (alone, rest) = sides(button.at(now + 150ms))
    expect is_near(proportions(alone), proportions(rough), 1e-9)
    expect matches(rest, sides(plain.at(0.5)).1)
    now += (60 + rng.below(260)) * 1ms
  }
}

test "corners that only floating point tells apart don't stop a turn" (seed: u64) {
  var rng = random.new(seed)

  // This is how a ring closes if it's drawn by sines and cosines. Turning it merges the two or not.
  icon = solid([left().pieces[0].outline + [Point { x: 20.0, y: F64(11.0).nextafter(12.0) }]])
  var button = Morph.new(icon, linear), degrees = 0.0
  for click in 0..8 {
    goal = degrees + 20.0 + rng.float() * 150.0
    button.go_to(turned(icon, goal), click * 150ms)
    degrees = (degrees + goal) / 2.0
    expect matches(button.at((click + 1) * 150ms), turned(left(), degrees))
  }
}

test "a piece that's smaller than the tolerance turns on alone" {
  small = turned(left(), 0.0, 0.04)
  var button = clicked(
    with_aside(small, play()),
    [(0ms, with_aside(turned(small, 90.0), stop()))],
    Options { ..linear, tolerance: 1.0 },
  )

  button.go_to(with_aside(turned(small, 180.0), each(play(), pause())), 100ms)
  expect matches(sides(button.at(250ms)).0, turned(small, 105.0))
}

test "rounded copies go on turning, and stay as alike as they were" (seed: u64) {
  var rng = random.new(seed)
  icon = [left(), check(), solid([round(12.0, 12.0, 9.0, 16, dent: 0.6)])][rng.below(3)]
  options = Options { max_points: icon.point_count() }
  var button = Morph.new(icon, options), now = 0s
  for _ in 0..30 {
    // Any two of these are within 0.5% of each other.
    rounded = with_each_point(icon, p => p + Point { x: rng.float(), y: rng.float() } * 0.06)
    button.go_to(any_copy(rounded, edit rng), now)
    now += (1 + rng.below(200)) * 1ms
    expect is_near(proportions(button.at(now)), proportions(icon), 0.01)
  }
}

// A random icon whose rings have too many corners to be copies of another's by chance.
fn one_of_a_kind(edit rng: random.Rng) -> Icon {
  solid(List.filled_by(1 + rng.below(3), _ => {
    center = Point { x: rng.float(), y: rng.float() } * 24.0
    round(0.0, 0.0, 8.0, 8).map(point => center + point * (0.2 + rng.float()))
  }))
}

test "if nothing is a turned copy, turning changes no frame, whatever the clicks" (seed: u64) {
  var rng = random.new(seed)
  options = Options { tolerance: rng.float().powi(3), max_points: 24 + rng.below(60) }
  first = one_of_a_kind(edit rng)
  var button = Morph.new(first, options), now = 0s
  var plain = Morph.new(first, Options { ..options, turning: false })
  for _ in 0..6 {
    icon = one_of_a_kind(edit rng)
    button.go_to(icon, now)
    plain.go_to(icon, now)
    for ms in 1..300 by 37 { expect button.at(now + ms * 1ms) == plain.at(now + ms * 1ms) }
    now += rng.below(330) * 1ms
  }
}

test "how turned copies are listed changes no frame, even in a tie" (seed: u64) {
  var rng = random.new(seed)
  body = [doodle(edit rng), pause(), donut(), grid()][rng.below(4)]
  extras = [solid([]), play(), stop()]
  var button = Morph.new(body), twin = Morph.new(relisted(body, edit rng)), now = 0s
  for _ in 0..6 {
    icon = with_aside(turned(body, 45.0 * F64(rng.below(8))), extras[rng.below(3)])
    button.go_to(icon, now)
    twin.go_to(relisted(icon, edit rng), now)
    if button.is_moving(now + 100ms) { expect twin.at(now + 100ms) == button.at(now + 100ms) }
    now += rng.below(5) * 75ms
  }
}

test "a shape that's only nearly symmetric goes on turning, whichever fit it takes" (seed: u64) {
  var rng = random.new(seed)
  squash = 1.0 - 0.15 * rng.float()
  icon = with_each_point(solid([round(12.0, 12.0, 10.0, 4 + rng.below(100))]), point => Point {
    ..point,
    y: point.y * squash,
  })

  // A change that didn't turn would have to add points, or drop some as too fine.
  var button = Morph.new(icon, Options { tolerance: 1.0 }), now = 0s
  for _ in 0..20 {
    button.go_to(any_copy(icon, edit rng), now)
    now += (1 + rng.below(200)) * 1ms
    expect button.at(now).point_count() == icon.point_count()
  }
}
