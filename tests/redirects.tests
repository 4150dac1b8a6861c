// What's turning goes on turning, and keeps its shape, when it's redirected.
import morph { Easing, Icon, Morph, Options, Piece, Point, ring }
import random
import ../demo/icons { check, grid, left, pause, play, radio_off, right, stop, up }
import ../engine/canonical { canonical }
import ../engine/samples {
  blend, both, box, relisted, round, sides, solid, turned, with_aside, with_each_point,
}
import ../engine/screen { all_points, has_corner, is_near, matches, shows, shows_only, spans }
import ../engine/simplify { simplify }
import ./buttons { clicked, linear }

test "a redirected arrow turns on from where it is, by the smallest angle" {
  (target, x, y) = each((right(), 14.07, 4.27), (left(), 4.27, 9.93))
  var button = clicked(left(), [(0ms, up())], linear)
  button.go_to(target, 100ms)
  expect has_corner(button.at(250ms), x, y)
}

test "an arrow that's redirected to something else changes from what's visible" {
  var button = clicked(left(), [(0ms, up())], Options { ..linear, tolerance: 0.0 })
  visible = button.at(100ms)
  button.go_to(pause(), 100ms)
  expect button.at(250ms) == blend(visible, pause()).at(0.5)
}

test "a disc with an arrow for a hole keeps its shape through a dozen clicks" (seed: u64) {
  var rng = random.new(seed)
  discs = [left(), up(), right()].map(arrow => Icon {
    pieces: [Piece { outline: round(12.0, 12.0, 10.0, 200), holes: [arrow.pieces[0].outline] }],
  })

  var button = Morph.new(discs[0], linear), chosen = 0
  for click in 0..12 {
    chosen = (chosen + 1 + rng.below(2)) % 3
    button.go_to(discs[chosen], click * 70ms)
    for ms in 10..=70 by 20 {
      frame = button.at(click * 70ms + ms * 1ms)
      expect frame.point_count() == 209
      expect frame.pieces[0].outline.all(point => (point - 12.0).length().is_near(10.0, 0.02))
      expect is_near(spans(frame.pieces[0].holes[0]), spans(left().pieces[0].outline), 0.02)
    }
  }
}

// Returns the distances between all of an icon's corners, as shares of the longest.
fn proportions(icon: Icon) -> List<F64> {
  all = spans(all_points(icon))
  all.map(span => span / all[all.size - 1])
}

fn any_copy(icon: Icon, edit rng: random.Rng) -> Icon {
  shift = Point { x: rng.float(), y: rng.float() } * 10.0
  relisted(turned(icon, rng.float() * 360.0, 0.3 + rng.float(), shift), edit rng)
}

test "a body keeps its shape, however it's redirected among its copies" (
  seed: u64,
  easing: Easing,
) {
  var rng = random.new(seed)

  // Its dents, its hole and its second piece are all finer than the tolerance.
  rough = Piece { outline: round(9.0, 9.0, 6.0, 14, dent: 0.95), holes: [box(7.0, 7.0, 7.1, 7.2)] }
  icon = Icon { pieces: [rough, Piece { outline: box(20.0, 3.0, 20.2, 3.1) }] + left().pieces }
  options = Options { easing, tolerance: 1.0, max_points: icon.point_count() }
  var button = Morph.new(icon, options), now = 0s
  for _ in 0..12 {
    target = any_copy(icon, edit rng)
    button.go_to(target, now)
    expect button.at(now + 300ms) == target
    now += (1 + rng.below(320)) * 1ms
    expect is_near(proportions(button.at(now)), proportions(icon), 1e-9)
  }
}

test "a shape that's redirected among rounded copies keeps its proportions" (seed: u64) {
  var rng = random.new(seed)
  icon = [left(), check(), solid([round(12.0, 12.0, 9.0, 16, dent: 0.6)])][rng.below(3)]
  options = Options { max_points: icon.point_count() }
  var button = Morph.new(icon, options), now = 0s
  for _ in 0..30 {
    // Any two of these are within 0.5% of each other.
    rounded = with_each_point(icon, p => p + Point { x: rng.float(), y: rng.float() } * 0.06)
    button.go_to(any_copy(rounded, edit rng), now)
    now += (1 + rng.below(200)) * 1ms
    expect is_near(proportions(button.at(now)), proportions(icon), 0.01)
  }
}

test "a shape that's only nearly symmetric goes on turning, whichever fit it takes" (seed: u64) {
  var rng = random.new(seed)
  squash = 1.0 - 0.15 * rng.float()
  icon = with_each_point(solid([round(12.0, 12.0, 10.0, 4 + rng.below(100))]), point => Point {
    ..point,
    y: point.y * squash,
  })

  // A change that didn't turn would have to add points, or drop some as too fine.
  var button = Morph.new(icon, Options { tolerance: 1.0 }), now = 0s
  for _ in 0..20 {
    button.go_to(any_copy(icon, edit rng), now)
    now += (1 + rng.below(200)) * 1ms
    expect button.at(now).point_count() == icon.point_count()
  }
}

test "corners that only floating point tells apart don't stop a turn" (seed: u64) {
  var rng = random.new(seed)

  // This is how a ring closes if it's drawn by sines and cosines. Turning it merges the two or not.
  icon = solid([left().pieces[0].outline + [Point { x: 20.0, y: F64(11.0).nextafter(12.0) }]])
  var button = Morph.new(icon, linear), degrees = 0.0
  for click in 0..8 {
    goal = degrees + 20.0 + rng.float() * 150.0
    button.go_to(turned(icon, goal), click * 150ms)
    degrees = (degrees + goal) / 2.0
    expect matches(button.at((click + 1) * 150ms), turned(left(), degrees))
  }
}

test "a piece that turns alone keeps its detail through clicks, while the others blend" (
  seed: u64,
) {
  var rng = random.new(seed)
  rough = Icon {
    pieces: [
      Piece { outline: round(12.0, 12.0, 9.0, 14, dent: 0.95), holes: [box(7.0, 7.0, 7.1, 7.2)] },
    ],
  }

  others = [play(), solid([round(12.0, 12.0, 7.0, 30)]), pause()]
  options = Options { ..linear, tolerance: 1.0 }
  var button = Morph.new(with_aside(rough, others[0]), options), now = 0s
  for click in 1..8 {
    target = with_aside(turned(rough, rng.float() * 360.0), others[click % 3])
    visible = button.at(now)
    plain =
      blend(simplify(canonical(visible), if button.is_moving(now) { 1.0 } else { 0.0 }), target)
    button.go_to(relisted(target, edit rng), now)
    (alone, rest) = sides(button.at(now + 150ms))
    expect is_near(proportions(alone), proportions(rough), 1e-9)
    expect matches(rest, sides(plain.at(0.5)).1)
    now += (60 + rng.below(260)) * 1ms
  }
}

test "a piece that's smaller than the tolerance turns on alone" {
  small = turned(left(), 0.0, 0.04)
  var button = clicked(
    with_aside(small, play()),
    [(0ms, with_aside(turned(small, 90.0), stop()))],
    Options { ..linear, tolerance: 1.0 },
  )

  button.go_to(with_aside(turned(small, 180.0), each(play(), pause())), 100ms)
  expect matches(sides(button.at(250ms)).0, turned(small, 105.0))
}

// The hands are turned clockwise from 12:00 by so many degrees.
fn clock(hour: F64, minute: F64) -> Icon {
  short = ring([(11.0, 13.0), (11.0, 7.0), (12.0, 6.0), (13.0, 7.0), (13.0, 13.0)])
  long = ring([(11.4, 13.0), (11.4, 4.0), (12.0, 3.0), (12.6, 4.0), (12.6, 13.0)])
  both(turned(solid([short]), hour), turned(solid([long]), minute))
}

test "a clock's hands turn back when their turn is taken back halfway" {
  button = clicked(clock(60.0, 0.0), [(0ms, clock(90.0, 180.0)), (150ms, clock(60.0, 0.0))])
  expect has_corner(button.at(150ms), 17.80, 10.45) and has_corner(button.at(150ms), 21.0, 12.0)
  expect has_corner(button.at(300ms), 17.54, 9.70) and has_corner(button.at(300ms), 18.36, 5.64)
  expect shows(button.at(300ms), clock(67.5, 45.0))
}

test "a clock's hands turn back at whatever moment their turn is taken back" {
  ms = each(1..30) * 10
  clicks = [(0ms, clock(90.0, 180.0)), (ms * 1ms, clock(60.0, 0.0))]
  button = clicked(clock(60.0, 0.0), clicks, linear)
  share = F64(ms) / 300.0 / 2.0
  expect shows(button.at(ms * 1ms + 150ms), clock(60.0 + 30.0 * share, 180.0 * share))
}

test "a clock's hands keep their shapes in a quick return" {
  home = clock(60.0, 0.0)
  button =
    clicked(home, [(0ms, clock(90.0, 180.0)), (150ms, home)], Options { quick_returns: true })
  expect has_corner(button.at(225ms), 17.54, 9.70) and has_corner(button.at(225ms), 18.36, 5.64)
  expect shows_only(button.at(225ms), clock(67.5, 45.0))
  expect button.is_moving(299ms) and not button.is_moving(300ms) and button.at(300ms) == home
}

test "a clock's hands are still in mid-turn after a change that has had no time" {
  home = clock(60.0, 0.0)
  button = clicked(home, [(0ms, clock(90.0, 180.0)), (150ms, stop()), (150ms, home)])
  expect has_corner(button.at(300ms), 17.54, 9.70) and has_corner(button.at(300ms), 18.36, 5.64)
  expect shows_only(button.at(300ms), clock(67.5, 45.0))
}

// Some of these differ only in size, in a hole or by being mirror images, and two are the same.
fn hands() -> List<Piece> {
  flag = ring([(11.5, 13.0), (11.5, 3.0), (15.0, 5.0), (12.5, 6.0), (12.5, 13.0)])
  bar = box(11.0, 4.0, 13.0, 13.0)
  clock(0.0, 0.0).pieces + turned(clock(0.0, 0.0), 0.0, 0.8).pieces + [
    Piece { outline: flag },
    Piece { outline: flag.map(point => Point { ..point, x: 24.0 - point.x }) },
    Piece { outline: bar },
    Piece { outline: bar },
    Piece { outline: bar, holes: [box(11.5, 5.0, 12.5, 6.0)] },
    Piece { outline: bar, holes: [box(11.5, 8.0, 12.5, 9.0)] },
  ]
}

fn turned_piece(piece: Piece, degrees: F64) -> Piece {
  turned(Icon { pieces: [piece] }, degrees).pieces[0]
}

fn has_shape_of(piece: Piece, other: Piece) -> Bool {
  is_near(spans(piece.rings().flat_map(r => r)), spans(other.rings().flat_map(r => r)), 0.06)
}

test "hands that lie over each other keep their shapes, however they're redirected" (seed: u64) {
  var rng = random.new(seed), chosen = hands()
  rng.shuffle(edit chosen)
  chosen.truncate(2 + rng.below(3))

  // They set out well apart, since a change from rest pairs them by place.
  [first, second] = [0.0, 10.0].map(step => Icon {
    pieces: List.filled_by(
      chosen.size,
      i => turned_piece(chosen[i], (90.0 + step) * F64(i) + step),
    ),
  }) else panic("there are two steps")

  var button = clicked(first, [(0ms, second)], Options { tolerance: rng.float().powi(3) }), now = 0s
  extras = [solid([]), solid([]), radio_off(), solid([round(12.0, 8.0, 4.0, 7)])]
  for _ in 0..12 {
    now += rng.below([2, 300, 300][rng.below(3)]) * 1ms
    var target = chosen.map(hand => turned_piece(hand, 360.0 * rng.float()))

    // Some hands are at times sent to just where they are, and still have to go on from there.
    if rng.below(3) == 0 and not chosen.all(hand => has_shape_of(hand, chosen[0])) {
      target.retain(piece => not has_shape_of(piece, chosen[0]))
      target.append(button.at(now).pieces.filter(piece => has_shape_of(piece, chosen[0])))
    }

    button.go_to(relisted(Icon { pieces: target + extras[rng.below(4)].pieces }, edit rng), now)
    frame = button.at(now + 150ms)
    for hand in chosen {
      expect frame.pieces.count(piece => has_shape_of(piece, hand))
        == chosen.count(piece => has_shape_of(piece, hand))
    }
  }
}

test "turning squares still merge, if there aren't enough copies for all of them" {
  button = clicked(grid(), [(0ms, turned(grid(), 20.0)), (150ms, stop())])
  plain = clicked(button.at(150ms), [(150ms, stop())], Options { turning: false })
  expect shows(button.at(300ms), plain.at(300ms))
}

test "hands of extreme sizes are redirected with finite frames" {
  sizes = [5e-324, 1e-300, 1e-160, 1.0, 4e98]
  (first, last) = (each(sizes), each(sizes))
  button = clicked(with_each_point(clock(60.0, 0.0), point => point * first), [
    (0ms, with_each_point(clock(90.0, 180.0), point => point * first)),
    (150ms, with_each_point(clock(60.0, 0.0), point => point * last)),
  ])

  expect all_points(button.at(300ms)).all(point => point.is_finite())
}
