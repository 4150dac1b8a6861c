import random
import ./demo/icons { pause, play }
import ./engine/geometry { Bounds }
import ./engine/samples { box, donut, doodle, relisted, round, solid }
import ./engine/screen { all_points, looks_like }

expect Options {} == Options {
  duration: 300ms,
  easing: :smooth,
  tolerance: 0.01,
  max_points: 1024,
  turning: true,
  quick_returns: false,
}

test "at rest, the output is the icon as it was supplied" {
  // This runs backward, has a point along an edge, and repeats its first point.
  untidy = solid([ring([(9.0, 9.0), (9.0, 1.0), (5.0, 1.0), (1.0, 1.0), (9.0, 9.0)])])
  var button = Morph.new(untidy)
  expect button.at(0s) == untidy and not button.is_moving(0s)

  button.go_to(pause(), 1s)
  expect button.is_moving(1299ms) and button.at(1299ms) != pause()
  expect not button.is_moving(1300ms) and button.at(1300ms) == pause()

  button.go_to(untidy, 2s)
  expect button.at(each(2300ms, 1_000_000h)) == untidy
}

test "easing decides how far a piece has gone" {
  (easing, left) = each((Easing.linear, 8.0), (Easing.smooth, 5.0))
  var slider = Morph.new(solid([box(0.0, 0.0, 4.0, 4.0)]), Options { duration: 4s, easing })
  slider.go_to(solid([box(32.0, 0.0, 36.0, 4.0)]), -1s)
  expect Bounds.of(slider.at(0s).pieces[0].outline).low.x == left
}

test "asking again for the same icon doesn't restart the change" {
  var button = Morph.new(play())
  button.go_to(pause(), 0s)
  expected = button.at(200ms)
  button.go_to(pause(), 100ms)
  expect button.at(200ms) == expected and not button.is_moving(300ms)
}

test "asking again for another listing of the icon doesn't restart the change" {
  var button = Morph.new(play())
  button.go_to(pause(), 0s)
  expected = button.at(250ms)
  backward = solid(pause().pieces.map(piece => piece.outline.reversed()))
  button.go_to(backward, 200ms)
  expect button.at(250ms) == expected and not button.is_moving(300ms)
  expect button.at(300ms) == backward

  // At rest, the new listing is shown at once.
  button.go_to(pause(), 1s)
  expect not button.is_moving(1s) and button.at(1s) == pause()
}

test "an icon that differs by one point, hole or piece does start a change" {
  (square, hole) = (box(0.0, 0.0, 8.0, 8.0), box(2.0, 2.0, 4.0, 4.0))
  var button = Morph.new(Icon { pieces: [Piece { outline: square, holes: [hole] }] })
  pieces: List<Piece> = each(
    [Piece { outline: square[1..] + [Point { x: 0.0, y: 1e-9 }], holes: [hole] }],
    [Piece { outline: [0, 2, 1, 3].map(i => square[i]), holes: [hole] }],
    [Piece { outline: square, holes: [box(2.0, 2.0, 4.0, 5.0)] }],
    [Piece { outline: square }],
    [Piece { outline: square }, Piece { outline: hole }],
  )

  button.go_to(Icon { pieces }, 0s)
  expect button.is_moving(299ms)
}

test "listing each icon afresh at every click changes no frame" (seed: u64) {
  var rng = random.new(seed)
  icons = [play(), pause(), donut(), doodle(edit rng)]
  largest = icons.map(icon => icon.point_count()).max() else 0
  options = Options { max_points: largest + rng.below(60) }
  var button = Morph.new(icons[0], options)
  var twin = Morph.new(relisted(icons[0], edit rng), options), now = 0s
  for _ in 0..8 {
    // This is often the icon that's already the target.
    icon = icons[rng.below(icons.size)]
    listing = relisted(icon, edit rng)
    button.go_to(icon, now)
    twin.go_to(listing, now)
    for ms in 1..=301 by 50 {
      time = now + ms * 1ms
      expect twin.is_moving(time) == button.is_moving(time)
      expect twin.at(time) == if button.is_moving(time) { button.at(time) } else { listing }
    }

    now += rng.below(330) * 1ms
  }
}

test "with no duration, icons are swapped at once" {
  var button = Morph.new(play(), Options { duration: 0s })
  button.go_to(pause(), 1s)
  expect button.at(1s) == pause()
}

test "a time before the last change shows where that change began" {
  var button = Morph.new(play())
  button.go_to(pause(), 0s)
  button.go_to(donut(), 150ms)
  began = button.at(150ms)
  expect button.at(20ms) == began

  button.go_to(play(), 20ms)
  expect looks_like(began, button.at(20001us), 0.011)
}

test "an icon that's refused changes nothing" {
  options = Options { max_points: 39 }
  expect Morph.new(donut(), options) fails :too_many_points(40, 39)

  var button = Morph.new(play(), options)
  button.go_to(pause(), 0s)
  expected = button.at(200ms)
  expect button.go_to(donut(), 100ms) fails :too_many_points(40, 39)
  expect button.go_to(solid([box(0.0, 0.0, F64.nan(), 1.0)]), 100ms) fails :bad_coordinate(0)
  expect button.at(200ms) == expected and button.target == pause()
}

fn refusal(outlines: [Ring], options: Options = Options {}) -> Text {
  _ = Morph.new(solid(outlines), options) catch problem { return "{problem}" }
  "accepted"
}

test "a refusal names too many points before anything else, and then the first bad piece" {
  not_a_number = ring([(0.0, 0.0), (F64.nan(), 0.0), (0.0, 4.0)])
  line = ring([(0.0, 0.0), (4.0, 4.0)])
  expect refusal([not_a_number, line])
    == "piece 0 has a coordinate that isn't between -1e100 and 1e100"
  expect refusal([line, not_a_number]) == "piece 0 has an outline or a hole of fewer than 3 points"
  expect refusal([not_a_number, line], Options { max_points: 4 })
    == "the icon has 5 points, and max_points is 4"
}

test "a change from rest keeps detail that's finer than the tolerance" {
  circle = solid([round(12.0, 12.0, 10.0, 40)])
  var button = Morph.new(circle, Options { tolerance: 2.0 })
  button.go_to(pause(), 0s)
  expect looks_like(circle, button.at(1us), 1e-6)
}

test "clicks at any time keep every rule" (seed: u64) {
  var rng = random.new(seed)
  icons = [play(), pause(), donut(), doodle(edit rng), doodle(edit rng)]
  largest = icons.map(icon => icon.point_count()).max() else 0
  options = Options { tolerance: rng.float() / 4.0, max_points: largest + rng.below(60) }

  // The twin is given other listings of the same icons.
  others = List.filled_by(icons.size, i => relisted(icons[i], edit rng))
  var button = Morph.new(icons[0], options), twin = Morph.new(others[0], options)
  var now = 0s, chosen = 0
  for _ in 0..8 {
    chosen = (chosen + 1 + rng.below(icons.size - 1)) % icons.size
    if icons[chosen] == button.target { continue }
    before = button.at(now)
    button.go_to(icons[chosen], now)
    twin.go_to(others[chosen], now)
    expect looks_like(before, button.at(now + 1us), options.tolerance + 1e-6)
    expect looks_like(icons[chosen], button.at(now + 299_999us), 1e-6)
    expect button.at(now + 300ms) == icons[chosen]
    for ms in 1..300 by 37 {
      frame = button.at(now + ms * 1ms)
      expect frame.point_count() <= options.max_points
      expect twin.at(now + ms * 1ms) == frame
    }

    now += rng.below(330) * 1ms
  }
}

test "a long run of interruptions stays within the limit, and still looks like an icon" {
  icons = [play(), donut(), pause(), solid([round(12.0, 12.0, 11.0, 10, dent: 0.4)])]
  options = Options { tolerance: each(0.0, 0.01), max_points: 100 }
  var button = Morph.new(icons[3], options), now = 0s
  for click in 0..200 {
    button.go_to(icons[click % 4], now)
    now += (10 + click * 7 % 90) * 1ms
    frame = button.at(now)
    expect frame.point_count() <= 100
    expect not looks_like(solid([]), frame)
  }
}

test "extreme times and durations give finite frames" {
  longest = Duration.from_ms(Int.max_value())
  times = [0s - longest, 0s, 5ms, longest]
  var button = Morph.new(play(), Options { duration: each(1us, 300ms, longest) })
  button.go_to(pause(), each(times))
  button.go_to(donut(), each(times))
  for time in times {
    expect all_points(button.at(time)).all(point => point.is_finite())
  }
}

test "icons of extreme sizes give finite frames" {
  sizes = [0.0, 5e-324, 1e-160, 1.0, 4e98]
  scaled = [each(sizes), each(sizes)]
  from = solid(pause().pieces.map(piece => piece.outline.map(point => point * scaled[0])))
  to = Icon {
    pieces: donut().pieces.map(piece => Piece {
      outline: piece.outline.map(point => point * -scaled[1]),
      holes: piece.holes.map(hole => hole.map(point => point * -scaled[1])),
    }),
  }

  var button = Morph.new(from, Options { tolerance: 0.0, max_points: each(44, 1024) })
  for click in 0..3 {
    button.go_to(if click % 2 == 0 { to } else { from }, click * 100ms)
    expect button.at(click * 100ms + 50ms).pieces.all(piece => {
      piece.rings().all(points => points.all(point => point.is_finite()))
    })
  }
}
