// How long a change takes when it's taken back, with quick returns on and off.
import morph { Easing, Icon, Morph, Options, Point, ring }
import random
import ../demo/icons { left, pause, play }
import ../engine/samples { box, doodle, relisted, solid, turned }
import ../engine/screen { all_points, has_corner, has_corners_of }
import ./buttons { clicked, linear }

const quick = Options { ..linear, quick_returns: true }

fn square(left: F64, top: F64) -> Icon { solid([box(left, top, left + 6.0, top + 6.0)]) }

const a = square(0.0, 0.0)
const b = square(12.0, 0.0)
const c = square(0.0, 12.0)

fn is_square_at(frame: Icon, left: F64, top: F64 = 0.0) -> Bool {
  frame.point_count() == 4 and has_corners_of(frame, square(left, top))
}

fn stops_at(button: Morph, time: Duration, icon: Icon) -> Bool {
  button.is_moving(time - 1us) and not button.is_moving(time) and button.at(time) == icon
}

test "an icon that set out 60ms ago is home 60ms later" {
  button = clicked(a, [(0ms, b), (60ms, a)], quick)
  expect is_square_at(button.at(60ms), 2.4) and is_square_at(button.at(90ms), 1.2)
  expect button.is_moving(119ms) and stops_at(button, 120ms, a)
}

test "with quick returns off, the way back takes the whole duration" {
  button = clicked(a, [(0ms, b), (60ms, a)], linear)
  expect is_square_at(button.at(90ms), 2.16) and stops_at(button, 360ms, a)
}

test "a quick return plays smooth easing in full, over its shorter time" {
  button = clicked(a, [(0ms, b), (120ms, a)], Options { quick_returns: true })
  expect is_square_at(button.at(120ms), 4.22) and is_square_at(button.at(150ms), 3.56)
  expect is_square_at(button.at(180ms), 2.11) and stops_at(button, 240ms, a)
}

test "an arrow turns back as quickly as it went" {
  button = clicked(left(), [(0ms, turned(left(), 90.0)), (100ms, left())], quick)
  expect has_corner(button.at(150ms), 4.27, 9.93)
  expect stops_at(button, 200ms, left())
}

test "a return to play, listed backward, goes through the usual shapes" {
  backward = solid([play().pieces[0].outline.reversed()])
  clicks = [(0ms, pause()), (120ms, backward)]
  (button, slow) = (clicked(play(), clicks, quick), clicked(play(), clicks, linear))
  (time, slow_time) = each((150ms, 195ms), (180ms, 270ms), (210ms, 345ms))
  (frame, expected) = (button.at(time), slow.at(slow_time))
  expect frame.point_count() == expected.point_count()
  expect has_corners_of(frame, expected)
  expect stops_at(button, 240ms, backward)
}

test "a change to a third icon takes the usual duration" {
  button = clicked(a, [(0ms, b), (60ms, c)], quick)
  expect is_square_at(button.at(210ms), 1.2, 6.0) and stops_at(button, 360ms, c)
}

test "a change back from rest takes the usual duration" {
  back = each(300ms, 400ms)
  button = clicked(a, [(0ms, b), (back, a)], quick)
  expect is_square_at(button.at(back + 150ms), 6.0) and stops_at(button, back + 300ms, a)
}

test "refused icons and repeated requests don't disturb a return" {
  (out, back) = (clicked(a, [(0ms, b)], quick), clicked(a, [(0ms, b), (60ms, a)], quick))
  var button = clicked(a, [(0ms, b)], quick)
  expect button.go_to(solid([ring([(0.0, 0.0), (6.0, 6.0)])]), 30ms) fails :too_few_points(0)
  button.go_to(b, 40ms)
  for ms in 0..=60 { expect button.at(ms * 1ms) == out.at(ms * 1ms) }

  button.go_to(a, 60ms)
  button.go_to(a, 90ms)
  for ms in 60..=120 { expect button.at(ms * 1ms) == back.at(ms * 1ms) }
  expect stops_at(button, 120ms, a)

  button.go_to(b, 200ms)
  expect stops_at(button, 500ms, b)
}

test "a change to an icon that's only nearly the previous target takes the usual duration" {
  near = each(square(1e-9, 0.0), solid([box(0.0, 0.0, 6.0, 6.0), box(8.0, 8.0, 9.0, 9.0)]))
  expect stops_at(clicked(a, [(0ms, b), (60ms, near)], quick), 360ms, near)
}

test "a change that's taken back before it has moved leaves the icon at rest" {
  back = each(100ms, 40ms)
  button = clicked(a, [(100ms, b), (back, a)], quick)
  expect not button.is_moving(back) and button.at(back) == a
}

test "a return changes only the time, whatever the icons" (seed: u64, easing: Easing) {
  var rng = random.new(seed)
  home = doodle(edit rng)
  away = if rng.below(2) == 0 { pause() } else { turned(home, 1.0 + rng.float() * 358.0) }
  if away == home { return }

  // Each duration is a power of two of seconds, so that equal fractions of them are exactly equal.
  options = Options { duration: 4s, easing, max_points: home.point_count() + 8 + rng.below(40) }
  out = [250ms, 500ms, 1s, 2s][rng.below(4)]
  listing = relisted(home, edit rng)
  clicks = [(0s, away), (out / 2, relisted(away, edit rng)), (out, listing)]
  slow = clicked(home, clicks, options)
  button = clicked(home, clicks, Options { ..options, quick_returns: true })
  for step in 0..=16 {
    expect button.at(out + out * step / 16) == slow.at(out + 250ms * step)
  }

  expect stops_at(button, out * 2, listing) and stops_at(slow, out + 4s, listing)
}

test "a return that's taken back keeps its speed, however soon that is" {
  again = each(60ms, 61ms, 90ms, 119ms)
  button = clicked(a, [(0ms, b), (60ms, a), (again, b)], quick)
  expect stops_at(button, again * 2 + 180ms, b)
  expect is_square_at(button.at(again * 2 + 30ms), 6.0)
}

test "a second brush of the pointer is taken back quickly too" {
  button = clicked(a, [(0ms, b), (60ms, a), (90ms, b), (100ms, a)], quick)
  expect is_square_at(button.at(100ms), 1.6) and stops_at(button, 140ms, a)
}

test "a return to an icon that wasn't reached adds what was left, up to the duration" {
  (back, end) = each((60ms, 300ms), (70ms, 320ms), (120ms, 420ms), (200ms, 500ms))
  expect stops_at(clicked(a, [(0ms, b), (60ms, c), (back, b)], quick), end, b)
}

test "a return to an icon that wasn't reached allows for the way that smooth easing had left" {
  // At 75ms, 27/32 of the way is left. At 225ms, a quarter of the time is left, and less of the
  // way.
  (turn, left) = each((75ms, 253_125us), (225ms, 75ms))
  button = clicked(a, [(0ms, b), (turn, c), (turn + 10ms, b)], Options { quick_returns: true })
  expect stops_at(button, turn + 20ms + left, b)
}

test "going back to the target of two changes ago takes the usual duration" {
  expect stops_at(clicked(a, [(0ms, b), (60ms, c), (70ms, a)], quick), 370ms, a)
}

fn center(icon: Icon) -> Point {
  points = all_points(icon)
  Point { x: points.sum(point => point.x), y: points.sum(point => point.y) } / F64(points.size)
}

// Says whether a square's change, begun at `now`, is on average at most a quarter faster than going
// the whole distance in the usual duration. Smooth easing is up to an eighth ahead of the clock.
fn is_unhurried(button: Morph, visible: Icon, now: Duration, whole: F64) -> Bool {
  share = (center(button.target) - center(visible)).length() / whole
  least = Duration.from_float_seconds(0.3 * share / 1.25) else panic("the share is finite")
  least == 0s or button.is_moving(now + least - 1us)
}

test "a pointer that flickers on an edge never makes the icon hurry" {
  (on, off) = (each(0ms, 1ms, 2ms, 16ms, 100ms), each(0ms, 1ms, 2ms, 16ms, 100ms))
  var button = clicked(a, [(0ms, b)], Options { ..quick, easing: each(Easing.all) })
  var now = each(20ms, 150ms, 280ms)
  for click in 0..600 {
    visible = button.at(now)
    button.go_to(if click % 2 == 0 { a } else { b }, now)
    expect is_unhurried(button, visible, now, 12.0)
    now += if click % 2 == 0 { off } else { on }
  }
}

test "whatever the clicks, only a change that's taken back is shortened, and none hurries" (
  seed: u64,
  easing: Easing,
  quick_returns: Bool,
) {
  var rng = random.new(seed)
  icons = [a, b, c]
  var button = Morph.new(a, Options { easing, quick_returns })
  var target = 0, previous = 0, now = 0s, last_click = 0s
  for _ in 0..60 {
    chosen = if rng.below(3) == 0 { rng.below(3) } else { previous }
    is_taken_back = chosen == previous and button.is_moving(now)
    visible = button.at(now)
    button.go_to(relisted(icons[chosen], edit rng), now)
    if chosen != target {
      expect not button.is_moving(now + 300ms)
      expect is_unhurried(button, visible, now, (center(b) - center(c)).length())
      least = if quick_returns and is_taken_back { now - last_click } else { 300ms }
      expect button.is_moving(now + least - 1us)
      (previous, target, last_click) = (target, chosen, now)
    }

    now += rng.below([2, 20, 330][rng.below(3)]) * 1ms
  }
}

test "extreme times and durations give finite frames, and a return that ends" {
  longest = Duration.from_ms(Int.max_value())
  times = [0s - longest, 0s, 5ms, longest]
  options = Options { duration: each(0s, 1us, 300ms, longest), quick_returns: true }
  last = each(times)
  button = clicked(a, [(each(times), b), (each(times), a), (last, b)], options)
  for time in times {
    expect all_points(button.at(time)).all(point => point.is_finite())
    if time - last >= options.duration { expect button.at(time) == b }
  }
}
