// Rule 2: the icon never jumps, at any moment of a change.
import morph { Easing, Icon, Morph, Options }
import random
import ../demo/icons { pause, play }
import ../engine/samples { donut, doodle, round, solid, turned }
import ../engine/screen { longest_move, looks_like }

// No point has farther to go than across the icons' square. It has at least half of the duration
// to get there, and smooth easing peaks at one and a half times the average speed.
fn reach(options: Options, time: Duration) -> F64 {
  peak = if options.easing == :smooth { 1.5 } else { 1.0 }
  F64(24.0).hypot(24.0) * 2.0 * peak * time.float_seconds() / options.duration.float_seconds()
}

// Returns a time between two others at which the picture jumps, if there's one. Points that seem to
// move too fast may only have been listed anew, so the picture decides, one microsecond apart.
fn jump_between(button: Morph, from: Duration, to: Duration) -> Duration? {
  (before, after) = (button.at(from), button.at(to))
  allowed = reach(button.options, to - from)
  if longest_move(before, after) is some(distance) and distance <= allowed { return none }
  if to - from <= 1us {
    // A cut that has just opened is an edge of the later frame alone.
    is_smooth = looks_like(before, after, allowed) or looks_like(after, before, allowed)
    return if is_smooth { none } else { to }
  }

  middle = from + (to - from) / 2
  jump_between(button, from, middle) else jump_between(button, middle, to)
}

// Follows a change from its first moving frame until it's at rest. The steps start small, since
// shedding fine detail can take less than a thousandth of the duration.
fn first_jump(button: Morph, start: Duration) -> Duration? {
  var elapsed = 1us
  while elapsed < button.options.duration {
    step = min(elapsed, button.options.duration / 200)
    if jump_between(button, start + elapsed, start + elapsed + step) is some(time) { return time }
    elapsed += step
  }

  none
}

test "no frame jumps, whether the old shape stays whole, sheds detail or vanishes first" {
  circle = solid([round(12.0, 12.0, 10.0, 36)])
  options = Options { easing: each(Easing.all), max_points: each(1024, 60, 48, 44, 40) }
  var button = Morph.new(each(circle, pause()), options)
  button.go_to(donut(), 0s)
  expect first_jump(button, 0s) is none
}

test "no frame jumps after clicks at any time" (seed: u64, easing: Easing) {
  var rng = random.new(seed)
  icons = [play(), pause(), doodle(edit rng), doodle(edit rng)]
  largest = icons.map(icon => icon.point_count()).max() else 0
  duration = (100 + rng.below(900)) * 1ms
  options = Options { duration, easing, max_points: largest + rng.below(30) }
  var button = Morph.new(icons[0], options), now = 0s, chosen = 0
  for _ in 0..3 {
    chosen = (chosen + 1 + rng.below(icons.size - 1)) % icons.size
    before = button.at(now)
    button.go_to(icons[chosen], now)
    expect looks_like(before, button.at(now + 1us), options.tolerance + reach(options, 1us))
    expect first_jump(button, now) is none
    now += duration * rng.below(110) / 100
  }
}

test "no frame jumps as pieces turn, together or alone" (seed: u64, easing: Easing) {
  var rng = random.new(seed)
  (body, extras) = (doodle(edit rng), [solid([]), play(), pause()])
  options = Options { easing, max_points: body.point_count() + 8 + rng.below(8) }
  var button = Morph.new(body, options), now = 0s
  for _ in 0..3 {
    turned_body = turned(body, rng.float() * 360.0, 0.3 + rng.float() * 0.4)
    before = button.at(now)
    button.go_to(Icon { pieces: turned_body.pieces + extras[rng.below(3)].pieces }, now)
    expect looks_like(before, button.at(now + 1us), options.tolerance + reach(options, 1us))
    expect first_jump(button, now) is none
    now += rng.below(330) * 1ms
  }
}
