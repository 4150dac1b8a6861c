// Pieces that lie over each other stay the pieces that they are.
import morph { Icon, Options, Point, ring }
import ../demo/icons { play, star, stop }
import ../engine/samples { box, solid, with_each_point }
import ../engine/screen { shows, stray }
import ./buttons { clicked, frames }

fn bars() -> Icon {
  solid([
    ring([(5.0, 6.5), (6.5, 5.0), (19.0, 17.5), (17.5, 19.0)]),
    ring([(17.5, 5.0), (19.0, 6.5), (6.5, 19.0), (5.0, 17.5)]),
  ])
}

fn slid(icon: Icon, x: F64, y: F64 = 0.0) -> Icon {
  with_each_point(icon, point => point + Point { x, y })
}

test "an × stays still as it gains or loses a badge" {
  badged = Icon { pieces: bars().pieces + solid([box(20.0, 0.0, 23.0, 3.0)]).pieces }
  (from, to) = each((bars(), badged), (badged, bars()))
  button = clicked(from, [(0ms, to)], Options { turning: each(true, false) })
  expect frames(button, 0ms).all(frame => shows(frame, bars()))
}

test "one bar stays still while the other grows" {
  bar = Icon { pieces: [bars().pieces[each(0, 1)]] }
  button = clicked(bar, [(0ms, bars())], Options { turning: each(true, false) })
  expect frames(button, 0ms).all(frame => shows(frame, bar))
}

test "an × slides with turning off" {
  button = clicked(bars(), [(0ms, slid(bars(), 1.0))], Options { turning: false })
  expect shows(button.at(150ms), slid(bars(), 0.5))
}

test "an × that's taken back at 20ms goes straight home" {
  button = clicked(bars(), [(0ms, stop()), (20ms, bars())])
  for frame in frames(button, 20ms) { expect stray(frame, bars()) <= 0.2 }
}

test "an × that's taken back before halfway never strays farther than it had" {
  (away, turning) = (each(stop(), play(), star()), each(true, false))
  for ms in 5..150 by 10 {
    button = clicked(bars(), [(0ms, away), (ms * 1ms, bars())], Options { turning })
    farthest = stray(button.at(ms * 1ms), bars())
    for frame in frames(button, ms * 1ms) { expect stray(frame, bars()) <= farthest + 0.06 }
  }
}
