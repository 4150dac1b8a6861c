// Pieces that lie over each other stay the pieces that they are.
import morph { Icon, Options, Piece, Point, Ring, ring }
import random
import ../demo/icons { play, star, stop }
import ../engine/geometry { Bounds }
import ../engine/samples { both, box, relisted, round, slid, solid, with_each_point }
import ../engine/screen { shows, stray }
import ./buttons { clicked, frames }

fn bars() -> Icon {
  solid([
    ring([(5.0, 6.5), (6.5, 5.0), (19.0, 17.5), (17.5, 19.0)]),
    ring([(17.5, 5.0), (19.0, 6.5), (6.5, 19.0), (5.0, 17.5)]),
  ])
}

test "an × stays still as it gains or loses a badge" {
  badged = both(bars(), solid([box(20.0, 0.0, 23.0, 3.0)]))
  (from, to) = each((bars(), badged), (badged, bars()))
  button = clicked(from, [(0ms, to)], Options { turning: each(true, false) })
  expect frames(button, 0ms).all(frame => shows(frame, bars()))
}

test "one bar of an × stays still while the other grows" {
  bar = Icon { pieces: [bars().pieces[each(0, 1)]] }
  button = clicked(bar, [(0ms, bars())], Options { turning: each(true, false) })
  expect frames(button, 0ms).all(frame => shows(frame, bar))
}

test "an × slides with turning off" {
  button = clicked(bars(), [(0ms, slid(bars(), 1.0, 0.0))], Options { turning: false })
  expect shows(button.at(150ms), slid(bars(), 0.5, 0.0))
}

test "an × that's taken back at 20ms goes straight home" {
  button = clicked(bars(), [(0ms, stop()), (20ms, bars())])
  for frame in frames(button, 20ms) { expect stray(frame, bars()) <= 0.2 }
}

test "an × that's taken back before halfway never strays farther than it had" {
  (away, turning) = (each(stop(), play(), star()), each(true, false))
  for ms in 5..150 by 10 {
    button = clicked(bars(), [(0ms, away), (ms * 1ms, bars())], Options { turning })
    farthest = stray(button.at(ms * 1ms), bars())
    for frame in frames(button, ms * 1ms) { expect stray(frame, bars()) <= farthest + 0.06 }
  }
}

// Returns two to four mirror images and quarter turns of a random ring, which all have the same
// area, and the same box from (2, 2) to (22, 22).
fn look_alikes(edit rng: random.Rng) -> List<Ring> {
  points = round(0.0, 0.0, 1.0, 5 + rng.below(5)).map(point => point * (0.1 + rng.float()))
  bounds = Bounds.of(points)
  square = Bounds { low: Point { x: -10.0, y: -10.0 }, high: Point { x: 10.0, y: 10.0 } }
  fitted = points.map(point => bounds.carry(point, square))
  var images = List<Ring>()
  for (x, y) in [(1.0, 1.0), (1.0, -1.0), (-1.0, 1.0), (-1.0, -1.0)] {
    images.push(fitted.map(point => Point { x: point.x * x, y: point.y * y } + 12.0))
    images.push(fitted.map(point => Point { x: point.y * x, y: point.x * y } + 12.0))
  }

  rng.shuffle(edit images)
  copy images[..2 + rng.below(3)]
}

test "rings in one box each go the short way in a small change" (seed: u64, turning: Bool) {
  var rng = random.new(seed)
  (rings, outline) = (look_alikes(edit rng), box(0.0, 0.0, 24.0, 24.0))
  kinds = [
    solid(rings),
    Icon { pieces: [Piece { outline, holes: rings }] },
    Icon { pieces: rings.map(hole => Piece { outline, holes: [hole] }) },
  ]

  // Unless they're bent a little, the rings tie exactly.
  (icon, bend) = (kinds[rng.below(kinds.size)], 0.04 * F64(rng.below(2)))
  from = with_each_point(icon, point => point + Point { x: rng.float(), y: rng.float() } * bend)
  to = with_each_point(icon, point => point + Point { x: rng.float(), y: rng.float() } * bend)
  (x, y) = (F64(rng.below(3)), rng.float())
  badge = solid([box(40.0, 0.0, 43.0, 3.0)][..rng.below(2)])
  target = both(slid(to, x, y), badge)
  button = clicked(from, [(0ms, relisted(target, edit rng))], Options { turning })
  expect shows(button.at(150ms), slid(icon, x / 2.0, y / 2.0), 0.1)
}
