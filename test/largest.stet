// Runs five checks on the largest icons that the default options allow.
import math { tau }
import morph { Icon, Morph, Options, Piece, Point, Ring }
import random

const limit = Options {}.max_points

fn flower(center: Point, radius: F64, points: Size, petals: F64) -> Ring {
  List.filled_by(points, i => {
    angle = tau * F64(i) / F64(points)
    center
      + Point { x: angle.cos(), y: angle.sin() } * radius * (1.0 + 0.3 * (angle * petals).sin())
  })
}

fn specks(count: Size, edit rng: random.Rng) -> List<Ring> {
  List.filled_by(
    count,
    _ => flower(Point { x: rng.float(), y: rng.float() } * 8.0 - 4.0, 0.1, 3, 1.0),
  )
}

fn turned(icon: Icon, angle: F64) -> Icon {
  spin = Point { x: angle.cos(), y: angle.sin() }
  Icon {
    pieces: icon.pieces.map(piece => Piece {
      outline: piece.outline.map(point => point.rotate(spin)),
      holes: piece.holes.map(hole => hole.map(point => point.rotate(spin))),
    }),
  }
}

fn speckled(edit rng: random.Rng) -> Icon {
  Icon { pieces: specks(limit / 3, edit rng).map(outline => Piece { outline }) }
}

// Starts a change, and keeps the longest time that one has taken to plan.
fn timed_go_to(edit button: Morph, icon: Icon, now: Duration, edit slowest: Duration) {
  began = Clock.monotonic()
  button.go_to(icon, now)
  slowest = max(slowest, Clock.monotonic() - began)
}

// Clicks at any time stay within the limit, and the icon then comes to rest.
fn check_interruptions(icons: [Icon], edit rng: random.Rng, edit slowest: Duration) {
  var button = Morph.new(icons[0]), now = 0s
  for _ in 0..100 {
    timed_go_to(edit button, icons[rng.below(icons.size)], now, edit slowest)
    now += rng.below(300) * 1ms
    if button.at(now).point_count() > limit { panic("a frame has too many points") }
  }

  if button.at(now + 300ms) != button.target { panic("the icon didn't come to rest") }
}

// Among its own turned copies, an icon neither gains nor sheds a point.
fn check_turns(icon: Icon, edit rng: random.Rng, edit slowest: Duration) {
  var dial = Morph.new(icon)
  for click in 0..20 {
    timed_go_to(edit dial, turned(icon, rng.float() * tau), click * 70ms, edit slowest)
    if dial.at((click + 1) * 70ms).point_count() != icon.point_count() { panic("it didn't turn") }
  }
}

// Hundreds of pieces in mid-turn each go on to a copy, wherever that is.
fn check_redirections(dust: Icon, edit rng: random.Rng, edit slowest: Duration) {
  var swarm = Morph.new(dust)
  swarm.go_to(turned(dust, 1.0), 0ms)
  for click in 1..6 {
    target = speckled(edit rng)
    timed_go_to(edit swarm, turned(target, rng.float() * tau), click * 70ms, edit slowest)
    if swarm.at((click + 1) * 70ms).point_count() != target.point_count() { panic("some melted") }
  }
}

// Half of the limit stays still, while the other half has no room to spare.
fn check_still_piece(kept: Piece, dust: Icon) {
  wavy = flower(Point { x: 30.0, y: 0.0 }, 9.0, limit / 2, 5.0)
  var badged = Morph.new(Icon { pieces: [kept, Piece { outline: wavy }] })
  badged.go_to(Icon { pieces: [kept] + dust.pieces[..limit / 6] }, 0ms)
  if not badged.at(150ms).pieces.any(piece => kept.outline.all(at => piece.outline.has(at))) {
    panic("a piece that's in both icons moved")
  }
}

// A change that's taken back is over as quickly as it went.
fn check_quick_return(home: Icon, away: Icon, edit slowest: Duration) {
  var brushed = Morph.new(home, Options { quick_returns: true })
  brushed.go_to(away, 0ms)
  timed_go_to(edit brushed, home, 60ms, edit slowest)
  if brushed.at(90ms).point_count() > limit { panic("a frame has too many points") }
  if brushed.is_moving(120ms) or brushed.at(120ms) != home { panic("the icon isn't home") }
}

fn main() {
  var rng = random.new(1), slowest = 0s
  smooth = Piece { outline: flower(Point.zero(), 9.0, limit, 5.0) }
  frilly = Piece { outline: flower(Point.zero(), 9.0, limit / 2, 80.0) }
  dust = speckled(edit rng)
  sieve = Piece {
    outline: flower(Point.zero(), 9.0, 4, 0.0),
    holes: specks((limit - 4) / 3, edit rng),
  }

  icons = [Icon { pieces: [smooth] }, Icon { pieces: [frilly] }, dust, Icon { pieces: [sieve] }]
  check_interruptions(icons, edit rng, edit slowest)
  for icon in icons { check_turns(icon, edit rng, edit slowest) }
  check_redirections(dust, edit rng, edit slowest)
  check_still_piece(frilly, dust)
  for i, home in icons {
    check_quick_return(home, icons[(i + 1) % icons.size], edit slowest)
  }

  Console.print("The slowest change took {slowest} to plan.")
}
