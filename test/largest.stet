// Interrupts changes among the largest icons that the default options allow.
import math { tau }
import morph { Icon, Morph, Options, Piece, Point, Ring }
import random

fn flower(center: Point, radius: F64, points: Size, petals: F64) -> Ring {
  List.filled_by(points, i => {
    angle = tau * F64(i) / F64(points)
    center
      + Point { x: angle.cos(), y: angle.sin() } * radius * (1.0 + 0.3 * (angle * petals).sin())
  })
}

fn specks(count: Size, edit rng: random.Rng) -> List<Ring> {
  List.filled_by(
    count,
    _ => flower(Point { x: rng.float(), y: rng.float() } * 8.0 - 4.0, 0.1, 3, 1.0),
  )
}

fn turned(icon: Icon, angle: F64) -> Icon {
  spin = Point { x: angle.cos(), y: angle.sin() }
  Icon {
    pieces: icon.pieces.map(piece => Piece {
      outline: piece.outline.map(point => point.rotate(spin)),
      holes: piece.holes.map(hole => hole.map(point => point.rotate(spin))),
    }),
  }
}

fn main() {
  var rng = random.new(1)
  limit = Options {}.max_points
  icons = [
    Icon { pieces: [Piece { outline: flower(Point.zero(), 9.0, limit, 5.0) }] },
    Icon { pieces: [Piece { outline: flower(Point.zero(), 9.0, limit / 2, 80.0) }] },
    Icon { pieces: specks(limit / 3, edit rng).map(outline => Piece { outline }) },
    Icon {
      pieces: [
        Piece {
          outline: flower(Point.zero(), 9.0, 4, 0.0),
          holes: specks((limit - 4) / 3, edit rng),
        },
      ],
    },
  ]

  var button = Morph.new(icons[0]), now = 0s, slowest = 0s
  for _ in 0..100 {
    began = Clock.monotonic()
    button.go_to(icons[rng.below(icons.size)], now)
    slowest = max(slowest, Clock.monotonic() - began)
    now += rng.below(300) * 1ms
    if button.at(now).point_count() > limit { panic("a frame has too many points") }
  }

  if button.at(now + 300ms) != button.target { panic("the icon didn't come to rest") }

  // Among its own turned copies, an icon neither gains nor sheds a point.
  for icon in icons {
    var dial = Morph.new(icon)
    for click in 0..20 {
      target = turned(icon, rng.float() * tau)
      began = Clock.monotonic()
      dial.go_to(target, click * 70ms)
      slowest = max(slowest, Clock.monotonic() - began)
      if dial.at((click + 1) * 70ms).point_count() != icon.point_count() { panic("it didn't turn") }
    }
  }

  // Hundreds of pieces in mid-turn each go on to a copy, wherever that is.
  var swarm = Morph.new(icons[2])
  swarm.go_to(turned(icons[2], 1.0), 0ms)
  for click in 1..6 {
    target = Icon { pieces: specks(limit / 3, edit rng).map(outline => Piece { outline }) }
    began = Clock.monotonic()
    swarm.go_to(turned(target, rng.float() * tau), click * 70ms)
    slowest = max(slowest, Clock.monotonic() - began)
    if swarm.at((click + 1) * 70ms).point_count() != target.point_count() { panic("some melted") }
  }

  // Half of the limit stays still, while the other half has no room to spare.
  (kept, wavy) = (icons[1].pieces, flower(Point { x: 30.0, y: 0.0 }, 9.0, limit / 2, 5.0))
  var badged = Morph.new(Icon { pieces: kept + [Piece { outline: wavy }] })
  badged.go_to(Icon { pieces: kept + icons[2].pieces[..limit / 6] }, 0ms)
  if not badged.at(150ms).pieces.any(piece => kept[0].outline.all(at => piece.outline.has(at))) {
    panic("a piece that's in both icons moved")
  }

  // A change that's taken back is over as quickly as it went.
  for i, home in icons {
    var brushed = Morph.new(home, Options { quick_returns: true })
    brushed.go_to(icons[(i + 1) % icons.size], 0ms)
    began = Clock.monotonic()
    brushed.go_to(home, 60ms)
    slowest = max(slowest, Clock.monotonic() - began)
    if brushed.at(90ms).point_count() > limit { panic("a frame has too many points") }
    if brushed.is_moving(120ms) or brushed.at(120ms) != home { panic("the icon isn't home") }
  }

  Console.print("The slowest change took {slowest} to plan.")
}
