// A piece that's the same, and in the same place, in both icons stays still.
import morph { Icon, Morph, Options, Piece, Point, Ring, ring }
import random
import ../demo/icons { left, menu, pause, radio_on, right, stop, up }
import ../engine/canonical { canonical }
import ../engine/geometry { signed_area }
import ../engine/samples { both, box, doodle, relisted, round, slid, solid, tilted_polygon, turned }
import ../engine/screen { matches, shows, shows_only }
import ./buttons { clicked, frames, linear }

test "a square stays still as it loses its underline and gains a badge" {
  underlined = both(stop(), solid([box(3.0, 23.0, 21.0, 25.0)]))
  badged = both(stop(), solid([box(19.0, 0.0, 24.0, 5.0)]))
  var button = clicked(underlined, [(0ms, badged)], Options { turning: each(true, false) })
  expect frames(button, 0ms).all(frame => shows(frame, stop()))

  back = each(100ms, 200ms, 300ms)
  button.go_to(underlined, back)
  expect frames(button, back).all(frame => shows(frame, stop()))
}

test "one bar of a plus stays still while the other shrinks away" {
  (across, upright) = (box(5.0, 11.0, 19.0, 13.0), box(11.0, 5.0, 13.0, 19.0))
  options = Options { turning: each(true, false) }
  button = clicked(solid([across, upright]), [(0ms, solid([across]))], options)
  expect shows_only(button.at(150ms), solid([across, box(11.5, 8.5, 12.5, 15.5)]))
}

test "a square stays still while the point limit makes its underline shrink away first" {
  underlined = both(stop(), solid([box(3.0, 23.0, 21.0, 25.0)]))
  triangles = solid([
    ring([(0.0, 0.0), (4.0, 0.0), (0.0, 4.0)]),
    ring([(20.0, 0.0), (24.0, 0.0), (24.0, 4.0)]),
  ])

  button = clicked(underlined, [(0ms, both(stop(), triangles))], Options { max_points: 10 })
  for ms in 0..=300 {
    frame = button.at(ms * 1ms)
    expect shows(frame, stop(), 0.02) and frame.point_count() <= 10
  }

  expect shows_only(button.at(75ms), both(stop(), solid([box(5.81, 23.31, 18.19, 24.69)])))
  filled = button.at(150ms).pieces.filter(piece => signed_area(piece.outline) != 0.0)
  expect shows_only(Icon { pieces: filled }, stop())
}

test "with turning off, all of a menu slides, though two bars land where others were" {
  button = clicked(menu(), [(0ms, slid(menu(), 0.0, 5.0))], Options { turning: false })
  expect shows(button.at(150ms), slid(menu(), 0.0, 2.5))
}

test "with turning on, a menu that slides by its own spacing keeps two bars still" {
  button = clicked(menu(), [(0ms, slid(menu(), 0.0, 5.0))])
  expect frames(button, 0ms).all(frame => shows(frame, Icon { pieces: menu().pieces[1..] }))
}

fn decoration(edit rng: random.Rng) -> Icon {
  solid(List.filled_by(rng.below(3), _ => {
    (size, corner) = (rng.float(), Point { x: rng.float(), y: rng.float() } * 20.0)
    tilted_polygon(edit rng).map(point => corner + point * size)
  }))
}

test "shared pieces never move, whatever the decorations, clicks and options" (
  seed: u64,
  turning: Bool,
) {
  var rng = random.new(seed)

  // The disc has detail that an interruption could drop.
  disc = solid([round(12.0, 12.0, 8.0, 60)])
  common = [stop(), menu(), radio_on(), disc, doodle(edit rng)][rng.below(5)]
  icons = List.filled_by(3, _ => both(common, decoration(edit rng)))
  largest = icons.map(icon => icon.point_count()).max() else 0
  max_points = largest + [0, 10, 1000][rng.below(3)]
  var button = Morph.new(icons[0], Options { turning, max_points, tolerance: rng.float().powi(3) })
  var now = 0s
  for _ in 0..8 {
    button.go_to(relisted(icons[rng.below(3)], edit rng), now)
    for ms in [1, 150, 299] { expect shows(button.at(now + ms * 1ms), common, 1e-9) }
    now += rng.below([20, 330][rng.below(2)]) * 1ms
  }
}

fn border(hole: Ring = box(1.0, 1.0, 23.0, 23.0)) -> Icon {
  Icon { pieces: [Piece { outline: box(0.0, 0.0, 24.0, 24.0), holes: [hole] }] }
}

fn has_exact_border(frame: Icon) -> Bool {
  canonical(frame).pieces.has(canonical(border()).pieces[0])
}

test "a border that's in both icons stays still, though the whole icon is a turned copy" {
  var button = clicked(both(border(), left()), [(0ms, both(border(), up()))], linear)
  expect matches(button.at(150ms), both(border(), turned(left(), 45.0)))
  expect has_exact_border(button.at(each(1us, 100ms, 299ms)))

  button.go_to(both(border(), right()), 100ms)
  expect matches(button.at(250ms), both(border(), turned(left(), 105.0)))
  expect has_exact_border(button.at(250ms))
}

test "a border that differs by rounding stays still, and one that differs by more turns" {
  // If it turns, the side that ends up thicker is the one that began at the bottom.
  (inset, degrees, hole) =
    each((1.01, 0.0, box(1.005, 1.0, 23.0, 23.0)), (1.04, 45.0, box(1.0, 1.0, 23.0, 22.98)))

  to = both(border(box(inset, 1.0, 23.0, 23.0)), up())
  halfway = clicked(both(border(), left()), [(0ms, to)], linear).at(150ms)
  expect matches(halfway, both(turned(border(hole), degrees), turned(left(), 45.0)))
}

test "beside a still piece, the others turn together, with the whole limit in use" {
  still = solid([each(box(0.0, 0.0, 3.0, 1.0), box(2.0, 2.0, 2.0, 2.0))])
  from = both(still, pause())
  options = Options { ..linear, max_points: 12 }
  halfway = clicked(from, [(0ms, both(still, turned(pause(), 60.0)))], options).at(150ms)
  expect matches(canonical(halfway), canonical(both(still, turned(pause(), 30.0))))
}

test "the whole icon turns if a piece lands where another was, and the rest isn't a copy" {
  // The second square lands where the first was.
  corner = solid([box(2.0, 2.0, 6.0, 6.0), box(2.0, 18.0, 6.0, 22.0)])
  from = both(corner, left())
  expect matches(clicked(from, [(0ms, turned(from, 90.0))], linear).at(150ms), turned(from, 45.0))
}
