// An outline that crosses itself travels as little as it can, whichever lobe is larger.
import math { tau }
import morph { Icon, Options, Piece, Point, Ring, ring }
import random
import ../demo/icons { play }
import ../engine/samples { box, relisted, solid, turned }
import ../engine/screen { shows, shows_only, stray }
import ./buttons { clicked }

fn hourglass(flare: F64) -> Icon {
  solid([ring([(6.0, 4.0), (18.0, 4.0), (6.0 - flare, 20.0), (18.0 + flare, 20.0)])])
}

fn either_way(icon: Icon, is_backward: Bool) -> Icon {
  if is_backward { solid([icon.pieces[0].outline.reversed()]) } else { icon }
}

test "an hourglass's base gets wider, and narrower again" {
  (before, after) = each((0.0, 1.0), (1.0, 0.0))
  from = either_way(hourglass(before), each(false, true))
  to = either_way(hourglass(after), each(false, true))
  button = clicked(from, [(0ms, to)], Options { turning: each(true, false) })
  expect shows(button.at(150ms), hourglass(0.5))
}

test "an hourglass stays open when its change is taken back" {
  clicks = [(0ms, hourglass(2.0)), (150ms, hourglass(0.0))]
  button = clicked(hourglass(0.0), clicks, Options { turning: each(true, false) })
  expect shows_only(button.at(300ms), hourglass(0.5))
}

test "an hourglass sets out for a triangle alike, whichever of its lobes is just the larger" {
  // The triangle is tilted, so that no two ways to it tie.
  (target, back) = (turned(play(), each(20.0, 100.0, 250.0)), each(30ms, 150ms))
  buttons = [-0.01, 0.01].map(flare => {
    clicked(hourglass(flare), [(0ms, target), (back, turned(target, 0.0, 0.8))])
  })

  for time in [back, back + 150ms] {
    expect stray(buttons[0].at(time), buttons[1].at(time)) <= 0.06
  }
}

// Its lobes meet at two of its corners. The right one is the larger if `lean` is positive.
fn eight(height: F64, lean: F64) -> Icon {
  solid([
    List.filled_by(40, i => {
      angle = tau * F64(i) / 40.0
      Point { x: 9.0 * angle.cos(), y: (height + lean * angle.cos()) * (2.0 * angle).sin() } + 12.0
    }),
  ])
}

test "a figure of eight stays open as its larger lobe becomes the smaller" {
  halfway = clicked(eight(5.0, 0.2), [(0ms, eight(6.0, -0.3))]).at(150ms)
  expect stray(halfway, eight(5.5, -0.05)) <= 0.15 and stray(eight(5.5, -0.05), halfway) <= 0.15
}

test "a figure of eight doesn't spin when its lobes only trade a little of their size" {
  expect shows(clicked(eight(5.0, 0.2), [(0ms, eight(5.0, -0.2))]).at(150ms), eight(5.0, 0.0))
}

// Returns a row of lobes, which reach above and below it by their heights and run alternate ways.
// Between two, the outline crosses itself in mid-edge, at a corner or along a neck of no width.
fn chain(heights: [F64], waist: [F64]) -> Ring {
  var out = ring([(0.0, 0.0)])
  for i, height in heights {
    (left, y) = (6.0 * F64(i), if i % 2 == 0 { height } else { -height })
    if i > 0 { out.append(waist.map(x => Point { x: left + x, y: 0.0 })) }
    out.append(ring([(left + 2.0, y), (left + 4.0, y)]))
  }

  back = out[1..].reversed().map(point => Point { ..point, y: -point.y })
  width = 6.0 * F64(heights.size)

  // The row is bent, or swapping its lobes' heights would only give it a half turn.
  (out + ring([(width, 0.0)]) + back).map(point => {
    Point { ..point, y: point.y + 8.0 + 0.08 * (point.x - width / 2.0).powi(2) }
  })
}

test "lobes stay open when the balance between them tips" (seed: u64, turning: Bool) {
  var rng = random.new(seed)

  // With these heights, the lobes that run one way have about the area of those that run the other.
  balanced: List<List<F64>> = [[1.0, 1.0], [0.5, 1.0, 0.5], [1.0, 1.0, 1.0, 1.0]]
  waists: List<List<F64>> = [[], [0.0], [-0.5, 0.5]]
  (shares, waist) = (balanced[rng.below(3)], waists[rng.below(3)])
  (height, tip) = (0.05 + 8.0 * rng.float().powi(2), 0.1 * rng.float())
  (degrees, is_hole) = (F64(rng.below(2)) * 360.0 * rng.float(), rng.below(2) == 0)
  icons = [-tip, 0.0, tip].map(lean => {
    heights = List.filled_by(shares.size, i => {
      height * shares[i] * if i % 2 == 0 { 1.0 + lean } else { 1.0 - lean }
    })

    lobes = chain(heights, waist)
    holed = Piece { outline: box(-1.0, 0.0, 25.0, 24.0), holes: [lobes] }
    turned(Icon { pieces: [if is_hole { holed } else { Piece { outline: lobes } }] }, degrees)
  })

  clicks = [(0ms, relisted(icons[2], edit rng))]
  halfway = clicked(relisted(icons[0], edit rng), clicks, Options { turning }).at(150ms)
  expect stray(icons[1], halfway) <= tip * height + 1e-9
}
