// An outline that crosses itself travels as little as it can, whichever lobe is larger.
import math { tau }
import morph { Icon, Options, Point, ring }
import ../engine/samples { solid }
import ../engine/screen { shows }
import ./buttons { clicked }

fn hourglass(flare: F64) -> Icon {
  solid([ring([(6.0, 4.0), (18.0, 4.0), (6.0 - flare, 20.0), (18.0 + flare, 20.0)])])
}

fn either_way(icon: Icon, is_backward: Bool) -> Icon {
  if is_backward { solid([icon.pieces[0].outline.reversed()]) } else { icon }
}

test "an hourglass's base gets wider, and narrower again" {
  (before, after) = each((0.0, 1.0), (1.0, 0.0))
  from = either_way(hourglass(before), each(false, true))
  to = either_way(hourglass(after), each(false, true))
  button = clicked(from, [(0ms, to)], Options { turning: each(true, false) })
  expect shows(button.at(150ms), hourglass(0.5))
}

// Its lobes meet at two of its corners. The right one is the larger if `lean` is positive.
fn eight(height: F64, lean: F64) -> Icon {
  solid([
    List.filled_by(40, i => {
      angle = tau * F64(i) / 40.0
      Point { x: 9.0 * angle.cos(), y: (height + lean * angle.cos()) * (2.0 * angle).sin() } + 12.0
    }),
  ])
}

test "a figure of eight stays open as its larger lobe becomes the smaller" {
  button = clicked(eight(5.0, 0.2), [(0ms, eight(6.0, -0.3))])
  expect shows(button.at(150ms), eight(5.5, -0.05), 0.15)
}
