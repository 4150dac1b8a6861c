import random
import ../demo/icons { left }
import ./canonical { canonical }
import ./samples { box, doodle, left_arrow, round, solid, turned }
import ./screen { longest_move }
import ./shapes { Icon, ring }

// Lays `to` on `from` after turning it back by `degrees` about (12, 12).
fn laid(from: Icon, to: Icon, degrees: F64, slack: F64) -> Tween? {
  ruler = Ruler { center: Point { x: 12.0, y: 12.0 }, radius: 1.0 }
  spin = Point { x: degrees.to_radians().cos(), y: -degrees.to_radians().sin() }
  var overlay = Overlay.new(canonical(from).pieces, ruler, canonical(to).pieces, ruler)
  overlay.lay(spin, slack)
}

test "a ruler is centered on the mean corner, and reaches the farthest" {
  pieces = solid([ring([(0.0, 0.0), (9.0, 0.0), (0.0, 0.0)]), box(3.0, 0.0, 3.0, 0.0)]).pieces
  expect Ruler.of(pieces) == Ruler { center: Point { x: 3.0, y: 0.0 }, radius: 6.0 }
  expect Ruler.of([]) is none and Ruler.of(solid([box(0.1, 0.1, 0.1, 0.1)]).pieces) is none
}

test "each corner lands on its own, even in rings that cross or have no area" (seed: u64) {
  var rng = random.new(seed)
  (icon, degrees) = (doodle(edit rng), rng.float() * 360.0)
  tween = laid(icon, turned(icon, degrees), degrees, 0.5) else panic("it's an exact copy")
  expect canonical(tween.at(0.0)) == canonical(icon)
  expect longest_move(turned(tween.at(0.0), degrees), tween.at(1.0)) is some(gap) and gap < 1e-9
}

test "a shape doesn't land on another if one corner is beyond the slack" {
  var bent = left_arrow()
  bent[each(0..9)].y += 0.3
  expect laid(left(), solid([bent]), 0.0, 0.31) is not none
  expect laid(left(), solid([bent]), 0.0, 0.29) is none
}

test "corners that are closer together than the slack land on the nearest" {
  disc = solid([round(12.0, 12.0, 10.0, 200)])
  tween = laid(disc, disc, 0.0, 2.0) else panic("it's the same disc")
  expect tween.at(0.0) == tween.at(1.0)
}

test "a hole lands only on a hole of its own piece" {
  (left, right) = (box(0.0, 0.0, 9.0, 9.0), box(1.0, 0.0, 10.0, 9.0))
  (top, bottom) = (box(2.0, 2.0, 4.0, 4.0), box(2.0, 5.0, 4.0, 7.0))
  icons = [(top, bottom), (bottom, top)].map(((first, second)) => Icon {
    pieces: [Piece { outline: left, holes: [first] }, Piece { outline: right, holes: [second] }],
  })

  expect laid(icons[0], icons[1], 0.0, 0.5) is none
  expect laid(icons[0], icons[1], 0.0, 1.5) is not none
}

fn squares(lefts: [F64]) -> Icon { solid(lefts.map(x => box(x, 0.0, x + 4.0, 4.0))) }

test "a piece gives up the nearest place if another needs it, and no place is used twice" {
  expect laid(squares([0.0, 1.0]), squares([0.6, 1.6]), 0.0, 0.7) is not none
  expect laid(squares([0.0, 5.0]), squares([0.0, 0.1]), 0.0, 0.7) is none
}
