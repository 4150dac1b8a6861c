// A piece that's the same, and in the same place, in both icons stays still.
import morph { Icon, Options, Point }
import ../demo/icons { menu, stop }
import ../engine/samples { box, solid, with_each_point }
import ../engine/screen { shows }
import ./buttons { clicked, frames }

fn both(icon: Icon, other: Icon) -> Icon { Icon { pieces: icon.pieces + other.pieces } }

test "a square stays still as it loses its underline and gains a badge" {
  underlined = both(stop(), solid([box(3.0, 23.0, 21.0, 25.0)]))
  badged = both(stop(), solid([box(19.0, 0.0, 24.0, 5.0)]))
  var button = clicked(underlined, [(0ms, badged)], Options { turning: each(true, false) })
  expect frames(button, 0ms).all(frame => shows(frame, stop()))

  back = each(100ms, 200ms, 300ms)
  button.go_to(underlined, back)
  expect frames(button, back).all(frame => shows(frame, stop()))
}

fn lowered(icon: Icon, by: F64) -> Icon {
  with_each_point(icon, point => point + Point { x: 0.0, y: by })
}

test "with turning off, all of a menu slides, though two bars land where others were" {
  button = clicked(menu(), [(0ms, lowered(menu(), 5.0))], Options { turning: false })
  expect shows(button.at(150ms), lowered(menu(), 2.5))
}

test "with turning on, those two bars stay still" {
  button = clicked(menu(), [(0ms, lowered(menu(), 5.0))])
  expect frames(button, 0ms).all(frame => shows(frame, Icon { pieces: menu().pieces[1..] }))
}
