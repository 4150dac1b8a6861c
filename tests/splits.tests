// Which piece splits into which, and where it's cut, in the frames that a caller gets.
import morph { Icon, Morph, Piece }
import ../demo/icons
import ../engine/samples { round }
import ../engine/screen { longest_move }

// A radio button with a small dot.
fn bullseye() -> Icon {
  Icon { pieces: icons.radio_off().pieces + [Piece { outline: round(12.0, 12.0, 3.0, 16) }] }
}

// Returns the farthest that a point goes in a change of the default duration.
fn travel(button: Morph, start: Duration) -> F64 {
  longest_move(button.at(start + 1us), button.at(start + 299_999us)) else F64.infinity()
}

test "a ring that has begun to split closes again around its dot" {
  var button = Morph.new(bullseye())
  button.go_to(icons.menu(), 0s)
  button.go_to(bullseye(), 30ms)
  expect travel(button, 30ms) < 1.0
}
