// Which piece splits into which, and where it's cut, in the frames that a caller gets.
import morph { Icon, Morph, Piece, Point, Ring, ring }
import random
import ../demo/icons
import ../engine/samples { box, relisted, round, solid }
import ../engine/screen { longest_move }

// A radio button with a small dot.
fn bullseye() -> Icon {
  Icon { pieces: icons.radio_off().pieces + [Piece { outline: round(12.0, 12.0, 3.0, 16) }] }
}

// Returns the farthest that a point goes in a change of the default duration.
fn travel(button: Morph, start: Duration) -> F64 {
  longest_move(button.at(start + 1us), button.at(start + 299_999us)) else F64.infinity()
}

test "a ring that has begun to split closes again around its dot" {
  var button = Morph.new(bullseye())
  button.go_to(icons.menu(), 0s)
  button.go_to(bullseye(), 30ms)
  expect travel(button, 30ms) < 1.0
}

test "a change that's taken back at once hardly moves the icon" {
  frame = Piece { outline: box(3.0, 3.0, 21.0, 21.0), holes: [box(5.0, 5.0, 19.0, 19.0)] }
  framed = Icon { pieces: [frame, Piece { outline: box(10.0, 10.0, 14.0, 14.0) }] }
  icon = each(bullseye(), framed, icons.radio_on(), icons.window(), icons.play(), icons.cross())
  var button = Morph.new(icon)
  button.go_to(each(icons.pause(), icons.menu(), icons.grid(), icons.star()), 0s)
  button.go_to(icon, 30ms)
  expect travel(button, 30ms) < 1.0
}

fn between(low: F64, high: F64, edit rng: random.Rng) -> F64 { low + (high - low) * rng.float() }

// Returns the part of a square frame that reaches from one of its corners to the two seams.
fn quarter(corner: Point, seams: Point, wall: F64) -> Ring {
  inner = corner.mix(Point { x: 12.0, y: 12.0 }, wall / 12.0)
  ring([
    (corner.x, corner.y),
    (seams.x, corner.y),
    (seams.x, inner.y),
    (inner.x, inner.y),
    (inner.x, seams.y),
    (corner.x, seams.y),
  ])
}

test "parts that already make up a frame stay still, whatever is inside it" (seed: u64) {
  var rng = random.new(seed)
  wall = between(0.5, 3.0, edit rng)
  seams = Point { x: between(8.0, 16.0, edit rng), y: between(8.0, 16.0, edit rng) }
  corners = box(0.0, 0.0, 24.0, 24.0)
  frame = Piece { outline: corners, holes: [box(wall, wall, 24.0 - wall, 24.0 - wall)] }
  inside = round(12.0, 12.0, between(1.0, 8.0, edit rng), 3 + rng.below(10))
  whole = Icon { pieces: [frame, Piece { outline: inside }] }

  // These are like pieces that have just begun to grow. They shrink, which is all that moves.
  specks = List.filled_by(rng.below(3), _ => {
    round(between(4.0, 20.0, edit rng), between(4.0, 20.0, edit rng), 0.1, 4)
  })

  parts = solid(corners.map(corner => quarter(corner, seams, wall)) + [inside] + specks)
  for (from, to) in [(parts, whole), (whole, parts)] {
    var button = Morph.new(relisted(from, edit rng))
    button.go_to(relisted(to, edit rng), 0s)
    expect travel(button, 0s) <= 0.1 + 1e-9
  }
}
