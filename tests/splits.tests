// Which piece splits into which, and where it's cut, in the frames that a caller gets.
import morph { Icon, Morph, Piece, Point, Ring, ring }
import random
import ../demo/icons
import ../engine/samples { box, relisted, round, solid }
import ../engine/screen { longest_move, looks_like, shows_only }
import ./buttons { clicked }

test "a square grows from an icon with no pieces, and shrinks away to it" {
  (from, to) = each((solid([]), icons.stop()), (icons.stop(), solid([])))
  button = clicked(from, [(0ms, to)])
  expect shows_only(button.at(150ms), solid([box(9.0, 9.0, 15.0, 15.0)]))
  expect button.at(300ms) == to
}

// A radio button with a small dot.
fn bullseye() -> Icon {
  Icon { pieces: icons.radio_off().pieces + [Piece { outline: round(12.0, 12.0, 3.0, 16) }] }
}

// Returns the farthest that a point goes in a change of the default duration.
fn travel(button: Morph, start: Duration) -> F64 {
  longest_move(button.at(start + 1us), button.at(start + 299_999us)) else F64.infinity()
}

test "a ring that has begun to split closes again around its dot" {
  var button = Morph.new(bullseye())
  button.go_to(icons.menu(), 0s)
  button.go_to(bullseye(), 30ms)
  expect travel(button, 30ms) < 1.0
}

test "a change that's taken back at once hardly moves the icon" {
  frame = Piece { outline: box(3.0, 3.0, 21.0, 21.0), holes: [box(5.0, 5.0, 19.0, 19.0)] }
  framed = Icon { pieces: [frame, Piece { outline: box(10.0, 10.0, 14.0, 14.0) }] }
  icon = each(bullseye(), framed, icons.radio_on(), icons.window(), icons.play(), icons.cross())
  var button = Morph.new(icon)
  button.go_to(each(icons.pause(), icons.menu(), icons.grid(), icons.star()), 0s)
  button.go_to(icon, 30ms)
  expect travel(button, 30ms) < 1.0
}

fn between(low: F64, high: F64, edit rng: random.Rng) -> F64 { low + (high - low) * rng.float() }

// Returns the part of a square frame that reaches from one of its corners to the two seams.
fn quarter(corner: Point, seams: Point, wall: F64) -> Ring {
  inner = corner.mix(Point { x: 12.0, y: 12.0 }, wall / 12.0)
  ring([
    (corner.x, corner.y),
    (seams.x, corner.y),
    (seams.x, inner.y),
    (inner.x, inner.y),
    (inner.x, seams.y),
    (corner.x, seams.y),
  ])
}

test "parts that already make up a frame stay still, whatever is inside it" (seed: u64) {
  var rng = random.new(seed)
  wall = between(0.5, 3.0, edit rng)
  seams = Point { x: between(8.0, 16.0, edit rng), y: between(8.0, 16.0, edit rng) }
  corners = box(0.0, 0.0, 24.0, 24.0)
  frame = Piece { outline: corners, holes: [box(wall, wall, 24.0 - wall, 24.0 - wall)] }
  inside = round(12.0, 12.0, between(1.0, 8.0, edit rng), 3 + rng.below(10))
  whole = Icon { pieces: [frame, Piece { outline: inside }] }

  // These are like pieces that have just begun to grow. They shrink, which is all that moves.
  specks = List.filled_by(rng.below(3), _ => {
    round(between(4.0, 20.0, edit rng), between(4.0, 20.0, edit rng), 0.1, 4)
  })

  parts = solid(corners.map(corner => quarter(corner, seams, wall)) + [inside] + specks)
  for (from, to) in [(parts, whole), (whole, parts)] {
    var button = Morph.new(relisted(from, edit rng))
    button.go_to(relisted(to, edit rng), 0s)
    expect travel(button, 0s) <= 0.1 + 1e-9
  }
}

// Says whether all of one ring is to the left of all of another, or above it.
fn is_before(a: Ring, b: Ring) -> Bool {
  a.all(p => b.all(q => p.x <= q.x + 1e-9)) or a.all(p => b.all(q => p.y <= q.y + 1e-9))
}

// Says whether a straight line runs between every two pieces, all through a change from rest.
fn stays_apart(from: Icon, to: Icon) -> Bool {
  var button = Morph.new(from)
  button.go_to(to, 0s)
  for ms in 15..300 by 30 {
    outlines = button.at(ms * 1ms).pieces.map(piece => piece.outline)
    for i, a in outlines {
      if not outlines[..i].all(b => is_before(a, b) or is_before(b, a)) { return false }
    }
  }

  true
}

// Says whether a change from rest begins with all of the icon in one of its pieces.
fn stays_whole(from: Icon, to: Icon) -> Bool {
  var button = Morph.new(from)
  button.go_to(to, 0s)
  button.at(1us).pieces.any(piece => looks_like(from, Icon { pieces: [piece] }, 1e-6))
}

test "a square is cut between a bar and the two blocks below it" {
  blocks = [box(2.0, 7.0, 22.0, 11.0), box(2.0, 13.0, 10.0, 17.0), box(14.0, 13.0, 22.0, 17.0)]
  expect stays_apart(icons.stop(), solid(blocks))
}

test "a check mark isn't cut to become a ring and the triangle inside it" {
  triangle = Piece { outline: ring([(10.0, 7.5), (16.0, 12.0), (10.0, 16.5)]) }
  expect stays_whole(icons.check(), Icon { pieces: icons.radio_off().pieces + [triangle] })
}

// Returns boxes that straight cuts can separate, which lie between two corners.
fn layout(low: Point, high: Point, count: Int, edit rng: random.Rng) -> List<Ring> {
  if count == 1 {
    (first, last) = (low.mix(high, 0.2 * rng.float()), high.mix(low, 0.2 * rng.float()))
    return [box(first.x, first.y, last.x, last.y)]
  }

  cut = low.mix(high, between(0.1, 0.9, edit rng))
  (end, start) = if rng.below(2) == 0 {
    (Point { ..high, x: cut.x }, Point { ..low, x: cut.x })
  } else {
    (Point { ..high, y: cut.y }, Point { ..low, y: cut.y })
  }

  before = 1 + rng.below(count - 1)
  first = layout(low, end, before, edit rng)
  first + layout(start, high, count - before, edit rng)
}

test "parts that straight cuts can separate never run into each other" (seed: u64) {
  var rng = random.new(seed)
  square = solid([box(0.0, 0.0, 24.0, 24.0)])
  parts = solid(layout(Point.zero(), Point { x: 24.0, y: 24.0 }, 2 + rng.below(7), edit rng))
  expect stays_apart(square, parts) and stays_apart(parts, square)
}

test "a piece is never cut for parts that are one inside the other, or that cross" (seed: u64) {
  var rng = random.new(seed)
  (x, y) = (between(11.0, 13.0, edit rng), between(11.0, 13.0, edit rng))
  (long, short) = (between(8.0, 11.0, edit rng), between(1.0, 4.0, edit rng))
  frame = Piece { outline: round(x, y, long, 24), holes: [round(x, y, long - 1.0, 24)] }

  // Shapes that are drawn around one center have boxes whose centers differ by rounding.
  shift = between(-2.0, 2.0, edit rng) * F64(rng.below(2))
  nested = Icon { pieces: [frame, Piece { outline: round(x + shift, y, short, 8) }] }
  plus = solid([
    box(x - long, y - short, x + long, y + short),
    box(x - short, y - long, x + short, y + long),
  ])

  for from in [icons.check(), icons.cross(), icons.stop()] {
    expect stays_whole(from, nested) and stays_whole(from, plus)
  }
}
