import random
import ../demo/icons { pause, play }
import ./samples { blend, box, donut, doodle, relisted, round, solid }
import ./screen { is_inked, is_inside, looks_like }
import ./shapes { Point, ring }

test "a blend starts on one icon and ends on the other" (seed: u64) {
  var rng = random.new(seed)
  (from, to) = (doodle(edit rng), doodle(edit rng))
  tween = blend(from, to)
  expect looks_like(from, tween.at(0.0))
  expect looks_like(to, tween.at(1.0))
}

test "a blend doesn't depend on how the icons were listed" (seed: u64) {
  var rng = random.new(seed)
  (from, to) = (doodle(edit rng), doodle(edit rng))
  expect blend(relisted(from, edit rng), relisted(to, edit rng)) == blend(from, to)
}

test "nothing moves between two listings of one icon" {
  var rng = random.new(u64(each(0..4)))
  icon = each(play(), pause(), donut())
  tween = blend(icon, relisted(icon, edit rng))
  expect tween.at(0.0) == tween.at(1.0)
  expect tween.at(0.5).point_count() == icon.point_count()
}

test "a piece with no partner shrinks, or grows, where it is" {
  bar = box(2.0, 2.0, 8.0, 22.0)
  (with_dot, without) = (solid([bar, box(16.0, 8.0, 24.0, 16.0)]), solid([bar]))
  expected = solid([bar, box(19.0, 11.0, 21.0, 13.0)])
  expect canonical(blend(with_dot, without).at(0.75)) == canonical(expected)
  expect canonical(blend(without, with_dot).at(0.25)) == canonical(expected)
}

test "a piece passes over a nearer sliver for a piece with its own area" {
  bar = box(10.0, 2.0, 12.0, 22.0)
  sliver = ring([(7.5, 2.0), (7.6, 2.0), (9.5, 22.0)])
  other_bar = box(13.0, 2.0, 15.0, 22.0)

  // The sliver shrinks where it is, and the bar slides over.
  halfway = blend(solid([sliver, other_bar]), solid([bar])).at(0.5)
  expect canonical(halfway).pieces.has(canonical(solid([box(11.5, 2.0, 13.5, 22.0)])).pieces[0])
}

test "holes pair by their place in the piece, however far it moves" {
  outline = box(0.0, 0.0, 10.0, 4.0)
  (left, right) = (box(1.0, 1.0, 3.0, 3.0), box(7.0, 1.0, 9.0, 3.0))
  shift = Point { x: 12.0, y: 0.0 }
  moved = Piece { outline: outline.map(p => p + shift), holes: [left.map(p => p + shift)] }
  tween =
    blend(Icon { pieces: [Piece { outline, holes: [left, right] }] }, Icon { pieces: [moved] })
  expect tween.pieces[0].holes[0].all(track => track.to == track.from + shift)
}

test "a hole closes inside its piece, even if the middle of the piece is empty" {
  corner = ring([(2.0, 2.0), (8.0, 2.0), (8.0, 16.0), (22.0, 16.0), (22.0, 22.0), (2.0, 22.0)])
  piece = blend(donut(), solid([corner])).at(each(0.9, 0.99)).pieces[0]
  expect piece.holes[0].all(point => is_inside(point, piece.outline))
}

test "play splits down the middle into pause, and pause merges back" {
  left = ring([(8.0, 5.0), (13.5, 8.5), (13.5, 15.5), (8.0, 19.0)])
  right = ring([(13.5, 8.5), (19.0, 12.0), (13.5, 15.5)])
  split = blend(play(), pause())
  expect looks_like(solid([left]), Icon { pieces: [split.at(0.0).pieces[0]] })
  expect looks_like(solid([right]), Icon { pieces: [split.at(0.0).pieces[1]] })
  expect not is_inked(split.at(0.5), Point { x: 12.75, y: 12.0 })
  expect blend(pause(), play()) == split.reversed()
}

test "if a piece can't be cut, the extra one grows" {
  // A vertical cut would leave three parts, unless it were within the very thin back.
  bracket = ring([
    (4.0, 4.0),
    (20.0, 4.0),
    (20.0, 6.0),
    (4.5, 6.0),
    (4.5, 18.0),
    (20.0, 18.0),
    (20.0, 20.0),
    (4.0, 20.0),
  ])

  start = blend(solid([bracket]), pause()).at(0.0)
  expect looks_like(solid([bracket]), start)
  expect start.pieces.count(piece => Bounds.of(piece.outline).diagonal() == 0.0) == 1
}
