import random
import ./samples { box, doodle, relisted, solid }
import ./shapes { ring }

test "every listing of an icon has the same canonical form" (seed: u64) {
  var rng = random.new(seed)
  icon = doodle(edit rng)
  expect canonical(relisted(icon, edit rng)) == canonical(icon)
}

test "canonical outlines and holes run opposite ways" {
  piece = Piece { outline: box(0.0, 0.0, 4.0, 4.0), holes: [box(1.0, 1.0, 2.0, 2.0)] }
  var rng = random.new(u64(each(0..8)))
  icon = canonical(relisted(Icon { pieces: [piece] }, edit rng))
  expect icon.pieces[0].rings().map(points => signed_area(points)) == [16.0, -1.0]
}

test "the canonical form drops only repeated points" {
  closed = ring([(4.0, 0.0), (0.0, 4.0), (0.0, 4.0), (0.0, 0.0), (2.0, 0.0), (4.0, 0.0)])
  expected = ring([(2.0, 0.0), (4.0, 0.0), (0.0, 4.0), (0.0, 0.0)])
  expect canonical(solid([closed])) == solid([expected])
}
