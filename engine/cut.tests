import random
import ../demo/icons { play }
import ./samples { box, donut, doodle, scribble }
import ./screen { looks_like }
import ./shapes { Icon, ring }

fn plain(outline: Ring) -> Piece { canonical_piece(Piece { outline }) }

fn place(x: F64, y: F64) -> Bounds { Bounds.of(box(x, y, x + 2.0, y + 2.0)) }

test "a triangle is cut where the gap between two bars would be" {
  left = plain(ring([(8.0, 5.0), (13.5, 8.5), (13.5, 15.5), (8.0, 19.0)]))
  right = plain(ring([(13.5, 8.5), (19.0, 12.0), (13.5, 15.5)]))
  triangle = plain(play().pieces[0].outline)
  expect divide(triangle, [place(4.0, 0.0), place(0.0, 0.0)]) == [right, left]
}

test "the parts of a cut are as unequal as their places, side by side or one above the other" {
  square = plain(box(0.0, 0.0, 8.0, 8.0))
  columns = [box(0.0, 0.0, 1.0, 16.0), box(5.0, 0.0, 16.0, 16.0)]
  expect divide(square, columns.map(points => Bounds.of(points)))
    == [plain(box(0.0, 0.0, 1.5, 8.0)), plain(box(1.5, 0.0, 8.0, 8.0))]

  rows = [box(0.0, 0.0, 16.0, 1.0), box(0.0, 5.0, 16.0, 16.0)]
  expect divide(square, rows.map(points => Bounds.of(points)))
    == [plain(box(0.0, 0.0, 8.0, 1.5)), plain(box(0.0, 1.5, 8.0, 8.0))]
}

test "a cut may pass through a corner" {
  diamond = plain(ring([(4.0, 0.0), (8.0, 4.0), (4.0, 8.0), (0.0, 4.0)]))
  left = plain(ring([(4.0, 0.0), (4.0, 8.0), (0.0, 4.0)]))
  right = plain(ring([(4.0, 0.0), (8.0, 4.0), (4.0, 8.0)]))
  expect cut_at(diamond, 4.0) == (left, right)
}

test "a square is cut into a grid, in the order of the places" {
  corners = [(4.0, 4.0), (0.0, 0.0), (0.0, 4.0), (4.0, 0.0)]
  parts = divide(plain(box(0.0, 0.0, 8.0, 8.0)), corners.map(((x, y)) => place(x, y)))
  expect parts == corners.map(((x, y)) => plain(box(x, y, x + 4.0, y + 4.0)))
}

test "a hole that's cut becomes a bay in each half" {
  whole = canonical_piece(donut().pieces[0])
  parts = divide(whole, [place(0.0, 0.0), place(0.0, 4.0)]) else panic("it can be cut")
  expect parts.all(part => part.holes.is_empty())
  expect looks_like(donut(), Icon { pieces: parts })
}

test "a hole that isn't cut stays in its half" {
  hole = box(5.0, 1.0, 7.0, 3.0)
  whole = canonical_piece(Piece { outline: box(0.0, 0.0, 8.0, 4.0), holes: [hole] })
  right = canonical_piece(Piece { outline: box(4.0, 0.0, 8.0, 4.0), holes: [hole] })
  expect cut_at(whole, 4.0) == (plain(box(0.0, 0.0, 4.0, 4.0)), right)
}

test "a cut moves aside if it would leave three parts, or run along an edge" {
  bracket = plain(ring([
    (0.0, 0.0),
    (16.0, 0.0),
    (16.0, 2.0),
    (4.0, 2.0),
    (4.0, 6.0),
    (16.0, 6.0),
    (16.0, 8.0),
    (0.0, 8.0),
  ]))

  (left, _) = cut_near(bracket, each(8.0, 4.0)) else panic("it can be cut")
  expect left == plain(box(0.0, 0.0, 3.0, 8.0))
}

test "a piece isn't cut for places that have one center" {
  outer = Bounds.of(box(-1.0, -1.0, 3.0, 3.0))
  expect divide(plain(box(0.0, 0.0, 8.0, 8.0)), [outer, place(0.0, 0.0)]) is none
}

test "places that overlap still get a part each, unless one all but covers the other" {
  (x, is_cut) = each((1.0, true), (0.21, true), (0.19, false))
  parts = divide(plain(box(0.0, 0.0, 8.0, 8.0)), [place(0.0, 0.0), place(x, 0.0)])
  expect (parts is not none) == is_cut
}

test "the parts of a cut piece fill the same area as it did" (seed: u64) {
  var rng = random.new(seed)
  for piece in doodle(edit rng).pieces {
    places = List.filled_by(2 + rng.below(3), _ => Bounds.of(scribble(edit rng)))
    parts = divide(canonical_piece(piece), places) else continue
    expect parts.size == places.size
    expect looks_like(Icon { pieces: [piece] }, Icon { pieces: parts })
  }
}
