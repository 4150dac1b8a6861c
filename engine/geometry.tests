import ./samples { box }
import ./shapes { ring }

fn point(x: F64, y: F64) -> Point { Point { x, y } }

expect signed_area(ring([(1.0, 1.0), (5.0, 1.0), (1.0, 4.0)])) == 6.0
expect signed_area(ring([(1.0, 4.0), (5.0, 1.0), (1.0, 1.0)])) == -6.0

test "the nearest point of an edge is beside the point, or at one end" {
  (x, nearest_x) = each((-3.0, 0.0), (1.0, 1.0), (9.0, 4.0))
  (start, end) = (point(0.0, 0.0), point(4.0, 0.0))
  expect on_edge(start, end, fraction_along(point(x, 2.0), start, end)) == point(nearest_x, 0.0)
}

expect distance_to_edge(point(4.0, 5.0), point(1.0, 1.0), point(1.0, 1.0)) == 5.0

test "normalizing removes a box's position and size" {
  bounds = Bounds.of(ring([(10.0, 18.0), (16.0, 10.0), (12.0, 12.0)]))
  expect bounds.normalize(point(16.0, 18.0)) == point(0.3, 0.4)
  expect Bounds.of([point(1.0, 1.0)]).normalize(point(1.0, 1.0)) == point(0.0, 0.0)
}

test "a filled point is the one that's wanted, or else well clear of the nearest edge" {
  (wanted_y, y) = each((2.0, 2.0), (-5.0, 1.0), (5.0, 3.0), (7.0, 9.0))
  frame = Piece { outline: box(0.0, 0.0, 20.0, 12.0), holes: [box(1.0, 4.0, 19.0, 8.0)] }
  expect filled_point_near(frame, point(10.0, wanted_y)) == point(10.0, y)
}

test "the gap to a piece is 0 in its filled area, and otherwise reaches its nearest edge" {
  (y, gap) = each((-5.0, 5.0), (2.0, 0.0), (5.0, 1.0), (10.0, 0.0), (15.0, 3.0))
  frame = Piece { outline: box(0.0, 0.0, 20.0, 12.0), holes: [box(1.0, 4.0, 19.0, 8.0)] }
  expect gap_to_piece(point(10.0, y), frame) == gap
}
