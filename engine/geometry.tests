import ./shapes { ring }

fn point(x: F64, y: F64) -> Point { Point { x, y } }

expect signed_area(ring([(1.0, 1.0), (5.0, 1.0), (1.0, 4.0)])) == 6.0
expect signed_area(ring([(1.0, 4.0), (5.0, 1.0), (1.0, 1.0)])) == -6.0

test "the nearest point of an edge is beside the point, or at one end" {
  (x, nearest_x) = each((-3.0, 0.0), (1.0, 1.0), (9.0, 4.0))
  (start, end) = (point(0.0, 0.0), point(4.0, 0.0))
  expect on_edge(start, end, fraction_along(point(x, 2.0), start, end)) == point(nearest_x, 0.0)
}

expect distance_to_edge(point(4.0, 5.0), point(1.0, 1.0), point(1.0, 1.0)) == 5.0

test "normalizing removes a box's position and size" {
  bounds = Bounds.of(ring([(10.0, 18.0), (16.0, 10.0), (12.0, 12.0)]))
  expect bounds.normalize(point(16.0, 18.0)) == point(0.3, 0.4)
  expect Bounds.of([point(1.0, 1.0)]).normalize(point(1.0, 1.0)) == point(0.0, 0.0)
}
