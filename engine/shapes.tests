fn triangle(x: F64 = 0.0) -> Ring { ring([(x, 0.0), (4.0, 0.0), (0.0, 4.0)]) }

test "the points of outlines and holes all count toward the limit" {
  icon = Icon {
    pieces: [Piece { outline: triangle(), holes: [triangle()] }, Piece { outline: triangle() }],
  }

  expect icon.problem(9) is none
  expect icon.problem(8) == :too_many_points(9, 8)
  expect "{Problem.too_many_points(9, 8)}" == "the icon has 9 points, and max_points is 8"
}

expect Icon { pieces: [] }.problem(0) is none

test "a ring needs three points" {
  short = triangle().first_items(each(0..3)).map(point => point)
  piece = each(Piece { outline: short }, Piece { outline: triangle(), holes: [short] })
  expect Icon { pieces: [Piece { outline: triangle() }, piece] }.problem(99) == :too_few_points(1)
}

test "a coordinate has to be a number that can be squared" {
  bad = each(F64.nan(), F64.infinity(), -1e101)
  points = each(triangle(bad), ring([(0.0, bad), (4.0, 0.0), (0.0, 4.0)]))
  piece = each(Piece { outline: points }, Piece { outline: triangle(), holes: [points] })
  expect Icon { pieces: [piece] }.problem(99) == :bad_coordinate(0)
}
