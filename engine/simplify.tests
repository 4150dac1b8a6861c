import random
import ./samples { box, doodle, round, solid }
import ./screen { distance_to_ring, looks_like }
import ./shapes { ring }

test "simplifying drops points along an edge, and keeps corners" {
  dented = ring([(2.0, 0.01), (4.0, 0.0), (4.0, 4.0), (0.0, 4.0), (0.0, 1.0), (0.0, 0.0)])
  expect simplify(solid([dented]), 0.02) == solid([dented[1..4] + dented[5..]])
  expect simplify(solid([dented]), 0.0) == solid([dented[..4] + dented[5..]])
}

test "simplifying drops specks, and keeps a thin line" {
  (speck, line) = (box(5.0, 5.0, 5.1, 5.1), box(0.0, 0.0, 20.0, 0.1))
  square = box(1.0, 1.0, 9.0, 9.0)
  icon = Icon { pieces: [Piece { outline: speck }, Piece { outline: square, holes: [speck] }] }
  expect simplify(icon, 0.5) == solid([square])
  expect simplify(solid([line]), 0.5).point_count() == 3
}

test "no point of a curve is left farther away than the slack" {
  circle = round(12.0, 12.0, 10.0, 200)
  slack = each(0.01, 0.1, 1.0)
  simple = simplify(solid([circle]), slack).pieces[0].outline
  expect simple.size < 150
  expect circle.all(point => distance_to_ring(point, simple) <= slack)
}

test "simplifying changes the picture only within the slack, and flattening leads there" (
  seed: u64,
) {
  var rng = random.new(seed)
  icon = doodle(edit rng)
  slack = rng.float() * rng.float() * 20.0
  (simple, tween) = (simplify(icon, slack), flatten(icon, slack))
  expect looks_like(icon, simple, slack)
  expect tween.at(0.0) == icon
  expect looks_like(tween.at(1.0), simple)
}
