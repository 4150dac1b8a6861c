import random
import ./samples { box, left_arrow, relisted, round, scribble, solid }
import ./screen { crosses }
import ./shapes { ring }

test "every crossing of two edges is found" (seed: u64) {
  var rng = random.new(seed)
  on_grid = scribble(edit rng)
  expect crosses_itself(on_grid) or not crosses(on_grid, on_grid)

  // Off the grid, edges never just touch.
  points = on_grid.map(point => point + Point { x: rng.float(), y: rng.float() })
  expect crosses_itself(points) == crosses(points, points)
}

test "a ring that only touches itself, or closes on a rounding error, doesn't cross itself" {
  (outer, inner) = (box(0.0, 0.0, 9.0, 9.0), box(3.0, 3.0, 6.0, 6.0))
  points = each(
    outer + outer[..1] + inner[..1] + inner.reversed(),
    box(0.0, 0.0, -4.0, -4.0) + outer,
    round(0.0, 0.0, 9.0, 12) + ring([(9.0, 1e-15)]),
    left_arrow(),
    ring([(1.0, 1.0)]),
  )

  expect not crosses_itself(points) and not crosses_itself(points.reversed())
}

test "whether an icon has lobes doesn't depend on how it's listed" (seed: u64) {
  var rng = random.new(seed)
  for _ in 0..100 {
    icon = solid([scribble(edit rng)])
    expect has_lobes(relisted(icon, edit rng)) == has_lobes(icon)
  }
}
