import random
import ./samples { blend, donut, doodle, pause, play, relisted, round, solid }
import ./screen { looks_like }

test "with room to spare, a route is just a blend" {
  expect plan(play(), pause(), 0.0, 99, true) == Route { main: blend(play(), pause()) }
}

test "a shape that has too much detail sheds some first" {
  circle = solid([round(12.0, 12.0, 10.0, 60)])
  route = plan(circle, donut(), 0.0, 60, true)
  opening = route.opening else panic("a direct blend needs more than 60 points")
  expect opening.share < 0.05
  expect looks_like(circle, route.at(opening.share), 1.0)
  expect route.at(0.5).point_count() <= 60
}

test "no detail is shed if a blend just fits, and only the finest if that makes room" {
  circle = solid([round(12.0, 12.0, 10.0, 128)])
  needed = blend(circle, donut()).point_count()
  expect plan(circle, donut(), 0.0, needed, true).opening is none

  route = plan(circle, donut(), 0.0, needed - 1, true)
  expect route.opening?.share == 1.0 / 1024.0
  expect route.main.at(0.0).pieces[0].outline.size >= 64
}

test "an icon that takes the whole limit grows after the old one has gone" {
  route = plan(pause(), donut(), 0.0, donut().point_count(), true)
  expect route.at(0.25).pieces.size == 2
  expect looks_like(solid([]), route.at(0.5))
  expect looks_like(donut(), route.at(1.0))
}

test "a route is unbroken and within even the tightest limit" (seed: u64, may_turn: Bool) {
  var rng = random.new(seed)
  (from, to) = (doodle(edit rng), doodle(edit rng))
  limit = max(from.point_count(), to.point_count()) + rng.below(12)
  tolerance = rng.float()
  route = plan(from, to, tolerance, limit, may_turn)
  expect route.at(0.0).point_count() <= limit and route.at(1.0).point_count() <= limit
  expect looks_like(from, route.at(0.0), tolerance + 1e-9)
  expect looks_like(to, route.at(1.0))
  if route.opening is some(opening) {
    expect looks_like(route.at(opening.share - 1e-12), route.at(opening.share), 1e-6)
  }

  expect plan(relisted(from, edit rng), relisted(to, edit rng), tolerance, limit, may_turn) == route
}
