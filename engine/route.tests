import random
import ../demo/icons { pause, play }
import ./samples { blend, donut, doodle, relisted, round, solid }
import ./screen { looks_like }

// Plans a change with nothing in mid-turn, and no ring that may run the other way.
fn plan_afresh(from: Icon, to: Icon, tolerance: F64, max_points: Int, turning: Bool) -> Route {
  plan(from, to, tolerance, max_points, turning, History.at_rest(solid([])))
}

test "with room to spare, a route is just a blend" {
  expect plan_afresh(play(), pause(), 0.0, 99, true) == Route { main: blend(play(), pause()) }
}

test "a shape that has too much detail sheds some first" {
  circle = solid([round(12.0, 12.0, 10.0, 60)])
  route = plan_afresh(circle, donut(), 0.0, 60, true)
  opening = route.opening else panic("a direct blend needs more than 60 points")
  expect opening.share < 0.05
  expect looks_like(circle, route.at(opening.share), 1.0)
  expect route.at(0.5).point_count() <= 60
}

test "no detail is shed if a blend just fits, and only the finest if that makes room" {
  circle = solid([round(12.0, 12.0, 10.0, 128)])
  needed = blend(circle, donut()).point_count()
  expect plan_afresh(circle, donut(), 0.0, needed, true).opening is none

  route = plan_afresh(circle, donut(), 0.0, needed - 1, true)
  expect route.opening?.share == 1.0 / 1024.0
  expect route.main.at(0.0).pieces[0].outline.size >= 64
}

test "an icon that takes the whole limit grows after the old one has gone" {
  route = plan_afresh(pause(), donut(), 0.0, donut().point_count(), true)
  expect route.at(0.25).pieces.size == 2
  expect looks_like(solid([]), route.at(0.5))
  expect looks_like(donut(), route.at(1.0))
}

test "a route is unbroken and within even the tightest limit" (seed: u64, turning: Bool) {
  var rng = random.new(seed)
  (from, to) = (doodle(edit rng), doodle(edit rng))
  limit = max(from.point_count(), to.point_count()) + rng.below(12)
  tolerance = rng.float()
  route = plan_afresh(from, to, tolerance, limit, turning)
  expect route.at(0.0).point_count() <= limit and route.at(1.0).point_count() <= limit
  expect looks_like(from, route.at(0.0), tolerance + 1e-9)
  expect looks_like(to, route.at(1.0))
  if route.opening is some(opening) {
    expect looks_like(route.at(opening.share - 1e-12), route.at(opening.share), 1e-6)
  }

  expect plan_afresh(relisted(from, edit rng), relisted(to, edit rng), tolerance, limit, turning)
    == route
}
