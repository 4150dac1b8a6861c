// A shape never turns farther than it has to.
import math { tau }
import morph { Icon, Options, Point, ring }
import random
import ../demo/icons { grid, menu, play, stop }
import ../engine/samples { box, relisted, round, solid, turned, with_each_point }
import ../engine/screen { longest_move, shows, shows_only, stray }
import ./buttons { clicked, frames }

fn plus() -> Icon {
  solid([
    ring([
      (19.0, 13.0),
      (13.0, 13.0),
      (13.0, 19.0),
      (11.0, 19.0),
      (11.0, 13.0),
      (5.0, 13.0),
      (5.0, 11.0),
      (11.0, 11.0),
      (11.0, 5.0),
      (13.0, 5.0),
      (13.0, 11.0),
      (19.0, 11.0),
    ]),
  ])
}

fn skip_back() -> Icon {
  solid([ring([(18.0, 6.0), (9.5, 12.0), (18.0, 18.0)]), box(6.0, 6.0, 8.0, 18.0)])
}

test "a symmetric icon that's taken back early goes straight home" {
  (home, away, back, limit) = each(
    (plus(), play(), 56ms, 0.35),
    (grid(), play(), 50ms, 0.3),
    (menu(), skip_back(), 60ms, 0.65),
  )

  button = clicked(home, [(0ms, away), (back, home)])
  for frame in frames(button, back) { expect stray(frame, home) <= limit }
}

test "a square with one corner nudged doesn't turn" {
  nudged = solid([ring([(6.5, 6.0), (18.0, 6.0), (18.0, 18.0), (6.0, 18.0)])])
  halfway = solid([ring([(6.25, 6.0), (18.0, 6.0), (18.0, 18.0), (6.0, 18.0)])])
  expect shows(clicked(stop(), [(0ms, nudged)]).at(150ms), halfway)
}

test "a square with one corner 2% off turns to its exact copy, past a fit that's much looser" {
  bent = solid([ring([(6.35, 6.0), (18.0, 6.0), (18.0, 18.0), (6.0, 18.0)])])
  halfway = solid([ring([(12.96, 3.82), (20.45, 12.74), (11.26, 20.45), (3.55, 11.26)])])
  expect shows_only(clicked(bent, [(0ms, turned(bent, 100.0))]).at(150ms), halfway)
}

fn slanted_menu(by: F64) -> Icon {
  top = ring([(3.0 + by, 6.0), (21.0 + by, 6.0), (21.0, 8.0), (3.0, 8.0)])
  Icon { pieces: solid([top]).pieces + menu().pieces[1..] }
}

test "a menu with its top bar nudged doesn't turn" {
  expect shows(clicked(menu(), [(0ms, slanted_menu(0.5))]).at(150ms), slanted_menu(0.25))
}

// A random icon that looks the same after one of `folds` equal turns about (12, 12).
fn symmetric(folds: Size, edit rng: random.Rng) -> Icon {
  (stretch, dent) = (0.3 + 0.5 * rng.float(), 0.3 + 0.6 * rng.float())
  arm = solid([box(17.0, 12.0 - stretch, 23.0, 13.0 + stretch)])
  arms = List.filled_by(folds, i => turned(arm, 360.0 * F64(i) / F64(folds)).pieces[0])
  kinds = [
    solid([round(12.0, 12.0, 10.0, 2 * folds, dent)]),
    solid([round(12.0, 12.0, 10.0, max(folds, 3) * folds)]),
    Icon { pieces: arms },
  ]

  turned(kinds[rng.below(kinds.size)], 360.0 * rng.float())
}

fn offset(length: F64, edit rng: random.Rng) -> Point {
  angle = tau * rng.float()
  Point { x: angle.cos(), y: angle.sin() } * length
}

test "a symmetric icon stays where it is when some of its corners are nudged" (seed: u64) {
  var rng = random.new(seed)
  for _ in 0..20 {
    // Rounding leaves some icons only nearly symmetric. The nudges are either side of the line.
    places = [2, 12][rng.below(2)]
    icon = with_each_point(symmetric(2 + rng.below(5), edit rng), point => {
      Point { x: point.x.round_to(places), y: point.y.round_to(places) }
    })

    (nudge, odds) = (0.2 + 0.7 * rng.float(), 1 + rng.below(4))
    nudged = with_each_point(icon, point => {
      if rng.below(odds) == 0 { point + offset(nudge, edit rng) } else { point }
    })

    for (from, to) in [(icon, nudged), (nudged, icon)] {
      clicks = [(0ms, relisted(to, edit rng))]
      (button, plain) = (clicked(from, clicks), clicked(from, clicks, Options { turning: false }))
      travel = longest_move(button.at(1us), button.at(299_999us)) else panic("it's one change")

      // In a blend, the least travel in all may take one point a little farther along its edge.
      expect travel <= 2.0 * nudge or button.at(150ms) == plain.at(150ms)
    }
  }
}

test "a nudge that moves to another corner doesn't turn the shape, if it's a copy as it stands" {
  // Each of these is an exact copy of the first at some angle.
  (folds, nudge) = (each(2, 3, 4, 6), each(0.1, 0.2, 0.3, 0.4))
  var points = round(12.0, 12.0, 10.0, 2 * folds, dent: 0.7)
  points[0].x += nudge
  from = solid([points])
  button = clicked(from, [(0ms, turned(from, 360.0 * F64(each(1..folds)) / F64(folds)))])
  expect longest_move(button.at(1us), button.at(299_999us)) is some(travel) and travel <= nudge
}
