// Checks that planning takes at most twice as long with turning as without. It isn't in test/,
// since a busy machine would upset the times.
//
//     stet build slow/planning.stet -o tmp/planning && tmp/planning
import math { tau }
import morph { Icon, Morph, Options, Piece, Point, Ring }
import random

fn polar(angle: F64, radius: F64) -> Point { Point { x: angle.cos(), y: angle.sin() } * radius }

fn circle(center: Point, radius: F64, points: Size) -> Ring {
  List.filled_by(points, i => center + polar(tau * F64(i) / F64(points), radius))
}

fn mapped(rings: [Ring], change: fn(Point) -> Point) -> List<Ring> {
  rings.map(ring => ring.map(change))
}

fn solid(outlines: [Ring]) -> Icon { Icon { pieces: outlines.map(outline => Piece { outline }) } }

// Returns the best of several times for a change, in seconds.
fn planning_time(from: [Ring], to: [Ring], turning: Bool, interrupts: Bool) -> F64 {
  var button = Morph.new(solid(from), Options { turning, max_points: 4096 })
  if interrupts { button.go_to(solid(mapped(from, point => point + 0.5)), 0s) }
  target = solid(to)
  var best = F64.infinity()
  for _ in 0..7 {
    var trial = copy button
    began = Clock.monotonic()
    trial.go_to(target, 100ms)
    best = min(best, (Clock.monotonic() - began).float_seconds())
    if not trial.is_moving(100ms) { panic("no change was planned") }
  }

  best
}

// Round shapes that are nearly copies are the hardest, since every angle looks promising.
fn cases(points: Size) -> List<(Text, List<Ring>, List<Ring>)> {
  var rng = random.new(1)
  disc = circle(Point.zero(), 10.0, points)
  var dented = copy disc, tangled = copy disc
  dented[points / 3] *= 0.9
  tangled.swap(points / 5, points / 4)
  dots = circle(Point.zero(), 10.0, points / 3).map(center => circle(center, 0.05, 3))
  specks = List.filled_by(points / 3, _ => {
    circle(Point { x: rng.float(), y: rng.float() } * 8.0, 0.1, 3)
  })

  [
    ("a turned disc with a dent", [dented], mapped([dented], p => p.rotate(polar(3.0, 1.0)))),
    ("a disc that gains a dent", [disc], [dented]),
    ("a disc that tangles", [disc], [tangled]),
    ("a disc that's squashed", [disc], mapped([disc], p => Point { ..p, y: p.y * 0.9 })),
    ("turned dots", dots, mapped(dots, p => p.rotate(polar(2.0, 0.9)))),
    ("dots that crowd together", dots, mapped(dots, p => p.rotate(polar(p.x * p.y / 500.0, 1.0)))),
    ("turned specks", specks, mapped(specks, p => p.rotate(polar(2.0, 1.0)))),
    ("mirrored specks", specks, mapped(specks, p => Point { x: p.y, y: p.x })),
  ]
}

fn main() -> u8 {
  var worst = 0.0
  for points in [48, 1020] {
    for (name, from, to) in cases(points) {
      for interrupts in [false, true] {
        plain = planning_time(from, to, false, interrupts)
        ratio = planning_time(from, to, true, interrupts) / plain
        start = if interrupts { "interrupting" } else { "from rest" }
        Console.print("{ratio.to_fixed(2)} times as long: {name}, {points} points, {start}")
        worst = max(worst, ratio)
      }
    }
  }

  if worst <= 2.0 { 0 } else { 1 }
}
