// Rule 5: outlines don't twist, in the frames that a caller gets.
//
// A concave outline can cross itself on its way to another (see the README's limits), so each test
// of crossing names the icons that it holds for.
import morph { Icon, Morph, Ring }
import random
import ../demo/icons
import ../engine/samples { relisted, slid, solid, tilted_polygon }
import ../engine/screen { crosses, has_corners_of }
import ./buttons { frames, linear }

// These are made of convex pieces, without holes.
fn convex_icons() -> List<Icon> {
  [icons.play(), icons.pause(), icons.stop(), icons.menu(), icons.grid()]
}

fn demo_icons() -> List<Icon> {
  concave = [icons.cross(), icons.check(), icons.star()]
  convex_icons() + concave + [icons.radio_off(), icons.radio_on(), icons.window()]
}

fn crosses_itself(frame: Icon) -> Bool {
  frame.pieces.any(piece => piece.rings().any(ring => crosses(ring, ring)))
}

// Says whether a hole crosses its piece's outline, or another of its holes.
fn has_stray_hole(frame: Icon) -> Bool {
  for piece in frame.pieces {
    rings = piece.rings()
    for i, ring in rings {
      if rings[..i].any(other => crosses(ring, other)) { return true }
    }
  }

  false
}

fn area(ring: Ring) -> F64 {
  List.filled_by(ring.size, i => ring[i].cross(ring[(i + 1) % ring.size])).sum() / 2.0
}

// An outline that has turned over runs the way that a hole should.
fn is_turned_over(frame: Icon) -> Bool {
  frame.pieces.any(
    piece => area(piece.outline) < -1e-9 or piece.holes.any(hole => area(hole) > 1e-9)
  )
}

test "from rest, any of the demo's icons becomes any other, keeping its corners and not twisting" {
  var rng = random.new(1)
  all = demo_icons()
  first = each(0..all.size)
  for target in all[..first] + all[first + 1..] {
    var button = Morph.new(relisted(all[first], edit rng))
    button.go_to(relisted(target, edit rng), 0s)
    expect has_corners_of(button.at(1us), all[first], 1e-6)
    expect has_corners_of(button.at(299_999us), target, 1e-6)
    expect not frames(button, 0s).any(frame => crosses_itself(frame) or is_turned_over(frame))

    // The check mark is so thin that its outline passes the window's panes before they've closed.
    pair = [all[first], target]
    is_known_limit = pair.has(icons.check()) and pair.has(icons.window())
    expect frames(button, 0s).any(has_stray_hole) == is_known_limit
  }
}

test "a convex piece splits into others, and they merge, without crossing" (seed: u64) {
  var rng = random.new(seed)
  whole = solid([tilted_polygon(edit rng)])
  parts = solid(List.filled_by(2 + rng.below(3), _ => tilted_polygon(edit rng)))
  for (from, to) in [(whole, parts), (parts, whole)] {
    var button = Morph.new(relisted(from, edit rng))
    button.go_to(relisted(to, edit rng), 0s)
    expect not frames(button, 0s).any(frame => crosses_itself(frame) or is_turned_over(frame))
  }
}

test "a change among the demo's convex icons can be interrupted without crossing" {
  all = convex_icons()
  (first, second) = (all[each(0..all.size)], all[each(0..all.size)])
  for third in all {
    for now in [30ms, 100ms, 150ms, 200ms, 270ms] {
      var button = Morph.new(first)
      button.go_to(second, 0s)
      button.go_to(third, now)
      expect not frames(button, now).any(crosses_itself)
    }
  }
}

test "play, pause and stop don't cross, however they're clicked" (seed: u64) {
  var rng = random.new(seed)
  all = [icons.play(), icons.pause(), icons.stop()]
  var button = Morph.new(all[rng.below(3)]), now = 0s
  for _ in 0..12 {
    button.go_to(relisted(all[rng.below(3)], edit rng), now)
    expect not frames(button, now).any(crosses_itself)
    now += rng.below(330) * 1ms
  }
}

fn never_turns_over(seed: u64) -> Bool {
  var rng = random.new(seed)
  all = demo_icons()
  var button = Morph.new(all[0]), now = 0s, chosen = 0
  for _ in 0..4 {
    chosen = (chosen + 1 + rng.below(all.size - 1)) % all.size
    button.go_to(relisted(all[chosen], edit rng), now)
    if frames(button, now).any(is_turned_over) { return false }
    now += rng.below(330) * 1ms
  }

  true
}

test "no outline or hole of the demo's icons turns over, however they're clicked" (seed: u64) {
  expect never_turns_over(seed)
}

test "a frame that crosses itself by accident isn't reversed, though that would be less travel" {
  expect never_turns_over(each(509, 2228, 8771))
}

test "an icon that only slides keeps its shape, even if it's redirected" {
  var rng = random.new(1)
  icon = each(demo_icons())
  var button = Morph.new(icon, linear)
  button.go_to(relisted(slid(icon, 4.0, 0.0), edit rng), 0s)
  button.go_to(relisted(slid(icon, 0.0, 4.0), edit rng), 150ms)
  frame = button.at(300ms)
  expect frame.point_count() == icon.point_count()
  expect has_corners_of(frame, slid(icon, 1.0, 2.0), 1e-6)
}
