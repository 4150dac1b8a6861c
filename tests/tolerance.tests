// Rule 2: an interruption may shift an edge by the tolerance and no more, and it uses that to keep
// points from piling up.
import morph { Icon, Morph, Options, Piece }
import random
import ../demo/icons { pause, play }
import ../engine/samples { box, donut, doodle, round, solid }
import ../engine/screen { stray }

// Leaves out the rings that an interruption may drop.
fn without_specks(icon: Icon, tolerance: F64) -> Icon {
  rings = icon.pieces.flat_map(piece => piece.rings())
  solid(rings.filter(ring => ring.any(a => ring.any(b => (a - b).length() > tolerance))))
}

test "an interruption drops the detail that's within the tolerance" {
  tolerance = each(0.01, 0.1, 1.0)
  var button = Morph.new(solid([round(12.0, 12.0, 10.0, 256)]), Options { tolerance })
  button.go_to(solid([round(12.0, 12.0, 9.0, 256)]), 0s)
  before = button.at(150ms)
  button.go_to(play(), 150ms)
  after = button.at(150_001us)
  expect before.point_count() == 256 and after.point_count() <= 128 + 3

  // Halving a circle's points shifts its edges four times as far, so this much is always usable.
  expect tolerance / 4.0 < stray(before, after) <= tolerance
}

test "an interruption drops a piece or a hole only if it's within the tolerance" {
  // Each speck is 0.5 from corner to corner.
  (tolerance, rings) = each((0.51, 1), (0.49, 3))
  holed = Piece { outline: box(8.0, 8.0, 16.0, 16.0), holes: [box(9.0, 9.0, 9.3, 9.4)] }
  specked = Icon { pieces: [holed, Piece { outline: box(1.0, 1.0, 1.3, 1.4) }] }
  var button = Morph.new(specked, Options { tolerance })
  button.go_to(donut(), 0s)
  button.go_to(play(), 1us)
  expect button.at(2us).pieces.sum(piece => piece.rings().size) == rings
}

test "rapid clicks leave fewer points with the default tolerance than with none" {
  icons = [donut(), solid([round(12.0, 12.0, 11.0, 10, dent: 0.4)]), play()]
  var button = Morph.new(play()), exact = Morph.new(play(), Options { tolerance: 0.0 })
  for click in 0..30 {
    button.go_to(icons[click % 3], click * 150ms)
    exact.go_to(icons[click % 3], click * 150ms)
  }

  expect button.at(4400ms).point_count() * 2 < exact.at(4400ms).point_count()
}

test "no click shifts an edge by more than the tolerance, or at all from rest" (seed: u64) {
  var rng = random.new(seed)
  icons = [play(), pause(), donut(), doodle(edit rng), doodle(edit rng)]
  largest = icons.map(icon => icon.point_count()).max() else 0
  options = Options { tolerance: rng.float().powi(3), max_points: largest + rng.below(100) }
  var button = Morph.new(icons[0], options), now = 0s, chosen = 0
  for _ in 0..8 {
    chosen = (chosen + 1 + rng.below(icons.size - 1)) % icons.size

    // Two doodles may both be empty. Asking again interrupts nothing, so the edges keep moving.
    if icons[chosen] == button.target { continue }
    allowed = (if button.is_moving(now) { options.tolerance } else { 0.0 }) + 1e-6
    before = without_specks(button.at(now), allowed)
    button.go_to(icons[chosen], now)
    expect stray(before, button.at(now + 1us)) <= allowed
    now += rng.below(400) * 1ms
  }
}
