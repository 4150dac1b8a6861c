// What's turning goes on turning, and keeps its shape, when it's redirected.
import morph { Icon, Options, Piece, Point, ring }
import random
import ../demo/icons { grid, radio_off, stop }
import ../engine/samples { both, box, relisted, round, solid, turned, with_each_point }
import ../engine/screen { all_points, has_corner, is_near, shows, shows_only, spans }
import ./buttons { clicked, linear }

// The hands are turned clockwise from 12:00 by so many degrees.
fn clock(hour: F64, minute: F64) -> Icon {
  short = ring([(11.0, 13.0), (11.0, 7.0), (12.0, 6.0), (13.0, 7.0), (13.0, 13.0)])
  long = ring([(11.4, 13.0), (11.4, 4.0), (12.0, 3.0), (12.6, 4.0), (12.6, 13.0)])
  both(turned(solid([short]), hour), turned(solid([long]), minute))
}

test "a clock's hands turn back when their turn is taken back halfway" {
  button = clicked(clock(60.0, 0.0), [(0ms, clock(90.0, 180.0)), (150ms, clock(60.0, 0.0))])
  expect has_corner(button.at(150ms), 17.80, 10.45) and has_corner(button.at(150ms), 21.0, 12.0)
  expect has_corner(button.at(300ms), 17.54, 9.70) and has_corner(button.at(300ms), 18.36, 5.64)
  expect shows(button.at(300ms), clock(67.5, 45.0))
}

test "they turn back whenever it's taken back" {
  ms = each(1..30) * 10
  clicks = [(0ms, clock(90.0, 180.0)), (ms * 1ms, clock(60.0, 0.0))]
  button = clicked(clock(60.0, 0.0), clicks, linear)
  share = F64(ms) / 300.0 / 2.0
  expect shows(button.at(ms * 1ms + 150ms), clock(60.0 + 30.0 * share, 180.0 * share))
}

test "a clock's hands keep their shapes in a quick return" {
  home = clock(60.0, 0.0)
  button =
    clicked(home, [(0ms, clock(90.0, 180.0)), (150ms, home)], Options { quick_returns: true })
  expect has_corner(button.at(225ms), 17.54, 9.70) and has_corner(button.at(225ms), 18.36, 5.64)
  expect shows_only(button.at(225ms), clock(67.5, 45.0))
  expect button.is_moving(299ms) and not button.is_moving(300ms) and button.at(300ms) == home
}

test "a clock's hands are still in mid-turn after a change that has had no time" {
  home = clock(60.0, 0.0)
  button = clicked(home, [(0ms, clock(90.0, 180.0)), (150ms, stop()), (150ms, home)])
  expect has_corner(button.at(300ms), 17.54, 9.70) and has_corner(button.at(300ms), 18.36, 5.64)
  expect shows_only(button.at(300ms), clock(67.5, 45.0))
}

// Some of these differ only in size, in a hole or by being mirror images, and two are the same.
fn hands() -> List<Piece> {
  flag = ring([(11.5, 13.0), (11.5, 3.0), (15.0, 5.0), (12.5, 6.0), (12.5, 13.0)])
  bar = box(11.0, 4.0, 13.0, 13.0)
  clock(0.0, 0.0).pieces + turned(clock(0.0, 0.0), 0.0, 0.8).pieces + [
    Piece { outline: flag },
    Piece { outline: flag.map(point => Point { ..point, x: 24.0 - point.x }) },
    Piece { outline: bar },
    Piece { outline: bar },
    Piece { outline: bar, holes: [box(11.5, 5.0, 12.5, 6.0)] },
    Piece { outline: bar, holes: [box(11.5, 8.0, 12.5, 9.0)] },
  ]
}

fn turned_piece(piece: Piece, degrees: F64) -> Piece {
  turned(Icon { pieces: [piece] }, degrees).pieces[0]
}

fn has_shape_of(piece: Piece, other: Piece) -> Bool {
  is_near(spans(piece.rings().flat_map(r => r)), spans(other.rings().flat_map(r => r)), 0.06)
}

test "hands that lie over each other keep their shapes, however they're redirected" (seed: u64) {
  var rng = random.new(seed), chosen = hands()
  rng.shuffle(edit chosen)
  chosen.truncate(2 + rng.below(3))

  // They set out well apart, since a change from rest pairs them by place.
  [first, second] = [0.0, 10.0].map(step => Icon {
    pieces: List.filled_by(
      chosen.size,
      i => turned_piece(chosen[i], (90.0 + step) * F64(i) + step),
    ),
  }) else panic("there are two steps")

  var button = clicked(first, [(0ms, second)], Options { tolerance: rng.float().powi(3) }), now = 0s
  extras = [solid([]), solid([]), radio_off(), solid([round(12.0, 8.0, 4.0, 7)])]
  for _ in 0..12 {
    now += rng.below([2, 300, 300][rng.below(3)]) * 1ms
    var target = chosen.map(hand => turned_piece(hand, 360.0 * rng.float()))

    // Some hands are at times sent to just where they are, and still have to go on from there.
    if rng.below(3) == 0 and not chosen.all(hand => has_shape_of(hand, chosen[0])) {
      target.retain(piece => not has_shape_of(piece, chosen[0]))
      target.append(button.at(now).pieces.filter(piece => has_shape_of(piece, chosen[0])))
    }

    button.go_to(relisted(Icon { pieces: target + extras[rng.below(4)].pieces }, edit rng), now)
    frame = button.at(now + 150ms)
    for hand in chosen {
      expect frame.pieces.count(piece => has_shape_of(piece, hand))
        == chosen.count(piece => has_shape_of(piece, hand))
    }
  }
}

test "turning squares still merge, if there aren't enough copies for all of them" {
  button = clicked(grid(), [(0ms, turned(grid(), 20.0)), (150ms, stop())])
  plain = clicked(button.at(150ms), [(150ms, stop())], Options { turning: false })
  expect shows(button.at(300ms), plain.at(300ms))
}

test "hands of extreme sizes are redirected with finite frames" {
  sizes = [5e-324, 1e-300, 1e-160, 1.0, 4e98]
  (first, last) = (each(sizes), each(sizes))
  button = clicked(with_each_point(clock(60.0, 0.0), point => point * first), [
    (0ms, with_each_point(clock(90.0, 180.0), point => point * first)),
    (150ms, with_each_point(clock(60.0, 0.0), point => point * last)),
  ])

  expect all_points(button.at(300ms)).all(point => point.is_finite())
}
