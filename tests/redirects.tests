// What's turning goes on turning, and keeps its shape, when it's redirected.
import morph { Icon, Options, Point, ring }
import ../engine/samples { solid, turned }
import ../engine/screen { all_points, shows }
import ./buttons { clicked }

// The hands are turned clockwise from 12:00 by so many degrees.
fn clock(hour: F64, minute: F64) -> Icon {
  short = ring([(11.0, 13.0), (11.0, 7.0), (12.0, 6.0), (13.0, 7.0), (13.0, 13.0)])
  long = ring([(11.4, 13.0), (11.4, 4.0), (12.0, 3.0), (12.6, 4.0), (12.6, 13.0)])
  Icon { pieces: turned(solid([short]), hour).pieces + turned(solid([long]), minute).pieces }
}

fn has_corner(icon: Icon, x: F64, y: F64) -> Bool {
  all_points(icon).any(point => (point - Point { x, y }).length() <= 0.02)
}

test "a clock's hands turn back when their turn is taken back halfway" {
  button = clicked(clock(60.0, 0.0), [(0ms, clock(90.0, 180.0)), (150ms, clock(60.0, 0.0))])
  expect has_corner(button.at(150ms), 17.80, 10.45) and has_corner(button.at(150ms), 21.0, 12.0)
  expect has_corner(button.at(300ms), 17.54, 9.70) and has_corner(button.at(300ms), 18.36, 5.64)
  expect shows(button.at(300ms), clock(67.5, 45.0))
}

test "they turn back whenever it's taken back" {
  ms = each(1..30) * 10
  clicks = [(0ms, clock(90.0, 180.0)), (ms * 1ms, clock(60.0, 0.0))]
  button = clicked(clock(60.0, 0.0), clicks, Options { easing: :linear })
  share = F64(ms) / 300.0 / 2.0
  expect shows(button.at(ms * 1ms + 150ms), clock(60.0 + 30.0 * share, 180.0 * share))
}
