// A shape never turns farther than it has to.
import morph { Icon, ring }
import ../demo/icons { grid, menu, play, stop }
import ../engine/samples { box, solid }
import ../engine/screen { shows, stray }
import ./buttons { clicked, frames }

fn plus() -> Icon {
  solid([
    ring([
      (19.0, 13.0),
      (13.0, 13.0),
      (13.0, 19.0),
      (11.0, 19.0),
      (11.0, 13.0),
      (5.0, 13.0),
      (5.0, 11.0),
      (11.0, 11.0),
      (11.0, 5.0),
      (13.0, 5.0),
      (13.0, 11.0),
      (19.0, 11.0),
    ]),
  ])
}

fn skip_back() -> Icon {
  solid([ring([(18.0, 6.0), (9.5, 12.0), (18.0, 18.0)]), box(6.0, 6.0, 8.0, 18.0)])
}

test "a symmetric icon that's taken back early goes straight home" {
  (home, away, back, limit) = each(
    (plus(), play(), 56ms, 0.35),
    (grid(), play(), 50ms, 0.3),
    (menu(), skip_back(), 60ms, 0.65),
  )

  button = clicked(home, [(0ms, away), (back, home)])
  for frame in frames(button, back) { expect stray(frame, home) <= limit }
}

test "a square with one corner nudged doesn't turn" {
  nudged = solid([ring([(6.5, 6.0), (18.0, 6.0), (18.0, 18.0), (6.0, 18.0)])])
  halfway = solid([ring([(6.25, 6.0), (18.0, 6.0), (18.0, 18.0), (6.0, 18.0)])])
  expect shows(clicked(stop(), [(0ms, nudged)]).at(150ms), halfway)
}

fn slanted_menu(by: F64) -> Icon {
  top = ring([(3.0 + by, 6.0), (21.0 + by, 6.0), (21.0, 8.0), (3.0, 8.0)])
  Icon { pieces: solid([top]).pieces + menu().pieces[1..] }
}

test "a menu with its top bar nudged doesn't turn" {
  expect shows(clicked(menu(), [(0ms, slanted_menu(0.5))]).at(150ms), slanted_menu(0.25))
}
