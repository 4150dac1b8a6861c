// Some icons on a 24-unit square.
import math { tau }
import morph { Icon, Piece, Point, Ring, ring }

pub fn play() -> Icon { solid([ring([(8.0, 5.0), (19.0, 12.0), (8.0, 19.0)])]) }

pub fn pause() -> Icon {
  solid([box(6.0, 5.0, 10.0, 19.0), box(14.0, 5.0, 18.0, 19.0)])
}

pub fn stop() -> Icon { solid([box(6.0, 6.0, 18.0, 18.0)]) }

pub fn menu() -> Icon {
  solid([6.0, 11.0, 16.0].map(top => box(3.0, top, 21.0, top + 2.0)))
}

pub fn grid() -> Icon {
  corners = [(4.0, 4.0), (13.0, 4.0), (4.0, 13.0), (13.0, 13.0)]
  solid(corners.map(((x, y)) => box(x, y, x + 7.0, y + 7.0)))
}

pub fn cross() -> Icon {
  arm = ring([(0.0, -1.5), (5.5, -7.0), (7.0, -5.5)])
  solid([[0.0, 0.25, 0.5, 0.75].flat_map(turn => arm.map(point => turned(point, turn)))])
}

pub fn check() -> Icon {
  solid([ring([(3.5, 13.0), (5.0, 11.5), (9.0, 15.5), (19.0, 5.5), (20.5, 7.0), (9.0, 18.5)])])
}

pub fn left() -> Icon {
  solid([
    ring([
      (20.0, 11.0),
      (7.83, 11.0),
      (13.42, 5.41),
      (12.0, 4.0),
      (4.0, 12.0),
      (12.0, 20.0),
      (13.41, 18.59),
      (7.83, 13.0),
      (20.0, 13.0),
    ]),
  ])
}

pub fn up() -> Icon {
  solid([
    ring([
      (4.0, 12.0),
      (5.41, 13.41),
      (11.0, 7.83),
      (11.0, 20.0),
      (13.0, 20.0),
      (13.0, 7.83),
      (18.58, 13.42),
      (20.0, 12.0),
      (12.0, 4.0),
    ]),
  ])
}

pub fn right() -> Icon {
  solid([
    ring([
      (12.0, 4.0),
      (10.59, 5.41),
      (16.17, 11.0),
      (4.0, 11.0),
      (4.0, 13.0),
      (16.17, 13.0),
      (10.59, 18.59),
      (12.0, 20.0),
      (20.0, 12.0),
    ]),
  ])
}

pub fn star() -> Icon {
  solid([
    List.filled_by(10, i => {
      turned(Point { x: 0.0, y: if i % 2 == 0 { -10.0 } else { -4.2 } }, F64(i) / 10.0)
    }),
  ])
}

pub fn radio_off() -> Icon {
  Icon { pieces: [Piece { outline: circle(10.0), holes: [circle(8.0)] }] }
}

pub fn radio_on() -> Icon {
  Icon { pieces: radio_off().pieces + [Piece { outline: circle(5.0) }] }
}

pub fn window() -> Icon {
  panes = [box(5.0, 6.0, 11.0, 18.0), box(13.0, 6.0, 19.0, 18.0)]
  Icon { pieces: [Piece { outline: box(3.0, 4.0, 21.0, 20.0), holes: panes }] }
}

pub fn framed(icon: Icon) -> Icon {
  frame = Piece { outline: box(0.0, 0.0, 24.0, 24.0), holes: [box(1.0, 1.0, 23.0, 23.0)] }
  Icon { pieces: [frame] + icon.pieces }
}

// Puts a small copy of a second icon in the top right corner. That one can't have holes.
pub fn badged(icon: Icon, badge: Icon) -> Icon {
  small =
    badge.pieces.map(piece => piece.outline.map(point => point * 0.35 + Point { x: 17.0, y: -1.0 }))
  Icon { pieces: icon.pieces + solid(small).pieces }
}

fn solid(outlines: [Ring]) -> Icon { Icon { pieces: outlines.map(outline => Piece { outline }) } }

fn box(left: F64, top: F64, right: F64, bottom: F64) -> Ring {
  ring([(left, top), (right, top), (right, bottom), (left, bottom)])
}

fn circle(radius: F64) -> Ring {
  List.filled_by(48, i => turned(Point { x: radius, y: 0.0 }, F64(i) / 48.0))
}

// Turns an offset by a fraction of a circle, and adds it to the center of the square.
fn turned(offset: Point, turn: F64) -> Point {
  offset.rotate(Point { x: (tau * turn).cos(), y: (tau * turn).sin() }) + 12.0
}
