// Cuts a piece into parts that together fill exactly the same area.
import ./canonical { canonical_piece }
import ./geometry { Bounds, point_at_x }
import ./shapes { Piece, Point, Ring }

// Cuts a canonical piece into a canonical part for each of `places`, arranged as they are. Returns
// none if straight cuts can't do that, as when the places are one inside another.
pub fn divide(piece: Piece, places: [Bounds]) -> List<Piece>? {
  require not places.is_empty()

  if places.size == 1 { return [piece] }
  flipped = places.map(place => Bounds { low: flip(place.low), high: flip(place.high) })
  (vertical, horizontal) = (best_border(places), best_border(flipped))

  // allow(may-not-terminate): each cut leaves at least one place on either side.
  if vertical is some(border) and not (horizontal is some(other) and other.rank() < border.rank()) {
    return divide_left_right(piece, places, border.x)
  }

  parts = try divide_left_right(flip_piece(piece), flipped, (try horizontal).x)
  parts.map(flip_piece)
}

fn flip(point: Point) -> Point { Point { x: point.y, y: point.x } }

fn flip_piece(piece: Piece) -> Piece {
  holes = piece.holes.map(hole => hole.map(flip))
  canonical_piece(Piece { outline: piece.outline.map(flip), holes })
}

fn divide_left_right(piece: Piece, places: [Bounds], border: F64) -> List<Piece>? {
  left_places = places.filter(place => place.center().x <= border)
  right_places = places.filter(place => place.center().x > border)

  // The cut goes where the space between the two groups would be, if they were fitted to the piece.
  (left_box, right_box) = (Bounds.around(left_places), Bounds.around(right_places))
  space = left_box.high.mix(right_box.low, 0.5)
  wanted = Bounds.around(places).carry(space, Bounds.of(piece.outline)).x
  (left, right) = try cut_near(piece, wanted)

  var left_parts = (try divide(left, left_places)).reversed()
  var right_parts = (try divide(right, right_places)).reversed()
  places.map(place => {
    part = if place.center().x <= border { left_parts.pop() } else { right_parts.pop() }
    part else panic("each place has a part")
  })
}

// A way to sort places into two sides: those whose centers are at `x` or to its left, and the rest.
data Border {
  x: F64,

  // How much of the narrower side's width is also covered by the other side, from 0 to 1.
  overlap: F64,

  // The distance between the two sides' nearest centers, times the places on the smaller side.
  room: F64,
}

// The best border sorts first. Parts that are cut where their places overlap would run into each
// other, so that matters most.
fn Border.rank(self) -> (F64, F64) { (@overlap, -@room) }

// With more overlap than this, one side is as good as inside the other. It's well short of 1, so
// that rounding can't decide for places that have the same center or line up along one edge.
const max_overlap = 0.9

// Returns none if the places aren't side by side.
fn best_border(places: [Bounds]) -> Border? {
  sorted = places.sorted_by(place => place.center().x)
  (lefts, rights) = (boxes_so_far(sorted), boxes_so_far(sorted.reversed()).reversed())
  var borders = List<Border>()
  for i in 1..sorted.size {
    (x, next_x) = (sorted[i - 1].center().x, sorted[i].center().x)
    (left, right) = (lefts[i - 1], rights[i])
    common = left.high.x - right.low.x
    narrower = min(left.high.x - left.low.x, right.high.x - right.low.x)
    if x == next_x or common >= narrower * max_overlap { continue }
    overlap = if common > 0.0 { common / narrower } else { 0.0 }
    borders.push(Border { x, overlap, room: (next_x - x) * F64(min(i, sorted.size - i)) })
  }

  borders.min_by(border => border.rank())
}

// Returns the box around the first place, then around the first two, and so on.
fn boxes_so_far(places: [Bounds]) -> List<Bounds> {
  var boxes = List<Bounds>()
  for place in places { boxes.push(Bounds.around([boxes.last() else place, place])) }
  boxes
}

// How many other lines are tried, if a piece can't be cut where it's wanted.
const other_lines = 15

fn cut_near(piece: Piece, wanted: F64) -> (Piece, Piece)? {
  bounds = Bounds.of(piece.outline)
  others = List.filled_by(other_lines, i => {
    bounds.low.mix(bounds.high, F64(i + 1) / F64(other_lines + 1)).x
  })

  for x in [wanted] + others.sorted_by(other => (other - wanted).abs()) {
    if cut_at(piece, x) is some(halves) { return halves }
  }

  none
}

// Cuts a piece along a vertical line. Returns none unless that leaves one part on each side.
fn cut_at(piece: Piece, x: F64) -> (Piece, Piece)? {
  bounds = Bounds.of(piece.outline)
  if not (bounds.low.x < x < bounds.high.x) { return none }

  var left = Side {}, right = Side {}
  for ring in piece.rings() {
    // Cutting along an edge would leave a spike of no width, which would swell as it moved.
    if has_edge_on_line(ring, x) { return none }
    arcs = arcs_beside_line(ring, x)
    if arcs.is_empty() {
      if ring[0].x < x { left.holes.push(ring) } else { right.holes.push(ring) }
    }

    for arc in arcs {
      if arc[1].x < x { left.arcs.push(arc) } else { right.arcs.push(arc) }
    }
  }

  (try left.joined(), try right.joined())
}

fn has_edge_on_line(ring: Ring, x: F64) -> Bool {
  for i, point in ring {
    if point.x == x and ring[(i + 1) % ring.size].x == x { return true }
  }

  false
}

// Breaks a ring wherever it crosses a vertical line. Each arc begins and ends on the line, and has
// at least one corner in between. A ring that doesn't cross the line has no arcs.
fn arcs_beside_line(ring: Ring, x: F64) -> List<List<Point>> {
  var arcs = List<List<Point>>(), open = List<Point>()
  for i, corner in ring {
    open.push(corner)
    point = point_at_x(corner, ring[(i + 1) % ring.size], x) else continue
    open.push(point)
    arcs.push(replace(edit open, [point]))
  }

  // The ring's listing began partway through the first arc.
  if not arcs.is_empty() { arcs.push(open + arcs.remove(0)) }
  arcs
}

// What lies on one side of a cut: arcs of the rings that were cut, and the holes that weren't.
data Side { arcs: List<List<Point>> = [], holes: List<Ring> = [] }

// Joins the arcs along the cut. Returns none if they make more than one outline.
fn Side.joined(self) -> Piece? {
  // Outlines and holes run opposite ways, so each filled stretch of the cut has the end of one arc
  // and the start of another. The lowest end therefore leads to the lowest start, and so on up.
  indexes = List.filled_by(@arcs.size, i => i)
  by_start = indexes.sorted_by(i => @arcs[i][0].y)
  by_end = indexes.sorted_by(i => @arcs[i][@arcs[i].size - 1].y)
  var next = copy indexes
  for rank, arc in by_end { next[arc] = by_start[rank] }

  var outline = List<Point>(), current = 0
  for visited in 0..@arcs.size {
    if visited > 0 and current == 0 { return none }
    outline.extend(@arcs[current])
    current = next[current]
  }

  canonical_piece(Piece { outline, holes: @holes })
}
