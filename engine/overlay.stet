// Lays one shape over another at a given angle, and finds which corner lands on which.
import ./rim { Rim }
import ./shapes { Piece, Point, Ring }
import ./tween { MovingPiece, Track, Tween }

// The center and the unit that a shape is measured by, so that its place and size don't matter.
pub data Ruler { center: Point, radius: F64 }

// The center is the mean of the corners, which doesn't depend on which will land on which. Returns
// none if the corners are all in one place.
pub fn Ruler.of(pieces: [Piece]) -> Ruler? {
  points = corners(pieces)
  if points.is_empty() { return none }
  center = mean(points)
  radius = try points.map(point => (point.x - center.x).hypot(point.y - center.y)).max()
  if radius == 0.0 { none } else { Ruler { center, radius } }
}

pub fn Ruler.measure(self, point: Point) -> Point { (point - @center) / @radius }

// Returns every point of every outline and hole.
pub fn corners(pieces: [Piece]) -> List<Point> {
  var points = List<Point>()
  for piece in pieces {
    points.extend(piece.outline)
    for hole in piece.holes { points.extend(hole) }
  }

  points
}

pub fn mean(points: [Point]) -> Point {
  require not points.is_empty()

  var total = Point.zero()
  for point in points { total += point - points[0] }
  points[0] + total / F64(points.size)
}

// One ring of a shape.
data Loop {
  supplied: Ring,
  measured: Ring,
  center: Point,

  // The position of its first corner among the shape's corners.
  first: Size,

  // The position of its piece's outline among the shape's rings. The holes follow that.
  outline: Size,

  // This is none for a hole.
  hole_count: Size?,
}

fn loops(pieces: [Piece], ruler: Ruler) -> List<Loop> {
  var found = List<Loop>(), first: Size = 0
  for piece in pieces {
    outline = found.size
    for i in 0..=piece.holes.size {
      supplied = if i == 0 { piece.outline } else { piece.holes[i - 1] }
      hole_count = if i == 0 { some(piece.holes.size) } else { none }
      measured = supplied.map(point => ruler.measure(point))
      found.push(Loop { supplied, center: mean(measured), measured, first, outline, hole_count })
      first += supplied.size
    }
  }

  found
}

// `suspect` is the ring of `to` that last had nowhere to land. It's tried first, since what tells
// two shapes apart at one angle usually does at the next.
pub type Overlay {
  from: List<Loop>,
  to: List<Loop>,
  from_centers: List<Point>,
  rim: Rim,
  suspect: Size = 0,
}

pub fn Overlay.new(from: [Piece], from_ruler: Ruler, to: [Piece], to_ruler: Ruler) -> Overlay {
  require from.size == to.size

  (before, after) = (loops(from, from_ruler), loops(to, to_ruler))
  from_centers = before.map(own => own.center)
  rim = Rim.new(after.map(own => own.center), from_centers)
  Overlay { from: before, to: after, from_centers, rim }
}

// Turns and scales `to` by `spin`, as `Point.rotate` does. If each of its corners then lands within
// `slack` of its own corner of `from`, piece on piece and hole on hole, returns their tracks.
pub fn Overlay.lay(edit self, spin: Point, slack: F64) -> Tween? {
  if not @rim.has_room(spin, slack) { return none }

  var landings = List.filled(@to.size, List<Landing>())
  for step in 0..@to.size {
    ring = (@suspect + step) % @to.size
    landings[ring] = @landings_of(ring, spin, slack)
    if landings[ring].is_empty() {
      @suspect = ring
      return none
    }
  }

  var options = List<List<(Size, MovingPiece)>>()
  for ring, own in @to {
    if own.hole_count is none { continue }
    options.push(landings[ring].filter_map(outline => {
      (outline.from, try @with_holes(outline, landings))
    }))
  }

  chosen = try assign(options.map(row => row.map(option => option.0)))
  Tween { pieces: List.filled_by(options.size, i => options[i][chosen[i]].1) }
}

// Says whether two corners' rings land on each other, with those corners paired. The corners are
// given by their positions in `corners`.
pub fn Overlay.can_pair(self, from: Size, to: Size, spin: Point, slack: F64) -> Bool {
  (other, own) = (loop_with(@from, from), loop_with(@to, to))
  other.measured.size == own.measured.size and [1, -1].any(step => {
    start = (from - other.first - step * (to - own.first)).floor_mod(own.measured.size)
    miss_within(other.measured, own.measured, spin, Shift { start, step }, slack * slack)
      is not none
  })
}

fn loop_with(all: [Loop], corner: Size) -> read Loop {
  all[all.partition_point(own => own.first <= corner) - 1]
}

// Returns the rings of `from` that one of `to` lands on, closest first.
fn Overlay.landings_of(self, to: Size, spin: Point, slack: F64) -> List<Landing> {
  own = @to[to]
  center = own.center.rotate(spin)
  var found = List<Landing>()
  for from, place in @from_centers {
    if (place - center).length_squared() > slack * slack { continue }
    other = @from[from]
    if other.measured.size != own.measured.size or other.hole_count != own.hole_count { continue }
    (shift, miss) = best_shift(other.measured, own.measured, spin, slack) else continue
    found.push(Landing { from, to, shift, miss })
  }

  found.sort_by(landing => landing.miss)
  found
}

// Returns the tracks of a piece whose outline has landed, if its holes land on that piece's holes.
fn Overlay.with_holes(self, outline: Landing, landings: [List<Landing>]) -> MovingPiece? {
  options = List.filled_by(try @to[outline.to].hole_count, i => {
    landings[outline.to + 1 + i].filter(hole => @from[hole.from].outline == outline.from)
  })

  chosen = try assign(options.map(row => row.map(hole => hole.from)))
  MovingPiece {
    outline: @tracks(outline),
    holes: List.filled_by(options.size, i => @tracks(options[i][chosen[i]])),
  }
}

fn Overlay.tracks(self, landing: Landing) -> List<Track> {
  (from, to) = (@from[landing.from].supplied, @to[landing.to].supplied)
  List.filled_by(to.size, i => Track { from: from[landing.shift.apply(i, to.size)], to: to[i] })
}

// One ring on another. `miss` is the square of the farthest that a corner is off.
data Landing { from: Size, to: Size, shift: Shift, miss: F64 }

// Corner i of one ring lands on corner `start + step * i` of the other.
pub data Shift { start: Int, step: Int }

// This is in the innermost loop, where a remainder would be slow.
pub fn Shift.apply(self, corner: Int, size: Int) -> Int {
  at = @start + @step * corner
  if at < 0 { at + size } else if at >= size { at - size } else { at }
}

// Returns the closest way in which one ring lands on another, and its miss.
fn best_shift(from: Ring, to: Ring, spin: Point, slack: F64) -> (Shift, F64)? {
  first = to[0].rotate(spin)
  var starts = List<(Int, F64)>()
  for i, corner in from {
    miss = (corner - first).length_squared()
    if miss <= slack * slack { starts.push((i, miss)) }
  }

  starts.sort_by(start => start.1)

  // Canonical rings run the same way, unless they cross themselves or have so little area that
  // rounding decides. A thin one may land both ways, and is only reversed if that's twice as close.
  var best: (Shift, F64)? = none
  for step in [1, -1] {
    var limit = best.map(((_, miss)) => miss / 4.0) else slack * slack
    for (start, _) in starts {
      shift = Shift { start, step }
      miss = miss_within(from, to, spin, shift, limit) else continue
      if best is none or miss < limit { (best, limit) = (some((shift, miss)), miss) }
    }
  }

  best
}

// Returns the square of the farthest that a corner is off, or none if that's more than `limit`.
fn miss_within(from: Ring, to: Ring, spin: Point, shift: Shift, limit: F64) -> F64? {
  var worst = 0.0
  for i, corner in to {
    worst = max(worst, (from[shift.apply(i, to.size)] - corner.rotate(spin)).length_squared())
    if worst > limit { return none }
  }

  worst
}

// Chooses an item from each row, with none chosen twice, and returns their positions in the rows.
// Rows get their first items if those all differ. Otherwise earlier choices make way (Kuhn's
// algorithm), since rings can be closer together than the slack.
fn assign(rows: [List<Size>]) -> List<Size>? {
  var holders = Map<Size, Size>(), chosen = List.filled(rows.size, Size(0))
  for row in 0..rows.size {
    var asked = Set<Size>()
    if not make_way(rows, row, edit holders, edit chosen, edit asked) { return none }
  }

  chosen
}

fn make_way(
  rows: [List<Size>],
  row: Size,
  edit holders: Map<Size, Size>,
  edit chosen: List<Size>,
  edit asked: Set<Size>,
) -> Bool {
  asked.add(row)

  // allow(may-not-terminate): no row is asked twice.
  at = rows[row].find_where(item => not holders.has(item)) else rows[row].find_where(item => {
    holders.get(item) is some(holder)
      and not asked.has(holder)
      and make_way(rows, holder, edit holders, edit chosen, edit asked)
  })

  chosen[row] = at else return false
  holders[rows[row][chosen[row]]] = row
  true
}
