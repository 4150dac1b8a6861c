// Decides which point of one ring travels to which point of another.
//
// Imagine walking around both rings at once, with a finger on an edge of each. A step passes a
// corner of one ring, which is then paired with the nearest point on the other's edge, or a corner
// of both, which are paired with each other. So every corner is kept, and the corners stay in
// order. Points that land on one edge may double back along it, which flattens an overhang without
// making it cross itself.
//
// The walk with the least travel is a shortest path through a grid that has a row for each edge of
// one ring and a column for each edge of the other.
import ./crossing { crosses_itself }
import ./geometry { Bounds, squared_gap, fraction_along, on_edge }
import ./shapes { Point, Ring }
import ./tween { Track }

// Pairs up two canonical outlines, or two holes. A ring that crosses itself has lobes that run both
// ways, so if the change `has_lobes`, it goes whichever way has less travel.
pub fn align_rings(from: Ring, to: Ring, has_lobes: Bool) -> List<Track> {
  tracks = align(from, to)
  if not has_lobes { return tracks }

  // A tie or a rounding error never reverses a ring.
  limit = travel_of(tracks) - 1e-10
  if crosses_itself(from) { return align_within(from.reversed(), to, limit) else tracks }
  if crosses_itself(to) { return align_within(from, to.reversed(), limit) else tracks }
  tracks
}

// Returns none unless the travel is less than `limit`.
fn align_within(from: Ring, to: Ring, limit: F64) -> List<Track>? {
  if not may_travel_less(from, to, limit) { return none }
  tracks = align(from, to)
  if travel_of(tracks) < limit { tracks } else { none }
}

fn travel_of(tracks: [Track]) -> F64 {
  before = Bounds.of(tracks.map(track => track.from))
  after = Bounds.of(tracks.map(track => track.to))
  tracks.sum(track => (before.normalize(track.from) - after.normalize(track.to)).length_squared())
}

// Returns false only if no walk has less travel than `limit`. This takes one pass, since it counts
// only the larger ring's corners, and lets a walk start and end at any column.
fn may_travel_less(from: Ring, to: Ring, limit: F64) -> Bool {
  (larger, smaller) = if from.size >= to.size { (from, to) } else { (to, from) }
  columns = normalized_laps(smaller, 2)

  // This holds the least travel so far that ends in each column, or in one before it.
  var least = List.filled(columns.size - 1, 0.0)
  for corner in normalized_laps(larger, 1)[..larger.size] {
    var best = F64.infinity()
    for column, edit travel in least {
      best = min(best, travel + squared_gap(corner, columns[column], columns[column + 1]))
      travel = best
    }

    if best >= limit { return false }
  }

  true
}

// Pairs up two rings that run in the same direction. Travel is measured with the rings laid over
// each other at the same size, since moving or growing a whole ring can't twist it. It's the sum of
// the squared distances, because a plain sum favors one long move, which makes shapes lopsided.
fn align(from: Ring, to: Ring) -> List<Track> {
  require not from.is_empty(), not to.is_empty()

  // A path is found for each column, so the smaller ring supplies the columns.
  if from.size >= to.size { return align_larger(from, to) }
  align_larger(to, from).map(track => track.reversed())
}

fn align_larger(from: Ring, to: Ring) -> List<Track> {
  grid = Grid { rows: normalized_laps(from, 1), columns: normalized_laps(to, 2) }
  walk = grid.shortest_walk()
  var tracks = List<Track>()
  for row, span in walk.spans {
    (start, end) = (from[row % from.size], from[(row + 1) % from.size])
    for column in span.first..span.last {
      corner = grid.columns[column + 1]
      along = fraction_along(corner, grid.rows[row], grid.rows[row + 1])
      tracks.push(Track { from: on_edge(start, end, along), to: to[(column + 1) % to.size] })
    }

    next = walk.spans.get(row + 1) else break
    (left, right) = (to[span.last % to.size], to[(span.last + 1) % to.size])
    along = if next.first > span.last {
      1.0
    } else {
      fraction_along(grid.rows[row + 1], grid.columns[span.last], grid.columns[span.last + 1])
    }

    tracks.push(Track { from: end, to: on_edge(left, right, along) })
  }

  tracks
}

// Returns the normalized ring, repeated `laps` times, and then the edge that begins the next lap.
fn normalized_laps(ring: Ring, laps: Size) -> List<Point> {
  bounds = Bounds.of(ring)
  List.filled_by(ring.size * laps + 2, i => bounds.normalize(ring[i % ring.size]))
}

// Edge i of a ring runs from its point i to its point i + 1. The columns go around twice, so that a
// walk from any of them is a path down and to the right.
data Grid { rows: List<Point>, columns: List<Point> }

// The columns that a walk visits in one row, including both ends.
data Span { first: Int, last: Int }

// A walk has a span for each row, and one more for its return to the first row.
data Walk { spans: List<Span>, travel: F64 }

// Each point adds this to a walk's travel, so that a tie or a rounding error never adds a point.
const point_cost = 1e-12

type Step = down | right | diagonal

fn Grid.row_count(self) -> Int { @rows.size - 2 }

fn Grid.column_count(self) -> Int { (@columns.size - 2) / 2 }

fn Grid.shortest_walk(self) -> Walk {
  lap = @column_count()
  first = @walk_from(0, List.filled(@row_count() + 1, Span { first: 0, last: lap }))
  lap_later = first.spans.map(span => Span { first: span.first + lap, last: span.last + lap })
  var best = copy first
  @search_between(first.spans, lap_later, edit best)
  best
}

// Tries each start between those of two shortest walks. Shortest walks needn't cross, so each one
// that's found halves the part of the grid that the rest have to search (Maes's algorithm).
fn Grid.search_between(self, left: [Span], right: [Span], edit best: Walk) {
  if right[0].first - left[0].first < 2 { return }
  start = (left[0].first + right[0].first) / 2
  end = start + @column_count()
  allowed = List.filled_by(left.size, row => {
    Span { first: max(left[row].first, start), last: min(right[row].last, end) }
  })

  middle = @walk_from(start, allowed)
  if middle.travel < best.travel { best = copy middle }

  // allow(may-not-terminate): each call has half as many starts left to try.
  @search_between(left, middle.spans, edit best)
  @search_between(middle.spans, right, edit best)
}

// Returns the shortest walk that begins at column `start`, goes once around both rings, and stays
// in the allowed spans.
fn Grid.walk_from(self, start: Int, allowed: [Span]) -> Walk {
  // These hold the least travel to each allowed cell of the previous row, and of this one.
  var above = List<F64>(), here = List<F64>()
  var steps = List<Step>(), above_first = start
  for row, span in allowed {
    for column in span.first..=span.last {
      var least = if row == 0 and column == start { 0.0 } else { F64.infinity() }
      var step = Step.diagonal
      if above.get(column - 1 - above_first) is some(before) {
        least = before + (@rows[row] - @columns[column]).length_squared()
      }

      if above.get(column - above_first) is some(before) and before < least {
        travel = before + squared_gap(@rows[row], @columns[column], @columns[column + 1])
        if travel < least {
          least = travel
          step = :down
        }
      }

      if here.last() is some(before) and before < least {
        travel = before + squared_gap(@columns[column], @rows[row], @rows[row + 1])
        if travel < least {
          least = travel
          step = :right
        }
      }

      here.push(least + point_cost)
      steps.push(step)
    }

    swap(edit above, edit here)
    here.clear()
    above_first = span.first
  }

  Walk { spans: trace_back(allowed, steps), travel: above[above.size - 1] }
}

// Follows the steps backward from the last cell. `steps` has one for each allowed cell, row by row.
fn trace_back(allowed: [Span], steps: [Step]) -> List<Span> {
  var spans = copy allowed
  var column = allowed[allowed.size - 1].last, row_start = steps.size
  for row, span in reverse allowed {
    row_start -= span.last - span.first + 1
    last = column
    while steps[row_start + column - span.first] == :right { column -= 1 }
    spans[row] = Span { first: column, last }
    if steps[row_start + column - span.first] == :diagonal { column -= 1 }
  }

  spans
}
