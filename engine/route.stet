// Finds a way from the visible shape to an icon that stays within the point limit.
//
// Every interruption adds the new icon's corners to those on the screen. Dropping what's within the
// tolerance usually makes up for that. When it doesn't, the route opens by flattening the visible
// shape's finest detail, which takes no new points and frees some for the rest of the way.
import ./blend { match_icons }
import ./bodies { Bodies, bodies_with_turning, bodies_without_turning }
import ./canonical { canonical }
import ./geometry { Bounds }
import ./history { History }
import ./shapes { Icon }
import ./simplify { flatten, simplify }
import ./stills { Parts }
import ./turn { Turn }
import ./tween { Tween, shrink_piece }

// The still pieces and the turns take the whole way. The others follow the opening, and then
// `main`.
pub data Route {
  still: Tween = Tween { pieces: [] },
  turns: List<Turn> = [],
  opening: Opening? = none,
  main: Tween,
}

// `share` is the part of the route that the opening takes, which is more than 0 and less than 1.
pub data Opening { tween: Tween, share: F64 }

pub spec fn Route.fits(self, limit: Int) -> Bool {
  room = limit - @still.points() - @turns.sum(turn => turn.ends.points())
  @main.points() <= room and if @opening is some(opening) { opening.tween.points() <= room }
}

// Returns the shape at a fraction of the way, from 0 to 1.
pub fn Route.at(self, fraction: F64) -> Icon {
  claim every limit: Int {
    if @fits(limit) { result.points() <= limit }
  }

  claim identical(
    result.pieces,
    @others_at(fraction).pieces
      + @still.at(fraction).pieces
      + @turns.flat_map(turn => turn.at(fraction).pieces),
  )

  var icon = @others_at(fraction)
  icon.pieces.append(@still.at(fraction).pieces)
  for turn in @turns { icon.pieces.append(turn.at(fraction).pieces) }
  icon
}

// Returns the pieces that neither turn nor stay still.
fn Route.others_at(self, fraction: F64) -> Icon {
  // Each part is played from its start to its end at one pace, within its own share of the way.
  claim identical(result, match @opening {
    none => @main.at(fraction)
    some(opening) if fraction < opening.share =>
      opening.tween.at(progress(fraction, 0.0, opening.share))
    some(opening) => @main.at(progress(fraction, opening.share, 1.0))
  })

  opening = @opening else return @main.at(fraction)
  if fraction < opening.share {
    return opening.tween.at(progress(fraction, 0.0, opening.share))
  }

  @main.at(progress(fraction, opening.share, 1.0))
}

// Returns how much is done of the part of a route that lies between two fractions of the way.
fn progress(fraction: F64, start: F64, end: F64) -> F64 { (fraction - start) / (end - start) }

pub proof fn progress_is_steady(start: F64, end: F64, a: F64, b: F64) {
  require 0.0 <= start <= a <= b <= end <= 1.0, end - start >= 1e-4

  claim progress(start, start, end).abs() <= 1e-9
  claim (progress(end, start, end) - 1.0).abs() <= 1e-9
  claim (progress(b, start, end) - progress(a, start, end) - (b - a) / (end - start)).abs() <= 1e-9
}

// The detail that's flattened starts at 2^-10 of the shape's size, and doubles until there's room.
const finest_level = 10

// `turning` is the caller's option, which says whether anything may turn.
pub fn plan(
  visible: Icon,
  target: Icon,
  tolerance: F64,
  max_points: Int,
  turning: Bool,
  history: History,
) -> Route {
  proved require visible.points() <= max_points and target.points() <= max_points
  claim result.fits(max_points)
  claim turning or result.turns.is_empty()

  // Neither part has to be played in an instant.
  claim if result.opening is some(opening) { 1.0 / 1024.0 <= opening.share <= 0.5 }

  (start, end) = (canonical(visible), canonical(target))
  Bodies { turns, parts: Parts { still, from, to }, matching } = if turning {
    bodies_with_turning(start, end, tolerance, history)
  } else {
    bodies_without_turning(start, end, tolerance)
  }

  // What turns or stays still keeps all of its points, so the others have to make do with the rest.
  room = max_points - still.point_count() - turns.sum(turn => turn.ends.point_count())
  direct = matching.blend(history.has_lobes)
  if direct.point_count() <= room { return Route { still, turns, main: direct } }
  if from.point_count() > room or to.point_count() > room {
    panic("turning or staying still adds no points")
  }

  (opening, main) = detour(from, to, room, history.has_lobes)
  Route { still, turns, opening, main }
}

// Returns the two parts of a route between icons that are too detailed to blend directly.
fn detour(start: Icon, target: Icon, max_points: Int, has_lobes: Bool) -> (Opening, Tween) {
  proved require start.points() <= max_points and target.points() <= max_points
  claim result.0.tween.points() <= max_points and result.1.points() <= max_points
  claim 1.0 / 1024.0 <= result.0.share <= 0.5

  size = extent(start)
  for level in reverse 1..=finest_level {
    // Finer detail takes less time to flatten, so the icon doesn't seem to hesitate.
    share = F64(1.0).ldexp(-level)
    coarse = simplify(start, size * share)
    if coarse.point_count() + target.point_count() > max_points { continue }

    // Cuts add points too, so this still may not fit.
    main = match_icons(coarse, target).blend(has_lobes)
    if main.point_count() <= max_points {
      return (Opening { tween: flatten(start, size * share), share }, main)
    }
  }

  // The target leaves no room for anything else, so it grows once the old shape has gone.
  (Opening { tween: vanish(start), share: 0.5 }, vanish(canonical(target)).reversed())
}

fn extent(icon: Icon) -> F64 {
  points = icon.pieces.flat_map(piece => piece.outline)
  if points.is_empty() { 0.0 } else { Bounds.of(points).diagonal() }
}

fn vanish(icon: Icon) -> Tween {
  claim result.points() == icon.points()

  Tween { pieces: icon.pieces.map(shrink_piece) }
}
