// Morphs one icon into another, and carries on from the visible shape if it's redirected midway.
//
//     var button = Morph.new(play)
//     button.go_to(pause, now)   // On a click.
//     draw(button.at(now))       // On each frame.
//
// A time is a Duration since any moment that the caller chooses, such as the program's start.

pub module

import ./engine/canonical { is_same_icon }
import ./engine/history { History }
import ./engine/route { Route, plan }
import ./engine/shapes

pub type Point = shapes.Point
pub type Ring = shapes.Ring
pub type Piece = shapes.Piece
pub type Icon = shapes.Icon
pub type Problem = shapes.Problem

// Makes an outline or a hole from (x, y) pairs.
pub fn ring(coordinates: [(F64, F64)]) -> Ring { shapes.ring(coordinates) }

// `smooth` starts and ends slowly, and `linear` keeps one speed.
pub type Easing = smooth | linear

pub data Options {
  // How long each change takes. With 0s, icons are swapped at once.
  duration: Duration = 300ms,
  easing: Easing = :smooth,

  // How far an edge may shift at an interruption, in the icons' own units.
  tolerance: F64 = 0.01,

  // The most points that one frame may have, in all its outlines and holes together.
  max_points: Size = 1024,

  // Whether a shape that's only the old one turned, scaled or moved keeps its shape and turns.
  turning: Bool = true,

  // Whether a change that's taken back returns as quickly as it went, instead of in `duration`.
  quick_returns: Bool = false,
} where duration >= 0s and tolerance >= 0.0

claim every options: Options { options.duration >= 0s and options.tolerance >= 0.0 }

// One icon on the screen, and the change that it's making.
pub type Morph { pub readonly options: Options, pub readonly target: Icon, change: Change? }
  claim @target.points() <= @options.max_points
  claim if @change is some(change) {
    change.origin.points() <= @options.max_points and change.route.fits(@options.max_points)
  }

  claim if @change is some(change) {
    0s <= change.duration <= @options.duration and change.unfinished >= 0s
  }

type Change {
  start: Duration,
  duration: Duration,

  // What was visible at the time `start`, and how it had come about.
  origin: Icon,
  history: History,
  route: Route,

  // The target before this change, and how much longer the icon needed to reach it.
  previous: Icon,
  unfinished: Duration,
}

// Returns the fraction of an unfinished change's time that has passed, which is 0 until it starts.
fn Change.elapsed(self, now: Duration) -> F64 {
  if now <= @start { 0.0 } else { (now - @start).float_seconds() / @duration.float_seconds() }
}

// Starts at rest on an icon.
pub fn Morph.new(take icon: Icon, options: Options = Options {}) -> Morph fails Problem {
  claim fails == ((old icon).problem(options.max_points) is not none)
  claim if succeeds {
    identical(result.target, old icon) and identical(result.options, options)
  }

  claim if succeeds {
    every time: Duration { not result.is_moving(time) }
  }

  if icon.problem(options.max_points) is some(problem) { fail problem }
  Morph { options, target: icon, change: none }
}

// Starts a change from whatever is visible at `now`. If that icon is already the target, however
// it's listed, its change isn't restarted, so it's safe to call this on every frame.
pub fn Morph.go_to(edit self, icon: Icon, now: Duration) fails Problem {
  claim fails == (icon.problem(@options.max_points) is not none)
  claim if fails { identical(self, old self) } else { identical(@target, icon) }
  claim identical(@options, old @options)

  // A new change begins on what was visible, and lasts for exactly the time that it's given.
  claim if succeeds and not is_same_icon(icon, old @target) {
    lasts = (old self).time_to(icon, now)
    (if lasts > 0s { identical(@at(now), (old self).at(now)) })
      and every time: Duration { @is_moving(time) == (time - now < lasts) }
  }

  // Only a change that's taken back is ever shortened, and none takes longer than the duration.
  claim if succeeds and not is_same_icon(icon, old @target) {
    lasts = (old self).time_to(icon, now)
    0s <= lasts <= @options.duration
      and (lasts == @options.duration
        or (@options.quick_returns and (old self).is_taken_back(icon, now)))
  }

  // Asking again changes neither when the movement ends, nor any of its frames, nor its return.
  claim if is_same_icon(icon, old @target) { identical(@change, old @change) }
  claim if is_same_icon(icon, old @target) {
    every time: Duration {
      @is_moving(time) == (old self).is_moving(time)
        and if @is_moving(time) { identical(@at(time), (old self).at(time)) }
    }
  }

  if icon.problem(@options.max_points) is some(problem) { fail problem }
  if not is_same_icon(icon, @target) {
    // Only interruptions pile up points, so an icon that's at rest keeps all of its corners.
    tolerance = if @is_moving(now) { @options.tolerance } else { 0.0 }
    origin = @at(now)
    history = @history_at(now).toward(icon)
    route = plan(origin, icon, tolerance, @options.max_points, @options.turning, history)
    @change = Change {
      start: now,
      duration: @time_to(icon, now),
      origin,
      history,
      route,
      previous: @target,
      unfinished: @time_needed(now),
    }
  }

  @target = icon
}

// Returns how the shape that's visible at `now` has come about.
fn Morph.history_at(self, now: Duration) -> History {
  if @change is some(change) and @is_moving(now) {
    fraction = @options.easing.apply(change.elapsed(now))
    return change.history.at(fraction, change.route.turns, change.route.still)
  }

  History.at_rest(@target)
}

spec fn Morph.is_taken_back(self, icon: Icon, now: Duration) -> Bool {
  @is_moving(now) and @change is some(change) and is_same_icon(icon, change.previous)
}

// Returns how long a change to an icon takes if it starts at `now`.
fn Morph.time_to(self, icon: Icon, now: Duration) -> Duration {
  if @options.quick_returns and @change is some(change) and @is_moving(now) {
    if is_same_icon(icon, change.previous) {
      // The way out only leads back to where it began. If that was short of the previous icon, the
      // rest needs its time too, or the icon would jump.
      way_out = max(now - change.start, 0s)
      return min(way_out + change.unfinished, @options.duration)
    }
  }

  @options.duration
}

// Returns how much longer the icon needs to reach its target without hurrying.
fn Morph.time_needed(self, now: Duration) -> Duration {
  change = @change else return 0s
  if not @is_moving(now) { return 0s }
  remaining = change.duration - (now - change.start)

  // Smooth easing starts slowly, so the icon may be behind the clock. Without that lag, a burst of
  // clicks would use up the time and leave nearly all of the way.
  (seconds, elapsed) = (change.duration.float_seconds(), change.elapsed(now))
  behind = elapsed - @options.easing.apply(elapsed)
  lag = Duration.from_float_seconds(seconds * behind) else panic("a lag is part of a duration")
  remaining + max(lag, 0s)
}

// Says whether the last change is unfinished, so that more frames need to be drawn.
pub fn Morph.is_moving(self, now: Duration) -> Bool {
  @change is some(change) and now - change.start < change.duration
}

// Returns what to draw. Fill each piece as a path of its own, by the even-odd rule.
pub fn Morph.at(self, now: Duration) -> Icon {
  claim if not @is_moving(now) { identical(result, @target) }
  claim result.points() <= @options.max_points

  // No moment of a change is treated differently from the rest.
  claim if @change is some(change) and now > change.start and @is_moving(now) {
    elapsed = (now - change.start).float_seconds() / change.duration.float_seconds()
    identical(result, change.route.at(@options.easing.apply(elapsed)))
  }

  if @change is some(change) and @is_moving(now) {
    if now <= change.start { return change.origin }
    return change.route.at(@options.easing.apply(change.elapsed(now)))
  }

  @target
}

// Turns the fraction of the time that has passed into a fraction of the way.
fn Easing.apply(self, elapsed: F64) -> F64 {
  match self {
    :smooth => elapsed * elapsed * (3.0 - 2.0 * elapsed)
    :linear => elapsed
  }
}

// Easing goes all the way, never turns back, and is at most half again as fast as the average.
pub proof fn easing_never_leaps(easing: Easing, earlier: F64, later: F64) {
  require 0.0 <= earlier <= later <= 1.0

  claim easing.apply(0.0) == 0.0 and easing.apply(1.0) == 1.0
  claim -1e-12 <= easing.apply(later) - easing.apply(earlier) <= 1.5 * (later - earlier) + 1e-12

  if easing == :smooth {
    step = later - earlier
    slope = 3.0 * (earlier + later) - 2.0 * (earlier * earlier + earlier * later + later * later)

    // The curve rises by the step times this slope.
    prove (easing.apply(later) - easing.apply(earlier) - step * slope).abs() <= 1e-13

    // The slope is 1.5 less two squares.
    prove (
      slope - (1.5 - 1.5 * (earlier + later - 1.0) * (earlier + later - 1.0) - 0.5 * step * step)
    ).abs() <= 1e-13
    prove slope <= 1.5 + 2e-13

    // It's also a sum of three terms that can't be negative.
    prove (
      slope - (3.0 * earlier * (1.0 - earlier) + 3.0 * later * (1.0 - later) + step * step)
    ).abs() <= 1e-13
  }
}
