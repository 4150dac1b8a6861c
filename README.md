# morph
This package animates one icon into another, such as a play triangle into two pause bars. You give
it icons as polygons with holes, and tell it when to change. It returns the outlines to draw at any
moment, and leaves the drawing and the clock to you.

If an icon is clicked again before it has finished, it carries on from the shape that's on the
screen. A piece that's in both icons stays still. An icon that's only the old one turned, like an
arrow that points another way, keeps its shape and turns.

## How to morph an icon
Add the package to a Stet program with `stet add DIR local/morph`, where DIR is this folder. This
program starts to change play into pause, and takes the change back halfway:

```stet
import local/morph { Icon, Morph, Piece, ring }

fn bar(left: F64) -> Piece {
  Piece { outline: ring([(left, 5.0), (left + 4.0, 5.0), (left + 4.0, 19.0), (left, 19.0)]) }
}

// A real program would fill each piece. This one prints its corners.
fn draw(icon: Icon, now: Duration) {
  for piece in icon.pieces {
    corners = piece.outline.map(point => "{point.x.to_fixed(1)},{point.y.to_fixed(1)}")
    Console.print("{now}: {corners.join("  ")}")
  }
}

fn main() {
  play = Icon { pieces: [Piece { outline: ring([(8.0, 5.0), (19.0, 12.0), (8.0, 19.0)]) }] }
  pause = Icon { pieces: [bar(6.0), bar(14.0)] }

  var button = Morph.new(play)
  button.go_to(pause, 0ms)
  draw(button.at(150ms), 150ms)  // The triangle has split, and is halfway to the bars.

  button.go_to(play, 150ms)  // It's clicked again before it has finished.
  draw(button.at(300ms), 300ms)
  draw(button.at(450ms), 450ms)  // It's at rest on the triangle.
}
```

It prints a line for each piece of each frame:

```text
150ms: 11.8,8.6  11.8,15.4  10.7,17.9  7.0,19.0  7.0,5.0  10.7,6.1
150ms: 17.0,16.5  13.8,17.3  13.8,6.8  17.0,7.5  18.5,12.0
300ms: 12.6,8.5  12.6,15.5  11.0,17.4  7.5,19.0  7.5,5.0  11.0,6.6
300ms: 18.8,12.0  16.5,15.2  13.6,16.4  13.6,7.6  16.5,8.8
450ms: 8.0,5.0  19.0,12.0  8.0,19.0
```

An `Icon` is a list of pieces. A `Piece` has an `outline` and any number of `holes`, and each of
those is a ring of points, listed in either direction. **Fill each piece as a path of its own, by
the even-odd rule.** A time is a `Duration` since any moment that you choose.

| Call | What it does |
|-|-|
| `Morph.new(icon, options)` | It starts at rest on an icon. The options may be left out. |
| `go_to(icon, now)` | It starts a change from what's visible, and that icon becomes the *target*. Asking for the current target, however it's listed, doesn't restart the change. |
| `at(now)` | It returns the *frame*, which is the icon to draw. |
| `is_moving(now)` | It says whether more frames need to be drawn. |

`new` and `go_to` fail with a `Problem` if an icon has more than `max_points` points, a ring of
fewer than three, or a coordinate that's NaN or beyond ±1e100.

To change an option, pass a record such as `Options { duration: 200ms }`.

| Option | Default | Meaning |
|-|-|-|
| `duration` | `300ms` | This is how long a change takes, unless it's a quick return. With `0s`, icons are swapped at once. |
| `easing` | `:smooth` | `:smooth` starts and ends slowly, and `:linear` keeps one speed. |
| `tolerance` | `0.01` | This is how far an edge may shift at an interruption, in the icons' units. |
| `max_points` | `1024` | No frame has more points than this. Allow about three times your largest icon. |
| `turning` | `true` | Turned copies turn. With `false`, they change like any other shape. |
| `quick_returns` | `false` | With `true`, a change that's taken back returns as quickly as it went. |

A *turned copy* is the same shape at another angle, size or place. A change is *taken back* when,
while it's still moving, you ask for the icon that was the target before it. The fine print below
has more on both.

To see what changes look like, run the demo, which draws fifteen of them as rows of frames:

    stet build demo/main.stet -o tmp/demo && tmp/demo > tmp/frames.svg

## What's proved
The compiler proves that these hold for every call that returns.
- No frame has more than `max_points` points, after any number of interruptions. That what turns or
  stays still leaves room for the other pieces is checked at run time.
- At rest, the output is exactly the last icon that was accepted.
- An icon is refused for just the reasons given above, and a refusal changes nothing.
- Asking for the target again alters no moving frame, nor when the change ends.
- A change lasts exactly `duration`, unless it's a quick return. None lasts longer.
- With `quick_returns` on, an icon that sets out from rest and is taken back is home after exactly
  as long again.
- If it sets out in mid-change and is taken back, it arrives no sooner than if it had been left
  alone, as long as times run forward and are within a century of 0. Just when it arrives is only
  tested.
- At the instant of a change that takes any time, the output is exactly what was visible.
- Easing never turns back, or exceeds 1.5 times the change's average speed.
- In a piece that doesn't turn, each point moves along a straight line, in step with the easing. It
  takes two lines, one after the other, if the shape first sheds detail or shrinks away. This allows
  for rounding, and is for coordinates within ±1e6.
- In each frame of a turn, all the corners, holes included, are placed by the same pivot and angle.

The proofs leave two gaps.
- **Telling icons apart.** The rules about asking again and about how long a change lasts depend on
  whether two icons are the same. It's proved that an identical listing is recognized. That another
  listing is too, and that a different icon isn't mistaken for it, is only tested.
- **That the icon never jumps.** The rules about movement are proved one by one, and say nothing of
  how far a point goes. It's only tested that a change carries on from what was visible, keeps pace
  with the clock, has no break between its two lines and ends on the new icon. The same goes for a
  turn being steady and keeping its shape. A quick return has no speed limit: see Limits.

## What's only tested
Tests check these on examples or on random icons, but they aren't proved.
- Just after an interruption, the filled area and its edges are within `tolerance` of what they
  were, and finer detail has been dropped. Just before the end, the area is that of the new icon.
- With `quick_returns` off, no point moves faster than a set limit, from a change's first moving
  frame until it's at rest.
- A quick return of a change from rest has the frames of the usual return, in less time.
- However a sliding square is clicked to and fro, no change is on average more than a quarter faster
  than its longest change from rest.
- The frames in between, and when they end, don't depend on a ring's direction or first point, or on
  the order of pieces and holes.
- Pieces that are in both icons stay still, whatever else changes, at any tolerance and point limit.
- Turned copies are recognized, and the right pieces turn, by the right angle and about the right
  point. What turns keeps its shape and its points through any clicks among its copies, even where
  pieces lie over each other. A symmetric shape never turns past its nearest fit, however it's
  nudged.
- With `turning` off, or with no turned copy, nothing turns and no frame is affected.
- Corners are kept. The alignment of points, and the one-to-one pairing of pieces by boxes and
  areas, are the best that a brute-force search finds by measurements of its own.
- An outline that you supply crossing itself, like an hourglass, goes whichever way round has less
  travel, so its lobes stay open in a small change, whichever is larger.
- Pieces or holes that share a box, like the bars of an ×, each go the short way in a small change.
- No outline crosses itself between any two of the demo's icons from rest, when a convex piece
  splits or merges, after one interruption among the demo's convex icons, or after a dozen clicks
  among play, pause and stop. That isn't true of all icons: see Limits.
- Pieces split, merge, grow and shrink as they should. The parts of a square stay apart if straight
  cuts can separate them, and a piece isn't cut for parts that are one inside the other.
- A change that's taken back at once hardly moves the icon, for a sample of icons: see Limits.
- Calls return, and don't run forever.

## What's checked at run time
A call panics if `duration` is negative, or if `tolerance` is negative or NaN. The package also
checks some of its own indexes, sums and conversions, and that what turns or stays still leaves room
for the other pieces. It panics if one of those checks fails.

## The fine print
NOTES.md has the smaller rules that aren't given here.

### The point limit
If a change would need more than `max_points`, the old shape smoothly loses detail first, and at
worst shrinks away before the new one grows. Pieces that stay still or turn are left out of that.

### What stays still
A piece that's the same, and in the same place, in both icons stays still and keeps all of its
points, with `turning` on or off, and through interruptions. The other pieces change among
themselves.

The exception is an icon that slides or turns as a whole, where a piece may only happen to land
where another was. With `turning` on, the rules under Turning decide. With it off, all the pieces
are paired as usual, so a menu that slides by the spacing of its bars moves all three.

### Turning
A shape is a *turned copy* of another if one rotation, even scaling and shift lay the old on the
new: piece on piece, hole on hole and corner on corner. A mirror image isn't one. Every point that
you list is a corner, but one that's listed twice in a row counts once.

The first of these that applies decides what turns. A piece always turns with its holes.
1. Pieces that are the same, and in the same place, in both icons stay still, and the rest turns as
   one body if it's a turned copy.
2. The whole icon turns as one body, if it's a turned copy.
3. Pieces that are the same, and in the same place, stay still. Each other piece that's in mid-turn
   goes on alone to a turned copy of itself, wherever that is, unless there are too few for all the
   pieces like it. The rest are paired by size and position, and each that's paired, one to one,
   with a turned copy of itself turns alone.

A shape turns about the point that the rotation, scaling and shift leave in place. Its angle and
size follow the easing, and differences from rounding are blended in. A copy that needs no angle
slides and scales. A shape that's redirected to another copy turns on from where it is.

It takes the smallest angle that fits. A larger angle is only taken if it fits twice as closely, so
a symmetric shape that's nudged doesn't spin. Nor does one that's a copy as it stands, and isn't
turning yet, even if a quarter or a half turn would fit exactly. If both ways round are as short,
the change back goes the other way.

What turns gains no points and loses no detail, so it can take the whole of `max_points`. It turns
throughout the change, even if that limit makes the other pieces shed detail or shrink away.

A copy needn't be exact, since coordinates get rounded. It's always a copy if some fit is within
0.5% of the diagonal of the new shape's box, and never if none is within 3%. In between, the line is
at 2.1%. The shapes are laid center on center, with one outermost corner met exactly. It's a copy if
every corner then lands within 2.1% of the diagonal of the larger of their two boxes, at the same
scale, and within 3% of the smaller.

### Quick returns
With `quick_returns` on, the way back from a change that's taken back is shortened to match the way
out, however you list the icon that it returns to. An icon that set out from rest 60ms ago is home
60ms later, with either easing, and then stops moving. So a pointer that only brushes a button
doesn't leave it drifting.

Only the time changes. The way back goes through the same shapes, with the easing played in full.
Any other change takes `duration`, and no return takes longer. A quick return is a change too, and
can be taken back in its turn.

If the change that's taken back had interrupted another, the icon never reached the one that it
returns to. So that it doesn't jump, the return also gets what the interrupted change had left. With
linear easing, say that A goes to B at 0ms, back to A at 60ms, and to B again at 90ms. That takes
30ms, plus the 240ms that were left of the way to B.

## Limits
### Rings can cross
Where a piece doesn't turn, its points move in straight lines, so rings can cross during a change.
An outline can cross itself, as when a left arrow becomes a right arrow with `turning` off. Two
holes can cross each other, and a hole can leave its piece, where it's drawn as a blot, as when a
window becomes a letter C. Concave outlines are the usual cause, but a thin convex ring can do it
too. Among 49 ordinary icons, with `turning` off, about one change in 17 showed a crossing, from
rest.

Interruptions make that likelier, since a frame between two convex icons may be concave, and so may
the parts of a split. With three quick clicks among all the demo's icons, an outline crossed itself
in 10 to 15% of runs.

### Some changes take an odd route
- A change that's taken back is planned afresh, and not played backward. So a ring and the dot
  inside it can swap when a change is taken back after about halfway. Rarely, the parts of a split
  don't go back the way they came, as when a letter C has begun to split into nine squares.
- A quick return plays all of its way back in the shorter time, so such a detour can look like a
  flicker. So can shrinking away and growing again, if `max_points` leaves room for nothing else.
- Holes don't split, so when play becomes pause inside a disc, one bar grows by itself.
- With `turning` on, a menu that slides by its own spacing keeps two bars still, and the third
  passes through them.
- Pieces that aren't turning yet are paired by size and position. So from rest, two that lie over
  each other, like a clock's hands, may change into each other instead of turning.
- Pieces that share a box are told apart by a coarse sample of their shapes, so two that differ only
  in fine detail may still trade places.
- Pairing is accurate to about nine digits, so keep an icon's pieces together. One that's 100,000
  times farther away than the others are from each other can make them pair wrongly.

### A frame may not be a valid icon
A frame can have a ring of fewer than three points, if the icons' rings repeat points. You can draw
such a frame, but `new` and `go_to` would refuse it.

### Large icons are slow to plan
A frame takes microseconds, because `go_to` does all the planning. For an ordinary icon, that takes
a few milliseconds at most. It takes longer for outlines of thousands of points, and for hundreds of
pieces that are all alike.

| The change | About how long `go_to` takes |
|-|-|
| Outlines of 100 points | 2 ms |
| Outlines of 1,000 points | 0.1 s at most |
| Outlines of 10,000 points | 10 s |
| Hundreds of like pieces in mid-turn, sent to an icon that isn't a copy as a whole | 50 ms at most, or up to eight times as long as from rest |
| Turning a ring of 339 dots that's only a loose copy | 0.3 s |
| Turning 256 squares on top of each other | 2 s |

An outline that crosses itself can take twice as long as one that doesn't.

A turn is usually quicker to plan than other changes, but looking for one adds up to about 80% to
their time, as slow/planning.stet measures. With dozens or hundreds of small pieces or holes that
are all alike, or a hole of thousands of points in a disc, it can more than double the time. Up to
1,024 points, that's usually 2 to 3 times as long, though a circle of 100 dots that only just fails
to be a copy takes 6 ms instead of 0.25 ms.
