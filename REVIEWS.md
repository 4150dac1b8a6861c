# Reviews

## 2027-01-09, at 62da68a
### What I tried
I called the built package from a program that isn't committed.
- About 80,000 runs of eight clicks, with ordinary, degenerate, tiny and huge icons, tight point
  limits and other listings. None panicked, passed the limit or depended on the listing. The few
  sudden moves were in quick returns of 1ms under a tight limit.
- 3,000 runs of clicks against my own model of when a quick return ends. All agreed.
- Turned copies of 40 icons, rounded, off by 0.49% or redirected in mid-turn. All were recognized,
  and those that were redirected kept their shape.
- Every pair of those icons, taken back at 49 different moments. That found the bug below.
- Outlines of 10,000 points (8 s to plan) and grids of 2,025 pieces (4 s).

### Bugs
**1. A symmetric shape that has hardly changed spins a quarter or a half turn.** Options are the
defaults unless they're given, and icons without coordinates are the demo's.

| Input | What it did |
|-|-|
| The plus (19,13) (13,13) (13,19) (11,19) (11,13) (5,13) (5,11) (11,11) (11,5) (13,5) (13,11) (19,11) goes to `play` at 0ms, and back at 60ms. Any time from 50 to 61ms does it. | At 60ms no corner is more than 0.32 from home. It then turns 90°. At 210ms it's an ×, with a corner at (16.28,6.38). |
| `grid` goes to `play` at 0ms, and back at 50ms. Any time from 47 to 53ms does it. | The two right squares each turn 90°. At 200ms they're diamonds, one with a corner at (16.42,2.73). |
| `stop` goes, from rest, to (6.5,6) (18,6) (18,18) (6,18). | It turns 90°. At 150ms it's a diamond, with a corner at (20.5,12.02). |
| `menu` goes, from rest, to the same icon with the top bar (3.5,6) (21.5,6) (21,8) (3,8). | The whole icon turns 180°. At 150ms all three bars are upright. |

The right answer is that nothing turns, and each corner moves the half unit or less to its place.
README.md says that a shape turns "by the smallest angle that fits", and that a copy that needs no
angle slides and scales. In each case one of the two shapes is exactly symmetric, so whatever fits
at 90° or 180° fits just as well at 0°. If it isn't a copy at all, rule 5 asks for the least travel.
With `turning` off, the plus goes straight home.

With `quick_returns` on, the whole spin is played in the 50 or 60ms of the return, when a pointer
has only brushed the button.

### For the owner to decide
These follow from README.md's limits or from NOTES.md, but a user would see them.
- **Nested pieces can swap on the way back.** `radio_on` goes to `stop`, and back at 160ms. The ring
  becomes the dot, and the dot becomes the ring. A ringed arrow or plus does the same, if it's taken
  back after about halfway. The limits say that a return is planned afresh, but warn only of splits.
- **A quick return can blink.** With the default limit, a flower of 1,024 points goes to `pause`,
  and back at 32ms. It vanishes at 48ms, and is whole again at 64ms. One of 1,000 points doesn't.
- **A return isn't always quick.** The ticket's A goes to B, to C at 10ms, and back to B at 70ms.
  That takes all 300ms, and not 60ms. It's the open question in NOTES.md.
- **Outlines can cross.** With `turning` off, `left` turns inside out on its way to `right`.
- **A clock's hands change length instead of turning,** when the long and the short one trade places.
- **Many pieces in one place are slow to plan.** 256 squares on top of each other, turned 30°, took
  1.1 s, and 1,024 of them hadn't finished after several minutes. I know of no real icon like that.

## 2027-01-09, at 818e793
### What I tried
I called the built package from a program that isn't committed, and drew its frames. The review
above looked mostly at turns and quick returns, so I looked at pairing, alignment and the picture.
- 37 ordinary icons, each gaining, losing or swapping a badge, a frame, a slash or an underline, and
  each sliding with `turning` on and off. That found bug 1.
- Rings that cross themselves, which found bug 2.
- 2,500 runs of six clicks, comparing pixels across each click and at the end. I saw no jump.
- 250 runs of 150 clicks, 16 to 250ms apart. No icon faded away, and none was slow.
- Every pair of the 37, scaled by 1,024 and by 1/32, and with each ring's first point repeated. The
  middle frame was the same. Moved by 1,000 units, 59 of the 1,332 changes took another route.
- Every pair of 13 icons of up to about 1,000 points, such as QR codes, combs and spirals, with two
  interruptions. None panicked or passed the limit, and the slowest run took 1.4 s.

### Bugs
Options are the defaults unless they're given, and icons without coordinates are the demo's.

**1. An × made of two bars swaps its bars, even when it isn't meant to change.** The × is the pieces
(5,6.5) (6.5,5) (19,17.5) (17.5,19) and (17.5,5) (19,6.5) (6.5,19) (5,17.5).

| Input | What it did |
|-|-|
| The × goes to the same × with a badge, the square from (20,0) to (23,3). | The bars turn 90° in opposite ways, like scissors. At 150ms the × is one upright bar, from (10.94,3.16) to (13.06,20.84). Losing the badge does it too, as does gaining a ring around the ×. |
| The same, with `turning` off. | At 150ms the × is a solid diamond: (12,5) (19,12) (12,19) (5,12). |
| With `turning` off, the × goes to itself, moved 1 to the right. | At 150ms it's that diamond, moved by 0.5. |
| The first bar alone goes to the ×. | It turns 90° to become the second bar, and a new one grows where it was. The second bar alone rightly stays still. |
| The × goes to `stop` at 0ms, and back at 20ms. Any time up to 145ms does it, and so does `play` or `star`. | At 20ms no corner is more than 0.12 from home. Then the bars swap: at 170ms one is upright and the other is a blob. With `quick_returns` on, that frame is at 30ms. |

The right answer is that each bar stays the bar that it is, and stays still or moves the 1 unit or
less to its place. SPEC.md pairs pieces "to avoid twisting", and rule 5 asks for the least travel.
NOTES.md's pairing by boxes and areas allows either pairing here, but no owner would want a close
button to fold up because a badge appeared. README.md warns that overlapping pieces "may change into
each other instead of turning", but here nothing has to turn or change at all.

**2. An outline that crosses itself can turn inside out in a small change.** NOTES.md says that such
rings are accepted.

| Input | What it did |
|-|-|
| The hourglass (6,4) (18,4) (6,20) (18,20) goes to (6,4) (18,4) (5,20) (19,20), which has a wider base. | It breaks into four lobes. At 150ms it has eight points, including (9.79,6.95) and (14.88,16.83). |
| A figure of eight with 40 points grows 20% taller, while its slightly larger lobe becomes the smaller. | It flattens almost to a line in mid-change, and opens again. |

The right answer for the hourglass is that its two lower corners each move by 1, so that at 150ms
it's (6,4) (18,4) (5.5,20) (18.5,20). Rule 5 says that outlines don't twist, and that their points
travel as little as they can. Widening the top in the same way does give the right answer.

### For the owner to decide
These follow from README.md or NOTES.md, but a user would see them.
- **A shape that's in both icons often doesn't stay.** `stop`, underlined from (3,23) to (21,25),
  goes to `stop` with a badge from (19,0) to (24,5). The square becomes the badge, and the underline
  becomes the square. When one decoration was swapped for another, the shared part moved in 873 of
  1,554 changes. When one was only added or removed, it always stayed, apart from bug 1.
- **A switch's knob can swing out of its track.** A regular 24-sided knob of radius 2, rounded to one
  decimal, goes from (6.25,12) to (17.75,12). It travels a half circle, by way of (12,6.23). That's
  what the closer fit winning over the smallest angle allows. I didn't see it with two decimals.
- **A row that slides by its own spacing leapfrogs.** `menu` goes to itself, 5 lower. Two bars stay
  still, and the top one passes through both. That's the first of README.md's rules for what turns.
- **A frame can have a ring of fewer than three points,** if the icons' rings repeat points. (1,1)
  (1,1) (1,1) goes to (1,1) (5,5) (1,1) by way of a ring of two, which `Morph.new` would refuse.
