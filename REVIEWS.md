# Reviews

## 2027-01-09, at 62da68a
### What I tried
I called the built package from a program that isn't committed.
- About 80,000 runs of eight clicks, with ordinary, degenerate, tiny and huge icons, tight point
  limits and other listings. None panicked, passed the limit or depended on the listing. The few
  sudden moves were in quick returns of 1ms under a tight limit.
- 3,000 runs of clicks against my own model of when a quick return ends. All agreed.
- Turned copies of 40 icons, rounded, off by 0.49% or redirected in mid-turn. All were recognized,
  and those that were redirected kept their shape.
- Every pair of those icons, taken back at 49 different moments. That found the bug below.
- Outlines of 10,000 points (8 s to plan) and grids of 2,025 pieces (4 s).

### Bugs
**1. A symmetric shape that has hardly changed spins a quarter or a half turn.** Options are the
defaults unless they're given, and icons without coordinates are the demo's.

| Input | What it did |
|-|-|
| The plus (19,13) (13,13) (13,19) (11,19) (11,13) (5,13) (5,11) (11,11) (11,5) (13,5) (13,11) (19,11) goes to `play` at 0ms, and back at 60ms. Any time from 50 to 61ms does it. | At 60ms no corner is more than 0.32 from home. It then turns 90°. At 210ms it's an ×, with a corner at (16.28,6.38). |
| `grid` goes to `play` at 0ms, and back at 50ms. Any time from 47 to 53ms does it. | The two right squares each turn 90°. At 200ms they're diamonds, one with a corner at (16.42,2.73). |
| `stop` goes, from rest, to (6.5,6) (18,6) (18,18) (6,18). | It turns 90°. At 150ms it's a diamond, with a corner at (20.5,12.02). |
| `menu` goes, from rest, to the same icon with the top bar (3.5,6) (21.5,6) (21,8) (3,8). | The whole icon turns 180°. At 150ms all three bars are upright. |

The right answer is that nothing turns, and each corner moves the half unit or less to its place.
README.md says that a shape turns "by the smallest angle that fits", and that a copy that needs no
angle slides and scales. In each case one of the two shapes is exactly symmetric, so whatever fits
at 90° or 180° fits just as well at 0°. If it isn't a copy at all, rule 5 asks for the least travel.
With `turning` off, the plus goes straight home.

With `quick_returns` on, the whole spin is played in the 50 or 60ms of the return, when a pointer
has only brushed the button.

### For the owner to decide
These follow from README.md's limits or from NOTES.md, but a user would see them.
- **Nested pieces can swap on the way back.** `radio_on` goes to `stop`, and back at 160ms. The ring
  becomes the dot, and the dot becomes the ring. A ringed arrow or plus does the same, if it's taken
  back after about halfway. The limits say that a return is planned afresh, but warn only of splits.
- **A quick return can blink.** With the default limit, a flower of 1,024 points goes to `pause`,
  and back at 32ms. It vanishes at 48ms, and is whole again at 64ms. One of 1,000 points doesn't.
- **A return isn't always quick.** The ticket's A goes to B, to C at 10ms, and back to B at 70ms.
  That takes all 300ms, and not 60ms. It's the open question in NOTES.md.
- **Outlines can cross.** With `turning` off, `left` turns inside out on its way to `right`.
- **A clock's hands change length instead of turning,** when the long and the short one trade places.
- **Many pieces in one place are slow to plan.** 256 squares on top of each other, turned 30°, took
  1.1 s, and 1,024 of them hadn't finished after several minutes. I know of no real icon like that.
