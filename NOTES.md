# Notes

## Rules that must always hold
1. An icon at rest is exactly the one that I supplied, point for point.
2. The icon never jumps. A change starts from what's on the screen, within my tolerance, and ends
   on the new icon.
3. No frame has more points than my limit, however often I interrupt.
4. It makes no difference how I listed an icon, not even to whether it turns, or which way.
5. Outlines don't twist: they keep their corners, and unless they turn, their points travel as
   little as they can.
6. An icon that's refused changes nothing.
7. What turns keeps its shape in every frame, however often I redirect it among its turned copies,
   even where pieces lie over each other. Only its angle, size and place change, apart from the
   small differences between the copies.
8. Every change takes my duration, except that with quick returns on, one that's taken back may take
   less. Only the time changes: the way back goes through the same shapes.
9. A shape never turns farther than it has to: never by a larger angle when a smaller one, or none,
   fits about as closely.
10. A piece that's the same, and in the same place, in both icons stays still, with turning on or
    off, and through interruptions. That gives way only if the whole icon is a slid or turned copy,
    or to rule 3.

## Other rules
### Icons and time
- An icon may have no pieces, which makes another appear or disappear.
- Rings that cross themselves, have no area or repeat their first point are accepted. One that only
  touches itself, like a keyhole, doesn't count as crossing.
- Two icons are the same if they differ only in the direction or first point of their rings, the
  order of their pieces and holes, or a point that's listed twice in a row. It's the newest listing
  that's shown at rest.
- Every change starts its easing again, even if it interrupts another.
- A time before the latest change shows the shape that the change began from. A change that's taken
  back at or before its start has been under way for no time, so if it began from rest, the icon is
  at rest again at once.
- What an interrupted change had left is its remaining time. If smooth easing has left it a larger
  share of its way than of its time, it's that share of its duration.
- An interruption may drop a piece or a hole that's smaller than the tolerance in every direction,
  unless it turns or stays still. A change from rest drops nothing that can be seen.
- After a change's first instant, and until it ends, outlines run one way and holes the other,
  whichever way they were supplied. But from when I ask for or leave an icon with a ring that
  crosses itself, until the next rest, any ring that crosses itself runs whichever way has less
  travel. A ring that turns may also run either way if it crosses itself, has no area, or is thinner
  than a copy may be off by.

### Staying still and turning
- A piece is "the same, and in the same place" if every corner is within 0.1% of the diagonal of the
  icon's box, and 0.5% of its own. With turning off, a copy of the whole icon that leaves those
  pieces where they are hasn't slid or turned.
- A fit gives way to one that's twice as close only if that's just a few degrees farther (13° for a
  miss of 0.5%), or if the first is off by more than 1%. So a copy may take a fit that would itself
  be over the line, if that has the smaller angle. Unless it's in mid-turn, a shape that's within
  the line with no angle at all gives way only to a fit that's near (within 26° for a miss of 1%,
  and 52° for 2%).
- A turn's angle and scale are those of the least-squares fit of the corners. An angle that moves no
  corner by more than 0.5% of the box's diagonal, or by more than the fit is off, counts as none.
- In a turned copy, points in a row that differ only after the twelfth digit count as one.
- A piece is in mid-turn from the first instant of a change that turns it by some angle. It still is
  if it's redirected to a copy that needs no angle, until the icon comes to rest.
- Pieces in mid-turn take the copies that are nearest in shape and size, and among those the ones
  with the least travel. A copy that another piece is already in the place of isn't free.

### Pairing, splitting and merging
- Pieces are paired by their bounding boxes and areas, and as many are paired as can be. Holes are
  paired in the same way, by their place within their piece. If two in either icon differ in box
  and area by less than a quarter of the larger one's diagonal, shapes are compared too.
- A piece is paired one to one if it neither splits nor merges. That includes one that would have
  split, but can't be cut.
- An extra piece splits from, or merges with, the one whose filled area is nearest, among those
  whose boxes it overlaps. That area has to be within the piece's own size of it, and the group has
  to fit that box better than the partner alone does. Otherwise, or if straight cuts can't separate
  the parts, it grows or shrinks in place. If grouping every piece with its nearest fits better than
  starting from the pairs, that's used.
- A cut is vertical or horizontal, and goes where the parts' boxes overlap least. It can't separate
  two sides if one covers 90% or more of the other's extent across the cut.
- A hole with no partner closes toward a filled part of its piece.
- Travel is the sum of the squared distances that the points move, measured with the two outlines
  centered on each other at the same size.
