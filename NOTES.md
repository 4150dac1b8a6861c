# Notes

## Open questions about the spec
- Are icons filled or stroked? The spec says "polygons with holes", so they're taken to be filled.
  A caller who strokes them will see the cut appear when a piece starts to split.
- What are the tolerance and the point limit? The spec gives no numbers, so both are options. The
  limit is on all the points of one frame together.
- Which gives way if an interruption can't keep both? Neither. The shape first sheds detail, in a
  smooth movement of its own, and then goes on to the new icon.
- Does "avoid twisting" mean that an outline never crosses itself? It's taken to mean what rule 5
  says. Straight paths with the least travel can still cross, as when a left arrow becomes a right
  arrow, or the demo's check mark heads for pause and is redirected to the radio button after 84ms.
  Ruling that out would take curved paths, and more travel.
- May a hole leave its piece during a change? It can, and it's then drawn as a blot, as when the
  demo's window becomes the check mark. Closing the holes before the outline moves would avoid that,
  but such changes would then take two visible steps.
- Should a change that's taken back retrace its steps? It's planned like any other, so the parts of
  a split may merge in another way. Playing it backward would be exact, but only on a return to the
  icon that it left.

## Rules that must always hold
1. An icon at rest is exactly the one that I supplied, point for point.
2. The icon never jumps. A change starts from what's on the screen, within my tolerance, and ends
   on the new icon.
3. No frame has more points than my limit, however often I interrupt.
4. It makes no difference which way round I listed an outline.
5. Outlines don't twist: they keep their corners, and their points travel as little as they can.
6. An icon that's refused changes nothing.

## Other rules
- Pieces are paired by their bounding boxes and areas, and as many are paired as can be. Holes are
  paired in the same way, by their place within their piece.
- Travel is the sum of the squared distances that the points move, measured with the two outlines
  centered on each other at the same size.
- An extra piece splits from, or merges with, the one whose filled area is nearest, among those
  whose boxes it overlaps. That area has to be within the piece's own size of it, and the group has
  to fit that box better than the partner alone does. Otherwise, or if straight cuts can't separate
  the parts, it grows or shrinks in place.
- If grouping every piece with its nearest fits better than starting from the pairs, that's used.
- A cut is vertical or horizontal, and goes where the parts' boxes overlap least. It can't separate
  two sides if one covers 90% or more of the other's extent across the cut.
- A hole with no partner closes toward a filled part of its piece.
- An icon may have no pieces, which makes another appear or disappear.
- Rings that cross themselves, have no area or repeat their first point are accepted.
- A change that interrupts another takes the full duration, and its easing starts again.
- An icon is the same as the target if it differs only in the direction or first point of its rings,
  the order of its pieces and holes, or a point that's listed twice in a row. Asking for it starts
  no change, and it's the newest listing that's shown at rest.
- A time before the latest change shows the shape that the change began from.
- An interruption may drop a piece or a hole that's smaller than the tolerance in every direction. A
  change from rest drops nothing that can be seen.
- After a change's first instant, and until it ends, outlines run one way and holes the other,
  whichever way they were supplied.
- A negative duration, or a tolerance that's negative or NaN, is the caller's mistake and panics.
