# Notes

## Open questions about the spec
- Are icons filled or stroked? The spec says "polygons with holes", so they're taken to be filled.
  A caller who strokes them will see the cut appear when a piece starts to split.
- What are the tolerance and the point limit? The spec gives no numbers, so both are options. The
  limit is on all the points of one frame together.
- Which gives way if an interruption can't keep both? Neither. The shape first sheds detail, in a
  smooth movement of its own, and then goes on to the new icon.

## Rules that must always hold
1. An icon at rest is exactly the one that I supplied, point for point.
2. The icon never jumps. A change starts from what's on the screen, within my tolerance, and ends
   on the new icon.
3. No frame has more points than my limit, however often I interrupt.
4. It makes no difference which way round I listed an outline.
5. Outlines don't twist: they keep their corners, and their points travel as little as they can.
6. An icon that's refused changes nothing.
