# Notes

## Open questions about the spec
- Can a crystal have a groove that runs between two of its outer corners? We take the spec's word that it's convex. Its corners alone can't show such a groove, so it's filled in, and a gem that's in it is approved. To refuse it, we'd have to be given the faces too.
- Does a gem that touches a face stay within it? We say yes. A planner who needs an allowance for the saw gives a gem that's larger by that much.
- Which face "blocks" a gem that crosses several? We name the first in the crystal's list of faces, which needn't be the one that's crossed farthest.
- "Widths" is read as the width along a direction that the caller gives, and not the least width over all directions.
- A placement is read as a shift by whole units. A gem that's turned or scaled is another shape.
- Is a shift of up to 10⁹ along each axis enough? A gem at one end of the range can't be shifted into a crystal at the other, so we expect gems to be given near the origin.

## Rules that must always hold
1. No corner of my shape is farther along a direction than the extreme corner that I'm given, and that corner is one of mine.
2. A placement is never approved if any part of the gem is outside any face of the crystal.
3. A placement that fits is never refused, and the face that I'm told blocks the gem really does.
4. No answer is rounded or overflows, however large my coordinates and directions are.
5. A width is exactly the gap between the two planes that hold my shape along that direction.
6. Finding an extreme corner takes a few steps, even on a huge shape, or one where thousands of edges meet at a tip.
7. A dent among the corners that I give is never filled in without my asking.
8. No shape takes far longer to build than a round stone of as many points.

## Other rules
- A corner may be given more than once.
- The order of the given points changes nothing: not the order of `corners` or `faces`, nor which of several tied corners is the extreme one.
- A gem needs a volume, as a crystal does, so a flat outline is refused.
- A blocked gem's `corner` is given as it is in the gem, before the shift.
- A Shape or a Room can be a `const`, and a Room can outlive the shapes that it was made from.
