# Notes

## Open questions about the spec
None.

## Rules that must always hold
1. No corner of my shape is farther along a direction than the extreme corner that I'm given, and that corner is one of mine.
2. A placement is never approved if any part of the gem is outside any face of the crystal.
3. A placement that fits is never refused, and the face that I'm told blocks the gem really does.
4. No answer overflows, however large my coordinates and directions are, and none is rounded but a cutting list's points and the decimals that I'm shown.
5. A width is exactly the gap between the two planes that hold my shape along that direction.
6. Finding an extreme corner takes a few steps, even on a huge shape, or one where thousands of edges meet at a tip.
7. A dent among the corners that I give is never filled in without my asking.
8. No shape takes far longer to build than a round stone of as many points.
9. A placement that's planned, or said to keep an allowance, has no part of the gem nearer to any face than that allowance, or beyond it. Nor has the gem that's cut to a cutting list.
10. No gem of the same cut and turn that's larger than my plan's would keep the allowance plus one unit, at any shift, even a fractional one. If I'm told "no room", no size would.
11. At my plan's own shift, one billionth more doesn't keep the allowance.
12. Gaps and volumes are compared exactly, however large my numbers are, and a tie goes to the first face or gem.
13. The best of several gems gets the plan that it would get alone.
14. Every corner of the gem has its point in the cutting list, and none has moved farther than I'm told.
15. The same shapes and allowance always get the same cutting list, whatever order their points came in.
16. A program that imports the package as README.md says can be released.
17. A corner goes to the nearest whole point that keeps the allowance, whenever there's one within 50 units of its exact place.
18. If the largest gem that keeps the allowance, at any shift, holds a ball of radius r units, my plan's size falls short of its size by at most one part in r, plus one billionth. "No room" counts as the size 0.

## Other rules
- A corner may be given more than once.
- The order of the given points changes nothing: not the order of `corners` or `faces`, nor which of several tied corners is the extreme one, nor a plan.
- A gem needs a volume, as a crystal does, so a flat outline is refused.
- A blocked gem's `corner` is given as it is in the gem, before the shift.
- A Shape or a Room can be a `const`, and a Room can outlive the shapes that it was made from.
- A turned gem is another shape.
- A plan needs a gem that holds the origin, inside it or on its surface. A clearance doesn't.
- A list with a gem that doesn't hold the origin is refused for that, even if no gem has room.
- If some size keeps the allowance, but none keeps one unit more, the answer may be a plan or "no room". It's the same each time.
- A gem that could slide isn't centered, so that the spare stone stays together for a second gem.
