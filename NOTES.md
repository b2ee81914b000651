# Notes

## Open questions about the spec
None.

## Rules that must always hold
1. The extreme corner that I'm given is one of mine, and no corner of my shape is farther along the direction. So a width is exactly the gap between the two planes that hold my shape along it.
2. Finding an extreme corner takes a few steps, even on a huge shape, or one where thousands of edges meet at a tip.
3. No shape takes far longer to build than a round stone of as many points.
4. A dent among the corners that I give is never filled in without my asking.
5. A placement is approved exactly when no part of the gem is outside any face of the crystal, and the face that I'm told blocks the gem really does.
6. A placement that's planned, or said to keep an allowance, has no part of the gem nearer to any face than that allowance, or beyond it. Nor has the gem that's cut to a cutting list.
7. No gem of the same cut and turn that's larger than my plan's would keep the allowance plus one unit, at any shift, even a fractional one. So if the largest gem that keeps the allowance holds a ball of radius r units, my plan's size falls short of its size by at most one part in r, plus one billionth. "No room" counts as the size 0 in both.
8. At my plan's own shift, one billionth more doesn't keep the allowance.
9. The best of several gems gets the plan that it would get alone.
10. Every corner of the gem has its point in the cutting list, and none has moved farther than I'm told. That's the nearest whole point that keeps the allowance, whenever there's one within 50 units of the corner's exact place.
11. No answer overflows, however large my numbers are, and none is rounded but a cutting list's points and the decimals that I'm shown. Gaps and volumes are compared exactly, and a tie goes to the first face or gem.
12. The same shapes get the same answers, whatever order their points came in. That goes for the order of `corners` and `faces`, which of several tied corners is the extreme one, a plan or "no room", and a cutting list.
13. A program that imports the package as README.md says can be released.

## Other rules
- A corner may be given more than once.
- If several of the points aren't corners, the refusal names the first that was given.
- A Shape or a Room can be a `const`, and a Room can outlive the shapes that it was made from.
- A clearance doesn't need a gem that holds the origin.
- Where a gem is given that doesn't hold the origin, a plan or the best of several is refused for that, even if there's no room either.
- If some size keeps the allowance, but none keeps one unit more, the answer may be a plan or "no room".
